// What people do in a browser's tab.
import test_tabs { BrowserTab, css }
import server/scenarios { checkpoint }
import ./accounts { mailed_code }

pub fn sign_up_by_form(tab: BrowserTab, name: Str) {
  tab.click("Create an account")
  tab.type("Email", "{name}@example.com")
  tab.type("Name", name)
  tab.type("Password", "a-password")
  since = checkpoint()
  tab.click("Join")
  tab.type("Code", mailed_code(name, since))
  tab.click("Join")
}

pub fn sign_in_by_form(tab: BrowserTab, name: Str, password: Str) {
  tab.type("Email", "{name}@example.com")
  tab.type("Password", password)
  tab.click("Sign in")
}

// Makes the clicks that bring up a question, and returns its text without agreeing to it.
pub fn question_after(tab: BrowserTab, clicks: [Str]) -> Text {
  for target in clicks { tab.click(target) }
  question = tab.texts(css("dialog")).join("")
  tab.click("Cancel")
  question
}
