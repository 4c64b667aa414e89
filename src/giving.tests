import test_tabs { css, open_tab }
import server/scenarios { becomes_true, wait }
import ./helpers/actions { draw_names, exclude, wish_for }
import ./helpers/family { Family }
import ./helpers/screens { sign_in_by_form, sign_up_by_form }
import ./main { play }

test "an empty envelope can't be opened, and progress is only for your recipient" with scenarios {
  play(() => {
    family = Family()
    (bo, opening) = (family.add("Bo"), Server.giving.open_envelope(family.id))
    expect bo.send(opening) fails e and e.message == "There's no name in your envelope right now."
    draw_names(family)
    expect bo.send(Server.giving.set_progress(family.id, family.id_of("Bo"), :bought)) fails e
      and e.message == "That person isn't your recipient now."

    // Opening it again on another device keeps the progress.
    bo.send(Server.giving.set_progress(family.id, family.id_of("Ann"), :bought))
    bo.send(opening)
    expect bo.send(Server.giving.envelope(family.id)) is :opened(recipient)
      and recipient.progress == :bought
  })
}

// ## Through the page

test "the first draw in README.md works as it's written" with scenarios, test_tabs {
  play(() => {
    tab = open_tab("/")
    sign_up_by_form(tab, "Ann")
    tab.click("New exchange")
    tab.type("Name of the exchange", "Swap")
    tab.type("Gift day", "2027-12-20")
    for target in ["Create exchange", "Copy link"] { tab.click(target) }
    code = (tab.copied() else never).cut_last('/').1 else never
    for name in ["Bo", "Cy", "Di"] {
      for target in ["Your menu", "Sign out"] { tab.click(target) }
      tab.visit("/join/{code}")
      sign_up_by_form(tab, name)
      tab.click("Join the exchange")
    }

    for target in ["Your menu", "Sign out"] { tab.click(target) }
    sign_in_by_form(tab, "Ann", "a-password")
    tab.click(css(".parcel", showing: "Swap"))
    tab.click("Draw names")
    expect tab.has_text(css("dialog"), "4 people haven't said that they're ready")
    for target in ["Draw now", "Go to my envelope", "Open my envelope"] { tab.click(target) }
    expect tab.is_visible("You're giving to")
    expect tab.texts(css(".gift-tag h2")) is ["Bo" | "Cy" | "Di"]
  })
}

test "the organizer draws, and a member opens their envelope" with scenarios, test_tabs {
  play(() => {
    family = Family()
    expect family.open(family.ann).is_disabled("Draw names")
    (bo, cy) = (family.add("Bo"), family.add("Cy"))
    exclude(family, bo, ["Ann"])
    wish_for(family, family.ann, "Teapot")
    wish_for(family, cy, "Kite")
    (organizer, tab) = (family.open(family.ann), family.open(bo))
    tab.click("I'm ready for the draw")
    expect not tab.is_visible("Draw names")
    wait(2s)

    expect organizer.is_visible("1 of 3 ready")
    organizer.click("Draw names")
    expect organizer.has_text(css("dialog"), "2 people haven't said that they're ready")
    expect organizer.has_text(css("dialog"), "work out")
    organizer.click("Draw now")
    expect becomes_true(5s, () => tab.is_visible("There's news in your envelope"))
    expect bo.open_tab("/").texts(css(".parcel .badge")) == ["Your envelope is waiting"]

    wait(2s)
    tab.click("Go to my envelope")
    tab.click("Open my envelope")
    expect tab.texts(css(".gift-tag h2")) == ["Cy"]
    wish_for(family, cy, "Skates", is_favorite: true)
    expect becomes_true(5s, () => tab.texts(css(".wish strong")) == ["Skates", "Kite"])

    tab.click("Wrapped")
    tab.reload()
    expect tab.texts(css("[aria-pressed=true]")) == ["Wrapped"]
  })
}
