// Who was emailed what.
import server/scenarios { checkpoint, set_peer, wait }
import ../news_wording { wording_of }
import ../rows { News }
import ./known_draws { names }

// Takes a step, and lists who was emailed what. It fails if an email names anyone.
pub fn emails_after(step: fn()) -> List<Text> {
  wait(10s)
  since = checkpoint()
  step()
  wait(10s)

  var sent = List<Text>()
  for name in names {
    for email in since.outgoing_calls("MAIL {name}@example.com") {
      expect not names.any(other => email.body.contains(other))
      news = News.all.first_where(it => email.body.contains(wording_of(it, true).subject))
        else panic("it's no news")
      sent.push("{name}: {news.name}")
    }
  }

  sent
}

// Brings the mail relay back, and lists the emails that had been waiting for it.
pub fn emails_after_outage() -> List<Text> {
  emails_after(() => {
    set_peer("smtp", :ok)
    wait(30m)
  })
}
