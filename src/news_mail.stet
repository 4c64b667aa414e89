// Hands the queued letters to the mail relay.
import error
import smtp
import server/jobs
import server/mail
import server/rate
import ../share/limits { max_daily_emails }
import ./absences
import ./mail_settings { Mailer }
import ./news { Letter, work_through }
import ./news_check { news_to_send }
import ./news_wording { wording_of }
import ./rows { News }
import ./state { State, database }

// Sends the emails until the server stops. account_mail.stet logs what's wrong with the settings.
pub fn send_queued() {
  (mailer, site_url) = (mail_settings.mailer(), mail_settings.site_url()) catch _ { return }
  work_through(
    job => send_unless_away(mailer, site_url, job),
    (db, tx, letter, is_away) => {
      if is_away { absences.hold(edit db, edit tx, letter) }
    },
  )
}

// Returns whether the letter has to wait for its reader to come back.
fn send_unless_away(mailer: Mailer, site_url: Href, job: jobs.Job<Letter>) -> Bool {
  db = database.state()
  is_away = absences.must_wait(db, job.value)
  if not is_away { send(mailer, site_url, db, job) }
  is_away
}

fn send(mailer: Mailer, site_url: Href, db: State, job: jobs.Job<Letter>) {
  claim before mail.try_send_smtp(_, _, sent) {
    any Clock.now() returned now {
      any news_to_send(_, checked, at) returned due {
        checked == job.value
          and at == now
          and due is some(kind)
          and wording_of(kind, true).subject == sent.subject
      }
    }
  }

  letter = job.value
  news = news_to_send(db, letter, Clock.now()) else return
  if not spend_allowance(job, news) { return }

  exchange = db.exchanges.get(letter.exchange_id) else return
  address = address_of(letter.user_id) else return
  wording = wording_of(news, db.gifts.has((letter.exchange_id, letter.user_id)))
  message = smtp.Mail {
    sender: smtp.Mailbox { name: "Secret Gift Exchange", address: mailer.sender },
    to: [smtp.Mailbox { name: "", address }],
    subject: wording.subject,
    text: wording.body(site_url, letter.exchange_id, exchange),
  }

  jobs.require_sent(mail.try_send_smtp(mailer.relay, "", message))
}

// Each kind of news is counted apart, so that a flood of one can't keep out the others.
const daily_emails = rate.Rate { name: "news", n: max_daily_emails, per: 24h }

// Returns whether the reader's daily limit has room for this letter. Only its first try counts.
fn spend_allowance(job: jobs.Job<Letter>, news: News) -> Bool {
  job.earlier_tries > 0 or rate.spend(daily_emails, "{job.value.user_id} {news.name}", 1)
}

fn address_of(user_id: Str) -> smtp.Address? {
  email = try database.members().get(user_id)?.name
  smtp.Address.parse_international(email) else fail jobs.give_up(error.other("bad address"))
}
