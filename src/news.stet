// Emails that tell someone to come and look. They name nobody, since families share inboxes.
import error
import json { Json }
import smtp
import server/jobs
import server/mail
import server/private_rows { Private, read_as }
import server/rate
import server/saved_state { Tx }
import ../share/calendar { is_over_everywhere }
import ../share/limits { max_daily_emails }
import ./draws { stage_of }
import ./facts
import ./mail_settings { Mailer }
import ./news_wording { wording_of }
import ./rows { Absence, Advice, Exchange, News }
import ./state { State, database }

fn is_about_recipient(news: News) -> Bool {
  news is :new_name | :recipient_left | :recipient_back | :undone
}

// A letter to someone's giver has that person as `about_id`. The fields are private, so that other
// modules can't make one up and have `news_to_send` test a guess at a pair.
pub type Letter { exchange_id: Text, user_id: Text, news: News, about_id: Text? = none }
Letter is Json { is_saved = true }

data Outbox {}

Outbox is jobs.Queue {
  name = "news"
  Value = Letter
}

fn is_too_late(news: News, exchange: Exchange, now: Moment) -> Bool {
  is_over_everywhere(exchange.details.day, now) and news is not :note | :reply
}

// The email is saved with this change, and sent once that's on the disk.
pub fn tell(
  db: State,
  edit tx: Tx,
  exchange_id: Str,
  user_id: Str,
  news: News,
  about_id: Text? = none,
) {
  // If this were left until it's sent, moving the day later could let it through.
  if db.exchanges.get(exchange_id) is some(exchange) and is_too_late(news, exchange, tx.now) {
    return
  }

  Outbox {}.add(edit tx, "{exchange_id} {user_id}", Letter { exchange_id, user_id, news, about_id })
}

// This looks up who gives to someone, so it returns nothing.
pub fn tell_giver(db: State, edit tx: Tx, exchange_id: Str, recipient_id: Str, news: News) {
  // Anyone else would be told about a person who isn't their recipient.
  claim before tell(_, _, _, told_id, _, _) {
    facts.gives_to(db, exchange_id, told_id, recipient_id)
      and facts.takes_part(db, exchange_id, told_id)
  }

  giver_id = db.draw(read_as(exchange_id))?.giver_of(recipient_id) else return
  if db.takes_part(exchange_id, giver_id) {
    tell(db, edit tx, exchange_id, giver_id, news, about_id: recipient_id)
  }
}

// Tells the organizer if someone else has just left them with a draw that's out of date.
pub fn ask_for_repair(db: State, edit tx: Tx, exchange_id: Str) {
  exchange = db.exchanges.get(exchange_id) else return
  stage = stage_of(exchange, db.group(exchange_id))
  if stage is :needs_repair(_) and exchange.organizer_id != tx.user_id {
    tell(db, edit tx, exchange_id, exchange.organizer_id, :turnover)
  }
}

// ## While someone is away

// Call this as someone leaves.
pub fn note_absence(edit db: State, exchange_id: Str, user_id: Str) {
  absence = Absence { left_with: state_of_play(db, exchange_id, user_id).news }
  db.absences.put((exchange_id, user_id), Private(user_id, absence))
}

// Tells someone who has just joined or come back what they've missed, if anything.
pub fn catch_up(edit db: State, edit tx: Tx, exchange_id: Str, user_id: Str) {
  Absence { left_with, held } = absence_of(db, exchange_id, user_id)
  db.absences.remove((exchange_id, user_id))
  for advice in held {
    tell(db, edit tx, exchange_id, user_id, advice.news, advice.about_id)
  }

  latest = state_of_play(db, exchange_id, user_id)
  if latest.news != left_with and not held.has(latest) {
    tell(db, edit tx, exchange_id, user_id, latest.news, latest.about_id)
  }
}

// Keeps a letter whose turn came while its reader was away. They may be back by now.
pub fn hold(edit db: State, edit tx: Tx, letter: Letter) {
  Letter { exchange_id, user_id, news, about_id } = letter
  if db.takes_part(exchange_id, user_id) {
    tell(db, edit tx, exchange_id, user_id, news, about_id)
  } else if db.exchanges.has(exchange_id) {
    var absence = absence_of(db, exchange_id, user_id)
    advice = Advice { news, about_id }
    if not absence.held.has(advice) { absence.held.push(advice) }
    db.absences.put((exchange_id, user_id), Private(user_id, absence))
  }
}

// What would tell a giver where their recipient stands. Whoever can come back has the recipient
// that they left, or none, so `left_with` needn't say who that was.
fn state_of_play(db: State, exchange_id: Str, user_id: Str) -> Advice {
  about_id = db.draw(read_as(exchange_id))?.recipient_of(user_id)
  news: News = match about_id {
    none => :undone
    some(id) => if db.takes_part(exchange_id, id) { :recipient_back } else { :recipient_left }
  }

  Advice { news, about_id }
}

fn absence_of(db: State, exchange_id: Str, user_id: Str) -> Absence {
  if db.absences.get((exchange_id, user_id)) is some(stored) {
    return stored.read(read_as(user_id)) else panic("an absence is saved under its owner")
  }

  // They're new, or left under an earlier release. With no draw, only someone who once opened an
  // envelope could be shopping.
  Absence { left_with: if db.gifts.has((exchange_id, user_id)) { none } else { :undone } }
}

// ## Sending

// What a letter should say if it's sent now, or none if it shouldn't be.
pub fn news_to_send(db: State, letter: Letter, now: Moment) -> News? {
  spec id = letter.exchange_id
  spec drawn_id = facts.recipient(db, id, letter.user_id)
  spec is_in = facts.is_member(db, id, letter.user_id)
  spec can_shop = drawn_id is some(person_id) and facts.takes_part(db, id, person_id)
  spec opened_id = facts.last_opened(db, id, letter.user_id)

  // Next year's exchange may have the same title, so anything else would pass for its advice.
  claim if facts.is_past(db, id, now) { result is none | some(:note | :reply) }

  // Nobody is sent shopping for the wrong person, or told to wait when there's no need.
  claim match result {
    some(:new_name) => is_in and can_shop
    some(:recipient_back) => is_in and can_shop and (opened_id is none or opened_id == drawn_id)
    some(:recipient_left) => is_in and not can_shop
    some(:undone) => is_in and db.exchanges.row(id)?.last_draw is none
    else => true
  }

  // Sending nothing would pass those, so advice that's still true isn't dropped.
  claim if is_in
      and not facts.is_past(db, id, now)
      and (letter.about_id is none or letter.about_id == drawn_id) {
    match letter.news {
      :new_name => if can_shop { result is some(:new_name) }
      :recipient_back => if can_shop { result is some(:recipient_back | :new_name) }
      :recipient_left => if not can_shop { result is some(:recipient_left) }
      :undone => if db.exchanges.row(id)?.last_draw is none { result is some(:undone) }
      else => true
    }
  }

  if not is_still_true(db, letter, now) { return none }
  if letter.news is :recipient_back and knows_another_name(db, letter) {
    :new_name
  } else {
    letter.news
  }
}

// Whether the name that its reader last opened is no longer the one that they have.
fn knows_another_name(db: State, letter: Letter) -> Bool {
  stored = db.gifts.get((letter.exchange_id, letter.user_id)) else return false
  gift = stored.read(read_as(letter.user_id)) else return false
  db.draw(read_as(letter.exchange_id))?.recipient_of(letter.user_id) != gift.recipient_id
}

// A letter can wait for days, and be overtaken by a later one. By then its advice may be wrong.
fn is_still_true(db: State, letter: Letter, now: Moment) -> Bool {
  id = letter.exchange_id
  exchange = db.exchanges.get(id) else return false
  if is_too_late(letter.news, exchange, now) { return false }

  drawn_id = db.draw(read_as(id))?.recipient_of(letter.user_id)
  if letter.about_id is not none and letter.about_id != drawn_id { return false }

  takes_part = db.takes_part(id, letter.user_id)
  has_recipient = drawn_id is some(recipient_id) and db.takes_part(id, recipient_id)
  match letter.news {
    :new_name | :recipient_back | :reply => takes_part and has_recipient
    :recipient_left => takes_part and not has_recipient
    :undone => takes_part and exchange.last_draw is none
    :note => takes_part
    :removed => not takes_part
    :invited => db.is_invited(id, letter.user_id)
    :turnover => exchange.organizer_id == letter.user_id
      and stage_of(exchange, db.group(id)) is :needs_repair(_)
  }
}

// Sends the emails until the server stops. account_mail.stet logs what's wrong with the settings.
pub fn send_queued() {
  (mailer, site_url) = (mail_settings.mailer(), mail_settings.site_url()) catch _ { return }
  Outbox {}.run(
    database,
    :one_peer,
    job => send_unless_away(mailer, site_url, job),
    (db, tx, letter, is_away) => {
      if is_away { hold(edit db, edit tx, letter) }
    },
    // Each reader's letters go one at a time, so that a slow one can't arrive after newer advice.
    options: jobs.Options { max_concurrent_per_owner: 1 },
  )
}

// Each kind of news is counted apart, so that a flood of one can't keep out the others.
const daily_emails = rate.Rate { name: "news", n: max_daily_emails, per: 24h }

// Returns whether the letter has to wait for its reader to come back.
fn send_unless_away(mailer: Mailer, site_url: Href, job: jobs.Job<Letter>) -> Bool {
  (db, letter) = (database.state(), job.value)
  is_away =
    is_about_recipient(letter.news) and not db.takes_part(letter.exchange_id, letter.user_id)
  if not is_away { send(mailer, site_url, db, job) }
  is_away
}

fn send(mailer: Mailer, site_url: Href, db: State, job: jobs.Job<Letter>) {
  claim before mail.try_send_smtp(_, _, sent) {
    any Clock.now() returned now {
      any news_to_send(_, checked, at) returned due {
        checked == job.value
          and at == now
          and due is some(kind)
          and wording_of(kind, true).subject == sent.subject
      }
    }
  }

  letter = job.value
  news = news_to_send(db, letter, Clock.now()) else return
  is_retry = job.earlier_tries > 0
  if not (is_retry or rate.spend(daily_emails, "{letter.user_id} {news.name}", 1)) { return }

  exchange = db.exchanges.get(letter.exchange_id) else return
  email = database.members().get(letter.user_id)?.name else return
  address =
    smtp.Address.parse_international(email) else fail jobs.give_up(error.other("bad address"))

  wording = wording_of(news, db.gifts.has((letter.exchange_id, letter.user_id)))
  message = smtp.Mail {
    sender: smtp.Mailbox { name: "Secret Gift Exchange", address: mailer.sender },
    to: [smtp.Mailbox { name: "", address }],
    subject: wording.subject,
    text: wording.body(site_url, letter.exchange_id, exchange),
  }

  jobs.require_sent(mail.try_send_smtp(mailer.relay, "", message))
}
