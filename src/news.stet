// Queues the emails that tell someone to come and look. When a letter's turn comes, news_mail.stet
// has news_check.stet see if it's still true, and sends it in the words of news_wording.stet.
import error
import json { Json }
import server/jobs
import server/private_rows { read_as }
import server/saved_state { Tx }
import ../share/calendar { is_over_everywhere }
import ./draws { stage_of }
import ./facts
import ./rows { Exchange, News }
import ./state { State, database }

// A letter to someone's giver has that person as `about_id`. The fields are read-only, so that
// other modules can't make one up and have `news_to_send` test a guess at a pair.
pub type Letter {
  pub readonly exchange_id: Text,
  pub readonly user_id: Text,
  pub readonly news: News,
  pub readonly about_id: Text? = none,
}

Letter is Json { is_saved = true }

data Outbox {}

Outbox is jobs.Queue {
  name = "news"
  Value = Letter
}

pub fn is_too_late(news: News, exchange: Exchange, now: Moment) -> Bool {
  is_over_everywhere(exchange.details.day, now) and news is not :note | :reply
}

// The email is saved with this change, and sent once that's on the disk.
pub fn tell(
  db: State,
  edit tx: Tx,
  exchange_id: Str,
  user_id: Str,
  news: News,
  about_id: Text? = none,
) {
  // If this were left until it's sent, moving the day later could let it through.
  if db.exchanges.get(exchange_id) is some(exchange) and is_too_late(news, exchange, tx.now) {
    return
  }

  Outbox {}.add(edit tx, "{exchange_id} {user_id}", Letter { exchange_id, user_id, news, about_id })
}

// This looks up who gives to someone, so it returns nothing.
pub fn tell_giver(db: State, edit tx: Tx, exchange_id: Str, recipient_id: Str, news: News) {
  // Anyone else would be told about a person who isn't their recipient.
  claim before tell(_, _, _, told_id, _, _) {
    facts.gives_to(db, exchange_id, told_id, recipient_id)
      and facts.takes_part(db, exchange_id, told_id)
  }

  giver_id = db.draw(read_as(exchange_id))?.giver_of(recipient_id) else return
  if db.takes_part(exchange_id, giver_id) {
    tell(db, edit tx, exchange_id, giver_id, news, about_id: recipient_id)
  }
}

// Tells the organizer if someone else has just left them with a draw that's out of date.
pub fn ask_for_repair(db: State, edit tx: Tx, exchange_id: Str) {
  exchange = db.exchanges.get(exchange_id) else return
  stage = stage_of(exchange, db.group(exchange_id))
  if stage is :needs_repair(_) and exchange.organizer_id != tx.user_id {
    tell(db, edit tx, exchange_id, exchange.organizer_id, :turnover)
  }
}

// Gives each letter its turn, until the server stops. `finish` gets what `attempt` returned, in the
// change that takes the letter off the queue. If either fails, the letter is tried again later.
pub fn work_through<T: Owned>(
  attempt: concurrent fn(jobs.Job<Letter>) -> T fails error.Error,
  finish: fn(edit State, edit Tx, Letter, T) fails error.Error,
) {
  // Each reader's letters go one at a time, so that a slow one can't arrive after newer advice.
  options = jobs.Options { max_concurrent_per_owner: 1 }
  Outbox {}.run(database, :one_peer, attempt, finish, options: options)
}
