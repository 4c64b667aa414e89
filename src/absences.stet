// Someone who has left isn't emailed about their recipient. This keeps what they miss, and catches
// them up when they come back.
import server/private_rows { Private, read_as }
import server/saved_state { Tx }
import ./news { Letter, tell }
import ./rows { Absence, Advice, News }
import ./state { State }

// How a giver's recipient stands, and the email that tells of a change to that. A giver is
// `unassigned` while no draw has them, whether or not there has ever been one.
table RecipientStatus | announced_by: News {
  unassigned          | :undone
  taking_part         | :recipient_back
  dropped_out         | :recipient_left
}

// Call this as someone leaves. Whoever can come back has the recipient that they left, or none, so
// this needn't save who that was.
pub fn begin(edit db: State, exchange_id: Str, user_id: Str) {
  (_, status) = recipient_and_status(db, exchange_id, user_id)
  absence = Absence { needless: status.announced_by }
  db.absences.put((exchange_id, user_id), Private(user_id, absence))
}

// Tells someone who has just joined or come back what they've missed, if anything.
pub fn catch_up(edit db: State, edit tx: Tx, exchange_id: Str, user_id: Str) {
  Absence { needless, held } = absence_of(db, exchange_id, user_id)
  db.absences.remove((exchange_id, user_id))
  for advice in held {
    tell(db, edit tx, exchange_id, user_id, advice.news, advice.about_id)
  }

  (about_id, status) = recipient_and_status(db, exchange_id, user_id)
  latest = Advice { news: status.announced_by, about_id }
  if latest.news != needless and not held.has(latest) {
    tell(db, edit tx, exchange_id, user_id, latest.news, latest.about_id)
  }
}

// Whether a letter has to wait for its reader to come back.
pub fn must_wait(db: State, letter: Letter) -> Bool {
  letter.news is :new_name | :recipient_left | :recipient_back | :undone
    and not db.takes_part(letter.exchange_id, letter.user_id)
}

// Keeps a letter whose turn came while its reader was away. They may be back by now.
pub fn hold(edit db: State, edit tx: Tx, letter: Letter) {
  Letter { exchange_id, user_id, news, about_id } = letter
  if db.takes_part(exchange_id, user_id) {
    tell(db, edit tx, exchange_id, user_id, news, about_id)
  } else if db.exchanges.has(exchange_id) {
    var absence = absence_of(db, exchange_id, user_id)
    advice = Advice { news, about_id }
    if not absence.held.has(advice) { absence.held.push(advice) }
    db.absences.put((exchange_id, user_id), Private(user_id, absence))
  }
}

fn recipient_and_status(db: State, exchange_id: Str, giver_id: Str) -> (Text?, RecipientStatus) {
  id = db.draw(read_as(exchange_id))?.recipient_of(giver_id) else return (none, :unassigned)
  (id, if db.takes_part(exchange_id, id) { :taking_part } else { :dropped_out })
}

fn absence_of(db: State, exchange_id: Str, user_id: Str) -> Absence {
  if db.absences.get((exchange_id, user_id)) is some(stored) {
    return stored.read(read_as(user_id)) else panic("an absence is saved under its owner")
  }

  // They're new, or left under an earlier release. Only someone who once opened an envelope could
  // be shopping, and so need to hear that the draw is undone.
  Absence { needless: if db.gifts.has((exchange_id, user_id)) { none } else { :undone } }
}
