// Someone who has left isn't emailed about their recipient. This keeps what they miss, and catches
// them up when they come back.
import server/private_rows { Private, read_as }
import server/saved_state { Tx }
import ./news { Letter, tell }
import ./rows { Absence, Advice, News }
import ./state { State }

// Call this as someone leaves.
pub fn begin(edit db: State, exchange_id: Str, user_id: Str) {
  absence = Absence { left_with: state_of_play(db, exchange_id, user_id).news }
  db.absences.put((exchange_id, user_id), Private(user_id, absence))
}

// Tells someone who has just joined or come back what they've missed, if anything.
pub fn catch_up(edit db: State, edit tx: Tx, exchange_id: Str, user_id: Str) {
  Absence { left_with, held } = absence_of(db, exchange_id, user_id)
  db.absences.remove((exchange_id, user_id))
  for advice in held {
    tell(db, edit tx, exchange_id, user_id, advice.news, advice.about_id)
  }

  latest = state_of_play(db, exchange_id, user_id)
  if latest.news != left_with and not held.has(latest) {
    tell(db, edit tx, exchange_id, user_id, latest.news, latest.about_id)
  }
}

// Whether a letter has to wait for its reader to come back.
pub fn must_wait(db: State, letter: Letter) -> Bool {
  letter.news is :new_name | :recipient_left | :recipient_back | :undone
    and not db.takes_part(letter.exchange_id, letter.user_id)
}

// Keeps a letter whose turn came while its reader was away. They may be back by now.
pub fn hold(edit db: State, edit tx: Tx, letter: Letter) {
  Letter { exchange_id, user_id, news, about_id } = letter
  if db.takes_part(exchange_id, user_id) {
    tell(db, edit tx, exchange_id, user_id, news, about_id)
  } else if db.exchanges.has(exchange_id) {
    var absence = absence_of(db, exchange_id, user_id)
    advice = Advice { news, about_id }
    if not absence.held.has(advice) { absence.held.push(advice) }
    db.absences.put((exchange_id, user_id), Private(user_id, absence))
  }
}

// What would tell a giver where their recipient stands. Whoever can come back has the recipient
// that they left, or none, so `left_with` needn't say who that was.
fn state_of_play(db: State, exchange_id: Str, user_id: Str) -> Advice {
  about_id = db.draw(read_as(exchange_id))?.recipient_of(user_id)
  news: News = match about_id {
    none => :undone
    some(id) => if db.takes_part(exchange_id, id) { :recipient_back } else { :recipient_left }
  }

  Advice { news, about_id }
}

fn absence_of(db: State, exchange_id: Str, user_id: Str) -> Absence {
  if db.absences.get((exchange_id, user_id)) is some(stored) {
    return stored.read(read_as(user_id)) else panic("an absence is saved under its owner")
  }

  // They're new, or left under an earlier release. With no draw, only someone who once opened an
  // envelope could be shopping.
  Absence { left_with: if db.gifts.has((exchange_id, user_id)) { none } else { :undone } }
}
