// The check on each letter, just before it's sent.
import server/private_rows { read_as }
import ./draws { stage_of }
import ./facts
import ./news { Letter, is_too_late }
import ./rows { News }
import ./state { State }

// What a letter should say if it's sent now, or none if it shouldn't be.
pub fn news_to_send(db: State, letter: Letter, now: Moment) -> News? {
  spec id = letter.exchange_id
  spec drawn_id = facts.recipient(db, id, letter.user_id)
  spec is_in = facts.is_member(db, id, letter.user_id)
  spec can_shop = drawn_id is some(person_id) and facts.takes_part(db, id, person_id)
  spec opened_id = facts.last_opened(db, id, letter.user_id)

  // Next year's exchange may have the same title, so anything else would pass for its advice.
  claim if facts.is_past(db, id, now) { result is none | some(:note | :reply) }

  // Nobody is sent shopping for the wrong person, or told to wait when there's no need.
  claim match result {
    some(:new_name) => is_in and can_shop
    some(:recipient_back) => is_in and can_shop and (opened_id is none or opened_id == drawn_id)
    some(:recipient_left) => is_in and not can_shop
    some(:undone) => is_in and db.exchanges.row(id)?.last_draw is none
    else => true
  }

  // Sending nothing would pass those, so advice that's still true isn't dropped.
  claim if is_in
      and not facts.is_past(db, id, now)
      and (letter.about_id is none or letter.about_id == drawn_id) {
    match letter.news {
      :new_name => if can_shop { result is some(:new_name) }
      :recipient_back => if can_shop { result is some(:recipient_back | :new_name) }
      :recipient_left => if not can_shop { result is some(:recipient_left) }
      :undone => if db.exchanges.row(id)?.last_draw is none { result is some(:undone) }
      else => true
    }
  }

  if not is_still_true(db, letter, now) { return none }
  if letter.news is :recipient_back and knows_another_name(db, letter) {
    :new_name
  } else {
    letter.news
  }
}

// Whether the name that its reader last opened is no longer the one that they have.
fn knows_another_name(db: State, letter: Letter) -> Bool {
  stored = db.gifts.get((letter.exchange_id, letter.user_id)) else return false
  gift = stored.read(read_as(letter.user_id)) else return false
  db.draw(read_as(letter.exchange_id))?.recipient_of(letter.user_id) != gift.recipient_id
}

// A letter can wait for days, and be overtaken by a later one. By then its advice may be wrong.
fn is_still_true(db: State, letter: Letter, now: Moment) -> Bool {
  id = letter.exchange_id
  exchange = db.exchanges.get(id) else return false
  if is_too_late(letter.news, exchange, now) { return false }

  drawn_id = db.draw(read_as(id))?.recipient_of(letter.user_id)
  if letter.about_id is not none and letter.about_id != drawn_id { return false }

  takes_part = db.takes_part(id, letter.user_id)
  has_recipient = drawn_id is some(recipient_id) and db.takes_part(id, recipient_id)
  match letter.news {
    :new_name | :recipient_back | :reply => takes_part and has_recipient
    :recipient_left => takes_part and not has_recipient
    :undone => takes_part and exchange.last_draw is none
    :note => takes_part
    :removed => not takes_part
    :invited => db.is_invited(id, letter.user_id)
    :turnover => exchange.organizer_id == letter.user_id
      and stage_of(exchange, db.group(id)) is :needs_repair(_)
  }
}
