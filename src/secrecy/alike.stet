// What one person may know of the private rows. The proofs of secrecy are only as good as this
// definition, so it never calls access.stet. Nothing here runs.
import server/private_rows { Private, read_as }
import ../facts { inside }
import ../notes { UnsignedNote }
import ../rows { Absence, Answer, Draw, Exclusions, Gift, Note, WishList }
import ../state { MemberKey, NoteKey, State }

// Whether two states differ only in what's secret from this person. So they may differ in everyone
// else's pairs, exclusions and envelopes, in every wish list but their own and their recipient's,
// in other people's conversations, in who wrote the notes that they were sent, in all of last
// time's pairs, in what's kept for those who are away, and in how others have answered an
// invitation, unless they organize that exchange.
pub spec fn look_alike(one: State, other: State, user_id: Str) -> Bool {
  same_public_rows(one, other)
    and every id: Text {
      facts.recipient(one, id, user_id) == facts.recipient(other, id, user_id)
    }
    and every id: Text {
      identical(one.exclusions.row((id, user_id)), other.exclusions.row((id, user_id)))
    }
    and every id: Text {
      identical(one.gifts.row((id, user_id)), other.gifts.row((id, user_id)))
    }
    and every key: MemberKey {
      if is_self_or_recipient(one, key.0, user_id, key.1) {
        identical(one.wish_lists.row(key), other.wish_lists.row(key))
      }
    }
    and every key: MemberKey {
      if key.1 == user_id or not is_run_by_another(one, key.0, user_id) {
        identical(one.answers.row(key), other.answers.row(key))
      }
    }
    and every key: NoteKey {
      if is_self_or_recipient(one, key.0, user_id, key.1) {
        (one.notes.row(key) is none) == (other.notes.row(key) is none)
          and note_as_seen(one.notes.row(key), key, user_id)
            == note_as_seen(other.notes.row(key), key, user_id)
      }
    }
}

pub spec fn same_public_rows(one: State, other: State) -> Bool {
  identical(one.names, other.names)
    and identical(one.exchanges, other.exchanges)
    and identical(one.memberships, other.memberships)
}

spec fn is_run_by_another(db: State, exchange_id: Str, user_id: Str) -> Bool {
  db.exchanges.row(exchange_id) is some(exchange) and exchange.organizer_id != user_id
}

pub spec fn is_self_or_recipient(
  db: State,
  exchange_id: Str,
  user_id: Str,
  person_id: Str,
) -> Bool {
  person_id == user_id or facts.recipient(db, exchange_id, user_id) == person_id
}

// You know what a note says and whether you wrote it. But you can't read one that an earlier giver
// sent to your recipient.
pub spec fn note_as_seen(stored: Private<Note>?, key: NoteKey, user_id: Str) -> UnsignedNote? {
  note = try inside(stored, key.0)
  if key.1 != user_id and note.author_id != user_id and note.author_id != key.1 { return none }
  UnsignedNote { text: note.text, is_yours: note.author_id == user_id }
}

// ## That definition hides enough

pub type Secret =
  | draw(draw: Draw)
  | earlier_draw(draw: Private<Draw>)
  | answer(answer: Answer)
  | exclusions(exclusions: Exclusions)
  | envelope(gift: Gift)
  | absence(absence: Absence)
  | wishes(list: WishList)
  | note(number: Int, note: Note)
  | author(number: Int)  // of a note that the user was sent

// If `look_alike` asked too much, the proofs of secrecy would still pass, and say less. So this
// changes any one secret of the exchange, or of someone else in it, and claims that it doesn't
// show.
pub fn no_secret_shows(edit db: State, user_id: Text, id: Text, person_id: Text, secret: Secret) {
  claim look_alike(old db, db, user_id)

  if person_id == user_id { return }
  drawn_id = db.draw(read_as(id))?.recipient_of(user_id)
  match secret {
    :draw(draw) => if draw.recipient_of(user_id) == drawn_id { db.draws.put(id, Private(id, draw)) }
    :earlier_draw(draw) => db.earlier_draws.put(id, draw)
    :answer(answer) => if db.exchanges.get(id) is some(exchange)
        and exchange.organizer_id != user_id {
      db.answers.put((id, person_id), answer)
    }
    :exclusions(row) => db.exclusions.put((id, person_id), Private(person_id, row))
    :envelope(gift) => db.gifts.put((id, person_id), Private(person_id, gift))
    :absence(absence) => db.absences.put((id, person_id), Private(person_id, absence))
    :wishes(list) => if drawn_id != person_id {
      db.wish_lists.put((id, person_id), Private(person_id, list))
    }
    :note(number, note) => if drawn_id != person_id {
      db.notes.put((id, person_id, number), Private(id, note))
    }
    :author(number) => {
      stored = db.notes.get((id, user_id, number)) else return
      note = stored.read(read_as(id)) else return
      if note.author_id == user_id { return }
      db.notes.put((id, user_id, number), Private(id, Note { ..note, author_id: person_id }))
    }
  }
}
