// Proofs that what someone does in private leaves no trace. Those in mutations.stet make the same
// call in both worlds, so they'd pass a call that published its own arguments, or its caller. These
// compare before and after instead. Nothing calls these functions.
import calls { Edit, Seen }
import server/backend { Tx, User }
import ../access
import ../exclusions
import ../facts
import ../giving
import ../invitees
import ../notes
import ../rows { NoteText, Progress, Wish, WishDetails }
import ../state { NoteKey, State }
import ../wishes
import ./alike { is_self_or_recipient, look_alike }

pub type OwnAct =
  | exclude(person_id: Text, is_excluded: Bool)
  | open_envelope
  | set_progress(person_id: Text, progress: Progress)

pub fn nobody_else_can_tell(edit db: State, user: User, id: Text, act: OwnAct, observer_id: Text) {
  claim if observer_id != user.id { look_alike(old db, db, observer_id) }

  match act {
    :exclude(person_id, is_excluded) => exclusions.set(user, edit db, id, person_id, is_excluded)
    :open_envelope => giving.open_envelope(user, edit db, id)
    :set_progress(person_id, progress) =>
      giving.set_progress(user, edit db, id, person_id, progress)
  }
}

pub fn only_the_organizer_can_tell(edit db: State, user: User, code: Text, observer_id: Text) {
  claim if succeeds
      and observer_id != user.id
      and access.exchange_by_link(old db, user, code).1.organizer_id != observer_id {
    look_alike(old db, db, observer_id)
  }

  invitees.decline(user, edit db, code)
}

pub type HintToGiver =
  | add_wish(WishDetails)
  | update_wish(number: Int, change: Edit<WishDetails>)
  | remove_wish(Seen<Wish>)
  | note(NoteText)

pub fn only_their_giver_can_tell(
  edit db: State,
  edit tx: Tx,
  user: User,
  id: Text,
  hint: HintToGiver,
  observer_id: Text,
) {
  claim if not is_self_or_recipient(old db, id, observer_id, user.id) {
    look_alike(old db, db, observer_id)
  }

  match hint {
    :add_wish(details) => wishes.add(user, edit db, id, details)
    :update_wish(number, change) => _ = wishes.update(user, edit db, id, number, change)
    :remove_wish(seen) => wishes.remove(user, edit db, id, seen)
    :note(text) => notes.send_to_giver(user, edit db, edit tx, id, text)
  }
}

pub fn a_note_is_unsigned(
  edit db: State,
  edit tx: Tx,
  user: User,
  id: Text,
  person_id: Text,
  text: NoteText,
  observer_id: Text,
) {
  claim if not is_self_or_recipient(old db, id, observer_id, person_id) {
    look_alike(old db, db, observer_id)
  }

  // All that its recipient finds is a note, with just the words that were typed.
  claim identical(db, State { ..old db, notes: db.notes })
  claim every key: NoteKey {
    identical(db.notes.row(key), (old db).notes.row(key))
      or facts.inside(db.notes.row(key), id)?.text == text
  }

  notes.send_to_recipient(user, edit db, edit tx, id, person_id, text)
}
