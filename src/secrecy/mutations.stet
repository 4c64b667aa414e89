// Proofs that no mutation gives a secret away. Nothing calls these functions. Each makes one call
// in two worlds that look alike to an observer, who may be the caller or anyone else.
import calls { Edit, Seen }
import server/backend { Tx, User }
import ../access
import ../draws { NewDraw, Roster }
import ../exchanges { NewExchange }
import ../exclusions
import ../facts
import ../giving
import ../invitations { NewCode }
import ../invitees
import ../membership
import ../notes
import ../reruns { Rerun }
import ../rows { Details, Name, NoteText, Progress, Wish, WishDetails }
import ../state { State }
import ../wishes
import ./alike { look_alike }
import ./lemmas
import ./queries { outcome }

pub data World { db: State, tx: Tx }
pub data Worlds { one: World, other: World, observer_id: Text }

spec fn Worlds.look_alike(self) -> Bool {
  @one.tx.now == @other.tx.now and look_alike(@one.db, @other.db, @observer_id)
}

// If the observer makes the call, they get the same reply or refusal in both worlds. Whoever makes
// it, the worlds still look alike once both have saved it, so it copies no secret into view.
fn Worlds.hide<T, E>(
  edit self,
  caller: User,
  call: fn(edit State, edit Tx) -> T fails E,
) -> ProofOnly<Bool> fails nothing {
  spec were_alike = @look_alike()
  first = outcome(() => call(edit @one.db, edit @one.tx))
  second = outcome(() => call(edit @other.db, edit @other.tx))
  is_saved = first is :replied(_) and second is :replied(_)
  spec replies_agree = caller.id != @observer_id or identical(first, second)
  proof_only(
    if were_alike {
      replies_agree and if is_saved { @look_alike() }
    }
  )
}

// ## Exchanges

pub fn create(edit worlds: Worlds, user: User, change: NewExchange) -> ProofOnly<Bool> {
  claim result

  worlds.hide(user, (db, tx) => change.save(user, edit db, edit tx))
}

pub fn update(edit worlds: Worlds, user: User, id: Text, change: Edit<Details>) -> ProofOnly<Bool> {
  claim result

  worlds.hide(user, (db, tx) => exchanges.update(user, edit db, edit tx, id, change))
}

pub fn delete(edit worlds: Worlds, user: User, seen: Seen<Roster>) -> ProofOnly<Bool> {
  claim result

  worlds.hide(user, (db, _) => exchanges.delete(user, edit db, seen))
}

// This is `hide` written out, so that it can have steps. Its reply is the same whoever calls.
pub fn rerun(edit worlds: Worlds, user: User, change: Rerun) -> ProofOnly<Bool> fails nothing {
  proved require worlds.look_alike()
  claim result

  first = outcome(() => change.save(user, edit worlds.one.db, edit worlds.one.tx))
  second = outcome(() => change.save(user, edit worlds.other.db, edit worlds.other.tx))
  spec is_saved = first is :replied(_) and second is :replied(_)
  prove if is_saved {
    identical(worlds.one.db.exchanges, worlds.other.db.exchanges)
  }

  prove identical(first, second)
  prove if is_saved {
    identical(worlds.one.db.memberships, worlds.other.db.memberships)
  }

  prove if is_saved { worlds.look_alike() }
  proof_only(identical(first, second) and if is_saved { worlds.look_alike() })
}

// ## People

pub fn replace_code(edit worlds: Worlds, user: User, change: NewCode) -> ProofOnly<Bool> {
  claim result

  worlds.hide(user, (db, tx) => change.save(user, edit db, edit tx))
}

pub fn accept(edit worlds: Worlds, user: User, code: Text, name: Name) -> ProofOnly<Bool> {
  claim result

  worlds.hide(user, (db, tx) => invitations.accept(user, edit db, edit tx, code, name))
}

pub fn decline(edit worlds: Worlds, user: User, code: Text) -> ProofOnly<Bool> {
  claim result

  worlds.hide(user, (db, _) => invitees.decline(user, edit db, code))
}

pub fn set_ready(edit worlds: Worlds, user: User, id: Text, is_ready: Bool) -> ProofOnly<Bool> {
  claim result

  worlds.hide(user, (db, _) => membership.set_ready(user, edit db, id, is_ready))
}

pub fn leave(edit worlds: Worlds, user: User, id: Text) -> ProofOnly<Bool> {
  claim result

  worlds.hide(user, (db, tx) => membership.leave(user, edit db, edit tx, id))
}

pub fn remove(edit worlds: Worlds, user: User, id: Text, person_id: Text) -> ProofOnly<Bool> {
  claim result

  worlds.hide(user, (db, tx) => membership.remove(user, edit db, edit tx, id, person_id))
}

pub fn hand_over(edit worlds: Worlds, user: User, id: Text, person_id: Text) -> ProofOnly<Bool> {
  // Its invitees' answers are no longer secret from whoever takes over. All the rest still is.
  proved require person_id != worlds.observer_id or every invitee_id: Text {
    identical(
      worlds.one.db.answers.row((id, invitee_id)),
      worlds.other.db.answers.row((id, invitee_id)),
    )
  }

  claim result

  worlds.hide(user, (db, tx) => membership.hand_over(user, edit db, edit tx, id, person_id))
}

// ## Wishes and exclusions

pub fn add_wish(
  edit worlds: Worlds,
  user: User,
  id: Text,
  details: WishDetails,
) -> ProofOnly<Bool> {
  claim result

  worlds.hide(user, (db, _) => wishes.add(user, edit db, id, details))
}

pub fn update_wish(
  edit worlds: Worlds,
  user: User,
  id: Text,
  number: Int,
  change: Edit<WishDetails>,
) -> ProofOnly<Bool> {
  claim result

  worlds.hide(user, (db, _) => wishes.update(user, edit db, id, number, change))
}

pub fn remove_wish(edit worlds: Worlds, user: User, id: Text, seen: Seen<Wish>) -> ProofOnly<Bool> {
  claim result

  worlds.hide(user, (db, _) => wishes.remove(user, edit db, id, seen))
}

pub fn exclude(
  edit worlds: Worlds,
  user: User,
  id: Text,
  person_id: Text,
  is_excluded: Bool,
) -> ProofOnly<Bool> {
  claim result

  worlds.hide(user, (db, _) => exclusions.set(user, edit db, id, person_id, is_excluded))
}

// ## Envelopes and notes

pub fn open_envelope(edit worlds: Worlds, user: User, id: Text) -> ProofOnly<Bool> {
  claim result

  worlds.hide(user, (db, _) => giving.open_envelope(user, edit db, id))
}

pub fn set_progress(
  edit worlds: Worlds,
  user: User,
  id: Text,
  person_id: Text,
  progress: Progress,
) -> ProofOnly<Bool> {
  claim result

  worlds.hide(user, (db, _) => giving.set_progress(user, edit db, id, person_id, progress))
}

// A step for the next two: a new note gets the same number in both worlds, and meets the same
// limit.
fn Worlds.compare_notes(self, user: User, id: Text, person_id: Text) {
  claim if @look_alike() and alike.is_self_or_recipient(@one.db, id, @observer_id, person_id) {
    @one.db.notes.count_in(:under((id, person_id)))
      == @other.db.notes.count_in(:under((id, person_id)))
  } by {
    lemmas.same_note_keys(@one.db, @other.db, @observer_id, id, person_id)
  }

  claim if @look_alike()
      and user.id == @observer_id
      and access.find_viewer(@one.db, user, id) is some(viewer) {
    access.conversation(@one.db, viewer, person_id)
      == access.conversation(@other.db, viewer, person_id)
  } by {
    if access.find_viewer(@one.db, user, id) is some(viewer) {
      lemmas.same_conversation(@one.db, @other.db, viewer, person_id)
    }
  }

  // The first lemma only applies once these are known to return.
  _ = @one.db.notes.keys_in(:under((id, person_id)))
  _ = @other.db.notes.keys_in(:under((id, person_id)))
}

pub fn send_to_giver(edit worlds: Worlds, user: User, id: Text, text: NoteText) -> ProofOnly<Bool> {
  claim result

  worlds.compare_notes(user, id, user.id)
  worlds.hide(user, (db, tx) => notes.send_to_giver(user, edit db, edit tx, id, text))
}

pub fn send_to_recipient(
  edit worlds: Worlds,
  user: User,
  id: Text,
  person_id: Text,
  text: NoteText,
) -> ProofOnly<Bool> {
  claim result

  worlds.compare_notes(user, id, person_id)
  worlds.hide(
    user,
    (db, tx) => notes.send_to_recipient(user, edit db, edit tx, id, person_id, text),
  )
}

// ## The draw

pub fn undo(edit worlds: Worlds, user: User, seen: Seen<Roster>) -> ProofOnly<Bool> {
  claim result

  worlds.hide(user, (db, tx) => draws.undo(user, edit db, edit tx, seen))
}

// A draw has to say whether it's possible, and to give people new names, so this claims less.
pub fn draw(
  edit worlds: Worlds,
  user: User,
  seen: Seen<Roster>,
  secrets: (List<u8>, List<u8>),
) -> ProofOnly<Bool> fails nothing {
  proved require worlds.look_alike()
  claim result

  spec id = seen.value.exchange_id
  spec had = facts.recipient(worlds.one.db, id, worlds.observer_id)
  spec are_equally_possible = facts.can_draw(worlds.one.db, id, seen.value.member_ids)
    == facts.can_draw(worlds.other.db, id, seen.value.member_ids)

  (one, other) = (NewDraw { seen, secret: secrets.0 }, NewDraw { seen, secret: secrets.1 })
  first = outcome(() => one.save(user, edit worlds.one.db, edit worlds.one.tx))
  second = outcome(() => other.save(user, edit worlds.other.db, edit worlds.other.tx))

  // The reply doesn't say whose exclusions were in the way, or how many pairs changed.
  spec replies_agree = if are_equally_possible { identical(first, second) }
  prove if first is :refused(_) and second is :refused(_) { identical(first, second) }
  prove if are_equally_possible { (first is :refused(_)) == (second is :refused(_)) }

  // Nor do the rows that the whole group sees.
  spec is_saved = first is :replied(_) and second is :replied(_)
  spec public_rows_agree = if is_saved { alike.same_public_rows(worlds.one.db, worlds.other.db) }
  prove if is_saved { identical(worlds.one.db.names, worlds.other.db.names) }
  prove if is_saved {
    identical(worlds.one.db.memberships, worlds.other.db.memberships)
  }

  prove if is_saved {
    identical(worlds.one.db.exchanges, worlds.other.db.exchanges)
  }

  // Someone who keeps their recipient can't tell what else has changed.
  spec keeps_name = facts.recipient(worlds.one.db, id, worlds.observer_id) == had
    and facts.recipient(worlds.other.db, id, worlds.observer_id) == had
  spec stay_alike = if is_saved and keeps_name { worlds.look_alike() }
  prove stay_alike

  proof_only(replies_agree and public_rows_agree and stay_alike)
}
