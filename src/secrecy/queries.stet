// Proofs that no query gives a secret away. Nothing calls these functions. Each asks a query in two
// states that look alike to the user, and claims that the reply or the refusal is the same.
import server/backend { User }
import ../access
import ../account
import ../exclusions
import ../giving
import ../invitations
import ../invitees
import ../notes
import ../overview
import ../state { State }
import ../wishes
import ./alike { look_alike }
import ./lemmas { same_conversation }

pub type Outcome<T, E> = replied(T) | refused(E)

pub fn outcome<T, E>(ask: fn() -> T fails E) -> Outcome<T, E> {
  :replied(ask() catch refusal { return :refused(refusal) })
}

fn same_reply<T, E>(one: State, other: State, ask: fn(State) -> T fails E) -> ProofOnly<Bool>
    fails nothing {
  (first, second) = (outcome(() => ask(one)), outcome(() => ask(other)))
  proof_only(identical(first, second))
}

pub fn envelope_keeps_secrets(one: State, other: State, user: User, id: Text) -> ProofOnly<Bool> {
  proved require look_alike(one, other, user.id)
  claim result

  if access.find_viewer(one, user, id) is some(giver)
      and access.recipient_id(one, giver) is some(recipient_id) {
    proof same_conversation(one, other, giver, recipient_id)
  }

  same_reply(one, other, db => giving.envelope(user, db, id))
}

pub fn overview_keeps_secrets(one: State, other: State, user: User, id: Text) -> ProofOnly<Bool> {
  proved require look_alike(one, other, user.id)
  claim result

  if access.find_viewer(one, user, id) is some(viewer) {
    proof same_conversation(one, other, viewer, user.id)
    proof lemmas.same_answers(one, other, viewer)
  }

  same_reply(one, other, db => overview.one(user, db, id))
}

pub fn conversation_keeps_secrets(
  one: State,
  other: State,
  user: User,
  id: Text,
) -> ProofOnly<Bool> {
  proved require look_alike(one, other, user.id)
  claim result

  if access.find_viewer(one, user, id) is some(viewer) {
    proof same_conversation(one, other, viewer, user.id)
  }

  same_reply(one, other, db => notes.with_giver(user, db, id))
}

pub fn wish_list_keeps_secrets(one: State, other: State, user: User, id: Text) -> ProofOnly<Bool> {
  proved require look_alike(one, other, user.id)
  claim result

  same_reply(one, other, db => wishes.mine(user, db, id))
}

pub fn exclusion_list_keeps_secrets(
  one: State,
  other: State,
  user: User,
  id: Text,
) -> ProofOnly<Bool> {
  proved require look_alike(one, other, user.id)
  claim result

  same_reply(one, other, db => exclusions.mine(user, db, id))
}

pub fn link_keeps_secrets(one: State, other: State, user: User, id: Text) -> ProofOnly<Bool> {
  proved require look_alike(one, other, user.id)
  claim result

  same_reply(one, other, db => invitations.code(user, db, id))
}

pub fn preview_keeps_secrets(one: State, other: State, user: User?, code: Text) -> ProofOnly<Bool> {
  proved require alike.same_public_rows(one, other)
  claim result

  same_reply(one, other, db => invitations.preview(user, db, code))
}

pub fn own_invitations_keep_secrets(one: State, other: State, user: User) -> ProofOnly<Bool> {
  proved require look_alike(one, other, user.id)
  claim result

  proof lemmas.filter_map_same(
    access.exchange_ids(one, user),
    id => invitees.open_invitation(one, user, id),
    id => invitees.open_invitation(other, user, id),
  )
  same_reply(one, other, db => invitees.mine(user, db))
}

pub fn name_keeps_secrets(one: State, other: State, user: User) -> ProofOnly<Bool> {
  proved require alike.same_public_rows(one, other)
  claim result

  same_reply(one, other, db => account.my_name(user, db))
}

pub fn home_keeps_secrets(one: State, other: State, user: User) -> ProofOnly<Bool> {
  proved require look_alike(one, other, user.id)
  claim result

  (viewers, other_viewers) = (access.viewers(one, user), access.viewers(other, user))
  proof lemmas.filter_map_same(
    access.exchange_ids(one, user),
    id => access.find_viewer(one, user, id),
    id => access.find_viewer(other, user, id),
  )
  prove identical(viewers, other_viewers)
  prove every viewer in viewers { viewer.id == user.id }
  prove every viewer in viewers {
    if overview.describe(one, viewer) returns first {
      if overview.describe(other, viewer) returns second { identical(first, second) }
    }
  } by {
    lemmas.same_overview(one, other, viewer)
  }

  same_reply(one, other, db => overview.mine(user, db))
}
