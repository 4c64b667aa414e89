// Proofs that no query gives a secret away. Nothing calls these functions. Each asks a query in two
// states that look alike to the user, and claims that the reply or the refusal is the same.
import server/backend { User }
import ../access
import ../exclusions
import ../giving
import ../invitations
import ../notes
import ../overview
import ../state { State }
import ../wishes
import ./alike { look_alike }
import ./lemmas { same_conversation }

type Outcome<T, E> = replied(T) | refused(E)

fn outcome<T, E>(ask: fn() -> T fails E) -> Outcome<T, E> {
  :replied(ask() catch refusal { return :refused(refusal) })
}

fn same_reply<T, E>(one: State, other: State, ask: fn(State) -> T fails E) -> ProofOnly<Bool>
    fails nothing {
  (first, second) = (outcome(() => ask(one)), outcome(() => ask(other)))
  proof_only(identical(first, second))
}

pub fn envelope_keeps_secrets(one: State, other: State, user: User, id: Text) -> ProofOnly<Bool> {
  proved require look_alike(one, other, user.id)
  claim result

  if access.find_viewer(one, user, id) is some(giver)
      and access.recipient_id(one, giver) is some(recipient_id) {
    proof same_conversation(one, other, giver, recipient_id)
  }

  same_reply(one, other, db => giving.envelope(user, db, id))
}

pub fn overview_keeps_secrets(one: State, other: State, user: User, id: Text) -> ProofOnly<Bool> {
  proved require look_alike(one, other, user.id)
  claim result

  if access.find_viewer(one, user, id) is some(viewer) {
    proof same_conversation(one, other, viewer, user.id)
  }

  same_reply(one, other, db => overview.one(user, db, id))
}

pub fn conversation_keeps_secrets(
  one: State,
  other: State,
  user: User,
  id: Text,
) -> ProofOnly<Bool> {
  proved require look_alike(one, other, user.id)
  claim result

  if access.find_viewer(one, user, id) is some(viewer) {
    proof same_conversation(one, other, viewer, user.id)
  }

  same_reply(one, other, db => notes.with_giver(user, db, id))
}

pub fn wish_list_keeps_secrets(one: State, other: State, user: User, id: Text) -> ProofOnly<Bool> {
  proved require look_alike(one, other, user.id)
  claim result

  same_reply(one, other, db => wishes.mine(user, db, id))
}

pub fn exclusion_list_keeps_secrets(
  one: State,
  other: State,
  user: User,
  id: Text,
) -> ProofOnly<Bool> {
  proved require look_alike(one, other, user.id)
  claim result

  same_reply(one, other, db => exclusions.mine(user, db, id))
}

pub fn link_keeps_secrets(one: State, other: State, user: User, id: Text) -> ProofOnly<Bool> {
  proved require look_alike(one, other, user.id)
  claim result

  same_reply(one, other, db => invitations.code(user, db, id))
}
