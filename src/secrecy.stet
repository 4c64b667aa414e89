// Proofs that the queries give nothing away. Nothing calls these functions. Each asks a query,
// changes a secret, asks again, and claims that the reply or the refusal is the same.
import server/backend { User }
import server/private_rows { Private, read_as }
import ./access
import ./exclusions
import ./giving
import ./invitations
import ./notes
import ./overview
import ./rows { Draw, Exclusions }
import ./state { MemberKey, State }
import ./wishes

pub type Secret =
  | draw(exchange_id: Text, draw: Draw)
  | exclusions(key: MemberKey, exclusions: Exclusions)

// Swaps in any other draw that gives the user the same recipient, or anyone else's exclusions.
fn change_secret(edit db: State, user: User, secret: Secret) {
  match secret {
    :draw(id, draw) => if draw.recipient_of(user.id)
        == db.draw(read_as(id))?.recipient_of(user.id) {
      db.draws.put(id, Private(id, draw))
    }
    :exclusions(key, row) => if key.1 != user.id { db.exclusions.put(key, Private(key.1, row)) }
  }
}

type Outcome<T, E> = replied(T) | refused(E)

fn outcome<T, E>(ask: fn() -> T fails E) -> Outcome<T, E> {
  :replied(ask() catch refusal { return :refused(refusal) })
}

pub fn envelope_keeps_secret(
  edit db: State,
  user: User,
  id: Text,
  secret: Secret,
) -> ProofOnly<Bool> fails nothing {
  claim result

  before = outcome(() => giving.envelope(user, db, id))
  change_secret(edit db, user, secret)
  after = outcome(() => giving.envelope(user, db, id))
  proof_only(identical(before, after))
}

pub fn overview_keeps_secret(
  edit db: State,
  user: User,
  id: Text,
  secret: Secret,
) -> ProofOnly<Bool> fails nothing {
  claim result

  before = outcome(() => overview.one(user, db, id))
  spec earlier = db
  change_secret(edit db, user, secret)
  after = outcome(() => overview.one(user, db, id))

  // Only these two flags are worked out from private rows.
  prove identical(access.find_viewer(earlier, user, id), access.find_viewer(db, user, id))
  if access.find_viewer(db, user, id) is some(viewer) {
    prove giving.has_news(earlier, viewer) == giving.has_news(db, viewer)
    prove notes.awaits_reply(earlier, viewer) == notes.awaits_reply(db, viewer)
  }

  proof_only(identical(before, after))
}

pub fn conversation_keeps_secret(
  edit db: State,
  user: User,
  id: Text,
  secret: Secret,
) -> ProofOnly<Bool> fails nothing {
  claim result

  before = outcome(() => notes.with_giver(user, db, id))
  change_secret(edit db, user, secret)
  after = outcome(() => notes.with_giver(user, db, id))
  proof_only(identical(before, after))
}

pub fn wish_list_keeps_secret(
  edit db: State,
  user: User,
  id: Text,
  secret: Secret,
) -> ProofOnly<Bool> fails nothing {
  claim result

  before = outcome(() => wishes.mine(user, db, id))
  change_secret(edit db, user, secret)
  after = outcome(() => wishes.mine(user, db, id))
  proof_only(identical(before, after))
}

pub fn exclusion_list_keeps_secret(
  edit db: State,
  user: User,
  id: Text,
  secret: Secret,
) -> ProofOnly<Bool> fails nothing {
  claim result

  before = outcome(() => exclusions.mine(user, db, id))
  change_secret(edit db, user, secret)
  after = outcome(() => exclusions.mine(user, db, id))
  proof_only(identical(before, after))
}

pub fn link_keeps_secret(edit db: State, user: User, id: Text, secret: Secret) -> ProofOnly<Bool>
    fails nothing {
  claim result

  before = outcome(() => invitations.code(user, db, id))
  change_secret(edit db, user, secret)
  after = outcome(() => invitations.code(user, db, id))
  proof_only(identical(before, after))
}
