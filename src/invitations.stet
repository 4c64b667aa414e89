// Joining an exchange by its link, which anyone may hold. This file keeps its name because that's
// in its calls' addresses. Invitations, which each ask one person, are in invitees.stet.
import calls
import codec
import server/backend { After, Tx, User }
import ../share/limits { max_members }
import ../share/wording { too_late_to_join }
import ./absences
import ./access
import ./account { Name }
import ./exchanges { Details }
import ./facts
import ./group { Group }
import ./news
import ./rows { Exchange, JoinLink, Membership }
import ./state { State }

pub fn new_code() -> Text { codec.hex(Random.bytes(12)) }

export query code(user: User, db: State, id: Text) -> Text {
  access.organizer(db, user, id).exchange.link.code
}

// The old link stops working, and the invitations that have it end.
export mutation replace_code(_user: User, id: Text) -> After<NewCode, ()> {
  After(NewCode { exchange_id: id, code: new_code() })
}

pub data NewCode { exchange_id: Text, code: Text }

pub NewCode is backend.Change {
  fn save(self, user: User, edit db: State, edit _tx: Tx) {
    saved = access.organizer(db, user, @exchange_id).exchange

    // This never happens, but the prover can't know that a random code is new. With the same code,
    // this would let removed people back in by the old link, which `rules.removals_last` forbids.
    if @code == saved.link.code { panic("a random code doesn't repeat") }
    link = JoinLink { code: @code }
    db.exchanges.put(@exchange_id, Exchange { ..saved, link, is_inviting: false })
  }
}

// Who has opened a link. A newcomer may join, and an outsider can't until the draw is undone.
pub type Guest = visitor | newcomer(name: Text) | outsider | member(exchange_id: Text)

pub data Preview {
  details: Details,
  organizer_name: Text,
  headcount: Int,
  is_drawn: Bool,
  guest: Guest,
}

// A visitor sees where the link leads before they make an account.
export query preview(user: User?, db: State, code: Text) -> Preview by anyone {
  // Whoever comes back is offered the name that's in others' envelopes and exclusions.
  claim if succeeds and result.guest is :newcomer(offered) and user is some(known) {
    if db.memberships.row((access.exchange_by_link(db, user, code).0, known.id)) is some(earlier) {
      offered == earlier.name
    }
  }

  (id, exchange) = access.exchange_by_link(db, user, code)
  Preview {
    details: exchange.details,
    organizer_name: db.name_in(id, exchange.organizer_id),
    headcount: db.member_ids(id).size,
    is_drawn: exchange.last_draw is not none,
    guest: match user {
      none => :visitor
      some(known) if db.takes_part(id, known.id) => :member(id)
      some(known) if not access.is_open_to(exchange, known.id) => :outsider
      some(known) =>
        :newcomer(db.memberships.get((id, known.id))?.name else account.name_of(db, known))
    },
  }
}

// Returns the exchange's id.
export mutation accept(user: User, edit db: State, edit tx: Tx, code: Text, name: Name) -> Text {
  // Whoever joins a draw already has a recipient in it, so they can't be there to take over
  // another's.
  claim if succeeds
      and facts.records_are_true(old db)
      and facts.saved_draw(old db, result) is not none {
    facts.takes_part(old db, result, user.id)
      or facts.recipient(old db, result, user.id) is not none
  }

  claim if fails { identical(db, old db) and news.tell never called }

  (id, exchange) = access.exchange_by_link(db, user, code)
  if db.takes_part(id, user.id) { return id }
  if not access.is_open_to(exchange, user.id) {
    fail calls.forbidden(too_late_to_join(db.name_in(id, exchange.organizer_id)))
  }

  check_has_room(db, id)
  check_name_is_free(db.group(id), user.id, name, is_rerun: exchange.earlier is not none)
  db.memberships.put((id, user.id), Membership { name })
  db.answers.remove((id, user.id))
  absences.catch_up(edit db, edit tx, id, user.id)
  news.tell_giver(db, edit tx, id, user.id, :recipient_back)
  news.ask_for_repair(db, edit tx, id)
  id
}

fn check_has_room(db: State, exchange_id: Str) {
  if db.member_ids(exchange_id).size >= max_members {
    fail calls.invalid("This exchange is full. It has room for {max_members} people.")
  }
}

// With two Sams, someone could exclude the wrong one, or shop for the wrong one.
fn check_name_is_free(group: Group, user_id: Str, name: Str, is_rerun: Bool = false) {
  if group.has_namesake(user_id, name) {
    message: Str = if is_rerun {
      "Someone has joined by that name, this time or before. Add an initial or a surname."
    } else {
      "Someone has already joined by that name. Add an initial or a surname."
    }

    fail calls.invalid(message, field: "name")
  }
}
