// Who may see and do what. Queries and mutations get their rows from these functions, and don't
// test the user themselves.
import calls
import server/backend { User }
import server/private_rows { Private, read_as }
import ../share/wording { too_late_to_join }
import ./facts
import ./notes { UnsignedNote }
import ./rows { Answer, Exchange, Gift, WishList }
import ./secrecy/alike
import ./secrecy/lemmas
import ./state { MemberKey, NoteKey, State }

// Someone who organizes an exchange or takes part in it. Only this module can make one, so an
// export can't skip the test, or ask as someone else.
pub check Viewer {
  pub readonly id: Text,
  pub readonly exchange_id: Text,
  pub readonly exchange: Exchange,
}

pub fn Viewer.key(self) -> MemberKey { (@exchange_id, @id) }
pub fn Viewer.is_organizer(self) -> Bool { @exchange.organizer_id == @id }

pub fn find_viewer(db: State, user: User, exchange_id: Str) -> Viewer? {
  claim (result is not none)
    == (facts.organizes(db, exchange_id, user.id) or facts.is_member(db, exchange_id, user.id))
  claim if result is some(found) {
    found.id == user.id
      and found.exchange_id == exchange_id
      and identical(db.exchanges.row(exchange_id), some(found.exchange))
  }

  exchange = try db.exchanges.get(exchange_id)
  if exchange.organizer_id != user.id and not db.takes_part(exchange_id, user.id) { return none }
  Viewer { id: user.id, exchange_id, exchange }
}

// A stranger is told the same whether or not the exchange exists.
pub fn viewer(db: State, user: User, exchange_id: Str) -> Viewer {
  find_viewer(db, user, exchange_id)
    else fail calls.not_found("You aren't in this exchange, or it has been deleted.")
}

pub fn member(db: State, user: User, exchange_id: Str) -> Viewer {
  claim succeeds == facts.is_member(db, exchange_id, user.id)

  found = viewer(db, user, exchange_id)
  if not db.takes_part(exchange_id, user.id) {
    fail calls.forbidden("You aren't taking part in this exchange.")
  }

  found
}

pub fn organizer(db: State, user: User, exchange_id: Str) -> Viewer {
  claim succeeds == facts.organizes(db, exchange_id, user.id)

  found = viewer(db, user, exchange_id)
  if not found.is_organizer() { fail calls.forbidden("Only the organizer can do that.") }
  found
}

// Each exchange that the user has ever joined, or been carried over to. They may not see them all.
pub fn exchange_ids(db: State, user: User) -> List<Text> {
  db.memberships.all_with_key(it => it.user, user.id).keys().map(key => key.0)
}

// Returns a Viewer for each exchange that the user may see.
pub fn viewers(db: State, user: User) -> List<Viewer> {
  exchange_ids(db, user).filter_map(id => find_viewer(db, user, id))
}

// Whether the draw leaves room for someone to join. Whoever has left is still in it until it's
// repaired or undone.
pub fn is_open_to(exchange: Exchange, user_id: Str) -> Bool {
  draw = exchange.last_draw else return true
  draw.member_ids.has(user_id)
}

const dead_link = "This invitation no longer works. Ask the organizer for a new one."

// Returns the exchange that a link's code leads to, with its id. Anyone may hold a link.
pub fn exchange_by_link(db: State, user: User?, code: Str) -> (Text, Exchange) {
  (id, exchange) = db.exchanges.find(it => it.code, code) else fail calls.not_found(
    "{dead_link} If names have been drawn without you, they'd also have to undo the draw."
  )

  if user is some(known) and exchange.link.barred_ids.has(known.id) {
    if is_open_to(exchange, known.id) { fail calls.not_found(dead_link) }
    organizer_name = db.name_in(id, exchange.organizer_id)
    fail calls.not_found("{too_late_to_join(organizer_name)} You'd also need a new link.")
  }

  (id, exchange)
}

// Returns the exchange while this user has an open invitation to it, which lets them see what its
// link shows.
pub fn exchange_by_invitation(db: State, user: User, exchange_id: Str) -> Exchange? {
  if db.is_invited(exchange_id, user.id) { db.exchanges.get(exchange_id) } else { none }
}

// Only the organizer sees who has declined, and who hasn't answered.
pub fn answers(db: State, viewer: Viewer, person_ids: [Text]) -> List<(Text, Answer)> {
  if not viewer.is_organizer() { return [] }
  person_ids.filter_map(id => db.answer(viewer.exchange_id, id))
}

// ## Your own rows

// Returns none if there's no row, or if it's someone else's.
pub fn own<T: Copy + Owned>(viewer: Viewer, stored: Private<T>?) -> T? {
  claim (result is not none) == (stored?.owner == viewer.id)

  row = try stored
  copy try row.read(read_as(viewer.id))
}

pub fn own_wishes(db: State, viewer: Viewer) -> WishList {
  own(viewer, db.wish_lists.get(viewer.key())) else WishList {}
}

pub fn own_exclusions(db: State, viewer: Viewer) -> List<Text> {
  own(viewer, db.exclusions.get(viewer.key()))?.ids else []
}

pub fn own_gift(db: State, viewer: Viewer) -> Gift? { own(viewer, db.gifts.get(viewer.key())) }

// ## Your recipient

// This is all that anyone can find out about a draw. Until a repair, they may have dropped out.
pub fn recipient_id(db: State, giver: Viewer) -> Text? {
  claim result == facts.recipient(db, giver.exchange_id, giver.id)

  db.draw(read_as(giver.exchange_id))?.recipient_of(giver.id)
}

pub fn giver_of(db: State, user: User, exchange_id: Str, person_id: Str) -> Viewer {
  giver = member(db, user, exchange_id)
  if recipient_id(db, giver) != person_id or not db.takes_part(exchange_id, person_id) {
    fail calls.invalid("That person isn't your recipient now.")
  }

  giver
}

pub fn recipient_wishes(db: State, giver: Viewer) -> WishList {
  id = recipient_id(db, giver) else return WishList {}
  stored = db.wish_lists.get((giver.exchange_id, id)) else return WishList {}
  stored.read(read_as(id)) else WishList {}
}

// ## Notes

// Returns what the viewer may see of one recipient's conversation, without the authors. The
// recipient sees all of it. Their giver sees their replies, but not an earlier giver's notes.
pub fn conversation(db: State, viewer: Viewer, person_id: Str) -> List<UnsignedNote> {
  claim if alike.is_self_or_recipient(db, viewer.exchange_id, viewer.id, person_id) {
    db.notes.keys_in(:under((viewer.exchange_id, person_id))) returns _
      and result == db.notes.keys_in(:under((viewer.exchange_id, person_id)))
        .filter_map(key => alike.note_as_seen(db.notes.row(key), key, viewer.id))
  } else {
    result.is_empty()
  }

  if person_id != viewer.id and recipient_id(db, viewer) != person_id { return [] }

  keys = db.notes.keys_in(:under((viewer.exchange_id, person_id)))
  proof lemmas.filter_map_same(
    keys,
    key => unsigned(db, viewer, key),
    key => alike.note_as_seen(db.notes.row(key), key, viewer.id),
  )
  keys.filter_map(key => unsigned(db, viewer, key))
}

fn unsigned(db: State, viewer: Viewer, key: NoteKey) -> UnsignedNote? {
  (exchange_id, person_id, _) = key
  stored = try db.notes.get(key)
  note = try stored.read(read_as(exchange_id))
  is_yours = note.author_id == viewer.id
  is_shown = person_id == viewer.id or is_yours or note.author_id == person_id
  if is_shown { UnsignedNote { text: note.text, is_yours } } else { none }
}
