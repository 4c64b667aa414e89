// The tests behind the rules in state.stet. `before` and `after` are the tables around one change.
import server/private_rows { Private, read_as }
import server/store { Table }
import ../share/calendar { is_over_everywhere }
import ../share/limits { max_exchanges_organized }
import ./facts
import ./state { MemberKey, State }

pub fn only_organizer_edits(before: State, after: State, user_id: Str) -> Bool {
  after.exchanges.all_changes(before.exchanges, (_, old_row, new_row) => match old_row {
    some(exchange) => exchange.organizer_id == user_id
    none => new_row?.organizer_id == user_id
  })
}

// The rules below let a change copy rows from the exchange that it runs again, so this says when
// it may name one.
pub fn reruns_are_due(before: State, after: State, user_id: Str, now: Moment) -> Bool {
  after.exchanges.all_changes(before.exchanges, (_, old_row, new_row) => {
    exchange = new_row else return true
    if old_row is some(saved) { return exchange.earlier == saved.earlier }
    earlier = exchange.earlier else return true
    last_time = before.exchanges.get(earlier.id) else return false
    last_time.organizer_id == user_id and is_over_everywhere(last_time.details.day, now)
  })
}

// The id of the earlier exchange, if this very change made one by running it again.
fn copied_from(before: State, after: State, exchange_id: Str) -> Text? {
  if before.exchanges.has(exchange_id) {
    none
  } else {
    after.exchanges.get(exchange_id)?.earlier?.id
  }
}

pub fn organizers_have_room(before: State, after: State) -> Bool {
  after.exchanges.all_new_values(
    before.exchanges,
    exchange => exchange.organizer_id,
    id => after.exchanges.count_by(it => it.organizer, id) <= max_exchanges_organized,
  )
}

pub fn members_speak_for_themselves(before: State, after: State, user_id: Str) -> Bool {
  after.memberships.all_changes(before.memberships, (key, _, new_row) => {
    is_gone = new_row is none or new_row?.standing == :out
    is_carried = copied_from(before, after, key.0) is some(earlier_id)
      and before.memberships.get((earlier_id, key.1))?.name == new_row?.name
    key.1 == user_id or (is_gone and (organizes(before, key.0, user_id) or is_carried))
  })
}

// A repair would give a newcomer someone else's recipient, and they could tell whose. This goes by
// the draw as it was, so that one change can't both join and repair.
pub fn outsiders_stay_out(before: State, after: State) -> Bool {
  after.memberships.all_changes(before.memberships, (key, _, _) => {
    draw = before.exchanges.get(key.0)?.last_draw else return true
    draw.member_ids.has(key.1) or not joins(before, after, key)
  })
}

// Removing someone bars them, nobody who's barred joins, and only a new link lifts a bar.
pub fn removals_last(before: State, after: State, user_id: Str) -> Bool {
  are_kept_out = after.memberships.all_changes(before.memberships, (key, _, _) => {
    if joins(before, after, key) { return not is_barred(before, key) }
    is_removed = key.1 != user_id and leaves(before, after, key)
    not is_removed or is_barred(after, key) or not has_same_link(before, after, key.0)
  })

  are_kept_out and after.exchanges.all_changes(before.exchanges, (_, old_row, new_row) => {
    old_link = old_row?.link else return true
    new_link = new_row?.link else return true
    new_link.code != old_link.code or old_link.barred_ids.all(id => new_link.barred_ids.has(id))
  })
}

fn is_barred(db: State, key: MemberKey) -> Bool {
  db.exchanges.get(key.0) is some(exchange) and exchange.link.barred_ids.has(key.1)
}

fn has_same_link(before: State, after: State, exchange_id: Str) -> Bool {
  before.exchanges.get(exchange_id)?.link.code == after.exchanges.get(exchange_id)?.link.code
}

fn leaves(before: State, after: State, key: MemberKey) -> Bool {
  before.takes_part(key.0, key.1) and not after.takes_part(key.0, key.1)
}

fn joins(before: State, after: State, key: MemberKey) -> Bool {
  after.takes_part(key.0, key.1) and not before.takes_part(key.0, key.1)
}

// Nobody is invited after the change that runs an exchange again, so an answer can't be unsaid.
pub fn invitees_speak_for_themselves(before: State, after: State, user_id: Str) -> Bool {
  after.answers.all_changes(before.answers, (key, old_row, new_row) => match new_row {
    some(:unanswered) =>
      copied_from(before, after, key.0) is some(earlier_id) and before.takes_part(earlier_id, key.1)
    some(:declined) => key.1 == user_id and old_row is not none
    none => key.1 == user_id or not after.exchanges.has(key.0)
  })
}

// Joining ends your own invitation, and a draw or a new link ends everyone's.
pub fn invitations_end_for_good(before: State, after: State) -> Bool {
  end_on_joining = after.memberships.all_changes(before.memberships, (key, _, _) => {
    not (before.exchanges.has(key.0) and joins(before, after, key) and after.answers.has(key))
  })

  end_on_joining and after.exchanges.all_changes(before.exchanges, (id, old_row, new_row) => {
    (some(saved), some(exchange)) = (old_row, new_row) else return true
    has_new_draw = exchange.last_draw is not none and exchange.last_draw != saved.last_draw
    not exchange.is_inviting
      or (saved.is_inviting and has_same_link(before, after, id) and not has_new_draw)
  })
}

// Draws, exclusions and envelopes all look up names there, even of people who have left.
pub fn memberships_last(before: State, after: State) -> Bool {
  after.memberships.all_changes(before.memberships, (key, _, new_row) => {
    new_row is not none or not after.exchanges.has(key.0)
  })
}

// `db` is the state after the change.
pub fn only_owner_edits<T: Copy + Owned + Equal + store.Row>(
  before: Table<MemberKey, Private<T>>,
  after: Table<MemberKey, Private<T>>,
  user_id: Str,
  db: State,
) -> Bool {
  after.all_changes(before, (key, _, new_row) => is_owners_edit(key, new_row, user_id, db))
}

// A row only goes when its exchange does.
fn is_owners_edit<T>(key: MemberKey, new_row: Private<T>?, user_id: Str, db: State) -> Bool {
  match new_row {
    some(row) => key.1 == user_id and row.owner == user_id
    none => not db.exchanges.has(key.0)
  }
}

// An exchange that's run again starts with each person's own row, just as they left it.
pub fn exclusions_are_own_or_carried(before: State, after: State, user_id: Str) -> Bool {
  after.exclusions.all_changes(before.exclusions, (key, _, new_row) => {
    if is_owners_edit(key, new_row, user_id, after) { return true }
    earlier_id = copied_from(before, after, key.0) else return false
    new_row == before.exclusions.get((earlier_id, key.1))
  })
}

// A giver is shown the name in this row, so it mustn't come from anyone else's pair.
pub fn envelopes_follow_draws(before: State, after: State) -> Bool {
  after.gifts.all_changes(before.gifts, (key, _, new_row) => {
    stored = new_row else return true
    drawn_id = after.draw(read_as(key.0))?.recipient_of(key.1) else return false
    stored.read(read_as(key.1))?.recipient_id == drawn_id
  })
}

// A row is only saved for someone who is away, and goes when they're back or the exchange does.
pub fn absences_last(before: State, after: State) -> Bool {
  after.absences.all_changes(before.absences, (key, _, new_row) => {
    is_away = after.exchanges.has(key.0) and not after.takes_part(key.0, key.1)
    if is_away { new_row?.owner == key.1 } else { new_row is none }
  })
}

pub fn only_pair_adds_notes(before: State, after: State, user_id: Str) -> Bool {
  after.notes.all_changes(before.notes, (key, old_row, new_row) => {
    if new_row is none { return not after.exchanges.has(key.0) }
    is_giver = before.draw(read_as(key.0))?.recipient_of(user_id) == key.1
    old_row is none and (key.1 == user_id or is_giver)
  })
}

// Its author decides who may read a note.
pub fn notes_have_real_authors(before: State, after: State, user_id: Str) -> Bool {
  after.notes.all_changes(before.notes, (key, _, new_row) => {
    stored = new_row else return true
    stored.read(read_as(key.0))?.author_id == user_id
  })
}

pub fn organizes(db: State, exchange_id: Str, user_id: Str) -> Bool {
  db.exchanges.get(exchange_id)?.organizer_id == user_id
}

// A draw has as many recipients as givers, so if everyone receives a gift, nobody receives two.
pub fn is_complete(db: State, exchange_id: Str) -> Bool {
  draw = db.draw(read_as(exchange_id)) else return true
  draw.giver_ids == db.member_ids(exchange_id)
    and draw.giver_ids.all(id => draw.recipient_ids.has(id))
}

pub fn is_allowed(db: State, exchange_id: Str) -> Bool {
  draw = db.draw(read_as(exchange_id)) else return true
  for i, giver_id in draw.giver_ids {
    drawn_id = draw.recipient_ids[i]
    if drawn_id == giver_id or db.excluded_by(exchange_id, read_as(giver_id)).has(drawn_id) {
      return false
    }
  }

  true
}

pub fn earlier_draws_are_copies(before: State, after: State) -> Bool {
  after.earlier_draws.all_changes(before.earlier_draws, (id, _, new_row) => {
    earlier_id =
      copied_from(before, after, id) else return new_row is none and not after.exchanges.has(id)
    new_row == before.draws.get(earlier_id)
  })
}

pub fn exclusions_respect_draws(before: State, after: State) -> Bool {
  after.exclusions.all_changes(before.exclusions, (key, _, _) => {
    drawn_id = after.draw(read_as(key.0))?.recipient_of(key.1) else return true
    was_excluded = before.excluded_by(key.0, read_as(key.1)).has(drawn_id)
    was_excluded or not after.excluded_by(key.0, read_as(key.1)).has(drawn_id)
  })
}

pub fn records_follow_draws(before: State, after: State) -> Bool {
  after.exchanges.all_changes(before.exchanges, (id, _, _) => record_stays_true(before, after, id))
    and after.draws.all_changes(before.draws, (id, _, _) => record_stays_true(before, after, id))
}

// A proof starts from any rows at all, so this lets off a record that was already wrong. None is,
// since a release first tests every row against an empty `before`.
pub fn record_stays_true(before: State, after: State, exchange_id: Str) -> Bool {
  has_true_record(after, exchange_id) or not has_true_record(before, exchange_id)
}

fn has_true_record(db: State, exchange_id: Str) -> Bool {
  claim result == facts.record_is_true(db, exchange_id)

  record = db.exchanges.get(exchange_id)?.last_draw else return not db.draws.has(exchange_id)
  db.draw(read_as(exchange_id))?.giver_ids == record.member_ids
}
