// The tests behind the rules in state.stet. Each compares the tables before and after one change.
import server/private_rows { Private }
import server/store { Table }
import ./state { MemberKey, State }

pub fn only_organizer_edits(before: State, after: State, user_id: Str) -> Bool {
  after.exchanges.all_changes(before.exchanges, (_, old_row, new_row) => match old_row {
    some(exchange) => exchange.organizer_id == user_id
    none => new_row?.organizer_id == user_id
  })
}

pub fn members_speak_for_themselves(before: State, after: State, user_id: Str) -> Bool {
  after.memberships.all_changes(before.memberships, (key, _, new_row) => {
    is_gone = new_row is none or new_row?.standing == :out
    key.1 == user_id or (is_gone and organizes(before, key.0, user_id))
  })
}

pub fn only_owner_edits<T: Copy + Owned + Equal + store.Row>(
  before: Table<MemberKey, Private<T>>,
  after: Table<MemberKey, Private<T>>,
  user_id: Str,
) -> Bool {
  after.all_changes(before, (key, _, new_row) => key.1 == user_id and new_row?.owner == user_id)
}

fn organizes(db: State, exchange_id: Str, user_id: Str) -> Bool {
  db.exchanges.get(exchange_id)?.organizer_id == user_id
}
