// The tests behind the rules in state.stet. Each compares the tables before and after one change.
import ./state { State }

pub fn only_organizer_edits(before: State, after: State, user_id: Str) -> Bool {
  after.exchanges.all_changes(before.exchanges, (_, old_row, new_row) => match old_row {
    some(exchange) => exchange.organizer_id == user_id
    none => new_row?.organizer_id == user_id
  })
}
