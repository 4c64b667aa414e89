// What the saved rows mean, for claims to use. These read the rows themselves, and never call the
// code that they judge, so that a slip in that code can't change them too. None of this is compiled.
import server/private_rows { Private, read_as }
import ./rows { Draw }
import ./state { State }

// What a private row holds, if it's there and has that owner.
pub spec fn inside<T: Copy + Owned>(stored: Private<T>?, owner: Str) -> T? {
  row = try stored
  copy try row.read(read_as(owner))
}

pub spec fn takes_part(db: State, exchange_id: Str, user_id: Str) -> Bool {
  db.memberships.row((exchange_id, user_id))?.standing is some(:preparing | :ready)
}

pub spec fn has_excluded(db: State, exchange_id: Str, giver_id: Str, other_id: Str) -> Bool {
  inside(db.exclusions.row((exchange_id, giver_id)), giver_id) is some(row) and row.ids.has(other_id)
}

pub spec fn saved_draw(db: State, exchange_id: Str) -> Draw? {
  inside(db.draws.row(exchange_id), exchange_id)
}

pub spec fn gives_to(db: State, exchange_id: Str, giver_id: Str, recipient_id: Str) -> Bool {
  saved_draw(db, exchange_id) is some(draw) and any i in 0..draw.giver_ids.size {
    draw.giver_ids[i] == giver_id and draw.recipient_ids[i] == recipient_id
  }
}

// Each exchange has a `last_draw` just when it has a draw, and that lists the draw's givers.
pub spec fn records_are_true(db: State) -> Bool {
  every id: Text { record_is_true(db, id) }
}

pub spec fn record_is_true(db: State, exchange_id: Str) -> Bool {
  match db.exchanges.row(exchange_id)?.last_draw {
    some(record) => saved_draw(db, exchange_id)?.giver_ids == record.member_ids
    none => db.draws.row(exchange_id) is none
  }
}

pub proof fn a_new_server_has_true_records() { claim records_are_true(State {}) }
