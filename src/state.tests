// These tests break each rule on purpose. The mutations never do, so nothing else would notice if
// a rule were weakened or removed.
import ./exchanges { details }

fn organized_by(organizer_id: Str) -> Exchange { Exchange { details: details(), organizer_id } }

// Ann organizes the exchange "swap".
fn sample_state() -> State {
  var db = State {}
  db.exchanges.insert("swap", organized_by("ann"))
  db
}

// Returns the name of the rule that the edit breaks, or none.
fn broken_rule(user_id: Str, make_edit: fn(edit State)) -> Text? {
  before = sample_state()
  var after = copy before, tx = saved_state.fake_tx(user_id, Moment.epoch())
  make_edit(edit after)
  saved_state.run_rules(before, after, edit tx)
  tx.broken_rule.map(rule => "{rule.text()}")
}

test "only you set your name" {
  expect broken_rule("ann", db => db.names.put("ann", "Ann")) is none
  expect broken_rule("bo", db => db.names.put("ann", "Ann")) == "only you set your name"
}

test "only its organizer changes an exchange" {
  rule = "only its organizer changes an exchange"
  expect broken_rule("bo", db => db.exchanges.put("new", organized_by("bo"))) is none
  expect broken_rule("bo", db => db.exchanges.put("new", organized_by("ann"))) == rule
  expect broken_rule("bo", db => db.exchanges.put("swap", organized_by("bo"))) == rule
  expect broken_rule("bo", db => db.exchanges.remove("swap")) == rule
}
