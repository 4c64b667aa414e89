// These tests break each rule on purpose. The mutations never do, so nothing else would notice if
// a rule were weakened or removed.
import ./absences
import ./helpers/family { details }

fn organized_by(organizer_id: Str) -> Exchange {
  Exchange { details: details(), organizer_id, link: rows.JoinLink { code: organizer_id } }
}

// Ann organizes the exchange "swap", and takes part with Bo and Cy. She gives to Bo, and he to Cy,
// who has excluded him.
fn sample_state() -> State {
  var db = State {}
  db.exchanges.insert("swap", organized_by("ann"))
  for id in ["ann", "bo", "cy"] { set_standing(edit db, id, :preparing) }
  set_draw(edit db, ["ann", "bo", "cy"], ["bo", "cy", "ann"])
  exclude(edit db, "cy", "bo")
  db.notes.put(("swap", "bo", 0), Private("swap", Note { author_id: "ann", text: "Hello" }))
  db
}

fn undrawn_state() -> State {
  var db = sample_state()
  undo_draw(edit db)
  db
}

fn set_draw(edit db: State, giver_ids: List<Text>, recipient_ids: List<Text>) {
  db.draws.put("swap", Private("swap", Draw { giver_ids, recipient_ids }))
  set_record(edit db, giver_ids)
}

fn set_record(edit db: State, drawn_ids: List<Text>?) {
  last_draw = drawn_ids.map(member_ids => rows.DrawRecord { at: Moment.epoch(), member_ids })
  db.exchanges.put("swap", Exchange { ..organized_by("ann"), last_draw })
}

fn undo_draw(edit db: State) {
  db.draws.remove("swap")
  set_record(edit db, none)
}

fn set_standing(edit db: State, id: Str, standing: rows.Standing) {
  db.memberships.put(("swap", id), Membership { name: id, standing })
}

// Returns the name of the rule that the edit breaks, or none.
fn broken_rule(user_id: Str, make_edit: fn(edit State)) -> Text? {
  broken_rule_in(sample_state(), user_id, make_edit)
}

fn broken_rule_in(before: State, user_id: Str, make_edit: fn(edit State)) -> Text? {
  var after = copy before, tx = saved_state.fake_tx(user_id, Moment.epoch())
  make_edit(edit after)
  saved_state.run_rules(before, after, edit tx)
  tx.broken_rule.map(rule => "{rule.text()}")
}

test "only you set your name" {
  expect broken_rule("ann", db => db.names.put("ann", "Ann")) is none
  expect broken_rule("bo", db => db.names.put("ann", "Ann")) == "only you set your name"
}

test "only its organizer changes an exchange" {
  rule = "only its organizer changes an exchange"
  expect broken_rule("bo", db => db.exchanges.put("new", organized_by("bo"))) is none
  expect broken_rule("bo", db => db.exchanges.put("new", organized_by("ann"))) == rule
  expect broken_rule("bo", db => db.exchanges.put("swap", organized_by("bo"))) == rule
  expect broken_rule("bo", db => db.exchanges.remove("swap")) == rule
}

test "nobody takes on too many exchanges" {
  (count, expected) = each((50, none), (51, some("nobody takes on too many exchanges")))
  expect broken_rule("bo", db => {
    for number in 0..count {
      db.exchanges.put("{number}", Exchange { ..organized_by("{number}"), organizer_id: "bo" })
    }
  }) == expected
}

test "nobody signs someone else up, and only the organizer removes them" {
  rule = "nobody signs someone else up, and only the organizer removes them"
  expect broken_rule_in(undrawn_state(), "di", db => set_standing(edit db, "di", :preparing))
    is none
  expect broken_rule("bo", db => set_standing(edit db, "bo", :out)) is none
  expect broken_rule("ann", db => remove_bo(edit db)) is none
  expect broken_rule("ann", db => set_standing(edit db, "di", :preparing)) == rule
  expect broken_rule("ann", db => set_standing(edit db, "bo", :ready)) == rule
  expect broken_rule("cy", db => set_standing(edit db, "bo", :out)) == rule
}

test "nobody outside a draw joins it" {
  rule = "nobody outside a draw joins it"
  var before = sample_state()
  for id in ["bo", "di"] { set_standing(edit before, id, :out) }
  set_standing(edit before, "gus", :preparing)

  // Bo has left but is still in the draw, Di left before it, Ed is new, and Gus is already waiting.
  (id, expected) = each(("bo", none), ("di", some(rule)), ("ed", some(rule)), ("gus", none))
  expect broken_rule_in(before, id, db => set_standing(edit db, id, each(:preparing, :ready)))
    == expected
}

test "an organizer can't join and repair in one change" {
  var before = sample_state()
  set_standing(edit before, "ann", :out)
  set_draw(edit before, ["bo", "cy"], ["cy", "bo"])
  expect broken_rule_in(before, "ann", db => {
    set_standing(edit db, "ann", :preparing)
    set_draw(edit db, ["ann", "bo", "cy"], ["bo", "cy", "ann"])
  }) == "nobody outside a draw joins it"
}

const stays_out = "someone who was removed stays out until the link is replaced"

fn set_link(edit db: State, code: Text, barred_ids: List<Text>) {
  _ = db.exchanges.update("swap", it => { it.link = rows.JoinLink { code, barred_ids } })
}

fn remove_bo(edit db: State) {
  set_standing(edit db, "bo", :out)
  set_link(edit db, "ann", ["bo"])
}

test "someone who was removed stays out until the link is replaced" {
  var before = each(undrawn_state(), sample_state())
  remove_bo(edit before)
  standing: rows.Standing = each(:preparing, :ready)
  expect broken_rule_in(before, "bo", db => set_standing(edit db, "bo", standing)) == stays_out
  set_link(edit before, "new", [])
  expect broken_rule_in(before, "bo", db => set_standing(edit db, "bo", standing)) is none
}

test "a removal has to bar its person, and only a new link lifts the bar" {
  expect broken_rule("ann", db => set_standing(edit db, "bo", :out)) == stays_out
  var before = sample_state()
  remove_bo(edit before)
  expect broken_rule_in(before, "ann", db => set_link(edit db, "ann", ["cy"])) == stays_out
  expect broken_rule_in(before, "ann", db => set_link(edit db, "new", [])) is none
}

test "only you change your wish list" {
  rule = "only you change your wish list"
  key = ("swap", "bo")
  expect broken_rule("bo", db => db.wish_lists.put(key, Private("bo", WishList {}))) is none
  expect broken_rule("ann", db => db.wish_lists.put(key, Private("bo", WishList {}))) == rule
  expect broken_rule(each("ann", "bo"), db => db.wish_lists.put(key, Private("ann", WishList {})))
    == rule
}

fn exclude(edit db: State, id: Str, excluded_id: Str) {
  db.exclusions.put(("swap", id), Private(id, Exclusions { ids: [excluded_id] }))
}

test "only you change your exclusions" {
  expect broken_rule("bo", db => exclude(edit db, "bo", "ann")) is none
  expect broken_rule("ann", db => exclude(edit db, "bo", "ann"))
    == "only you change your exclusions"
}

test "only the organizer changes the draw" {
  rule = "only the organizer changes the draw"
  expect broken_rule("ann", db => undo_draw(edit db)) is none
  expect broken_rule("bo", db => db.draws.remove("swap")) == rule
  expect broken_rule("bo", db => set_draw(edit db, ["ann", "bo", "cy"], ["cy", "ann", "bo"]))
    == rule
}

test "everyone gives one gift and receives one" {
  rule = "everyone gives one gift and receives one"
  expect broken_rule("ann", db => set_draw(edit db, ["ann", "bo"], ["bo", "ann"])) == rule
  expect broken_rule(
    "ann",
    db => set_draw(edit db, ["ann", "bo", "cy"], ["bo", "cy", each("bo", "di")]),
  ) == rule
}

test "nobody draws themselves or someone they excluded" {
  rule = "nobody draws themselves or someone they excluded"
  expect broken_rule("ann", db => set_draw(edit db, ["ann", "bo", "cy"], ["bo", "ann", "cy"]))
    == rule
  expect broken_rule("ann", db => set_draw(edit db, ["ann", "bo", "cy"], ["cy", "ann", "bo"]))
    == rule
}

test "nobody excludes the person they've drawn" {
  expect broken_rule("bo", db => exclude(edit db, "bo", "cy"))
    == "nobody excludes the person they've drawn"
}

test "only you open your envelope" {
  gift = Private("bo", Gift { recipient_id: "cy" })
  expect broken_rule("bo", db => db.gifts.put(("swap", "bo"), gift)) is none
  expect broken_rule("ann", db => db.gifts.put(("swap", "bo"), gift))
    == "only you open your envelope"
}

test "what someone has missed is kept for them until they're back" {
  rule = "what someone has missed is kept for them until they're back"
  key: MemberKey = ("swap", "bo")
  expect broken_rule("bo", db => absences.begin(edit db, "swap", "bo")) == rule
  expect broken_rule("bo", db => absences.begin(edit db, "deleted", "bo")) == rule

  var before = sample_state()
  set_standing(edit before, "bo", :out)
  absences.begin(edit before, "swap", "bo")
  row = before.absences.get(key) else never
  expect broken_rule_in(before, "ann", db => db.absences.remove(key)) == rule
  expect broken_rule_in(before, "bo", db => db.absences.put(("swap", "di"), row)) == rule
  expect broken_rule_in(before, "bo", db => {
    set_standing(edit db, "bo", :preparing)
    db.absences.remove(key)
  }) is none
}

test "only you and your giver add to your notes" {
  key = ("swap", "cy", 0)
  author_id = each("bo", "cy")
  note = Private("swap", Note { author_id, text: "Hello" })
  expect broken_rule(author_id, db => db.notes.put(key, note)) is none
  expect broken_rule("ann", db => db.notes.put(key, note))
    == "only you and your giver add to your notes"
}

test "even the organizer can't remove others' rows while the exchange lasts" {
  expect broken_rule("ann", db => db.exclusions.remove(("swap", "cy"))) is not none
  expect broken_rule("ann", db => db.notes.remove(("swap", "bo", 0))) is not none
}

test "an exchange's last_draw agrees with its saved draw" {
  rule = "an exchange's last_draw agrees with its saved draw"
  expect broken_rule("ann", db => db.draws.remove("swap")) == rule
  expect broken_rule("ann", db => db.exchanges.remove("swap")) == rule
  expect broken_rule("ann", db => set_record(edit db, none)) == rule
  expect broken_rule("ann", db => set_record(edit db, ["ann", "bo"])) == rule
}

// The rules about valid draws can't look inside one that has another owner.
test "a draw can't be saved where the rules can't read it" {
  selfish = Private("ann", Draw { giver_ids: ["ann"], recipient_ids: ["ann"] })
  expect broken_rule("ann", db => {
    undo_draw(edit db)
    db.draws.put("swap", selfish)
  }) == "an exchange's last_draw agrees with its saved draw"
}

test "a membership lasts with its exchange" {
  expect broken_rule(each("ann", "bo"), db => db.memberships.remove(("swap", "bo")))
    == "a membership lasts with its exchange"
}

test "an envelope only gets its own giver's recipient" {
  gift = Private("bo", Gift { recipient_id: "ann" })
  expect broken_rule("bo", db => db.gifts.put((each("swap", "undrawn"), "bo"), gift))
    == "an envelope only gets its own giver's recipient"
}

test "a note is saved under its real author" {
  forged = Private("swap", Note { author_id: each("ann", "cy"), text: "Hello" })
  expect broken_rule("bo", db => db.notes.put(("swap", "cy", 0), forged))
    == "a note is saved under its real author"
}

// ## Running it again

// As `sample_state`, but its gift day is over.
fn past_state() -> State {
  var db = sample_state()
  _ = db.exchanges.update("swap", it => { it.details = details(day: "1969-12-25") })
  db
}

fn add_rerun(edit db: State, organizer_id: Str, earlier_id: Str = "swap") {
  earlier = rows.Earlier { id: earlier_id, was_drawn: true }
  db.exchanges.put("next", Exchange { ..organized_by("next"), organizer_id, earlier })
}

// The rule that Ann would break by making this edit as she runs it again.
fn broken_by_rerun(make_edit: fn(edit State)) -> Text? {
  broken_rule_in(past_state(), "ann", db => {
    add_rerun(edit db, "ann")
    make_edit(edit db)
  })
}

// The rule that she'd break by making it in a later change.
fn broken_after_rerun(make_edit: fn(edit State)) -> Text? {
  var before = past_state()
  add_rerun(edit before, "ann")
  broken_rule_in(before, "ann", make_edit)
}

test "only its organizer runs an exchange again, once its day is over" {
  rule = "only its organizer runs an exchange again, once its day is over"
  expect broken_by_rerun(_ => {}) is none
  expect broken_rule("ann", db => add_rerun(edit db, "ann")) == rule
  expect broken_rule_in(past_state(), "bo", db => add_rerun(edit db, "bo")) == rule
  expect broken_by_rerun(db => add_rerun(edit db, "ann", earlier_id: "none")) == rule
  expect broken_after_rerun(db => add_rerun(edit db, "ann", earlier_id: "other")) == rule
}

test "running it again keeps people's names, but signs nobody else up" {
  rule = "nobody signs someone else up, and only the organizer removes them"
  (id, row, expected) = each<(Text, Membership, Text?)>(
    ("bo", Membership { name: "bo", standing: :out }, none),
    ("bo", Membership { name: "bo", standing: :preparing }, some(rule)),
    ("bo", Membership { name: "cy", standing: :out }, some(rule)),
    ("di", Membership { name: "di", standing: :out }, some(rule)),
  )
  expect broken_by_rerun(db => db.memberships.put(("next", id), row)) == expected
}

test "exclusions are only carried over as they were, and only at the start" {
  rule = "only you change your exclusions"
  (kept, made_up) = (Exclusions { ids: ["bo"] }, Exclusions { ids: ["ann"] })
  expect broken_by_rerun(db => db.exclusions.put(("next", "cy"), Private("cy", kept))) is none
  expect broken_by_rerun(db => db.exclusions.put(("next", "cy"), Private("cy", made_up))) == rule
  expect broken_by_rerun(db => db.exclusions.put(("next", "cy"), Private("ann", kept))) == rule
  expect broken_by_rerun(db => db.exclusions.put(("next", "bo"), Private("cy", kept))) == rule
  expect broken_after_rerun(db => db.exclusions.put(("next", "cy"), Private("cy", kept))) == rule
}

test "last time's pairs are the earlier draw's, and never change" {
  rule = "last time's pairs are the earlier draw's, and never change"
  real = past_state().draws.get("swap") else panic("it's drawn")
  made_up = Private("swap", Draw { giver_ids: ["bo"], recipient_ids: ["ann"] })
  expect broken_by_rerun(db => db.earlier_draws.put("next", real)) is none
  expect broken_by_rerun(db => db.earlier_draws.put("next", made_up)) == rule
  expect broken_after_rerun(db => db.earlier_draws.put("next", real)) == rule

  var before = past_state()
  add_rerun(edit before, "ann")
  before.earlier_draws.put("next", real)
  expect broken_rule_in(before, "ann", db => db.earlier_draws.remove("next")) == rule
}

// Ann has run it again and invited Bo and Cy, and Cy has declined.
fn inviting_state() -> State {
  var db = past_state()
  add_rerun(edit db, "ann")
  _ = db.exchanges.update("next", it => { it.is_inviting = true })
  db.answers.put(("next", "bo"), :unanswered)
  db.answers.put(("next", "cy"), :declined)
  db
}

test "only last time's people are invited, and only you answer for yourself" {
  rule = "only last time's people are invited, and only you answer for yourself"
  before = inviting_state()
  bo: MemberKey = ("next", "bo")
  cy: MemberKey = ("next", "cy")
  expect broken_by_rerun(db => db.answers.put(bo, :unanswered)) is none
  expect broken_by_rerun(db => db.answers.put(("next", "di"), :unanswered)) == rule
  expect broken_after_rerun(db => db.answers.put(bo, :unanswered)) == rule
  expect broken_rule_in(before, "bo", db => db.answers.put(bo, :declined)) is none
  expect broken_rule_in(before, "ann", db => db.answers.put(bo, :declined)) == rule
  expect broken_rule_in(before, "ann", db => db.answers.remove(bo)) == rule
  expect broken_rule_in(before, each("ann", "cy"), db => db.answers.put(cy, :unanswered)) == rule
}

fn broken_by_ann(before: State, make_edit: fn(edit Exchange)) -> Text? {
  broken_rule_in(before, "ann", db => { _ = db.exchanges.update("next", it => make_edit(edit it)) })
}

test "an invitation ends for good" {
  rule = "an invitation ends for good"
  var before = inviting_state()
  joined = Membership { name: "bo" }
  expect broken_rule_in(before, "bo", db => db.memberships.put(("next", "bo"), joined)) == rule
  expect broken_by_ann(before, it => { it.link.code = "new" }) == rule
  record = rows.DrawRecord { at: Moment.epoch(), member_ids: [] }
  expect broken_by_ann(before, it => { it.last_draw = record }) == rule
  expect broken_by_ann(before, it => { it.is_inviting = false }) is none

  _ = before.exchanges.update("next", it => { it.is_inviting = false })
  expect broken_by_ann(before, it => { it.is_inviting = true }) == rule
}
