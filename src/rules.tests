// These tests break each rule in `State.rules` on purpose. The mutations never do, so nothing else
// would notice if a rule were weakened or removed.

// Returns the name of the rule that stops `user_id` from making this edit, if any does.
fn broken_by(user_id: Str, make_edit: fn(edit State)) -> Text? {
  before = State {}
  role = if user_id == "chair" { Role.chair } else { Role.member }
  var after = copy before, tx = saved_state.fake_tx(user_id, Moment.epoch(), role.rank())
  make_edit(edit after)
  saved_state.run_rules(before, after, edit tx)
  tx.broken_rule.map(rule => "{rule.text()}")
}

test "only the chair can set someone else's name" {
  expect broken_by(each("ann", "chair"), db => db.names.put("ann", "Ann")) is none
  expect broken_by("bo", db => db.names.put("ann", "Ann"))
    == "only the chair can set someone else's name"
}

test "only the chair changes the committee's plans" {
  stores = Department { name: "Stores" }
  expect broken_by("chair", db => db.departments.put("stores", stores)) is none
  expect broken_by("ann", db => db.departments.put("stores", stores))
    == "only the chair changes the committee's plans"
}
