// These tests break each rule in `State.rules` on purpose. The mutations never do, so nothing else
// would notice if a rule were weakened or removed.

// Returns the name of the rule that stops `user_id` from making this edit, if any does.
fn broken_by(user_id: Str, make_edit: fn(edit State)) -> Text? {
  before = State {}
  role = if user_id == "chair" { Role.chair } else { Role.member }
  var after = copy before, tx = saved_state.fake_tx(user_id, Moment.epoch(), role.rank())
  make_edit(edit after)
  saved_state.run_rules(before, after, edit tx)
  tx.broken_rule.map(rule => "{rule.text()}")
}

test "only the chair can set someone else's name" {
  expect broken_by(each("ann", "chair"), db => db.names.put("ann", "Ann")) is none
  expect broken_by("bo", db => db.names.put("ann", "Ann"))
    == "only the chair can set someone else's name"
}

fn add_stores(edit db: State) {
  db.departments.put("stores", Department { name: "Stores" })
  db.revision += 1
}

test "only the chair changes the committee's plans" {
  expect broken_by("ann", db => { db.terms.allowance_hours = 99 })
    == "only the chair changes the committee's plans"
  expect broken_by("chair", db => add_stores(edit db)) is none
  expect broken_by("ann", db => add_stores(edit db))
    == "only the chair changes the committee's plans"
}

fn empty_schedule(owner: Str) -> Private<Schedule> { Private(owner, Schedule { entries: [] }) }

test "only you can change your schedule" {
  user_id = each("ann", "bo", "chair")
  broken = broken_by(user_id, db => {
    db.schedules.put("ann", empty_schedule("ann"))
    db.revision += 1
  })

  expect broken == if user_id == "ann" { none } else { some("only you can change your schedule") }
}

test "a change of availability outdates every review" {
  rule = "a change of availability outdates every review"
  expect broken_by("ann", db => db.schedules.put("ann", empty_schedule("ann"))) == rule
  expect broken_by("chair", db => db.departments.put("stores", Department { name: "Stores" }))
    == rule
  expect broken_by("chair", db => { db.revision -= 1 }) == rule
}
