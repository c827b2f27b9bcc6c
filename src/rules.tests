// These tests break each rule in `State.rules` on purpose. The mutations never do, so nothing else
// would notice if a rule were weakened or removed.

import ../share/schedules { away, shift }
import ../share/spans { in_march, march }

// Ann is the Kitchen's delegate, and works from 10:00. Bo, the alternate, is away on the 9th. Cy
// speaks for the Laundry. Today is the 5th, a session was held on the 2nd, and the 10th is
// proposed.
fn sample_state() -> State {
  var db = State { terms: Terms { allowance_hours: 5 } }
  db.departments.put("kitchen", Department {
    name: "Kitchen",
    delegate_id: "ann",
    alternate_id: "bo",
  })

  db.departments.put("laundry", Department { name: "Laundry", delegate_id: "cy" })
  db.names.put("cy", "Cy")
  for (id, details) in [("ann", shift(1, "10:00", "18:00", :daily)), ("bo", away(9))] {
    db.schedules.put(id, Private(id, Schedule { entries: [Entry { id: "1", details }] }))
  }

  force_confirm(edit db, "held", 2, sound())
  db.sessions.put("offered", proposed_on(10))
  db
}

fn proposed_on(day: Int) -> Session {
  Session { span: in_march(day, "09:00", "11:00"), place: "", status: :proposed }
}

fn seat(department_id: Str, person_id: Str, post: Post = :delegate) -> Seat {
  Seat { department_id, department: department_id, person_id, post, time_off: [] }
}

// This is right for a session from 09:00 to 11:00 on the 9th.
fn sound() -> Confirmation {
  ann = Seat { ..seat("kitchen", "ann"), time_off: [in_march(9, "10:00", "11:00")] }
  Confirmation { seats: [ann, seat("laundry", "cy")], minutes: 60, reviewed_revision: 0 }
}

fn force_confirm(edit db: State, id: Str, day: Int, made: Confirmation) {
  db.sessions.put(id, Session {
    span: in_march(day, "09:00", "11:00"),
    place: "",
    status: :confirmed(made),
  })

  db.charged_minutes += made.minutes
}

fn broken_by_confirming(made: Confirmation) -> Text? {
  broken_by_deciding(db => force_confirm(edit db, "new", 9, made))
}

// The chair makes this edit, with a new revision.
fn broken_by_deciding(make_edit: fn(edit State)) -> Text? {
  broken_by("chair", db => {
    make_edit(edit db)
    db.revision += 1
  })
}

// Returns the name of the rule that stops `user_id` from making this edit, if any does.
fn broken_by(
  user_id: Str,
  make_edit: fn(edit State),
  now: Moment = march(5).start_of_day(),
  before: State = sample_state(),
) -> Text? {
  role = if user_id == "chair" { Role.chair } else { Role.member }
  var after = copy before, tx = saved_state.fake_tx(user_id, now, role.rank())
  make_edit(edit after)
  saved_state.run_rules(before, after, edit tx)
  tx.broken_rule.map(rule => "{rule.text()}")
}

const names_rule = "only a chair changes a name, or names someone else"
const review_rule = "a change to what's reviewed outdates every review"

test "only a chair names someone else" {
  expect broken_by(each("ann", "chair"), db => db.names.put("ann", "Ann")) is none
  expect broken_by("bo", db => db.names.put("ann", "Ann")) == names_rule
}

test "only a chair changes a name" {
  user_id = each("cy", "bo", "chair")
  broken = if each(true, false) {
    broken_by(user_id, db => db.names.put("cy", "Ann"))
  } else {
    broken_by(user_id, db => db.names.remove("cy"))
  }

  expect broken == if user_id == "chair" { none } else { some(names_rule) }
}

test "an invitation only waits while its sender is a chair" {
  (role, is_disabled) = (each(Role.all), each(false, true))
  var db = sample_state()
  var tx = saved_state.fake_tx("chair", march(5).start_of_day(), Role.chair.rank())
  di = members.add_account(edit tx, "di@example.com", members.no_password(), database)
  ed = members.add_account(edit tx, "ed@example.com", members.no_password(), database)
  db.inviters.put(ed.id, di.id)
  members.set_role(edit tx, di.id, role.rank(), members.allowed_by_app(), database)
  if is_disabled {
    members.disable(edit tx, di.id, members.allowed_by_app(), database)
  }

  saved_state.run_rules(db, db, edit tx)
  expect tx.broken_rule.map(rule => "{rule.text()}")
    == if role is :chair and not is_disabled {
      none
    } else {
      some("an invitation only waits while its sender is a chair")
    }
}

fn add_stores(edit db: State) {
  db.departments.put("stores", Department { name: "Stores" })
  db.revision += 1
}

test "only the chair changes the committee's plans" {
  expect broken_by("ann", db => { db.terms.allowance_hours = 99 })
    == "only the chair changes the committee's plans"
  expect broken_by("chair", db => add_stores(edit db)) is none
  expect broken_by("ann", db => add_stores(edit db))
    == "only the chair changes the committee's plans"
}

test "nobody holds two posts" {
  person_id: Text = each("ann", "bo", "di")
  stores = each(
    Department { name: "Stores", delegate_id: person_id },
    Department { name: "Stores", alternate_id: person_id },
  )
  expect broken_by_deciding(db => db.departments.put("stores", stores))
    == if person_id == "di" { none } else { some("nobody holds two posts") }
}

fn empty_schedule(owner: Str) -> Private<Schedule> { Private(owner, Schedule { entries: [] }) }

test "only you can change your schedule" {
  user_id = each("ann", "bo", "chair")
  broken = broken_by(user_id, db => {
    db.schedules.put("ann", empty_schedule("ann"))
    db.revision += 1
  })

  expect broken == if user_id == "ann" { none } else { some("only you can change your schedule") }
}

test "a change of availability outdates every review" {
  expect broken_by("ann", db => db.schedules.put("ann", empty_schedule("ann"))) == review_rule
  expect broken_by("chair", db => db.departments.put("stores", Department { name: "Stores" }))
    == review_rule
  expect broken_by("chair", db => { db.revision -= 1 }) == review_rule
}

test "a chair's decision outdates every review" {
  expect broken_by("chair", db => { db.terms.preference = :fewest_hours }) == review_rule
  expect broken_by("chair", db => force_confirm(edit db, "new", 9, sound())) == review_rule
}

test "a name, a place, and adding or removing a proposed date outdate no review" {
  expect broken_by("chair", db => db.names.put("cy", "Cyril")) is none
  expect broken_by("chair", db => db.sessions.put("offered", Session {
    ..proposed_on(10),
    place: "Room 4",
  })) is none

  expect broken_by("chair", db => db.sessions.put("another", proposed_on(11))) is none
  expect broken_by("chair", db => db.sessions.remove("offered")) is none
}

fn set_times(edit db: State, id: Str, span: Span) {
  _ = db.sessions.update(id, it => { it.span = span })
}

test "only a chair changes a date's times, which outdates every review" {
  later = in_march(10, "10:00", "11:00")
  expect broken_by_deciding(db => set_times(edit db, "offered", later)) is none
  expect broken_by("ann", db => set_times(edit db, "offered", later))
    == "only the chair changes the committee's plans"
  expect broken_by("chair", db => set_times(edit db, "offered", later)) == review_rule
}

test "only times that are still to come are changed" {
  (status, starts, now) = each(
    (Status.proposed, "10:00", march(10).start_of_day() + 9h),
    (Status.proposed, "08:00", march(10).start_of_day() + 8h),
    (Status.canceled, "10:00", march(5).start_of_day()),
  )
  var before = sample_state()
  before.sessions.put("offered", Session { ..proposed_on(10), status })
  expect broken_by("chair", db => {
    set_times(edit db, "offered", in_march(10, starts, "11:00"))
    db.revision += 1
  }, now: now, before: before) == "only times that are still to come are changed"
}

test "only the chair confirms, and only on a current review" {
  expect broken_by_confirming(sound()) is none
  expect broken_by("ann", db => force_confirm(edit db, "new", 9, sound()))
    == "only the chair changes the committee's plans"
  expect broken_by_confirming(Confirmation { ..sound(), reviewed_revision: -1 })
    == "an outdated review confirms nothing"
}

test "each department has exactly one seat" {
  (ann, cy) = (copy sound().seats[0], seat("laundry", "cy"))
  wrong: List<List<Seat>> = [[], [ann], [ann, ann], [ann, cy, cy], [ann, seat("laundry", "ann")]]
  for seats in wrong {
    expect broken_by_confirming(Confirmation { ..sound(), seats })
      == "each department has exactly one seat"
  }
}

test "each person is seated in their own post" {
  seats: List<Seat> = [sound().seats[0], seat("laundry", "cy", :alternate)]
  expect broken_by_confirming(Confirmation { ..sound(), seats })
    == "each person is seated in their own post"
}

// A session on the 9th, from 09:00 to 11:00, is to end an hour later. `spoil` then edits it.
fn broken_by_running_longer(spoil: fn(edit Session)) -> Text? {
  var before = sample_state()
  force_confirm(edit before, "new", 9, sound())
  ann = Seat { ..seat("kitchen", "ann"), time_off: [in_march(9, "10:00", "12:00")] }
  made = Confirmation { ..sound(), seats: [ann, seat("laundry", "cy")], minutes: 120 }
  var longer = Session { span: in_march(9, "09:00", "12:00"), place: "", status: :confirmed(made) }
  spoil(edit longer)
  broken_by(
    "chair",
    db => db.replace_session(
      "new",
      before.sessions.get("new") else panic("it was just added"),
      longer,
    ),
    before: before,
  )
}

test "a session's new times keep its place and its people, and are charged afresh" {
  rule = "a change of times keeps the place and the people"
  expect broken_by_running_longer(_ => {}) is none
  expect broken_by_running_longer(it => { it.place = "Room 4" }) == rule
  expect broken_by_running_longer(it => { it.status = :proposed }) == rule
  expect broken_by_running_longer(it => {
    if edit it.status is :confirmed(made) { made.seats[1].post = :alternate }
  }) == rule

  expect broken_by_running_longer(it => { it.status = :confirmed(sound()) })
    == "nobody seated is away, and their time off is their overlap"
}

test "nobody seated is away, and only their overlap is charged" {
  kitchen = each(seat("kitchen", "bo", :alternate), seat("kitchen", "ann"))
  expect broken_by_confirming(Confirmation {
    ..sound(),
    seats: [kitchen, seat("laundry", "cy")],
    minutes: 0,
  }) == "nobody seated is away, and their time off is their overlap"

  expect broken_by_confirming(Confirmation { ..sound(), minutes: 120 })
    == "a session is charged just its time off"
}

fn put_consent(edit db: State, date_id: Str, person_id: Str, length: DayLength = 9 * 60) {
  db.consents.put((date_id, person_id), Private(person_id, Consent { length }))
}

// Ann's day for a session from 09:00 to 11:00 is 9 hours.
fn broken_by_seating_ann(longest_day: Int, add_consent: fn(edit State)) -> Text? {
  var before = sample_state()
  before.terms.limits.longest_day_hours = longest_day
  add_consent(edit before)
  broken_by("chair", db => {
    force_confirm(edit db, "new", 9, sound())
    db.revision += 1
  }, before: before)
}

test "nobody is seated short of rest without their consent" {
  rule = "nobody is seated short of rest without their consent"
  expect broken_by_seating_ann(9, _ => {}) is none
  expect broken_by_seating_ann(8, _ => {}) == rule
  expect broken_by_seating_ann(8, db => put_consent(edit db, "new", "ann")) is none
  expect broken_by_seating_ann(8, db => put_consent(edit db, "new", "ann", 9 * 60 - 1)) == rule
  expect broken_by_seating_ann(8, db => put_consent(edit db, "offered", "ann")) == rule
  expect broken_by_seating_ann(8, db => put_consent(edit db, "new", "cy")) == rule
}

test "only you give or withdraw your consent" {
  (user_id, is_withdrawal) = (each("ann", "bo", "chair"), each(false, true))
  var before = sample_state()
  put_consent(edit before, "offered", "ann")
  broken = broken_by(user_id, db => {
    if is_withdrawal {
      db.consents.remove(("offered", "ann"))
    } else {
      put_consent(edit db, "offered", "ann", 600)
    }

    db.revision += 1
  }, before: before)

  expect broken
    == if user_id == "ann" { none } else { some("only you give or withdraw your consent") }
}

test "a change of consent outdates every review, and comes before its date starts" {
  expect broken_by("ann", db => put_consent(edit db, "offered", "ann")) == review_rule
  expect broken_by("ann", db => {
    put_consent(edit db, "held", "ann")
    db.revision += 1
  }) == "consent only changes before its date starts"
}

test "a date's consents are removed with it" {
  var before = sample_state()
  put_consent(edit before, "offered", "ann")
  expect broken_by("chair", db => db.sessions.remove("offered"), before: before)
    == "a date's consents are removed with it"
}

test "confirmed sessions never overlap" {
  broken = broken_by_deciding(db => {
    for id in ["one", "two"] { force_confirm(edit db, id, 9, sound()) }
  })

  expect broken == "confirmed sessions never overlap"
}

test "a session that has started is never changed" {
  broken = broken_by_deciding(db => {
    db.sessions.remove("held")
    db.charged_minutes = 0
  })

  expect broken == "a session that has started is never changed"

  ann = Seat { ..seat("kitchen", "ann"), time_off: [in_march(3, "10:00", "11:00")] }
  late = Confirmation { ..sound(), seats: [ann, seat("laundry", "cy")] }
  expect broken_by_deciding(db => force_confirm(edit db, "late", 3, late)) == broken
}

test "a session that has started stays started" {
  // It's an hour into the session of the 2nd, and 05:00 in New York.
  (start, now) = (in_march(2, "09:00", "11:00").from, march(2).start_of_day() + 10h)
  started_through = each(none, some(start - 1), some(start))
  broken = broken_by("chair", db => {
    db.terms = Terms { ..db.terms, zone: "America/New_York", started_through }
    db.revision += 1
  }, now: now)

  expect broken
    == if started_through == start {
      none
    } else {
      some("a session that has started stays started")
    }
}

test "the hours charged add up, and fit the allowance" {
  expect broken_by("chair", db => { db.charged_minutes = 0 })
    == "the hours charged are the confirmed sessions'"
  expect broken_by_deciding(db => { db.terms.allowance_hours = 0 })
    == "the allowance is never overdrawn"
}
