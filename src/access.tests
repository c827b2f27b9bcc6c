import calls { Edit, Seen }
import test_tabs
import server/access_test { Customer }
import server/scenarios { Reply, TestClient, anonymous }
import server/two_worlds
import ../share/schedules { Entry, away, shift }
import ../share/spans { from_to, in_march, march }
import ./account { signed_in }
import ./fixtures {
  Committee, add_department, change_of_times, committee_on_8_hour_shifts,
  committee_on_uneven_shifts, edit_department, nine_to_five, propose, reviewed, set_limits,
  set_terms,
}
import ./main { play }
import ./people { id_of, invited }
import ./schedule
import ./agreement
import ./consent
import ./dates
import ./departments
import ./hours
import ./retiming
import ./review
import ./sessions

// The committee shares its data, so this tests that nobody uses what's only for the chair. It finds
// each export by itself.
test "each route refuses those whom it isn't for" with scenarios {
  set_time_limit(5m)
  access_test.run(play_with_early_date, set_up_users, [
    :shared("/_calls/reset/*"),
    :shared("/_calls/agreement/terms"),
    :shared("/_calls/dates/ranking"),
    :shared("/_calls/departments/list"),
    :shared("/_calls/hours/*"),
    :shared("/_calls/review/*"),
    :shared("/_calls/sessions/*"),
    // The dates are the whole committee's, though each consent is the caller's own.
    :shared_input("POST /_calls/consent/give", "id"),
    :shared_input("POST /_calls/consent/withdraw", "id"),
  ])
}

test "a visitor can read nothing of the committee's" with scenarios {
  play(() => {
    (id, visitor) = (propose(signed_in("chair"), 9), anonymous())
    replies = [
      visitor.post_call(Server.agreement.terms()),
      visitor.post_call(Server.consent.mine()),
      visitor.post_call(Server.dates.ranking()),
      visitor.post_call(Server.departments.list()),
      visitor.post_call(Server.hours.balance()),
      visitor.post_call(Server.review.of(id)),
      visitor.post_call(Server.sessions.list()),
    ]

    expect replies.all(reply => reply.status() == 401)
  })
}

// The first test lets a `:shared` route send anything. This one plays a scene twice, changing only
// a secret, and fails if any route then sends an outsider something different.
test "only the chair can tell what a member's email address is" with scenarios {
  set_time_limit(5m)
  two_worlds.run(play, worlds => {
    (chair, (bo, _)) = (signed_in("chair"), invited("bo"))
    _ = worlds.secretly_either(
      owner: chair,
      outsiders: [bo, anonymous()],
      () => chair.post_call(Server.people.invite("Ann", "ann@example.com", :member)),
      () => chair.post_call(Server.people.invite("Ann", "amy@example.com", :member)),
    )

    // The test can't make up these writes, so the scene sends them.
    alternate_id = invitee_id(chair)
    add_kitchen = Server.departments.add(departments.Details { name: "Kitchen", alternate_id })
    bo.send(Server.schedule.add(away(10)))
    own_entry = copy bo.send(Server.schedule.mine())[0].id
    edit_absence = Server.schedule.update(own_entry, Edit.of(away(10), away(11)))
    expect bo.send(edit_absence) == away(11)
    expect anonymous().send(edit_absence) fails e and e.kind is :signed_out
    for outsider in [bo, anonymous()] {
      expect outsider.send(add_kitchen) fails e and e.kind is :forbidden | :signed_out
      expect propose(outsider, 9) fails e and e.kind is :forbidden | :signed_out
    }

    _ = chair.send(add_kitchen)
    expect quote_statuses([anonymous(), bo], propose(chair, 9)) == [401, 403]
  })
}

test "nobody else can tell why someone is away" with scenarios {
  set_time_limit(5m)
  two_worlds.run(play, worlds => {
    Committee { chair, ann, bo, cy, .. } = committee_on_uneven_shifts()
    morning = propose(chair, 9)
    chair.send(reviewed(chair, morning, [ann, cy]))
    afternoon = propose(chair, 9, "14:00", "17:00")
    set_limits(chair, 8)
    _ = worlds.secretly_either(
      owner: ann,
      outsiders: [chair, bo, anonymous()],
      () => ann.post_call(Server.schedule.add(away(9, note: "Surgery"))),
      () => ann.post_call(Server.schedule.add(away(9, note: "Holiday"))),
    )

    // An edit says what it began from, so a different refusal would confirm a guess at the note.
    guess = Entry { id: ann.send(Server.schedule.mine())[1].id, details: away(9, note: "Surgery") }
    for outsider in [chair, bo, anonymous()] {
      expect outsider.send(
        Server.schedule.update(guess.id, Edit.of(guess.details, away(10)))
      ) fails e and e.kind is :not_found | :signed_out
      expect outsider.send(Server.schedule.remove(Seen.of(guess))) fails e
        and e.kind is :not_found | :signed_out
    }

    // The chair adds a date on which Ann is away, and makes her an alternate once she has no post.
    _ = propose(chair, 9, "18:00", "20:00")
    ann_id = id_of(chair, "ann")
    expect add_department(chair, "Laundry", alternate_id: ann_id) fails e
      and e.field == "alternate_id"
    edit_department(chair, "Kitchen", it => { it.delegate_id = none })
    add_department(chair, "Laundry", alternate_id: ann_id)

    give = Server.consent.give(afternoon, 9 * 60)
    expect [anonymous(), bo, chair].map(it => it.post_call(give).status()) == [401, 200, 400]

    expect quote_statuses([anonymous(), bo, chair], morning) == [401, 403, 200]
    move = change_of_times(chair, afternoon, "13:00", "17:00")
    expect [anonymous(), bo, chair].map(it => it.post_call(move).status()) == [401, 403, 200]

    chair.send(Server.people.invite("Eve", "eve@example.com", :member))
    withdraw = Server.people.withdraw(invitee_id(chair))
    expect [anonymous(), bo, chair].map(it => it.post_call(withdraw).status()) == [401, 403, 200]
  })
}

// Cy's nights begin at `starts`, and Cy consents to the day that this makes.
fn work_and_consent(cy: TestClient, date_id: Str, starts: Str, hours: Int) -> Reply {
  nights = copy cy.send(Server.schedule.mine())[0]
  _ = cy.send(
    Server.schedule.update(nights.id, Edit.of(nights.details, shift(2, starts, "07:00", :daily)))
  )
  expect cy.send(Server.consent.mine())[0].day == hours * 60
  cy.post_call(Server.consent.give(date_id, hours * 60))
}

// The chair isn't among the outsiders, since the map of other times shows when Cy's shifts begin.
// The next test covers what the chair is told of this date.
test "nobody else can tell how long someone's day is" with scenarios {
  set_time_limit(5m)
  two_worlds.run(play, worlds => {
    Committee { chair, ann, cy, di, .. } = committee_on_8_hour_shifts(longest_day: 14)
    id = nine_to_five(chair, 9)
    _ = worlds.secretly_either(
      owner: cy,
      outsiders: [ann, di, anonymous()],
      () => work_and_consent(cy, id, "23:00", 32),
      () => work_and_consent(cy, id, "22:00", 33),
    )

    chair.send(reviewed(chair, id, [ann, cy]))
    expect quote_statuses([anonymous(), ann, di], id) == [401, 403, 403]
    give = Server.consent.give(id, 32 * 60)
    expect [anonymous(), ann, di].map(it => it.post_call(give).status()) == [401, 400, 400]
  })
}

test "of that date, the chair is told the same whether Cy's day is 32 hours or 33"
    with scenarios, test_tabs {
  set_time_limit(2m)
  play(() => {
    Committee { chair, ann, cy, .. } = committee_on_8_hour_shifts(longest_day: 14)
    id = nine_to_five(chair, 9)
    is_confirmed = each(false, true)
    told = [("23:00", 32), ("22:00", 33)].map(((starts, hours)) => {
      expect work_and_consent(cy, id, starts, hours).status() == 200
      if is_confirmed { chair.send(reviewed(chair, id, [ann, cy])) }

      // The second time has later revisions, since it's on the same server.
      plan = review.Review { ..chair.send(Server.review.of(id)), revision: 0, changes: [] }
      screens = ["/", "/dates/{id}", "/sessions", "/hours"].map(it => chair.open_tab(it).screen())
      (
        plan,
        chair.send(Server.dates.ranking()),
        chair.send(Server.sessions.list()),
        chair.send(Server.consent.mine()),
        screens,
      )
    })

    expect told[0] == told[1]
  })
}

// Each of them asks what a session would be charged if it ran late into the evening.
fn quote_statuses(askers: [TestClient], id: Str) -> List<Int> {
  call = Server.retiming.quote(id, from_to("09:00", "23:00"))
  askers.map(it => Int(it.post_call(call).status()))
}

fn invitee_id(chair: TestClient) -> Text {
  copy chair.send(Server.people.list()).filter(it => it.is_invited)[0].id
}

// This lists what a member may use, so that a route that's added later has to refuse them.
const not_for_members = """
  /_calls/* except /_calls/account/* /_calls/reset/* /_calls/schedule/* /_calls/hours/balance
  /_calls/agreement/terms /_calls/dates/ranking /_calls/departments/list /_calls/review/of
  /_calls/sessions/list /_calls/consent/* /_calls/session /_calls/sign_out
  """

// This is called for each of two users, on one server.
fn set_up_users(name: Str) -> Customer {
  (member, signed_out, chair) = (invited(name).0, invited("old-{name}").0, signed_in("chair"))
  expect signed_out.post("/_calls/sign_out", "").status() == 204
  (leaver, leaver_id) = invited("left-{name}", :chair)
  use_schedule(member)
  (_, alternate_id) = invited("alternate-{name}")
  delegate_id = copy member.send(Server.account.me()).id
  add_department(chair, "Ward {name.size}", delegate_id: delegate_id, alternate_id: alternate_id)
  (id, span) = (propose(chair, name.size), in_march(name.size, "09:00", "12:00"))
  agreed = agreement.Standing.all.map(standing => agreement.Start { id, span, standing })
  set_terms(chair, hours: 10, preference: :fewest_hours, agreed: agreed)
  use_consent(member)
  Customer {
    people: [copy member],
    staff: [copy chair],
    staff_only: [
      "/_calls/people/*", "/_calls/agreement/update", "/_calls/confirming/*", "/_calls/finder/*",
      "/_calls/dates/add", "/_calls/dates/remove", "/_calls/dates/set_place",
      "/_calls/agreement/zone_names", "/_calls/departments/add", "/_calls/departments/update",
      "/_calls/departments/remove", "/_calls/agreement/would_start", "/_calls/retiming/*",
    ],
    refused: [(signed_out, "/_calls/account/me"), (copy member, not_for_members)],
    leavers: [(leaver, chair.new_call(Server.people.set_disabled(leaver_id, true)))],
  }
}

// Gives the test a request of each kind to copy.
fn use_schedule(member: TestClient) {
  (early, late) = (shift(1, "07:00", "15:00", :daily), shift(1, "15:00", "23:00", :daily))
  for _ in 0..3 { member.send(Server.schedule.add(early)) }
  entries = member.send(Server.schedule.mine())
  member.send(Server.schedule.set_skipped(entries[0].id, march(2), true))
  _ = member.send(Server.schedule.update(entries[1].id, Edit.of(early, late)))
  member.send(Server.schedule.remove(Seen.of(entries[2])))
}

// Both users are asked to consent to this one date, so neither's set-up adds to the other's list.
fn play_with_early_date(scene: fn()) {
  play(() => {
    chair = signed_in("chair")
    set_limits(chair, 8)
    _ = propose(chair, 20, "05:00", "08:00")
    scene()
  })
}

fn use_consent(member: TestClient) {
  id = copy member.send(Server.consent.mine())[0].date_id
  member.send(Server.consent.give(id, 40 * 60))
  member.send(Server.consent.withdraw(id))
  member.send(Server.consent.give(id, 40 * 60))
}
