import calls { Edit, Seen }
import test_tabs { css }
import server/scenarios { wait }
import ../share/schedules { away, shift }
import ./fixtures {
  Committee, add_department, committee_on_uneven_shifts, flags_of, kitchen_with_only_ann,
  minutes_left, propose, remove_department, reviewed, set_terms,
}
import ./main { play }
import ./schedule
import ./people

with scenarios

test "each session shows who needs time off, and each member their own part" with test_tabs {
  play(() => {
    Committee { chair, ann, bo, cy, di } = committee_on_uneven_shifts()
    chair.send(reviewed(chair, propose(chair, 10), [bo, di]))
    chair.send(reviewed(chair, propose(chair, 9), [ann, cy]))
    _ = propose(chair, 11)

    tab = cy.open_tab("/sessions")
    expect tab.texts(css(".cost strong")) == ["3 h 45 min", "30 min"]
    expect tab.texts(css(".released strong")) == ["ann", "cy", "di"]
    expect tab.texts(css(".time-off"))
      == ["9 AM – 12 PM · 3 h", "9 AM – 9:45 AM · 45 min", "11:30 AM – 12 PM · 30 min"]
    expect tab.is_visible("In their own time: bo (Kitchen alternate)")
    expect tab.texts(css(".own-part")) == ["You're attending, with 9 AM – 9:45 AM off work."]
    expect tab.count(css(".buttons, .alert, .attention")) == 0

    tab.click("Schedule")
    expect tab.count(css(".session")) == 1
    expect tab.texts(css(`[aria-label="Tue, Mar 9"] .session`)) == ["Bargaining 9 AM – 12 PM"]
  })
}

test "a later absence flags the session, and reseating keeps the chair's other picks"
    with test_tabs {
  play(() => {
    Committee { chair, ann, di, .. } = committee_on_uneven_shifts()
    chair.send(reviewed(chair, propose(chair, 9), [ann, di]))
    ann.send(Server.schedule.add(away(9)))
    tab = chair.open_tab("/sessions")
    expect tab.is_visible("ann is now away. The chair needs to review this session.")
    expect tab.count(css(".attention")) == 1 and minutes_left(chair) == 390

    tab.click("Review Tue, Mar 9, 9 AM – 12 PM")
    expect tab.texts(css(".seated b")) == ["bo", "di"]
    expect tab.texts(css(".decision dd")) == ["2 of 2", "30 min", "9 h 30 min"]
    tab.click("Confirm it again")
    expect tab.count(css(".alert, .attention")) == 0 and minutes_left(chair) == 570

    tab.click("Cancel Tue, Mar 9, 9 AM – 12 PM")
    tab.click("Cancel it")
    expect tab.is_visible("Canceled") and minutes_left(chair) == 600
  })
}

test "someone whose shifts stop short of a session is warned, until it has been held"
    with test_tabs {
  set_time_limit(2m)
  play(() => {
    (chair, ann) = kitchen_with_only_ann()
    ann.send(Server.schedule.add(shift(1, "07:00", "15:00")))
    chair.send(reviewed(chair, propose(chair, 2), [ann]))
    tab = ann.open_tab("/sessions")
    expect tab.texts(css(".own-part"))
      == ["You're attending. Enter your shifts, in case you need time off."]
    expect tab.is_visible("No shifts entered this far ahead: ann")

    tab.close()
    wait(25h)
    next_day = ann.open_tab("/sessions")
    expect next_day.count(css(".held .card")) == 1 and next_day.count(css(".warning")) == 0
  })
}

test "every kind of change flags a session, until it has been held" {
  play(() => {
    Committee { chair, bo, cy, .. } = committee_on_uneven_shifts()
    cy.send(Server.schedule.add(shift(1, "06:00", "09:45")))
    chair.send(reviewed(chair, propose(chair, 1, "09:30"), [bo, cy]))
    bo.send(Server.schedule.add(shift(1, "11:00", "13:00")))
    chair.send(Server.people.set_disabled(cy.send(Server.account.me()).id, true))
    add_department(chair, "Laundry")
    expect flags_of(bo.send(Server.sessions.list())[0]) == [
      "bo's shifts have changed.",
      "cy no longer speaks for Stores.",
      "Nobody is seated for Laundry.",
    ]

    remove_department(chair, "Kitchen")
    expect flags_of(bo.send(Server.sessions.list())[0])[0] == "Kitchen is no longer a department."

    wait(1h)
    held = copy bo.send(Server.sessions.list())[0]
    expect held.stage is :held and held.flags.is_empty() and held.minutes == 15
    expect held.attendees.map(it => it.department) == ["Kitchen", "Stores"]
  })
}

test "a session is flagged if a new zone's clocks change during it" {
  play(() => {
    Committee { chair, ann, di, .. } = committee_on_uneven_shifts()
    for day in [12, 13] {
      chair.send(reviewed(chair, propose(chair, day, "20:00", "04:00"), [ann, di]))
    }

    set_terms(chair, zone: "America/New_York")
    listed = chair.send(Server.sessions.list())
    expect listed[0].flags.is_empty()
    expect flags_of(listed[1]) == ["In this time zone, the clocks change during it."]
  })
}

test "a session that has started moves below those to come, and loses its buttons" with test_tabs {
  play(() => {
    Committee { chair, ann, cy, .. } = committee_on_uneven_shifts()
    for day in [1, 9] {
      chair.send(reviewed(chair, propose(chair, day, "09:10"), [ann, cy]))
    }

    wait(10m)
    tab = chair.open_tab("/sessions")
    expect tab.texts(css("h3")) == ["Tuesday, March 9, 2027", "Monday, March 1, 2027"]
    expect tab.count(css(".held .buttons")) == 0 and tab.count(css(".buttons")) == 1
  })
}
