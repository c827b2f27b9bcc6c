import calls { Edit, Seen }
import test_tabs { css }
import server/scenarios { wait }
import ../share/schedules { away, shift }
import ./confirming
import ./fixtures {
  Committee, add_department, committee_on_uneven_shifts, kitchen_with_only_ann, minutes_left,
  propose, remove_department, reviewed, set_terms,
}
import ./main { play }
import ./schedule
import ./people

with scenarios

test "each session shows who needs time off, and each member their own part" with test_tabs {
  play(() => {
    Committee { chair, ann, bo, cy, di } = committee_on_uneven_shifts()
    chair.send(reviewed(chair, propose(chair, 10), [bo, di]))
    chair.send(reviewed(chair, propose(chair, 9), [ann, cy]))
    _ = propose(chair, 11)

    tab = cy.open_tab("/sessions")
    expect tab.texts(css(".cost strong")) == ["3 h 45 min", "30 min"]
    expect tab.texts(css(".released strong")) == ["ann", "cy", "di"]
    expect tab.texts(css(".time-off"))
      == ["9 AM – 12 PM · 3 h", "9 AM – 9:45 AM · 45 min", "11:30 AM – 12 PM · 30 min"]
    expect tab.is_visible("In their own time: bo (Kitchen alternate)")
    expect tab.texts(css(".own-part")) == ["You're attending, with 9 AM – 9:45 AM off work."]
    expect tab.count(css(".buttons, .alert, .attention")) == 0

    tab.click("Schedule")
    expect tab.count(css(".session")) == 1
    expect tab.texts(css(`[aria-label="Tue, Mar 9"] .session`)) == ["Bargaining 9 AM – 12 PM"]
  })
}

test "a later absence flags the session, and reseating keeps the chair's other picks"
    with test_tabs {
  play(() => {
    Committee { chair, ann, di, .. } = committee_on_uneven_shifts()
    chair.send(reviewed(chair, propose(chair, 9), [ann, di]))
    ann.send(Server.schedule.add(away(9)))
    tab = chair.open_tab("/sessions")
    expect tab.is_visible("ann is now away. The chair needs to review this session.")
    expect tab.count(css(".attention")) == 1 and minutes_left(chair) == 390

    tab.click("Review Tue, Mar 9, 9 AM – 12 PM")
    expect tab.texts(css(".seated b")) == ["bo", "di"]
    expect tab.texts(css(".decision dd")) == ["2 of 2", "30 min", "9 h 30 min"]
    tab.click("Confirm it again")
    expect tab.count(css(".alert, .attention")) == 0 and minutes_left(chair) == 570

    tab.click("Cancel Tue, Mar 9, 9 AM – 12 PM")
    tab.click("Cancel it")
    expect tab.is_visible("Canceled") and minutes_left(chair) == 600
  })
}

test "someone whose shifts stop short of a session is warned, until it has been held"
    with test_tabs {
  set_time_limit(2m)
  play(() => {
    (chair, ann) = kitchen_with_only_ann()
    ann.send(Server.schedule.add(shift(1, "07:00", "15:00")))
    chair.send(reviewed(chair, propose(chair, 2), [ann]))
    tab = ann.open_tab("/sessions")
    expect tab.texts(css(".own-part"))
      == ["You're attending. Enter your shifts, in case you need time off."]
    expect tab.is_visible("No shifts entered this far ahead: ann")

    tab.close()
    wait(25h)
    next_day = ann.open_tab("/sessions")
    expect next_day.count(css(".held .card")) == 1 and next_day.count(css(".warning")) == 0
  })
}

test "every kind of change flags a session, until it has been held" {
  play(() => {
    Committee { chair, bo, cy, .. } = committee_on_uneven_shifts()
    cy.send(Server.schedule.add(shift(1, "06:00", "09:45")))
    chair.send(reviewed(chair, propose(chair, 1, "09:30"), [bo, cy]))
    bo.send(Server.schedule.add(shift(1, "11:00", "13:00")))
    chair.send(Server.people.set_disabled(cy.send(Server.account.me()).id, true))
    add_department(chair, "Laundry")
    expect bo.send(Server.sessions.list())[0].problems == [
      "bo's shifts have changed.",
      "cy no longer speaks for Stores.",
      "Nobody is seated for Laundry.",
    ]

    remove_department(chair, "Kitchen")
    expect bo.send(Server.sessions.list())[0].problems[0] == "Kitchen is no longer a department."

    wait(1h)
    held = copy bo.send(Server.sessions.list())[0]
    expect held.stage is :held and held.problems.is_empty() and held.minutes == 15
    expect held.attendees.map(it => it.department) == ["Kitchen", "Stores"]
  })
}

test "a session is flagged if a new zone's clocks change during it" {
  play(() => {
    Committee { chair, ann, di, .. } = committee_on_uneven_shifts()
    for day in [12, 13] {
      chair.send(reviewed(chair, propose(chair, day, "20:00", "04:00"), [ann, di]))
    }

    set_terms(chair, zone: "America/New_York")
    listed = chair.send(Server.sessions.list())
    expect listed[0].problems.is_empty()
    expect listed[1].problems == ["In this time zone, the clocks change during it."]
  })
}

test "the request to the employer names just those who need time off" with test_tabs {
  play(() => {
    Committee { chair, bo, cy, .. } = committee_on_uneven_shifts()
    chair.send(reviewed(chair, propose(chair, 9), [bo, cy]))
    tab = chair.open_tab("/sessions")
    tab.click("Time-off request for Tue, Mar 9, 9 AM – 12 PM")
    tab.click("Copy")
    expect tab.copied() == """
      Please release these members from work for the bargaining session on Tuesday, March 9, 2027:

      - cy, Stores: 9 AM – 9:45 AM (45 min)

      That uses 45 min of the committee's paid allowance.

      Chair
      for the bargaining committee
      """
  })
}

test "a request that's signed Chair says where to change that, until it's changed" with test_tabs {
  play(() => {
    Committee { chair, bo, cy, .. } = committee_on_uneven_shifts()
    chair.send(reviewed(chair, propose(chair, 9), [bo, cy]))
    tab = chair.open_tab("/sessions")
    tab.click("Time-off request for Tue, Mar 9, 9 AM – 12 PM")
    expect tab.texts(css(".signature-note"))
      == ["It's signed “Chair”. To use your own name, rename yourself in the list of people."]
    tab.click("list of people")
    expect tab.address() == "/people"

    _ = chair.send(
      Server.people.rename(chair.send(Server.account.me()).id, Edit.of("Chair", "Pat"))
    )
    tab.visit("/sessions")
    tab.click("Time-off request for Tue, Mar 9, 9 AM – 12 PM")
    expect tab.has_text(css(".letter"), "Pat") and tab.count(css(".signature-note")) == 0
  })
}

test "the request says when time off begins on the day after the session does" with test_tabs {
  play(() => {
    Committee { chair, bo, cy, .. } = committee_on_uneven_shifts()
    bo.send(Server.schedule.add(shift(10, "00:00", "01:00")))
    chair.send(reviewed(chair, propose(chair, 9, "21:00", "02:00"), [bo, cy]))
    tab = chair.open_tab("/sessions")
    tab.click("Time-off request for Tue, Mar 9, 9 PM – 2 AM")
    tab.click("Copy")
    expect (tab.copied() else "").lines()[2..4] == [
      "- bo, Kitchen: 9 PM – 11 PM and 12 AM – 1 AM the next day (3 h)",
      "- cy, Stores: 10 PM – 2 AM (4 h)",
    ]
  })
}

test "a request that's open can't be sent once its session is flagged" with test_tabs {
  play(() => {
    Committee { chair, ann, cy, .. } = committee_on_uneven_shifts()
    chair.send(reviewed(chair, propose(chair, 9), [ann, cy]))
    tab = chair.open_tab("/sessions")
    tab.click("Time-off request for Tue, Mar 9, 9 AM – 12 PM")
    ann.send(Server.schedule.add(away(9)))
    wait(15s)
    expect not tab.is_visible("Copy") and not tab.is_visible("Print")
    expect tab.texts(css("dialog p"))
      == ["ann is now away. Review the seats before you ask for time off."]
  })
}

type Change = absence | extra_shift | departure | new_department | reseating | no_time_off | cancel

test "whatever changes, an open request reads as one that's opened afterward would" with test_tabs {
  set_time_limit(2m)
  play(() => {
    Committee { chair, ann, bo, cy, di } = committee_on_uneven_shifts()
    id = propose(chair, 9, "10:00", "11:00")
    chair.send(reviewed(chair, id, [ann, cy]))
    (earlier, button) =
      (chair.open_tab("/sessions"), "Time-off request for Tue, Mar 9, 10 AM – 11 AM")
    earlier.click(button)
    match each(Change.all) {
      :absence => cy.send(Server.schedule.add(away(9)))
      :extra_shift => cy.send(Server.schedule.add(shift(9, "10:30", "18:00")))
      :departure => chair.send(Server.people.set_disabled(ann.send(Server.account.me()).id, true))
      :new_department => add_department(chair, "Yard")
      :reseating => chair.send(reviewed(chair, id, [ann, di]))
      :no_time_off => chair.send(reviewed(chair, id, [bo, di]))
      :cancel => chair.send(Server.confirming.cancel(id))
    }

    wait(15s)
    later = chair.open_tab("/sessions")
    if later.is_visible(button) { later.click(button) }
    expect earlier.texts(css(".letter")) == later.texts(css(".letter"))
    expect earlier.is_visible("Copy") == later.is_visible("Copy")
  })
}

test "a session that has started moves below those to come, and loses its buttons" with test_tabs {
  play(() => {
    Committee { chair, ann, cy, .. } = committee_on_uneven_shifts()
    for day in [1, 9] {
      chair.send(reviewed(chair, propose(chair, day, "09:10"), [ann, cy]))
    }

    wait(10m)
    tab = chair.open_tab("/sessions")
    expect tab.texts(css("h3")) == ["Tuesday, March 9, 2027", "Monday, March 1, 2027"]
    expect tab.count(css(".held .buttons")) == 0 and tab.count(css(".buttons")) == 1
  })
}
