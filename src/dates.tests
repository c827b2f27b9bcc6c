import test_tabs { css }
import server/scenarios { TestClient, wait }
import ../share/schedules { Details, away, shift }
import ../share/spans { march }
import ./account { signed_in }
import ./fixtures {
  Committee, add_department, committee_on_uneven_shifts, kitchen_with_only_ann, propose, reviewed,
  set_terms,
}
import ./main { play }
import ./people { invited }
import ./schedule

with scenarios

test "dates are ranked by paid minutes, with the earlier first on a tie" {
  play(() => {
    Committee { chair, ann, bo, .. } = committee_on_uneven_shifts()
    (later, afternoon) = (propose(chair, 12), propose(chair, 8, "14:00", "17:00"))
    (earlier, covered, blocked) = (propose(chair, 9), propose(chair, 10), propose(chair, 11))
    for day in [10, 11] { ann.send(Server.schedule.add(away(day))) }
    bo.send(Server.schedule.add(away(11)))

    found = bo.send(Server.dates.ranking())
    expect found.ranked.map(it => it.id) == [covered, afternoon, earlier, later]
    expect found.ranked.filter_map(it => it.minutes) == [45, 60, 225, 225]
    expect found.blocked.map(it => it.id) == [blocked]
  })
}

test "a date has to be ahead on the workplace's clock, and leaves the list once it isn't" {
  play(() => {
    chair = signed_in("chair")
    expect propose(chair, 1, "08:00") fails e and e.message == "That time has already passed."
    set_terms(chair, zone: "America/New_York")
    _ = propose(chair, 1, "05:00")
    expect chair.send(Server.dates.ranking()).blocked.size == 1
    wait(1h)
    expect chair.send(Server.dates.ranking()).blocked.is_empty()
  })
}

test "a date is refused if it's a repeat, has no length, or spans a change of the clocks" {
  play(() => {
    chair = signed_in("chair")
    set_terms(chair, zone: "America/New_York")
    _ = propose(chair, 14)
    expect propose(chair, 14) fails e and e.message == "That date has already been entered."
    expect propose(chair, 9, "09:00", "09:00") fails e and e.field == "ends"
    expect propose(chair, 13, "20:00", "04:00") fails e and e.message.contains("clocks change")
    expect propose(chair, 14, "02:30", "05:00") fails e and e.message.contains("clocks change")
    _ = (propose(chair, 13, "20:00", "02:00"), propose(chair, 14, "03:00", "04:00"))
  })
}

// ## Through the page

test "each date shows its cost, its seats and what stands in its way" with test_tabs {
  play(() => {
    Committee { chair, ann, bo, cy, .. } = committee_on_uneven_shifts()
    set_terms(chair, hours: 4)
    chair.send(reviewed(chair, propose(chair, 8), [bo, cy]))
    _ = (propose(chair, 8, "10:00"), propose(chair, 9), propose(chair, 10), propose(chair, 11))
    for day in [10, 11] { ann.send(Server.schedule.add(away(day))) }
    bo.send(Server.schedule.add(away(11)))

    tab = cy.open_tab("/")
    expect tab.is_visible("3 h 15 min left of 4 h") and tab.is_visible("45 min booked")
    expect tab.texts(css(".ranked h3")) == ["Wednesday, March 10, 2027", "Tuesday, March 9, 2027"]
    expect tab.texts(css(".cost strong")) == ["45 min", "3 h 45 min"]
    expect tab.texts(css(".cost small")) == List.filled(2, "30 min with more alternates")
    expect tab.texts(css(".ranked .seats span")) == ["bo alt.", "cy", "ann", "cy"]
    expect tab.texts(css(".unfilled small")) == ["Kitchen"]
    expect tab.texts(css(".verdict .badge"))
      == ["Fewest hours", "Over the allowance", "Overlaps a confirmed session", "No quorum"]
    expect not tab.is_visible("Add dates") and tab.count(css(".actions")) == 0
  })
}

test "a date isn't ranked while a new zone's clocks change during it" with test_tabs {
  play(() => {
    chair = committee_on_uneven_shifts().chair
    _ = (propose(chair, 14, "01:30", "03:30"), propose(chair, 9))
    set_terms(chair, zone: "America/New_York")
    tab = chair.open_tab("/")
    expect tab.texts(css(".ranked h3")) == ["Tuesday, March 9, 2027"]
    expect tab.texts(css(".verdict .badge")) == ["Fewest hours", "The clocks change during it"]
    expect tab.texts(css(".cost strong")) == ["3 h 45 min"]

    set_terms(chair, zone: "Europe/London")
    expect chair.send(Server.dates.ranking()).ranked.map(it => it.minutes) == [120, 225]
  })
}

test "the chair enters two dates in a row, and removes one" with test_tabs {
  play(() => {
    tab = signed_in("chair").open_tab("/")
    expect tab.is_visible("Open the settings") and tab.is_visible("Set up the committee")
    tab.click("Add dates")
    tab.type("Ends", "01:00")
    tab.type("Place, if it's known", "Room 4")
    for day in ["2027-03-10", "2027-03-09"] {
      tab.type("Day", day)
      tab.click("Add this date")
    }

    tab.click("Close")
    tab.click("Remove Tue, Mar 9, 9 AM – 1 AM")
    tab.click("Remove")
    expect tab.texts(css(".session-heading h3, .session-heading p"))
      == ["Wednesday, March 10, 2027", "9 AM – 1 AM the next day · Room 4"]
  })
}

test "the form for a date starts from 9 to 12 next week, and gives each reason at its field"
    with test_tabs {
  play(() => {
    tab = signed_in("chair").open_tab("/")
    tab.click("Add dates")
    expect ["Day", "Starts", "Ends"].map(it => tab.value(it)) == ["2027-03-08", "09:00", "12:00"]
    tab.type("Ends", "09:00")
    tab.click("Add this date")
    expect tab.is_visible("A session can't end at the time that it starts.")
    expect tab.attribute("Ends", "aria-invalid") == "true"
      and tab.count(css("[aria-invalid=true]")) == 1

    tab.type("Ends", "12:00")
    tab.type("Day", "2027-02-28")
    tab.click("Add this date")
    expect tab.is_visible("That time has already passed.")
    expect tab.attribute("Day", "aria-invalid") == "true"
      and tab.count(css("[aria-invalid=true]")) == 1
  })
}

test "someone who has entered no shifts is flagged, and reminded" with test_tabs {
  play(() => {
    (chair, ann) = kitchen_with_only_ann()
    _ = propose(chair, 9)
    tab = ann.open_tab("/")
    expect tab.is_visible("No shifts entered") and tab.is_visible("Enter your shifts")
  })
}

type Entered = nothing | only_absences | up_to_the_day_before | up_to_the_day | only_later

test "wherever someone is counted as free, it says if their shifts stop short" with test_tabs {
  set_time_limit(2m)
  play(() => {
    (chair, (ann, delegate_id), (bo, alternate_id)) =
      (signed_in("chair"), invited("ann"), invited("bo"))
    add_department(chair, "Kitchen", delegate_id: delegate_id, alternate_id: alternate_id)
    ann.send(Server.schedule.add(shift(1, "07:00", "15:00", :daily)))

    (entered, evenings) = (each(Entered.all), shift(1, "15:00", "23:00", :daily))
    entries: List<Details> = match entered {
      :nothing => []
      :only_absences => [away(20)]
      :up_to_the_day_before => [Details { ..evenings, last_day: march(8) }]
      :up_to_the_day => [Details { ..evenings, last_day: march(9) }]
      :only_later => [shift(20, "15:00", "23:00")]
    }

    for details in entries { bo.send(Server.schedule.add(details)) }
    needs_warning = entered is not :up_to_the_day | :only_later

    // Bo is first an alternate who would save hours, then suggested, and then confirmed.
    id = propose(chair, 9)
    expect warns(chair, "/") == needs_warning and warns(chair, "/dates/{id}") == needs_warning
    set_terms(chair, hours: 10, preference: :fewest_hours)
    expect warns(chair, "/") == needs_warning
    chair.send(reviewed(chair, id, [bo]))
    expect warns(chair, "/sessions") == needs_warning
  })
}

fn warns(member: TestClient, address: Str) -> Bool {
  member.open_tab(address).has_text(css("main"), "No shifts entered")
}
