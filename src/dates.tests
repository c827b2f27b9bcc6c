import server/scenarios { wait }
import ../share/schedules { away }
import ./account { signed_in }
import ./fixtures { Committee, committee, propose, set_terms }
import ./main { play }
import ./schedule

with scenarios

test "dates are ranked by paid minutes, with the earlier first on a tie" {
  play(() => {
    Committee { chair, ann, bo, .. } = committee()
    (later, afternoon) = (propose(chair, 12), propose(chair, 8, "14:00", "17:00"))
    (earlier, covered, blocked) = (propose(chair, 9), propose(chair, 10), propose(chair, 11))
    for day in [10, 11] { ann.send(Server.schedule.add(away(day))) }
    bo.send(Server.schedule.add(away(11)))

    found = bo.send(Server.dates.ranking())
    expect found.ranked.map(it => it.id) == [covered, afternoon, earlier, later]
    expect found.ranked.filter_map(it => it.minutes) == [45, 60, 225, 225]
    expect found.blocked.map(it => it.id) == [blocked]
  })
}

test "a date has to be ahead on the workplace's clock, and leaves the list once it isn't" {
  play(() => {
    chair = signed_in("chair")
    expect propose(chair, 1, "08:00") fails e and e.message == "That time has already passed."
    set_terms(chair, zone: "America/New_York")
    _ = propose(chair, 1, "05:00")
    expect chair.send(Server.dates.ranking()).blocked.size == 1
    wait(1h)
    expect chair.send(Server.dates.ranking()).blocked.is_empty()
  })
}

test "a date is refused if it's a repeat, has no length, or spans a change of the clocks" {
  play(() => {
    chair = signed_in("chair")
    set_terms(chair, zone: "America/New_York")
    _ = propose(chair, 14)
    expect propose(chair, 14) fails e and e.message == "That date has already been entered."
    expect propose(chair, 9, "09:00", "09:00") fails e and e.field == "ends"
    expect propose(chair, 13, "20:00", "04:00") fails e and e.message.contains("clocks change")
    expect propose(chair, 14, "02:30", "05:00") fails e and e.message.contains("clocks change")
    _ = (propose(chair, 13, "20:00", "02:00"), propose(chair, 14, "03:00", "04:00"))
  })
}
