import calls { Edit }
import server/scenarios { anonymous, wait }
import ../share/schedules { away }
import ./account { signed_in }
import ./dates
import ./fixtures {
  Committee, committee_on_uneven_shifts, flags_of, minutes_left, propose, removal, reviewed,
  set_terms,
}
import ./hours { Balance }
import ./main { play, race, restart }
import ./people { invited }
import ./schedule
import ./sessions

with scenarios

test "confirming charges the overlap, reseating replaces the charge, and canceling returns it" {
  play(() => {
    Committee { chair, ann, bo, cy, di } = committee_on_uneven_shifts()
    id = propose(chair, 9)
    chair.send(reviewed(chair, id, [ann, cy]))
    expect minutes_left(chair) == 600 - 180 - 45
    chair.send(reviewed(chair, id, [bo, di]))
    expect minutes_left(chair) == 600 - 30
    for _ in 0..2 { chair.send(Server.confirming.cancel(id)) }
    expect minutes_left(chair) == 600
    expect chair.send(reviewed(chair, id, [bo, di])) fails e
      and e.message == "That session has been canceled."
  })
}

test "only the chair confirms or cancels" {
  play(() => {
    Committee { chair, ann, cy, .. } = committee_on_uneven_shifts()
    id = propose(chair, 9)
    call = reviewed(chair, id, [ann, cy])
    expect ann.send(call) fails e and e.kind is :forbidden
    expect anonymous().send(call) fails e and e.kind is :signed_out
    chair.send(call)
    expect ann.send(Server.confirming.cancel(id)) fails e and e.kind is :forbidden
  })
}

test "it takes exactly one person from each department, who isn't away" {
  play(() => {
    chair = signed_in("chair")
    id = propose(chair, 9)
    expect chair.send(reviewed(chair, id, [])) fails e
      and e.message == "Add the committee's departments first."

    Committee { ann, bo, cy, di, .. } = committee_on_uneven_shifts()
    di.send(Server.schedule.add(away(9)))
    expect chair.send(reviewed(chair, id, [ann])) fails e
      and e.message == "Seat exactly one person from Stores."
    expect chair.send(reviewed(chair, id, [ann, bo, cy])) fails e
      and e.message == "Seat exactly one person from Kitchen."
    expect chair.send(reviewed(chair, id, [ann, cy, chair])) fails e
      and e.message == "Only one person from each department can be seated."
    expect chair.send(reviewed(chair, id, [ann, di])) fails e and e.message == "di is away then."
  })
}

test "anyone's change outdates a review, even one to another day by someone who isn't seated" {
  play(() => {
    Committee { chair, ann, bo, cy, .. } = committee_on_uneven_shifts()
    id = propose(chair, 9)
    outdated = reviewed(chair, id, [ann, cy])
    bo.send(Server.schedule.add(away(30)))
    restart()
    expect chair.send(outdated) fails e and e.code == "review_again"
    chair.send(reviewed(chair, id, [ann, cy]))
  })
}

test "a co-chair can't replace a confirmation that they haven't seen" {
  play(() => {
    Committee { chair, ann, bo, cy, di } = committee_on_uneven_shifts()
    (id, (co_chair, _)) = (propose(chair, 9), invited("eve", :chair))
    late = reviewed(co_chair, id, [bo, di])
    chair.send(reviewed(chair, id, [ann, cy]))
    expect co_chair.send(late) fails e and e.code == "review_again"
  })
}

test "the allowance can be used to the minute, but not overdrawn or cut below what's charged" {
  play(() => {
    Committee { chair, ann, bo, cy, .. } = committee_on_uneven_shifts()
    set_terms(chair, hours: 3)
    id = propose(chair, 9, "10:00", "13:00")
    for _ in 0..2 { chair.send(reviewed(chair, id, [ann, cy])) }
    expect chair.send(reviewed(chair, propose(chair, 10, "09:44"), [bo, cy])) fails e
      and e.message == "The allowance is short by 1 min."
    expect set_terms(chair, hours: 2) fails e and e.message == "Confirmed sessions already use 3 h."
  })
}

test "confirmed sessions can meet, but not overlap" {
  play(() => {
    Committee { chair, bo, cy, .. } = committee_on_uneven_shifts()
    (first, clashing) = (propose(chair, 9), propose(chair, 9, "11:59", "14:00"))
    chair.send(reviewed(chair, first, [bo, cy]))
    expect chair.send(Server.dates.ranking()).blocked.map(it => it.id) == [clashing]
    expect chair.send(reviewed(chair, clashing, [bo, cy])) fails e
      and e.message == "It overlaps a confirmed session."
    chair.send(reviewed(chair, propose(chair, 9, "12:00", "14:00"), [bo, cy]))
  })
}

test "a session that has started can't be confirmed, reseated, canceled or removed" {
  play(() => {
    Committee { chair, ann, bo, cy, .. } = committee_on_uneven_shifts()
    (held, missed) = (propose(chair, 1, "09:30", "09:40"), propose(chair, 1, "09:45"))
    chair.send(reviewed(chair, held, [ann, cy]))
    wait(1h)
    for id in [held, missed] {
      expect chair.send(reviewed(chair, id, [bo, cy])) fails e
        and e.message == "That time has already passed."
    }

    expect chair.send(Server.confirming.cancel(held)) fails e and e.message.contains("has started")
    expect chair.send(removal(chair, held)) fails e and e.message.contains("has been confirmed")
  })
}

test "a change of zone doesn't bring back a session that has started, or a date that has passed" {
  play(() => {
    Committee { chair, ann, bo, cy, .. } = committee_on_uneven_shifts()
    (held, missed) = (propose(chair, 1, "10:00", "11:00"), propose(chair, 1, "11:00"))
    coming = propose(chair, 1, "11:01")
    chair.send(reviewed(chair, held, [ann, cy]))
    wait(2h)

    for zone in ["America/New_York", "Pacific/Honolulu"] {
      set_terms(chair, zone: zone)
      restart()
      expect chair.send(Server.confirming.cancel(held)) fails e
        and e.message.contains("has started")
      for id in [held, missed] {
        expect chair.send(reviewed(chair, id, [bo, cy])) fails e
          and e.message == "That time has already passed."
        expect chair.send(Server.dates.set_place(id, Edit.of("", "Room 4"))) fails e
          and e.message == "That time has already passed."
      }

      expect chair.send(Server.sessions.list()).map(it => it.stage) == [:held]
      expect chair.send(Server.hours.balance())
        == Balance { allowance: 600, used: 60, booked: 0, left: 540 }
      expect chair.send(Server.dates.ranking()).ranked.map(it => it.id) == [coming]
    }

    chair.send(reviewed(chair, coming, [ann, cy]))
    chair.send(Server.confirming.cancel(coming))
  })
}

test "of three confirmations at once for the last hours, just one is saved" {
  play(() => {
    Committee { chair, ann, cy, .. } = committee_on_uneven_shifts()
    set_terms(chair, hours: 4)
    replies =
      race([9, 10, 11].map(day => chair.new_call(reviewed(chair, propose(chair, day), [ann, cy]))))
    expect replies.count(reply => reply.status() == 200) == 1
    expect minutes_left(chair) == 15
  })
}

test "an absence that races a confirmation either stops it or flags it" {
  play(() => {
    Committee { chair, ann, cy, .. } = committee_on_uneven_shifts()
    confirmation = reviewed(chair, propose(chair, 9), [ann, cy])
    replies = race([chair.new_call(confirmation), ann.new_call(Server.schedule.add(away(9)))])
    expect replies[1].status() == 200

    listed = chair.send(Server.sessions.list())
    if replies[0].status() == 200 {
      expect flags_of(listed[0]) == ["ann is now away."]
    } else {
      expect replies[0].text_at("code") == "review_again" and listed.is_empty()
    }
  })
}

test "a session is charged once, even if the server crashes or its disk fails" {
  set_time_limit(5m)
  play(() => {
    Committee { chair, ann, cy, .. } = committee_on_uneven_shifts()
    call = reviewed(chair, propose(chair, 9), [ann, cy])
    same_call = chair.with_header("idempotency-key", "k1")
    _ = simulate(() => same_call.post_call(call))
    same_call.send(call)
    expect minutes_left(chair) == 375
  })
}
