import test_tabs { BrowserTab, css, role }
import time { Date }
import server/scenarios { TestClient, becomes_true, wait }
import ../share/schedules { away, shift }
import ../share/spans { from_to, march }
import ./dates
import ./fixtures {
  Committee, committee_on_8_hour_shifts, committee_on_uneven_shifts, flags_of, minutes_left,
  nine_to_five, propose, reviewed, set_terms,
}
import ./main { play }
import ./schedule
import ./sessions
import ./account { signed_in }
import ./confirming

with scenarios, test_tabs

test "the chair compares the seats, swaps in an alternate and confirms" {
  play(() => {
    chair = committee_on_uneven_shifts().chair
    tab = chair.open_tab("/dates/{propose(chair, 9, "09:00", "14:00")}")
    expect tab.texts(css(".minutes")) == ["5 h", "0 h", "45 min", "2 h 30 min"]
    expect tab.texts(css(".times")) == ["9 AM – 2 PM", "9 AM – 9:45 AM", "11:30 AM – 2 PM"]
    expect tab.attribute(css(`.paid[data-tip="11:30 AM – 2 PM"]`), "style")
      == "left: 50%; width: 50%;"
    expect tab.attribute(css(`.paid[data-tip="9 AM – 9:45 AM"]`), "style")
      == "left: 0%; width: 15%;"
    expect tab.texts(css(".decision dd")) == ["2 of 2", "5 h 45 min", "4 h 15 min"]

    tab.click("Seat bo")
    expect tab.texts(css(".seated b")) == ["bo", "cy"]
    expect tab.texts(css(".decision dd")) == ["2 of 2", "45 min", "9 h 15 min"]
    tab.set_network(each(:ok, :lost_reply(1)))
    tab.click("Confirm this session")
    expect becomes_true(45s, () => tab.is_visible("The session is confirmed."))
    expect minutes_left(chair) == 555
  })
}

test "paid times are always written out, however short, unless that person is away" {
  play(() => {
    Committee { chair, bo, di, .. } = committee_on_uneven_shifts()
    bo.send(Server.schedule.add(shift(10, "00:30", "00:31")))
    di.send(Server.schedule.add(away(9)))
    tab = chair.open_tab("/dates/{propose(chair, 9, "14:59", "01:00")}")
    expect tab.texts(css(".times"))
      == ["2:59 PM – 3 PM", "3 PM – 11 PM and 12:30 AM – 12:31 AM the next day", "10 PM – 1 AM"]
  })
}

test "the keyboard can show the times of a stretch that's too short to hold them" {
  play(() => {
    chair = committee_on_uneven_shifts().chair
    tab = chair.open_tab("/dates/{propose(chair, 9, "09:00", "14:00")}")
    tab.focus("Seat bo")
    tab.press("tab")
    expect tab.is_focused(css(`.paid[data-tip="9 AM – 9:45 AM"]`))
    expect becomes_true(2s, () => tab.texts(role(:tooltip)) == ["9 AM – 9:45 AM"])
  })
}

test "on every screen, whatever has a tip for the mouse has one for the keyboard" {
  set_time_limit(2m)
  play(() => {
    Committee { chair, ann, cy, .. } = committee_on_uneven_shifts()
    chair.send(reviewed(chair, propose(chair, 8), [ann, cy]))
    review: Text = "/dates/{propose(chair, 9)}"
    tab = chair.open_tab("/")
    for address in [
      "/",
      review[..],
      "/find",
      "/sessions",
      "/schedule",
      "/hours",
      "/committee",
      "/people",
      "/settings",
      "/account",
    ] {
      tab.visit(address)
      expect tab.texts(css(`[data-tip]:not(button, a[href], [tabindex="0"])`)).is_empty()
      expect tab.texts(css("[title]:not([data-tip])")).is_empty()
    }
  })
}

test "a change that arrives while the screen is open has to be reviewed" {
  play(() => {
    Committee { chair, ann, .. } = committee_on_uneven_shifts()
    tab = chair.open_tab("/dates/{propose(chair, 9)}")
    ann.send(Server.schedule.add(away(9)))
    expect becomes_true(15s, () => tab.is_disabled("Confirm this session"))
    expect tab.is_visible(
      "ann changed their availability since you opened this. Check the seats again."
    )
    expect tab.texts(css(".seated b")) == ["bo", "cy"] and tab.count(css(".who .badge")) == 1

    tab.click("I've reviewed it again")
    tab.click("Confirm this session")
    expect minutes_left(chair) == 555
  })
}

test "a change that overtakes the chair's click stops the confirmation" {
  play(() => {
    Committee { chair, di, .. } = committee_on_uneven_shifts()
    tab = chair.open_tab("/dates/{propose(chair, 9)}")
    tab.set_network(:late_request(2s))
    tab.click("Confirm this session")
    di.send(Server.schedule.add(away(20)))
    expect becomes_true(15s, () => tab.is_visible("I've reviewed it again"))
    expect tab.has_text(css("body"), "Review it again.")
    expect minutes_left(chair) == 600
  })
}

test "the screen says why a date can't be confirmed" {
  play(() => {
    Committee { chair, ann, bo, .. } = committee_on_uneven_shifts()
    set_terms(chair, hours: 3)
    for person in [ann, bo] { person.send(Server.schedule.add(away(10))) }
    tab = chair.open_tab("/dates/{propose(chair, 9)}")
    expect tab.is_visible("The allowance doesn't cover this.") and tab.is_visible("Short by")
    expect tab.texts(css(".decision dd")) == ["2 of 2", "3 h 45 min", "45 min"]

    tab.visit("/dates/{propose(chair, 10)}")
    expect tab.is_visible("Every department has to be represented.") and tab.is_visible("1 of 2")
    expect not tab.is_visible("Confirm this session") and not tab.is_visible("Seat ann")
  })
}

test "a member sees the seats, but can't change or confirm them" {
  play(() => {
    Committee { chair, ann, .. } = committee_on_uneven_shifts()
    set_terms(chair, preference: :fewest_hours)
    tab = ann.open_tab("/dates/{propose(chair, 9)}")
    expect tab.texts(css(".seated b")) == ["bo", "di"]
    expect tab.count(css("main button")) == 0
  })
}

test "the chair gives a confirmed session its place" {
  play(() => {
    Committee { chair, ann, cy, .. } = committee_on_uneven_shifts()
    id = propose(chair, 9)
    chair.send(reviewed(chair, id, [ann, cy]))
    tab = chair.open_tab("/dates/{id}")
    tab.click("Change the place")
    tab.type("Place", "Union hall")
    tab.click("Save")
    expect ann.open_tab("/sessions").is_visible("9 AM – 12 PM · Union hall")
  })
}

fn change_place(tab: BrowserTab, place: Str) {
  tab.click("Change the place")
  tab.type("Place", place)
  tab.click("Save")
}

test "the place of a date that overlaps a session can be changed, by a chair" {
  play(() => {
    Committee { chair, ann, di, .. } = committee_on_8_hour_shifts()
    chair.send(reviewed(chair, nine_to_five(chair, 9), [ann, di]))
    id = chair.send(Server.dates.add(march(9), from_to("12:00", "13:00"), "Rom 5"))
    tab = chair.open_tab("/dates/{id}")
    change_place(tab, "Room 5")
    expect tab.texts(css(".obstacle")) == ["It overlaps a confirmed session."]
    expect not tab.is_visible("Confirm this session") and not tab.is_visible("Seat bo")

    anns = ann.open_tab("/dates/{id}")
    expect anns.is_visible("12 PM – 1 PM · Room 5") and not anns.is_visible("Change the place")
  })
}

test "the place of a session in which the clocks change can be changed, until it's canceled" {
  play(() => {
    Committee { chair, ann, di, .. } = committee_on_8_hour_shifts()
    day = Date { year: 2027, month: 11, day: 6 }
    id = chair.send(Server.dates.add(day, from_to("20:00", "04:00")))
    chair.send(reviewed(chair, id, [ann, di]))
    set_terms(chair, zone: "America/New_York")
    flagged = copy chair.send(Server.sessions.list())[0]
    expect flags_of(flagged) == ["In this time zone, the clocks change during it."]

    tab = chair.open_tab("/dates/{id}")
    change_place(tab, "Room 5")
    expect chair.send(Server.sessions.list()) == [sessions.Booking { ..flagged, place: "Room 5" }]

    chair.send(Server.confirming.cancel(id))
    expect becomes_true(15s, () => not tab.is_visible("Change the place"))
  })
}

type Standing = proposed | confirmed | canceled
type Hindrance = nothing | overlap | clock_change | no_quorum | no_hours

test "whatever keeps it from being confirmed, a chair can change a date until it starts" {
  set_time_limit(3m)
  (standing, hindrance) = (each(Standing.all), each(Hindrance.all))
  if standing is :confirmed and hindrance is :overlap { return }  // Sessions never overlap.
  play(() => {
    Committee { chair, ann, bo, di, .. } = committee_on_8_hour_shifts()
    id = propose(chair, 13, "20:00", "04:00")
    if standing is not :proposed { chair.send(reviewed(chair, id, [ann, di])) }
    if standing is :canceled { chair.send(Server.confirming.cancel(id)) }
    match hindrance {
      :nothing => {}
      :overlap => chair.send(reviewed(chair, propose(chair, 13, "21:00", "22:00"), [ann, di]))
      :clock_change => set_terms(chair, zone: "America/New_York")
      :no_quorum => for person in [ann, bo] { person.send(Server.schedule.add(away(13))) }
      :no_hours => set_terms(chair, hours: 0)
    }

    offered: List<Text> = if standing is :canceled {
      []
    } else {
      ["Change the times", "Change the place"]
    }

    expect changes_offered(chair, id) == offered and changes_offered(ann, id).is_empty()
    wait(24h * 13)
    expect changes_offered(signed_in("chair"), id).is_empty()
  })
}

fn changes_offered(person: TestClient, id: Str) -> List<Text> {
  tab = person.open_tab("/dates/{id}")
  expect tab.texts(css("h1")) == ["Saturday, March 13, 2027"]
  buttons = tab.texts(css("main header button"))
  tab.close()
  buttons
}

test "a date that takes exactly what's left can be confirmed" {
  play(() => {
    chair = committee_on_uneven_shifts().chair
    set_terms(chair, hours: 2)
    _ = propose(chair, 9, "10:00")
    tab = chair.open_tab("/")
    expect tab.texts(css(".verdict .badge")) == ["Fewest hours"]
    tab.click("Review Tue, Mar 9, 10 AM – 12 PM")
    tab.click("Confirm this session")
    expect minutes_left(chair) == 0
  })
}
