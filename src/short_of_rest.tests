// Scenes in which a date would make someone's day too long.
import test_tabs { css }
import server/scenarios { TestClient, wait }
import ../share/schedules { shift }
import ./dates
import ./finder
import ./fixtures {
  Committee, committee_on_8_hour_shifts, flagged_for_rest, kitchen_with_only_ann, minutes_left,
  nine_to_five, propose, reviewed, set_limits, skip_shift,
}
import ./main { play, restart }
import ./request { open_request }
import ./review
import ./schedule

with scenarios

fn short_of_rest(chair: TestClient, id: Str) -> List<Text> {
  people = chair.send(Server.review.of(id)).benches.flat_map(bench => bench.people())
  people.filter(it => it.rest is :short).map(it => copy it.name)
}

test "a night worker isn't suggested for the day between two shifts, and can't be seated"
    with test_tabs {
  play(() => {
    Committee { chair, ann, cy, .. } = committee_on_8_hour_shifts(longest_day: 14)
    id = nine_to_five(chair, 9)
    tab = chair.open_tab("/")
    expect tab.texts(css(".seats span")) == ["ann", "di alt."]
    expect tab.texts(css(".cost > *")) == ["13 h", "9 h with more alternates"]

    tab.click("Review Tue, Mar 9, 9 AM – 5 PM")
    expect tab.texts(css(".who:has(.rest) b")) == ["cy"] and tab.is_visible("Short of rest")
    expect tab.texts(css(".seated b")) == ["ann", "di"]
    expect tab.is_visible("Seat bo") and not tab.is_visible("Seat cy")
    expect chair.send(reviewed(chair, id, [ann, cy])) fails e
      and e.message == "cy is short of rest, and hasn't consented."

    set_limits(chair, 13)
    tab.visit("/")
    expect short_of_rest(chair, id) == ["bo", "cy"] and tab.texts(css(".cost > *")) == ["13 h"]
  })
}

test "the ranking and the map no longer favor a date that takes someone's sleep" {
  play(() => {
    Committee { chair, cy, .. } = committee_on_8_hour_shifts(longest_day: 14)
    for day in [12, 13] { skip_shift(cy, day) }
    (ninth, thirteenth) = (nine_to_five(chair, 9), nine_to_five(chair, 13))
    ranked = chair.send(Server.dates.ranking()).ranked
    expect ranked.map(it => (copy it.id, it.minutes))
      == [(thirteenth, some(360)), (ninth, some(780))]
    expect ranked[0].benches.filter_map(it => it.choose(:delegates_first)).map(it => copy it.name)
      == ["ann", "cy"]
    days = chair.send(Server.finder.search(none, 8))
    expect [days[8].slots[2].outcome, days[12].slots[2].outcome] == [:costs(780), :costs(360)]

    set_limits(chair, none)
    expect chair.send(Server.dates.ranking()).ranked.map(it => (copy it.id, it.minutes))
      == [(ninth, some(360)), (thirteenth, some(360))]
  })
}

test "a gap of exactly the rest is enough" {
  play(() => {
    Committee { chair, cy, .. } = committee_on_8_hour_shifts(longest_day: 14)
    skip_shift(cy, 10)
    (at_three, sooner) =
      (propose(chair, 10, "15:00", "17:00"), propose(chair, 10, "14:59", "17:00"))
    expect short_of_rest(chair, at_three).is_empty() and short_of_rest(chair, sooner) == ["cy"]
    set_limits(chair, 14, rest_hours: 7)
    expect short_of_rest(chair, sooner).is_empty()
  })
}

test "someone with no schedule is short of rest if the date alone is too long" {
  play(() => {
    (chair, _) = kitchen_with_only_ann()
    set_limits(chair, 8)
    expect short_of_rest(chair, nine_to_five(chair, 9)).is_empty()
    expect short_of_rest(chair, propose(chair, 9, "09:00", "17:01")) == ["ann"]
  })
}

test "the chair's pick gives way if that person becomes short of rest" with test_tabs {
  play(() => {
    chair = committee_on_8_hour_shifts(longest_day: 14).chair
    tab = chair.open_tab("/dates/{nine_to_five(chair, 9)}")
    tab.click("Seat bo")
    set_limits(chair, 13)
    tab.click("I've reviewed it again")
    expect tab.texts(css(".seated b")) == ["ann", "di"]
    tab.click("Confirm this session")
    expect minutes_left(chair) == (40 - 13) * 60
  })
}

// ## Sessions that were already confirmed

test "a new longest day flags a session, which keeps its charge until it's confirmed again"
    with test_tabs {
  play(() => {
    Committee { chair, ann, cy, .. } = committee_on_8_hour_shifts()
    chair.send(reviewed(chair, nine_to_five(chair, 9), [ann, cy]))
    restart()
    tab = open_request(chair)
    expect tab.count(css(".alert, .attention")) == 0

    set_limits(chair, 14)
    wait(15s)
    expect tab.texts(css("dialog p")) == ["Review the seats before you ask for time off."]
    tab.click("Close")
    expect tab.texts(css(".alert"))
      == ["cy is short of rest, and hasn't consented. The chair needs to review this session."]
    expect tab.count(css(".attention")) == 1 and not tab.is_visible("Time-off request")
    expect tab.texts(css(".cost strong")) == ["6 h"] and minutes_left(chair) == (40 - 6) * 60
    expect not chair.open_tab("/hours").has_text(css("main"), "rest")

    tab.click("Review Tue, Mar 9, 9 AM – 5 PM")
    expect tab.texts(css(".seated b")) == ["ann", "di"]
    tab.click("Confirm it again")
    expect tab.count(css(".alert, .attention")) == 0 and minutes_left(chair) == (40 - 13) * 60
  })
}

test "a shift outside a session flags it for rest, until it starts" {
  play(() => {
    Committee { chair, ann, di, .. } = committee_on_8_hour_shifts(longest_day: 14)
    chair.send(reviewed(chair, propose(chair, 1, "10:00", "17:00"), [ann, di]))
    expect flagged_for_rest(chair) == [[]]
    for person in [ann, di] { person.send(Server.schedule.add(shift(1, "21:00", "22:01"))) }
    expect flagged_for_rest(chair) == [["ann", "di"]]
    wait(1h)
    expect flagged_for_rest(chair) == [[]]
  })
}

test "a session that was held is still part of someone's day" {
  play(() => {
    Committee { chair, bo, di, .. } = committee_on_8_hour_shifts()
    chair.send(reviewed(chair, propose(chair, 1, "09:30", "10:00"), [bo, di]))
    wait(1h)
    set_limits(chair, 13)

    // Bo's day is from 09:30 to 23:00, and Cy's from 14:00 to 07:00.
    expect short_of_rest(chair, propose(chair, 1, "14:00", "16:00")) == ["bo", "cy"]
  })
}
