import calls { Seen }
import test_tabs { BrowserTab, css }
import server/scenarios { TestClient, becomes_true, wait }
import ../share/schedules { away, shift }
import ../share/spans { from_to, in_march, march }
import ./account { signed_in }
import ./confirming
import ./consent
import ./dates
import ./departments
import ./fixtures {
  Committee, add_department, change_of_times, committee_on_8_hour_shifts, edit_department,
  flagged_for_rest, flags_of, minutes_left, nine_to_five, propose, removal, remove_department,
  reviewed, set_limits, set_terms,
}
import ./main { play, race, restart }
import ./request { copied_lines, open_request }
import ./review
import ./schedule
import ./sessions { Booking }

with scenarios

fn span_of(member: TestClient, id: Str) -> Span { member.send(Server.review.of(id)).span }

fn open_form(chair: TestClient, id: Str) -> BrowserTab {
  tab = chair.open_tab("/dates/{id}")
  tab.click("Change the times")
  tab
}

fn typed(tab: BrowserTab) -> List<Text> { [tab.value("Starts"), tab.value("Ends")] }

fn charges(tab: BrowserTab) -> List<Text> { tab.texts(css("dialog dd")) }

fn errors(tab: BrowserTab) -> List<Text> {
  tab.texts(css("dialog .field-error, dialog .form-error"))
}

// ## Proposed dates

test "a date that starts later keeps its place and its link, and is ranked again" with test_tabs {
  play(() => {
    chair = committee_on_8_hour_shifts().chair
    ninth = nine_to_five(chair, 9)
    tenth = chair.send(Server.dates.add(march(10), from_to("09:00", "17:00"), "Room 4"))
    expect chair.send(Server.dates.ranking()).ranked.map(it => (copy it.id, it.minutes))
      == [(ninth, some(360)), (tenth, some(360))]

    tab = open_form(chair, tenth)
    expect typed(tab) == ["09:00", "17:00"] and charges(tab).is_empty()
    tab.type("Starts", "13:00")
    tab.click("Save")
    expect tab.count(css("dialog, .alert")) == 0

    list = chair.open_tab("/")
    expect list.texts(css(".ranked h3")) == ["Wednesday, March 10, 2027", "Tuesday, March 9, 2027"]
    expect list.texts(css(".session-heading p")) == ["1 PM – 5 PM · Room 4", "9 AM – 5 PM"]
    expect list.texts(css(".cost strong")) == ["2 h", "6 h"]
    list.visit("/dates/{tenth}")
    expect list.texts(css("hgroup p")) == ["1 PM – 5 PM · Room 4"]

    expect tab.texts(css(".seated b")) == ["ann", "cy"]
    tab.click("Confirm this session")
    expect tab.texts(css(".cost strong")) == ["2 h"] and not tab.has_text(css("main"), "Was")
  })
}

test "times that are refused stay in the form, with the reason" with test_tabs {
  play(() => {
    chair = committee_on_8_hour_shifts().chair
    (first, second) = (nine_to_five(chair, 9), propose(chair, 9, "13:00", "17:00"))
    tab = open_form(chair, first)
    tab.type("Starts", "13:00")
    tab.click("Save")
    expect errors(tab) == ["That date has already been entered."]
    expect typed(tab) == ["13:00", "17:00"]

    tab.type("Starts", "09:00")
    tab.type("Ends", "09:00")
    tab.click("Save")
    expect errors(tab) == ["A session can't end at the time that it starts."]
    expect typed(tab) == ["09:00", "09:00"]
    expect [span_of(chair, first), span_of(chair, second)]
      == [in_march(9, "09:00", "17:00"), in_march(9, "13:00", "17:00")]

    tab.click("Cancel")
    tab.click("Change the times")
    expect typed(tab) == ["09:00", "17:00"]
  })
}

test "new times have to be ahead and free of a change of the clocks, and keep their day" {
  play(() => {
    chair = committee_on_8_hour_shifts().chair
    set_terms(chair, zone: "America/New_York")
    (today, night) = (nine_to_five(chair, 1), propose(chair, 13, "20:00", "01:00"))
    expect chair.send(change_of_times(chair, today, "04:00", "17:00")) fails e
      and e.message == "That time has already passed."
    expect chair.send(change_of_times(chair, night, "20:00", "04:00")) fails e
      and e.message.contains("clocks change")
    _ = chair.send(change_of_times(chair, night, "00:00", "01:00"))
    expect span_of(chair, night) == in_march(13, "00:00", "01:00")

    wait(5h)
    expect chair.send(change_of_times(chair, today, "13:00", "17:00")) fails e
      and e.message == "It has started, so its times can't be changed."
  })
}

test "a date that overlaps a session can be moved clear of it" with test_tabs {
  play(() => {
    Committee { chair, ann, cy, .. } = committee_on_8_hour_shifts()
    chair.send(reviewed(chair, propose(chair, 9), [ann, cy]))
    tab = open_form(chair, nine_to_five(chair, 9))
    tab.type("Starts", "12:00")
    tab.click("Save")
    tab.click("Confirm this session")
    expect minutes_left(chair) == (40 - 3 - 3) * 60
  })
}

test "a change of times outdates a review, unless it changes nothing" {
  play(() => {
    Committee { chair, ann, cy, .. } = committee_on_8_hour_shifts()
    id = nine_to_five(chair, 9)
    outdated = reviewed(chair, id, [ann, cy])
    _ = chair.send(change_of_times(chair, id, "08:00", "17:00"))
    expect chair.send(outdated) fails e and e.code == "review_again"

    current = reviewed(chair, id, [ann, cy])
    _ = chair.send(change_of_times(chair, id, "08:00", "17:00"))
    chair.send(current)
  })
}

test "saving a date's times doesn't count as reviewing someone else's change" with test_tabs {
  play(() => {
    Committee { chair, ann, .. } = committee_on_8_hour_shifts()
    tab = open_form(chair, nine_to_five(chair, 9))
    ann.send(Server.schedule.add(away(9)))
    expect becomes_true(15s, () => tab.count(css(".who .badge")) == 1)
    tab.type("Starts", each("09:00", "11:00"))
    tab.click("Save")
    expect tab.count(css("dialog")) == 0 and tab.is_disabled("Confirm this session")
    expect tab.has_text(css(".alert"), "ann changed their availability")
  })
}

test "a late change doesn't undo a co-chair's" {
  play(() => {
    chair = committee_on_8_hour_shifts().chair
    id = nine_to_five(chair, 9)
    late = change_of_times(chair, id, "09:00", "18:00")
    _ = chair.send(change_of_times(chair, id, "11:00", "17:00"))
    expect chair.send(late) fails e and e.code == "changed_elsewhere"
    expect span_of(chair, id) == in_march(9, "11:00", "17:00")
  })
}

test "a date isn't removed on the strength of times that it no longer has" with test_tabs {
  play(() => {
    chair = committee_on_8_hour_shifts().chair
    id = nine_to_five(chair, 9)
    (tab, late) = (chair.open_tab("/"), removal(chair, id))
    tab.click("Remove Tue, Mar 9, 9 AM – 5 PM")
    _ = chair.send(change_of_times(chair, id, "13:00", "17:00"))
    expect chair.send(late) fails e and e.code == "changed_elsewhere"
    wait(15s)
    tab.click("Remove")
    expect tab.texts(css(".session-heading p")) == ["1 PM – 5 PM"]

    tab.click("Remove Tue, Mar 9, 1 PM – 5 PM")
    tab.click("Remove")
    expect tab.is_visible("No dates are waiting for a decision.")
  })
}

test "only a chair changes the times" with test_tabs {
  play(() => {
    Committee { chair, ann, cy, .. } = committee_on_8_hour_shifts()
    id = nine_to_five(chair, 9)
    if each(false, true) { chair.send(reviewed(chair, id, [ann, cy])) }
    before = chair.send(Server.review.of(id))
    expect not ann.open_tab("/dates/{id}").is_visible("Change the times")
    expect ann.send(change_of_times(ann, id, "11:00", "17:00")) fails e and e.kind is :forbidden
    expect chair.send(Server.review.of(id)) == before
  })
}

// ## Confirmed sessions

fn confirmed(
  chair: TestClient,
  attendees: [TestClient],
  starts: Str = "09:00",
  ends: Str = "17:00",
) -> Text {
  id = propose(chair, 9, starts, ends)
  chair.send(reviewed(chair, id, attendees))
  id
}

fn bookings(member: TestClient) -> List<Booking> { member.send(Server.sessions.list()) }

// Returns why the change is refused, having checked that it left everything as it was.
fn reason_against(chair: TestClient, id: Str, starts: Str, ends: Str) -> Text? {
  before = (bookings(chair), minutes_left(chair), chair.send(Server.review.of(id)))
  _ = chair.send(change_of_times(chair, id, starts, ends)) catch refusal {
    expect (bookings(chair), minutes_left(chair), chair.send(Server.review.of(id))) == before
    return refusal.message
  }

  none
}

test "a session starts later with the same people, and the request and the ledger follow"
    with test_tabs {
  set_time_limit(2m)
  play(() => {
    Committee { chair, ann, bo, di, .. } = committee_on_8_hour_shifts()
    tab = open_form(chair, confirmed(chair, [ann, di]))
    expect charges(tab) == ["13 h", "13 h"]
    tab.type("Starts", "11:00")
    expect charges(tab) == ["13 h", "9 h"] and minutes_left(chair) == 27 * 60
    tab.set_network(each(:ok, :lost_reply(1)))
    tab.click("Save")
    expect becomes_true(45s, () => tab.count(css("dialog")) == 0)
    tab.close()

    for is_restarted in [false, true] {
      if is_restarted { restart() }
      list = bo.open_tab("/sessions")
      expect list.texts(css(".session-heading p")) == ["11 AM – 5 PM"]
      expect list.texts(css(".released strong")) == ["ann", "di"]
      expect list.count(css(".alert, .attention")) == 0 and list.is_visible("Was 9 AM – 5 PM")

      list.visit("/hours")
      expect list.is_visible("31 h left of 40 h") and not list.has_text(css("main"), "Was")
      expect list.texts(css("tbody td")) == [
        "Mar 9, 2027", "ann", "Kitchen", "11 AM – 3 PM", "Booked", "4 h",
        "Mar 9, 2027", "di", "Stores", "11 AM – 4 PM", "Booked", "5 h",
      ]

      expect copied_lines(open_request(chair, "11 AM – 5 PM")).join("\n") == """
        Please release these members from work for the bargaining session on Tuesday, March 9, 2027:

        - ann, Kitchen: 11 AM – 3 PM (4 h)
        - di, Stores: 11 AM – 4 PM (5 h)

        That uses 9 h of the committee's paid allowance.

        Chair
        for the bargaining committee
        """
    }
  })
}

fn save_times(tab: BrowserTab, id: Str, starts: Str, ends: Str) {
  tab.visit("/dates/{id}")
  tab.click("Change the times")
  tab.type("Starts", starts)
  tab.type("Ends", ends)
  tab.click("Save")
  expect tab.count(css("dialog")) == 0
  tab.visit("/sessions")
}

test "a session is marked with its times before the latest change" with test_tabs {
  play(() => {
    Committee { chair, ann, di, .. } = committee_on_8_hour_shifts()
    (id, tab) = (confirmed(chair, [ann, di]), chair.open_tab("/sessions"))
    expect tab.count(css(".was")) == 0
    for _ in 0..2 {
      save_times(tab, id, "11:00", "17:00")
      expect tab.texts(css(".was, .cost strong")) == ["Was 9 AM – 5 PM", "9 h"]
    }

    save_times(tab, id, "16:00", "20:00")
    expect tab.texts(css(".was, .cost strong, h4"))
      == ["Was 11 AM – 5 PM", "0 h", "Nobody needs time off"]
    save_times(tab, id, "08:00", "17:00")
    expect tab.texts(css(".was, .cost strong")) == ["Was 4 PM – 8 PM", "15 h"]
    expect minutes_left(chair) == 25 * 60

    chair.send(reviewed(chair, id, [ann, di]))
    tab.click("Cancel Tue, Mar 9, 8 AM – 5 PM")
    tab.click("Cancel it")
    expect tab.texts(css(".badge")) == ["Was 4 PM – 8 PM", "Canceled"]
    expect minutes_left(chair) == 40 * 60
    expect reason_against(chair, id, "09:00", "17:00") == "That session has been canceled."
  })
}

test "a session runs on past midnight, and is marked until it starts" with test_tabs {
  set_time_limit(2m)
  play(() => {
    Committee { chair, ann, cy, .. } = committee_on_8_hour_shifts()
    (id, tab) = (confirmed(chair, [ann, cy], "18:00", "22:00"), chair.open_tab("/sessions"))
    expect tab.texts(css(".cost strong")) == ["0 h"]
    save_times(tab, id, "18:00", "01:00")
    expect tab.texts(css(".session-heading h3, .session-heading p, .was"))
      == ["Tuesday, March 9, 2027", "6 PM – 1 AM the next day", "Was 6 PM – 10 PM"]
    expect tab.texts(css(".cost strong, .released strong, .time-off"))
      == ["2 h", "cy", "11 PM – 1 AM · 2 h"]

    tab.close()
    wait(24h * 8 + 8h + 59m)
    expect bookings(signed_in("chair"))[0].was == in_march(9, "18:00", "22:00")
    wait(1m)
    started = signed_in("chair").open_tab("/sessions")
    expect started.count(css(".held .card")) == 1 and started.count(css(".was")) == 0
  })
}

test "a session's times can't be saved until their charge is shown" with test_tabs {
  play(() => {
    Committee { chair, ann, di, .. } = committee_on_8_hour_shifts()
    tab = open_form(chair, confirmed(chair, [ann, di]))
    tab.set_network(:offline)
    tab.type("Starts", "11:00")
    expect charges(tab) == ["13 h", "…"] and tab.is_disabled("Save")
    expect becomes_true(45s, () => tab.count(css("dialog [role=alert]")) == 1)
    tab.set_network(:ok)
    expect becomes_true(45s, () => charges(tab) == ["13 h", "9 h"])

    tab.type("Ends", "11:00")
    expect charges(tab) == ["13 h", "…"]
    tab.click("Save")
    expect errors(tab) == ["A session can't end at the time that it starts."]
  })
}

test "the times that a session has are quoted at its charge, even if shifts have changed" {
  play(() => {
    Committee { chair, ann, di, .. } = committee_on_8_hour_shifts()
    id = confirmed(chair, [ann, di])
    ann.send(Server.schedule.add(shift(9, "15:00", "16:00")))
    same = from_to("09:00", "17:00")
    expect chair.send(Server.retiming.quote(id, same)).minutes == 13 * 60
    expect reason_against(chair, id, "09:00", "17:00") is none and minutes_left(chair) == 27 * 60
  })
}

test "a session can't be moved onto another, or to the times of a proposed date" {
  play(() => {
    Committee { chair, ann, cy, .. } = committee_on_8_hour_shifts()
    (id, _) = (confirmed(chair, [ann, cy]), confirmed(chair, [ann, cy], "18:00", "20:00"))
    _ = propose(chair, 9, "10:00", "17:00")
    others = (copy bookings(chair)[1], chair.send(Server.dates.ranking()))
    expect reason_against(chair, id, "09:00", "18:01") == "It overlaps a confirmed session."
    expect reason_against(chair, id, "10:00", "17:00") == "That date has already been entered."
    expect reason_against(chair, id, "09:00", "18:00") is none
    expect (copy bookings(chair)[1], chair.send(Server.dates.ranking())) == others
  })
}

test "a session's new times can use what's left and what it was charged, and no more" {
  play(() => {
    Committee { chair, ann, di, .. } = committee_on_8_hour_shifts()
    id = confirmed(chair, [ann, di])
    set_terms(chair, hours: 15)
    expect reason_against(chair, id, "07:59", "17:00") == "The allowance is short by 1 min."
    expect reason_against(chair, id, "08:00", "17:00") is none and minutes_left(chair) == 0
  })
}

test "a refusal by the allowance gives the shortfall" {
  play(() => {
    Committee { chair, ann, cy, di, .. } = committee_on_8_hour_shifts()
    id = confirmed(chair, [ann, di], "08:00", "17:00")
    set_terms(chair, hours: 15)
    expect reason_against(chair, id, "07:59", "17:00") == "The allowance is short by 1 min."
    expect reason_against(chair, id, "09:00", "17:00") is none and minutes_left(chair) == 2 * 60

    before = bookings(chair)
    expect chair.send(reviewed(chair, nine_to_five(chair, 10), [ann, cy])) fails e
      and e.message == "The allowance is short by 4 h."
    expect bookings(chair) == before and minutes_left(chair) == 2 * 60
  })
}

test "a session can be moved out of someone's absence, and not into it" {
  play(() => {
    Committee { chair, ann, di, .. } = committee_on_8_hour_shifts()
    id = confirmed(chair, [ann, di])
    ann.send(Server.schedule.add(schedules.Details {
      ..shift(9, "08:00", "11:00"),
      kind: :absence,
    }))

    flagged = bookings(chair)
    expect flags_of(flagged[0]) == ["ann is now away."]
    expect reason_against(chair, id, "09:00", "17:00") is none and bookings(chair) == flagged
    expect reason_against(chair, id, "10:59", "17:00") == "ann is away then."
    expect reason_against(chair, id, "11:00", "17:00") is none
    expect bookings(chair)[0].flags.is_empty()
  })
}

test "a session's new times leave nobody short of rest, and its old ones don't count" {
  play(() => {
    Committee { chair, ann, di, .. } = committee_on_8_hour_shifts(longest_day: 14)
    id = confirmed(chair, [ann, di], "17:00", "21:00")
    expect reason_against(chair, id, "17:00", "21:01")
      == "ann is short of rest, and hasn't consented."

    // Ann's day is then from 03:00 to 15:00. With the old times it would last until 21:00.
    expect reason_against(chair, id, "03:00", "06:00") is none and flagged_for_rest(chair) == [[]]
  })
}

test "consent stays through a change of times, and covers only as long a day" {
  play(() => {
    Committee { chair, ann, di, .. } = committee_on_8_hour_shifts(longest_day: 14)
    id = propose(chair, 9, "17:00", "22:00")
    ann.send(Server.consent.give(id, 15 * 60))
    _ = chair.send(change_of_times(chair, id, "17:00", "23:00"))
    expect ann.send(Server.consent.mine()).map(it => (it.day, it.consented)) == [(16 * 60, 15 * 60)]

    _ = chair.send(change_of_times(chair, id, "17:00", "21:30"))
    chair.send(reviewed(chair, id, [ann, di]))
    expect reason_against(chair, id, "18:00", "22:00") is none
    expect reason_against(chair, id, "18:00", "22:01")
      == "ann is short of rest, and hasn't consented."
  })
}

type Reshuffle = new_department | department_removed | post_lost

test "a session that has lost its quorum has to be seated again first" {
  play(() => {
    Committee { chair, ann, di, .. } = committee_on_8_hour_shifts()
    id = confirmed(chair, [ann, di])
    match each(Reshuffle.all) {
      :new_department => add_department(chair, "Laundry")
      :department_removed => remove_department(chair, "Stores")
      :post_lost => edit_department(chair, "Stores", it => { it.alternate_id = none })
    }

    expect reason_against(chair, id, "11:00", "17:00") is some(reason)
      and reason.starts_with("The committee has changed")
  })
}

test "a session keeps each department's name and each post through a change of times" {
  play(() => {
    Committee { chair, ann, di, .. } = committee_on_8_hour_shifts()
    id = confirmed(chair, [ann, di])
    edit_department(chair, "Kitchen", it => {
      it = departments.Details {
        name: "Canteen",
        delegate_id: it.alternate_id,
        alternate_id: it.delegate_id,
      }
    })

    expect reason_against(chair, id, "11:00", "17:00") is none
    expect bookings(chair)[0].attendees.map(it => "{it.name}, {it.department} {it.post.name}")
      == ["ann, Kitchen delegate", "di, Stores alternate"]
  })
}

test "a session that has started or been canceled keeps its times" with test_tabs {
  play(() => {
    Committee { chair, ann, cy, .. } = committee_on_8_hour_shifts()
    (id, is_canceled) = (propose(chair, 1, "09:30", "17:00"), each(false, true))
    chair.send(reviewed(chair, id, [ann, cy]))
    expect reason_against(chair, id, "08:30", "17:00") == "That time has already passed."
    if is_canceled { chair.send(Server.confirming.cancel(id)) } else { wait(30m) }
    expect reason_against(chair, id, "11:00", "17:00")
      == if is_canceled {
        "That session has been canceled."
      } else {
        "It has started, so its times can't be changed."
      }

    expect not chair.open_tab("/dates/{id}").is_visible("Change the times")
  })
}

test "a session's times wait for the chair to review a change, and stay as typed" with test_tabs {
  play(() => {
    Committee { chair, ann, di, .. } = committee_on_8_hour_shifts()
    tab = open_form(chair, confirmed(chair, [ann, di]))
    tab.type("Starts", "11:00")
    expect charges(tab) == ["13 h", "9 h"]
    ann.send(Server.schedule.add(shift(9, "15:00", "16:00")))
    expect becomes_true(15s, () => tab.has_text(css("dialog"), "ann changed their availability"))
    expect becomes_true(15s, () => charges(tab) == ["13 h", "10 h"])
    wait(1s)
    tab.click("Save")
    expect errors(tab)
      == ["Availability or plans have changed since you opened this. Review it again."]
    expect typed(tab) == ["11:00", "17:00"] and minutes_left(chair) == (40 - 13) * 60

    tab.click("I've reviewed it again")
    tab.click("Save")
    expect tab.count(css("dialog, [role=alert]")) == 0 and minutes_left(chair) == (40 - 10) * 60
  })
}

test "a date that a co-chair has just confirmed isn't moved as if it were only proposed" {
  play(() => {
    Committee { chair, ann, di, .. } = committee_on_8_hour_shifts()
    id = nine_to_five(chair, 9)
    late = change_of_times(chair, id, "11:00", "17:00")
    chair.send(reviewed(chair, id, [ann, di]))
    expect chair.send(late) fails e and e.code == "review_again"
  })
}

test "a change of times can flag another session, which keeps its people and its charge" {
  play(() => {
    Committee { chair, ann, di, .. } = committee_on_8_hour_shifts(longest_day: 14)
    (_, evening) =
      (confirmed(chair, [ann, di], "05:00", "08:00"), confirmed(chair, [ann, di], "17:00", "19:00"))
    expect reason_against(chair, evening, "17:00", "20:00")
      == "ann is short of rest, and hasn't consented."

    // Both consent while the longest day is shorter, and only for the evening.
    set_limits(chair, 13)
    for person in [ann, di] { person.send(Server.consent.give(evening, 15 * 60)) }
    set_limits(chair, 14)
    expect flagged_for_rest(chair) == [[], []]
    expect reason_against(chair, evening, "17:00", "20:00") is none
    expect flagged_for_rest(chair) == [["ann", "di"], []]
    expect bookings(chair).map(it => (it.span, it.minutes, it.attendees.size))
      == [(in_march(9, "05:00", "08:00"), 60, 2), (in_march(9, "17:00", "20:00"), 0, 2)]
  })
}

test "a session in which a new zone's clocks change can be moved clear of that" with test_tabs {
  play(() => {
    Committee { chair, ann, di, .. } = committee_on_8_hour_shifts()
    id = propose(chair, 13, "20:00", "04:00")
    chair.send(reviewed(chair, id, [ann, di]))
    set_terms(chair, zone: "America/New_York")
    tab = chair.open_tab("/sessions")
    expect tab.count(css(".alert")) == 1
    save_times(tab, id, "20:00", "01:00")
    expect tab.texts(css(".alert, .was")) == ["Was 8 PM – 4 AM the next day"]
  })
}

test "a co-chair's change comes into an open form, and has to be reviewed" with test_tabs {
  play(() => {
    Committee { chair, ann, di, .. } = committee_on_8_hour_shifts()
    id = confirmed(chair, [ann, di])
    tab = open_form(chair, id)
    tab.type("Starts", "11:00")
    _ = chair.send(change_of_times(chair, id, "09:00", "14:00"))
    expect becomes_true(15s, () => charges(tab) == ["10 h", "6 h"])
    expect typed(tab) == ["11:00", "14:00"]
    wait(1s)
    tab.click("I've reviewed it again")
    tab.click("Save")
    expect errors(tab) == [
      "This changed while you were editing.",
      "That wasn't saved, because this has changed since you opened it. Please check it and try again.",
    ]

    expect minutes_left(chair) == 30 * 60
    tab.click("Save")
    expect minutes_left(chair) == 34 * 60
      and bookings(chair)[0].was == in_march(9, "09:00", "14:00")
  })
}

// ## Races and crashes

test "of two sessions that race for the same hour, only one gets it" {
  play(() => {
    Committee { chair, ann, cy, .. } = committee_on_8_hour_shifts()
    (early, late) =
      (confirmed(chair, [ann, cy], "09:00", "11:00"), confirmed(chair, [ann, cy], "12:00", "14:00"))
    replies = race([
      chair.new_call(change_of_times(chair, early, "09:00", "12:00")),
      chair.new_call(change_of_times(chair, late, "11:00", "14:00")),
    ])

    expect replies.map(it => it.status()).sorted() == [200, 400]
    expect bookings(chair).map(it => it.minutes)
      == replies.map(it => if it.status() == 200 { 180 } else { 120 })
    expect minutes_left(chair) == 35 * 60
  })
}

test "an absence that races a change of times either stops it or flags it" {
  play(() => {
    Committee { chair, ann, di, .. } = committee_on_8_hour_shifts()
    change = change_of_times(chair, confirmed(chair, [ann, di]), "09:00", "20:00")
    absence =
      Server.schedule.add(schedules.Details { ..shift(9, "18:00", "20:00"), kind: :absence })
    replies = race([chair.new_call(change), ann.new_call(absence)])
    expect replies[1].status() == 200
    booking = copy bookings(chair)[0]
    if replies[0].status() == 200 {
      expect flags_of(booking) == ["ann is now away."]
    } else {
      expect replies[0].text_at("code") == "review_again"
      expect booking.flags.is_empty() and booking.span == in_march(9, "09:00", "17:00")
    }
  })
}

test "a change of times is saved whole or not at all, whatever goes wrong" {
  set_time_limit(2m)
  play(() => {
    Committee { chair, ann, di, .. } = committee_on_8_hour_shifts()
    call = change_of_times(chair, confirmed(chair, [ann, di]), "11:00", "17:00")
    before = (bookings(chair), minutes_left(chair))
    same_call = chair.with_header("idempotency-key", "k1")
    _ = simulate(() => same_call.post_call(call))
    found = (bookings(chair), minutes_left(chair))

    _ = same_call.send(call)
    after = (bookings(chair), minutes_left(chair))
    expect found == before or found == after
    expect after.0[0].was == in_march(9, "09:00", "17:00") and after.1 == 31 * 60
  })
}
