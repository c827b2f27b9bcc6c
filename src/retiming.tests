import test_tabs { BrowserTab, css }
import server/scenarios { TestClient, becomes_true, wait }
import ../share/schedules { away }
import ../share/spans { clock, in_march, march }
import ./dates { Offer }
import ./fixtures {
  Committee, change_of_times, hospital, minutes_left, nine_to_five, propose, removal, reviewed,
  set_terms,
}
import ./main { play }
import ./review
import ./schedule

with scenarios

fn span_of(member: TestClient, id: Str) -> Span { member.send(Server.review.of(id)).span }

fn open_form(chair: TestClient, id: Str) -> BrowserTab {
  tab = chair.open_tab("/dates/{id}")
  tab.click("Change the times")
  tab
}

fn typed(tab: BrowserTab) -> List<Text> { [tab.value("Starts"), tab.value("Ends")] }

fn errors(tab: BrowserTab) -> List<Text> {
  tab.texts(css("dialog .field-error, dialog .form-error"))
}

// ## Proposed dates

test "a date that starts later keeps its place and its link, and is ranked again" with test_tabs {
  play(() => {
    chair = hospital(longest_day: none).chair
    ninth = nine_to_five(chair, 9)
    offer = Offer { day: march(10), starts: clock("09:00"), ends: clock("17:00"), place: "Room 4" }
    tenth = chair.send(Server.dates.add(offer))
    expect chair.send(Server.dates.ranking()).ranked.map(it => (copy it.id, it.minutes))
      == [(ninth, some(360)), (tenth, some(360))]

    tab = open_form(chair, tenth)
    expect typed(tab) == ["09:00", "17:00"]
    tab.type("Starts", "13:00")
    tab.click("Save")
    expect tab.count(css("dialog, .alert")) == 0

    list = chair.open_tab("/")
    expect list.texts(css(".ranked h3")) == ["Wednesday, March 10, 2027", "Tuesday, March 9, 2027"]
    expect list.texts(css(".session-heading p")) == ["1 PM – 5 PM · Room 4", "9 AM – 5 PM"]
    expect list.texts(css(".cost strong")) == ["2 h", "6 h"]
    list.visit("/dates/{tenth}")
    expect list.texts(css("hgroup p")) == ["1 PM – 5 PM · Room 4"]

    expect tab.texts(css(".seated b")) == ["ann", "cy"]
    tab.click("Confirm this session")
    expect tab.texts(css(".cost strong")) == ["2 h"] and not tab.has_text(css("main"), "Was")
  })
}

test "times that are refused stay in the form, with the reason" with test_tabs {
  play(() => {
    chair = hospital(longest_day: none).chair
    (first, second) = (nine_to_five(chair, 9), propose(chair, 9, "13:00", "17:00"))
    tab = open_form(chair, first)
    tab.type("Starts", "13:00")
    tab.click("Save")
    expect errors(tab) == ["That date has already been entered."]
    expect typed(tab) == ["13:00", "17:00"]

    tab.type("Starts", "09:00")
    tab.type("Ends", "09:00")
    tab.click("Save")
    expect errors(tab) == ["A session can't end at the time that it starts."]
    expect typed(tab) == ["09:00", "09:00"]
    expect [span_of(chair, first), span_of(chair, second)]
      == [in_march(9, "09:00", "17:00"), in_march(9, "13:00", "17:00")]

    tab.click("Cancel")
    tab.click("Change the times")
    expect typed(tab) == ["09:00", "17:00"]
  })
}

test "new times have to be ahead and free of a change of the clocks, and keep their day" {
  play(() => {
    chair = hospital(longest_day: none).chair
    set_terms(chair, hours: 40, zone: "America/New_York")
    (today, night) = (nine_to_five(chair, 1), propose(chair, 13, "20:00", "01:00"))
    expect chair.send(change_of_times(chair, today, "04:00", "17:00")) fails e
      and e.message == "That time has already passed."
    expect chair.send(change_of_times(chair, night, "20:00", "04:00")) fails e
      and e.message.contains("clocks change")
    _ = chair.send(change_of_times(chair, night, "00:00", "01:00"))
    expect span_of(chair, night) == in_march(13, "00:00", "01:00")

    wait(5h)
    expect chair.send(change_of_times(chair, today, "13:00", "17:00")) fails e
      and e.message == "It has started, so its times can't be changed."
  })
}

test "a date that overlaps a session can be moved clear of it" with test_tabs {
  play(() => {
    Committee { chair, ann, cy, .. } = hospital(longest_day: none)
    chair.send(reviewed(chair, propose(chair, 9), [ann, cy]))
    tab = open_form(chair, nine_to_five(chair, 9))
    tab.type("Starts", "12:00")
    tab.click("Save")
    tab.click("Confirm this session")
    expect minutes_left(chair) == (40 - 3 - 3) * 60
  })
}

test "a change of times outdates a review, unless it changes nothing" {
  play(() => {
    Committee { chair, ann, cy, .. } = hospital(longest_day: none)
    id = nine_to_five(chair, 9)
    outdated = reviewed(chair, id, [ann, cy])
    _ = chair.send(change_of_times(chair, id, "08:00", "17:00"))
    expect chair.send(outdated) fails e and e.code == "review_again"

    current = reviewed(chair, id, [ann, cy])
    _ = chair.send(change_of_times(chair, id, "08:00", "17:00"))
    chair.send(current)
  })
}

test "saving a date's times doesn't count as reviewing someone else's change" with test_tabs {
  play(() => {
    Committee { chair, ann, .. } = hospital(longest_day: none)
    tab = open_form(chair, nine_to_five(chair, 9))
    ann.send(Server.schedule.add(away(9)))
    expect becomes_true(15s, () => tab.count(css(".alert")) == 1)
    tab.type("Starts", each("09:00", "11:00"))
    tab.click("Save")
    expect tab.count(css("dialog")) == 0 and tab.is_disabled("Confirm this session")
    expect tab.has_text(css(".alert"), "ann changed their availability")
  })
}

test "a late change doesn't undo a co-chair's" {
  play(() => {
    chair = hospital(longest_day: none).chair
    id = nine_to_five(chair, 9)
    late = change_of_times(chair, id, "09:00", "18:00")
    _ = chair.send(change_of_times(chair, id, "11:00", "17:00"))
    expect chair.send(late) fails e and e.code == "changed_elsewhere"
    expect span_of(chair, id) == in_march(9, "11:00", "17:00")
  })
}

test "a date isn't removed on the strength of times that it no longer has" with test_tabs {
  play(() => {
    chair = hospital(longest_day: none).chair
    id = nine_to_five(chair, 9)
    (tab, late) = (chair.open_tab("/"), removal(chair, id))
    tab.click("Remove Tue, Mar 9, 9 AM – 5 PM")
    _ = chair.send(change_of_times(chair, id, "13:00", "17:00"))
    expect chair.send(late) fails e and e.code == "changed_elsewhere"
    wait(15s)
    tab.click("Remove")
    expect tab.texts(css(".session-heading p")) == ["1 PM – 5 PM"]

    tab.click("Remove Tue, Mar 9, 1 PM – 5 PM")
    tab.click("Remove")
    expect tab.is_visible("No dates are waiting for a decision.")
  })
}

test "only a chair changes the times" with test_tabs {
  play(() => {
    Committee { chair, ann, cy, .. } = hospital(longest_day: none)
    id = nine_to_five(chair, 9)
    if each(false, true) { chair.send(reviewed(chair, id, [ann, cy])) }
    before = chair.send(Server.review.of(id))
    expect not ann.open_tab("/dates/{id}").is_visible("Change the times")
    expect ann.send(change_of_times(ann, id, "11:00", "17:00")) fails e and e.kind is :forbidden
    expect chair.send(Server.review.of(id)) == before
  })
}
