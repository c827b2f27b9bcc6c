import test_tabs { BrowserTab, css }
import server/scenarios { wait }
import ../share/schedules { Repeat, Rotation, Weekly, away, shift }
import ../share/spans { march }
import ./account { signed_in }
import ./fixtures { Committee, committee_on_8_hour_shifts, nine_to_five, propose, reviewed }
import ./main { play, restart }
import ./people { invited }
import ./review

with scenarios

test "nobody else, not even the chair, can read or change someone's schedule" {
  play(() => {
    (ann, _) = invited("ann")
    ann.send(Server.schedule.add(shift(1, "07:00", "15:00", :daily)))
    entry = copy ann.send(Server.schedule.mine())[0]
    for other in [invited("bo").0, signed_in("chair")] {
      expect other.send(Server.schedule.mine()).is_empty()
      expect other.send(Server.schedule.remove(Seen.of(entry))) fails e and e.kind is :not_found
      expect other.send(Server.schedule.set_skipped(entry.id, march(2), true)) fails e
        and e.kind is :not_found
      expect other.send(Server.schedule.update(entry.id, Edit.of(entry.details, away(2)))) fails e
        and e.kind is :not_found
    }

    expect ann.send(Server.schedule.mine()) == [entry]
  })
}

test "an entry can't be edited or removed from a screen that's out of date" {
  play(() => {
    (ann, _) = invited("ann")
    ann.send(Server.schedule.add(away(9)))
    seen = copy ann.send(Server.schedule.mine())[0]
    _ = ann.send(Server.schedule.update(seen.id, Edit.of(away(9), away(10))))
    expect ann.send(Server.schedule.update(seen.id, Edit.of(away(9), away(11)))) fails e
      and e.code == "changed_elsewhere"
    expect ann.send(Server.schedule.remove(Seen.of(seen))) fails e and e.code == "changed_elsewhere"
  })
}

test "an edit keeps the skipped days that are still in the pattern" {
  play(() => {
    (ann, daily) = (invited("ann").0, shift(1, "07:00", "15:00", :daily))
    ann.send(Server.schedule.add(daily))
    id = copy ann.send(Server.schedule.mine())[0].id
    for day in [2, 9, 9] { ann.send(Server.schedule.set_skipped(id, march(day), true)) }
    _ = ann.send(Server.schedule.update(id, Edit.of(daily, shift(5, "07:00", "15:00", :daily))))
    expect ann.send(Server.schedule.mine())[0].skipped == [march(9)]
    expect ann.send(Server.schedule.set_skipped(id, march(2), true)) fails e
      and e.message == "That entry doesn't fall on that day."
  })
}

type Pattern = one_day | two_days | every_day | tuesdays | from_wednesday
type EntryDay = Int where 8 <= it <= 11
type EntryChange = edit_to(Pattern) | skip(EntryDay) | put_back(EntryDay)
type EntryChanges = List<EntryChange> where 6 <= it.size <= 12

fn absence_on(pattern: Pattern) -> Details {
  match pattern {
    :one_day => away(9)
    :two_days => Details { ..away(9), repeat: :daily, last_day: march(10) }
    :every_day => Details { ..away(9), repeat: :daily }
    :tuesdays => Details { ..away(9), repeat: :weekly(Weekly { days: [:tuesday] }) }
    :from_wednesday => Details { ..away(10), repeat: :daily }
  }
}

// The calendar only offers to put back a day of an entry that repeats.
test "in any order of changes, each skipped day can be put back" (changes: EntryChanges) {
  play(() => {
    (ann, _) = invited("ann")
    ann.send(Server.schedule.add(away(9)))
    for change in changes {
      Entry { id, details, .. } = copy ann.send(Server.schedule.mine())[0]
      _ = match change {
        :edit_to(next) =>
          ann.post_call(Server.schedule.update(id, Edit.of(details, absence_on(next))))
        :skip(day) => ann.post_call(Server.schedule.set_skipped(id, march(day), true))
        :put_back(day) => ann.post_call(Server.schedule.set_skipped(id, march(day), false))
      }

      saved = copy ann.send(Server.schedule.mine())[0]
      expect saved.skipped.all(
        day => saved.details.repeat is not :once and saved.details.falls_on(day)
      )
    }
  })
}

test "an entry is added once, even if it's sent again after the server is killed" {
  play(() => {
    (ann, _) = invited("ann")
    same_call = ann.with_header("idempotency-key", "k1")
    same_call.send(Server.schedule.add(away(9)))
    restart()
    same_call.send(Server.schedule.add(away(9)))
    expect ann.send(Server.schedule.mine()).size == 1
  })
}

// ## Through the page

test "a member adds a weekly shift, edits it and removes it" with test_tabs {
  play(() => {
    tab = invited("ann").0.open_tab("/schedule")
    tab.click("Add a shift")
    tab.type("When", "weekly")
    tab.click("Save")
    expect tab.is_visible("Choose at least one day.")
    tab.click(css("dialog input[value=thursday]"))
    tab.click(css("dialog input[value=monday]"))
    tab.type("Starts", "22:00")
    tab.type("Ends", "06:30")
    expect tab.is_visible("It ends on the next day.")
    tab.click("Save")
    expect tab.texts(css(".entries li span, .entries li small"))
      == ["Mon, Thu, from Mar 1", "10 PM – 6:30 AM"]

    tab.click("Edit Mon, Thu, from Mar 1")
    tab.type("When", "rotation")
    tab.type("Then days off", "3")
    tab.click("Save")
    tab.click("Remove 4 on, 3 off, from Mar 1")
    tab.click("Remove")
    expect tab.is_visible("You have no shifts coming up.")
  })
}

test "an absence can't end before it begins" with test_tabs {
  play(() => {
    tab = invited("ann").0.open_tab("/schedule")
    tab.click("Add an absence")
    tab.type("When", "daily")
    tab.type("First day", "2027-03-09")
    tab.type("Last day, if any", "2027-03-08")
    tab.type("Note, which only you see", "Lisbon")
    tab.click("Save")
    expect tab.is_visible("The last day can't be before the first.")
    tab.type("Last day, if any", "2027-03-12")
    tab.click("Save")
    expect tab.texts(css(".entries li span, .entries li small"))
      == ["Every day, Mar 9 to Mar 12", "All day · Lisbon"]
  })
}

test "an absence on every other Tuesday is saved once its weeks and its note fit" with test_tabs {
  play(() => {
    Committee { chair, bo, .. } = committee_on_8_hour_shifts()
    tab = bo.open_tab("/schedule")
    tab.click("Add an absence")
    tab.type("When", "weekly")
    tab.click(css("dialog input[value=tuesday]"))
    tab.type("Every how many weeks", "53")
    tab.type("Note, which only you see", "n".repeat(201))
    tab.click("Save")
    expect tab.texts(css(".field-error"))
      == ["Enter from 1 to 52 weeks.", "Keep the note to 200 characters."]

    tab.type("Every how many weeks", "2")
    tab.type("Note, which only you see", "n".repeat(200))
    tab.click("Save")
    expect tab.is_visible("Tue every 2 weeks, from Mar 1")
    kitchens =
      [2, 9, 16].map(day => copy chair.send(Server.review.of(nine_to_five(chair, day))).benches[0])
    expect kitchens.map(it => it.alternate?.availability.is_away) == [true, false, true]
  })
}

test "an absence that ends in another year says so" with test_tabs {
  play(() => {
    tab = invited("ann").0.open_tab("/schedule")
    tab.click("Add an absence")
    tab.type("When", "daily")
    tab.type("First day", "2027-03-09")
    tab.type("Last day, if any", "2028-03-12")
    tab.click("Save")
    expect tab.texts(css(".entries li span")) == ["Every day, Mar 9, 2027 to Mar 12, 2028"]
  })
}

test "entries that fall in different years never read the same" with test_tabs {
  play(() => {
    (ann, _) = invited("ann")
    repeat: Repeat =
      each(:once, :daily, :weekly(Weekly { days: [:tuesday] }), :rotation(Rotation {}))

    // March 9 is a Tuesday in each of these years.
    years = [2021, 2027, 2032]
    for first in years {
      details = Details { ..away(9), repeat, first_day: Date { year: first, month: 3, day: 9 } }
      ann.send(Server.schedule.add(details))
      for last in years {
        if repeat is :once or last < first { continue }
        last_day = Date { year: last, month: 3, day: 12 }
        ann.send(Server.schedule.add(Details { ..details, last_day }))
      }
    }

    tab = ann.open_tab("/schedule")
    tab.click("Show past absences")
    expect Set.of(tab.texts(css(".entries li span"))).size == ann.send(Server.schedule.mine()).size
  })
}

test "the calendar shows each day's entries, and one day can be skipped" with test_tabs {
  play(() => {
    (ann, _) = invited("ann")
    ann.send(Server.schedule.add(shift(27, "07:00", "15:00", :daily)))
    tab = ann.open_tab("/schedule")
    tab.click("Add to Tue, Mar 9")
    tab.click("An absence")
    tab.click("Save")
    expect tab.texts(css(`[aria-label="Tue, Mar 9"] .event`)) == ["Away All day"]

    tab.click(css(`[aria-label="Sat, Mar 27"] .event`))
    tab.click("Skip this day")
    expect tab.texts(css(".shift")) == ["Skipped: 7 AM – 3 PM", "7 AM – 3 PM"]
    tab.click("Later weeks")
    expect tab.is_visible("Mar 29 – Apr 25, 2027") and tab.count(css(".shift")) == 28
  })
}

test "a pattern can skip 500 days, and another once one is put back" with test_tabs {
  set_time_limit(2m)
  play(() => {
    Committee { chair, ann, .. } = committee_on_8_hour_shifts()
    _ = nine_to_five(chair, 9)
    id = copy ann.send(Server.schedule.mine())[0].id
    skips = List.filled_by(501, i => {
      Server.schedule.set_skipped(id, march(9).plus_days(i) else panic("that's a date"), true)
    })

    for skip in skips[..500] { ann.send(skip) }
    expect chair.open_tab("/").texts(css(".cost strong")) == ["0 h"]
    expect ann.send(skips[500]) fails e
      and e.message == "That pattern has too many skipped days. End it, and add a new one."

    tab = ann.open_tab("/schedule")
    tab.click(css(`[aria-label="Tue, Mar 9"] .event`))
    tab.click("Put this day back")
    expect chair.open_tab("/").texts(css(".cost strong")) == ["6 h"]
    ann.send(skips[500])
  })
}

test "a skip that arrives after its pattern has become one day is refused" with test_tabs {
  play(() => {
    (ann, leave) = (invited("ann").0, Details { ..away(9), repeat: :daily, last_day: march(12) })
    ann.send(Server.schedule.add(leave))
    (tab, id) = (ann.open_tab("/schedule"), copy ann.send(Server.schedule.mine())[0].id)
    tab.click(css(`[aria-label="Tue, Mar 9"] .event`))
    tab.set_network(:late_request(2s))
    tab.click("Skip this day")
    _ = ann.send(Server.schedule.update(id, Edit.of(leave, away(9))))
    wait(15s)
    expect tab.texts(css(".event")) == ["Away All day"]
    expect tab.has_text(css("body"), "That entry is for one day, so remove it instead.")
  })
}

// ## What an entry's times mean

const next_day = "It ends on the next day."
const each_day = "These times apply on each day."

const unbroken =
  "For one unbroken absence, enter the whole days as one absence, and each part day as another."

fn hints(tab: BrowserTab) -> List<Text> { tab.texts(css("dialog p.muted")) }

test "an absence from Friday at 3 PM to Monday at 9 AM is four nights, and the form says so"
    with test_tabs {
  play(() => {
    Committee { chair, ann, cy, .. } = committee_on_8_hour_shifts()
    tab = cy.open_tab("/schedule")
    tab.click("Add an absence")
    tab.type("When", "daily")
    tab.type("First day", "2027-03-19")
    tab.type("Last day, if any", "2027-03-22")
    tab.click("Only part of the day")
    tab.type("Starts", "15:00")
    tab.type("Ends", "09:00")
    expect hints(tab) == [next_day, each_day, unbroken]
    tab.click("Save")
    tab.click("Edit Every day, Mar 19 to Mar 22")
    expect hints(tab) == [next_day, each_day, unbroken]

    chair.send(reviewed(chair, propose(chair, 20, "10:00", "14:00"), [ann, cy]))
  })
}

test "three absences make one unbroken weekend" {
  play(() => {
    Committee { chair, ann, cy, .. } = committee_on_8_hour_shifts()
    for part in [
      Details { ..shift(19, "15:00", "00:00"), kind: :absence },
      Details { ..away(20), repeat: :daily, last_day: march(21) },
      Details { ..shift(22, "00:00", "09:00"), kind: :absence },
    ] {
      cy.send(Server.schedule.add(part))
    }

    expect chair.send(reviewed(chair, propose(chair, 20, "10:00", "14:00"), [ann, cy])) fails e
      and e.message == "cy is away then."
    chair.send(reviewed(chair, nine_to_five(chair, 22), [ann, cy]))
  })
}

test "every form says just what its times mean, whether its entry is new or edited" with test_tabs {
  set_time_limit(2m)
  (kind, has_times) = each(("a shift", true), ("an absence", true), ("an absence", false))
  when = each("once", "daily", "weekly", "rotation")
  expected: List<Text> = match (kind, has_times, when) {
    (_, false, _) | (_, _, "once") => []
    ("an absence", _, "daily") => [each_day, unbroken]
    else => [each_day]
  }

  play(() => {
    tab = invited("ann").0.open_tab("/schedule")
    tab.click("Add {kind}")
    tab.type("When", when)
    if when == "weekly" { tab.click(css("dialog input[value=monday]")) }
    if has_times {
      if kind == "an absence" { tab.click("Only part of the day") }
      tab.type("Starts", "09:00")
      tab.type("Ends", "15:00")
    }

    expect hints(tab) == expected
    tab.click("Save")
    tab.click(css(`.entries [aria-label^="Edit"]`))
    expect hints(tab) == expected
  })
}
