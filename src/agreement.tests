import test_tabs { BrowserTab, css }
import time { Date }
import server/scenarios { TestClient, move_clock }
import ../share/schedules { Details, shift }
import ../share/spans { clock, from_to, march }
import ./account { signed_in }
import ./confirming
import ./dates
import ./fixtures { kitchen_with_only_ann, minutes_left, removal, reviewed, set_terms }
import ./hours
import ./main { play }
import ./people { invited }
import ./schedule
import ./sessions

test "the chair sets the terms, and today is then the workplace's" with scenarios, test_tabs {
  play(() => {
    chair = signed_in("chair")
    expect chair.send(Server.account.me()).today == march(1)
    tab = chair.open_tab("/settings")
    tab.type("Allowance of paid hours", "120")
    tab.click("Also when that saves paid hours")
    tab.type("Workplace time zone", "Atlantis")
    tab.click("Save")
    expect tab.is_visible("Choose a time zone from the list.")

    tab.type("Workplace time zone", "honol")
    tab.click("Pacific/Honolulu")
    tab.click("Save")
    expect chair.send(Server.agreement.terms())
      == Terms { allowance_hours: 120, zone: "Pacific/Honolulu", preference: :fewest_hours }
    expect "{chair.send(Server.account.me()).today}" == "2027-02-28"
  })
}

test "the chair sets a longest day and a rest, within their ranges" with scenarios, test_tabs {
  play(() => {
    chair = signed_in("chair")
    tab = chair.open_tab("/settings")
    expect (tab.value("Longest day, in hours"), tab.value("Rest, in hours")) == ("", "8")
    for (longest_day, rest_hours, range) in [
      ("7", "8", "8 to 24"),
      ("25", "8", "8 to 24"),
      ("14", "3", "4 to 12"),
      ("14", "13", "4 to 12"),
    ] {
      save_limits(tab, longest_day, rest_hours)
      expect tab.is_visible("Enter a whole number of hours, from {range}.")
      expect chair.send(Server.agreement.terms()).limits == Limits {}
    }

    for (longest_day, rest_hours) in [("8", "12"), ("24", "4"), ("", "8")] {
      save_limits(tab, longest_day, rest_hours)
      saved = chair.send(Server.agreement.terms()).limits
      expect saved.longest_day_hours == longest_day.to_int()
      expect saved.rest_hours == rest_hours.to_int()
    }
  })
}

fn save_limits(tab: BrowserTab, longest_day: Str, rest_hours: Str) {
  tab.type("Longest day, in hours", longest_day)
  tab.type("Rest, in hours", rest_hours)
  tab.click("Save")
}

test "the server refuses a longest day or a rest that's out of range" with scenarios {
  play(() => {
    chair = signed_in("chair")
    was = `{"allowance_hours":0,"zone":"UTC","preference":"delegates_first"}`
    statuses = [(7, 8), (25, 8), (14, 3), (14, 13), (14, 8)].map(((longest_day, rest_hours)) => {
      limits: Text = """
        "limits":\{"longest_day_hours":{longest_day},"rest_hours":{rest_hours}}
        """
      body: Text = """
        \{"change":\{"was":{was},"now":{was.replace("}", ",{limits}}")}}}
        """
      chair.post("/_calls/agreement/update", body).status()
    })

    expect statuses == [400, 400, 400, 400, 200]
  })
}

// It's 6 PM on February 1 in Honolulu, and 3 PM on the 2nd on Guadalcanal. A session on the 2nd is
// confirmed, with 3 hours of time off, and its id is returned. There are two dates to come.
fn in_honolulu() -> (TestClient, Text) {
  move_clock(february(2).at(clock("04:00")) - march(1).at(clock("09:00")))
  (chair, ann) = kitchen_with_only_ann()
  set_terms(chair, hours: 10, zone: "Pacific/Honolulu")
  ann.send(Server.schedule.add(Details { ..shift(1, "07:00", "15:00"), first_day: february(2) }))

  // They're entered out of order, so that a list by id would be too.
  _ = (offer(chair, 3, "09:00", "12:00"), offer(chair, 2, "13:00", "14:00"))
  session_id = offer(chair, 2, "09:00", "12:00")
  chair.send(reviewed(chair, session_id, [ann]))
  (chair, session_id)
}

fn february(day: Int) -> Date {
  Date.parse("2027-02-{day.zero_pad(2)}") else panic("no such day")
}

fn offer(chair: TestClient, day: Int, starts: Str, ends: Str) -> Text {
  chair.send(Server.dates.add(february(day), from_to(starts, ends)))
}

fn proposed_days(chair: TestClient) -> List<Int> {
  chair.send(Server.dates.ranking()).ranked.map(it => Int(spans.day_of(it.span.from).day)).sorted()
}

fn saved_terms(chair: TestClient) -> (Text, Int) {
  saved = chair.send(Server.agreement.terms())
  (saved.zone, saved.allowance_hours)
}

fn save_on_screen(tab: BrowserTab, zone: Str) {
  tab.type("Allowance of paid hours", "20")
  tab.type("Workplace time zone", zone)
  tab.click(zone)
  tab.click("Save")
}

// `texts` reads a line break as a space.
fn question(lines: [Str]) -> Text {
  """
    In that zone, these would start at once:
    {lines.join("\n")}
    This can't be undone, even by changing the zone back. A confirmed session stays charged, and a proposed date is no longer listed.
    """.replace("\n", " ")
}

const session_line = "Tue, Feb 2, 9 AM – 12 PM (confirmed)"
const date_line = "Tue, Feb 2, 1 PM – 2 PM (proposed)"

test "a zone that would start a session asks first, and going back saves nothing"
    with scenarios, test_tabs {
  play(() => {
    (chair, session_id) = in_honolulu()
    tab = chair.open_tab("/settings")
    save_on_screen(tab, "Pacific/Guadalcanal")
    expect saved_terms(chair) == ("Pacific/Honolulu", 10)
    expect tab.texts(css("dialog p")) == [question([session_line, date_line])]
    tab.click("Go back")
    expect not tab.is_visible("The settings are saved.")
    expect set_terms(chair, hours: 20, zone: "Pacific/Guadalcanal") fails e
      and e.code == "would_start"

    expect saved_terms(chair) == ("Pacific/Honolulu", 10) and proposed_days(chair) == [2, 3]
    expect minutes_left(chair) == 420
    chair.send(Server.confirming.cancel(session_id))
    expect minutes_left(chair) == 600
  })
}

test "going ahead covers only what was listed" with scenarios, test_tabs {
  play(() => {
    (chair, _) = in_honolulu()
    (co_chair, _) = invited("di", :chair)
    tab = chair.open_tab("/settings")
    save_on_screen(tab, "Pacific/Guadalcanal")
    _ = offer(co_chair, 2, "14:00", "16:00")
    tab.click("Go ahead")
    expect saved_terms(chair) == ("Pacific/Honolulu", 10)
    expect tab.texts(css("dialog p"))
      == [question([session_line, date_line, "Tue, Feb 2, 2 PM – 4 PM (proposed)"])]

    tab.click("Go ahead")
    expect saved_terms(chair) == ("Pacific/Guadalcanal", 20) and proposed_days(chair) == [3]
    expect chair.send(Server.hours.balance()).used == 180

    save_on_screen(tab, "Pacific/Honolulu")
    expect saved_terms(chair) == ("Pacific/Honolulu", 20) and tab.count(css("dialog")) == 0
    expect chair.send(Server.sessions.list()).map(it => it.stage) == [:held]
  })
}

type Meanwhile = time_passes | date_is_confirmed | session_is_canceled | date_is_removed

test "the chair is asked again if what would start isn't what was listed"
    with scenarios, test_tabs {
  set_time_limit(2m)
  play(() => {
    (chair, session_id) = in_honolulu()
    _ = offer(chair, 2, "15:05", "16:00")
    date_id = copy chair.send(Server.agreement.would_start("Pacific/Guadalcanal"))[1].id
    tab = chair.open_tab("/settings")
    save_on_screen(tab, "Pacific/Guadalcanal")
    asked_again: List<Text> = match each(Meanwhile.all) {
      :time_passes => {
        move_clock(5m)
        [question([session_line, date_line, "Tue, Feb 2, 3:05 PM – 4 PM (proposed)"])]
      }
      :date_is_confirmed => {
        chair.send(reviewed(chair, date_id, [signed_in("ann")]))
        [question([session_line, "Tue, Feb 2, 1 PM – 2 PM (confirmed)"])]
      }
      :session_is_canceled => {
        chair.send(Server.confirming.cancel(session_id))
        [question(["Tue, Feb 2, 9 AM – 12 PM (canceled)", date_line])]
      }
      :date_is_removed => {
        chair.send(removal(chair, date_id))
        []
      }
    }

    tab.click("Go ahead")
    expect tab.texts(css("dialog p")) == asked_again
    expect saved_terms(chair).1 == if asked_again.is_empty() { 20 } else { 10 }
  })
}

test "going ahead doesn't undo a co-chair's change to the settings" with scenarios, test_tabs {
  play(() => {
    (chair, _) = in_honolulu()
    tab = chair.open_tab("/settings")
    save_on_screen(tab, "Pacific/Guadalcanal")
    set_terms(invited("di", :chair).0, hours: 15)
    tab.click("Go ahead")
    expect saved_terms(chair) == ("Pacific/Honolulu", 15) and tab.count(css("dialog")) == 0
  })
}

test "a zone that starts nothing is saved at once" with scenarios, test_tabs {
  play(() => {
    (chair, _) = in_honolulu()
    tab = chair.open_tab("/settings")
    save_on_screen(tab, "America/Los_Angeles")
    expect saved_terms(chair) == ("America/Los_Angeles", 20) and tab.count(css("dialog")) == 0
    expect tab.is_visible("The settings are saved.")
  })
}
