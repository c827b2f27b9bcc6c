// What the employer gets. test/request_in_chromium.py checks real PDFs.
import calls { Edit }
import test_tabs { BrowserTab, css }
import server/scenarios { TestClient, wait }
import ../share/schedules { away, shift }
import ./account
import ./confirming
import ./consent
import ./fixtures {
  Committee, add_department, change_of_times, committee_on_8_hour_shifts,
  committee_on_uneven_shifts, edit_department, nine_to_five, propose, reviewed,
}
import ./main { play }
import ./people { id_of, invited }
import ./schedule
import ./sessions

with scenarios, test_tabs

// Every scene's request is for a session on the 9th.
fn request_button(times: Str) -> Text { "Time-off request for Tue, Mar 9, {times}" }

pub fn open_request(chair: TestClient, times: Str = "9 AM – 5 PM") -> BrowserTab {
  tab = chair.open_tab("/sessions")
  tab.click(request_button(times))
  tab
}

// Presses Copy, and returns the lines that it copied, which have to be those on the screen.
pub fn copied_lines(tab: BrowserTab) -> List<Text> {
  tab.click("Copy")
  lines = (tab.copied() else "").split('\n').list().map(line => Text(line))

  // `texts` reads each run of line breaks as a space.
  expect tab.texts(css(".letter")) == [lines.filter(line => not line.is_empty()).join(" ")]
  lines
}

// ## What it says

test "the request to the employer names just those who need time off" {
  play(() => {
    Committee { chair, bo, cy, .. } = committee_on_uneven_shifts()
    chair.send(reviewed(chair, propose(chair, 9), [bo, cy]))
    tab = open_request(chair, "9 AM – 12 PM")
    expect copied_lines(tab).join("\n") == """
      Please release these members from work for the bargaining session on Tuesday, March 9, 2027:

      - cy, Stores: 9 AM – 9:45 AM (45 min)

      That uses 45 min of the committee's paid allowance.

      Chair
      for the bargaining committee
      """
  })
}

test "a request that's signed Chair says where to change that, until it's changed" {
  play(() => {
    Committee { chair, bo, cy, .. } = committee_on_uneven_shifts()
    chair.send(reviewed(chair, propose(chair, 9), [bo, cy]))
    tab = open_request(chair, "9 AM – 12 PM")
    expect tab.texts(css(".signature-note"))
      == ["It's signed “Chair”. To use your own name, rename yourself in the list of people."]
    tab.click("list of people")
    expect tab.address() == "/people"

    _ = chair.send(
      Server.people.rename(chair.send(Server.account.me()).id, Edit.of("Chair", "Pat"))
    )
    tab.visit("/sessions")
    tab.click(request_button("9 AM – 12 PM"))
    expect tab.has_text(css(".letter"), "Pat") and tab.count(css(".signature-note")) == 0
  })
}

test "the request says when time off begins on the day after the session does" {
  play(() => {
    Committee { chair, bo, cy, .. } = committee_on_uneven_shifts()
    bo.send(Server.schedule.add(shift(10, "00:00", "01:00")))
    chair.send(reviewed(chair, propose(chair, 9, "21:00", "02:00"), [bo, cy]))
    tab = open_request(chair, "9 PM – 2 AM")
    expect copied_lines(tab)[2..4] == [
      "- bo, Kitchen: 9 PM – 11 PM and 12 AM – 1 AM the next day (3 h)",
      "- cy, Stores: 10 PM – 2 AM (4 h)",
    ]
  })
}

test "names in Arabic and Hebrew are isolated in the request, and beside a department" {
  play(() => {
    Committee { chair, ann, cy, di, .. } = committee_on_8_hour_shifts()
    for (who, name) in [("ann", "ليلى حسن"), ("di", "דוד כהן")] {
      _ = chair.send(Server.people.rename(id_of(chair, who), Edit.of(who, name)))
    }

    edit_department(chair, "Kitchen", it => { it.name = "3 West" })
    edit_department(chair, "Stores", it => { it.name = "מחסן" })

    chair.send(reviewed(chair, nine_to_five(chair, 9), [ann, di]))
    chair.send(reviewed(chair, propose(chair, 10, "16:00", "17:00"), [ann, cy]))
    tab = chair.open_tab("/sessions")
    expect tab.is_visible(
      "In their own time: \u{2068}ليلى حسن\u{2069} (3 West delegate) and cy (\u{2068}מחסן\u{2069} delegate)"
    )

    tab.click(request_button("9 AM – 5 PM"))
    expect copied_lines(tab)[2..4] == [
      "- \u{2068}ليلى حسن\u{2069}, 3 West: 9 AM – 3 PM (6 h)",
      "- \u{2068}דוד כהן\u{2069}, \u{2068}מחסן\u{2069}: 9 AM – 4 PM (7 h)",
    ]
  })
}

// ## While it's open

test "a request that's open can't be sent once its session is flagged" {
  play(() => {
    Committee { chair, ann, cy, .. } = committee_on_uneven_shifts()
    chair.send(reviewed(chair, propose(chair, 9), [ann, cy]))
    tab = open_request(chair, "9 AM – 12 PM")
    ann.send(Server.schedule.add(away(9)))
    wait(15s)
    expect not tab.is_visible("Copy") and not tab.is_visible("Print")
    expect tab.texts(css("dialog p"))
      == ["ann is now away. Review the seats before you ask for time off."]
  })
}

test "an open request gives every flag but rest, and the card gives them all" {
  play(() => {
    Committee { chair, ann, di, .. } = committee_on_8_hour_shifts(longest_day: 14)
    chair.send(reviewed(chair, nine_to_five(chair, 9), [ann, di]))
    tab = open_request(chair)
    ann.send(Server.schedule.add(shift(9, "21:00", "22:00")))
    di.send(Server.schedule.add(away(9)))
    add_department(chair, "Laundry")
    wait(15s)
    expect tab.texts(css("dialog p")) == [
      "di is now away. Nobody is seated for Laundry. Review the seats before you ask for time off.",
    ]
    expect printed(tab) == ["Time-off request Review the seats before you ask for time off."]

    tab.click("Close")
    expect tab.texts(css(".alert")) == [
      "di is now away. Nobody is seated for Laundry. ann is short of rest, and hasn't consented. The chair needs to review this session.",
    ]
  })
}

test "a request that's open can't be sent once new times need no time off" {
  play(() => {
    Committee { chair, ann, di, .. } = committee_on_8_hour_shifts()
    (id, (co_chair, _)) = (nine_to_five(chair, 9), invited("eve", :chair))
    chair.send(reviewed(chair, id, [ann, di]))
    tab = open_request(chair)
    _ = co_chair.send(change_of_times(co_chair, id, "16:00", "20:00"))
    wait(15s)
    expect tab.texts(css("dialog p, dialog button")) == ["Nobody needs time off.", "Close"]
    expect ann.open_tab("/sessions").texts(css(".own-part"))
      == ["You're attending in your own time."]
    expect ann.open_tab("/hours").is_visible("Nothing has been charged yet.")
  })
}

type Meanwhile =
  | absence
  | extra_shift
  | departure
  | new_department
  | reseating
  | no_time_off
  | cancel

test "whatever changes, an open request reads as one that's opened afterward would" {
  set_time_limit(2m)
  play(() => {
    Committee { chair, ann, bo, cy, di } = committee_on_uneven_shifts()
    id = propose(chair, 9, "10:00", "11:00")
    chair.send(reviewed(chair, id, [ann, cy]))
    (earlier, button) = (open_request(chair, "10 AM – 11 AM"), request_button("10 AM – 11 AM"))
    match each(Meanwhile.all) {
      :absence => cy.send(Server.schedule.add(away(9)))
      :extra_shift => cy.send(Server.schedule.add(shift(9, "10:30", "18:00")))
      :departure => chair.send(Server.people.set_disabled(ann.send(Server.account.me()).id, true))
      :new_department => add_department(chair, "Yard")
      :reseating => chair.send(reviewed(chair, id, [ann, di]))
      :no_time_off => chair.send(reviewed(chair, id, [bo, di]))
      :cancel => chair.send(Server.confirming.cancel(id))
    }

    wait(15s)
    later = chair.open_tab("/sessions")
    if later.is_visible(button) { later.click(button) }
    expect earlier.texts(css(".letter")) == later.texts(css(".letter"))
    expect earlier.is_visible("Copy") == later.is_visible("Copy")
  })
}

// ## What's printed

// Returns all the text that would go to the printer, even if something covers it.
fn printed(tab: BrowserTab) -> List<Text> {
  tab.set_printing(true)
  texts = tab.texts(css("body"))
  tab.set_printing(false)
  texts
}

// Ann and Cy are seated on the 9th and the 11th, and the second is flagged for both of them.
fn committee_with_plans() -> Committee {
  everyone = committee_on_8_hour_shifts(longest_day: 14)
  Committee { chair, ann, cy, .. } = everyone
  ids = [nine_to_five(chair, 9), nine_to_five(chair, 11)]
  for id in ids {
    cy.send(Server.consent.give(id, 32 * 60))
    chair.send(reviewed(chair, id, [ann, cy]))
  }

  cy.send(Server.consent.withdraw(ids[1]))
  ann.send(Server.schedule.add(away(11)))
  everyone
}

fn request_for_ann(signed_by: Str) -> Text {
  "Time-off request Please release these members from work for the bargaining session on Tuesday, March 9, 2027: - ann, Kitchen: 9 AM – 3 PM (6 h) That uses 6 h of the committee's paid allowance. {signed_by} for the bargaining committee"
}

test "a printed request has nothing of the screen behind it" {
  set_time_limit(2m)
  play(() => {
    tab = open_request(committee_with_plans().chair)
    expect printed(tab) == [request_for_ann("Chair")]
  })
}

test "a seated chair's request leaves out their day, which the screen prints once it's closed" {
  set_time_limit(2m)
  play(() => {
    Committee { chair, cy, .. } = committee_with_plans()
    chair.send(Server.people.set_role(id_of(chair, "cy"), :chair))
    tab = cy.open_tab("/sessions")
    before = (tab.title(), tab.screen(), printed(tab))
    expect before.2[0].contains("You've consented to a day of 32 h.")

    tab.click(request_button("9 AM – 5 PM"))
    expect printed(tab) == [request_for_ann("cy")]
    tab.click("Close")
    expect (tab.title(), tab.screen(), printed(tab)) == before
  })
}

type Event = copying | outage | absence | extra_shift | withdrawal | new_department

test "whatever happens while a request is open, only the request is printed" {
  set_time_limit(3m)
  play(() => {
    Committee { chair, ann, cy, .. } = committee_with_plans()
    tab = open_request(chair)
    event = each(Event.all)
    match event {
      :copying => tab.click("Copy")
      :outage => tab.set_network(:offline)
      :absence => ann.send(Server.schedule.add(away(9)))
      :extra_shift => cy.send(Server.schedule.add(shift(9, "10:00", "11:00")))
      :withdrawal => cy.send(Server.consent.withdraw(cy.send(Server.sessions.list())[0].id))
      :new_department => add_department(chair, "Yard")
    }

    if event is not :copying { wait(45s) }
    expect tab.title() == "Time-off request"
    expect printed(tab)
      == if event is :copying | :outage {
        [request_for_ann("Chair")]
      } else {
        ["Time-off request Review the seats before you ask for time off."]
      }
  })
}

test "a chair who is signed out with a request open prints only the sign-in form" {
  set_time_limit(2m)
  play(() => {
    chair = committee_with_plans().chair
    (co_chair, co_chair_id) = invited("eve", :chair)
    tab = open_request(co_chair)
    chair.send(Server.people.set_disabled(co_chair_id, true))
    wait(45s)
    tab.set_printing(true)
    expect tab.is_visible("Your session has ended.")
    expect tab.texts(css("body")) == tab.texts(css(".sign-in-again"))
  })
}

test "any other dialog is printed without the screen behind it" {
  set_time_limit(3m)
  (address, button) = each(
    ("/", "Add dates"),
    ("/schedule", "Add an absence"),
    ("/sessions", "Cancel Tue, Mar 9, 9 AM – 5 PM"),
  )

  play(() => {
    tab = committee_with_plans().chair.open_tab(address)
    tab.click(button)
    tab.set_printing(true)
    expect tab.texts(css("body")) == tab.texts(css("dialog"))
  })
}
