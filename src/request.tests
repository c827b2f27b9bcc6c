// What the employer gets. test/request_in_chromium.py checks real PDFs.
import calls { Edit }
import test_tabs { BrowserTab, css }
import server/scenarios { wait }
import ../share/schedules { away, shift }
import ./consent
import ./fixtures {
  Committee, add_department, committee_on_8_hour_shifts, edit_department, nine_to_five, propose,
  reviewed,
}
import ./main { play }
import ./people { id_of, invited }
import ./schedule
import ./sessions

with scenarios, test_tabs

const request_button = "Time-off request for Tue, Mar 9, 9 AM – 5 PM"

// Returns all the text that would go to the printer, even if something covers it.
fn printed(tab: BrowserTab) -> List<Text> {
  tab.set_printing(true)
  texts = tab.texts(css("body"))
  tab.set_printing(false)
  texts
}

// Ann and Cy are seated on the 9th and the 11th, and the second is flagged for both of them.
fn committee_with_plans() -> Committee {
  everyone = committee_on_8_hour_shifts(longest_day: 14)
  Committee { chair, ann, cy, .. } = everyone
  ids = [nine_to_five(chair, 9), nine_to_five(chair, 11)]
  for id in ids {
    cy.send(Server.consent.give(id, 32 * 60))
    chair.send(reviewed(chair, id, [ann, cy]))
  }

  cy.send(Server.consent.withdraw(ids[1]))
  ann.send(Server.schedule.add(away(11)))
  everyone
}

fn request_for_ann(signed_by: Str) -> Text {
  "Time-off request Please release these members from work for the bargaining session on Tuesday, March 9, 2027: - ann, Kitchen: 9 AM – 3 PM (6 h) That uses 6 h of the committee's paid allowance. {signed_by} for the bargaining committee"
}

test "a printed request has nothing of the screen behind it" {
  set_time_limit(2m)
  play(() => {
    tab = committee_with_plans().chair.open_tab("/sessions")
    tab.click(request_button)
    expect printed(tab) == [request_for_ann("Chair")]
  })
}

test "a seated chair's request leaves out their day, which the screen prints once it's closed" {
  set_time_limit(2m)
  play(() => {
    Committee { chair, cy, .. } = committee_with_plans()
    chair.send(Server.people.set_role(id_of(chair, "cy"), :chair))
    tab = cy.open_tab("/sessions")
    before = (tab.title(), tab.screen(), printed(tab))
    expect before.2[0].contains("You've consented to a day of 32 h.")

    tab.click(request_button)
    expect printed(tab) == [request_for_ann("cy")]
    tab.click("Close")
    expect (tab.title(), tab.screen(), printed(tab)) == before
  })
}

type Event = copying | outage | absence | extra_shift | withdrawal | new_department

test "whatever happens while a request is open, only the request is printed" {
  set_time_limit(3m)
  play(() => {
    Committee { chair, ann, cy, .. } = committee_with_plans()
    tab = chair.open_tab("/sessions")
    tab.click(request_button)
    event = each(Event.all)
    match event {
      :copying => tab.click("Copy")
      :outage => tab.set_network(:offline)
      :absence => ann.send(Server.schedule.add(away(9)))
      :extra_shift => cy.send(Server.schedule.add(shift(9, "10:00", "11:00")))
      :withdrawal => cy.send(Server.consent.withdraw(cy.send(Server.sessions.list())[0].id))
      :new_department => add_department(chair, "Yard")
    }

    if event is not :copying { wait(45s) }
    expect tab.title() == "Time-off request"
    expect printed(tab)
      == if event is :copying | :outage {
        [request_for_ann("Chair")]
      } else {
        ["Time-off request Review the seats before you ask for time off."]
      }
  })
}

test "a chair who is signed out with a request open prints only the sign-in form" {
  set_time_limit(2m)
  play(() => {
    chair = committee_with_plans().chair
    (co_chair, co_chair_id) = invited("eve", :chair)
    tab = co_chair.open_tab("/sessions")
    tab.click(request_button)
    chair.send(Server.people.set_disabled(co_chair_id, true))
    wait(45s)
    tab.set_printing(true)
    expect tab.is_visible("Your session has ended.")
    expect tab.texts(css("body")) == tab.texts(css(".sign-in-again"))
  })
}

test "any other dialog is printed without the screen behind it" {
  set_time_limit(3m)
  (address, button) = each(
    ("/", "Add dates"),
    ("/schedule", "Add an absence"),
    ("/sessions", "Cancel Tue, Mar 9, 9 AM – 5 PM"),
  )

  play(() => {
    tab = committee_with_plans().chair.open_tab(address)
    tab.click(button)
    tab.set_printing(true)
    expect tab.texts(css("body")) == tab.texts(css("dialog"))
  })
}

test "names in Arabic and Hebrew are isolated in the request, and beside a department" {
  play(() => {
    Committee { chair, ann, cy, di, .. } = committee_on_8_hour_shifts()
    for (who, name) in [("ann", "ليلى حسن"), ("di", "דוד כהן")] {
      _ = chair.send(Server.people.rename(id_of(chair, who), Edit.of(who, name)))
    }

    edit_department(chair, "Kitchen", it => { it.name = "3 West" })
    edit_department(chair, "Stores", it => { it.name = "מחסן" })

    chair.send(reviewed(chair, nine_to_five(chair, 9), [ann, di]))
    chair.send(reviewed(chair, propose(chair, 10, "16:00", "17:00"), [ann, cy]))
    tab = chair.open_tab("/sessions")
    expect tab.is_visible(
      "In their own time: \u{2068}ليلى حسن\u{2069} (3 West delegate) and cy (\u{2068}מחסן\u{2069} delegate)"
    )

    tab.click(request_button)
    tab.click("Copy")
    expect (tab.copied() else "").lines()[2..4] == [
      "- \u{2068}ليلى حسن\u{2069}, 3 West: 9 AM – 3 PM (6 h)",
      "- \u{2068}דוד כהן\u{2069}, \u{2068}מחסן\u{2069}: 9 AM – 4 PM (7 h)",
    ]
  })
}
