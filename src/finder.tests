import test_tabs { css }
import server/scenarios
import ../share/schedules { away }
import ../share/spans { in_march }
import ./dates
import ./fixtures {
  Committee, committee_on_8_hour_shifts, committee_on_uneven_shifts, propose, reviewed, set_terms,
}
import ./main { play }
import ./schedule

test "the chair sees what each hour would cost, and adds one to the dates"
    with scenarios, test_tabs {
  play(() => {
    Committee { chair, ann, bo, cy, .. } = committee_on_uneven_shifts()
    for person in [ann, bo] { person.send(Server.schedule.add(away(3))) }
    chair.send(reviewed(chair, propose(chair, 2, "19:00", "21:00"), [ann, cy]))
    expect ann.send(Server.finder.search(none, 3)) fails e and e.kind is :forbidden

    tab = chair.open_tab("/")
    tab.click("Find a better time")
    expect tab.texts(css(`[aria-label="Tue, Mar 2"] .slot`))
      == ["5h45", "4h45", "3h45", "3h", "3h", "3h", "2h", "1h", "0h", "0h", "–", "–"]
    expect tab.texts(css(`[aria-label="Tue, Mar 2"] .best`)) == ["0h", "0h"]
    expect tab.texts(css(`[aria-label="Mon, Mar 1"] .slot`))[..4] == ["–", "–", "–", "3h"]
    expect tab.texts(css(`[aria-label="Wed, Mar 3"] .slot`)) == List.filled(12, "No quorum")

    tab.type("From", "2027-03-20")
    tab.type("Length", "8")
    tab.click("Sat, Mar 20, 3 PM – 11 PM, uses 1 h")
    tab.click("Add this date")
    expect chair.send(Server.dates.ranking()).ranked.map(it => it.span)
      == [in_march(20, "15:00", "23:00")]
  })
}

test "the map closes each time in which the clocks change" with scenarios, test_tabs {
  play(() => {
    chair = committee_on_8_hour_shifts().chair
    set_terms(chair, zone: "America/New_York")
    tab = chair.open_tab("/find?from=2027-03-13&hours=12")
    expect tab.texts(css(`[aria-label="Sat, Mar 13"] .slot`))
      == ["8h", "7h", "6h", "5h", "4h", "4h", "4h", "4h", "–", "–", "–", "–"]
  })
}
