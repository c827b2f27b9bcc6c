import test_tabs { css }
import server/scenarios { TestClient, wait }
import ../share/durations
import ./confirming
import ./fixtures {
  Committee, change_of_times, committee_on_8_hour_shifts, committee_on_uneven_shifts, propose,
  reviewed, set_terms,
}
import ./main { play }

test "the ledger lists each charge, adds up those shown, and leaves out what's canceled"
    with scenarios, test_tabs {
  play(() => {
    Committee { chair, ann, cy, .. } = committee_on_uneven_shifts()
    expect ann.open_tab("/hours").is_visible("Nothing has been charged yet.")
    ids = [propose(chair, 1, "09:30", "10:30"), propose(chair, 9), propose(chair, 10)]
    for id in ids { chair.send(reviewed(chair, id, [ann, cy])) }
    chair.send(Server.confirming.cancel(ids[2]))
    wait(31m)

    tab = ann.open_tab("/hours")
    expect tab.is_visible("5 h 15 min left of 10 h")
    expect tab.texts(css(".legend span")) == ["1 h used", "3 h 45 min booked"]
    expect tab.attribute(css(".bar .used"), "style") == "width: 10%;"
    expect tab.attribute(css(".bar .paid"), "style") == "width: 37.5%;"
    expect tab.texts(css("tbody td:last-child")) == ["1 h", "3 h", "45 min"]
    expect tab.texts(css("tbody .badge")) == ["Used", "Booked", "Booked"]
    expect tab.is_visible("Total: 4 h 45 min")

    tab.type(css("input[type=search]"), "stores")
    wait(1s)
    expect tab.is_visible("Total: 45 min")
    tab.click("Download")
    expect tab.downloads()[0].text().lines()[1..]
      == ["2027-03-09,cy,Stores,9 AM – 9:45 AM,Booked,45"]
  })
}

type Spending = confirming | reseating | changing_times
type EndMinute = Int where 10 * 60 < it <= 17 * 60
type FewHours = Int where 4 <= it <= 12

test "a refusal gives just what the Hours screen would be overdrawn by" (
  spending: Spending,
  end: EndMinute,
  hours: FewHours,
) with scenarios {
  set_time_limit(2m)
  play(() => {
    Committee { chair, ann, bo, cy, di } = committee_on_8_hour_shifts()
    chair.send(reviewed(chair, propose(chair, 8, "12:45", "15:00"), [ann, cy]))
    ends: Text = "{(end / 60).zero_pad(2)}:{(end % 60).zero_pad(2)}"
    id = propose(chair, 9, "09:00", if spending is :changing_times { "09:30" } else { ends[..] })
    if spending is :reseating { chair.send(reviewed(chair, id, [bo, di])) }
    if spending is :changing_times { chair.send(reviewed(chair, id, [ann, di])) }
    allowance = max(hours, chair.send(Server.hours.balance()).booked.ceil_div(60))
    set_terms(chair, hours: allowance)
    refusal = try_spending(chair, spending, id, ends, [ann, di])

    set_terms(chair, hours: 40)
    expect try_spending(chair, spending, id, ends, [ann, di]) is none
    overdrawn = chair.send(Server.hours.balance()).booked - allowance * 60
    if overdrawn > 0 {
      expect refusal == "The allowance is short by {durations.text(overdrawn)}."
    } else {
      expect refusal is none
    }
  })
}

// Returns why it's refused, if it is.
fn try_spending(
  chair: TestClient,
  spending: Spending,
  id: Str,
  ends: Str,
  attendees: [TestClient],
) -> Text? {
  reply = if spending is :changing_times {
    chair.post_call(change_of_times(chair, id, "09:00", ends))
  } else {
    chair.post_call(reviewed(chair, id, attendees))
  }

  if reply.status() == 200 { none } else { reply.text_at("message") }
}
