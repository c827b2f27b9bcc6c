// Plays the example in README.md, step by step, so change the two together.
import test_tabs { BrowserTab, css, open_tab }
import server/scenarios { checkpoint, move_clock }
import ./account { mailed_code, sign_in_by_form, signed_in }
import ./main { play }
import ./people { id_of }
import ./request { copied_lines }

with scenarios, test_tabs

fn click_each(tab: BrowserTab, targets: [Str]) {
  for target in targets { tab.click(target) }
}

fn add_daily_shift(tab: BrowserTab, starts: Str, ends: Str) {
  click_each(tab, ["Schedule", "Add a shift"])
  tab.type("When", "daily")
  tab.type("Starts", starts)
  tab.type("Ends", ends)
  tab.click("Save")
}

test "the README's example gives the hours that it says, in any year" {
  set_time_limit(2m)
  (days_later, day) = each((0, "Monday, March 8, 2027"), (1_763, "Sunday, January 4, 2032"))
  play(() => {
    move_clock(24h * days_later)
    tab = open_tab("/")
    sign_in_by_form(tab, "chair", "a-password")
    tab.click("Open the settings")
    tab.type("Allowance of paid hours", "40")
    click_each(tab, ["Save", "Committee", "People"])

    since = checkpoint()
    for name in ["Ann", "Bo"] {
      tab.type("Their name", name)
      tab.type("Their email", "{name.lower_ascii()}@example.com")
      tab.click("Invite")
    }

    chair = signed_in("chair")
    click_each(tab, ["Committee", "Add a department"])
    tab.type("Name", "Kitchen")
    tab.type("Delegate", id_of(chair, "ann"))
    tab.type("Alternate", id_of(chair, "bo"))
    click_each(tab, ["Save", "Add a department"])
    tab.type("Name", "Stores")
    tab.type("Delegate", id_of(chair, "chair"))
    tab.click("Save")

    add_daily_shift(tab, "08:00", "16:00")
    for (name, starts, ends) in [("ann", "07:00", "15:00"), ("bo", "15:00", "23:00")] {
      private = open_tab("/reset#{mailed_code(name, since)}", browser: "private")
      private.type("Password", "another-password")
      click_each(private, ["Set password", "Sign in with it"])
      sign_in_by_form(private, name, "another-password")
      add_daily_shift(private, starts, ends)
      private.close()
    }

    click_each(tab, ["Dates", "Add dates", "Add this date"])
    tab.type("Starts", "14:00")
    tab.type("Ends", "17:00")
    click_each(tab, ["Add this date", "Close"])
    expect tab.texts(css(".session-heading p, .verdict .badge, .cost > *, .seats span")) == [
      "2 PM – 5 PM", "Fewest hours", "3 h", "Ann", "Chair",
      "9 AM – 12 PM", "6 h", "3 h with more alternates", "Ann", "Chair",
    ]

    tab.click(css(".cheapest a", text: "Review"))
    tab.click("Confirm this session")
    expect tab.texts(css(".cost strong")) == ["3 h"]
    tab.click("Hours")
    expect tab.is_visible("37 h left of 40 h")

    tab.click("Sessions")
    tab.click(css("button", text: "Time-off request"))
    expect copied_lines(tab).join("\n") == """
      Please release these members from work for the bargaining session on {day}:

      - Ann, Kitchen: 2 PM – 3 PM (1 h)
      - Chair, Stores: 2 PM – 4 PM (2 h)

      That uses 3 h of the committee's paid allowance.

      Chair
      for the bargaining committee
      """
  })
}
