import test_tabs
import server/scenarios
import ../share/spans { march }
import ./account { signed_in }
import ./main { play }

test "the chair sets the terms, and today is then the workplace's" with scenarios, test_tabs {
  play(() => {
    chair = signed_in("chair")
    expect chair.send(Server.account.me()).today == march(1)
    tab = chair.open_tab("/settings")
    tab.type("Allowance of paid hours", "120")
    tab.click("Also when that saves paid hours")
    tab.type("Workplace time zone", "Atlantis")
    tab.click("Save")
    expect tab.is_visible("Choose a time zone from the list.")

    tab.type("Workplace time zone", "honol")
    tab.click("Pacific/Honolulu")
    tab.click("Save")
    expect chair.send(Server.agreement.terms())
      == Terms { allowance_hours: 120, zone: "Pacific/Honolulu", preference: :fewest_hours }
    expect "{chair.send(Server.account.me()).today}" == "2027-02-28"
  })
}
