import test_tabs { css }
import server/scenarios
import ./account { joined, signed_in }
import ./main { play }

test "the chair adds a department, and a member sees it" with scenarios, test_tabs {
  play(() => {
    tab = signed_in("chair").open_tab("/")
    tab.type("Name", "Kitchen")
    tab.click("Add department")
    expect joined("ann").open_tab("/").texts(css("main li")) == ["Kitchen"]
  })
}
