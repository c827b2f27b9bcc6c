import test_tabs { css }
import server/scenarios { wait }
import ./confirming
import ./fixtures { Committee, committee, propose, reviewed }
import ./main { play }

test "the ledger lists each charge, adds up those shown, and leaves out what's canceled"
    with scenarios, test_tabs {
  play(() => {
    Committee { chair, ann, cy, .. } = committee()
    expect ann.open_tab("/hours").is_visible("Nothing has been charged yet.")
    ids = [propose(chair, 1, "09:30", "10:30"), propose(chair, 9), propose(chair, 10)]
    for id in ids { chair.send(reviewed(chair, id, [ann, cy])) }
    chair.send(Server.confirming.cancel(ids[2]))
    wait(31m)

    tab = ann.open_tab("/hours")
    expect tab.is_visible("5 h 15 min left of 10 h")
    expect tab.texts(css(".legend span")) == ["1 h used", "3 h 45 min booked"]
    expect tab.attribute(css(".bar .used"), "style") == "width: 10%;"
    expect tab.attribute(css(".bar .paid"), "style") == "width: 37.5%;"
    expect tab.texts(css("tbody td:last-child")) == ["1 h", "3 h", "45 min"]
    expect tab.texts(css("tbody .badge")) == ["Used", "Booked", "Booked"]
    expect tab.is_visible("Total: 4 h 45 min")

    tab.type(css("input[type=search]"), "stores")
    wait(1s)
    expect tab.is_visible("Total: 45 min")
    tab.click("Download")
    expect tab.downloads()[0].text().lines()[1..]
      == ["2027-03-09,cy,Stores,9 AM – 9:45 AM,Booked,45"]
  })
}
