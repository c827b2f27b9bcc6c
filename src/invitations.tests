import test_tabs { css }
import server/scenarios { TestClient, anonymous, checkpoint, kill, start, wait }
import ./account { mailed_code, signed_in }
import ./departments
import ./main { play }
import ./people { id_of, invited }
import ./reset
import ./roles { Role }

with scenarios

// Returns the code in the invitation's link.
fn invite(sender: TestClient, name: Str, role: Role = :member) -> Text {
  since = checkpoint()
  sender.send(Server.people.invite(name, "{name}@example.com", role))
  mailed_code(name, since)
}

fn is_accepted(code: Str) -> Bool {
  anonymous().send(Server.reset.set_password(code, "a-password")) catch refusal {
    expect refusal.kind is :invalid
    return false
  }

  true
}

fn listed_names(chair: TestClient) -> List<Text> {
  chair.send(Server.people.list()).map(person => copy person.name).sorted()
}

fn warning(names: [Str]) -> Text {
  """
    These invitations that they sent will be withdrawn:
    {names.map(name => "{name} ({name}@example.com)").join("\n")}

    To keep an invitation, invite that person again first.
    """
}

test "disabling a chair withdraws the invitations that they sent" with test_tabs {
  play(() => {
    (chair, (di, di_id)) = (signed_in("chair"), invited("di", :chair))
    (eds_link, flos_link) = (invite(di, "ed", :chair), invite(di, "flo"))
    kitchen = departments.Details { name: "Kitchen", alternate_id: id_of(chair, "flo") }
    _ = chair.send(Server.departments.add(kitchen))
    guss_link = invite(chair, "gus")

    tab = chair.open_tab("/people")
    for target in ["Change di@example.com", "Disable the account"] { tab.click(target) }
    question = tab.texts(css("dialog p"))
    tab.click("Disable")
    expect not is_accepted(eds_link) and not is_accepted(flos_link)
    expect question
      == ["They'll be signed out, and will lose any post.\n\n{warning(["ed", "flo"])}"]
    expect listed_names(chair) == ["Chair", "di", "gus"]
    expect chair.send(Server.departments.list())[0].alternate is none
    tab.close()

    wait(11m)  // An address is sent at most one link in ten minutes.
    since = checkpoint()
    for name in ["ed", "flo", "chair"] {
      anonymous().send(Server.reset.send_link("{name}@example.com"))
    }

    _ = mailed_code("chair", since)
    expect since.outgoing_calls("MAIL").size == 1
    expect is_accepted(guss_link)

    chair.send(Server.people.set_disabled(di_id, false))
    expect not is_accepted(eds_link)
  })
}

test "making a chair a member withdraws what they were the last to send" with test_tabs {
  play(() => {
    (chair, (di, _)) = (signed_in("chair"), invited("di", :chair))
    (eds_link, _, hals_link) = (invite(di, "ed"), invite(di, "flo"), invite(di, "hal"))
    expect is_accepted(hals_link)
    flos_link = invite(chair, "flo")
    kill()
    start([])

    tab = chair.open_tab("/people")
    for target in ["Change di@example.com", "Make a member"] { tab.click(target) }
    expect tab.texts(css("dialog p")) == [warning(["ed"])]
    tab.click("Cancel")
    expect listed_names(di) == ["Chair", "di", "ed", "flo", "hal"]

    for target in ["Change di@example.com", "Make a member", "Make them a member"] {
      tab.click(target)
    }

    expect not is_accepted(eds_link) and is_accepted(flos_link)
    expect signed_in("hal").send(Server.account.me()).name == "hal"
  })
}
