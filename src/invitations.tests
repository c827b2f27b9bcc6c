import test_tabs { css }
import server/scenarios { TestClient, anonymous, checkpoint, wait }
import ./account { mailed_code, signed_in }
import ./departments
import ./fixtures { add_department }
import ./main { play, race, restart }
import ./older_rows { play_with_older_rows, restart_on_older_rows }
import ./people { id_of, invited }
import ./reset
import ./roles { Role }

with scenarios

// Returns the code in the invitation's link.
fn invite(sender: TestClient, name: Str, role: Role = :member) -> Text {
  since = checkpoint()
  sender.send(Server.people.invite(name, "{name}@example.com", role))
  mailed_code(name, since)
}

fn is_accepted(code: Str) -> Bool {
  anonymous().send(Server.reset.set_password(code, "a-password")) catch refusal {
    expect refusal.kind is :invalid
    return false
  }

  true
}

fn listed_names(chair: TestClient) -> List<Text> {
  chair.send(Server.people.list()).map(person => copy person.name).sorted()
}

// `texts` reads a line break as a space.
fn warning(names: [Str]) -> Text {
  """
    These invitations that they sent will be withdrawn:
    {names.map(name => "{name} ({name}@example.com)").join("\n")}
    To keep an invitation, invite that person again first.
    """.replace("\n", " ")
}

test "disabling a chair withdraws the invitations that they sent" with test_tabs {
  play(() => {
    (chair, (di, di_id)) = (signed_in("chair"), invited("di", :chair))
    (eds_link, flos_link) = (invite(di, "ed", :chair), invite(di, "flo"))
    add_department(chair, "Kitchen", alternate_id: id_of(chair, "flo"))
    guss_link = invite(chair, "gus")

    tab = chair.open_tab("/people")
    for target in ["Change di@example.com", "Disable the account"] { tab.click(target) }
    question = tab.texts(css("dialog p"))
    tab.click("Disable")
    expect not is_accepted(eds_link) and not is_accepted(flos_link)
    expect question == ["They'll be signed out, and will lose any post. {warning(["ed", "flo"])}"]
    expect listed_names(chair) == ["Chair", "di", "gus"]
    expect chair.send(Server.departments.list())[0].alternate is none
    tab.close()

    wait(11m)  // An address is sent at most one link in ten minutes.
    since = checkpoint()
    for name in ["ed", "flo", "chair"] {
      anonymous().send(Server.reset.send_link("{name}@example.com"))
    }

    _ = mailed_code("chair", since)
    expect since.outgoing_calls("MAIL").size == 1
    expect is_accepted(guss_link)

    chair.send(Server.people.set_disabled(di_id, false))
    expect not is_accepted(eds_link)
  })
}

test "making a chair a member withdraws what they were the last to send" with test_tabs {
  play(() => {
    (chair, (di, _)) = (signed_in("chair"), invited("di", :chair))
    (eds_link, flos_old_link, hals_link) = (invite(di, "ed"), invite(di, "flo"), invite(di, "hal"))
    expect is_accepted(hals_link)
    flos_link = invite(chair, "flo")
    restart()

    tab = chair.open_tab("/people")
    for target in ["Change di@example.com", "Make a member"] { tab.click(target) }
    expect tab.texts(css("dialog p")) == [warning(["ed"])]
    tab.click("Cancel")
    expect listed_names(di) == ["Chair", "di", "ed", "flo", "hal"]

    for target in ["Change di@example.com", "Make a member", "Make them a member"] {
      tab.click(target)
    }

    expect not is_accepted(eds_link) and not is_accepted(flos_old_link) and is_accepted(flos_link)
    expect signed_in("hal").send(Server.account.me()).name == "hal"
  })
}

test "an invitation whose sender isn't known stays, unless it has been sent again" {
  play_with_older_rows(() => {
    (chair, (di, di_id)) = (signed_in("chair"), invited("di", :chair))
    (eds_link, _) = (invite(di, "ed"), invite(di, "flo"))
    restart_on_older_rows(' ')
    flos_link = invite(di, "flo")
    chair.send(Server.people.set_disabled(di_id, true))
    expect is_accepted(eds_link) and not is_accepted(flos_link)
  })
}

type Sender = chair | di | jo
type Guest = ed | flo | gus

// The first chair takes each step that doesn't say who does.
type Step =
  | invite(Sender, Guest, Role)
  | accept(Guest)
  | withdraw(Guest)
  | set_role(Sender, Role)
  | set_disabled(Sender, Bool)
  | restart

type Steps = List<Step> where 6 <= it.size <= 16

// This is written from NOTES.md and README.md, and has to use none of the server's code.
data Model {
  demoted: List<Sender> = [],
  disabled: List<Sender> = [],
  last_senders: Map<Guest, Sender> = Map(),  // of those who can still accept
  joined: List<Guest> = [],
}

fn Model.is_chair(self, sender: Sender) -> Bool {
  not @demoted.has(sender) and not @disabled.has(sender)
}

// Returns false for a step that nobody is in a position to take.
fn Model.follow(edit self, step: Step) -> Bool {
  match step {
    :invite(sender, guest, _) => {
      if not @is_chair(sender) or @joined.has(guest) { return false }
      @last_senders[guest] = sender
    }
    :accept(guest) | :withdraw(guest) => {
      if @last_senders.swap_remove(guest) is none { return false }
      if step is :accept(_) { @joined.push(guest) }
    }
    :set_role(:chair, _) | :set_disabled(:chair, _) => return false
    :set_role(sender, :member) => @demoted.push(sender)
    :set_role(sender, :chair) => @demoted.retain(other => other != sender)
    :set_disabled(sender, true) => @disabled.push(sender)
    :set_disabled(sender, false) => @disabled.retain(other => other != sender)
    :restart => {}
  }

  chairs = Sender.all.filter(sender => @is_chair(sender))
  @last_senders.retain((_, sender) => chairs.has(sender))
  true
}

// `links` has the last that each guest was sent.
fn take_step(chair: TestClient, edit links: Map<Guest, Text>, step: Step) {
  match step {
    :invite(sender, guest, role) => links[guest] = invite(signed_in(sender.name), guest.name, role)
    :accept(guest) => expect is_accepted(links.get(guest) else panic("they were invited"))
    :withdraw(guest) => chair.send(Server.people.withdraw(id_of(chair, guest.name)))
    :set_role(sender, role) => chair.send(Server.people.set_role(id_of(chair, sender.name), role))
    :set_disabled(sender, is_disabled) =>
      chair.send(Server.people.set_disabled(id_of(chair, sender.name), is_disabled))
    :restart => restart()
  }
}

test "a link works just while its last sender has stayed a chair, in any order of changes" (
  steps: Steps,
) {
  set_time_limit(2m)
  play(() => {
    (chair, _, _) = (signed_in("chair"), invited("di", :chair), invited("jo", :chair))
    var model = Model {}, links = Map<Guest, Text>()

    // Beginning with these makes it likelier that a chair who is removed has sent some.
    opening: List<Step> = [:invite(:di, :ed, :chair), :invite(:jo, :flo, :member)]
    for step in opening + steps {
      if not model.follow(step) { continue }
      take_step(chair, edit links, step)
      listed = listed_names(chair)
      for guest in Guest.all {
        expect listed.has(guest.name) == (model.last_senders.has(guest) or model.joined.has(guest))
      }
    }

    for guest, code in links { expect is_accepted(code) == model.last_senders.has(guest) }
  })
}

test "an invitation that races its sender's removal is refused or withdrawn" {
  play(() => {
    (chair, (di, di_id)) = (signed_in("chair"), invited("di", :chair))
    removal = each(Server.people.set_disabled(di_id, true), Server.people.set_role(di_id, :member))
    invitation = Server.people.invite("ed", "ed@example.com", :chair)
    replies = race([chair.new_call(removal), di.new_call(invitation)])
    expect replies[0].status() == 200
    expect listed_names(chair) == ["Chair", "di"]
  })
}

test "someone who accepts as their sender is removed either stays or is refused" {
  play(() => {
    (chair, (di, di_id)) = (signed_in("chair"), invited("di", :chair))
    removal = Server.people.set_disabled(di_id, true)
    accepting = Server.reset.set_password(invite(di, "ed"), "a-password")
    replies = race([chair.new_call(removal), anonymous().new_call(accepting)])
    expect replies[0].status() == 200
    expect listed_names(chair).has("ed") == (replies[1].status() == 200)
  })
}
