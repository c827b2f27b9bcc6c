import calls { Edit, Seen }
import test_tabs { BrowserTab, css }
import server/scenarios { Reply, TestClient }
import ../share/schedules { away }
import ../share/spans { from_to, march }
import ./account { signed_in }
import ./dates
import ./departments
import ./fixtures {
  Committee, add_department, committee_on_uneven_shifts, edit_department, flags_of,
  kitchen_with_only_ann, propose, remove_department, reviewed,
}
import ./main { play }
import ./older_rows { play_with_older_rows, restart_on_older_rows }
import ./people { id_of, invited }
import ./request { copied_lines, open_request }
import ./review
import ./schedule
import ./sessions

with scenarios

fn rename_on_screen(tab: BrowserTab, who: Str, name: Str) {
  for target in ["Change {who}@example.com", "Rename"] { tab.click(target) }
  tab.type("Name", name)
  tab.click("Save")
}

test "only a chair changes the names on a session and its request" with test_tabs {
  play(() => {
    Committee { chair, ann, cy, .. } = committee_on_uneven_shifts()
    chair.send(reviewed(chair, propose(chair, 9), [ann, cy]))
    renaming = Server.people.rename(id_of(chair, "ann"), Edit.of("ann", "bo"))
    expect ann.send(renaming) fails e and e.kind is :forbidden
    anns_tab = ann.open_tab("/account")
    expect anns_tab.texts(css(".own-name p")) == ["ann", "Ask a chair to change it."]
    expect anns_tab.count(css("main input:not([type=password])")) == 0

    tab = chair.open_tab("/people")
    rename_on_screen(tab, "ann", "Ann Okafor")
    rename_on_screen(tab, "chair", "Rosa Diaz")
    expect tab.has_text(css(".me"), "Rosa Diaz")
    expect ann.open_tab("/sessions").texts(css(".released strong")) == ["Ann Okafor", "cy"]
    lines = copied_lines(open_request(chair, "9 AM – 12 PM"))
    expect lines[2] == "- Ann Okafor, Kitchen: 9 AM – 12 PM (3 h)"
    expect lines[7..] == ["Rosa Diaz", "for the bargaining committee"]
  })
}

test "a chair can rename someone who's only invited, even to a colleague's name" with test_tabs {
  play(() => {
    (chair, _) = (signed_in("chair"), invited("ann"))
    chair.send(Server.people.invite("bo", "bo@example.com", :member))
    rename_on_screen(chair.open_tab("/people"), "bo", "ann")
    expect chair.send(Server.people.list()).map(it => it.name) == ["Chair", "ann", "ann"]
  })
}

test "a blank name, or one that's too long, is refused" with test_tabs {
  play(() => {
    chair = committee_on_uneven_shifts().chair
    tab = chair.open_tab("/people")
    rename_on_screen(tab, "ann", each(" ", "n".repeat(101)))
    expect tab.is_visible("Enter a name of up to 100 characters.")
    for name in [" ", "n".repeat(61)] {
      expect add_department(chair, name) fails e
        and e.message == "Enter a name of up to 60 characters."
        and e.field == "name"
    }
  })
}

test "a renaming doesn't undo a co-chair's, or name a stranger" {
  play(() => {
    (chair, (di, di_id)) = (signed_in("chair"), invited("di", :chair))
    _ = di.send(Server.people.rename(di_id, Edit.of("di", "Diane")))
    expect chair.send(Server.people.rename(di_id, Edit.of("di", "Dee"))) fails e
      and e.code == "changed_elsewhere"
    expect chair.send(Server.people.rename("a-stranger", Edit.of("di", "Dee"))) fails e
      and e.kind is :not_found
  })
}

// Sends `text` to each call that saves a name or a place, and returns their statuses. It goes into
// the JSON as it is, since a page wouldn't send what its types refuse.
fn statuses_for(text: Str) -> List<Int> {
  (chair, (_, ann_id)) = (signed_in("chair"), invited("ann"))
  kitchen = departments.Details { name: "Kitchen" }
  (kitchen_id, date_id) = (chair.send(Server.departments.add(kitchen)), propose(chair, 9))
  named = departments.Details { name: "TEXT" }
  requests = [
    chair.new_call(Server.people.invite("TEXT", "bo@example.com", :member)),
    chair.new_call(Server.people.rename(ann_id, Edit.of("ann", "TEXT"))),
    chair.new_call(Server.departments.add(departments.Details { name: "TEXT 2" })),
    chair.new_call(Server.departments.update(kitchen_id, Edit.of(kitchen, named))),
    chair.new_call(Server.dates.add(march(10), from_to("09:00", "12:00"), "TEXT")),
    chair.new_call(Server.dates.set_place(date_id, Edit.of("", "TEXT"))),
  ]

  requests.map(it => chair.post(it.path, it.body.replace("TEXT", text)).status())
}

test "a name or a place can't have a line break" {
  play(() => { expect statuses_for(`Ann\n- Zed`) == List.filled(6, 400) })
  play(() => {
    expect statuses_for("Zoë O'Neil-Nguyễn") == List.filled(6, 200)
  })
}

test "a name that was saved with a line break takes one line of the request" with test_tabs {
  play_with_older_rows(() => {
    Committee { chair, ann, di, .. } = committee_on_uneven_shifts()
    _ = chair.send(Server.people.rename(id_of(chair, "ann"), Edit.of("ann", "Ann~- Zed")))
    chair.send(reviewed(chair, propose(chair, 9, "09:00", "11:00"), [ann, di]))
    restart_on_older_rows('\n')
    expect copied_lines(open_request(chair, "9 AM – 11 AM"))[1..4]
      == ["", "- Ann - Zed, Kitchen: 9 AM – 11 AM (2 h)", ""]

    rename_on_screen(chair.open_tab("/people"), "ann", "Ann Okafor")
    expect ann.send(Server.account.me()).name == "Ann Okafor"
  })
}

// These are the ends of each range, and everything that some program takes for a line break.
const controls: List<Char> = [
  '\u{0}', '\t', '\n', '\u{b}', '\u{c}', '\r', '\u{1f}', '\u{7f}', '\u{85}', '\u{9f}', '\u{2028}',
  '\u{2029}',
]

test "no call saves a control character" {
  set_time_limit(2m)
  escaped: Text = "\\u{Int(u32(each(controls))).hex(4)}"
  play(() => { expect statuses_for("Ann{escaped}") == List.filled(6, 400) })
}

// JSON writes some control characters after a backslash, and others as they are.
fn check_shows(reply: Reply, texts: [Str]) {
  for text in texts { expect reply.contains(text) }
  expect not reply.contains(`\`) and not controls.any(it => reply.body.trim().contains("{it}"))
}

test "every reply shows a control character that was saved earlier as a space" {
  set_time_limit(2m)
  character = each(controls)
  play_with_older_rows(() => {
    Committee { chair, ann, bo, cy, .. } = committee_on_uneven_shifts()
    for who in ["chair", "ann"] {
      saved = signed_in(who).send(Server.account.me())
      _ = chair.send(Server.people.rename(saved.id, Edit.of(saved.name, "{who}~~name")))
    }

    edit_department(chair, "Kitchen", it => { it.name = "Main~kitchen" })
    ids = [propose(chair, 9), propose(chair, 10)]
    for id in ids {
      _ = chair.send(Server.dates.set_place(id, Edit.of("", "Room~4")))
    }

    restart_on_older_rows(character)
    chair.send(reviewed(chair, ids[0], [ann, cy]))
    ann.send(Server.schedule.add(away(9)))

    laundry = departments.Details { name: "Laundry", delegate_id: id_of(chair, "ann") }
    check_shows(chair.post_call(Server.account.me()), ["chair  name"])
    check_shows(chair.post_call(Server.people.list()), ["ann  name"])
    check_shows(chair.post_call(Server.departments.list()), ["ann  name", "Main kitchen"])
    check_shows(chair.post_call(Server.departments.add(laundry)), ["ann  name", "Main kitchen"])
    check_shows(chair.post_call(reviewed(chair, ids[1], [ann, bo])), ["Main kitchen"])
    for reply in [
      chair.post_call(Server.dates.ranking()),
      chair.post_call(Server.review.of(ids[1])),
      chair.post_call(Server.sessions.list()),
    ] {
      check_shows(reply, ["ann  name", "Main kitchen", "Room 4"])
    }

    remove_department(chair, "Main kitchen")
    check_shows(chair.post_call(Server.sessions.list()), ["Main kitchen"])
    expect flags_of(chair.send(Server.sessions.list())[0])
      == ["Main kitchen is no longer a department."]
  })
}

test "an older place of the greatest length can still be shown and edited" {
  play_with_older_rows(() => {
    chair = signed_in("chair")
    id = chair.send(Server.dates.add(march(9), from_to("09:00", "12:00"), "é~".repeat(50)))
    restart_on_older_rows('\u{2028}')
    shown = copy chair.send(Server.review.of(id)).place
    expect shown == "é ".repeat(50)
    expect chair.send(Server.dates.set_place(id, Edit.of(shown, "Room 4"))) == "Room 4"
  })
}

test "older names and places can be edited, even if they show as nothing but spaces"
    with test_tabs {
  play_with_older_rows(() => {
    (chair, ann) = kitchen_with_only_ann()
    _ = chair.send(Server.people.rename(id_of(chair, "ann"), Edit.of("ann", "~")))
    edit_department(chair, "Kitchen", it => { it.name = "~" })
    id = propose(chair, 9)
    _ = chair.send(Server.dates.set_place(id, Edit.of("", "~")))
    restart_on_older_rows('\u{1}')
    expect ann.open_tab("/account").is_visible("Ask a chair to change it.")

    tab = chair.open_tab("/people")
    rename_on_screen(tab, "ann", "Ann")
    tab.visit("/committee")
    tab.click("Edit")
    tab.type("Name", "Kitchen")
    tab.click("Save")
    expect tab.texts(css(".departments :is(h2, strong)")) == ["Kitchen", "Ann", "Vacant"]

    tab.visit("/dates/{id}")
    tab.click("Change the place")
    tab.type("Place", "Room 4")
    tab.click("Save")
    expect tab.is_visible("9 AM – 12 PM · Room 4")
  })
}
