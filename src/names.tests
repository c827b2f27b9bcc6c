import calls { Edit }
import test_tabs { BrowserTab, css }
import server/scenarios { TestClient }
import ./account
import ./confirming
import ./fixtures { Committee, committee, propose, reviewed }
import ./main { play }
import ./people

with scenarios

fn rename_on_screen(tab: BrowserTab, who: Str, name: Str) {
  for target in ["Change {who}@example.com", "Rename"] { tab.click(target) }
  tab.type("Name", name)
  tab.click("Save")
}

// Returns the lines of the request for the session on the 9th.
fn request_lines(chair: TestClient) -> List<Text> {
  tab = chair.open_tab("/sessions")
  tab.click("Time-off request for Tue, Mar 9, 9 AM – 12 PM")
  tab.click("Copy")
  (tab.copied() else "").lines().map(line => Text(line))
}

test "only a chair changes the names on a session and its request" with test_tabs {
  play(() => {
    Committee { chair, ann, cy, .. } = committee()
    chair.send(reviewed(chair, propose(chair, 9), [ann, cy]))
    expect ann.send(Server.account.rename(Edit.of("ann", "bo"))) fails e and e.kind is :forbidden
    anns_tab = ann.open_tab("/account")
    expect anns_tab.texts(css(".own-name p")) == ["ann", "Ask a chair to change it."]
    expect anns_tab.count(css("main input:not([type=password])")) == 0

    tab = chair.open_tab("/people")
    rename_on_screen(tab, "ann", "Ann Okafor")
    rename_on_screen(tab, "chair", "Rosa Diaz")
    expect tab.has_text(css(".me"), "Rosa Diaz")
    expect ann.open_tab("/sessions").texts(css(".released strong")) == ["Ann Okafor", "cy"]
    lines = request_lines(chair)
    expect lines[2] == "- Ann Okafor, Kitchen: 9 AM – 12 PM (3 h)"
    expect lines[7..] == ["Rosa Diaz", "for the bargaining committee"]
  })
}
