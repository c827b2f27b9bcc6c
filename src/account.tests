// Scenes get their users from `signed_in`, and from `invited` in people.tests.
import test_tabs { BrowserTab, css, open_tab }
import server/scenarios {
  Checkpoint, TestClient, anonymous, as_user, becomes_true, checkpoint, last_as_reply, wait,
}
import ./main { play }
import ./people { invited }

// Returns the code in the newest mail to them, which starts with a link that ends in it.
pub fn mailed_code(name: Str, since: Checkpoint) -> Text {
  to_them: Text = "MAIL {name.lower_ascii()}@example.com"
  expect becomes_true(20s, () => not since.outgoing_calls(to_them).is_empty())
  line = copy last_as_reply(since.outgoing_calls(to_them)).body.lines()[0]
  Text(line.cut('#').1 else panic("the mail has no link"))
}

// The settings in `play` add a chair, who is `signed_in("chair")`.
pub fn signed_in(name: Str) -> TestClient {
  signing_in = Server.account.sign_in("{name}@example.com", "a-password")
  as_user(name).with_login(anonymous().post_call(signing_in))
}

pub fn sign_in_by_form(tab: BrowserTab, name: Str, password: Str) {
  tab.type("Email", "{name}@example.com")
  tab.type("Password", password)
  tab.click("Sign in")
}

test "signing in takes the right password, which its owner can change" with scenarios, test_tabs {
  play(() => {
    (_, tab) = (invited("ann"), open_tab("/"))
    sign_in_by_form(tab, "ann", "a-wrong-one")
    expect tab.is_visible("Those details don't match an account.")
    sign_in_by_form(tab, "ann", "a-password")
    tab.visit("/account")
    tab.type("Current password", "a-password")
    tab.type("New password", "another-password")
    tab.click("Change password")
    expect tab.is_visible("Your password has been changed.")
  })
}

test "a visitor can only sign in, and a request to join makes no account and sends no mail"
    with scenarios, test_tabs {
  play(() => {
    tab = open_tab("/")
    expect tab.is_visible("New to the committee? Ask your chair for an invitation.")
    expect tab.texts(css("button")) == ["Sign in"]

    since = checkpoint()
    for code in ["null", `"k7qm-2x9d-ht4b"`] {
      body = `{"name":"Bo","email":"bo@example.com","password":"a-password","code":CODE}`
      reply = anonymous().post("/_calls/account/join", body.replace("CODE", code))

      // There's no such call.
      expect reply.status() == 400 and reply.text_at("kind") == "out_of_date"
    }

    wait(1m)
    expect since.outgoing_calls("MAIL").is_empty()
    expect signed_in("chair").send(Server.people.list()).map(it => it.name) == ["Chair"]
    expect anonymous().send(Server.account.sign_in("bo@example.com", "a-password")) fails _
  })
}

test "the first chair puts their own name on their account" with scenarios, test_tabs {
  play(() => {
    tab = signed_in("chair").open_tab("/account")
    for target in ["list of people", "Change chair@example.com"] { tab.click(target) }
    expect tab.texts(css("[role=menuitem]")) == ["Rename"]
    tab.click("Rename")
    tab.type("Name", "Dolores")
    tab.click("Save")
    expect tab.has_text(css(".me"), "Dolores")
  })
}
