// Scenes run the real main on a simulated network, disk and clock.
import server/members
import server/scenarios
import ./account { signed_in }  // so that stet eval has it
import ./roles { Role }

// Starts the server and runs a scene.
pub fn play(scene: fn()) { scenarios.run(main, settings: scene_settings(), scene) }

fn scene_settings() -> List<Text> {
  [
    "ADMIN_EMAIL=chair@example.com",
    "ADMIN_PASSWORD=a-password",
    "SMTP={scenarios.mail_relay_address("smtp")}",
    "MAIL_FROM=app@example.com",
    "SITE_URL=https://app.example",
  ]
}

// The same, for a scene that calls `restart_on_older_rows`.
pub fn play_with_older_rows(scene: fn()) {
  scenarios.run(main_on_older_rows, settings: scene_settings(), scene)
}

// Makes the rows like those of an earlier release, which no call can save today. Each "~" in a name
// or a place becomes `character`, and no invitation has a sender.
pub fn restart_on_older_rows(character: Char) {
  scenarios.start(["OLDER_EMAIL=older@example.com", "CHARACTER={u32(character)}"])
}

fn main_on_older_rows() -> u8 {
  code = Env.get("CHARACTER")?.to_int() else return main()
  character: Text = "{Char.of(u32(code)) else panic("that was a Char")}"
  age_rows(character) catch e { panic("the rows weren't changed: {e}") }
  main()
}

// The rules only let a chair do this, so it adds one.
fn age_rows(character: Str) {
  with saved_state.Store = database.open(state.store_options) {
    rank = Role.chair.rank()
    members.add_admin_from_env_with(
      "OLDER_EMAIL",
      "ADMIN_PASSWORD",
      database,
      rank,
      (draft, chair) => {
        edit db = draft.state
        db.names.insert(chair.id, "Older")
        for (id, name) in db.names.all().to_list() {
          db.names.put(id, name.replace("~", character))
        }

        for id in db.departments.all().keys() {
          _ = db.departments.update(id, it => { it.name = it.name.replace("~", character) })
        }

        for id in db.sessions.all().keys() {
          _ = db.sessions.update(id, it => { it.place = it.place.replace("~", character) })
        }

        for id in db.inviters.all().keys() { db.inviters.remove(id) }
        db.revision += 1
      },
    )
  }
}
