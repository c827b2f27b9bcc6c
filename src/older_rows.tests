// Scenes about what an earlier release saved.
import server/members
import server/saved_state
import server/scenarios
import ./main { scene_settings }
import ./roles { Role }
import ./state { database }

// Like `play`, for a scene that calls `restart_on_older_rows`.
pub fn play_with_older_rows(scene: fn()) {
  scenarios.run(main_on_older_rows, settings: scene_settings(), scene)
}

// Makes the rows like those of an earlier release, which no call can save today. Each "~" in a name
// or a place becomes `character`, and no invitation has a sender.
pub fn restart_on_older_rows(character: Char) {
  scenarios.start(["OLDER_EMAIL=older@example.com", "CHARACTER={u32(character)}"])
}

fn main_on_older_rows() -> u8 {
  code = Env.get("CHARACTER")?.to_int() else return main.main()
  character: Text = "{Char.of(u32(code)) else panic("that was a Char")}"
  age_rows(character) catch e { panic("the rows weren't changed: {e}") }
  main.main()
}

// The rules only let a chair do this, so it adds one.
fn age_rows(character: Str) {
  with saved_state.Store = database.open(state.store_options) {
    rank = Role.chair.rank()
    members.add_admin_from_env_with(
      "OLDER_EMAIL",
      "ADMIN_PASSWORD",
      database,
      rank,
      (draft, chair) => {
        edit db = draft.state
        db.names.insert(chair.id, "Older")
        for (id, name) in db.names.all().to_list() {
          db.names.put(id, name.replace("~", character))
        }

        for id in db.departments.all().keys() {
          _ = db.departments.update(id, it => { it.name = it.name.replace("~", character) })
        }

        for id in db.sessions.all().keys() {
          _ = db.sessions.update(id, it => { it.place = it.place.replace("~", character) })
        }

        for id in db.inviters.all().keys() { db.inviters.remove(id) }
        db.revision += 1
      },
    )
  }
}
