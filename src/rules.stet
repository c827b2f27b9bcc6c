// The rules that every change to the saved data has to pass, whichever mutation makes it. If one is
// broken, nothing is saved. The mutations test first, so that they can say what's wrong.
part of state

pub State is saved_state.Stored {
  keeps_members = true
  keeps_jobs = true
  staff_role = Role.chair.rank()  // The lowest rank for an export that takes `Staff`.

  fn rules(before: State, after: State, edit tx: saved_state.Tx) {
    // A new table won't compile until it's listed here.
    State {
      terms,
      names,
      departments,
      schedules,
      updates,
      sessions,
      charged_minutes: _,
      revision,
    } = after

    is_chair = tx.role >= Role.chair.rank()

    only_own_name = names.all_changes(before.names, (member_id, _, _) => member_id == tx.user_id)
    tx.guard_rule("only the chair can set someone else's name", only_own_name or is_chair)

    same_sessions = sessions.all_changes(before.sessions, (_, _, _) => false)
    same_departments = departments.all_changes(before.departments, (_, _, _) => false)
    tx.guard_rule(
      "only the chair changes the committee's plans",
      is_chair or (same_departments and same_sessions and terms == before.terms),
    )

    only_own_schedule = schedules.all_changes(before.schedules, (id, _, _) => id == tx.user_id)
      and updates.all_changes(before.updates, (id, _, _) => id == tx.user_id)
    tx.guard_rule("only you can change your schedule", only_own_schedule)

    same_schedules = schedules.all_changes(before.schedules, (_, _, _) => false)
    is_noticed = revision > before.revision
      or (revision == before.revision and same_schedules and same_departments)
    tx.guard_rule("a change of availability outdates every review", is_noticed)
  }
}
