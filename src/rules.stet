// The rules that every change to the saved data has to pass, whichever mutation makes it. If one is
// broken, nothing is saved. The mutations test first, so that they can say what's wrong.
//
// A rule that's followed by `proved require` is also proved, for every mutation.
part of state

pub State is saved_state.Stored {
  keeps_members = true
  keeps_jobs = true
  staff_role = Role.chair.rank()  // The lowest rank for an export that takes `Staff`.

  fn rules(before: State, after: State, edit tx: saved_state.Tx) {
    // A new field won't compile until it's listed here.
    State {
      terms,
      names,
      inviters,
      departments,
      schedules,
      updates,
      sessions,
      consents: _,
      charged_minutes: _,
      revision,
    } = after

    is_chair = tx.role >= Role.chair.rank()
    same_departments = departments.all_changes(before.departments, (_, _, _) => false)
    same_schedules = schedules.all_changes(before.schedules, (_, _, _) => false)
    same_sessions = sessions.all_changes(before.sessions, (_, _, _) => false)

    only_own_name = names.all_changes(before.names, (member_id, _, _) => member_id == tx.user_id)
    tx.guard_rule("only the chair can set someone else's name", only_own_name or is_chair)

    keeps_names = names.all_old_rows(before.names, _ => false)
    kept_names = tx.keeps_rule("only a chair changes a name", is_chair or keeps_names)
    proved require kept_names

    // A chair's removal needn't touch this table, so every row is tested.
    are_backed = inviters.all().to_list().all(((invitee_id, inviter_id)) => {
      tx.members.get(invitee_id)?.invited != true or is_sitting_chair(tx.members.get(inviter_id))
    })

    tx.guard_rule("an invitation only waits while its sender is a chair", are_backed)

    same_plans = same_departments and same_sessions and terms == before.terms
    kept_chair =
      tx.keeps_rule("only the chair changes the committee's plans", is_chair or same_plans)
    proved require kept_chair

    only_own_schedule = schedules.all_changes(before.schedules, (id, _, _) => id == tx.user_id)
      and updates.all_changes(before.updates, (id, _, _) => id == tx.user_id)
    kept_owners = tx.keeps_rule("only you can change your schedule", only_own_schedule)
    proved require kept_owners

    is_noticed = revision > before.revision
      or (revision == before.revision and same_schedules and same_departments)
    kept_noticed = tx.keeps_rule("a change of availability outdates every review", is_noticed)
    proved require kept_noticed

    same_confirmations = sessions.all_changes(before.sessions, (_, previous, changed) => {
      (previous?.status else :proposed) == (changed?.status else :proposed)
    })

    is_dated = revision > before.revision or (terms == before.terms and same_confirmations)
    kept_dated = tx.keeps_rule("a chair's decision outdates every review", is_dated)
    proved require kept_dated

    has_own_delegates = departments.all_new_values(
      before.departments,
      it => it.delegate_id,
      id => after.holds_one_post(id),
    )
    has_own_alternates = departments.all_new_values(
      before.departments,
      it => it.alternate_id,
      id => after.holds_one_post(id),
    )
    kept_posts = tx.keeps_rule("nobody holds two posts", has_own_delegates and has_own_alternates)
    proved require kept_posts

    session_rules(before, after, edit tx)
    times_rules(before, after, edit tx)
    consent_rules(before, after, edit tx)
  }

  fn invariants(before: State, after: State, edit checks: saved_state.Checks) {
    added = after.sessions.total_change(before.sessions, session => session.charge())
    adds_up = added == i128(after.charged_minutes) - i128(before.charged_minutes)
    kept_total = checks.keeps_rule("the hours charged are the confirmed sessions'", adds_up)
    proved require kept_total

    is_covered = after.is_within_allowance() or not before.is_within_allowance()
    kept_allowance = checks.keeps_rule("the allowance is never overdrawn", is_covered)
    proved require kept_allowance
  }
}

fn is_sitting_chair(member: members.Member?) -> Bool {
  member is some(it) and it.role >= Role.chair.rank() and not it.disabled
}

fn session_rules(before: State, after: State, edit tx: saved_state.Tx) {
  is_reviewed =
    all_confirmed(before, after, (_, _, made) => made.reviewed_revision == before.revision)
  kept_reviewed = tx.keeps_rule("an outdated review confirms nothing", is_reviewed)
  proved require kept_reviewed

  has_quorum = all_confirmed(
    before,
    after,
    (_, _, made) => is_quorum(before.departments.all().to_list(), made.seats),
  )
  kept_quorum = tx.keeps_rule("each department has exactly one seat", has_quorum)
  proved require kept_quorum

  // A change of times leaves each post as it was confirmed, even if two people have since swapped.
  has_posts = all_confirmed(before, after, (id, span, made) => {
    (before.sessions.get(id) is some(previous) and previous.span != span)
      or made.seats.all(
        seat => before.departments.get(seat.department_id)?.holder(seat.post) == seat.person_id
      )
  })

  kept_posts = tx.keeps_rule("each person is seated in their own post", has_posts)
  proved require kept_posts

  fits_schedules = all_confirmed(
    before,
    after,
    (_, span, made) => made.seats.all(seat => fits_schedule(before, span, seat)),
  )
  kept_schedules =
    tx.keeps_rule("nobody seated is away, and their time off is their overlap", fits_schedules)
  proved require kept_schedules

  are_rested = all_confirmed(before, after, (id, span, made) => {
    made.seats.all(seat => access.rest_of(before, seat.person_id, id, span) is not :short)
  })

  kept_rest = tx.keeps_rule("nobody is seated short of rest without their consent", are_rested)
  proved require kept_rest

  adds_up = all_confirmed(before, after, (_, _, made) => made.minutes == minutes_of(made.seats))
  kept_charge = tx.keeps_rule("a session is charged just its time off", adds_up)
  proved require kept_charge

  is_apart = all_confirmed(before, after, (id, span, _) => not after.has_clash(id, span))
  kept_apart = tx.keeps_rule("confirmed sessions never overlap", is_apart)
  proved require kept_apart

  is_in_time = after.sessions.all_changes(before.sessions, (_, old_session, new_session) => {
    not is_held(before, old_session, tx.now) and not is_held(before, new_session, tx.now)
  })

  kept_past = tx.keeps_rule("a session that has started is never changed", is_in_time)
  proved require kept_past

  // Otherwise one change could turn the clock back, and the next would pass the rule above.
  stays_started = after.terms == before.terms or keeps_starts(before, after.terms, tx.now)
  kept_started = tx.keeps_rule("a session that has started stays started", stays_started)
  proved require kept_started
}

fn times_rules(before: State, after: State, edit tx: saved_state.Tx) {
  // A confirmation names its date by id, so its revision has to say which times the chair saw.
  is_noticed = all_retimed(before, after, (_, _) => after.revision > before.revision)
  kept_noticed = tx.keeps_rule("a change of times outdates every review", is_noticed)
  proved require kept_noticed

  is_in_time = all_retimed(before, after, (previous, changed) => {
    previous.status is not :canceled
      and not workplace.has_started(before.terms, previous.span, tx.now)
      and not workplace.has_started(before.terms, changed.span, tx.now)
  })

  kept_in_time = tx.keeps_rule("only times that are still to come are changed", is_in_time)
  proved require kept_in_time

  is_same = all_retimed(before, after, (previous, changed) => {
    changed.place == previous.place and has_same_people(previous.status, changed.status)
  })

  kept_same = tx.keeps_rule("a change of times keeps the place and the people", is_same)
  proved require kept_same
}

fn has_same_people(previous: Status, changed: Status) -> Bool {
  :confirmed(earlier) = previous else return changed == previous
  :confirmed(later) = changed else return false
  later.seats.map(seat => Seat { ..seat, time_off: [] })
    == earlier.seats.map(seat => Seat { ..seat, time_off: [] })
}

// Tests each date or session whose times change, as it was and as it is.
fn all_retimed(before: State, after: State, holds: fn(Session, Session) -> Bool) -> Bool {
  after.sessions.all_changes(before.sessions, (_, old_session, new_session) => {
    previous = old_session else return true
    changed = new_session else return true
    previous.span == changed.span or holds(previous, changed)
  })
}

fn consent_rules(before: State, after: State, edit tx: saved_state.Tx) {
  only_own = all_changed_consents(before, after, (_, person_id) => person_id == tx.user_id)
  kept_own = tx.keeps_rule("only you give or withdraw your consent", only_own)
  proved require kept_own

  is_noticed = all_changed_consents(before, after, (_, _) => after.revision > before.revision)
  kept_noticed = tx.keeps_rule("a change of consent outdates every review", is_noticed)
  proved require kept_noticed

  is_in_time = all_changed_consents(before, after, (date_id, _) => {
    before.sessions.get(date_id) is some(date)
      and not workplace.has_started(before.terms, date.span, tx.now)
  })

  kept_in_time = tx.keeps_rule("consent only changes before its date starts", is_in_time)
  proved require kept_in_time

  none_left = after.sessions.all_changes(before.sessions, (id, _, changed) => {
    changed is not none or after.consents.count_under(id) == 0
  })

  tx.guard_rule("a date's consents are removed with it", none_left)
}

// Tests the date and the person of each consent that changes, unless it's removed with its date.
fn all_changed_consents(before: State, after: State, holds: fn(Str, Str) -> Bool) -> Bool {
  after.consents.all_changes(before.consents, ((date_id, person_id), _, changed) => {
    (changed is none and not after.sessions.has(date_id)) or holds(date_id, person_id)
  })
}

fn keeps_starts(db: State, new_terms: Terms, now: Moment) -> Bool {
  claim result == every (_, session) in db.sessions.entries() {
    if workplace.has_started(db.terms, session.span, now) {
      workplace.has_started(new_terms, session.span, now)
    }
  }

  (before, after) = (workplace.present(db.terms, now), workplace.present(new_terms, now))
  db.sessions.all().to_list().all(((_, session)) => {
    after.has_started(session.span) or not before.has_started(session.span)
  })
}

fn State.holds_one_post(self, person_id: Text?) -> Bool {
  id = person_id else return true
  @departments.count_by(it => it.holder, id) == 1
}

fn State.is_within_allowance(self) -> Bool { @charged_minutes <= @terms.allowance_hours * 60 }

// Tests the id, the time and the confirmation of each session that a change confirms, reseats
// or gives other times.
fn all_confirmed(before: State, after: State, holds: fn(Str, Span, Confirmation) -> Bool) -> Bool {
  after.sessions.all_changes(before.sessions, (id, previous, changed) => {
    session = changed else return true
    if previous?.span == session.span and previous?.status == session.status { return true }
    :confirmed(confirmation) = session.status else return true
    holds(id, session.span, confirmation)
  })
}

// Seats are in the order of their departments.
pub fn is_quorum(departments: [(Text, Department)], seats: [Seat]) -> Bool {
  claim result
    == (seats.size == departments.size and seats.size > 0 and every i in 0..seats.size {
      seats[i].department_id == departments[i].0
        and (departments[i].1.delegate_id == seats[i].person_id
          or departments[i].1.alternate_id == seats[i].person_id)
    })

  if departments.is_empty() or seats.size != departments.size { return false }
  for i, (id, department) in departments {
    person_id = seats[i].person_id
    if seats[i].department_id != id { return false }
    if department.delegate_id != person_id and department.alternate_id != person_id { return false }
  }

  true
}

pub fn fits_schedule(db: State, span: Span, seat: Seat) -> Bool {
  spec entries = access.saved_entries(db, seat.person_id)

  // A confirmation calls `availability` too, so only this claim would notice a mistake there.
  claim if result {
    not schedules.is_away_during(entries, span)
      and schedules.is_time_off_for(entries, span, seat.time_off)
  }

  availability = access.availability(db, seat.person_id, span)
  not availability.is_away and seat.time_off == availability.time_off
}

fn is_held(db: State, session: Session?, now: Moment) -> Bool {
  session is some(it)
    and it.status is :confirmed(_)
    and workplace.has_started(db.terms, it.span, now)
}
