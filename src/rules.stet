// The rules that every change to the saved data has to pass, whichever mutation makes it. If one is
// broken, nothing is saved. The mutations test first, so that they can say what's wrong.
//
// A rule that's followed by `proved require` is also proved, for every mutation.
part of state

pub State is saved_state.Stored {
  keeps_members = true
  keeps_jobs = true
  staff_role = Role.chair.rank()  // The lowest rank for an export that takes `Staff`.

  // This says who may change what, and each other subject has a function below. Those are only
  // proved for each mutation because this has a `proved require` of its own.
  fn rules(before: State, after: State, edit tx: saved_state.Tx) {
    // A new field won't compile until it's listed here. Decide who may change it, and whether
    // `outdates_reviews` has to list it.
    State {
      terms,
      names,
      inviters: _,
      departments,
      schedules,
      updates,
      sessions,
      consents: _,
      charged_minutes: _,
      revision: _,
    } = after

    is_chair = tx.role >= Role.chair.rank()

    only_names_self = names.all_changes(before.names, (id, previous, _) => {
      previous is none and id == tx.user_id
    })

    kept_names = tx.keeps_rule(
      "only a chair changes a name, or names someone else",
      is_chair or only_names_self,
    )
    proved require kept_names

    same_plans = terms == before.terms
      and departments.all_changes(before.departments, (_, _, _) => false)
      and sessions.all_changes(before.sessions, (_, _, _) => false)
    kept_plans =
      tx.keeps_rule("only the chair changes the committee's plans", is_chair or same_plans)
    proved require kept_plans

    only_own_schedule = schedules.all_changes(before.schedules, (id, _, _) => id == tx.user_id)
      and updates.all_changes(before.updates, (id, _, _) => id == tx.user_id)
    kept_schedules = tx.keeps_rule("only you can change your schedule", only_own_schedule)
    proved require kept_schedules

    only_own_consent =
      all_changed_consents(before, after, (_, person_id) => person_id == tx.user_id)
    kept_consents = tx.keeps_rule("only you give or withdraw your consent", only_own_consent)
    proved require kept_consents

    committee_rules(before, after, edit tx)
    review_rules(before, after, edit tx)
    seating_rules(before, after, edit tx)
    closing_rules(before, after, edit tx)
  }

  fn invariants(before: State, after: State, edit checks: saved_state.Checks) {
    added = after.sessions.total_change(before.sessions, session => session.charge())
    adds_up = added == i128(after.charged_minutes) - i128(before.charged_minutes)
    kept_total = checks.keeps_rule("the hours charged are the confirmed sessions'", adds_up)
    proved require kept_total

    is_covered = after.is_within_allowance() or not before.is_within_allowance()
    kept_allowance = checks.keeps_rule("the allowance is never overdrawn", is_covered)
    proved require kept_allowance
  }
}

fn State.is_within_allowance(self) -> Bool { @charged_minutes <= @terms.allowance_hours * 60 }

// ## Who is on the committee

fn committee_rules(before: State, after: State, edit tx: saved_state.Tx) {
  // A chair's removal needn't touch this table, so every row is tested.
  are_backed = after.inviters.all().to_list().all(((invitee_id, inviter_id)) => {
    tx.members.get(invitee_id)?.invited != true or is_sitting_chair(tx.members.get(inviter_id))
  })

  tx.guard_rule("an invitation only waits while its sender is a chair", are_backed)

  has_own_delegates = after.departments.all_new_values(
    before.departments,
    it => it.delegate_id,
    id => after.holds_one_post(id),
  )
  has_own_alternates = after.departments.all_new_values(
    before.departments,
    it => it.alternate_id,
    id => after.holds_one_post(id),
  )
  kept_posts = tx.keeps_rule("nobody holds two posts", has_own_delegates and has_own_alternates)
  proved require kept_posts
}

fn is_sitting_chair(member: members.Member?) -> Bool {
  member is some(it) and it.role >= Role.chair.rank() and not it.disabled
}

fn State.holds_one_post(self, person_id: Text?) -> Bool {
  id = person_id else return true
  @departments.count_by(it => it.holder, id) == 1
}

// ## When the chair has to review again

fn review_rules(before: State, after: State, edit tx: saved_state.Tx) {
  is_noticed = after.revision > before.revision
    or (after.revision == before.revision and not outdates_reviews(before, after))
  kept_noticed = tx.keeps_rule("a change to what's reviewed outdates every review", is_noticed)
  proved require kept_noticed

  is_reviewed = all_confirmed_or_retimed(
    before,
    after,
    (_, _, made) => made.reviewed_revision == before.revision,
  )
  kept_reviewed = tx.keeps_rule("an outdated review confirms nothing", is_reviewed)
  proved require kept_reviewed
}

// A change outdates every review unless it leaves all six of these the same. So a new name or place
// doesn't, and nor does adding or removing a proposed date.
fn outdates_reviews(before: State, after: State) -> Bool {
  same_terms = after.terms == before.terms
  same_departments = after.departments.all_changes(before.departments, (_, _, _) => false)
  same_schedules = after.schedules.all_changes(before.schedules, (_, _, _) => false)
  same_consents = all_changed_consents(before, after, (_, _) => false)
  same_confirmations = after.sessions.all_changes(before.sessions, (_, previous, changed) => {
    (previous?.status else :proposed) == (changed?.status else :proposed)
  })

  // A confirmation names its date by id, so its revision has to say which times the chair saw.
  same_times = all_retimed(before, after, (_, _) => false)

  not (same_terms
    and same_departments
    and same_schedules
    and same_consents
    and same_confirmations
    and same_times)
}

// ## Who is seated, and what that costs

fn seating_rules(before: State, after: State, edit tx: saved_state.Tx) {
  has_quorum = all_confirmed_or_retimed(
    before,
    after,
    (_, _, made) => is_quorum(before.departments.all().to_list(), made.seats),
  )
  kept_quorum = tx.keeps_rule("each department has exactly one seat", has_quorum)
  proved require kept_quorum

  is_same = all_retimed(before, after, (previous, changed) => {
    changed.place == previous.place and has_same_people(previous.status, changed.status)
  })

  kept_same = tx.keeps_rule("a change of times keeps the place and the people", is_same)
  proved require kept_same

  // A change of times is let off, so that each post stays as it was confirmed, even if two people
  // have since swapped. That's only safe because the rule above keeps it from changing any post.
  has_posts = all_confirmed_or_retimed(before, after, (id, span, made) => {
    (before.sessions.get(id) is some(previous) and previous.span != span)
      or made.seats.all(
        seat => before.departments.get(seat.department_id)?.holder(seat.post) == seat.person_id
      )
  })

  kept_posts = tx.keeps_rule("each person is seated in their own post", has_posts)
  proved require kept_posts

  fits_schedules = all_confirmed_or_retimed(
    before,
    after,
    (_, span, made) => made.seats.all(seat => fits_schedule(before, span, seat)),
  )
  kept_schedules =
    tx.keeps_rule("nobody seated is away, and their time off is their overlap", fits_schedules)
  proved require kept_schedules

  are_rested = all_confirmed_or_retimed(before, after, (id, span, made) => {
    made.seats.all(seat => access.rest_of(before, seat.person_id, id, span) is not :short)
  })

  kept_rest = tx.keeps_rule("nobody is seated short of rest without their consent", are_rested)
  proved require kept_rest

  adds_up =
    all_confirmed_or_retimed(before, after, (_, _, made) => made.minutes == minutes_of(made.seats))
  kept_charge = tx.keeps_rule("a session is charged just its time off", adds_up)
  proved require kept_charge

  is_apart = all_confirmed_or_retimed(before, after, (id, span, _) => not after.has_clash(id, span))
  kept_apart = tx.keeps_rule("confirmed sessions never overlap", is_apart)
  proved require kept_apart
}

fn has_same_people(previous: Status, changed: Status) -> Bool {
  :confirmed(earlier) = previous else return changed == previous
  :confirmed(later) = changed else return false
  later.seats.map(seat => Seat { ..seat, time_off: [] })
    == earlier.seats.map(seat => Seat { ..seat, time_off: [] })
}

// Seats are in the order of their departments.
pub fn is_quorum(departments: [(Text, Department)], seats: [Seat]) -> Bool {
  claim result
    == (seats.size == departments.size and seats.size > 0 and every i in 0..seats.size {
      seats[i].department_id == departments[i].0
        and (departments[i].1.delegate_id == seats[i].person_id
          or departments[i].1.alternate_id == seats[i].person_id)
    })

  if departments.is_empty() or seats.size != departments.size { return false }
  for i, (id, department) in departments {
    person_id = seats[i].person_id
    if seats[i].department_id != id { return false }
    if department.delegate_id != person_id and department.alternate_id != person_id { return false }
  }

  true
}

pub fn fits_schedule(db: State, span: Span, seat: Seat) -> Bool {
  spec entries = access.saved_entries(db, seat.person_id)

  // A confirmation calls `availability` too, so only this claim would notice a mistake there.
  claim if result {
    not schedules.is_away_during(entries, span)
      and schedules.is_time_off_for(entries, span, seat.time_off)
  }

  availability = access.availability(db, seat.person_id, span)
  not availability.is_away and seat.time_off == availability.time_off
}

// ## What's closed once a date has started, or has been removed

fn closing_rules(before: State, after: State, edit tx: saved_state.Tx) {
  leaves_past = after.sessions.all_changes(before.sessions, (_, old_session, new_session) => {
    not is_held(before, old_session, tx.now) and not is_held(before, new_session, tx.now)
  })

  kept_past = tx.keeps_rule("a session that has started is never changed", leaves_past)
  proved require kept_past

  // Otherwise one change could turn the clock back, and the next would pass the rule above.
  stays_started = after.terms == before.terms or keeps_starts(before, after.terms, tx.now)
  kept_started = tx.keeps_rule("a session that has started stays started", stays_started)
  proved require kept_started

  are_times_open = all_retimed(before, after, (previous, changed) => {
    previous.status is not :canceled
      and not workplace.has_started(before.terms, previous.span, tx.now)
      and not workplace.has_started(before.terms, changed.span, tx.now)
  })

  kept_times = tx.keeps_rule("only times that are still to come are changed", are_times_open)
  proved require kept_times

  are_consents_open = all_changed_consents(before, after, (date_id, _) => {
    before.sessions.get(date_id) is some(date)
      and not workplace.has_started(before.terms, date.span, tx.now)
  })

  kept_consents = tx.keeps_rule("consent only changes before its date starts", are_consents_open)
  proved require kept_consents

  none_left = after.sessions.all_changes(before.sessions, (id, _, changed) => {
    changed is not none or after.consents.count_under(id) == 0
  })

  tx.guard_rule("a date's consents are removed with it", none_left)
}

fn is_held(db: State, session: Session?, now: Moment) -> Bool {
  session is some(it)
    and it.status is :confirmed(_)
    and workplace.has_started(db.terms, it.span, now)
}

fn keeps_starts(db: State, new_terms: Terms, now: Moment) -> Bool {
  claim result == every (_, session) in db.sessions.entries() {
    if workplace.has_started(db.terms, session.span, now) {
      workplace.has_started(new_terms, session.span, now)
    }
  }

  (before, after) = (workplace.present(db.terms, now), workplace.present(new_terms, now))
  db.sessions.all().to_list().all(((_, session)) => {
    after.has_started(session.span) or not before.has_started(session.span)
  })
}

// ## The rows that a rule tests

// Tests the id, the time and the confirmation of each session that a change confirms, reseats
// or gives other times.
fn all_confirmed_or_retimed(
  before: State,
  after: State,
  holds: fn(Str, Span, Confirmation) -> Bool,
) -> Bool {
  after.sessions.all_changes(before.sessions, (id, previous, changed) => {
    session = changed else return true
    if previous?.span == session.span and previous?.status == session.status { return true }
    :confirmed(confirmation) = session.status else return true
    holds(id, session.span, confirmation)
  })
}

// Tests each date or session whose times change, as it was and as it is.
fn all_retimed(before: State, after: State, holds: fn(Session, Session) -> Bool) -> Bool {
  after.sessions.all_changes(before.sessions, (_, old_session, new_session) => {
    previous = old_session else return true
    changed = new_session else return true
    previous.span == changed.span or holds(previous, changed)
  })
}

// Tests the date and the person of each consent that changes, unless it's removed with its date.
fn all_changed_consents(before: State, after: State, holds: fn(Str, Str) -> Bool) -> Bool {
  after.consents.all_changes(before.consents, ((date_id, person_id), _, changed) => {
    (changed is none and not after.sessions.has(date_id)) or holds(date_id, person_id)
  })
}
