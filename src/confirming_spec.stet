// When a confirmation has to be accepted, and what it costs. The claims are written in these terms.
part of confirming

spec fn is_sound(db: State, now: Moment, id: Str, revision: Int, attendee_ids: [Text]) -> Bool {
  session = db.sessions.row(id) else return false
  departments = db.departments.entries()
  revision == db.revision
    and session.status is not :canceled
    and not db.has_clash(id, session.span)
    and not workplace.has_started(db.terms, session.span, now)
    and workplace.runs_evenly(db.terms, session.span)
    and makes_quorum(db, id, session.span, departments, attendee_ids)
    and db.charged_minutes - session.charge() + cost(db, session.span, departments, attendee_ids)
      <= db.terms.allowance_hours * 60
}

spec fn makes_quorum(
  db: State,
  date_id: Str,
  span: Span,
  departments: [(Text, Department)],
  attendee_ids: [Text],
) -> Bool {
  0 < departments.size
    and departments.size == attendee_ids.size
    and every (_, department) in departments {
      sole_attendee(department, attendee_ids) is some(person_id)
        and not schedules.is_away_during(access.saved_entries(db, person_id), span)
        and access.true_rest(db, person_id, date_id, span) is not :short
    }
}

spec fn cost(
  db: State,
  span: Span,
  departments: [(Text, Department)],
  attendee_ids: [Text],
) -> Int {
  departments.sum(((_, department)) => {
    match sole_attendee(department, attendee_ids) {
      some(person_id) => schedules.minutes_on_shift(access.saved_entries(db, person_id), span)
      none => 0
    }
  })
}

spec fn sole_attendee(department: Department, attendee_ids: [Text]) -> Text? {
  has_delegate = department.delegate_id is some(id) and attendee_ids.has(id)
  has_alternate = department.alternate_id is some(id) and attendee_ids.has(id)
  if has_delegate == has_alternate { return none }
  if has_delegate { department.delegate_id } else { department.alternate_id }
}

pub spec fn minutes_on_shift(db: State, span: Span, seats: [Seat]) -> Int {
  seats.sum(seat => schedules.minutes_on_shift(access.saved_entries(db, seat.person_id), span))
}

pub spec fn keeps_their_sleep(db: State, date_id: Str, span: Span, person_id: Str) -> Bool {
  longest_day_hours = db.terms.limits.longest_day_hours else return true
  (entries, others) = (access.saved_entries(db, person_id), db.times_seated(person_id, date_id))
  allowed = max(longest_day_hours * 60, access.saved_consent(db, person_id, date_id) else 0)
  allowed > 48 * 60
    or schedules.minutes_on_shift(entries, span) == span.to - span.from
    or rest.lasts_at_most(entries, others, span, db.terms.limits.rest_hours * 60, allowed)
}
