// What a date would take, as things stand.
import calls
import ../share/lines
import ../share/schedules
import ../share/seating { Bench, Candidate, Post }
import ../share/spans { Span }
import ./access
import ./account
import ./state { Department, Session, State }
import ./workplace

pub fn find_session(db: State, id: Str) -> Session {
  db.sessions.get(id) else fail calls.not_found("That date has been removed.")
}

// Returns why a session can't be confirmed, whoever is seated, if that's so.
pub fn refusal(db: State, id: Str, session: Session, now: Moment) -> Text? {
  if session.status is :canceled { return "That session has been canceled." }
  if db.has_clash(id, session.span) { return "It overlaps a confirmed session." }
  workplace.refusal(db.terms, session.span, now)
}

// Refuses times that no date may be given. `field` is where the form shows a reason that's about
// more than the end.
pub fn check_new_times(db: State, span: Span, now: Moment, field: Str) {
  if span.minutes() == spans.minutes_a_day {
    fail calls.invalid("A session can't end at the time that it starts.", field: "ends")
  }

  if workplace.refusal(db.terms, span, now) is some(reason) {
    fail calls.invalid(reason, field: field)
  }

  if db.sessions.all().values().any(other => other.span == span and other.status is not :canceled) {
    fail calls.invalid("That date has already been entered.", field: field)
  }
}

// Returns a bench for each department. Only the consents that were given for `date_id` count.
pub fn benches(db: State, date_id: Str, session: Span) -> List<Bench> {
  claim are_benches_for(db, date_id, session, result)

  db.departments.all().to_list().map(((department_id, department)) => Bench {
    department_id,
    department: lines.flatten(department.name),
    delegate: candidate(db, department, :delegate, date_id, session),
    alternate: candidate(db, department, :alternate, date_id, session),
  })
}

fn candidate(
  db: State,
  department: Department,
  post: Post,
  date_id: Str,
  session: Span,
) -> Candidate? {
  claim describes(db, date_id, session, department.holder(post), post, result)

  id = try department.holder(post)
  Candidate {
    id,
    name: account.name_of(db, id),
    post,
    availability: access.availability(db, id, session),
    rest: access.rest_of(db, id, date_id, session),
  }
}

// Whether each department has a bench, with its own two people as their own schedules have them.
pub spec fn are_benches_for(db: State, date_id: Str, session: Span, found: [Bench]) -> Bool {
  departments = db.departments.entries()
  found.size == departments.size and every i, bench in found {
    bench.department_id == departments[i].0
      and describes(db, date_id, session, departments[i].1.delegate_id, :delegate, bench.delegate)
      and describes(
        db,
        date_id,
        session,
        departments[i].1.alternate_id,
        :alternate,
        bench.alternate,
      )
  }
}

spec fn describes(
  db: State,
  date_id: Str,
  session: Span,
  holder_id: Text?,
  post: Post,
  found: Candidate?,
) -> Bool {
  person = found else return holder_id is none
  entries = access.saved_entries(db, person.id)
  holder_id == person.id
    and person.post == post
    and person.availability.is_away == schedules.is_away_during(entries, session)
    and schedules.is_time_off_for(entries, session, person.availability.time_off)
    and person.rest == access.true_rest(db, person.id, date_id, session)
}
