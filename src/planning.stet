// Who could attend a date, and what that would take, as things stand.
import ../share/lines
import ../share/schedules
import ../share/seating { Bench, Candidate, Post }
import ../share/spans { Span }
import ./access
import ./account
import ./state { Department, State }

// Returns a bench for each department. Only the consents that were given for `date_id` count, so
// with no date, none do.
pub fn benches(db: State, date_id: Str?, span: Span) -> List<Bench> {
  claim are_benches_for(db, date_id, span, result)

  db.departments.all().to_list().map(((department_id, department)) => Bench {
    department_id,
    department: lines.flatten(department.name),
    delegate: candidate(db, department, :delegate, date_id, span),
    alternate: candidate(db, department, :alternate, date_id, span),
  })
}

fn candidate(
  db: State,
  department: Department,
  post: Post,
  date_id: Str?,
  span: Span,
) -> Candidate? {
  claim describes(db, date_id, span, department.holder(post), post, result)

  id = try department.holder(post)
  Candidate {
    id,
    name: account.name_of(db, id),
    post,
    availability: access.availability(db, id, span),
    rest: access.rest_of(db, id, date_id, span),
  }
}

// Whether each department has a bench, with its own two people as their own schedules have them.
pub spec fn are_benches_for(db: State, date_id: Str?, span: Span, found: [Bench]) -> Bool {
  departments = db.departments.entries()
  found.size == departments.size and every i, bench in found {
    bench.department_id == departments[i].0
      and describes(db, date_id, span, departments[i].1.delegate_id, :delegate, bench.delegate)
      and describes(db, date_id, span, departments[i].1.alternate_id, :alternate, bench.alternate)
  }
}

spec fn describes(
  db: State,
  date_id: Str?,
  span: Span,
  holder_id: Text?,
  post: Post,
  found: Candidate?,
) -> Bool {
  person = found else return holder_id is none
  entries = access.saved_entries(db, person.id)
  holder_id == person.id
    and person.post == post
    and person.availability.is_away == schedules.is_away_during(entries, span)
    and schedules.is_time_off_for(entries, span, person.availability.time_off)
    and person.rest == access.true_rest(db, person.id, date_id, span)
}
