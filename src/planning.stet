// What a date would take, as things stand.
import ../share/seating { Bench, Candidate, Post }
import ../share/spans { Span }
import ./access
import ./account
import ./state { Department, State }

// Returns a bench for each department.
pub fn benches(db: State, session: Span) -> List<Bench> {
  db.departments.all().to_list().map(((department_id, department)) => Bench {
    department_id,
    department: department.name,
    delegate: candidate(db, department, :delegate, session),
    alternate: candidate(db, department, :alternate, session),
  })
}

fn candidate(db: State, department: Department, post: Post, session: Span) -> Candidate? {
  id = try department.holder(post)
  Candidate {
    id,
    name: account.name_of(db, id),
    post,
    availability: access.availability(db, id, session),
  }
}
