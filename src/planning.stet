// What a date would take, as things stand.
import calls
import ../share/seating { Bench, Candidate, Post }
import ../share/spans { Span }
import ./access
import ./account
import ./state { Department, Session, State }
import ./workplace

pub fn find_session(db: State, id: Str) -> Session {
  db.sessions.get(id) else fail calls.not_found("That date has been removed.")
}

// Returns why a session can't be confirmed, whoever is seated, if that's so.
pub fn refusal(db: State, id: Str, session: Session, now: Moment) -> Text? {
  if session.status is :canceled { return "That session has been canceled." }
  if db.has_clash(id, session.span) { return "It overlaps a confirmed session." }
  workplace.refusal(db.terms, session.span, now)
}

// Returns a bench for each department.
pub fn benches(db: State, session: Span) -> List<Bench> {
  db.departments.all().to_list().map(((department_id, department)) => Bench {
    department_id,
    department: department.name,
    delegate: candidate(db, department, :delegate, session),
    alternate: candidate(db, department, :alternate, session),
  })
}

fn candidate(db: State, department: Department, post: Post, session: Span) -> Candidate? {
  id = try department.holder(post)
  Candidate {
    id,
    name: account.name_of(db, id),
    post,
    availability: access.availability(db, id, session),
  }
}
