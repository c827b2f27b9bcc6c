// Where the allowance has gone.
import server/backend { Now, User }
import ./state { State }
import ./workplace

// These are minutes. `used` is for sessions that have started, and `booked` for those to come.
pub data Balance { allowance: Int, used: Int, booked: Int, left: Int }

export query balance(_: User, db: State, now: Now) -> Balance {
  present = workplace.present(db.terms, now)
  used = db.sessions.all()
    .values()
    .filter(session => present.has_started(session.span))
    .sum(session => session.charge())
  Balance {
    allowance: db.terms.allowance_hours * 60,
    used,
    booked: db.charged_minutes - used,
    left: db.minutes_left(),
  }
}
