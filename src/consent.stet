// A member's consent to a date that would leave them short of rest. Only these calls tell anyone
// how long a day is, and it's always the caller's own.
import calls
import server/backend { Now, Tx, User }
import ../share/rest { DayLength }
import ./access
import ./open_dates
import ./state { Session, State }
import ./workplace

// `day` is there if they hold a post, and are short of rest but not away. `consented` is the
// longest day that they've agreed to, which may not be needed, or not be enough.
pub data OwnDay { key date_id: Text, day: DayLength?, consented: DayLength? }

// Lists the dates and sessions to come for which they have either.
export query mine(user: User, db: State, now: Now) -> List<OwnDay> {
  present = workplace.present(db.terms, now)
  db.sessions.all()
    .to_list()
    .filter(((_, it)) => it.status is not :canceled and not present.has_started(it.span))
    .map(((date_id, session)) => OwnDay {
      date_id,
      day: day_to_ask_about(db, user, date_id, session),
      consented: access.own_consent(db, user, date_id),
    })
    .filter(it => it.day is not none or it.consented is not none)
}

// `shown` is the length that was on their screen, and their day may have changed since.
export mutation give(user: User, edit db: State, edit tx: Tx, id: Text, shown: DayLength) {
  // The server always gives a call's user and its change the same id, which a proof can't know.
  claim if succeeds and user.id == (old tx).user_id {
    access.saved_consent(db, user.id, id)
      == max(shown, access.saved_consent(old db, user.id, id) else 0)
  }

  session = open_dates.find_unstarted(db, id, tx.now)
  if day_to_ask_about(db, user, id, session) is none {
    fail calls.invalid("Your consent isn't needed for that date.")
  }

  if access.own_consent(db, user, id) is some(earlier) and shown <= earlier { return }
  db.save_own_consent(tx, id, shown)
}

export mutation withdraw(user: User, edit db: State, edit tx: Tx, id: Text) {
  claim if succeeds and user.id == (old tx).user_id {
    access.saved_consent(db, user.id, id) is none
  }

  _ = open_dates.find_unstarted(db, id, tx.now)
  if access.own_consent(db, user, id) is none { return }
  db.save_own_consent(tx, id, none)
}

fn day_to_ask_about(db: State, user: User, date_id: Str, session: Session) -> DayLength? {
  if db.terms.limits.longest_day_hours is none or session.status is :canceled { return none }
  if db.departments.count_by(it => it.holder, user.id) == 0 { return none }
  if access.availability(db, user.id, session.span).is_away { return none }
  rest.long_day(
    access.own_entries(db, user),
    db.seated_spans(user.id, date_id),
    session.span,
    db.terms.limits,
  )
}
