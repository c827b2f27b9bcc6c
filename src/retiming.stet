// Changing the times of a date, which stays the same date.
import calls { Edit }
import time { TimeOfDay }
import server/backend { Staff, Tx }
import ../share/spans { Span }
import ./planning
import ./state { Session, State }
import ./workplace

pub data Times { starts: TimeOfDay, ends: TimeOfDay }

pub fn times_of(span: Span) -> Times {
  Times { starts: spans.time_of(span.from), ends: spans.time_of(span.to) }
}

// Returns why its times can no longer be changed, if that's so.
pub fn refusal(db: State, session: Session, now: Moment) -> Text? {
  if session.status is :canceled { return "That session has been canceled." }
  if session.status is :confirmed(_) { return "That date has been confirmed." }
  if workplace.has_started(db.terms, session.span, now) {
    return "It has started, so its times can't be changed."
  }

  none
}

export mutation save(
  _: Staff,
  edit db: State,
  edit tx: Tx,
  id: Text,
  change: Edit<Times>,
) -> Times {
  session = planning.find_session(db, id)
  if refusal(db, session, tx.now) is some(reason) { fail calls.invalid(reason) }

  times = change.over(times_of(session.span))
  span = on_same_day(session.span, times)
  if span == session.span { return times_of(span) }
  planning.check_new_times(db, span, tx.now, field: "starts")

  db.replace_session(id, session, Session { ..session, span })
  times_of(span)
}

fn on_same_day(saved: Span, times: Times) -> Span {
  spans.on_day(spans.day_of(saved.from), times.starts, times.ends)
}
