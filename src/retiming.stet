// Changing the times of a date or a session, which stays the same one.
import calls { Edit }
import time { TimeOfDay }
import server/backend { Staff, Tx }
import ../share/spans { Span }
import ./access
import ./confirming
import ./planning
import ./state { Confirmation, Seat, Session, State }
import ./workplace

pub data Times { starts: TimeOfDay, ends: TimeOfDay }

pub fn times_of(span: Span) -> Times {
  Times { starts: spans.time_of(span.from), ends: spans.time_of(span.to) }
}

// Returns why its times can no longer be changed, if that's so.
pub fn refusal(db: State, session: Session, now: Moment) -> Text? {
  if session.status is :canceled { return "That session has been canceled." }
  if workplace.has_started(db.terms, session.span, now) {
    return "It has started, so its times can't be changed."
  }

  none
}

// What a session would be charged, as things stand at `revision`.
pub data Quote { minutes: Int, revision: Int }

// It doesn't say whether the times would be accepted, which saving them does.
export query quote(_: Staff, db: State, id: Text, times: Times) -> Quote {
  session = planning.find_session(db, id)
  span = on_same_day(session.span, times)

  // Saving the times that it has changes nothing, even if someone's shifts have changed.
  if span == session.span {
    return Quote { minutes: session.charge(), revision: db.revision }
  }

  minutes = session.seats()
    .sum(seat => spans.total_minutes(access.availability(db, seat.person_id, span).time_off))
  Quote { minutes, revision: db.revision }
}

// `revision` is the one that the chair reviewed. Only a session needs it to be the latest, since
// nobody is seated for a proposed date.
export mutation save(
  _: Staff,
  edit db: State,
  edit tx: Tx,
  id: Text,
  revision: Int,
  change: Edit<Times>,
) -> Times {
  session = planning.find_session(db, id)
  if refusal(db, session, tx.now) is some(reason) { fail calls.invalid(reason) }

  times = change.over(times_of(session.span))
  span = on_same_day(session.span, times)
  if span == session.span { return times_of(span) }
  planning.check_new_times(db, span, tx.now, field: "starts")

  var changed = Session { ..session, span }
  if session.status is :confirmed(_) {
    confirming.check_reviewed(db, revision)
    changed.status = :confirmed(confirmation_for(db, id, session, span))
    changed.was = session.span
  }

  db.replace_session(id, session, changed)
  times_of(span)
}

// The same people are confirmed for the new times, so whatever would stop that stops this.
fn confirmation_for(db: State, id: Str, session: Session, span: Span) -> Confirmation {
  if db.has_clash(id, span) { fail calls.invalid("It overlaps a confirmed session.") }
  if not state.is_quorum(db.departments.all().to_list(), session.seats()) {
    fail calls.invalid(
      "The committee has changed since this was confirmed. Review the seats, and confirm it again first."
    )
  }

  var seats = List<Seat>()
  for seat in session.seats() {
    time_off = confirming.time_off_to_attend(db, id, span, seat.person_id)
    seats.push(Seat { ..seat, time_off })
  }

  confirming.within_allowance(db, session, seats)
}

fn on_same_day(saved: Span, times: Times) -> Span {
  spans.on_day(spans.day_of(saved.from), times.starts, times.ends)
}
