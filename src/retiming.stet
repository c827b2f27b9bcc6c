// Changing the times of a date or a session, which stays the same one.
import calls { Edit }
import time { Date }
import server/backend { Staff, Tx }
import ../share/schedules
import ../share/spans { Span, Times }
import ./access
import ./confirming
import ./open_dates
import ./state { Confirmation, Seat, Session, State }

spec fn charge_at(db: State, session: Session, span: Span) -> Int {
  :confirmed(made) = session.status else return 0
  if span == session.span {
    made.minutes
  } else {
    confirming.minutes_on_shift(db, span, made.seats)
  }
}

// What a session would be charged, as things stand at `revision`.
pub data Quote { minutes: Int, revision: Int }

// It doesn't say whether the times would be accepted, which saving them does.
export query quote(_: Staff, db: State, id: Text, times: Times) -> Quote {
  claim if succeeds {
    result.revision == db.revision
      and db.sessions.row(id) is some(session)
      and result.minutes == charge_at(db, session, on_same_day(session.span, times))
  }

  session = open_dates.find(db, id)
  span = on_same_day(session.span, times)

  // Saving the times that it has changes nothing, even if someone's shifts have changed.
  if span == session.span {
    return Quote { minutes: session.charge(), revision: db.revision }
  }

  minutes = session.seats()
    .sum(seat => spans.total_minutes(access.availability(db, seat.person_id, span).time_off))
  Quote { minutes, revision: db.revision }
}

// `revision` is the one that the chair reviewed. Only a session needs it to be the latest, since
// nobody is seated for a proposed date.
export mutation save(
  _: Staff,
  edit db: State,
  edit tx: Tx,
  id: Text,
  revision: Int,
  change: Edit<Times>,
) -> Times {
  // No other date or session is touched, and nor is anyone's consent.
  claim every other_id: Text {
    other_id == id or db.sessions.row(other_id) == (old db).sessions.row(other_id)
  }

  claim identical(db.consents, old db.consents)

  // It starts on the same day of the calendar.
  claim every day: Date {
    if (old db).sessions.row(id) is some(previous) and starts_on(previous.span, day) {
      db.sessions.row(id) is some(changed) and starts_on(changed.span, day)
    }
  }

  // A session is charged just what `quote` gives for these times, at the revision that was sent.
  claim if succeeds {
    (old db).sessions.row(id) is some(previous)
      and db.sessions.row(id) is some(changed)
      and changed.charge() == charge_at(old db, previous, changed.span)
      and if changed.span == previous.span {
        identical(db, old db)
      } else if previous.status is :confirmed(_) {
        revision == old db.revision and changed.was == previous.span
      } else {
        changed.was == previous.was
      }
  }

  // Nobody is moved into an absence, or loses their sleep without having chosen to.
  claim if succeeds
      and db.sessions.row(id) is some(Session { span, status: :confirmed(made), .. })
      and (old db).sessions.row(id)?.span != span {
    every seat in made.seats {
      not schedules.is_away_during(access.saved_entries(old db, seat.person_id), span)
        and confirming.keeps_their_sleep(old db, id, span, seat.person_id)
    }
  }

  session = open_dates.find(db, id)
  open_dates.refuse_for(open_dates.obstacle_to_retiming(db, session, tx.now))

  times = change.over(session.span.times())
  span = on_same_day(session.span, times)
  if span == session.span { return span.times() }
  open_dates.check_new_times(db, span, tx.now, field: "starts")

  var changed = Session { ..session, span }
  if session.status is :confirmed(_) {
    confirming.check_reviewed(db, revision)
    changed.status = :confirmed(confirmation_for(db, id, session, span))
    changed.was = session.span
  }

  db.replace_session(id, session, changed)
  span.times()
}

// The same people are confirmed for the new times, so whatever would stop that stops this.
fn confirmation_for(db: State, id: Str, session: Session, span: Span) -> Confirmation {
  if db.has_clash(id, span) { open_dates.refuse_for(:overlap) }
  if not state.is_quorum(db.departments.all().to_list(), session.seats()) {
    fail calls.invalid(
      "The committee has changed since this was confirmed. Review the seats, and confirm it again first."
    )
  }

  confirming.within_allowance(db, session, seats_at(db, id, span, session.seats()))
}

fn seats_at(db: State, id: Str, span: Span, seats: [Seat]) -> List<Seat> {
  claim if succeeds {
    result.size == seats.size and every i, seat in result {
      seat == Seat { ..seats[i], time_off: seat.time_off }
        and state.fits_schedule(db, span, seat)
        and not schedules.is_away_during(access.saved_entries(db, seat.person_id), span)
        and access.true_rest(db, seat.person_id, id, span) is not :short
    }
  }

  claim if succeeds {
    result.sum(seat => spans.length(seat.time_off)) == confirming.minutes_on_shift(db, span, seats)
  }

  var moved = List<Seat>()
  for seat in seats {
    time_off = confirming.time_off_to_attend(db, id, span, seat.person_id)
    moved.push(Seat { ..seat, time_off })
  }

  moved
}

fn on_same_day(saved: Span, times: Times) -> Span { spans.on_day(spans.day_of(saved.from), times) }

spec fn starts_on(span: Span, day: Date) -> Bool {
  span.from.floor_div(1440) == time.epoch_day(day)
}
