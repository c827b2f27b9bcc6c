// The sessions that the chair has confirmed, and who needs time off for each.
import server/backend { Now, User }
import ../share/lines { Line }
import ../share/seating { Bench, Post }
import ../share/spans { Span }
import ./access
import ./account
import ./planning
import ./state { Seat, Session, State }
import ./workplace { Present }

pub type Stage = upcoming | held | canceled

// The employer's request gives each of these one line.
pub data Attendee {
  key id: Text,
  name: Line,
  department: Line,
  post: Post,
  time_off: List<Span>,
  lacks_shifts: Bool,  // It's still to come, and they've entered no shifts that far ahead.
  lacks_rest: Bool,    // It's still to come, and they're short of rest without consent.
}

pub data Booking {
  key id: Text,
  span: Span,
  was: Span?,  // Its earlier times, if they were changed after it was confirmed, until it starts.
  place: Text,
  stage: Stage,
  attendees: List<Attendee>,
  minutes: Int,
  // What has changed since it was confirmed, if it's still to come. A lack of rest flags it too,
  // but isn't among these, since the request's dialog shows them.
  problems: List<Text>,
}

// Gives the earliest first. A canceled session is listed until its time, so that nobody turns up.
export query list(_: User, db: State, now: Now) -> List<Booking> {
  claim succeeds and every shown in result {
    db.sessions.row(shown.id) is some(session) and shows(shown, session)
  }

  claim succeeds and every shown in result {
    marks_rest(db, shown, not workplace.has_started(db.terms, shown.span, now))
  }

  claim succeeds and every shown in result {
    db.sessions.row(shown.id) is some(session)
      and shown.was
        == if workplace.has_started(db.terms, session.span, now) { none } else { session.was }
  }

  present = workplace.present(db.terms, now)
  db.sessions.all()
    .to_list()
    .filter_map(
      ((id, session)) => stage_of(session, present)
        .map(stage => booking(db, id, session, stage, present))
    )
    .sorted_by(it => it.span.from)
}

// Whether it has the people, the time off and the charge that were confirmed.
spec fn shows(shown: Booking, session: Session) -> Bool {
  :confirmed(made) = session.status else return shown.attendees.is_empty() and shown.minutes == 0
  shown.span == session.span
    and shown.minutes == made.minutes
    and shown.attendees.size == made.seats.size
    and every i, seat in made.seats {
      shown.attendees[i].id == seat.person_id and shown.attendees[i].time_off == seat.time_off
    }
}

// Whether it marks just those who are short of rest without consent, and only while it's to come.
spec fn marks_rest(db: State, shown: Booking, is_to_come: Bool) -> Bool {
  every person in shown.attendees {
    person.lacks_rest
      == (is_to_come and access.true_rest(db, person.id, shown.id, shown.span) is :short)
  }
}

fn stage_of(session: Session, present: Present) -> Stage? {
  match session.status {
    :confirmed(_) => if present.has_reached(session.span.from) { :held } else { :upcoming }
    :canceled if not present.has_reached(session.span.to) => :canceled
    :canceled | :proposed => none
  }
}

fn booking(db: State, id: Str, session: Session, stage: Stage, present: Present) -> Booking {
  claim result.id == id and shows(result, session)
  claim result.span == session.span and marks_rest(db, result, stage is :upcoming)
  claim result.was == if present.has_reached(session.span.from) { none } else { session.was }

  attendees = session.seats().map(seat => Attendee {
    id: seat.person_id,
    name: account.name_of(db, seat.person_id),
    department: lines.flatten(seat.department),
    post: seat.post,
    time_off: seat.time_off,
    lacks_shifts: stage is :upcoming
      and not access.availability(db, seat.person_id, session.span).has_entered_shifts,
    lacks_rest: stage is :upcoming
      and access.rest_of(db, seat.person_id, id, session.span) is :short,
  })

  problems: List<Text> = if stage is :upcoming { problems_with(db, id, session) } else { [] }
  Booking {
    id,
    span: session.span,
    was: if present.has_reached(session.span.from) { none } else { session.was },
    place: lines.flatten(session.place),
    stage,
    attendees,
    minutes: session.charge(),
    problems,
  }
}

fn problems_with(db: State, id: Str, session: Session) -> List<Text> {
  (seats, benches) = (session.seats(), planning.benches(db, id, session.span))
  var problems =
    seats.filter_map(seat => problem_with(seat, account.name_of(db, seat.person_id), benches))
  for bench in benches {
    if not seats.any(seat => seat.department_id == bench.department_id) {
      problems.push("Nobody is seated for {bench.department}.")
    }
  }

  // It was confirmed in another zone, and its minutes may no longer be the true ones.
  if not workplace.runs_evenly(db.terms, session.span) {
    problems.push("In this time zone, the clocks change during it.")
  }

  problems
}

fn problem_with(seat: Seat, name: Str, benches: [Bench]) -> Text? {
  department = lines.flatten(seat.department)
  bench = benches.first_where(it => it.department_id == seat.department_id)
    else return "{department} is no longer a department."
  people = bench.people()
  person = people.first_where(it => it.id == seat.person_id)
    else return "{name} no longer speaks for {department}."
  if person.availability.is_away { return "{name} is now away." }
  if person.availability.time_off != seat.time_off { return "{name}'s shifts have changed." }
  none
}
