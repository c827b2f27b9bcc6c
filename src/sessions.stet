// The sessions that the chair has confirmed, and who needs time off for each.
import server/backend { Now, User }
import ../share/flags { Flag }
import ../share/lines { Line }
import ../share/seating { Bench, Post }
import ../share/spans { Span }
import ./access
import ./account
import ./planning
import ./state { Seat, Session, State }
import ./workplace { Present }

pub type Stage = upcoming | held | canceled

// The employer's request gives each of these one line.
pub data Attendee {
  key id: Text,
  name: Line,
  department: Line,
  post: Post,
  time_off: List<Span>,
  lacks_shifts: Bool,  // It's still to come, and they've entered no shifts that far ahead.
}

pub data Booking {
  key id: Text,
  span: Span,
  was: Span?,  // Its earlier times, if they were changed after it was confirmed, until it starts.
  place: Text,
  stage: Stage,
  attendees: List<Attendee>,
  minutes: Int,
  flags: List<Flag>,  // Only a session that's still to come has any.
}

// Gives the earliest first. A canceled session is listed until its time, so that nobody turns up.
export query list(_: User, db: State, now: Now) -> List<Booking> {
  claim succeeds and every shown in result {
    db.sessions.row(shown.id) is some(session) and shows(shown, session)
  }

  claim succeeds and every shown in result {
    marks_rest(db, shown, not workplace.has_started(db.terms, shown.span, now))
  }

  claim succeeds and every shown in result {
    db.sessions.row(shown.id) is some(session)
      and shown.was
        == if workplace.has_started(db.terms, session.span, now) { none } else { session.was }
  }

  present = workplace.present(db.terms, now)
  db.sessions.all()
    .to_list()
    .filter_map(
      ((id, session)) => stage_of(session, present)
        .map(stage => booking(db, id, session, stage, present))
    )
    .sorted_by(it => it.span.from)
}

// Whether it has the people, the time off and the charge that were confirmed.
spec fn shows(shown: Booking, session: Session) -> Bool {
  :confirmed(made) = session.status else return shown.attendees.is_empty() and shown.minutes == 0
  shown.span == session.span
    and shown.minutes == made.minutes
    and shown.attendees.size == made.seats.size
    and every i, seat in made.seats {
      shown.attendees[i].id == seat.person_id and shown.attendees[i].time_off == seat.time_off
    }
}

// Whether its flags name just those seated who are short of rest without consent, and only while
// it's to come.
spec fn marks_rest(db: State, shown: Booking, is_to_come: Bool) -> Bool {
  every person_id: Text {
    is_flagged_for_rest(shown.flags, person_id)
      == (is_to_come
        and (any person in shown.attendees { person.id == person_id })
        and access.true_rest(db, person_id, shown.id, shown.span) is :short)
  }
}

spec fn is_flagged_for_rest(found: [Flag], person_id: Str) -> Bool {
  any flag in found { flag is :short_of_rest(id, _) and id == person_id }
}

fn stage_of(session: Session, present: Present) -> Stage? {
  match session.status {
    :confirmed(_) => if present.has_started(session.span) { :held } else { :upcoming }
    :canceled if not present.has_reached(session.span.to) => :canceled
    :canceled | :proposed => none
  }
}

fn booking(db: State, id: Str, session: Session, stage: Stage, present: Present) -> Booking {
  claim result.id == id and shows(result, session)
  claim result.span == session.span and marks_rest(db, result, stage is :upcoming)
  claim result.was == if present.has_started(session.span) { none } else { session.was }

  attendees = session.seats().map(seat => Attendee {
    id: seat.person_id,
    name: account.name_of(db, seat.person_id),
    department: lines.flatten(seat.department),
    post: seat.post,
    time_off: seat.time_off,
    lacks_shifts: stage is :upcoming
      and not access.availability(db, seat.person_id, session.span).has_entered_shifts,
  })

  Booking {
    id,
    span: session.span,
    was: if present.has_started(session.span) { none } else { session.was },
    place: lines.flatten(session.place),
    stage,
    attendees,
    minutes: session.charge(),
    flags: if stage is :upcoming { flags_for(db, id, session) } else { [] },
  }
}

fn flags_for(db: State, id: Str, session: Session) -> List<Flag> {
  claim every person_id: Text {
    is_flagged_for_rest(result, person_id)
      == ((any seat in session.seats() { seat.person_id == person_id })
        and access.true_rest(db, person_id, id, session.span) is :short)
  }

  var found = changes_since_confirmed(db, id, session)
  for seat in session.seats() {
    if access.rest_of(db, seat.person_id, id, session.span) is :short {
      found.push(:short_of_rest(seat.person_id, account.name_of(db, seat.person_id)))
    }
  }

  found
}

fn changes_since_confirmed(db: State, id: Str, session: Session) -> List<Flag> {
  claim every flag in result { flag is not :short_of_rest(_, _) }

  (seats, benches) = (session.seats(), planning.benches(db, id, session.span))
  var found =
    seats.filter_map(seat => change_to(seat, account.name_of(db, seat.person_id), benches))
  for bench in benches {
    if not seats.any(seat => seat.department_id == bench.department_id) {
      found.push(:nobody_seated(bench.department))
    }
  }

  // It was confirmed in another zone, and its minutes may no longer be the true ones.
  if not workplace.runs_evenly(db.terms, session.span) { found.push(:clock_change) }
  found
}

// Returns the first way in which a seat is no longer as it was confirmed, if there is one.
fn change_to(seat: Seat, name: Str, benches: [Bench]) -> Flag? {
  department = lines.flatten(seat.department)
  bench = benches.first_where(it => it.department_id == seat.department_id)
    else return :department_removed(department)
  people = bench.people()
  person =
    people.first_where(it => it.id == seat.person_id) else return :post_lost(name, department)
  if person.availability.is_away { return :away(name) }
  if person.availability.time_off != seat.time_off { return :shifts_changed(name) }
  none
}
