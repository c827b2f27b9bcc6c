// Confirming a session, and canceling one.
part confirming_spec

import calls
import server/backend { Staff, Tx }
import ../share/durations
import ../share/lines
import ../share/rest
import ../share/schedules
import ../share/seating { Post }
import ../share/spans { Span }
import ./access
import ./account
import ./open_dates
import ./state { Confirmation, Department, Seat, Session, State }
import ./workplace

// `revision` is the one that the chair reviewed, and `attendee_ids` are the people whom they saw
// seated. Confirming a session again replaces its people and its charge.
export mutation confirm(
  _: Staff,
  edit db: State,
  edit tx: Tx,
  id: Text,
  revision: Int,
  attendee_ids: List<Text>,
) {
  // The rules only see what's saved, so these two tie that to what the chair sent.
  claim if succeeds { revision == old db.revision }
  claim if succeeds {
    db.sessions.row(id)?.status is some(:confirmed(made))
      and made.reviewed_revision == revision
      and made.seats.size == attendee_ids.size
      and every seat in made.seats { attendee_ids.has(seat.person_id) }
  }

  // The charge is the minutes of the session that those seated would have spent at work.
  claim if succeeds {
    db.sessions.row(id) is some(Session { span, status: :confirmed(made), .. })
      and made.minutes == minutes_on_shift(old db, span, made.seats)
  }

  // Whoever is seated gets their sleep, unless they'd be at work anyway or chose otherwise.
  claim if succeeds {
    db.sessions.row(id) is some(Session { span, status: :confirmed(made), .. })
      and every seat in made.seats { keeps_their_sleep(old db, id, span, seat.person_id) }
  }

  // A server that refused everything would keep every rule, but not this.
  claim if is_sound(old db, (old tx).now, id, revision, attendee_ids) { succeeds }

  session = open_dates.find(db, id)
  open_dates.refuse_for(open_dates.obstacle_to_confirming(db, id, session, tx.now))
  check_reviewed(db, revision)

  seats = seats_for(db, id, session.span, db.departments.all().to_list(), attendee_ids)
  confirmation = within_allowance(db, session, seats)
  db.replace_session(id, session, Session { ..session, status: :confirmed(confirmation) })
}

pub fn check_reviewed(db: State, revision: Int) {
  if revision != db.revision {
    fail calls.invalid("Availability or plans have changed since you opened this. Review it again.")
      .with_code("review_again")
  }
}

// The seats' charge takes the place of the one that `session` has.
pub fn within_allowance(db: State, session: Session, take seats: List<Seat>) -> Confirmation {
  minutes = state.minutes_of(seats)
  shortfall = minutes - (db.minutes_left() + session.charge())
  if shortfall > 0 {
    fail calls.invalid("The allowance is short by {durations.text(shortfall)}.")
  }

  Confirmation { seats, minutes, reviewed_revision: db.revision }
}

export mutation cancel(_: Staff, edit db: State, edit tx: Tx, id: Text) {
  session = open_dates.find(db, id)
  open_dates.refuse_for(open_dates.obstacle_to_canceling(db, session, tx.now))
  if session.status is :canceled { return }
  db.replace_session(id, session, Session { ..session, status: :canceled })
}

fn seats_for(
  db: State,
  date_id: Str,
  span: Span,
  departments: [(Text, Department)],
  attendee_ids: [Text],
) -> List<Seat> {
  claim succeeds == makes_quorum(db, date_id, span, departments, attendee_ids)
  claim if succeeds {
    minutes_on_shift(db, span, result) == cost(db, span, departments, attendee_ids)
  }

  claim if succeeds {
    result.size == departments.size and result.size > 0 and every i in 0..result.size {
      result[i].department_id == departments[i].0
        and departments[i].1.holder(result[i].post) == result[i].person_id
        and state.fits_schedule(db, span, result[i])
        and access.true_rest(db, result[i].person_id, date_id, span) is not :short
    }
  }

  claim if succeeds {
    result.size == attendee_ids.size and every seat in result { attendee_ids.has(seat.person_id) }
  }

  claim if succeeds {
    result.sum(seat => spans.length(seat.time_off)) == minutes_on_shift(db, span, result)
  }

  if departments.is_empty() { fail calls.invalid("Add the committee's departments first.") }

  var seats = List<Seat>()
  for (id, department) in departments {
    seats.push(seat_for(db, date_id, span, id, department, attendee_ids))
  }

  if attendee_ids.size != seats.size {
    fail calls.invalid("Only one person from each department can be seated.")
  }

  seats
}

fn seat_for(
  db: State,
  date_id: Str,
  span: Span,
  department_id: Str,
  department: Department,
  attendee_ids: [Text],
) -> Seat {
  claim succeeds
    == (sole_attendee(department, attendee_ids) is some(id)
      and not schedules.is_away_during(access.saved_entries(db, id), span)
      and access.true_rest(db, id, date_id, span) is not :short)
  claim if succeeds { sole_attendee(department, attendee_ids) == result.person_id }

  attending = Post.all.filter(post => department.holder(post) is some(id) and attendee_ids.has(id))
  [post] = attending
    else fail calls.invalid("Seat exactly one person from {lines.flatten(department.name)}.")
  person_id = department.holder(post) else panic("only a post that's filled can attend")
  time_off = time_off_to_attend(db, date_id, span, person_id)
  Seat { department_id, department: department.name, person_id, post, time_off }
}

// Refuses someone who can't be seated at these times.
pub fn time_off_to_attend(db: State, date_id: Str, span: Span, person_id: Str) -> List<Span> {
  availability = access.availability(db, person_id, span)
  if availability.is_away {
    fail calls.invalid("{account.name_of(db, person_id)} is away then.")
  }

  if access.rest_of(db, person_id, date_id, span) is :short {
    fail calls.invalid("{account.name_of(db, person_id)} is short of rest, and hasn't consented.")
  }

  availability.time_off
}
