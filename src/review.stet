// What the chair looks at before confirming a session.
import server/backend { Now, User }
import ../share/seating { Bench, Preference }
import ../share/spans { Span }
import ./account
import ./dates { Place }
import ./open_dates
import ./planning
import ./state { State }

// Someone's last change of availability, which a review at `previous_revision` or earlier missed.
pub data Change { person_id: Text, name: Text, previous_revision: Int }

// All that the chair decides on. It's one query, so that `revision` is true of the rest.
pub data Review {
  span: Span,
  place: Place,
  benches: List<Bench>,
  preference: Preference,
  confirmed_ids: List<Text>,  // Who attends, if it has been confirmed before.
  charge: Int?,               // What it's charged, if it has been confirmed.
  minutes_available: Int,     // This includes what the session is already charged.
  refusal: Text?,             // Why it can't be confirmed, whoever is seated.
  can_be_edited: Bool,        // Whether a chair can still change its times and its place.
  revision: Int,
  changes: List<Change>,
}

export query of(_: User, db: State, now: Now, id: Text) -> Review {
  // What the chair is shown is how things stand at the revision that comes with it.
  claim if succeeds {
    result.revision == db.revision
      and db.sessions.row(id)?.span == result.span
      and planning.are_benches_for(db, id, result.span, result.benches)
  }

  session = open_dates.find(db, id)
  Review {
    span: session.span,
    place: dates.shown_place(session),
    benches: planning.benches(db, id, session.span),
    preference: db.terms.preference,
    confirmed_ids: session.seats().map(seat => copy seat.person_id),
    charge: if session.status is :confirmed(made) { made.minutes } else { none },
    minutes_available: db.minutes_left() + session.charge(),
    refusal: open_dates.obstacle_to_confirming(db, id, session, now).map(it => Text(it.sentence())),
    can_be_edited: open_dates.obstacle_to_retiming(db, session, now) is none,
    revision: db.revision,
    changes: db.updates.all().map(row => Change {
      person_id: row.key(),
      name: account.name_of(db, row.key()),
      previous_revision: row.value().previous_revision,
    }),
  }
}
