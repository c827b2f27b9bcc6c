// The terms that the committee works under: its allowance, its clock, and its rules for alternates
// and for rest.
import calls { Edit }
import tzdata
import server/backend { Now, Staff, Tx, User }
import ../share/durations
import ../share/rest { Limits }
import ../share/seating { Preference }
import ../share/spans { Minute, Span }
import ./state { Session, State }
import ./workplace

pub data Terms {
  allowance_hours: state.AllowanceHours,
  zone: Text,
  preference: Preference,
  limits: Limits = Limits {},
}

fn shown(saved: state.Terms) -> Terms {
  Terms {
    allowance_hours: saved.allowance_hours,
    zone: saved.zone,
    preference: saved.preference,
    limits: saved.limits,
  }
}

export query terms(_: User, db: State) -> Terms { shown(db.terms) }
export query zone_names(_: Staff) -> List<Text> { tzdata.names() }

pub type Standing = proposed | confirmed | canceled

// A session or a date that a new zone would start, as the chair is shown it.
pub data Start { id: Text, span: Span, standing: Standing }

spec fn has_session(listed: [Start], id: Str, session: Session) -> Bool {
  any start in listed {
    start.id == id
      and start.span == session.span
      and (start.standing is :proposed) == (session.status is :proposed)
      and (start.standing is :canceled) == (session.status is :canceled)
  }
}

export query would_start(_: Staff, db: State, now: Now, zone: Text) -> List<Start> {
  started_by(db, in_zone(db, zone, now), now)
}

// `agreed` is the list from `would_start` that the chair went ahead with.
export mutation update(
  _: Staff,
  edit db: State,
  edit tx: Tx,
  change: Edit<Terms>,
  agreed: List<Start> = [],
) -> Terms {
  // Nothing starts unless the chair agreed to that one, as it now stands.
  claim every (id, session) in db.sessions.entries() {
    if workplace.has_started(db.terms, session.span, tx.now) {
      workplace.has_started(old db.terms, session.span, tx.now) or has_session(agreed, id, session)
    }
  }

  Terms { allowance_hours, zone, preference, limits } = change.over(shown(db.terms))
  new_terms = state.Terms { ..in_zone(db, zone, tx.now), allowance_hours, preference, limits }
  if allowance_hours * 60 < db.charged_minutes {
    fail calls.invalid(
      "Confirmed sessions already use {durations.text(db.charged_minutes)}.",
      field: "allowance_hours",
    )
  }

  if not started_by(db, new_terms, tx.now).all(start => agreed.has(start)) {
    fail calls.invalid("That zone would start a session or a date, so nothing was saved.")
      .with_code("would_start")
  }

  db.terms = new_terms
  db.revision += 1
  shown(db.terms)
}

// Returns the saved terms, as they'd be after a move to this zone.
fn in_zone(db: State, zone: Str, now: Moment) -> state.Terms {
  if tzdata.load(zone) is none {
    fail calls.invalid("Choose a time zone from the list.", field: "zone")
  }

  if zone == db.terms.zone { return db.terms }
  state.Terms { ..db.terms, zone, started_through: latest_start(db, now) }
}

// Returns what hasn't started, but would have under the new terms.
fn started_by(db: State, new_terms: state.Terms, now: Moment) -> List<Start> {
  claim every (id, session) in db.sessions.entries() {
    if would_begin(db, new_terms, session.span, now) { has_session(result, id, session) }
  }

  // The chair isn't asked about anything else, and the earliest comes first.
  claim every start in result {
    db.sessions.row(start.id)?.span == start.span and would_begin(db, new_terms, start.span, now)
  }

  claim every i in 1..result.size { result[i - 1].span.from <= result[i].span.from }

  (before, after) = (workplace.present(db.terms, now), workplace.present(new_terms, now))
  db.sessions.all()
    .to_list()
    .filter(((_, it)) => after.has_started(it.span) and not before.has_started(it.span))
    .map(((id, session)) => Start { id, span: session.span, standing: standing_of(session.status) })
    .sorted_by(start => start.span.from)
}

spec fn would_begin(db: State, new_terms: state.Terms, span: Span, now: Moment) -> Bool {
  workplace.has_started(new_terms, span, now) and not workplace.has_started(db.terms, span, now)
}

table standing_of(status: state.Status) -> Standing {
  :proposed     => :proposed
  :confirmed(_) => :confirmed
  :canceled     => :canceled
}

// Returns the start of the last session or date to have started, if any has.
fn latest_start(db: State, now: Moment) -> Minute? {
  claim every (_, session) in db.sessions.entries() {
    if workplace.has_started(db.terms, session.span, now) {
      result is some(latest) and session.span.from <= latest
    }
  }

  present = workplace.present(db.terms, now)
  starts = db.sessions.all().to_list().map(((_, session)) => session.span.from)
  starts.filter(start => present.has_reached(start)).max()
}
