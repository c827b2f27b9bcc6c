// The terms that the committee works under: its allowance, its clock and its rule for alternates.
import calls { Edit }
import tzdata
import server/backend { Staff, Tx, User }
import ../share/durations
import ../share/seating { Preference }
import ../share/spans { Minute, Span }
import ./state { Session, State }
import ./workplace

pub data Terms { allowance_hours: state.AllowanceHours, zone: Text, preference: Preference }

fn shown(saved: state.Terms) -> Terms {
  Terms { allowance_hours: saved.allowance_hours, zone: saved.zone, preference: saved.preference }
}

export query terms(_: User, db: State) -> Terms { shown(db.terms) }
export query zone_names(_: Staff) -> List<Text> { tzdata.names() }

pub type Standing = proposed | confirmed | canceled

// A session or a date that a new zone would start, as the chair is shown it.
pub data Start { id: Text, span: Span, standing: Standing }

spec fn has_session(listed: [Start], id: Str, session: Session) -> Bool {
  any start in listed {
    start.id == id
      and start.span == session.span
      and (start.standing is :proposed) == (session.status is :proposed)
      and (start.standing is :canceled) == (session.status is :canceled)
  }
}

// `agreed` is what the chair was told that the new zone would start.
export mutation update(
  _: Staff,
  edit db: State,
  edit tx: Tx,
  change: Edit<Terms>,
  agreed: List<Start> = [],
) -> Terms {
  // Nothing starts unless the chair agreed to that one, as it now stands.
  claim every (id, session) in db.sessions.entries() {
    if workplace.has_started(db.terms, session.span, tx.now) {
      workplace.has_started(old db.terms, session.span, tx.now) or has_session(agreed, id, session)
    }
  }

  Terms { allowance_hours, zone, preference } = change.over(shown(db.terms))
  if tzdata.load(zone) is none {
    fail calls.invalid("Choose a time zone from the list.", field: "zone")
  }

  if allowance_hours * 60 < db.charged_minutes {
    fail calls.invalid(
      "Confirmed sessions already use {durations.text(db.charged_minutes)}.",
      field: "allowance_hours",
    )
  }

  started_through = if zone == db.terms.zone {
    db.terms.started_through
  } else {
    latest_start(db, tx.now)
  }

  db.terms = state.Terms { allowance_hours, zone, preference, started_through }
  db.revision += 1
  shown(db.terms)
}

// Returns the start of the last session or date to have started, if any has.
fn latest_start(db: State, now: Moment) -> Minute? {
  claim every (_, session) in db.sessions.entries() {
    if workplace.has_started(db.terms, session.span, now) {
      result is some(latest) and session.span.from <= latest
    }
  }

  present = workplace.present(db.terms, now)
  starts = db.sessions.all().to_list().map(((_, session)) => session.span.from)
  starts.filter(start => present.has_reached(start)).max()
}
