// The terms that the committee works under: its allowance, its clock and its rule for alternates.
import calls { Edit }
import tzdata
import server/backend { Staff, Tx, User }
import ../share/durations
import ../share/seating { Preference }
import ../share/spans { Minute }
import ./state { State }
import ./workplace

pub data Terms { allowance_hours: state.AllowanceHours, zone: Text, preference: Preference }

fn shown(saved: state.Terms) -> Terms {
  Terms { allowance_hours: saved.allowance_hours, zone: saved.zone, preference: saved.preference }
}

export query terms(_: User, db: State) -> Terms { shown(db.terms) }
export query zone_names(_: Staff) -> List<Text> { tzdata.names() }

export mutation update(_: Staff, edit db: State, edit tx: Tx, change: Edit<Terms>) -> Terms {
  Terms { allowance_hours, zone, preference } = change.over(shown(db.terms))
  if tzdata.load(zone) is none {
    fail calls.invalid("Choose a time zone from the list.", field: "zone")
  }

  if allowance_hours * 60 < db.charged_minutes {
    fail calls.invalid(
      "Confirmed sessions already use {durations.text(db.charged_minutes)}.",
      field: "allowance_hours",
    )
  }

  started_through = if zone == db.terms.zone {
    db.terms.started_through
  } else {
    latest_start(db, tx.now)
  }

  db.terms = state.Terms { allowance_hours, zone, preference, started_through }
  db.revision += 1
  shown(db.terms)
}

// Returns the start of the last session or date to have started, if any has.
fn latest_start(db: State, now: Moment) -> Minute? {
  claim every (_, session) in db.sessions.entries() {
    if workplace.has_started(db.terms, session.span, now) {
      result is some(latest) and session.span.from <= latest
    }
  }

  present = workplace.present(db.terms, now)
  starts = db.sessions.all().to_list().map(((_, session)) => session.span.from)
  starts.filter(start => present.has_reached(start)).max()
}
