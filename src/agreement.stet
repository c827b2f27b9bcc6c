// The terms that the committee works under: its allowance, its clock and its rule for alternates.
import calls { Edit }
import tzdata
import server/backend { Staff, User }
import ../share/durations
import ../share/seating { Preference }
import ./state { State }

pub data Terms { allowance_hours: state.AllowanceHours, zone: Text, preference: Preference }

fn shown(saved: state.Terms) -> Terms {
  Terms { allowance_hours: saved.allowance_hours, zone: saved.zone, preference: saved.preference }
}

export query terms(_: User, db: State) -> Terms { shown(db.terms) }
export query zone_names(_: Staff) -> List<Text> { tzdata.names() }

export mutation update(_: Staff, edit db: State, change: Edit<Terms>) -> Terms {
  Terms { allowance_hours, zone, preference } = change.over(shown(db.terms))
  if tzdata.load(zone) is none {
    fail calls.invalid("Choose a time zone from the list.", field: "zone")
  }

  if allowance_hours * 60 < db.charged_minutes {
    fail calls.invalid(
      "Confirmed sessions already use {durations.text(db.charged_minutes)}.",
      field: "allowance_hours",
    )
  }

  db.terms = state.Terms { allowance_hours, zone, preference }
  db.revision += 1
  shown(db.terms)
}
