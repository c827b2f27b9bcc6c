// Who may see and do what. An export that takes `Staff` is the chair's alone, and every other test
// of who the user is goes here.
import server/backend { User }
import server/private_rows { Private }
import ../share/rest { Rest }
import ../share/schedules { Availability, Entry }
import ../share/spans { Span }
import ./roles
import ./state { Schedule, State }

pub fn is_chair(user: User) -> Bool { roles.with_rank(user.role) is :chair }

pub fn own_entries(db: State, user: User) -> List<Entry> {
  claim result == saved_entries(db, user.id)

  stored = db.schedules.get(user.id) else return []
  stored.read(private_rows.read_as(user.id))?.entries
    else panic("a schedule is saved under its owner's id")
}

// This and `rest_of` are all that anyone else can learn of a schedule. They have none of the notes.
pub fn availability(db: State, person_id: Str, session: Span) -> Availability {
  claim result.is_away == schedules.is_away_during(saved_entries(db, person_id), session)
  claim schedules.is_time_off_for(saved_entries(db, person_id), session, result.time_off)

  stored = db.schedules.get(person_id) else return schedules.availability([], session)
  schedule = stored.read(private_rows.read_as(person_id))
    else panic("a schedule is saved under its owner's id")
  schedules.availability(schedule.entries, session)
}

// This never gives the day's length or its times.
pub fn rest_of(db: State, person_id: Str, date: Span) -> Rest {
  claim result == true_rest(db, person_id, date)

  if db.terms.limits.longest_day_hours is none { return :enough }
  stored = db.schedules.get(person_id) else Private(person_id, Schedule { entries: [] })
  schedule = stored.read(private_rows.read_as(person_id))
    else panic("a schedule is saved under its owner's id")
  day = rest.long_day(schedule.entries, db.sessions_of(person_id), date, db.terms.limits)
  if day is none { :enough } else { :short }
}

pub spec fn true_rest(db: State, person_id: Str, date: Span) -> Rest {
  (entries, sessions) = (saved_entries(db, person_id), db.times_seated(person_id))
  if rest.is_short(entries, sessions, date, db.terms.limits) { :short } else { :enough }
}

// What someone has entered. Only claims can call this.
pub spec fn saved_entries(db: State, person_id: Str) -> [Entry] {
  stored = db.schedules.row(person_id) else return []
  schedule = stored.read(private_rows.read_as(stored.owner)) else return []
  schedule.entries
}
