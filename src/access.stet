// Who may see and do what. An export that takes `Staff` is the chair's alone, and every other test
// of who the user is goes here.
import server/backend { User }
import server/private_rows { Private }
import ../share/rest { DayLength, Rest }
import ../share/schedules { Availability, Entry }
import ../share/spans { Span }
import ./roles
import ./state { Schedule, State }

pub fn is_chair(user: User) -> Bool { roles.with_rank(user.role) is :chair }

pub fn own_entries(db: State, user: User) -> List<Entry> {
  claim result == saved_entries(db, user.id)

  stored = db.schedules.get(user.id) else return []
  stored.read(private_rows.read_as(user.id))?.entries
    else panic("a schedule is saved under its owner's id")
}

// This and `rest_of` are all that anyone else can learn of a schedule. They have none of the notes.
pub fn availability(db: State, person_id: Str, span: Span) -> Availability {
  claim result.is_away == schedules.is_away_during(saved_entries(db, person_id), span)
  claim schedules.is_time_off_for(saved_entries(db, person_id), span, result.time_off)

  stored = db.schedules.get(person_id) else return schedules.availability([], span)
  schedule = stored.read(private_rows.read_as(person_id))
    else panic("a schedule is saved under its owner's id")
  schedules.availability(schedule.entries, span)
}

pub fn own_consent(db: State, user: User, date_id: Str) -> DayLength? {
  claim result == saved_consent(db, user.id, date_id)

  stored = try db.consents.get((date_id, user.id))
  consent =
    stored.read(private_rows.read_as(user.id)) else panic("a consent is saved under its owner's id")
  consent.length
}

// This never gives the day's length or its times, or the length that was consented to. `date_id` is
// none for times that no date has, to which nobody can have consented.
pub fn rest_of(db: State, person_id: Str, date_id: Str?, span: Span) -> Rest {
  claim result == true_rest(db, person_id, date_id, span)

  if db.terms.limits.longest_day_hours is none { return :enough }
  reader = private_rows.read_as(person_id)
  stored = db.schedules.get(person_id) else Private(person_id, Schedule { entries: [] })
  schedule = stored.read(reader) else panic("a schedule is saved under its owner's id")
  (others, limits) = (db.seated_spans(person_id, date_id), db.terms.limits)
  proof rest.order_is_ignored(
    schedule.entries,
    others,
    db.times_seated(person_id, date_id),
    span,
    limits.rest_hours * 60,
  )

  day = rest.long_day(schedule.entries, others, span, limits) else return :enough
  id = date_id else return :short
  given = db.consents.get((id, person_id)) else return :short
  consent = given.read(reader) else panic("a consent is saved under its owner's id")
  if day <= consent.length { :consented } else { :short }
}

pub spec fn true_rest(db: State, person_id: Str, date_id: Str?, span: Span) -> Rest {
  (entries, others) = (saved_entries(db, person_id), db.times_seated(person_id, date_id))
  if not rest.is_short(entries, others, span, db.terms.limits) { return :enough }
  id = date_id else return :short
  agreed = saved_consent(db, person_id, id) else return :short
  gap = db.terms.limits.rest_hours * 60
  if agreed > 48 * 60 or rest.lasts_at_most(entries, others, span, gap, agreed) {
    :consented
  } else {
    :short
  }
}

pub spec fn saved_consent(db: State, person_id: Str, date_id: Str) -> Int? {
  stored = db.consents.row((date_id, person_id)) else return none
  consent = stored.read(private_rows.read_as(stored.owner)) else return none
  consent.length
}

// What someone has entered. Only claims can call this.
pub spec fn saved_entries(db: State, person_id: Str) -> [Entry] {
  stored = db.schedules.row(person_id) else return []
  schedule = stored.read(private_rows.read_as(stored.owner)) else return []
  schedule.entries
}
