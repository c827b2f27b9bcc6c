// What the server saves. rules.stet says how it may change.
//
// The rules and the mutations share several functions here. A mistake in one would be in both, so
// each has a claim of its own.
part rules

import server/members
import server/private_rows { Private }
import server/saved_state
import server/store
import ../share/rest { DayLength, Limits }
import ../share/schedules { Entry }
import ../share/seating { Post, Preference }
import ../share/spans { Minute, Span }
import ./access
import ./roles { Role }
import ./workplace

// A form shows the message that follows each `where`. A name or a place that an earlier release
// saved may have control characters, so it goes through `lines.flatten` before it's shown.
pub type UserName = Text
  where not it.is_blank() and it.char_count() <= 100, "Enter a name of up to 100 characters."

pub type DepartmentName = Text
  where not it.is_blank() and it.char_count() <= 60, "Enter a name of up to 60 characters."

pub type AllowanceHours = Int
  where 0 <= it <= 1_000_000, "Enter a whole number of hours, up to a million."

pub data Terms {
  allowance_hours: AllowanceHours = 0,
  zone: Text = "UTC",
  preference: Preference = :delegates_first,
  // The start of the last session to have started before the zone was changed. That time stays
  // passed, whatever the new zone's clock shows.
  started_through: Minute? = none,
  limits: Limits = Limits {},
}

pub data Department { name: DepartmentName, delegate_id: Text? = none, alternate_id: Text? = none }
  where delegate_id is none or delegate_id != alternate_id

pub fn Department.holder(self, post: Post) -> Text? {
  claim result == if post is :delegate { @delegate_id } else { @alternate_id }

  match post {
    :delegate => @delegate_id
    :alternate => @alternate_id
  }
}

// This is unique, so nobody can speak for two departments.
pub data DepartmentIndexes { holder: store.Index<Text> }

pub DepartmentIndexes is store.Indexes<Text, Department> {
  fn add_keys(edit self, _id: Text, department: Department) {
    if department.delegate_id is some(id) { @holder.add_unique(id) }
    if department.alternate_id is some(id) { @holder.add_unique(id) }
  }
}

pub data Schedule { entries: List<Entry> }

// The longest day that someone has agreed to, for one date.
pub data Consent { length: DayLength }

// When someone last changed their schedule, if they have, and the State's revision just before they
// last changed that or a consent.
pub data Update { at: Moment?, previous_revision: Int }

pub type Place = Text where it.char_count() <= 100, "Keep the place to 100 characters."

// This keeps the department's name, so that it still makes sense if that's removed.
pub data Seat {
  department_id: Text,
  department: Text,
  person_id: Text,
  post: Post,
  time_off: List<Span>,
}

pub fn minutes_of(seats: [Seat]) -> Int {
  claim result == seats.sum(seat => spans.length(seat.time_off))

  seats.sum(seat => spans.total_minutes(seat.time_off))
}

// What the chair confirmed, which later changes to schedules don't alter.
pub data Confirmation { seats: List<Seat>, minutes: Size, reviewed_revision: Int }

pub type Status = proposed | confirmed(Confirmation) | canceled

pub data Session {
  span: Span,
  place: Place,
  status: Status,
  was: Span? = none,  // Its times before the latest change, if that came after it was confirmed.
}

pub fn Session.charge(self) -> Size {
  claim match @status {
    :confirmed(made) => result == made.minutes
    :proposed | :canceled => result == 0
  }

  if @status is :confirmed(confirmation) { confirmation.minutes } else { 0 }
}

pub fn Session.seats(self) -> List<Seat> {
  if @status is :confirmed(confirmation) { confirmation.seats } else { [] }
}

pub type State {
  pub terms: Terms = Terms {},
  // By user id. Show these to others, and not email addresses.
  pub names: store.Table<Text, UserName> = store.Table(),
  // The id of the chair who last invited each person, by user id. An invitation that was sent
  // before this table was added has no row.
  pub inviters: store.Table<Text, Text> = store.Table(),
  // By id, which puts the oldest first.
  pub departments: store.Table<Text, Department, store.InMemory, DepartmentIndexes> = store.Table(),
  pub schedules: store.Table<Text, Private<Schedule>> = store.Table(),  // by user id
  pub updates: store.Table<Text, Update> = store.Table(),               // by user id
  pub sessions: store.Table<Text, Session> = store.Table(),             // by id
  // By the date's id, and then the user's.
  pub consents: store.Table<(Text, Text), Private<Consent>> = store.Table(),
  pub charged_minutes: Int = 0,
  // This dates a review. It goes up with each change that `outdates_reviews` lists, in rules.stet.
  pub revision: Int = 0,
}

pub State is store.Tables

pub fn State.minutes_left(self) -> Int { @terms.allowance_hours * 60 - @charged_minutes }

// Whether a confirmed session, apart from any with this id, overlaps `span`.
pub fn State.has_clash(self, id: Str?, span: Span) -> Bool {
  claim result != every (other_id, other) in @sessions.entries() {
    other_id == id
      or other.status is not :confirmed(_)
      or other.span.to <= span.from
      or span.to <= other.span.from
  }

  @sessions.all()
    .to_list()
    .any(
      ((other_id, other)) => other_id != id
        and other.status is :confirmed(_)
        and other.span.overlaps(span)
    )
}

// Returns the times of the confirmed sessions that seat this person, apart from the one with
// `date_id`. A day is worked out for the times that a date would have, and not those that it
// leaves.
pub fn State.seated_spans(self, person_id: Str, date_id: Str?) -> List<Span> {
  claim every span in result { @times_seated(person_id, date_id).has(span) }
  claim every span in @times_seated(person_id, date_id) { result.has(span) }

  // This runs for each person on each date, so it reads the rows without copying them.
  var found = List<Span>()
  for row in @sessions.all() {
    invariant every span in found {
      any (id, session) in @sessions.entries() {
        id != date_id and session.span_if_seating(person_id) == span
      }
    }

    invariant every (id, session) in @sessions.entries() {
      _rest.rows_left().has(id)
        or id == date_id
        or if session.span_if_seating(person_id) is some(span) { found.has(span) }
    }

    if row.read(it => it.span_if_seating(person_id)) is some(span) and row.key() != date_id {
      found.push(span)
    }
  }

  found
}

fn Session.span_if_seating(self, person_id: Str) -> Span? {
  :confirmed(made) = @status else return none
  if made.seats.any(seat => seat.person_id == person_id) { @span } else { none }
}

pub spec fn State.times_seated(self, person_id: Str, date_id: Str?) -> [Span] {
  @sessions.entries()
    .filter(
      ((id, it)) => id != date_id
        and it.status is :confirmed(made)
        and any seat in made.seats { seat.person_id == person_id }
    )
    .map(((_, it)) => it.span)
}

// The new revision keeps a co-chair from undoing this from a screen that doesn't show it.
pub fn State.replace_session(edit self, id: Str, saved: Session, take changed: Session) {
  @charged_minutes += changed.charge() - saved.charge()
  @sessions.put(id, changed)
  @revision += 1
}

pub fn State.save_own_schedule(edit self, tx: saved_state.Tx, take entries: List<Entry>) {
  @schedules.put(tx.user_id, Private(tx.user_id, Schedule { entries }))
  @record_update(tx.user_id, tx.now)
}

// With no length, it's withdrawn.
pub fn State.save_own_consent(edit self, tx: saved_state.Tx, date_id: Str, length: DayLength?) {
  match length {
    some(agreed) =>
      @consents.put((date_id, tx.user_id), Private(tx.user_id, Consent { length: agreed }))
    none => @consents.remove((date_id, tx.user_id))
  }

  @record_update(tx.user_id, @updates.get(tx.user_id)?.at)
}

fn State.record_update(edit self, user_id: Str, schedule_changed_at: Moment?) {
  @updates.put(user_id, Update { at: schedule_changed_at, previous_revision: @revision })
  @revision += 1
}

pub const database = saved_state.Database<State>.new()

// Users sign in with an email address that they've shown is theirs. Their session is in a cookie.
pub const store_options: saved_state.Options = saved_state.Options {
  members: members.Options {
    token_transport: :cookie,
    names: :confirmed_emails,
    // So that a chair who leaves can be removed by another.
    top_role: Role.chair.rank(),
  },
}
