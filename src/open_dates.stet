// Whether a date or a session is still open, and for what. Each question has one function here,
// which gives the first obstacle that applies. Whether its people can attend is in planning.stet.
import calls
import ../share/spans { Span }
import ./state { Session, State }
import ./workplace

pub type Obstacle =
  | canceled
  | not_confirmed
  | no_longer_proposed
  | overlap
  | clock_change
  | passed
  | too_late_for_new_times
  | too_late_to_cancel

pub table Obstacle.sentence(self) -> Str {
  :canceled               => "That session has been canceled."
  :not_confirmed          => "That session hasn't been confirmed."
  :no_longer_proposed     => "That date has been confirmed since you saw it, so it can't be removed."
  :overlap                => "It overlaps a confirmed session."
  :clock_change           => "The clocks change during that session. Enter the parts before and after as two."
  :passed                 => "That time has already passed."
  :too_late_for_new_times => "It has started, so its times can't be changed."
  :too_late_to_cancel     => "That session has started, so it can't be canceled."
}

// Refuses the call if there's an obstacle.
pub fn refuse_for(obstacle: Obstacle?) {
  if obstacle is some(it) { fail calls.invalid(it.sentence()) }
}

pub fn find(db: State, id: Str) -> Session {
  db.sessions.get(id) else fail calls.not_found("That date has been removed.")
}

// Its place and its consents can be changed until it starts.
pub fn find_unstarted(db: State, id: Str, now: Moment) -> Session {
  session = find(db, id)
  if workplace.has_started(db.terms, session.span, now) { refuse_for(:passed) }
  session
}

// ## What a chair can still do to a saved date

// This holds whoever is seated.
pub fn obstacle_to_confirming(db: State, id: Str, session: Session, now: Moment) -> Obstacle? {
  if session.status is :canceled { return :canceled }
  obstacle_to_meeting(db, id, session.span, now)
}

// This holds whatever the new times are.
pub fn obstacle_to_retiming(db: State, session: Session, now: Moment) -> Obstacle? {
  if session.status is :canceled { return :canceled }
  if workplace.has_started(db.terms, session.span, now) { return :too_late_for_new_times }
  none
}

// One that's already canceled has none, so that canceling can be repeated.
pub fn obstacle_to_canceling(db: State, session: Session, now: Moment) -> Obstacle? {
  if session.status is :canceled { return none }
  if session.status is :proposed { return :not_confirmed }
  if workplace.has_started(db.terms, session.span, now) { return :too_late_to_cancel }
  none
}

pub fn obstacle_to_removing(session: Session) -> Obstacle? {
  if session.status is :proposed { none } else { :no_longer_proposed }
}

// ## Which times can be used

// Returns why no session can be held at these times. `date_id` is the date that would have them, if
// there is one, since a session doesn't overlap itself.
pub fn obstacle_to_meeting(db: State, date_id: Str?, span: Span, now: Moment) -> Obstacle? {
  if db.has_clash(date_id, span) { return :overlap }
  obstacle_on_the_clock(db, span, now)
}

fn obstacle_on_the_clock(db: State, span: Span, now: Moment) -> Obstacle? {
  if workplace.has_started(db.terms, span, now) { return :passed }
  if not workplace.runs_evenly(db.terms, span) { return :clock_change }
  none
}

// Refuses times that no date may be given. A proposed one may overlap a session. `field` is where
// the form shows a reason that's about more than the end.
pub fn check_new_times(db: State, span: Span, now: Moment, field: Str) {
  if span.minutes() == spans.minutes_a_day {
    fail calls.invalid("A session can't end at the time that it starts.", field: "ends")
  }

  if obstacle_on_the_clock(db, span, now) is some(obstacle) {
    fail calls.invalid(obstacle.sentence(), field: field)
  }

  if db.sessions.all().values().any(other => other.span == span and other.status is not :canceled) {
    fail calls.invalid("That date has already been entered.", field: field)
  }
}

// The obstacles that a proposed date can have while it's still to come, which keep it from being
// ranked. It's tested for a change of the clocks when it's entered, but a new zone can put one in
// it.
pub type Conflict = confirmed_session | clock_change

pub fn conflict_with(db: State, id: Str, span: Span) -> Conflict? {
  if db.has_clash(id, span) { return :confirmed_session }
  if not workplace.runs_evenly(db.terms, span) { return :clock_change }
  none
}
