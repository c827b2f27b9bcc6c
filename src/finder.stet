// What other times would cost, for when the chair wants to make a counter-proposal.
import time { Date }
import server/backend { Now, Staff }
import ../share/seating
import ../share/spans { Span }
import ./open_dates
import ./planning
import ./state { State }
import ./workplace

pub type SessionHours = Int where 1 <= it <= 12, "Choose from 1 to 12 hours."

// A time is closed if it has passed, if it overlaps a confirmed session, or if the clocks change in
// it.
pub type Outcome = costs(Int) | needs_consent | no_quorum | closed

pub data Slot { span: Span, outcome: Outcome }
pub data Day { date: Date, slots: List<Slot> }

const days_searched = 14
const start_hours = [7, 8, 9, 10, 11, 12, 13, 14, 15, 16, 17, 18]

export query search(_: Staff, db: State, now: Now, from: Date?, hours: SessionHours) -> List<Day> {
  first_day = from else workplace.today(db.terms, now)
  first_day.through(first_day.plus_days(days_searched - 1) else first_day).map(date => {
    midnight = spans.whole_day(date).from
    slots = start_hours.map(hour => {
      span = Span { from: midnight + hour * 60, to: midnight + (hour + hours) * 60 }
      Slot { span, outcome: outcome_of(db, span, now) }
    })

    Day { date, slots }
  })
}

fn outcome_of(db: State, span: Span, now: Moment) -> Outcome {
  if open_dates.obstacle_to_meeting(db, none, span, now) is not none { return :closed }
  benches = planning.benches(db, date_at(db, span), span)
  if seating.lacks_only_consent(benches) { return :needs_consent }
  minutes = seating.minutes_used(benches, db.terms.preference) else return :no_quorum
  :costs(minutes)
}

// Consent is for one date, so it only counts for the time that is exactly that date.
fn date_at(db: State, span: Span) -> Text? {
  for row in db.sessions.all() {
    if row.read(it => it.span == span and it.status is :proposed) { return row.key() }
  }

  none
}
