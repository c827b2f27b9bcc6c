// A person's shifts and absences, and the times that they fall on.
import time { Date, TimeOfDay }
import ./spans { Span }

// Someone can attend during a shift, at a cost to the allowance. During an absence they can't.
pub type Kind = shift | absence

pub type Weekday = monday | tuesday | wednesday | thursday | friday | saturday | sunday
pub type Weekdays = List<Weekday> where 1 <= it.size <= 7, "Choose at least one day."
pub type WeekCount = Int where 1 <= it <= 52, "Enter from 1 to 52 weeks."
pub type DayCount = Int where 1 <= it <= 365, "Enter from 1 to 365 days."
pub type Note = Text where it.char_count() <= 200, "Keep the note to 200 characters."

// Weeks begin on Monday, and are counted from the one that has the entry's first day.
pub data Weekly { days: Weekdays, weeks_apart: WeekCount = 1 }

// The entry's first day is the first of the days on.
pub data Rotation { days_on: DayCount = 4, days_off: DayCount = 4 }

pub type Repeat = once | daily | weekly(Weekly) | rotation(Rotation)

pub data Hours { starts: TimeOfDay, ends: TimeOfDay }

pub data Details {
  kind: Kind,
  repeat: Repeat = :once,
  first_day: Date,
  last_day: Date? = none,  // With none, it repeats for good.
  hours: Hours? = none,    // With none, it lasts all day.
  note: Note = "",
}

// `skipped` has the days that are left out of its pattern, as when a shift is swapped.
pub data Entry { key id: Text, details: Details, skipped: List<Date> = [] }

// Whether the pattern has it begin on this day.
pub fn Details.falls_on(self, day: Date) -> Bool {
  if day < @first_day or @is_over_by(day) { return false }
  match @repeat {
    :once | :daily => true
    :weekly(Weekly { days, weeks_apart }) => {
      week = time.days_between(@first_day.monday(), day) / 7
      week % weeks_apart == 0 and days.has(Weekday.all[day.weekday() - 1])
    }
    :rotation(Rotation { days_on, days_off }) =>
      time.days_between(@first_day, day) % (days_on + days_off) < days_on
  }
}

pub fn Details.is_over_by(self, day: Date) -> Bool {
  if @repeat is :once { @first_day < day } else { @last_day is some(last) and last < day }
}

pub fn Details.span_on(self, day: Date) -> Span {
  hours = @hours else return spans.whole_day(day)
  spans.on_day(day, hours.starts, hours.ends)
}

// Returns each shift, or each absence, that overlaps `window`.
pub fn occurrences(entries: [Entry], kind: Kind, window: Span) -> List<Span> {
  // One that began the day before may run past midnight.
  first_day = spans.day_of(window.from)
  days = (first_day.plus_days(-1) else first_day).through(spans.day_of(window.to))

  var found = List<Span>()
  for entry in entries {
    if entry.details.kind != kind { continue }
    for day in days {
      if entry.details.falls_on(day) and not entry.skipped.has(day) {
        found.push(entry.details.span_on(day))
      }
    }
  }

  found.filter(span => span.overlaps(window))
}

// All that the committee learns of someone's schedule, for one date.
pub data Availability {
  is_away: Bool = false,
  time_off: List<Span> = [],
  // If they've entered no shifts this far ahead, they only look free.
  has_entered_shifts: Bool = true,
}

pub fn availability(entries: [Entry], session: Span) -> Availability {
  shifts = occurrences(entries, :shift, session)
  Availability {
    is_away: not occurrences(entries, :absence, session).is_empty(),
    time_off: spans.time_off(session, shifts),
    has_entered_shifts: has_shifts_from(entries, spans.day_of(session.from))
      or not shifts.is_empty(),
  }
}

pub fn has_shifts_from(entries: [Entry], day: Date) -> Bool {
  entries.any(entry => entry.details.kind is :shift and not entry.details.is_over_by(day))
}
