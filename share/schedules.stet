// A person's shifts and absences, and the times that they fall on.
part schedules_spec

import time { Date, TimeOfDay }
import ./spans { Span, Times }

// Someone can attend during a shift, at a cost to the allowance. During an absence they can't.
pub type Kind = shift | absence

pub type Weekday = monday | tuesday | wednesday | thursday | friday | saturday | sunday
pub type Weekdays = List<Weekday> where 1 <= it.size <= 7, "Choose at least one day."
pub type WeekCount = Int where 1 <= it <= 52, "Enter from 1 to 52 weeks."
pub type DayCount = Int where 1 <= it <= 365, "Enter from 1 to 365 days."
pub type Note = Text where it.char_count() <= 200, "Keep the note to 200 characters."

// Weeks begin on Monday, and are counted from the one that has the entry's first day.
pub data Weekly { days: Weekdays, weeks_apart: WeekCount = 1 }

// The entry's first day is the first of the days on.
pub data Rotation { days_on: DayCount = 4, days_off: DayCount = 4 }

pub type Repeat = once | daily | weekly(Weekly) | rotation(Rotation)

pub data Details {
  kind: Kind,
  repeat: Repeat = :once,
  first_day: Date,
  last_day: Date? = none,  // With none, it repeats for good.
  hours: Times? = none,    // With none, it lasts all day.
  note: Note = "",
}

// `skipped` has the days that are left out of its pattern, as when a shift is swapped.
pub data Entry { key id: Text, details: Details, skipped: List<Date> = [] }

// Whether the pattern has it begin on this day.
pub fn Details.falls_on(self, day: Date) -> Bool {
  claim result == is_in_pattern(self, day)

  if day < @first_day or @is_over_by(day) { return false }
  match @repeat {
    :once | :daily => true
    :weekly(Weekly { days, weeks_apart }) => {
      week = (time.days_between(@first_day, day) + @first_day.weekday() - 1) / 7
      week % weeks_apart == 0 and days.has(Weekday.all[day.weekday() - 1])
    }
    :rotation(Rotation { days_on, days_off }) =>
      time.days_between(@first_day, day) % (days_on + days_off) < days_on
  }
}

pub fn Details.is_over_by(self, day: Date) -> Bool {
  if @repeat is :once { @first_day < day } else { @last_day is some(last) and last < day }
}

pub fn Details.span_on(self, day: Date) -> Span {
  claim result.from == first_minute(self, day) and result.to == result.from + duration(self)

  hours = @hours else return spans.whole_day(day)
  spans.on_day(day, hours)
}

// Returns each shift, or each absence, that overlaps `window`.
pub fn occurrences(entries: [Entry], kind: Kind, window: Span) -> List<Span> {
  claim every minute in window.from..window.to {
    spans.is_in_any(result, minute) == is_scheduled(entries, kind, minute)
  }

  claim every span in result { span.from < window.to and window.from < span.to }

  days = days_around(window)

  var found = List<Span>()
  for at, entry in entries {
    invariant every minute in window.from..window.to {
      spans.is_in_any(found, minute) == is_scheduled(entries[..at], kind, minute)
    }

    if entry.details.kind != kind { continue }
    for done, day in days {
      invariant every minute in window.from..window.to {
        spans.is_in_any(found, minute)
          == (is_scheduled(entries[..at], kind, minute)
            or any earlier in days[..done] { takes(entry, earlier, minute) })
      }

      if entry.details.falls_on(day) and not entry.skipped.has(day) {
        found.push(entry.details.span_on(day))
      }
    }
  }

  found.filter(span => span.overlaps(window))
}

// Returns the days on which an entry could begin and reach `window`. Last night's may run past
// midnight.
fn days_around(window: Span) -> List<Date> {
  claim every day: Date {
    if time.epoch_day(day) * 1440 < window.to and window.from < (time.epoch_day(day) + 2) * 1440 {
      result.has(day)
    }
  }

  first_day = spans.day_of(window.from)
  (first_day.plus_days(-1) else first_day).through(spans.day_of(window.to))
}

// All that the committee learns of someone's schedule, for one date.
pub data Availability {
  is_away: Bool = false,
  time_off: List<Span> = [],
  // If they've entered no shifts this far ahead, they only look free.
  has_entered_shifts: Bool = true,
}

pub fn availability(entries: [Entry], session: Span) -> Availability {
  claim result.is_away == is_away_during(entries, session)
  claim is_time_off_for(entries, session, result.time_off)
  claim result.has_entered_shifts
    == (has_shifts_from(entries, spans.day_of(session.from))
      or any minute in session.from..session.to { is_scheduled(entries, :shift, minute) })

  shifts = occurrences(entries, :shift, session)
  absences = occurrences(entries, :absence, session)
  prove if shifts.size > 0 { spans.is_in_any(shifts, max(shifts[0].from, session.from)) }
  prove if absences.size > 0 {
    spans.is_in_any(absences, max(absences[0].from, session.from))
  }

  Availability {
    is_away: not absences.is_empty(),
    time_off: spans.time_off(session, shifts),
    has_entered_shifts: has_shifts_from(entries, spans.day_of(session.from))
      or not shifts.is_empty(),
  }
}

// Whatever someone writes in their notes, the committee learns the same.
pub proof fn availability_ignores_notes(entries: [Entry], others: [Entry], session: Span) {
  require differ_only_in_notes(entries, others)

  claim if availability(entries, session) returns first
      and availability(others, session) returns second {
    first.is_away == second.is_away
      and first.has_entered_shifts == second.has_entered_shifts
      and every minute: Int {
        spans.is_in_any(first.time_off, minute) == spans.is_in_any(second.time_off, minute)
      }
  }

  prove every kind: Kind {
    every minute: Int {
      is_scheduled(entries, kind, minute) == is_scheduled(others, kind, minute)
    }
  }
}

pub fn has_shifts_from(entries: [Entry], day: Date) -> Bool {
  entries.any(entry => entry.details.kind is :shift and not entry.details.is_over_by(day))
}
