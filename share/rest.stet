// How long someone's day would be if they attended a date, and whether that leaves them enough
// rest.
part rest_spec

import ./schedules { Entry }
import ./spans { Minute, Span }

pub type LongestDayHours = Int where 8 <= it <= 24, "Enter a whole number of hours, from 8 to 24."
pub type RestHours = Int where 4 <= it <= 12, "Enter a whole number of hours, from 4 to 12."

// With no longest day, nobody is short of rest.
pub data Limits { longest_day_hours: LongestDayHours? = none, rest_hours: RestHours = 8 }

// Every day that's longer than 48 hours has this one length.
pub const over_48_hours = 48 * 60 + 1

// In minutes.
pub type DayLength = Int where 1 <= it <= over_48_hours

// All that the committee learns of someone's day. `short` is without a consent that covers it.
pub type Rest = enough | short | consented

// Returns their day's length if they're short of rest. `sessions` are the confirmed ones that seat
// them.
pub fn long_day(entries: [Entry], sessions: [Span], date: Span, limits: Limits) -> DayLength? {
  claim (result is not none) == is_short(entries, sessions, date, limits)
  claim if result is some(day) {
    every length in 0..=48 * 60 {
      (day <= length) == lasts_at_most(entries, sessions, date, limits.rest_hours * 60, length)
    }
  }

  longest_day_hours = try limits.longest_day_hours
  length = day_length(entries, sessions, date, limits.rest_hours)
  if length <= longest_day_hours * 60 { return none }

  // A date that falls within their shifts adds nothing to their day.
  on_shift = spans.total_minutes(schedules.availability(entries, date).time_off)
  if on_shift == date.minutes() { none } else { length }
}

fn day_length(entries: [Entry], sessions: [Span], date: Span, rest_hours: RestHours) -> DayLength {
  claim every length in 0..=48 * 60 {
    (result <= length) == lasts_at_most(entries, sessions, date, rest_hours * 60, length)
  }

  // Anything further away could only join a day that's already over 48 hours.
  gap = rest_hours * 60
  window = Span { from: date.from - over_48_hours - gap, to: date.to + over_48_hours + gap }
  busy = schedules.occurrences(entries, :shift, window) + sessions.filter(it => it.overlaps(window))
  (start, end) = (day_start(busy, date, gap), day_end(busy, date, gap))

  prove every minute in window.from..window.to {
    spans.is_in_any(busy, minute) == is_busy(entries, sessions, minute)
  }

  prove every from in window.from..=window.to - gap {
    is_clear(busy, from, from + gap) == is_at_rest(entries, sessions, from, from + gap)
  } by {
    clear_is_at_rest(entries, sessions, busy, from, from + gap)
  }

  prove if end - start <= 48 * 60 {
    is_at_rest(entries, sessions, start - gap, start)
      and is_at_rest(entries, sessions, end, end + gap)
  }

  min(end - start, over_48_hours)
}

// Returns when the last full rest before the date ends.
fn day_start(busy: [Span], date: Span, gap: Int) -> Minute {
  claim result <= date.from and is_clear(busy, result - gap, result)
  claim every later in result + 1..=date.from { not is_clear(busy, later - gap, later) }

  var start = date.from
  loop {
    invariant start <= date.from
    invariant every later in start + 1..=date.from { not is_clear(busy, later - gap, later) }

    joined = busy.filter(it => it.from < start and start - gap < it.to)
    start = joined.min_by(it => it.from)?.from else return start
  }
}

// Returns when the first full rest after the date begins.
fn day_end(busy: [Span], date: Span, gap: Int) -> Minute {
  claim date.to <= result and is_clear(busy, result, result + gap)
  claim every earlier in date.to..result { not is_clear(busy, earlier, earlier + gap) }

  var end = date.to
  loop {
    invariant date.to <= end
    invariant every earlier in date.to..end { not is_clear(busy, earlier, earlier + gap) }

    joined = busy.filter(it => end < it.to and it.from < end + gap)
    end = joined.max_by(it => it.to)?.to else return end
  }
}
