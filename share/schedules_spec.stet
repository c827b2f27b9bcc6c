// What a schedule means, minute by minute. The claims are written in these terms. Nothing here may
// call the code that it judges, or one slip would change both.
part of schedules

// Whether an absence takes any minute of the session.
pub spec fn is_away_during(entries: [Entry], session: Span) -> Bool {
  any minute in session.from..session.to { is_scheduled(entries, :absence, minute) }
}

// How many of the session's minutes are in a shift.
pub spec fn minutes_on_shift(entries: [Entry], session: Span) -> Int {
  range_list(session.from, session.to).count(minute => is_scheduled(entries, :shift, minute))
}

// Whether `parts` hold each of those minutes once, and no others.
pub spec fn is_time_off_for(entries: [Entry], session: Span, parts: [Span]) -> Bool {
  spans.length(parts) == minutes_on_shift(entries, session) and every minute: Int {
    spans.is_in_any(parts, minute)
      == (session.from <= minute < session.to and is_scheduled(entries, :shift, minute))
  }
}

// This looks at every day of the calendar, where the code only looks at those around a session.
pub spec fn is_scheduled(entries: [Entry], kind: Kind, minute: Int) -> Bool {
  any entry in entries {
    entry.details.kind == kind and any day: Date { takes(entry, day, minute) }
  }
}

// Whether the entry begins on this day, and is running at this minute.
spec fn takes(entry: Entry, day: Date, minute: Int) -> Bool {
  is_in_pattern(entry.details, day)
    and not entry.skipped.has(day)
    and 0 <= minute - first_minute(entry.details, day) < duration(entry.details)
}

pub spec fn is_in_pattern(details: Details, day: Date) -> Bool {
  (first, number) = (time.epoch_day(details.first_day), time.epoch_day(day))
  is_in_range = first <= number
    and if details.last_day is some(last) { number <= time.epoch_day(last) }

  match details.repeat {
    :once => number == first
    :daily => is_in_range
    :weekly(weekly) => is_in_range
      and (week_of(number) - week_of(first)) % weekly.weeks_apart == 0
      and any chosen in weekly.days { Int(chosen) == (number + 3).floor_mod(7) }
    :rotation(rotation) =>
      is_in_range and (number - first) % (rotation.days_on + rotation.days_off) < rotation.days_on
  }
}

// Day 0 was a Thursday, three days into its week.
spec fn week_of(day_number: Int) -> Int { (day_number + 3).floor_div(7) }

pub spec fn first_minute(details: Details, day: Date) -> Int {
  time.epoch_day(day) * 1440
    + if details.hours is some(hours) { past_midnight(hours.starts) } else { 0 }
}

// An entry lasts until the clock next shows its end, which takes from a minute to 24 hours.
pub spec fn duration(details: Details) -> Int {
  hours = details.hours else return 1440
  (past_midnight(hours.ends) - past_midnight(hours.starts) - 1).floor_mod(1440) + 1
}

spec fn past_midnight(clock: TimeOfDay) -> Int { clock.hour * 60 + clock.minute }

pub spec fn differ_only_in_notes(entries: [Entry], others: [Entry]) -> Bool {
  entries.size == others.size and every i, entry in entries {
    entry.skipped == others[i].skipped
      and entry.details == Details { ..others[i].details, note: entry.details.note }
  }
}
