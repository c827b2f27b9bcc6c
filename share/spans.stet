// Stretches of time on the workplace's clock, and the sum that decides what's charged.
import time { Date, TimeOfDay }

pub const minutes_a_day = 24 * 60

// A reading of the workplace's clock, in minutes since 1970 began there. The range holds every
// Date.
pub type Minute = Int where -5_000_000_000 <= it <= 5_000_000_000

// This includes the minute `from`, and not the minute `to`.
pub data Span { from: Minute, to: Minute } where from < to

// A start and an end on the clock, with no day. An end that isn't after the start is on the next
// day, as a night shift's is.
pub data Times { starts: TimeOfDay, ends: TimeOfDay }

pub fn Span.times(self) -> Times { Times { starts: time_of(@from), ends: time_of(@to) } }

pub fn on_day(day: Date, times: Times) -> Span {
  (from, to) = (minute_at(day, times.starts), minute_at(day, times.ends))
  Span { from, to: if to > from { to } else { to + minutes_a_day } }
}

pub fn whole_day(day: Date) -> Span {
  midnight = day.day_number() * minutes_a_day
  Span { from: midnight, to: midnight + minutes_a_day }
}

pub fn minute_at(day: Date, clock: TimeOfDay) -> Minute {
  day.day_number() * minutes_a_day + clock.hour * 60 + clock.minute
}

pub fn day_of(minute: Minute) -> Date { time.date(as_if_utc(minute)) }
pub fn time_of(minute: Minute) -> TimeOfDay { time.time_of_day(as_if_utc(minute)) }

fn as_if_utc(minute: Minute) -> Moment { Moment.epoch() + 1m * minute }

pub fn Span.minutes(self) -> Int { @to - @from }
pub fn Span.has(self, minute: Int) -> Bool { @from <= minute < @to }

pub fn Span.overlaps(self, other: Span) -> Bool {
  claim result == (max(@from, other.from) < min(@to, other.to))

  @from < other.to and other.from < @to
}

pub fn total_minutes(parts: [Span]) -> Int {
  claim result == length(parts)

  parts.sum(part => part.minutes())
}

// The claims use these two in place of the code's own helpers, so that no slip is in both.
pub spec fn length(parts: [Span]) -> Int { parts.sum(part => part.to - part.from) }

pub spec fn is_in_any(parts: [Span], minute: Int) -> Bool {
  any part in parts { part.from <= minute and minute < part.to }
}

fn covers(parts: [Span], minute: Int) -> Bool { parts.any(part => part.has(minute)) }

// Returns the parts of a session during which someone would be at work, in order. Their shifts may
// be in any order, and may overlap.
pub fn time_off(session: Span, shifts: [Span]) -> List<Span> {
  // The parts, which the employer is sent, hold just the minutes that are in the session and a
  // shift.
  claim every minute: Int {
    is_in_any(result, minute) == (session.from <= minute < session.to and is_in_any(shifts, minute))
  }

  // They're in order, with a gap after each, so no minute is asked for twice.
  claim every i in 1..result.size { result[i - 1].to < result[i].from }

  // Each minute of the session that's in a shift is charged once, and no other is.
  claim length(result)
    == range_list(session.from, session.to).count(minute => is_in_any(shifts, minute))

  // Whatever the shifts, nobody is charged for longer than the session, or for time outside it.
  claim length(result) <= session.to - session.from
  claim every part in result { session.from <= part.from and part.to <= session.to }

  var parts = List<Span>()
  var part_began = session.from
  for minute in session.from..session.to {
    invariant session.from <= part_began <= minute
    invariant length(parts) + minute - part_began
      == range_list(session.from, minute).count(earlier => is_in_any(shifts, earlier))
    invariant every part in parts { part.to < part_began }
    invariant every earlier: Int {
      (is_in_any(parts, earlier) or part_began <= earlier < minute)
        == (session.from <= earlier < minute and is_in_any(shifts, earlier))
    }

    if covers(shifts, minute) { continue }
    if part_began < minute { parts.push(Span { from: part_began, to: minute }) }
    part_began = minute + 1
  }

  if part_began < session.to { parts.push(Span { from: part_began, to: session.to }) }
  parts
}
