import time { Date }
import ./schedules { Details, away, shift }
import ./spans { in_march, march }

fn entered(details: [Details]) -> List<Entry> { details.map(it => Entry { id: "1", details: it }) }

fn every_day(starts: Str, ends: Str) -> List<Entry> { entered([shift(1, starts, ends, :daily)]) }
fn nine_to_five() -> Span { in_march(9, "09:00", "17:00") }

test "a day runs from its first minute to its last, with its gaps" {
  shifts = [("07:00", "15:00"), ("15:00", "23:00"), ("23:00", "07:00"), ("08:00", "16:00")]
  expect shifts.map(((starts, ends)) => day_length(every_day(starts, ends), [], nine_to_five(), 8))
    == [10 * 60, 14 * 60, 32 * 60, 9 * 60]
  expect day_length([], [], nine_to_five(), 8) == 8 * 60
}

test "a gap of exactly the rest ends a day, on either side" {
  night = entered([shift(9, "23:00", "07:00")])
  expect day_length(night, [], in_march(10, "15:00", "17:00"), 8) == 2 * 60
  expect day_length(night, [], in_march(10, "14:59", "17:00"), 8) == 18 * 60
  expect day_length(night, [], in_march(10, "14:59", "17:00"), 7) == 121
  expect day_length(night, [], in_march(9, "13:00", "15:00"), 8) == 2 * 60
  expect day_length(night, [], in_march(9, "13:00", "15:01"), 8) == 18 * 60
}

test "a session carries a day onward to the next shift" {
  (morning, evening) = (entered([shift(10, "05:00", "06:00")]), in_march(9, "20:00", "22:00"))
  expect day_length(morning, [], nine_to_five(), 8) == 8 * 60
  expect day_length(morning, [evening], nine_to_five(), 8) == 21 * 60
}

test "an absence neither adds to a day nor takes a shift out of it" {
  entries = entered([shift(8, "23:00", "07:00"), away(8), away(10)])
  expect day_length(entries, [], nine_to_five(), 8) == 18 * 60
}

test "48 hours is measured, and anything longer is one length" {
  two_days = [shift(9, "09:00", "09:00"), shift(10, "09:00", "09:00")]
  expect day_length(entered(two_days), [], nine_to_five(), 12) == 48 * 60
  for one_more in [shift(11, "20:59", "21:00"), shift(8, "21:00", "21:01")] {
    expect day_length(entered(two_days + [one_more]), [], nine_to_five(), 12) == over_48_hours
  }

  expect day_length(every_day("08:00", "06:00"), [], nine_to_five(), 4) == over_48_hours
}

test "a day can be measured at either end of the calendar" {
  (first, last) = (Date { year: 0, month: 1, day: 1 }, Date { year: 9999, month: 12, day: 31 })
  nights = entered([Details { ..shift(1, "23:00", "07:00", :daily), first_day: first }])
  expect day_length(nights, [], spans.whole_day(first), 8) == 31 * 60
  expect day_length(nights, [], spans.whole_day(last), 8) == 32 * 60
}

test "someone is short of rest only if their day is longer than the longest" {
  evenings = every_day("15:00", "23:00")
  expect long_day(evenings, [], nine_to_five(), Limits { longest_day_hours: 14 }) is none
  expect long_day(evenings, [], nine_to_five(), Limits { longest_day_hours: 13 }) == 14 * 60
  expect long_day(every_day("23:00", "07:00"), [], nine_to_five(), Limits {}) is none
}

test "nobody is short of rest for a date that's all within their shifts" {
  limits = Limits { longest_day_hours: 14 }
  double = entered([shift(9, "01:00", "13:00"), shift(9, "13:00", "17:00")])
  expect long_day(double, [], nine_to_five(), limits) is none
  expect long_day(double, [], in_march(9, "09:00", "17:01"), limits) == 16 * 60 + 1
}

// ## A plain model

type NearDay = Int where 6 <= it <= 12
type Hour = Int where 0 <= it <= 23

// Whole hours make it likely that a gap is exactly the rest.
data Stretch { day: NearDay, starts: Hour, ends: Hour }

fn Stretch.details(self) -> Details {
  shift(@day, "{@starts.zero_pad(2)}:00", "{@ends.zero_pad(2)}:00")
}

fn Stretch.span(self) -> Span { @details().span_on(march(@day)) }

// Walks away from `edge` a minute at a time, and returns the furthest minute of the day.
fn furthest(busy: [Span], edge: Int, step: Int, gap: Int) -> Int {
  var found = edge, minute = edge
  while (minute - found).abs() < gap {
    minute += step
    if busy.any(it => it.has(minute)) { found = minute }
  }

  found
}

test "a day is as long as a walk through its minutes finds" (
  shifts: List<Stretch>,
  sessions: List<Stretch>,
  drawn: Stretch,
  rest_hours: RestHours,
) {
  (date, busy) = (drawn.span(), (shifts + sessions).map(it => it.span()))
  first = furthest(busy, date.from, -1, rest_hours * 60)
  last = furthest(busy, date.to - 1, 1, rest_hours * 60)
  entries = entered(shifts.map(it => it.details()))
  expect day_length(entries, sessions.map(it => it.span()), date, rest_hours)
    == min(last + 1 - first, 48 * 60 + 1)
}
