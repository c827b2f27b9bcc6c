// Tests are set in March 2027, which begins on a Monday.
pub fn march(day: Int) -> Date { Date.of(2027, 3, day) else panic("March has no such day") }
pub fn clock(text: Str) -> TimeOfDay { TimeOfDay.parse(text) else panic("that isn't a time") }

pub fn from_to(starts: Str, ends: Str) -> Times {
  Times { starts: clock(starts), ends: clock(ends) }
}

pub fn in_march(day: Int, starts: Str, ends: Str) -> Span {
  on_day(march(day), from_to(starts, ends))
}

fn span(from: Minute, to: Minute) -> Span { Span { from, to } }

test "a span that ends before it starts runs past midnight" {
  night = in_march(2, "22:00", "06:30")
  expect night.minutes() == 510
  expect (day_of(night.to), time_of(night.to)) == (march(3), clock("06:30"))
  expect night.times() == from_to("22:00", "06:30")
  expect in_march(2, "08:00", "08:00").minutes() == 1440
  expect whole_day(march(2)) == in_march(2, "00:00", "00:00")
}

test "only the overlap with a shift is time off" {
  expect time_off(span(60, 120), [span(0, 75)]) == [span(60, 75)]
  expect time_off(span(60, 120), [span(0, 500)]) == [span(60, 120)]
  expect time_off(span(60, 120), [span(0, 60), span(120, 180)]).is_empty()
  expect time_off(span(60, 120), []).is_empty()
}

test "the gap in a split shift isn't charged" {
  expect time_off(span(0, 100), [span(80, 200), span(10, 30)]) == [span(10, 30), span(80, 100)]
}

test "shifts that overlap or meet are charged as one" {
  expect time_off(span(0, 100), [span(10, 40), span(10, 40), span(30, 60), span(60, 70)])
    == [span(10, 70)]
}

test "time off is just the minutes that are in both" (session: (u8, u8), drawn: List<(u8, u8)>) {
  (meeting, shifts) = (lasting(session), drawn.map(lasting))
  parts = time_off(meeting, shifts)
  for minute in 0..520 {
    is_in_both = meeting.has(minute) and shifts.any(shift => shift.has(minute))
    expect parts.count(part => part.has(minute)) == if is_in_both { 1 } else { 0 }
  }
}

fn lasting(drawn: (u8, u8)) -> Span { span(Int(drawn.0), Int(drawn.0) + drawn.1 + 1) }
