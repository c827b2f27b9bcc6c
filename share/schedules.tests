import ./spans { from_to, in_march, march }

pub fn shift(day: Int, starts: Str, ends: Str, repeat: Repeat = :once) -> Details {
  Details { kind: :shift, repeat, first_day: march(day), hours: from_to(starts, ends) }
}

pub fn away(day: Int, note: Note = "") -> Details {
  Details { kind: :absence, first_day: march(day), note }
}

fn days_in_march(details: Details) -> List<Int> {
  List.filled_by(31, i => i + 1).filter(day => details.falls_on(march(day)))
}

fn with_only(details: Details, session: Span) -> Availability {
  availability([Entry { id: "1", details }], session)
}

test "each pattern falls on the days that it names" {
  expect days_in_march(away(9)) == [9]
  expect days_in_march(Details { ..away(9), last_day: march(11) }) == [9]
  expect days_in_march(Details { ..away(9), repeat: :daily, last_day: march(11) }) == [9, 10, 11]

  fortnightly = Repeat.weekly(Weekly { days: [:monday, :sunday], weeks_apart: 2 })
  expect days_in_march(shift(3, "07:00", "15:00", fortnightly)) == [7, 15, 21, 29]

  rotation = Repeat.rotation(Rotation { days_on: 2, days_off: 3 })
  expect days_in_march(shift(20, "07:00", "15:00", rotation)) == [20, 21, 25, 26, 30, 31]
}

test "weeks are counted from Monday even in the calendar's first, which has none" {
  saturday = Date { year: 0, month: 1, day: 1 }
  fortnightly = Repeat.weekly(Weekly { days: [:monday], weeks_apart: 2 })
  details = Details { kind: :shift, repeat: fortnightly, first_day: saturday }
  expect [3, 10, 17].map(day => details.falls_on(saturday.with_day(day))) == [false, true, false]
}

test "last night's shift is charged to a morning session" {
  found = with_only(shift(8, "22:00", "09:30"), in_march(9, "09:00", "12:00"))
  expect found == Availability { time_off: [in_march(9, "09:00", "09:30")] }
}

test "tomorrow's shift is charged to a session that runs past midnight" {
  found = with_only(shift(10, "01:00", "09:00"), in_march(9, "20:00", "02:00"))
  expect found.time_off == [in_march(10, "01:00", "02:00")]
}

test "a skipped day isn't charged" {
  entries = [Entry { id: "1", details: shift(1, "07:00", "15:00", :daily), skipped: [march(9)] }]
  expect availability(entries, in_march(9, "09:00", "12:00")).time_off.is_empty()
  expect availability(entries, in_march(10, "09:00", "12:00")).time_off
    == [in_march(10, "09:00", "12:00")]
}

test "someone is away if their absence takes even a minute of the session" {
  dentist = Details { ..shift(9, "12:00", "13:00"), kind: :absence }
  expect not with_only(dentist, in_march(9, "09:00", "12:00")).is_away
  expect with_only(dentist, in_march(9, "09:00", "12:01")).is_away
  expect with_only(away(9), in_march(8, "22:00", "00:01")).is_away
  expect not with_only(away(9), in_march(10, "00:00", "02:00")).is_away
}

test "it's noticed when someone's shifts stop short of a date" {
  session = in_march(9, "09:00", "12:00")
  expect not with_only(each(shift(8, "07:00", "15:00"), away(20)), session).has_entered_shifts
  expect with_only(shift(10, "07:00", "15:00"), session).has_entered_shifts
}

test "any schedule can be read on any date" (entries: List<Entry>, day: Date, times: Times) {
  session = spans.on_day(day, times)
  expect spans.total_minutes(availability(entries, session).time_off) <= session.minutes()
}
