import ../share/spans { clock, from_to }

// Whether a session in New York has started, when it's `utc_time` on the same day.
fn has_started_in_new_york(day: Str, starts: Str, utc_time: Str) -> Bool {
  date = Date.parse(day) else panic("that isn't a date")
  span = spans.on_day(date, from_to(starts, "12:00"))
  has_started(Terms { zone: "America/New_York" }, span, date.at(clock(utc_time)))
}

test has_started_in_new_york {
  "2027-03-01", "09:00", "13:59:59" => false
  "2027-03-01", "09:00", "14:00:00" => true
  // The clocks jump from 02:00 to 03:00, at 07:00 UTC.
  "2027-03-14", "02:30", "06:59:59" => false
  "2027-03-14", "02:30", "07:00:00" => true
  // They go back from 02:00 to 01:00, at 06:00 UTC.
  "2027-11-07", "01:30", "05:29:59" => false
  "2027-11-07", "01:30", "05:30:00" => true
  "2027-11-07", "01:30", "06:15:00" => true
}
