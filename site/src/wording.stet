// Dates and times, as the screens write them.
import locale
import messages { DateStyle }
import time { Date, TimeOfDay }
import ../../share/schedules { Details, Rotation, Weekday, Weekly }
import ../../share/seating { Bench }
import ../../share/spans { Span }

// As in "Tue, Mar 9".
pub fn day(date: Date) -> Text {
  "{locale.date(date, :short_weekday)}, {locale.date(date, :month_and_day)}"
}

// As in "9 AM" or "9:30 AM". Some browsers put a narrow space before the "AM".
pub fn clock(at: TimeOfDay) -> Text {
  locale.time(at).replace("\u{202f}", " ").replace(":00 ", " ")
}

pub fn times(span: Span) -> Text {
  "{clock(spans.time_of(span.from))} – {clock(spans.time_of(span.to))}"
}

pub fn day_and_times(span: Span) -> Text { "{day(spans.day_of(span.from))}, {times(span)}" }

pub fn times_and_place(span: Span, place: Str) -> Text {
  var text = times(span)
  if spans.day_of(span.to - 1) != spans.day_of(span.from) { text.add(" the next day") }
  if not place.is_blank() { text.add(" · {place}") }
  text
}

// These are read under the session's date, so a part that begins after midnight has to say so.
pub fn all_times(session: Span, parts: [Span]) -> Text {
  locale.list(parts.map(part => {
    var text = times(part)
    if spans.day_of(part.from) != spans.day_of(session.from) { text.add(" the next day") }
    text
  }))
}

// Says why a department has no seat.
pub fn vacancy(bench: Bench) -> Text {
  names = bench.could_consent().map(person => copy person.name)
  if names.is_empty() {
    "Nobody available"
  } else {
    "{locale.list(names, :disjunction)} could consent"
  }
}

pub fn weekday(of_week: Weekday) -> Text { capitalized(of_week.name.first_bytes(3)) }

pub fn capitalized(word: Str) -> Text { "{word[..1].upper_ascii()}{word[1..]}" }

pub fn hours_of(details: Details) -> Text {
  if details.hours is none { "All day" } else { times(details.span_on(details.first_day)) }
}

// Says which days an entry falls on, as in "Mon, Wed every 2 weeks, from Mar 1". The years
// are left out only if it's all in this one.
pub fn pattern(details: Details, today: Date) -> Text {
  is_this_year =
    details.first_day.year == today.year and (details.last_day else today).year == today.year
  style: DateStyle = if is_this_year { :month_and_day } else { :medium }
  first = locale.date(details.first_day, style)
  dates: Text = if details.last_day is some(last) {
    "{first} to {locale.date(last, style)}"
  } else {
    "from {first}"
  }

  match details.repeat {
    :once => "{locale.date(details.first_day, :short_weekday)}, {first}"
    :daily => "Every day, {dates}"
    :weekly(Weekly { days, weeks_apart }) => {
      names = Weekday.all.filter(it => days.has(it)).map(weekday).join(", ")
      if weeks_apart == 1 {
        "{names}, {dates}"
      } else {
        "{names} every {weeks_apart} weeks, {dates}"
      }
    }
    :rotation(Rotation { days_on, days_off }) => "{days_on} on, {days_off} off, {dates}"
  }
}
