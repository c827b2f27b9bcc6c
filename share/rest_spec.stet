// What a day's length means, minute by minute. The claims are written in these terms. Nothing here
// may call the code that it judges, or one slip would change both.
part of rest

pub spec fn is_short(entries: [Entry], sessions: [Span], date: Span, limits: Limits) -> Bool {
  limits.longest_day_hours is some(hours)
    and not lasts_at_most(entries, sessions, date, limits.rest_hours * 60, hours * 60)
    and schedules.minutes_on_shift(entries, date) != date.to - date.from
}

// Whether there's a full rest before the date and another after it, at most `length` apart.
pub spec fn lasts_at_most(
  entries: [Entry],
  sessions: [Span],
  date: Span,
  gap: Int,
  length: Int,
) -> Bool {
  any start: Int {
    any end: Int {
      start <= date.from
        and date.to <= end
        and end - start <= length
        and is_at_rest(entries, sessions, start - gap, start)
        and is_at_rest(entries, sessions, end, end + gap)
    }
  }
}

spec fn is_at_rest(entries: [Entry], sessions: [Span], from: Int, to: Int) -> Bool {
  every minute in from..to { not is_busy(entries, sessions, minute) }
}

spec fn is_busy(entries: [Entry], sessions: [Span], minute: Int) -> Bool {
  schedules.is_scheduled(entries, :shift, minute) or spans.is_in_any(sessions, minute)
}

pub proof fn order_is_ignored(
  entries: [Entry],
  sessions: [Span],
  others: [Span],
  date: Span,
  gap: Int,
) {
  require every span in sessions { others.has(span) }
  require every span in others { sessions.has(span) }

  claim every length: Int {
    lasts_at_most(entries, sessions, date, gap, length)
      == lasts_at_most(entries, others, date, gap, length)
  }

  prove every minute: Int {
    spans.is_in_any(sessions, minute) == spans.is_in_any(others, minute)
  }

  prove every from: Int {
    every to: Int {
      is_at_rest(entries, sessions, from, to) == is_at_rest(entries, others, from, to)
    }
  }
}

// The search goes by spans, and not by minutes.
spec fn is_clear(busy: [Span], from: Int, to: Int) -> Bool {
  every span in busy { span.to <= from or to <= span.from }
}

proof fn clear_is_at_rest(entries: [Entry], sessions: [Span], busy: [Span], from: Int, to: Int) {
  require from < to
  require every minute in from..to {
    spans.is_in_any(busy, minute) == is_busy(entries, sessions, minute)
  }

  claim is_clear(busy, from, to) == is_at_rest(entries, sessions, from, to)

  prove every span in busy {
    span.to <= from or to <= span.from or spans.is_in_any(busy, max(span.from, from))
  }
}
