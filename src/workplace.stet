// The workplace's clock, by which every shift and session is written.
import time { Date }
import tzdata
import zone { LocalTime, Zone }
import ../share/spans { Minute, Span }
import ./state { Terms }

pub fn today(terms: Terms, now: Moment) -> Date { zone_of(terms).to_local(now).date }

// How far the workplace has got. Its clock's reading can't say, since that goes back in the autumn,
// and when the chair picks a zone further west.
pub type Present { place: Zone, now: Moment, started_through: Minute? }

pub fn present(terms: Terms, now: Moment) -> Present {
  Present { place: zone_of(terms), now, started_through: terms.started_through }
}

pub fn Present.has_reached(self, minute: Minute) -> Bool {
  (@started_through is some(last) and minute <= last) or first_reached(@place, minute) <= @now
}

pub fn Present.has_started(self, span: Span) -> Bool { @has_reached(span.from) }

fn first_reached(place: Zone, minute: Minute) -> Moment {
  match place.to_moment(local_time(minute)) {
    :unique(moment) | :ambiguous(moment, _) => moment
    :skipped(before_jump, after_jump) => place.next_change(before_jump) else after_jump
  }
}

pub fn has_started(terms: Terms, span: Span, now: Moment) -> Bool {
  present(terms, now).has_started(span)
}

// This covers the time between two changes, and a rule in rules.stet covers each change.
pub proof fn waiting_never_undoes_a_start(terms: Terms, span: Span, now: Moment, later: Moment) {
  require now <= later

  claim if has_started(terms, span, now) { has_started(terms, span, later) }
}

// Minutes are counted on the clock, which gives the true number unless it's put forward or back.
pub fn runs_evenly(terms: Terms, span: Span) -> Bool {
  place = zone_of(terms)
  :unique(first) = place.to_moment(local_time(span.from)) else return false
  :unique(last) = place.to_moment(local_time(span.to - 1)) else return false
  last - first == 1m * (span.minutes() - 1)
}

fn local_time(minute: Minute) -> LocalTime {
  LocalTime { date: spans.day_of(minute), time: spans.time_of(minute) }
}

fn zone_of(terms: Terms) -> Zone {
  tzdata.load(terms.zone) else panic("only a known zone is saved")
}
