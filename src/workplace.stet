// The workplace's clock, by which every shift and session is written.
import tzdata
import zone { LocalTime, Zone }
import ../share/spans { Minute, Span }
import ./state { Terms }

pub fn clock_at(terms: Terms, moment: Moment) -> Minute {
  local = zone_of(terms).to_local(moment)
  spans.minute_at(local.date, local.time)
}

pub fn has_started(terms: Terms, session: Span, now: Moment) -> Bool {
  session.from <= clock_at(terms, now)
}

// Returns why no session can be held at this time, if that's so.
pub fn refusal(terms: Terms, session: Span, now: Moment) -> Text? {
  if has_started(terms, session, now) { return "That time has already passed." }
  if not runs_evenly(zone_of(terms), session) {
    return "The clocks change during that session. Enter the parts before and after as two."
  }

  none
}

// Minutes are counted on the clock, which gives the true number unless it's put forward or back.
fn runs_evenly(place: Zone, session: Span) -> Bool {
  :unique(first) = place.to_moment(local_time(session.from)) else return false
  :unique(last) = place.to_moment(local_time(session.to - 1)) else return false
  last - first == 1m * (session.minutes() - 1)
}

fn local_time(minute: Minute) -> LocalTime {
  LocalTime { date: spans.day_of(minute), time: spans.time_of(minute) }
}

fn zone_of(terms: Terms) -> Zone {
  tzdata.load(terms.zone) else panic("only a known zone is saved")
}
