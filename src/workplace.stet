// The workplace's clock, by which every shift and session is written.
import tzdata
import zone { Zone }
import ../share/spans { Minute }
import ./state { Terms }

pub fn clock_at(terms: Terms, moment: Moment) -> Minute {
  local = zone_of(terms).to_local(moment)
  spans.minute_at(local.date, local.time)
}

fn zone_of(terms: Terms) -> Zone {
  tzdata.load(terms.zone) else panic("only a known zone is saved")
}
