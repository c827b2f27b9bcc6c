// Small views that several screens use.
import locale
import ../../share/durations
import ../../share/spans { Span }
import ../../src/hours { Balance }
import ./wording

pub view AllowanceMeter(balance: Balance) {
  <div class="card allowance">
    <p>
      <strong>{durations.text(balance.left)}</strong>
      " left of {durations.text(balance.allowance)}"
    </p>
    <p class="legend">
      <span><i class="swatch used"></i>"{durations.text(balance.used)} used"</span>
      <span><i class="swatch paid"></i>"{durations.text(balance.booked)} booked"</span>
    </p>
    <div class="bar" aria-hidden="true">
      <span class="used" style.width="{percent(balance.used, balance.allowance)}%"></span>
      <span class="paid" style.width="{percent(balance.booked, balance.allowance)}%"></span>
    </div>
  </div>
}

pub fn percent(part: Int, whole: Int) -> F64 {
  if whole == 0 { 0.0 } else { 100.0 * F64(part) / F64(whole) }
}

// A session's day, times and place.
pub view SessionHeading(span: Span, place: Str, href: Href? = none) {
  live day = spans.day_of(span.from)
  live title = locale.date(@day, :full)

  <div class="session-heading">
    <div class="date-tile" aria-hidden="true">
      <small>{locale.date(@day, :short_month)}</small>
      <b>"{@day.day}"</b>
    </div>
    <div>
      <h3>
        if href is some(target) { <a href={target}>{@title}</a> } else { {@title} }
      </h3>
      <p class="muted">{wording.times_and_place(span, place)}</p>
    </div>
  </div>
}
