// A map of two weeks, which shows the chair what a session would cost at each hour.
import icons { Icon }
import time { Date }
import ../../share/durations
import ../../share/spans { Span }
import ../../src/account
import ../../src/finder { Day, Slot }
import ./date_form { NewDateDialog }
import ./layout { Shell }
import ./parts { percent }
import ./wording

view FinderScreen(edit from: Date? = none, edit hours: Int = 3) at "/find" in Shell {
  live me = await Server.account.me()
  live days = await Server.finder.search(@from, @hours.clamp(1, 12))
  var chosen: Span? = none

  <title>"Find a better time"</title>
  <header>
    <hgroup>
      <h1>"Find a better time"</h1>
      <p>
        "The paid time that a session would use, by when it starts. Pick one to add it to the dates."
      </p>
    </hgroup>
    <label>
      "From" <input type="date" value={@from else @me.today} on.change={@from = value}/>
    </label>
    <label>
      "Length"
      <select value={edit @hours}>
        for length in 1..=12 {
          <option value={length}>{length.with_noun("hour", "hours")}</option>
        }
      </select>
    </label>
  </header>
  <HeatMap days={@days} on.pick={@chosen = value}/>
  <p class="muted">
    "Someone who hasn't entered their shifts looks free here. A date says so once it's added."
  </p>
  if @chosen is some(span) {
    <NewDateDialog suggested={span} on.close={@chosen = none}/>
  }
}

view HeatMap(days: List<Day>, on.pick: Span) {
  live costs = days.flat_map(day => day.slots.filter_map(cost_of))
  live least = @costs.min() else 0
  live most = @costs.max() else 0

  <p class="legend">
    <span><i class="swatch best"></i>"Fewest hours"</span>
    <span><i class="swatch paid"></i>"Most hours"</span>
    if days.any(day => day.slots.any(slot => slot.outcome is :needs_consent)) {
      <span><Icon name={icons.bed} class="key"/>"Needs consent"</span>
    }
    <span><i class="swatch no-quorum"></i>"No quorum"</span>
    <span>"– Past, or already taken"</span>
  </p>
  <div class="card map">
    <div class="line muted">
      <b></b>
      if days.first() is some(first) {
        for slot in first.slots key slot.span.from {
          <small>{wording.clock(spans.time_of(slot.span.from))}</small>
        }
      }
    </div>
    for day in days key day.date.day_number() {
      <div class="line" role="group" aria-label={wording.day(day.date)}>
        <b>{wording.day(day.date)}</b>
        for slot in day.slots key slot.span.from {
          match slot.outcome {
            :costs(minutes) => <button
              class="plain slot"
              class.best={minutes == @least}
              style.--heat="{percent(minutes - @least, @most - @least)}%"
              aria-label="{wording.day_and_times(slot.span)}, uses {durations.text(minutes)}"
              on.click={on.pick(slot.span)}
            >
              {durations.short_text(minutes)}
            </button>
            :needs_consent => <button
              class="plain slot needs-consent"
              aria-label="{wording.day_and_times(slot.span)}, needs consent"
              on.click={on.pick(slot.span)}
            >
              <Icon name={icons.bed}/>
            </button>
            :no_quorum => <span class="slot no-quorum">
              <span class="sr-only">"No quorum"</span>
            </span>
            :closed => <span class="slot muted">"–"</span>
          }
        }
      </div>
    }
  </div>
}

fn cost_of(slot: Slot) -> Int? {
  if slot.outcome is :costs(minutes) { minutes } else { none }
}
