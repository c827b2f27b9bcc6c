// Four weeks of a member's schedule. On a phone it's a list of days.
import icons { Icon }
import locale
import time { Date }
import widgets/menus
import ../../share/schedules { Entry, Kind, Weekday }
import ../../share/spans
import ../../src/schedule
import ../../src/sessions { Booking }
import ./wording

const days_shown = 28

pub view CalendarGrid(
  entries: List<Entry>,
  bookings: List<Booking>,
  today: Date,
  on.add: (Kind, Date),
  on.edit: Text,
) {
  var first = today.monday()
  live last = @first.plus_days(days_shown - 1) else @first

  fn move_by(days: Int) { @first = @first.plus_days(days) else return }

  <div class="row card-title">
    <h2>"{locale.date(@first, :month_and_day)} – {locale.date(@last)}"</h2>
    <button class="ghost icon" aria-label="Earlier weeks" on.click={move_by(-days_shown)}>
      <Icon name={icons.chevron_left}/>
    </button>
    <button class="ghost" on.click={@first = today.monday()}>"Today"</button>
    <button class="ghost icon" aria-label="Later weeks" on.click={move_by(days_shown)}>
      <Icon name={icons.chevron_right}/>
    </button>
  </div>
  <div class="weeks">
    for weekday in Weekday.all {
      <div class="weekday wide-only">{wording.weekday(weekday)}</div>
    }
    for day in @first.through(@last) key day.day_number() {
      <div
        class="day"
        class.past={day < today}
        aria-current={if day == today { "date" }}
        role="group"
        aria-label={wording.day(day)}
      >
        <DayMenu day={day} on.add={on.add((value, day))}/>
        <div class="events">
          for booking in bookings if spans.day_of(booking.span.from) == day {
            <a class="event session" href="/sessions">
              <b>"Bargaining "</b>{wording.times(booking.span)}
            </a>
          }
          for entry in entries if entry.details.falls_on(day) {
            <EntryMenu entry={entry} day={day} on.edit={on.edit(entry.id)}/>
          }
        </div>
      </div>
    }
  </div>
}

view DayMenu(day: Date, on.add: Kind) {
  <menus.Menu class="plain date" aria-label="Add to {wording.day(day)}">
    view label() {
      <span class="wide-only">
        if day.day == 1 { {locale.date(day, :month_and_day)} } else { "{day.day}" }
      </span>
      <span class="narrow-only">{wording.day(day)}</span>
      <Icon name={icons.plus} class="add"/>
    }
    <menus.MenuItem on.click={on.add(:shift)}>"A shift"</menus.MenuItem>
    <menus.MenuItem on.click={on.add(:absence)}>"An absence"</menus.MenuItem>
  </menus.Menu>
}

view EntryMenu(entry: Entry, day: Date, on.edit) {
  live details = entry.details
  live is_skipped = entry.skipped.has(day)

  <menus.Menu class="plain event {@details.kind.name}" class.skipped={@is_skipped}>
    view label() {
      if @is_skipped { <span class="sr-only">"Skipped: "</span> }
      if @details.kind is :absence { <b>"Away "</b> }
      {wording.hours_of(@details)}
    }
    if @details.repeat is :once {
      <menus.MenuItem on.click={on.edit()}>"Edit"</menus.MenuItem>
    } else {
      <menus.MenuItem on.click={await Server.schedule.set_skipped(entry.id, day, not @is_skipped)}>
        if @is_skipped { "Put this day back" } else { "Skip this day" }
      </menus.MenuItem>
      <menus.MenuItem on.click={on.edit()}>"Edit the pattern"</menus.MenuItem>
    }
  </menus.Menu>
}
