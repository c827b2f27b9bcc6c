// A member's own shifts and absences.
import calls
import icons { Icon }
import time { Date }
import widgets/dialog
import ../../share/schedules { Entry, Kind }
import ../../src/account
import ../../src/schedule
import ../../src/sessions
import ./calendar_grid { CalendarGrid }
import ./entry_form { EditEntryDialog, NewEntryDialog }
import ./layout { Shell }
import ./wording

view ScheduleScreen() at "/schedule" in Shell {
  live me = await Server.account.me()
  live entries = await Server.schedule.mine()
  live bookings = await Server.sessions.list()
  live mine = @bookings.filter(booking => booking.attendees.any(person => person.id == @me.id))
  var adding: (Kind, Date)? = none
  var editing_id: Text? = none

  <title>"My schedule"</title>
  <header>
    <hgroup>
      <h1>"My schedule"</h1>
      <p>"A session during a shift uses paid hours. During an absence, you won't be seated."</p>
    </hgroup>
    <button on.click={@adding = (:absence, @me.today)}>
      <Icon name={icons.calendar_off}/>"Add an absence"
    </button>
    <button class="primary" on.click={@adding = (:shift, @me.today)}>
      <Icon name={icons.plus}/>"Add a shift"
    </button>
  </header>
  <CalendarGrid
    bookings={@mine}
    entries={@entries}
    today={@me.today}
    on.add={@adding = value}
    on.edit={@editing_id = value}
  />
  <div class="columns">
    for kind in Kind.all {
      <EntryList
        kind={kind}
        entries={@entries.filter(entry => entry.details.kind == kind)}
        today={@me.today}
        on.edit={@editing_id = value}
      />
    }
  </div>
  if @adding is some((kind, day)) {
    <NewEntryDialog kind={kind} day={day} on.close={@adding = none}/>
  }
  if @entries.first_where(entry => entry.id == @editing_id) is some(edited) {
    <EditEntryDialog id={edited.id} saved={edited.details} on.close={@editing_id = none}/>
  }
}

view EntryList(kind: Kind, entries: List<Entry>, today: Date, on.edit: Text) {
  var shows_past = false
  live listed = entries
    .filter(entry => @shows_past or not entry.details.is_over_by(today))
    .sorted_by(entry => entry.details.first_day)

  <section class="entries">
    <h2>
      if kind is :shift { "Shifts" } else { "Absences" }
    </h2>
    if @listed.is_empty() { <p class="empty">"You have no {kind.name}s coming up."</p> }
    <ul class="list">
      for entry in @listed {
        <EntryRow entry={entry} today={today} on.edit={on.edit(entry.id)}/>
      }
    </ul>
    if @listed.size < entries.size {
      <p><button class="link" on.click={@shows_past = true}>"Show past {kind.name}s"</button></p>
    }
  </section>
}

view EntryRow(entry: Entry, today: Date, on.edit) {
  live details = entry.details
  live days = wording.pattern(@details, today)
  live decision = calls.deciding_on(entry)

  fn remove() {
    if await dialog.confirm(
      "Remove this {@details.kind.name}?",
      @days,
      accept: "Remove",
      is_destructive: true,
    ) {
      await Server.schedule.remove(@decision.seen)
    }
  }

  <li>
    <div>
      <span>{@days}</span>
      <small>
        {wording.hours_of(@details)}
        if not @details.note.is_blank() { " · {@details.note}" }
      </small>
    </div>
    <button class="ghost icon" aria-label="Edit {@days}" on.click={on.edit()}>
      <Icon name={icons.pencil}/>
    </button>
    <button class="ghost icon" aria-label="Remove {@days}" on.click={await remove()}>
      <Icon name={icons.trash}/>
    </button>
  </li>
}
