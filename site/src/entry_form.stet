// The form that adds a shift or an absence, or edits one.
import editing { Draft }
import time { Date }
import widgets/dialog
import ../../share/schedules { Details, Kind, Repeat, Weekday }
import ../../share/spans { Times }
import ../../src/schedule
import ./layout { DialogButtons, Field }
import ./wording

pub view NewEntryDialog(kind: Kind, day: Date, on.close) {
  live hours: Times? = if kind is :shift { office_hours } else { none }
  var draft = Draft<Details>.blank()
    .preset((edit new) => new.set(Details { kind, first_day: day, hours: @hours }))

  <dialog.Dialog aria-label="New {kind.name}" on.close={on.close()}>
    <form
      edits={edit @draft}
      key="{kind.name} {day}"
      on.submit={
        await Server.schedule.add(form)
        on.close()
      }
    >
      <h2>"New {kind.name}"</h2>
      <EntryFields kind={kind} details={edit @draft}/>
      <DialogButtons on.cancel={on.close()}/>
    </form>
  </dialog.Dialog>
}

pub view EditEntryDialog(id: Text, saved: Details, on.close) {
  var draft = Draft.of(saved)

  <dialog.Dialog aria-label="Edit {saved.kind.name}" on.close={on.close()}>
    <form
      edits={edit @draft}
      key={id}
      on.submit={
        await Server.schedule.update(id, form)
        on.close()
      }
    >
      <h2>"Edit {saved.kind.name}"</h2>
      <EntryFields kind={saved.kind} details={edit @draft}/>
      <DialogButtons on.cancel={on.close()}/>
    </form>
  </dialog.Dialog>
}

const office_hours = Times { starts: spans.time_of(9 * 60), ends: spans.time_of(17 * 60) }

view EntryFields(kind: Kind, edit details: Draft<Details>) {
  is_once = @details.repeat.text() == "once"

  <RepeatFields
    repeat={edit @details.repeat}
    on.change={if @details.repeat.text() == "once" { @details.last_day.set(none) }}
  />
  <div class="pair">
    <Field
      label={if is_once { "Day" } else { "First day" }}
      type="date"
      value={edit @details.first_day}
      required
    />
    if not is_once {
      <Field label="Last day, if any" type="date" value={edit @details.last_day}/>
    }
  </div>
  if kind is :absence {
    <label><input type="checkbox" checked={edit @details.hours}/>"Only part of the day"</label>
  }
  if @details.hours.is_on() {
    <div class="pair">
      <Field label="Starts" type="time" value={edit @details.hours.starts} required/>
      <Field label="Ends" type="time" value={edit @details.hours.ends} required/>
    </div>
    if (@details.hours.starts.value(), @details.hours.ends.value()) is (some(starts), some(ends))
        and ends <= starts {
      <p class="muted">"It ends on the next day."</p>
    }
    if not is_once { <p class="muted">"These times apply on each day."</p> }
    if kind is :absence and @details.repeat.text() == "daily" {
      <p class="muted">
        "For one unbroken absence, enter the whole days as one absence, and each part day as another."
      </p>
    }
  }
  <Field label="Note, which only you see" value={edit @details.note} data-never-store=""/>
}

view RepeatFields(edit repeat: Draft<Repeat>, on.change) {
  <label>
    "When"
    <select value={edit @repeat} on.change={on.change()}>
      <option value="once">"One day"</option>
      <option value="daily">"Several days in a row"</option>
      <option value="weekly">"Certain days of the week"</option>
      <option value="rotation">"A rotation of days on and off"</option>
    </select>
  </label>
  if @repeat.weekly.is_on() {
    <fieldset class="weekdays">
      <legend class="sr-only">"Days of the week"</legend>
      for weekday in Weekday.all {
        <label>
          <input type="checkbox" value={weekday.name} checked={edit @repeat.weekly.days}/>
          {wording.weekday(weekday)}
        </label>
      }
    </fieldset>
    <Field
      label="Every how many weeks"
      inputmode="numeric"
      value={edit @repeat.weekly.weeks_apart}
      required
    />
  }
  if @repeat.rotation.is_on() {
    <div class="pair">
      <Field label="Days on" inputmode="numeric" value={edit @repeat.rotation.days_on} required/>
      <Field
        label="Then days off"
        inputmode="numeric"
        value={edit @repeat.rotation.days_off}
        required
      />
    </div>
  }
}
