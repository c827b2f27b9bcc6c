// The forms with which the chair enters a date, and changes its place.
import editing { Draft }
import time { Date }
import widgets/dialog
import widgets/toasts
import ../../share/spans { Span, Times }
import ../../src/dates { Place }
import ./layout { DialogButtons, Field }
import ./wording

// It stays open and keeps its times, since an employer usually offers several dates at once.
pub view NewDateDialog(suggested: Span, on.close) {
  live initial = suggested.times()

  fn add(day: Date, times: Times, place: Place) {
    _ = await Server.dates.add(day, times, place)
    toasts.show("Added {wording.day_and_times(spans.on_day(day, times))}.", kind: :success)
  }

  <dialog.Dialog aria-label="Proposed dates" on.close={on.close()}>
    // allow(unchecked-edit): it only adds, and its day and times are suggestions.
    <form on.submit={await add(form)} data-never-store="">
      <h2>"Add a proposed date"</h2>
      <Field
        label="Day"
        name="day"
        type="date"
        value={spans.day_of(suggested.from)}
        required
        autofocus
      />
      <div class="pair">
        <Field label="Starts" name="starts" type="time" value={@initial.starts} required/>
        <Field label="Ends" name="ends" type="time" value={@initial.ends} required/>
      </div>
      <Field label="Place, if it's known" name="place"/>
      <footer>
        <button type="button" on.click={on.close()}>"Close"</button>
        <button class="primary">"Add this date"</button>
      </footer>
    </form>
  </dialog.Dialog>
}

pub view PlaceDialog(id: Text, saved: Place, on.close) {
  var draft = Draft.of(saved)

  <dialog.Dialog aria-label="Where it's held" on.close={on.close()}>
    <form
      edits={edit @draft}
      key={id}
      on.submit={
        await Server.dates.set_place(id, form)
        on.close()
      }
    >
      <h2>"Where it's held"</h2>
      <Field label="Place" value={edit @draft} autofocus/>
      <DialogButtons on.cancel={on.close()}/>
    </form>
  </dialog.Dialog>
}
