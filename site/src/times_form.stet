// The form with which the chair changes the times of a date or a session.
import calls { Edit }
import editing { Draft }
import form_state
import widgets/dialog
import ../../share/durations
import ../../share/spans { Times }
import ../../src/retiming
import ../../src/review { Review }
import ./layout { DialogButtons, Field }
import ./wording

// `children` is the screen's notice that its review is out of date, which this dialog would cover.
// `on.change` is called after a save that made a difference.
pub view TimesDialog(
  id: Text,
  plan: Review,
  reviewed_revision: Int,
  children: view(),
  on.change,
  on.close,
) {
  live saved = plan.span.times()
  var draft = Draft.of(@saved)
  live quote = Server.retiming.quote(id, @draft.value() else @saved)

  // Other times have no charge to wait for, and pressing Save says what's wrong with them.
  live has_length = @draft.value() is some(typed) and typed.starts != typed.ends
  live new_charge = if @has_length and @quote is some(it) and it.revision >= plan.revision {
    some(it.minutes)
  } else {
    none
  }

  live is_waiting = plan.charge is not none and @has_length and @new_charge is none

  fn save(change: Edit<Times>) {
    is_different = form_state.typed(change) != @saved
    await Server.retiming.save(id, reviewed_revision, change)
    if is_different { await on.change() }
    await on.close()
  }

  <dialog.Dialog aria-label="When it's held" on.close={on.close()}>
    <form edits={edit @draft} key={id} on.submit={await save(form)}>
      <h2>"When it's held"</h2>
      <p class="muted">
        "It still starts on {wording.day(spans.day_of(plan.span.from))}. An end before the start runs into the next day."
      </p>
      <div class="pair">
        <Field label="Starts" type="time" value={edit @draft.starts} required autofocus/>
        <Field label="Ends" type="time" value={edit @draft.ends} required/>
      </div>
      if plan.charge is some(charge) {
        <dl aria-live="polite">
          <div><dt>"Present charge"</dt><dd>{durations.text(charge)}</dd></div>
          <div><dt>"New charge"</dt><dd>{@new_charge.map(durations.text) else "…"}</dd></div>
        </dl>
        if @quote.failure is some(error) { <p class="danger" role="alert">{error.message}</p> }
        <p class="muted">"It stays confirmed, with the same people."</p>
        children()
      }
      <DialogButtons can_save={not @is_waiting} on.cancel={on.close()}/>
    </form>
  </dialog.Dialog>
}
