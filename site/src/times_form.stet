// The form with which the chair changes a date's times.
import calls { Edit }
import editing { Draft }
import form_state
import widgets/dialog
import ../../share/spans
import ../../src/retiming { Times }
import ../../src/review { Review }
import ./layout { DialogButtons, Field }
import ./wording

// `on.change` is called after a save that made a difference.
pub view TimesDialog(id: Text, plan: Review, on.change, on.close) {
  live saved = Times { starts: spans.time_of(plan.span.from), ends: spans.time_of(plan.span.to) }
  var draft = Draft.of(@saved)

  fn save(change: Edit<Times>) {
    is_different = form_state.typed(change) != @saved
    await Server.retiming.save(id, change)
    if is_different { await on.change() }
    await on.close()
  }

  <dialog.Dialog aria-label="When it's held" on.close={on.close()}>
    <form edits={edit @draft} key={id} on.submit={await save(form)}>
      <h2>"When it's held"</h2>
      <p class="muted">
        "It still starts on {wording.day(spans.day_of(plan.span.from))}. An end before the start runs into the next day."
      </p>
      <div class="pair">
        <Field label="Starts" type="time" value={edit @draft.starts} required autofocus/>
        <Field label="Ends" type="time" value={edit @draft.ends} required/>
      </div>
      <DialogButtons on.cancel={on.close()}/>
    </form>
  </dialog.Dialog>
}
