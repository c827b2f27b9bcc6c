// The form with which the chair changes the times of a date or a session.
import calls { Edit }
import editing { Draft }
import form_state
import widgets/dialog
import ../../share/spans
import ../../src/retiming { Times }
import ../../src/review { Review }
import ./layout { DialogButtons, Field }
import ./wording

// `children` is the screen's notice that its review is out of date, which this dialog would cover.
// `on.change` is called after a save that made a difference.
pub view TimesDialog(id: Text, plan: Review, reviewed_revision: Int, children: view(), on.change, on.close) {
  live saved = Times { starts: spans.time_of(plan.span.from), ends: spans.time_of(plan.span.to) }
  live is_session = not plan.confirmed_ids.is_empty()
  var draft = Draft.of(@saved)

  fn save(change: Edit<Times>) {
    is_different = form_state.typed(change) != @saved
    await Server.retiming.save(id, reviewed_revision, change)
    if is_different { await on.change() }
    await on.close()
  }

  <dialog.Dialog aria-label="When it's held" on.close={on.close()}>
    <form edits={edit @draft} key={id} on.submit={await save(form)}>
      <h2>"When it's held"</h2>
      <p class="muted">
        "It still starts on {wording.day(spans.day_of(plan.span.from))}. An end before the start runs into the next day."
      </p>
      <div class="pair">
        <Field label="Starts" type="time" value={edit @draft.starts} required autofocus/>
        <Field label="Ends" type="time" value={edit @draft.ends} required/>
      </div>
      if @is_session { children() }
      <DialogButtons on.cancel={on.close()}/>
    </form>
  </dialog.Dialog>
}
