// A letter that asks the employer to release people for a session.
//
// The employer can get only the dialog's heading, and the letter or the reason that it's withheld.
// All else in the dialog is marked `for-chair`, which request_letter.css leaves out of a printout.
import locale
import widgets/dialog
import widgets/toasts
import ../../share/directions
import ../../share/durations
import ../../share/first_chair
import ../../share/spans
import ../../src/sessions { Booking }
import ./wording

// Returns why there's no request to send, if that's so. This can be printed in the request's
// place, so it says nothing about anyone.
pub fn reason_to_withhold(booking: Booking) -> Text? {
  if not booking.flags.is_empty() { return "Review the seats before you ask for time off." }

  if booking.minutes == 0 { return "Nobody needs time off." }
  none
}

// The booking may change while this is open.
pub view RequestDialog(booking: Booking, signed_by: Str, on.close) {
  live withheld = reason_to_withhold(booking)
  live text = letter(booking, signed_by)

  fn copy_text() {
    if await Clipboard.write(@text) {
      toasts.show("The request is copied.", kind: :success)
    } else {
      toasts.show("This browser wouldn't copy it. Select the text instead.", kind: :error)
    }
  }

  // A PDF is named after the page.
  <title>"Time-off request"</title>
  <dialog.Dialog aria-label="Time-off request" class="request" on.close={on.close()}>
    <div class="stack">
      <h2>"Time-off request"</h2>
      if @withheld is some(reason) {
        <p class="alert warning" role="alert">
          for i, flag in booking.flags if flag.is_shown_in_request() key i {
            <span class="for-chair">"{flag.sentence()} "</span>
          }
          {reason}
        </p>
      } else {
        <p class="letter">{@text}</p>
        if signed_by == first_chair.default_name {
          <p class="muted signature-note for-chair">
            "It's signed “{signed_by}”. To use your own name, rename yourself in the "
            <a href="/people">"list of people"</a> "."
          </p>
        }
      }
      <div class="row buttons for-chair">
        <button class="ghost" on.click={on.close()}>"Close"</button>
        if @withheld is none {
          <button class="end" on.click={Window.print()}>"Print"</button>
          <button class="primary" on.click={await copy_text()}>"Copy"</button>
        }
      </div>
    </div>
  </dialog.Dialog>
}

// It leaves out those who attend in their own time, which is none of the employer's business.
fn letter(booking: Booking, signed_by: Str) -> Text {
  day = locale.date(spans.day_of(booking.span.from), :full)
  lines = booking.attendees.filter(person => not person.time_off.is_empty()).map(person => {
    length = durations.text(spans.total_minutes(person.time_off))
    who = directions.pair(person.name, person.department)
    "- {who}: {wording.all_times(booking.span, person.time_off)} ({length})"
  })

  """
    Please release these members from work for the bargaining session on {day}:

    {lines.join("\n")}

    That uses {durations.text(booking.minutes)} of the committee's paid allowance.

    {directions.isolate(signed_by)}
    for the bargaining committee
    """
}
