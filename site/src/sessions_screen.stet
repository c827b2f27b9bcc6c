// The confirmed sessions, and who needs time off for each.
import avatar { Avatar }
import icons { Icon }
import locale
import widgets/dialog
import ../../share/directions
import ../../share/durations
import ../../share/spans
import ../../src/account { Me }
import ../../src/confirming
import ../../src/consent { OwnDay }
import ../../src/sessions { Attendee, Booking }
import ./consent_notice { ConsentNotice }
import ./layout { Shell }
import ./parts { SessionHeading }
import ./request_letter { RequestDialog }
import ./wording

view SessionsScreen() at "/sessions" in Shell {
  live me = await Server.account.me()
  live bookings = await Server.sessions.list()
  live own_days = await Server.consent.mine()
  live coming = @bookings.filter(booking => booking.stage is not :held)
  live held = @bookings.filter(booking => booking.stage is :held).reversed()

  <title>"Sessions"</title>
  <hgroup>
    <h1>"Sessions"</h1>
    <p>"What the chair has confirmed, and who needs time off."</p>
  </hgroup>
  if @coming.is_empty() { <p class="empty">"No session is coming up."</p> }
  <ul class="cards">
    for booking in @coming {
      <BookingCard booking={booking} me={@me} own_days={@own_days}/>
    }
  </ul>
  if not @held.is_empty() {
    <h2>"Under way or held"</h2>
    <ul class="cards held">
      for booking in @held {
        <BookingCard booking={booking} me={@me} own_days={[]}/>
      }
    </ul>
  }
}

view BookingCard(booking: Booking, me: Me, own_days: [OwnDay]) {
  live is_upcoming = booking.stage is :upcoming
  live reasons = booking.flags.map(flag => flag.sentence()).join(" ")

  <li class="card stack">
    <div class="row">
      <SessionHeading span={booking.span} place={booking.place}/>
      if booking.was is some(earlier) {
        <span class="badge was">"Was {wording.times_and_place(earlier, "")}"</span>
      }
      if booking.stage is :canceled {
        <span class="badge danger end">"Canceled"</span>
      } else {
        <p class="cost end">
          <strong>{durations.text(booking.minutes)}</strong><small>"charged"</small>
        </p>
      }
    </div>
    if not booking.flags.is_empty() {
      <p class="alert warning">"{@reasons} The chair needs to review this session."</p>
    }
    if @is_upcoming and booking.attendees.first_where(person => person.id == me.id) is some(own) {
      <p class="own-part">
        <Icon name={icons.user_check}/>
        if own.lacks_shifts {
          "You're attending. Enter your shifts, in case you need time off."
        } else if own.time_off.is_empty() {
          "You're attending in your own time."
        } else {
          "You're attending, with {wording.all_times(booking.span, own.time_off)} off work."
        }
      </p>
    }
    <ConsentNotice own_days={own_days} id={booking.id} span={booking.span}/>
    if booking.stage is not :canceled {
      <Attendees session={booking.span} everyone={booking.attendees}/>
    }
    if @is_upcoming and me.is_chair { <ChairsButtons booking={booking} me={me}/> }
  </li>
}

view Attendees(session: spans.Span, everyone: List<Attendee>) {
  live released = everyone.filter(person => not person.time_off.is_empty())
  live others = everyone.filter(person => person.time_off.is_empty())
  live unsure = everyone.filter(person => person.lacks_shifts).map(person => copy person.name)

  <h4>
    if @released.is_empty() { "Nobody needs time off" } else { "Time off work" }
  </h4>
  if not @released.is_empty() {
    <ul class="released">
      for person in @released {
        <li class="person">
          <Avatar name={person.name}/>
          <div>
            <strong>{person.name}</strong>
            <small>"{person.department} {person.post.name}"</small>
            <span class="time-off">
              "{wording.all_times(session, person.time_off)} · {durations.text(spans.total_minutes(person.time_off))}"
            </span>
          </div>
        </li>
      }
    </ul>
  }
  if not @others.is_empty() {
    <p class="muted">"In their own time: {locale.list(@others.map(introduced))}"</p>
  }
  if not @unsure.is_empty() {
    <p class="warning">"No shifts entered this far ahead: {locale.list(@unsure)}"</p>
  }
}

fn introduced(person: Attendee) -> Text {
  "{directions.isolate(person.name)} ({directions.isolate(person.department)} {person.post.name})"
}

view ChairsButtons(booking: Booking, me: Me) {
  var is_writing = false
  live name = wording.day_and_times(booking.span)

  fn cancel() {
    detail: Text = "{@name}. Its paid time goes back to the allowance."
    if await dialog.confirm(
      "Cancel this session?",
      detail,
      accept: "Cancel it",
      decline: "Keep it",
      is_destructive: true,
    ) {
      await Server.confirming.cancel(booking.id)
    }
  }

  <div class="row buttons">
    <a
      class="button"
      class.primary={not booking.flags.is_empty()}
      href="/dates/{booking.id}"
      aria-label="Review {@name}"
    >
      "Review the seats"
    </a>
    if request_letter.reason_to_withhold(booking) is none {
      <button aria-label="Time-off request for {@name}" on.click={@is_writing = true}>
        <Icon name={icons.file_text}/>"Time-off request"
      </button>
    }
    <button class="ghost end" aria-label="Cancel {@name}" on.click={await cancel()}>
      "Cancel session"
    </button>
  </div>
  if @is_writing {
    <RequestDialog booking={booking} signed_by={me.name} on.close={@is_writing = false}/>
  }
}
