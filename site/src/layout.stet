// What the screens share.
import avatar { Avatar }
import icons { Icon }
import router
import widgets/dialog
import widgets/toasts
import widgets/tooltips
import ../../src/account
import ../../src/sessions
import ./sign_in { SignInAgain }

// Goes around every screen.
pub view Layout(children: view()) {
  <title>"Quorum"</title>
  if Server.session_ended { <SignInAgain/> }

  // An invisible screen keeps its typing and its scroll position.
  <div class.signed-out={Server.session_ended}>children()</div>

  // The last title wins, and the screen's may be private.
  if Server.session_ended { <title>"Sign in again"</title> }
}

// Goes around the forms that need no account.
pub view Narrow(children: view()) in Layout { <main class="flow narrow">children()</main> }

// Goes around the screens that need an account.
pub view Shell(children: view()) in Layout {
  live me = await Server.account.me()
  live bookings = await Server.sessions.list()

  task live { await Server.follow_changes() }

  <div class="shell side">
    <header class="dark">
      <a class="brand" href="/"><Icon name={icons.handshake}/>"Quorum"</a>
      <nav>
        <NavLink href="/" sections={["", "dates", "find"]}>
          <Icon name={icons.list_ordered}/>"Dates"
        </NavLink>
        <NavLink href="/sessions" sections={["sessions"]}>
          <Icon name={icons.calendar_check}/>"Sessions"
          if @bookings.any(booking => not booking.flags.is_empty()) {
            <i class="attention" role="img" aria-label="A session needs review"></i>
          }
        </NavLink>
        <NavLink href="/schedule" sections={["schedule"]}>
          <Icon name={icons.calendar_days}/>"Schedule"
        </NavLink>
        <NavLink href="/hours" sections={["hours"]}><Icon name={icons.hourglass}/>"Hours"</NavLink>
        <NavLink href="/committee" sections={["committee", "people", "settings"]}>
          <Icon name={icons.users}/>"Committee"
        </NavLink>
      </nav>
      <div class="row me">
        <a href="/account" aria-label="Your account">
          <Avatar name={@me.name}/><span class="wide-only">{@me.name}</span>
        </a>
        <button class="ghost small" on.click={Server.sign_out("/")}>"Sign out"</button>
      </div>
    </header>
    <main class="flow">children()</main>
  </div>
  <dialog.ConfirmDialog/>
  <toasts.ToastList/>
  <tooltips.Tooltips/>
}

// It's marked as the current one if the address begins with any of `sections`.
view NavLink(href: Href, sections: List<Text>, children: view()) {
  <a href={href} aria-current={if sections.has(router.segments().first() else "") { "page" }}>
    children()
  </a>
}

// An input and its label. If what's typed is refused, Stet puts the reason after the label, inside
// the div.
pub view Field(label: Str, ...input) {<div><label>{label} <input .../></label></div>}

pub view DialogButtons(can_save: Bool = true, on.cancel) {
  <footer>
    <button type="button" on.click={on.cancel()}>"Cancel"</button>
    <button class="primary" disabled={not can_save}>"Save"</button>
  </footer>
}
