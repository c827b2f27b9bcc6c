// A user's own account.
import ../../src/account
import ./layout { Field, Shell }

view AccountScreen() at "/account" in Shell {
  live me = await Server.account.me()
  var is_changed = false

  <title>"Your account"</title>
  <h1>"Your account"</h1>
  <section class="card stack short-form own-name">
    <h2>"Your name"</h2>
    <p>{@me.name}</p>
    <p class="muted">
      if @me.is_chair {
        "You can change it in the " <a href="/people">"list of people"</a> "."
      } else {
        "Ask a chair to change it."
      }
    </p>
  </section>
  <form
    class="card short-form"
    on.submit={
      @is_changed = false
      await Server.account.change_password(form)
      form.reset()
      @is_changed = true
    }
  >
    <Field
      label="Current password"
      name="old_password"
      type="password"
      required
      autocomplete="current-password"
    />
    <Field
      label="New password"
      name="new_password"
      type="password"
      required
      autocomplete="new-password"
    />
    <button>"Change password"</button>
    <p role="status">
      if @is_changed { "Your password has been changed." }
    </p>
  </form>
}
