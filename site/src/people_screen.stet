// The chair's list of accounts. For anyone else the query is refused, and they get the error page.
import avatar { Avatar }
import editing { Draft }
import icons { Icon }
import extra/data_table { column }
import widgets/dialog
import widgets/menus
import widgets/toasts
import ../../share/directions
import ../../src/people { Person }
import ../../src/roles { Role }
import ./layout { DialogButtons, Field, Shell }
import ./wording

view PeopleScreen() at "/people" in Shell {
  live everyone = await Server.people.list()
  live columns = [
    column("name", "Name"), column("email", "Email"), column("role", "Role"),
    data_table.actions_column("Actions"),
  ]
  live table = data_table.table(@everyone, person => person.id, @columns, default_sort: "name")
  var renamed_id: Text? = none

  <title>"People"</title>
  <hgroup>
    <h1>"People"</h1>
    <p>
      "Invite each member, and then give them a post in the "
      <a href="/committee">"committee"</a> "."
    </p>
  </hgroup>
  <InvitationForm/>
  <data_table.DataTable table={@table} label="People">
    view cell(person, field) {
      match field {
        "name" => <span class="person"><Avatar name={person.name}/>{person.name}</span>
        "email" => "{person.email}"
        "role" => <span class="row">
          {wording.capitalized(person.role.name)}
          if person.is_invited { <span class="badge warning">"Invited"</span> }
          if person.is_disabled { <span class="badge">"Disabled"</span> }
        </span>
        else => <PersonMenu person={person} on.rename={@renamed_id = person.id}/>
      }
    }
  </data_table.DataTable>
  if @everyone.first_where(person => person.id == @renamed_id) is some(person) {
    <RenameDialog person={person} on.close={@renamed_id = none}/>
  }
}

view RenameDialog(person: Person, on.close) {
  var draft = Draft.of(person.name)

  <dialog.Dialog aria-label="Rename {person.email}" on.close={on.close()}>
    <form
      edits={edit @draft}
      key={person.id}
      on.submit={
        await Server.people.rename(person.id, form)
        on.close()
      }
    >
      <h2>"Rename {person.email}"</h2>
      <Field label="Name" value={edit @draft} required autofocus autocomplete="off"/>
      <DialogButtons on.cancel={on.close()}/>
    </form>
  </dialog.Dialog>
}

view InvitationForm() {
  <form
    class="card invitation"
    on.submit={
      await Server.people.invite(form)
      form.reset()
      toasts.show("The invitation is on its way.", kind: :success)
    }
  >
    <Field label="Their name" name="name" required autocomplete="off"/>
    <Field label="Their email" name="email" type="email" required autocomplete="off"/>
    <label>
      "Their role"
      <select name="role">
        for role in Role.all {
          <option value={role}>{wording.capitalized(role.name)}</option>
        }
      </select>
    </label>
    <button class="primary">"Invite"</button>
    <p class="muted">
      "A chair can confirm sessions, and can demote or disable any other chair, including you."
    </p>
  </form>
}

// Names the invitations that would go with this chair, if there are any.
fn invitations_warning(chair_id: Str) -> Text? {
  invitees = await Server.people.invited_by(chair_id)
  if invitees.is_empty() { return none }
  """
    These invitations that they sent will be withdrawn:
    {invitees.map(it => "{directions.isolate(it.name)} ({it.email})").join("\n")}

    To keep an invitation, invite that person again first.
    """
}

view PersonMenu(person: Person, on.rename) {
  fn demote() {
    if await invitations_warning(person.id) is some(warning) {
      title: Text = "Make {person.name} a member?"
      if not await dialog.confirm(
        title,
        warning,
        accept: "Make them a member",
        is_destructive: true,
      ) {
        return
      }
    }

    await Server.people.set_role(person.id, :member)
  }

  fn disable() {
    var detail = "They'll be signed out, and will lose any post."
    if await invitations_warning(person.id) is some(warning) { detail.add("\n\n{warning}") }
    if await dialog.confirm(
      "Disable {person.name}?",
      detail,
      accept: "Disable",
      is_destructive: true,
    ) {
      await Server.people.set_disabled(person.id, true)
    }
  }

  <menus.Menu class="ghost icon" aria-label="Change {person.email}">
    view label() { <Icon name={icons.ellipsis}/> }
    <menus.MenuItem on.click={on.rename()}>"Rename"</menus.MenuItem>
    if not person.is_you {
      if person.role is :chair {
        <menus.MenuItem on.click={await demote()}>"Make a member"</menus.MenuItem>
      } else {
        <menus.MenuItem on.click={await Server.people.set_role(person.id, :chair)}>
          "Make a chair"
        </menus.MenuItem>
      }
      if person.is_invited {
        <menus.MenuItem on.click={await Server.people.withdraw(person.id)}>
          "Withdraw the invitation"
        </menus.MenuItem>
      } else if person.is_disabled {
        <menus.MenuItem on.click={await Server.people.set_disabled(person.id, false)}>
          "Enable the account"
        </menus.MenuItem>
      } else {
        <menus.MenuItem on.click={await disable()}>"Disable the account"</menus.MenuItem>
      }
    }
  </menus.Menu>
}
