// Each department, with its delegate and its alternate.
import avatar { Avatar }
import calls
import icons { Icon }
import locale
import widgets/dialog
import widgets/relative_time
import ../../src/account
import ../../src/departments { Holder, Listed }
import ./department_form { DepartmentDialog }
import ./layout { Shell }

view CommitteeScreen() at "/committee" in Shell {
  live me = await Server.account.me()
  live everyone = await Server.departments.list()
  var is_adding = false

  <title>"Committee"</title>
  <header>
    <hgroup>
      <h1>"Committee"</h1>
      <p>"Every session needs one person from each department."</p>
    </hgroup>
    if @me.is_chair {
      <a class="button" href="/settings"><Icon name={icons.settings}/>"Settings"</a>
      <a class="button" href="/people"><Icon name={icons.user_plus}/>"People"</a>
      <button class="primary" on.click={@is_adding = true}>
        <Icon name={icons.plus}/>"Add a department"
      </button>
    }
  </header>
  if @everyone.is_empty() { <p class="empty">"There are no departments yet."</p> }
  <div class="departments">
    for listed in @everyone key listed.department.id {
      <DepartmentCard listed={listed} may_change={@me.is_chair}/>
    }
  </div>
  if @is_adding {
    <DepartmentDialog saved={none} on.close={@is_adding = false}/>
  }
}

view DepartmentCard(listed: Listed, may_change: Bool) {
  live name = listed.department.details.name
  live decision = calls.deciding_on(listed.department)
  var is_editing = false

  fn remove() {
    detail = "Sessions won't need anyone from it. Those that are confirmed stay as they are until you review them."
    if await dialog.confirm("Remove {@name}?", detail, accept: "Remove", is_destructive: true) {
      await Server.departments.remove(@decision.seen)
    }
  }

  <article class="card stack">
    <div class="row card-title">
      <h2>{@name}</h2>
      if may_change {
        <button class="ghost icon small" aria-label="Edit {@name}" on.click={@is_editing = true}>
          <Icon name={icons.pencil}/>
        </button>
        <button class="ghost icon small" aria-label="Remove {@name}" on.click={await remove()}>
          <Icon name={icons.trash}/>
        </button>
      }
    </div>
    <PostRow title="Delegate" holder={listed.delegate}/>
    <PostRow title="Alternate" holder={listed.alternate}/>
  </article>
  if @is_editing {
    <DepartmentDialog saved={listed.department} on.close={@is_editing = false}/>
  }
}

view PostRow(title: Str, holder: Holder?) {
  <div class="person">
    if holder is some(person) {
      <Avatar name={person.name}/>
      <div>
        <strong>{person.name}</strong>
        <small>
          "{title} · "
          if person.updated_at is some(at) {
            "updated "
            <relative_time.RelativeTime at={at} tabindex="0" data-tip={locale.date_time(at)}/>
          } else {
            <span class="warning">"no schedule yet"</span>
          }
        </small>
      </div>
    } else {
      <span class="avatar vacant"></span>
      <div><strong class="warning">"Vacant"</strong><small>{title}</small></div>
    }
  </div>
}
