// The form that adds a department, or edits one.
import editing { Draft }
import widgets/dialog
import ../../src/departments { Department, Details }
import ../../src/people { Person }
import ./layout { DialogButtons, Field }

pub view DepartmentDialog(saved: Department?, on.close) {
  live everyone = Server.people.list()
  live title = if saved is none { "New department" } else { "Edit department" }
  var draft = Draft.of(saved?.details)

  <dialog.Dialog aria-label={@title} on.close={on.close()}>
    <form
      edits={edit @draft}
      key={saved?.id else ""}
      on.submit={
        if saved is some(department) {
          await Server.departments.update(department.id, form)
        } else {
          _ = await Server.departments.add(form)
        }
        on.close()
      }
    >
      <h2>{@title}</h2>
      <Field label="Name" value={edit @draft.name} required autofocus/>
      if @everyone is some(everyone) {
        <PersonSelect label="Delegate" everyone={everyone} chosen={edit @draft.delegate_id}/>
        <PersonSelect label="Alternate" everyone={everyone} chosen={edit @draft.alternate_id}/>
      }
      <DialogButtons on.cancel={on.close()}/>
    </form>
  </dialog.Dialog>
}

view PersonSelect(label: Str, everyone: [Person], edit chosen: Draft<Text?>) {
  <div>
    <label>
      {label}
      <select value={edit @chosen}>
        <option value="">"Nobody yet"</option>
        for person in everyone if not person.is_disabled {
          <option value={person.id}>{person.name}</option>
        }
      </select>
    </label>
  </div>
}
