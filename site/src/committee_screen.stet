// The committee's departments.
import ../../src/account
import ../../src/departments
import ./layout { Field, Shell }

view CommitteeScreen() at "/" in Shell {
  live me = await Server.account.me()
  live listed = await Server.departments.list()

  <h1>"Committee"</h1>
  <ul class="list">
    for department in @listed { <li>{department.name}</li> }
  </ul>
  if @me.is_chair {
    <form
      on.submit={
        await Server.departments.add(form)
        form.reset()
      }
    >
      <Field label="Name" name="name" required/>
      <button class="primary">"Add department"</button>
    </form>
  }
}
