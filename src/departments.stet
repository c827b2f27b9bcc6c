// The departments that have to be represented, and who speaks for each.
import calls { Edit, Seen }
import unicode
import server/backend { Staff, Tx, User }
import ../share/lines { Line }
import ../share/seating { Post }
import ./account
import ./state { State }

// `name` isn't a DepartmentName, since an older one may show as nothing but spaces.
pub data Details { name: Line, delegate_id: Text? = none, alternate_id: Text? = none }

pub data Department { key id: Text, details: Details }

// `updated_at` is when they last changed their schedule.
pub data Holder { name: Text, updated_at: Moment? }
pub data Listed { department: Department, delegate: Holder?, alternate: Holder? }

export query list(_: User, db: State) -> List<Listed> {
  db.departments.all().to_list().map(((id, saved)) => Listed {
    department: Department { id, details: details_of(saved) },
    delegate: saved.delegate_id.map(person_id => holder(db, person_id)),
    alternate: saved.alternate_id.map(person_id => holder(db, person_id)),
  })
}

fn holder(db: State, person_id: Str) -> Holder {
  Holder { name: account.name_of(db, person_id), updated_at: db.updates.get(person_id)?.at }
}

fn details_of(saved: state.Department) -> Details {
  Details {
    name: lines.flatten(saved.name),
    delegate_id: saved.delegate_id,
    alternate_id: saved.alternate_id,
  }
}

export mutation add(_: Staff, edit db: State, edit tx: Tx, details: Details) -> Text {
  id = tx.new_id()
  db.departments.insert(id, checked(db, tx, id, details))
  db.revision += 1
  id
}

export mutation update(
  _: Staff,
  edit db: State,
  edit tx: Tx,
  id: Text,
  change: Edit<Details>,
) -> Details {
  saved = db.departments.get(id) else fail calls.not_found("That department has been removed.")
  details = change.over(details_of(saved))
  db.departments.put(id, checked(db, tx, id, details))
  db.revision += 1
  details
}

export mutation remove(_: Staff, edit db: State, seen: Seen<Department>) {
  id = seen.value.id
  saved = db.departments.get(id) else return
  seen.check_unchanged(Department { id, details: details_of(saved) })
  db.departments.remove(id)
  db.revision += 1
}

// Takes someone who has left out of their post, so that they're never seated.
pub fn vacate(edit db: State, person_id: Str) {
  (id, _) = db.departments.find(it => it.holder, person_id) else return
  _ = db.departments.update(id, department => {
    if department.delegate_id == person_id { department.delegate_id = none }
    if department.alternate_id == person_id { department.alternate_id = none }
  })

  db.revision += 1
}

fn checked(db: State, tx: Tx, id: Str, details: Details) -> state.Department {
  Details { name: typed, delegate_id, alternate_id } = details
  name = state.DepartmentName.of(typed)
    else fail calls.invalid("Enter a name of up to 60 characters.", field: "name")
  for row in db.departments.all() {
    other_name = lines.flatten(row.value().name)
    if row.key() != id and unicode.name_key(other_name) == unicode.name_key(name) {
      fail calls.invalid("There's already a department with that name.", field: "name")
    }
  }

  if delegate_id is not none and delegate_id == alternate_id {
    fail calls.invalid("The delegate can't be their own alternate.", field: "alternate_id")
  }

  if delegate_id is some(person_id) { check_may_hold(db, tx, id, :delegate, person_id) }
  if alternate_id is some(person_id) { check_may_hold(db, tx, id, :alternate, person_id) }
  state.Department { name, delegate_id, alternate_id }
}

fn check_may_hold(db: State, tx: Tx, id: Str, post: Post, person_id: Str) {
  field: Text = "{post.name}_id"
  if tx.members.get(person_id)?.disabled != false {
    fail calls.invalid("That person is no longer on the committee.", field: field)
  }

  if db.departments.find(it => it.holder, person_id) is some((other_id, other)) and other_id != id {
    fail calls.invalid(
      "{account.name_of(db, person_id)} already speaks for {lines.flatten(other.name)}.",
      field: field,
    )
  }
}
