// The departments that have to be represented.
import server/backend { Staff, Tx, User }
import ./state { State }

pub type DepartmentName = state.DepartmentName

pub data Listed { key id: Text, name: Text }

export query list(_: User, db: State) -> List<Listed> {
  db.departments.all().map(row => Listed { id: row.key(), name: row.value().name })
}

export mutation add(_: Staff, edit db: State, edit tx: Tx, name: DepartmentName) {
  db.departments.insert(tx.new_id(), state.Department { name })
}
