// What the chair does to people's accounts. Chairs can demote or disable each other, but not
// themselves, so a chair is always left.
//
// Nothing here sets a password or an address, since whoever can do that can sign in as anyone, and
// read what's private to them. People choose their own passwords, by a link that's mailed to them.
import calls { Edit }
import fields
import server/backend { After, Staff, Tx }
import server/members { Member }
import server/password_reset
import ../share/first_chair
import ../share/lines { Line }
import ./account
import ./account { UserName }
import ./account_mail
import ./departments
import ./roles
import ./roles { Role }
import ./state { database, State }

// Nobody is there to invite the first chair. If no chair can sign in, a new ADMIN_EMAIL adds
// another, who can then disable the old ones.
pub fn add_first_chair() {
  members.add_admin_from_env_with(
    "ADMIN_EMAIL",
    "ADMIN_PASSWORD",
    database,
    Role.chair.rank(),
    (draft, chair) => { draft.state.names.insert(chair.id, first_chair.default_name) },
  )
}

pub data Person {
  key id: Text,
  name: Line,
  email: Text,
  role: Role,
  is_invited: Bool,
  is_disabled: Bool,
  is_you: Bool,
}

pub Person is fields.Fields

export query list(chair: Staff) -> List<Person> {
  database.members().list().items.map(member => shown_to(chair, member))
}

// Those whose invitations would be withdrawn if this person stopped being a chair.
export query invited_by(chair: Staff, id: Text) -> List<Person> {
  waiting_on(database.state(), database.members(), id).map(member => shown_to(chair, member))
}

fn shown_to(chair: Staff, member: Member) -> Person {
  Person {
    id: member.id,
    name: account.name_of(database.state(), member.id),
    email: member.name,
    role: roles.with_rank(member.role),
    is_invited: member.invited,
    is_disabled: member.disabled,
    is_you: member.id == chair.id,
  }
}

// Returns those whom this chair was the last to invite, and who haven't accepted.
fn waiting_on(db: State, everyone: members.Members, inviter_id: Str) -> List<Member> {
  everyone.list().items.filter(it => it.invited and db.inviters.get(it.id) == inviter_id)
}

// Adds a member, and mails them a link. Until they've used it, inviting them again sends a new one.
// Checking the mail settings needs a port, which a transaction can't use. So this returns `After`,
// and Invitation's `save` is the transaction.
export mutation invite(_: Staff, name: UserName, email: Text, role: Role) -> After<Invitation, ()> {
  account_mail.check_can_send()
  After(Invitation { name, email, role })
}

data Invitation { name: UserName, email: Text, role: Role }

Invitation is backend.Change {
  fn save(self, chair: Staff, edit db: State, edit tx: Tx) {
    member = password_reset.invite(edit tx, @email, members.as_staff(chair), database)
    members.set_role(edit tx, member.id, @role.rank(), members.as_staff(chair), database)
    db.names.put(member.id, @name)
    db.inviters.put(member.id, chair.id)
  }
}

// The employer's request and the ledger go by these names, so a member can't choose their own. It
// isn't a UserName that's edited, since an older name may show as nothing but spaces.
export mutation rename(_: Staff, edit db: State, id: Text, change: Edit<Line>) -> Line {
  if not db.names.has(id) { fail calls.not_found() }
  name = UserName.of(change.over(account.name_of(db, id)))
    else fail calls.invalid("Enter a name of up to 100 characters.")
  db.names.put(id, name)
  name
}

// Removes someone who hasn't accepted, which ends their link and frees their address. Their name
// stays, since a confirmed session may show it.
export mutation withdraw(chair: Staff, edit db: State, edit tx: Tx, id: Text) {
  withdraw_one(chair, edit db, edit tx, id)
}

fn withdraw_one(chair: Staff, edit db: State, edit tx: Tx, id: Str) {
  members.withdraw_invitation(edit tx, id, members.as_staff(chair), database)
  db.inviters.remove(id)
  departments.vacate(edit db, id)
}

// Otherwise a chair who is removed could come back under another address.
fn withdraw_all_from(chair: Staff, edit db: State, edit tx: Tx, inviter_id: Str) {
  for invitee in waiting_on(db, tx.members, inviter_id) {
    // Posts are only emptied, so nobody gains a second.
    invariant every id: Text {
      if db.departments.row(id) is some(department) {
        (old db.departments).row(id) is some(earlier)
          and (department.delegate_id is none or department.delegate_id == earlier.delegate_id)
          and (department.alternate_id is none or department.alternate_id == earlier.alternate_id)
      }
    }

    withdraw_one(chair, edit db, edit tx, invitee.id)
  }
}

export mutation set_role(chair: Staff, edit db: State, edit tx: Tx, id: Text, role: Role) {
  members.set_role(edit tx, id, role.rank(), members.as_staff(chair), database)
  if role is not :chair { withdraw_all_from(chair, edit db, edit tx, id) }
}

// For someone who has left. They're signed out and can't sign in, and their rows stay.
export mutation set_disabled(
  chair: Staff,
  edit db: State,
  edit tx: Tx,
  id: Text,
  is_disabled: Bool,
) {
  if is_disabled {
    members.disable(edit tx, id, members.as_staff(chair), database)
    departments.vacate(edit db, id)
    withdraw_all_from(chair, edit db, edit tx, id)
  } else {
    members.enable(edit tx, id, members.as_staff(chair), database)
  }
}
