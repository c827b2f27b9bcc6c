// Signing in, and a user's own account. Invitations are in people.stet.
import time
import server/backend { Now, Password, Session, User }
import ../share/lines { Line }
import ./access
import ./state { database, State }
import ./workplace

pub type UserName = state.UserName
  where lines.is_one_line(it), "Leave out line breaks and other control characters."

pub fn name_of(db: State, user_id: Str) -> Line { lines.flatten(db.names.get(user_id) else "") }

// `today` is the workplace's.
pub data Me { id: Text, name: Line, is_chair: Bool, today: time.Date }

export query me(user: User, db: State, now: Now) -> Me {
  today = workplace.today(db.terms, now)
  Me { id: user.id, name: name_of(db, user.id), is_chair: access.is_chair(user), today }
}

export mutation sign_in(edit session: Session, email: Text, password: Password) by anyone {
  safe to repeat

  backend.sign_in(edit session, email, password, database)
}

export mutation change_password(
  edit session: Session,
  user: User,
  old_password: Password,
  new_password: Password,
) {
  backend.change_password(edit session, user, old_password, new_password, database, (_, _) => {})
}
