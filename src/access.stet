// Who may see and do what. An export that takes `Staff` is the chair's alone, and every other test
// of who the user is goes here.
import server/backend { User }
import ./roles

pub fn is_chair(user: User) -> Bool { roles.with_rank(user.role) is :chair }
