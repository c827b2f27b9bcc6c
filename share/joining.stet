// Whether people can create their own accounts. Every account sees the committee's plans, which the
// employer mustn't, so the chair invites each person.
pub const anyone_may_join = false
