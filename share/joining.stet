// Whether people can create their own accounts. Every account sees the committee's plans, which the
// employer mustn't, so the chair invites each person.
pub const anyone_may_join = false

// The first chair isn't invited, so nobody has given them a name.
pub const first_chairs_name = "Chair"
