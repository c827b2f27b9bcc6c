// Nobody invites the first chair, so they have this name until they change it.
pub const default_name = "Chair"
