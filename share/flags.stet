// Why the chair has to review a confirmed session that's still to come, and who is shown that.
//
// - The session's card gives every flag, to the whole committee.
// - Any flag puts a dot beside "Sessions", and withholds the time-off request.
// - A request that was already open gives those that are `is_shown_in_request`, on screen only.
// - The employer gets none, as site/src/request_letter.stet sees to.

pub type Flag =
  | department_removed(department: Text)
  | post_lost(name: Text, department: Text)
  | away(name: Text)
  | shifts_changed(name: Text)
  | nobody_seated(department: Text)
  | clock_change
  | short_of_rest(person_id: Text, name: Text)

pub fn Flag.sentence(self) -> Text {
  match self {
    :department_removed(department) => "{department} is no longer a department."
    :post_lost(name, department) => "{name} no longer speaks for {department}."
    :away(name) => "{name} is now away."
    :shifts_changed(name) => "{name}'s shifts have changed."
    :nobody_seated(department) => "Nobody is seated for {department}."
    :clock_change => "In this time zone, the clocks change during it."
    :short_of_rest(_, name) => "{name} is short of rest, and hasn't consented."
  }
}

// The request says nothing of rest, even on screen.
pub fn Flag.is_shown_in_request(self) -> Bool { self is not :short_of_rest(_, _) }
