// The committees that the scenes share, and the steps that many of them take.
import calls { Edit, ExportCall, Seen }
import server/scenarios { TestClient }
import ../share/rest { Limits, LongestDayHours }
import ../share/schedules { shift }
import ../share/seating { Preference }
import ../share/spans { Times, from_to, march }
import ./account { signed_in }
import ./agreement { Start, Terms }
import ./confirming
import ./dates
import ./departments { Department, Details }
import ./hours
import ./people { invited }
import ./retiming
import ./review
import ./schedule
import ./sessions { Booking }

pub data Committee {
  chair: TestClient,
  ann: TestClient,
  bo: TestClient,
  cy: TestClient,
  di: TestClient,
}

// Its allowance is 40 hours. Cy works from 23:00 to 07:00, and Di from 08:00 to 16:00.
pub fn committee_on_8_hour_shifts(longest_day: LongestDayHours? = none) -> Committee {
  everyone =
    two_departments(hours: 40, cys_shift: ("23:00", "07:00"), dis_shift: ("08:00", "16:00"))
  set_limits(everyone.chair, longest_day)
  everyone
}

// Its allowance is only 10 hours. Cy works from 22:00 to 09:45, and Di from 11:30 to 19:00, so each
// person costs something different for a morning.
pub fn committee_on_uneven_shifts() -> Committee {
  two_departments(hours: 10, cys_shift: ("22:00", "09:45"), dis_shift: ("11:30", "19:00"))
}

// Each member works every day:
//
//     Kitchen   delegate ann, 07:00 to 15:00   alternate bo, 15:00 to 23:00
//     Stores    delegate cy                    alternate di
fn two_departments(hours: Int, cys_shift: (Str, Str), dis_shift: (Str, Str)) -> Committee {
  chair = signed_in("chair")
  set_terms(chair, hours: hours)
  (ann, bo) = staff(chair, "Kitchen", "ann", "bo")
  (cy, di) = staff(chair, "Stores", "cy", "di")
  ann.send(Server.schedule.add(shift(1, "07:00", "15:00", :daily)))
  bo.send(Server.schedule.add(shift(1, "15:00", "23:00", :daily)))
  cy.send(Server.schedule.add(shift(1, cys_shift.0, cys_shift.1, :daily)))
  di.send(Server.schedule.add(shift(1, dis_shift.0, dis_shift.1, :daily)))
  Committee { chair, ann, bo, cy, di }
}

fn staff(chair: TestClient, name: Str, first: Str, second: Str) -> (TestClient, TestClient) {
  ((delegate, delegate_id), (alternate, alternate_id)) = (invited(first), invited(second))
  add_department(chair, name, delegate_id: delegate_id, alternate_id: alternate_id)
  (delegate, alternate)
}

// Returns the chair, and Ann, who is the only department's delegate. She has no alternate, and has
// entered no shifts.
pub fn kitchen_with_only_ann() -> (TestClient, TestClient) {
  (chair, (ann, ann_id)) = (signed_in("chair"), invited("ann"))
  add_department(chair, "Kitchen", delegate_id: ann_id)
  (chair, ann)
}

pub fn add_department(
  chair: TestClient,
  name: Str,
  delegate_id: Text? = none,
  alternate_id: Text? = none,
) {
  _ = chair.send(Server.departments.add(Details { name, delegate_id, alternate_id }))
}

pub fn edit_department(chair: TestClient, name: Str, make_edit: fn(edit Details)) {
  saved = department_named(chair, name)
  var wanted = copy saved.details
  make_edit(edit wanted)
  _ = chair.send(Server.departments.update(saved.id, Edit.of(saved.details, wanted)))
}

pub fn remove_department(chair: TestClient, name: Str) {
  chair.send(Server.departments.remove(Seen.of(department_named(chair, name))))
}

fn department_named(chair: TestClient, name: Str) -> Department {
  listed = chair.send(Server.departments.list())
  copy (listed.first_where(it => it.department.details.name == name)
    else panic("not listed")).department
}

// Whatever isn't given stays as it is.
pub fn set_terms(
  chair: TestClient,
  hours: Int? = none,
  zone: Text? = none,
  preference: Preference? = none,
  agreed: [Start] = [],
) {
  saved = chair.send(Server.agreement.terms())
  wanted = Terms {
    ..saved,
    allowance_hours: hours else saved.allowance_hours,
    zone: zone else saved.zone,
    preference: preference else saved.preference,
  }

  _ = chair.send(Server.agreement.update(Edit.of(saved, wanted), agreed))
}

pub fn set_limits(chair: TestClient, longest_day: LongestDayHours?, rest_hours: Int = 8) {
  saved = chair.send(Server.agreement.terms())
  limits = Limits { longest_day_hours: longest_day, rest_hours }
  _ = chair.send(Server.agreement.update(Edit.of(saved, Terms { ..saved, limits })))
}

// Adds a date in March, and returns its id.
pub fn propose(chair: TestClient, day: Int, starts: Str = "09:00", ends: Str = "12:00") -> Text {
  chair.send(Server.dates.add(march(day), from_to(starts, ends)))
}

pub fn nine_to_five(chair: TestClient, day: Int) -> Text { propose(chair, day, "09:00", "17:00") }

// Leaves a day of March out of someone's daily shifts.
pub fn skip_shift(member: TestClient, day: Int) {
  pattern_id = copy member.send(Server.schedule.mine())[0].id
  member.send(Server.schedule.set_skipped(pattern_id, march(day), true))
}

// Reviews a session now, and returns the call that would confirm it with these people.
pub fn reviewed(chair: TestClient, id: Str, attendees: [TestClient]) -> ExportCall<()> {
  attendee_ids = attendees.map(person => copy person.send(Server.account.me()).id)
  Server.confirming.confirm(id, chair.send(Server.review.of(id)).revision, attendee_ids)
}

// Reviews a date or a session now, and returns the call that would give it these times.
pub fn change_of_times(chair: TestClient, id: Str, starts: Str, ends: Str) -> ExportCall<Times> {
  plan = chair.send(Server.review.of(id))
  wanted = from_to(starts, ends)
  Server.retiming.save(id, plan.revision, Edit.of(plan.span.times(), wanted))
}

// Looks at a date now, and returns the call that would remove it.
pub fn removal(chair: TestClient, id: Str) -> ExportCall<()> {
  Server.dates.remove(id, Seen.of(chair.send(Server.review.of(id)).span))
}

pub fn minutes_left(member: TestClient) -> Int { member.send(Server.hours.balance()).left }

// Returns the sentence for each of a session's flags.
pub fn flags_of(booking: Booking) -> List<Text> { booking.flags.map(flag => flag.sentence()) }

// Returns whose rest each session is flagged for, with the earliest session first.
pub fn flagged_for_rest(member: TestClient) -> List<List<Text>> {
  member.send(Server.sessions.list()).map(names_short_of_rest)
}

pub fn names_short_of_rest(booking: Booking) -> List<Text> {
  booking.flags.filter_map(flag => if flag is :short_of_rest(_, name) {
    some(copy name)
  } else {
    none
  })
}
