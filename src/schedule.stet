// A member's own shifts and absences. A confirmed session never stops one from being changed.
import calls { Edit, Seen }
import time { Date }
import server/backend { Tx, User }
import ../share/schedules { Details, Entry }
import ./access
import ./state { State }

// A schedule is saved as one row, so these keep it small.
const max_entries = 1_000
const max_skipped_days = 500

export query mine(user: User, db: State) -> List<Entry> { access.own_entries(db, user) }

export mutation add(user: User, edit db: State, edit tx: Tx, details: Details) {
  check_dates(details)
  var entries = access.own_entries(db, user)
  if entries.size >= max_entries {
    fail calls.invalid("Your schedule is full. Remove some past entries first.")
  }

  entries.push(Entry { id: tx.new_id(), details })
  db.save_own_schedule(tx, entries)
}

export mutation update(
  user: User,
  edit db: State,
  edit tx: Tx,
  id: Text,
  change: Edit<Details>,
) -> Details {
  var entries = access.own_entries(db, user)
  edit entry = entries[position_of(entries, id)]
  details = change.over(entry.details)
  check_dates(details)

  // Saving the form as it was mustn't make the chair review anything.
  if details == entry.details { return details }
  entry.details = details
  entry.skipped.retain(day => details.repeat is not :once and details.falls_on(day))
  db.save_own_schedule(tx, entries)
  details
}

// Leaves one day out of a pattern, or puts it back.
export mutation set_skipped(
  user: User,
  edit db: State,
  edit tx: Tx,
  id: Text,
  day: Date,
  is_skipped: Bool,
) {
  var entries = access.own_entries(db, user)
  edit entry = entries[position_of(entries, id)]
  if entry.skipped.has(day) == is_skipped { return }
  if not entry.details.falls_on(day) { fail calls.invalid("That entry doesn't fall on that day.") }
  if is_skipped and entry.details.repeat is :once {
    fail calls.invalid("That entry is for one day, so remove it instead.")
  }

  if is_skipped { entry.skipped.push(day) } else { entry.skipped.retain(other => other != day) }
  if entry.skipped.size > max_skipped_days {
    fail calls.invalid("That pattern has too many skipped days. End it, and add a new one.")
  }

  db.save_own_schedule(tx, entries)
}

export mutation remove(user: User, edit db: State, edit tx: Tx, seen: Seen<Entry>) {
  var entries = access.own_entries(db, user)
  removed = entries.remove(position_of(entries, seen.value.id))
  seen.check_unchanged(removed)
  db.save_own_schedule(tx, entries)
}

fn position_of(entries: [Entry], id: Str) -> Int {
  entries.find_where(entry => entry.id == id)
    else fail calls.not_found("That's no longer in your schedule.")
}

fn check_dates(details: Details) {
  if details.is_over_by(details.first_day) {
    fail calls.invalid("The last day can't be before the first.", field: "last_day")
  }
}
