// The dates that the employer has proposed, ranked by the paid hours that each would use.
import calls { Edit, Seen }
import time { Date }
import server/backend { Now, Staff, Tx, User }
import ../share/lines
import ../share/seating { Bench, Preference }
import ../share/spans { Span, Times }
import ./open_dates { Conflict }
import ./planning
import ./state { Session, State }
import ./workplace

pub type Place = state.Place
  where lines.is_one_line(it), "Leave out line breaks and other control characters."

// `minutes` is none if there's no quorum.
pub data Proposal {
  key id: Text,
  span: Span,
  place: Text,
  benches: List<Bench>,
  minutes: Int?,
  conflict: Conflict?,
}

pub data Ranking { ranked: List<Proposal>, blocked: List<Proposal>, preference: Preference }

// Dates that have passed are left out.
export query ranking(_: User, db: State, now: Now) -> Ranking {
  claim succeeds and is_ranked(result.ranked)
  claim succeeds and every date in result.ranked {
    is_costed(db, date) and date.minutes is not none and date.conflict is none
  }

  claim succeeds and every date in result.blocked {
    is_costed(db, date) and (date.minutes is none or date.conflict is not none)
  }

  // A date is only recommended if it's waiting for a decision, and its time wouldn't be refused.
  claim succeeds and every date in result.ranked {
    db.sessions.row(date.id) is some(session)
      and session.status is :proposed
      and open_dates.obstacle_to_confirming(db, date.id, session, now) is none
  }

  // No date that's still to come is left out.
  claim succeeds and every (id, session) in db.sessions.entries() {
    if session.status is :proposed and not workplace.has_started(db.terms, session.span, now) {
      is_listed(result.ranked, id, session) or is_listed(result.blocked, id, session)
    }
  }

  present = workplace.present(db.terms, now)
  proposals = db.sessions.all()
    .to_list()
    .filter(((_, session)) => session.status is :proposed and not present.has_started(session.span))
    .map(((id, session)) => proposal(db, id, session))

  prove every (id, session) in db.sessions.entries() {
    if session.status is :proposed and not present.has_started(session.span) {
      is_listed(proposals, id, session)
    }
  }

  prove every date in proposals {
    db.sessions.row(date.id) is some(session)
      and session.status is :proposed
      and session.span == date.span
      and not present.has_started(session.span)
  }

  ranked = rank(proposals.filter(it => it.is_workable()))
  blocked = proposals.filter(it => not it.is_workable()).sorted_by(it => it.span.from)
  prove every date in proposals { ranked.has(date) or blocked.has(date) }

  Ranking { ranked, blocked, preference: db.terms.preference }
}

spec fn is_listed(dates: [Proposal], id: Str, session: Session) -> Bool {
  any date in dates { date.id == id and date.span == session.span }
}

fn proposal(db: State, id: Str, session: Session) -> Proposal {
  claim result.id == id and result.span == session.span and is_costed(db, result)

  benches = planning.benches(db, id, session.span)
  minutes = seating.minutes_used(benches, db.terms.preference)
  Proposal {
    id,
    span: session.span,
    place: lines.flatten(session.place),
    benches,
    minutes,
    conflict: open_dates.conflict_with(db, id, session.span),
  }
}

spec fn is_costed(db: State, date: Proposal) -> Bool {
  planning.are_benches_for(db, date.id, date.span, date.benches)
    and seating.is_cost_of(date.benches, db.terms.preference, date.minutes)
    and (date.conflict is some(:confirmed_session)) == db.has_clash(date.id, date.span)
    and (date.conflict is none)
      == (not db.has_clash(date.id, date.span) and workplace.runs_evenly(db.terms, date.span))
}

fn Proposal.is_workable(self) -> Bool { @minutes is not none and @conflict is none }

// The cheapest comes first, and of two that cost the same, the earlier.
spec fn is_ranked(dates: [Proposal]) -> Bool {
  every i in 1..dates.size {
    (dates[i - 1].minutes else 0) <= (dates[i].minutes else 0)
      and if dates[i - 1].minutes == dates[i].minutes {
        dates[i - 1].span.from <= dates[i].span.from
      }
  }
}

fn rank(proposals: [Proposal]) -> List<Proposal> {
  claim is_permutation(result, proposals)
  claim is_ranked(result)

  proposals.sorted_by(it => (it.minutes else 0, it.span.from))
}

export mutation add(
  _: Staff,
  edit db: State,
  edit tx: Tx,
  day: Date,
  times: Times,
  place: Place = "",
) -> Text {
  span = spans.on_day(day, times)
  open_dates.check_new_times(db, span, tx.now, field: "day")

  id = tx.new_id()
  db.sessions.insert(id, Session { span, place, status: :proposed })
  id
}

// The place is often settled after the date, and doesn't affect who can attend.
export mutation set_place(
  _: Staff,
  edit db: State,
  edit tx: Tx,
  id: Text,
  change: Edit<Place>,
) -> Place {
  session = open_dates.find_unstarted(db, id, tx.now)
  place = change.over(shown_place(session))
  db.sessions.put(id, Session { ..session, place })
  place
}

// The review shows this, and an edit of the place is compared with it.
pub fn shown_place(session: Session) -> Place {
  claim never panics except [lines.flatten]

  line = lines.flatten(session.place)
  prove line.char_count() == session.place.char_count()
  prove session.place.char_count() <= 100

  // allow(slow-guard): it counts at most 100 characters, and the claim shows that it can't fail.
  line
}

export mutation remove(_: Staff, edit db: State, id: Text, shown: Seen<Span>) {
  session = db.sessions.get(id) else return
  open_dates.refuse_for(open_dates.obstacle_to_removing(session))
  shown.check_unchanged(session.span)
  db.sessions.remove(id)
  _ = db.consents.remove_range(:under(id))
}
