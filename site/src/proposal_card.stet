// One proposed date, with who would be seated and what that would cost.
import calls
import icons { Icon }
import widgets/dialog
import ../../share/durations
import ../../share/seating { Bench, Preference }
import ../../src/consent { OwnDay }
import ../../src/dates { Proposal }
import ../../src/open_dates { Conflict }
import ./consent_notice { ConsentNotice }
import ./parts { SessionHeading }
import ./wording

pub view ProposalCard(
  proposal: Proposal,
  preference: Preference,
  minutes_left: Int,
  is_cheapest: Bool,
  is_chair: Bool,
  own_days: [OwnDay],
) {
  live name = wording.day_and_times(proposal.span)
  live decision = calls.deciding_on(proposal.span)
  live cost = if proposal.conflict is none { proposal.minutes } else { none }
  live least = seating.minutes_used(proposal.benches, :fewest_hours)
  live is_least_unsure = proposal.benches.any(bench => {
    cheapest = bench.choose(:fewest_hours)
    cheapest != bench.choose(preference) and cheapest?.availability.has_entered_shifts == false
  })

  fn remove() {
    if await dialog.confirm("Remove this date?", @name, accept: "Remove", is_destructive: true) {
      await Server.dates.remove(proposal.id, @decision.seen)
    }
  }

  <li class="card proposal" class.cheapest={is_cheapest}>
    <SessionHeading href="/dates/{proposal.id}" span={proposal.span} place={proposal.place}/>
    <div class="verdict">
      match @cost {
        none if proposal.conflict is some(conflict) => <span class="badge">{label(conflict)}</span>
        none if seating.lacks_only_consent(proposal.benches) => <span class="badge warning">
          "Needs consent"
        </span>
        none => <span class="badge danger">"No quorum"</span>
        some(minutes) if minutes > minutes_left => <span class="badge danger">
          "Over the allowance"
        </span>
        some(_) => if is_cheapest { <span class="badge success">"Fewest hours"</span> }
      }
      if @cost is some(minutes) {
        <p class="cost">
          <strong>{durations.text(minutes)}</strong>
          if @least is some(least) and least < minutes {
            <small>"{durations.text(least)} with more alternates"</small>
            if @is_least_unsure {
              <small class="warning">"No shifts entered for some of those"</small>
            }
          }
        </p>
      }
    </div>
    <ul class="seats">
      for bench in proposal.benches { <SeatChip bench={bench} preference={preference}/> }
    </ul>
    <ConsentNotice own_days={own_days} id={proposal.id} span={proposal.span}/>
    if is_chair {
      <div class="row actions">
        <a class="button" href="/dates/{proposal.id}" aria-label="Review {@name}">"Review"</a>
        <button class="ghost icon" aria-label="Remove {@name}" on.click={await remove()}>
          <Icon name={icons.trash}/>
        </button>
      </div>
    }
  </li>
}

table label(conflict: Conflict) -> Str {
  :confirmed_session => "Overlaps a confirmed session"
  :clock_change      => "The clocks change during it"
}

view SeatChip(bench: Bench, preference: Preference) {
  live seated = bench.choose(preference)

  <li class.unfilled={@seated is none} class.alternate={@seated?.post == :alternate}>
    <small>{bench.department}</small>
    if @seated is some(person) {
      <span>
        {person.name}
        if person.post is :alternate { <em>" alt."</em> }
      </span>
      if not person.availability.has_entered_shifts {
        <small class="warning">"No shifts entered"</small>
      }
    } else {
      <span>{wording.vacancy(bench)}</span>
    }
  </li>
}
