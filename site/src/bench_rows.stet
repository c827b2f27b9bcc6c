// A department's people, each with a bar that shows how a session meets their shifts.
import ../../share/durations
import ../../share/seating { Bench, Candidate }
import ../../share/spans { Span }
import ./parts { percent }
import ./wording

pub view TimeAxis(session: Span) {
  <div class="axis">
    <p class="legend">
      <span><i class="swatch paid"></i>"On shift, so paid"</span>
      <span><i class="swatch free"></i>"Own time"</span>
      <span><i class="swatch away"></i>"Away"</span>
    </p>
    <p class="ends">
      <span>{wording.clock(spans.time_of(session.from))}</span>
      <span>{wording.clock(spans.time_of(session.to))}</span>
    </p>
  </div>
}

pub view BenchRows(
  bench: Bench,
  session: Span,
  seated_ids: List<Text>,
  changed_ids: List<Text>,
  may_pick: Bool,
  on.pick: Text,
) {
  <div class="bench" role="group" aria-label={bench.department}>
    <h2>
      {bench.department}
      if not bench.people().any(person => seated_ids.has(person.id)) {
        <small class="danger">{wording.vacancy(bench)}</small>
      }
    </h2>
    <div>
      for person in bench.people() {
        is_seated = seated_ids.has(person.id)
        <div class="candidate" class.seated={is_seated}>
          <CandidateCells
            person={person}
            session={session}
            has_changed={changed_ids.has(person.id)}
          />
          <div class="choice">
            if is_seated {
              <span class="badge primary">"Seated"</span>
            } else if may_pick and person.can_be_seated() {
              <button class="small" aria-label="Seat {person.name}" on.click={on.pick(person.id)}>
                "Seat"
              </button>
            }
          </div>
        </div>
      }
    </div>
  </div>
}

view CandidateCells(person: Candidate, session: Span, has_changed: Bool) {
  live is_away = person.availability.is_away
  live paid = person.availability.time_off.filter(_ => not @is_away)

  <p class="who">
    <b>{person.name}</b>
    <small class="muted">{person.post.name}</small>
    if has_changed { <span class="badge warning">"Changed"</span> }
    if person.rest is not :enough {
      <span class="badge rest" class.danger={person.rest is :short}>"Short of rest"</span>
    }
    if person.rest is :consented { <span class="badge success">"Consented"</span> }
    if not person.availability.has_entered_shifts {
      <small class="warning">"No shifts entered"</small>
    }
  </p>
  <div class="stretches">
    <div class="bar" class.away={@is_away} class.free={not @is_away}>
      for part in @paid key part.from {
        <span
          class="paid"
          tabindex="0"
          role="img"
          aria-label={wording.times(part)}
          data-tip={wording.times(part)}
          style.left="{percent(part.from - session.from, session.minutes())}%"
          style.width="{percent(part.minutes(), session.minutes())}%"
        ></span>
      }
    </div>
    if not @paid.is_empty() {
      <small class="times">{wording.all_times(session, @paid)}</small>
    }
  </div>
  <p class="minutes">
    if @is_away { "Away" } else { {durations.text(person.minutes())} }
  </p>
}
