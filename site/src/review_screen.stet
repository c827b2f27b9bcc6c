// One date, department by department. This is where the chair confirms it.
import icons { Icon }
import locale
import router
import widgets/toasts
import ../../share/durations
import ../../share/seating { Bench, Candidate }
import ../../share/spans
import ../../src/account
import ../../src/confirming
import ../../src/consent
import ../../src/review { Change, Review }
import ./bench_rows { BenchRows, TimeAxis }
import ./consent_notice { ConsentNotice }
import ./date_form { PlaceDialog }
import ./layout { Shell }
import ./times_form { TimesDialog }
import ./wording

view ReviewScreen(id: Text) at "/dates/{id}" in Shell {
  live me = await Server.account.me()
  live plan = await Server.review.of(id)
  live own_days = await Server.consent.mine()
  live may_pick = @me.is_chair and @plan.refusal is none

  // The screen follows other people's changes, but this only moves when the chair says that they've
  // looked again. The server refuses to confirm on any revision but its latest.
  var reviewed_revision = @plan.revision
  live is_outdated = @me.is_chair and @plan.revision != @reviewed_revision
  live missed =
    @plan.changes.filter(change => @is_outdated and change.previous_revision >= @reviewed_revision)

  var picked_ids = Map<Text, Text>()  // by department id
  live seated = @plan.benches.filter_map(bench => seated_from(bench, @picked_ids, @plan))
  live seated_ids = @seated.map(person => copy person.id)
  live minutes = @seated.sum(person => person.minutes())
  live obstacle = obstacle_to(@plan, @seated.size, @minutes)

  var is_changing_times = false

  // Confirming makes a revision too, which isn't news to the chair.
  var is_confirmed = false

  action confirm() {
    skip if running

    await Server.confirming.confirm(id, @reviewed_revision, @seated_ids)
    @is_confirmed = true
    toasts.show("The session is confirmed.", kind: :success)
    router.push("/sessions")
  }

  // Nor is their own change of times, so long as nothing else has changed.
  fn note_own_change() {
    if @plan.revision == @reviewed_revision + 1 { @reviewed_revision = @plan.revision }
  }

  <Heading
    id={id}
    plan={@plan}
    may_edit={@me.is_chair and @plan.can_be_edited}
    on.change_times={@is_changing_times = true}
  />
  if @is_changing_times {
    <TimesDialog
      id={id}
      plan={@plan}
      reviewed_revision={@reviewed_revision}
      on.change={note_own_change()}
      on.close={@is_changing_times = false}
    >
      if @is_outdated {
        <OutdatedNotice missed={@missed} on.review={@reviewed_revision = @plan.revision}/>
      }
    </TimesDialog>
  }
  <ConsentNotice own_days={@own_days} id={id} span={@plan.span}/>
  <div class="card benches">
    <TimeAxis session={@plan.span}/>
    for bench in @plan.benches {
      <BenchRows
        bench={bench}
        session={@plan.span}
        seated_ids={@seated_ids}
        changed_ids={@missed.map(change => copy change.person_id)}
        may_pick={@may_pick}
        on.pick={@picked_ids[bench.department_id] = value}
      />
    }
  </div>

  <div class="card decision">
    if @is_outdated and not confirm.running and not @is_confirmed and not @is_changing_times {
      <OutdatedNotice missed={@missed} on.review={@reviewed_revision = @plan.revision}/>
    }
    <dl>
      <div><dt>"Departments"</dt><dd>"{@seated.size} of {@plan.benches.size}"</dd></div>
      <div><dt>"Paid time"</dt><dd>{durations.text(@minutes)}</dd></div>
      <div>
        <dt>
          if @minutes > @plan.minutes_available { "Short by" } else { "Left after" }
        </dt>
        <dd>{durations.text((@plan.minutes_available - @minutes).abs())}</dd>
      </div>
    </dl>
    if @obstacle is some(reason) {
      <p class="danger obstacle">{reason}</p>
    } else if @me.is_chair {
      <button class="primary" disabled={@is_outdated} on.click={confirm()}>
        if @plan.confirmed_ids.is_empty() { "Confirm this session" } else { "Confirm it again" }
      </button>
    } else {
      <p class="muted">"Only the chair can confirm this."</p>
    }
  </div>
}

view Heading(id: Text, plan: Review, may_edit: Bool, on.change_times) {
  var is_editing = false

  <title>{wording.day_and_times(plan.span)}</title>
  <header>
    <hgroup>
      <h1>{locale.date(spans.day_of(plan.span.from), :full)}</h1>
      <p>{wording.times_and_place(plan.span, plan.place)}</p>
    </hgroup>
    if may_edit {
      <button class="ghost" on.click={on.change_times()}>
        <Icon name={icons.clock}/>"Change the times"
      </button>
      <button class="ghost" on.click={@is_editing = true}>
        <Icon name={icons.map_pin}/>"Change the place"
      </button>
    }
  </header>
  if not plan.confirmed_ids.is_empty() {
    <div class="alert notice">
      <p>
        "This session is confirmed. These seats follow today's schedules, and only count if it's confirmed again."
      </p>
      <a href="/sessions">"See what was confirmed"</a>
    </div>
  }
  if @is_editing {
    <PlaceDialog id={id} saved={plan.place} on.close={@is_editing = false}/>
  }
}

view OutdatedNotice(missed: List<Change>, on.review) {
  <div class="alert warning notice" role="alert">
    <p>{what_changed(missed)}</p>
    <button type="button" on.click={on.review()}>"I've reviewed it again"</button>
  </div>
}

// The chair's pick comes first, then whoever is already confirmed, and then the usual choice.
fn seated_from(bench: Bench, picked_ids: Map<Text, Text>, plan: Review) -> Candidate? {
  free = bench.people().filter(person => person.can_be_seated())
  if free.first_where(person => person.id == picked_ids.get(bench.department_id)) is some(picked) {
    return picked
  }

  if free.first_where(person => plan.confirmed_ids.has(person.id)) is some(kept) { return kept }
  bench.choose(plan.preference)
}

fn obstacle_to(plan: Review, seat_count: Int, minutes: Int) -> Text? {
  if plan.refusal is some(reason) { return reason }
  if plan.benches.is_empty() { return "The committee has no departments yet." }
  if seating.lacks_only_consent(plan.benches) {
    return "It needs consent from someone who's short of rest."
  }

  if seat_count < plan.benches.size { return "Every department has to be represented." }
  if minutes > plan.minutes_available { return "The allowance doesn't cover this." }
  none
}

fn what_changed(missed: [Change]) -> Text {
  if missed.is_empty() {
    return "The committee's plans have changed since you opened this. Check the seats again."
  }

  names = locale.list(missed.map(change => copy change.name))
  "{names} changed their availability since you opened this. Check the seats again."
}
