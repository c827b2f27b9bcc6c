// Plays generated steps on the server and on a plain model, and compares the two after each. The
// store's rules see one change at a time, and this looks for what takes several.
//
// The model is written from NOTES.md and README.md, and has to use none of the server's code. Its
// times are minutes since March 1 began.
import calls { Edit }
import server/scenarios { TestClient, wait }
import ../share/schedules { Details, shift }
import ../share/spans { Span, Times, march }
import ./account
import ./agreement { Start }
import ./confirming
import ./consent
import ./dates
import ./fixtures {
  Committee, committee_on_uneven_shifts, names_short_of_rest, propose, set_limits, set_terms,
}
import ./hours { Balance }
import ./main { play, restart }
import ./retiming
import ./review
import ./schedule
import ./sessions

with scenarios

// These are the fixture's people, with their daily shifts.
table Member | starts: Int | length: Int {
  ann        | 420         | 480
  bo         | 900         | 480
  cy         | 1320        | 705
  di         | 690         | 450
}

// The dates, with the times that they begin with. The first two overlap, and the last runs past
// midnight.
table Slot  | starts: Str | ends: Str | from: Int | to: Int {
  morning   | "09:30"     | "12:00"   | 570       | 720
  midday    | "11:00"     | "13:00"   | 660       | 780
  afternoon | "13:00"     | "16:00"   | 780       | 960
  night     | "21:00"     | "01:00"   | 1260      | 1500
}

data Period { from: Int, to: Int }

fn Slot.period(self) -> Period { Period { from: @from, to: @to } }

// How far a change of times moves each end. The last gives the morning the times of midday.
table Move | start_by: Int | end_by: Int {
  same     | 0             | 0
  later    | 120           | 0
  earlier  | -90           | 0
  longer   | 0             | 180
  shorter  | 0             | -60
  both     | 90            | 60
}

table Zone | title: Str         | offset: Int {
  utc      | "UTC"              | 0
  west     | "America/New_York" | -300
  east     | "Europe/Helsinki"  | 120
}

type Seating = delegates | alternates | one_department

table people_in(seating: Seating) -> List<Member> {
  :delegates      => [:ann, :cy]
  :alternates     => [:bo, :di]
  :one_department => [:ann, :bo]
}

type Step =
  | review_and_confirm(Slot, Seating)
  | confirm_on_last_review(Slot)
  | review
  | cancel(Slot)
  | add_absence(Member, Slot)
  | add_shift(Member, Slot)
  | ask_and_set_zone(Zone)
  | set_zone_on_last_answer(Zone)
  | ask_about_zone(Zone)
  | wait_two_hours
  | restart
  | about_rest(RestStep)
  | review_and_move(Slot, Move)
  | move_on_last_review(Slot, Move)

// A consent can be to less than the day, as from a screen that's out of date.
type RestStep =
  | set_limits(Limits)
  | consent(Member, Slot, is_outdated: Bool)
  | withdraw(Member, Slot)

table Limits | longest_day: Int? | rest_hours: Int {
  off        | none              | 8
  lenient    | 14                | 4
  usual      | 12                | 8
  strict     | 8                 | 12
}

type Steps = List<Step> where 8 <= it.size <= 20
type StepsWithRest = List<(RestStep, Step)> where 5 <= it.size <= 12
type StepsWithMoves = List<(Slot, Move, Step)> where 5 <= it.size <= 12

const allowance = 360

data Model {
  utc_time: Int = 540,
  zone: Zone = :utc,
  started: List<Slot> = [],
  absences: List<(Member, Slot)> = [],
  extra_shifts: List<(Member, Slot)> = [],
  charges: Map<Slot, Int> = Map(),
  canceled: List<Slot> = [],
  is_review_current: Bool = false,
  agreed: List<(Slot, Period, Text)> = [],
  limits: Limits = :off,
  seatings: Map<Slot, Seating> = Map(),
  consents: Map<(Member, Slot), Int> = Map(),
  moved: Map<Slot, Period> = Map(),
  was: Map<Slot, Period> = Map(),
}

fn Model.times(self, slot: Slot) -> Period { @moved.get(slot) else slot.period() }
fn Model.in_order(self) -> List<Slot> { Slot.all.sorted_by(slot => @times(slot).from) }

fn overlap(a: Period, b: Period) -> Bool { max(a.from, b.from) < min(a.to, b.to) }

fn Model.is_away(self, member: Member, slot: Slot) -> Bool {
  @absences.any(((who, when)) => who == member and overlap(when.period(), @times(slot)))
}

fn Model.is_at_work(self, member: Member, minute: Int) -> Bool {
  (minute >= member.starts and (minute - member.starts) % 1440 < member.length)
    or @extra_shifts.any(((who, when)) => who == member and when.from <= minute < when.to)
}

fn Model.minutes_at_work(self, member: Member, slot: Slot) -> Int {
  Period { from, to } = @times(slot)
  List.filled_by(to - from, i => from + i).count(minute => @is_at_work(member, minute))
}

// Every time here is on a quarter of an hour, so this walks from `edge` by those, and returns the
// furthest that's in the member's day.
fn Model.furthest(self, member: Member, edge: Int, step: Int) -> Int {
  var found = edge, minute = edge
  while (minute - found).abs() < @limits.rest_hours * 60 and (found - edge).abs() < 3 * 1440 {
    minute += step
    is_seated = @seatings.any(
      (slot, seating) => people_in(seating).has(member)
        and @times(slot).from <= minute < @times(slot).to
    )
    if is_seated or @is_at_work(member, minute) { found = minute }
  }

  found
}

// Returns their day's length if they're short of rest.
fn Model.long_day(self, member: Member, slot: Slot) -> Int? {
  longest = try @limits.longest_day
  Period { from, to } = @times(slot)
  length = @furthest(member, to - 15, 15) + 15 - @furthest(member, from, -15)
  if length <= longest * 60 or @minutes_at_work(member, slot) == to - from { return none }
  min(length, 48 * 60 + 1)
}

fn Model.lacks_rest(self, member: Member, slot: Slot) -> Bool {
  @long_day(member, slot) is some(length) and length > (@consents.get((member, slot)) else 0)
}

fn Model.can_sit(self, member: Member, slot: Slot) -> Bool {
  not @is_away(member, slot) and not @lacks_rest(member, slot)
}

fn Model.day_shown(self, member: Member, slot: Slot) -> Int? {
  if @started.has(slot) or @canceled.has(slot) or @is_away(member, slot) { return none }
  @long_day(member, slot)
}

fn Model.follow_rest(edit self, step: RestStep) -> Bool {
  match step {
    :set_limits(limits) => @limits = limits
    :consent(member, slot, is_outdated) => {
      shown = (@day_shown(member, slot) else return false) - if is_outdated { 1 } else { 0 }
      if shown <= (@consents.get((member, slot)) else 0) { return true }
      @consents[(member, slot)] = shown
    }
    :withdraw(member, slot) => {
      if @started.has(slot) { return false }
      if @consents.swap_remove((member, slot)) is none { return true }
    }
  }

  @is_review_current = false
  true
}

fn Model.is_open(self, slot: Slot) -> Bool {
  not @started.has(slot)
    and not @canceled.has(slot)
    and not @charges.any((other, _) => other != slot and overlap(@times(other), @times(slot)))
}

fn Model.confirm(edit self, slot: Slot, seating: Seating) -> Bool {
  if not @is_review_current or not @is_open(slot) or seating is :one_department { return false }
  if people_in(seating).any(member => not @can_sit(member, slot)) { return false }
  charge = people_in(seating).sum(member => @minutes_at_work(member, slot))
  if @charges.values().sum() - (@charges.get(slot) else 0) + charge > allowance { return false }
  @charges[slot] = charge
  @seatings[slot] = seating
  true
}

// A session is put at its new times, and then confirmed again with the same people.
fn Model.move(edit self, slot: Slot, move: Move) -> Bool {
  if @started.has(slot) or @canceled.has(slot) { return false }
  if move is :same { return true }

  previous = @times(slot)
  (from, end) =
    ((previous.from + move.start_by).floor_mod(1440), (previous.to + move.end_by).floor_mod(1440))
  wanted = Period { from, to: if end < from { end + 1440 } else { end } }
  if end == from or from <= @utc_time + @zone.offset { return false }
  if @started.any(other => from <= @times(other).from) { return false }
  if Slot.all.any(other => @times(other) == wanted and not @canceled.has(other)) { return false }

  var next = copy self
  next.moved[slot] = wanted
  if @seatings.get(slot) is some(seating) {
    if not next.confirm(slot, seating) { return false }
    next.was[slot] = previous
  }

  self = Model { ..next, is_review_current: false }
  true
}

// Returns what a zone would start, and the word that the chair is shown beside each.
fn Model.started_by(self, zone: Zone) -> List<(Slot, Period, Text)> {
  @in_order()
    .filter(slot => not @started.has(slot) and @times(slot).from <= @utc_time + zone.offset)
    .map(slot => {
      if @canceled.has(slot) { return (slot, @times(slot), "canceled") }
      (slot, @times(slot), if @charges.has(slot) { "confirmed" } else { "proposed" })
    })
}

// Returns whether the server should accept the step.
fn Model.follow(edit self, step: Step) -> Bool {
  if step is :review | :review_and_confirm(_, _) | :review_and_move(_, _) {
    @is_review_current = true
  }

  if step is :ask_about_zone(zone) | :ask_and_set_zone(zone) { @agreed = @started_by(zone) }
  match step {
    :review | :ask_about_zone(_) | :restart => return true
    :about_rest(change) => return @follow_rest(change)
    :review_and_move(slot, move) | :move_on_last_review(slot, move) => return @move(slot, move)
    :review_and_confirm(slot, seating) => if not @confirm(slot, seating) { return false }
    :confirm_on_last_review(slot) => if not @confirm(slot, :alternates) { return false }
    :cancel(slot) => {
      if @canceled.has(slot) { return true }
      if @started.has(slot) or @charges.swap_remove(slot) is none { return false }
      @canceled.push(slot)
      _ = @seatings.swap_remove(slot)
    }
    :add_absence(member, slot) => @absences.push((member, slot))
    :add_shift(member, slot) => @extra_shifts.push((member, slot))
    :ask_and_set_zone(zone) | :set_zone_on_last_answer(zone) => {
      if @started_by(zone).any(it => not @agreed.has(it)) { return false }
      @zone = zone
    }
    :wait_two_hours => @utc_time += 120
  }

  if step is not :wait_two_hours { @is_review_current = false }
  @started =
    Slot.all.filter(slot => @started.has(slot) or @times(slot).from <= @utc_time + @zone.offset)
  true
}

// Returns the cost of each date that's waiting and has a quorum, with the cheapest first.
fn Model.ranking(self) -> List<(Int, Slot)> {
  posts: List<List<Member>> = [[:ann, :bo], [:cy, :di]]
  var costs = List<(Int, Slot)>()
  for slot in Slot.all {
    seated = posts.filter_map(pair => copy pair.first_where(member => @can_sit(member, slot)))
    if @is_open(slot) and not @charges.has(slot) and seated.size == 2 {
      costs.push((seated.sum(member => @minutes_at_work(member, slot)), slot))
    }
  }

  costs.sorted_by(((cost, slot)) => (cost, @times(slot).from))
}

// The real server's side. Its lists are in the order of Member and of Slot.
data Scene {
  chair: TestClient,
  members: List<TestClient>,
  date_ids: List<Text>,
  reviewed_revision: Int = -1,
  agreed: List<Start> = [],
}

fn Scene.confirm(self, slot: Slot, seating: Seating) {
  ids = people_in(seating).map(member => copy @members[Int(member)].send(Server.account.me()).id)
  @chair.send(Server.confirming.confirm(@date_ids[Int(slot)], @reviewed_revision, ids))
}

fn period_of(span: Span) -> Period {
  midnight = spans.whole_day(march(1)).from
  Period { from: span.from - midnight, to: span.to - midnight }
}

fn Scene.move(self, slot: Slot, move: Move) {
  id = @date_ids[Int(slot)]
  span = @chair.send(Server.review.of(id)).span
  (starts, ends) = (spans.time_of(span.from + move.start_by), spans.time_of(span.to + move.end_by))
  wanted = Times { starts, ends }
  quoted = @chair.send(Server.retiming.quote(id, wanted)).minutes
  _ = @chair.send(Server.retiming.save(id, @reviewed_revision, Edit.of(span.times(), wanted)))
  expect quoted == (@chair.send(Server.review.of(id)).charge else 0)
}

fn Scene.day_shown(self, member: Member, slot: Slot) -> Int? {
  own_days = @members[Int(member)].send(Server.consent.mine())
  Int(try own_days.first_where(it => it.date_id == @date_ids[Int(slot)])?.day)
}

fn Scene.follow_rest(self, step: RestStep) {
  match step {
    :set_limits(limits) => set_limits(@chair, limits.longest_day, limits.rest_hours)
    :consent(member, slot, is_outdated) => {
      // Someone who's shown no day can still send the call.
      shown = (@day_shown(member, slot) else 1440) - if is_outdated { 1 } else { 0 }
      @members[Int(member)].send(Server.consent.give(@date_ids[Int(slot)], shown))
    }
    :withdraw(member, slot) =>
      @members[Int(member)].send(Server.consent.withdraw(@date_ids[Int(slot)]))
  }
}

fn Scene.follow(edit self, step: Step) {
  if step is :review | :review_and_confirm(_, _) | :review_and_move(_, _) {
    @reviewed_revision = @chair.send(Server.review.of(@date_ids[0])).revision
  }

  if step is :ask_about_zone(zone) | :ask_and_set_zone(zone) {
    @agreed = @chair.send(Server.agreement.would_start(zone.title))
  }

  match step {
    :review | :ask_about_zone(_) => {}
    :review_and_confirm(slot, seating) => @confirm(slot, seating)
    :confirm_on_last_review(slot) => @confirm(slot, :alternates)
    :cancel(slot) => @chair.send(Server.confirming.cancel(@date_ids[Int(slot)]))
    :add_absence(member, slot) | :add_shift(member, slot) => {
      var details = shift(1, slot.starts, slot.ends)
      if step is :add_absence(_, _) { details.kind = :absence }
      @members[Int(member)].send(Server.schedule.add(details))
    }
    :ask_and_set_zone(zone) | :set_zone_on_last_answer(zone) =>
      set_terms(@chair, hours: allowance / 60, zone: zone.title, agreed: @agreed)
    :about_rest(change) => @follow_rest(change)
    :review_and_move(slot, move) | :move_on_last_review(slot, move) => @move(slot, move)
    :wait_two_hours => wait(2h)
    :restart => restart()
  }
}

fn Scene.compare(self, model: Model) {
  expect @agreed.map(it => (copy it.id, period_of(it.span), Text(it.standing.name)))
    == model.agreed.map(((slot, times, word)) => (copy @date_ids[Int(slot)], times, copy word))

  ranked = @chair.send(Server.dates.ranking()).ranked
  expect ranked.map(it => (it.minutes, copy it.id))
    == model.ranking().map(((cost, slot)) => (some(cost), copy @date_ids[Int(slot)]))

  booked = @chair.send(Server.sessions.list()).filter(it => it.stage is not :canceled)
  expect booked.map(it => (copy it.id, it.minutes, it.stage is :held))
    == model.in_order().filter_map(slot => {
      some((copy @date_ids[Int(slot)], try model.charges.get(slot), model.started.has(slot)))
    })

  expect booked.map(it => (it.attendees.map(person => Text(person.name)), names_short_of_rest(it)))
    == model.in_order().filter_map(slot => {
      seated = people_in(try model.seatings.get(slot))
      short =
        seated.filter(member => not model.started.has(slot) and model.lacks_rest(member, slot))
      some((seated.map(member => Text(member.name)), short.map(member => Text(member.name))))
    })

  expect booked.map(it => it.was.map(period_of))
    == model.in_order()
      .filter(slot => model.charges.has(slot))
      .map(slot => if model.started.has(slot) { none } else { copy model.was.get(slot) })

  expect @date_ids.map(id => period_of(@chair.send(Server.review.of(id)).span))
    == Slot.all.map(slot => model.times(slot))

  for member in Member.all {
    own_days = @members[Int(member)].send(Server.consent.mine())
    expect own_days.filter_map(it => some((copy it.date_id, Int(try it.day))))
      == Slot.all.filter_map(
        slot => some((copy @date_ids[Int(slot)], try model.day_shown(member, slot)))
      )
  }

  (charged, used) =
    (model.charges.values().sum(), model.started.sum(slot => model.charges.get(slot) else 0))
  expect @chair.send(Server.hours.balance())
    == Balance { allowance, used, booked: charged - used, left: allowance - charged }
}

fn compare_over(steps: [Step]) {
  play(() => {
    Committee { chair, ann, bo, cy, di } = committee_on_uneven_shifts()
    date_ids = Slot.all.map(slot => propose(chair, 1, slot.starts, slot.ends))
    var scene = Scene { chair, members: [ann, bo, cy, di], date_ids }, model = Model {}

    // Beginning with a session makes it likelier that the steps reach one that has started.
    opening: List<Step> = [:ask_and_set_zone(:utc), :review_and_confirm(:morning, :delegates)]
    for step in opening + steps {
      is_accepted = {
        scene.follow(step)
        true
      } catch refusal {
        expect refusal.kind is :invalid
        false
      }

      expect is_accepted == model.follow(step)
      scene.compare(model)
    }
  })
}

test "the server agrees with a plain model, whatever the order of changes" (steps: Steps) {
  set_time_limit(2m)
  compare_over(steps)
}

test "it agrees about rest and consent too" (limits: Limits, pairs: StepsWithRest) {
  set_time_limit(2m)
  var steps: List<Step> = [:about_rest(:set_limits(limits))]
  for (first, second) in pairs { steps.extend([Step.about_rest(first), second]) }
  compare_over(steps)
}

test "it agrees about changes of times too" (limits: Limits, triples: StepsWithMoves) {
  set_time_limit(2m)
  var steps: List<Step> = [
    :review_and_confirm(:afternoon, :delegates),
    :about_rest(:set_limits(limits)),
  ]
  for (slot, move, other) in triples { steps.extend([Step.review_and_move(slot, move), other]) }
  compare_over(steps)
}

test "a zone isn't changed on an answer that gave a date's earlier times" {
  compare_over([
    :ask_about_zone(:east),
    :review_and_move(:morning, :shorter),
    :set_zone_on_last_answer(:east),
    :ask_and_set_zone(:east),
    :ask_and_set_zone(:west),
    :review_and_move(:midday, :later),
    :review_and_move(:afternoon, :earlier),
    :review_and_move(:afternoon, :earlier),
  ])
}

test "a second session outgrows a consent, until it's canceled" {
  compare_over([
    :about_rest(:set_limits(:usual)),
    :about_rest(:consent(:bo, :night, false)),
    :about_rest(:consent(:di, :night, false)),
    :review_and_confirm(:night, :alternates),
    :about_rest(:consent(:bo, :morning, false)),
    :about_rest(:consent(:di, :morning, true)),
    :review_and_confirm(:morning, :alternates),
    :about_rest(:consent(:di, :morning, false)),
    :confirm_on_last_review(:morning),
    :review_and_confirm(:morning, :alternates),
    :cancel(:morning),
  ])
}

test "going back to a zone asks first, if a session has started there meanwhile" {
  compare_over([
    :ask_and_set_zone(:west),
    :wait_two_hours,
    :set_zone_on_last_answer(:utc),
    :ask_and_set_zone(:utc),
  ])
}
