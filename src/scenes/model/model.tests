// A plain model of a job, written from the spec, for compare.tests to hold the server to. It calls
// nothing of the server's, and adds up every circuit afresh each time.

pub const phase_letters: List<Text> = ["A", "B", "C"]

// Slots are numbered across each row, and then down.
pub table Layout | columns: Int | row_phases: Literal {
  three_phase    | 2            | "ABCABC"
  rotated        | 2            | "BCABCA"
  paired         | 2            | "AABBCC"
  narrow         | 1            | "CBACBACBA"
  split_phase    | 2            | "ABABAB"
  narrow_split   | 1            | "BABABA"
  other_split    | 2            | "BCBC"
}

fn Layout.slot_count(self) -> Int { @columns * @row_phases.size }

fn Layout.phase_of(self, slot: Int) -> Text {
  row = (slot - 1) / @columns
  @row_phases[row..row + 1]
}

pub data Seat { column: Int, row: Int, phase: Text }

pub fn Layout.seat_of(self, slot: Int) -> Seat? {
  if slot > @slot_count() { return none }
  Seat { column: (slot - 1) % @columns + 1, row: (slot - 1) / @columns + 1, phase: @phase_of(slot) }
}

// The slots that are added, removed, moved or put on another phase, lowest first.
pub fn Layout.slots_changed_by(self, other: Layout) -> List<Int> {
  numbers = List.filled_by(max(@slot_count(), other.slot_count()), i => i + 1)
  numbers.filter(slot => @seat_of(slot) != other.seat_of(slot))
}

fn Layout.is_within(self, other: Layout) -> Bool {
  @row_phases.bytes.all(letter => other.row_phases.has(letter))
}

pub data Breaker { slots: List<Int>, amps: Int, is_continuous: Bool }
pub data Plan { capacity: Int, layout: Layout, breakers: List<Breaker> = [] }

fn Breaker.in_order(self) -> Breaker { Breaker { ..self, slots: @slots.sorted() } }

// This plan's breakers that the other lacks, lowest slot first.
pub fn Plan.breakers_not_in(self, other: Plan) -> List<Breaker> {
  others = other.breakers.map(breaker => breaker.in_order())
  @breakers
    .filter(breaker => not others.has(breaker.in_order()))
    .sorted_by(breaker => breaker.slots.sorted())
}

fn Plan.seats(self, breaker: Breaker) -> Bool {
  slots = breaker.slots.sorted()
  slots.all(slot => slot <= @layout.slot_count())
    and slots == List.filled_by(slots.size, i => slots[0] + i * @layout.columns)
    and Set.of(slots.map(slot => @layout.phase_of(slot))).size == slots.size
}

fn Plan.is_well_placed(self) -> Bool {
  used = @breakers.flat_map(breaker => breaker.slots)
  @breakers.all(breaker => @seats(breaker)) and Set.of(used).size == used.size
}

fn Plan.breaker_in(self, slot: Int) -> Breaker? {
  @breakers.first_where(breaker => breaker.slots.has(slot)).map(breaker => breaker.in_order())
}

fn Plan.differs_at(self, other: Plan, slot: Int) -> Bool {
  @layout.seat_of(slot) != other.layout.seat_of(slot) or @breaker_in(slot) != other.breaker_in(slot)
}

// The breakers that have any of these slots, lowest slot first.
pub fn Plan.breakers_in(self, slots: [Int]) -> List<Breaker> {
  @breakers
    .filter(breaker => slots.any(slot => breaker.slots.has(slot)))
    .sorted_by(breaker => breaker.slots.sorted())
}

pub data Amendment { remove: List<Breaker>, add: List<Breaker> }
pub type Proposal = whole(Plan) | amendment(Amendment)

// A panel is known by its position in the job. `past` has its plan at each earlier revision, and
// `past_upstreams` has what fed it before each of its moves.
pub data Panel {
  upstream: Int?,
  plan: Plan,
  past: List<Plan> = [],
  past_upstreams: List<Int?> = [],
  is_retired: Bool = false,
}

pub fn Panel.revision(self) -> Int { @past.size }

pub data Draft { panel: Int, based_on: Int, proposal: Proposal }
pub data Job { panels: List<Panel> = [] }

pub type Person = ann | bo | mia

// `today` has the author of each panel and draft that was accepted since midnight.
pub data Entries { limit: Int, today: List<Person> = [] }

// What the server should say. Each refusal but `misplaced` has the name of its error code.
pub type Verdict =
  | accepted
  | retired
  | no_such_phase
  | feeds_itself
  | in_use
  | phases_changed
  | no_such_slot
  | slot_empty
  | misplaced
  | out_of_date
  | overloaded
  | daily_limit

// Gives the last word on a panel or a draft, once it's been judged in every other way.
pub fn Entries.admit(edit self, author: Person, verdict: Verdict) -> Verdict {
  if verdict is not :accepted { return verdict }
  if @today.count(other => other == author) >= @limit { return :daily_limit }
  @today.push(author)
  :accepted
}

// The actual amps of one kind on a feeder, with no markup.
fn Job.actual_amps(self, panel: Int, phase: Str, is_continuous: Bool) -> Int {
  var amps = 0
  plan = @panels[panel].plan
  for breaker in plan.breakers {
    poles = breaker.slots.count(slot => plan.layout.phase_of(slot) == phase)
    if breaker.is_continuous == is_continuous { amps += poles * breaker.amps }
  }

  for number, other in @panels {
    if other.upstream == panel { amps += @actual_amps(number, phase, is_continuous) }
  }

  amps
}

pub fn Job.counted_amps(self, panel: Int, phase: Str) -> F64 {
  F64(@actual_amps(panel, phase, false)) + 1.25 * F64(@actual_amps(panel, phase, true))
}

pub fn Job.overloaded_phases(self, panel: Int) -> List<Text> {
  phase_letters.filter(phase => @counted_amps(panel, phase) > F64(@panels[panel].plan.capacity))
}

// How many phases of how many feeders are overloaded, anywhere on the job.
pub fn Job.overloads(self) -> Int {
  List.filled_by(@panels.size, panel => @overloaded_phases(panel).size).sum()
}

pub fn Job.path_to_supply(self, panel: Int) -> List<Int> {
  var path: List<Int> = [panel]
  while @panels[path[path.size - 1]].upstream is some(upstream) { path.push(upstream) }
  path
}

pub fn Job.judge_new_panel(self, upstream: Int?, plan: Plan) -> Verdict {
  if upstream is some(number) {
    if @panels[number].is_retired { return :retired }
    if not plan.layout.is_within(@panels[number].plan.layout) { return :no_such_phase }
  }

  :accepted
}

pub fn Job.after_move(self, panel: Int, upstream: Int?) -> Job {
  var job = copy self
  was = @panels[panel].upstream
  if upstream != was { job.panels[panel].past_upstreams.push(was) }
  job.panels[panel].upstream = upstream
  job
}

// These jobs are too small for a panel to be too deep.
pub fn Job.judge_move(self, panel: Int, upstream: Int?) -> Verdict {
  if @panels[panel].is_retired { return :retired }
  if upstream is some(number) and @path_to_supply(number).has(panel) { return :feeds_itself }
  verdict = @judge_new_panel(upstream, @panels[panel].plan)
  if verdict is not :accepted { return verdict }
  if @after_move(panel, upstream).overloads() > 0 { :overloaded } else { :accepted }
}

pub fn Job.retire(edit self, panel: Int) -> Verdict {
  feeds_another = @panels.any(other => other.upstream == panel and not other.is_retired)
  if feeds_another or not @panels[panel].plan.breakers.is_empty() { return :in_use }
  @panels[panel].is_retired = true
  :accepted
}

pub fn Job.judge_removals(self, panel: Int, slots: [Int]) -> Verdict {
  if @panels[panel].is_retired { return :retired }
  for slot in slots {
    if @panels[panel].plan.layout.seat_of(slot) is none { return :no_such_slot }
    if @panels[panel].plan.breaker_in(slot) is none { return :slot_empty }
  }

  :accepted
}

pub fn Job.plan_after(self, draft: Draft) -> Plan {
  match draft.proposal {
    :whole(plan) => plan
    :amendment(it) => {
      var plan = @panels[draft.panel].plan
      freed = it.remove.flat_map(breaker => breaker.slots)
      plan.breakers.retain(breaker => not freed.has(breaker.slots[0]))
      plan.breakers.extend(it.add)
      plan
    }
  }
}

pub fn Job.judge_new_draft(self, draft: Draft) -> Verdict {
  if @panels[draft.panel].is_retired { return :retired }
  plan = @plan_after(draft)
  (was, now) = (@panels[draft.panel].plan.layout, plan.layout)
  if not was.is_within(now) or not now.is_within(was) { return :phases_changed }
  if plan.is_well_placed() { :accepted } else { :misplaced }
}

pub fn Job.after(self, draft: Draft) -> Job {
  var job = copy self
  job.panels[draft.panel].past.push(@panels[draft.panel].plan)
  job.panels[draft.panel].plan = @plan_after(draft)
  job
}

// The lowest of an amendment's slots that any approval has changed since it was written.
pub fn Job.spoiled_slot(self, draft: Draft) -> Int? {
  :amendment(it) = draft.proposal else return none
  plans = @panels[draft.panel].past + [@panels[draft.panel].plan]
  for slot in (it.remove + it.add).flat_map(breaker => breaker.slots).sorted() {
    for revision in draft.based_on..plans.size - 1 {
      if plans[revision].differs_at(plans[revision + 1], slot) { return slot }
    }
  }

  none
}

pub fn Job.judge_approval(self, draft: Draft) -> Verdict {
  if @panels[draft.panel].is_retired { return :retired }
  is_out_of_date = match draft.proposal {
    :whole(_) => @panels[draft.panel].revision() != draft.based_on
    :amendment(_) => @spoiled_slot(draft) is not none
  }

  if is_out_of_date { return :out_of_date }
  if @after(draft).overloads() > 0 { :overloaded } else { :accepted }
}
