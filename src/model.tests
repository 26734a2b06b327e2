// A plain model of a job, written from the spec, for main.tests to compare the server with. It
// calls nothing of the server's, and adds up every circuit afresh each time.

// Panel 0 feeds 1 and 3, panel 1 feeds 2, and panel 4 has a supply of its own.
pub const upstream_of: List<Int?> = [none, 0, 1, 0, none]

pub type Tens = Int where 0 <= it <= 6
pub type FirstSlot = Int where 1 <= it <= 12
pub type PoleCount = Int where 1 <= it <= 3

// Panels have 12 slots in two columns, whose rows are on A, B, C, A, B and C.
pub data Breaker { first: FirstSlot, poles: PoleCount, tens_of_amps: Tens, is_continuous: Bool }

pub fn Breaker.slots(self) -> List<Int> { List.filled_by(@poles, i => @first + 2 * i) }

pub fn fit_in_panel(breakers: [Breaker]) -> Bool {
  used = breakers.flat_map(breaker => breaker.slots())
  used.all(slot => slot <= 12) and Set.of(used).size == used.size
}

pub data Plan { capacity: Int = 80, breakers: List<Breaker> = [] }
pub data Job { plans: List<Plan> }

// The actual amps of one kind on a feeder, with no markup.
fn Job.actual_amps(self, panel: Int, phase: Int, is_continuous: Bool) -> Int {
  var amps = 0
  for breaker in @plans[panel].breakers {
    poles = breaker.slots().count(slot => (slot - 1) / 2 % 3 == phase)
    if breaker.is_continuous == is_continuous { amps += poles * breaker.tens_of_amps * 10 }
  }

  for other, upstream in upstream_of {
    if upstream == panel { amps += @actual_amps(other, phase, is_continuous) }
  }

  amps
}

pub fn Job.counted_amps(self, panel: Int, phase: Int) -> F64 {
  F64(@actual_amps(panel, phase, false)) + 1.25 * F64(@actual_amps(panel, phase, true))
}

// How many phases of how many feeders are overloaded, anywhere on the job.
pub fn Job.overloads(self) -> Int {
  var count = 0
  for panel, plan in @plans {
    for phase in 0..3 {
      if @counted_amps(panel, phase) > F64(plan.capacity) { count += 1 }
    }
  }

  count
}
