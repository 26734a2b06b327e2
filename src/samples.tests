// Schedules for the tests that need no server.
import ./schedule { Amps, Capacity, Circuit, Circuits, Phase, Poles, Schedule, Slot }

pub fn circuit(slots: Poles, amps: Amps = 10, continuous: Bool = false) -> Circuit {
  Circuit { label: "Lights", slots, amps, continuous }
}

// Odd slots are on the left and even ones on the right. Each row has the next of `row_phases`.
pub fn two_columns(
  circuits: Circuits,
  row_phases: [Phase] = [:a, :b, :c, :a, :b, :c],
  feeder_amps: Capacity = 100,
) -> Schedule {
  slots = List.filled_by(row_phases.size * 2, i => {
    Slot { number: i + 1, column: i % 2 + 1, row: i / 2 + 1, phase: row_phases[i / 2] }
  })

  Schedule { feeder_amps, slots, circuits }
}
