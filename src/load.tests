import ./samples { circuit, two_columns }

test "each pole puts the circuit's whole load on its phase" {
  circuits = [circuit([1], 12), circuit([4, 6], 30), circuit([7, 9, 11], 5.5)]
  expect Load.of(two_columns(circuits)) == Load { a: 17.5, b: 35.5, c: 35.5 }
  expect Load.of(two_columns([])) == Load {}
}

test "only a continuous load is marked up, and it isn't rounded" {
  circuits = [circuit([1], 16, true), circuit([2], 16), circuit([3], 0.01, true)]
  expect Load.of(two_columns(circuits)) == Load { a: 36, b: 0.0125 }
}

test "a feeder may be loaded right to its capacity, on each phase" {
  expect Load { a: 100, b: 100, c: 100 }.fits(100)
  expect not Load { a: 100.0025 }.fits(100)
  expect not Load { b: 100.0025 }.fits(100)
  expect not Load { c: 100.0025 }.fits(100)
}

test "a new schedule's load takes the place of the old one's" {
  feeder = Load { a: 50, b: 40, c: 30 }
  expect feeder.replacing(Load { a: 20, b: 5 }, Load { a: 1, c: 7 }) == Load { a: 31, b: 35, c: 37 }
}
