import ./grid { survey }
import ./rotor { Speed }

// Returns whether the speed is below the figure, and whether it's above.
fn sides(speed: Speed, figure: Figure) -> List<Bool?> {
  generators = [Generator { name: "G", rating: 7, speed, switch: :closed }]
  gauge = each(Gauge.generator(0), Gauge.grid)
  [Side.below, :above].map(
    side => Crossing { gauge, side, figure }.is_beyond(generators, survey(generators))
  )
}

// 31.25 Hz is exactly 2^27 counts a tick, and 50 Hz falls between two counts.
test sides {
  134_217_727, 3125 => [true, false]
  134_217_728, 3125 => [false, false]
  134_217_729, 3125 => [false, true]
  214_748_364, 5000 => [true, false]
  214_748_365, 5000 => [false, true]
}

test "a dead grid has no speed, but a generator that's off it does" {
  generators = [Generator { name: "G", rating: 7 }]
  slow = Crossing { gauge: :grid, side: :below, figure: 100 }
  expect slow.is_beyond(generators, none) is none
  expect Crossing { ..slow, gauge: :generator(0) }.is_beyond(generators, none) == true
}
