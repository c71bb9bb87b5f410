// What the connected generators amount to together, and how they pull on one another.
part proofs/grid

import ./generator { Generator, friction_percent, full_steam, has_turned }
import ./rotor { Phase, Speed, angle_from, centihertz, cosine, lead, sine, sine_scale, turn }

// With `generator.max_rating`, this keeps the weighted sums within 64 bits.
pub const max_generators = 10_000

// A machine that's 30° ahead of the rest gives its whole rating to drag them along.
const stiffness = 2 * full_steam

// The damper windings resist a slip of this much with a whole rating's worth of torque.
const damper_slip = centihertz(300)

// The mean sine and cosine keep this much more precision than the table.
const mean_scale = 1 << 12

// A reading of a live grid. Each mean is over the connected machines, weighted by their ratings.
pub data Grid {
  rating: Int,   // The sum of the ratings, in watts.
  supply: Size,  // The watts that the valves allow, after friction.
  speed: Speed,
  phase: Phase,
  origin: Phase = 0,  // The two means below are of the angles from here.
  mean_sine: Int = 0,
  mean_cosine: Int = 0,
} where rating > 0

// Returns none if the grid is dead.
pub fn survey(generators: [Generator]) -> Grid? {
  claim (result is none) == generators.all(machine => machine.switch != :closed)
  claim if result is some(grid) {
    grid.rating == generators.sum(connected_rating)
      and grid.supply == max(generators.sum(spare_centiwatts), 0) / 100
      and grid.speed == generators.sum(weighted_speed) / grid.rating
  }

  claim if result is some(grid) {
    generators.first_where(machine => machine.switch == :closed) is some(first)
      and grid.origin == first.phase
      and angle_from(grid.origin, grid.phase)
        == weighted_angles(generators, grid.origin) / grid.rating
  }

  claim if result is some(grid) {
    grid.mean_sine == weighted_sines(generators, grid.origin) * mean_scale / grid.rating
      and grid.mean_cosine == weighted_cosines(generators, grid.origin) * mean_scale / grid.rating
  }

  // Phases wrap, so they can only be averaged as angles from one of the machines.
  origin = (try generators.first_where(machine => machine.switch == :closed)).phase
  var rating = 0, centiwatts = 0, speeds = 0, angles = 0, sines = 0, cosines = 0
  for at, machine in generators {
    invariant angles == weighted_angles(generators[..at], origin)
    invariant sines == weighted_sines(generators[..at], origin)
    invariant cosines == weighted_cosines(generators[..at], origin)
    invariant -rating * (turn / 2) <= angles <= rating * (turn / 2 - 1)

    if machine.switch != :closed { continue }
    rating += machine.rating
    centiwatts += machine.rating * (machine.valve - friction_percent)
    speeds += machine.rating * machine.speed
    angles += machine.rating * lead(machine.phase, origin)
    sines += machine.rating * sine(machine.phase -% origin)
    cosines += machine.rating * cosine(machine.phase -% origin)
  }

  Grid {
    rating,
    supply: max(centiwatts, 0) / 100,
    speed: speeds / rating,
    phase: origin +% u32.wrap(angles / rating),
    origin,
    mean_sine: sines * mean_scale / rating,
    mean_cosine: cosines * mean_scale / rating,
  }
}

spec fn connected_rating(machine: Generator) -> Int {
  if machine.switch == :closed { machine.rating } else { 0 }
}

spec fn spare_centiwatts(machine: Generator) -> Int {
  if machine.switch == :closed { machine.rating * (machine.valve - 10) } else { 0 }
}

spec fn weighted_speed(machine: Generator) -> Int {
  if machine.switch == :closed { machine.rating * machine.speed } else { 0 }
}

spec fn weighted_angles(generators: [Generator], start: Int) -> Int {
  generators.sum(machine => connected_rating(machine) * angle_from(start, machine.phase))
}

spec fn weighted_sines(generators: [Generator], origin: Phase) -> Int {
  generators.sum(machine => connected_rating(machine) * sine(machine.phase -% origin))
}

spec fn weighted_cosines(generators: [Generator], origin: Phase) -> Int {
  generators.sum(machine => connected_rating(machine) * cosine(machine.phase -% origin))
}

// The torque that the other connected machines take from this one.
//
// Each pulls by its rating and the sine of the angle between the two. Since sin(a - b) is
// sin a cos b - cos a sin b, the grid's two means stand in for a loop over every pair.
pub fn Grid.pull(self, machine: Generator) -> Int {
  claim result == exact_pull(self, machine)

  angle = machine.phase -% @origin
  ahead = sine(angle) * @mean_cosine - cosine(angle) * @mean_sine
  ahead * stiffness / (sine_scale * sine_scale * mean_scale)
    + (machine.speed - @speed) * full_steam / damper_slip
}

spec fn exact_pull(grid: Grid, machine: Generator) -> Int {
  angle = machine.phase -% grid.origin
  ahead = sine(angle) * grid.mean_cosine - cosine(angle) * grid.mean_sine
  ahead * stiffness / (sine_scale * sine_scale * mean_scale)
    + (machine.speed - grid.speed) * full_steam / damper_slip
}

// The torque that lamps of this many watts take from every connected machine.
pub fn Grid.lamp_torque(self, watts: Size) -> Int { watts * full_steam / @rating }

// Turns every rotor for one tick. `grid` has to be the survey of these generators.
pub fn spin_all(edit generators: [Generator], grid: Grid?, lamp_watts: Size) {
  claim have_turned(old generators, generators, grid, lamp_watts)

  lamp_torque = grid.map(live => live.lamp_torque(lamp_watts)) else 0
  for edit machine in generators {
    if machine.switch == :closed and grid is some(live) {
      machine.spin(lamp_torque + live.pull(machine))
    } else {
      machine.spin(0)
    }
  }
}

// A connected machine bears the lamps and the others' pull, and any other runs free.
pub spec fn have_turned(before: [Generator], after: [Generator], grid: Grid?, watts: Size) -> Bool {
  before.size == after.size and every i in 0..before.size {
    if before[i].switch == :closed and grid is some(live) {
      has_turned(before[i], after[i], watts * full_steam / live.rating + live.pull(before[i]))
    } else {
      has_turned(before[i], after[i], 0)
    }
  }
}
