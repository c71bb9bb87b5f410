// The rule for closing a generator's switch.
import ./generator { Generator }
import ./grid { Grid }
import ./rotor { Angle, Speed, angle_from, at_least_centihertz, centihertz, lead, turn }

pub const max_slip = centihertz(20)
pub const max_angle = turn * 10 / 360

// The speeds at which a generator may start a dead grid.
pub const slowest_start = at_least_centihertz(4900)
pub const fastest_start = centihertz(5100)

// How much faster than the grid a machine is, and how far ahead of it.
pub data Difference { slip: Int, angle: Angle }

pub fn Difference.of(machine: Generator, live: Grid) -> Difference {
  claim result.slip == machine.speed - live.speed
  claim result.angle == angle_from(live.phase, machine.phase)

  Difference { slip: machine.speed - live.speed, angle: lead(machine.phase, live.phase) }
}

pub fn Difference.is_speed_close(self) -> Bool { @slip.abs() <= max_slip }

pub fn Difference.is_phase_close(self) -> Bool { @angle.abs() <= max_angle }

pub type Mismatch = cannot_start(Speed) | out_of_step(Difference)

// Returns why the machine's switch mustn't close now, or none if it may.
pub fn mismatch(machine: Generator, reading: Grid?) -> Mismatch? {
  claim (result is none) == may_close(machine, reading)
  claim if result is some(why) { is_true_mismatch(why, machine, reading) }

  if reading is some(live) {
    difference = Difference.of(machine, live)
    if difference.is_speed_close() and difference.is_phase_close() { return none }
    return :out_of_step(difference)
  }

  if slowest_start <= machine.speed <= fastest_start { none } else { :cannot_start(machine.speed) }
}

// The rule in hertz and degrees, without the code's constants or its wrapping arithmetic.
pub spec fn may_close(machine: Generator, reading: Grid?) -> Bool {
  counts = 4_294_967_296
  live = reading else return 49 * counts <= machine.speed * 1000 <= 51 * counts
  apart = max(Int(machine.phase) - Int(live.phase), Int(live.phase) - Int(machine.phase))
  slip = max(machine.speed - live.speed, live.speed - machine.speed)
  min(apart, counts - apart) * 360 <= 10 * counts and slip * 1000 * 10 <= 2 * counts
}

// Whether a refusal's figures describe the machine and the grid.
pub spec fn is_true_mismatch(why: Mismatch, machine: Generator, reading: Grid?) -> Bool {
  live = reading else return why == :cannot_start(machine.speed)
  why == :out_of_step(Difference.of(machine, live))
}
