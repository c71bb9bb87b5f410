// Chooses the valve setting that the panel suggests for a generator that's off the grid.
part proofs/advice

import ./generator {
  Generator, Percent, friction_percent, governor_open, is_balanced, unloaded_speed,
}
import ./rotor { Speed, centihertz }
import ./sync { max_slip }

// A rotor at the grid's very speed would never come round to its phase, so there are least slips:
// - 0.05 Hz brings it round in 20 s. A valve that gives this much is left alone.
// - 0.02 Hz takes 50 s, and is all that `comes_round` promises. The advice may have to go below
//   0.05 Hz. Just under 49 Hz only 10% is safe, and it may settle as little as 0.023 Hz away.
// - 0.021 Hz is the proof's `sure_slip`, which leaves that promise room for a rotor to stop high.
const min_slip = centihertz(5)
const best_slip = (min_slip + max_slip) / 2

// A rotor may stop up to 0.0004 Hz above its unloaded speed, so this stays 0.0005 Hz inside the
// limit. A much wider margin would rule out 11% at 49 Hz, where 10% has too little slip.
const safe_slip = max_slip - centihertz(1) / 20

// With any less steam than these give, a rotor slows to a stop, or far below the grid.
const trim_valves = List.filled_by(101 - friction_percent, step => Percent(friction_percent + step))

// Returns none if the valve is best left alone, or if no setting could match the grid's speed.
pub fn valve_to_try(machine: Generator, grid_speed: Speed) -> Percent? {
  // Whoever follows this either runs a slow rotor up, or has a valve that brings it into step.
  claim if is_within_reach(grid_speed) {
    valve = result else machine.valve
    (valve == 100 and is_far_behind(machine.speed, grid_speed)) or comes_round(valve, grid_speed)
  }

  trimmed = try trimmed_valve(grid_speed)

  // Until the governor takes hold, a trimmed valve would need minutes to bring the rotor up.
  if machine.speed < min(governor_open, grid_speed - max_slip) {
    return if machine.valve == 100 { none } else { 100 }
  }

  will_do = machine.valve == trimmed or min_slip <= slip(machine.valve, grid_speed) <= safe_slip
  if will_do { none } else { trimmed }
}

// Returns the valve with the best slip, or none if even that one is too far from the grid to join.
fn trimmed_valve(grid_speed: Speed) -> Percent? {
  claim if is_within_reach(grid_speed) { result is some(valve) and is_sure(valve, grid_speed) } by {
    some_valve_is_sure(grid_speed)
  }

  best = try trim_valves.min_by(valve => rank(slip(valve, grid_speed)))
  if slip(best, grid_speed) <= max_slip { best } else { none }
}

// The lowest rank wins. Any safe slip comes first, and then the one that's nearest to the best.
fn rank(apart: Int) -> (Bool, Int) { (apart > safe_slip, (apart - best_slip).abs()) }

// How far from the grid's speed a rotor would settle, on either side.
fn slip(valve: Percent, grid_speed: Speed) -> Int { (unloaded_speed(valve) - grid_speed).abs() }

// The rules below are in hertz, without the code's constants.

spec fn is_within_reach(grid_speed: Int) -> Bool {
  4885 * 4_294_967_296 <= grid_speed * 100_000 <= 5080 * 4_294_967_296
}

spec fn is_far_behind(speed: Int, grid_speed: Int) -> Bool {
  speed * 1000 < 49 * 4_294_967_296 and (grid_speed - speed) * 100_000 > 20 * 4_294_967_296
}

// Wherever this valve lets a rotor settle, it's close enough to the grid to join, and far enough
// for its phase to come round within 50 s.
spec fn comes_round(valve: Percent, grid_speed: Int) -> Bool {
  valve >= 10 and every speed: Speed {
    apart = max(speed - grid_speed, grid_speed - speed)
    if is_balanced(valve, speed) { 2 * 4_294_967_296 <= apart * 100_000 <= 20 * 4_294_967_296 }
  }
}
