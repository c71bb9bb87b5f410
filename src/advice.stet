// Chooses the valve setting that the panel suggests for a generator that's off the grid.
import ./generator {
  Generator, Percent, friction_percent, governor_open, is_balanced, unloaded_speed,
}
import ./rotor { Speed, centihertz }
import ./sync { max_slip }

// A machine at the grid's very speed would never come round to its phase. This much takes 20 s.
const min_slip = centihertz(5)
const best_slip = (min_slip + max_slip) / 2

// A rotor may settle a little above its unloaded speed, so any more slip might break the limit.
const safe_slip = max_slip - centihertz(1) / 20

// Returns none if the valve is best left alone, or if no setting could match the grid's speed.
pub fn valve_to_try(machine: Generator, grid_speed: Speed) -> Percent? {
  // Whoever follows this either runs a slow rotor up, or has a valve that brings it into step.
  claim if is_within_reach(grid_speed) {
    valve = result else machine.valve
    (valve == 100 and is_far_behind(machine.speed, grid_speed)) or comes_round(valve, grid_speed)
  }

  trimmed = try trimmed_valve(grid_speed)

  // Until the governor takes hold, a trimmed valve would need minutes to bring the rotor up.
  if machine.speed < min(governor_open, grid_speed - max_slip) {
    return if machine.valve == 100 { none } else { 100 }
  }

  will_do = machine.valve == trimmed or min_slip <= slip(machine.valve, grid_speed) <= safe_slip
  if will_do { none } else { trimmed }
}

// Of the settings that the governor holds close to the grid's speed, the one with the best slip.
fn trimmed_valve(grid_speed: Speed) -> Percent? {
  claim if is_within_reach(grid_speed) { result is some(valve) and is_sure(valve, grid_speed) }

  // Between them, these few settings serve every such grid.
  prove if is_within_reach(grid_speed) {
    any valve in [10, 11, 12, 13, 14, 15, 16, 20, 21, 33, 46, 66, 77] { is_sure(valve, grid_speed) }
  }

  var best: Percent? = none, least_miss = Int.max_value()
  for valve in friction_percent..=100 {
    // Any sure setting has a smaller miss than all those that aren't.
    invariant if least_miss <= best_slip - centihertz(21) / 10 {
      best is some(chosen) and is_sure(chosen, grid_speed)
    } else {
      every earlier in friction_percent..valve { not is_sure(earlier, grid_speed) }
    }

    apart = slip(valve, grid_speed)

    // One that might break the limit is a last resort.
    miss = if apart <= safe_slip { (apart - best_slip).abs() } else { max_slip }
    if apart <= max_slip and miss < least_miss {
      best = valve
      least_miss = miss
    }
  }

  best
}

// How far from the grid's speed a rotor would settle, on either side.
fn slip(valve: Percent, grid_speed: Speed) -> Int { (unloaded_speed(valve) - grid_speed).abs() }

// Whether a valve's slip has room for the rotor to stop high, and still satisfy `comes_round`.
spec fn is_sure(valve: Percent, grid_speed: Speed) -> Bool {
  valve >= 10 and centihertz(21) / 10 <= slip(valve, grid_speed) <= safe_slip
}

// The rules below are in hertz, without the code's constants.

spec fn is_within_reach(grid_speed: Int) -> Bool {
  4885 * 4_294_967_296 <= grid_speed * 100_000 <= 5080 * 4_294_967_296
}

spec fn is_far_behind(speed: Int, grid_speed: Int) -> Bool {
  speed * 1000 < 49 * 4_294_967_296 and (grid_speed - speed) * 100_000 > 20 * 4_294_967_296
}

// Wherever this valve lets a rotor settle, it's close enough to the grid to join, and far enough
// for its phase to come round within 50 s.
spec fn comes_round(valve: Percent, grid_speed: Int) -> Bool {
  valve >= 10 and every speed: Speed {
    apart = max(speed - grid_speed, grid_speed - speed)
    if is_balanced(valve, speed) { 2 * 4_294_967_296 <= apart * 100_000 <= 20 * 4_294_967_296 }
  }
}
