// One toy turbine and its generator.
//
// Every machine is the same model at a different scale, so a torque is a share of the machine's own
// rating, and the inner loop never has to divide by a machine's size.
import ./rotor { Phase, Speed, at_least_centihertz, centihertz }

// This keeps the grid's weighted sums within 64 bits.
pub const max_rating = 10_000

// The watts that a turbine gives at full steam, before friction.
pub type Rating = Int where 1 <= it <= max_rating

pub type Percent = Int where 0 <= it <= 100

// A torque is measured by the speed that it adds in one tick. Full steam is a rating's worth.
pub const full_steam = 50_000

type Steam = Int where 0 <= it <= full_steam

pub const rated_speed = centihertz(5000)

// Friction takes this share of the rating at the rated speed.
pub const friction_percent = 10

// The governor is wide open up to the first speed, and closes evenly until it's shut at the second.
pub const governor_open = centihertz(4900)
const governor_shut = centihertz(5100)

// The steam takes about this long to follow the valve and the governor.
const steam_lag_ticks = 256

pub const stall_speed = at_least_centihertz(4000)

// How long the other machines may drive one that's starved of steam.
const motoring_ticks = 2000

// Why a generator was tripped off the grid.
pub type Fault = stalled(Speed) | motored

// A waiting switch is open, and closes by itself as soon as it may.
pub type Switch = open | waiting | closed

pub data Generator {
  name: Text,
  rating: Rating,
  valve: Percent = 0,
  steam_in_pipe: Size = 0,
  phase: Phase = 0,
  speed: Speed = 0,
  switch: Switch = :open,
  motored_for: Size = 0,  // Ticks in a row.
}

// A fixed share of what's in the pipe reaches the turbine in each tick.
fn Generator.steam(self) -> Int { @steam_in_pipe / steam_lag_ticks }

// The steam that gets past both the valve and the governor.
fn admitted(valve: Percent, speed: Speed) -> Steam {
  claim result * 100 <= valve * full_steam
  claim if speed <= governor_open { result * 100 == valve * full_steam }
  claim if speed >= governor_shut { result == 0 }

  band = governor_shut - governor_open
  opening = (governor_shut - speed).clamp(0, band)
  valve * (full_steam / 100) * opening / band
}

// Half of the friction grows with speed. A machine that's loaded to exactly its limit therefore has
// a little to spare once it slows, and rounding can't walk it down to a stall.
fn friction(speed: Speed) -> Int {
  half = full_steam * friction_percent / 200
  half + half * speed / rated_speed
}

// The lowest speed at which a rotor settles while it's off the grid. Torques are whole numbers, so
// they balance over a narrow band, and one that comes from above may stop up to 0.0004 Hz higher.
pub fn unloaded_speed(valve: Percent) -> Speed {
  claim if valve >= 10 {
    every speed: Speed {
      if is_balanced(valve, speed) { 0 <= (speed - result) * 10_000_000 <= 4 * 4_294_967_296 }
    }
  } by {
    cases valve
  }

  unloaded_speeds[valve]
}

// Whether a rotor that's off the grid can stay at this speed.
pub spec fn is_balanced(valve: Percent, speed: Speed) -> Bool {
  admitted(valve, speed) == friction(speed)
}

const unloaded_speeds = List.filled_by(101, valve => balanced_speed(valve))

// Searches for the lowest speed at which there's no steam to spare after friction.
fn balanced_speed(valve: Percent) -> Speed {
  var low: Speed = 0, high: Speed = governor_shut
  while low < high {
    middle = (low + high) / 2
    if admitted(valve, middle) > friction(middle) { low = middle + 1 } else { high = middle }
  }

  low
}

// Turns the rotor for one tick, against the torque that the grid takes from it.
pub fn Generator.spin(edit self, load: Int) {
  claim has_turned(old self, self, load)

  @steam_in_pipe += admitted(@valve, @speed) - @steam()

  // Friction can stop a rotor, but can't turn it backward.
  speed = max(@speed + @steam() - friction(@speed) - load, 0)
  @speed = Speed.of(speed) else panic("the governor keeps a rotor far below 500 Hz")
  @phase = rotor.advanced(@phase, @speed)

  // A machine with steam to spare may idle on a lightly loaded grid, and is needed when lamps
  // return.
  is_driven = @valve < friction_percent and load < -full_steam / 100
  @motored_for = if is_driven { @motored_for + 1 } else { 0 }
}

// Returns why the machine has to leave the grid, if it does.
pub fn Generator.fault(self) -> Fault? {
  claim (result is not none) == must_trip(self)
  claim if result is some(cause) { is_true_fault(cause, self) }

  if @switch != :closed { return none }
  if @speed < stall_speed { return :stalled(@speed) }
  if @motored_for >= motoring_ticks and @valve < friction_percent { :motored } else { none }
}

// The rules below are in hertz, ticks and percent, without the code's constants.

// Whether one tick has passed for a machine, under this load. The others drive it if they give it
// more than 1% of its rating, and any tick in which they don't starts the count again.
pub spec fn has_turned(before: Generator, after: Generator, load: Int) -> Bool {
  is_driven = before.valve < 10 and -load * 100 > full_steam
  after.motored_for == (if is_driven { before.motored_for + 1 } else { 0 })
    and Int(after.phase) == (Int(before.phase) + after.speed) % 4_294_967_296
    and (after.rating, after.valve, after.switch) == (before.rating, before.valve, before.switch)
}

spec fn is_stalled(machine: Generator) -> Bool { machine.speed * 1000 < 40 * 4_294_967_296 }

spec fn is_motored(machine: Generator) -> Bool {
  machine.motored_for >= 2000 and machine.valve < 10
}

pub spec fn must_trip(machine: Generator) -> Bool {
  machine.switch == :closed and (is_stalled(machine) or is_motored(machine))
}

pub spec fn is_true_fault(cause: Fault, machine: Generator) -> Bool {
  match cause {
    :stalled(speed) => speed == machine.speed and is_stalled(machine)
    :motored => is_motored(machine) and not is_stalled(machine)
  }
}
