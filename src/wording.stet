// Puts the station's events and figures into a visitor's words.
import ./agenda { Answer }
import ./district { District }
import ./generator { Fault }
import ./rotor { Speed, ticks_per_second, turn }
import ./rulebook { Rule }
import ./station { Entry, Station }
import ./sync { Difference, Mismatch }
import ./town { Hold, Shortage }

// Rounds to the nearest, but a value that has broken a limit is never rounded back onto it.
fn figure(value: F64, places: Int, broken_limit: F64?) -> Text {
  nearest = value.to_fixed(places)
  limit = broken_limit else return nearest
  if nearest != limit.to_fixed(places) { return nearest }
  step = 0.1.powi(places)
  (if value < limit { limit - step } else { limit + step }).to_fixed(places)
}

fn in_hertz(counts: Int) -> F64 { F64(counts * ticks_per_second) / F64(turn) }

// A generator's or the grid's speed. It heeds every limit, so that it reads the same everywhere.
pub fn hertz(speed: Speed) -> Text {
  value = in_hertz(speed)
  broken_limit = if value > 51.0 {
    51.0
  } else {
    [40.0, 48.5, 49.0].first_where(low => value < low)
  }

  "{figure(value, 2, broken_limit)} Hz"
}

pub fn seconds(ticks: Size) -> Text {
  "{ticks / ticks_per_second}.{(ticks % ticks_per_second).zero_pad(3)} s"
}

fn degrees(angle: Int, broken_limit: F64?) -> Text {
  "{figure(F64(angle * 360) / F64(turn), 1, broken_limit)}°"
}

pub fn slip_text(gap: Difference) -> Text {
  amount = figure(in_hertz(gap.slip.abs()), 2, if gap.is_speed_close() { none } else { 0.2 })
  "{amount} Hz {if gap.slip < 0 { "slow" } else { "fast" }}"
}

fn angle_text(gap: Difference) -> Text {
  amount = degrees(gap.angle.abs(), if gap.is_phase_close() { none } else { 10.0 })
  "{amount} {if gap.angle < 0 { "behind" } else { "ahead" }}"
}

// Names only what's outside its limit, since that's what the visitor has to change.
pub fn mismatch_text(mismatch: Mismatch) -> Text {
  match mismatch {
    :cannot_start(speed) => "at {hertz(speed)}, and a dead grid needs 49 to 51 Hz"
    :out_of_step(difference) => {
      var faults = List<Text>()
      if not difference.is_speed_close() { faults.push("{slip_text(difference)} (limit 0.2)") }
      if not difference.is_phase_close() { faults.push("{angle_text(difference)} (limit 10)") }
      faults.join(" and ")
    }
  }
}

pub fn shortage_text(cause: Shortage) -> Text {
  match cause {
    :dead_grid => "no generator on the grid"
    :overload(demand, rating) => "overload, {demand} W of lamps on generators rated {rating} W"
    :slowed(demand, supply, speed) =>
      "supply short, {supply} W for {demand} W of lamps, at {hertz(speed)}"
  }
}

pub fn hold_text(hold: Hold) -> Text {
  match hold {
    :dead_grid => "no generator on the grid"
    :too_little(demand, supply) => "it would take {demand} W in all, and the supply is {supply} W"
    :too_slow(speed) => "the grid is at {hertz(speed)}, and has to reach 49 Hz"
  }
}

fn fault_text(cause: Fault) -> Text {
  match cause {
    :stalled(speed) => "stalled at {hertz(speed)}"
    :motored => "out of steam, and driven as a motor by the others"
  }
}

fn closing_text(difference: Difference?) -> Text {
  match difference {
    some(by) => "switch closed, {slip_text(by)} and {angle_text(by)}"
    none => "switch closed, and the grid is live"
  }
}

fn swap_text(first: District, second: District) -> Text {
  "{first.name}: priority set to {first.priority}, and {second.name}'s to {second.priority}"
}

fn refused_swap_text(connected: District, dark: District) -> Text {
  "REFUSED {connected.name}: can't swap while it's connected and {dark.name} is dark"
}

// Returns the entry as a line of the log, with no line break. A swap's numbers are read from the
// station, so that has to be as the entry left it.
pub fn log_line(entry: Entry, station: Station) -> Text {
  generators = station.generators
  town = station.town
  what = match entry.event {
    :valve_set(index, opening) => "{generators[index].name}: valve set to {opening}%"
    :lamps_set(id, chance) => "{town.district(id).name}: {chance}% of houses want light"
    :swapped(first, second) => swap_text(town.district(first), town.district(second))
    :swap_refused(connected, dark) =>
      refused_swap_text(town.district(connected), town.district(dark))
    :waiting(index) => "{generators[index].name}: waiting to match the grid"
    :closed(index, difference) => "{generators[index].name}: {closing_text(difference)}"
    :already_closed(index) => "{generators[index].name}: switch is already closed"
    :refused(index, why) => "REFUSED {generators[index].name}: {mismatch_text(why)}"
    :opened(index) => "{generators[index].name}: switch open"
    :generator_tripped(index, cause) => "TRIP {generators[index].name}: {fault_text(cause)}"
    :district_tripped(id, cause) => "TRIP {town.district(id).name}: {shortage_text(cause)}"
    :district_connected(id) => "{town.district(id).name}: connected"
    :ended => "the run ends"
  }

  at_tick(entry.tick, what)
}

// Returns the line of the log that says why an answer came.
pub fn why_line(answer: Answer, rules: [Rule]) -> Text {
  rule = rules[answer.rule]
  at_tick(answer.due, "WHEN {rule.words} (line {rule.line}, tick {answer.event_tick})")
}

fn at_tick(tick: Int, what: Str) -> Text { "tick {"{tick}".pad_end(6)} {what}" }
