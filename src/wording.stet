// Puts the station's events into a visitor's words.
import ./agenda { Answer }
import ./district { District }
import ./figures { angle_text, limit_in_degrees, limit_in_hertz, slip_text, speed_text }
import ./generator { Fault }
import ./rotor { ticks_per_second }
import ./rulebook { Rule }
import ./station { Entry, Station }
import ./sync { Difference, Mismatch }
import ./town { Hold, Shortage, reconnect_speed }

const start_range = "{limit_in_hertz(sync.slowest_start)} to {limit_in_hertz(sync.fastest_start)}"
const slip_limit = "(limit {limit_in_hertz(sync.max_slip)})"
const angle_limit = "(limit {limit_in_degrees(sync.max_angle)})"
const reconnect_limit = limit_in_hertz(reconnect_speed)

pub fn seconds(ticks: Size) -> Text {
  "{ticks / ticks_per_second}.{(ticks % ticks_per_second).zero_pad(3)} s"
}

// Names only what's outside its limit, since that's what the visitor has to change.
pub fn mismatch_text(mismatch: Mismatch) -> Text {
  match mismatch {
    :cannot_start(speed) => "at {speed_text(speed)}, and a dead grid needs {start_range} Hz"
    :out_of_step(difference) => {
      var faults = List<Text>()
      if not difference.is_speed_close() { faults.push("{slip_text(difference)} {slip_limit}") }
      if not difference.is_phase_close() { faults.push("{angle_text(difference)} {angle_limit}") }
      faults.join(" and ")
    }
  }
}

fn shortage_text(cause: Shortage) -> Text {
  match cause {
    :dead_grid => "no generator on the grid"
    :overload(demand, rating) => "overload, {demand} W of lamps on generators rated {rating} W"
    :slowed(demand, supply, speed) =>
      "supply short, {supply} W for {demand} W of lamps, at {speed_text(speed)}"
  }
}

pub fn hold_text(hold: Hold) -> Text {
  match hold {
    :dead_grid => "no generator on the grid"
    :too_little(demand, supply) => "it would take {demand} W in all, and the supply is {supply} W"
    :too_slow(speed) => "the grid is at {speed_text(speed)}, and has to reach {reconnect_limit} Hz"
  }
}

fn fault_text(cause: Fault) -> Text {
  match cause {
    :stalled(speed) => "stalled at {speed_text(speed)}"
    :motored => "out of steam, and driven as a motor by the others"
  }
}

fn closing_text(difference: Difference?) -> Text {
  match difference {
    some(by) => "switch closed, {slip_text(by)} and {angle_text(by)}"
    none => "switch closed, and the grid is live"
  }
}

fn swap_text(first: District, second: District) -> Text {
  "{first.name}: priority set to {first.priority}, and {second.name}'s to {second.priority}"
}

fn refused_swap_text(connected: District, dark: District) -> Text {
  "REFUSED {connected.name}: can't swap while it's connected and {dark.name} is dark"
}

// Returns the entry as a line of the log, with no line break. A swap's numbers are read from the
// station, so that has to be as the entry left it.
pub fn log_line(entry: Entry, station: Station) -> Text {
  generators = station.generators
  town = station.town
  what = match entry.event {
    :valve_set(index, opening) => "{generators[index].name}: valve set to {opening}%"
    :lamps_set(id, chance) => "{town.district(id).name}: {chance}% of houses want light"
    :swapped(first, second) => swap_text(town.district(first), town.district(second))
    :swap_refused(connected, dark) =>
      refused_swap_text(town.district(connected), town.district(dark))
    :waiting(index) => "{generators[index].name}: waiting to match the grid"
    :closed(index, difference) => "{generators[index].name}: {closing_text(difference)}"
    :already_closed(index) => "{generators[index].name}: switch is already closed"
    :refused(index, why) => "REFUSED {generators[index].name}: {mismatch_text(why)}"
    :opened(index) => "{generators[index].name}: switch open"
    :generator_tripped(index, cause) => "TRIP {generators[index].name}: {fault_text(cause)}"
    :district_tripped(id, cause) => "TRIP {town.district(id).name}: {shortage_text(cause)}"
    :district_connected(id) => "{town.district(id).name}: connected"
    :ended => "the run ends"
  }

  at_tick(entry.tick, what)
}

// Returns the line of the log that says why an answer came.
pub fn why_line(answer: Answer, rules: [Rule]) -> Text {
  rule = rules[answer.rule]
  at_tick(answer.due, "WHEN {rule.words} (line {rule.line}, tick {answer.event_tick})")
}

fn at_tick(tick: Int, what: Str) -> Text { "tick {"{tick}".pad_end(6)} {what}" }
