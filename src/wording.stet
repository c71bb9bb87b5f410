// Puts the station's events and figures into a visitor's words.
import ./generator { Fault }
import ./rotor { ticks_per_second, turn }
import ./station { Entry, Station }
import ./sync { Difference, Mismatch }
import ./town { Hold, Shortage }

pub fn hertz(speed: Int) -> Text {
  "{(F64(speed * ticks_per_second) / F64(turn)).to_fixed(2)} Hz"
}

pub fn seconds(ticks: Size) -> Text {
  "{ticks / ticks_per_second}.{(ticks % ticks_per_second).zero_pad(3)} s"
}

fn degrees(angle: Int) -> Text { "{(F64(angle * 360) / F64(turn)).to_fixed(1)}°" }

pub fn slip_text(slip: Int) -> Text {
  "{hertz(slip.abs())} {if slip < 0 { "slow" } else { "fast" }}"
}

fn angle_text(angle: Int) -> Text {
  "{degrees(angle.abs())} {if angle < 0 { "behind" } else { "ahead" }}"
}

// Names only what's outside its limit, since that's what the visitor has to change.
pub fn mismatch_text(mismatch: Mismatch) -> Text {
  match mismatch {
    :cannot_start(speed) => "at {hertz(speed)}, and a dead grid needs 49 to 51 Hz"
    :out_of_step(difference) => {
      var faults = List<Text>()
      if not difference.is_speed_close() { faults.push("{slip_text(difference.slip)} (limit 0.2)") }
      if not difference.is_phase_close() {
        faults.push("{angle_text(difference.angle)} (limit 10)")
      }

      faults.join(" and ")
    }
  }
}

pub fn shortage_text(cause: Shortage) -> Text {
  match cause {
    :dead_grid => "no generator on the grid"
    :overload(demand, rating) => "overload, {demand} W of lamps on generators rated {rating} W"
    :slowed(demand, supply, speed) =>
      "supply short, {supply} W for {demand} W of lamps, at {hertz(speed)}"
  }
}

pub fn hold_text(hold: Hold) -> Text {
  match hold {
    :dead_grid => "no generator on the grid"
    :too_little(demand, supply) => "it would take {demand} W in all, and the supply is {supply} W"
    :too_slow(speed) => "the grid is at {hertz(speed)}, and has to reach 49 Hz"
  }
}

fn fault_text(cause: Fault) -> Text {
  match cause {
    :stalled(speed) => "stalled at {hertz(speed)}"
    :motored => "out of steam, and driven as a motor by the others"
  }
}

fn closing_text(difference: Difference?) -> Text {
  match difference {
    some(by) => "switch closed, {slip_text(by.slip)} and {angle_text(by.angle)}"
    none => "switch closed, and the grid is live"
  }
}

// Returns the entry as a line of the log, with no line break.
pub fn log_line(entry: Entry, station: Station) -> Text {
  generators = station.generators
  districts = station.town.districts
  what = match entry.event {
    :valve_set(index, opening) => "{generators[index].name}: valve set to {opening}%"
    :lamps_set(index, chance) => "{districts[index].name}: {chance}% of houses want light"
    :waiting(index) => "{generators[index].name}: waiting to match the grid"
    :closed(index, difference) => "{generators[index].name}: {closing_text(difference)}"
    :already_closed(index) => "{generators[index].name}: switch is already closed"
    :refused(index, why) => "REFUSED {generators[index].name}: {mismatch_text(why)}"
    :opened(index) => "{generators[index].name}: switch open"
    :generator_tripped(index, cause) => "TRIP {generators[index].name}: {fault_text(cause)}"
    :district_tripped(index, cause) => "TRIP {districts[index].name}: {shortage_text(cause)}"
    :district_connected(index) => "{districts[index].name}: connected"
  }

  "tick {"{entry.tick}".pad_end(6)} {what}"
}
