// Draws the dials and the town, in 80 columns if the names are short.
import unicode
import ./advice
import ./district { District }
import ./figures { dial_angle_text, nearest, slip_text, speed_text }
import ./generator { Generator, full_steam, rated_speed }
import ./grid { Grid }
import ./rotor { Speed, centihertz }
import ./station { Station }
import ./sync { Difference }
import ./wording

const width = 80
const houses_per_row = 30

// From the brightest to the dimmest.
const glows: [Str; 4] = ["█", "▓", "▒", "░"]

const speed_heading = "48        50        52"
const phase_heading = "behind   0    ahead"

// What all the rows of one picture share.
type Panel { name_width: Int, reading: Grid?, strain: Int }

// The tick's relays have to have acted, as they have at a show's frames.
pub fn draw(station: Station) -> List<Text> {
  reading = grid.survey(station.generators)
  panel = Panel {
    name_width: name_width(station),
    reading,
    strain: reading.map(live => strain(live, station.generators)) else 0,
  }

  title = "── {wording.seconds(station.tick)} "
  var lines: List<Text> = [
    title + "─".repeat(width - title.char_count()),
    panel.row("", "{speed_heading.pad_end(32)}{phase_heading}       valve  gives"),
    panel.grid_row(station.town.demand()),
  ]

  for machine in station.generators {
    lines.push(panel.generator_row(machine, station.town.demand()))
    if machine.switch != :closed { lines.push(panel.row("", panel.why_open(machine))) }
  }

  lines.push("")
  for place, district in station.town.districts {
    is_lit = place < station.town.served
    lines.append(panel.street(district, is_lit))
    if not is_lit {
      lines.push(panel.row("", "dark: {panel.why_dark(station, place)}"))
    }
  }

  lines
}

fn name_width(station: Station) -> Int {
  var widest = 8
  for machine in station.generators { widest = max(widest, unicode.display_width(machine.name)) }
  for district in station.town.districts {
    widest = max(widest, unicode.display_width(district.name))
  }

  widest
}

fn Panel.row(self, name: Str, rest: Str) -> Text { "{unicode.pad_end(name, @name_width)}  {rest}" }

// A scale with `reach` cells on each side of its middle. A needle that's off the scale is an arrow.
fn dial(value: Int, per_cell: Int, reach: Int) -> Text {
  needle = nearest(value, per_cell)
  var scale = ""
  for cell in -reach..=reach {
    if cell == needle {
      scale.add("●")
    } else if cell == -reach {
      scale.add(if needle < cell { "◀" } else { "├" })
    } else if cell == reach {
      scale.add(if needle > cell { "▶" } else { "┤" })
    } else {
      scale.add(if cell == 0 { "┼" } else { "─" })
    }
  }

  scale
}

fn speed_dial(speed: Speed) -> Text {
  "{dial(speed - rated_speed, centihertz(20), 10)} {speed_text(speed).pad_start(8)}"
}

// The middle cell spans the angles at which a switch may close.
fn phase_dial(angle: Int) -> Text { dial(angle, 2 * sync.max_angle, 9) }

fn Panel.grid_row(self, demand: Size) -> Text {
  live = @reading else return @row("Grid", "dead")
  @row("Grid", "{speed_dial(live.speed)}  {demand} W of lamps on {live.supply} W of supply")
}

fn Panel.generator_row(self, machine: Generator, demand: Size) -> Text {
  difference = @reading.map(live => Difference.of(machine, live))
  phase = difference.map(gap => phase_dial(gap.angle)) else " ".repeat(19)
  degrees = difference.map(gap => dial_angle_text(gap, machine.switch)) else ""
  gives = if machine.switch == :closed and @reading is some(live) {
    "{nearest((live.lamp_torque(demand) + live.pull(machine)) * machine.rating, full_steam)} W"
  } else {
    "-"
  }

  // A figure that's too wide for its column takes spare room from those on its left.
  output = "{machine.valve}% {gives.pad_start(6)}"
  figures = "{degrees} {output.pad_start(12)}"
  @row(machine.name, "{speed_dial(machine.speed)}  {phase} {figures.pad_start(18)}")
}

// Says what keeps a generator off the grid, and which valve setting would help it to join.
fn Panel.why_open(self, machine: Generator) -> Text {
  state = if machine.switch == :waiting { "waiting" } else { "open" }
  mismatch = sync.mismatch(machine, @reading) else return "{state}: ready to close"
  valve = if @reading is some(live) { advice.valve_to_try(machine, live.speed) } else { none }
  opening = valve else return "{state}: {wording.mismatch_text(mismatch)}"

  // There's only room for one reason beside the advice, and the speed has to match first.
  reason = match mismatch {
    :out_of_step(gap) if not gap.is_speed_close() => slip_text(gap)
    else => wording.mismatch_text(mismatch)
  }

  "{state}: {reason}; try the valve at {opening}%"
}

// How deeply the lamps flicker, as a speed. They're steady on a calm grid above 49.5 Hz, and dip
// further as it slows, or as its machines swing against each other.
fn strain(live: Grid, generators: [Generator]) -> Int {
  var swing = 0
  for machine in generators {
    if machine.switch == :closed { swing = max(swing, (machine.speed - live.speed).abs()) }
  }

  max(rated_speed - live.speed, 0) + 10 * swing
}

// Each house sees the grid's wave at an angle of its own, so that a street shimmers.
fn Panel.lamp(self, district: District, house: Size) -> Str {
  if not district.lamps[house] { return "·" }
  live = @reading else panic("a dead grid has tripped every district before it's drawn")
  golden_angle: u32 = 0x61c8_8647
  wave = rotor.sine(live.phase +% u32(house) *% golden_angle).abs()
  dimming = @strain * wave / (centihertz(50) * rotor.sine_scale)
  glows[min(dimming, glows.size - 1)]
}

fn Panel.street(self, district: District, is_lit: Bool) -> List<Text> {
  var rows = List<Text>()
  for first in 0..district.lamps.size by houses_per_row {
    var houses = List<Str>()
    for house in first..min(first + houses_per_row, district.lamps.size) {
      houses.push(if is_lit { @lamp(district, house) } else { "_" })
    }

    if first > 0 {
      rows.push(@row("", houses.join(" ")))
    } else {
      watts = if is_lit { "{district.watts} W" } else { "-" }
      rows.push(@row(district.name, "{houses.join(" ").pad_end(62)}{watts.pad_start(8)}"))
    }
  }

  rows
}

fn Panel.why_dark(self, station: Station, place: Size) -> Text {
  town = station.town
  if @reading is not none and place > town.served {
    return "{town.districts[town.served].name} comes first"
  }

  town.hold(@reading).map(hold => wording.hold_text(hold)) else "about to be connected"
}
