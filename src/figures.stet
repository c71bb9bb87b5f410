// Turns speeds and angles into the figures that a visitor reads. The limits are the relays' own.
import ./generator { Switch, stall_speed }
import ./rotor { Speed, ticks_per_second, turn }
import ./sync { Difference, fastest_start, max_angle, max_slip, slowest_start }
import ./town { reconnect_speed, trip_speed }

// Units are given by how many of them make one `turn`.
const hundredths_of_hertz = 100 * ticks_per_second
const tenths_of_degree = 3600
const whole_degrees = 360

// The speeds that a relay doesn't want a rotor to be below.
const lower_limits = [stall_speed, trip_speed, reconnect_speed, slowest_start].sorted()

// Rounds to the nearest unit, but a value that has broken a limit is never rounded back onto it.
fn rounded(counts: Int, unit: Int, broken_limit: Int? = none) -> Int {
  figure = nearest(counts * unit, turn)
  limit = broken_limit else return figure
  if figure == nearest(limit * unit, turn) { figure + (counts - limit).sign() } else { figure }
}

pub fn nearest(numerator: Int, denominator: Int) -> Int {
  (numerator + denominator / 2).floor_div(denominator)
}

// A generator's or the grid's speed. It heeds every limit, so that it reads the same everywhere.
pub fn speed_text(speed: Speed) -> Text {
  if speed > fastest_start { return hertz_text(speed, fastest_start) }
  hertz_text(speed, lower_limits.first_where(limit => speed < limit))
}

pub fn slip_text(gap: Difference) -> Text {
  amount = hertz_text(gap.slip.abs(), if gap.is_speed_close() { none } else { max_slip })
  "{amount} {if gap.slip < 0 { "slow" } else { "fast" }}"
}

fn hertz_text(counts: Size, broken_limit: Int?) -> Text {
  hundredths = rounded(counts, hundredths_of_hertz, broken_limit)
  "{hundredths / 100}.{(hundredths % 100).zero_pad(2)} Hz"
}

pub fn angle_text(gap: Difference) -> Text {
  broken_limit = if gap.is_phase_close() { none } else { max_angle }
  tenths = rounded(gap.angle.abs(), tenths_of_degree, broken_limit)
  "{tenths / 10}.{tenths % 10}° {if gap.angle < 0 { "behind" } else { "ahead" }}"
}

// The figure beside a phase dial. Once a switch is closed, its phase has no limit to break.
pub fn dial_angle_text(gap: Difference, switch: Switch) -> Text {
  is_allowed = switch == :closed or gap.is_phase_close()
  broken_limit = if is_allowed { none } else { gap.angle.sign() * max_angle }
  "{rounded(gap.angle, whole_degrees, broken_limit)}°"
}

// A limit itself is named with no more decimals than it needs, as in "0.2" or "49".
pub fn limit_in_hertz(limit: Speed) -> Text { "{F64(rounded(limit, hundredths_of_hertz)) / 100.0}" }

pub fn limit_in_degrees(limit: Int) -> Text { "{F64(rounded(limit, tenths_of_degree)) / 10.0}" }
