// Why there's good advice for every grid from 48.85 to 50.8 Hz.
part of advice

// This is 0.021 Hz: the 0.02 Hz of `comes_round`, and room for a rotor to stop 0.0004 Hz high.
const sure_slip = centihertz(21) / 10

// Whether a valve's slip satisfies `comes_round`, wherever the rotor stops.
spec fn is_sure(valve: Percent, grid_speed: Speed) -> Bool {
  valve >= 10 and sure_slip <= slip(valve, grid_speed) <= safe_slip
}

proof fn some_valve_is_sure(grid_speed: Speed) {
  require is_within_reach(grid_speed)
  claim any valve in trim_valves { is_sure(valve, grid_speed) }

  // The prover needs examples, and these few cover every such grid. To find them, start at
  // 48.85 Hz, take the valve that stays sure from there to the highest speed, and go on from that.
  prove any valve in [10, 11, 12, 13, 14, 15, 16, 20, 21, 33, 46, 66, 77] {
    is_sure(trim_valves[valve - 10], grid_speed)
  }
}
