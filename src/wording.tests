import ./rotor { centihertz, turn }
import ./script
import ./station { Event }

fn line_for(event: Event) -> Text {
  plan = script.parse("""
    generator Geysir 9W
    generator Hekla 9W
    district Höfn 1 house priority 2
    district Vík 1 house priority 1
    at 0s end
    """)
  log_line(Entry { tick: 1_234_567, event }, plan.station(1)).trim_prefix("tick 1234567 ")
}

fn apart(hundredths: Int, whole_degrees: Int) -> Difference {
  Difference { slip: hundredths * turn / 100_000, angle: whole_degrees * turn / 360 }
}

test line_for {
  :valve_set(1, 25)         => "Hekla: valve set to 25%"
  :lamps_set(1, 90)         => "Höfn: 90% of houses want light"
  :waiting(0)               => "Geysir: waiting to match the grid"
  :closed(0, none)          => "Geysir: switch closed, and the grid is live"
  :closed(1, apart(12, -9)) => "Hekla: switch closed, 0.12 Hz fast and 9.0° behind"
  :already_closed(1)        => "Hekla: switch is already closed"
  :opened(1)                => "Hekla: switch open"
  :district_connected(0)    => "Vík: connected"
}

test "a line begins with its exact tick, however late" (tick: Size) {
  station = script.parse("generator Geysir 9W\nat 0s end").station(1)
  expect log_line(Entry { tick, event: :opened(0) }, station).words().list()
    == ["tick", "{tick}", "Geysir:", "switch", "open"]
}

test hold_text {
  :dead_grid                  => "no generator on the grid"
  :too_little(50, 41)         => "it would take 50 W in all, and the supply is 41 W"
  :too_slow(centihertz(4870)) => "the grid is at 48.70 Hz, and has to reach 49 Hz"
}

test "a refusal names what's outside its limit" {
  expect line_for(:refused(0, :cannot_start(centihertz(3000))))
    == "REFUSED Geysir: at 30.00 Hz, and a dead grid needs 49 to 51 Hz"
  expect line_for(:refused(1, :out_of_step(apart(-50, 3))))
    == "REFUSED Hekla: 0.50 Hz slow (limit 0.2)"
  expect line_for(:refused(1, :out_of_step(apart(5, 90))))
    == "REFUSED Hekla: 90.0° ahead (limit 10)"
  expect line_for(:refused(1, :out_of_step(apart(50, -90))))
    == "REFUSED Hekla: 0.50 Hz fast (limit 0.2) and 90.0° behind (limit 10)"
}

test "a trip names its cause" {
  expect line_for(:generator_tripped(1, :stalled(centihertz(3999))))
    == "TRIP Hekla: stalled at 39.99 Hz"
  expect line_for(:generator_tripped(0, :motored))
    == "TRIP Geysir: out of steam, and driven as a motor by the others"
  expect line_for(:district_tripped(0, :dead_grid)) == "TRIP Vík: no generator on the grid"
  expect line_for(:district_tripped(1, :overload(31, 20)))
    == "TRIP Höfn: overload, 31 W of lamps on generators rated 20 W"
  expect line_for(:district_tripped(1, :slowed(40, 32, centihertz(4849))))
    == "TRIP Höfn: supply short, 32 W for 40 W of lamps, at 48.49 Hz"
}
