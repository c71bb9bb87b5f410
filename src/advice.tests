import ./rotor { centihertz }

fn advised(valve: Percent, hundredths: u16, grid_hundredths: u16) -> Percent? {
  machine = Generator { name: "G", rating: 60, valve, speed: centihertz(hundredths) }
  valve_to_try(machine, centihertz(grid_hundredths))
}

test advised {
  0, 0, 4933      => 100
  100, 3000, 4933 => none  // It's on its way up.
  100, 5080, 4933 => 11
  11, 5080, 4933  => none  // It's on its way down.
  20, 5000, 5000  => 23    // The speeds are the same, so the phase stands still.
  18, 4989, 5000  => none  // This is as good as 23%.
  100, 5080, 5080 => 62    // Nothing is faster, so it has to be slower.
  100, 5080, 4885 => 10
  100, 5080, 4860 => none  // The governor holds no speed that's this low.
  0, 0, 4860      => none
}

test "from 49 to 50.8 Hz, some valve brings the phase round within 20 s" {
  for hundredths in 4900..=5080 {
    grid_speed = centihertz(u16(hundredths))
    valve = trimmed_valve(grid_speed) else panic("there's no advice")
    expect centihertz(5) <= slip(valve, grid_speed) <= centihertz(20)
  }
}
