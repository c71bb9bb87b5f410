// A district whose lamps are all on, and stay on.
pub fn fully_lit(name: Str, priority: Int, houses: Houses) -> District {
  lamps = List.filled(houses, true)
  District { name, priority, lamps, watts: houses, chance: 100, rng: random.new(0) }
}

test "every house has chosen afresh after four seconds, and not before" {
  houses = each(1, 7, 4000, max_houses)
  var district = fully_lit("D", 1, houses)
  district.chance = 0
  for _ in 0..3999 { district.step() }
  expect district.watts > 0

  district.step()
  expect district.watts == 0

  district.chance = 100
  for _ in 0..4000 { district.step() }
  expect district.watts == houses
}

test "left alone, lamps come and go, and about 60% are on" {
  var district = District.new("D", 1, 1000, random.new(1))
  at_first = copy district.lamps
  expect 550 < district.watts < 650

  for _ in 0..4000 { district.step() }
  expect 550 < district.watts < 650
  expect district.lamps != at_first
}
