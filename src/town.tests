import ./district { fully_lit }
import ./rotor { centihertz }

fn reading(rating: Int, supply: Size, hundredths: u16) -> Grid? {
  Grid { rating, supply, speed: centihertz(hundredths), phase: 0 }
}

fn town(served: Size) -> Town {
  districts = [fully_lit("Hospital", 1, 10), fully_lit("Harbour", 2, 20), fully_lit("Suburb", 3, 5)]
  Town { ..Town.new(districts), served }
}

fn served_after_trips(rating: Int, supply: Size, hundredths: u16) -> Size {
  var lit = town(3)
  while lit.trip(reading(rating, supply, hundredths)) is not none {}
  lit.served
}

test served_after_trips {
  40, 35, 4800 => 3  // There's enough, so a dip isn't a shortage.
  40, 34, 4851 => 3  // It's short, but the rotors still have momentum.
  40, 34, 4849 => 2
  40, 30, 4849 => 2
  40, 29, 4849 => 1  // The suburb would fit, but it mustn't be lit ahead of the harbour.
  40, 9, 4849  => 0
  24, 21, 5000 => 3
  20, 18, 5000 => 2  // 35 W is an overload, and 30 W is just not.
  19, 17, 5000 => 1
}

test "a dead grid trips every district" {
  var lit = town(3)
  for _ in 0..3 { expect lit.trip(none) == :dead_grid }
  expect lit.trip(none) is none
  expect lit.served == 0
}

fn reconnection_ticks(supply_at: fn(Int) -> Grid?) -> List<Int> {
  var dark = town(0), ticks = List<Int>()
  for tick in 0..9000 {
    if dark.reconnect(supply_at(tick)) { ticks.push(tick) }
    dark.step(supply_at(tick))
  }

  ticks
}

test "districts come back two seconds apart, as far as the supply goes" {
  expect reconnection_ticks(_ => reading(40, 35, 5000)) == [2000, 4000, 6000]
  expect reconnection_ticks(_ => reading(40, 29, 5000)) == [2000]
  expect reconnection_ticks(_ => reading(40, 35, 4899)) == []
  expect reconnection_ticks(_ => none) == []
}

test "a tick without enough supply starts the wait again" {
  expect reconnection_ticks(tick => reading(40, if tick == 1500 { 9 } else { 10 }, 5000)) == [3501]
}

fn Town.ranking(self) -> Text {
  @districts.map(district => "{district.name} {district.priority}").join(", ")
}

test "a swap trades two numbers, and each district keeps its id and its lamps" {
  var swapped = town(each(0, 3))
  before = copy swapped
  expect swapped.swap(0, 2)
  expect swapped.ranking() == "Suburb 1, Harbour 2, Hospital 3"
  expect swapped.swap(1, 0)
  expect swapped.ranking() == "Suburb 1, Hospital 2, Harbour 3"
  expect swapped.served == before.served

  for id in 0..3 {
    (was, now) = (before.district(id), swapped.district(id))
    expect now.name == was.name and now.lamps == was.lamps
  }
}

test "a connected district can't swap with a dark one, and nothing changes" {
  (first, second) = each((0, 1), (1, 0), (0, 2), (2, 0))
  var half_lit = town(1)
  half_lit.step(reading(40, 35, 5000))
  expect not half_lit.swap(first, second)
  expect half_lit.ranking() == "Hospital 1, Harbour 2, Suburb 3"
  expect half_lit.served == 1 and half_lit.settled_for == 1
}

fn wait_after_swap(served: Size, first: Size, second: Size) -> Size {
  var waiting = town(served)
  for _ in 0..500 { waiting.step(reading(40, 35, 5000)) }
  expect waiting.swap(first, second)
  waiting.settled_for
}

test wait_after_swap {
  0, 0, 1 => 0
  0, 2, 0 => 0
  0, 1, 2 => 500
  1, 1, 2 => 0
  2, 0, 1 => 500
}

// 48.5 Hz is 208,305,913.86 counts in a tick, and 49 Hz is 210,453,397.50.
test "the limits on speed are exact" {
  grid = Grid { rating: 40, supply: 30, speed: 0, phase: 0 }
  expect shortage(31, Grid { ..grid, speed: 208_305_913 }) == :slowed(31, 30, 208_305_913)
  expect shortage(31, Grid { ..grid, speed: 208_305_914 }) is none
  expect town(1).hold(Grid { ..grid, speed: 210_453_397 }) == :too_slow(210_453_397)
  expect town(1).hold(Grid { ..grid, speed: 210_453_398 }) is none
}
