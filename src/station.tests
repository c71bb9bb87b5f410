import ./district { fully_lit }
import ./generator { in_hertz }
import ./moves { Move, other_pick }

fn Station.run_without_rules(edit self, stop: Size) -> Entry? {
  var rulebook = Rulebook.new([])
  @run_until(stop, edit rulebook)
}

// Runs to the tick, lets its relays act, and returns what they did on the way.
pub fn entries_until(edit station: Station, stop: Size) -> List<Entry> {
  var entries = List<Entry>()
  while station.run_without_rules(stop) is some(entry) { entries.push(entry) }
  while station.settle() is some(entry) { entries.push(entry) }
  entries
}

fn cold_station() -> Station {
  Station.new(
    [Generator { name: "Geysir", rating: 50 }, Generator { name: "Hekla", rating: 40 }],
    [fully_lit("Hospital", 1, 10), fully_lit("Harbour", 2, 20), fully_lit("Suburb", 3, 10)],
  )
}

// At tick 20,000, Geysir alone lights all 40 W of the town.
fn lit_station() -> Station {
  var station = cold_station()
  _ = station.obey(:valve(0, 100))
  _ = station.obey(:sync(0))
  _ = entries_until(edit station, 20_000)
  station
}

test "a rotor at rest can't start the grid" {
  var station = cold_station()
  expect station.obey(:close(0)) == Entry { tick: 0, event: :refused(0, :cannot_start(0)) }
}

test "the first generator joins as it reaches 49 Hz, and the districts follow in order" {
  var station = cold_station()
  _ = station.obey(:valve(0, 100))
  _ = station.obey(:sync(0))
  joined = station.run_without_rules(20_000) else panic("nothing happened")
  expect joined.event == :closed(0, none)
  expect 49.0 <= in_hertz(station.generators[0].speed) < 49.012
  expect entries_until(edit station, 20_000) == [
    Entry { tick: joined.tick + 2000, event: :district_connected(0) },
    Entry { tick: joined.tick + 4000, event: :district_connected(1) },
    Entry { tick: joined.tick + 6000, event: :district_connected(2) },
  ]
  expect station.obey(:close(0)).event == :already_closed(0)
}

test "a second generator waits until its valve is trimmed to the grid's speed" {
  var station = lit_station()
  _ = station.obey(:valve(1, 100))
  _ = entries_until(edit station, 30_000)
  _ = station.obey(:sync(1))
  expect entries_until(edit station, 60_000) == []

  _ = station.obey(:valve(1, 12))
  expect entries_until(edit station, 90_000) is [Entry { event: :closed(1, some(_)), .. }]
}

test "a shortage trips the least important district on the tick that the grid passes 48.5 Hz" {
  var station = lit_station()
  _ = station.obey(:valve(0, 75))
  var just_before = copy station
  [Entry { tick, event: :district_tripped(2, :slowed(40, 32, speed)) }] =
    entries_until(edit station, 40_000) else panic("expected one trip")
  expect in_hertz(speed) < 48.5

  expect entries_until(edit just_before, tick - 1) == []
  expect in_hertz(just_before.generators[0].speed) >= 48.5
}

test "opening the last switch blacks out the town on that very tick" {
  var station = lit_station()
  expect station.obey(:open(0)) == Entry { tick: 20_000, event: :opened(0) }
  expect entries_until(edit station, 30_000)
    == [2, 1, 0].map(id => Entry { tick: 20_000, event: :district_tripped(id, :dead_grid) })
}

test "opening a waiting switch calls off the wait" {
  var station = cold_station()
  for order in [Order.valve(0, 100), :sync(0), :open(0)] { _ = station.obey(order) }
  expect entries_until(edit station, 20_000) == []
}

test "a refused close doesn't call off the wait" {
  var station = cold_station()
  for order in [Order.valve(0, 100), :sync(0), :close(0)] { _ = station.obey(order) }
  expect station.run_without_rules(20_000)?.event == :closed(0, none)
}

test "a lone generator with its valve shut drops the town, and later stalls" {
  var station = lit_station()
  _ = station.obey(:valve(0, 0))
  expect entries_until(edit station, 60_000).map(entry => entry.event) is [
    :district_tripped(2, :slowed(40, 0, _)),
    :district_tripped(1, :slowed(30, 0, _)),
    :district_tripped(0, :slowed(10, 0, _)),
    :generator_tripped(0, :stalled(_)),
  ]
}

test "a generator stalls on the tick that it passes 40 Hz" {
  var station = lit_station()
  _ = station.obey(:valve(0, 0))
  var just_before = copy station
  some(Entry { tick, event: :generator_tripped(0, :stalled(speed)) }) =
    entries_until(edit station, 60_000).last() else panic("expected a stall")
  expect in_hertz(speed) < 40.0

  _ = entries_until(edit just_before, tick - 1)
  expect just_before.generators[0].switch == :closed
  expect in_hertz(just_before.generators[0].speed) >= 40.0
}

// Both generators share a town whose lamps are all off, at tick 60,000.
fn idling_pair() -> Station {
  var station = lit_station()
  for order in [Order.lamps(0, 0), :lamps(1, 0), :lamps(2, 0), :valve(1, 80), :sync(1)] {
    _ = station.obey(order)
  }

  _ = entries_until(edit station, 60_000)
  expect station.generators[1].switch == :closed
  station
}

test "a generator that the other has to drive is tripped, and the town stays connected" {
  var station = idling_pair()
  _ = station.obey(:valve(1, 0))
  expect entries_until(edit station, 90_000)
    == [Entry { tick: 62_000, event: :generator_tripped(1, :motored) }]
}

test "any one of many generators is tripped after two seconds of being driven" {
  starved = each(0..8)
  var station = Station.new(List.filled(8, Generator { name: "G", rating: 30 }), [])
  for index in 0..8 {
    for order in [Order.valve(index, 100), :sync(index)] { _ = station.obey(order) }
  }

  _ = entries_until(edit station, 10_000)
  _ = station.obey(:valve(starved, 0))

  // It takes a tenth of a second for enough of the steam to leave its pipe.
  expect entries_until(edit station, 20_000)
    == [Entry { tick: 12_100, event: :generator_tripped(starved, :motored) }]
}

test "a break in being driven starts the two seconds again" {
  (pause, resume) = each((Order.valve(1, 10), Order.valve(1, 0)), (Order.open(1), Order.close(1)))
  var station = idling_pair()
  _ = station.obey(:valve(1, 0))
  expect entries_until(edit station, 61_500) == []
  _ = station.obey(pause)
  expect entries_until(edit station, 61_501) == []
  _ = station.obey(resume)
  expect entries_until(edit station, 90_000)
    == [Entry { tick: 63_501, event: :generator_tripped(1, :motored) }]
}

test "a generator that idles with steam to spare stays on the grid" {
  var station = idling_pair()
  _ = station.obey(:valve(1, 15))
  expect entries_until(edit station, 90_000) == []
}

// Each move is followed by a pause, in fiftieths of a second.
type Visit = List<(Move, u8)> where it.size <= 16

// A move may pick a third generator, which here is the first again.
fn order_for_pair(move: Move) -> Order {
  match move {
    :valve(pick, opening) => :valve(pick % 2, opening.percent)
    :close(pick) => :close(pick % 2)
    :sync(pick) => :sync(pick % 2)
    :open(pick) => :open(pick % 2)
    :lamps(id, chance) => :lamps(id, chance)
    :swap(id, with_previous) => :swap(id, other_pick(id, with_previous))
  }
}

// The 44 Hz asks more than the rules do, in a corner that drawn visits haven't reached. With every
// lamp off, nothing is short, so a starved grid can sag toward 40 Hz and then be asked for light.
test "whatever a visitor does, machines stay in step and lit lamps get at least 44 Hz" (
  visit: Visit,
) {
  var station = idling_pair()
  for id in 0..3 { _ = station.obey(:lamps(id, 100)) }
  for (move, pause) in visit {
    _ = station.obey(order_for_pair(move))
    for _ in 0..=Int(pause) {
      _ = entries_until(edit station, station.tick + 20)
      live = survey(station.generators) else continue
      if station.town.demand() > 0 { expect 44.0 < in_hertz(live.speed) < 53.0 }
      for machine in station.generators {
        if machine.switch == :closed { expect Difference.of(machine, live).angle.abs() < 1 << 29 }
      }
    }
  }
}
