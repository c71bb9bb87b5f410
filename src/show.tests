import ./script

const evening = """
  generator Geysir 30W
  generator Hekla 20W
  district Hospital 10 houses priority 1
  district Harbour 20 houses priority 2
  at 0s valve Geysir 100%
  at 0s sync Geysir
  at 0s valve Hekla 60%
  at 0s sync Hekla
  at 14s valve Geysir 50%
  at 14s open Hekla
  at 18s open Geysir
  at 18s end
  """

fn play(text: Str, seed: Int, frame_ticks: Interval) -> (List<Entry>, List<Int>) {
  var show = Show.new(script.parse(text), seed, frame_ticks)
  var entries = List<Entry>(), frames = List<Int>()
  while show.next() is some(beat) {
    match beat {
      :entry(entry) => entries.push(entry)
      :frame => frames.push(show.station.tick)
    }
  }

  (entries, frames)
}

test "frames come at each interval, and at the end" {
  expect play(evening, 1, 5000).1 == [5000, 10_000, 15_000, 18_000]
  expect play(evening, 1, 9000).1 == [9000, 18_000]
  expect play(evening, 1, 99_000).1 == [18_000]
  expect play("generator G 1W\nat 0s end", 1, 5000).1 == [0]
}

test "each order is obeyed at its tick, and the last tick's trips are logged" {
  entries = play(evening, 1, 5000).0
  expect entries.has(Entry { tick: 14_000, event: :valve_set(0, 50) })
  expect entries.last_items(2) == [
    Entry { tick: 18_000, event: :opened(0) },
    Entry { tick: 18_000, event: :district_tripped(0, :dead_grid) },
  ]
}

test "all of a tick's orders go before its relays" {
  entries = play(evening + "\nat 12s open Geysir\nat 12s open Hekla\nat 12s close Geysir", 1, 1).0
  expect entries.filter(entry => entry.tick == 12_000).map(entry => entry.event)
    == [:opened(0), :opened(1), :closed(0, none)]
}

test "the log doesn't depend on how often the dials are drawn" (seed: u8, frame_ticks: Interval) {
  expect play(evening, seed, frame_ticks).0 == play(evening, seed, 1).0
}

test "another seed gives another evening" {
  expect play(evening, 1, 5000).0 != play(evening, 2, 5000).0
}

// Hekla is driven as a motor, the town runs short, and in the end Geysir stalls.
const failing = """
  generator Geysir 30W
  generator Hekla 20W
  district Hospital 10 houses priority 1
  at 0s valve Geysir 100%
  at 0s sync Geysir
  at 0s valve Hekla 100%
  at 0s sync Hekla
  at 8s valve Hekla 0%
  at 11s valve Geysir 0%
  at 25s end
  """

test "no entry is lost or repeated when a frame falls on its tick, or beside it" {
  entries = play(failing, 1, 99_000).0
  expect entries.map(entry => entry.event) is [
    _,
    _,
    _,
    _,
    :closed(0, none),
    :closed(1, some(_)),
    :district_connected(0),
    :valve_set(1, 0),
    :generator_tripped(1, :motored),
    :valve_set(0, 0),
    :district_tripped(0, :slowed(_, _, _)),
    :generator_tripped(0, :stalled(_)),
  ]

  tick = entries[each(4..12)].tick + each(-1..=1)
  expect play(failing, 1, tick).0 == entries
}
