import ./script

// Both generators leave the grid, the second on the last tick.
const shutdown = """
  generator Geysir 30W
  generator Hekla 20W
  district Hospital 10 houses priority 1
  district Harbour 20 houses priority 2
  at 0s valve Geysir 100%
  at 0s sync Geysir
  at 0s valve Hekla 60%
  at 0s sync Hekla
  at 14s valve Geysir 50%
  at 14s open Hekla
  at 18s open Geysir
  at 18s end
  """

// Plays a script to its end, and passes on each beat with the show as that beat left it.
pub fn each_beat(text: Str, seed: Int, frame_ticks: Interval, visit: fn(Beat, Show)) {
  var show = Show.new(script.parse(text), seed, frame_ticks)
  while show.next() is some(beat) { visit(beat, show) }
}

// A whole run. Each answer is its tick, its event's tick and its line.
pub data Run {
  entries: List<Entry> = [],
  frames: List<Int> = [],
  answers: List<(Int, Int, Int)> = [],
}

pub fn play(text: Str, seed: Int, frame_ticks: Interval) -> Run {
  var run = Run {}
  each_beat(text, seed, frame_ticks, (beat, show) => match beat {
    :entry(entry, why) => {
      run.entries.push(entry)
      if why is some(answer) {
        run.answers.push((entry.tick, answer.event_tick, show.rulebook.rules[answer.rule].line))
      }
    }
    :frame => run.frames.push(show.station.tick)
  })

  run
}

test "frames come at each interval, and at the end" {
  expect play(shutdown, 1, 5000).frames == [5000, 10_000, 15_000, 18_000]
  expect play(shutdown, 1, 9000).frames == [9000, 18_000]
  expect play(shutdown, 1, 99_000).frames == [18_000]
  expect play("generator G 1W\nat 0s end", 1, 5000).frames == [0]
}

test "each order is obeyed at its tick, and the last tick's trips are logged" {
  entries = play(shutdown, 1, 5000).entries
  expect entries.has(Entry { tick: 14_000, event: :valve_set(0, 50) })
  expect entries.last_items(2) == [
    Entry { tick: 18_000, event: :opened(0) },
    Entry { tick: 18_000, event: :district_tripped(0, :dead_grid) },
  ]
}

test "all of a tick's orders go before its relays" {
  entries =
    play(shutdown + "\nat 12s open Geysir\nat 12s open Hekla\nat 12s close Geysir", 1, 1).entries
  expect entries.filter(entry => entry.tick == 12_000).map(entry => entry.event)
    == [:opened(0), :opened(1), :closed(0, none)]
}

test "the log doesn't depend on how often the dials are drawn" (seed: u8, frame_ticks: Interval) {
  expect play(shutdown, seed, frame_ticks).entries == play(shutdown, seed, 1).entries
}

test "another seed gives another run" {
  expect play(shutdown, 1, 5000).entries != play(shutdown, 2, 5000).entries
}

// Hekla is driven as a motor, the town runs short, and in the end Geysir stalls.
const failing = """
  generator Geysir 30W
  generator Hekla 20W
  district Hospital 10 houses priority 1
  at 0s valve Geysir 100%
  at 0s sync Geysir
  at 0s valve Hekla 100%
  at 0s sync Hekla
  at 8s valve Hekla 0%
  at 11s valve Geysir 0%
  at 25s end
  """

test "no entry is lost or repeated when a frame falls on its tick, or beside it" {
  entries = play(failing, 1, 99_000).entries
  expect entries.map(entry => entry.event) is [
    _,
    _,
    _,
    _,
    :closed(0, none),
    :closed(1, some(_)),
    :district_connected(0),
    :valve_set(1, 0),
    :generator_tripped(1, :motored),
    :valve_set(0, 0),
    :district_tripped(0, :slowed(_, _, _)),
    :generator_tripped(0, :stalled(_)),
  ]

  tick = entries[each(4..12)].tick + each(-1..=1)
  expect play(failing, 1, tick).entries == entries
}

// The rules start at line 1.
fn answers_to(rules: Str, rest: Str) -> List<(Int, Int, Int)> {
  play("{rules}\n{rest}", 1, each(1, 1000, 99_000)).answers
}

const lone = "generator A 30W\nat 0s valve A 100%\nat 5s close A\nat 5.003s end"

test "a line hears what its own order causes, and misses what an earlier line's does" {
  rules = "when A joins then open A\nwhen A joins then close A\nwhen A joins then valve A 99%"
  answers = answers_to(rules, lone)
  expect answers.filter(answer => answer.2 == 2).map(answer => answer.1) == [5000, 5001, 5002]
  expect answers.filter(answer => answer.2 == 3).map(answer => answer.1) == [5000, 5002]
}

test "opening isn't a trip, and a switch that's already closed doesn't join" {
  rules = "when A trips then sync A\nwhen A joins then close A\nat 5.002s open A"
  expect answers_to(rules, lone) == [(5001, 5000, 2)]
}

test "the longest delay is never due" {
  expect answers_to("when A joins then after 72057594037927.936s open A", lone) == []
}

test "an answered end is the last frame, and no tick is drawn twice" {
  script = shutdown + "\nwhen Geysir joins then after 1.182s end"
  expect play(script, 1, 3000).frames == [3000, 6000]
  expect play(script, 1, 4000).frames == [4000, 6000]
  expect play(script, 1, 99_000).frames == [6000]
}

test "every end that's due on the last tick is given, and a later one doesn't prolong the run" {
  rules = """
    when A joins then after 0.003s end
    when A joins then after 0.004s end
    once A joins then after 0.003s end
    """
  expect answers_to(rules, lone.replace("5.003s", each("5.003s", "9s")))
    == [(5003, 5000, 1), (5003, 5000, 3)]
}

test "nothing crosses at tick 0" {
  expect answers_to("when A falls below 1Hz then end", lone) == []
}

test "a speed that crosses while its line is ignoring events has to cross again" {
  rest = """
    generator A 30W
    at 0s valve A 100%
    at 10s valve A 0%
    at 14s valve A 100%
    at 30s end
    """
  expect answers_to(
    "when A rises above 49Hz then lamps D 0%",
    rest + "\ndistrict D 1 house priority 1",
  ).size == 2
  expect answers_to("when A rises above 49Hz then after 15s sync A", rest) == [(19_818, 4818, 1)]
}

// At 10 s, A turns at 50.8 Hz and B at about 50.1 Hz.
const pair = """
  generator A 30W
  generator B 30W
  at 0s valve A 100%
  at 0s valve B 100%
  at 6s valve B 21%
  at 9s close A
  at 10s open A
  at 11s end
  """

test "the grid crosses if it changes hands within a tick, and not if it's dead at a reading" {
  rule = "when the grid falls below 50.6Hz then sync A"
  expect answers_to(rule, pair + "\nat 10s {each("close", "sync")} B") == [(10_001, 10_000, 1)]
  expect answers_to(rule, pair + "\nat 10.001s close B") == []
}
