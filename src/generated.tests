// Plays generated scripts, and compares them with the plain station and with each other.
import random
import ./district { District }
import ./generator { Generator }
import ./model { Command, Line, Model, plain_log }
import ./moves { Drafts, Moves, Swaps, timed, timed_swaps }
import ./show { Interval, each_beat, play }
import ./station { Entry, Station }
import ./wording

// Adds the orders that start the station. They come first in time, but last in the script.
fn with_start(orders: [(Int, Command)]) -> List<(Int, Command)> {
  var commands = copy orders
  for pick in 0..3 { commands.append([(0, :valve(pick, 100)), (0, :sync(pick))]) }
  commands
}

fn order_text(command: Command) -> Text {
  match command {
    :valve(pick, opening) => "valve G{pick} {opening}%"
    :lamps(pick, chance) => "lamps D{pick} {chance}%"
    :close(pick) => "close G{pick}"
    :sync(pick) => "sync G{pick}"
    :open(pick) => "open G{pick}"
    :swap(first, second) => "swap D{first} D{second}"
    :end => "end"
  }
}

fn summary(entry: Entry, station: Station) -> Text {
  town = station.town
  what = match entry.event {
    :valve_set(index, opening) => "G{index} valve {opening}"
    :lamps_set(id, chance) => "{town.district(id).name} lamps {chance}"
    :swapped(first, second) => [first, second]
      .map(id => "{town.district(id).name} now {town.district(id).priority}")
      .join(" and ")
    :swap_refused(lit, dark) => "{town.district(lit).name} lit but not {town.district(dark).name}"
    :waiting(index) => "G{index} waiting"
    :closed(index, _) => "G{index} closed"
    :already_closed(index) => "G{index} already"
    :refused(index, _) => "G{index} refused"
    :opened(index) => "G{index} opened"
    :generator_tripped(index, :stalled(_)) => "G{index} stalled"
    :generator_tripped(index, :motored) => "G{index} motored"
    :district_tripped(id, :dead_grid) => "{town.district(id).name} dead"
    :district_tripped(id, :overload(_, _)) => "{town.district(id).name} overload"
    :district_tripped(id, :slowed(_, _, _)) => "{town.district(id).name} slowed"
    :district_connected(id) => "{town.district(id).name} connected"
    :ended => "ended"
  }

  "{entry.tick} {what}"
}

fn time_text(tick: Int) -> Text { "{tick / 1000}.{(tick % 1000).zero_pad(3)}s" }

// The rating of generator Gn, and the houses and priority of district Dn.
const cast: List<(Int, Int, Int)> = [(50, 30, 10), (30, 20, 2), (15, 25, 9)]

fn script_text(lines: [Line], commands: [(Int, Command)], end: Int) -> Text {
  var text = ""
  for line in lines {
    text.add("{if line.is_once { "once" } else { "when" }} {line.event} then ")
    if line.delay > 1 { text.add("after {time_text(line.delay)} ") }
    text.add("{order_text(line.command)}\n")
  }

  text.add("at {time_text(end)} end")
  for index, (rating, houses, priority) in cast {
    text.add(
      "\ngenerator G{index} {rating}W\ndistrict D{index} {houses} houses priority {priority}"
    )
  }

  for (tick, command) in commands { text.add("\nat {time_text(tick)} {order_text(command)}") }
  text
}

// Plays the orders and lines as a script, expects the plain station's log, and returns it.
fn checked_log(
  orders: [(Int, Command)],
  seed: Int,
  frame_ticks: Interval,
  lines: [Line] = [],
) -> List<Text> {
  var model = Model { generators: [], districts: [], lines }
  for index, (rating, houses, priority) in cast {
    model.generators.push(Generator { name: "G{index}", rating })
    model.districts.push(District.new("D{index}", priority, houses, random.stream(seed, priority)))
  }

  commands = with_start(orders)
  var log = List<Text>()
  each_beat(script_text(lines, commands, 30_000), seed, frame_ticks, (beat, show) => {
    :entry(entry, why) = beat else return
    if why is some(answer) {
      log.push(wording.why_line(answer, show.rulebook.rules).words().list()[1..].join(" "))
    }

    log.push(summary(entry, show.station))
  })

  expect log == plain_log(model, commands, 30_000)
  log
}

test "any script gives the plain station's log, however often the dials are drawn" (
  moves: Moves,
  seed: u8,
  frame_ticks: Interval,
) {
  set_time_limit(120s)
  _ = checked_log(timed(moves), seed, frame_ticks)
}

// Gives these orders at 11 s, and returns the trips.
fn trips(commands: [Command]) -> Text {
  causes = ["stalled", "motored", "dead", "overload", "slowed"]
  log = checked_log(commands.map(command => (11_000, command)), 1, each(1, 500, 99_000))
  log
    .filter(line => causes.any(cause => line.ends_with(cause)))
    .map(line => "{line.cut(' ').1 else ""}")
    .join(", ")
}

// Generated scripts needn't reach every kind of trip, so these do.
test trips {
  [:valve(2, 0)]                             => "G2 motored"
  [:open(0), :open(1)]                       => "D0 overload, D2 overload, D1 slowed"
  [:open(0), :open(1), :open(2)]             => "D0 dead, D2 dead, D1 dead"
  [:valve(0, 0), :valve(1, 0), :valve(2, 0)] => "D0 slowed, D2 slowed, D1 slowed, G0 stalled, G1 stalled, G2 stalled"
}

test "any script with rules gives the plain station's log, however often the dials are drawn" (
  drafts: Drafts,
  moves: Moves,
  seed: u8,
  frame_ticks: Interval,
) {
  set_time_limit(120s)
  _ = checked_log(timed(moves), seed, frame_ticks, drafts.map(draft => draft.line()))
}

// Expects the same entries when a run's answers are written as `at` lines, and counts them.
fn replayed_answers(orders: [(Int, Command)], seed: Int, lines: [Line]) -> Int {
  var commands = with_start(orders), end = 30_000, answers = 0, entries = List<Entry>()
  text = script_text(lines, commands, end)
  each_beat(text, seed, 7000, (beat, _) => {
    :entry(entry, why) = beat else return
    if entry.event == :ended {
      end = entry.tick
      return
    }

    entries.push(entry)
    answer = why else return
    commands.push((entry.tick, lines[answer.rule].command))
    answers += 1
  })

  commands.retain(((tick, _)) => tick <= end)
  expect play(script_text([], commands, end), seed, 7000).entries == entries
  answers
}

test "writing a run's answers as at lines gives the same log" (
  drafts: Drafts,
  moves: Moves,
  seed: u8,
) {
  set_time_limit(120s)
  _ = replayed_answers(timed(moves), seed, drafts.map(draft => draft.line()))
}

// Generated scripts needn't answer every kind of event, so this does.
test "every kind of event is answered as the plain station does, and as an at line would be" {
  lines = [
    ("G2 joins", 6182, Command.valve(2, 0)),
    ("G2 trips", 1, Command.open(0)),
    ("the grid falls below 49Hz", 1, Command.lamps(1, 100)),
    ("D0 trips", 500, Command.valve(0, 0)),
    ("G0 falls below 48.5Hz", 1, Command.valve(0, 100)),
    ("G0 rises above 49.5Hz", 2, Command.sync(0)),
    ("the grid rises above 49.5Hz", 1, Command.lamps(0, 13)),
    ("D1 joins", 20_000, Command.end),
  ].map(((event, delay, command)) => Line { is_once: false, event, delay, command })

  log = checked_log([], 1, each(1, 500, 99_000), lines)
  for line in lines { expect log.any(entry => entry.contains("WHEN {line.event}")) }
  expect replayed_answers([], 1, lines) >= lines.size
}

// Generated scripts seldom swap while districts are dark, so here the valves fail for a while.
test "swaps in and after a shortage give the plain station's log" (swaps: Swaps, seed: u8) {
  set_time_limit(120s)
  shortage: List<(Int, Command)> = [
    (11_000, :valve(0, 13)),
    (11_000, :valve(1, 13)),
    (16_000, :valve(0, 100)),
    (16_000, :valve(1, 100)),
  ]

  lines = [("D0 joins", Command.swap(1, 2)), ("D2 trips", Command.lamps(2, 80))].map(
    ((event, command)) => Line { is_once: false, event, delay: 500, command }
  )
  _ = checked_log(shortage + timed_swaps(swaps), seed, 7000, lines)
}

// Every district's lamps, by name, once a second.
fn lamps_by_name(orders: [(Int, Command)], seed: Int) -> List<List<(Text, List<Bool>)>> {
  var pictures = List<List<(Text, List<Bool>)>>()
  each_beat(script_text([], with_start(orders), 30_000), seed, 1000, (beat, show) => {
    if beat is not :frame { return }
    districts = show.station.town.districts
    pictures.push(districts.map(district => (copy district.name, copy district.lamps)).sorted())
  })

  pictures
}

test "houses choose just as they would have without the swaps" (swaps: Swaps, seed: u8) {
  set_time_limit(120s)
  lamps: List<(Int, Command)> = [
    (11_000, :lamps(0, 13)),
    (18_500, :lamps(1, 50)),
    (26_000, :lamps(2, 100)),
  ]

  expect lamps_by_name(lamps + timed_swaps(swaps), seed) == lamps_by_name(lamps, seed)
}
