// A slow, plain station, written from README.md and NOTES.md, for generated.tests to compare logs
// with. It shares the physics and the lamps with the real one, but none of its relays or its
// timing. Each district has a switch of its own here, and nothing is sorted.
import ./district { District }
import ./generator { Generator, Percent, in_hertz }
import ./grid { survey }

pub type Pick = Int where 0 <= it <= 2

pub type Command =
  | valve(Pick, Percent)
  | close(Pick)
  | sync(Pick)
  | open(Pick)
  | lamps(Pick, Percent)
  | swap(Pick, Pick)
  | end

// A `when` or `once` line. Its event is in a script's words, as in "the grid rises above 49.5Hz".
pub data Line {
  is_once: Bool,
  event: Text,
  delay: Int,
  command: Command,
  heard_at: Int? = none,
  answers: Int = 0,
}

pub data Model {
  generators: List<Generator>,
  districts: List<District>,
  is_lit: [Bool; 3] = [false; 3],
  driven_since: [Int; 3] = [0; 3],
  room_since: Int = 0,
  tick: Int = 0,
  log: List<Text> = [],
  lines: List<Line> = [],  // The first is line 1.
  has_ended: Bool = false,
}

// Returns a line such as "4818 G0 closed" for each order and each relay that acts.
pub fn plain_log(take model: Model, commands: [(Int, Command)], end: Int) -> List<Text> {
  var last_speeds: [F64?; 4] = [none; 4]
  limits = model.lines.filter_map(line => limit_in(line.event))
  loop {
    for (tick, command) in commands {
      if tick == model.tick { model.obey(command) }
    }

    model.give_answers()
    model.trip_generators()
    while model.join_one() {}
    while model.shed_one() {}
    if model.next_to_light() is some(index) and model.tick - model.room_since >= 2000 {
      model.set_lit(index, true, "connected")
    }

    speeds = model.speeds()
    for limit in limits {
      if has_crossed(limit, last_speeds[limit.dial], speeds[limit.dial]) {
        model.announce(limit.event)
      }
    }

    last_speeds = speeds
    if model.tick == end or model.has_ended { return model.log }
    model.pass_tick()
  }
}

fn Model.note(edit self, what: Str) { @log.push("{@tick} {what}") }

fn Model.announce(edit self, event: Str) {
  for edit line in @lines {
    if line.event == event and line.heard_at is none and not (line.is_once and line.answers > 0) {
      line.heard_at = @tick
    }
  }
}

fn Model.give_answers(edit self) {
  for index in 0..@lines.size {
    if @lines[index].heard_at != @tick - @lines[index].delay { continue }
    line = copy @lines[index]
    @note("WHEN {line.event} (line {index + 1}, tick {@tick - line.delay})")
    @lines[index] = Line { ..line, heard_at: none, answers: line.answers + 1 }
    @obey(line.command)
  }
}

// Dials 0 to 2 are the generators', and 3 is the grid's.
data Limit { event: Text, dial: Int, is_rising: Bool, hertz: F64 }

fn limit_in(event: Str) -> Limit? {
  [.., name, verb, _, figure] = event.words().list() else return none
  Limit {
    event,
    dial: try ["G0", "G1", "G2", "grid"].find(name),
    is_rising: verb == "rises",
    hertz: try figure.trim_suffix("Hz").to_float(),
  }
}

fn Model.speeds(self) -> [F64?; 4] {
  grid_speed = survey(@generators).map(live => in_hertz(live.speed))
  [
    in_hertz(@generators[0].speed),
    in_hertz(@generators[1].speed),
    in_hertz(@generators[2].speed),
    grid_speed,
  ]
}

fn has_crossed(limit: Limit, before: F64?, after: F64?) -> Bool {
  (some(was), some(now)) = (before, after) else return false
  if limit.is_rising { was <= limit.hertz < now } else { now < limit.hertz <= was }
}

fn Model.obey(edit self, command: Command) {
  match command {
    :valve(index, opening) => {
      @generators[index].valve = opening
      @note("G{index} valve {opening}")
    }
    :lamps(index, chance) => {
      @districts[index].chance = chance
      @note("D{index} lamps {chance}")
    }
    :swap(first, second) => @swap(first, second)
    :close(index) | :sync(index) if @generators[index].switch == :closed =>
      @note("G{index} already")
    :close(index) if @matches(index) => @set_switch(index, :closed, "closed")
    :close(index) => @note("G{index} refused")
    :sync(index) => @set_switch(index, :waiting, "waiting")
    :open(index) => @set_switch(index, :open, "opened")
    :end => {
      @has_ended = true
      @note("ended")
    }
  }
}

// A swap is tried, and taken back if it puts a dark district ahead of a lit one.
fn Model.swap(edit self, first: Int, second: Int) {
  was_next = @first_dark()
  (one, other) = (@districts[first].priority, @districts[second].priority)
  @districts[first].priority = other
  @districts[second].priority = one
  if @first_dark() is some(dark)
      and [0, 1, 2].any(
        lit => @is_lit[lit] and @districts[lit].priority > @districts[dark].priority
      ) {
    @districts[first].priority = one
    @districts[second].priority = other
    pair = if @is_lit[first] { (first, second) } else { (second, first) }
    @note("D{pair.0} lit but not D{pair.1}")
    return
  }

  if @first_dark() != was_next { @room_since = @tick }
  @note("D{first} now {other} and D{second} now {one}")
}

fn Model.set_switch(edit self, index: Int, switch: generator.Switch, what: Str) {
  @generators[index].switch = switch
  @note("G{index} {what}")
  if what == "closed" { @announce("G{index} joins") }
  if what is "stalled" | "motored" { @announce("G{index} trips") }
}

fn Model.set_lit(edit self, index: Int, is_lit: Bool, what: Str) {
  @is_lit[index] = is_lit
  @room_since = @tick
  @note("D{index} {what}")
  @announce("D{index} {if is_lit { "joins" } else { "trips" }}")
}

fn Model.matches(self, index: Int) -> Bool {
  machine = @generators[index]
  live = survey(@generators) else return 49.0 <= in_hertz(machine.speed) <= 51.0
  turns = (F64(machine.phase) - F64(live.phase)) / 4_294_967_296.0
  in_hertz(machine.speed - live.speed).abs() <= 0.2
    and (turns - turns.round()).abs() * 360.0 <= 10.0
}

fn Model.trip_generators(edit self) {
  for index in 0..3 {
    if @generators[index].switch != :closed { continue }
    if in_hertz(@generators[index].speed) < 40.0 {
      @set_switch(index, :open, "stalled")
    } else if @generators[index].valve < 10 and @tick - @driven_since[index] >= 2000 {
      @set_switch(index, :open, "motored")
    }
  }
}

fn Model.join_one(edit self) -> Bool {
  for index in 0..3 {
    if @generators[index].switch == :waiting and @matches(index) {
      @set_switch(index, :closed, "closed")
      return true
    }
  }

  false
}

fn Model.demand(self) -> Int {
  [0, 1, 2].sum(index => if @is_lit[index] { @districts[index].watts } else { 0 })
}

fn Model.shortage(self) -> Str? {
  live = survey(@generators) else return "dead"
  if F64(@demand()) > 1.5 * F64(live.rating) { return "overload" }
  if @demand() > live.supply and in_hertz(live.speed) < 48.5 { "slowed" } else { none }
}

fn Model.shed_one(edit self) -> Bool {
  cause = @shortage() else return false
  lit = [0, 1, 2].filter(index => @is_lit[index])
  least = lit.max_by(index => @districts[index].priority) else return false
  @set_lit(least, false, copy cause)
  true
}

fn Model.first_dark(self) -> Int? {
  [0, 1, 2].filter(index => not @is_lit[index]).min_by(index => @districts[index].priority)
}

// The most important dark district, if the grid could carry it now.
fn Model.next_to_light(self) -> Int? {
  live = try survey(@generators)
  first = try @first_dark()
  has_room = @demand() + @districts[first].watts <= live.supply and in_hertz(live.speed) >= 49.0
  if has_room { first } else { none }
}

fn Model.pass_tick(edit self) {
  reading = survey(@generators)
  demand = @demand()
  @tick += 1
  if @next_to_light() is none { @room_since = @tick }
  for index, edit machine in @generators {
    var load = 0
    if machine.switch == :closed and reading is some(live) {
      load = demand * 50_000 / live.rating + live.pull(machine)
    }

    if machine.valve >= 10 or load >= -500 { @driven_since[index] = @tick }
    machine.spin(load)
  }

  for edit district in @districts { district.step() }
}
