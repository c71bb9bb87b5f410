// Reads a visitor's script. README.md describes the language.
import random
import ./crossing { Crossing, Figure, Gauge, Side }
import ./district { District, Houses, max_houses }
import ./generator { Generator, Percent, max_rating }
import ./grid { max_generators }
import ./rulebook { Delay, Rule, Subject, Trigger }
import ./station { Order, Station }

pub data DistrictPlan { name: Text, houses: Houses, priority: Int }

pub data Cue { tick: Size, order: Order }

pub type Script {
  pub readonly generators: List<Generator>,
  pub readonly districts: List<DistrictPlan>,  // By id.
  pub readonly cues: List<Cue>,                // In order of time, and then as they were written.
  pub readonly rules: List<Rule>,              // As they were written.
  pub readonly end: Size,
}
  claim is_ranked(@districts)
  claim is_timely(@cues), every cue in @cues { cue.tick <= @end }
  claim every machine in @generators { machine.switch == :open and machine.motored_for == 0 }

pub spec fn is_timely(cues: [Cue]) -> Bool {
  every j in 0..cues.size {
    every i in 0..j { cues[i].tick <= cues[j].tick }
  }
}

// Priority 1 comes first, and 2 comes before 10.
spec fn is_ranked(plans: [DistrictPlan]) -> Bool {
  every j in 0..plans.size {
    every i in 0..j { plans[i].priority < plans[j].priority }
  }
}

pub data Mistake { line: Size?, message: Text }

// A mistake in the line that's being read.
type Invalid { message: Text }

pub fn Script.station(self, seed: Int) -> Station {
  claim result.town.districts.size == @districts.size and every i, plan in @districts {
    district = result.town.district(i)
    district.name == plan.name
      and district.priority == plan.priority
      and district.lamps.size == plan.houses
  }

  // Each district draws its own numbers, so that changing one leaves the others' lamps alone.
  districts = @districts.map(plan => {
    District.new(plan.name, plan.priority, plan.houses, random.stream(seed, plan.priority))
  })

  Station.new(@generators, districts)
}

// Only one mistake is reported, and the order of these stages decides which, so keep it. First come
// the declarations and unknown words, then the lack of a generator, then the end, and then the
// orders and rules together. Within a stage, the earliest line goes first.
pub fn parse(text: Str) -> Script {
  var outline = read_outline(text)
  var cast = take outline.cast
  if cast.generators.is_empty() { fail Mistake { line: none, message: "there's no generator" } }
  cast.rank_districts()
  end = read_end(outline.ends)

  var cues = List<Cue>(), rules = List<Rule>()
  for (line, statement) in outline.statements {
    on_line(line, () => match statement {
      :cue(source) => cues.push(cast.cue(words_of(source), end))
      :rule(source) => rules.push(cast.rule(line, words_of(source)))
    })
  }

  cues.sort_by(cue => cue.tick)
  Script { generators: cast.generators, districts: cast.districts, cues, rules, end }
}

// A script's declarations, and what's left for later: each end's time and each other line, by
// number.
data Outline { cast: Cast, ends: List<(Size, Str)>, statements: List<(Size, Statement)> }

// A line that can't be read until the names and the end are known. It's kept as text, since lists
// of words would double the memory that a long script takes.
type Statement = cue(Str) | rule(Str)

// This is the only walk over the text, and it alone decides what kind of line each one is.
fn read_outline(text: Str) -> Outline {
  var cast = Cast {}, ends = List<(Size, Str)>(), statements = List<(Size, Statement)>()
  for index, source in text.trim_prefix("\u{feff}").lines() {
    line = index + 1
    on_line(line, () => match words_of(source) {
      [] => {}
      ["generator", name, watts] => cast.add_generator(name, watts)
      ["generator", ..] => fail expected("generator NAME 60W")
      ["district", name, houses, "houses" | "house", "priority", priority] =>
        cast.add_district(name, houses, priority)
      ["district", ..] => fail expected("district NAME 12 houses priority 1")
      ["at", time, "end"] => ends.push((line, time))
      ["at", ..] => statements.push((line, :cue(source)))
      ["when" | "once", ..] => statements.push((line, :rule(source)))
      else => fail Invalid { message: "a line begins with generator, district, at, when or once" }
    })
  }

  Outline { cast, ends, statements }
}

fn words_of(source: Str) -> List<Str> { source.cut('#').0.words().list() }

// Adds the line's number to a failure.
fn on_line<T>(line: Size, attempt: fn() -> T fails Invalid) -> T {
  attempt() catch e { fail Mistake { line, message: e.message } }
}

fn read_end(ends: [(Size, Str)]) -> Size {
  (line, time) = ends.first()
    else fail Mistake { line: none, message: "there's no end, such as `at 60s end`" }
  end = on_line(line, () => parse_time(time))
  if ends.get(1) is some((again, _)) {
    fail Mistake { line: again, message: "there's already an end" }
  }

  end
}

// The generators and districts that have been declared.
type Cast {
  generators: List<Generator> = [],
  districts: List<DistrictPlan> = [],
  generator_indexes: Map<Text, Size> = Map(),
  district_ids: Map<Text, Size> = Map(),  // They're only final after `rank_districts`.
  priorities: Set<Int> = Set(),
}
  claim every machine in @generators { machine.switch == :open and machine.motored_for == 0 }
  claim every name, id in @district_ids { is_named(@districts, id, name) }
  claim every plan in @districts { @priorities.has(plan.priority) }
  claim every j in 0..@districts.size {
    every i in 0..j { @districts[i].priority != @districts[j].priority }
  }

spec fn is_named(plans: [DistrictPlan], id: Int, name: Str) -> Bool {
  plans.get(id) is some(plan) and plan.name == name
}

fn Cast.add_generator(edit self, name: Str, watts: Str) {
  @check_new_name(name)
  rating = number_in("W", watts, 1, max_rating)
    else fail misread(watts, "a rating from 1W to {max_rating}W")
  if @generators.size == max_generators {
    fail Invalid { message: "there can't be more than {max_generators} generators" }
  }

  @generator_indexes[name] = @generators.size
  @generators.push(Generator { name, rating })
}

fn Cast.add_district(edit self, name: Str, count: Str, rank: Str) {
  claim if succeeds {
    @districts.last() is some(plan)
      and @districts == old @districts + [plan]
      and plan.name == name
      and rank.parse_digits(10) == plan.priority
  }

  @check_new_name(name)
  houses = number_in("", count, 1, max_houses)
    else fail misread(count, "a number of houses from 1 to {max_houses}")
  priority = number_in("", rank, 1, Int.max_value())
    else fail misread(rank, "a priority, which is a whole number from 1 up")
  if @priorities.has(priority) {
    fail Invalid { message: "another district already has priority {priority}" }
  }

  @priorities.add(priority)
  @district_ids[name] = @districts.size
  @districts.push(DistrictPlan { name, houses, priority })
}

fn Cast.check_new_name(self, name: Str) {
  if name.char_list().any(c => c.is_unsafe_to_print()) {
    fail Invalid { message: "a name can't have a control character in it" }
  }

  if @generator_indexes.has(name) or @district_ids.has(name) {
    fail Invalid { message: "the name {name} is already taken" }
  }
}

// Gives each district its id, which is its position in the priority order before any swap.
fn Cast.rank_districts(edit self) {
  claim is_permutation(@districts, old @districts), is_ranked(@districts)

  @districts.sort_by(plan => plan.priority)
  @district_ids.clear()
  for id, plan in @districts { @district_ids[plan.name] = id }
}

fn Cast.cue(self, words: [Str], end: Size) -> Cue {
  [_, time, _, ..] = words else fail expected("at TIME ORDER")
  tick = parse_time(time)
  if tick > end { fail Invalid { message: "{time} is after the end" } }
  Cue { tick, order: @order(words[2..]) }
}

fn Cast.rule(self, line: Size, words: [Str]) -> Rule {
  (event, reply) = split_at_then(words[1..]) else fail expected("{words[0]} EVENT then ORDER")
  trigger = @trigger(event)
  (delay, order) = match reply {
    ["after", time, ..] => (parse_delay(time), @order(reply[2..]))
    else => (Delay(1), @order(reply))
  }

  Rule { line, words: event.join(" "), trigger, delay, order, is_once: words[0] == "once" }
}

// An event begins with a name, which may itself be `then`.
fn split_at_then(words: [Str]) -> ([Str], [Str])? {
  for at in 1..words.size {
    if words[at] == "then" { return (words[..at], words[at + 1..]) }
  }

  none
}

fn Cast.trigger(self, words: [Str]) -> Trigger {
  claim if succeeds and result is :joins(:district(id)) | :trips(:district(id)) {
    words is [name, _] and is_named(@districts, id, name)
  }

  match words {
    [name, "joins"] => :joins(@subject(name))
    [name, "trips"] => :trips(@subject(name))
    [.., "rises", "above", figure] => @crossing(words[..words.size - 3], :above, figure)
    [.., "falls", "below", figure] => @crossing(words[..words.size - 3], :below, figure)
    else => fail unknown_event()
  }
}

fn Cast.crossing(self, subject: [Str], side: Side, figure: Str) -> Trigger {
  gauge: Gauge = match subject {
    ["the", "grid"] => :grid
    [name] if @district_ids.has(name) => fail Invalid {
      message: "{name} is a district, and has no speed",
    }
    [name] => :generator(@generator(name))
    else => fail unknown_event()
  }

  :crosses(Crossing { gauge, side, figure: parse_figure(figure) })
}

fn unknown_event() -> Invalid {
  Invalid {
    message: "an event is NAME joins, NAME trips, NAME rises above 50Hz or NAME falls below 50Hz",
  }
}

fn Cast.subject(self, name: Str) -> Subject {
  if @generator_indexes.get(name) is some(index) { return :generator(index) }
  if @district_ids.get(name) is some(id) { return :district(id) }
  fail Invalid { message: "no generator or district is named {name}" }
}

fn Cast.order(self, words: [Str]) -> Order {
  claim if succeeds and result is :lamps(id, _) {
    words is ["lamps", name, _] and is_named(@districts, id, name)
  }

  claim if succeeds and result is :swap(one, other) {
    words is ["swap", first, second]
      and is_named(@districts, one, first)
      and is_named(@districts, other, second)
      and one != other
  }

  match words {
    ["valve", name, opening] => :valve(@generator(name), parse_percent(opening))
    ["close", name] => :close(@generator(name))
    ["sync", name] => :sync(@generator(name))
    ["open", name] => :open(@generator(name))
    ["lamps", name, chance] => :lamps(@district(name), parse_percent(chance))
    ["swap", first, second] => @swap(first, second)
    ["end"] => :end
    else => fail Invalid {
      message: "an order is valve NAME 50%, close NAME, sync NAME, open NAME, lamps NAME 50%, swap NAME NAME or end",
    }
  }
}

fn Cast.swap(self, first: Str, second: Str) -> Order {
  (one, other) = (@district(first), @district(second))
  if one == other { fail Invalid { message: "{first} can't swap with itself" } }
  :swap(one, other)
}

fn Cast.generator(self, name: Str) -> Size {
  @generator_indexes.get(name) else fail Invalid { message: "no generator is named {name}" }
}

fn Cast.district(self, name: Str) -> Size {
  @district_ids.get(name) else fail Invalid { message: "no district is named {name}" }
}

// Reads seconds with up to three decimal places, as in 1.25s, and returns them in ticks.
fn ticks_of(word: Str) -> Size? { Size.of(try decimal_in("s", word, 3)) }

// Reads a decimal that's followed by the unit, and returns it as a count of its last allowed place.
fn decimal_in(unit: Str, word: Str, max_places: Size) -> Int? {
  (whole, fraction) = (try word.strip_suffix(unit)).cut('.')
  places = fraction else "0"
  if whole.is_empty() or not (1 <= places.size <= max_places) { return none }
  "{whole}{places.pad_end(max_places, '0')}".parse_digits(10)
}

fn figure_of(word: Str) -> Figure? { Figure.of(try decimal_in("Hz", word, 2)) }

fn parse_figure(word: Str) -> Figure {
  figure_of(word) else fail misread(word, "a speed from 1Hz to 60Hz, with up to two decimals")
}

fn parse_time(word: Str) -> Size {
  ticks_of(word) else fail misread(word, "a time such as 5s or 1.25s, in whole milliseconds")
}

fn parse_delay(word: Str) -> Delay {
  Delay.of(parse_time(word)) else fail misread(word, "a delay of at least 0.001s")
}

fn parse_percent(word: Str) -> Percent {
  number_in("%", word, 0, 100) else fail misread(word, "a whole percentage from 0% to 100%")
}

// Reads digits that are followed by the unit, if they're in the range.
fn number_in(unit: Str, word: Str, low: Int, high: Int) -> Int? {
  number = try (try word.strip_suffix(unit)).parse_digits(10)
  if low <= number <= high { number } else { none }
}

fn expected(form: Str) -> Invalid { Invalid { message: "expected `{form}`" } }

fn misread(word: Str, wanted: Str) -> Invalid { Invalid { message: "{word} isn't {wanted}" } }
