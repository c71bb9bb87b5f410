const sample = """
  # Districts and orders may come in any order.
  at 9s lamps Höfn 100%
  district Höfn 20 houses priority 7
  district Hospital 1 house priority 2  # This one matters more.

  generator Geysir 60W
  generator Hekla 40W
  at 10s end
  at 1.5s valve Hekla 25%
  at 1.5s sync Hekla
  at 1.5s close Geysir
  at 10s open Geysir
  """

test "districts are sorted by priority, and orders by time" {
  expect parse(sample) == Script {
    generators: [Generator { name: "Geysir", rating: 60 }, Generator { name: "Hekla", rating: 40 }],
    districts: [
      DistrictPlan { name: "Hospital", houses: 1, priority: 2 },
      DistrictPlan { name: "Höfn", houses: 20, priority: 7 },
    ],
    cues: [
      Cue { tick: 1500, order: :valve(1, 25) },
      Cue { tick: 1500, order: :sync(1) },
      Cue { tick: 1500, order: :close(0) },
      Cue { tick: 9000, order: :lamps(1, 100) },
      Cue { tick: 10_000, order: :open(0) },
    ],
    rules: [],
    end: 10_000,
  }
}

type Priority = Int where it >= 1

test "priorities are compared as numbers, and orders still reach the district that they name" (
  priorities: Set<Priority>,
) {
  var text = "generator G 1W\nat 0s end"
  for priority in priorities {
    text.add("\ndistrict D{priority} 1 house priority {priority}\nat 0s lamps D{priority} 5%")
  }

  plan = parse(text)
  town = plan.station(1).town
  expect town.districts.map(district => (district.priority, copy district.name))
    == priorities.keys().sorted().map(priority => (Int(priority), "D{priority}"))
  expect plan.cues.size == priorities.size
  for i, priority in priorities.keys() {
    expect plan.cues[i].order is :lamps(id, 5) and town.district(id).name == "D{priority}"
  }
}

test "a script from Windows reads the same" {
  expect parse("\u{feff}" + sample.replace("\n", "\r\n")) == parse(sample)
}

test ticks_of {
  "0s"                    => 0
  "12s"                   => 12_000
  "1.25s"                 => 1250
  "0.001s"                => 1
  "0.0001s"               => none
  "12"                    => none
  "s"                     => none
  ".5s"                   => none
  "5.s"                   => none
  "1.2.3s"                => none
  "-1s"                   => none
  "99999999999999999999s" => none
}

test figure_of {
  "1Hz"      => 100
  "49.5Hz"   => 4950
  "49.05Hz"  => 4905
  "60.00Hz"  => 6000
  "0.99Hz"   => none
  "60.01Hz"  => none
  "49.500Hz" => none
  "49.Hz"    => none
  "+49Hz"    => none
  "49hz"     => none
  "49"       => none
}

fn mistake_in(line: Str) -> Text {
  _ = parse("{sample}\n{line}") catch mistake {
    expect mistake.line == 13
    return mistake.message
  }

  "none"
}

test mistake_in {
  "turbine Katla 5W"                   => "a line begins with generator, district, at, when or once"
  "generator Katla"                    => "expected `generator NAME 60W`"
  "generator Katla 0W"                 => "0W isn't a rating from 1W to 10000W"
  "generator Katla 10001W"             => "10001W isn't a rating from 1W to 10000W"
  "generator Katla 10000W"             => "none"
  "generator Höfn 5W"                  => "the name Höfn is already taken"
  "generator \u{1b}[2J 5W"             => "a name can't have a control character in it"
  "district Vík 5 houses"              => "expected `district NAME 12 houses priority 1`"
  "district Hekla 5 houses priority 1" => "the name Hekla is already taken"
  "district Vík 0 houses priority 1"   => "0 isn't a number of houses from 1 to 10000"
  "district Vík 5 houses priority 0"   => "0 isn't a priority, which is a whole number from 1 up"
  "district Vík 5 houses priority 7"   => "another district already has priority 7"
  "at 5s"                              => "expected `at TIME ORDER`"
  "at 5 open Hekla"                    => "5 isn't a time such as 5s or 1.25s, in whole milliseconds"
  "at 10.001s open Hekla"              => "10.001s is after the end"
  "at 5s open Höfn"                    => "no generator is named Höfn"
  "at 5s lamps Hekla 5%"               => "no district is named Hekla"
  "at 5s valve Hekla 101%"             => "101% isn't a whole percentage from 0% to 100%"
  "at 5s swap Höfn Hospital"           => "none"
  "at 5s swap Höfn Hekla"              => "no district is named Hekla"
  "at 5s swap Vík Höfn"                => "no district is named Vík"
  "at 5s swap Höfn Höfn"               => "Höfn can't swap with itself"
  "at 5s end"                          => "there's already an end"
}

fn rule_in(line: Str) -> Rule { parse("{sample}\n{line}").rules[0] }

test "a rule keeps its line's number and its event's words" {
  expect rule_in("when  Hekla\ttrips then sync Geysir  # the standby") == Rule {
    line: 13,
    words: "Hekla trips",
    trigger: :trips(:generator(1)),
    delay: 1,
    order: :sync(0),
    is_once: false,
  }

  expect rule_in("once Höfn joins then after 20.5s lamps Hospital 5%") == Rule {
    line: 13,
    words: "Höfn joins",
    trigger: :joins(:district(1)),
    delay: 20_500,
    order: :lamps(0, 5),
    is_once: true,
  }
}

test "a speed is a generator's or the grid's, and its figure is kept as it was written" {
  rule = rule_in("when the   grid falls below 049.50Hz then end")
  expect rule.words == "the grid falls below 049.50Hz"
  expect rule.trigger == :crosses(Crossing { gauge: :grid, side: :below, figure: 4950 })
  expect rule_in("when Hekla rises above 1Hz then end").trigger
    == :crosses(Crossing { gauge: :generator(1), side: :above, figure: 100 })
}

test "no name is reserved" {
  name = each("grid", "the", "then", "when", "once", "after", "joins", "rises", "end", "at")
  plan = parse("when {name} joins then after 1s open {name}\ngenerator {name} 1W\nat 0s end")
  expect plan.rules is [Rule { trigger: :joins(:generator(0)), delay: 1000, order: :open(0), .. }]

  speeds = parse("""
    generator {name} 1W
    when {name} rises above 2Hz then end
    when the grid rises above 2Hz then end
    at 0s end
    """)
  expect speeds.rules.map(rule => rule.trigger)
    == [Gauge.generator(0), :grid].map(gauge => Trigger.crosses(Crossing {
      gauge,
      side: :above,
      figure: 200,
    }))
}

fn mistake_in_rule(rest: Str) -> Text { mistake_in("when {rest}") }

test mistake_in_rule {
  "Höfn falls below 49Hz then end"           => "Höfn is a district, and has no speed"
  "grid falls below 49Hz then end"           => "no generator is named grid"
  "Hekla rises above 61Hz then end"          => "61Hz isn't a speed from 1Hz to 60Hz, with up to two decimals"
  ""                                         => "expected `when EVENT then ORDER`"
  "Hekla joins open Hekla"                   => "expected `when EVENT then ORDER`"
  "Katla joins then open Hekla"              => "no generator or district is named Katla"
  "Hekla joins then open Höfn"               => "no generator is named Höfn"
  "Hekla joins then after 0s open Hekla"     => "0s isn't a delay of at least 0.001s"
  "Hekla joins then after 0.001s open Hekla" => "none"
  "Hekla joins then after 2 open Hekla"      => "2 isn't a time such as 5s or 1.25s, in whole milliseconds"
}

test "an unknown event lists the known ones" {
  event = each(
    "Hekla",
    "Hekla opens",
    "Hekla joins now",
    "the grid joins",
    "the grid trips",
    "Hekla rises below 5Hz",
    "Hekla falls below",
    "rises above 5Hz",
    "the town rises above 5Hz",
    "Hekla rises above 5 Hz",
  )
  expect mistake_in_rule("{event} then open Hekla").starts_with("an event is NAME joins")
}

test "an unknown order lists the known ones" {
  reply = each("", "kick Hekla", "after", "after 1s", "after 1s after 1s open Hekla")
  expect mistake_in_rule("Hekla joins then {reply}") == mistake_in("at 5s kick Hekla")
  expect mistake_in("at 5s kick Hekla").starts_with("an order is valve NAME 50%, close NAME")
}

test "a swap takes just two names" {
  order = each("swap", "swap Höfn", "swap Höfn Hospital Höfn")
  expect mistake_in("{each("at 5s", "when Hekla joins then")} {order}")
    .ends_with("lamps NAME 50%, swap NAME NAME or end")
}

test "a swap can name districts that are called by the script's own words" {
  name = each("swap", "then", "after", "end")
  plan = parse(
    "{sample}\ndistrict {name} 1 house priority 9\nat 10s swap Höfn {name}\nwhen {name} joins then swap {name} Höfn"
  )
  expect plan.cues.last()?.order == Order.swap(1, 2)
  expect plan.rules[0].order == :swap(2, 1)
}

test "a script needs a generator and an end" {
  expect parse("generator G 1W\nwhen G joins then end") fails Mistake { line: none, .. }
  expect parse("") fails Mistake { line: none, message: "there's no generator" }
  expect parse("generator G 1W") fails Mistake {
    line: none,
    message: "there's no end, such as `at 60s end`",
  }
}

// Returns which mistake is reported, in a script whose lines are separated by semicolons.
fn first_mistake(lines: Str) -> Text {
  _ = parse(lines.replace("; ", "\n")) catch mistake {
    return mistake.line.map(line => "line {line}") else "{mistake.message.cut(',').0}"
  }

  "none"
}

test first_mistake {
  "at 1s kick; at 9 end; turbine T; generator G 0W"     => "line 3"
  "at 1s kick; at 9 end; generator G 0W; turbine T"     => "line 3"
  "at 1s kick; at 9 end; district D"                    => "line 3"
  "at 1s kick; at 9 end"                                => "there's no generator"
  "at 1s kick; at 9 end; at 9s end; generator G 1W"     => "line 2"
  "at 1s kick; at 9s end; at 9 end; generator G 1W"     => "line 3"
  "at 1s kick; at 9s end now; generator G 1W"           => "there's no end"
  "at 1s kick; when G kicks; at 9s end; generator G 1W" => "line 1"
  "once G kicks; at 1s kick; at 9s end; generator G 1W" => "line 1"
}

test "one generator too many is refused" {
  lines = List.filled_by(max_generators + 1, n => "generator G{n} 1W")
  expect parse(lines.join("\n")) fails Mistake { line: some(10_001), .. }
}
