// These tests run the real main on a simulated machine.
import extra/tui
import server/scenarios { CommandResult, HostProcess, run_command, start_command, write_file }

const short_script = """
  generator Geysir 20W
  district Hospital 4 houses priority 1
  at 0s lamps Hospital 100%
  at 0s valve Geysir 100%
  at 1s close Geysir
  at 8s close Geysir
  at 11s open Geysir
  at 12s end
  """

const short_log = """
  tick 0      Hospital: 100% of houses want light
  tick 0      Geysir: valve set to 100%
  tick 1000   REFUSED Geysir: at 8.12 Hz, and a dead grid needs 49 to 51 Hz
  tick 8000   Geysir: switch closed, and the grid is live
  tick 10000  Hospital: connected
  tick 11000  Geysir: switch open
  tick 11000  TRIP Hospital: no generator on the grid

  """

fn with_tool(scene: fn()) {
  scenarios.run(main, autostart: false, files: [("short", short_script)], scene)
}

// Runs a script with these options, and expects all that it prints.
fn expect_output(options: Str, script: Str, stdout: Str) {
  with_tool(() => {
    expect run_command("- {options}", input: script) == CommandResult { stdout }
  })
}

fn expect_log(script: Str, log: Str) { expect_output("--log-only", script, "{log}\n") }

// Expects the log and the last panel, of a run that's too short to have another.
fn expect_last_panel(script: Str, output: Str) {
  expect_output("--dials 100s", script, "{output}\n\n")
}

fn expect_mistake(script: Str, line: Int, message: Str) {
  with_tool(() => {
    expect run_command("- --log-only", input: script)
      == CommandResult { exit_code: 1, stderr: "powerstation: -:{line}: {message}\n" }
  })
}

// The lines that several scripts begin with, and the log that they all begin with.
data Prologue { script: Text, log: Text }

fn Prologue.expect_log(self, orders: Str, log: Str) {
  expect_log("{@script}\n{orders}", "{@log}\n{log}")
}

fn Prologue.expect_last_panel(self, orders: Str, output: Str) {
  expect_last_panel("{@script}\n{orders}", "{@log}\n{output}")
}

test "a script is read from a file or from standard input" with scenarios {
  with_tool(() => {
    expect run_command("short --log-only") == CommandResult { stdout: short_log }
    expect run_command("- --log-only", input: short_script) == CommandResult { stdout: short_log }
  })
}

test "a bad script exits with 1 before anything runs, and one that can't be read with 2"
    with scenarios {
  with_tool(() => {
    expect run_command("-", input: short_script + "\nat 2s open \u{1b}[2J") == CommandResult {
      exit_code: 1,
      stderr: "powerstation: -:9: no generator is named \\x1b[2J\n",
    }

    expect run_command("-", input: "")
      == CommandResult { exit_code: 1, stderr: "powerstation: -: there's no generator\n" }
    expect run_command("-", input: concat([short_script, "\n# ", [u8(0xf6)]]))
      == CommandResult { exit_code: 1, stderr: "powerstation: -: it isn't UTF-8 text\n" }
    expect run_command("missing") == CommandResult {
      exit_code: 2,
      stderr: "powerstation: \"missing\": no such file or folder\n",
    }
  })
}

test "priority 10 goes dark before priority 2, however they're written" with scenarios {
  with_tool(() => {
    input = """
      generator Geysir 20W
      district Harbour 1 house priority 10
      district Farms 1 house priority 9223372036854775807
      district Hospital 1 house priority 2
      district School 1 house priority 009
      at 0s valve Geysir 100%
      at 0s sync Geysir
      at 20s open Geysir
      at 20s end
      """
    expect run_command("- --log-only", input: input).stdout.lines()[3..].join("\n") == """
      tick 6818   Hospital: connected
      tick 8818   School: connected
      tick 10818  Harbour: connected
      tick 12818  Farms: connected
      tick 20000  Geysir: switch open
      tick 20000  TRIP Farms: no generator on the grid
      tick 20000  TRIP Harbour: no generator on the grid
      tick 20000  TRIP School: no generator on the grid
      tick 20000  TRIP Hospital: no generator on the grid
      """
  })
}

test "a speed that has just missed a limit isn't printed as the limit" with scenarios {
  with_tool(() => {
    input = """
      generator Geysir 30W
      at 0s valve Geysir 100%
      at 4.817s close Geysir
      at 5s close Geysir
      at 6s valve Geysir 0%
      at 30s end
      """
    log = run_command("- --log-only", input: input).stdout.lines()
    expect log[1] == "tick 4817   REFUSED Geysir: at 48.99 Hz, and a dead grid needs 49 to 51 Hz"
    expect log[4] == "tick 16562  TRIP Geysir: stalled at 39.99 Hz"
  })
}

test "the dials are drawn among the log's lines, as often as asked and at the end" with scenarios {
  with_tool(() => {
    lines = run_command("short --dials 5s").stdout.lines().map(line => "{line.first_bytes(13)}")
    expect lines.filter(line => line.starts_with("──") or line.starts_with("tick")) == [
      "tick 0      H", "tick 0      G", "tick 1000   R", "── 5.000 ",
      "tick 8000   G", "tick 10000  H", "── 10.000",
      "tick 11000  G", "tick 11000  T", "── 12.000",
    ]
    expect run_command("short --dials {each("0s", "1500us")}").exit_code == 2
  })
}

fn screen_lines(process: HostProcess, columns: Int, rows: Int) -> List<Text> {
  var pane = tui.Pane.new(columns, rows, 0)
  _ = pane.push(process.terminal_output().bytes)
  pane.frame(0).text().trim_end().lines().map(line => "{line.trim_end()}")
}

test "watching takes the script's own time, and leaves the log and the last panel" with scenarios {
  with_tool(() => {
    process = start_command("short --watch", has_terminal: true)
    expect process.wait_for_exit(11.9s) is none
    expect process.wait_for_exit(200ms) == 0

    printed = run_command("short --dials 1h").stdout.trim_end().replace("\n\n──", "\n──")
    expect screen_lines(process, 80, 24).join("\n") == printed
  })
}

// Hekla is driven as a motor from tick 8000, once enough of the steam has left its pipe.
const motoring = """
  generator Geysir 30W
  generator Hekla 20W
  at 0s valve Geysir 100%
  at 0s sync Geysir
  at 0s valve Hekla 100%
  at 0s sync Hekla
  at 7.88s valve Hekla 0%
  """

test "a generator's trip is printed once, even on a frame's tick or the very last" with scenarios {
  with_tool(() => {
    write_file("motoring", "{motoring}\nat {each("10s", "11s")} end")
    options = each("--log-only", "--dials 1s", "--dials 7s", "--watch")
    process = start_command("motoring {options}", has_terminal: true)
    expect process.wait_for_exit(1m) == 0
    expect screen_lines(process, 80, 200).filter(line => line.contains("TRIP"))
      == ["tick 10000  TRIP Hekla: out of steam, and driven as a motor by the others"]
  })
}

// Everything goes wrong here, and one frame has many entries.
const eventful = """
  generator Geysir 30W
  generator Hekla 20W
  district Hospital 8 houses priority 1
  district Harbour 30 houses priority 2
  at 0s close Geysir
  at 0s valve Geysir 100%
  at 0s sync Geysir
  at 0s valve Hekla 100%
  at 0s sync Hekla
  at 5s close Geysir
  at 9s lamps Harbour 100%
  at 9s valve Hekla 0%
  at 15s open Hekla
  at 15s valve Geysir 0%
  at 30s end
  """

test "watching shows the very log that's printed, for the same seed" with scenarios {
  with_tool(() => {
    write_file("eventful", eventful)
    printed = run_command("eventful --log-only --seed 2").stdout
    expect ["REFUSED", "already", "motor", "supply short", "stalled"].all(
      word => printed.contains(word)
    )
    expect printed != run_command("eventful --log-only").stdout

    process = start_command("eventful --watch --seed 2", has_terminal: true)
    expect process.wait_for_exit(1m) == 0
    expect screen_lines(process, 80, 200).filter(line => line.starts_with("tick")).join("\n")
      == printed.trim_end()
  })
}

test "watching draws 20 times a second, in color" with scenarios {
  with_tool(() => {
    process = start_command("short --watch", has_terminal: true)
    expect process.wait_for_exit(1m) == 0
    expect process.terminal_output().count(" s ──") == 12 * 20
    expect process.terminal_output().contains("\u{1b}[93m█\u{1b}[m")
  })
}

test "a small window gets the top of the panel, and no scraps of earlier ones" with scenarios {
  with_tool(() => {
    process = start_command("short --watch", has_terminal: true)
    process.resize(40, 5)
    expect process.wait_for_exit(1m) == 0

    lines = screen_lines(process, 40, 100)
    expect lines.count(line => line.starts_with("──")) == 1
    expect lines.count(line => line.starts_with("tick")) == 7
    expect lines.last_items(2) == ["Grid      dead", "(5 more lines need a taller window)"]
  })
}

test "--watch is refused without a terminal, or with --log-only" with scenarios {
  with_tool(() => {
    expect run_command("short --watch") == CommandResult {
      exit_code: 2,
      stderr: "powerstation: --watch needs a terminal (see --help)\n",
    }

    expect run_command("short --watch --log-only").stderr.contains("can't be used together")
  })
}

const evening: [u8] = embed "../examples/evening.txt"

test "the example tells the story that its comments promise" with scenarios {
  with_tool(() => {
    log = run_command("- --log-only", input: evening).stdout.lines().map(line => "{line}")
    notable = log.filter(line => ["TRIP", "REFUSED", "closed"].any(word => line.contains(word)))
    expect notable == [
      "tick 4818   Geysir: switch closed, and the grid is live",
      "tick 13000  REFUSED Hekla: 1.12 Hz fast (limit 0.2) and 132.5° ahead (limit 10)",
      "tick 20062  Hekla: switch closed, 0.10 Hz fast and 10.0° behind",
      "tick 38411  TRIP Suburb: supply short, 41 W for 66 W of lamps, at 48.49 Hz",
      "tick 38411  TRIP OldTown: supply short, 41 W for 50 W of lamps, at 48.49 Hz",
      "tick 40411  TRIP Hekla: out of steam, and driven as a motor by the others",
      "tick 51737  Hekla: switch closed, 0.14 Hz fast and 10.0° behind",
    ]
    expect log.last() == "tick 62000  Suburb: connected"
    expect run_command("- --log-only --seed 2", input: evening).stdout != log.join("\n") + "\n"
  })
}

test "a line ignores events until its order is given, and a late answer is dropped" with scenarios {
  expect_log(
    """
      generator A 30W
      when A joins then after 2s valve A 50%
      once A joins then after 2s valve A 60%
      when A joins then after 5s valve A 70%
      when A joins then after 5.001s valve A 80%
      at 0s valve A 100%
      at 5s close A
      at 5.5s open A
      at 6s close A
      at 6.5s open A
      at 7s close A
      at 7.5s open A
      at 8s close A
      at 10s end
      """,
    """
      tick 0      A: valve set to 100%
      tick 5000   A: switch closed, and the grid is live
      tick 5500   A: switch open
      tick 6000   REFUSED A: at 51.73 Hz, and a dead grid needs 49 to 51 Hz
      tick 6500   A: switch open
      tick 7000   A: switch closed, and the grid is live
      tick 7000   WHEN A joins (line 2, tick 5000)
      tick 7000   A: valve set to 50%
      tick 7000   WHEN A joins (line 3, tick 5000)
      tick 7000   A: valve set to 60%
      tick 7500   A: switch open
      tick 8000   A: switch closed, and the grid is live
      tick 10000  WHEN A joins (line 2, tick 8000)
      tick 10000  A: valve set to 50%
      tick 10000  WHEN A joins (line 4, tick 5000)
      tick 10000  A: valve set to 70%
      """,
  )
}

test "a tick's orders go first, then its answers by line, and then its relays" with scenarios {
  expect_log(
    """
      generator A 30W
      district D 10 houses priority 1
      when D trips then close A
      when D joins then after 1.182s open A
      when  D   joins then after 1.182s valve A 90%  # after the open
      when A trips then end
      once A joins then lamps D 100%
      at 0s lamps D 100%
      at 0s valve A 100%
      at 0s sync A
      at 8s valve A 80%
      at 11s end
      """,
    """
      tick 0      D: 100% of houses want light
      tick 0      A: valve set to 100%
      tick 0      A: waiting to match the grid
      tick 4818   A: switch closed, and the grid is live
      tick 4819   WHEN A joins (line 7, tick 4818)
      tick 4819   D: 100% of houses want light
      tick 6818   D: connected
      tick 8000   A: valve set to 80%
      tick 8000   WHEN D joins (line 4, tick 6818)
      tick 8000   A: switch open
      tick 8000   WHEN D joins (line 5, tick 6818)
      tick 8000   A: valve set to 90%
      tick 8000   TRIP D: no generator on the grid
      tick 8001   WHEN D trips (line 3, tick 8000)
      tick 8001   A: switch closed, and the grid is live
      tick 10001  D: connected
      """,
  )
}

const cut_short = """
  generator A 30W
  district Hospital 10 houses priority 1
  district Harbour 10 houses priority 2
  when Harbour joins then after 1s end
  when Harbour joins then after 1s open A
  when Hospital trips then close A
  at 0s lamps Hospital 100%
  at 0s lamps Harbour 100%
  at 0s valve A 100%
  at 0s sync A
  at 20s valve A 50%
  at 60s end
  """

const cut_short_output = """
  tick 0      Hospital: 100% of houses want light
  tick 0      Harbour: 100% of houses want light
  tick 0      A: valve set to 100%
  tick 0      A: waiting to match the grid
  tick 4818   A: switch closed, and the grid is live
  tick 6818   Hospital: connected
  tick 8818   Harbour: connected
  tick 9818   WHEN Harbour joins (line 4, tick 8818)
  tick 9818   the run ends
  tick 9818   WHEN Harbour joins (line 5, tick 8818)
  tick 9818   A: switch open
  tick 9818   TRIP Harbour: no generator on the grid
  tick 9818   TRIP Hospital: no generator on the grid

  ── 9.818 s ─────────────────────────────────────────────────────────────────────
            48        50        52          behind   0    ahead       valve  gives
  Grid      dead
  A         ├───────●─┼─────────┤ 49.51 Hz                             100%      -
            open: ready to close

  Hospital  _ _ _ _ _ _ _ _ _ _                                                  -
            dark: no generator on the grid
  Harbour   _ _ _ _ _ _ _ _ _ _                                                  -
            dark: no generator on the grid


  """

test "an answered end lets its tick finish, and draws the dials" with scenarios {
  expect_output("", cut_short, cut_short_output)
}

test "watching shows the answers, and stops at an answered end" with scenarios {
  with_tool(() => {
    write_file("cut", cut_short)
    process = start_command("cut --watch", has_terminal: true)
    expect process.wait_for_exit(9.8s) is none
    expect process.wait_for_exit(40ms) == 0
    expect screen_lines(process, 80, 40).join("\n")
      == cut_short_output.trim_end().replace("\n\n──", "\n──")
  })
}

test "a standby machine answers the grid's speed, a trip, its own speed and its join"
    with scenarios {
  expect_log(
    """
      generator Geysir 40W
      generator Hekla 30W
      district Hospital 20 houses priority 1
      district Suburb 25 houses priority 2
      at 0s lamps Hospital 100%
      at 0s lamps Suburb 0%
      at 0s valve Geysir 100%
      at 0s sync Geysir
      at 12s lamps Suburb 100%
      once the grid falls below 49Hz then valve Hekla 100%
      once Suburb trips then sync Hekla
      once Hekla rises above 49.5Hz then valve Hekla 15%
      when Hekla joins then valve Hekla 100%
      when Suburb joins then after 40s end
      at 90s end
      """,
    """
      tick 0      Hospital: 100% of houses want light
      tick 0      Suburb: 0% of houses want light
      tick 0      Geysir: valve set to 100%
      tick 0      Geysir: waiting to match the grid
      tick 4818   Geysir: switch closed, and the grid is live
      tick 6818   Hospital: connected
      tick 8818   Suburb: connected
      tick 12000  Suburb: 100% of houses want light
      tick 14571  WHEN the grid falls below 49Hz (line 10, tick 14570)
      tick 14571  Hekla: valve set to 100%
      tick 15305  TRIP Suburb: supply short, 36 W for 40 W of lamps, at 48.49 Hz
      tick 15306  WHEN Suburb trips (line 11, tick 15305)
      tick 15306  Hekla: waiting to match the grid
      tick 19438  WHEN Hekla rises above 49.5Hz (line 12, tick 19437)
      tick 19438  Hekla: valve set to 15%
      tick 19447  Hekla: switch closed, 0.19 Hz slow and 1.6° ahead
      tick 19448  WHEN Hekla joins (line 13, tick 19447)
      tick 19448  Hekla: valve set to 100%
      tick 21448  Suburb: connected
      tick 48818  WHEN Suburb joins (line 14, tick 8818)
      tick 48818  the run ends
      """,
  )
}

test "a speed is answered as it crosses, and not when the grid starts or dies" with scenarios {
  expect_log(
    """
      generator grid 30W
      when grid falls below 50Hz then valve grid 100%
      when grid rises above 50.25Hz then valve grid 0%
      when the grid rises above 48Hz then end
      when the grid falls below 49.2Hz then end
      once the grid rises above 49.5Hz then after 1s open grid
      at 0s valve grid 100%
      at 0s sync grid
      at 8s end
      """,
    """
      tick 0      grid: valve set to 100%
      tick 0      grid: waiting to match the grid
      tick 4818   grid: switch closed, and the grid is live
      tick 4945   WHEN grid rises above 50.25Hz (line 3, tick 4944)
      tick 4945   grid: valve set to 0%
      tick 5866   WHEN the grid rises above 49.5Hz (line 6, tick 4866)
      tick 5866   grid: switch open
      tick 7347   WHEN grid falls below 50Hz (line 2, tick 7346)
      tick 7347   grid: valve set to 100%
      tick 7606   WHEN grid rises above 50.25Hz (line 3, tick 7605)
      tick 7606   grid: valve set to 0%
      """,
  )
}

test "a mistake in a rule is reported with its line, before anything runs" with scenarios {
  (rule, message) = each(
    ("when D falls below 49Hz then valve A 100%", "D is a district, and has no speed"),
    ("when A joins then after 0s valve A 100%", "0s isn't a delay of at least 0.001s"),
    (
      "once A rises above 49.125Hz then sync A",
      "49.125Hz isn't a speed from 1Hz to 60Hz, with up to two decimals",
    ),
  )
  cast = "generator A 30W\ndistrict D 10 houses priority 1"
  expect_mistake("{cast}\nat 10s end\n{rule}\n", 4, message)
}

const standby: [u8] = embed "../examples/standby.txt"

test "the standby example relights the town by itself, whatever the seed" with scenarios {
  with_tool(() => {
    log = run_command("- --log-only --seed {each(1..=20)}", input: standby).stdout.lines()
    story = log[8..].filter(line => not line.contains("WHEN"))
    expect story.map(line => line.cut(',').0.words().list()[2..].join(" ")) == [
      "TRIP Suburb: supply short",
      "Hekla: valve set to 100%",
      "Hekla: waiting to match the grid",
      "Hekla: valve set to 15%",
      "Hekla: switch closed",
      "Hekla: valve set to 100%",
      "Suburb: connected",
      "the run ends",
    ]
  })
}

const four_districts = Prologue {
  script: """
    generator Geysir 60W
    district Hospital 10 houses priority 1
    district Harbour 15 houses priority 2
    district OldTown 12 houses priority 3
    district Suburb 8 houses priority 4
    at 0s lamps Hospital 100%
    at 0s lamps Harbour 100%
    at 0s lamps OldTown 100%
    at 0s lamps Suburb 100%
    at 0s valve Geysir 100%
    at 0s sync Geysir
    """,
  log: """
    tick 0      Hospital: 100% of houses want light
    tick 0      Harbour: 100% of houses want light
    tick 0      OldTown: 100% of houses want light
    tick 0      Suburb: 100% of houses want light
    tick 0      Geysir: valve set to 100%
    tick 0      Geysir: waiting to match the grid
    tick 4818   Geysir: switch closed, and the grid is live
    """,
}

test "trips and reconnections follow the swapped numbers" with scenarios {
  four_districts.expect_log(
    """
      at 20s swap Harbour Suburb
      at 22s valve Geysir 50%
      at 30s valve Geysir 100%
      at 40s end
      """,
    """
      tick 6818   Hospital: connected
      tick 8818   Harbour: connected
      tick 10818  OldTown: connected
      tick 12818  Suburb: connected
      tick 20000  Harbour: priority set to 4, and Suburb's to 2
      tick 22000  Geysir: valve set to 50%
      tick 22375  TRIP Harbour: supply short, 24 W for 45 W of lamps, at 48.49 Hz
      tick 22375  TRIP OldTown: supply short, 24 W for 30 W of lamps, at 48.49 Hz
      tick 30000  Geysir: valve set to 100%
      tick 32000  OldTown: connected
      tick 34000  Harbour: connected
      """,
  )
}

test "only a swap that changes the next district starts the wait again" with scenarios {
  four_districts.expect_log(
    """
      at 5.5s swap OldTown Suburb
      at 7.5s swap OldTown Harbour
      at 10s swap Hospital OldTown
      at 15s end
      """,
    """
      tick 5500   OldTown: priority set to 4, and Suburb's to 3
      tick 6818   Hospital: connected
      tick 7500   OldTown: priority set to 2, and Harbour's to 4
      tick 9500   OldTown: connected
      tick 10000  Hospital: priority set to 2, and OldTown's to 1
      tick 11500  Suburb: connected
      tick 13500  Harbour: connected
      """,
  )
}

test "a swap can be an answer, and events and lamps orders go with the name" with scenarios {
  four_districts.expect_log(
    """
      once Suburb joins then after 1s swap Suburb Harbour
      when Harbour trips then lamps Harbour 0%
      when Suburb trips then end
      when Harbour joins then after 0.5s lamps Hospital 100%
      at 16s valve Geysir 70%
      at 30s end
      """,
    """
      tick 6818   Hospital: connected
      tick 8818   Harbour: connected
      tick 9318   WHEN Harbour joins (line 15, tick 8818)
      tick 9318   Hospital: 100% of houses want light
      tick 10818  OldTown: connected
      tick 12818  Suburb: connected
      tick 13818  WHEN Suburb joins (line 12, tick 12818)
      tick 13818  Suburb: priority set to 2, and Harbour's to 4
      tick 16000  Geysir: valve set to 70%
      tick 16587  TRIP Harbour: supply short, 36 W for 45 W of lamps, at 48.49 Hz
      tick 16588  WHEN Harbour trips (line 13, tick 16587)
      tick 16588  Harbour: 0% of houses want light
      tick 20934  Harbour: connected
      tick 21434  WHEN Harbour joins (line 15, tick 20934)
      tick 21434  Hospital: 100% of houses want light
      """,
  )
}

test "a connected district can't swap with a dark one, and the wait runs on" with scenarios {
  four_districts.expect_log(
    """
      at 7s swap Hospital Harbour
      at 8.818s swap Suburb Hospital
      at 9s end
      """,
    """
      tick 6818   Hospital: connected
      tick 7000   REFUSED Hospital: can't swap while it's connected and Harbour is dark
      tick 8818   REFUSED Hospital: can't swap while it's connected and Suburb is dark
      tick 8818   Harbour: connected
      """,
  )
}

test "a refusal goes by where earlier swaps have put the two districts" with scenarios {
  expect_log(
    """
      generator Geysir 30W
      district Hospital 10 houses priority 1
      district Harbour 12 houses priority 2
      district Suburb 20 houses priority 3
      district Farms 8 houses priority 4
      at 0s lamps Hospital 100%
      at 0s lamps Harbour 100%
      at 0s lamps Suburb 100%
      at 0s lamps Farms 100%
      at 0s valve Geysir 100%
      at 0s sync Geysir
      at 10s swap Hospital Harbour
      at 11s swap Suburb Farms
      at 12s swap Suburb Hospital
      at 20s end
      """,
    """
      tick 0      Hospital: 100% of houses want light
      tick 0      Harbour: 100% of houses want light
      tick 0      Suburb: 100% of houses want light
      tick 0      Farms: 100% of houses want light
      tick 0      Geysir: valve set to 100%
      tick 0      Geysir: waiting to match the grid
      tick 4818   Geysir: switch closed, and the grid is live
      tick 6818   Hospital: connected
      tick 8818   Harbour: connected
      tick 10000  Hospital: priority set to 2, and Harbour's to 1
      tick 11000  Suburb: priority set to 4, and Farms's to 3
      tick 12000  REFUSED Hospital: can't swap while it's connected and Suburb is dark
      """,
  )
}

test "a swap goes before its tick's relays, and undoing it doesn't give back the wait"
    with scenarios {
  four_districts.expect_log(
    """
      at 8.818s swap Harbour Suburb
      at 8.818s swap Harbour Suburb
      at 11s open Geysir
      at 11s swap Harbour Hospital
      at 11s end
      """,
    """
      tick 6818   Hospital: connected
      tick 8818   Harbour: priority set to 4, and Suburb's to 2
      tick 8818   Harbour: priority set to 2, and Suburb's to 4
      tick 10818  Harbour: connected
      tick 11000  Geysir: switch open
      tick 11000  Harbour: priority set to 1, and Hospital's to 2
      tick 11000  TRIP Hospital: no generator on the grid
      tick 11000  TRIP Harbour: no generator on the grid
      """,
  )
}

test "swaps add up, whatever the numbers and the names" with scenarios {
  expect_log(
    """
      generator Geysir 60W
      district Suburb 8 houses priority 20
      district Hospital 10 houses priority 1
      district swap 15 houses priority 5
      at 0s lamps Suburb 100%
      at 0s lamps Hospital 100%
      at 0s lamps swap 100%
      at 0s valve Geysir 100%
      at 0s sync Geysir
      at 1s swap Suburb Hospital
      at 1s swap Suburb swap
      at 15s open Geysir
      at 16s end
      """,
    """
      tick 0      Suburb: 100% of houses want light
      tick 0      Hospital: 100% of houses want light
      tick 0      swap: 100% of houses want light
      tick 0      Geysir: valve set to 100%
      tick 0      Geysir: waiting to match the grid
      tick 1000   Suburb: priority set to 1, and Hospital's to 20
      tick 1000   Suburb: priority set to 5, and swap's to 1
      tick 4818   Geysir: switch closed, and the grid is live
      tick 6818   swap: connected
      tick 8818   Suburb: connected
      tick 10818  Hospital: connected
      tick 15000  Geysir: switch open
      tick 15000  TRIP Hospital: no generator on the grid
      tick 15000  TRIP Suburb: no generator on the grid
      tick 15000  TRIP swap: no generator on the grid
      """,
  )
}

test "the panel lists districts by their new numbers, each with its own lamps" with scenarios {
  expect_output(
    "--dials 20s --seed 7",
    """
      generator Geysir 60W
      district Hospital 10 houses priority 1
      district Harbour 15 houses priority 2
      district Suburb 12 houses priority 3
      at 0s lamps Suburb 30%
      at 0s valve Geysir 100%
      at 0s sync Geysir
      at 12s swap Hospital Suburb
      at 13s lamps Hospital 80%
      at 20s end
      """,
    """
      tick 0      Suburb: 30% of houses want light
      tick 0      Geysir: valve set to 100%
      tick 0      Geysir: waiting to match the grid
      tick 4818   Geysir: switch closed, and the grid is live
      tick 6818   Hospital: connected
      tick 8818   Harbour: connected
      tick 10818  Suburb: connected
      tick 12000  Hospital: priority set to 3, and Suburb's to 1
      tick 13000  Hospital: 80% of houses want light

      ── 20.000 s ────────────────────────────────────────────────────────────────────
                48        50        52          behind   0    ahead       valve  gives
      Grid      ├─────────●─────────┤ 50.05 Hz  22 W of lamps on 54 W of supply
      Geysir    ├─────────●─────────┤ 50.05 Hz  ├────────●────────┤    0°  100%   22 W

      Suburb    █ · · · █ · · · · █ █ ·                                            4 W
      Harbour   █ · · · █ █ · · █ █ █ █ █ · █                                      9 W
      Hospital  █ █ · █ █ █ █ █ █ █                                                9 W


      """,
  )
}

test "a mistake in a swap is reported with its line" with scenarios {
  (line, message) = each(
    ("at 1s swap A G", "no district is named G"),
    ("when G joins then swap B B", "B can't swap with itself"),
    (
      "at 1s swap A",
      "an order is valve NAME 50%, close NAME, sync NAME, open NAME, lamps NAME 50%, swap NAME NAME or end",
    ),
  )
  cast = "generator G 50W\ndistrict A 5 houses priority 1\ndistrict B 5 houses priority 2"
  expect_mistake("{cast}\n{line}\nat 10s end\n", 4, message)
}

// Geysir holds the grid at 49.27 Hz, and Hekla runs up beside it.
const slow_grid = Prologue {
  script: """
    generator Geysir 30W
    generator Hekla 30W
    district Town 10 houses priority 1
    at 0s lamps Town 100%
    at 0s valve Geysir 100%
    at 0s sync Geysir
    at 10s valve Geysir 50%
    at 20s valve Hekla 100%
    """,
  log: """
    tick 0      Town: 100% of houses want light
    tick 0      Geysir: valve set to 100%
    tick 0      Geysir: waiting to match the grid
    tick 4818   Geysir: switch closed, and the grid is live
    tick 6818   Town: connected
    tick 10000  Geysir: valve set to 50%
    tick 20000  Hekla: valve set to 100%
    """,
}

test "a valve that settles just beyond 0.2 Hz gets advice" with scenarios {
  slow_grid.expect_last_panel(
    """
      at 30s valve Hekla 13%
      at 30s sync Hekla
      at 60s end
      """,
    """
      tick 30000  Hekla: valve set to 13%
      tick 30000  Hekla: waiting to match the grid

      ── 60.000 s ────────────────────────────────────────────────────────────────────
                48        50        52          behind   0    ahead       valve  gives
      Grid      ├─────●───┼─────────┤ 49.27 Hz  10 W of lamps on 12 W of supply
      Geysir    ├─────●───┼─────────┤ 49.27 Hz  ├────────●────────┤    0°   50%   10 W
      Hekla     ├──────●──┼─────────┤ 49.47 Hz  ├────────┼───●────┤   79°   13%      -
                waiting: 0.21 Hz fast; try the valve at 12%

      Town      █ ▓ ▓ █ █ ▓ ▓ █ █ ▓                                               10 W
      """,
  )
}

// Geysir holds the grid at 50.43 Hz, and Hekla runs up beside it.
const fast_grid = Prologue {
  script: """
    generator Geysir 50W
    generator Hekla 30W
    district Town 5 houses priority 1
    at 0s lamps Town 100%
    at 0s valve Geysir 100%
    at 0s sync Geysir
    at 10s valve Geysir 70%
    at 20s valve Hekla 100%
    """,
  log: """
    tick 0      Town: 100% of houses want light
    tick 0      Geysir: valve set to 100%
    tick 0      Geysir: waiting to match the grid
    tick 4818   Geysir: switch closed, and the grid is live
    tick 6818   Town: connected
    tick 10000  Geysir: valve set to 70%
    tick 20000  Hekla: valve set to 100%
    """,
}

test "a wide valve that settles just beyond 0.2 Hz of a fast grid gets advice" with scenarios {
  fast_grid.expect_last_panel(
    """
      at 30s valve Hekla 54%
      at 30s sync Hekla
      at 60s end
      """,
    """
      tick 30000  Hekla: valve set to 54%
      tick 30000  Hekla: waiting to match the grid

      ── 60.000 s ────────────────────────────────────────────────────────────────────
                48        50        52          behind   0    ahead       valve  gives
      Grid      ├─────────┼─●───────┤ 50.43 Hz  5 W of lamps on 30 W of supply
      Geysir    ├─────────┼─●───────┤ 50.43 Hz  ├────────●────────┤    0°   70%    5 W
      Hekla     ├─────────┼──●──────┤ 50.63 Hz  ├────────┼─●──────┤   43°   54%      -
                waiting: 0.21 Hz fast; try the valve at 45%

      Town      █ █ █ █ █                                                          5 W
      """,
  )
}

test "the valve that's advised for that fast grid joins it" with scenarios {
  fast_grid.expect_log(
    """
      at 30s valve Hekla 54%
      at 30s sync Hekla
      at 60s valve Hekla 45%
      at 150s end
      """,
    """
      tick 30000  Hekla: valve set to 54%
      tick 30000  Hekla: waiting to match the grid
      tick 60000  Hekla: valve set to 45%
      tick 66566  Hekla: switch closed, 0.13 Hz fast and 10.0° behind
      """,
  )
}

test "a dial reads 48.99 Hz until its generator may start the grid" with scenarios {
  expect_output(
    "--dials 4817ms",
    """
      generator G 30W
      at 0s valve G 100%
      at 4.817s close G
      at 4.818s end
      """,
    """
      tick 0      G: valve set to 100%
      tick 4817   REFUSED G: at 48.99 Hz, and a dead grid needs 49 to 51 Hz

      ── 4.817 s ─────────────────────────────────────────────────────────────────────
                48        50        52          behind   0    ahead       valve  gives
      Grid      dead
      G         ├────●────┼─────────┤ 48.99 Hz                             100%      -
                open: at 48.99 Hz, and a dead grid needs 49 to 51 Hz



      ── 4.818 s ─────────────────────────────────────────────────────────────────────
                48        50        52          behind   0    ahead       valve  gives
      Grid      dead
      G         ├────●────┼─────────┤ 49.01 Hz                             100%      -
                open: ready to close



      """,
  )
}

test "a phase that keeps a generator waiting doesn't read 10° on its dial" with scenarios {
  slow_grid.expect_last_panel(
    """
      at 30s valve Hekla 12%
      at 30s sync Hekla
      at 35.952s end
      """,
    """
      tick 30000  Hekla: valve set to 12%
      tick 30000  Hekla: waiting to match the grid

      ── 35.952 s ────────────────────────────────────────────────────────────────────
                48        50        52          behind   0    ahead       valve  gives
      Grid      ├─────●───┼─────────┤ 49.27 Hz  10 W of lamps on 12 W of supply
      Geysir    ├─────●───┼─────────┤ 49.27 Hz  ├────────●────────┤    0°   50%   10 W
      Hekla     ├──────●──┼─────────┤ 49.35 Hz  ├───────●┼────────┤  -11°   12%      -
                waiting: 10.4° behind (limit 10)

      Town      █ █ ▓ ▓ █ █ ▓ ▓ █ █                                               10 W
      """,
  )
}

test "the dials read the speed that a trip gives" with scenarios {
  expect_last_panel(
    """
      generator G 30W
      district Town 20 houses priority 1
      at 0s lamps Town 100%
      at 0s valve G 100%
      at 0s sync G
      at 10s valve G 70%
      at 10.923s end
      """,
    """
      tick 0      Town: 100% of houses want light
      tick 0      G: valve set to 100%
      tick 0      G: waiting to match the grid
      tick 4818   G: switch closed, and the grid is live
      tick 6818   Town: connected
      tick 10000  G: valve set to 70%
      tick 10923  TRIP Town: supply short, 18 W for 20 W of lamps, at 48.49 Hz

      ── 10.923 s ────────────────────────────────────────────────────────────────────
                48        50        52          behind   0    ahead       valve  gives
      Grid      ├─●───────┼─────────┤ 48.49 Hz  0 W of lamps on 18 W of supply
      G         ├─●───────┼─────────┤ 48.49 Hz  ├────────●────────┤    0°   70%    0 W

      Town      _ _ _ _ _ _ _ _ _ _ _ _ _ _ _ _ _ _ _ _                              -
                dark: it would take 20 W in all, and the supply is 18 W
      """,
  )
}

test "a speed that's just above 51 Hz or below 40 Hz doesn't read as that figure" with scenarios {
  expect_last_panel(
    """
      generator G 30W
      at 0s valve G 100%
      at 10s valve G 0%
      at 6.65s close G
      at 19.991s close G
      at 19.991s end
      """,
    """
      tick 0      G: valve set to 100%
      tick 6650   REFUSED G: at 51.01 Hz, and a dead grid needs 49 to 51 Hz
      tick 10000  G: valve set to 0%
      tick 19991  REFUSED G: at 39.99 Hz, and a dead grid needs 49 to 51 Hz

      ── 19.991 s ────────────────────────────────────────────────────────────────────
                48        50        52          behind   0    ahead       valve  gives
      Grid      dead
      G         ◀─────────┼─────────┤ 39.99 Hz                               0%      -
                open: at 39.99 Hz, and a dead grid needs 49 to 51 Hz

      """,
  )
}

test "a very large machine with its valve nearly shut keeps the town dark until it's opened"
    with scenarios {
  expect_log(
    """
      generator Large 10000W
      generator Small 50W
      district Hospital 7 houses priority 1
      at 0s lamps Hospital 100%
      at 0s valve Large 100%
      at 0s valve Small 100%
      at 0s sync Large
      at 0s sync Small
      at 20s valve Large 9%
      at 600s open Large
      at 610s end
      """,
    """
      tick 0      Hospital: 100% of houses want light
      tick 0      Large: valve set to 100%
      tick 0      Small: valve set to 100%
      tick 0      Large: waiting to match the grid
      tick 0      Small: waiting to match the grid
      tick 4818   Large: switch closed, and the grid is live
      tick 4818   Small: switch closed, 0.00 Hz fast and 0.0° ahead
      tick 6818   Hospital: connected
      tick 20000  Large: valve set to 9%
      tick 33306  TRIP Hospital: supply short, 0 W for 7 W of lamps, at 48.49 Hz
      tick 600000 Large: switch open
      tick 602425 Hospital: connected
      """,
  )
}

test "a standby hears of a grid that dies by its trips line, and not by the grid's speed"
    with scenarios {
  expect_log(
    """
      generator Geysir 30W
      generator Hekla 30W
      district Hospital 7 houses priority 1
      when the grid falls below 49Hz then valve Hekla 100%
      when Hospital trips then valve Hekla 100%
      at 0s valve Geysir 100%
      at 0s sync Geysir
      at 10s open Geysir
      at 11s end
      """,
    """
      tick 0      Geysir: valve set to 100%
      tick 0      Geysir: waiting to match the grid
      tick 4818   Geysir: switch closed, and the grid is live
      tick 6818   Hospital: connected
      tick 10000  Geysir: switch open
      tick 10000  TRIP Hospital: no generator on the grid
      tick 10001  WHEN Hospital trips (line 5, tick 10000)
      tick 10001  Hekla: valve set to 100%
      """,
  )
}
