// These tests run the real main on a simulated machine.
import server/scenarios { CommandResult, run_command }

const short_script = """
  generator Geysir 20W
  district Hospital 4 houses priority 1
  at 0s lamps Hospital 100%
  at 0s valve Geysir 100%
  at 1s close Geysir
  at 8s close Geysir
  at 11s open Geysir
  at 12s end
  """

const short_log = """
  tick 0      Hospital: 100% of houses want light
  tick 0      Geysir: valve set to 100%
  tick 1000   REFUSED Geysir: at 8.12 Hz, and a dead grid needs 49 to 51 Hz
  tick 8000   Geysir: switch closed, and the grid is live
  tick 10000  Hospital: connected
  tick 11000  Geysir: switch open
  tick 11000  TRIP Hospital: no generator on the grid

  """

// Runs the scene on a machine that has the program, and `short_script` in a file named "short".
pub fn with_tool(scene: fn()) {
  scenarios.run(main, autostart: false, files: [("short", short_script)], scene)
}

// Runs a script with these options, and expects all that it prints.
pub fn expect_output(options: Str, script: Str, stdout: Str) {
  with_tool(() => {
    expect run_command("- {options}", input: script) == CommandResult { stdout }
  })
}

pub fn expect_log(script: Str, log: Str) { expect_output("--log-only", script, "{log}\n") }

// Expects the log and the last panel, of a run that's too short to have another.
fn expect_last_panel(script: Str, output: Str) {
  expect_output("--dials 100s", script, "{output}\n\n")
}

pub fn expect_mistake(script: Str, line: Int, message: Str) {
  with_tool(() => {
    expect run_command("- --log-only", input: script)
      == CommandResult { exit_code: 1, stderr: "powerstation: -:{line}: {message}\n" }
  })
}

// The lines that several scripts begin with, and the log that they all begin with.
data Prologue { script: Text, log: Text }

fn Prologue.expect_log(self, orders: Str, log: Str) {
  expect_log("{@script}\n{orders}", "{@log}\n{log}")
}

fn Prologue.expect_last_panel(self, orders: Str, output: Str) {
  expect_last_panel("{@script}\n{orders}", "{@log}\n{output}")
}

test "a script is read from a file or from standard input" with scenarios {
  with_tool(() => {
    expect run_command("short --log-only") == CommandResult { stdout: short_log }
    expect run_command("- --log-only", input: short_script) == CommandResult { stdout: short_log }
  })
}

test "a bad script exits with 1 before anything runs, and one that can't be read with 2"
    with scenarios {
  with_tool(() => {
    expect run_command("-", input: short_script + "\nat 2s open \u{1b}[2J") == CommandResult {
      exit_code: 1,
      stderr: "powerstation: -:9: no generator is named \\x1b[2J\n",
    }

    expect run_command("-", input: "")
      == CommandResult { exit_code: 1, stderr: "powerstation: -: there's no generator\n" }
    expect run_command("-", input: concat([short_script, "\n# ", [u8(0xf6)]]))
      == CommandResult { exit_code: 1, stderr: "powerstation: -: it isn't UTF-8 text\n" }
    expect run_command("missing") == CommandResult {
      exit_code: 2,
      stderr: "powerstation: \"missing\": no such file or folder\n",
    }
  })
}

test "priority 10 goes dark before priority 2, however they're written" with scenarios {
  with_tool(() => {
    input = """
      generator Geysir 20W
      district Harbour 1 house priority 10
      district Farms 1 house priority 9223372036854775807
      district Hospital 1 house priority 2
      district School 1 house priority 009
      at 0s valve Geysir 100%
      at 0s sync Geysir
      at 20s open Geysir
      at 20s end
      """
    expect run_command("- --log-only", input: input).stdout.lines()[3..].join("\n") == """
      tick 6818   Hospital: connected
      tick 8818   School: connected
      tick 10818  Harbour: connected
      tick 12818  Farms: connected
      tick 20000  Geysir: switch open
      tick 20000  TRIP Farms: no generator on the grid
      tick 20000  TRIP Harbour: no generator on the grid
      tick 20000  TRIP School: no generator on the grid
      tick 20000  TRIP Hospital: no generator on the grid
      """
  })
}

test "a speed that has just missed a limit isn't printed as the limit" with scenarios {
  with_tool(() => {
    input = """
      generator Geysir 30W
      at 0s valve Geysir 100%
      at 4.817s close Geysir
      at 5s close Geysir
      at 6s valve Geysir 0%
      at 30s end
      """
    log = run_command("- --log-only", input: input).stdout.lines()
    expect log[1] == "tick 4817   REFUSED Geysir: at 48.99 Hz, and a dead grid needs 49 to 51 Hz"
    expect log[4] == "tick 16562  TRIP Geysir: stalled at 39.99 Hz"
  })
}

test "the dials are drawn among the log's lines, as often as asked and at the end" with scenarios {
  with_tool(() => {
    lines = run_command("short --dials 5s").stdout.lines().map(line => "{line.first_bytes(13)}")
    expect lines.filter(line => line.starts_with("──") or line.starts_with("tick")) == [
      "tick 0      H", "tick 0      G", "tick 1000   R", "── 5.000 ",
      "tick 8000   G", "tick 10000  H", "── 10.000",
      "tick 11000  G", "tick 11000  T", "── 12.000",
    ]
    expect run_command("short --dials {each("0s", "1500us")}").exit_code == 2
  })
}

const evening: [u8] = embed "../examples/evening.txt"

test "the example tells the story that its comments promise" with scenarios {
  with_tool(() => {
    log = run_command("- --log-only", input: evening).stdout.lines().map(line => "{line}")
    notable = log.filter(line => ["TRIP", "REFUSED", "closed"].any(word => line.contains(word)))
    expect notable == [
      "tick 4818   Geysir: switch closed, and the grid is live",
      "tick 13000  REFUSED Hekla: 1.12 Hz fast (limit 0.2) and 132.5° ahead (limit 10)",
      "tick 20062  Hekla: switch closed, 0.10 Hz fast and 10.0° behind",
      "tick 38411  TRIP Suburb: supply short, 41 W for 66 W of lamps, at 48.49 Hz",
      "tick 38411  TRIP OldTown: supply short, 41 W for 50 W of lamps, at 48.49 Hz",
      "tick 40411  TRIP Hekla: out of steam, and driven as a motor by the others",
      "tick 51737  Hekla: switch closed, 0.14 Hz fast and 10.0° behind",
    ]
    expect log.last() == "tick 62000  Suburb: connected"
    expect run_command("- --log-only --seed 2", input: evening).stdout != log.join("\n") + "\n"
  })
}

const standby: [u8] = embed "../examples/standby.txt"

test "the standby example relights the town by itself, whatever the seed" with scenarios {
  with_tool(() => {
    log = run_command("- --log-only --seed {each(1..=20)}", input: standby).stdout.lines()
    story = log[8..].filter(line => not line.contains("WHEN"))
    expect story.map(line => line.cut(',').0.words().list()[2..].join(" ")) == [
      "TRIP Suburb: supply short",
      "Hekla: valve set to 100%",
      "Hekla: waiting to match the grid",
      "Hekla: valve set to 15%",
      "Hekla: switch closed",
      "Hekla: valve set to 100%",
      "Suburb: connected",
      "the run ends",
    ]
  })
}

const four_districts = Prologue {
  script: """
    generator Geysir 60W
    district Hospital 10 houses priority 1
    district Harbour 15 houses priority 2
    district OldTown 12 houses priority 3
    district Suburb 8 houses priority 4
    at 0s lamps Hospital 100%
    at 0s lamps Harbour 100%
    at 0s lamps OldTown 100%
    at 0s lamps Suburb 100%
    at 0s valve Geysir 100%
    at 0s sync Geysir
    """,
  log: """
    tick 0      Hospital: 100% of houses want light
    tick 0      Harbour: 100% of houses want light
    tick 0      OldTown: 100% of houses want light
    tick 0      Suburb: 100% of houses want light
    tick 0      Geysir: valve set to 100%
    tick 0      Geysir: waiting to match the grid
    tick 4818   Geysir: switch closed, and the grid is live
    """,
}

test "trips and reconnections follow the swapped numbers" with scenarios {
  four_districts.expect_log(
    """
      at 20s swap Harbour Suburb
      at 22s valve Geysir 50%
      at 30s valve Geysir 100%
      at 40s end
      """,
    """
      tick 6818   Hospital: connected
      tick 8818   Harbour: connected
      tick 10818  OldTown: connected
      tick 12818  Suburb: connected
      tick 20000  Harbour: priority set to 4, and Suburb's to 2
      tick 22000  Geysir: valve set to 50%
      tick 22375  TRIP Harbour: supply short, 24 W for 45 W of lamps, at 48.49 Hz
      tick 22375  TRIP OldTown: supply short, 24 W for 30 W of lamps, at 48.49 Hz
      tick 30000  Geysir: valve set to 100%
      tick 32000  OldTown: connected
      tick 34000  Harbour: connected
      """,
  )
}

test "only a swap that changes the next district starts the wait again" with scenarios {
  four_districts.expect_log(
    """
      at 5.5s swap OldTown Suburb
      at 7.5s swap OldTown Harbour
      at 10s swap Hospital OldTown
      at 15s end
      """,
    """
      tick 5500   OldTown: priority set to 4, and Suburb's to 3
      tick 6818   Hospital: connected
      tick 7500   OldTown: priority set to 2, and Harbour's to 4
      tick 9500   OldTown: connected
      tick 10000  Hospital: priority set to 2, and OldTown's to 1
      tick 11500  Suburb: connected
      tick 13500  Harbour: connected
      """,
  )
}

test "a swap can be an answer, and events and lamps orders go with the name" with scenarios {
  four_districts.expect_log(
    """
      once Suburb joins then after 1s swap Suburb Harbour
      when Harbour trips then lamps Harbour 0%
      when Suburb trips then end
      when Harbour joins then after 0.5s lamps Hospital 100%
      at 16s valve Geysir 70%
      at 30s end
      """,
    """
      tick 6818   Hospital: connected
      tick 8818   Harbour: connected
      tick 9318   WHEN Harbour joins (line 15, tick 8818)
      tick 9318   Hospital: 100% of houses want light
      tick 10818  OldTown: connected
      tick 12818  Suburb: connected
      tick 13818  WHEN Suburb joins (line 12, tick 12818)
      tick 13818  Suburb: priority set to 2, and Harbour's to 4
      tick 16000  Geysir: valve set to 70%
      tick 16587  TRIP Harbour: supply short, 36 W for 45 W of lamps, at 48.49 Hz
      tick 16588  WHEN Harbour trips (line 13, tick 16587)
      tick 16588  Harbour: 0% of houses want light
      tick 20934  Harbour: connected
      tick 21434  WHEN Harbour joins (line 15, tick 20934)
      tick 21434  Hospital: 100% of houses want light
      """,
  )
}

test "a connected district can't swap with a dark one, and the wait runs on" with scenarios {
  four_districts.expect_log(
    """
      at 7s swap Hospital Harbour
      at 8.818s swap Suburb Hospital
      at 9s end
      """,
    """
      tick 6818   Hospital: connected
      tick 7000   REFUSED Hospital: can't swap while it's connected and Harbour is dark
      tick 8818   REFUSED Hospital: can't swap while it's connected and Suburb is dark
      tick 8818   Harbour: connected
      """,
  )
}

test "a refusal goes by where earlier swaps have put the two districts" with scenarios {
  expect_log(
    """
      generator Geysir 30W
      district Hospital 10 houses priority 1
      district Harbour 12 houses priority 2
      district Suburb 20 houses priority 3
      district Farms 8 houses priority 4
      at 0s lamps Hospital 100%
      at 0s lamps Harbour 100%
      at 0s lamps Suburb 100%
      at 0s lamps Farms 100%
      at 0s valve Geysir 100%
      at 0s sync Geysir
      at 10s swap Hospital Harbour
      at 11s swap Suburb Farms
      at 12s swap Suburb Hospital
      at 20s end
      """,
    """
      tick 0      Hospital: 100% of houses want light
      tick 0      Harbour: 100% of houses want light
      tick 0      Suburb: 100% of houses want light
      tick 0      Farms: 100% of houses want light
      tick 0      Geysir: valve set to 100%
      tick 0      Geysir: waiting to match the grid
      tick 4818   Geysir: switch closed, and the grid is live
      tick 6818   Hospital: connected
      tick 8818   Harbour: connected
      tick 10000  Hospital: priority set to 2, and Harbour's to 1
      tick 11000  Suburb: priority set to 4, and Farms's to 3
      tick 12000  REFUSED Hospital: can't swap while it's connected and Suburb is dark
      """,
  )
}

test "a swap goes before its tick's relays, and undoing it doesn't give back the wait"
    with scenarios {
  four_districts.expect_log(
    """
      at 8.818s swap Harbour Suburb
      at 8.818s swap Harbour Suburb
      at 11s open Geysir
      at 11s swap Harbour Hospital
      at 11s end
      """,
    """
      tick 6818   Hospital: connected
      tick 8818   Harbour: priority set to 4, and Suburb's to 2
      tick 8818   Harbour: priority set to 2, and Suburb's to 4
      tick 10818  Harbour: connected
      tick 11000  Geysir: switch open
      tick 11000  Harbour: priority set to 1, and Hospital's to 2
      tick 11000  TRIP Hospital: no generator on the grid
      tick 11000  TRIP Harbour: no generator on the grid
      """,
  )
}

test "swaps add up, whatever the numbers and the names" with scenarios {
  expect_log(
    """
      generator Geysir 60W
      district Suburb 8 houses priority 20
      district Hospital 10 houses priority 1
      district swap 15 houses priority 5
      at 0s lamps Suburb 100%
      at 0s lamps Hospital 100%
      at 0s lamps swap 100%
      at 0s valve Geysir 100%
      at 0s sync Geysir
      at 1s swap Suburb Hospital
      at 1s swap Suburb swap
      at 15s open Geysir
      at 16s end
      """,
    """
      tick 0      Suburb: 100% of houses want light
      tick 0      Hospital: 100% of houses want light
      tick 0      swap: 100% of houses want light
      tick 0      Geysir: valve set to 100%
      tick 0      Geysir: waiting to match the grid
      tick 1000   Suburb: priority set to 1, and Hospital's to 20
      tick 1000   Suburb: priority set to 5, and swap's to 1
      tick 4818   Geysir: switch closed, and the grid is live
      tick 6818   swap: connected
      tick 8818   Suburb: connected
      tick 10818  Hospital: connected
      tick 15000  Geysir: switch open
      tick 15000  TRIP Hospital: no generator on the grid
      tick 15000  TRIP Suburb: no generator on the grid
      tick 15000  TRIP swap: no generator on the grid
      """,
  )
}

test "the panel lists districts by their new numbers, each with its own lamps" with scenarios {
  expect_output(
    "--dials 20s --seed 7",
    """
      generator Geysir 60W
      district Hospital 10 houses priority 1
      district Harbour 15 houses priority 2
      district Suburb 12 houses priority 3
      at 0s lamps Suburb 30%
      at 0s valve Geysir 100%
      at 0s sync Geysir
      at 12s swap Hospital Suburb
      at 13s lamps Hospital 80%
      at 20s end
      """,
    """
      tick 0      Suburb: 30% of houses want light
      tick 0      Geysir: valve set to 100%
      tick 0      Geysir: waiting to match the grid
      tick 4818   Geysir: switch closed, and the grid is live
      tick 6818   Hospital: connected
      tick 8818   Harbour: connected
      tick 10818  Suburb: connected
      tick 12000  Hospital: priority set to 3, and Suburb's to 1
      tick 13000  Hospital: 80% of houses want light

      ── 20.000 s ────────────────────────────────────────────────────────────────────
                48        50        52          behind   0    ahead       valve  gives
      Grid      ├─────────●─────────┤ 50.05 Hz  22 W of lamps on 54 W of supply
      Geysir    ├─────────●─────────┤ 50.05 Hz  ├────────●────────┤    0°  100%   22 W

      Suburb    █ · · · █ · · · · █ █ ·                                            4 W
      Harbour   █ · · · █ █ · · █ █ █ █ █ · █                                      9 W
      Hospital  █ █ · █ █ █ █ █ █ █                                                9 W


      """,
  )
}

test "a mistake in a swap is reported with its line" with scenarios {
  (line, message) = each(
    ("at 1s swap A G", "no district is named G"),
    ("when G joins then swap B B", "B can't swap with itself"),
    (
      "at 1s swap A",
      "an order is valve NAME 50%, close NAME, sync NAME, open NAME, lamps NAME 50%, swap NAME NAME or end",
    ),
  )
  cast = "generator G 50W\ndistrict A 5 houses priority 1\ndistrict B 5 houses priority 2"
  expect_mistake("{cast}\n{line}\nat 10s end\n", 4, message)
}

// Geysir holds the grid at 49.27 Hz, and Hekla runs up beside it.
const slow_grid = Prologue {
  script: """
    generator Geysir 30W
    generator Hekla 30W
    district Town 10 houses priority 1
    at 0s lamps Town 100%
    at 0s valve Geysir 100%
    at 0s sync Geysir
    at 10s valve Geysir 50%
    at 20s valve Hekla 100%
    """,
  log: """
    tick 0      Town: 100% of houses want light
    tick 0      Geysir: valve set to 100%
    tick 0      Geysir: waiting to match the grid
    tick 4818   Geysir: switch closed, and the grid is live
    tick 6818   Town: connected
    tick 10000  Geysir: valve set to 50%
    tick 20000  Hekla: valve set to 100%
    """,
}

test "a valve that settles just beyond 0.2 Hz gets advice" with scenarios {
  slow_grid.expect_last_panel(
    """
      at 30s valve Hekla 13%
      at 30s sync Hekla
      at 60s end
      """,
    """
      tick 30000  Hekla: valve set to 13%
      tick 30000  Hekla: waiting to match the grid

      ── 60.000 s ────────────────────────────────────────────────────────────────────
                48        50        52          behind   0    ahead       valve  gives
      Grid      ├─────●───┼─────────┤ 49.27 Hz  10 W of lamps on 12 W of supply
      Geysir    ├─────●───┼─────────┤ 49.27 Hz  ├────────●────────┤    0°   50%   10 W
      Hekla     ├──────●──┼─────────┤ 49.47 Hz  ├────────┼───●────┤   79°   13%      -
                waiting: 0.21 Hz fast; try the valve at 12%

      Town      █ ▓ ▓ █ █ ▓ ▓ █ █ ▓                                               10 W
      """,
  )
}

// Geysir holds the grid at 50.43 Hz, and Hekla runs up beside it.
const fast_grid = Prologue {
  script: """
    generator Geysir 50W
    generator Hekla 30W
    district Town 5 houses priority 1
    at 0s lamps Town 100%
    at 0s valve Geysir 100%
    at 0s sync Geysir
    at 10s valve Geysir 70%
    at 20s valve Hekla 100%
    """,
  log: """
    tick 0      Town: 100% of houses want light
    tick 0      Geysir: valve set to 100%
    tick 0      Geysir: waiting to match the grid
    tick 4818   Geysir: switch closed, and the grid is live
    tick 6818   Town: connected
    tick 10000  Geysir: valve set to 70%
    tick 20000  Hekla: valve set to 100%
    """,
}

test "a wide valve that settles just beyond 0.2 Hz of a fast grid gets advice" with scenarios {
  fast_grid.expect_last_panel(
    """
      at 30s valve Hekla 54%
      at 30s sync Hekla
      at 60s end
      """,
    """
      tick 30000  Hekla: valve set to 54%
      tick 30000  Hekla: waiting to match the grid

      ── 60.000 s ────────────────────────────────────────────────────────────────────
                48        50        52          behind   0    ahead       valve  gives
      Grid      ├─────────┼─●───────┤ 50.43 Hz  5 W of lamps on 30 W of supply
      Geysir    ├─────────┼─●───────┤ 50.43 Hz  ├────────●────────┤    0°   70%    5 W
      Hekla     ├─────────┼──●──────┤ 50.63 Hz  ├────────┼─●──────┤   43°   54%      -
                waiting: 0.21 Hz fast; try the valve at 45%

      Town      █ █ █ █ █                                                          5 W
      """,
  )
}

test "the valve that's advised for that fast grid joins it" with scenarios {
  fast_grid.expect_log(
    """
      at 30s valve Hekla 54%
      at 30s sync Hekla
      at 60s valve Hekla 45%
      at 150s end
      """,
    """
      tick 30000  Hekla: valve set to 54%
      tick 30000  Hekla: waiting to match the grid
      tick 60000  Hekla: valve set to 45%
      tick 66566  Hekla: switch closed, 0.13 Hz fast and 10.0° behind
      """,
  )
}

test "a dial reads 48.99 Hz until its generator may start the grid" with scenarios {
  expect_output(
    "--dials 4817ms",
    """
      generator G 30W
      at 0s valve G 100%
      at 4.817s close G
      at 4.818s end
      """,
    """
      tick 0      G: valve set to 100%
      tick 4817   REFUSED G: at 48.99 Hz, and a dead grid needs 49 to 51 Hz

      ── 4.817 s ─────────────────────────────────────────────────────────────────────
                48        50        52          behind   0    ahead       valve  gives
      Grid      dead
      G         ├────●────┼─────────┤ 48.99 Hz                             100%      -
                open: at 48.99 Hz, and a dead grid needs 49 to 51 Hz



      ── 4.818 s ─────────────────────────────────────────────────────────────────────
                48        50        52          behind   0    ahead       valve  gives
      Grid      dead
      G         ├────●────┼─────────┤ 49.01 Hz                             100%      -
                open: ready to close



      """,
  )
}

test "a phase that keeps a generator waiting doesn't read 10° on its dial" with scenarios {
  slow_grid.expect_last_panel(
    """
      at 30s valve Hekla 12%
      at 30s sync Hekla
      at 35.952s end
      """,
    """
      tick 30000  Hekla: valve set to 12%
      tick 30000  Hekla: waiting to match the grid

      ── 35.952 s ────────────────────────────────────────────────────────────────────
                48        50        52          behind   0    ahead       valve  gives
      Grid      ├─────●───┼─────────┤ 49.27 Hz  10 W of lamps on 12 W of supply
      Geysir    ├─────●───┼─────────┤ 49.27 Hz  ├────────●────────┤    0°   50%   10 W
      Hekla     ├──────●──┼─────────┤ 49.35 Hz  ├───────●┼────────┤  -11°   12%      -
                waiting: 10.4° behind (limit 10)

      Town      █ █ ▓ ▓ █ █ ▓ ▓ █ █                                               10 W
      """,
  )
}

test "the dials read the speed that a trip gives" with scenarios {
  expect_last_panel(
    """
      generator G 30W
      district Town 20 houses priority 1
      at 0s lamps Town 100%
      at 0s valve G 100%
      at 0s sync G
      at 10s valve G 70%
      at 10.923s end
      """,
    """
      tick 0      Town: 100% of houses want light
      tick 0      G: valve set to 100%
      tick 0      G: waiting to match the grid
      tick 4818   G: switch closed, and the grid is live
      tick 6818   Town: connected
      tick 10000  G: valve set to 70%
      tick 10923  TRIP Town: supply short, 18 W for 20 W of lamps, at 48.49 Hz

      ── 10.923 s ────────────────────────────────────────────────────────────────────
                48        50        52          behind   0    ahead       valve  gives
      Grid      ├─●───────┼─────────┤ 48.49 Hz  0 W of lamps on 18 W of supply
      G         ├─●───────┼─────────┤ 48.49 Hz  ├────────●────────┤    0°   70%    0 W

      Town      _ _ _ _ _ _ _ _ _ _ _ _ _ _ _ _ _ _ _ _                              -
                dark: it would take 20 W in all, and the supply is 18 W
      """,
  )
}

test "a speed that's just above 51 Hz or below 40 Hz doesn't read as that figure" with scenarios {
  expect_last_panel(
    """
      generator G 30W
      at 0s valve G 100%
      at 10s valve G 0%
      at 6.65s close G
      at 19.991s close G
      at 19.991s end
      """,
    """
      tick 0      G: valve set to 100%
      tick 6650   REFUSED G: at 51.01 Hz, and a dead grid needs 49 to 51 Hz
      tick 10000  G: valve set to 0%
      tick 19991  REFUSED G: at 39.99 Hz, and a dead grid needs 49 to 51 Hz

      ── 19.991 s ────────────────────────────────────────────────────────────────────
                48        50        52          behind   0    ahead       valve  gives
      Grid      dead
      G         ◀─────────┼─────────┤ 39.99 Hz                               0%      -
                open: at 39.99 Hz, and a dead grid needs 49 to 51 Hz

      """,
  )
}

test "a very large machine with its valve nearly shut keeps the town dark until it's opened"
    with scenarios {
  expect_log(
    """
      generator Large 10000W
      generator Small 50W
      district Hospital 7 houses priority 1
      at 0s lamps Hospital 100%
      at 0s valve Large 100%
      at 0s valve Small 100%
      at 0s sync Large
      at 0s sync Small
      at 20s valve Large 9%
      at 600s open Large
      at 610s end
      """,
    """
      tick 0      Hospital: 100% of houses want light
      tick 0      Large: valve set to 100%
      tick 0      Small: valve set to 100%
      tick 0      Large: waiting to match the grid
      tick 0      Small: waiting to match the grid
      tick 4818   Large: switch closed, and the grid is live
      tick 4818   Small: switch closed, 0.00 Hz fast and 0.0° ahead
      tick 6818   Hospital: connected
      tick 20000  Large: valve set to 9%
      tick 33306  TRIP Hospital: supply short, 0 W for 7 W of lamps, at 48.49 Hz
      tick 600000 Large: switch open
      tick 602425 Hospital: connected
      """,
  )
}
