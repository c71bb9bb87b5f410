// These tests run the real main on a simulated machine.
import server/scenarios { CommandResult, run_command }

const short_script = """
  generator Geysir 20W
  district Hospital 4 houses priority 1
  at 0s lamps Hospital 100%
  at 0s valve Geysir 100%
  at 1s close Geysir
  at 8s close Geysir
  at 11s open Geysir
  at 12s end
  """

const short_log = """
  tick 0      Hospital: 100% of houses want light
  tick 0      Geysir: valve set to 100%
  tick 1000   REFUSED Geysir: at 8.12 Hz, and a dead grid needs 49 to 51 Hz
  tick 8000   Geysir: switch closed, and the grid is live
  tick 10000  Hospital: connected
  tick 11000  Geysir: switch open
  tick 11000  TRIP Hospital: no generator on the grid

  """

// Runs the scene on a machine that has the program, and `short_script` in a file named "short".
pub fn with_tool(scene: fn()) {
  scenarios.run(main, autostart: false, files: [("short", short_script)], scene)
}

// Runs a script with these options, and expects all that it prints.
pub fn expect_output(options: Str, script: Str, stdout: Str) {
  with_tool(() => {
    expect run_command("- {options}", input: script) == CommandResult { stdout }
  })
}

pub fn expect_log(script: Str, log: Str) { expect_output("--log-only", script, "{log}\n") }

// Expects the log and the last panel, of a run that's too short to have another.
fn expect_last_panel(script: Str, output: Str) {
  expect_output("--dials 100s", script, "{output}\n\n")
}

pub fn expect_mistake(script: Str, line: Int, message: Str) {
  with_tool(() => {
    expect run_command("- --log-only", input: script)
      == CommandResult { exit_code: 1, stderr: "powerstation: -:{line}: {message}\n" }
  })
}

// The lines that several scripts begin with, and the log that they all begin with.
pub data Prologue { script: Text, log: Text }

pub fn Prologue.expect_log(self, orders: Str, log: Str) {
  expect_log("{@script}\n{orders}", "{@log}\n{log}")
}

pub fn Prologue.expect_last_panel(self, orders: Str, output: Str) {
  expect_last_panel("{@script}\n{orders}", "{@log}\n{output}")
}

test "a script is read from a file or from standard input" with scenarios {
  with_tool(() => {
    expect run_command("short --log-only") == CommandResult { stdout: short_log }
    expect run_command("- --log-only", input: short_script) == CommandResult { stdout: short_log }
  })
}

test "a bad script exits with 1 before anything runs, and one that can't be read with 2"
    with scenarios {
  with_tool(() => {
    expect run_command("-", input: short_script + "\nat 2s open \u{1b}[2J") == CommandResult {
      exit_code: 1,
      stderr: "powerstation: -:9: no generator is named \\x1b[2J\n",
    }

    expect run_command("-", input: "")
      == CommandResult { exit_code: 1, stderr: "powerstation: -: there's no generator\n" }
    expect run_command("-", input: concat([short_script, "\n# ", [u8(0xf6)]]))
      == CommandResult { exit_code: 1, stderr: "powerstation: -: it isn't UTF-8 text\n" }
    expect run_command("missing") == CommandResult {
      exit_code: 2,
      stderr: "powerstation: \"missing\": no such file or folder\n",
    }
  })
}

test "a speed that has just missed a limit isn't printed as the limit" with scenarios {
  with_tool(() => {
    input = """
      generator Geysir 30W
      at 0s valve Geysir 100%
      at 4.817s close Geysir
      at 5s close Geysir
      at 6s valve Geysir 0%
      at 30s end
      """
    log = run_command("- --log-only", input: input).stdout.lines()
    expect log[1] == "tick 4817   REFUSED Geysir: at 48.99 Hz, and a dead grid needs 49 to 51 Hz"
    expect log[4] == "tick 16562  TRIP Geysir: stalled at 39.99 Hz"
  })
}

test "the dials are drawn among the log's lines, as often as asked and at the end" with scenarios {
  with_tool(() => {
    lines = run_command("short --dials 5s").stdout.lines().map(line => "{line.first_bytes(13)}")
    expect lines.filter(line => line.starts_with("──") or line.starts_with("tick")) == [
      "tick 0      H", "tick 0      G", "tick 1000   R", "── 5.000 ",
      "tick 8000   G", "tick 10000  H", "── 10.000",
      "tick 11000  G", "tick 11000  T", "── 12.000",
    ]
    expect run_command("short --dials {each("0s", "1500us")}").exit_code == 2
  })
}

// Geysir holds the grid at 49.27 Hz, and Hekla runs up beside it.
const slow_grid = Prologue {
  script: """
    generator Geysir 30W
    generator Hekla 30W
    district Town 10 houses priority 1
    at 0s lamps Town 100%
    at 0s valve Geysir 100%
    at 0s sync Geysir
    at 10s valve Geysir 50%
    at 20s valve Hekla 100%
    """,
  log: """
    tick 0      Town: 100% of houses want light
    tick 0      Geysir: valve set to 100%
    tick 0      Geysir: waiting to match the grid
    tick 4818   Geysir: switch closed, and the grid is live
    tick 6818   Town: connected
    tick 10000  Geysir: valve set to 50%
    tick 20000  Hekla: valve set to 100%
    """,
}

test "a valve that settles just beyond 0.2 Hz gets advice" with scenarios {
  slow_grid.expect_last_panel(
    """
      at 30s valve Hekla 13%
      at 30s sync Hekla
      at 60s end
      """,
    """
      tick 30000  Hekla: valve set to 13%
      tick 30000  Hekla: waiting to match the grid

      ── 60.000 s ────────────────────────────────────────────────────────────────────
                48        50        52          behind   0    ahead       valve  gives
      Grid      ├─────●───┼─────────┤ 49.27 Hz  10 W of lamps on 12 W of supply
      Geysir    ├─────●───┼─────────┤ 49.27 Hz  ├────────●────────┤    0°   50%   10 W
      Hekla     ├──────●──┼─────────┤ 49.47 Hz  ├────────┼───●────┤   79°   13%      -
                waiting: 0.21 Hz fast; try the valve at 12%

      Town      █ ▓ ▓ █ █ ▓ ▓ █ █ ▓                                               10 W
      """,
  )
}

// Geysir holds the grid at 50.43 Hz, and Hekla runs up beside it.
const fast_grid = Prologue {
  script: """
    generator Geysir 50W
    generator Hekla 30W
    district Town 5 houses priority 1
    at 0s lamps Town 100%
    at 0s valve Geysir 100%
    at 0s sync Geysir
    at 10s valve Geysir 70%
    at 20s valve Hekla 100%
    """,
  log: """
    tick 0      Town: 100% of houses want light
    tick 0      Geysir: valve set to 100%
    tick 0      Geysir: waiting to match the grid
    tick 4818   Geysir: switch closed, and the grid is live
    tick 6818   Town: connected
    tick 10000  Geysir: valve set to 70%
    tick 20000  Hekla: valve set to 100%
    """,
}

test "a wide valve that settles just beyond 0.2 Hz of a fast grid gets advice" with scenarios {
  fast_grid.expect_last_panel(
    """
      at 30s valve Hekla 54%
      at 30s sync Hekla
      at 60s end
      """,
    """
      tick 30000  Hekla: valve set to 54%
      tick 30000  Hekla: waiting to match the grid

      ── 60.000 s ────────────────────────────────────────────────────────────────────
                48        50        52          behind   0    ahead       valve  gives
      Grid      ├─────────┼─●───────┤ 50.43 Hz  5 W of lamps on 30 W of supply
      Geysir    ├─────────┼─●───────┤ 50.43 Hz  ├────────●────────┤    0°   70%    5 W
      Hekla     ├─────────┼──●──────┤ 50.63 Hz  ├────────┼─●──────┤   43°   54%      -
                waiting: 0.21 Hz fast; try the valve at 45%

      Town      █ █ █ █ █                                                          5 W
      """,
  )
}

test "the valve that's advised for that fast grid joins it" with scenarios {
  fast_grid.expect_log(
    """
      at 30s valve Hekla 54%
      at 30s sync Hekla
      at 60s valve Hekla 45%
      at 150s end
      """,
    """
      tick 30000  Hekla: valve set to 54%
      tick 30000  Hekla: waiting to match the grid
      tick 60000  Hekla: valve set to 45%
      tick 66566  Hekla: switch closed, 0.13 Hz fast and 10.0° behind
      """,
  )
}

test "a dial reads 48.99 Hz until its generator may start the grid" with scenarios {
  expect_output(
    "--dials 4817ms",
    """
      generator G 30W
      at 0s valve G 100%
      at 4.817s close G
      at 4.818s end
      """,
    """
      tick 0      G: valve set to 100%
      tick 4817   REFUSED G: at 48.99 Hz, and a dead grid needs 49 to 51 Hz

      ── 4.817 s ─────────────────────────────────────────────────────────────────────
                48        50        52          behind   0    ahead       valve  gives
      Grid      dead
      G         ├────●────┼─────────┤ 48.99 Hz                             100%      -
                open: at 48.99 Hz, and a dead grid needs 49 to 51 Hz



      ── 4.818 s ─────────────────────────────────────────────────────────────────────
                48        50        52          behind   0    ahead       valve  gives
      Grid      dead
      G         ├────●────┼─────────┤ 49.01 Hz                             100%      -
                open: ready to close



      """,
  )
}

test "a phase that keeps a generator waiting doesn't read 10° on its dial" with scenarios {
  slow_grid.expect_last_panel(
    """
      at 30s valve Hekla 12%
      at 30s sync Hekla
      at 35.952s end
      """,
    """
      tick 30000  Hekla: valve set to 12%
      tick 30000  Hekla: waiting to match the grid

      ── 35.952 s ────────────────────────────────────────────────────────────────────
                48        50        52          behind   0    ahead       valve  gives
      Grid      ├─────●───┼─────────┤ 49.27 Hz  10 W of lamps on 12 W of supply
      Geysir    ├─────●───┼─────────┤ 49.27 Hz  ├────────●────────┤    0°   50%   10 W
      Hekla     ├──────●──┼─────────┤ 49.35 Hz  ├───────●┼────────┤  -11°   12%      -
                waiting: 10.4° behind (limit 10)

      Town      █ █ ▓ ▓ █ █ ▓ ▓ █ █                                               10 W
      """,
  )
}

test "the dials read the speed that a trip gives" with scenarios {
  expect_last_panel(
    """
      generator G 30W
      district Town 20 houses priority 1
      at 0s lamps Town 100%
      at 0s valve G 100%
      at 0s sync G
      at 10s valve G 70%
      at 10.923s end
      """,
    """
      tick 0      Town: 100% of houses want light
      tick 0      G: valve set to 100%
      tick 0      G: waiting to match the grid
      tick 4818   G: switch closed, and the grid is live
      tick 6818   Town: connected
      tick 10000  G: valve set to 70%
      tick 10923  TRIP Town: supply short, 18 W for 20 W of lamps, at 48.49 Hz

      ── 10.923 s ────────────────────────────────────────────────────────────────────
                48        50        52          behind   0    ahead       valve  gives
      Grid      ├─●───────┼─────────┤ 48.49 Hz  0 W of lamps on 18 W of supply
      G         ├─●───────┼─────────┤ 48.49 Hz  ├────────●────────┤    0°   70%    0 W

      Town      _ _ _ _ _ _ _ _ _ _ _ _ _ _ _ _ _ _ _ _                              -
                dark: it would take 20 W in all, and the supply is 18 W
      """,
  )
}

test "a speed that's just above 51 Hz or below 40 Hz doesn't read as that figure" with scenarios {
  expect_last_panel(
    """
      generator G 30W
      at 0s valve G 100%
      at 10s valve G 0%
      at 6.65s close G
      at 19.991s close G
      at 19.991s end
      """,
    """
      tick 0      G: valve set to 100%
      tick 6650   REFUSED G: at 51.01 Hz, and a dead grid needs 49 to 51 Hz
      tick 10000  G: valve set to 0%
      tick 19991  REFUSED G: at 39.99 Hz, and a dead grid needs 49 to 51 Hz

      ── 19.991 s ────────────────────────────────────────────────────────────────────
                48        50        52          behind   0    ahead       valve  gives
      Grid      dead
      G         ◀─────────┼─────────┤ 39.99 Hz                               0%      -
                open: at 39.99 Hz, and a dead grid needs 49 to 51 Hz

      """,
  )
}
