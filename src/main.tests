// Tests the command line, and has the helpers that run the real main on a simulated machine. Other
// whole runs are in the .tests files for answers, swaps, trips, advice, figures, watch and
// examples.
import server/scenarios { CommandResult, run_command }

const short_script = """
  generator Geysir 20W
  district Hospital 4 houses priority 1
  at 0s lamps Hospital 100%
  at 0s valve Geysir 100%
  at 1s close Geysir
  at 8s close Geysir
  at 11s open Geysir
  at 12s end
  """

const short_log = """
  tick 0      Hospital: 100% of houses want light
  tick 0      Geysir: valve set to 100%
  tick 1000   REFUSED Geysir: at 8.12 Hz, and a dead grid needs 49 to 51 Hz
  tick 8000   Geysir: switch closed, and the grid is live
  tick 10000  Hospital: connected
  tick 11000  Geysir: switch open
  tick 11000  TRIP Hospital: no generator on the grid

  """

// Runs the scene on a machine that has the program, and `short_script` in a file named "short".
pub fn with_tool(scene: fn()) {
  scenarios.run(main, autostart: false, files: [("short", short_script)], scene)
}

// Runs a script with these options, and expects all that it prints.
pub fn expect_output(options: Str, script: Str, stdout: Str) {
  with_tool(() => {
    expect run_command("- {options}", input: script) == CommandResult { stdout }
  })
}

pub fn expect_log(script: Str, log: Str) { expect_output("--log-only", script, "{log}\n") }

// Expects the log and the last panel, of a run that's too short to have another.
pub fn expect_last_panel(script: Str, output: Str) {
  expect_output("--dials 100s", script, "{output}\n\n")
}

pub fn expect_mistake(script: Str, line: Int, message: Str) {
  with_tool(() => {
    expect run_command("- --log-only", input: script)
      == CommandResult { exit_code: 1, stderr: "powerstation: -:{line}: {message}\n" }
  })
}

// The lines that several scripts begin with, and the log that they all begin with.
pub data Prologue { script: Text, log: Text }

pub fn Prologue.expect_log(self, orders: Str, log: Str) {
  expect_log("{@script}\n{orders}", "{@log}\n{log}")
}

pub fn Prologue.expect_last_panel(self, orders: Str, output: Str) {
  expect_last_panel("{@script}\n{orders}", "{@log}\n{output}")
}

test "a script is read from a file or from standard input" with scenarios {
  with_tool(() => {
    expect run_command("short --log-only") == CommandResult { stdout: short_log }
    expect run_command("- --log-only", input: short_script) == CommandResult { stdout: short_log }
  })
}

test "a bad script exits with 1 before anything runs, and one that can't be read with 2"
    with scenarios {
  with_tool(() => {
    expect run_command("-", input: short_script + "\nat 2s open \u{1b}[2J") == CommandResult {
      exit_code: 1,
      stderr: "powerstation: -:9: no generator is named \\x1b[2J\n",
    }

    expect run_command("-", input: "")
      == CommandResult { exit_code: 1, stderr: "powerstation: -: there's no generator\n" }
    expect run_command("-", input: concat([short_script, "\n# ", [u8(0xf6)]]))
      == CommandResult { exit_code: 1, stderr: "powerstation: -: it isn't UTF-8 text\n" }
    expect run_command("missing") == CommandResult {
      exit_code: 2,
      stderr: "powerstation: \"missing\": no such file or folder\n",
    }
  })
}

test "of several mistakes, a declaration's is reported first, and then the end's" with scenarios {
  expect_mistake(
    "at 5s open Nobody\nat 9 end\ngenerator Geysir 30W\ngenerator Hekla 0W\n",
    4,
    "0W isn't a rating from 1W to 10000W",
  )

  expect_mistake(
    "generator Geysir 30W\nwhen Nobody joins then end\nat 5s open Nobody\nat 9s end\nat 10s end\n",
    5,
    "there's already an end",
  )
}

test "the dials are drawn among the log's lines, as often as asked and at the end" with scenarios {
  with_tool(() => {
    lines = run_command("short --dials 5s").stdout.lines().map(line => "{line.first_bytes(13)}")
    expect lines.filter(line => line.starts_with("──") or line.starts_with("tick")) == [
      "tick 0      H", "tick 0      G", "tick 1000   R", "── 5.000 ",
      "tick 8000   G", "tick 10000  H", "── 10.000",
      "tick 11000  G", "tick 11000  T", "── 12.000",
    ]
    expect run_command("short --dials {each("0s", "1500us")}").exit_code == 2
  })
}
