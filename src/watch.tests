// Whole runs with --watch, on a simulated terminal.
import extra/tui
import server/scenarios { CommandResult, HostProcess, run_command, start_command, write_file }
import ./answers { cut_short, cut_short_output }
import ./main { with_tool }

fn screen_lines(process: HostProcess, columns: Int, rows: Int) -> List<Text> {
  var pane = tui.Pane.new(columns, rows, 0)
  _ = pane.push(process.terminal_output().bytes)
  pane.frame(0).text().trim_end().lines().map(line => "{line.trim_end()}")
}

test "watching takes the script's own time, and leaves the log and the last panel" with scenarios {
  with_tool(() => {
    process = start_command("short --watch", has_terminal: true)
    expect process.wait_for_exit(11.9s) is none
    expect process.wait_for_exit(200ms) == 0

    printed = run_command("short --dials 1h").stdout.trim_end().replace("\n\n──", "\n──")
    expect screen_lines(process, 80, 24).join("\n") == printed
  })
}

// Hekla is driven as a motor from tick 8000, once enough of the steam has left its pipe.
const motoring = """
  generator Geysir 30W
  generator Hekla 20W
  at 0s valve Geysir 100%
  at 0s sync Geysir
  at 0s valve Hekla 100%
  at 0s sync Hekla
  at 7.88s valve Hekla 0%
  """

test "a generator's trip is printed once, even on a frame's tick or the very last" with scenarios {
  with_tool(() => {
    write_file("motoring", "{motoring}\nat {each("10s", "11s")} end")
    options = each("--log-only", "--dials 1s", "--dials 7s", "--watch")
    process = start_command("motoring {options}", has_terminal: true)
    expect process.wait_for_exit(1m) == 0
    expect screen_lines(process, 80, 200).filter(line => line.contains("TRIP"))
      == ["tick 10000  TRIP Hekla: out of steam, and driven as a motor by the others"]
  })
}

// Everything goes wrong here, and one frame has many entries.
const eventful = """
  generator Geysir 30W
  generator Hekla 20W
  district Hospital 8 houses priority 1
  district Harbour 30 houses priority 2
  at 0s close Geysir
  at 0s valve Geysir 100%
  at 0s sync Geysir
  at 0s valve Hekla 100%
  at 0s sync Hekla
  at 5s close Geysir
  at 9s lamps Harbour 100%
  at 9s valve Hekla 0%
  at 15s open Hekla
  at 15s valve Geysir 0%
  at 30s end
  """

test "watching shows the very log that's printed, for the same seed" with scenarios {
  with_tool(() => {
    write_file("eventful", eventful)
    printed = run_command("eventful --log-only --seed 2").stdout
    expect ["REFUSED", "already", "motor", "supply short", "stalled"].all(
      word => printed.contains(word)
    )
    expect printed != run_command("eventful --log-only").stdout

    process = start_command("eventful --watch --seed 2", has_terminal: true)
    expect process.wait_for_exit(1m) == 0
    expect screen_lines(process, 80, 200).filter(line => line.starts_with("tick")).join("\n")
      == printed.trim_end()
  })
}

test "watching shows the answers, and stops at an answered end" with scenarios {
  with_tool(() => {
    write_file("cut", cut_short)
    process = start_command("cut --watch", has_terminal: true)
    expect process.wait_for_exit(9.8s) is none
    expect process.wait_for_exit(40ms) == 0
    expect screen_lines(process, 80, 40).join("\n")
      == cut_short_output.trim_end().replace("\n\n──", "\n──")
  })
}

test "watching draws 20 times a second, in color" with scenarios {
  with_tool(() => {
    process = start_command("short --watch", has_terminal: true)
    expect process.wait_for_exit(1m) == 0
    expect process.terminal_output().count(" s ──") == 12 * 20
    expect process.terminal_output().contains("\u{1b}[93m█\u{1b}[m")
  })
}

test "a small window gets the top of the panel, and no scraps of earlier ones" with scenarios {
  with_tool(() => {
    process = start_command("short --watch", has_terminal: true)
    process.resize(40, 5)
    expect process.wait_for_exit(1m) == 0

    lines = screen_lines(process, 40, 100)
    expect lines.count(line => line.starts_with("──")) == 1
    expect lines.count(line => line.starts_with("tick")) == 7
    expect lines.last_items(2) == ["Grid      dead", "(5 more lines need a taller window)"]
  })
}

test "--watch is refused without a terminal, or with --log-only" with scenarios {
  with_tool(() => {
    input = "generator Geysir 30W\nat 1s end\n"
    expect run_command("{each("short", "-")} --watch", input: input) == CommandResult {
      exit_code: 2,
      stderr: "powerstation: --watch needs a terminal (see --help)\n",
    }

    expect run_command("short --watch --log-only").stderr.contains("can't be used together")
  })
}
