// Runs the scripts in examples/.
import server/scenarios { run_command }
import ./main { with_tool }

const readme: [u8] = embed "../README.md"
const joining: [u8] = embed "../examples/joining.txt"

test "README.md's first run has the example's script, and all that it prints" with scenarios {
  with_tool(() => {
    printed = run_command("-", input: joining).stdout
    expect printed.contains("tick 16410  Hekla: switch closed")
    expect readme.contains(concat(["```\n", joining, "```\n"]))
    expect readme.contains("```\n{printed.trim_end()}\n```\n")
  })
}

const evening: [u8] = embed "../examples/evening.txt"

test "the example tells the story that its comments promise" with scenarios {
  with_tool(() => {
    log = run_command("- --log-only", input: evening).stdout.lines().map(line => "{line}")
    notable = log.filter(line => ["TRIP", "REFUSED", "closed"].any(word => line.contains(word)))
    expect notable == [
      "tick 4818   Geysir: switch closed, and the grid is live",
      "tick 13000  REFUSED Hekla: 1.12 Hz fast (limit 0.2) and 132.5° ahead (limit 10)",
      "tick 20062  Hekla: switch closed, 0.10 Hz fast and 10.0° behind",
      "tick 38411  TRIP Suburb: supply short, 41 W for 66 W of lamps, at 48.49 Hz",
      "tick 38411  TRIP OldTown: supply short, 41 W for 50 W of lamps, at 48.49 Hz",
      "tick 40411  TRIP Hekla: out of steam, and driven as a motor by the others",
      "tick 51737  Hekla: switch closed, 0.14 Hz fast and 10.0° behind",
    ]
    expect log.last() == "tick 62000  Suburb: connected"
    expect run_command("- --log-only --seed 2", input: evening).stdout != log.join("\n") + "\n"
  })
}

const standby: [u8] = embed "../examples/standby.txt"

test "the standby example relights the town by itself, whatever the seed" with scenarios {
  with_tool(() => {
    log = run_command("- --log-only --seed {each(1..=20)}", input: standby).stdout.lines()
    story = log[8..].filter(line => not line.contains("WHEN"))
    expect story.map(line => line.cut(',').0.words().list()[2..].join(" ")) == [
      "TRIP Suburb: supply short",
      "Hekla: valve set to 100%",
      "Hekla: waiting to match the grid",
      "Hekla: valve set to 15%",
      "Hekla: switch closed",
      "Hekla: valve set to 100%",
      "Suburb: connected",
      "the run ends",
    ]
  })
}
