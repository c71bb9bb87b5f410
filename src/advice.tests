import server/scenarios
import ./grid { Grid }
import ./main { Prologue, expect_output }
import ./rotor { Phase, centihertz }

fn advised(valve: Percent, hundredths: u16, grid_hundredths: u16) -> Percent? {
  machine = Generator { name: "G", rating: 60, valve, speed: centihertz(hundredths) }
  valve_to_try(machine, centihertz(grid_hundredths))
}

test advised {
  0, 0, 4933      => 100
  100, 3000, 4933 => none  // It's on its way up.
  100, 5080, 4933 => 11
  11, 5080, 4933  => none  // It's on its way down.
  20, 5000, 5000  => 23    // The speeds are the same, so the phase stands still.
  18, 4989, 5000  => none  // This is as good as 23%.
  100, 5080, 5080 => 62    // Nothing is faster, so it has to be slower.
  100, 5080, 4900 => 11
  100, 5080, 4885 => 10
  100, 5080, 4882 => 10    // It only just reaches, but no other valve comes near.
  100, 5080, 4860 => none  // The governor holds no speed that's this low.
  0, 0, 4860      => none
}

test "from 49 to 50.8 Hz, some valve brings the phase round within 20 s" {
  for hundredths in 4900..=5080 {
    grid_speed = centihertz(u16(hundredths))
    valve = trimmed_valve(grid_speed) else panic("there's no advice")
    expect centihertz(5) <= slip(valve, grid_speed) <= centihertz(20)
  }
}

// A visitor looks at the advice this often, and does as it says. The grid's speed never changes.
fn joins_in_time(take machine: Generator, grid_speed: Speed, ticks_per_look: Int) -> Bool {
  var live = Grid { rating: 50, supply: 45, speed: grid_speed, phase: 0 }
  for tick in 0..=90_000 {
    if sync.mismatch(machine, live) is none { return true }
    if tick % ticks_per_look == 0 and valve_to_try(machine, grid_speed) is some(opening) {
      machine.valve = opening
    }

    machine.spin(0)
    live.phase = rotor.advanced(live.phase, grid_speed)
  }

  false
}

// A rotor that has had one valve for 20 s, and has just been given another.
fn retrimmed(earlier: Percent, valve: Percent, phase: Phase) -> Generator {
  var machine = Generator { name: "G", rating: 60, valve: earlier }
  if earlier >= 10 { machine.speed = centihertz(4900) }
  for _ in 0..20_000 { machine.spin(0) }
  Generator { ..machine, valve, phase }
}

type SteadySpeed = Int where centihertz(4885) <= it <= centihertz(5080)

test "following the advice joins a grid that's just at the limit of any valve, from either side" {
  set_time_limit(120s)
  started = retrimmed(each(0, 10, 100), 0, 0x8000_0000)
  offset = each(-1, 1) * (centihertz(20) - each(-1, 0, 1000, 3000))
  for valve in 10..=100 {
    grid_speed = unloaded_speed(valve) + offset
    if SteadySpeed.of(grid_speed) is not none {
      expect joins_in_time(Generator { ..started, valve }, grid_speed, 5000)
    }
  }
}

type LookTicks = Int where 50 <= it <= 10_000

test "following the advice joins any grid of 48.85 Hz or more, whatever the valve was" (
  earlier: Percent,
  valve: Percent,
  phase: Phase,
  grid_speed: SteadySpeed,
  ticks_per_look: LookTicks,
) {
  set_time_limit(120s)
  expect joins_in_time(retrimmed(earlier, valve, phase), grid_speed, ticks_per_look)
}

// Geysir holds the grid at 49.27 Hz, and Hekla runs up beside it.
pub const slow_grid = Prologue {
  script: """
    generator Geysir 30W
    generator Hekla 30W
    district Town 10 houses priority 1
    at 0s lamps Town 100%
    at 0s valve Geysir 100%
    at 0s sync Geysir
    at 10s valve Geysir 50%
    at 20s valve Hekla 100%
    """,
  log: """
    tick 0      Town: 100% of houses want light
    tick 0      Geysir: valve set to 100%
    tick 0      Geysir: waiting to match the grid
    tick 4818   Geysir: switch closed, and the grid is live
    tick 6818   Town: connected
    tick 10000  Geysir: valve set to 50%
    tick 20000  Hekla: valve set to 100%
    """,
}

test "a valve that settles just beyond 0.2 Hz gets advice" with scenarios {
  slow_grid.expect_last_panel(
    """
      at 30s valve Hekla 13%
      at 30s sync Hekla
      at 60s end
      """,
    """
      tick 30000  Hekla: valve set to 13%
      tick 30000  Hekla: waiting to match the grid

      ── 60.000 s ────────────────────────────────────────────────────────────────────
                48        50        52          behind   0    ahead       valve  gives
      Grid      ├─────●───┼─────────┤ 49.27 Hz  10 W of lamps on 12 W of supply
      Geysir    ├─────●───┼─────────┤ 49.27 Hz  ├────────●────────┤    0°   50%   10 W
      Hekla     ├──────●──┼─────────┤ 49.47 Hz  ├────────┼───●────┤   79°   13%      -
                waiting: 0.21 Hz fast; try the valve at 12%

      Town      █ ▓ ▓ █ █ ▓ ▓ █ █ ▓                                               10 W
      """,
  )
}

// Geysir holds the grid at 50.43 Hz, and Hekla runs up beside it.
const fast_grid = Prologue {
  script: """
    generator Geysir 50W
    generator Hekla 30W
    district Town 5 houses priority 1
    at 0s lamps Town 100%
    at 0s valve Geysir 100%
    at 0s sync Geysir
    at 10s valve Geysir 70%
    at 20s valve Hekla 100%
    """,
  log: """
    tick 0      Town: 100% of houses want light
    tick 0      Geysir: valve set to 100%
    tick 0      Geysir: waiting to match the grid
    tick 4818   Geysir: switch closed, and the grid is live
    tick 6818   Town: connected
    tick 10000  Geysir: valve set to 70%
    tick 20000  Hekla: valve set to 100%
    """,
}

test "a wide valve that settles just beyond 0.2 Hz of a fast grid gets advice" with scenarios {
  fast_grid.expect_last_panel(
    """
      at 30s valve Hekla 54%
      at 30s sync Hekla
      at 60s end
      """,
    """
      tick 30000  Hekla: valve set to 54%
      tick 30000  Hekla: waiting to match the grid

      ── 60.000 s ────────────────────────────────────────────────────────────────────
                48        50        52          behind   0    ahead       valve  gives
      Grid      ├─────────┼─●───────┤ 50.43 Hz  5 W of lamps on 30 W of supply
      Geysir    ├─────────┼─●───────┤ 50.43 Hz  ├────────●────────┤    0°   70%    5 W
      Hekla     ├─────────┼──●──────┤ 50.63 Hz  ├────────┼─●──────┤   43°   54%      -
                waiting: 0.21 Hz fast; try the valve at 45%

      Town      █ █ █ █ █                                                          5 W
      """,
  )
}

test "the valve that's advised for that fast grid joins it" with scenarios {
  fast_grid.expect_log(
    """
      at 30s valve Hekla 54%
      at 30s sync Hekla
      at 60s valve Hekla 45%
      at 150s end
      """,
    """
      tick 30000  Hekla: valve set to 54%
      tick 30000  Hekla: waiting to match the grid
      tick 60000  Hekla: valve set to 45%
      tick 66566  Hekla: switch closed, 0.13 Hz fast and 10.0° behind
      """,
  )
}

test "the advice stops on the tick that the grid is too slow for any valve" with scenarios {
  expect_output(
    "--dials 10742ms",
    """
      generator Geysir 30W
      generator Hekla 30W
      generator Katla 30W
      district Town 20 houses priority 1
      at 0s lamps Town 100%
      at 0s valve Geysir 100%
      at 0s sync Geysir
      at 0s valve Hekla 100%
      at 10s valve Geysir 74%
      at 10.743s end
      """,
    """
      tick 0      Town: 100% of houses want light
      tick 0      Geysir: valve set to 100%
      tick 0      Geysir: waiting to match the grid
      tick 0      Hekla: valve set to 100%
      tick 4818   Geysir: switch closed, and the grid is live
      tick 6818   Town: connected
      tick 10000  Geysir: valve set to 74%

      ── 10.742 s ────────────────────────────────────────────────────────────────────
                48        50        52          behind   0    ahead       valve  gives
      Grid      ├───●─────┼─────────┤ 48.82 Hz  20 W of lamps on 19 W of supply
      Geysir    ├───●─────┼─────────┤ 48.82 Hz  ├────────●────────┤    0°   74%   20 W
      Hekla     ├─────────┼───●─────┤ 50.80 Hz  ├──●─────┼────────┤ -115°  100%      -
                open: 1.98 Hz fast; try the valve at 10%
      Katla     ◀─────────┼─────────┤  0.00 Hz  ├───●────┼────────┤ -108°    0%      -
                open: 48.82 Hz slow; try the valve at 100%

      Town      ▒ ▒ █ █ ▒ ▒ ▓ █ ▓ ▒ ▓ █ ▓ ▒ ▓ █ ▓ ▒ ▒ █                           20 W


      ── 10.743 s ────────────────────────────────────────────────────────────────────
                48        50        52          behind   0    ahead       valve  gives
      Grid      ├───●─────┼─────────┤ 48.82 Hz  20 W of lamps on 19 W of supply
      Geysir    ├───●─────┼─────────┤ 48.82 Hz  ├────────●────────┤    0°   74%   20 W
      Hekla     ├─────────┼───●─────┤ 50.80 Hz  ├──●─────┼────────┤ -114°  100%      -
                open: 1.98 Hz fast (limit 0.2) and 114.0° behind (limit 10)
      Katla     ◀─────────┼─────────┤  0.00 Hz  ├──●─────┼────────┤ -126°    0%      -
                open: 48.82 Hz slow (limit 0.2) and 125.7° behind (limit 10)

      Town      ▓ ▒ ▓ █ ▓ ▒ ▓ █ ▓ ▒ ▒ █ █ ▒ ▒ ▓ █ ▓ ▒ ▓                           20 W


      """,
  )
}
