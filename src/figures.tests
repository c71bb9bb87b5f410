// The rule that a figure is never rounded onto a limit that it has broken.
import server/scenarios { run_command }
import ./advice { slow_grid }
import ./main { expect_last_panel, expect_output, with_tool }

test "a speed that has just missed a limit isn't printed as the limit" with scenarios {
  with_tool(() => {
    input = """
      generator Geysir 30W
      at 0s valve Geysir 100%
      at 4.817s close Geysir
      at 5s close Geysir
      at 6s valve Geysir 0%
      at 30s end
      """
    log = run_command("- --log-only", input: input).stdout.lines()
    expect log[1] == "tick 4817   REFUSED Geysir: at 48.99 Hz, and a dead grid needs 49 to 51 Hz"
    expect log[4] == "tick 16562  TRIP Geysir: stalled at 39.99 Hz"
  })
}

test "a dial reads 48.99 Hz until its generator may start the grid" with scenarios {
  expect_output(
    "--dials 4817ms",
    """
      generator G 30W
      at 0s valve G 100%
      at 4.817s close G
      at 4.818s end
      """,
    """
      tick 0      G: valve set to 100%
      tick 4817   REFUSED G: at 48.99 Hz, and a dead grid needs 49 to 51 Hz

      ── 4.817 s ─────────────────────────────────────────────────────────────────────
                48        50        52          behind   0    ahead       valve  gives
      Grid      dead
      G         ├────●────┼─────────┤ 48.99 Hz                             100%      -
                open: at 48.99 Hz, and a dead grid needs 49 to 51 Hz



      ── 4.818 s ─────────────────────────────────────────────────────────────────────
                48        50        52          behind   0    ahead       valve  gives
      Grid      dead
      G         ├────●────┼─────────┤ 49.01 Hz                             100%      -
                open: ready to close



      """,
  )
}

test "a phase that keeps a generator waiting doesn't read 10° on its dial" with scenarios {
  slow_grid.expect_last_panel(
    """
      at 30s valve Hekla 12%
      at 30s sync Hekla
      at 35.952s end
      """,
    """
      tick 30000  Hekla: valve set to 12%
      tick 30000  Hekla: waiting to match the grid

      ── 35.952 s ────────────────────────────────────────────────────────────────────
                48        50        52          behind   0    ahead       valve  gives
      Grid      ├─────●───┼─────────┤ 49.27 Hz  10 W of lamps on 12 W of supply
      Geysir    ├─────●───┼─────────┤ 49.27 Hz  ├────────●────────┤    0°   50%   10 W
      Hekla     ├──────●──┼─────────┤ 49.35 Hz  ├───────●┼────────┤  -11°   12%      -
                waiting: 10.4° behind (limit 10)

      Town      █ █ ▓ ▓ █ █ ▓ ▓ █ █                                               10 W
      """,
  )
}

test "the dials read the speed that a trip gives" with scenarios {
  expect_last_panel(
    """
      generator G 30W
      district Town 20 houses priority 1
      at 0s lamps Town 100%
      at 0s valve G 100%
      at 0s sync G
      at 10s valve G 70%
      at 10.923s end
      """,
    """
      tick 0      Town: 100% of houses want light
      tick 0      G: valve set to 100%
      tick 0      G: waiting to match the grid
      tick 4818   G: switch closed, and the grid is live
      tick 6818   Town: connected
      tick 10000  G: valve set to 70%
      tick 10923  TRIP Town: supply short, 18 W for 20 W of lamps, at 48.49 Hz

      ── 10.923 s ────────────────────────────────────────────────────────────────────
                48        50        52          behind   0    ahead       valve  gives
      Grid      ├─●───────┼─────────┤ 48.49 Hz  0 W of lamps on 18 W of supply
      G         ├─●───────┼─────────┤ 48.49 Hz  ├────────●────────┤    0°   70%    0 W

      Town      _ _ _ _ _ _ _ _ _ _ _ _ _ _ _ _ _ _ _ _                              -
                dark: it would take 20 W in all, and the supply is 18 W
      """,
  )
}

test "a speed that's just above 51 Hz or below 40 Hz doesn't read as that figure" with scenarios {
  expect_last_panel(
    """
      generator G 30W
      at 0s valve G 100%
      at 10s valve G 0%
      at 6.65s close G
      at 19.991s close G
      at 19.991s end
      """,
    """
      tick 0      G: valve set to 100%
      tick 6650   REFUSED G: at 51.01 Hz, and a dead grid needs 49 to 51 Hz
      tick 10000  G: valve set to 0%
      tick 19991  REFUSED G: at 39.99 Hz, and a dead grid needs 49 to 51 Hz

      ── 19.991 s ────────────────────────────────────────────────────────────────────
                48        50        52          behind   0    ahead       valve  gives
      Grid      dead
      G         ◀─────────┼─────────┤ 39.99 Hz                               0%      -
                open: at 39.99 Hz, and a dead grid needs 49 to 51 Hz

      """,
  )
}
