// Whole runs in which districts and generators trip.
import server/scenarios { run_command }
import ./main { expect_log, with_tool }

test "priority 10 goes dark before priority 2, however they're written" with scenarios {
  with_tool(() => {
    input = """
      generator Geysir 20W
      district Harbour 1 house priority 10
      district Farms 1 house priority 9223372036854775807
      district Hospital 1 house priority 2
      district School 1 house priority 009
      at 0s valve Geysir 100%
      at 0s sync Geysir
      at 20s open Geysir
      at 20s end
      """
    expect run_command("- --log-only", input: input).stdout.lines()[3..].join("\n") == """
      tick 6818   Hospital: connected
      tick 8818   School: connected
      tick 10818  Harbour: connected
      tick 12818  Farms: connected
      tick 20000  Geysir: switch open
      tick 20000  TRIP Farms: no generator on the grid
      tick 20000  TRIP Harbour: no generator on the grid
      tick 20000  TRIP School: no generator on the grid
      tick 20000  TRIP Hospital: no generator on the grid
      """
  })
}

test "a very large machine with its valve nearly shut keeps the town dark until it's opened"
    with scenarios {
  expect_log(
    """
      generator Large 10000W
      generator Small 50W
      district Hospital 7 houses priority 1
      at 0s lamps Hospital 100%
      at 0s valve Large 100%
      at 0s valve Small 100%
      at 0s sync Large
      at 0s sync Small
      at 20s valve Large 9%
      at 600s open Large
      at 610s end
      """,
    """
      tick 0      Hospital: 100% of houses want light
      tick 0      Large: valve set to 100%
      tick 0      Small: valve set to 100%
      tick 0      Large: waiting to match the grid
      tick 0      Small: waiting to match the grid
      tick 4818   Large: switch closed, and the grid is live
      tick 4818   Small: switch closed, 0.00 Hz fast and 0.0° ahead
      tick 6818   Hospital: connected
      tick 20000  Large: valve set to 9%
      tick 33306  TRIP Hospital: supply short, 0 W for 7 W of lamps, at 48.49 Hz
      tick 600000 Large: switch open
      tick 602425 Hospital: connected
      """,
  )
}

test "a waiting generator takes over a grid that dies, and an overload trips at once"
    with scenarios {
  expect_log(
    """
      generator Geysir 60W
      generator Hekla 20W
      district Hospital 10 houses priority 1
      district Harbour 25 houses priority 2
      at 0s lamps Hospital 100%
      at 0s lamps Harbour 100%
      at 0s valve Geysir 100%
      at 0s sync Geysir
      at 0s valve Hekla 100%
      at 12s close Geysir
      at 12s close Hekla
      at 12s sync Hekla
      at 15s open Geysir
      at 20s end
      """,
    """
      tick 0      Hospital: 100% of houses want light
      tick 0      Harbour: 100% of houses want light
      tick 0      Geysir: valve set to 100%
      tick 0      Geysir: waiting to match the grid
      tick 0      Hekla: valve set to 100%
      tick 4818   Geysir: switch closed, and the grid is live
      tick 6818   Hospital: connected
      tick 8818   Harbour: connected
      tick 12000  Geysir: switch is already closed
      tick 12000  REFUSED Hekla: 1.17 Hz fast (limit 0.2) and 168.3° ahead (limit 10)
      tick 12000  Hekla: waiting to match the grid
      tick 15000  Geysir: switch open
      tick 15000  Hekla: switch closed, and the grid is live
      tick 15000  TRIP Harbour: overload, 35 W of lamps on generators rated 20 W
      """,
  )
}

test "one generator is driven, the town goes dark, and then the other stalls" with scenarios {
  expect_log(
    """
      generator Geysir 30W
      generator Hekla 20W
      district Hospital 10 houses priority 1
      when Hekla trips then after 1s valve Geysir 0%
      when Geysir trips then end
      at 0s lamps Hospital 100%
      at 0s valve Geysir 100%
      at 0s valve Hekla 100%
      at 0s sync Geysir
      at 0s sync Hekla
      at 10s valve Hekla 0%
      at 60s end
      """,
    """
      tick 0      Hospital: 100% of houses want light
      tick 0      Geysir: valve set to 100%
      tick 0      Hekla: valve set to 100%
      tick 0      Geysir: waiting to match the grid
      tick 0      Hekla: waiting to match the grid
      tick 4818   Geysir: switch closed, and the grid is live
      tick 4818   Hekla: switch closed, 0.00 Hz fast and 0.0° ahead
      tick 6818   Hospital: connected
      tick 10000  Hekla: valve set to 0%
      tick 12584  TRIP Hekla: out of steam, and driven as a motor by the others
      tick 13584  WHEN Hekla trips (line 4, tick 12584)
      tick 13584  Geysir: valve set to 0%
      tick 14128  TRIP Hospital: supply short, 0 W for 10 W of lamps, at 48.49 Hz
      tick 22012  TRIP Geysir: stalled at 39.99 Hz
      tick 22013  WHEN Geysir trips (line 5, tick 22012)
      tick 22013  the run ends
      """,
  )
}
