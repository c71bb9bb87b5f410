// Whole runs of scripts that swap priorities.
import server/scenarios
import ./main { Prologue, expect_log, expect_mistake, expect_output }

const four_districts = Prologue {
  script: """
    generator Geysir 60W
    district Hospital 10 houses priority 1
    district Harbour 15 houses priority 2
    district OldTown 12 houses priority 3
    district Suburb 8 houses priority 4
    at 0s lamps Hospital 100%
    at 0s lamps Harbour 100%
    at 0s lamps OldTown 100%
    at 0s lamps Suburb 100%
    at 0s valve Geysir 100%
    at 0s sync Geysir
    """,
  log: """
    tick 0      Hospital: 100% of houses want light
    tick 0      Harbour: 100% of houses want light
    tick 0      OldTown: 100% of houses want light
    tick 0      Suburb: 100% of houses want light
    tick 0      Geysir: valve set to 100%
    tick 0      Geysir: waiting to match the grid
    tick 4818   Geysir: switch closed, and the grid is live
    """,
}

test "trips and reconnections follow the swapped numbers" with scenarios {
  four_districts.expect_log(
    """
      at 20s swap Harbour Suburb
      at 22s valve Geysir 50%
      at 30s valve Geysir 100%
      at 40s end
      """,
    """
      tick 6818   Hospital: connected
      tick 8818   Harbour: connected
      tick 10818  OldTown: connected
      tick 12818  Suburb: connected
      tick 20000  Harbour: priority set to 4, and Suburb's to 2
      tick 22000  Geysir: valve set to 50%
      tick 22375  TRIP Harbour: supply short, 24 W for 45 W of lamps, at 48.49 Hz
      tick 22375  TRIP OldTown: supply short, 24 W for 30 W of lamps, at 48.49 Hz
      tick 30000  Geysir: valve set to 100%
      tick 32000  OldTown: connected
      tick 34000  Harbour: connected
      """,
  )
}

test "only a swap that changes the next district starts the wait again" with scenarios {
  four_districts.expect_log(
    """
      at 5.5s swap OldTown Suburb
      at 7.5s swap OldTown Harbour
      at 10s swap Hospital OldTown
      at 15s end
      """,
    """
      tick 5500   OldTown: priority set to 4, and Suburb's to 3
      tick 6818   Hospital: connected
      tick 7500   OldTown: priority set to 2, and Harbour's to 4
      tick 9500   OldTown: connected
      tick 10000  Hospital: priority set to 2, and OldTown's to 1
      tick 11500  Suburb: connected
      tick 13500  Harbour: connected
      """,
  )
}

test "a swap can be an answer, and events and lamps orders go with the name" with scenarios {
  four_districts.expect_log(
    """
      once Suburb joins then after 1s swap Suburb Harbour
      when Harbour trips then lamps Harbour 0%
      when Suburb trips then end
      when Harbour joins then after 0.5s lamps Hospital 100%
      at 16s valve Geysir 70%
      at 30s end
      """,
    """
      tick 6818   Hospital: connected
      tick 8818   Harbour: connected
      tick 9318   WHEN Harbour joins (line 15, tick 8818)
      tick 9318   Hospital: 100% of houses want light
      tick 10818  OldTown: connected
      tick 12818  Suburb: connected
      tick 13818  WHEN Suburb joins (line 12, tick 12818)
      tick 13818  Suburb: priority set to 2, and Harbour's to 4
      tick 16000  Geysir: valve set to 70%
      tick 16587  TRIP Harbour: supply short, 36 W for 45 W of lamps, at 48.49 Hz
      tick 16588  WHEN Harbour trips (line 13, tick 16587)
      tick 16588  Harbour: 0% of houses want light
      tick 20934  Harbour: connected
      tick 21434  WHEN Harbour joins (line 15, tick 20934)
      tick 21434  Hospital: 100% of houses want light
      """,
  )
}

test "a connected district can't swap with a dark one, and the wait runs on" with scenarios {
  four_districts.expect_log(
    """
      at 7s swap Hospital Harbour
      at 8.818s swap Suburb Hospital
      at 9s end
      """,
    """
      tick 6818   Hospital: connected
      tick 7000   REFUSED Hospital: can't swap while it's connected and Harbour is dark
      tick 8818   REFUSED Hospital: can't swap while it's connected and Suburb is dark
      tick 8818   Harbour: connected
      """,
  )
}

test "a refusal goes by where earlier swaps have put the two districts" with scenarios {
  expect_log(
    """
      generator Geysir 30W
      district Hospital 10 houses priority 1
      district Harbour 12 houses priority 2
      district Suburb 20 houses priority 3
      district Farms 8 houses priority 4
      at 0s lamps Hospital 100%
      at 0s lamps Harbour 100%
      at 0s lamps Suburb 100%
      at 0s lamps Farms 100%
      at 0s valve Geysir 100%
      at 0s sync Geysir
      at 10s swap Hospital Harbour
      at 11s swap Suburb Farms
      at 12s swap Suburb Hospital
      at 20s end
      """,
    """
      tick 0      Hospital: 100% of houses want light
      tick 0      Harbour: 100% of houses want light
      tick 0      Suburb: 100% of houses want light
      tick 0      Farms: 100% of houses want light
      tick 0      Geysir: valve set to 100%
      tick 0      Geysir: waiting to match the grid
      tick 4818   Geysir: switch closed, and the grid is live
      tick 6818   Hospital: connected
      tick 8818   Harbour: connected
      tick 10000  Hospital: priority set to 2, and Harbour's to 1
      tick 11000  Suburb: priority set to 4, and Farms's to 3
      tick 12000  REFUSED Hospital: can't swap while it's connected and Suburb is dark
      """,
  )
}

test "a swap goes before its tick's relays, and undoing it doesn't give back the wait"
    with scenarios {
  four_districts.expect_log(
    """
      at 8.818s swap Harbour Suburb
      at 8.818s swap Harbour Suburb
      at 11s open Geysir
      at 11s swap Harbour Hospital
      at 11s end
      """,
    """
      tick 6818   Hospital: connected
      tick 8818   Harbour: priority set to 4, and Suburb's to 2
      tick 8818   Harbour: priority set to 2, and Suburb's to 4
      tick 10818  Harbour: connected
      tick 11000  Geysir: switch open
      tick 11000  Harbour: priority set to 1, and Hospital's to 2
      tick 11000  TRIP Hospital: no generator on the grid
      tick 11000  TRIP Harbour: no generator on the grid
      """,
  )
}

test "swaps add up, whatever the numbers and the names" with scenarios {
  expect_log(
    """
      generator Geysir 60W
      district Suburb 8 houses priority 20
      district Hospital 10 houses priority 1
      district swap 15 houses priority 5
      at 0s lamps Suburb 100%
      at 0s lamps Hospital 100%
      at 0s lamps swap 100%
      at 0s valve Geysir 100%
      at 0s sync Geysir
      at 1s swap Suburb Hospital
      at 1s swap Suburb swap
      at 15s open Geysir
      at 16s end
      """,
    """
      tick 0      Suburb: 100% of houses want light
      tick 0      Hospital: 100% of houses want light
      tick 0      swap: 100% of houses want light
      tick 0      Geysir: valve set to 100%
      tick 0      Geysir: waiting to match the grid
      tick 1000   Suburb: priority set to 1, and Hospital's to 20
      tick 1000   Suburb: priority set to 5, and swap's to 1
      tick 4818   Geysir: switch closed, and the grid is live
      tick 6818   swap: connected
      tick 8818   Suburb: connected
      tick 10818  Hospital: connected
      tick 15000  Geysir: switch open
      tick 15000  TRIP Hospital: no generator on the grid
      tick 15000  TRIP Suburb: no generator on the grid
      tick 15000  TRIP swap: no generator on the grid
      """,
  )
}

test "the panel lists districts by their new numbers, each with its own lamps" with scenarios {
  expect_output(
    "--dials 20s --seed 7",
    """
      generator Geysir 60W
      district Hospital 10 houses priority 1
      district Harbour 15 houses priority 2
      district Suburb 12 houses priority 3
      at 0s lamps Suburb 30%
      at 0s valve Geysir 100%
      at 0s sync Geysir
      at 12s swap Hospital Suburb
      at 13s lamps Hospital 80%
      at 20s end
      """,
    """
      tick 0      Suburb: 30% of houses want light
      tick 0      Geysir: valve set to 100%
      tick 0      Geysir: waiting to match the grid
      tick 4818   Geysir: switch closed, and the grid is live
      tick 6818   Hospital: connected
      tick 8818   Harbour: connected
      tick 10818  Suburb: connected
      tick 12000  Hospital: priority set to 3, and Suburb's to 1
      tick 13000  Hospital: 80% of houses want light

      ── 20.000 s ────────────────────────────────────────────────────────────────────
                48        50        52          behind   0    ahead       valve  gives
      Grid      ├─────────●─────────┤ 50.05 Hz  22 W of lamps on 54 W of supply
      Geysir    ├─────────●─────────┤ 50.05 Hz  ├────────●────────┤    0°  100%   22 W

      Suburb    █ · · · █ · · · · █ █ ·                                            4 W
      Harbour   █ · · · █ █ · · █ █ █ █ █ · █                                      9 W
      Hospital  █ █ · █ █ █ █ █ █ █                                                9 W


      """,
  )
}

test "a mistake in a swap is reported with its line" with scenarios {
  (line, message) = each(
    ("at 1s swap A G", "no district is named G"),
    ("when G joins then swap B B", "B can't swap with itself"),
    (
      "at 1s swap A",
      "an order is valve NAME 50%, close NAME, sync NAME, open NAME, lamps NAME 50%, swap NAME NAME or end",
    ),
  )
  cast = "generator G 50W\ndistrict A 5 houses priority 1\ndistrict B 5 houses priority 2"
  expect_mistake("{cast}\n{line}\nat 10s end\n", 4, message)
}
