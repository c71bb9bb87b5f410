// Whole runs of scripts that have `when` and `once` lines.
import server/scenarios
import ./main { expect_log, expect_mistake, expect_output }

test "a line ignores events until its order is given, and a late answer is dropped" with scenarios {
  expect_log(
    """
      generator A 30W
      when A joins then after 2s valve A 50%
      once A joins then after 2s valve A 60%
      when A joins then after 5s valve A 70%
      when A joins then after 5.001s valve A 80%
      at 0s valve A 100%
      at 5s close A
      at 5.5s open A
      at 6s close A
      at 6.5s open A
      at 7s close A
      at 7.5s open A
      at 8s close A
      at 10s end
      """,
    """
      tick 0      A: valve set to 100%
      tick 5000   A: switch closed, and the grid is live
      tick 5500   A: switch open
      tick 6000   REFUSED A: at 51.73 Hz, and a dead grid needs 49 to 51 Hz
      tick 6500   A: switch open
      tick 7000   A: switch closed, and the grid is live
      tick 7000   WHEN A joins (line 2, tick 5000)
      tick 7000   A: valve set to 50%
      tick 7000   WHEN A joins (line 3, tick 5000)
      tick 7000   A: valve set to 60%
      tick 7500   A: switch open
      tick 8000   A: switch closed, and the grid is live
      tick 10000  WHEN A joins (line 2, tick 8000)
      tick 10000  A: valve set to 50%
      tick 10000  WHEN A joins (line 4, tick 5000)
      tick 10000  A: valve set to 70%
      """,
  )
}

test "a tick's orders go first, then its answers by line, and then its relays" with scenarios {
  expect_log(
    """
      generator A 30W
      district D 10 houses priority 1
      when D trips then close A
      when D joins then after 1.182s open A
      when  D   joins then after 1.182s valve A 90%  # after the open
      when A trips then end
      once A joins then lamps D 100%
      at 0s lamps D 100%
      at 0s valve A 100%
      at 0s sync A
      at 8s valve A 80%
      at 11s end
      """,
    """
      tick 0      D: 100% of houses want light
      tick 0      A: valve set to 100%
      tick 0      A: waiting to match the grid
      tick 4818   A: switch closed, and the grid is live
      tick 4819   WHEN A joins (line 7, tick 4818)
      tick 4819   D: 100% of houses want light
      tick 6818   D: connected
      tick 8000   A: valve set to 80%
      tick 8000   WHEN D joins (line 4, tick 6818)
      tick 8000   A: switch open
      tick 8000   WHEN D joins (line 5, tick 6818)
      tick 8000   A: valve set to 90%
      tick 8000   TRIP D: no generator on the grid
      tick 8001   WHEN D trips (line 3, tick 8000)
      tick 8001   A: switch closed, and the grid is live
      tick 10001  D: connected
      """,
  )
}

pub const cut_short = """
  generator A 30W
  district Hospital 10 houses priority 1
  district Harbour 10 houses priority 2
  when Harbour joins then after 1s end
  when Harbour joins then after 1s open A
  when Hospital trips then close A
  at 0s lamps Hospital 100%
  at 0s lamps Harbour 100%
  at 0s valve A 100%
  at 0s sync A
  at 20s valve A 50%
  at 60s end
  """

pub const cut_short_output = """
  tick 0      Hospital: 100% of houses want light
  tick 0      Harbour: 100% of houses want light
  tick 0      A: valve set to 100%
  tick 0      A: waiting to match the grid
  tick 4818   A: switch closed, and the grid is live
  tick 6818   Hospital: connected
  tick 8818   Harbour: connected
  tick 9818   WHEN Harbour joins (line 4, tick 8818)
  tick 9818   the run ends
  tick 9818   WHEN Harbour joins (line 5, tick 8818)
  tick 9818   A: switch open
  tick 9818   TRIP Harbour: no generator on the grid
  tick 9818   TRIP Hospital: no generator on the grid

  ── 9.818 s ─────────────────────────────────────────────────────────────────────
            48        50        52          behind   0    ahead       valve  gives
  Grid      dead
  A         ├───────●─┼─────────┤ 49.51 Hz                             100%      -
            open: ready to close

  Hospital  _ _ _ _ _ _ _ _ _ _                                                  -
            dark: no generator on the grid
  Harbour   _ _ _ _ _ _ _ _ _ _                                                  -
            dark: no generator on the grid


  """

test "an answered end lets its tick finish, and draws the dials" with scenarios {
  expect_output("", cut_short, cut_short_output)
}

test "a standby machine answers the grid's speed, a trip, its own speed and its join"
    with scenarios {
  expect_log(
    """
      generator Geysir 40W
      generator Hekla 30W
      district Hospital 20 houses priority 1
      district Suburb 25 houses priority 2
      at 0s lamps Hospital 100%
      at 0s lamps Suburb 0%
      at 0s valve Geysir 100%
      at 0s sync Geysir
      at 12s lamps Suburb 100%
      once the grid falls below 49Hz then valve Hekla 100%
      once Suburb trips then sync Hekla
      once Hekla rises above 49.5Hz then valve Hekla 15%
      when Hekla joins then valve Hekla 100%
      when Suburb joins then after 40s end
      at 90s end
      """,
    """
      tick 0      Hospital: 100% of houses want light
      tick 0      Suburb: 0% of houses want light
      tick 0      Geysir: valve set to 100%
      tick 0      Geysir: waiting to match the grid
      tick 4818   Geysir: switch closed, and the grid is live
      tick 6818   Hospital: connected
      tick 8818   Suburb: connected
      tick 12000  Suburb: 100% of houses want light
      tick 14571  WHEN the grid falls below 49Hz (line 10, tick 14570)
      tick 14571  Hekla: valve set to 100%
      tick 15305  TRIP Suburb: supply short, 36 W for 40 W of lamps, at 48.49 Hz
      tick 15306  WHEN Suburb trips (line 11, tick 15305)
      tick 15306  Hekla: waiting to match the grid
      tick 19438  WHEN Hekla rises above 49.5Hz (line 12, tick 19437)
      tick 19438  Hekla: valve set to 15%
      tick 19447  Hekla: switch closed, 0.19 Hz slow and 1.6° ahead
      tick 19448  WHEN Hekla joins (line 13, tick 19447)
      tick 19448  Hekla: valve set to 100%
      tick 21448  Suburb: connected
      tick 48818  WHEN Suburb joins (line 14, tick 8818)
      tick 48818  the run ends
      """,
  )
}

test "a standby hears of a grid that dies by its trips line, and not by the grid's speed"
    with scenarios {
  expect_log(
    """
      generator Geysir 30W
      generator Hekla 30W
      district Hospital 7 houses priority 1
      when the grid falls below 49Hz then valve Hekla 100%
      when Hospital trips then valve Hekla 100%
      at 0s valve Geysir 100%
      at 0s sync Geysir
      at 10s open Geysir
      at 11s end
      """,
    """
      tick 0      Geysir: valve set to 100%
      tick 0      Geysir: waiting to match the grid
      tick 4818   Geysir: switch closed, and the grid is live
      tick 6818   Hospital: connected
      tick 10000  Geysir: switch open
      tick 10000  TRIP Hospital: no generator on the grid
      tick 10001  WHEN Hospital trips (line 5, tick 10000)
      tick 10001  Hekla: valve set to 100%
      """,
  )
}

test "a speed is answered as it crosses, and not when the grid starts or dies" with scenarios {
  expect_log(
    """
      generator grid 30W
      when grid falls below 50Hz then valve grid 100%
      when grid rises above 50.25Hz then valve grid 0%
      when the grid rises above 48Hz then end
      when the grid falls below 49.2Hz then end
      once the grid rises above 49.5Hz then after 1s open grid
      at 0s valve grid 100%
      at 0s sync grid
      at 8s end
      """,
    """
      tick 0      grid: valve set to 100%
      tick 0      grid: waiting to match the grid
      tick 4818   grid: switch closed, and the grid is live
      tick 4945   WHEN grid rises above 50.25Hz (line 3, tick 4944)
      tick 4945   grid: valve set to 0%
      tick 5866   WHEN the grid rises above 49.5Hz (line 6, tick 4866)
      tick 5866   grid: switch open
      tick 7347   WHEN grid falls below 50Hz (line 2, tick 7346)
      tick 7347   grid: valve set to 100%
      tick 7606   WHEN grid rises above 50.25Hz (line 3, tick 7605)
      tick 7606   grid: valve set to 0%
      """,
  )
}

test "a mistake in a rule is reported with its line, before anything runs" with scenarios {
  (rule, message) = each(
    ("when D falls below 49Hz then valve A 100%", "D is a district, and has no speed"),
    ("when A joins then after 0s valve A 100%", "0s isn't a delay of at least 0.001s"),
    (
      "once A rises above 49.125Hz then sync A",
      "49.125Hz isn't a speed from 1Hz to 60Hz, with up to two decimals",
    ),
  )
  cast = "generator A 30W\ndistrict D 10 houses priority 1"
  expect_mistake("{cast}\nat 10s end\n{rule}\n", 4, message)
}

test "a when line on a standby's speed also fires on the grid, and starves it" with scenarios {
  expect_log(
    """
      generator Geysir 40W
      generator Hekla 30W
      district Hospital 20 houses priority 1
      district Suburb 25 houses priority 2
      at 0s lamps Hospital 100%
      at 0s lamps Suburb 0%
      at 0s valve Geysir 100%
      at 0s sync Geysir
      at 12s lamps Suburb 100%
      once Suburb trips then valve Hekla 100%
      once Suburb trips then sync Hekla
      when Hekla rises above 49.5Hz then valve Hekla 15%
      when Hekla joins then valve Hekla 100%
      at 60s end
      """,
    """
      tick 0      Hospital: 100% of houses want light
      tick 0      Suburb: 0% of houses want light
      tick 0      Geysir: valve set to 100%
      tick 0      Geysir: waiting to match the grid
      tick 4818   Geysir: switch closed, and the grid is live
      tick 6818   Hospital: connected
      tick 8818   Suburb: connected
      tick 12000  Suburb: 100% of houses want light
      tick 15305  TRIP Suburb: supply short, 36 W for 40 W of lamps, at 48.49 Hz
      tick 15306  WHEN Suburb trips (line 10, tick 15305)
      tick 15306  Hekla: valve set to 100%
      tick 15306  WHEN Suburb trips (line 11, tick 15305)
      tick 15306  Hekla: waiting to match the grid
      tick 20173  WHEN Hekla rises above 49.5Hz (line 12, tick 20172)
      tick 20173  Hekla: valve set to 15%
      tick 22816  Hekla: switch closed, 0.16 Hz fast and 10.0° behind
      tick 22817  WHEN Hekla joins (line 13, tick 22816)
      tick 22817  Hekla: valve set to 100%
      tick 24817  Suburb: connected
      tick 25714  WHEN Hekla rises above 49.5Hz (line 12, tick 25713)
      tick 25714  Hekla: valve set to 15%
      tick 26474  TRIP Suburb: supply short, 37 W for 45 W of lamps, at 48.49 Hz
      tick 26833  WHEN Hekla rises above 49.5Hz (line 12, tick 26832)
      tick 26833  Hekla: valve set to 15%
      """,
  )
}
