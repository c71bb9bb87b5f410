import server/scenarios
import ./generator { Percent, Rating }
import ./main { expect_last_panel }
import ./script
import ./show { Show }
import ./station { entries_until }

const cast = """
  generator Geysir 50W
  generator Þeistareykir 20W
  district Hospital 8 houses priority 1
  district Harbour 32 houses priority 2
  district Suburb 9 houses priority 3
  district Farms 2 houses priority 4
  at 0s lamps Harbour 100%
  at 0s lamps Suburb 100%
  at 0s valve Geysir 100%
  at 0s sync Geysir
  at 0s valve Þeistareykir 100%
  """

fn picture_at(time: Str, orders: Str = "") -> Text {
  last_picture("{cast}\n{orders}\nat {time} end")
}

fn last_station(text: Str) -> Station {
  var played = Show.new(script.parse(text), 1, 1 << 40)
  while played.next() is not none {}
  played.station
}

fn last_picture(text: Str) -> Text { draw(last_station(text)).join("\n") }

test dial {
  0, 10, 2   => "├─●─┤"
  4, 10, 2   => "├─●─┤"
  -6, 10, 2  => "├●┼─┤"
  20, 10, 2  => "├─┼─●"
  25, 10, 2  => "├─┼─▶"
  -99, 10, 2 => "◀─┼─┤"
}

test "the whole panel" {
  expect picture_at("20s") == """
    ── 20.000 s ────────────────────────────────────────────────────────────────────
                  48        50        52          behind   0    ahead       valve  gives
    Grid          ├──────●──┼─────────┤ 49.33 Hz  38 W of lamps on 45 W of supply
    Geysir        ├──────●──┼─────────┤ 49.33 Hz  ├────────●────────┤    0°  100%   38 W
    Þeistareykir  ├─────────┼───●─────┤ 50.80 Hz  ├──●─────┼────────┤ -115°  100%      -
                  open: 1.47 Hz fast; try the valve at 11%

    Hospital      █ · ▓ · █ █ █ ▓                                                    6 W
    Harbour       █ █ ▓ ▓ █ █ █ ▓ ▓ █ █ ▓ ▓ █ █ ▓ ▓ █ █ ▓ ▓ █ █ █ ▓ ▓ █ █ ▓ ▓       32 W
                  █ █
    Suburb        _ _ _ _ _ _ _ _ _                                                    -
                  dark: it would take 47 W in all, and the supply is 45 W
    Farms         _ _                                                                  -
                  dark: Suburb comes first
    """
}

test "a dead grid says why each generator is off, and why the town is dark" {
  picture = picture_at("2s")
  expect picture.contains("Grid          dead\n")
  expect picture.contains("waiting: at 18.96 Hz, and a dead grid needs 49 to 51 Hz")
  expect picture.count("dark: no generator on the grid") == 4
}

test "following the advice on the valve gets a generator onto the grid" {
  orders = "at 20s valve Þeistareykir 11%\nat 20s sync Þeistareykir"
  expect picture_at("20s").contains("try the valve at 11%")
  expect not picture_at("40s", orders).contains("waiting")
}

// Geysir carries a steady town, and Hekla is off the grid. From this second on, a visitor syncs
// Hekla, reads the panel every 5 s and does as it says. Returns whether it joins within 90 s.
fn joins_as_advised(geysir: Percent, lamps: Size, hekla: Percent, second: Size) -> Bool {
  var station = last_station("""
    generator Geysir 1000W
    generator Hekla 30W
    district Town {max(lamps, 1)} houses priority 1
    at 0s lamps Town 0%
    at 0s valve Geysir 100%
    at 0s sync Geysir
    at 3s valve Hekla {hekla}%
    at 7s valve Geysir {geysir}%
    at 7s lamps Town {if lamps == 0 { 0 } else { 100 }}%
    at {second}s end
    """)

  expect station.town.demand() == lamps
  _ = station.obey(:sync(1))
  for _ in 0..18 {
    if draw(station).join("\n").cut_text("try the valve at ").1 is some(rest) {
      opening = rest.cut('%').0.to_int() else panic("the advice has no number")
      _ = station.obey(:valve(1, opening))
    }

    _ = entries_until(edit station, station.tick + 5000)
    if station.generators[1].switch == :closed { return true }
  }

  false
}

test joins_as_advised {
  100, 0, 0, 21   => true  // The same valve as Geysir's would never bring the phase round.
  100, 0, 100, 20 => true  // Hekla already has that valve.
  20, 100, 0, 20  => true  // The valve that holds 49 Hz takes minutes to get there from rest.
}

test "a valve that would settle just beyond 0.2 Hz is neither advised nor left alone" {
  // Geysir's dip leaves the grid steady at 48.9965 Hz. Hekla's 11% would be the best valve there,
  // if it didn't stop a little high on its way down.
  orders = """
    generator Geysir 980W
    generator Hekla 30W
    district Town 882 houses priority 1
    district Farm 1 house priority 2
    at 0s lamps Town 0%
    at 0s lamps Farm 0%
    at 0s valve Geysir 100%
    at 0s sync Geysir
    at 0s valve Hekla 100%
    at 7s lamps Town 100%
    at 300s lamps Farm 100%
    at 330s valve Geysir 99%
    at 330.012s valve Geysir 100%
    at 340s valve Hekla {each(11, 100)}%
    at 340s sync Hekla
    """
  expect last_picture("{orders}\nat 370s end").contains("; try the valve at 10%")
  expect not last_picture("{orders}\nat 370s valve Hekla 10%\nat 460s end").contains("waiting")
}

type Running = Int where 10 <= it <= 100
type Second = Int where 15 <= it <= 30

test "the advice gets any generator onto any steady grid that carries its lamps" (
  geysir: Running,
  load: Percent,
  hekla: Percent,
  second: Second,
) {
  set_time_limit(120s)
  supply = 10 * (geysir - 10)
  expect joins_as_advised(geysir, supply * load / 100, hekla, second)
}

test "lamps are steady on a strong grid, and flicker on a strained one" {
  expect not picture_at("8.5s").contains("▓")

  harbour = ["20s", "20.1s"].map(time => {
    "{picture_at(time).lines().first_where(line => line.starts_with("Harbour")) else ""}"
  })

  expect harbour.all(row => row.contains("▓") and row.contains("█"))
  expect harbour[0] != harbour[1]
}

// Two machines start together, and light the districts by tick 12,818.
const pair = """
  generator Geysir 50W
  generator Hekla 50W
  district Hospital 8 houses priority 1
  district Harbour 8 houses priority 2
  district Suburb 8 houses priority 3
  district Farms 8 houses priority 4
  at 0s valve Geysir 100%
  at 0s valve Hekla 100%
  at 0s sync Geysir
  at 0s sync Hekla
  """

test "the panel shows just the connected districts as lit, and that the next is coming" {
  lit = each(0..=4)
  picture = last_picture("{pair}\nat {5 + 2 * lit}s end")
  expect picture.count("_ _ _ _ _ _ _ _") == 4 - lit
  expect picture.count("dark: ") == 4 - lit
  expect picture.contains("dark: about to be connected") == (lit < 4)
}

test "the machine with more steam runs ahead, and carries the other" {
  picture = last_picture("{pair}\nat 14s valve Hekla 12%\nat 15s end")
  expect picture.contains("23 W of lamps on 46 W of supply\n")
  expect picture.contains("    7°  100%   24 W\n")
  expect picture.contains("   -7°   12%   -1 W\n")
}

test "a large machine's watts don't run into its valve" {
  picture = last_picture("""
    generator Geysir 10000W
    generator Hekla 10000W
    district Town 10000 houses priority 1
    at 0s lamps Town 100%
    at 0s valve Geysir 100%
    at 0s valve Hekla 100%
    at 0s sync Geysir
    at 0s sync Hekla
    at 10s open Hekla
    at 10s end
    """)
  expect picture.contains("    0° 100% 10000 W\n")
}

type Load = Int where 0 <= it <= 150
type Swing = Int where -90 <= it <= 90

test "a generator's figures stay apart and within 80 columns, at any size and load" (
  rating: Rating,
  valve: Percent,
  load: Load,
  swing: Swing,
) {
  steady = Generator { name: "Geysir", rating: 10_000, speed: rated_speed, switch: :closed }
  machine = Generator { ..steady, rating, valve, phase: grid.degrees(swing) }
  panel = Panel { name_width: 8, reading: grid.survey([steady, machine]), strain: 0 }
  row = panel.generator_row(machine, (10_000 + rating) * load / 100)
  expect row.words().list() is ["Geysir", _, "50.00", "Hz", _, angle, opening, watts, "W"]
    and angle.trim_suffix("°").to_int() is not none
    and opening == "{valve}%"
    and watts.to_int() is not none
  expect row.char_count() <= 80
}

test "a machine that has only just left the grid is ready to close" {
  expect last_picture("{pair}\nat 14s open Hekla\nat 14s end").contains("open: ready to close\n")
}

test "machines that swing against each other strain a grid whose own speed is fine" {
  swinging = [u16(4990), 5010].map(hundredths => Generator {
    name: "G",
    rating: 50,
    speed: centihertz(hundredths),
    switch: :closed,
  })

  live = grid.survey(swinging) else panic("the grid is dead")
  expect speed_text(live.speed) == "50.00 Hz"
  expect speed_text(strain(live, swinging)) == "1.00 Hz"
}

test "a district that has supply enough is told to wait for the grid's speed" with scenarios {
  expect_last_panel(
    """
      generator Þeistareykir 50W
      generator Hekla 30W
      district Hospital 32 houses priority 1
      district Harbour 12 houses priority 2
      district Farms 2 houses priority 3
      at 0s lamps Hospital 100%
      at 0s lamps Harbour 100%
      at 0s lamps Farms 100%
      at 0s valve Þeistareykir 100%
      at 0s sync Þeistareykir
      at 10s valve Þeistareykir 80%
      at 10.6s valve Þeistareykir 100%
      at 10.62s end
      """,
    """
      tick 0      Hospital: 100% of houses want light
      tick 0      Harbour: 100% of houses want light
      tick 0      Farms: 100% of houses want light
      tick 0      Þeistareykir: valve set to 100%
      tick 0      Þeistareykir: waiting to match the grid
      tick 4818   Þeistareykir: switch closed, and the grid is live
      tick 6818   Hospital: connected
      tick 9505   Harbour: connected
      tick 10000  Þeistareykir: valve set to 80%
      tick 10235  TRIP Harbour: supply short, 35 W for 44 W of lamps, at 48.49 Hz
      tick 10600  Þeistareykir: valve set to 100%

      ── 10.620 s ────────────────────────────────────────────────────────────────────
                    48        50        52          behind   0    ahead       valve  gives
      Grid          ├────●────┼─────────┤ 48.91 Hz  32 W of lamps on 45 W of supply
      Þeistareykir  ├────●────┼─────────┤ 48.91 Hz  ├────────●────────┤    0°  100%   32 W
      Hekla         ◀─────────┼─────────┤  0.00 Hz  ├────────●────────┤    1°    0%      -
                    open: 48.91 Hz slow; try the valve at 100%

      Hospital      █ ▓ ▒ ▓ █ ▓ ▒ ▓ █ █ ▓ ▒ ▓ █ ▓ ▒ ▓ █ ▓ ▒ ▓ █ ▓ ▒ ▓ █ █ ▒ ▒ █       32 W
                    █ ▓
      Harbour       _ _ _ _ _ _ _ _ _ _ _ _                                              -
                    dark: the grid is at 48.91 Hz, and has to reach 49 Hz
      Farms         _ _                                                                  -
                    dark: Harbour comes first
      """,
  )
}
