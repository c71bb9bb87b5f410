// The rule that a figure is rounded to the nearest, but never onto a limit that it has broken. The
// limits are written out here, and don't come from the code.
import server/scenarios
import ./advice { slow_grid }
import ./generator { Generator }
import ./main { expect_last_panel, expect_output }
import ./panel
import ./rotor { centihertz }
import ./script
import ./show { each_beat }
import ./station { Entry, Event, Station }
import ./wording

// The rule for a speed's figure, in whole numbers.
fn right_figure(speed: Speed) -> Text {
  exact = speed * 100_000  // In hundredths of a hertz, times `turn`.
  var hundredths = (exact + turn / 2) / turn
  if hundredths is 4000 | 4850 | 4900 and exact < hundredths * turn { hundredths -= 1 }
  if hundredths == 5100 and exact > hundredths * turn { hundredths += 1 }
  "{hundredths / 100}.{(hundredths % 100).zero_pad(2)}"
}

// The figures in a text that are in hertz, apart from the limits that it names.
fn speeds_in(text: Str) -> List<Text> {
  words = text.words().list()
  var figures = List<Text>()
  for at in 1..words.size {
    if words[at].starts_with("Hz") and words[at - 1].has('.') { figures.push(words[at - 1]) }
  }

  figures
}

// The panel's rows from the grid's on, for a station that has just these generators.
fn rows_for(generators: List<Generator>) -> List<Text> {
  copy panel.draw(Station.new(generators, []))[2..]
}

fn expect_one_reading(speed: Speed) {
  machine = Generator { name: "G", rating: 50, speed }
  live = rows_for([Generator { ..machine, switch: :closed }, machine])
  dead = rows_for([machine])
  station = script.parse("generator G 9W\ndistrict D 1 house priority 1\nat 0s end").station(1)
  events: List<Event> = [
    :refused(0, :cannot_start(speed)),
    :generator_tripped(0, :stalled(speed)),
    :district_tripped(0, :slowed(40, 32, speed)),
  ]

  texts = events.map(event => wording.log_line(Entry { tick: 0, event }, station))
    + [live[0], live[1], live[2], dead[1], wording.hold_text(:too_slow(speed))]
  for text in texts { expect speeds_in(text) == [right_figure(speed)] }
}

type Hundredths = Int where 0 <= it <= 6000
type Counts = Int where -50_000 <= it <= 50_000  // A little over 0.01 Hz.

test "a speed has the same figure everywhere, which is never a limit that it has broken" (
  anywhere: Hundredths,
  counts: Counts,
) {
  for hundredths in [4000, 4850, 4900, 5100, anywhere] {
    for offset in [-1, 0, 1, counts] {
      expect_one_reading(max(centihertz(u16(hundredths)) + offset, 0))
    }
  }
}

test "at each tick, all that's printed gives a lone generator and its grid the one right speed" {
  set_time_limit(120s)

  // It passes each limit off the grid. Then it joins, drops the town and stalls.
  orders = """
    generator G 30W
    district Town 5 houses priority 1
    at 0s valve G 100%
    at 7s valve G 0%
    at 19s valve G 100%
    at 19s sync G
    at 24s valve G 0%
    at 36s end
    """

  var seen = Set<Text>()
  each_beat(orders, 1, 1, (beat, played) => {
    figure = right_figure(played.station.generators[0].speed)
    text = match beat {
      :entry(entry, _) => wording.log_line(entry, played.station)
      :frame => panel.draw(played.station).join("\n")
    }

    for printed in speeds_in(text) {
      expect printed == figure
      seen.add(printed)
    }
  })

  expect ["39.99", "48.49", "48.99", "51.01"].all(figure => seen.has(figure))
}

// It carries the grid alone, at 50 Hz and 0°.
const running = Generator { name: "G", rating: 50, speed: centihertz(5000), switch: :closed }

// Counts beyond a limit, which are tried at several scales.
type Excess = Int where 1 <= it <= 1000

test "a slip beyond its limit reads at least 0.21 Hz, in a refusal and beside the advice" (
  excess: Excess,
) {
  counts = centihertz(20) + excess * each(1, 100, 10_000)
  hundredths = max((counts * 100_000 + turn / 2) / turn, 21)
  (slip, side) = each((counts, "fast"), (-counts, "slow"))
  figure = "{hundredths / 100}.{(hundredths % 100).zero_pad(2)} Hz {side}"
  expect wording.mismatch_text(:out_of_step(Difference { slip, angle: 0 }))
    == "{figure} (limit 0.2)"

  rows = rows_for([running, Generator { name: "G", rating: 50, speed: running.speed + slip }])
  expect rows[3].contains("open: {figure}; try the valve")
}

test "an angle beyond its limit reads at least 10.1° in a refusal" (excess: Excess) {
  counts = turn / 36 + excess * each(1, 1000, 1_000_000)
  tenths = max((counts * 3600 + turn / 2) / turn, 101)
  (angle, side) = each((counts, "ahead"), (-counts, "behind"))
  expect wording.mismatch_text(:out_of_step(Difference { slip: 0, angle }))
    == "{tenths / 10}.{tenths % 10}° {side} (limit 10)"
}

type Tenths = Int where -1799 <= it <= 1799

test "a dial only shows a phase beyond 10° as 10° if its generator is on the grid" (
  anywhere: Tenths,
) {
  switch = each(Switch.all)
  for tenths in [-105, -103, -100, -95, 95, 100, 103, 105, anywhere] {
    for angle in tenths * turn / 3600 - 1..=tenths * turn / 3600 + 1 {
      var whole = (angle * 360 + turn / 2).floor_div(turn)
      if switch != :closed and whole.abs() == 10 and angle.abs() * 360 > 10 * turn {
        whole += whole.sign()
      }

      // The third machine is as far the other way, so that the grid stays at 0°.
      pair = [angle, -angle].map(own => Generator { ..running, phase: u32.wrap(own), switch })
      expect rows_for([running] + pair)[2].contains(" {whole}° ")
    }
  }
}

test "a dial reads 48.99 Hz until its generator may start the grid" with scenarios {
  expect_output(
    "--dials 4817ms",
    """
      generator G 30W
      at 0s valve G 100%
      at 4.817s close G
      at 4.818s end
      """,
    """
      tick 0      G: valve set to 100%
      tick 4817   REFUSED G: at 48.99 Hz, and a dead grid needs 49 to 51 Hz

      ── 4.817 s ─────────────────────────────────────────────────────────────────────
                48        50        52          behind   0    ahead       valve  gives
      Grid      dead
      G         ├────●────┼─────────┤ 48.99 Hz                             100%      -
                open: at 48.99 Hz, and a dead grid needs 49 to 51 Hz



      ── 4.818 s ─────────────────────────────────────────────────────────────────────
                48        50        52          behind   0    ahead       valve  gives
      Grid      dead
      G         ├────●────┼─────────┤ 49.01 Hz                             100%      -
                open: ready to close



      """,
  )
}

test "a phase that keeps a generator waiting doesn't read 10° on its dial" with scenarios {
  slow_grid.expect_last_panel(
    """
      at 30s valve Hekla 12%
      at 30s sync Hekla
      at 35.952s end
      """,
    """
      tick 30000  Hekla: valve set to 12%
      tick 30000  Hekla: waiting to match the grid

      ── 35.952 s ────────────────────────────────────────────────────────────────────
                48        50        52          behind   0    ahead       valve  gives
      Grid      ├─────●───┼─────────┤ 49.27 Hz  10 W of lamps on 12 W of supply
      Geysir    ├─────●───┼─────────┤ 49.27 Hz  ├────────●────────┤    0°   50%   10 W
      Hekla     ├──────●──┼─────────┤ 49.35 Hz  ├───────●┼────────┤  -11°   12%      -
                waiting: 10.4° behind (limit 10)

      Town      █ █ ▓ ▓ █ █ ▓ ▓ █ █                                               10 W
      """,
  )
}

test "the dials read the speed that a trip gives" with scenarios {
  expect_last_panel(
    """
      generator G 30W
      district Town 20 houses priority 1
      at 0s lamps Town 100%
      at 0s valve G 100%
      at 0s sync G
      at 10s valve G 70%
      at 10.923s end
      """,
    """
      tick 0      Town: 100% of houses want light
      tick 0      G: valve set to 100%
      tick 0      G: waiting to match the grid
      tick 4818   G: switch closed, and the grid is live
      tick 6818   Town: connected
      tick 10000  G: valve set to 70%
      tick 10923  TRIP Town: supply short, 18 W for 20 W of lamps, at 48.49 Hz

      ── 10.923 s ────────────────────────────────────────────────────────────────────
                48        50        52          behind   0    ahead       valve  gives
      Grid      ├─●───────┼─────────┤ 48.49 Hz  0 W of lamps on 18 W of supply
      G         ├─●───────┼─────────┤ 48.49 Hz  ├────────●────────┤    0°   70%    0 W

      Town      _ _ _ _ _ _ _ _ _ _ _ _ _ _ _ _ _ _ _ _                              -
                dark: it would take 20 W in all, and the supply is 18 W
      """,
  )
}

test "a speed that's just above 51 Hz or below 40 Hz doesn't read as that figure" with scenarios {
  expect_last_panel(
    """
      generator G 30W
      at 0s valve G 100%
      at 10s valve G 0%
      at 6.65s close G
      at 19.991s close G
      at 19.991s end
      """,
    """
      tick 0      G: valve set to 100%
      tick 6650   REFUSED G: at 51.01 Hz, and a dead grid needs 49 to 51 Hz
      tick 10000  G: valve set to 0%
      tick 19991  REFUSED G: at 39.99 Hz, and a dead grid needs 49 to 51 Hz

      ── 19.991 s ────────────────────────────────────────────────────────────────────
                48        50        52          behind   0    ahead       valve  gives
      Grid      dead
      G         ◀─────────┼─────────┤ 39.99 Hz                               0%      -
                open: at 39.99 Hz, and a dead grid needs 49 to 51 Hz

      """,
  )
}
