import math { tau }
import ./generator { Percent, Rating, in_hertz }
import ./rotor { turn }

pub fn degrees(whole: Int) -> Phase { u32.wrap(whole * turn / 360) }

fn connected(rating: Rating, valve: Percent, hundredths: u16, angle: Int) -> Generator {
  speed = centihertz(hundredths)
  Generator { name: "G", rating, valve, speed, phase: degrees(angle), switch: :closed }
}

fn live(generators: [Generator]) -> Grid { survey(generators) else panic("the grid is dead") }

test "a grid with no closed switch is dead" {
  expect survey([]) is none
  expect survey([Generator { name: "G", rating: 60, valve: 100 }]) is none
}

test "the grid's speed and phase are weighted means, even across the wrap" {
  grid = live([
    Generator { name: "Idle", rating: 500, valve: 100, phase: degrees(180) },
    connected(10, 100, 5040, 350),
    connected(30, 50, 5000, 10),
  ])

  expect (grid.rating, grid.supply) == (40, 21)
  expect in_hertz(grid.speed).to_fixed(3) == "50.100"
  expect lead(grid.phase, degrees(5)).abs() < 4
}

test "every connected machine counts toward the phase, whichever is listed first" {
  var generators = [
    connected(10, 100, 5000, 340),
    connected(20, 100, 5000, 25),
    connected(30, 100, 5000, 0),
  ]
  generators.swap(0, each(0..3))
  generators.swap(1, each(1..3))
  expect lead(live(generators).phase, degrees(5)).abs() < 4
}

test "the largest station's sums fit" {
  var generators = List.filled(max_generators, connected(10_000, 100, 49_999, 180))
  generators[0].phase = 0
  expect live(generators).supply == 90_000_000
}

type Hundredths = u16 where 4900 <= it <= 5100
type Degrees = Int where -20 <= it <= 20
data Sample { rating: Rating, valve: Percent, hundredths: Hundredths, angle: Degrees }
type Samples = List<Sample> where 1 <= it.size <= 5

fn machines(samples: Samples) -> List<Generator> {
  samples.map(each_one => {
    connected(each_one.rating, each_one.valve, each_one.hundredths, each_one.angle)
  })
}

// The plain version: every pair of machines, in floating point, as a share of the rating.
fn plain_pull(machine: Generator, generators: [Generator]) -> F64 {
  var total = 0.0
  for other in generators {
    angle = tau * (F64(machine.phase) - F64(other.phase)) / F64(turn)
    slip = in_hertz(machine.speed) - in_hertz(other.speed)
    total += F64(other.rating) * (2.0 * angle.sin() + slip / 3.0)
  }

  total / F64(generators.sum(other => other.rating))
}

test "the pull agrees with a plain sum over every pair" (samples: Samples) {
  generators = machines(samples)
  grid = live(generators)
  for machine in generators {
    // Two table lookups can each be off by half an entry, which is 0.0015 of a rating.
    expect (F64(grid.pull(machine)) / 50_000.0 - plain_pull(machine, generators)).abs() < 0.0032
  }
}

test "the pull makes no power, beyond its two roundings" (samples: Samples) {
  generators = machines(samples)
  grid = live(generators)
  expect generators.sum(machine => machine.rating * grid.pull(machine)).abs() <= 2 * grid.rating
}

test "connected machines fall into step, whatever their valves" (samples: Samples) {
  var generators = machines(samples)
  for _ in 0..6000 {
    grid = live(generators)
    expect generators.all(machine => lead(machine.phase, grid.phase).abs() < turn / 4)
    spin_all(edit generators, grid, grid.supply / 2)
  }

  grid = live(generators)
  expect generators.all(machine => in_hertz(machine.speed - grid.speed).abs() < 0.01)
}

// The plain version of a whole machine, in hertz, turns and shares of its rating.
data PlainMachine { rating: F64, valve: F64, steam: F64, hertz: F64, turns: F64 }

fn plain_tick(before: [PlainMachine], lamp_watts: F64) -> List<PlainMachine> {
  var total_rating = 0.0
  for machine in before { total_rating += machine.rating }
  before.map(machine => {
    var load = lamp_watts / total_rating
    for other in before {
      drag = 2.0 * (tau * (machine.turns - other.turns)).sin() + (machine.hertz - other.hertz) / 3.0
      load += drag * other.rating / total_rating
    }

    wanted = machine.valve * ((51.0 - machine.hertz) / 2.0).clamp(0.0, 1.0)
    steam = machine.steam + (wanted - machine.steam) / 256.0
    friction = 0.05 + 0.05 * machine.hertz / 50.0
    speed = machine.hertz + (steam - friction - load) * in_hertz(50_000)
    PlainMachine { ..machine, steam, hertz: speed, turns: machine.turns + speed / 1000.0 }
  })
}

test "the integer machines follow a plain floating-point model, tick by tick" (samples: Samples) {
  var generators = machines(samples)
  var plain = samples.map(sample => PlainMachine {
    rating: F64(sample.rating),
    valve: F64(sample.valve) / 100.0,
    steam: 0.0,
    hertz: F64(sample.hundredths) / 100.0,
    turns: F64(sample.angle) / 360.0,
  })

  lamp_watts = live(generators).supply / 2
  for _ in 0..3000 {
    spin_all(edit generators, survey(generators), lamp_watts)
    plain = plain_tick(plain, F64(lamp_watts))
    for i, machine in generators {
      expect (in_hertz(machine.speed) - plain[i].hertz).abs() < 0.01
    }
  }
}
