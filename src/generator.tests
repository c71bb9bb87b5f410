import ./rotor { turn }

pub fn in_hertz(speed: Int) -> F64 { F64(speed) * 1000.0 / F64(turn) }

fn after(take machine: Generator, seconds: Int, load: Int = 0) -> Generator {
  for _ in 0..seconds * 1000 { machine.spin(load) }
  machine
}

fn idle_speed(valve: Percent) -> Text {
  in_hertz(after(Generator { name: "G", rating: 60, valve }, 60).speed).to_fixed(2)
}

test idle_speed {
  0   => "0.00"
  5   => "0.00"
  20  => "50.00"
  25  => "50.20"
  40  => "50.50"
  100 => "50.80"
}

test "full steam brings a rotor up to speed in about five seconds" {
  machine = Generator { name: "G", rating: 60, valve: 100 }
  expect in_hertz(after(machine, 4).speed) < 45.0
  expect in_hertz(after(machine, 5).speed) > 49.0
}

test "a load slows the rotor until the governor lets in enough steam" {
  loaded = after(Generator { name: "G", rating: 60, valve: 100 }, 30, load: 20_000)
  expect in_hertz(loaded.speed).to_fixed(2) == "50.00"
}

test "with the valve shut, the steam stops altogether and the rotor coasts to rest" {
  var machine = after(Generator { name: "G", rating: 60, valve: 100 }, 10)
  machine.valve = 0
  expect after(machine, 3).steam() == 0
  expect after(machine, 30).speed > 0
  expect after(machine, 70).speed == 0
}

test "a machine that's loaded to exactly its limit recovers from a dip" {
  dipped = Generator {
    name: "G",
    rating: 60,
    valve: 100,
    steam_in_pipe: 50_000 * 256,
    speed: centihertz(4700),
  }

  expect in_hertz(after(dipped, 60, load: 45_000).speed) > 48.0
}

test "a rotor that has been run up settles at its valve's unloaded speed" {
  valve: Percent = each(10, 11, 20, 21, 66, 96, 100)
  settled = after(Generator { name: "G", rating: 60, valve, speed: rated_speed }, 30)
  expect in_hertz(settled.speed - unloaded_speed(valve)).abs() < 0.001
}

test "a small change of steam lags as much as a large one" {
  var machine = Generator { name: "G", rating: 60, valve: each(1, 3, 100) }
  for _ in 0..256 { machine.spin(0) }
  expect machine.steam() * 100 / (machine.valve * 500) == 63
}

fn fault_of(switch: Switch, speed: Speed, valve: Percent, motored_for: Size) -> Fault? {
  Generator { name: "G", rating: 60, switch, speed, valve, motored_for }.fault()
}

// 40 Hz is 171,798,691.84 counts in a tick.
test fault_of {
  :closed, 171_798_692, 100, 0   => none
  :closed, 171_798_691, 100, 0   => :stalled(171_798_691)
  :closed, rated_speed, 9, 1999  => none
  :closed, rated_speed, 9, 2000  => :motored
  :closed, rated_speed, 10, 2000 => none  // The valve was opened just in time.
  :closed, 171_798_691, 0, 2000  => :stalled(171_798_691)
  :open, 0, 0, 2000              => none
  :waiting, 0, 0, 2000           => none
}

// Each spell is a number of ticks, a valve and a load. Returns the tick of the first fault. The
// speed is held, as a large grid would hold it.
fn fault_tick(spells: [(Int, Percent, Int)]) -> Int? {
  var machine = Generator { name: "G", rating: 60, switch: :closed }, tick = 0
  for (ticks, valve, load) in spells {
    for _ in 0..ticks {
      machine.valve = valve
      machine.speed = rated_speed
      machine.spin(load)
      tick += 1
      if machine.fault() is not none { return tick }
    }
  }

  none
}

test fault_tick {
  [(9000, 9, -501)]                                    => 2000
  [(9000, 9, -500)]                                    => none  // This is just 1% of the rating.
  [(9000, 10, -5000)]                                  => none
  [(1999, 0, -5000), (1, 0, 0), (9000, 0, -5000)]      => 4000
  [(1999, 0, -5000), (1, 10, -5000), (9000, 0, -5000)] => 4000
}
