import ./generator
import ./grid { degrees }

fn machine(hundredths: u16, angle: Int) -> Generator {
  Generator {
    name: "G",
    rating: 60,
    valve: 100,
    speed: centihertz(hundredths),
    phase: degrees(angle),
  }
}

// The grid is at 50 Hz and 355°, so the window spans the wrap.
fn may_join(hundredths: u16, angle: Int) -> Bool {
  reading = grid.survey([Generator { ..machine(5000, 355), switch: :closed }])
  mismatch(machine(hundredths, angle), reading) is none
}

test may_join {
  5000, 355 => true
  5019, 4   => true
  4981, 346 => true
  5021, 355 => false
  4979, 355 => false
  5000, 6   => false
  5000, 344 => false
  5000, 175 => false
  0, 355    => false
}

// The grid's machines are at 350°, 14° and 356°, and their mean is 0°.
fn may_join_three(angle: Int) -> Bool {
  running = [350, 14, 356].map(own => Generator { ..machine(5000, own), switch: :closed })
  mismatch(machine(5000, angle), grid.survey(running)) is none
}

test may_join_three {
  9   => true
  351 => true
  11  => false
  349 => false
}

fn may_start(hundredths: u16) -> Bool { mismatch(machine(hundredths, 123), none) is none }

test may_start {
  0    => false
  4899 => false
  4901 => true
  5100 => true
  5101 => false
}

// This is the harm that the rule is there to prevent.
test "closing at the very edge of the window never jolts a machine by half of its rating" {
  running = Generator { ..machine(5000, 0), rating: each(1, 60, 10_000), switch: :closed }
  var joining = machine(each(u16(4981), 5019), 0)
  joining.phase = u32.wrap(each(-max_angle, max_angle))
  expect mismatch(joining, grid.survey([running])) is none

  var both = [running, Generator { ..joining, switch: :closed }]
  for _ in 0..1000 {
    live = grid.survey(both) else panic("the grid is dead")
    expect both.all(connected => live.pull(connected).abs() < generator.full_steam / 2)
    grid.spin_all(edit both, live, 0)
  }
}
