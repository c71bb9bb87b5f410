// The integer arithmetic of a turning rotor: its phase, its speed and the sine table.
import math { tau }

pub const ticks_per_second = 1000

// The counts in one turn of a rotor.
pub const turn = 1 << 32
const half_turn = turn / 2

// Where a rotor points. The counter wraps once per turn.
pub type Phase = u32

// How far one phase is ahead of another, the short way round.
pub type Angle = Int where -half_turn <= it < half_turn

// The counts that a phase advances in one tick.
pub type Speed = Int where 0 <= it < half_turn

// The speed of a rotor that turns this many hundredths of a turn in a second.
pub fn centihertz(hundredths: u16) -> Speed {
  require hundredths < 50_000

  Int(hundredths) * turn / (100 * ticks_per_second)
}

// The same, rounded up, for a limit that speeds mustn't fall below.
pub fn at_least_centihertz(hundredths: u16) -> Speed {
  require hundredths < 50_000

  (Int(hundredths) * turn).ceil_div(100 * ticks_per_second)
}

pub fn advanced(phase: Phase, speed: Speed) -> Phase {
  claim Int(result) == (Int(phase) + speed) % turn

  phase +% u32(speed)
}

pub fn lead(phase: Phase, over: Phase) -> Angle {
  claim (Int(over) + result - Int(phase)) % turn == 0
  claim result == angle_from(over, phase)

  i32.wrap(phase -% over)
}

// The same, without wrapping arithmetic.
pub spec fn angle_from(start: Int, end: Int) -> Int {
  apart = end - start
  if apart >= half_turn { apart - turn } else if apart < -half_turn { apart + turn } else { apart }
}

// The sine of a quarter turn.
pub const sine_scale = 1 << 15

pub type Sine = Int where -sine_scale <= it <= sine_scale

const table_bits = 12
const table_size = 1 << table_bits
const entry_bits = 32 - table_bits

const sines = sine_table()

fn sine_table() -> [i32; table_size] {
  var entries = [i32(0); table_size]
  for entry in 0..table_size {
    exact = (tau * F64(entry) / F64(table_size)).sin() * F64(sine_scale)
    entries[entry] = i32(exact.round().to_int() else panic("a sine is finite"))
  }

  entries
}

// Looks up the nearest entry, so that leading and lagging by the same angle pull equally hard.
pub fn sine(phase: Phase) -> Sine { sines[(phase +% (1 << (entry_bits - 1))) >> entry_bits] }

pub fn cosine(phase: Phase) -> Sine { sine(phase +% u32(turn / 4)) }
