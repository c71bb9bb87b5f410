// A speed that a rule watches, and the figure that it has to pass.
import ./generator { Generator }
import ./grid { Grid }
import ./rotor { ticks_per_second, turn }

pub type Gauge = generator(Size) | grid

pub type Side = above | below

// In hundredths of a hertz.
pub type Figure = Int where 100 <= it <= 6000

pub data Crossing { gauge: Gauge, side: Side, figure: Figure }

// Returns whether the speed is strictly beyond the figure, or none if it's a dead grid's.
pub fn Crossing.is_beyond(self, generators: [Generator], reading: Grid?) -> Bool? {
  claim result == is_past(self, generators, reading)

  speed = match @gauge {
    :generator(index) => generators[index].speed
    :grid => (try reading).speed
  }

  // Both are scaled up, so that neither is rounded.
  excess = speed * ticks_per_second * 100 - @figure * turn
  match @side {
    :above => excess > 0
    :below => excess < 0
  }
}

// The same, without the code's constants.
pub spec fn is_past(crossing: Crossing, generators: [Generator], reading: Grid?) -> Bool? {
  measured = match crossing.gauge {
    :generator(index) => generators.get(index)?.speed
    :grid => reading?.speed
  }

  speed = measured else return none
  if crossing.side == :above {
    speed * 100_000 > crossing.figure * 4_294_967_296
  } else {
    speed * 100_000 < crossing.figure * 4_294_967_296
  }
}
