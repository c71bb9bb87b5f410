// A row of houses, each of which turns its one-watt lamp on and off.
import random
import ./generator { Percent }

// Every house is drawn on the panel, and a short script mustn't be able to fill the memory.
pub const max_houses = 10_000

pub type Houses = Int where 1 <= it <= max_houses

const usual_chance = 60

// The houses take turns to choose afresh, and each gets one turn in this many ticks.
const round_ticks = 4000

pub type District {
  pub readonly name: Text,
  pub priority: Int,               // The lower the number, the more it matters.
  pub readonly lamps: List<Bool>,  // Whether each is switched on, even if it has no power.
  pub readonly watts: Size,
  pub chance: Percent = usual_chance,  // How likely a house is to choose light.
  rng: random.Rng,
  next_house: Size = 0,
  turns_due: Size = 0,  // A turn is `round_ticks` of these.
}
  claim @watts == @lamps.count(is_on => is_on)

pub fn District.new(name: Str, priority: Int, houses: Houses, take rng: random.Rng) -> District {
  lamps = List.filled_by(houses, _ => rng.below(100) < usual_chance)
  District { name, priority, watts: lamps.count(is_on => is_on), lamps, rng }
}

pub spec fn District.with_priority(self, priority: Int) -> District {
  District { ..self, priority }
}

// Lets one tick pass.
pub fn District.step(edit self) {
  @turns_due += @lamps.size
  while @turns_due >= round_ticks {
    @turns_due -= round_ticks
    is_on = @rng.below(100) < @chance
    @watts += Int(is_on) - Int(@lamps[@next_house])
    @lamps[@next_house] = is_on
    @next_house = (@next_house + 1) % @lamps.size
  }
}
