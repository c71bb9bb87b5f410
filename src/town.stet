// The districts in priority order, and the relays that disconnect and reconnect them.
import ./district { District }
import ./generator { Percent }
import ./grid { Grid }
import ./rotor { Speed, at_least_centihertz }

const overload_percent = 150
pub const trip_speed = at_least_centihertz(4850)
pub const reconnect_speed = at_least_centihertz(4900)

// How long the grid has to be able to carry a district before it's connected.
const settle_ticks = 2000

// Why a district was cut off. `demand` is the town's load just before, in watts.
pub type Shortage =
  | dead_grid
  | overload(demand: Size, rating: Int)
  | slowed(demand: Size, supply: Size, speed: Speed)

// Why the next district can't be connected yet. `demand` includes that district's lamps.
pub type Hold = dead_grid | too_little(demand: Size, supply: Size) | too_slow(speed: Speed)

// The first `served` districts are connected, and no others. There's no switch for each district,
// so that one can't be dark while a less important one is lit.
//
// A district's place is where it stands now. Its id is the place that it started in.
pub type Town {
  pub readonly districts: List<District>,  // The most important is first.
  pub readonly ids: List<Size>,            // By place.
  pub readonly places: List<Size>,         // By id.
  pub readonly served: Size = 0,
  settled_for: Size = 0,
} where served <= districts.size
  claim is_ranked(@districts)
  claim @ids.size == @districts.size, @places.size == @districts.size
  claim every place, id in @ids { id < @places.size and @places[id] == place }
  claim every id, place in @places { place < @ids.size and @ids[place] == id }

  // No two districts share a priority.
  claim every j in 0..@districts.size {
    every i in 0..j { @districts[i].priority != @districts[j].priority }
  }

  // No district is dark while a less important one is connected.
  claim every lit in 0..@served {
    every dark in @served..@districts.size { @districts[lit].priority < @districts[dark].priority }
  }

pub spec fn is_ranked(districts: [District]) -> Bool {
  every j in 0..districts.size {
    every i in 0..j { districts[i].priority < districts[j].priority }
  }
}

pub fn Town.new(take districts: List<District>) -> Town {
  proved require is_ranked(districts)

  ids = List.filled_by(districts.size, place => Size(place))
  Town { districts, ids, places: ids }
}

pub fn Town.district(self, id: Size) -> read District { @districts[@places[id]] }

pub fn Town.is_connected(self, id: Size) -> Bool { @places[id] < @served }

// Trades two districts' priorities, and returns true. If just one of them is connected, that would
// leave a district dark while a less important one is lit, so it returns false and changes nothing.
pub fn Town.swap(edit self, first: Size, second: Size) -> Bool {
  require first != second
  claim result == ((old self).is_connected(first) == (old self).is_connected(second))
  claim if result { has_swapped(old self, self, first, second) } else { identical(self, old self) }
  claim @served == old @served

  // A district keeps all else, down to the choices that its houses have yet to make.
  claim every id in 0..@districts.size {
    identical(@district(id), (old self).district(id).with_priority(@district(id).priority))
  }

  // The wait starts again just if another district is now the next to be connected.
  claim @settled_for
    == if @ids.get(@served) == (old @ids).get(@served) { old @settled_for } else { 0 }

  if @is_connected(first) != @is_connected(second) { return false }

  (one, other) = (@places[first], @places[second])
  if one == @served or other == @served { @settled_for = 0 }

  // The numbers stay in their places, and all else moves.
  @districts.edit_two(one, other, (a, b) => swap(edit a.priority, edit b.priority))
  @districts.swap(one, other)
  @ids.swap(one, other)
  @places.swap(first, second)
  true
}

pub fn Town.set_chance(edit self, id: Size, chance: Percent) {
  claim is_same_order(old self, self), @settled_for == old @settled_for
  claim every other in 0..@districts.size {
    @district(other).chance == if other == id { chance } else { (old self).district(other).chance }
  }

  @districts[@places[id]].chance = chance
}

// The watts that the first `count` districts want.
fn Town.demand_of(self, count: Size) -> Size {
  require count <= @districts.size

  @districts[..count].sum(district => district.watts)
}

pub fn Town.demand(self) -> Size {
  claim result == @districts[..@served].sum(district => district.watts)

  @demand_of(@served)
}

fn shortage(demand: Size, reading: Grid?) -> Shortage? {
  live = reading else return :dead_grid
  if demand <= live.supply { return none }

  // Waiting for the rotors to slow under such a load would stall them.
  if demand * 100 > live.rating * overload_percent { return :overload(demand, live.rating) }
  if live.speed < trip_speed { :slowed(demand, live.supply, live.speed) } else { none }
}

// If supply has fallen short, disconnects the least important district that's still connected, and
// returns why.
pub fn Town.trip(edit self, reading: Grid?) -> Shortage? {
  claim @served == old @served - if result is none { 0 } else { 1 }
  claim identical(@districts, old @districts), @places == old @places
  claim (result is not none) == (old @served > 0 and is_short((old self).demand(), reading))
  claim @settled_for == if result is none { old @settled_for } else { 0 }
  claim if result is some(cause) { is_true(cause, (old self).demand(), reading) }

  // Nobody is left in the dark while there's enough for them.
  claim if reading is some(live) and (old self).demand() <= live.supply { result is none }

  if @served == 0 { return none }
  cause = try shortage(@demand(), reading)
  @served -= 1
  @settled_for = 0
  cause
}

// Whether a speed is below 48.5 Hz.
spec fn is_slow(speed: Int) -> Bool { speed * 1000 * 10 < 485 * 4_294_967_296 }

pub spec fn is_short(demand: Int, reading: Grid?) -> Bool {
  live = reading else return true
  demand > live.supply and (2 * demand > 3 * live.rating or is_slow(live.speed))
}

// Whether a cause, and each figure in it, describes the grid and the town's load.
pub spec fn is_true(cause: Shortage, load: Int, reading: Grid?) -> Bool {
  live = reading else return cause is :dead_grid
  match cause {
    :dead_grid => false
    :overload(demand, rating) => demand == load and rating == live.rating and 2 * load > 3 * rating
    :slowed(demand, supply, speed) => demand == load
      and supply == live.supply
      and speed == live.speed
      and load > supply
      and is_slow(speed)
  }
}

// Returns what keeps the most important dark district from being connected.
pub fn Town.hold(self, reading: Grid?) -> Hold? {
  require @served < @districts.size
  claim (result is none) == has_room(self, reading)

  live = reading else return :dead_grid
  demand = @demand_of(@served + 1)
  if demand > live.supply { return :too_little(demand, live.supply) }
  if live.speed < reconnect_speed { :too_slow(live.speed) } else { none }
}

fn Town.can_grow(self, reading: Grid?) -> Bool {
  @served < @districts.size and @hold(reading) is none
}

// Connects the most important dark district if its time has come, and returns whether it did.
pub fn Town.reconnect(edit self, reading: Grid?) -> Bool {
  claim @served == old @served + Int(result)
  claim identical(@districts, old @districts), @places == old @places

  claim result == is_due(old self, reading)
  claim @settled_for == if result { 0 } else { old @settled_for }

  // Lighting a district never puts the others at risk.
  claim if result { reading is some(live) and @demand() <= live.supply }

  if @settled_for < settle_ticks or not @can_grow(reading) { return false }
  @served += 1
  @settled_for = 0
  true
}

// Lets one tick pass.
pub fn Town.step(edit self, reading: Grid?) {
  claim @served == old @served, is_same_order(old self, self)
  claim @settled_for == if has_room(old self, reading) { old @settled_for + 1 } else { 0 }

  @settled_for = if @can_grow(reading) { @settled_for + 1 } else { 0 }
  for edit district in @districts { district.step() }
}

// Whether a district is dark, and a grid at 49 Hz or more could carry it along with the lit ones.
spec fn has_room(town: Town, reading: Grid?) -> Bool {
  live = reading else return false
  town.served < town.districts.size
    and town.districts[..town.served + 1].sum(district => district.watts) <= live.supply
    and live.speed * 1000 >= 49 * 4_294_967_296
}

// Whether there has been room for the next district for 2 s in a row, and still is.
pub spec fn is_due(town: Town, reading: Grid?) -> Bool {
  town.settled_for >= 2000 and has_room(town, reading)
}

// Whether two districts have each other's priorities, the rest have their own, and each has the
// same name and switch.
pub spec fn has_swapped(before: Town, after: Town, first: Size, second: Size) -> Bool {
  count = before.districts.size
  after.districts.size == count and first < count and second < count and every id in 0..count {
    giver = if id == first { second } else if id == second { first } else { id }
    after.district(id).priority == before.district(giver).priority
      and after.district(id).name == before.district(id).name
      and after.is_connected(id) == before.is_connected(id)
  }
}

// Whether each district has the same place, name and priority.
pub spec fn is_same_order(before: Town, after: Town) -> Bool {
  before.places == after.places and every i, was in before.districts {
    was.name == after.districts[i].name and was.priority == after.districts[i].priority
  }
}
