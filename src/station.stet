// The whole exhibit: it obeys orders, and runs the inner loop.
//
// Each call moves at most one switch, and returns the entry for the log. So there's no buffer of
// events to allocate or to overflow, and no switch can move without being reported.
import ./district { District }
import ./generator { Fault, Generator, Percent, Switch, is_true_fault, must_trip }
import ./grid { Grid, survey }
import ./rulebook { Rulebook, has_only_heard_speeds }
import ./sync { Difference, Mismatch, is_true_mismatch, may_close }
import ./town { Shortage, Town, has_swapped, is_due, is_same_order, is_short, is_true }

// Generators are named by their indexes in the station, and districts by their ids in the town.
pub type Order =
  | valve(generator: Size, opening: Percent)
  | close(generator: Size)  // Close the switch now, or not at all.
  | sync(generator: Size)   // Close it as soon as it may be closed.
  | open(generator: Size)
  | lamps(district: Size, chance: Percent)
  | swap(first: Size, second: Size)
  | end  // The station only logs this. It's the show that stops the clock.

pub type Event =
  | valve_set(generator: Size, opening: Percent)
  | lamps_set(district: Size, chance: Percent)
  | swapped(first: Size, second: Size)
  | swap_refused(connected: Size, dark: Size)
  | waiting(generator: Size)
  | closed(generator: Size, difference: Difference?)  // It's none if the grid was dead.
  | already_closed(generator: Size)
  | refused(generator: Size, mismatch: Mismatch)
  | opened(generator: Size)
  | generator_tripped(generator: Size, cause: Fault)
  | district_tripped(district: Size, cause: Shortage)
  | district_connected(district: Size)
  | ended

pub data Entry { tick: Size, event: Event }

pub type Station {
  pub readonly tick: Size = 0,
  pub readonly generators: List<Generator>,
  pub readonly town: Town,
}

pub fn Station.new(take generators: List<Generator>, take districts: List<District>) -> Station {
  proved require town.is_ranked(districts)

  Station { generators, town: Town.new(districts) }
}

pub fn Station.obey(edit self, order: Order) -> Entry {
  claim @tick == old @tick, @town.served == old @town.served
  claim is_logged(old self, self, result), is_obeyed(self, order, result.event)
  claim closes_only_in_step(old @generators, @generators)
  claim have_same_motion(old @generators, @generators)
  claim every i, machine in @generators {
    machine.valve == (old @generators)[i].valve or (order is :valve(index, _) and index == i)
  }

  claim every id in 0..@town.districts.size {
    @town.district(id).chance == (old @town).district(id).chance
      or (order is :lamps(named, _) and named == id)
  }

  claim if order is :close(index) and may_close((old @generators)[index], survey(old @generators)) {
    @generators[index].switch == :closed
  }

  event: Event = match order {
    :valve(index, opening) => {
      @generators[index].valve = opening
      :valve_set(index, opening)
    }
    :close(index) | :sync(index) if @generators[index].switch == :closed => :already_closed(index)
    :close(index) => @try_to_close(index, survey(@generators))
    :sync(index) => {
      @generators[index].switch = :waiting
      :waiting(index)
    }
    :open(index) => {
      @generators[index].switch = :open
      :opened(index)
    }
    :lamps(id, chance) => {
      @town.set_chance(id, chance)
      :lamps_set(id, chance)
    }
    :swap(first, second) => @try_to_swap(first, second)
    :end => :ended
  }

  Entry { tick: @tick, event }
}

fn Station.try_to_close(edit self, index: Size, reading: Grid?) -> Event {
  if sync.mismatch(@generators[index], reading) is some(why) { return :refused(index, why) }
  @generators[index].switch = :closed
  :closed(index, reading.map(live => Difference.of(@generators[index], live)))
}

fn Station.try_to_swap(edit self, first: Size, second: Size) -> Event {
  if @town.swap(first, second) { return :swapped(first, second) }
  if @town.is_connected(first) {
    :swap_refused(first, second)
  } else {
    :swap_refused(second, first)
  }
}

// The inner loop. It returns as soon as a relay acts, so call it again until it returns none. By
// then the clock reads `stop` or an answer is due, and that tick's relays have yet to act, so that
// its orders go first.
pub fn Station.run_until(edit self, stop: Size, edit rulebook: Rulebook) -> Entry? {
  require @tick <= stop
  proved require rulebook.owes_none_before(@tick)
  claim never allocates
  claim never frees
  claim if result is some(entry) {
    old @tick <= @tick < stop and is_logged(old self, self, entry)
  } else {
    old @tick <= @tick <= stop
      and (@tick == stop or not rulebook.owes_none_before(@tick + 1))
      and has_same_switches(old self, self)
  }

  // The clock only moves by `step`, which waits for the relays.
  claim @tick == old @tick + Station.step.calls.size

  // So what `work_relays` claims of its events is true of every entry.
  claim if result is some(entry) { last Station.work_relays returned some(entry.event) }

  // The clock never passes an answer, and no relay acts ahead of one.
  claim rulebook.owes_none_before(if result is none { @tick } else { @tick + 1 })

  // The rules read each tick's speeds once, just as the clock is about to move.
  claim has_only_heard_speeds(old rulebook, rulebook, old @tick, @tick)
  claim Rulebook.read_speeds.calls.size == @tick - old @tick
  claim before Station.step(station, reading) {
    last Rulebook.read_speeds(_, tick, generators, seen) returned _
      and tick == station.tick
      and generators == station.generators
      and seen == reading
  }

  while @tick < stop and rulebook.due_at(@tick) is none {
    reading = survey(@generators)
    if @work_relays(reading) is some(event) { return Entry { tick: @tick, event } }
    rulebook.read_speeds(@tick, @generators, reading)
    @step(reading)
  }

  none
}

// Lets one of this tick's relays act, without moving the clock. Returns none once they all have.
pub fn Station.settle(edit self) -> Entry? {
  claim @tick == old @tick
  claim if result is some(entry) {
    is_logged(old self, self, entry)
  } else {
    identical(self, old self) and is_settled(self, survey(@generators))
  }

  claim if result is some(entry) { last Station.work_relays returned some(entry.event) }

  event = try @work_relays(survey(@generators))
  Entry { tick: @tick, event }
}

// The generators go first, since one that joins, or stops being a burden, may save a district.
fn Station.work_relays(edit self, reading: Grid?) -> Event? {
  proved require reading == survey(@generators)
  claim @tick == old @tick
  claim closes_only_in_step(old @generators, @generators)
  claim have_same_motion(old @generators, @generators)
  claim every i, machine in @generators { machine.valve == (old @generators)[i].valve }
  claim if result is some(event) {
    is_reported(old self, self, event) and has_true_cause(self, event)
  }

  claim if result is some(:district_tripped(_, cause)) {
    is_true(cause, (old @town).demand(), reading)
  }

  claim if result is some(:generator_tripped(index, cause)) {
    is_true_fault(cause, (old @generators)[index])
  }

  claim if result is some(:district_connected(_)) { is_due(old @town, reading) }

  claim result is not some(:ended | :swapped(_, _))

  // A switch never closes by itself unless the script has asked for that.
  claim if result is some(:closed(index, _)) { (old @generators)[index].switch == :waiting }

  claim if result is none { identical(self, old self) and is_settled(self, reading) }

  for index in 0..@generators.size {
    cause = @generators[index].fault() else continue
    @generators[index].switch = :open
    return :generator_tripped(index, cause)
  }

  ready = @generators.find_where(machine => {
    machine.switch == :waiting and sync.mismatch(machine, reading) is none
  })

  if ready is some(index) { return @try_to_close(index, reading) }
  if @town.trip(reading) is some(cause) { return :district_tripped(@town.ids[@town.served], cause) }
  if @town.reconnect(reading) { return :district_connected(@town.ids[@town.served - 1]) }
  none
}

fn Station.step(edit self, reading: Grid?) {
  proved require reading == survey(@generators)

  // Time never moves on while a relay still has to act.
  proved require is_settled(self, reading)
  claim @tick == old @tick + 1, has_same_switches(old self, self)
  claim grid.have_turned(old @generators, @generators, reading, (old @town).demand())
  claim before Town.step(_, seen) { seen == reading }
  claim Town.step.calls.size == 1

  grid.spin_all(edit @generators, reading, @town.demand())
  @town.step(reading)
  @tick += 1
}

// Whether an order has had its effect, and the event says so.
pub spec fn is_obeyed(station: Station, order: Order, event: Event) -> Bool {
  generators = station.generators
  match order {
    :valve(index, opening) =>
      event == :valve_set(index, opening) and generators.get(index)?.valve == opening
    :close(index) => match event {
      :closed(which, _) | :already_closed(which) =>
        which == index and generators.get(index)?.switch == :closed
      :refused(which, why) => which == index
        and generators.get(index) is some(machine)
        and machine.switch != :closed
        and not may_close(machine, survey(generators))
        and is_true_mismatch(why, machine, survey(generators))
      else => false
    }
    :sync(index) => match generators.get(index)?.switch {
      some(:closed) => event == :already_closed(index)
      some(:waiting) => event == :waiting(index)
      else => false
    }
    :open(index) => event == :opened(index) and generators.get(index)?.switch == :open
    :lamps(id, chance) => event == :lamps_set(id, chance)
      and id < station.town.districts.size
      and station.town.district(id).chance == chance
    :swap(first, second) => first < station.town.districts.size
      and second < station.town.districts.size
      and event == match (station.town.is_connected(first), station.town.is_connected(second)) {
        (true, false) => Event.swap_refused(first, second)
        (false, true) => Event.swap_refused(second, first)
        else => Event.swapped(first, second)
      }
    :end => event == :ended
  }
}

// Whether no district or generator has to trip, and none is due to be connected.
pub spec fn is_settled(station: Station, reading: Grid?) -> Bool {
  (station.town.served == 0 or not is_short(station.town.demand(), reading))
    and not is_due(station.town, reading)
    and every machine in station.generators {
      not must_trip(machine) and not (machine.switch == :waiting and may_close(machine, reading))
    }
}

spec fn closes_only_in_step(before: [Generator], after: [Generator]) -> Bool {
  before.size == after.size and every i in 0..before.size {
    if before[i].switch != :closed and after[i].switch == :closed {
      may_close(before[i], survey(before))
    }
  }
}

// Only time moves a rotor, or counts how long it has been driven.
spec fn have_same_motion(before: [Generator], after: [Generator]) -> Bool {
  before.size == after.size and every i in 0..before.size {
    after[i] == Generator { ..before[i], valve: after[i].valve, switch: after[i].switch }
  }
}

pub spec fn has_same_switches(before: Station, after: Station) -> Bool {
  before.town.served == after.town.served
    and is_same_order(before.town, after.town)
    and before.generators.size == after.generators.size
    and every i in 0..before.generators.size {
      before.generators[i].switch == after.generators[i].switch
    }
}

// Whether an entry has the station's tick, and tells the whole truth about its switches and
// priorities.
pub spec fn is_logged(before: Station, after: Station, entry: Entry) -> Bool {
  entry.tick == after.tick
    and is_reported(before, after, entry.event)
    and has_true_cause(after, entry.event)
}

// An event only moves a switch, so its cause can still be read from the station just after it.
spec fn has_true_cause(station: Station, event: Event) -> Bool {
  match event {
    :generator_tripped(index, cause) =>
      index < station.generators.size and is_true_fault(cause, station.generators[index])
    :district_tripped(id, cause) => id < station.town.districts.size
      and is_true(
        cause,
        station.town.districts[..station.town.places[id] + 1].sum(district => district.watts),
        survey(station.generators),
      )
    :closed(index, difference) => index < station.generators.size
      and (was_in_step(station.generators, index, :open, difference)
        or was_in_step(station.generators, index, :waiting, difference))
    else => true
  }
}

// Whether a machine matched the grid, by this difference, while its switch was still as it was.
spec fn was_in_step(
  generators: [Generator],
  index: Size,
  was: Switch,
  difference: Difference?,
) -> Bool {
  machine = Generator { ..generators[index], switch: was }
  reading = survey(generators.with_item_at(index, machine))
  may_close(machine, reading) and difference == reading.map(live => Difference.of(machine, live))
}

// Whether an event accounts for every switch that moved, and every priority that changed.
spec fn is_reported(before: Station, after: Station, event: Event) -> Bool {
  (had, has) = (before.town.served, after.town.served)
  is_town_reported = match event {
    :district_tripped(id, _) => has == had - 1 and after.town.places.get(id) == has
    :district_connected(id) => has == had + 1 and after.town.places.get(id) == had
    else => has == had
  }

  is_order_reported = match event {
    :swapped(first, second) => has_swapped(before.town, after.town, first, second)
    else => is_same_order(before.town, after.town)
  }

  is_town_reported
    and is_order_reported
    and before.generators.size == after.generators.size
    and every i in 0..before.generators.size {
      (was, now) = (before.generators[i].switch, after.generators[i].switch)
      match event {
        :closed(index, _) if index == i => was != :closed and now == :closed
        :waiting(index) if index == i => was != :closed and now == :waiting
        :generator_tripped(index, _) if index == i => was == :closed and now == :open
        :opened(index) if index == i => now == :open
        else => now == was
      }
    }
}
