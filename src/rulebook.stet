// A script's `when` and `once` lines: which of them are listening, and which owe an answer.
import ./agenda { Agenda, Answer }
import ./crossing { Crossing, is_past }
import ./generator { Generator }
import ./grid { Grid }
import ./station { Entry, Event, Order }

pub type Subject = generator(index: Size) | district(id: Size)

// The event that a rule listens for.
pub type Trigger = joins(Subject) | trips(Subject) | crosses(Crossing)

// An answer never comes on its event's own tick, so rules can't hold the clock still.
pub type Delay = Size where it >= 1

pub data Rule {
  line: Size,
  words: Text,  // The trigger, as the script put it.
  trigger: Trigger,
  delay: Delay,
  order: Order,
  is_once: Bool,
}

// A rule that has heard its event, at that tick, owes an answer. A `once` is spent after giving it.
pub type Stage = listening | heard(Size) | spent

// What a speed rule needs on every tick. It could cross if last tick's reading wasn't beyond.
data Lookout { rule: Size, crossing: Crossing, could_cross: Bool = false }

pub type Rulebook {
  pub readonly rules: List<Rule>,
  pub readonly stages: List<Stage>,
  agenda: Agenda,
  lookouts: List<Lookout>,
}
  claim @stages.size == @rules.size, @agenda.rules == @rules.size

  // The agenda has the answers that are owed, and no others.
  claim every rule in 0..@rules.size {
    match @agenda.owed_by(rule) {
      some(answer) => answer.rule == rule and is_owed(@rules, @stages, answer)
      none => @stages[rule] is not :heard(_)
    }
  }

  claim are_posted(@lookouts, @rules)

pub fn Rulebook.new(take rules: List<Rule>) -> Rulebook {
  claim result.rules == rules, every stage in result.stages { stage == :listening }

  // Nothing crosses at tick 0.
  claim every lookout in result.lookouts { not lookout.could_cross }

  var lookouts = List<Lookout>()
  for index, rule in rules {
    if rule.trigger is :crosses(crossing) { lookouts.push(Lookout { rule: index, crossing }) }
  }

  Rulebook {
    stages: List.filled(rules.size, :listening),
    agenda: Agenda.new(rules.size),
    lookouts,
    rules,
  }
}

// Returns the next answer to give, if this is its tick.
pub fn Rulebook.due_at(self, tick: Size) -> Answer? {
  proved require @owes_none_before(tick)
  claim if result is some(answer) {
    answer.due == tick and is_owed(@rules, @stages, answer) and @is_first(answer.rule, tick)
  } else {
    @owes_none_before(tick + 1)
  }

  answer = try @agenda.first()
  if answer.due == tick { answer } else { none }
}

// Crosses off an answer that's due, and returns its order. From here on, a `when` listens again.
pub fn Rulebook.give(edit self, answer: Answer) -> Order {
  proved require is_owed(@rules, @stages, answer)
  claim @rules == old @rules, @lookouts == old @lookouts, result == @rules[answer.rule].order
  claim @stages == (old @stages).with_item_at(answer.rule, after_answering(@rules[answer.rule]))

  @agenda.set(answer.rule, none)
  @stages[answer.rule] = if @rules[answer.rule].is_once { :spent } else { :listening }
  @rules[answer.rule].order
}

// Tells the rules of an entry in the log.
pub fn Rulebook.hear(edit self, entry: Entry) {
  claim @rules == old @rules, @lookouts == old @lookouts
  claim every i, rule in @rules { @stages[i] == after_entry((old @stages)[i], rule, entry) }

  trigger = trigger_of(entry.event) else return
  for index in 0..@rules.size {
    invariant every i, rule in @rules {
      @stages[i]
        == if i < index { after_entry((old @stages)[i], rule, entry) } else { (old @stages)[i] }
    }

    if @rules[index].trigger == trigger { @notify(index, entry.tick) }
  }
}

fn trigger_of(event: Event) -> Trigger? {
  match event {
    :closed(index, _) => :joins(:generator(index))
    :district_connected(id) => :joins(:district(id))
    :generator_tripped(index, _) => :trips(:generator(index))
    :district_tripped(id, _) => :trips(:district(id))
    else => none
  }
}

// Tells the rules of a tick's speeds. Call it once for each tick, when its switching is done.
pub fn Rulebook.read_speeds(edit self, tick: Size, generators: [Generator], reading: Grid?) {
  claim @rules == old @rules, @lookouts.size == (old @lookouts).size
  claim has_only_heard_speeds(old self, self, tick, tick + 1)
  claim every at in 0..@lookouts.size { has_read(old self, self, at, tick, generators, reading) }

  for at in 0..@lookouts.size {
    invariant every left in at..@lookouts.size {
      lookout = (old @lookouts)[left]
      @lookouts[left] == lookout and @stages[lookout.rule] == (old @stages)[lookout.rule]
    }

    is_beyond = @lookouts[at].crossing.is_beyond(generators, reading)
    could_cross = replace(edit @lookouts[at].could_cross, is_beyond == false)
    if could_cross and is_beyond == true { @notify(@lookouts[at].rule, tick) }
  }
}

// Tells one rule that its event has happened.
fn Rulebook.notify(edit self, rule: Size, tick: Size) {
  proved require rule < @rules.size
  claim @rules == old @rules, @lookouts == old @lookouts
  claim @stages == (old @stages).with_item_at(rule, after_event((old @stages)[rule], tick))

  if @stages[rule] != :listening { return }
  @stages[rule] = :heard(tick)
  @agenda.set(rule, Answer { rule, event_tick: tick, due: tick + @rules[rule].delay })
}

// Whether the answer's rule heard its event at that tick, and it's due after the rule's delay.
spec fn is_owed(rules: [Rule], stages: [Stage], answer: Answer) -> Bool {
  stages.get(answer.rule) == Stage.heard(answer.event_tick)
    and rules.get(answer.rule) is some(rule)
    and answer.due == answer.event_tick + rule.delay
}

pub spec fn Rulebook.owes_none_before(self, tick: Int) -> Bool {
  every i, rule in @rules {
    if @stages[i] is :heard(event_tick) { event_tick + rule.delay >= tick }
  }
}

// Whether no rule before the one at this position owes an answer at this tick.
pub spec fn Rulebook.is_first(self, position: Int, tick: Int) -> Bool {
  every i, rule in @rules {
    if i < position and @stages[i] is :heard(event_tick) { event_tick + rule.delay != tick }
  }
}

pub spec fn after_answering(rule: Rule) -> Stage {
  if rule.is_once { :spent } else { :listening }
}

spec fn after_event(stage: Stage, tick: Size) -> Stage {
  if stage == :listening { :heard(tick) } else { stage }
}

pub spec fn after_entry(stage: Stage, rule: Rule, entry: Entry) -> Stage {
  is_its_event = match rule.trigger {
    :joins(:generator(named)) => entry.event is :closed(index, _) and index == named
    :joins(:district(named)) => entry.event == :district_connected(named)
    :trips(:generator(named)) => entry.event is :generator_tripped(index, _) and index == named
    :trips(:district(named)) => entry.event is :district_tripped(id, _) and id == named
    :crosses(_) => false
  }

  if is_its_event { after_event(stage, entry.tick) } else { stage }
}

// Whether a rule is as it was, or was listening for a speed and heard it in the ticks `from..to`.
pub spec fn has_at_most_crossed(rule: Rule, was: Stage, now: Stage, from: Int, to: Int) -> Bool {
  now == was
    or (rule.trigger is :crosses(_)
      and was == :listening
      and now is :heard(tick)
      and from <= tick < to)
}

pub spec fn has_only_heard_speeds(before: Rulebook, after: Rulebook, from: Int, to: Int) -> Bool {
  after.rules == before.rules and every i, rule in before.rules {
    has_at_most_crossed(rule, before.stages[i], after.stages[i], from, to)
  }
}

pub proof fn hearing_adds_up(
  first: Rulebook,
  second: Rulebook,
  third: Rulebook,
  from: Int,
  via: Int,
  to: Int,
) {
  require from <= via <= to
  require has_only_heard_speeds(first, second, from, via),
    has_only_heard_speeds(second, third, via, to)
  claim has_only_heard_speeds(first, third, from, to)
}

// Whether a lookout's rule was told just if its speed crossed, and it's ready for the next tick.
spec fn has_read(
  before: Rulebook,
  after: Rulebook,
  at: Int,
  tick: Size,
  generators: [Generator],
  reading: Grid?,
) -> Bool {
  lookout = before.lookouts.get(at) else return false
  stage = before.stages.get(lookout.rule) else return false
  is_beyond = is_past(lookout.crossing, generators, reading)
  has_crossed = lookout.could_cross and is_beyond == true
  after.lookouts.get(at) == Lookout { ..lookout, could_cross: is_beyond == false }
    and after.stages.get(lookout.rule) == if has_crossed { after_event(stage, tick) } else { stage }
}

// Whether each speed rule has just one lookout, and no other rule has any.
spec fn are_posted(lookouts: [Lookout], rules: [Rule]) -> Bool {
  (every j, lookout in lookouts {
    rules.get(lookout.rule)?.trigger == Trigger.crosses(lookout.crossing)
      and every i in 0..j { lookouts[i].rule < lookout.rule }
  })
    and every i, rule in rules {
      if rule.trigger is :crosses(_) {
        any j in 0..lookouts.size { lookouts[j].rule == i }
      }
    }
}
