// A script's `when` and `once` lines: which of them are listening, and which owe an answer.
import ./agenda { Agenda, Answer }
import ./crossing { Crossing }
import ./generator { Generator }
import ./grid { Grid }
import ./station { Entry, Event, Order }

pub type Subject = generator(Size) | district(Size)

// The event that a rule listens for.
pub type Trigger = joins(Subject) | trips(Subject) | crosses(Crossing)

// An answer never comes on its event's own tick, so rules can't hold the clock still.
pub type Delay = Size where it >= 1

pub data Rule {
  line: Size,
  words: Text,  // The trigger, as the script put it.
  trigger: Trigger,
  delay: Delay,
  order: Order,
  is_once: Bool,
}

// What a speed rule needs on every tick. It could cross if last tick's reading wasn't beyond.
data Lookout { rule: Size, crossing: Crossing, could_cross: Bool = false }

pub type Rulebook {
  pub readonly rules: List<Rule>,
  is_listening: List<Bool>,
  agenda: Agenda,
  lookouts: List<Lookout>,
}

pub fn Rulebook.new(take rules: List<Rule>) -> Rulebook {
  var lookouts = List<Lookout>()
  for index, rule in rules {
    if rule.trigger is :crosses(crossing) { lookouts.push(Lookout { rule: index, crossing }) }
  }

  Rulebook {
    is_listening: List.filled(rules.size, true),
    agenda: Agenda.new(rules.size),
    lookouts,
    rules,
  }
}

// Returns the next answer to give, if this is its tick.
pub fn Rulebook.due_at(self, tick: Size) -> Answer? {
  answer = try @agenda.first()
  if answer.due == tick { answer } else { none }
}

// Crosses off an answer that's due, and returns its order. From here on, a `when` listens again.
pub fn Rulebook.give(edit self, answer: Answer) -> Order {
  @agenda.set(answer.rule, none)
  @is_listening[answer.rule] = not @rules[answer.rule].is_once
  @rules[answer.rule].order
}

// Tells the rules of an entry in the log.
pub fn Rulebook.hear(edit self, entry: Entry) {
  trigger = trigger_of(entry.event) else return
  for index in 0..@rules.size {
    if @rules[index].trigger == trigger { @notify(index, entry.tick) }
  }
}

fn trigger_of(event: Event) -> Trigger? {
  match event {
    :closed(index, _) => :joins(:generator(index))
    :district_connected(index) => :joins(:district(index))
    :generator_tripped(index, _) => :trips(:generator(index))
    :district_tripped(index, _) => :trips(:district(index))
    else => none
  }
}

// Tells the rules of a tick's speeds. Call it once for each tick, when its switching is done.
pub fn Rulebook.read_speeds(edit self, tick: Size, generators: [Generator], reading: Grid?) {
  for at in 0..@lookouts.size {
    is_beyond = @lookouts[at].crossing.is_beyond(generators, reading)
    could_cross = replace(edit @lookouts[at].could_cross, is_beyond == false)
    if could_cross and is_beyond == true { @notify(@lookouts[at].rule, tick) }
  }
}

// Tells one rule that its event has happened.
fn Rulebook.notify(edit self, rule: Size, tick: Size) {
  if not @is_listening[rule] { return }
  @is_listening[rule] = false
  @agenda.set(rule, Answer { rule, event_tick: tick, due: tick + @rules[rule].delay })
}
