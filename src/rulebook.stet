// A script's `when` and `once` lines: which of them are listening, and which owe an answer.
import ./agenda { Agenda, Answer }
import ./crossing { Crossing }
import ./generator { Generator }
import ./grid { Grid }
import ./station { Entry, Event, Order }

pub type Subject = generator(Size) | district(Size)

// The event that a rule listens for.
pub type Trigger = joins(Subject) | trips(Subject) | crosses(Crossing)

// An answer never comes on its event's own tick, so rules can't hold the clock still.
pub type Delay = Size where it >= 1

pub data Rule {
  line: Size,
  words: Text,  // The trigger, as the script put it.
  trigger: Trigger,
  delay: Delay,
  order: Order,
  is_once: Bool,
}

pub type Rulebook {
  pub readonly rules: List<Rule>,
  is_listening: List<Bool>,
  agenda: Agenda,
  speed_rules: List<Size>,  // Only these cost anything on a tick when no switch moves.
  could_cross: List<Bool>,  // Whether a rule's speed was there to read last tick, and not beyond.
}

pub fn Rulebook.new(take rules: List<Rule>) -> Rulebook {
  var speed_rules = List<Size>()
  for index, rule in rules {
    if rule.trigger is :crosses(_) { speed_rules.push(index) }
  }

  Rulebook {
    is_listening: List.filled(rules.size, true),
    agenda: Agenda.new(rules.size),
    speed_rules,
    could_cross: List.filled(rules.size, false),
    rules,
  }
}

pub fn Rulebook.has_speed_rules(self) -> Bool { not @speed_rules.is_empty() }

pub fn Rulebook.next_answer(self) -> Answer? { @agenda.first() }

// Crosses off the next answer, and returns its order. From here on, a `when` listens again.
pub fn Rulebook.give(edit self, answer: Answer) -> Order {
  @agenda.set(answer.rule, none)
  @is_listening[answer.rule] = not @rules[answer.rule].is_once
  @rules[answer.rule].order
}

// Tells the rules of an entry in the log.
pub fn Rulebook.hear(edit self, entry: Entry) {
  trigger = trigger_of(entry.event) else return
  for index in 0..@rules.size {
    if @rules[index].trigger == trigger { @notify(index, entry.tick) }
  }
}

fn trigger_of(event: Event) -> Trigger? {
  match event {
    :closed(index, _) => :joins(:generator(index))
    :district_connected(index) => :joins(:district(index))
    :generator_tripped(index, _) => :trips(:generator(index))
    :district_tripped(index, _) => :trips(:district(index))
    else => none
  }
}

// Tells the rules of a tick's speeds. Call it once for each tick, when its switching is done.
pub fn Rulebook.read_speeds(edit self, tick: Size, generators: [Generator], reading: Grid?) {
  for at in 0..@speed_rules.size {
    rule = @speed_rules[at]
    :crosses(crossing) = @rules[rule].trigger else panic("a speed rule has a crossing")
    is_beyond = crossing.is_beyond(generators, reading)
    if @could_cross[rule] and is_beyond == true { @notify(rule, tick) }
    @could_cross[rule] = is_beyond == false
  }
}

// Tells one rule that its event has happened.
fn Rulebook.notify(edit self, rule: Size, tick: Size) {
  if not @is_listening[rule] { return }
  @is_listening[rule] = false
  @agenda.set(rule, Answer { rule, event_tick: tick, due: tick + @rules[rule].delay })
}
