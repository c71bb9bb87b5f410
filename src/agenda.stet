// The answers that a script's rules still owe, with the next one to give at the front.
//
// A script may have any number of rules, so a search would be slow. A Heap's push may allocate.

// `rule` is a position among the script's rules, which are in the order of their lines.
pub data Answer { rule: Size, event_tick: Size, due: Int }

// A knockout tournament. The second half of `places` has one for each rule, in order. Any other
// place n holds the earlier of places 2n and 2n + 1, so place 1 holds the earliest of all.
pub type Agenda { pub readonly rules: Size, places: List<Answer?> }
  claim @places.size == 2 * @rules
  claim every place in 1..@rules { is_decided(@places, place) }
  claim every rule in 0..@rules {
    if @places[@rules + rule] is some(answer) { answer.rule == rule }
  }

spec fn is_decided(places: [Answer?], place: Int) -> Bool {
  0 <= 2 * place < places.size - 1
    and places[place] == earlier(places[2 * place], places[2 * place + 1])
}

pub spec fn Agenda.owed_by(self, rule: Int) -> Answer? {
  if 0 <= rule < @rules { @places[@rules + rule] } else { none }
}

// Whether one answer goes no later than another, if there is another.
spec fn leads(first: Answer?, second: Answer?) -> Bool {
  other = second else return true
  one = first else return false
  one.due < other.due or (one.due == other.due and one.rule <= other.rule)
}

pub fn Agenda.new(rules: Size) -> Agenda {
  claim result.rules == rules, every rule in 0..rules { result.owed_by(rule) is none }

  Agenda { rules, places: List.filled(2 * rules, none) }
}

// Returns the answer that's due soonest, and of those the one from the first line.
pub fn Agenda.first(self) -> Answer? {
  claim if result is some(answer) { @owed_by(answer.rule) == answer }
  claim every rule in 0..@rules { leads(result, @owed_by(rule)) } by {
    winner_leads(self, @rules + rule)
  }

  if @rules == 0 { return none }
  proof winner_is_owed(self, 1)
  @places[1]
}

// A rule owes at most one answer, so this replaces any other.
pub fn Agenda.set(edit self, rule: Size, answer: Answer?) {
  proved require rule < @rules and if answer is some(owed) { owed.rule == rule }
  claim @rules == old @rules
  claim every other in 0..@rules {
    @owed_by(other) == if other == rule { answer } else { (old self).owed_by(other) }
  }

  var place = @rules + rule
  @places[place] = answer
  while place > 1 {
    invariant every other in 1..@rules { other == place / 2 or is_decided(@places, other) }

    place /= 2
    @places[place] = earlier(@places[2 * place], @places[2 * place + 1])
  }
}

fn earlier(left: Answer?, right: Answer?) -> Answer? {
  one = left else return right
  other = right else return left
  if (one.due, one.rule) <= (other.due, other.rule) { left } else { right }
}

proof fn winner_leads(agenda: Agenda, place: Int) {
  require 1 <= place < 2 * agenda.rules
  decreases place
  claim leads(agenda.places[1], agenda.places[place])

  if place > 1 { winner_leads(agenda, place / 2) }
}

proof fn winner_is_owed(agenda: Agenda, place: Int) {
  require 1 <= place < 2 * agenda.rules
  decreases 2 * agenda.rules - place
  claim if agenda.places[place] is some(answer) { agenda.owed_by(answer.rule) == answer }

  if place < agenda.rules {
    winner_is_owed(agenda, 2 * place)
    winner_is_owed(agenda, 2 * place + 1)
  }
}
