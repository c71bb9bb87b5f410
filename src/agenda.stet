// The answers that a script's rules still owe, with the next one to give at the front.
//
// A script may have any number of rules, so a search would be slow. A Heap's push may allocate.

// `rule` is a position among the script's rules, which are in the order of their lines.
pub data Answer { rule: Size, event_tick: Size, due: Int }

// A knockout tournament. The second half of `places` has one for each rule, in order. Any other
// place n holds the earlier of places 2n and 2n + 1, so place 1 holds the earliest of all.
pub type Agenda { pub readonly rules: Size, places: List<Answer?> }

pub fn Agenda.new(rules: Size) -> Agenda { Agenda { rules, places: List.filled(2 * rules, none) } }

// Returns the answer that's due soonest, and of those the one from the first line.
pub fn Agenda.first(self) -> Answer? {
  if @rules == 0 { none } else { @places[1] }
}

// A rule owes at most one answer, so this replaces any other.
pub fn Agenda.set(edit self, rule: Size, answer: Answer?) {
  var place = @rules + rule
  @places[place] = answer
  while place > 1 {
    place /= 2
    @places[place] = earlier(@places[2 * place], @places[2 * place + 1])
  }
}

fn earlier(left: Answer?, right: Answer?) -> Answer? {
  one = left else return right
  other = right else return left
  if (one.due, one.rule) <= (other.due, other.rule) { left } else { right }
}
