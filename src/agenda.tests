test "an agenda with no rules, or with nothing owed, has no first answer" {
  expect Agenda.new(each(0..4)).first() is none
}

// There are few ticks, so that answers often tie.
type Tick = Int where 0 <= it <= 3

test "the first answer is the soonest, and then the first rule's" (changes: List<(u8, Tick?)>) {
  rules = each(1, 2, 3, 7, 8, 13)
  var agenda = Agenda.new(rules), owed = List<Answer>()
  for (pick, tick) in changes {
    rule = Int(pick) % rules
    answer = tick.map(due => Answer { rule, event_tick: 0, due })
    agenda.set(rule, answer)
    owed.retain(other => other.rule != rule)
    if answer is some(added) { owed.push(added) }
    expect agenda.first() == owed.min_by(other => (other.due, other.rule))
  }
}
