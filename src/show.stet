// Plays a script from start to end, as a series of log entries and moments to draw the dials.
import ./agenda { Answer }
import ./grid { survey }
import ./rulebook {
  Rulebook, Stage, after_answering, after_entry, has_at_most_crossed, has_only_heard_speeds,
}
import ./script { Cue, Script, is_timely }
import ./station { Entry, Order, Station, has_same_switches, is_logged, is_obeyed, is_settled }
import ./town { Town }

pub type Interval = Size where it >= 1

// An entry comes with the answer that gave its order, if one did.
// At a frame, that tick's orders and relays have all acted. The last beat is a frame at the end.
pub type Beat = entry(Entry, Answer?) | frame

pub type Show {
  pub readonly station: Station,
  pub readonly rulebook: Rulebook,
  cues: List<Cue>,
  next_cue: Size = 0,
  end: Size,  // An answer may bring this forward, and leave later cues unused.
  frame_ticks: Interval,
  next_frame: Size?,  // It's none once the show is over.
}
  claim is_timely(@cues), @next_cue <= @cues.size
  claim if @next_frame is some(frame) { @station.tick <= frame <= @end }

  // The clock never passes an order or an answer.
  claim @rulebook.owes_none_before(@station.tick)
  claim every i in @next_cue..@cues.size { @station.tick <= @cues[i].tick }

  // The show is only over once the last tick's orders and relays have all acted.
  claim if @next_frame is none {
    @station.tick == @end
      and (every i in @next_cue..@cues.size { @cues[i].tick > @end })
      and @rulebook.owes_none_before(@end + 1)
      and is_settled(@station, survey(@station.generators))
  }

pub fn Show.new(plan: Script, seed: Int, frame_ticks: Interval) -> Show {
  claim result.cues == plan.cues, result.next_cue == 0, result.end == plan.end
  claim identical(result.station, plan.station(seed))
  claim result.rulebook == Rulebook.new(plan.rules)

  Show {
    station: plan.station(seed),
    rulebook: Rulebook.new(plan.rules),
    cues: plan.cues,
    end: plan.end,
    frame_ticks,
    next_frame: min(frame_ticks, plan.end),
  }
}

pub fn Show.next(edit self) -> Beat? {
  claim never allocates
  claim never frees

  // No switch moves without an entry, and no frame is drawn while a relay has yet to act.
  claim match result {
    some(:entry(entry, _)) => is_logged(old @station, @station, entry)
    some(:frame) => has_same_switches(old @station, @station)
      and is_settled(@station, survey(@station.generators))
    none => identical(self, old self) and @next_frame is none
  }

  // Each order is obeyed once, in its turn and at its tick, and before that tick's relays.
  claim @cues == old @cues
  claim Station.obey.calls.size
    == @next_cue - old @next_cue + Int(result is some(:entry(_, some(_))))
  claim if @next_cue == old @next_cue {
    @cues.get(@next_cue) is none or @station.tick < @cues[@next_cue].tick
  } else {
    cue = @cues[old @next_cue]
    @next_cue == old @next_cue + 1
      and result is some(:entry(entry, none))
      and entry.tick == cue.tick
      and is_obeyed(@station, cue.order, entry.event)
  }

  // An answer is its rule's order, obeyed when it's due and after the answers of earlier lines.
  claim if result is some(:entry(entry, some(answer))) {
    @rulebook.rules.get(answer.rule) is some(rule)
      and entry.tick == answer.due
      and answer.due == answer.event_tick + rule.delay
      and is_obeyed(@station, rule.order, entry.event)
      and @rulebook.is_first(answer.rule, entry.tick)
  }

  // No relay acts, and no frame is drawn, while an answer is due.
  claim if @next_cue == old @next_cue and result is not some(:entry(_, some(_))) {
    @rulebook.owes_none_before(@station.tick + 1)
  }

  // No answer comes without its event, and none is lost or given twice.
  claim @rulebook.rules == old @rulebook.rules
  claim every i in 0..@rulebook.rules.size { has_followed(old self, self, i, result) }
  claim Rulebook.give.calls.size == Int(result is some(:entry(_, some(_))))
  claim Rulebook.read_speeds.calls.size == @station.tick - old @station.tick

  // The town's time passes with the clock and in no other way, so a district's 2 s are real ones.
  claim Town.step.calls.size == @station.tick - old @station.tick

  // An `end` makes its tick the last, and only the last frame ends the show.
  claim @end
    == if result is some(:entry(Entry { event: :ended, .. }, _)) { @station.tick } else { old @end }
  claim if @end != old @end { Station.obey(_, Order.end) called }
  claim if old @next_frame is not none and @next_frame is none { result is some(:frame) }

  frame = try @next_frame
  loop {
    invariant has_same_switches(old @station, @station)

    var stop = frame
    if @cues.get(@next_cue) is some(cue) {
      if cue.tick == @station.tick {
        @next_cue += 1
        return @report(@station.obey(cue.order))
      }

      stop = min(stop, cue.tick)
    }

    if @rulebook.due_at(@station.tick) is some(answer) {
      return @report(@station.obey(@rulebook.give(answer)), answer)
    }

    if @station.tick == frame { break }
    spec earlier = self
    acted = @station.run_until(stop, edit @rulebook)

    // The prover only finds this by its longer search.
    proof rulebook.hearing_adds_up(
      old @rulebook,
      earlier.rulebook,
      @rulebook,
      old @station.tick,
      earlier.station.tick,
      @station.tick,
    )
    if acted is some(entry) { return @report(entry) }
  }

  if @station.settle() is some(entry) { return @report(entry) }
  @next_frame = if frame == @end { none } else { min(frame + @frame_ticks, @end) }
  :frame
}

// Every entry leaves this way, so the rules and the show's end follow just what the log says.
fn Show.report(edit self, entry: Entry, answer: Answer? = none) -> Beat {
  proved require entry.tick == @station.tick and @next_frame is not none

  @rulebook.hear(entry)
  if entry.event == :ended {
    @end = entry.tick
    @next_frame = entry.tick
  }

  :entry(entry, answer)
}

// Whether a rule went by a beat. On the way there, a speed rule may have heard its event. If the
// beat is the rule's answer, it was owed, and now isn't. And then any other rule hears the beat's
// entry.
spec fn has_followed(before: Show, after: Show, index: Int, beat: Beat?) -> Bool {
  rule = before.rulebook.rules.get(index) else return false
  was = before.rulebook.stages.get(index) else return false
  now = after.rulebook.stages.get(index) else return false
  (from, to) = (before.station.tick, after.station.tick)
  match beat {
    some(:entry(entry, some(answer))) if answer.rule == index => has_at_most_crossed(
      rule,
      was,
      Stage.heard(answer.event_tick),
      from,
      to,
    ) and now == after_entry(after_answering(rule), rule, entry)
    some(:entry(entry, _)) if rule.trigger is not :crosses(_) =>
      now == after_entry(was, rule, entry)
    else => has_at_most_crossed(rule, was, now, from, to)
  }
}
