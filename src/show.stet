// Plays a script from start to end, as a series of log entries and moments to draw the dials.
import ./script { Cue, Script }
import ./station { Entry, Station }

pub type Interval = Size where it >= 1

// At a frame, that tick's orders and relays have all acted. The last beat is a frame at the end.
pub type Beat = entry(Entry) | frame

pub type Show {
  pub readonly station: Station,
  cues: List<Cue>,
  next_cue: Size = 0,
  end: Size,
  frame_ticks: Interval,
  next_frame: Size?,  // It's none once the show is over.
}

pub fn Show.new(plan: Script, seed: Int, frame_ticks: Interval) -> Show {
  Show {
    station: plan.station(seed),
    cues: plan.cues,
    end: plan.end,
    frame_ticks,
    next_frame: min(frame_ticks, plan.end),
  }
}

pub fn Show.next(edit self) -> Beat? {
  claim never allocates
  claim never frees

  frame = try @next_frame
  loop {
    var stop = frame
    if @cues.get(@next_cue) is some(cue) {
      if cue.tick == @station.tick {
        @next_cue += 1
        return :entry(@station.obey(cue.order))
      }

      stop = min(stop, cue.tick)
    }

    if @station.tick == frame { break }
    if @station.run_until(stop) is some(entry) { return :entry(entry) }
  }

  if @station.settle() is some(entry) { return :entry(entry) }
  @next_frame = if frame == @end { none } else { min(frame + @frame_ticks, @end) }
  :frame
}
