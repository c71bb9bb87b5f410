// What generated tests draw a visitor's orders and rules from. There are few settings and few
// times, so that orders often meet each other, a frame or a relay.
import ./generator { Percent }
import ./model { Command, Line, Pick }

pub table Opening | percent: Percent {
  shut            | 0
  wide            | 100
  trimmed         | 13
  starved         | 9
  idling          | 10
  half            | 50
}

pub type Move =
  | valve(Pick, Opening)
  | close(Pick)
  | sync(Pick)
  | open(Pick)
  | lamps(Pick, Percent)
  | swap(Pick, with_previous: Bool)

pub fn Move.command(self) -> Command {
  match self {
    :valve(pick, opening) => :valve(pick, opening.percent)
    :lamps(pick, chance) => :lamps(pick, chance)
    :close(pick) => :close(pick)
    :sync(pick) => :sync(pick)
    :open(pick) => :open(pick)
    :swap(pick, with_previous) => :swap(pick, other_pick(pick, with_previous))
  }
}

pub fn other_pick(pick: Pick, is_previous: Bool) -> Pick { (pick + 1 + Int(is_previous)) % 3 }

// These count from 11 s, when the whole town is lit.
pub type HalfSeconds = Int where 0 <= it <= 30
pub type Moves = List<(HalfSeconds, Move)> where it.size <= 16
pub type Swaps = List<(HalfSeconds, Pick, Bool)> where it.size <= 12

// Returns each move as a command, with its tick.
pub fn timed(moves: [(HalfSeconds, Move)]) -> List<(Int, Command)> {
  moves.map(((halves, move)) => (11_000 + halves * 500, move.command()))
}

pub fn timed_swaps(swaps: Swaps) -> List<(Int, Command)> {
  timed(swaps.map(((halves, pick, with_previous)) => (halves, Move.swap(pick, with_previous))))
}

pub table Threshold | words: Str {
  loaded            | "49.5Hz"
  reconnecting      | "49Hz"
  fast              | "50.25Hz"
  tripping          | "48.5Hz"
  steady            | "49.85Hz"
  running_up        | "31.25Hz"
}

// The generators join at tick 4818, so these delays often meet a relay or a move.
pub table Wait | ticks: Int {
  one_tick     | 1
  two_ticks    | 2
  half_second  | 500
  two_seconds  | 2000
  join_to_11s  | 6182
  join_to_13s  | 8182
}

pub type Happening =
  | generator_joins(Pick)
  | generator_trips(Pick)
  | district_joins(Pick)
  | district_trips(Pick)
  | rises(Pick?, Threshold)  // It's the grid's speed if there's no generator.
  | falls(Pick?, Threshold)

// A `when` or `once` line. With no move, the answer is `end`.
pub data Draft { is_once: Bool, happening: Happening, wait: Wait, move: Move? }
pub type Drafts = List<Draft> where it.size <= 10

pub fn Draft.line(self) -> Line {
  event = match @happening {
    :generator_joins(pick) => "G{pick} joins"
    :generator_trips(pick) => "G{pick} trips"
    :district_joins(pick) => "D{pick} joins"
    :district_trips(pick) => "D{pick} trips"
    :rises(dial, threshold) => "{dial_text(dial)} rises above {threshold.words}"
    :falls(dial, threshold) => "{dial_text(dial)} falls below {threshold.words}"
  }

  // An `end` waits, so that there's a run before it.
  delay = @wait.ticks + if @move is none { 12_000 } else { 0 }
  Line { is_once: @is_once, event, delay, command: @move.map(move => move.command()) else :end }
}

fn dial_text(dial: Pick?) -> Text { dial.map(pick => "G{pick}") else "the grid" }
