// Plays a show in real time on a terminal. The panel is redrawn in place, and the log scrolls away
// above it. No mode of the terminal is changed, so Ctrl-C leaves nothing to restore.
import io
import tasks
import terminal
import unicode
import ./panel
import ./show { Show }
import ./wording

pub const frame_ticks = 50

// What's known of the terminal, and of what's on it.
type Screen { has_color: Bool, panel_rows: Size = 0 }

pub fn play(take show: Show) {
  var screen = Screen { has_color: terminal.palette(:output) is not :plain | :no_color }
  var news = List<Text>()
  start = Clock.monotonic()
  while show.next() is some(beat) {
    match beat {
      :entry(entry, why) => {
        if why is some(answer) { news.push(wording.why_line(answer, show.rulebook.rules)) }
        news.push(wording.log_line(entry, show.station))
      }
      :frame => {
        // Each frame is timed from the start, so that slow drawing doesn't add up.
        early_by = start + Duration.from_ms(show.station.tick) - Clock.monotonic()
        if early_by > 0s and tasks.sleep(early_by) is not :woke { return }
        io.write_stdout(screen.redraw(news, fit(panel.draw(show.station))))
        news.clear()
      }
    }
  }
}

// A panel that wrapped or scrolled couldn't be drawn over, so it's cut to the terminal's size.
fn fit(take lines: List<Text>) -> List<Text> {
  :ok(columns, rows) = Terminal.size(:output) else return lines
  room = max(rows - 1, 1)  // The cursor needs a row.
  if lines.size > room {
    hidden = lines.size - room + 1
    lines.truncate(room - 1)
    lines.push("({hidden} more lines need a taller window)")
  }

  lines.map(line => unicode.truncate(line, columns))
}

// Returns what to write to replace the last panel with these log lines and a new panel.
fn Screen.redraw(edit self, news: [Text], lines: [Text]) -> Text {
  var output = if @panel_rows > 0 { "\r\u{1b}[{@panel_rows}A" } else { "" }

  // A log line may wrap, and has to find all of its rows empty.
  if not news.is_empty() { output.add("\u{1b}[J") }
  for line in news { output.add("{line}\n") }
  for line in lines {
    output.add("\u{1b}[2K{if @has_color { colored(line) } else { copy line }}\n")
  }

  @panel_rows = lines.size
  output + "\u{1b}[J"
}

table color_code(glyph: Char) -> Str? {
  '█' or '▓' => "93"  // bright yellow
  '▒' or '░' => "33"  // yellow
  '●'        => "96"  // cyan
  '◀' or '▶' => "91"  // red
  _          => none
}

fn colored(line: Str) -> Text {
  var output = ""
  for glyph in line.chars {
    if color_code(glyph) is some(code) {
      output.add("\u{1b}[{code}m{glyph}\u{1b}[m")
    } else {
      output.push_char(glyph)
    }
  }

  output
}
