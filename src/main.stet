// powerstation SCRIPT
import cli
import io
import system
import ./panel
import ./script { Script }
import ./show { Show }
import ./watch
import ./wording

// Runs a script of steam valves and switches on a tabletop power station.
data Options {
  script: cli.FileOrDash,  // the script, or - for standard input
  dials: Period = 10s,     // how much of the station's time passes between pictures of the dials
  log_only: Bool,          // print no dials
  watch: Bool,             // play in real time, and redraw the dials in place
  seed: Int = 1,           // another number makes the houses choose differently
} where not (watch and log_only), "--watch and --log-only can't be used together"

type Period = Duration
  where it >= 1ms and it.micros() % 1000 == 0, "has to be whole milliseconds, from 1ms up"

Options is cli.Cli { script as "SCRIPT" }

fn read_script(file: cli.FileOrDash) -> Script {
  bytes = io.reader_or_stdin(file.path()).read_all()
  script.parse(bytes.utf8() else fail script.Mistake { line: none, message: "it isn't UTF-8 text" })
}

fn print_show(take show: Show, has_dials: Bool) {
  // The show is played to its end, and each entry is printed once, before the show goes on.
  claim last Show.next returned none
  claim before wording.log_line(entry, _) { last Show.next returned some(:entry(entry, _)) }
  claim before Console.print(text) {
    last Show.next returned some(:frame)
      or if wording.log_line.calls.size == entries_so_far() {
        last wording.log_line returned line and line == text
      } else {
        wording.why_line.calls.size == answers_so_far()
          and (last wording.why_line returned why and why == text)
      }
  }

  claim before Show.next(_) {
    wording.log_line.calls.size == entries_so_far()
      and wording.why_line.calls.size == answers_so_far()
      and Console.print.calls.size == prints_so_far(has_dials)
  }

  // An answer's WHEN line is printed just before its entry.
  claim before wording.why_line(answer, _) { last Show.next returned some(:entry(_, some(answer))) }
  claim before wording.log_line(_, _) { Console.print.calls.size == prints_so_far(has_dials) - 1 }

  while show.next() is some(beat) {
    invariant wording.log_line.calls.size == entries_so_far()
    invariant wording.why_line.calls.size == answers_so_far()
    invariant Console.print.calls.size == prints_so_far(has_dials)

    match beat {
      :entry(entry, why) => {
        if why is some(answer) { Console.print(wording.why_line(answer, show.rulebook.rules)) }
        Console.print(wording.log_line(entry, show.station))
      }
      :frame => if has_dials { Console.print("\n{panel.draw(show.station).join("\n")}\n") }
    }
  }
}

spec fn entries_so_far() -> Int {
  Show.next.calls.count(call => call.result is some(some(:entry(_, _))))
}

spec fn answers_so_far() -> Int {
  Show.next.calls.count(call => call.result is some(some(:entry(_, some(_)))))
}

spec fn prints_so_far(has_dials: Bool) -> Int {
  frames = Show.next.calls.count(call => call.result is some(some(:frame)))
  entries_so_far() + answers_so_far() + if has_dials { frames } else { 0 }
}

fn report_mistake(file: cli.FileOrDash, mistake: script.Mistake) -> u8 {
  place = if mistake.line is some(line) { "{file.text()}:{line}" } else { "{file.text()}" }
  io.report(1, "powerstation: {system.unquoted_line("{place}: {mistake.message}")}")
}

fn main() -> u8 {
  options = cli.read<Options>("powerstation") catch e { return cli.report(e) }
  if options.watch and not Terminal.is_terminal(:output) {
    return cli.report(cli.invalid("powerstation", "--watch needs a terminal"))
  }

  plan = read_script(options.script) catch e {
    return match e {
      script.Mistake(mistake) => report_mistake(options.script, mistake)
      io.Error(reason) => io.report(2, "powerstation: {reason}")
    }
  }

  if options.watch {
    watch.play(Show.new(plan, options.seed, watch.frame_ticks)) catch e {
      return io.report(2, "powerstation: {e}")
    }
  } else {
    print_show(Show.new(plan, options.seed, options.dials.ms()), not options.log_only)
  }

  0
}
