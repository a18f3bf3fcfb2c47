// thaw DRAWING
import cli
import io
import system
import ./drawing { Drawing }
import ./exhibit { Exhibit }
import ./timeline

type TimeLimit = Duration where it >= 0s, "can't be negative"

// Melts the block of ice in DRAWING, and prints when each object appears and comes free.
data Options {
  drawing: cli.File,
  until: TimeLimit = 168h,  // stop after this long, even if there's ice left
}

Options is cli.Cli { drawing as "DRAWING", until as "--until TIME" }

// Each case holds the message for the user.
type Failure = bad_drawing(Text) | unreadable(Text) | unwritable(Text)

fn read_drawing(file: cli.File) -> Drawing {
  text = io.read_text(file.path()) catch e { fail Failure.unreadable("{e}") }
  drawing.parse(text) catch e {
    fail Failure.bad_drawing("{file.text()}:{e.line}: {e.message}")
  }
}

fn run(options: Options) {
  drawn = read_drawing(options.drawing)
  var outcome = Exhibit.new(drawn)
  outcome.run_until(options.until)
  report = timeline.report(drawn, outcome)
  io.with_stdout(add => add(report)) catch e { fail Failure.unwritable("{e}") }
}

fn report_error(exit_code: u8, message: Str) -> u8 {
  io.report(exit_code, "thaw: {system.unquoted_line(message)}")
}

fn main() -> u8 {
  options = cli.read<Options>("thaw") catch e { return cli.report(e) }
  run(options) catch failure {
    return match failure {
      :bad_drawing(message) => report_error(1, message)
      :unreadable(message) => report_error(2, message)
      :unwritable(message) => report_error(3, message)
    }
  }

  0
}
