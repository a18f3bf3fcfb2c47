// thaw DRAWING [--out FOLDER]
part output_folder, time_lapse, wanted_output

import cli
import io
import system
import ./drawing { Drawing }
import ./exhibit { Exhibit }
import ./frame
import ./hours { is_open_at }
import ./timeline

type TimeLimit = Duration where it >= 0s, "can't be negative"
type FrameCount = Int where 2 <= it <= max_frames

// Melts the block of ice in DRAWING, and prints when each object appears and comes free.
data Options {
  drawing: cli.File,
  out: cli.File?,           // save the frames and timeline.txt in this folder
  frames: FrameCount = 60,  // how many frames, evenly spaced from the start to the end
  skip_closed: Bool,        // leave out the frames at which we're closed, except the last
  scale: frame.Scale?,      // pixels for each cell, in place of what fits in 800 by 480
  until: TimeLimit = 168h,  // stop after this long, even if there's ice left
}

Options is cli.Cli {
  drawing as "DRAWING", out as "-o --out FOLDER", until as "--until TIME"
}

// Each case holds the message for the user.
type Failure = bad_drawing(Text) | unreadable(Text) | unwritable(Text)

// Whether the way to the file is barred, as opposed to its being unreadable itself.
fn is_out_of_reach(file: cli.File) -> Bool {
  _ = io.stat(file.path()) catch e { return e.reason is :denied }
  false
}

fn read_drawing(options: Options) -> Drawing {
  file = options.drawing
  text = io.read_text(file.path()) catch e {
    // The limits in package.stet let no link lead out of the output folder. That fails just as a
    // folder that the user may not enter does, so the message can't be sure.
    if options.out is not none and e.reason is :denied and is_out_of_reach(file) {
      advice = "give the drawing's own path or another folder"
      fail Failure.unreadable("{e}. If it's reached by a link in the output folder, {advice}")
    }

    fail Failure.unreadable("{e}")
  }

  drawing.parse(text) catch e {
    fail Failure.bad_drawing("{file.text()}:{e.line}: {e.message}")
  }
}

fn run(options: Options) {
  // Whatever the other options are, the timeline is that of the drawing and `--until`. It's saved
  // just as it is, and it's the first thing that's printed.
  claim if succeeds {
    any read_drawing(_) returned drawn {
      plain_timeline(drawn, options.until) is some(expected)
        and (options.out is none
          or last io.save(_, saved, _) returned _ and saved == expected.bytes)
        and io.printed() is some(printed)
        and printed.starts_with(expected.bytes)
    }
  }

  // No file is replaced or removed until the disk has said that it isn't the drawing.
  claim before io.save(file, _, _) { io.is_same_file(options.drawing.path(), file) returned false }
  claim before io.remove(file, _) { io.is_same_file(options.drawing.path(), file) returned false }
  claim never uses files except [files.read, io.make_folders, io.lock, io.save, io.remove]

  drawn = read_drawing(options)
  var outcome = Exhibit.new(drawn)
  outcome.run_until(options.until)
  var report = timeline.report(drawn, outcome)
  if options.out is some(out) {
    saved = save_all(folder_of(out), drawn, outcome, report, options) catch io.Error(e) {
      fail Failure.unwritable("{e}")
    }

    if options.skip_closed {
      report.add("Frames: {saved} saved, {options.frames - saved} left out.\n")
    }
  }

  io.with_stdout(add => add(report)) catch e { fail Failure.unwritable("{e}") }
}

fn report_error(exit_code: u8, message: Str) -> u8 {
  io.report(exit_code, "thaw: {system.unquoted_line(message)}")
}

fn main() -> u8 {
  options = cli.read<Options>("thaw") catch e { return cli.report(e) }
  run(options) catch failure {
    return match failure {
      :bad_drawing(message) => report_error(1, message)
      :unreadable(message) => report_error(2, message)
      :unwritable(message) => report_error(3, message)
    }
  }

  0
}
