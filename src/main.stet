// thaw DRAWING [--out FOLDER]
part wanted_output

import cli
import io
import system
import ./drawing { Drawing }
import ./exhibit { Exhibit }
import ./frame
import ./hours { is_open_at }
import ./timeline

type TimeLimit = Duration where it >= 0s, "can't be negative"

// Frames are numbered with four digits, so that their names sort in order.
type FrameCount = Int where 2 <= it <= 10_000

// Melts the block of ice in DRAWING, and prints when each object appears and comes free.
data Options {
  drawing: cli.File,
  out: cli.File?,           // save the frames and timeline.txt in this folder
  frames: FrameCount = 60,  // how many frames, evenly spaced from the start to the end
  skip_closed: Bool,        // leave out the frames at which we're closed, except the last
  scale: frame.Scale?,      // pixels for each cell, in place of what fits in 800 by 480
  until: TimeLimit = 168h,  // stop after this long, even if there's ice left
}

Options is cli.Cli {
  drawing as "DRAWING", out as "-o --out FOLDER", until as "--until TIME"
}

// Each case holds the message for the user.
type Failure = bad_drawing(Text) | unreadable(Text) | unwritable(Text)

// Whether the way to the file is barred, as opposed to its being unreadable itself.
fn is_out_of_reach(file: cli.File) -> Bool {
  _ = io.stat(file.path()) catch e { return e.reason is :denied }
  false
}

fn read_drawing(options: Options) -> Drawing {
  file = options.drawing
  text = io.read_text(file.path()) catch e {
    // The limits in package.stet let no link lead out of the output folder. That fails just as a
    // folder that the user may not enter does, so the message can't be sure.
    if options.out is not none and e.reason is :denied and is_out_of_reach(file) {
      advice = "give the drawing's own path or another folder"
      fail Failure.unreadable("{e}. If it's reached by a link in the output folder, {advice}")
    }

    fail Failure.unreadable("{e}")
  }

  drawing.parse(text) catch e {
    fail Failure.bad_drawing("{file.text()}:{e.line}: {e.message}")
  }
}

// In a Path, a final /. turns into a marker when a name is added, which makes that name invalid.
// With a slash after it, it's dropped as the Path is made.
fn folder_of(out: cli.File) -> Path {
  if out.text().ends_with("/.") { "{out.setting()}/" } else { out.path() }
}

fn frame_name(number: Int) -> Text { "frame-{number.zero_pad(4)}.ppm" }

// The number in a name that `frame_name` could have made.
fn frame_number(name: Str) -> Int? {
  number = try name.trim_prefix("frame-").trim_suffix(".ppm").to_int()
  if 0 <= number < 10_000 and name == frame_name(number) { number } else { none }
}

// Frames are evenly spaced, from the start to `total`.
fn frame_time(total: Duration, number: Int, count: FrameCount) -> Duration {
  // `total * number` would be clamped to the longest Duration.
  micros = total.micros().mul_div(number, count - 1, :floor) else panic("it's no more than `total`")
  micros * 1us
}

// The disk is asked about each file, since it may know one file by several names.
fn spare_drawing(file: Path, options: Options) {
  if io.is_same_file(options.drawing.path(), file) {
    fail Failure.unwritable("the output would be saved over the drawing")
  }
}

// Removes an earlier run's timeline, and then its frames from the last to the first. Each removal
// is durable before the next begins, so wherever this stops, the frames that are left have no gap.
fn remove_time_lapse(folder: Path, options: Options) {
  // It removes nothing else, and never the drawing.
  claim before io.remove(file, _) { is_output_file(folder, file) }
  claim before io.remove(file, _) { io.is_same_file(options.drawing.path(), file) returned false }

  // Names are listed in order, and so the numbers are.
  numbers = io.list_names(folder).filter_map(name => frame_number(name))
  timeline_file: Path = "{folder}/timeline.txt"

  // A run that's refused for the drawing's sake leaves everything as it was.
  spare_drawing(timeline_file, options)
  for at, number in numbers {
    invariant every checked in numbers[..at] {
      io.is_same_file(options.drawing.path(), frame_file(folder, checked)) returned false
    }

    spare_drawing("{folder}/{frame_name(number)}", options)
  }

  io.remove(timeline_file)
  for number in reverse numbers { io.remove("{folder}/{frame_name(number)}") }
}

// The frames can't be spaced until it's known when the melt ends, so this melts the block again.
// Returns how many it saved.
fn save_frames(folder: Path, drawn: Drawing, outcome: Exhibit, options: Options) -> Size {
  // Each frame that's wanted is saved, under the next number, and nothing else is.
  claim if succeeds {
    has_saved_wanted(folder, drawn, outcome.block.elapsed, options, options.frames)
      and result == wanted_before(drawn, outcome.block.elapsed, options, options.frames)
      and io.save.calls.size == result
  }

  // Whatever is left out, the time-lapse has its ending.
  claim if succeeds {
    has_saved_ending(folder, drawn, outcome.block.elapsed, options, result - 1)
  }

  claim io.remove never called

  scale = options.scale else frame.fitting_scale(drawn)
  total = outcome.block.elapsed
  var replay = Exhibit.new(drawn), saved = 0
  for number in 0..options.frames {
    invariant identical(some(replay), melt_at(drawn, total, options.frames, number - 1))
    invariant has_saved_wanted(folder, drawn, total, options, number)
    invariant saved == wanted_before(drawn, total, options, number)
    invariant io.save.calls.size == saved
    invariant number < options.frames or has_saved_ending(folder, drawn, total, options, saved - 1)

    replay.run_until(frame_time(total, number, options.frames))
    is_last = number == options.frames - 1
    if options.skip_closed and not replay.block.is_open and not is_last { continue }

    picture = frame.render(drawn, replay, total, scale)
    file: Path = "{folder}/{frame_name(saved)}"
    spare_drawing(file, options)
    io.save(file, picture.to_ppm())
    saved += 1
  }

  saved
}

// Runs that save to the same folder take turns, unless its disk has no locks.
fn wait_for_turn(folder: Path) -> io.Lock? {
  some(io.lock("{folder}/")) catch io.Error { reason: :unsupported, .. } { none }
}

// The timeline goes first and comes back last, so a folder that has one holds a whole time-lapse.
// Returns how many frames it saved.
fn save_all(folder: Path, drawn: Drawing, outcome: Exhibit, options: Options) -> Size {
  // Nothing is saved until the earlier run's files have gone, and nothing is removed after that.
  claim before io.save(_, _, _) { remove_time_lapse(folder, options) returned _ }
  claim before io.remove(_, _) { io.save never called }

  io.make_folders(folder)
  _turn = wait_for_turn(folder)
  remove_time_lapse(folder, options)
  saved = save_frames(folder, drawn, outcome, options)
  io.save("{folder}/timeline.txt", timeline.report(drawn, outcome))
  saved
}

fn run(options: Options) {
  // Whatever the other options are, the timeline is that of the drawing and `--until`. It's saved
  // just as it is, and it's the first thing that's printed.
  claim if succeeds {
    any read_drawing(_) returned drawn {
      plain_timeline(drawn, options.until) is some(expected)
        and (options.out is none
          or last io.save(_, saved, _) returned _ and saved == expected.bytes)
        and io.printed() is some(printed)
        and printed.starts_with(expected.bytes)
    }
  }

  // No file is replaced or removed until the disk has said that it isn't the drawing.
  claim before io.save(file, _, _) { io.is_same_file(options.drawing.path(), file) returned false }
  claim before io.remove(file, _) { io.is_same_file(options.drawing.path(), file) returned false }
  claim never uses files except [files.read, io.make_folders, io.lock, io.save, io.remove]

  drawn = read_drawing(options)
  var outcome = Exhibit.new(drawn)
  outcome.run_until(options.until)
  var report = timeline.report(drawn, outcome)
  if options.out is some(out) {
    saved = save_all(folder_of(out), drawn, outcome, options) catch io.Error(e) {
      fail Failure.unwritable("{e}")
    }

    if options.skip_closed {
      report.add("Frames: {saved} saved, {options.frames - saved} left out.\n")
    }
  }

  io.with_stdout(add => add(report)) catch e { fail Failure.unwritable("{e}") }
}

fn report_error(exit_code: u8, message: Str) -> u8 {
  io.report(exit_code, "thaw: {system.unquoted_line(message)}")
}

fn main() -> u8 {
  options = cli.read<Options>("thaw") catch e { return cli.report(e) }
  run(options) catch failure {
    return match failure {
      :bad_drawing(message) => report_error(1, message)
      :unreadable(message) => report_error(2, message)
      :unwritable(message) => report_error(3, message)
    }
  }

  0
}
