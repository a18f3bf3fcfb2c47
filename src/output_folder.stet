// Looks after the output folder. It names the files, takes turns with other runs, clears away an
// earlier time-lapse and keeps the drawing safe.
part of main

// Frames are numbered with four digits, so that their names sort in order.
const max_frames = 10_000

// A Path uses /./ to mark where a name that came from data begins. Adding a file's name to "show/."
// would make a stray mark of that kind, and the Path would be invalid. "show/./" is safe, since
// that ending is dropped as the Path is made.
fn folder_of(out: cli.File) -> Path {
  if out.text().ends_with("/.") { "{out.setting()}/" } else { out.path() }
}

fn timeline_path(folder: Path) -> Path { "{folder}/timeline.txt" }

fn frame_path(folder: Path, number: Int) -> Path { "{folder}/{frame_name(number)}" }

fn frame_name(number: Int) -> Text { "frame-{number.zero_pad(4)}.ppm" }

// The number in a name that `frame_name` could have made.
fn frame_number(name: Str) -> Int? {
  number = try name.trim_prefix("frame-").trim_suffix(".ppm").to_int()
  if 0 <= number < max_frames and name == frame_name(number) { number } else { none }
}

// The disk is asked about each file, since it may know one file by several names.
fn spare_drawing(file: Path, options: Options) {
  if io.is_same_file(options.drawing.path(), file) {
    fail Failure.unwritable("the output would be saved over the drawing")
  }
}

// Removes an earlier run's timeline, and then its frames from the last to the first. Each removal
// is durable before the next begins, so wherever this stops, the frames that are left have no gap.
fn remove_time_lapse(folder: Path, options: Options) {
  // It removes nothing else, and never the drawing.
  claim before io.remove(file, _) { is_output_file(folder, file) }
  claim before io.remove(file, _) { io.is_same_file(options.drawing.path(), file) returned false }

  // Names are listed in order, and so the numbers are.
  numbers = io.list_names(folder).filter_map(name => frame_number(name))

  // A run that's refused for the drawing's sake leaves everything as it was.
  spare_drawing(timeline_path(folder), options)
  for at, number in numbers {
    invariant every checked in numbers[..at] {
      io.is_same_file(options.drawing.path(), frame_file(folder, checked)) returned false
    }

    spare_drawing(frame_path(folder, number), options)
  }

  io.remove(timeline_path(folder))
  for number in reverse numbers { io.remove(frame_path(folder, number)) }
}

// Runs that save to the same folder take turns, unless its disk has no locks.
fn wait_for_turn(folder: Path) -> io.Lock? {
  some(io.lock("{folder}/")) catch io.Error { reason: :unsupported, .. } { none }
}
