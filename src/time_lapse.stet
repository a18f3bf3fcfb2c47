// Chooses the frames' moments, and saves the frames and the timeline.
part of main

// The timeline goes first and comes back last, so a folder that has one holds a whole time-lapse.
// Returns how many frames it saved.
fn save_all(folder: Path, drawn: Drawing, outcome: Exhibit, report: Str, options: Options) -> Size {
  // Nothing is saved until the earlier run's files have gone, and nothing is removed after that.
  claim before io.save(_, _, _) { remove_time_lapse(folder, options) returned _ }
  claim before io.remove(_, _) { io.save never called }

  io.make_folders(folder)
  _turn = wait_for_turn(folder)
  remove_time_lapse(folder, options)
  saved = save_frames(folder, drawn, outcome, options)
  io.save(timeline_path(folder), report)
  saved
}

// The frames can't be spaced until it's known when the melt ends, so this melts the block again.
// Returns how many it saved.
fn save_frames(folder: Path, drawn: Drawing, outcome: Exhibit, options: Options) -> Size {
  // Each frame that's wanted is saved, under the next number, and nothing else is.
  claim if succeeds {
    has_saved_wanted(folder, drawn, outcome.block.elapsed, options, options.frames)
      and result == wanted_before(drawn, outcome.block.elapsed, options, options.frames)
      and io.save.calls.size == result
  }

  // Whatever is left out, the time-lapse has its ending.
  claim if succeeds {
    has_saved_ending(folder, drawn, outcome.block.elapsed, options, result - 1)
  }

  claim io.remove never called

  scale = options.scale else frame.fitting_scale(drawn)
  total = outcome.block.elapsed
  var replay = Exhibit.new(drawn), saved = 0
  for number in 0..options.frames {
    invariant identical(some(replay), melt_at(drawn, total, options.frames, number - 1))
    invariant has_saved_wanted(folder, drawn, total, options, number)
    invariant saved == wanted_before(drawn, total, options, number)
    invariant io.save.calls.size == saved
    invariant number < options.frames or has_saved_ending(folder, drawn, total, options, saved - 1)

    replay.run_until(frame_time(total, number, options.frames))
    is_last = number == options.frames - 1
    if options.skip_closed and not replay.block.is_open and not is_last { continue }

    picture = frame.render(drawn, replay, total, scale)
    file = frame_path(folder, saved)

    // Clearing the folder looked only at names that are spelled just as a frame's. On a disk that
    // ignores case, a drawing called Frame-0000.ppm is still there, and may be this very file.
    spare_drawing(file, options)
    io.save(file, picture.to_ppm())
    saved += 1
  }

  saved
}

// Frames are evenly spaced, from the start to `total`.
fn frame_time(total: Duration, number: Int, count: FrameCount) -> Duration {
  // `total * number` would be clamped to the longest Duration.
  micros = total.micros().mul_div(number, count - 1, :floor) else panic("it's no more than `total`")
  micros * 1us
}
