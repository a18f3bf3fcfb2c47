// What a run has to save and print, in the terms that main's claims use. The ordinary functions
// here are never run. They return optionals, so that a proof can read a call that panics as none.
part of main

// Whether each of the frames before `end` that's wanted has been saved, numbered by how many wanted
// ones come before it.
spec fn has_saved_wanted(
  folder: Path,
  drawn: Drawing,
  total: Duration,
  options: Options,
  end: Int,
) -> Bool {
  every number in 0..end {
    melt_at(drawn, total, options.frames, number) is some(melt)
      and if is_wanted(melt, number, options) {
        place = wanted_before(drawn, total, options, number)
        any io.save(file, bytes, _) returned _ {
          0 <= place <= number
            and file == frame_file(folder, place)
            and picture_of(drawn, melt, total, options.scale) is some(picture)
            and bytes == picture
        }
      }
  }
}

// Whether the latest file to be saved is frame `place`, and shows the last of the frames' moments.
spec fn has_saved_ending(
  folder: Path,
  drawn: Drawing,
  total: Duration,
  options: Options,
  place: Int,
) -> Bool {
  last io.save(file, bytes, _) returned _
    and 0 <= place < options.frames
    and file == frame_file(folder, place)
    and melt_at(drawn, total, options.frames, options.frames - 1) is some(melt)
    and picture_of(drawn, melt, total, options.scale) is some(picture)
    and bytes == picture
}

// This is the only say that `--skip-closed` has.
spec fn is_wanted(melt: Exhibit, number: Int, options: Options) -> Bool {
  is_open_at(melt.block.hours(), melt.block.elapsed)
    or number == options.frames - 1
    or not options.skip_closed
}

spec fn wanted_before(drawn: Drawing, total: Duration, options: Options, end: Int) -> Int {
  if end <= 0 { return 0 }

  earlier = wanted_before(drawn, total, options, end - 1)
  melt = melt_at(drawn, total, options.frames, end - 1) else return earlier
  if is_wanted(melt, end - 1, options) { earlier + 1 } else { earlier }
}

// The melt at the moment of one of `count` frames. Before the first, it's the block as it's set
// out.
spec fn melt_at(drawn: Drawing, total: Duration, count: FrameCount, number: Int) -> Exhibit? {
  if not 0 <= number < count { return first_melt(drawn) }

  next_melt(try melt_at(drawn, total, count, number - 1), total, number, count)
}

fn first_melt(drawn: Drawing) -> Exhibit? { Exhibit.new(drawn) }

fn next_melt(previous: Exhibit, total: Duration, number: Int, count: FrameCount) -> Exhibit? {
  var melt = previous
  melt.run_until(frame_time(total, number, count))
  melt
}

fn picture_of(drawn: Drawing, melt: Exhibit, total: Duration, scale: frame.Scale?) -> List<u8>? {
  frame.render(drawn, melt, total, scale else frame.fitting_scale(drawn)).to_ppm()
}

// The paths and the limit are spelled out again here, and not taken from output_folder.stet, so
// that a slip in those doesn't change what's claimed.
fn frame_file(folder: Path, number: Int) -> Path { "{folder}/{frame_name(number)}" }

fn timeline_in(folder: Path) -> Path { "{folder}/timeline.txt" }

spec fn is_output_file(folder: Path, file: Path) -> Bool {
  file == timeline_in(folder) or any number in 0..10_000 { file == frame_file(folder, number) }
}

fn plain_timeline(drawn: Drawing, until: Duration) -> Text? {
  var melt = Exhibit.new(drawn)
  melt.run_until(until)
  timeline.report(drawn, melt)
}
