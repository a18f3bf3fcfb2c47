// What a run leaves in the output folder, however that's named and however the run ends.
import server/scenarios {
  CommandResult, check_concurrent, main_host, power_loss, read_file, run_command, start_command,
  wait, write_file,
}
import ./folders { TimeLapse, frame_in, time_lapse_in }
import ./main { with_tool }
import ./samples { pair, two_days, two_days_timeline, warm_night, warm_night_timeline }

const short_run = "pair --out show --frames 2 --scale 1 --until 1h"
const long_run = "trio --out show --frames 3 --scale 1 --until 2h"

test "a folder's name can end in /." with scenarios {
  with_tool(() => {
    write_file("days", two_days)
    expect run_command("days --out show/. --frames 3")
      == CommandResult { stdout: two_days_timeline }
    saved = time_lapse_in("show")
    expect saved.frames.size == 3 and saved.timeline == two_days_timeline

    write_file("warm", warm_night)
    expect run_command("warm --out shows/today/./. --frames 2 --skip-closed")
      == CommandResult { stdout: "{warm_night_timeline}Frames: 2 saved, 0 left out.\n" }
    nested = time_lapse_in("shows/today")
    expect nested.frames.size == 2 and nested.timeline == warm_night_timeline
  })
}

test "however a folder is spelled, a run does the same" with scenarios {
  (name, folder) = each(("show", "show"), ("new/show", "new/show"), (".", "."), ("/here", "."))
  ending = "{each("", "/", "/.")}{each("", "/", "/.")}{each("/", "/.")}"
  with_tool(() => {
    write_file("show/frame-0002.ppm", "an earlier run's")
    options = "--frames 2 --scale 1 --until 1h"
    expect run_command("pair --out {name}{ending} {options}")
      == run_command("pair --out plain {options}")
    saved = time_lapse_in(folder)
    expect saved == time_lapse_in("plain") and saved.frames.size == 2
  })
}

test "a shorter run removes the frames that are left over, and nothing else" with scenarios {
  with_tool(() => {
    expect run_command("pair --out show --frames 3 --scale 1").exit_code == 0
    others = ["frame-7.ppm", "frame-0007.png", "frame-12345.ppm", "frame-+007.ppm", "0007"]
    for name in others { write_file("show/{name}", "mine") }

    expect run_command("pair --out show --frames 2 --scale 1").exit_code == 0
    expect time_lapse_in("show").frames.size == 2
    for name in others { expect read_file("show/{name}") == "mine" }
  })
}

test "a run that can't remove an earlier frame fails, and leaves no timeline" with scenarios {
  with_tool(() => {
    write_file("show/timeline.txt", "an old one")
    write_file("show/frame-0001.ppm/in-the-way", "")
    expect run_command("pair --out show --frames 2 --scale 1").exit_code == 3
    expect read_file("show/timeline.txt") is none
  })
}

test "a run that fills the disk partway leaves no timeline beside its frames" with scenarios {
  with_tool(() => {
    options = "--frames 2 --scale 1 --until 1h"
    expect run_command("pair --out whole {options}").exit_code == 0
    first = time_lapse_in("whole").frames[0]

    write_file("show/timeline.txt", "an old one")
    main_host().edit_disk(disk => { disk.free_bytes = first.size * 3 / 2 })
    expect run_command("pair --out show {options}").exit_code == 3
    expect time_lapse_in("show") == TimeLapse { timeline: none, frames: [first] }
  })
}

test "a power cut just after a run loses none of its frames" with scenarios {
  with_tool(() => {
    expect run_command("pair --out show --frames 3 --scale 1").exit_code == 0
    before = time_lapse_in("show")
    power_loss()
    after = time_lapse_in("show")
    expect after.frames.map(file => file.size) == before.frames.map(file => file.size)
    expect after == before
  })
}

// Saves a time-lapse by each command in turn, and returns what each left.
fn whole_time_lapses(commands: [Str]) -> List<TimeLapse> {
  var wholes = List<TimeLapse>()
  for command in commands {
    expect run_command(command).exit_code == 0
    wholes.push(time_lapse_in("show"))
  }

  wholes
}

// Whether its frames are the first few of one of `wholes`, which may be none or all.
fn is_start_of_one(left: TimeLapse, wholes: [TimeLapse]) -> Bool {
  wholes.any(whole => left.frames == whole.frames.first_items(left.frames.size))
}

// The first of its three frames is left out, so it saves one fewer than the long run does.
const early = "cell: 20 mm\nopen: 10:00 to 17:00\nstart: 9:45\npicture:\n#\n="
const skipping_run = "early --out show --frames 3 --scale 1 --until 1h --skip-closed"

test "whatever fails, a folder has the first frames of one run, and a timeline only with them all"
    with scenarios {
  (earlier, later) = each((long_run, short_run), (short_run, long_run), (long_run, skipping_run))
  with_tool(() => {
    write_file("early", early)
    wholes = whole_time_lapses([later, earlier])
    outcome = simulate(() => run_command(later))
    expect is_start_of_one(time_lapse_in("show"), wholes)

    power_loss()
    left = time_lapse_in("show")
    expect is_start_of_one(left, wholes)
    expect left.timeline is none or wholes.has(left)
    expect outcome.exit_code != 0 or left == wholes[0]
  })
}

test "Ctrl-C leaves the first few new frames, and none of the earlier run's after them"
    with scenarios {
  with_tool(() => {
    options = "--frames 20 --scale 1 --until 2h"
    expect run_command("trio --out show {options}").exit_code == 0
    expect run_command("pair --out whole {options}").exit_code == 0
    whole = time_lapse_in("whole").frames

    process = start_command("pair --out show {options}")
    while frame_in("show", 2) != whole[2] and process.exit_code() is none { wait(5ms) }
    process.signal(:int)
    expect process.wait_for_exit(1m) == 130
    left = time_lapse_in("show")
    expect 3 <= left.frames.size < 20
    expect left.frames == whole[..left.frames.size] and left.timeline is none
  })
}

test "a run that starts while another is saving doesn't mix their frames" with scenarios {
  with_tool(() => {
    slow_run = "trio --out show --frames 20 --scale 1 --until 2h"
    wholes = whole_time_lapses([short_run, slow_run])
    first = start_command(slow_run)
    wait(50ms)
    expect read_file("show/timeline.txt") is none
    expect run_command(short_run).exit_code == 0 and first.wait_for_exit(1m) == 0
    expect wholes.has(time_lapse_in("show"))
  })
}

test "however two runs overlap, the folder ends up as if one had come first" with scenarios {
  (first, second) = each((short_run, long_run), (long_run, short_run))
  with_tool(() => check_concurrent(first, second))
}

test "a disk that has no locks can still be saved to" with scenarios {
  with_tool(() => {
    main_host().edit_disk(disk => { disk.has_flock = false })
    expect run_command(short_run).exit_code == 0 and time_lapse_in("show").frames.size == 2
  })
}

test "the drawing is never saved over" with scenarios {
  with_tool(() => {
    for name in ["timeline.txt", "frame-0000.ppm", "frame-0099.ppm"] {
      write_file("show/{name}", pair)
      expect run_command("show/{name} --out show") == CommandResult {
        exit_code: 3,
        stderr: "thaw: the output would be saved over the drawing\n",
      }

      expect read_file("show/{name}") == pair
    }
  })
}

test "the drawing isn't saved over on a disk that ignores case, as a Mac's does" with scenarios {
  name = each("Timeline.txt", "Frame-0000.ppm", "Frame-0001.ppm")
  with_tool(() => {
    main_host().edit_disk(disk => { disk.ignores_case = true })
    write_file("show/{name}", pair)
    outcome = run_command("show/{name} --out show --frames 2 --scale 1")
    expect read_file("show/{name}") == pair and outcome.exit_code == 3
  })
}

test "the drawing isn't saved over in the working folder" with scenarios {
  with_tool(() => {
    write_file("timeline.txt", pair)
    outcome = run_command("timeline.txt --out .")
    expect outcome.exit_code == 3 and outcome.stderr.contains("saved over the drawing")
    expect time_lapse_in(".") == TimeLapse { timeline: pair, frames: [] }
  })
}

test "a run that's refused for the drawing's sake leaves the earlier time-lapse as it was"
    with scenarios {
  name = each("timeline.txt", "frame-0000.ppm", "frame-0001.ppm", "frame-0003.ppm")
  with_tool(() => {
    expect run_command(long_run).exit_code == 0
    write_file("show/{name}", pair)
    before = time_lapse_in("show")
    expect run_command("show/{name} --out show --frames 2 --scale 1").exit_code == 3
    expect time_lapse_in("show") == before and read_file("show/{name}") == pair
  })
}
