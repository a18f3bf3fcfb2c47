// Which frames --skip-closed leaves out, and what it prints.
import server/scenarios { CommandResult, run_command, write_file }
import ./folders { TimeLapse, time_lapse_in }
import ./hours { Hours }
import ./main { timeline_of, with_tool }
import ./printouts { ending_of }
import ./samples {
  coin_and_cockle, settings_for, ten_to_two, two_days, two_days_timeline, warm_night,
  warm_night_timeline,
}

// What a run with --skip-closed prints. It has to save the same timeline as a run without it, and
// just those of that run's frames whose numbers are in `kept`.
fn printed_when_skipping(drawn: Str, options: Str, kept: [Int]) -> Text {
  var outcome = CommandResult {}
  with_tool(() => {
    write_file("drawing", drawn)
    whole = run_command("drawing --out whole {options}")
    outcome = run_command("drawing --out show {options} --skip-closed")
    frames = time_lapse_in("whole").frames
    expect time_lapse_in("show")
      == TimeLapse { timeline: whole.stdout, frames: kept.map(number => frames[number]) }
  })

  expect outcome.exit_code == 0 and outcome.stderr == ""
  outcome.stdout
}

test "--skip-closed leaves the night out, and numbers the rest with no gaps" with scenarios {
  expect printed_when_skipping(two_days, "--frames 12", kept: [0, 1, 11])
    == "{two_days_timeline}Frames: 3 saved, 9 left out.\n"
}

test "a frame just as the doors close is left out, and one just as they open is saved"
    with scenarios {
  expect printed_when_skipping(two_days, "--frames 7 --until 24h", kept: [0, 6]) == """
    Two days

        Time        Clock  Melted  What happens
     1:59:40  Day 1 11:59     21%  Cockle appears
     2:06:10  Day 1 12:06     28%  Coin appears
     3:49:40  Day 1 13:49     78%  Coin comes free
     3:49:40  Day 1 13:49     78%  Coin is picked up
     4:00:00  Day 1 14:00     83%  The doors close
    24:00:00  Day 2 10:00     83%  The doors open
    24:00:00  Day 2 10:00     83%  Time is up

    Cockle is still held by the ice.
    Seen by visitors: appearances 2 of 2, releases 1 of 1.
    Cells of ice: 42 at the start, 35 melted, 7 still frozen.
    Frames: 2 saved, 5 left out.

    """
}

const early_start =
  coin_and_cockle("An early start", [ten_to_two, "start: 7:00", "night: -5 C", "collect: yes"])

test "after an early start, the first frame that's saved is the first that's open" with scenarios {
  expect printed_when_skipping(early_start, "--frames 5 --until 6h", kept: [2, 3, 4]) == """
    An early start

       Time        Clock  Melted  What happens
    3:00:00  Day 1 10:00      0%  The doors open
    4:47:35  Day 1 11:47     21%  Cockle appears
    4:54:05  Day 1 11:54     28%  Coin appears
    6:00:00  Day 1 13:00     64%  Time is up

    Coin is still held by the ice.
    Cockle is still held by the ice.
    Seen by visitors: appearances 2 of 2, releases 0 of 0.
    Cells of ice: 42 at the start, 27 melted, 15 still frozen.
    Frames: 3 saved, 2 left out.

    """
}

test "the last frame is saved when the ice goes after closing time" with scenarios {
  kept = [0, 1, 2, 3, 4, 5, 6, 7, 8, 11]
  expect printed_when_skipping(warm_night, "--frames 12", kept)
    == "{warm_night_timeline}Frames: 10 saved, 2 left out.\n"
}

test "a block that melts before we open still gets its last frame" with scenarios {
  drawn = coin_and_cockle("A late start", [ten_to_two, "start: 18:00", "collect: yes"])
  expect printed_when_skipping(drawn, "", kept: [59]) == """
    A late start

       Time        Clock  Melted  What happens
    2:20:45  Day 1 20:20     16%  Cockle appears (closed)
    4:14:45  Day 1 22:14     61%  Coin appears (closed)
    6:19:55  Day 2 00:19     97%  Cockle comes free (closed)
    6:32:25  Day 2 00:32    100%  Coin comes free (closed)
    6:32:25  Day 2 00:32    100%  The last of the ice melts

    Coin has not been picked up.
    Cockle has not been picked up.
    Seen by visitors: appearances 0 of 2, releases 0 of 2.
    Cells of ice: 42 at the start, 42 melted, 0 still frozen.
    Frames: 1 saved, 59 left out.

    """
}

test "the last frame is saved when time is up after closing time" with scenarios {
  expect printed_when_skipping(two_days, "--frames 7 --until 6h", kept: [0, 1, 2, 3, 6]) == """
    Two days

       Time        Clock  Melted  What happens
    1:59:40  Day 1 11:59     21%  Cockle appears
    2:06:10  Day 1 12:06     28%  Coin appears
    3:49:40  Day 1 13:49     78%  Coin comes free
    3:49:40  Day 1 13:49     78%  Coin is picked up
    4:00:00  Day 1 14:00     83%  The doors close
    6:00:00  Day 1 16:00     83%  Time is up

    Cockle is still held by the ice.
    Seen by visitors: appearances 2 of 2, releases 1 of 1.
    Cells of ice: 42 at the start, 35 melted, 7 still frozen.
    Frames: 5 saved, 2 left out.

    """
}

test "a closed first frame is left out, though a closed last one is saved" with scenarios {
  expect printed_when_skipping(early_start, "--frames 5 --until 8h", kept: [2, 3, 4]) == """
    An early start

       Time        Clock  Melted  What happens
    3:00:00  Day 1 10:00      0%  The doors open
    4:47:35  Day 1 11:47     21%  Cockle appears
    4:54:05  Day 1 11:54     28%  Coin appears
    6:37:25  Day 1 13:37     78%  Coin comes free
    6:37:25  Day 1 13:37     78%  Coin is picked up
    7:00:00  Day 1 14:00     85%  The doors close
    8:00:00  Day 1 15:00     85%  Time is up

    Cockle is still held by the ice.
    Seen by visitors: appearances 2 of 2, releases 1 of 1.
    Cells of ice: 42 at the start, 36 melted, 6 still frozen.
    Frames: 3 saved, 2 left out.

    """
}

// Frame 1 is due at 11:01, after closing time, but shows the last whole step, at 10:58.
test "a frame is left out by what its heading says, and not by when it was due" with scenarios {
  drawn = """
    title: Long steps
    cell: 100 mm
    open: 10:00 to 11:00
    C: metal Coin
    picture:
     ###
     #C#
     ###
    =====
    """
  expect printed_when_skipping(drawn, "--frames 25 --until 24h30m", kept: [0, 1, 24]) == """
    Long steps

        Time        Clock  Melted  What happens
     1:06:40  Day 1 11:06      0%  The doors close
    24:01:40  Day 2 10:01     62%  The doors open
    24:26:40  Day 2 10:26     62%  Time is up

    Coin is still hidden.
    Seen by visitors: appearances 0 of 0, releases 0 of 0.
    Cells of ice: 8 at the start, 5 melted, 3 still frozen.
    Frames: 3 saved, 22 left out.

    """
}

test "with no hours, no frame is left out" with scenarios {
  drawn = coin_and_cockle("Always open", ["collect: yes"])
  expect printed_when_skipping(drawn, "--frames 4", kept: [0, 1, 2, 3]) == """
    Always open

       Time  Melted  What happens
    1:59:40     21%  Cockle appears
    2:06:10     28%  Coin appears
    3:49:40     78%  Coin comes free
    3:49:40     78%  Coin is picked up
    4:37:00    100%  Cockle comes free
    4:37:00    100%  Cockle is picked up
    4:37:00    100%  The last of the ice melts

    Cells of ice: 42 at the start, 42 melted, 0 still frozen.
    Frames: 4 saved, 0 left out.

    """
}

test "the frames are counted only with both --out and --skip-closed" with scenarios {
  options = each("--frames 12 --skip-closed", "--out show --frames 3")
  expect timeline_of(two_days, options) == two_days_timeline
}

test "a night inside one step gets no rows, and costs no frames" with scenarios {
  drawn = """
    title: A short night
    cell: 100 mm
    open: 0:00 to 23:59
    C: metal Coin
    picture:
     ###
     #C#
     ###
    =====
    """
  all = List.filled_by(26, number => Int(number))
  expect printed_when_skipping(drawn, "--frames 26 --until 25h", kept: all) == """
    A short night

        Time        Clock  Melted  What happens
    25:00:00  Day 2 01:00     62%  Time is up

    Coin is still hidden.
    Seen by visitors: appearances 0 of 0, releases 0 of 0.
    Cells of ice: 8 at the start, 5 melted, 3 still frozen.
    Frames: 26 saved, 0 left out.

    """
}

// The second frame is due at 10:00:20, in a step that began at 9:57.
test "an opening inside one step gets no rows, and no frame of its own" with scenarios {
  drawn = "cell: 100 mm\nopen: 10:00 to 10:01\nstart: 9:57\npicture:\n#\n="
  expect printed_when_skipping(drawn, "--frames 6 --until 1000s", kept: [5]).lines()[3..] == [
    "0:16:40  Day 1 10:13      0%  Time is up",
    "",
    "Seen by visitors: appearances 0 of 0, releases 0 of 0.",
    "Cells of ice: 1 at the start, 0 melted, 1 still frozen.",
    "Frames: 1 saved, 5 left out.",
  ]
}

// A cold night can hold this melt over until the next day.
fn coin_with(hours: Hours) -> Text {
  """
    cell: 100 mm
    {settings_for(hours)}
    collect: yes
    C: metal Coin
    picture:
    >#C#
    ====
    """
}

test "with any hours, just the frames whose heading says CLOSED are left out, except the last" (
  hours: Hours,
  until_minutes: u16,
) with scenarios {
  drawn = coin_with(hours)
  options = "--frames 4 --scale 1 --until {until_minutes}m"
  var printed = "", kept = List<Int>()
  with_tool(() => {
    write_file("drawing", drawn)
    printed = run_command("drawing --out show {options}").stdout
    saved = time_lapse_in("show")
    for number in 0..4 {
      is_closed = saved.picture(number).captions()[0].contains("closed")
      if not is_closed or number == 3 { kept.push(number) }
    }
  })

  expect printed_when_skipping(drawn, options, kept)
    == "{printed}Frames: {kept.size} saved, {4 - kept.size} left out.\n"
}

type FewFrames = Int where 2 <= it <= 4

test "with any hours and options, the time-lapse ends on the moment that the timeline does" (
  hours: Hours,
  until_minutes: u16,
  frames: FewFrames,
  skips_closed: Bool,
) with scenarios {
  with_tool(() => {
    write_file("drawing", coin_with(hours))
    command = "drawing --out show --frames {frames} --scale 1 --until {until_minutes}m"
    printed = run_command(if skips_closed { "{command} --skip-closed" } else { command }).stdout
    ending = ending_of(printed)

    saved = time_lapse_in("show")
    expect not saved.frames.is_empty()
    heading = saved.picture(saved.frames.size - 1).captions()[0]
    expect heading.ends_with(" {ending.melted} melted {ending.caption()}")
  })
}

test "an earlier run's frames don't follow those that --skip-closed saves, even if it saves one"
    with scenarios {
  (start, saved) = each(("10:00", 3), ("7:00", 1))
  with_tool(() => {
    write_file("days", "cell: 20 mm\nopen: 10:00 to 10:30\nstart: {start}\npicture:\n#\n=")
    command = "days --out show --frames 4 --scale 1 --until 1h"
    expect run_command(command).exit_code == 0 and time_lapse_in("show").frames.size == 4
    expect run_command("{command} --skip-closed").exit_code == 0
      and time_lapse_in("show").frames.size == saved
  })
}

test "--help lists --skip-closed" with scenarios {
  with_tool(() => {
    expect run_command("--help").stdout.contains("--skip-closed")
  })
}
