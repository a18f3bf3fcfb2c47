// The saved frames are read back from their pixels, and have to tell the printed timeline's story.
import server/scenarios { CommandResult, run_command, write_file }
import ./folders { time_lapse_in }
import ./hours { Hours }
import ./main { with_tool }
import ./pictures { Picture }
import ./printouts { Story, ending_of, rows_of, story_of }
import ./samples { coin_and_cockle, pearl, settings_for, ten_to_two, two_days, two_days_timeline }

const trio_finds = [("Ruby", 0xff0000), ("Jade", 0x00ff00), ("Gold ring", 0xffff00)]

// A frame, with the timeline of a run that's stopped at that frame's moment.
type Still { picture: Picture, printed: Text }

// Frames of the trio that are evenly spaced over the `total` seconds of its melt.
fn trio_stills(count: Int) -> (List<Still>, Int) {
  total = ending_of(run_command("trio --out show --frames {count} --scale 5").stdout).seconds()
  saved = time_lapse_in("show")
  var stills = List<Still>()
  for number in 0..count {
    printed = run_command("trio --until {total * number / (count - 1)}s").stdout
    stills.push(Still { picture: saved.picture(number), printed })
  }

  (stills, total)
}

test "each frame's captions say what the timeline says by then" with scenarios {
  with_tool(() => {
    (stills, _) = trio_stills(8)
    var statuses = Set<Text>()
    for still in stills {
      now = ending_of(still.printed)
      var expected: List<Text> = ["three finds {now.melted} melted {now.elapsed}"]
      for (name, _) in trio_finds {
        status = match story_of(name, still.printed) {
          Story { released: some(row), .. } => "free {row.elapsed}"
          Story { appeared: some(row), .. } => "seen {row.elapsed}"
          else => "hidden"
        }

        expected.push("{name.lower_ascii()} {status}")
        statuses.add(status)
      }

      expect still.picture.captions() == expected
    }

    expect statuses.size == 7  // Each object was caught hidden, seen and free.
  })
}

// The frames are 2:17:20 apart, from 10:00 on day 1.
test "with hours, the captions give the timeline's days and clocks, and who's been taken"
    with scenarios {
  with_tool(() => {
    write_file("days", two_days)
    expect run_command("days --out show --frames 12") == CommandResult { stdout: two_days_timeline }
    saved = time_lapse_in("show")
    expect saved.picture(0).captions()
      == ["two days 0% melted day 1 10:00", "coin hidden", "cockle hidden"]
    expect saved.picture(1).captions()[1..] == ["coin seen day 1 12:06", "cockle seen day 1 11:59"]
    expect saved.picture(7).captions() == [
      "two days closed 83% melted day 2 02:01",
      "coin taken day 1 13:49",
      "cockle seen day 1 11:59",
    ]
    expect saved.picture(11).captions()
      == ["two days 100% melted day 2 11:10", "coin taken day 1 13:49", "cockle taken day 2 11:10"]
  })
}

test "a lane says BARE for an appearance while we're closed, until its find comes free"
    with scenarios {
  drawn = coin_and_cockle("Before the doors", [ten_to_two, "start: 7:00", "collect: yes"])
  with_tool(() => {
    write_file("dawn", drawn)
    expect run_command("dawn --out show --frames 12") == CommandResult {
      stdout: """
        Before the doors

           Time        Clock  Melted  What happens
        2:20:45  Day 1 09:20     16%  Cockle appears (closed)
        3:00:00  Day 1 10:00     45%  The doors open
        3:45:20  Day 1 10:45     57%  Coin appears
        4:53:20  Day 1 11:53     88%  Coin comes free
        4:53:20  Day 1 11:53     88%  Coin is picked up
        5:27:10  Day 1 12:27    100%  Cockle comes free
        5:27:10  Day 1 12:27    100%  Cockle is picked up
        5:27:10  Day 1 12:27    100%  The last of the ice melts

        Seen by visitors: appearances 1 of 2, releases 2 of 2.
        Cells of ice: 42 at the start, 42 melted, 0 still frozen.

        """,
    }

    saved = time_lapse_in("show")
    expect [4, 5, 7, 8, 11].map(number => saved.picture(number).captions()[1..].join(", ")) == [
      "coin hidden, cockle hidden",
      "coin hidden, cockle bare day 1 09:20",
      "coin hidden, cockle bare day 1 09:20",
      "coin seen day 1 10:45, cockle bare day 1 09:20",
      "coin taken day 1 11:53, cockle taken day 1 12:27",
    ]
  })
}

// The coin is bare from the start, and the shell appears later, while the ice under it holds it.
test "with any hours, a held find's lane says SEEN if the timeline does, and otherwise BARE" (
  hours: Hours,
) with scenarios {
  drawn = """
    cell: 100 mm
    {settings_for(hours)}
    C: metal Coin
    S: shell Shell
    picture:
    .v..
    .#..
    #S#C
    ####
    ====
    """
  with_tool(() => {
    write_file("drawing", drawn)
    printed = run_command("drawing --out show --frames 6 --scale 1").stdout
    saved = time_lapse_in("show")
    for number in 0..6 {
      lanes = copy saved.picture(number).captions()[1..]
      for lane, name in ["Coin", "Shell"] {
        if lanes[lane].ends_with(" hidden") or lanes[lane].contains(" free ") { continue }

        row = story_of(name, printed).appeared else panic("it hasn't appeared")
        word = if row.what.ends_with("(closed)") { "bare" } else { "seen" }
        expect lanes[lane] == "{name.lower_ascii()} {word} {row.caption()}"
      }
    }
  })
}

// The doors change late here, at the ends of steps of 500 s.
test "every lane is marked closed from each closing in the timeline to the next opening"
    with scenarios {
  drawn = """
    cell: 100 mm
    room: 0 C
    open: 10:00 to 17:00
    start: 8:00
    A: wood Ash
    B: wood Box
    picture:
    #B#A#
    =====
    """
  with_tool(() => {
    write_file("days", drawn)
    printed = run_command("days --until 50h --out show --frames 2").stdout
    doors = rows_of(printed).filter(row => row.what.starts_with("The doors"))
    expect doors.size == 5

    saved = time_lapse_in("show")
    lanes = saved.picture(0).closed_stretches() + saved.picture(1).closed_stretches()
    expect lanes.size == 4
    for lane in lanes {
      var expected = List<Bool>()
      for row in doors {
        expected.grow_to(lane.size * row.seconds() / (50 * 3600), row.what == "The doors open")
      }

      expect lane == expected
    }
  })
}

test "a find that's picked up is gone from the scene" with scenarios {
  with_tool(() => {
    write_file("days", two_days)
    expect run_command("days --out show --frames 12 --scale 5").exit_code == 0

    // The coin and the cockle have four cells each, and the foam has six.
    saved = time_lapse_in("show")
    things = [1, 2, 11].map(
      number => saved.picture(number).sights(6, 5).count(sight => sight is :something_else)
    )
    expect things == [14, 10, 6]
  })
}

test "the frames keep a pearl hidden for as long as the timeline does" with scenarios {
  with_tool(() => {
    write_file("pearl", pearl)
    expect run_command("pearl --out show --frames 5").exit_code == 0
    saved = time_lapse_in("show")
    for number in 0..3 {
      expect saved.picture(number).captions()[1..] == ["oyster hidden", "pearl hidden"]
    }

    expect saved.picture(3).captions()[1..] == ["oyster seen 4:26:25", "pearl free 4:26:25"]

    // It has no stretch between appearing and coming free, but its lane still gets its color.
    expect [2, 3].map(number => saved.picture(number).lane_colors()[1].has(0xf0705a))
      == [false, true]
  })
}

const finds = """
  title: Finds #1 to #9
  cell: 10 mm
  A: stone Fossil #1
  B: stone Fossil #2
  C: metal $1 coin
  D: shell Shell + pearl
  E: metal £2 coin
  F: glass "Gem"
  G: bone Tooth; old
  H: wood Star *
  I: plastic Tag [A]
  picture:
  ###################
  #A#B#C#D#E#F#G#H#I#
  ###################
  ===================
  """

test "names with signs in them are shown as they're written" with scenarios {
  with_tool(() => {
    write_file("finds", finds)
    expect run_command("finds --out show --frames 4") == CommandResult {
      stdout: """
        Finds #1 to #9

           Time  Melted  What happens
        1:56:40     10%  Tag [A] appears
        1:58:00     12%  Fossil #1 appears
        2:16:40     22%  Star * appears
        2:18:00     25%  Fossil #2 appears
        2:21:30     31%  Tooth; old appears
        2:22:35     35%  $1 coin appears
        2:23:00     39%  "Gem" appears
        2:23:30     47%  Shell + pearl appears
        2:56:15     60%  Fossil #1 comes free
        2:59:45     66%  £2 coin appears
        3:10:50     87%  Tag [A] comes free
        3:14:45     89%  Fossil #2 comes free
        3:20:35     91%  $1 coin comes free
        3:22:15     93%  Shell + pearl comes free
        3:23:00     95%  £2 coin comes free
        3:25:40     97%  "Gem" comes free
        3:27:15    100%  Tooth; old comes free
        3:27:15    100%  Star * comes free
        3:27:15    100%  The last of the ice melts

        Cells of ice: 48 at the start, 48 melted, 0 still frozen.

        """,
    }

    expect time_lapse_in("show").picture(0).captions() == [
      "finds #1 to #9 0% melted 0:00:00",
      "fossil #1 hidden",
      "fossil #2 hidden",
      "$1 coin hidden",
      "shell + pearl hidden",
      "£2 coin hidden",
      "\"gem\" hidden",
      "tooth; old hidden",
      "star * hidden",
      "tag [a] hidden",
    ]
  })
}

test "the eighth find's lane doesn't have the first one's color" with scenarios {
  with_tool(() => {
    write_file("finds", finds)
    expect run_command("finds --out show --frames 4").exit_code == 0

    // At three quarters of the melt, both have appeared and neither is free.
    colors = time_lapse_in("show").picture(3).tracks().map(track => track[track.size * 3 / 4])
    expect colors[0] == 0xe3b040 and colors[7] != colors[0]
  })
}

// A track is 280 pixels long here. It's slate while its object is hidden, then the object's color
// up to a white mark, and dark where nothing has happened.
test "each lane changes color at its object's times in the timeline" with scenarios {
  with_tool(() => {
    (stills, total) = trio_stills(8)
    for still in stills {
      now = ending_of(still.printed)
      tracks = still.picture.tracks()
      expect tracks.size == 3
      for lane, (name, paint) in trio_finds {
        story = story_of(name, still.printed)
        appeared = 280 * (story.appeared else now).seconds() / total
        released = 280 * (story.released else now).seconds() / total
        var expected = List.filled(appeared, 0x3a5578)
        expected.grow_to(released, paint)
        if story.released is not none {
          expected.truncate(released - 1)
          expected.grow_by(3, 0xffffff)
        }

        expected.grow_to(280, 0x18233b)
        expect tracks[lane] == expected
      }
    }
  })
}

test "each frame has as much ice and water as the timeline counts by then" with scenarios {
  with_tool(() => {
    (stills, _) = trio_stills(8)
    for still in stills {
      frozen = still.picture.sights(7, 5).count(sight => sight is :ice)
      expect still.printed.ends_with(
        "48 at the start, {48 - frozen} melted, {frozen} still frozen.\n"
      )

      // All 48 cells fill the basin to 38 pixels.
      expect still.picture.water_depth() == (38 * (48 - frozen)).ceil_div(48)
    }
  })
}
