// Runs the real main on a simulated machine, and tests its options and failures. timeline.tests,
// same_story.tests, skip_closed.tests and output_folder.tests run it in the same way.
import file_details
import server/scenarios { CommandResult, main_host, run_command, start_command, write_file }
import ./folders { TimeLapse, time_lapse_in }
import ./samples { pair, trio }

// Runs `scene` on a machine that has the command and these four drawings.
pub fn with_tool(scene: fn()) {
  files = [
    ("pair", pair),
    ("trio", trio),
    ("typo", "picture:\n#?\n=="),
    ("dry", "A: wood Ash\nB: wood Box\npicture:\nB.A.#\n====="),
  ]
  scenarios.run(main, autostart: false, files: files.map(x => (x.0, x.1.bytes)), scene)
}

// What a run prints, which has to succeed without a message.
pub fn timeline_of(drawn: Str, options: Str = "") -> Text {
  var outcome = CommandResult {}
  with_tool(() => {
    write_file("drawing", drawn)
    outcome = run_command("drawing {options}")
  })

  expect outcome.exit_code == 0 and outcome.stderr == ""
  outcome.stdout
}

test "README.md's first example runs as it's shown" with scenarios {
  drawn = """
    title: A coin and a shell
    cell: 10 mm
    C: metal #e3b040 Coin
    S: shell Cockle
    picture:
        %%%%%%
       ##########
    >  ##CC######
    >  ##CC##SS##
    >  ######SS##
       ##########
    ================
    """
  with_tool(() => {
    write_file("coin.txt", drawn)
    outcome = run_command("coin.txt -o show --frames 3 --scale 8")
    expect outcome == CommandResult {
      stdout: """
        A coin and a shell

           Time  Melted  What happens
        2:06:25     26%  Coin appears
        2:19:15     30%  Cockle appears
        3:50:20     78%  Coin comes free
        4:50:45    100%  Cockle comes free
        4:50:45    100%  The last of the ice melts

        Cells of ice: 42 at the start, 42 melted, 0 still frozen.

        """,
    }

    saved = time_lapse_in("show")
    expect saved.frames.size == 3 and saved.timeline == outcome.stdout
  })
}

test "saves the timeline, and frames that are evenly spaced from the start to the end"
    with scenarios {
  drawn = drawing.parse(pair)
  with_tool(() => {
    outcome = run_command("pair --out show --frames 3 --scale 2")
    saved = time_lapse_in("show")
    expect outcome == run_command("pair") and saved.timeline == outcome.stdout

    var expected = Exhibit.new(drawn)
    for number, time in [0s, 3h + 12m + 50s, 6h + 25m + 40s] {
      expected.run_until(time)
      expect saved.frames[number] == frame.render(drawn, expected, 6h + 25m + 40s, 2).to_ppm()
    }

    expect saved.frames.size == 3 and not expected.block.has_ice()
  })
}

test "the frames of a very long run go on to its end" {
  expect frame_time(50_000h, 9_999, 10_000) == 50_000h
  expect frame_time(2_000_000h, 180, 201) == 1_800_000h
}

test "by default a run stops after a week, and has 60 frames at the largest scale that fits"
    with scenarios {
  with_tool(() => {
    write_file("cold", "cell: 100 mm\nroom: -5 C\npicture:\n#\n=")
    expect run_command("cold --out show").stdout.contains("\n167:55:00      0%  Time is up\n")
    saved = time_lapse_in("show")
    expect saved.frames.size == 60
    expect saved.picture(59).captions() == ["what the ice lets go 0% melted 167:55:00"]
    expect saved.picture(59).cell_colors(1, 32).size == 1
  })
}

test "each kind of failure has its own exit code" with scenarios {
  with_tool(() => {
    expect run_command("typo") == CommandResult {
      exit_code: 1,
      stderr: "thaw: typo:2: column 2 has \"?\", which isn't a known mark\n",
    }

    expect run_command("x")
      == CommandResult { exit_code: 2, stderr: "thaw: \"x\": no such file or folder\n" }
    expect run_command("pair --until soon").exit_code == 2
    expect run_command("pair --until=-1h").exit_code == 2
    expect run_command("pair --frames 1").exit_code == 2
    expect run_command("pair --scale 33").exit_code == 2
    expect run_command("pair --out typo").exit_code == 3
    expect run_command("--help").stdout.contains("usage")
  })
}

test "more than 10,000 frames are refused, and nothing is saved" with scenarios {
  with_tool(() => {
    expect run_command("pair --out show --frames 10001")
      == CommandResult { exit_code: 2, stderr: "thaw: --frames must be 2 to 10000 (see --help)\n" }

    expect time_lapse_in("show") == TimeLapse { timeline: none, frames: [] }
  })
}

test "a drawing that the user may not read isn't taken for a link" with scenarios {
  with_tool(() => {
    main_host().run_function(() => file_details.chmod("pair", 0))
    expect run_command(each("pair", "pair --out ."))
      == CommandResult { exit_code: 2, stderr: "thaw: \"pair\": access is denied\n" }
  })
}

test "a night with no hours, or hours that end before they begin, is a mistake on its line"
    with scenarios {
  (drawn, line) = each(
    ("cell: 10 mm\nnight: 4 C\npicture:\n###\n===\n", 2),
    ("cell: 10 mm\nstart: 9:00\nopen: 17:00 to 10:00\npicture:\n###\n===\n", 3),
  )
  with_tool(() => {
    write_file("bad.txt", drawn)
    outcome = run_command("bad.txt")
    expect outcome.exit_code == 1 and outcome.stdout == ""
    expect outcome.stderr.starts_with("thaw: bad.txt:{line}: ")
  })
}

test "a reader that goes away ends the tool with 141" with scenarios {
  with_tool(() => {
    process = start_command("pair")
    process.close_output()
    expect process.wait_for_exit(1m) == 141
  })
}
