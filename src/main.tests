// These tests run the real main on a simulated machine.
import server/scenarios {
  CommandResult, read_file, read_file_bytes, run_command, start_command, write_file,
}

const pair = """
  title: A pair
  cell: 20 mm
  P: stone Pebble
  C: metal Coin
  picture:
   ######
  >#C##P#%
   ######%
  ========
  """

fn with_tool(scene: fn()) {
  files = [
    ("pair", pair),
    ("typo", "picture:\n#?\n=="),
    ("dry", "A: wood Ash\nB: wood Box\npicture:\nB.A.#\n====="),
  ]
  scenarios.run(main, autostart: false, files: files.map(x => (x.0, x.1.bytes)), scene)
}

test "prints the timeline" with scenarios {
  with_tool(() => {
    expect run_command("pair") == CommandResult {
      stdout: """
        A pair

           Time  Melted  What happens
        2:15:40      6%  Coin appears
        4:59:20     75%  Coin comes free
        5:07:00     81%  Pebble appears
        6:25:40    100%  Pebble comes free
        6:25:40    100%  The last of the ice melts

        Cells of ice: 16 at the start, 16 melted, 0 still frozen.

        """,
    }
  })
}

test "says what's left when time is up" with scenarios {
  with_tool(() => {
    expect run_command("pair --until 4h") == CommandResult {
      stdout: """
        A pair

           Time  Melted  What happens
        2:15:40      6%  Coin appears
        4:00:00     37%  Time is up

        Pebble is still hidden.
        Coin is still held by the ice.
        Cells of ice: 16 at the start, 6 melted, 10 still frozen.

        """,
    }
  })
}

test "at the same moment, appearances come first, in the order that the objects are listed"
    with scenarios {
  with_tool(() => {
    expect run_command("dry --until 0s").stdout.lines()[3..8] == [
      "0:00:00      0%  Ash appears",
      "0:00:00      0%  Box appears",
      "0:00:00      0%  Ash comes free",
      "0:00:00      0%  Box comes free",
      "0:00:00      0%  Time is up",
    ]
  })
}

fn saved_frame(number: Int) -> List<u8>? { read_file_bytes("show/{frame_name(number)}") }

test "saves the timeline, and frames that are evenly spaced from the start to the end"
    with scenarios {
  drawn = drawing.parse(pair)
  with_tool(() => {
    outcome = run_command("pair --out show --frames 3 --scale 2")
    expect outcome == run_command("pair") and read_file("show/timeline.txt") == outcome.stdout

    var expected = Exhibit.new(drawn)
    for number, time in [0s, 3h + 12m + 50s, 6h + 25m + 40s] {
      expected.run_until(time)
      expect saved_frame(number) == frame.render(drawn, expected, 6h + 25m + 40s, 2).to_ppm()
    }

    expect saved_frame(3) is none and not expected.block.has_ice()
  })
}

test "a shorter run removes the frames that are left over, and nothing else" with scenarios {
  with_tool(() => {
    expect run_command("pair --out show --frames 3 --scale 1").exit_code == 0
    others = ["frame-7.ppm", "frame-0007.png", "frame-12345.ppm", "frame-+007.ppm", "0007"]
    for name in others { write_file("show/{name}", "mine") }

    expect run_command("pair --out show --frames 2 --scale 1").exit_code == 0
    expect saved_frame(1) is not none and saved_frame(2) is none
    for name in others { expect read_file("show/{name}") == "mine" }
  })
}

test "a run that fails partway leaves no timeline beside its frames" with scenarios {
  with_tool(() => {
    write_file("show/timeline.txt", "an old one")
    write_file("show/frame-0001.ppm/in-the-way", "")
    expect run_command("pair --out show --frames 2 --scale 1").exit_code == 3
    expect read_file("show/timeline.txt") is none
  })
}

test "the drawing is never saved over" with scenarios {
  with_tool(() => {
    for name in ["timeline.txt", "frame-0000.ppm", "frame-0099.ppm"] {
      write_file("show/{name}", pair)
      expect run_command("show/{name} --out show") == CommandResult {
        exit_code: 3,
        stderr: "thaw: the output would be saved over the drawing\n",
      }

      expect read_file("show/{name}") == pair
    }
  })
}

test "each kind of failure has its own exit code" with scenarios {
  with_tool(() => {
    expect run_command("typo") == CommandResult {
      exit_code: 1,
      stderr: "thaw: typo:2: column 2 has \"?\", which isn't a known mark\n",
    }

    expect run_command("x")
      == CommandResult { exit_code: 2, stderr: "thaw: \"x\": no such file or folder\n" }
    expect run_command("pair --until soon").exit_code == 2
    expect run_command("pair --until=-1h").exit_code == 2
    expect run_command("pair --frames 1").exit_code == 2
    expect run_command("pair --scale 33").exit_code == 2
    expect run_command("pair --out typo").exit_code == 3
    expect run_command("--help").stdout.contains("usage")
  })
}

test "a reader that goes away ends the tool with 141" with scenarios {
  with_tool(() => {
    process = start_command("pair")
    process.close_output()
    expect process.wait_for_exit(1m) == 141
  })
}
