// These tests run the real main on a simulated machine.
import server/scenarios { CommandResult, run_command, start_command }

const pair = """
  title: A pair
  cell: 20 mm
  P: stone Pebble
  C: metal Coin
  picture:
   ######
  >#C##P#%
   ######%
  ========
  """

fn with_tool(scene: fn()) {
  files = [
    ("pair", pair),
    ("typo", "picture:\n#?\n=="),
    ("dry", "A: wood Ash\nB: wood Box\npicture:\nB.A.#\n====="),
  ]
  scenarios.run(main, autostart: false, files: files.map(x => (x.0, x.1.bytes)), scene)
}

test "prints the timeline" with scenarios {
  with_tool(() => {
    expect run_command("pair") == CommandResult {
      stdout: """
        A pair

           Time  Melted  What happens
        2:15:40      6%  Coin appears
        4:46:00     62%  Pebble appears
        4:49:00     68%  Coin comes free
        6:18:20    100%  Pebble comes free
        6:18:20    100%  The last of the ice melts

        Cells of ice: 16 at the start, 16 melted, 0 still frozen.

        """,
    }
  })
}

test "says what's left when time is up" with scenarios {
  with_tool(() => {
    expect run_command("pair --until 4h") == CommandResult {
      stdout: """
        A pair

           Time  Melted  What happens
        2:15:40      6%  Coin appears
        4:00:00     37%  Time is up

        Pebble is still hidden.
        Coin is still held by the ice.
        Cells of ice: 16 at the start, 6 melted, 10 still frozen.

        """,
    }
  })
}

test "at the same moment, appearances come first, in the order that the objects are listed"
    with scenarios {
  with_tool(() => {
    expect run_command("dry --until 0s").stdout.lines()[3..8] == [
      "0:00:00      0%  Ash appears",
      "0:00:00      0%  Box appears",
      "0:00:00      0%  Ash comes free",
      "0:00:00      0%  Box comes free",
      "0:00:00      0%  Time is up",
    ]
  })
}

test "each kind of failure has its own exit code" with scenarios {
  with_tool(() => {
    expect run_command("typo") == CommandResult {
      exit_code: 1,
      stderr: "thaw: typo:2: column 2 has \"?\", which isn't a known mark\n",
    }

    expect run_command("x")
      == CommandResult { exit_code: 2, stderr: "thaw: \"x\": no such file or folder\n" }
    expect run_command("pair --until soon").exit_code == 2
    expect run_command("pair --until=-1h").exit_code == 2
    expect run_command("--help").stdout.contains("usage")
  })
}

test "a reader that goes away ends the tool with 141" with scenarios {
  with_tool(() => {
    process = start_command("pair")
    process.close_output()
    expect process.wait_for_exit(1m) == 141
  })
}
