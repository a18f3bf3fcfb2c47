// The timelines that the command prints.
import server/scenarios { CommandResult, run_command }
import ./main { timeline_of, with_tool }
import ./printouts { ending_of }
import ./samples { coin_and_cockle, pearl, ten_to_two, two_days, two_days_timeline }

test "prints the timeline" with scenarios {
  with_tool(() => {
    expect run_command("pair") == CommandResult {
      stdout: """
        A pair

           Time  Melted  What happens
        2:15:40      6%  Coin appears
        4:59:20     75%  Coin comes free
        5:07:00     81%  Pebble appears
        6:25:40    100%  Pebble comes free
        6:25:40    100%  The last of the ice melts

        Cells of ice: 16 at the start, 16 melted, 0 still frozen.

        """,
    }
  })
}

test "says what's left when time is up" with scenarios {
  with_tool(() => {
    expect run_command("pair --until 4h") == CommandResult {
      stdout: """
        A pair

           Time  Melted  What happens
        2:15:40      6%  Coin appears
        4:00:00     37%  Time is up

        Pebble is still hidden.
        Coin is still held by the ice.
        Cells of ice: 16 at the start, 6 melted, 10 still frozen.

        """,
    }
  })
}

test "at the same moment, appearances come first, in the order that the objects are listed"
    with scenarios {
  with_tool(() => {
    expect run_command("dry --until 0s").stdout.lines()[3..8] == [
      "0:00:00      0%  Ash appears",
      "0:00:00      0%  Box appears",
      "0:00:00      0%  Ash comes free",
      "0:00:00      0%  Box comes free",
      "0:00:00      0%  Time is up",
    ]
  })
}

test "a pearl appears and comes free when the ice opens on its oyster" with scenarios {
  expect timeline_of(pearl) == """
    A pearl in an oyster

       Time  Melted  What happens
    4:26:25     66%  Oyster appears
    4:26:25     66%  Pearl appears
    4:26:25     66%  Pearl comes free
    6:12:25    100%  Oyster comes free
    6:12:25    100%  The last of the ice melts

    Cells of ice: 54 at the start, 54 melted, 0 still frozen.

    """
}

test "a pearl is hidden until the ice opens on its oyster" with scenarios {
  expect timeline_of(pearl, "--until 2h") == """
    A pearl in an oyster

       Time  Melted  What happens
    2:00:00      7%  Time is up

    Oyster is still hidden.
    Pearl is still hidden.
    Cells of ice: 54 at the start, 4 melted, 50 still frozen.

    """
}

test "a coin in foam waits until the ice opens on the foam" with scenarios {
  drawn = """
    title: A parcel
    cell: 10 mm
    C: metal Coin
    picture:
       #######
    >  #######
    >  ##%%%##
    >  ##%C%##
    >  ##%%%##
       #######
       #######
    ==========
    """
  expect timeline_of(drawn) == """
    A parcel

       Time  Melted  What happens
    1:59:05     25%  Coin appears
    1:59:05     25%  Coin comes free
    5:00:25    100%  The last of the ice melts

    Cells of ice: 40 at the start, 40 melted, 0 still frozen.

    """
}

test "a marble in a hollow is hidden until the room's air gets in" with scenarios {
  drawn = """
    title: An igloo
    cell: 10 mm
    M: glass Marble
    picture:
    #########
    #########
    ###   ###
    ### M ###
    =========
    """
  expect timeline_of(drawn) == """
    An igloo

       Time  Melted  What happens
    3:46:05     73%  Marble appears
    4:10:20     93%  Marble comes free
    4:24:55    100%  The last of the ice melts

    Cells of ice: 30 at the start, 30 melted, 0 still frozen.

    """
}

test "a coin whose foam reaches the room is free from the start" with scenarios {
  drawn = """
    title: Foam up to the room
    cell: 10 mm
    C: metal Coin
    picture:
    ###%###
    ##%%%##
    ##%C%##
    ##%%%##
    #######
    =======
    """
  expect timeline_of(drawn) == """
    Foam up to the room

       Time  Melted  What happens
    0:00:00      0%  Coin appears
    0:00:00      0%  Coin comes free
    4:09:05    100%  The last of the ice melts

    Cells of ice: 25 at the start, 25 melted, 0 still frozen.

    """
}

test "foam that meets only at a corner is no way to the room" with scenarios {
  drawn = """
    title: Foam that meets only at a corner
    cell: 10 mm
    C: metal Coin
    picture:
    #%#####
    #%#####
    ##%%%##
    ##%C%##
    ##%%%##
    #######
    =======
    """
  expect timeline_of(drawn) == """
    Foam that meets only at a corner

       Time  Melted  What happens
    1:58:35     16%  Coin appears
    1:58:35     16%  Coin comes free
    5:12:25    100%  The last of the ice melts

    Cells of ice: 31 at the start, 31 melted, 0 still frozen.

    """
}

test "the timeline gives a coin's first release, though ice falls on it later" with scenarios {
  drawn = """
    title: Under a ledge
    cell: 10 mm
    C: metal Coin
    picture:
     ######
     ######
          #
          # <
      C   # <
    =========
    """
  expect timeline_of(drawn) == """
    Under a ledge

       Time  Melted  What happens
    0:00:00      0%  Coin appears
    0:00:00      0%  Coin comes free
    2:19:05    100%  The last of the ice melts

    Cells of ice: 15 at the start, 15 melted, 0 still frozen.

    """
}

test "with hours, the timeline has the clock and the doors, and says what visitors miss"
    with scenarios {
  drawn = coin_and_cockle("A short day", [ten_to_two])
  expect timeline_of(drawn) == """
    A short day

       Time        Clock  Melted  What happens
    1:59:40  Day 1 11:59     21%  Cockle appears
    2:06:10  Day 1 12:06     28%  Coin appears
    3:49:40  Day 1 13:49     78%  Coin comes free
    4:00:00  Day 1 14:00     83%  The doors close
    5:09:20  Day 1 15:09    100%  Cockle comes free (closed)
    5:09:20  Day 1 15:09    100%  The last of the ice melts

    Seen by visitors: appearances 2 of 2, releases 1 of 2.
    Cells of ice: 42 at the start, 42 melted, 0 still frozen.

    """
}

// The pebble comes free after exactly 43 minutes.
test "what happens as the doors close is listed after them, and isn't seen" with scenarios {
  drawn = "cell: 10 mm\nroom: 16 C\nopen: 10:00 to 10:43\nP: stone Pebble\npicture:\n#P\n=="
  expect timeline_of(drawn).lines()[3..] == [
    "0:00:00  Day 1 10:00      0%  Pebble appears",
    "0:43:00  Day 1 10:43    100%  The doors close",
    "0:43:00  Day 1 10:43    100%  Pebble comes free (closed)",
    "0:43:00  Day 1 10:43    100%  The last of the ice melts",
    "",
    "Seen by visitors: appearances 1 of 1, releases 0 of 1.",
    "Cells of ice: 1 at the start, 1 melted, 0 still frozen.",
  ]
}

test "every day has its rows, and the clocks stay lined up from the tenth" with scenarios {
  drawn = "cell: 60 mm\nroom: -5 C\nopen: 10:00 to 17:00\npicture:\n#\n="
  lines = timeline_of(drawn, "--until 216h").lines()
  expect lines.count(line => line.ends_with("The doors close")) == 9
  expect lines.count(line => line.ends_with("The doors open")) == 9
  expect lines.last_items(6)[..5] == [
    "199:00:00   Day 9 17:00      0%  The doors close",
    "216:00:00  Day 10 10:00      0%  The doors open",
    "216:00:00  Day 10 10:00      0%  Time is up",
    "",
    "Seen by visitors: appearances 0 of 0, releases 0 of 0.",
  ]
}

test "a change of the doors waits for the step under way to end" with scenarios {
  drawn = """
    title: Long steps
    cell: 100 mm
    open: 10:00 to 17:00
    night: 4 C
    collect: no
    F: stone Fossil
    picture:
      vvv
      ###
      #F#
      ###
    =======
    """
  expect timeline_of(drawn, "--until 30h") == """
    Long steps

        Time        Clock  Melted  What happens
     7:05:00  Day 1 17:05      0%  The doors close
    24:01:40  Day 2 10:01      0%  The doors open
    28:53:20  Day 2 14:53     37%  Fossil appears
    30:00:00  Day 2 16:00     37%  Time is up

    Fossil is still held by the ice.
    Seen by visitors: appearances 1 of 1, releases 0 of 0.
    Cells of ice: 8 at the start, 3 melted, 5 still frozen.

    """
}

test "a cold night holds the melt, and each find is picked up as it comes free" with scenarios {
  expect timeline_of(two_days) == two_days_timeline
}

test "a find that came free and was buried again isn't picked up until the ice is off it"
    with scenarios {
  drawn = """
    title: Buried before the doors open
    cell: 10 mm
    open: 9:30 to 17:00
    start: 7:15
    collect: yes
    C: metal Coin
    M: glass Marble
    picture:
     ######
     ######
     ######
     ######
          #
      C   #  M
    ===========
    """
  expect timeline_of(drawn) == """
    Buried before the doors open

       Time        Clock  Melted  What happens
    0:00:00  Day 1 07:15      0%  Coin appears (closed)
    0:00:00  Day 1 07:15      0%  Marble appears (closed)
    0:00:00  Day 1 07:15      0%  Coin comes free (closed)
    0:00:00  Day 1 07:15      0%  Marble comes free (closed)
    2:15:00  Day 1 09:30     23%  The doors open
    2:15:00  Day 1 09:30     23%  Marble is picked up
    4:46:30  Day 1 12:01     92%  Coin is picked up
    4:54:50  Day 1 12:09    100%  The last of the ice melts

    Seen by visitors: appearances 0 of 2, releases 0 of 2.
    Cells of ice: 26 at the start, 26 melted, 0 still frozen.

    """
}

test "a wrapped find isn't picked up until the room's air reaches it, and foam stays"
    with scenarios {
  drawn = """
    title: A pearl and a parcel
    cell: 10 mm
    collect: yes
    P: stone Pearl
    O: shell Oyster
    C: metal Coin
    picture:
    ###########
    #OOO###%%%#
    #OPO###%C%#
    #OOO###%%%#
    ###########
    ===========
    """
  expect timeline_of(drawn) == """
    A pearl and a parcel

       Time  Melted  What happens
    1:40:55      8%  Coin appears
    1:40:55      8%  Coin comes free
    2:03:40     13%  Pearl appears
    2:03:40     13%  Oyster appears
    2:03:40     13%  Pearl comes free
    3:50:45     83%  Oyster comes free
    3:50:45     83%  Pearl is picked up
    3:50:45     83%  Oyster is picked up
    5:35:10    100%  The last of the ice melts

    Coin has not been picked up.
    Cells of ice: 37 at the start, 37 melted, 0 still frozen.

    """
}

test "a prop is picked up at opening, and what it held up falls" with scenarios {
  drawn = """
    title: Set out the evening before
    cell: 10 mm
    open: 10:00 to 17:00
    start: 22:00
    night: -1 C
    collect: yes
    W: wood Peg
    T: bone Tooth
    picture:
     #####
     ##T##
     #####
     %%%%%
       W
       W    <
    =========
    """
  expect timeline_of(drawn) == """
    Set out the evening before

        Time        Clock  Melted  What happens
     0:00:00  Day 1 22:00      0%  Peg appears (closed)
     0:00:00  Day 1 22:00      0%  Peg comes free (closed)
    12:00:00  Day 2 10:00      0%  The doors open
    12:00:00  Day 2 10:00      0%  Peg is picked up
    14:30:40  Day 2 12:30     64%  Tooth appears
    16:14:40  Day 2 14:14    100%  Tooth comes free
    16:14:40  Day 2 14:14    100%  Tooth is picked up
    16:14:40  Day 2 14:14    100%  The last of the ice melts

    Seen by visitors: appearances 1 of 2, releases 1 of 2.
    Cells of ice: 14 at the start, 14 melted, 0 still frozen.

    """
}

test "foam that's far away shields the ice as if it were close" with scenarios {
  drawn = """
    title: Foam far away
    cell: 10 mm
    C: metal Coin
    picture:
    %....................###....................%
    %....................#C#....................%
    %....................###....................%
    =============================================
    """
  expect timeline_of(drawn) == """
    Foam far away

       Time  Melted  What happens
    2:39:00     75%  Coin appears
    2:45:20    100%  Coin comes free
    2:45:20    100%  The last of the ice melts

    Cells of ice: 8 at the start, 8 melted, 0 still frozen.

    """

  close = "cell: 10 mm\nC: metal Coin\npicture:\n%.###.%\n%.#C#.%\n%.###.%\n======="
  expect timeline_of(close).lines()[1..] == timeline_of(drawn).lines()[1..]
}

test "warm air comes from the picture's edge, and reaches ice that falls behind its arrow"
    with scenarios {
  drawn = """
    title: Behind the arrow
    cell: 10 mm
    warm: 90 C
    picture:
    .###..
    .###..
    ......
    .....>
    ======
    """
  expect timeline_of(drawn) == """
    Behind the arrow

       Time  Melted  What happens
    1:11:45    100%  The last of the ice melts

    Cells of ice: 6 at the start, 6 melted, 0 still frozen.

    """
}

test "a find is picked up through a hole that's narrower than it is" with scenarios {
  drawn = """
    title: A narrow shaft
    cell: 10 mm
    collect: yes
    C: metal Coin
    picture:
    #####.#####
    #####.#####
    ##.......##
    ##..CCC..##
    ##..CCC..##
    ===========
    """
  expect timeline_of(drawn) == """
    A narrow shaft

       Time  Melted  What happens
    0:00:00      0%  Coin appears
    0:00:00      0%  Coin comes free
    0:00:00      0%  Coin is picked up
    3:48:55    100%  The last of the ice melts

    Cells of ice: 32 at the start, 32 melted, 0 still frozen.

    """
}

test "a word that starts with # is a color just after the material, and then part of the name"
    with scenarios {
  drawn = """
    title: Names and colors
    cell: 10 mm
    A: stone #204518 Ammonite
    P: wood #e3b040 #2 pencil
    picture:
    #####
    #A#P#
    #####
    =====
    """
  expect timeline_of(drawn) == """
    Names and colors

       Time  Melted  What happens
    1:55:15     38%  #2 pencil appears
    1:55:55     46%  Ammonite appears
    2:44:10    100%  Ammonite comes free
    2:44:10    100%  #2 pencil comes free
    2:44:10    100%  The last of the ice melts

    Cells of ice: 13 at the start, 13 melted, 0 still frozen.

    """
}

test "a freezing night can undo each day's melt in large cells" with scenarios {
  drawn = """
    title: Large cells
    cell: 20 mm
    open: 10:00 to 12:00
    night: -5 C
    C: metal Coin
    picture:
    ###
    #C#
    ###
    ===
    """
  expect timeline_of(drawn, "--until 50h") == """
    Large cells

        Time        Clock  Melted  What happens
     2:00:00  Day 1 12:00      0%  The doors close
    24:00:00  Day 2 10:00      0%  The doors open
    26:00:00  Day 2 12:00      0%  The doors close
    48:00:00  Day 3 10:00      0%  The doors open
    50:00:00  Day 3 12:00      0%  The doors close
    50:00:00  Day 3 12:00      0%  Time is up

    Coin is still hidden.
    Seen by visitors: appearances 0 of 0, releases 0 of 0.
    Cells of ice: 8 at the start, 0 melted, 8 still frozen.

    """
}

test "in smaller cells, a block that freezing nights would keep whole is gone on day 4"
    with scenarios {
  drawn = """
    cell: 10 mm
    open: 10:00 to 12:00
    night: -5 C
    C: metal Coin
    picture:
    ######
    ######
    ##CC##
    ##CC##
    ######
    ######
    ======
    """
  ending = ending_of(timeline_of(drawn))
  expect ending.what == "The last of the ice melts" and ending.caption().starts_with("day 4 ")
}
