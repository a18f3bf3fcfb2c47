# What the Ice Lets Go

`thaw` melts a drawing of a block of ice with objects frozen inside. It predicts when each object
first appears and when it comes free, and saves the melt as a time-lapse of PPM frames.

    stet build -o tmp/thaw
    tmp/thaw examples/beach.txt                  # prints the timeline
    tmp/thaw examples/beach.txt --out tmp/beach  # also saves the frames and timeline.txt

| Option | Meaning |
|-|-|
| `--out FOLDER` | Save frame-0000.ppm and so on, and timeline.txt. An earlier run's are removed first. |
| `--frames N` | How many frames, evenly spaced from the start to the end. The default is 60, of about 1.6 MB each. |
| `--skip-closed` | Leave out the frames at which we're closed, except the last. See "The visitors' day", below. |
| `--scale N` | Pixels for each cell, from 1 to 32. By default the scene fits in 800 by 480. |
| `--until TIME` | Stop after this long, as in `8h30m`, even if there's ice left. The default is a week. |

It exits with 1 for a mistake in the drawing, 2 for a wrong option or a drawing that can't be read,
and 3 if the output can't be saved.

The program may read only what its command line names, and write only in the `--out` folder. So it
won't follow a link out of that folder, even to the drawing. If today.txt is a link to a drawing
elsewhere, `thaw today.txt --out .` exits with 2 and changes nothing, and so it does for a drawing
in a linked folder there. Give the drawing's own path, or another folder, as in `--out show`.

A run that's stopped, even by a kill, a full disk or a power cut, leaves the first few frames of one
run, or none. timeline.txt is there only beside all of its own frames.

## A drawing

    title: A coin and a shell
    cell: 10 mm
    C: metal #e3b040 Coin
    S: shell Cockle
    picture:
        %%%%%%
       ##########
    >  ##CC######
    >  ##CC##SS##
    >  ######SS##
       ##########
    ================

Its timeline is:

    A coin and a shell

       Time  Melted  What happens
    2:06:25     26%  Coin appears
    2:19:15     30%  Cockle appears
    3:50:20     78%  Coin comes free
    4:50:45    100%  Cockle comes free
    4:50:45    100%  The last of the ice melts

    Cells of ice: 42 at the start, 42 melted, 0 still frozen.

Each character is one square cell, so the block looks taller in an editor than in the frames.

| Mark | Meaning |
|-|-|
| `#` | Ice |
| `%` | Foam insulation |
| A space or `.` | Air |
| `>` `<` `v` | A warm side. Warm air blows along that row or column, onto the first thing in its way. |
| `=` `^` | The tray, which is the last row and spans the picture. It's warm where it has a `^`. |
| A digit, or a letter other than v | An object, whose cells are joined side to side |

Above `picture:`, each object has a line with its mark, its material, a color if you like, and its
name. The materials are metal, stone, glass, shell, bone, plastic and wood. A word that starts with
`#` just after the material is a color, so a name that starts with `#` needs a color before it, as
in `P: wood #e3b040 #2 pencil`.

A line there that starts with `//` is a comment, and these settings are optional:

| Setting and its default | Meaning |
|-|-|
| `title: What the ice lets go` | The heading of the frames and the timeline |
| `cell: 3 mm` | The size of a cell, from 1 to 100 mm |
| `room: 21 C` | The temperature of the room and the tray |
| `warm: 40 C` | That of the warm sides |
| `ice: -15 C` | That of the whole block at the start |
| `open`, `start`, `night`, `collect` | See "The visitors' day", below |

An object that's given no color takes one by its place in the list. Each of the first twelve places
has its own, and then they repeat, so the thirteenth looks like the first.

Each example's timeline takes about a second. A block of 120 by 80 cells takes 13 s, and one of 200
by 150 nearly two minutes. Saving frames melts the block a second time. If it's too cold for the ice
to melt, a run goes on until `--until`, and a week takes half a minute for 20 by 20 cells of 1 mm.

## When an object appears and comes free

- An object is *sealed in* while there's no way from it to the room that avoids ice. A way goes from
  cell to cell by their sides, never by a corner, through air, insulation and objects. The room is
  above the picture and on both sides of it. The tray is no way out.
- It *comes free* at the first moment when no ice touches it, even at a corner, and it isn't sealed
  in. Both must be true at once, after everything has fallen.
- It *appears* when the room's air first reaches one of its sides, or when it comes free, whichever
  is first. Until then it's hidden, in the timeline and in the frames.

A drawing can't say whether a wrapping could be opened. So a pearl can come free before its oyster
does, and a coin in foam is free at 0:00:00 if the foam reaches the room from the start.

## The visitors' day

| Setting | Meaning | Without it |
|-|-|-|
| `open: 10:00 to 17:00` | Every day's hours, up to but not including the second time, which has to be later | We never close |
| `start: 8:30` | When the block is set out on day 1. Elapsed time and `--until` count from then | At opening |
| `night: -2 C` | The temperature of the room and the whole tray while we're closed | That of `room` |
| `collect: yes` | Whether staff pick finds up | `no` |

Times are H:MM or HH:MM, from 0:00 to 23:59. `start` and `night` need `open`. Here's the first
drawing over two days, with a warm patch on its tray:

    title: Two days
    cell: 10 mm
    open: 10:00 to 14:00
    night: -5 C
    collect: yes
    C: metal #e3b040 Coin
    S: shell Cockle
    picture:
        %%%%%%
       ##########
    >  ##CC######
    >  ##CC##SS##
    >  ######SS##
       ##########
    ===========^^===

Its timeline is:

    Two days

        Time        Clock  Melted  What happens
     1:59:40  Day 1 11:59     21%  Cockle appears
     2:06:10  Day 1 12:06     28%  Coin appears
     3:49:40  Day 1 13:49     78%  Coin comes free
     3:49:40  Day 1 13:49     78%  Coin is picked up
     4:00:00  Day 1 14:00     83%  The doors close
    24:00:00  Day 2 10:00     83%  The doors open
    25:10:45  Day 2 11:10    100%  Cockle comes free
    25:10:45  Day 2 11:10    100%  Cockle is picked up
    25:10:45  Day 2 11:10    100%  The last of the ice melts

    Seen by visitors: appearances 2 of 2, releases 2 of 2.
    Cells of ice: 42 at the start, 42 melted, 0 still frozen.

- While we're closed, all warm sides are off, and every cell keeps its heat through the change. The
  doors wait for the step of time that's under way, which is 5 s for cells of 10 mm, and 8 min 20 s
  for cells of 100 mm.
- An appearance or a release while we're closed ends in "(closed)", and isn't counted as seen. After
  such an appearance, the find's lane says BARE in place of SEEN, until it comes free.
- A find is picked up at the first moment when we're open, no ice touches it and the room's air
  reaches one of its sides. Having come free earlier isn't enough. All that qualify go together,
  what they held up falls, and then everything is judged again at that same time. Foam stays, so a
  find that's wrapped in it can come free and never be picked up.
- The run still ends with the last ice, even at night. The timeline then names each free find that
  "has not been picked up".
- The frames give the day and clock. A purple band behind the lanes marks the closed stretches,
  during which the heading says CLOSED and the heaters are dark. A find that's picked up is gone
  from the scene, and its lane says TAKEN and when.

To leave the nights out of the time-lapse, add `--skip-closed`. The frames' moments are still spaced
by `--frames`, and those whose heading would say CLOSED are left out. The last frame is always
saved, even if it says CLOSED or `--until` ended the run, so the time-lapse ends where the timeline
does. The saved frames are the same pictures, numbered from frame-0000.ppm with no gaps. One more
line is printed after the timeline, and isn't in timeline.txt. For the two days above, with
`--frames 12`, it's:

    Frames: 3 saved, 9 left out.

Without `open`, nothing is left out. Without `--out`, the option does nothing.

## What's proved, and what's tested

These are proved of the melt:

- Every cell of the original ice is counted as either still frozen or melted.
- Just the ice that has taken in enough heat melts. Nothing leaves the scene but melted ice and
  finds that are picked up.
- No object appears or comes free while ice seals it in. That it appears just when the room's air
  reaches it is only tested.
- An object comes free only when no ice touches it, even at a corner, and as soon as that's true and
  it isn't sealed in.
- An object appears, comes free and is picked up in that order, or at the same moment. Each time is
  noted as it happens, and never changes.
- A find is picked up only with `collect: yes`, while we're open, when it has come free and no ice
  touches it. All such finds go together, and whole, as soon as the room's air is found to reach
  them. Finding where the air reaches is only tested.
- Whatever has no connection to the tray falls before melting continues, even after a pickup.
  Whatever has one stays where it is.
- Things fall straight down, and a fall breaks no piece of ice, object or insulation.
- Heat that passes between cells is neither made nor lost. All other heat is traded with something
  at the temperature of the room, the warm sides or the night.
- Heat flows by the block's present shape and the drawn settings. None goes to or from a cell of
  air, ice that has drained away or a find that has been picked up.
- While we're closed, all warm sides are off, and everything around the block is at the night's
  temperature. A whole step of time is open or closed by the clock at its start, and each opening
  and closing is noted.
- The melt never goes past `--until`, and stops at an earlier step only if no ice is left.

These are proved of the output:

- The timeline that a successful run prints and saves depends only on the drawing and `--until`, so
  `--skip-closed` never changes it.
- The part that saves the frames, if it succeeds, has saved every one at which we're open and the
  last one, and without `--skip-closed` the others too. Each is the same picture with the option or
  without. They're numbered in order from 0 with no gaps, and it saves no others and removes
  nothing. That a run gives that part the right folder, melt and options, and then leaves the frames
  alone, is only tested.
- The part that clears the folder removes only frames and timeline.txt, and has finished before
  anything is saved. That it removes them all, and from the last frame down, is only tested.
- No file is replaced or removed until the disk has said that it isn't the drawing.

The proofs don't rule out a crash. They also take some of the program's own answers on trust, such
as which cell holds which, whether we're open, and how a frame is painted or a timeline is written.
So these are only tested:

| What | How |
|-|-|
| What each cell trades heat with, how fast each material and surface passes heat, and the temperature that a cell's heat gives it | Against a plain version with its own figures, on generated blocks, materials and warm sides, in each shape of a melt |
| The heat of melting, the ice's starting temperature, and the length of a step | Against times and amounts worked out by hand |
| That nothing gets warmer or colder than its surroundings, and that a melt in a warm room ends | On generated blocks. The length of a step is also tried for every cell size and pair of materials |
| Which cell holds which, when the room's air reaches an object, and that a run notes only what its steps do | Against plain versions, on generated blocks, all through a melt |
| When we're open, and the day and clock | By examples at each boundary, and against a plain clock with generated hours, through whole melts with their pickups |
| That the frames and the timeline tell the same story | One drawing's saved frames are read back from their pixels. Their captions, lanes, ice and water are compared with the printed timeline. So are the captions of a pearl in an oyster and of the two days above, and the closed stretches of another drawing |
| That the last frame's moment is the one at which the timeline ends | By reading its heading back, with generated hours and options |
| That `--skip-closed` leaves out just the frames before the last whose heading says CLOSED, and its "Frames:" line | By reading the headings back, with generated hours, and comparing the files with those of a run without it |
| That a lane says SEEN only for an appearance that the timeline counts as seen | By reading the lanes back, with generated hours |
| That signs are shown as themselves | Each is read back from a title and a lane |
| The objects' colors and frost, and the heaters and their glow | By reading colors back, with generated warm sides for the heaters and the glow, open and closed |
| That the twelve colors are easy to tell apart | By measuring each against the others, the ice and the foam, for normal color vision |
| That the middle of each cell is painted as what's in it | On generated blocks and scales, all through a melt |
| That a folder's frames are all from one run, with no gaps, and that a timeline is only ever beside all of its own | With simulated kills, power cuts and disk faults, and with two runs at once |
| Reading the drawing and the options, the timeline's text, the frames' moments and the files' names | By examples, and on damaged drawings |

The generated blocks have 4 by 5 cells, or 7 by 6 around a wrapped object. Scripts melt the two
examples and a block of 120 by 80, and check that everything melts and comes free. Another melts the
beach block by the visitors' day, with `--skip-closed` and without, and one tries linked drawings
and folders that end in `/.`. Nothing checks the textures, the shading or the falling drops.
Overflow and indexes are checked at run time.

The times haven't been compared with a real block. NOTES.md says what the model assumes.
