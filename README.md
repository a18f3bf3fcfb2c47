# What the Ice Lets Go

A science center freezes small finds in a block of ice, and lets visitors watch them emerge. `thaw`
is a command for the person who plans that exhibit. You draw a cross-section of the block as text,
and it predicts when each find first appears and when it comes free. It can also save the melt as a
time-lapse. The times haven't been compared with a real block, so treat them as a guide.

## A first melt

Run these lines in the project's folder. They build the command, write a drawing and melt it. The
drawing has a coin and a shell in ice (`#`), with foam (`%`) on top, warm air (`>`) on the left and
a tray (`=`) below.

```sh
stet build -o tmp/thaw
cd tmp
cat > coin.txt <<'END'
title: A coin and a shell
cell: 10 mm
C: metal #e3b040 Coin
S: shell Cockle
picture:
    %%%%%%
   ##########
>  ##CC######
>  ##CC##SS##
>  ######SS##
   ##########
================
END
./thaw coin.txt -o show --frames 3 --scale 8
```

The last line prints this timeline:

```text
A coin and a shell

   Time  Melted  What happens
2:06:25     26%  Coin appears
2:19:15     30%  Cockle appears
3:50:20     78%  Coin comes free
4:50:45    100%  Cockle comes free
4:50:45    100%  The last of the ice melts

Cells of ice: 42 at the start, 42 melted, 0 still frozen.
```

It also saves the timeline as show/timeline.txt, beside three pictures in the PPM format,
frame-0000.ppm to frame-0002.ppm. They show the start, the middle and the end of the melt. There are
two larger drawings to try in examples/.

## What a frame shows

The heading at the top gives the title, how much of the ice has melted, and the time. Below it is
the scene, in which the block stands on its tray and an orange heater marks each warm side. The
water drains into a basin under the tray.

At the bottom, each find has a *lane*, which is a row with its name, a bar and its status. The bar
grows as time goes by. It's dim while the find is hidden, takes the find's color when it appears,
and ends in a white mark when it comes free. The status says HIDDEN, or else SEEN or FREE and when.
Opening hours and pickups add to this, as "The visitors' day" says below.

## Drawing a block

A drawing lists its settings and its objects, which are the finds. Then it has a line that says
`picture:`, and the picture. Each character there is one square cell, so the block looks taller in
an editor than in the frames.

| Mark | Meaning |
|-|-|
| `#` | Ice |
| `%` | Foam insulation |
| A space or `.` | Air |
| `>` `<` `v` | A warm side. Warm air blows along that row or column, onto the first thing in its way. |
| `=` `^` | The tray, which is the last row and spans the picture. It's warm where it has a `^`. |
| A digit, or a letter other than v | An object, whose cells are joined side to side |

Above `picture:`, each object has a line with its mark, its material, a color if you like, and its
name. The materials are metal, stone, glass, shell, bone, plastic and wood. A word that starts with
`#` just after the material is a color, so a name that starts with `#` needs a color before it, as
in `P: wood #e3b040 #2 pencil`.

A line there that starts with `//` is a comment, and these settings are optional:

| Setting and its default | Meaning |
|-|-|
| `title: What the ice lets go` | The heading of the frames and the timeline |
| `cell: 3 mm` | The size of a cell, from 1 to 100 mm |
| `room: 21 C` | The temperature of the room and the tray |
| `warm: 40 C` | That of the warm sides |
| `ice: -15 C` | That of the whole block at the start |
| `open`, `start`, `night`, `collect` | See "The visitors' day", below |

An object that's given no color takes one by its place in the list. Each of the first twelve places
has its own, and then they repeat, so the thirteenth looks like the first.

### Choosing the size of a cell

Events that are close together can swap when the size changes. If their order matters, draw the
block again in smaller cells and compare.

A cell keeps its water until all of it has melted, so with large cells a freezing night can undo
each day's melt. Take a block 6 cm square with a coin in its middle, on show from 10:00 to 12:00
and kept at -5 C for the rest of the day. Drawn as 3 by 3 cells of 20 mm, it stays at 0% melted.
Drawn as 6 by 6 cells of 10 mm, it's gone on day 4.

More cells take longer to work out. Each example's timeline takes about a second, a block of 120 by
80 cells takes 13 s, and one of 200 by 150 nearly two minutes. Saving frames melts the block a
second time. If it's too cold for the ice to melt, a run goes on until its time is up, and a week
takes half a minute for 20 by 20 cells of 1 mm.

## Options

With no options, `thaw DRAWING` only prints the timeline.

| Option | Meaning |
|-|-|
| `--out FOLDER` or `-o FOLDER` | Save frame-0000.ppm and so on, and timeline.txt. An earlier run's are removed first. |
| `--frames N` | How many frames, from 2 to 10,000, evenly spaced from the start to the end. The default is 60, of about 1.6 MB each. |
| `--skip-closed` | Leave out the frames at which the center is closed, except the last. See "The visitors' day", below. |
| `--scale N` | Pixels for each cell, from 1 to 32. By default the scene fits in 800 by 480. |
| `--until TIME` | Stop after this long, as in `8h30m`, even if there's ice left. The default is a week. |

The command exits with 1 for a mistake in the drawing, 2 for a wrong option or a drawing that can't
be read, and 3 if the output can't be saved.

## When an object appears and comes free

- An object is *sealed in* while there's no way from it to the room that avoids ice. A way goes from
  cell to cell by their sides, never by a corner, through air, insulation and objects. The room is
  above the picture and on both sides of it. The tray is no way out.
- It *comes free* at the first moment when no ice touches it, even at a corner, and it isn't sealed
  in. Both must be true at once, after everything has fallen.
- It *appears* when the room's air first reaches one of its sides, or when it comes free, whichever
  is first. Until then it's hidden, in the timeline and in the frames.

A drawing can't say whether a wrapping could be opened. So a pearl can come free before its oyster
does, and a coin in foam is free at 0:00:00 if the foam reaches the room from the start.

## The visitors' day

A melt can outlast a day's opening hours. These settings say when we, the center, are open, so that
the timeline can tell what visitors will see and what they'll miss.

| Setting | Meaning | Without it |
|-|-|-|
| `open: 10:00 to 17:00` | Every day's hours, up to but not including the second time, which has to be later | We never close |
| `start: 8:30` | When the block is set out on day 1. Elapsed time and `--until` count from then | At opening |
| `night: -2 C` | The temperature of the room and the whole tray while we're closed | That of `room` |
| `collect: yes` | Whether staff pick finds up | `no` |

Times are H:MM or HH:MM, from 0:00 to 23:59. `start` and `night` need `open`. Here's the first
drawing over two days, with a warm patch on its tray:

    title: Two days
    cell: 10 mm
    open: 10:00 to 14:00
    night: -5 C
    collect: yes
    C: metal #e3b040 Coin
    S: shell Cockle
    picture:
        %%%%%%
       ##########
    >  ##CC######
    >  ##CC##SS##
    >  ######SS##
       ##########
    ===========^^===

Its timeline is:

    Two days

        Time        Clock  Melted  What happens
     1:59:40  Day 1 11:59     21%  Cockle appears
     2:06:10  Day 1 12:06     28%  Coin appears
     3:49:40  Day 1 13:49     78%  Coin comes free
     3:49:40  Day 1 13:49     78%  Coin is picked up
     4:00:00  Day 1 14:00     83%  The doors close
    24:00:00  Day 2 10:00     83%  The doors open
    25:10:45  Day 2 11:10    100%  Cockle comes free
    25:10:45  Day 2 11:10    100%  Cockle is picked up
    25:10:45  Day 2 11:10    100%  The last of the ice melts

    Seen by visitors: appearances 2 of 2, releases 2 of 2.
    Cells of ice: 42 at the start, 42 melted, 0 still frozen.

- While we're closed, all warm sides are off, and every cell keeps its heat through the change. The
  doors wait for the step of time that's under way, which is 5 s for cells of 10 mm, and 8 min 20 s
  for cells of 100 mm.
- An appearance or a release while we're closed ends in "(closed)", and isn't counted as seen. After
  such an appearance, the find's lane says BARE in place of SEEN, until it comes free.
- A find is picked up at the first moment when we're open, no ice touches it and the room's air
  reaches one of its sides. Having come free earlier isn't enough. All that qualify go together,
  what they held up falls, and then everything is judged again at that same time. Foam stays, so a
  find that's wrapped in it can come free and never be picked up.
- The run still ends with the last ice, even at night. The timeline then names each free find that
  "has not been picked up".
- The frames give the day and clock. A purple band behind the lanes marks the closed stretches,
  during which the heading says CLOSED and the heaters are dark. A find that's picked up is gone
  from the scene, and its lane says TAKEN and when.

To leave the nights out of the time-lapse, add `--skip-closed`. The frames' moments are still spaced
by `--frames`, and those whose heading would say CLOSED are left out. The last frame is always
saved, even if it says CLOSED or `--until` ended the run, so the time-lapse ends where the timeline
does. The saved frames are the same pictures, numbered from frame-0000.ppm with no gaps. One more
line is printed after the timeline, and isn't in timeline.txt. For the two days above, with
`--frames 12`, it's:

    Frames: 3 saved, 9 left out.

Without `open`, nothing is left out. Without `--out`, the option does nothing.

## The output folder

A run that's stopped, even by a kill, a full disk or a power cut, leaves the first few frames of one
run, or none. timeline.txt is there only beside all of its own frames. On a disk that has no locks,
don't save to one folder from two runs at once, since they could mix their frames.

The program may read only what its command line names, and write only in the `--out` folder. So it
won't follow a link out of that folder, even to the drawing. If today.txt is a link to a drawing
elsewhere, `thaw today.txt --out .` exits with 2 and changes nothing, and so it does for a drawing
in a linked folder there. Give the drawing's own path, or another folder, as in `--out show`.

## What's proved, and what's only tested

`stet prove --thorough` proves these for every drawing:

- Every cell of the original ice is counted as frozen or melted, and just the ice that has taken in
  enough heat melts. Nothing else leaves the scene but finds that are picked up.
- Heat flows by the block's present shape, and is neither made nor lost between cells. All other
  heat is traded at the temperature of the room or the warm sides, or while we're closed, the night.
- Just what has no connection to the tray falls, straight down and whole, before melting continues.
- No object appears or comes free while it's sealed in. It comes free just when no ice touches it
  and it isn't sealed in. Its appearance, release and pickup are noted in that order, as they
  happen, and never change. Each opening and closing is noted too.
- A find is picked up only with `collect: yes`, while we're open, when it has come free and no ice
  touches it. All such finds go together, as soon as the room's air is found to reach them.
- The melt never goes past `--until`, and stops at an earlier step only if no ice is left. The
  timeline that a successful run prints and saves depends only on the drawing and `--until`.
- The part that saves frames, if it succeeds, has saved just those that the options call for, always
  with the last, and numbered with no gaps. `--skip-closed` changes no picture.
- The part that clears the folder removes only frames and timeline.txt, before anything is saved. No
  file is replaced or removed until the disk has said that it isn't the drawing.

The proofs don't rule out a crash, since overflow and indexes are checked at run time. They also
take some of the program's own answers on trust. So these are only tested, by
`stet test --thorough --scripts`:

- How fast heat flows, which cell holds which, where the room's air reaches and so when a find
  appears, and when we're open are compared with plain versions, on small generated blocks. Those
  also test that nothing gets warmer or colder than its surroundings, and that a warm melt ends. A
  few times and amounts of heat are worked out by hand.
- Frames are read back from their pixels. That tests their captions, lanes, colors, heaters, ice and
  water, and that they tell the timeline's story and end where it does.
- Whole runs test that frames are saved with the right folder, melt and options. Simulated kills,
  power cuts, disk faults and overlapping runs test that a folder holds just one run's frames.
- Reading drawings and options, the timeline's text, the frames' moments and the files' names are
  tested by examples. Scripts try the built command on examples/, a block of 120 by 80, and links.

Nothing checks the textures, the shading or the falling drops.

NOTES.md lists the rules that must always hold, and says what the model assumes.
