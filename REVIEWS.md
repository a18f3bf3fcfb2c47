# Reviews

## 2027-01-07, after `--skip-closed`

Two small bugs, both refusals of a good command. No wrong timeline, lost data or panic was found.

### What was tried

- 4,000 random drawings of up to 8 by 7 cells, with foam, finds, warm sides, hours, pickups and
  temperatures from -200 C to 200 C, against a separate model of the rules. Every row of every
  timeline matched. For 400 of them, `--skip-closed` saved just the open frames, byte for byte, over
  an earlier run's folder.
- A drawing cut short at every byte, given twice, piped in, removed during a run, reached by a link,
  and in other encodings. The timeline as a drawing. Odd titles, names, folders and `--until` times.
- Two runs at once, a kill and a rerun, links among the frames, and a full standard output.
- Blocks of 200 by 150 (96 s) and 1,000 by 3 at `--scale 32`, and 10,000 frames.

### Bugs

1. **A drawing that's reached by a link can't be read if the link is inside the `--out` folder.**
   - Input: in a folder beside examples/, `ln -s ../examples/beach.txt today.txt`, and then
     `thaw today.txt --out .`. A linked folder does the same: `thaw drawings/beach.txt --out .`.
   - Right answer: the timeline and the frames. The same drawing works with no `--out` and with
     `--out show`, and nothing would be saved over it.
   - What it did: exit 2, with `thaw: "today.txt": access is denied`, after a line that tells the
     user to edit package.stet.
2. **A folder whose name ends in `/.` is refused.**
   - Input: `thaw examples/beach.txt --out show/.`, or `--out "$PWD/."`.
   - Right answer: the same as for `--out show`, which is the same folder. `.`, `show/` and
     `show/./` all work.
   - What it did: melted the whole block, printed no timeline, and gave exit 3, with `thaw: "(an
     invalid path, such as one with a name that's empty, . or .., or contains a slash)": the path or
     the operation is invalid`. An earlier run's files were left alone.

### For the owner to decide

These follow README.md and NOTES.md, but could hurt a user. "Two days" is README.md's drawing.

1. **`--skip-closed` can empty the lobby's folder and still succeed.** Two days, with `start: 18:00`
   and no `night`, melts before we open. The run removes the earlier time-lapse, says "Frames: 0
   saved, 60 left out." and exits with 0. Should it fail and keep the old frames?
2. **With `--skip-closed`, the time-lapse can stop long before the melt does.** The beach block with
   `open: 10:00 to 14:00` ends at 42% melted, with three of its five finds still hidden. Should the
   last frame always be kept?
3. **A lane says SEEN for an appearance that nobody saw.** In the run of item 1, without the option,
   a lane says "SEEN DAY 1 20:20", while the timeline says "Seen by visitors: appearances 0 of 2".
4. **A find stays "free" when ice buries it again.** A coin under an overhang is free at 0:00:00. At
   1:59:10 the ice lies on it, and its lane still says FREE. The timeline has no row for that.
5. **Something far away slows the melt as much as if it were close.** A block of 3 by 3 cells of
   10 mm melts in 2:39:25. With a foam post of its own height 20 cm off on each side, it takes
   3:24:50. So two blocks on one tray can change each other's times.
6. **Warm air comes from the picture's edge, wherever its arrow is drawn.** Ice that's drawn behind
   a `>` is refused, but ice that falls there is warmed. With `warm: 90 C` and cells of 10 mm, a
   block of 3 by 2 that lands behind one melts in 1:11:45, and with no arrow in 1:57:25.
7. **Nothing tips.** A slab 9 cm long stays level on a 1 cm post under one end. A real one would
   fall at once, and its finds could come out in another order. There's no warning.
8. **Lanes can lose their names.** "Mosasaur tooth, upper" and "Mosasaur tooth, lower" are both
   "MOSASAUR TOOTH..". "1½ pence" is "1? PENCE", and a Russian name is all question marks.
9. **Cold hours take as long to work out as warm ones, and nothing is printed meanwhile.** A block
   of 120 by 80 cells of 1 mm, set out at closing with `night: -18 C`, took two and a half minutes
   on a busy machine. One of 20 by 20 in `room: -1 C` took 40 s to say that nothing melts.

## 2027-01-07, a second look

No new bug was found. The code hasn't changed, so the two above are still open.

### What was tried

The first review compared small drawings with a model of the rules. This one compared the program
with itself, on drawings that mean the same, and looked at the pictures.

- 300 random blocks of up to 24 by 16 cells, with hollows, foam, warm sides, hours and pickups. Each
  was mirrored, given more air and tray, dropped from a height, given its settings in reverse, and
  moved round the clock to start before midnight. No elapsed time changed.
- Both examples, README.md's two drawings and 100 random blocks, each drawn again in smaller cells.
- Frames seen by eye: falls, wrapped finds, dark colors, pickups and a melt of 31 days. No accented
  Latin letter that was tried in a title became a question mark.
- Names that look like colors, comments or settings, text as it's pasted from a document, other line
  endings, and comments inside the picture.
- An `--out` folder that holds names like a frame's, names that aren't UTF-8, hard links, or a
  folder or a pipe with a frame's name. A drawing fed in from that folder's timeline.txt, a limit on
  a file's size, and Ctrl-C. No drawing or unrelated file was lost.
- 60 finds in a block of 120 by 80 (15 s, against 11 s for one), and wide margins of air.

For whoever fixes bug 2: `--out new/../show` is refused too, unless `new` exists. That may be fair,
but the message is "access is denied", and names package.stet.

### For the owner to decide

Nothing in SPEC.md, README.md or NOTES.md rules these out, but they could hurt a user.

1. **With large cells and a freezing night, a block may never melt.** A cell keeps its water until
   all of it has melted, so the night freezes the day's melt again. This block is 0% melted after a
   year (`--until 8760h`). The same block in cells of 10 mm, 5 mm or 2 mm is gone on day 4. Should
   there be a warning, or advice on the size of a cell?

       cell: 20 mm
       open: 10:00 to 12:00
       night: -5 C
       C: metal Coin
       picture:
       ###
       #C#
       ###
       ===

2. **The size of a cell can change the order, which NOTES.md says to trust more than the clock.** In
   the beach block, the key appears 6 minutes before the marble comes free. With each cell drawn as
   3 by 3 cells of 1 mm, it appears 10 minutes after. In 3 of the 100 random blocks, two finds came
   free in the other order at 5 mm than at 10 mm. README.md's first drawing melts in 4:50:45, and in
   7:04:38 at 1 mm. Should README.md say that close events may swap?
3. **Staff pick a find up through a hole that's too small for it.** With `cell: 10 mm` and
   `collect: yes`, this coin, 3 cm by 2, is picked up at 0:00:00 through a shaft of 1 cm. A ship is
   taken out of its bottle in the same way.

       #####.#####
       #####.#####
       ##.......##
       ##..CCC..##
       ##..CCC..##
       ===========

4. **A run that's stopped leaves two time-lapses spliced together.** Ctrl-C, while the arch was being
   saved over the beach block, left 21 frames of one and 39 of the other, of two sizes and with no
   gap. The only sign is that timeline.txt is missing, which a video tool won't notice.
5. **A name that starts with `#` is read as a color.** `C: stone #204518 Ammonite` loses its catalog
   number without a word, and `C: wood #2 pencil` is refused. Giving a color first gets round it.
6. **Pasted text can be refused with a message that it seems to meet.** `room: 21 °C` with a no-break
   space, and `ice: −15 C` with a typeset minus, both get "expected a whole number from -200 C to…".
7. **A black find's lane looks empty.** With `#000000` or `#202020`, as for a shark's tooth, its
   square and its stretch of color can hardly be seen on the dark panel.
