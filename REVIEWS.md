# Reviews

## 2027-01-07, after `--skip-closed`

Two small bugs, both refusals of a good command. No wrong timeline, lost data or panic was found.

### What was tried

- 4,000 random drawings of up to 8 by 7 cells, with foam, finds, warm sides, hours, pickups and
  temperatures from -200 C to 200 C, against a separate model of the rules. Every row of every
  timeline matched. For 400 of them, `--skip-closed` saved just the open frames, byte for byte, over
  an earlier run's folder.
- A drawing cut short at every byte, given twice, piped in, removed during a run, reached by a link,
  and in other encodings. The timeline as a drawing. Odd titles, names, folders and `--until` times.
- Two runs at once, a kill and a rerun, links among the frames, and a full standard output.
- Blocks of 200 by 150 (96 s) and 1,000 by 3 at `--scale 32`, and 10,000 frames.

### Bugs

1. **A drawing that's reached by a link can't be read if the link is inside the `--out` folder.**
   - Input: in a folder beside examples/, `ln -s ../examples/beach.txt today.txt`, and then
     `thaw today.txt --out .`. A linked folder does the same: `thaw drawings/beach.txt --out .`.
   - Right answer: the timeline and the frames. The same drawing works with no `--out` and with
     `--out show`, and nothing would be saved over it.
   - What it did: exit 2, with `thaw: "today.txt": access is denied`, after a line that tells the
     user to edit package.stet.
2. **A folder whose name ends in `/.` is refused.**
   - Input: `thaw examples/beach.txt --out show/.`, or `--out "$PWD/."`.
   - Right answer: the same as for `--out show`, which is the same folder. `.`, `show/` and
     `show/./` all work.
   - What it did: melted the whole block, printed no timeline, and gave exit 3, with `thaw: "(an
     invalid path, such as one with a name that's empty, . or .., or contains a slash)": the path or
     the operation is invalid`. An earlier run's files were left alone.

### For the owner to decide

These follow README.md and NOTES.md, but could hurt a user. "Two days" is README.md's drawing.

1. **`--skip-closed` can empty the lobby's folder and still succeed.** Two days, with `start: 18:00`
   and no `night`, melts before we open. The run removes the earlier time-lapse, says "Frames: 0
   saved, 60 left out." and exits with 0. Should it fail and keep the old frames?
2. **With `--skip-closed`, the time-lapse can stop long before the melt does.** The beach block with
   `open: 10:00 to 14:00` ends at 42% melted, with three of its five finds still hidden. Should the
   last frame always be kept?
3. **A lane says SEEN for an appearance that nobody saw.** In the run of item 1, without the option,
   a lane says "SEEN DAY 1 20:20", while the timeline says "Seen by visitors: appearances 0 of 2".
4. **A find stays "free" when ice buries it again.** A coin under an overhang is free at 0:00:00. At
   1:59:10 the ice lies on it, and its lane still says FREE. The timeline has no row for that.
5. **Something far away slows the melt as much as if it were close.** A block of 3 by 3 cells of
   10 mm melts in 2:39:25. With a foam post of its own height 20 cm off on each side, it takes
   3:24:50. So two blocks on one tray can change each other's times.
6. **Warm air comes from the picture's edge, wherever its arrow is drawn.** Ice that's drawn behind
   a `>` is refused, but ice that falls there is warmed. With `warm: 90 C` and cells of 10 mm, a
   block of 3 by 2 that lands behind one melts in 1:11:45, and with no arrow in 1:57:25.
7. **Nothing tips.** A slab 9 cm long stays level on a 1 cm post under one end. A real one would
   fall at once, and its finds could come out in another order. There's no warning.
8. **Lanes can lose their names.** "Mosasaur tooth, upper" and "Mosasaur tooth, lower" are both
   "MOSASAUR TOOTH..". "1½ pence" is "1? PENCE", and a Russian name is all question marks.
9. **Cold hours take as long to work out as warm ones, and nothing is printed meanwhile.** A block
   of 120 by 80 cells of 1 mm, set out at closing with `night: -18 C`, took two and a half minutes
   on a busy machine. One of 20 by 20 in `room: -1 C` took 40 s to say that nothing melts.
