# Notes

## Rules that must always hold
1. Every cell of the original ice is counted as either still frozen or melted.
2. An object never appears or comes free while ice seals it in. It comes free just when no ice
   touches it and it isn't sealed in, and never before it has appeared.
3. Whatever has no connection to the tray falls before melting continues, even after a pickup.
   Nothing else falls, and a fall loses nothing and breaks nothing.
4. Ice melts only when it has taken in the extra heat that melting needs.
5. Heat comes only from the room, the tray and, while we're open, the warm sides. Nothing gets
   warmer or colder than what's around it.
6. A find is picked up only while we're open, when it has come free and no ice touches it. Nothing
   else leaves the scene but melted ice.
7. The frames and the timeline tell the same story. So a lane says SEEN only for an appearance that
   the timeline counts as seen.
8. A finished time-lapse has every frame at which we're open, and ends on the moment at which its
   timeline ends, open or closed. `--skip-closed` only leaves the other frames out: the melt, the
   timeline and each picture are the same with it or without.
9. However a run ends, even by a power cut, a folder's frames are all from one run, and numbered
   from 0000 with no gaps. If it has a timeline.txt, it has all of that run's frames. So runs that
   save to the same folder take turns. The exception is a disk that has no locks: it can still be
   saved to, and two runs at the same time can mix their frames there.
10. The drawing is never replaced or removed.
11. Nothing is read beyond what the command line names, or written outside the output folder.

## Other rules
- The timeline gives an object's first release, even if ice falls on it or seals it in again later.
  So a coin under an overhang can be called free and then lie buried for hours.
- A connection to the tray is a chain of cells, each of which lies on the next or has been stuck to
  one of its sides from the start. Ice carries all that's frozen to it. An object carries itself and
  ice. Insulation carries only insulation, so a block slides down a wall of it, and doesn't stick to
  it again. Corners hold nothing. Balance is ignored, so pieces fall straight down and never tip.
- The times come from handbook values, and all metal conducts as stainless steel does. Trust the
  order more than the clock, except for events that are close together.
- The cross-section is a slice of a long block, so no heat comes in at its front or back.
- Air stores no heat. Each surface trades heat with the first thing that's straight in front of it,
  and a little with the room if the room's air can get into the gap. Distance doesn't count, so
  something far away shields the ice as if it were close.
- Warm air comes from the picture's edge, wherever its arrow is drawn. So it warms ice that falls
  behind the arrow.
- Water drains as soon as its whole cell has melted, even from a sealed hollow. It never warms or
  floats anything. The basin in the frames is a gauge, and isn't to scale.
- A fall takes no time. What was drawn in mid-air has fallen by the first frame.
- Time goes in steps of 0.05 s times the square of the cell's size in millimeters, and `--until` and
  each frame stop at the last whole step. Times are printed to the second below.
- An opening or a night that begins and ends inside one step changes nothing and gets no rows, since
  the clock at a step's start rules the whole step.
- At one moment the timeline lists doors, appearances, releases, pickups and the ending, each kind
  in the drawing's order. That's so even where a pickup is what let another find appear.
- What happens at the end of a step goes by the clock at that end. So a find that comes free just as
  the doors close is marked "(closed)", and waits for the morning. The run's last moment is like any
  other: the doors can change then, and finds can be picked up.
- A find is picked up through a hole of any size.
- If `start` and `night` are both given without `open`, the earlier line is the one that's reported.
- Temperatures are whole degrees from -200 C to 200 C, and the ice starts at 0 C or below.
- A drawing with no ice, or with an object that's missing or in several parts, is refused.
- An earlier run's frames are removed even if they're read-only, and new frames don't take their
  permissions. If one of them is the drawing, none is removed.
- `--skip-closed` goes by a frame's heading, and so by the last whole step before its moment. Only
  the last frame is spared, even if those before it show the same moment.
- Every frame's lanes show the closed stretches of the whole run, even those still to come. They
  begin and end where the timeline's doors do, to a pixel, so a very short one may not show.
- A frame is at least 640 pixels wide, or 760 with `open`, to leave room for CLOSED and the day.
- Once a find has appeared, its lane has a square of its color beside its name.
- Frames round off corners, but the middle of each cell always shows what's in it.
- Captions are in capitals without accents. Every printable ASCII sign, and £, € and °, is shown as
  itself, and curly quotes and long dashes as the plain ones. Other signs and alphabets show as
  question marks. Long names are cut short, and so are a lane's elapsed times from 10,000 hours on.
  The timeline has them all in full.
