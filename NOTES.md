# Notes

## Open questions
SPEC.md is a short brief, so these were decided here. The owner may want them otherwise.

- **Does ice at a corner touch an object?** Yes. It's the safer reading of "released only when no
  ice touches it". So an object that lies loose on top of the block isn't released yet.
- **When has an object appeared, if ice is clear?** When air from the room first reaches one of its
  sides. A sealed bubble doesn't count. An object that comes free in a sealed hollow appears then.
- **What is a connection to the tray?** A chain of cells, each of which lies on the next or has been
  stuck to one of its sides from the start. Ice carries all that's frozen to it. An object carries
  itself and ice. Insulation carries only insulation, so a block slides down a wall of it. Corners
  hold nothing. Balance is ignored, so pieces fall straight down and never tip.
- **How true are the times?** They come from handbook values, and haven't been compared with a real
  block. Trust the order more than the clock.

## Rules that must always hold
1. Every cell of the original ice is counted as either still frozen or melted.
2. An object is released only when no ice touches it, and never before it has appeared.
3. A piece with no connection to the tray falls before melting continues.
4. Nothing that has a connection falls, and a fall loses nothing and breaks nothing.
5. Ice melts only when it has taken in the extra heat that melting needs.
6. Heat comes only from the room, the tray and the warm sides, and nothing gets warmer or colder
   than what's around it.
7. The frames and the timeline tell the same story.
