#!/bin/sh
# Melts a block of 120 by 80 cells, which is about as much as an editor's window can show.
set -e

awk 'BEGIN {
  print "K: metal Bar"
  print "picture:"
  for (y = 0; y <= 80; y++) {
    for (x = 0; x < 120; x++) printf "%s", (y == 80 ? "=" : y == 40 && x >= 10 && x < 110 ? "K" : "#")
    print ""
  }
}' > drawing

"$PROGRAM" drawing > printed
grep -q 'Bar comes free$' printed
grep -qx 'Cells of ice: 9500 at the start, 9500 melted, 0 still frozen.' printed
