#!/bin/sh
# Runs the built program, $PROGRAM, on each example. It starts in an empty folder.
set -e

for drawing in "$(dirname "$0")"/../examples/*.txt; do
  "$PROGRAM" "$drawing" --out show --frames 5 > printed
  cmp printed show/timeline.txt

  # Every object appears and comes free, and every # in the picture melts.
  objects=$(grep -c '^.: ' "$drawing")
  ice=$(($(sed '1,/^picture:/d' "$drawing" | tr -cd '#' | wc -c)))
  test "$(grep -c ' appears$' printed)" = "$objects"
  test "$(grep -c ' comes free$' printed)" = "$objects"
  grep -qx "Cells of ice: $ice at the start, $ice melted, 0 still frozen." printed

  # There are five different frames, and each has as many pixels as its header says.
  test "$(($(cksum show/*.ppm | cut -d ' ' -f 1 | sort -u | wc -l)))" = 5
  for frame in show/*.ppm; do
    test "$(head -n 1 "$frame")" = P6
    pixels=$(($(head -n 2 "$frame" | tail -n 1 | tr ' ' '*')))
    test "$(($(wc -c < "$frame") - $(head -n 3 "$frame" | wc -c)))" = "$((3 * pixels))"
  done

  # A second run saves the same bytes.
  "$PROGRAM" "$drawing" --out again --frames 5 > /dev/null
  diff -r show again
done
