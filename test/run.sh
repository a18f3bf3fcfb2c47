#!/bin/sh
# Runs the built program, $PROGRAM, on the examples. It starts in an empty folder.
set -e
examples=$(dirname "$0")/../examples

"$PROGRAM" "$examples/beach.txt" > printed
test "$(grep -c ' appears$' printed)" = 5
test "$(grep -c ' comes free$' printed)" = 5
grep -q "^Cells of ice: $(sed '1,/^picture:/d' "$examples/beach.txt" | tr -cd '#' | wc -c | tr -d ' ') at the start, .* 0 still frozen" printed
