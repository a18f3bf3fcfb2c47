#!/bin/sh
# Melts the beach block by the visitors' day, with a cold night. $PROGRAM starts in an empty folder.
set -e

printf 'open: 10:00 to 17:00\nnight: -2 C\ncollect: yes\n' > drawing
cat "$(dirname "$0")"/../examples/beach.txt >> drawing
"$PROGRAM" drawing --out show --frames 5 > printed
cmp printed show/timeline.txt

# Nothing melts overnight, so visitors see everything, and every find is picked up.
closing=$(sed -n 's/^ 7:00:00  Day 1 17:00 *\([0-9]*%\)  The doors close$/\1/p' printed)
grep -qx "24:00:00  Day 2 10:00 *$closing  The doors open" printed
grep -qx 'Seen by visitors: appearances 5 of 5, releases 5 of 5.' printed
test "$(grep -c ' is picked up$' printed)" = 5
grep -qx 'Cells of ice: 1616 at the start, 1616 melted, 0 still frozen.' printed

# The lobby's time-lapse has both days' frames, and none of the night's 34.
"$PROGRAM" drawing --out show > /dev/null
"$PROGRAM" drawing --out lobby --skip-closed > counted
echo 'Frames: 26 saved, 34 left out.' | cat printed - | cmp - counted
cmp printed lobby/timeline.txt
test "$(($(ls lobby | wc -l)))" = 27
for number in $(seq 0 25); do
  was=$((number < 15 ? number : number + 34))
  cmp "$(printf 'lobby/frame-%04d.ppm' "$number")" "$(printf 'show/frame-%04d.ppm' "$was")"
done

# With a warm night, the last of the ice goes after closing time, and the time-lapse still shows it.
echo 'open: 10:00 to 17:00' | cat - "$(dirname "$0")"/../examples/beach.txt > drawing
"$PROGRAM" drawing --out show --frames 2 > printed
"$PROGRAM" drawing --out lobby --skip-closed > counted
echo 'Frames: 31 saved, 29 left out.' | cat printed - | cmp - counted
test "$(($(ls lobby | wc -l)))" = 32
cmp lobby/frame-0030.ppm show/frame-0001.ppm
