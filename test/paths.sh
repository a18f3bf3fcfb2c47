#!/bin/sh
# Names the folder and the drawing in odd ways. Only the built program has package.stet's limits.
set -e

printf 'cell: 20 mm\nC: metal Coin\npicture:\n#C#\n===\n' > drawing
"$PROGRAM" drawing --out plain --frames 2 > expected

# A folder's name can end in /. whether or not the folder exists yet.
for folder in new/. new/. deep/er/./. ./. "$PWD/." "$PWD/whole/."; do
  rm -f "$folder"/frame-0001.ppm
  "$PROGRAM" drawing --out "$folder" --frames 2 > printed
  cmp expected printed
  for file in timeline.txt frame-0000.ppm frame-0001.ppm; do cmp "plain/$file" "$folder/$file"; done
done

# A link in the output folder can't lead out of it, even to the drawing. The run says what to do.
cp -R plain before
ln -s ../drawing plain/today.txt
status=0
(cd plain && "$PROGRAM" today.txt --out .) > printed 2> said || status=$?
test "$status" = 2
tail -n 1 said | grep -q "^thaw: .*give the drawing's own path or another folder$"
rm plain/today.txt
diff -r before plain
