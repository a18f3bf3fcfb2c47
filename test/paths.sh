#!/bin/sh
# Names the folder and the drawing in odd ways. Only the built program has package.stet's limits.
set -e

printf 'cell: 20 mm\nC: metal Coin\npicture:\n#C#\n===\n' > drawing
"$PROGRAM" drawing --out plain --frames 2 > expected

# A folder's name can end in /. whether or not the folder exists yet.
for folder in new/. new/. deep/er/./. ./. "$PWD/." "$PWD/whole/."; do
  rm -f "$folder"/frame-0001.ppm
  "$PROGRAM" drawing --out "$folder" --frames 2 > printed
  cmp expected printed
  for file in timeline.txt frame-0000.ppm frame-0001.ppm; do cmp "plain/$file" "$folder/$file"; done
done

mkdir drawings plain/inner
cp drawing drawings/coin.txt
cp drawing plain/inner/coin.txt
ln -s ../drawing plain/today.txt
ln -s "$PWD/drawing" plain/full.txt
ln -s ../../drawing plain/inner/today.txt
ln -s ../drawings plain/drawings
ln -s inner/coin.txt plain/near.txt
ln -s plain/today.txt chain.txt
ln -s plain alias
list_plain() { ls -AilR plain && cksum plain/*.ppm plain/timeline.txt; }
list_plain > before

# A link in the output folder can't lead out of it, even to the drawing. However the two are named,
# the run says what to do and changes nothing, and another folder does work.
for linked in plain/today.txt plain/full.txt plain/inner/today.txt plain/drawings/coin.txt \
  chain.txt alias/today.txt "$PWD/plain/today.txt"; do
  for folder in plain plain/. alias "$PWD/plain"; do
    status=0
    "$PROGRAM" "$linked" --out "$folder" > printed 2> said || status=$?
    test "$status" = 2
    test ! -s printed
    tail -n 1 said | grep -q "^thaw: .*give the drawing's own path or another folder$"
    list_plain | cmp before -
  done

  "$PROGRAM" "$linked" --out other --frames 2 > printed
  cmp expected printed
done

# So does the drawing's own path, and a link that stays inside the folder.
for named in drawing plain/near.txt; do
  "$PROGRAM" "$named" --out plain --frames 2 > printed
  cmp expected printed
done
