#!/bin/sh
# Draws print-sized posters with the built program, $PROGRAM.
set -eu

# A4 at 300 dots to the inch. The default limit has to be enough for every pixel, in each space.
for corners in '5 3 2' '6 3 2' '7 3 2'; do
  "$PROGRAM" $corners --width 2480 --height 3508 -o poster.ppm 2> report
  test "$(wc -c < poster.ppm)" -eq $((17 + 2480 * 3508 * 3))
  grep -q '^0 pixels exceeded' report
done

# A flat field has no margin, so its border-colored pixels are just those over the limit. The
# border's bytes are "ZZZ", and neither color of the checkerboard has a Z in it.
"$PROGRAM" 6 3 2 --checkerboard --smooth 1 --limit 9 --border '#5a5a5a' \
  --width 2480 --height 3508 -o poster.ppm 2> report
counted=$(sed -n 's/ pixels exceeded.*//p' report | tr -d ,)
test "$counted" -gt 0
test "$(LC_ALL=C tr -cd Z < poster.ppm | wc -c)" -eq $((3 * counted))

# Chosen colors leave that count alone, and just as many pixels have the border's bytes.
"$PROGRAM" 6 3 2 --checkerboard --even black --odd white --smooth 1 --limit 9 --border '#5a5a5a' \
  --width 2480 --height 3508 -o poster.ppm 2> recolored
cmp report recolored
test "$(LC_ALL=C tr -cd Z < poster.ppm | wc -c)" -eq $((3 * counted))

# Lines and the spotlight leave the count alone, in a moved view too. Those pixels are still "ZZZ",
# which no blend of black shards and dark blue lines can have in it.
echo 'black: 1,0,0 0,1,0 0,0,1' > black.txt
moved() {
  "$PROGRAM" 6 3 2 --shards black.txt --limit 9 --border '#5a5a5a' --center 1,2,3 --turn 17 \
    --zoom 1.5 --width 2480 --height 3508 --smooth 2 "$@" -o poster.ppm 2> report
  sed -n 's/ pixels exceeded.*//p' report | tr -d ,
}
counted=$(moved)
test "$counted" -gt 0
test "$(moved --mirrors '#000040' --spotlight)" -eq "$counted"
test "$(LC_ALL=C tr -cd Z < poster.ppm | wc -c)" -eq $((3 * counted))
