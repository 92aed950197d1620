#!/bin/sh
# Shards that cover the triangle have to leave no ivory, in views where rounding is at its worst.
set -eu

echo 'black: 1,0,0 0,1,0 0,0,1' > whole.txt
printf 'black: 1,0,0 1,1,0 0,0,1\nblack: 1,1,0 0,1,0 0,0,1\n' > halves.txt

is_all_black() {
  for shards in whole.txt halves.txt; do
    "$PROGRAM" "$@" --shards $shards --border black -o poster.ppm 2> report
    test "$(LC_ALL=C tr -cd '\000' < poster.ppm | wc -c)" -eq 3000000
  done
}

is_all_black 1000 1000 1000 --center 0,1,0 --zoom 1000 --smooth 1
is_all_black 1000 1000 1000 --center 0,0,1 --zoom 1000 --smooth 1
is_all_black 100000000 3 2 --zoom fit --smooth 1
is_all_black 100 100 100 --center 0,1,0 --zoom 1000
