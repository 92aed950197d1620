#!/bin/sh
# Tries to make the built program, $PROGRAM, damage files on a real disk.
set -eu

exits_with() {
  expected=$1
  shift
  code=0
  "$PROGRAM" 7 3 2 "$@" 2> report || code=$?
  test "$code" -eq "$expected"
}

# The poster can't replace the shards under another name.
echo 'red: 1,0,0 0,1,0 0,0,1' > shards.txt
cp shards.txt original.txt
ln -s shards.txt symbolic.txt
ln shards.txt hard.txt
exits_with 2 --shards shards.txt -o symbolic.txt
exits_with 2 --shards symbolic.txt -o shards.txt
exits_with 2 --shards shards.txt -o hard.txt
exits_with 2 --shards /dev/stdin -o shards.txt < shards.txt
cmp shards.txt original.txt

# A save that fails after its first band leaves the old poster, and no other file.
mkdir posters
exits_with 0 --width 10 -o posters/mine.ppm
cp posters/mine.ppm original.ppm
(
  trap '' XFSZ
  ulimit -f 2000
  exits_with 3 --smooth 1 -o posters/mine.ppm
)
cmp posters/mine.ppm original.ppm
test "$(ls -A posters)" = mine.ppm

# A poster that couldn't be printed isn't reported as drawn.
exits_with 3 --width 10 > /dev/full
test "$(cat report)" = \
  "kaleidoscope: couldn't write the poster: \"standard output\": the disk is full"
