#!/bin/sh
# Tests the built program, $PROGRAM. It runs in an empty folder.
set -eu

# A poster is the same whether it's saved or printed.
"$PROGRAM" 7 3 2 --width 300 --height 200 -o saved.ppm 2> report
"$PROGRAM" 7 3 2 --width 300 --height 200 > printed.ppm 2> report
cmp saved.ppm printed.ppm
test "$(wc -c < saved.ppm)" -eq $((15 + 300 * 200 * 3))
grep -q 'hyperbolic disk' report

"$PROGRAM" --help | grep -q usage
