#!/bin/sh
# Tests the built program, $PROGRAM. It runs in an empty folder.
set -eu

# A poster is the same whether it's saved or printed.
"$PROGRAM" 7 3 2 --width 300 --height 200 -o saved.ppm 2> report
"$PROGRAM" 7 3 2 --width 300 --height 200 > printed.ppm 2> report
cmp saved.ppm printed.ppm
test "$(wc -c < saved.ppm)" -eq $((15 + 300 * 200 * 3))
grep -q 'hyperbolic disk' report

# No pixel of this needs 3,100 reflections, but rounding once left 22 at the rim over the limit.
"$PROGRAM" 3000 3 2 --width 73 --limit 20000 -o sharp.ppm 2> report
grep -q '^0 pixels exceeded' report

"$PROGRAM" --help | grep -q usage
"$PROGRAM" --help | grep -q -e '--mirrors white --spotlight --zoom fit'
"$PROGRAM" --help | grep -q -e '--checkerboard --even black --odd white --border white'
