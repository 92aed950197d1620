#!/bin/sh
# Tests the built program, $PROGRAM. It runs in an empty folder.
set -eu

"$PROGRAM" 7 3 2 | grep -q 'hyperbolic disk'
"$PROGRAM" --help | grep -q usage
