#!/bin/sh
# Runs the built program, $PROGRAM, in an empty folder.
set -eu

printf '4\n12.5\n3\n' > times
"$PROGRAM" times > out
grep -q '^Recording: 3 frames' out
