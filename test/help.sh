#!/bin/sh
# --help ends the program at once, so only the built one, PROGRAM, can be asked.
set -eu

"$PROGRAM" --help > help.txt
grep -q -e '--square INCHES .* from 1 to 12 in steps of 0.25' help.txt
grep -q 'm to make it into a booklet' help.txt
