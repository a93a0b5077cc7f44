#!/bin/sh
# Draws a whole year with the built program, $PROGRAM. It runs in an empty folder.
set -eu

echo '{"outline": "M50 80 C10 120 -20 50 50 0 C120 50 90 120 50 80"}' > design.json
"$PROGRAM" design.json --out year > report
[ "$(cksum year/*.ppm | cut -d ' ' -f 1 | sort -u | wc -l)" -eq 8 ]
grep -Eq '^03-20.ppm: the stalk feeds ([1-9][0-9]*) of \1 pixels' report
grep -q '^12-21.ppm: the stalk feeds 0 of' report

# A date drawn alone is the same picture as in the whole year.
"$PROGRAM" --out alone design.json 10-22 > /dev/null
cmp year/10-22.ppm alone/10-22.ppm
