#!/bin/sh
# Draws the finest lace at a size for printing, in a winding outline that's slow to grow in.
set -eu

cat > design.json <<'END'
{
  "outline": "M0 100 V0 H100 V100 H40 V40 H60 V80 H80 V20 H20 V100",
  "bites": [{"date": "06-01", "x": 80, "y": 50, "radius": 5}],
  "fineness": 400
}
END
"$PROGRAM" design.json 10-05 --out year --size 4000 > report
grep -Eq '\([1-9][0-9]* green, [1-9][0-9]* turning, [1-9][0-9]* brown, [1-9][0-9]* gone\)' report

set -- $(head -n 3 year/10-05.ppm)
[ "$1 $2 $4" = "P6 4000 255" ]
[ "$(wc -c < year/10-05.ppm)" -eq $(($(head -n 3 year/10-05.ppm | wc -c) + 3 * $2 * $3)) ]
