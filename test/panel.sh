#!/bin/sh
# Draws the largest panel, filled with the smallest leaves.
set -eu

design() {
  cat > design.json <<END
{
  "outline": "M50 80 10 90 30 65 0 30 38 45 50 0 62 45 100 30 70 65 90 90",
  "panel": {"length": 3970, "neck": 1, "hem": $1, "leaf": 13, "gap": 1, "dpi": 127${2-}}
}
END
}

# On a ribbon, every count of rows is tried in vain. The refusal doesn't even make the folder.
design 5
status=0
"$PROGRAM" design.json --panel --out cloak 2> complaint || status=$?
[ "$status" -eq 2 ]
[ ! -e cloak ]
grep -q 'fewer than two rows' complaint

design 3970
trap 'rm -f cloak/panel.ppm' EXIT
"$PROGRAM" design.json --panel --out cloak > report
[ "$(head -n 1 report)" = "panel.ppm: 20000 x 20000 pixels at 127 dpi" ]
grep -q '^row 1, 03-20, 1 across: ' report
tail -n 1 report | grep -Eq '^row [0-9]{3}, 12-21, [0-9]{3} across: the stalk feeds 0 of'
[ "$(ls -A cloak)" = panel.ppm ]
[ "$(wc -c < cloak/panel.ppm)" -eq $(($(head -n 3 cloak/panel.ppm | wc -c) + 3 * 20000 * 20000)) ]

# A ripple keeps the same rows and counts, and the hem's outermost leaves reach the year's end.
design 3970 ', "ripple": 30'
rm cloak/panel.ppm
"$PROGRAM" design.json --panel --out cloak > rippled
sed 's/ to ..-..,/,/' rippled | cmp - report
tail -n 1 rippled | grep -q ', 12-21 to 02-29, '
