#!/bin/sh
# Takes 300 small bites out of a fine lace, on 120 different days.
set -eu

# bites X Y ACROSS DOWN RADIUS [SKIP] lists them in rows of 20, with SKIP more after the tenth.
bites() {
  awk -v x="$1" -v y="$2" -v across="$3" -v down="$4" -v radius="$5" -v skip="${6-0}" 'BEGIN {
    for (i = 0; i < 300; i++) {
      printf "%s{\"date\": \"%02d-%02d\", \"x\": %s, \"y\": %s, \"radius\": %s}\n", i ? "," : "",
        5 + int(i / 30) % 4, 1 + i % 30,
        x + across * (i % 20) + (i % 20 >= 10) * skip, y + down * int(i / 20), radius
    }
  }'
}

# draws SECONDS LINE. The limit is on the processor's time, which other work doesn't add to.
draws() {
  (ulimit -t "$1" && "$PROGRAM" design.json 10-01 --size 200 --out year > report)
  [ "$(cat report)" = "10-01.ppm: the stalk feeds $2" ]
}

cat > design.json <<END
{
  "outline": "M50 100 C0 90 10 30 50 0 C90 30 100 90 50 100Z",
  "fineness": 150,
  "bites": [$(bites 22 45 2.5 3 0.3 9)]
}
END
draws 20 "6597 of 11717 pixels (5947 green, 650 turning, 4985 brown, 135 gone)"

cat > design.json <<END
{
  $(grep '"outline"' "$(dirname "$0")/../designs/maple.json")
  "fineness": 400,
  "bites": [$(bites 300 500 20 20 3)]
}
END
draws 120 "1901 of 15623 pixels (1667 green, 234 turning, 13535 brown, 187 gone)"
