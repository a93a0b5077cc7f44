#!/bin/sh
# Runs the commands that README.md shows, and compares what they print with the lines that it shows.
set -eu

project="$(dirname "$0")/.."
mkdir designs
cp "$project"/designs/*.json designs

sed -n 's|^    tmp/main ||p' "$project/README.md" > commands
[ -s commands ]
while read -r arguments; do "$PROGRAM" $arguments; done < commands > printed
sed -En 's/^    ([^ ]+\.ppm: |row )/\1/p' "$project/README.md" | diff - printed
