#!/bin/sh
# Runs the built program, $PROGRAM, on each rehearsal in loads.txt, with 3,000 trials. reports.txt is
# what it printed when it ran each rule by itself, so a faster design has to print exactly the same.
set -eu

here=$(dirname "$0")
grep -v '^#' "$here/loads.txt" | while read -r name options; do
  echo "== $name"
  "$PROGRAM" $options --trials 3000
done > reports

diff "$here/reports.txt" reports
