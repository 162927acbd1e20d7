#!/bin/sh
# Runs the built program, $PROGRAM, on each rehearsal in loads.txt, with 3,000 trials. reports.txt has
# the figures from running each rule by itself, so a faster design has to print exactly the same.
set -eu

here=$(dirname "$0")
grep -v '^#' "$here/loads.txt" | while read -r name options; do
  echo "== $name"
  "$PROGRAM" $options --trials 3000
done > reports

diff "$here/reports.txt" reports
