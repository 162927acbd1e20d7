#!/bin/sh
# Does what test/reports.sh does, with all of each rehearsal's trials. That takes a second if
# $PROGRAM is from `stet build`, and minutes if it's a development build.
set -eu

grep -v '^#' "$(dirname "$0")/../test/loads.txt" | while read -r name options; do
  echo "== $name"
  "$PROGRAM" $options
done | cksum | grep -qx '1232476980 21350'
