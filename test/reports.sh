#!/bin/sh
# Runs each command in reports.txt on the built program, $PROGRAM, which has to exit with 0 and print
# just the report that follows the command there.
#
# To pin another report, add its reason and its command to that file. Then, or after a change that's
# meant to alter reports, run this with --rewrite and read the diff.
set -eu

here=$(dirname "$0")
pinned=${PINNED:-$here/reports.txt}
printed=$(mktemp)
trap 'rm -f "$printed"' EXIT

# The commands may use these.
rehearse() { "$PROGRAM" "$@"; }
load() { sed -n "s/^$1 //p" "$here/loads.txt"; }
usual_gifts=25:500,50:300,100:150,250:48,5000:2

grep '^[#$]' "$pinned" | while read -r line; do
  printf '%s\n' "$line"
  case $line in
    '$ '*)
      eval "${line#?}" 2>&1 || echo "exited with $?"
      echo
      ;;
  esac
done > "$printed"

if [ "${1:-}" = --rewrite ]; then cp "$printed" "$pinned"; else diff -u "$pinned" "$printed"; fi
