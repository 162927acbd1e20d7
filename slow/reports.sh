#!/bin/sh
# Does what test/reports.sh does, for the reports that are too slow for the gate. That takes seconds
# if $PROGRAM is from `stet build`, and minutes if it's a development build.
here=$(dirname "$0")
PINNED=$here/reports.txt exec "$here/../test/reports.sh" "$@"
