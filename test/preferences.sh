#!/bin/sh
# Runs the built program, $PROGRAM, with a preferred rule. preferences.txt has the whole reports.
set -eu

gifts=25:500,50:300,100:150,250:48,5000:2
example="--visitors 2000 --rate-a 3 --rate-b 3.8 --days 56 --gifts $gifts"

prefer() {
  echo "== $1"
  "$PROGRAM" --prefer "$@"
} >> reports

# The best row keeps its mark.
prefer weekly,even,capped --visitors 2000 --rate-a 3 --rate-b 2.4 --gifts $gifts

# A preferred rule that shifts traffic gets that warning.
prefer cautious,shifting,capped $example

# So does one that seldom finds the better page.
prefer daily,shifting,whole $example

# Preferring the best rule gives the usual report.
prefer daily,even,capped $example

# On a calendar, it gets the calendar's steps.
prefer once,even,capped $example --horizon 61 --calendar 30:100:100,24:150:150,7:300:300

# No gift is above the cap, so capped means whole.
prefer weekly,even,capped --visitors 100 --rate-a 0 --rate-b 100 --gifts 10:1 \
  --days 10 --horizon 30 --trials 1000

diff "$(dirname "$0")/preferences.txt" reports
