#!/bin/sh
# Runs the built program, $PROGRAM, on rehearsals that earn warnings. warnings.txt has the whole reports.
set -eu

rehearse() {
  echo "== $1"
  shift
  "$PROGRAM" "$@"
} >> reports

rehearse "a handful of gifts" --visitors 15 --rate-a 0.5 --rate-b 1 --days 14 --gifts 25:1

small="--visitors 100 --rate-b 2 --days 10 --gifts 10.5:3,25.00:5,50:2"
rehearse "exactly 30 gifts" $small --rate-a 3.000 --calendar 5:100:100,5:50:400
rehearse "just under 30 gifts" $small --rate-a 3 --calendar 5:100:100,5:50:399,1:900:900 \
  --prefer daily,even,whole

rehearse "an even rule that looks early" --visitors 2000 --rate-a 3 --rate-b 3.8 --days 61 \
  --horizon 61 --gifts 25:500,50:300,100:150,250:48,5000:2 --prefer cautious,even,capped

rehearse "the cap ties the pages" --visitors 2000 --rate-a 3 --rate-b 3 \
  --gifts 25:995,1000:5 --gifts-b 25:990,1000:10 --prefer weekly,even,capped
rehearse "the cap reverses the pages" --visitors 20 --rate-a 2.9 --rate-b 3 \
  --gifts 25:990,1000:10 --gifts-b 25:995,1000:5 --prefer weekly,shifting,capped

diff "$(dirname "$0")/warnings.txt" reports
