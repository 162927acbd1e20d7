#!/bin/sh
# Runs the built program, $PROGRAM, on a charity of ordinary size.
set -eu

rehearse() {
  "$@" --visitors 2000 --rate-a 3 --rate-b 3.4 --gifts 25:500,50:300,100:150,250:48,5000:2
}

rehearse "$PROGRAM" > report
grep -q '^Recommended: ' report

# Columns 5 and 6 are the false winners before and after tuning. With gifts capped, one untuned look
# should give the textbook's 5%, and daily looks far more. Whole huge gifts are too lumpy for the
# textbook, so those figures come from a separate simulation of 60,000 experiments, gift by gift.
awk '
  function untuned(due, slack) {
    if ($5 + 0 < due - slack || $5 + 0 > due + slack) { print "expected " due "%: " $0; failed = 1 }
  }

  $3 != "whole" && $3 != "capped" { next }
  { rules++ }
  $6 + 0 >= 5 || $6 + 0 < 3.5 { print "badly tuned: " $0; failed = 1 }
  /^once +even +capped/ { untuned(5, 0.6) }
  /^daily .* capped/ && $5 + 0 < 20 { print "peeking looks harmless: " $0; failed = 1 }
  /^once +even +whole/ { untuned(4.54, 0.6) }
  /^daily +even +whole/ { untuned(23.64, 1.2) }
  /^daily +shifting +whole/ { untuned(14.37, 1) }
  END { exit failed || rules != 14 }
' report

# A small charity's thresholds are set by page B here, whose copies get more gifts than A's.
gifts=25:500,50:300,100:150,250:48,5000:2
"$PROGRAM" --visitors 50 --rate-a 0.5 --rate-b 1 --days 14 --gifts $gifts > small
grep -q '^daily  *even  *capped  *2\.00 ' small
"$PROGRAM" --visitors 200 --rate-a 0.01 --rate-b 1 --gifts $gifts > small
grep -q '^daily  *shifting  *capped  *2\.14 ' small

# The report doesn't depend on how many cores there are.
if one_core=$(taskset -cp $$ 2> /dev/null | sed 's/.*: \([0-9]*\).*/\1/') && [ -n "$one_core" ]; then
  rehearse taskset -c "$one_core" "$PROGRAM" | diff report -
fi

code=0
"$PROGRAM" --visitors 2000 2> err || code=$?
[ "$code" = 2 ]
grep -q -- --rate-a err

if [ -c /dev/full ]; then
  code=0
  rehearse "$PROGRAM" --trials 100 > /dev/full 2> err || code=$?
  [ "$code" = 1 ]
  grep -q 'the report is incomplete' err
fi
