#!/bin/sh
# Runs the built program, $PROGRAM, with the most visitors, days and money that it takes.
set -eu

# B is better by one donor in 30,000, which even 3.65 billion visitors can barely show.
"$PROGRAM" --visitors 10000000 --days 365 --horizon 36500 --trials 2000 \
  --rate-a 3 --rate-b 3.0001 --gifts 25:500,50:300,100:150,250:48,5000:2 > close
grep -q 'usually fails to crown the better page' close

# Half of the visitors see B for one day, and each is worth 250,000,000.0025 less there.
"$PROGRAM" --visitors 10000000 --days 365 --horizon 36500 --trials 2000 \
  --rate-a 100 --rate-b 50 --gifts 1000000000:500000000,0.01:500000000 > rich
grep -q ' 100.00%  *0.00%  *1.0  *1,250,000,000,012,500  *1,250,000,000,012,500  best$' rich

# The most trials, over the longest campaign, make the largest totals. Nobody gives on A, so they
# lose the visitors who see it: 5 million on the one day of the experiment, at 1.00 each.
"$PROGRAM" --visitors 10000000 --days 1 --horizon 36500 --trials 10000000 \
  --rate-a 0 --rate-b 100 --gifts 1:1 > many
grep -q ' 100.00%  *0.00%  *1.0  *5,000,000  *5,000,000  best$' many

# About the longest list that fits in one argument. It gives the report for its totals.
pasted=$(awk 'BEGIN { printf "9:1"; for (n = 0; n < 16000; n++) printf ",2:1,5:1" }')
"$PROGRAM" --visitors 2000 --rate-a 3 --rate-b 3.8 --trials 1000 --gifts "$pasted" > pasted
"$PROGRAM" --visitors 2000 --rate-a 3 --rate-b 3.8 --trials 1000 --gifts 9:1,2:16000,5:16000 > totals
diff pasted totals

# Nobody gives on the experiment's one day, so A is kept. On each of the 36,400 busy days after it,
# all 10 million visitors would have given on B. Over the most trials, that passes 64 bits.
"$PROGRAM" --visitors 100000 --days 1 --horizon 36500 --trials 10000000 \
  --rate-a 0 --rate-b 1 --gifts 999999999.99:1 --calendar 1:1:0,365:10000:10000 > century
grep -q ' 1.0  *0  *363,999,999,996,360,000,000  best$' century

# Each day of the longest calendar is different.
year=$(awk 'BEGIN { for (n = 0; n < 366; n++) printf "%s1:%d:%d", n ? "," : "", 50 + n, 40 + n * 7 % 366 }')
"$PROGRAM" --visitors 2000 --days 365 --trials 2000 --rate-a 3 --rate-b 3.8 \
  --gifts 25:500,50:300,100:150,250:48,5000:2 --calendar "$year" > year
grep -q '^The 366-day calendar .* has 1,693,600 visitors.$' year
grep -q '^Recommended: ' year
