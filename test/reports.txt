# Whole reports, grouped by subject. Each follows the reason that it's pinned and the command that
# prints it. reports.sh checks them, and says how to add one.
#
# ---- Tuning on copies of each page ----
#
# B's copies set the thresholds if hardly anybody gives on A.
$ rehearse --visitors 2000 --days 14 --trials 4000 --rate-a 0.001 --rate-b 50 --gifts 25:6,50:3,100:1 --cap 50
Page A: 0.001% give, 40.00 on average, which is 0.0004 a visitor.
Page B: 50% give, 40.00 on average, which is 20.0000 a visitor.
Page B raises more.
2,000 visitors a day, for up to 14 days of a 365-day campaign.
Trials per rule: 4,000 to tune it, and as many again to check it and to compare it.

                                       False if    False    Right    Wrong        Lost while     Lost
Looks     Traffic   Gifts   Threshold   untuned  winners  winners  winners  Days    learning   in all
daily     even      whole        2.78    22.43%    3.75%  100.00%    0.00%   1.0      20,000   20,000  best
daily     shifting  whole        2.76    22.40%    3.27%  100.00%    0.00%   1.0      20,000   20,000
cautious  even      whole        2.29     7.15%    3.38%  100.00%    0.00%   1.0      20,000   20,000
cautious  shifting  whole        2.38     8.60%    2.60%  100.00%    0.00%   1.0      20,000   20,000
daily     even      capped       2.78    21.35%    3.85%  100.00%    0.00%   1.0      20,000   20,000
daily     shifting  capped       2.77    22.43%    3.63%  100.00%    0.00%   1.0      20,000   20,000
cautious  even      capped       2.27     7.22%    3.45%  100.00%    0.00%   1.0      20,000   20,000
cautious  shifting  capped       2.33     9.00%    3.25%  100.00%    0.00%   1.0      20,000   20,000
weekly    even      whole        2.36     8.45%    3.60%  100.00%    0.00%   7.0     139,997  139,997
weekly    shifting  whole        2.36     8.40%    3.27%  100.00%    0.00%   7.0     139,997  139,997
weekly    even      capped       2.38     8.05%    3.60%  100.00%    0.00%   7.0     139,997  139,997
weekly    shifting  capped       2.32     8.07%    3.80%  100.00%    0.00%   7.0     139,997  139,997
once      even      whole        2.12     4.78%    3.50%  100.00%    0.00%  14.0     279,994  279,994
once      even      capped       2.11     4.92%    3.45%  100.00%    0.00%  14.0     279,994  279,994

False winners are on identical pages, where the limit is 5%. Untuned means a threshold of 1.96.
The later columns are on your pages. Losses are against showing the better page all along.

Recommended: daily, even, whole.
- Look at the results after each day.
- Work out B's lead over A in money per visitor, in standard errors.
- A standard error is s x sqrt(1 / visitors on A + 1 / visitors on B), with one s for both pages.
- s is the standard deviation of what all visitors so far gave, counting 0 for those who didn't.
- Crown a page if it leads by more than 2.78.
- Split each day's visitors evenly, and give A the odd one.
- If there's no winner after day 14, keep page A.
Looking early can go over the limit if days differ. If yours do, give a --calendar.
So few gifts are expected that splitting visitors in turn or at random can go over the limit.

# B's copies have B's own gifts.
$ rehearse --visitors 2000 --days 14 --trials 4000 --rate-a 0 --rate-b 60 --gifts 40:1 --gifts-b 10:3,20:1 --seed 2
Page A: 0% give, 40.00 on average, which is 0.0000 a visitor.
Page B: 60% give, 12.50 on average, which is 7.5000 a visitor.
Page B raises more.
2,000 visitors a day, for up to 14 days of a 365-day campaign.
Trials per rule: 4,000 to tune it, and as many again to check it and to compare it.

                                      False if    False    Right    Wrong        Lost while     Lost
Looks     Traffic   Gifts  Threshold   untuned  winners  winners  winners  Days    learning   in all
daily     even      whole       2.80    22.18%    3.23%  100.00%    0.00%   1.0       7,500    7,500  best
daily     shifting  whole       2.79    22.52%    3.30%  100.00%    0.00%   1.0       7,500    7,500
cautious  even      whole       2.27     7.88%    3.80%  100.00%    0.00%   1.0       7,500    7,500
cautious  shifting  whole       2.33     8.88%    3.70%  100.00%    0.00%   1.0       7,500    7,500
weekly    even      whole       2.34     8.90%    3.75%  100.00%    0.00%   7.0      52,500   52,500
weekly    shifting  whole       2.38     8.65%    3.33%  100.00%    0.00%   7.0      52,500   52,500
once      even      whole       2.18     5.67%    3.15%  100.00%    0.00%  14.0     105,000  105,000

False winners are on identical pages, where the limit is 5%. Untuned means a threshold of 1.96.
The later columns are on your pages. Losses are against showing the better page all along.

Recommended: daily, even, whole.
- Look at the results after each day.
- Work out B's lead over A in money per visitor, in standard errors.
- A standard error is s x sqrt(1 / visitors on A + 1 / visitors on B), with one s for both pages.
- s is the standard deviation of what all visitors so far gave, counting 0 for those who didn't.
- Crown a page if it leads by more than 2.80.
- Split each day's visitors evenly, and give A the odd one.
- If there's no winner after day 14, keep page A.
Looking early can go over the limit if days differ. If yours do, give a --calendar.
So few gifts are expected that splitting visitors in turn or at random can go over the limit.

# A's copies set the thresholds if nobody gives on B.
$ rehearse --visitors 2000 --days 14 --trials 4000 --rate-a 3 --rate-b 0 --gifts $usual_gifts
Page A: 3% give, 64.50 on average, which is 1.9350 a visitor.
Page B: 0% give, 64.50 on average, which is 0.0000 a visitor.
Page A raises more.
2,000 visitors a day, for up to 14 days of a 365-day campaign.
Trials per rule: 4,000 to tune it, and as many again to check it and to compare it.

                                       False if    False    Right    Wrong        Lost while    Lost
Looks     Traffic   Gifts   Threshold   untuned  winners  winners  winners  Days    learning  in all
daily     shifting  capped       2.63    21.63%    3.05%  100.00%    0.00%   1.0       1,935   1,935  best
daily     even      capped       2.74    21.30%    3.08%  100.00%    0.00%   1.0       1,936   1,936
daily     shifting  whole        2.44    13.07%    3.13%   99.60%    0.00%   1.5       2,212   2,212
daily     even      whole        2.54    14.68%    3.15%  100.00%    0.00%   1.2       2,389   2,389
cautious  shifting  capped       2.23     7.72%    3.30%  100.00%    0.00%   3.6       2,929   2,929
cautious  shifting  whole        1.80     2.02%    3.00%  100.00%    0.00%   4.2       3,461   3,461
cautious  even      whole        1.97     3.35%    2.95%  100.00%    0.00%   2.7       5,211   5,211
cautious  even      capped       2.30     7.03%    2.45%  100.00%    0.00%   2.8       5,331   5,331
weekly    even      whole        2.05     4.08%    2.75%  100.00%    0.00%   7.0      13,545  13,545
weekly    shifting  whole        1.95     3.08%    2.90%  100.00%    0.00%   7.0      13,545  13,545
weekly    even      capped       2.35     8.18%    2.95%  100.00%    0.00%   7.0      13,545  13,545
weekly    shifting  capped       2.33     8.18%    3.33%  100.00%    0.00%   7.0      13,545  13,545
once      even      whole        1.87     2.33%    2.80%  100.00%    0.00%  14.0      27,090  27,090
once      even      capped       2.15     4.88%    2.40%  100.00%    0.00%  14.0      27,090  27,090

False winners are on identical pages, where the limit is 5%. Untuned means a threshold of 1.96.
The later columns are on your pages. Losses are against showing the better page all along.

Recommended: daily, shifting, capped.
- Look at the results after each day.
- Work out B's lead over A in money per visitor, in standard errors.
- A standard error is s x sqrt(1 / visitors on A + 1 / visitors on B), with one s for both pages.
- s is the standard deviation of what all visitors so far gave, counting 0 for those who didn't.
- In those sums, count any larger gift as 250.00.
- Crown a page if it leads by more than 2.63.
- Start with an even split. After a look, give B (50 + 20 x its lead)%, from 10% to 90%.
- Round that to the nearest percent. Each day, round B's visitors down, but give it at least one.
- If there's no winner after day 14, keep page A.
Shifting traffic is only safe if all days are alike. If yours aren't, give a --calendar.
So few gifts are expected that splitting visitors in turn or at random can go over the limit.

# Pages that are the same get the figures for one page's copies.
$ rehearse --visitors 2000 --days 14 --trials 4000 --rate-a 3 --rate-b 3 --gifts $usual_gifts
Page A: 3% give, 64.50 on average, which is 1.9350 a visitor.
Page B: 3% give, 64.50 on average, which is 1.9350 a visitor.
The pages raise the same, so any winner is wrong.
2,000 visitors a day, for up to 14 days of a 365-day campaign.
Trials per rule: 4,000 to tune it, and as many again to check it and to compare it.

                                       False if    False    Right    Wrong        Lost while    Lost
Looks     Traffic   Gifts   Threshold   untuned  winners  winners  winners  Days    learning  in all
daily     even      whole        2.54    14.68%    3.15%    0.00%    3.70%  13.6           0       0  best
daily     shifting  whole        2.44    13.07%    3.13%    0.00%    3.13%  13.7           0       0
daily     even      capped       2.74    21.30%    3.08%    0.00%    3.70%  13.7           0       0
daily     shifting  capped       2.63    21.63%    3.05%    0.00%    3.17%  13.7           0       0
weekly    shifting  whole        1.95     3.08%    2.90%    0.00%    3.70%  13.8           0       0
weekly    shifting  capped       2.33     8.18%    3.33%    0.00%    3.63%  13.8           0       0
weekly    even      capped       2.35     8.18%    2.95%    0.00%    3.48%  13.8           0       0
weekly    even      whole        2.05     4.08%    2.75%    0.00%    3.52%  13.8           0       0
cautious  shifting  whole        1.80     2.02%    3.00%    0.00%    3.60%  13.9           0       0
cautious  even      whole        1.97     3.35%    2.95%    0.00%    3.48%  13.9           0       0
cautious  even      capped       2.30     7.03%    2.45%    0.00%    3.25%  13.9           0       0
cautious  shifting  capped       2.23     7.72%    3.30%    0.00%    3.88%  13.9           0       0
once      even      whole        1.87     2.33%    2.80%    0.00%    3.70%  14.0           0       0
once      even      capped       2.15     4.88%    2.40%    0.00%    3.38%  14.0           0       0

False winners are on identical pages, where the limit is 5%. Untuned means a threshold of 1.96.
The later columns are on your pages. Losses are against showing the better page all along.

Recommended: daily, even, whole.
- Look at the results after each day.
- Work out B's lead over A in money per visitor, in standard errors.
- A standard error is s x sqrt(1 / visitors on A + 1 / visitors on B), with one s for both pages.
- s is the standard deviation of what all visitors so far gave, counting 0 for those who didn't.
- Crown a page if it leads by more than 2.54.
- Split each day's visitors evenly, and give A the odd one.
- If there's no winner after day 14, keep page A.
Looking early can go over the limit if days differ. If yours do, give a --calendar.

# Everybody gives nearly the same, and rounding must not swamp the cent between the gifts.
$ rehearse --trials 4000 --visitors 41 --rate-a 100 --rate-b 100 --gifts 1000000:1,1000000.01:1 --gifts-b 1000000:2,1000000.01:3 --days 14
Page A: 100% give, 1,000,000.01 on average, which is 1,000,000.0050 a visitor.
Page B: 100% give, 1,000,000.01 on average, which is 1,000,000.0060 a visitor.
Page B raises more.
41 visitors a day, for up to 14 days of a 365-day campaign.
Trials per rule: 4,000 to tune it, and as many again to check it and to compare it.

                                      False if    False    Right    Wrong        Lost while    Lost
Looks     Traffic   Gifts  Threshold   untuned  winners  winners  winners  Days    learning  in all
once      even      whole       2.15     5.03%    3.88%   60.13%    0.00%  14.0           0       6  best
cautious  even      whole       2.29     7.67%    3.58%   57.73%    0.00%  12.0           0       6
weekly    even      whole       2.37     8.85%    3.52%   54.90%    0.00%  12.2           0       7
weekly    shifting  whole       2.40     9.05%    2.92%   51.30%    0.00%  12.2           0       7
daily     even      whole       2.79    23.27%    3.30%   45.52%    0.10%  11.3           0       8
cautious  shifting  whole       2.40     9.40%    3.00%   42.23%    0.00%  12.8           0       8
daily     shifting  whole       2.82    23.98%    3.10%   31.00%    0.07%  12.1           0      10

False winners are on identical pages, where the limit is 5%. Untuned means a threshold of 1.96.
The later columns are on your pages. Losses are against showing the better page all along.

Recommended: once, even, whole.
- Don't look at the results until day 14 is over.
- Work out B's lead over A in money per visitor, in standard errors.
- A standard error is s x sqrt(1 / visitors on A + 1 / visitors on B), with one s for both pages.
- s is the standard deviation of what all visitors so far gave, counting 0 for those who didn't.
- Crown a page if it leads by more than 2.15.
- Split each day's visitors evenly, and give A the odd one.
- If there's no winner after day 14, keep page A.

# ---- Reading the options ----
#
# Both pages' lists are added up.
$ rehearse --visitors 2000 --days 14 --trials 4000 --rate-a 3 --rate-b 3 --gifts 50:100,25:200,5000:1,25.00:300,50:200,100:150,5000:1 --gifts-b 50:300,25:499,5000:2,100:150,25:1
Page A: 3% give, 55.15 on average, which is 1.6544 a visitor.
Page B: 3% give, 55.15 on average, which is 1.6544 a visitor.
The pages raise the same, so any winner is wrong.
2,000 visitors a day, for up to 14 days of a 365-day campaign.
Trials per rule: 4,000 to tune it, and as many again to check it and to compare it.

                                       False if    False    Right    Wrong        Lost while    Lost
Looks     Traffic   Gifts   Threshold   untuned  winners  winners  winners  Days    learning  in all
daily     even      whole        2.52    13.78%    3.95%    0.00%    3.88%  13.6           0       0  best
daily     shifting  whole        2.50    11.90%    3.02%    0.00%    3.42%  13.7           0       0
daily     shifting  capped       2.66    21.20%    3.38%    0.00%    3.85%  13.7           0       0
daily     even      capped       2.71    21.68%    4.08%    0.00%    3.73%  13.7           0       0
weekly    shifting  whole        1.84     2.40%    3.83%    0.00%    3.90%  13.8           0       0
weekly    even      whole        1.98     3.40%    3.55%    0.00%    3.38%  13.8           0       0
weekly    shifting  capped       2.30     7.70%    3.60%    0.00%    3.27%  13.9           0       0
weekly    even      capped       2.32     8.63%    3.42%    0.00%    3.50%  13.9           0       0
cautious  shifting  whole        1.81     2.08%    3.38%    0.00%    3.30%  13.9           0       0
cautious  even      whole        1.93     2.88%    3.27%    0.00%    3.27%  13.9           0       0
cautious  even      capped       2.29     7.55%    2.85%    0.00%    3.13%  13.9           0       0
cautious  shifting  capped       2.30     8.20%    3.17%    0.00%    2.95%  13.9           0       0
once      even      whole        1.85     1.68%    3.05%    0.00%    3.15%  14.0           0       0
once      even      capped       2.16     5.47%    3.05%    0.00%    3.13%  14.0           0       0

False winners are on identical pages, where the limit is 5%. Untuned means a threshold of 1.96.
The later columns are on your pages. Losses are against showing the better page all along.

Recommended: daily, even, whole.
- Look at the results after each day.
- Work out B's lead over A in money per visitor, in standard errors.
- A standard error is s x sqrt(1 / visitors on A + 1 / visitors on B), with one s for both pages.
- s is the standard deviation of what all visitors so far gave, counting 0 for those who didn't.
- Crown a page if it leads by more than 2.52.
- Split each day's visitors evenly, and give A the odd one.
- If there's no winner after day 14, keep page A.
Looking early can go over the limit if days differ. If yours do, give a --calendar.

# Other options may be repeated, and a threshold of 0 is recommended with a warning.
$ rehearse --visitors 10 --days 8 --trials 5 --rate-a 0 --rate-b 3 --rate-b 100 --gifts 20:1,20:2 --trials 1000
Page A: 0% give, 20.00 on average, which is 0.0000 a visitor.
Page B: 100% give, 20.00 on average, which is 20.0000 a visitor.
Page B raises more.
10 visitors a day, for up to 8 days of a 365-day campaign.
Trials per rule: 1,000 to tune it, and as many again to check it and to compare it.

                                      False if    False    Right    Wrong        Lost while    Lost
Looks     Traffic   Gifts  Threshold   untuned  winners  winners  winners  Days    learning  in all
daily     even      whole       0.00     0.00%    0.00%  100.00%    0.00%   1.0         100     100  best
daily     shifting  whole       0.00     0.00%    0.00%  100.00%    0.00%   1.0         100     100
cautious  even      whole       0.00     0.00%    0.00%  100.00%    0.00%   1.0         100     100
cautious  shifting  whole       0.00     0.00%    0.00%  100.00%    0.00%   1.0         100     100
weekly    even      whole       0.00     0.00%    0.00%  100.00%    0.00%   7.0         700     700
weekly    shifting  whole       0.00     0.00%    0.00%  100.00%    0.00%   7.0         700     700
once      even      whole       0.00     0.00%    0.00%  100.00%    0.00%   8.0         800     800

False winners are on identical pages, where the limit is 5%. Untuned means a threshold of 1.96.
The later columns are on your pages. Losses are against showing the better page all along.

Recommended: daily, even, whole.
- Look at the results after each day.
- Work out B's lead over A in money per visitor, in standard errors.
- A standard error is s x sqrt(1 / visitors on A + 1 / visitors on B), with one s for both pages.
- s is the standard deviation of what all visitors so far gave, counting 0 for those who didn't.
- Crown a page if it leads by more than 0.00.
- Split each day's visitors evenly, and give A the odd one.
- If there's no winner after day 8, keep page A.
Don't rely on this threshold: identical pages too seldom differed to tune one.
Looking early can go over the limit if days differ. If yours do, give a --calendar.
So few gifts are expected that splitting visitors in turn or at random can go over the limit.

# An amount may have an exponent and spaces. Even a flat calendar has its own steps, and a loss of
# half a unit rounds up on it.
$ rehearse --visitors 5 --rate-a 0 --rate-b 100 --gifts '1.25e1 : 1' --days 9 --horizon 30 --trials 1000 --calendar 1:100:100
Page A: 0% give, 12.50 on average, which is 0.0000 a visitor.
Page B: 100% give, 12.50 on average, which is 12.5000 a visitor.
Page B raises more.
5 visitors a day, for up to 9 days of a 30-day campaign.
The 1-day calendar scales those figures and repeats, so the campaign has 150 visitors.
Trials per rule: 1,000 to tune it, and as many again to check it and to compare it.

                                      False if    False    Right    Wrong        Lost while    Lost
Looks     Traffic   Gifts  Threshold   untuned  winners  winners  winners  Days    learning  in all
daily     even      whole       0.00     0.00%    0.00%  100.00%    0.00%   1.0          38      38  best
daily     shifting  whole       0.00     0.00%    0.00%  100.00%    0.00%   1.0          38      38
cautious  even      whole       0.00     0.00%    0.00%  100.00%    0.00%   1.0          38      38
cautious  shifting  whole       0.00     0.00%    0.00%  100.00%    0.00%   1.0          38      38
weekly    even      whole       0.00     0.00%    0.00%  100.00%    0.00%   7.0         263     263
weekly    shifting  whole       0.00     0.00%    0.00%  100.00%    0.00%   7.0         263     263
once      even      whole       0.00     0.00%    0.00%  100.00%    0.00%   9.0         338     338

False winners are on identical pages, where the limit is 5%. Untuned means a threshold of 1.96.
The later columns are on your pages. Losses are against showing the better page all along.

Recommended: daily, even, whole.
- Look at the results after each day.
- A day's surplus is B's money - both pages' money x B's share of the visitors, all for that day.
- A day's weight is its visitors on A x its visitors on B / its visitors on both.
- B's lead is the sum of the surpluses / (s x sqrt(the sum of the weights)), with one s for both pages.
- s is the standard deviation of what all visitors so far gave, counting 0 for those who didn't.
- Crown a page if it leads by more than 0.00.
- Split each day's visitors evenly, and give A the odd one.
- If there's no winner after day 9, keep page A.
Don't rely on this threshold: identical pages too seldom differed to tune one.
So few gifts are expected that splitting visitors in turn or at random can go over the limit.

# ---- Calendars ----
#
# A calendar scales the visitors and the giving, and repeats.
$ rehearse --visitors 10 --days 9 --horizon 31 --trials 1000 --rate-a 0 --rate-b 50 --gifts 20:1 --calendar 2:100:0,3:159:200
Page A: 0% give, 20.00 on average, which is 0.0000 a visitor.
Page B: 50% give, 20.00 on average, which is 10.0000 a visitor.
Page B raises more.
10 visitors a day, for up to 9 days of a 31-day campaign.
The 5-day calendar scales those figures and repeats, so the campaign has 400 visitors.
Trials per rule: 1,000 to tune it, and as many again to check it and to compare it.

                                      False if    False    Right    Wrong        Lost while    Lost
Looks     Traffic   Gifts  Threshold   untuned  winners  winners  winners  Days    learning  in all
daily     even      whole       0.00     0.00%    0.00%  100.00%    0.00%   3.0         160     160  best
daily     shifting  whole       0.00     0.00%    0.00%  100.00%    0.00%   3.0         160     160
cautious  even      whole       0.00     0.00%    0.00%  100.00%    0.00%   3.0         160     160
cautious  shifting  whole       0.00     0.00%    0.00%  100.00%    0.00%   3.0         160     160
weekly    even      whole       0.00     0.00%    0.00%  100.00%    0.00%   7.0         480     480
weekly    shifting  whole       0.00     0.00%    0.00%  100.00%    0.00%   7.0         480     480
once      even      whole       0.00     0.00%    0.00%  100.00%    0.00%   9.0         800     800

False winners are on identical pages, where the limit is 5%. Untuned means a threshold of 1.96.
The later columns are on your pages. Losses are against showing the better page all along.

Recommended: daily, even, whole.
- Look at the results after each day.
- A day's surplus is B's money - both pages' money x B's share of the visitors, all for that day.
- A day's weight is its visitors on A x its visitors on B / its visitors on both.
- B's lead is the sum of the surpluses / (s x sqrt(the sum of the weights)), with one s for both pages.
- s is the standard deviation of what all visitors so far gave, counting 0 for those who didn't.
- Crown a page if it leads by more than 0.00.
- Split each day's visitors evenly, and give A the odd one.
- If there's no winner after day 9, keep page A.
Don't rely on this threshold: identical pages too seldom differed to tune one.
So few gifts are expected that splitting visitors in turn or at random can go over the limit.

# Pages that raise the same per visitor each day never lead.
$ rehearse --visitors 3 --days 10 --horizon 10 --trials 1000 --rate-a 100 --rate-b 100 --gifts 19.99:1 --calendar 1:100:100,1:200:0,2:234:100
Page A: 100% give, 19.99 on average, which is 19.9900 a visitor.
Page B: 100% give, 19.99 on average, which is 19.9900 a visitor.
The pages raise the same, so any winner is wrong.
3 visitors a day, for up to 10 days of a 10-day campaign.
The 4-day calendar scales those figures and repeats, so the campaign has 55 visitors.
Trials per rule: 1,000 to tune it, and as many again to check it and to compare it.

                                      False if    False    Right    Wrong        Lost while    Lost
Looks     Traffic   Gifts  Threshold   untuned  winners  winners  winners  Days    learning  in all
once      even      whole       0.00     0.00%    0.00%    0.00%    0.00%  10.0           0       0  best
weekly    even      whole       0.00     0.00%    0.00%    0.00%    0.00%  10.0           0       0
weekly    shifting  whole       0.00     0.00%    0.00%    0.00%    0.00%  10.0           0       0
daily     even      whole       0.00     0.00%    0.00%    0.00%    0.00%  10.0           0       0
daily     shifting  whole       0.00     0.00%    0.00%    0.00%    0.00%  10.0           0       0
cautious  even      whole       0.00     0.00%    0.00%    0.00%    0.00%  10.0           0       0
cautious  shifting  whole       0.00     0.00%    0.00%    0.00%    0.00%  10.0           0       0

False winners are on identical pages, where the limit is 5%. Untuned means a threshold of 1.96.
The later columns are on your pages. Losses are against showing the better page all along.

Recommended: once, even, whole.
- Don't look at the results until day 10 is over.
- A day's surplus is B's money - both pages' money x B's share of the visitors, all for that day.
- A day's weight is its visitors on A x its visitors on B / its visitors on both.
- B's lead is the sum of the surpluses / (s x sqrt(the sum of the weights)), with one s for both pages.
- s is the standard deviation of what all visitors so far gave, counting 0 for those who didn't.
- Crown a page if it leads by more than 0.00.
- Split each day's visitors evenly, and give A the odd one.
- If there's no winner after day 10, keep page A.
Don't rely on this threshold: identical pages too seldom differed to tune one.

# A calendar weighs the losses after the experiment, and capped rules cap each day's money.
$ rehearse --visitors 101 --days 7 --horizon 41 --trials 1000 --rate-a 25 --rate-b 25 --gifts 10:1 --gifts-b 30:1 --cap 10 --calendar 7:100:400,3:50:100,1:1000:38
Page A: 25% give, 10.00 on average, which is 2.5000 a visitor.
Page B: 25% give, 30.00 on average, which is 7.5000 a visitor.
Page B raises more.
101 visitors a day, for up to 7 days of a 41-day campaign.
The 11-day calendar scales those figures and repeats, so the campaign has 6,358 visitors.
Trials per rule: 1,000 to tune it, and as many again to check it and to compare it.

                                       False if    False    Right    Wrong        Lost while    Lost
Looks     Traffic   Gifts   Threshold   untuned  winners  winners  winners  Days    learning  in all
daily     even      whole        0.00     0.00%    0.00%  100.00%    0.00%   1.0       1,020   1,020  best
daily     shifting  whole        0.00     0.00%    0.00%  100.00%    0.00%   1.0       1,020   1,020
cautious  even      whole        0.00     0.00%    0.00%  100.00%    0.00%   1.0       1,020   1,020
cautious  shifting  whole        0.00     0.00%    0.00%  100.00%    0.00%   1.0       1,020   1,020
once      even      whole        0.00     0.00%    0.00%  100.00%    0.00%   7.0       7,140   7,140
weekly    even      whole        0.00     0.00%    0.00%  100.00%    0.00%   7.0       7,140   7,140
weekly    shifting  whole        0.00     0.00%    0.00%  100.00%    0.00%   7.0       7,140   7,140
once      even      capped       0.00     0.00%    0.00%    0.00%    0.00%   7.0       7,140  57,817
weekly    even      capped       0.00     0.00%    0.00%    0.00%    0.00%   7.0       7,140  57,817
weekly    shifting  capped       0.00     0.00%    0.00%    0.00%    0.00%   7.0       7,140  57,817
daily     even      capped       0.00     0.00%    0.00%    0.00%    0.00%   7.0       7,140  57,817
daily     shifting  capped       0.00     0.00%    0.00%    0.00%    0.00%   7.0       7,140  57,817
cautious  even      capped       0.00     0.00%    0.00%    0.00%    0.00%   7.0       7,140  57,817
cautious  shifting  capped       0.00     0.00%    0.00%    0.00%    0.00%   7.0       7,140  57,817

False winners are on identical pages, where the limit is 5%. Untuned means a threshold of 1.96.
The later columns are on your pages. Losses are against showing the better page all along.

Recommended: daily, even, whole.
- Look at the results after each day.
- A day's surplus is B's money - both pages' money x B's share of the visitors, all for that day.
- A day's weight is its visitors on A x its visitors on B / its visitors on both.
- B's lead is the sum of the surpluses / (s x sqrt(the sum of the weights)), with one s for both pages.
- s is the standard deviation of what all visitors so far gave, counting 0 for those who didn't.
- Crown a page if it leads by more than 0.00.
- Split each day's visitors evenly, and give A the odd one.
- If there's no winner after day 7, keep page A.
Don't rely on this threshold: identical pages too seldom differed to tune one.

# Days on which nobody gives cost nothing, and crown nobody.
$ rehearse --visitors 7 --days 15 --horizon 20 --trials 1000 --rate-a 12.5 --rate-b 12.5 --gifts 50:1 --gifts-b 10:1 --calendar 8:300:0,20:100:800
Page A: 12.5% give, 50.00 on average, which is 6.2500 a visitor.
Page B: 12.5% give, 10.00 on average, which is 1.2500 a visitor.
Page A raises more.
7 visitors a day, for up to 15 days of a 20-day campaign.
The 28-day calendar scales those figures and repeats, so the campaign has 252 visitors.
Trials per rule: 1,000 to tune it, and as many again to check it and to compare it.

                                      False if    False    Right    Wrong        Lost while    Lost
Looks     Traffic   Gifts  Threshold   untuned  winners  winners  winners  Days    learning  in all
daily     even      whole       0.00     0.00%    0.00%  100.00%    0.00%   9.0         120     120  best
daily     shifting  whole       0.00     0.00%    0.00%  100.00%    0.00%   9.0         120     120
cautious  even      whole       0.00     0.00%    0.00%  100.00%    0.00%   9.0         120     120
cautious  shifting  whole       0.00     0.00%    0.00%  100.00%    0.00%   9.0         120     120
weekly    even      whole       0.00     0.00%    0.00%  100.00%    0.00%  14.0         720     720
weekly    shifting  whole       0.00     0.00%    0.00%  100.00%    0.00%  14.0         720     720
once      even      whole       0.00     0.00%    0.00%  100.00%    0.00%  15.0         840     840

False winners are on identical pages, where the limit is 5%. Untuned means a threshold of 1.96.
The later columns are on your pages. Losses are against showing the better page all along.

Recommended: daily, even, whole.
- Look at the results after each day.
- A day's surplus is B's money - both pages' money x B's share of the visitors, all for that day.
- A day's weight is its visitors on A x its visitors on B / its visitors on both.
- B's lead is the sum of the surpluses / (s x sqrt(the sum of the weights)), with one s for both pages.
- s is the standard deviation of what all visitors so far gave, counting 0 for those who didn't.
- Crown a page if it leads by more than 0.00.
- Split each day's visitors evenly, and give A the odd one.
- If there's no winner after day 15, keep page A.
Don't rely on this threshold: identical pages too seldom differed to tune one.

# The losses are right for the longest and richest calendar.
$ rehearse --visitors 100000 --days 1 --horizon 36500 --trials 20000 --rate-a 0 --rate-b 1 --gifts 1:1 --calendar 1:1:0,365:10000:10000
Page A: 0% give, 1.00 on average, which is 0.0000 a visitor.
Page B: 1% give, 1.00 on average, which is 0.0100 a visitor.
Page B raises more.
100,000 visitors a day, for up to 1 day of a 36500-day campaign.
The 366-day calendar scales those figures and repeats, so the campaign has 364,000,100,000 visitors.
Trials per rule: 20,000 to tune it, and as many again to check it and to compare it.

                                      False if    False    Right    Wrong        Lost while             Lost
Looks     Traffic   Gifts  Threshold   untuned  winners  winners  winners  Days    learning           in all
once      even      whole       0.00     0.00%    0.00%    0.00%    0.00%   1.0           0  364,000,000,000  best
weekly    even      whole       0.00     0.00%    0.00%    0.00%    0.00%   1.0           0  364,000,000,000
weekly    shifting  whole       0.00     0.00%    0.00%    0.00%    0.00%   1.0           0  364,000,000,000
daily     even      whole       0.00     0.00%    0.00%    0.00%    0.00%   1.0           0  364,000,000,000
daily     shifting  whole       0.00     0.00%    0.00%    0.00%    0.00%   1.0           0  364,000,000,000
cautious  even      whole       0.00     0.00%    0.00%    0.00%    0.00%   1.0           0  364,000,000,000
cautious  shifting  whole       0.00     0.00%    0.00%    0.00%    0.00%   1.0           0  364,000,000,000

False winners are on identical pages, where the limit is 5%. Untuned means a threshold of 1.96.
The later columns are on your pages. Losses are against showing the better page all along.

Recommended: once, even, whole.
- Don't look at the results until day 1 is over.
- A day's surplus is B's money - both pages' money x B's share of the visitors, all for that day.
- A day's weight is its visitors on A x its visitors on B / its visitors on both.
- B's lead is the sum of the surpluses / (s x sqrt(the sum of the weights)), with one s for both pages.
- s is the standard deviation of what all visitors so far gave, counting 0 for those who didn't.
- Crown a page if it leads by more than 0.00.
- Split each day's visitors evenly, and give A the odd one.
- If there's no winner after day 1, keep page A.
This rule usually fails to crown the better page. More days or visitors would help.
Don't rely on this threshold: identical pages too seldom differed to tune one.
So few gifts are expected that splitting visitors in turn or at random can go over the limit.

# A long tail of rare sizes is drawn on a calendar, which may have spaces, under a limit of 10%.
$ rehearse --trials 4000 --limit 10 --seed 7 --visitors 150 --rate-a 6 --rate-b 9 --gifts 25:900,10:400,30.5:1,37.5:1,44.5:1,51.5:1,58.5:1,65.5:1,72.5:1,79.5:1,86.5:1,93.5:1,100.5:1,107.5:1,114.5:1,121.5:1,128.5:1,135.5:1,142.5:1,149.5:1,156.5:1,163.5:1,170.5:1,177.5:1,184.5:1,191.5:1,198.5:1,205.5:1,212.5:1,219.5:1,226.5:1,233.5:1,240.5:1,247.5:1,254.5:1,261.5:1,268.5:1,275.5:1,282.5:1,289.5:1,296.5:1,303.5:1,310.5:1,317.5:1,324.5:1,331.5:1,338.5:1,5000:1 --days 15 --horizon 60 --calendar '5:100:100, 2 : 60 : 80'
Page A: 6% give, 29.57 on average, which is 1.7743 a visitor.
Page B: 9% give, 29.57 on average, which is 2.6614 a visitor.
Page B raises more.
150 visitors a day, for up to 15 days of a 60-day campaign.
The 7-day calendar scales those figures and repeats, so the campaign has 8,040 visitors.
Trials per rule: 4,000 to tune it, and as many again to check it and to compare it.

                                       False if    False    Right    Wrong        Lost while    Lost
Looks     Traffic   Gifts   Threshold   untuned  winners  winners  winners  Days    learning  in all
cautious  even      capped       1.93    14.60%    7.05%   45.13%    0.00%  13.2         764   3,595  best
weekly    even      capped       2.02    17.70%    7.45%   43.83%    0.03%  13.2         752   3,650
weekly    shifting  capped       1.94    16.02%    7.78%   41.40%    0.03%  13.0         637   3,659
daily     even      capped       2.31    37.42%    7.03%   41.45%    0.05%  11.8         683   3,704
cautious  shifting  capped       1.83    13.65%    7.30%   38.42%    0.25%  14.0         535   3,712
cautious  even      whole        1.87    13.55%    7.38%   42.75%    0.07%  13.2         765   3,718
weekly    shifting  whole        1.88    14.88%    8.25%   39.67%    0.07%  13.0         649   3,761
once      even      capped       1.81    11.22%    6.85%   43.67%    0.03%  15.0         860   3,765
weekly    even      whole        1.97    16.52%    7.58%   41.00%    0.07%  13.2         753   3,797
daily     even      whole        2.28    35.50%    7.40%   39.38%    0.07%  11.8         685   3,813
cautious  shifting  whole        1.78    12.05%    7.75%   35.73%    0.60%  14.0         556   3,874
once      even      whole        1.78    10.25%    6.78%   38.52%    0.03%  15.0         860   4,030
daily     shifting  capped       2.17    33.58%    7.50%   27.48%    0.45%  12.6         501   4,246
daily     shifting  whole        2.16    31.82%    7.35%   25.68%    0.53%  12.7         519   4,359

False winners are on identical pages, where the limit is 10%. Untuned means a threshold of 1.65.
The later columns are on your pages. Losses are against showing the better page all along.

Recommended: cautious, even, capped.
- Look at the results after each day.
- A day's surplus is B's money - both pages' money x B's share of the visitors, all for that day.
- A day's weight is its visitors on A x its visitors on B / its visitors on both.
- B's lead is the sum of the surpluses / (s x sqrt(the sum of the weights)), with one s for both pages.
- s is the standard deviation of what all visitors so far gave, counting 0 for those who didn't.
- In those sums, count any larger gift as 254.50.
- Crown a page as soon as it leads by more than 1.93 x sqrt(15 / days so far).
- Split each day's visitors evenly, and give A the odd one.
- If there's no winner after day 15, keep page A.
This rule usually fails to crown the better page. More days or visitors would help.

# Gifts so large that their sums round are compared within each day, under a limit of 1%.
$ rehearse --trials 4000 --limit 1 --seed 3 --visitors 121 --rate-a 12 --rate-b 7.5 --gifts 20:300,75:98,2000000:2 --days 16 --horizon 90 --calendar 3:100:100,2:250:40,1:50:300
Page A: 12% give, 10,033.38 on average, which is 1,204.0050 a visitor.
Page B: 7.5% give, 10,033.38 on average, which is 752.5031 a visitor.
Page A raises more.
121 visitors a day, for up to 16 days of a 90-day campaign.
The 6-day calendar scales those figures and repeats, so the campaign has 15,405 visitors.
Trials per rule: 4,000 to tune it, and as many again to check it and to compare it.

                                       False if    False    Right    Wrong        Lost while     Lost
Looks     Traffic   Gifts   Threshold   untuned  winners  winners  winners  Days    learning   in all
daily     shifting  capped       3.14     3.33%    0.38%    6.90%    0.00%  15.7     211,807  211,807  best
cautious  shifting  capped       2.81     0.72%    0.23%   13.75%    0.00%  15.8     212,383  212,383
weekly    shifting  capped       3.17     1.45%    0.20%   16.48%    0.00%  15.1     293,419  293,419
daily     shifting  whole        3.13     2.50%    0.25%    3.25%    0.03%  15.8     303,227  304,323
cautious  shifting  whole        2.73     0.60%    0.33%    6.22%    0.42%  15.9     304,073  322,853
weekly    shifting  whole        2.90     0.68%    0.25%   13.43%    0.00%  15.1     347,369  347,369
daily     even      capped       3.45     4.95%    0.15%   30.73%    0.00%  14.4     416,602  416,602
daily     even      whole        3.32     3.10%    0.15%   19.20%    0.00%  14.8     426,130  426,130
cautious  even      capped       2.98     1.15%    0.15%   43.77%    0.00%  14.8     427,296  427,296
weekly    even      capped       3.22     1.88%    0.13%   36.25%    0.00%  14.9     430,573  430,573
weekly    even      whole        3.03     0.95%    0.15%   20.57%    0.00%  15.1     436,565  436,565
cautious  even      whole        2.93     0.53%    0.10%   20.38%    0.00%  15.4     443,182  443,182
once      even      whole        2.81     0.35%    0.28%   17.25%    0.00%  16.0     461,435  461,435
once      even      capped       2.95     0.85%    0.10%   43.00%    0.00%  16.0     461,435  461,435

False winners are on identical pages, where the limit is 1%. Untuned means a threshold of 2.58.
The later columns are on your pages. Losses are against showing the better page all along.

Recommended: daily, shifting, capped.
- Look at the results after each day.
- A day's surplus is B's money - both pages' money x B's share of the visitors, all for that day.
- A day's weight is its visitors on A x its visitors on B / its visitors on both.
- B's lead is the sum of the surpluses / (s x sqrt(the sum of the weights)), with one s for both pages.
- s is the standard deviation of what all visitors so far gave, counting 0 for those who didn't.
- In those sums, count any larger gift as 75.00.
- Crown a page if it leads by more than 3.14.
- Start with an even split. After a look, give B (50 + 20 x its lead)%, from 10% to 90%.
- Round that to the nearest percent. Each day, round B's visitors down, but give it at least one.
- If there's no winner after day 16, keep page A.
This rule usually fails to crown the better page. More days or visitors would help.

# ---- Preferences ----
#
# The best row keeps its mark when another rule is preferred.
$ rehearse --prefer weekly,even,capped --visitors 2000 --rate-a 3 --rate-b 2.4 --gifts $usual_gifts
Page A: 3% give, 64.50 on average, which is 1.9350 a visitor.
Page B: 2.4% give, 64.50 on average, which is 1.5480 a visitor.
Page A raises more.
2,000 visitors a day, for up to 42 days of a 365-day campaign.
Trials per rule: 20,000 to tune it, and as many again to check it and to compare it.

                                       False if    False    Right    Wrong        Lost while    Lost
Looks     Traffic   Gifts   Threshold   untuned  winners  winners  winners  Days    learning  in all
daily     shifting  capped       2.70    29.41%    4.21%   72.64%    0.04%  26.7       4,400   4,513  best
cautious  shifting  capped       2.24     9.30%    4.55%   84.95%    0.00%  31.4       4,802   4,802
weekly    shifting  capped       2.46    15.02%    4.57%   84.77%    0.00%  23.8       5,318   5,318
daily     even      capped       2.82    30.57%    4.08%   90.67%    0.03%  20.4       7,905   7,989
daily     shifting  whole        2.41    14.61%    3.94%   24.57%    0.10%  34.1       8,069   8,364
weekly    even      capped       2.52    15.34%    4.28%   93.60%    0.00%  21.6       8,378   8,378
cautious  shifting  whole        1.77     0.96%    4.46%   49.55%    0.02%  37.4       8,815   8,866
weekly    shifting  whole        1.99     4.82%    4.33%   47.38%    0.01%  31.5       9,013   9,055
cautious  even      capped       2.23     8.24%    4.21%   96.17%    0.00%  25.1       9,699   9,699
daily     even      whole        2.56    23.14%    4.11%   43.68%    0.07%  30.3      11,731  11,914
weekly    even      whole        2.27    11.27%    4.50%   45.01%    0.00%  32.1      12,435  12,435
cautious  even      whole        2.10     6.25%    4.31%   41.12%    0.00%  36.5      14,131  14,131
once      even      capped       2.03     4.95%    4.42%   96.83%    0.00%  42.0      16,254  16,254
once      even      whole        1.97     4.33%    4.63%   34.62%    0.01%  42.0      16,254  16,292

False winners are on identical pages, where the limit is 5%. Untuned means a threshold of 1.96.
The later columns are on your pages. Losses are against showing the better page all along.

Recommended: weekly, even, capped.
- Look at the results after every seventh day, and after day 42.
- Work out B's lead over A in money per visitor, in standard errors.
- A standard error is s x sqrt(1 / visitors on A + 1 / visitors on B), with one s for both pages.
- s is the standard deviation of what all visitors so far gave, counting 0 for those who didn't.
- In those sums, count any larger gift as 250.00.
- Crown a page if it leads by more than 2.52.
- Split each day's visitors evenly, and give A the odd one.
- If there's no winner after day 42, keep page A.
Looking early can go over the limit if days differ. If yours do, give a --calendar.

# A preferred rule that shifts traffic gets the warning about that.
$ rehearse --prefer cautious,shifting,capped --visitors 2000 --rate-a 3 --rate-b 3.8 --days 56 --gifts $usual_gifts
Page A: 3% give, 64.50 on average, which is 1.9350 a visitor.
Page B: 3.8% give, 64.50 on average, which is 2.4510 a visitor.
Page B raises more.
2,000 visitors a day, for up to 56 days of a 365-day campaign.
Trials per rule: 20,000 to tune it, and as many again to check it and to compare it.

                                       False if    False    Right    Wrong        Lost while     Lost
Looks     Traffic   Gifts   Threshold   untuned  winners  winners  winners  Days    learning   in all
daily     even      capped       2.85    32.81%    4.19%   99.68%    0.01%  16.0       8,240    9,269  best
weekly    even      capped       2.58    17.77%    4.24%   99.83%    0.00%  18.0       9,284    9,842
cautious  even      capped       2.24     8.72%    4.33%   99.92%    0.00%  24.6      12,700   12,955
cautious  shifting  capped       2.29     9.99%    3.99%   97.63%    0.00%  34.4       5,904   13,478
weekly    shifting  capped       2.54    17.39%    4.41%   97.59%    0.00%  20.7       6,079   13,764
daily     shifting  capped       2.75    32.31%    4.00%   93.81%    0.02%  24.0       4,798   24,533
once      even      capped       2.05     5.27%    4.12%   99.97%    0.00%  56.0      28,896   28,992
weekly    shifting  whole        2.06     7.00%    4.02%   61.74%    0.01%  36.8      12,885  134,879
cautious  shifting  whole        1.89     2.67%    3.83%   58.96%    0.00%  48.6      13,261  144,133
weekly    even      whole        2.36    14.77%    4.42%   58.02%    0.00%  38.3      19,756  153,641
daily     even      whole        2.62    26.73%    4.18%   56.94%    0.02%  35.5      18,308  155,648
cautious  even      whole        2.16     7.51%    4.21%   55.69%    0.00%  46.0      23,756  165,056
once      even      whole        2.01     4.82%    4.38%   52.15%    0.00%  56.0      28,896  181,484
daily     shifting  whole        2.40    15.75%    4.00%   39.72%    0.07%  41.9      11,591  203,871

False winners are on identical pages, where the limit is 5%. Untuned means a threshold of 1.96.
The later columns are on your pages. Losses are against showing the better page all along.

Recommended: cautious, shifting, capped.
- Look at the results after each day.
- Work out B's lead over A in money per visitor, in standard errors.
- A standard error is s x sqrt(1 / visitors on A + 1 / visitors on B), with one s for both pages.
- s is the standard deviation of what all visitors so far gave, counting 0 for those who didn't.
- In those sums, count any larger gift as 250.00.
- Crown a page as soon as it leads by more than 2.29 x sqrt(56 / days so far).
- Start with an even split. After a look, give B (50 + 20 x its lead)%, from 10% to 90%.
- Round that to the nearest percent. Each day, round B's visitors down, but give it at least one.
- If there's no winner after day 56, keep page A.
Shifting traffic is only safe if all days are alike. If yours aren't, give a --calendar.

# A preferred rule that seldom finds the better page gets the warning about that.
$ rehearse --prefer daily,shifting,whole --visitors 2000 --rate-a 3 --rate-b 3.8 --days 56 --gifts $usual_gifts
Page A: 3% give, 64.50 on average, which is 1.9350 a visitor.
Page B: 3.8% give, 64.50 on average, which is 2.4510 a visitor.
Page B raises more.
2,000 visitors a day, for up to 56 days of a 365-day campaign.
Trials per rule: 20,000 to tune it, and as many again to check it and to compare it.

                                       False if    False    Right    Wrong        Lost while     Lost
Looks     Traffic   Gifts   Threshold   untuned  winners  winners  winners  Days    learning   in all
daily     even      capped       2.85    32.81%    4.19%   99.68%    0.01%  16.0       8,240    9,269  best
weekly    even      capped       2.58    17.77%    4.24%   99.83%    0.00%  18.0       9,284    9,842
cautious  even      capped       2.24     8.72%    4.33%   99.92%    0.00%  24.6      12,700   12,955
cautious  shifting  capped       2.29     9.99%    3.99%   97.63%    0.00%  34.4       5,904   13,478
weekly    shifting  capped       2.54    17.39%    4.41%   97.59%    0.00%  20.7       6,079   13,764
daily     shifting  capped       2.75    32.31%    4.00%   93.81%    0.02%  24.0       4,798   24,533
once      even      capped       2.05     5.27%    4.12%   99.97%    0.00%  56.0      28,896   28,992
weekly    shifting  whole        2.06     7.00%    4.02%   61.74%    0.01%  36.8      12,885  134,879
cautious  shifting  whole        1.89     2.67%    3.83%   58.96%    0.00%  48.6      13,261  144,133
weekly    even      whole        2.36    14.77%    4.42%   58.02%    0.00%  38.3      19,756  153,641
daily     even      whole        2.62    26.73%    4.18%   56.94%    0.02%  35.5      18,308  155,648
cautious  even      whole        2.16     7.51%    4.21%   55.69%    0.00%  46.0      23,756  165,056
once      even      whole        2.01     4.82%    4.38%   52.15%    0.00%  56.0      28,896  181,484
daily     shifting  whole        2.40    15.75%    4.00%   39.72%    0.07%  41.9      11,591  203,871

False winners are on identical pages, where the limit is 5%. Untuned means a threshold of 1.96.
The later columns are on your pages. Losses are against showing the better page all along.

Recommended: daily, shifting, whole.
- Look at the results after each day.
- Work out B's lead over A in money per visitor, in standard errors.
- A standard error is s x sqrt(1 / visitors on A + 1 / visitors on B), with one s for both pages.
- s is the standard deviation of what all visitors so far gave, counting 0 for those who didn't.
- Crown a page if it leads by more than 2.40.
- Start with an even split. After a look, give B (50 + 20 x its lead)%, from 10% to 90%.
- Round that to the nearest percent. Each day, round B's visitors down, but give it at least one.
- If there's no winner after day 56, keep page A.
This rule usually fails to crown the better page. More days or visitors would help.
Shifting traffic is only safe if all days are alike. If yours aren't, give a --calendar.

# Preferring the best rule gives the usual report.
$ rehearse --prefer daily,even,capped --visitors 2000 --rate-a 3 --rate-b 3.8 --days 56 --gifts $usual_gifts
Page A: 3% give, 64.50 on average, which is 1.9350 a visitor.
Page B: 3.8% give, 64.50 on average, which is 2.4510 a visitor.
Page B raises more.
2,000 visitors a day, for up to 56 days of a 365-day campaign.
Trials per rule: 20,000 to tune it, and as many again to check it and to compare it.

                                       False if    False    Right    Wrong        Lost while     Lost
Looks     Traffic   Gifts   Threshold   untuned  winners  winners  winners  Days    learning   in all
daily     even      capped       2.85    32.81%    4.19%   99.68%    0.01%  16.0       8,240    9,269  best
weekly    even      capped       2.58    17.77%    4.24%   99.83%    0.00%  18.0       9,284    9,842
cautious  even      capped       2.24     8.72%    4.33%   99.92%    0.00%  24.6      12,700   12,955
cautious  shifting  capped       2.29     9.99%    3.99%   97.63%    0.00%  34.4       5,904   13,478
weekly    shifting  capped       2.54    17.39%    4.41%   97.59%    0.00%  20.7       6,079   13,764
daily     shifting  capped       2.75    32.31%    4.00%   93.81%    0.02%  24.0       4,798   24,533
once      even      capped       2.05     5.27%    4.12%   99.97%    0.00%  56.0      28,896   28,992
weekly    shifting  whole        2.06     7.00%    4.02%   61.74%    0.01%  36.8      12,885  134,879
cautious  shifting  whole        1.89     2.67%    3.83%   58.96%    0.00%  48.6      13,261  144,133
weekly    even      whole        2.36    14.77%    4.42%   58.02%    0.00%  38.3      19,756  153,641
daily     even      whole        2.62    26.73%    4.18%   56.94%    0.02%  35.5      18,308  155,648
cautious  even      whole        2.16     7.51%    4.21%   55.69%    0.00%  46.0      23,756  165,056
once      even      whole        2.01     4.82%    4.38%   52.15%    0.00%  56.0      28,896  181,484
daily     shifting  whole        2.40    15.75%    4.00%   39.72%    0.07%  41.9      11,591  203,871

False winners are on identical pages, where the limit is 5%. Untuned means a threshold of 1.96.
The later columns are on your pages. Losses are against showing the better page all along.

Recommended: daily, even, capped.
- Look at the results after each day.
- Work out B's lead over A in money per visitor, in standard errors.
- A standard error is s x sqrt(1 / visitors on A + 1 / visitors on B), with one s for both pages.
- s is the standard deviation of what all visitors so far gave, counting 0 for those who didn't.
- In those sums, count any larger gift as 250.00.
- Crown a page if it leads by more than 2.85.
- Split each day's visitors evenly, and give A the odd one.
- If there's no winner after day 56, keep page A.
Looking early can go over the limit if days differ. If yours do, give a --calendar.

# On a calendar, a preferred rule gets the calendar's steps.
$ rehearse --prefer once,even,capped --visitors 2000 --rate-a 3 --rate-b 3.8 --days 56 --gifts $usual_gifts --horizon 61 --calendar 30:100:100,24:150:150,7:300:300
Page A: 3% give, 64.50 on average, which is 1.9350 a visitor.
Page B: 3.8% give, 64.50 on average, which is 2.4510 a visitor.
Page B raises more.
2,000 visitors a day, for up to 56 days of a 61-day campaign.
The 61-day calendar scales those figures and repeats, so the campaign has 174,000 visitors.
Trials per rule: 20,000 to tune it, and as many again to check it and to compare it.

                                       False if    False    Right    Wrong        Lost while    Lost
Looks     Traffic   Gifts   Threshold   untuned  winners  winners  winners  Days    learning  in all
daily     shifting  capped       2.80    36.96%    4.10%   98.97%    0.02%  25.6       5,631   6,128  best
cautious  shifting  capped       2.34    12.51%    4.08%   99.84%    0.00%  34.5       6,786   6,860
weekly    shifting  capped       2.60    20.38%    4.00%   99.63%    0.00%  23.2       6,906   7,078
daily     even      capped       2.90    36.24%    4.25%   99.98%    0.01%  16.1       8,598   8,615
weekly    even      capped       2.63    20.07%    4.18%  100.00%    0.00%  18.2       9,824   9,824
cautious  even      capped       2.35    11.26%    4.17%  100.00%    0.00%  25.2      13,554  13,554
weekly    shifting  whole        2.18    12.26%    4.45%   72.14%    0.01%  38.0      18,814  31,761
cautious  shifting  whole        2.02     6.04%    4.14%   69.86%    0.00%  49.1      20,563  34,560
daily     shifting  whole        2.44    21.34%    4.20%   52.87%    0.10%  41.6      17,971  39,968
daily     even      whole        2.70    30.64%    4.16%   72.06%    0.02%  35.1      28,184  41,180
weekly    even      whole        2.45    17.22%    4.26%   73.33%    0.00%  38.3      30,980  43,368
cautious  even      whole        2.29    10.47%    4.17%   75.19%    0.00%  45.0      35,541  47,065
once      even      capped       2.04     5.17%    4.14%  100.00%    0.00%  56.0      52,632  52,632
once      even      whole        2.02     4.92%    4.25%   75.86%    0.00%  56.0      52,632  63,843

False winners are on identical pages, where the limit is 5%. Untuned means a threshold of 1.96.
The later columns are on your pages. Losses are against showing the better page all along.

Recommended: once, even, capped.
- Don't look at the results until day 56 is over.
- A day's surplus is B's money - both pages' money x B's share of the visitors, all for that day.
- A day's weight is its visitors on A x its visitors on B / its visitors on both.
- B's lead is the sum of the surpluses / (s x sqrt(the sum of the weights)), with one s for both pages.
- s is the standard deviation of what all visitors so far gave, counting 0 for those who didn't.
- In those sums, count any larger gift as 250.00.
- Crown a page if it leads by more than 2.04.
- Split each day's visitors evenly, and give A the odd one.
- If there's no winner after day 56, keep page A.

# No gift is above the cap, so a preferred capped means whole.
$ rehearse --prefer weekly,even,capped --visitors 100 --rate-a 0 --rate-b 100 --gifts 10:1 --days 10 --horizon 30 --trials 1000
Page A: 0% give, 10.00 on average, which is 0.0000 a visitor.
Page B: 100% give, 10.00 on average, which is 10.0000 a visitor.
Page B raises more.
100 visitors a day, for up to 10 days of a 30-day campaign.
Trials per rule: 1,000 to tune it, and as many again to check it and to compare it.

                                      False if    False    Right    Wrong        Lost while    Lost
Looks     Traffic   Gifts  Threshold   untuned  winners  winners  winners  Days    learning  in all
daily     even      whole       0.00     0.00%    0.00%  100.00%    0.00%   1.0         500     500  best
daily     shifting  whole       0.00     0.00%    0.00%  100.00%    0.00%   1.0         500     500
cautious  even      whole       0.00     0.00%    0.00%  100.00%    0.00%   1.0         500     500
cautious  shifting  whole       0.00     0.00%    0.00%  100.00%    0.00%   1.0         500     500
weekly    even      whole       0.00     0.00%    0.00%  100.00%    0.00%   7.0       3,500   3,500
weekly    shifting  whole       0.00     0.00%    0.00%  100.00%    0.00%   7.0       3,500   3,500
once      even      whole       0.00     0.00%    0.00%  100.00%    0.00%  10.0       5,000   5,000

False winners are on identical pages, where the limit is 5%. Untuned means a threshold of 1.96.
The later columns are on your pages. Losses are against showing the better page all along.

Recommended: weekly, even, whole.
- Look at the results after every seventh day, and after day 10.
- Work out B's lead over A in money per visitor, in standard errors.
- A standard error is s x sqrt(1 / visitors on A + 1 / visitors on B), with one s for both pages.
- s is the standard deviation of what all visitors so far gave, counting 0 for those who didn't.
- Crown a page if it leads by more than 0.00.
- Split each day's visitors evenly, and give A the odd one.
- If there's no winner after day 10, keep page A.
Don't rely on this threshold: identical pages too seldom differed to tune one.
Looking early can go over the limit if days differ. If yours do, give a --calendar.
So few gifts are expected that splitting visitors in turn or at random can go over the limit.

# The last preference counts, and may have spaces. Its wrong winners make it unsafe, so the report
# says why the best rule is recommended instead.
$ rehearse --trials 4000 --visitors 200 --rate-a 10 --rate-b 12 --gifts 10:98,200:2 --gifts-b 10:1 --cap 10 --days 14 --horizon 100 --prefer once,even,whole --prefer ' weekly , even,capped'
Page A: 10% give, 13.80 on average, which is 1.3800 a visitor.
Page B: 12% give, 10.00 on average, which is 1.2000 a visitor.
Page A raises more.
200 visitors a day, for up to 14 days of a 100-day campaign.
Trials per rule: 4,000 to tune it, and as many again to check it and to compare it.

                                       False if    False    Right    Wrong        Lost while    Lost
Looks     Traffic   Gifts   Threshold   untuned  winners  winners  winners  Days    learning  in all
once      even      whole        2.15     5.15%    3.00%    1.55%    2.23%  14.0         252     321  best
cautious  even      whole        2.29     7.13%    2.98%    0.78%    4.20%  13.8         249     385
weekly    even      whole        2.36     8.28%    3.20%    0.53%    4.63%  13.7         247     400
weekly    shifting  whole        2.32     7.75%    3.60%    0.15%    5.97%  13.7         233     427  unsafe
daily     even      whole        2.81    21.98%    2.92%    0.13%    5.85%  13.5         243     442  unsafe
daily     shifting  whole        2.70    22.07%    3.15%    0.05%    8.55%  13.4         243     530  unsafe
cautious  shifting  whole        2.30     8.20%    3.50%    0.17%    9.25%  13.7         253     548  unsafe
daily     shifting  capped       2.70    22.07%    3.15%    0.05%   14.32%  13.1         317     792  unsafe
daily     even      capped       2.81    22.32%    2.92%    0.07%   20.80%  12.8         231     917  unsafe
cautious  shifting  capped       2.30     8.20%    3.50%    0.05%   20.65%  13.5         330     986  unsafe
weekly    shifting  capped       2.32     7.75%    3.60%    0.00%   27.35%  13.1         278   1,157  unsafe
weekly    even      capped       2.36     8.28%    3.20%    0.03%   28.95%  13.2         237   1,164  unsafe
cautious  even      capped       2.29     7.13%    2.98%    0.05%   31.18%  13.1         236   1,233  unsafe
once      even      capped       2.15     5.15%    3.00%    0.03%   33.00%  14.0         252   1,274  unsafe

False winners are on identical pages, where the limit is 5%. Untuned means a threshold of 1.96.
The later columns are on your pages. Losses are against showing the better page all along.

The rule that you prefer (weekly, even, capped) wasn't shown to stay under the 5% limit.
The safe rule that loses least is recommended instead.
Recommended: once, even, whole.
- Don't look at the results until day 14 is over.
- Work out B's lead over A in money per visitor, in standard errors.
- A standard error is s x sqrt(1 / visitors on A + 1 / visitors on B), with one s for both pages.
- s is the standard deviation of what all visitors so far gave, counting 0 for those who didn't.
- Crown a page if it leads by more than 2.15.
- Split each day's visitors evenly, and give A the odd one.
- If there's no winner after day 14, keep page A.
This rule usually fails to crown the better page. More days or visitors would help.

# If every rule is unsafe, none is recommended, not even the preferred one.
$ rehearse --trials 4000 --visitors 200 --rate-a 10 --rate-b 20 --gifts 10:999,50000:1 --gifts-b 10:1 --days 8 --horizon 100 --prefer daily,even,capped
Page A: 10% give, 59.99 on average, which is 5.9990 a visitor.
Page B: 20% give, 10.00 on average, which is 2.0000 a visitor.
Page A raises more.
200 visitors a day, for up to 8 days of a 100-day campaign.
Trials per rule: 4,000 to tune it, and as many again to check it and to compare it.

                                       False if    False    Right    Wrong        Lost while    Lost
Looks     Traffic   Gifts   Threshold   untuned  winners  winners  winners  Days    learning  in all
once      even      whole        2.15     4.83%    3.35%    0.00%   92.05%   8.0       3,199  70,931  unsafe
weekly    shifting  whole        2.25     6.72%    3.38%    0.00%   93.05%   7.1       2,816  72,028  unsafe
weekly    even      whole        2.30     6.70%    2.90%    0.00%   93.05%   7.1       2,828  72,038  unsafe
cautious  even      whole        2.22     6.45%    3.50%    0.00%   96.50%   3.9       1,571  75,834  unsafe
daily     shifting  whole        2.64    18.43%    3.00%    0.00%   96.03%   3.1       1,784  76,348  unsafe
once      even      capped       2.15     4.83%    3.35%    0.00%  100.00%   8.0       3,199  76,781  unsafe
cautious  shifting  whole        2.31     7.80%    2.88%    0.00%   97.15%   5.0       3,119  77,019  unsafe
weekly    even      capped       2.30     6.70%    2.90%    0.00%  100.00%   7.0       2,800  77,180  unsafe
weekly    shifting  capped       2.25     6.72%    3.38%    0.00%  100.00%   7.0       2,800  77,181  unsafe
daily     even      whole        2.67    17.43%    3.30%    0.00%   97.85%   2.6       1,032  77,366  unsafe
daily     shifting  capped       2.64    18.43%    3.00%    0.00%   97.50%   3.0       1,779  77,480  unsafe
cautious  shifting  capped       2.31     7.80%    2.88%    0.00%   98.90%   4.9       3,133  78,360  unsafe
cautious  even      capped       2.23     6.50%    3.33%    0.00%  100.00%   3.8       1,521  78,459  unsafe
daily     even      capped       2.70    18.30%    3.00%    0.00%   99.95%   2.5       1,005  78,939  unsafe

False winners are on identical pages, where the limit is 5%. Untuned means a threshold of 1.96.
The later columns are on your pages. Losses are against showing the better page all along.

No rule is recommended, since none was shown to stay under the 5% limit.
If false winners are under it or near it, try more --trials. If wrong winners are over it, try more --days.

# ---- Warnings ----
#
# A handful of gifts brings the warning about other ways of splitting.
$ rehearse --visitors 15 --rate-a 0.5 --rate-b 1 --days 14 --gifts 25:1
Page A: 0.5% give, 25.00 on average, which is 0.1250 a visitor.
Page B: 1% give, 25.00 on average, which is 0.2500 a visitor.
Page B raises more.
15 visitors a day, for up to 14 days of a 365-day campaign.
Trials per rule: 20,000 to tune it, and as many again to check it and to compare it.

                                      False if    False    Right    Wrong        Lost while    Lost
Looks     Traffic   Gifts  Threshold   untuned  winners  winners  winners  Days    learning  in all
cautious  even      whole       1.66     0.94%    4.28%    4.74%    0.17%  13.9          14     641  best
weekly    even      whole       1.65     0.88%    4.16%    4.63%    0.17%  13.9          14     642
once      even      whole       1.64     0.84%    3.79%    4.38%    0.17%  14.0          14     643
cautious  shifting  whole       1.42     0.01%    3.98%    4.04%    0.14%  14.0          13     645
daily     shifting  whole       1.53     0.04%    4.06%    4.01%    0.09%  13.8          13     645
daily     even      whole       1.87     1.01%    3.48%    2.69%    0.17%  13.8          14     654
weekly    shifting  whole       1.54     0.18%    3.73%    2.27%    0.28%  13.9          13     657

False winners are on identical pages, where the limit is 5%. Untuned means a threshold of 1.96.
The later columns are on your pages. Losses are against showing the better page all along.

Recommended: cautious, even, whole.
- Look at the results after each day.
- Work out B's lead over A in money per visitor, in standard errors.
- A standard error is s x sqrt(1 / visitors on A + 1 / visitors on B), with one s for both pages.
- s is the standard deviation of what all visitors so far gave, counting 0 for those who didn't.
- Crown a page as soon as it leads by more than 1.66 x sqrt(14 / days so far).
- Split each day's visitors evenly, and give A the odd one.
- If there's no winner after day 14, keep page A.
This rule usually fails to crown the better page. More days or visitors would help.
Looking early can go over the limit if days differ. If yours do, give a --calendar.
So few gifts are expected that splitting visitors in turn or at random can go over the limit.

# Exactly 30 gifts are expected, which is enough to go without that warning.
$ rehearse --visitors 100 --rate-b 2 --days 10 --gifts 10.5:3,25.00:5,50:2 --rate-a 3.000 --calendar 5:100:100,5:50:400
Page A: 3% give, 25.65 on average, which is 0.7695 a visitor.
Page B: 2% give, 25.65 on average, which is 0.5130 a visitor.
Page A raises more.
100 visitors a day, for up to 10 days of a 365-day campaign.
The 10-day calendar scales those figures and repeats, so the campaign has 27,500 visitors.
Trials per rule: 20,000 to tune it, and as many again to check it and to compare it.

                                      False if    False    Right    Wrong        Lost while    Lost
Looks     Traffic   Gifts  Threshold   untuned  winners  winners  winners  Days    learning  in all
cautious  shifting  whole       1.99     4.59%    4.08%    9.88%    0.19%   9.9         144     170  best
weekly    shifting  whole       2.10     6.27%    4.08%   13.62%    0.17%   9.7         165     188
daily     shifting  whole       2.14    11.34%    4.01%    6.05%    0.36%   9.8         143     193
cautious  even      whole       2.12     6.63%    4.54%   18.17%    0.07%   9.7         185     196
weekly    even      whole       2.19     7.28%    4.09%   16.77%    0.11%   9.7         186     201
once      even      whole       2.00     4.54%    4.38%   18.66%    0.08%  10.0         192     203
daily     even      whole       2.46    16.85%    4.28%   13.92%    0.21%   9.6         182     211

False winners are on identical pages, where the limit is 5%. Untuned means a threshold of 1.96.
The later columns are on your pages. Losses are against showing the better page all along.

Recommended: cautious, shifting, whole.
- Look at the results after each day.
- A day's surplus is B's money - both pages' money x B's share of the visitors, all for that day.
- A day's weight is its visitors on A x its visitors on B / its visitors on both.
- B's lead is the sum of the surpluses / (s x sqrt(the sum of the weights)), with one s for both pages.
- s is the standard deviation of what all visitors so far gave, counting 0 for those who didn't.
- Crown a page as soon as it leads by more than 1.99 x sqrt(10 / days so far).
- Start with an even split. After a look, give B (50 + 20 x its lead)%, from 10% to 90%.
- Round that to the nearest percent. Each day, round B's visitors down, but give it at least one.
- If there's no winner after day 10, keep page A.
This rule usually fails to crown the better page. More days or visitors would help.

# Just under 30 gifts are expected, since the busy day comes after the experiment.
$ rehearse --visitors 100 --rate-b 2 --days 10 --gifts 10.5:3,25.00:5,50:2 --rate-a 3 --calendar 5:100:100,5:50:399,1:900:900 --prefer daily,even,whole
Page A: 3% give, 25.65 on average, which is 0.7695 a visitor.
Page B: 2% give, 25.65 on average, which is 0.5130 a visitor.
Page A raises more.
100 visitors a day, for up to 10 days of a 365-day campaign.
The 11-day calendar scales those figures and repeats, so the campaign has 54,650 visitors.
Trials per rule: 20,000 to tune it, and as many again to check it and to compare it.

                                      False if    False    Right    Wrong        Lost while    Lost
Looks     Traffic   Gifts  Threshold   untuned  winners  winners  winners  Days    learning  in all
cautious  even      whole       2.12     6.63%    4.54%   18.11%    0.07%   9.7         185     246  best
once      even      whole       2.00     4.54%    4.39%   18.60%    0.08%  10.0         192     257
weekly    even      whole       2.18     7.26%    4.25%   17.07%    0.12%   9.7         185     278
cautious  shifting  whole       1.99     4.61%    4.08%    9.85%    0.18%   9.9         144     290
weekly    shifting  whole       2.10     6.29%    4.04%   13.54%    0.17%   9.7         165     299
daily     even      whole       2.46    16.82%    4.25%   13.86%    0.21%   9.6         181     356
daily     shifting  whole       2.14    11.36%    4.01%    6.06%    0.36%   9.8         143     435

False winners are on identical pages, where the limit is 5%. Untuned means a threshold of 1.96.
The later columns are on your pages. Losses are against showing the better page all along.

Recommended: daily, even, whole.
- Look at the results after each day.
- A day's surplus is B's money - both pages' money x B's share of the visitors, all for that day.
- A day's weight is its visitors on A x its visitors on B / its visitors on both.
- B's lead is the sum of the surpluses / (s x sqrt(the sum of the weights)), with one s for both pages.
- s is the standard deviation of what all visitors so far gave, counting 0 for those who didn't.
- Crown a page if it leads by more than 2.46.
- Split each day's visitors evenly, and give A the odd one.
- If there's no winner after day 10, keep page A.
This rule usually fails to crown the better page. More days or visitors would help.
So few gifts are expected that splitting visitors in turn or at random can go over the limit.

# An even rule that looks early warns about unlike days.
$ rehearse --visitors 2000 --rate-a 3 --rate-b 3.8 --days 61 --horizon 61 --gifts $usual_gifts --prefer cautious,even,capped
Page A: 3% give, 64.50 on average, which is 1.9350 a visitor.
Page B: 3.8% give, 64.50 on average, which is 2.4510 a visitor.
Page B raises more.
2,000 visitors a day, for up to 61 days of a 61-day campaign.
Trials per rule: 20,000 to tune it, and as many again to check it and to compare it.

                                       False if    False    Right    Wrong        Lost while    Lost
Looks     Traffic   Gifts   Threshold   untuned  winners  winners  winners  Days    learning  in all
daily     shifting  capped       2.76    32.98%    4.02%   95.42%    0.01%  24.6       4,856   4,865  best
cautious  shifting  capped       2.30    10.07%    3.96%   98.38%    0.00%  36.4       6,112   6,112
weekly    shifting  capped       2.56    18.05%    4.38%   98.31%    0.00%  21.2       6,127   6,127
daily     even      capped       2.86    33.44%    4.21%   99.81%    0.01%  16.1       8,298   8,308
weekly    even      capped       2.59    18.45%    4.33%   99.92%    0.00%  18.1       9,345   9,345
daily     shifting  whole        2.40    16.44%    4.03%   43.34%    0.07%  44.9      12,194  12,237
cautious  even      capped       2.24     8.68%    4.30%   99.96%    0.00%  25.6      13,225  13,225
weekly    shifting  whole        2.08     7.63%    4.04%   63.49%    0.01%  39.3      13,481  13,485
cautious  shifting  whole        1.90     3.00%    4.08%   61.33%    0.00%  52.5      14,049  14,049
daily     even      whole        2.63    27.46%    4.30%   58.94%    0.02%  37.8      19,501  19,514
weekly    even      whole        2.39    15.54%    4.31%   59.83%    0.00%  40.9      21,123  21,123
cautious  even      whole        2.18     7.61%    4.14%   57.59%    0.00%  49.8      25,721  25,721
once      even      whole        2.02     4.88%    4.13%   55.26%    0.00%  61.0      31,476  31,476
once      even      capped       2.04     5.04%    4.22%   99.98%    0.00%  61.0      31,476  31,476

False winners are on identical pages, where the limit is 5%. Untuned means a threshold of 1.96.
The later columns are on your pages. Losses are against showing the better page all along.

Recommended: cautious, even, capped.
- Look at the results after each day.
- Work out B's lead over A in money per visitor, in standard errors.
- A standard error is s x sqrt(1 / visitors on A + 1 / visitors on B), with one s for both pages.
- s is the standard deviation of what all visitors so far gave, counting 0 for those who didn't.
- In those sums, count any larger gift as 250.00.
- Crown a page as soon as it leads by more than 2.24 x sqrt(61 / days so far).
- Split each day's visitors evenly, and give A the odd one.
- If there's no winner after day 61, keep page A.
Looking early can go over the limit if days differ. If yours do, give a --calendar.

# The cap ties the pages, so a higher one is advised.
$ rehearse --visitors 2000 --rate-a 3 --rate-b 3 --gifts 25:995,1000:5 --gifts-b 25:990,1000:10 --prefer weekly,even,capped
Page A: 3% give, 29.88 on average, which is 0.8962 a visitor.
Page B: 3% give, 34.75 on average, which is 1.0425 a visitor.
Page B raises more.
2,000 visitors a day, for up to 42 days of a 365-day campaign.
Trials per rule: 20,000 to tune it, and as many again to check it and to compare it.

                                       False if    False    Right    Wrong        Lost while    Lost
Looks     Traffic   Gifts   Threshold   untuned  winners  winners  winners  Days    learning  in all
once      even      whole        2.05     5.13%    4.29%   24.07%    0.04%  42.0       6,143  77,875  best
cautious  even      whole        2.23     7.99%    3.98%   22.43%    0.05%  40.1       5,870  79,162
weekly    even      whole        2.45    15.01%    4.03%   18.07%    0.16%  39.4       5,769  83,187
daily     even      whole        2.67    26.28%    4.00%   15.15%    0.56%  39.3       5,746  85,972
cautious  shifting  whole        2.08     6.70%    3.88%   12.51%    0.10%  41.4       4,312  86,976
weekly    shifting  whole        2.27    13.06%    4.02%   10.63%    0.21%  40.4       4,389  88,844
daily     shifting  whole        2.30    17.13%    4.13%    7.79%    1.43%  40.3       4,197  91,478
daily     shifting  capped       2.79    31.21%    3.96%    2.23%    2.03%  40.8       5,947  98,478
cautious  shifting  capped       2.30    10.06%    3.97%    2.21%    1.91%  41.7       6,069  98,498
weekly    shifting  capped       2.51    15.81%    3.93%    2.10%    2.09%  41.1       5,993  98,622
once      even      capped       2.06     5.38%    4.08%    2.04%    2.06%  42.0       6,143  98,697
cautious  even      capped       2.25     8.79%    4.04%    2.00%    1.97%  41.7       6,094  98,728
daily     even      capped       2.84    31.28%    4.17%    1.99%    2.09%  40.8       5,972  98,748
weekly    even      capped       2.54    16.01%    4.12%    1.89%    2.10%  41.1       6,017  98,844

False winners are on identical pages, where the limit is 5%. Untuned means a threshold of 1.96.
The later columns are on your pages. Losses are against showing the better page all along.

Recommended: weekly, even, capped.
- Look at the results after every seventh day, and after day 42.
- Work out B's lead over A in money per visitor, in standard errors.
- A standard error is s x sqrt(1 / visitors on A + 1 / visitors on B), with one s for both pages.
- s is the standard deviation of what all visitors so far gave, counting 0 for those who didn't.
- In those sums, count any larger gift as 25.00.
- Crown a page if it leads by more than 2.54.
- Split each day's visitors evenly, and give A the odd one.
- If there's no winner after day 42, keep page A.
This rule usually fails to crown the better page. Its cap hides the difference, so try a higher --cap.
Looking early can go over the limit if days differ. If yours do, give a --calendar.

# The cap reverses the pages, so a higher one is advised.
$ rehearse --visitors 20 --rate-a 2.9 --rate-b 3 --gifts 25:990,1000:10 --gifts-b 25:995,1000:5 --prefer weekly,shifting,capped
Page A: 2.9% give, 34.75 on average, which is 1.0078 a visitor.
Page B: 3% give, 29.88 on average, which is 0.8962 a visitor.
Page A raises more.
20 visitors a day, for up to 42 days of a 365-day campaign.
Trials per rule: 20,000 to tune it, and as many again to check it and to compare it.

                                       False if    False    Right    Wrong        Lost while    Lost
Looks     Traffic   Gifts   Threshold   untuned  winners  winners  winners  Days    learning  in all
weekly    shifting  whole        2.23    12.03%    4.13%    1.58%    2.23%  41.2          45      62  best
weekly    shifting  capped       2.25    12.72%    4.06%    1.72%    2.23%  41.2          45      62
weekly    even      whole        2.38    13.71%    4.11%    1.68%    2.31%  41.3          46      64
once      even      whole        1.99     4.46%    4.22%    1.56%    2.40%  42.0          47      64
cautious  shifting  whole        2.01     5.20%    4.11%    1.44%    2.56%  41.8          45      64
cautious  shifting  capped       2.04     5.87%    4.13%    1.53%    2.54%  41.8          46      64
daily     even      capped       2.55    21.84%    4.31%    2.00%    2.47%  41.1          46      65
cautious  even      capped       2.21     7.63%    4.00%    1.72%    2.48%  41.7          46      65
daily     even      whole        2.53    20.87%    4.32%    1.87%    2.48%  41.1          46      65
weekly    even      capped       2.39    14.48%    4.36%    1.85%    2.50%  41.2          46      65
once      even      capped       2.02     4.95%    4.24%    1.69%    2.58%  42.0          47      65
cautious  even      whole        2.16     6.98%    4.17%    1.65%    2.59%  41.7          46      66
daily     shifting  capped       2.17    12.55%    4.08%    1.42%    2.73%  41.5          45      66
daily     shifting  whole        2.15    11.58%    4.10%    1.41%    2.80%  41.4          45      66

False winners are on identical pages, where the limit is 5%. Untuned means a threshold of 1.96.
The later columns are on your pages. Losses are against showing the better page all along.

Recommended: weekly, shifting, capped.
- Look at the results after every seventh day, and after day 42.
- Work out B's lead over A in money per visitor, in standard errors.
- A standard error is s x sqrt(1 / visitors on A + 1 / visitors on B), with one s for both pages.
- s is the standard deviation of what all visitors so far gave, counting 0 for those who didn't.
- In those sums, count any larger gift as 25.00.
- Crown a page if it leads by more than 2.25.
- Start with an even split. After a look, give B (50 + 20 x its lead)%, from 10% to 90%.
- Round that to the nearest percent. Each day, round B's visitors down, but give it at least one.
- If there's no winner after day 42, keep page A.
This rule usually fails to crown the better page. Its cap hides the difference, so try a higher --cap.
Shifting traffic is only safe if all days are alike. If yours aren't, give a --calendar.
So few gifts are expected that splitting visitors in turn or at random can go over the limit.

# ---- The loads in loads.txt ----
#
# These figures came from running each rule by itself, so a faster design has to print exactly the
# same.
#
# A few sizes, with two rare huge ones.
$ rehearse $(load eight_sizes) --trials 3000
Page A: 3% give, 69.14 on average, which is 2.0742 a visitor.
Page B: 3.2% give, 69.14 on average, which is 2.2124 a visitor.
Page B raises more.
5,000 visitors a day, for up to 56 days of a 365-day campaign.
Trials per rule: 3,000 to tune it, and as many again to check it and to compare it.

                                       False if    False    Right    Wrong        Lost while     Lost
Looks     Traffic   Gifts   Threshold   untuned  winners  winners  winners  Days    learning   in all
cautious  even      capped       2.33     9.10%    3.17%   45.93%    0.00%  49.7      17,170  132,678  best
once      even      capped       2.17     4.87%    3.27%   46.67%    0.00%  56.0      19,359  133,300
weekly    even      capped       2.72    18.57%    2.63%   35.03%    0.07%  48.4      16,725  155,542
cautious  shifting  capped       2.38    10.03%    3.40%   30.27%    0.00%  52.7      10,126  159,103
daily     even      capped       2.96    34.07%    2.97%   31.60%    0.13%  47.8      16,521  162,698
weekly    shifting  capped       2.71    18.37%    3.33%   23.63%    0.07%  50.6      10,713  173,885
daily     shifting  capped       2.93    32.97%    2.77%   17.53%    0.17%  51.5       9,992  186,233
cautious  even      whole        2.12     4.57%    3.13%   20.63%    0.00%  52.7      18,235  187,793
once      even      whole        1.85     2.17%    3.63%   19.30%    0.03%  56.0      19,359  191,766
weekly    even      whole        2.54    12.47%    2.60%   17.27%    0.07%  51.3      17,745  194,518
cautious  shifting  whole        2.14     4.80%    2.17%   14.77%    0.03%  54.2      13,385  195,478
weekly    shifting  whole        2.43    11.33%    3.33%   14.87%    0.13%  51.7      13,624  195,547
daily     even      whole        2.83    27.10%    3.07%   15.83%    0.17%  50.9      17,593  197,466
daily     shifting  whole        2.73    24.27%    2.83%    9.37%    0.17%  52.7      13,085  206,776

False winners are on identical pages, where the limit is 5%. Untuned means a threshold of 1.96.
The later columns are on your pages. Losses are against showing the better page all along.

Recommended: cautious, even, capped.
- Look at the results after each day.
- Work out B's lead over A in money per visitor, in standard errors.
- A standard error is s x sqrt(1 / visitors on A + 1 / visitors on B), with one s for both pages.
- s is the standard deviation of what all visitors so far gave, counting 0 for those who didn't.
- In those sums, count any larger gift as 250.00.
- Crown a page as soon as it leads by more than 2.33 x sqrt(56 / days so far).
- Split each day's visitors evenly, and give A the odd one.
- If there's no winner after day 56, keep page A.
This rule usually fails to crown the better page. More days or visitors would help.
Looking early can go over the limit if days differ. If yours do, give a --calendar.

# Sixty sizes, at a large charity.
$ rehearse $(load sixty_sizes) --trials 3000
Page A: 4% give, 66.37 on average, which is 2.6547 a visitor.
Page B: 4.2% give, 66.37 on average, which is 2.7874 a visitor.
Page B raises more.
20,000 visitors a day, for up to 90 days of a 365-day campaign.
Trials per rule: 3,000 to tune it, and as many again to check it and to compare it.

                                       False if    False    Right    Wrong        Lost while     Lost
Looks     Traffic   Gifts   Threshold   untuned  winners  winners  winners  Days    learning   in all
weekly    even      capped       2.79    22.37%    3.23%   98.40%    0.00%  36.3      48,150   59,831  best
cautious  even      capped       2.33     8.67%    3.70%   99.53%    0.00%  45.9      60,886   64,293
daily     even      capped       3.03    37.40%    3.23%   97.50%    0.10%  35.2      46,778   65,264
cautious  shifting  capped       2.49    11.20%    2.73%   89.90%    0.00%  63.7      28,369  102,104
once      even      capped       2.11     4.83%    4.07%   99.70%    0.00%  90.0     119,461  121,651
weekly    shifting  capped       2.82    23.03%    2.53%   86.53%    0.00%  47.7      27,650  125,962
daily     shifting  capped       3.04    38.30%    3.30%   77.63%    0.10%  53.5      25,524  189,045
cautious  shifting  whole        1.85     1.27%    4.37%   30.13%    0.07%  85.4      76,839  586,949  unsafe
weekly    shifting  whole        2.17     7.03%    2.57%   23.90%    0.00%  77.5      74,666  630,227
weekly    even      whole        2.47    17.00%    3.57%   24.07%    0.03%  78.0     103,565  657,933
daily     even      whole        2.70    28.83%    3.20%   23.37%    0.17%  76.2     101,143  660,925
daily     shifting  whole        2.46    14.87%    3.50%   14.90%    0.23%  79.0      70,888  692,666
cautious  even      whole        2.22     6.97%    3.30%   20.20%    0.03%  85.5     113,497  696,089
once      even      whole        2.11     4.73%    3.40%   16.43%    0.03%  90.0     119,461  729,532

False winners are on identical pages, where the limit is 5%. Untuned means a threshold of 1.96.
The later columns are on your pages. Losses are against showing the better page all along.

Recommended: weekly, even, capped.
- Look at the results after every seventh day, and after day 90.
- Work out B's lead over A in money per visitor, in standard errors.
- A standard error is s x sqrt(1 / visitors on A + 1 / visitors on B), with one s for both pages.
- s is the standard deviation of what all visitors so far gave, counting 0 for those who didn't.
- In those sums, count any larger gift as 279.54.
- Crown a page if it leads by more than 2.79.
- Split each day's visitors evenly, and give A the odd one.
- If there's no winner after day 90, keep page A.
Looking early can go over the limit if days differ. If yours do, give a --calendar.

# Three hundred sizes, most of which hardly anybody gives.
$ rehearse $(load three_hundred_sizes) --trials 3000
Page A: 3% give, 66.37 on average, which is 1.9910 a visitor.
Page B: 3.3% give, 66.37 on average, which is 2.1901 a visitor.
Page B raises more.
2,000 visitors a day, for up to 42 days of a 365-day campaign.
Trials per rule: 3,000 to tune it, and as many again to check it and to compare it.

                                       False if    False    Right    Wrong        Lost while     Lost
Looks     Traffic   Gifts   Threshold   untuned  winners  winners  winners  Days    learning   in all
cautious  even      capped       2.37     8.10%    2.60%   33.37%    0.00%  38.9       7,736   93,440  best
once      even      capped       2.22     5.03%    2.40%   33.20%    0.00%  42.0       8,362   94,280
weekly    even      capped       2.65    15.70%    2.83%   26.33%    0.03%  38.0       7,572  102,326
cautious  even      whole        2.18     5.43%    3.13%   22.93%    0.00%  39.6       7,882  107,005
once      even      whole        1.97     3.07%    3.27%   22.73%    0.00%  42.0       8,362  107,743
daily     even      capped       2.95    31.93%    3.00%   21.90%    0.23%  37.9       7,536  108,025
cautious  shifting  capped       2.43     9.87%    2.80%   18.60%    0.03%  40.6       4,958  109,656
weekly    shifting  capped       2.64    16.60%    2.60%   18.40%    0.03%  38.8       5,247  110,206
weekly    even      whole        2.60    12.73%    2.80%   16.17%    0.03%  39.1       7,795  115,626
cautious  shifting  whole        2.18     5.90%    2.77%   14.53%    0.07%  40.8       5,795  115,723
daily     shifting  capped       2.88    31.00%    2.87%   12.03%    0.17%  39.7       4,897  118,062
daily     even      whole        2.87    28.00%    2.70%   13.83%    0.23%  39.0       7,765  118,629
weekly    shifting  whole        2.58    11.80%    2.00%   10.17%    0.03%  39.9       6,015  121,564
daily     shifting  whole        2.70    24.90%    3.20%    9.43%    0.27%  39.7       5,693  122,220

False winners are on identical pages, where the limit is 5%. Untuned means a threshold of 1.96.
The later columns are on your pages. Losses are against showing the better page all along.

Recommended: cautious, even, capped.
- Look at the results after each day.
- Work out B's lead over A in money per visitor, in standard errors.
- A standard error is s x sqrt(1 / visitors on A + 1 / visitors on B), with one s for both pages.
- s is the standard deviation of what all visitors so far gave, counting 0 for those who didn't.
- In those sums, count any larger gift as 283.00.
- Crown a page as soon as it leads by more than 2.37 x sqrt(42 / days so far).
- Split each day's visitors evenly, and give A the odd one.
- If there's no winner after day 42, keep page A.
This rule usually fails to crown the better page. More days or visitors would help.
Looking early can go over the limit if days differ. If yours do, give a --calendar.

# Sixty sizes, of which all but a few are rare.
$ rehearse $(load sixty_sizes_thin_tail) --trials 3000
Page A: 4% give, 60.62 on average, which is 2.4246 a visitor.
Page B: 4.2% give, 60.62 on average, which is 2.5458 a visitor.
Page B raises more.
20,000 visitors a day, for up to 90 days of a 365-day campaign.
Trials per rule: 3,000 to tune it, and as many again to check it and to compare it.

                                       False if    False    Right    Wrong        Lost while     Lost
Looks     Traffic   Gifts   Threshold   untuned  winners  winners  winners  Days    learning   in all
weekly    even      capped       2.87    22.27%    2.90%   97.83%    0.00%  37.1      44,951   59,398  best
cautious  even      capped       2.37     9.23%    3.43%   99.47%    0.00%  46.1      55,892   59,448
daily     even      capped       3.08    38.40%    3.20%   97.17%    0.03%  35.5      43,023   61,987
cautious  shifting  capped       2.41    10.40%    2.87%   91.43%    0.00%  61.3      25,229   82,348
once      even      capped       2.14     4.60%    3.57%   99.60%    0.00%  90.0     109,107  111,774
weekly    shifting  capped       2.84    22.60%    2.13%   86.47%    0.00%  47.8      25,242  115,478
daily     shifting  capped       3.00    38.37%    2.93%   79.57%    0.03%  51.7      22,780  159,094
cautious  shifting  whole        1.84     1.10%    3.07%   27.33%    0.00%  86.0      71,835  556,352
weekly    shifting  whole        2.10     5.70%    2.73%   24.77%    0.03%  76.3      69,515  571,213
weekly    even      whole        2.45    16.33%    3.23%   24.17%    0.00%  77.7      94,245  599,876
daily     even      whole        2.69    28.00%    3.17%   23.20%    0.07%  75.6      91,673  603,893
daily     shifting  whole        2.48    14.17%    2.60%   14.53%    0.13%  78.8      65,969  636,120
cautious  even      whole        2.21     6.60%    3.37%   18.57%    0.03%  85.9     104,132  647,108
once      even      whole        2.13     4.80%    3.27%   14.23%    0.00%  90.0     109,107  680,970

False winners are on identical pages, where the limit is 5%. Untuned means a threshold of 1.96.
The later columns are on your pages. Losses are against showing the better page all along.

Recommended: weekly, even, capped.
- Look at the results after every seventh day, and after day 90.
- Work out B's lead over A in money per visitor, in standard errors.
- A standard error is s x sqrt(1 / visitors on A + 1 / visitors on B), with one s for both pages.
- s is the standard deviation of what all visitors so far gave, counting 0 for those who didn't.
- In those sums, count any larger gift as 250.00.
- Crown a page if it leads by more than 2.87.
- Split each day's visitors evenly, and give A the odd one.
- If there's no winner after day 90, keep page A.
Looking early can go over the limit if days differ. If yours do, give a --calendar.

# So few visitors that most days have no gift.
$ rehearse $(load tiny) --trials 3000
Page A: 3% give, 20.00 on average, which is 0.6000 a visitor.
Page B: 5% give, 20.00 on average, which is 1.0000 a visitor.
Page B raises more.
20 visitors a day, for up to 3 days of a 365-day campaign.
Trials per rule: 3,000 to tune it, and as many again to check it and to compare it.

                                      False if    False    Right    Wrong        Lost while    Lost
Looks     Traffic   Gifts  Threshold   untuned  winners  winners  winners  Days    learning  in all
cautious  shifting  whole       1.49     0.03%    2.70%    2.40%    0.37%   3.0          12   2,838  best
daily     shifting  whole       1.59     0.10%    2.07%    1.40%    0.30%   3.0          11   2,867
daily     even      whole       1.81     1.37%    1.97%    1.33%    0.13%   3.0          12   2,869
cautious  even      whole       1.78     1.20%    1.43%    1.00%    0.10%   3.0          12   2,879
once      even      whole       1.78     1.20%    1.40%    0.97%    0.10%   3.0          12   2,880
weekly    even      whole       1.78     1.20%    1.40%    0.97%    0.10%   3.0          12   2,880
weekly    shifting  whole       1.78     1.20%    1.40%    0.97%    0.10%   3.0          12   2,880

False winners are on identical pages, where the limit is 5%. Untuned means a threshold of 1.96.
The later columns are on your pages. Losses are against showing the better page all along.

Recommended: cautious, shifting, whole.
- Look at the results after each day.
- Work out B's lead over A in money per visitor, in standard errors.
- A standard error is s x sqrt(1 / visitors on A + 1 / visitors on B), with one s for both pages.
- s is the standard deviation of what all visitors so far gave, counting 0 for those who didn't.
- Crown a page as soon as it leads by more than 1.49 x sqrt(3 / days so far).
- Start with an even split. After a look, give B (50 + 20 x its lead)%, from 10% to 90%.
- Round that to the nearest percent. Each day, round B's visitors down, but give it at least one.
- If there's no winner after day 3, keep page A.
This rule usually fails to crown the better page. More days or visitors would help.
Shifting traffic is only safe if all days are alike. If yours aren't, give a --calendar.
So few gifts are expected that splitting visitors in turn or at random can go over the limit.

# So many donors that a day's counts don't fit in a byte.
$ rehearse $(load busy) --trials 3000
Page A: 5% give, 66.37 on average, which is 3.3184 a visitor.
Page B: 5.1% give, 66.37 on average, which is 3.3847 a visitor.
Page B raises more.
300,000 visitors a day, for up to 30 days of a 365-day campaign.
Trials per rule: 3,000 to tune it, and as many again to check it and to compare it.

                                       False if    False    Right    Wrong        Lost while       Lost
Looks     Traffic   Gifts   Threshold   untuned  winners  winners  winners  Days    learning     in all
weekly    even      capped       2.64    14.20%    2.23%   99.00%    0.00%  13.5     134,689    201,388  best
cautious  even      capped       2.40     8.67%    2.17%   99.23%    0.00%  15.8     157,022    208,158
daily     even      capped       2.96    28.77%    2.30%   97.70%    0.03%  11.5     114,928    268,529
once      even      capped       2.17     5.27%    2.67%   99.60%    0.00%  30.0     298,653    325,333
weekly    shifting  capped       2.64    14.40%    2.47%   95.23%    0.00%  14.5      93,781    411,714
cautious  shifting  capped       2.34     9.40%    3.33%   94.20%    0.00%  19.8      70,834    457,689
daily     shifting  capped       2.87    28.60%    3.20%   86.23%    0.03%  15.7      62,338    980,756
cautious  even      whole        2.36     8.07%    2.33%   12.57%    0.10%  29.3     291,442  6,123,355
cautious  shifting  whole        2.22     8.43%    2.80%   11.33%    0.07%  29.5     215,894  6,129,936
daily     shifting  whole        2.43    21.23%    2.33%   11.10%    0.13%  28.5     212,296  6,142,153
once      even      whole        2.25     5.53%    2.13%   11.93%    0.03%  30.0     298,653  6,172,629
weekly    even      whole        2.59    13.30%    2.70%   10.97%    0.07%  28.8     287,138  6,225,710
weekly    shifting  whole        2.46    12.40%    2.73%    9.77%    0.13%  28.8     230,264  6,249,226
daily     even      whole        2.79    27.53%    3.27%   10.40%    0.07%  28.5     283,306  6,259,720

False winners are on identical pages, where the limit is 5%. Untuned means a threshold of 1.96.
The later columns are on your pages. Losses are against showing the better page all along.

Recommended: weekly, even, capped.
- Look at the results after every seventh day, and after day 30.
- Work out B's lead over A in money per visitor, in standard errors.
- A standard error is s x sqrt(1 / visitors on A + 1 / visitors on B), with one s for both pages.
- s is the standard deviation of what all visitors so far gave, counting 0 for those who didn't.
- In those sums, count any larger gift as 279.54.
- Crown a page if it leads by more than 2.64.
- Split each day's visitors evenly, and give A the odd one.
- If there's no winner after day 30, keep page A.
Looking early can go over the limit if days differ. If yours do, give a --calendar.

# Gifts so large that their sums round.
$ rehearse $(load sums_that_round) --trials 3000
Page A: 3% give, 249,410.85 on average, which is 7,482.3255 a visitor.
Page B: 3.2% give, 249,410.85 on average, which is 7,981.1473 a visitor.
Page B raises more.
5,000 visitors a day, for up to 56 days of a 365-day campaign.
Trials per rule: 3,000 to tune it, and as many again to check it and to compare it.

                                       False if    False    Right    Wrong        Lost while         Lost
Looks     Traffic   Gifts   Threshold   untuned  winners  winners  winners  Days    learning       in all
cautious  even      capped       2.40     8.87%    2.57%   73.10%    0.00%  44.0  54,876,623  262,189,417  best
once      even      capped       2.23     5.50%    2.40%   74.27%    0.00%  56.0  69,835,038  268,156,571
weekly    even      capped       2.80    18.50%    1.97%   60.47%    0.00%  42.5  52,966,967  357,642,275
cautious  shifting  capped       2.40    10.47%    3.37%   53.73%    0.00%  49.2  28,215,343  384,783,072
daily     even      capped       3.04    32.90%    2.60%   55.50%    0.03%  41.6  51,902,398  394,899,684
weekly    shifting  capped       2.73    18.97%    2.53%   45.77%    0.00%  45.2  30,266,855  448,232,054
daily     shifting  capped       2.90    33.93%    3.80%   37.87%    0.07%  46.2  27,341,141  506,276,485
daily     shifting  whole        2.34    14.60%    3.83%    4.83%    0.77%  53.3  63,605,163  797,786,742
daily     even      whole        2.72    26.27%    2.87%    3.87%    0.83%  54.2  67,584,106  808,931,258
weekly    shifting  whole        2.22    11.17%    3.40%    2.60%    1.03%  54.9  65,794,441  817,157,934
weekly    even      whole        2.53    16.23%    2.83%    2.77%    1.07%  55.0  68,621,655  818,537,733
cautious  even      whole        2.30     8.00%    3.30%    2.20%    1.20%  55.7  69,421,016  823,485,628
cautious  shifting  whole        2.06     4.67%    3.70%    1.77%    1.27%  55.9  66,512,171  823,760,097
once      even      whole        2.19     5.40%    2.67%    2.07%    0.83%  56.0  69,835,038  824,587,193

False winners are on identical pages, where the limit is 5%. Untuned means a threshold of 1.96.
The later columns are on your pages. Losses are against showing the better page all along.

Recommended: cautious, even, capped.
- Look at the results after each day.
- Work out B's lead over A in money per visitor, in standard errors.
- A standard error is s x sqrt(1 / visitors on A + 1 / visitors on B), with one s for both pages.
- s is the standard deviation of what all visitors so far gave, counting 0 for those who didn't.
- In those sums, count any larger gift as 50.01.
- Crown a page as soon as it leads by more than 2.40 x sqrt(56 / days so far).
- Split each day's visitors evenly, and give A the odd one.
- If there's no winner after day 56, keep page A.
Looking early can go over the limit if days differ. If yours do, give a --calendar.

# B has its own gifts, and most visitors give.
$ rehearse $(load other_gifts_on_b) --trials 3000
Page A: 60% give, 14.20 on average, which is 8.5215 a visitor.
Page B: 55% give, 1,208.92 on average, which is 664.9060 a visitor.
Page B raises more.
900 visitors a day, for up to 20 days of a 365-day campaign.
Trials per rule: 3,000 to tune it, and as many again to check it and to compare it.

                                       False if    False    Right    Wrong        Lost while         Lost
Looks     Traffic   Gifts   Threshold   untuned  winners  winners  winners  Days    learning       in all
cautious  shifting  whole        2.31     8.10%    2.53%  100.00%    0.00%  12.5   1,120,915    1,120,915  best
daily     even      whole        2.80    26.27%    3.17%   99.80%    0.20%   3.7   1,103,612    1,533,084
daily     shifting  whole        2.58    24.03%    2.57%   99.63%    0.37%   8.0     851,098    1,637,578
weekly    shifting  whole        2.49    10.63%    2.43%  100.00%    0.00%   7.0   2,068,852    2,068,852
weekly    even      whole        2.55    11.20%    2.17%  100.00%    0.00%   7.0   2,073,814    2,073,814
cautious  even      whole        2.37     8.47%    2.57%  100.00%    0.00%   7.4   2,181,330    2,181,330
once      even      whole        2.24     6.10%    2.63%  100.00%    0.00%  20.0   5,907,461    5,907,461
once      even      capped       2.25     5.57%    3.00%   75.33%    0.00%  20.0   5,907,461   56,179,949
cautious  even      capped       2.36     7.90%    3.20%   74.07%    0.00%  15.8   4,670,438   57,524,487
weekly    even      capped       2.57    10.93%    3.07%   67.47%    0.00%  15.8   4,657,146   70,962,483
daily     even      capped       2.89    26.07%    3.10%   60.93%    0.03%  14.6   4,319,437   83,943,931
weekly    shifting  capped       2.51    10.43%    2.83%   58.43%    0.00%  15.9   3,201,629   87,917,566
cautious  shifting  capped       2.36     8.73%    3.23%   50.73%    0.00%  18.1   2,522,887  102,931,993
daily     shifting  capped       2.83    24.73%    3.33%   31.70%    0.07%  17.4   2,473,651  141,681,579

False winners are on identical pages, where the limit is 5%. Untuned means a threshold of 1.96.
The later columns are on your pages. Losses are against showing the better page all along.

Recommended: cautious, shifting, whole.
- Look at the results after each day.
- Work out B's lead over A in money per visitor, in standard errors.
- A standard error is s x sqrt(1 / visitors on A + 1 / visitors on B), with one s for both pages.
- s is the standard deviation of what all visitors so far gave, counting 0 for those who didn't.
- Crown a page as soon as it leads by more than 2.31 x sqrt(20 / days so far).
- Start with an even split. After a look, give B (50 + 20 x its lead)%, from 10% to 90%.
- Round that to the nearest percent. Each day, round B's visitors down, but give it at least one.
- If there's no winner after day 20, keep page A.
Shifting traffic is only safe if all days are alike. If yours aren't, give a --calendar.

