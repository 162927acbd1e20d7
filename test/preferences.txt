== weekly,even,capped
Page A: 3% give, 64.50 on average, which is 1.9350 a visitor.
Page B: 2.4% give, 64.50 on average, which is 1.5480 a visitor.
Page A raises more.
2,000 visitors a day, for up to 42 days of a 365-day campaign.
Trials per rule: 20,000 to tune it, and as many again to check it and to compare it.

                                       False if    False    Right    Wrong        Lost while    Lost
Looks     Traffic   Gifts   Threshold   untuned  winners  winners  winners  Days    learning  in all
daily     shifting  capped       2.70    29.41%    4.21%   72.64%    0.04%  26.7       4,400   4,513  best
cautious  shifting  capped       2.24     9.30%    4.55%   84.95%    0.00%  31.4       4,802   4,802
weekly    shifting  capped       2.46    15.02%    4.57%   84.77%    0.00%  23.8       5,318   5,318
daily     even      capped       2.82    30.57%    4.08%   90.67%    0.03%  20.4       7,905   7,989
daily     shifting  whole        2.41    14.61%    3.94%   24.57%    0.10%  34.1       8,069   8,364
weekly    even      capped       2.52    15.34%    4.28%   93.60%    0.00%  21.6       8,378   8,378
cautious  shifting  whole        1.77     0.96%    4.46%   49.55%    0.02%  37.4       8,815   8,866
weekly    shifting  whole        1.99     4.82%    4.33%   47.38%    0.01%  31.5       9,013   9,055
cautious  even      capped       2.23     8.24%    4.21%   96.17%    0.00%  25.1       9,699   9,699
daily     even      whole        2.56    23.14%    4.11%   43.68%    0.07%  30.3      11,731  11,914
weekly    even      whole        2.27    11.27%    4.50%   45.01%    0.00%  32.1      12,435  12,435
cautious  even      whole        2.10     6.25%    4.31%   41.12%    0.00%  36.5      14,131  14,131
once      even      capped       2.03     4.95%    4.42%   96.83%    0.00%  42.0      16,254  16,254
once      even      whole        1.97     4.33%    4.63%   34.62%    0.01%  42.0      16,254  16,292

False winners are on identical pages, where the limit is 5%. Untuned means a threshold of 1.96.
The later columns are on your pages. Losses are against showing the better page all along.

Recommended: weekly, even, capped.
- Look at the results after every seventh day, and after day 42.
- Work out B's lead over A in money per visitor, in standard errors.
- A standard error is s x sqrt(1 / visitors on A + 1 / visitors on B), with one s for both pages.
- s is the standard deviation of what all visitors so far gave, counting 0 for those who didn't.
- In those sums, count any larger gift as 250.00.
- Crown a page if it leads by more than 2.52.
- Split each day's visitors evenly, and give A the odd one.
- If there's no winner after day 42, keep page A.
Looking early can go over the limit if days differ. If yours do, give a --calendar.
== cautious,shifting,capped
Page A: 3% give, 64.50 on average, which is 1.9350 a visitor.
Page B: 3.8% give, 64.50 on average, which is 2.4510 a visitor.
Page B raises more.
2,000 visitors a day, for up to 56 days of a 365-day campaign.
Trials per rule: 20,000 to tune it, and as many again to check it and to compare it.

                                       False if    False    Right    Wrong        Lost while     Lost
Looks     Traffic   Gifts   Threshold   untuned  winners  winners  winners  Days    learning   in all
daily     even      capped       2.85    32.81%    4.19%   99.68%    0.01%  16.0       8,240    9,269  best
weekly    even      capped       2.58    17.77%    4.24%   99.83%    0.00%  18.0       9,284    9,842
cautious  even      capped       2.24     8.72%    4.33%   99.92%    0.00%  24.6      12,700   12,955
cautious  shifting  capped       2.29     9.99%    3.99%   97.63%    0.00%  34.4       5,904   13,478
weekly    shifting  capped       2.54    17.39%    4.41%   97.59%    0.00%  20.7       6,079   13,764
daily     shifting  capped       2.75    32.31%    4.00%   93.81%    0.02%  24.0       4,798   24,533
once      even      capped       2.05     5.27%    4.12%   99.97%    0.00%  56.0      28,896   28,992
weekly    shifting  whole        2.06     7.00%    4.02%   61.74%    0.01%  36.8      12,885  134,879
cautious  shifting  whole        1.89     2.67%    3.83%   58.96%    0.00%  48.6      13,261  144,133
weekly    even      whole        2.36    14.77%    4.42%   58.02%    0.00%  38.3      19,756  153,641
daily     even      whole        2.62    26.73%    4.18%   56.94%    0.02%  35.5      18,308  155,648
cautious  even      whole        2.16     7.51%    4.21%   55.69%    0.00%  46.0      23,756  165,056
once      even      whole        2.01     4.82%    4.38%   52.15%    0.00%  56.0      28,896  181,484
daily     shifting  whole        2.40    15.75%    4.00%   39.72%    0.07%  41.9      11,591  203,871

False winners are on identical pages, where the limit is 5%. Untuned means a threshold of 1.96.
The later columns are on your pages. Losses are against showing the better page all along.

Recommended: cautious, shifting, capped.
- Look at the results after each day.
- Work out B's lead over A in money per visitor, in standard errors.
- A standard error is s x sqrt(1 / visitors on A + 1 / visitors on B), with one s for both pages.
- s is the standard deviation of what all visitors so far gave, counting 0 for those who didn't.
- In those sums, count any larger gift as 250.00.
- Crown a page as soon as it leads by more than 2.29 x sqrt(56 / days so far).
- Start with an even split. After a look, give B (50 + 20 x its lead)%, from 10% to 90%.
- Round that to the nearest percent. Each day, round B's visitors down, but give it at least one.
- If there's no winner after day 56, keep page A.
Shifting traffic is only safe if all days are alike. If yours aren't, give a --calendar.
== daily,shifting,whole
Page A: 3% give, 64.50 on average, which is 1.9350 a visitor.
Page B: 3.8% give, 64.50 on average, which is 2.4510 a visitor.
Page B raises more.
2,000 visitors a day, for up to 56 days of a 365-day campaign.
Trials per rule: 20,000 to tune it, and as many again to check it and to compare it.

                                       False if    False    Right    Wrong        Lost while     Lost
Looks     Traffic   Gifts   Threshold   untuned  winners  winners  winners  Days    learning   in all
daily     even      capped       2.85    32.81%    4.19%   99.68%    0.01%  16.0       8,240    9,269  best
weekly    even      capped       2.58    17.77%    4.24%   99.83%    0.00%  18.0       9,284    9,842
cautious  even      capped       2.24     8.72%    4.33%   99.92%    0.00%  24.6      12,700   12,955
cautious  shifting  capped       2.29     9.99%    3.99%   97.63%    0.00%  34.4       5,904   13,478
weekly    shifting  capped       2.54    17.39%    4.41%   97.59%    0.00%  20.7       6,079   13,764
daily     shifting  capped       2.75    32.31%    4.00%   93.81%    0.02%  24.0       4,798   24,533
once      even      capped       2.05     5.27%    4.12%   99.97%    0.00%  56.0      28,896   28,992
weekly    shifting  whole        2.06     7.00%    4.02%   61.74%    0.01%  36.8      12,885  134,879
cautious  shifting  whole        1.89     2.67%    3.83%   58.96%    0.00%  48.6      13,261  144,133
weekly    even      whole        2.36    14.77%    4.42%   58.02%    0.00%  38.3      19,756  153,641
daily     even      whole        2.62    26.73%    4.18%   56.94%    0.02%  35.5      18,308  155,648
cautious  even      whole        2.16     7.51%    4.21%   55.69%    0.00%  46.0      23,756  165,056
once      even      whole        2.01     4.82%    4.38%   52.15%    0.00%  56.0      28,896  181,484
daily     shifting  whole        2.40    15.75%    4.00%   39.72%    0.07%  41.9      11,591  203,871

False winners are on identical pages, where the limit is 5%. Untuned means a threshold of 1.96.
The later columns are on your pages. Losses are against showing the better page all along.

Recommended: daily, shifting, whole.
- Look at the results after each day.
- Work out B's lead over A in money per visitor, in standard errors.
- A standard error is s x sqrt(1 / visitors on A + 1 / visitors on B), with one s for both pages.
- s is the standard deviation of what all visitors so far gave, counting 0 for those who didn't.
- Crown a page if it leads by more than 2.40.
- Start with an even split. After a look, give B (50 + 20 x its lead)%, from 10% to 90%.
- Round that to the nearest percent. Each day, round B's visitors down, but give it at least one.
- If there's no winner after day 56, keep page A.
This rule usually fails to crown the better page. More days or visitors would help.
Shifting traffic is only safe if all days are alike. If yours aren't, give a --calendar.
== daily,even,capped
Page A: 3% give, 64.50 on average, which is 1.9350 a visitor.
Page B: 3.8% give, 64.50 on average, which is 2.4510 a visitor.
Page B raises more.
2,000 visitors a day, for up to 56 days of a 365-day campaign.
Trials per rule: 20,000 to tune it, and as many again to check it and to compare it.

                                       False if    False    Right    Wrong        Lost while     Lost
Looks     Traffic   Gifts   Threshold   untuned  winners  winners  winners  Days    learning   in all
daily     even      capped       2.85    32.81%    4.19%   99.68%    0.01%  16.0       8,240    9,269  best
weekly    even      capped       2.58    17.77%    4.24%   99.83%    0.00%  18.0       9,284    9,842
cautious  even      capped       2.24     8.72%    4.33%   99.92%    0.00%  24.6      12,700   12,955
cautious  shifting  capped       2.29     9.99%    3.99%   97.63%    0.00%  34.4       5,904   13,478
weekly    shifting  capped       2.54    17.39%    4.41%   97.59%    0.00%  20.7       6,079   13,764
daily     shifting  capped       2.75    32.31%    4.00%   93.81%    0.02%  24.0       4,798   24,533
once      even      capped       2.05     5.27%    4.12%   99.97%    0.00%  56.0      28,896   28,992
weekly    shifting  whole        2.06     7.00%    4.02%   61.74%    0.01%  36.8      12,885  134,879
cautious  shifting  whole        1.89     2.67%    3.83%   58.96%    0.00%  48.6      13,261  144,133
weekly    even      whole        2.36    14.77%    4.42%   58.02%    0.00%  38.3      19,756  153,641
daily     even      whole        2.62    26.73%    4.18%   56.94%    0.02%  35.5      18,308  155,648
cautious  even      whole        2.16     7.51%    4.21%   55.69%    0.00%  46.0      23,756  165,056
once      even      whole        2.01     4.82%    4.38%   52.15%    0.00%  56.0      28,896  181,484
daily     shifting  whole        2.40    15.75%    4.00%   39.72%    0.07%  41.9      11,591  203,871

False winners are on identical pages, where the limit is 5%. Untuned means a threshold of 1.96.
The later columns are on your pages. Losses are against showing the better page all along.

Recommended: daily, even, capped.
- Look at the results after each day.
- Work out B's lead over A in money per visitor, in standard errors.
- A standard error is s x sqrt(1 / visitors on A + 1 / visitors on B), with one s for both pages.
- s is the standard deviation of what all visitors so far gave, counting 0 for those who didn't.
- In those sums, count any larger gift as 250.00.
- Crown a page if it leads by more than 2.85.
- Split each day's visitors evenly, and give A the odd one.
- If there's no winner after day 56, keep page A.
Looking early can go over the limit if days differ. If yours do, give a --calendar.
== once,even,capped
Page A: 3% give, 64.50 on average, which is 1.9350 a visitor.
Page B: 3.8% give, 64.50 on average, which is 2.4510 a visitor.
Page B raises more.
2,000 visitors a day, for up to 56 days of a 61-day campaign.
The 61-day calendar scales those figures and repeats, so the campaign has 174,000 visitors.
Trials per rule: 20,000 to tune it, and as many again to check it and to compare it.

                                       False if    False    Right    Wrong        Lost while    Lost
Looks     Traffic   Gifts   Threshold   untuned  winners  winners  winners  Days    learning  in all
daily     shifting  capped       2.80    36.96%    4.10%   98.97%    0.02%  25.6       5,631   6,128  best
cautious  shifting  capped       2.34    12.51%    4.08%   99.84%    0.00%  34.5       6,786   6,860
weekly    shifting  capped       2.60    20.38%    4.00%   99.63%    0.00%  23.2       6,906   7,078
daily     even      capped       2.90    36.24%    4.25%   99.98%    0.01%  16.1       8,598   8,615
weekly    even      capped       2.63    20.07%    4.18%  100.00%    0.00%  18.2       9,824   9,824
cautious  even      capped       2.35    11.26%    4.17%  100.00%    0.00%  25.2      13,554  13,554
weekly    shifting  whole        2.18    12.26%    4.45%   72.14%    0.01%  38.0      18,814  31,761
cautious  shifting  whole        2.02     6.04%    4.14%   69.86%    0.00%  49.1      20,563  34,560
daily     shifting  whole        2.44    21.34%    4.20%   52.87%    0.10%  41.6      17,971  39,968
daily     even      whole        2.70    30.64%    4.16%   72.06%    0.02%  35.1      28,184  41,180
weekly    even      whole        2.45    17.22%    4.26%   73.33%    0.00%  38.3      30,980  43,368
cautious  even      whole        2.29    10.47%    4.17%   75.19%    0.00%  45.0      35,541  47,065
once      even      capped       2.04     5.17%    4.14%  100.00%    0.00%  56.0      52,632  52,632
once      even      whole        2.02     4.92%    4.25%   75.86%    0.00%  56.0      52,632  63,843

False winners are on identical pages, where the limit is 5%. Untuned means a threshold of 1.96.
The later columns are on your pages. Losses are against showing the better page all along.

Recommended: once, even, capped.
- Don't look at the results until day 56 is over.
- A day's surplus is B's money - both pages' money x B's share of the visitors, all for that day.
- A day's weight is its visitors on A x its visitors on B / its visitors on both.
- B's lead is the sum of the surpluses / (s x sqrt(the sum of the weights)), with one s for both pages.
- s is the standard deviation of what all visitors so far gave, counting 0 for those who didn't.
- In those sums, count any larger gift as 250.00.
- Crown a page if it leads by more than 2.04.
- Split each day's visitors evenly, and give A the odd one.
- If there's no winner after day 56, keep page A.
== weekly,even,capped
Page A: 0% give, 10.00 on average, which is 0.0000 a visitor.
Page B: 100% give, 10.00 on average, which is 10.0000 a visitor.
Page B raises more.
100 visitors a day, for up to 10 days of a 30-day campaign.
Trials per rule: 1,000 to tune it, and as many again to check it and to compare it.

                                      False if    False    Right    Wrong        Lost while    Lost
Looks     Traffic   Gifts  Threshold   untuned  winners  winners  winners  Days    learning  in all
daily     even      whole       0.00     0.00%    0.00%  100.00%    0.00%   1.0         500     500  best
daily     shifting  whole       0.00     0.00%    0.00%  100.00%    0.00%   1.0         500     500
cautious  even      whole       0.00     0.00%    0.00%  100.00%    0.00%   1.0         500     500
cautious  shifting  whole       0.00     0.00%    0.00%  100.00%    0.00%   1.0         500     500
weekly    even      whole       0.00     0.00%    0.00%  100.00%    0.00%   7.0       3,500   3,500
weekly    shifting  whole       0.00     0.00%    0.00%  100.00%    0.00%   7.0       3,500   3,500
once      even      whole       0.00     0.00%    0.00%  100.00%    0.00%  10.0       5,000   5,000

False winners are on identical pages, where the limit is 5%. Untuned means a threshold of 1.96.
The later columns are on your pages. Losses are against showing the better page all along.

Recommended: weekly, even, whole.
- Look at the results after every seventh day, and after day 10.
- Work out B's lead over A in money per visitor, in standard errors.
- A standard error is s x sqrt(1 / visitors on A + 1 / visitors on B), with one s for both pages.
- s is the standard deviation of what all visitors so far gave, counting 0 for those who didn't.
- Crown a page if it leads by more than 0.00.
- Split each day's visitors evenly, and give A the odd one.
- If there's no winner after day 10, keep page A.
Don't rely on this threshold: identical pages too seldom differed to tune one.
Looking early can go over the limit if days differ. If yours do, give a --calendar.
So few gifts are expected that splitting visitors in turn or at random can go over the limit.
