== a handful of gifts
Page A: 0.5% give, 25.00 on average, which is 0.1250 a visitor.
Page B: 1% give, 25.00 on average, which is 0.2500 a visitor.
Page B raises more.
15 visitors a day, for up to 14 days of a 365-day campaign.
Trials per rule: 20,000 to tune it, and as many again to check it and to compare it.

                                      False if    False    Right    Wrong        Lost while    Lost
Looks     Traffic   Gifts  Threshold   untuned  winners  winners  winners  Days    learning  in all
cautious  even      whole       1.66     0.94%    4.28%    4.74%    0.17%  13.9          14     641  best
weekly    even      whole       1.65     0.88%    4.16%    4.63%    0.17%  13.9          14     642
once      even      whole       1.64     0.84%    3.79%    4.38%    0.17%  14.0          14     643
cautious  shifting  whole       1.42     0.01%    3.98%    4.04%    0.14%  14.0          13     645
daily     shifting  whole       1.53     0.04%    4.06%    4.01%    0.09%  13.8          13     645
daily     even      whole       1.87     1.01%    3.48%    2.69%    0.17%  13.8          14     654
weekly    shifting  whole       1.54     0.18%    3.73%    2.27%    0.28%  13.9          13     657

False winners are on identical pages, where the limit is 5%. Untuned means a threshold of 1.96.
The later columns are on your pages. Losses are against showing the better page all along.

Recommended: cautious, even, whole.
- Look at the results after each day.
- Work out B's lead over A in money per visitor, in standard errors.
- A standard error is s x sqrt(1 / visitors on A + 1 / visitors on B), with one s for both pages.
- s is the standard deviation of what all visitors so far gave, counting 0 for those who didn't.
- Crown a page as soon as it leads by more than 1.66 x sqrt(14 / days so far).
- Split each day's visitors evenly, and give A the odd one.
- If there's no winner after day 14, keep page A.
This rule usually fails to crown the better page. More days or visitors would help.
Looking early can go over the limit if days differ. If yours do, give a --calendar.
So few gifts are expected that splitting visitors in turn or at random can go over the limit.
== exactly 30 gifts
Page A: 3% give, 25.65 on average, which is 0.7695 a visitor.
Page B: 2% give, 25.65 on average, which is 0.5130 a visitor.
Page A raises more.
100 visitors a day, for up to 10 days of a 365-day campaign.
The 10-day calendar scales those figures and repeats, so the campaign has 27,500 visitors.
Trials per rule: 20,000 to tune it, and as many again to check it and to compare it.

                                      False if    False    Right    Wrong        Lost while    Lost
Looks     Traffic   Gifts  Threshold   untuned  winners  winners  winners  Days    learning  in all
cautious  shifting  whole       1.99     4.59%    4.08%    9.88%    0.19%   9.9         144     170  best
weekly    shifting  whole       2.10     6.27%    4.08%   13.62%    0.17%   9.7         165     188
daily     shifting  whole       2.14    11.34%    4.01%    6.05%    0.36%   9.8         143     193
cautious  even      whole       2.12     6.63%    4.54%   18.17%    0.07%   9.7         185     196
weekly    even      whole       2.19     7.28%    4.09%   16.77%    0.11%   9.7         186     201
once      even      whole       2.00     4.54%    4.38%   18.66%    0.08%  10.0         192     203
daily     even      whole       2.46    16.85%    4.28%   13.92%    0.21%   9.6         182     211

False winners are on identical pages, where the limit is 5%. Untuned means a threshold of 1.96.
The later columns are on your pages. Losses are against showing the better page all along.

Recommended: cautious, shifting, whole.
- Look at the results after each day.
- A day's surplus is B's money - both pages' money x B's share of the visitors, all for that day.
- A day's weight is its visitors on A x its visitors on B / its visitors on both.
- B's lead is the sum of the surpluses / (s x sqrt(the sum of the weights)), with one s for both pages.
- s is the standard deviation of what all visitors so far gave, counting 0 for those who didn't.
- Crown a page as soon as it leads by more than 1.99 x sqrt(10 / days so far).
- Start with an even split. After a look, give B (50 + 20 x its lead)%, from 10% to 90%.
- Round that to the nearest percent. Each day, round B's visitors down, but give it at least one.
- If there's no winner after day 10, keep page A.
This rule usually fails to crown the better page. More days or visitors would help.
== just under 30 gifts
Page A: 3% give, 25.65 on average, which is 0.7695 a visitor.
Page B: 2% give, 25.65 on average, which is 0.5130 a visitor.
Page A raises more.
100 visitors a day, for up to 10 days of a 365-day campaign.
The 11-day calendar scales those figures and repeats, so the campaign has 54,650 visitors.
Trials per rule: 20,000 to tune it, and as many again to check it and to compare it.

                                      False if    False    Right    Wrong        Lost while    Lost
Looks     Traffic   Gifts  Threshold   untuned  winners  winners  winners  Days    learning  in all
cautious  even      whole       2.12     6.63%    4.54%   18.11%    0.07%   9.7         185     246  best
once      even      whole       2.00     4.54%    4.39%   18.60%    0.08%  10.0         192     257
weekly    even      whole       2.18     7.26%    4.25%   17.07%    0.12%   9.7         185     278
cautious  shifting  whole       1.99     4.61%    4.08%    9.85%    0.18%   9.9         144     290
weekly    shifting  whole       2.10     6.29%    4.04%   13.54%    0.17%   9.7         165     299
daily     even      whole       2.46    16.82%    4.25%   13.86%    0.21%   9.6         181     356
daily     shifting  whole       2.14    11.36%    4.01%    6.06%    0.36%   9.8         143     435

False winners are on identical pages, where the limit is 5%. Untuned means a threshold of 1.96.
The later columns are on your pages. Losses are against showing the better page all along.

Recommended: daily, even, whole.
- Look at the results after each day.
- A day's surplus is B's money - both pages' money x B's share of the visitors, all for that day.
- A day's weight is its visitors on A x its visitors on B / its visitors on both.
- B's lead is the sum of the surpluses / (s x sqrt(the sum of the weights)), with one s for both pages.
- s is the standard deviation of what all visitors so far gave, counting 0 for those who didn't.
- Crown a page if it leads by more than 2.46.
- Split each day's visitors evenly, and give A the odd one.
- If there's no winner after day 10, keep page A.
This rule usually fails to crown the better page. More days or visitors would help.
So few gifts are expected that splitting visitors in turn or at random can go over the limit.
== an even rule that looks early
Page A: 3% give, 64.50 on average, which is 1.9350 a visitor.
Page B: 3.8% give, 64.50 on average, which is 2.4510 a visitor.
Page B raises more.
2,000 visitors a day, for up to 61 days of a 61-day campaign.
Trials per rule: 20,000 to tune it, and as many again to check it and to compare it.

                                       False if    False    Right    Wrong        Lost while    Lost
Looks     Traffic   Gifts   Threshold   untuned  winners  winners  winners  Days    learning  in all
daily     shifting  capped       2.76    32.98%    4.02%   95.42%    0.01%  24.6       4,856   4,865  best
cautious  shifting  capped       2.30    10.07%    3.96%   98.38%    0.00%  36.4       6,112   6,112
weekly    shifting  capped       2.56    18.05%    4.38%   98.31%    0.00%  21.2       6,127   6,127
daily     even      capped       2.86    33.44%    4.21%   99.81%    0.01%  16.1       8,298   8,308
weekly    even      capped       2.59    18.45%    4.33%   99.92%    0.00%  18.1       9,345   9,345
daily     shifting  whole        2.40    16.44%    4.03%   43.34%    0.07%  44.9      12,194  12,237
cautious  even      capped       2.24     8.68%    4.30%   99.96%    0.00%  25.6      13,225  13,225
weekly    shifting  whole        2.08     7.63%    4.04%   63.49%    0.01%  39.3      13,481  13,485
cautious  shifting  whole        1.90     3.00%    4.08%   61.33%    0.00%  52.5      14,049  14,049
daily     even      whole        2.63    27.46%    4.30%   58.94%    0.02%  37.8      19,501  19,514
weekly    even      whole        2.39    15.54%    4.31%   59.83%    0.00%  40.9      21,123  21,123
cautious  even      whole        2.18     7.61%    4.14%   57.59%    0.00%  49.8      25,721  25,721
once      even      whole        2.02     4.88%    4.13%   55.26%    0.00%  61.0      31,476  31,476
once      even      capped       2.04     5.04%    4.22%   99.98%    0.00%  61.0      31,476  31,476

False winners are on identical pages, where the limit is 5%. Untuned means a threshold of 1.96.
The later columns are on your pages. Losses are against showing the better page all along.

Recommended: cautious, even, capped.
- Look at the results after each day.
- Work out B's lead over A in money per visitor, in standard errors.
- A standard error is s x sqrt(1 / visitors on A + 1 / visitors on B), with one s for both pages.
- s is the standard deviation of what all visitors so far gave, counting 0 for those who didn't.
- In those sums, count any larger gift as 250.00.
- Crown a page as soon as it leads by more than 2.24 x sqrt(61 / days so far).
- Split each day's visitors evenly, and give A the odd one.
- If there's no winner after day 61, keep page A.
Looking early can go over the limit if days differ. If yours do, give a --calendar.
== the cap ties the pages
Page A: 3% give, 29.88 on average, which is 0.8962 a visitor.
Page B: 3% give, 34.75 on average, which is 1.0425 a visitor.
Page B raises more.
2,000 visitors a day, for up to 42 days of a 365-day campaign.
Trials per rule: 20,000 to tune it, and as many again to check it and to compare it.

                                       False if    False    Right    Wrong        Lost while    Lost
Looks     Traffic   Gifts   Threshold   untuned  winners  winners  winners  Days    learning  in all
once      even      whole        2.05     5.13%    4.29%   24.07%    0.04%  42.0       6,143  77,875  best
cautious  even      whole        2.23     7.99%    3.98%   22.43%    0.05%  40.1       5,870  79,162
weekly    even      whole        2.45    15.01%    4.03%   18.07%    0.16%  39.4       5,769  83,187
daily     even      whole        2.67    26.28%    4.00%   15.15%    0.56%  39.3       5,746  85,972
cautious  shifting  whole        2.08     6.70%    3.88%   12.51%    0.10%  41.4       4,312  86,976
weekly    shifting  whole        2.27    13.06%    4.02%   10.63%    0.21%  40.4       4,389  88,844
daily     shifting  whole        2.30    17.13%    4.13%    7.79%    1.43%  40.3       4,197  91,478
daily     shifting  capped       2.79    31.21%    3.96%    2.23%    2.03%  40.8       5,947  98,478
cautious  shifting  capped       2.30    10.06%    3.97%    2.21%    1.91%  41.7       6,069  98,498
weekly    shifting  capped       2.51    15.81%    3.93%    2.10%    2.09%  41.1       5,993  98,622
once      even      capped       2.06     5.38%    4.08%    2.04%    2.06%  42.0       6,143  98,697
cautious  even      capped       2.25     8.79%    4.04%    2.00%    1.97%  41.7       6,094  98,728
daily     even      capped       2.84    31.28%    4.17%    1.99%    2.09%  40.8       5,972  98,748
weekly    even      capped       2.54    16.01%    4.12%    1.89%    2.10%  41.1       6,017  98,844

False winners are on identical pages, where the limit is 5%. Untuned means a threshold of 1.96.
The later columns are on your pages. Losses are against showing the better page all along.

Recommended: weekly, even, capped.
- Look at the results after every seventh day, and after day 42.
- Work out B's lead over A in money per visitor, in standard errors.
- A standard error is s x sqrt(1 / visitors on A + 1 / visitors on B), with one s for both pages.
- s is the standard deviation of what all visitors so far gave, counting 0 for those who didn't.
- In those sums, count any larger gift as 25.00.
- Crown a page if it leads by more than 2.54.
- Split each day's visitors evenly, and give A the odd one.
- If there's no winner after day 42, keep page A.
This rule usually fails to crown the better page. Its cap hides the difference, so try a higher --cap.
Looking early can go over the limit if days differ. If yours do, give a --calendar.
== the cap reverses the pages
Page A: 2.9% give, 34.75 on average, which is 1.0078 a visitor.
Page B: 3% give, 29.88 on average, which is 0.8962 a visitor.
Page A raises more.
20 visitors a day, for up to 42 days of a 365-day campaign.
Trials per rule: 20,000 to tune it, and as many again to check it and to compare it.

                                       False if    False    Right    Wrong        Lost while    Lost
Looks     Traffic   Gifts   Threshold   untuned  winners  winners  winners  Days    learning  in all
weekly    shifting  whole        2.23    12.03%    4.13%    1.58%    2.23%  41.2          45      62  best
weekly    shifting  capped       2.25    12.72%    4.06%    1.72%    2.23%  41.2          45      62
weekly    even      whole        2.38    13.71%    4.11%    1.68%    2.31%  41.3          46      64
once      even      whole        1.99     4.46%    4.22%    1.56%    2.40%  42.0          47      64
cautious  shifting  whole        2.01     5.20%    4.11%    1.44%    2.56%  41.8          45      64
cautious  shifting  capped       2.04     5.87%    4.13%    1.53%    2.54%  41.8          46      64
daily     even      capped       2.55    21.84%    4.31%    2.00%    2.47%  41.1          46      65
cautious  even      capped       2.21     7.63%    4.00%    1.72%    2.48%  41.7          46      65
daily     even      whole        2.53    20.87%    4.32%    1.87%    2.48%  41.1          46      65
weekly    even      capped       2.39    14.48%    4.36%    1.85%    2.50%  41.2          46      65
once      even      capped       2.02     4.95%    4.24%    1.69%    2.58%  42.0          47      65
cautious  even      whole        2.16     6.98%    4.17%    1.65%    2.59%  41.7          46      66
daily     shifting  capped       2.17    12.55%    4.08%    1.42%    2.73%  41.5          45      66
daily     shifting  whole        2.15    11.58%    4.10%    1.41%    2.80%  41.4          45      66

False winners are on identical pages, where the limit is 5%. Untuned means a threshold of 1.96.
The later columns are on your pages. Losses are against showing the better page all along.

Recommended: weekly, shifting, capped.
- Look at the results after every seventh day, and after day 42.
- Work out B's lead over A in money per visitor, in standard errors.
- A standard error is s x sqrt(1 / visitors on A + 1 / visitors on B), with one s for both pages.
- s is the standard deviation of what all visitors so far gave, counting 0 for those who didn't.
- In those sums, count any larger gift as 25.00.
- Crown a page if it leads by more than 2.25.
- Start with an even split. After a look, give B (50 + 20 x its lead)%, from 10% to 90%.
- Round that to the nearest percent. Each day, round B's visitors down, but give it at least one.
- If there's no winner after day 42, keep page A.
This rule usually fails to crown the better page. Its cap hides the difference, so try a higher --cap.
Shifting traffic is only safe if all days are alike. If yours aren't, give a --calendar.
So few gifts are expected that splitting visitors in turn or at random can go over the limit.
