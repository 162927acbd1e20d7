== eight_sizes
Page A: 3% give, 69.14 on average, which is 2.0742 a visitor.
Page B: 3.2% give, 69.14 on average, which is 2.2124 a visitor.
Page B raises more.
5,000 visitors a day, for up to 56 days of a 365-day campaign.
Trials per rule: 3,000 to tune it, and as many again to check it and to compare it.

                                       False if    False    Right    Wrong        Lost while     Lost
Looks     Traffic   Gifts   Threshold   untuned  winners  winners  winners  Days    learning   in all
cautious  even      capped       2.32     9.10%    3.20%   46.33%    0.00%  49.6      17,135  131,788  best
once      even      capped       2.17     4.87%    3.27%   46.67%    0.00%  56.0      19,359  133,300
weekly    even      capped       2.72    18.57%    2.63%   35.03%    0.07%  48.4      16,725  155,542
cautious  shifting  capped       2.38    10.03%    3.33%   30.27%    0.00%  52.7      10,126  159,103
daily     even      capped       2.96    34.07%    2.97%   31.60%    0.13%  47.8      16,521  162,698
weekly    shifting  capped       2.71    18.37%    3.33%   23.63%    0.07%  50.6      10,713  173,885
daily     shifting  capped       2.93    32.53%    2.67%   17.53%    0.17%  51.5       9,992  186,233
cautious  even      whole        2.12     4.57%    3.03%   20.63%    0.00%  52.7      18,235  187,793
once      even      whole        1.85     2.17%    3.43%   19.30%    0.03%  56.0      19,359  191,766
weekly    even      whole        2.54    12.47%    2.60%   17.27%    0.07%  51.3      17,745  194,518
cautious  shifting  whole        2.14     4.80%    2.17%   14.77%    0.03%  54.2      13,385  195,478
weekly    shifting  whole        2.43    11.33%    3.10%   14.87%    0.13%  51.7      13,624  195,547
daily     even      whole        2.83    27.10%    3.07%   15.83%    0.17%  50.9      17,593  197,466
daily     shifting  whole        2.73    24.27%    2.73%    9.37%    0.17%  52.7      13,085  206,776

False winners are on identical pages, where the limit is 5%. Untuned means a threshold of 1.96.
The later columns are on your pages. Losses are against showing the better page all along.

Recommended: cautious, even, capped.
- Look at the results after each day.
- Work out B's lead over A in money per visitor, in standard errors.
- A standard error is s x sqrt(1 / visitors on A + 1 / visitors on B), with one s for both pages.
- s is the standard deviation of what all visitors so far gave, counting 0 for those who didn't.
- In those sums, count any larger gift as 250.00.
- Crown a page as soon as it leads by more than 2.32 x sqrt(56 / days so far).
- Split visitors evenly throughout.
- If there's no winner after day 56, keep page A.
This rule usually fails to crown the better page. More days or visitors would help.
== sixty_sizes
Page A: 4% give, 66.37 on average, which is 2.6547 a visitor.
Page B: 4.2% give, 66.37 on average, which is 2.7874 a visitor.
Page B raises more.
20,000 visitors a day, for up to 90 days of a 365-day campaign.
Trials per rule: 3,000 to tune it, and as many again to check it and to compare it.

                                       False if    False    Right    Wrong        Lost while     Lost
Looks     Traffic   Gifts   Threshold   untuned  winners  winners  winners  Days    learning   in all
weekly    even      capped       2.79    22.23%    2.90%   98.40%    0.00%  36.3      48,150   59,831  best
cautious  even      capped       2.33     8.67%    3.70%   99.53%    0.00%  45.9      60,886   64,293
daily     even      capped       3.02    37.33%    3.17%   97.53%    0.10%  35.0      46,480   64,723
cautious  shifting  capped       2.46    11.13%    2.90%   90.63%    0.00%  62.9      28,156   96,537
once      even      capped       2.11     4.47%    4.07%   99.70%    0.00%  90.0     119,461  121,651
weekly    shifting  capped       2.81    22.80%    2.63%   86.93%    0.00%  47.3      27,555  122,947
daily     shifting  capped       3.04    38.27%    3.30%   77.63%    0.10%  53.5      25,524  189,045
cautious  shifting  whole        1.85     1.27%    3.90%   30.13%    0.07%  85.4      76,839  586,949
weekly    shifting  whole        2.17     6.97%    2.50%   23.90%    0.00%  77.5      74,666  630,227
weekly    even      whole        2.47    16.53%    3.50%   24.07%    0.03%  78.0     103,565  657,933
daily     even      whole        2.70    28.83%    3.20%   23.37%    0.17%  76.2     101,143  660,925
daily     shifting  whole        2.43    14.43%    3.40%   16.13%    0.27%  78.2      70,448  683,301
cautious  even      whole        2.19     6.53%    3.63%   21.30%    0.03%  85.2     113,065  687,627
once      even      whole        2.11     4.73%    3.40%   16.43%    0.03%  90.0     119,461  729,532

False winners are on identical pages, where the limit is 5%. Untuned means a threshold of 1.96.
The later columns are on your pages. Losses are against showing the better page all along.

Recommended: weekly, even, capped.
- Look at the results after every seventh day, and after day 90.
- Work out B's lead over A in money per visitor, in standard errors.
- A standard error is s x sqrt(1 / visitors on A + 1 / visitors on B), with one s for both pages.
- s is the standard deviation of what all visitors so far gave, counting 0 for those who didn't.
- In those sums, count any larger gift as 279.54.
- Crown a page if it leads by more than 2.79.
- Split visitors evenly throughout.
- If there's no winner after day 90, keep page A.
== three_hundred_sizes
Page A: 3% give, 66.37 on average, which is 1.9910 a visitor.
Page B: 3.3% give, 66.37 on average, which is 2.1901 a visitor.
Page B raises more.
2,000 visitors a day, for up to 42 days of a 365-day campaign.
Trials per rule: 3,000 to tune it, and as many again to check it and to compare it.

                                       False if    False    Right    Wrong        Lost while     Lost
Looks     Traffic   Gifts   Threshold   untuned  winners  winners  winners  Days    learning   in all
cautious  even      capped       2.37     8.10%    2.60%   33.37%    0.00%  38.9       7,736   93,440  best
once      even      capped       2.22     5.03%    2.40%   33.20%    0.00%  42.0       8,362   94,280
weekly    even      capped       2.65    15.70%    2.83%   26.33%    0.03%  38.0       7,572  102,326
cautious  shifting  capped       2.36     9.73%    3.17%   21.53%    0.03%  40.3       4,946  105,872
cautious  even      whole        2.18     5.43%    3.13%   22.93%    0.00%  39.6       7,882  107,005
once      even      whole        1.97     3.07%    3.27%   22.73%    0.00%  42.0       8,362  107,743
daily     even      capped       2.95    30.97%    2.23%   21.90%    0.23%  37.9       7,536  108,025
weekly    shifting  capped       2.63    16.60%    2.23%   18.87%    0.03%  38.7       5,242  109,600
weekly    even      whole        2.55    11.93%    3.13%   17.53%    0.03%  38.9       7,739  113,812
cautious  shifting  whole        2.18     5.90%    2.77%   14.53%    0.07%  40.8       5,795  115,723
daily     shifting  capped       2.84    31.00%    2.97%   13.63%    0.20%  39.3       4,879  115,991
daily     even      whole        2.87    27.03%    2.70%   13.83%    0.23%  39.0       7,765  118,629
weekly    shifting  whole        2.55    11.13%    2.00%   10.70%    0.03%  39.8       6,009  120,871
daily     shifting  whole        2.70    24.90%    3.20%    9.43%    0.27%  39.7       5,693  122,220

False winners are on identical pages, where the limit is 5%. Untuned means a threshold of 1.96.
The later columns are on your pages. Losses are against showing the better page all along.

Recommended: cautious, even, capped.
- Look at the results after each day.
- Work out B's lead over A in money per visitor, in standard errors.
- A standard error is s x sqrt(1 / visitors on A + 1 / visitors on B), with one s for both pages.
- s is the standard deviation of what all visitors so far gave, counting 0 for those who didn't.
- In those sums, count any larger gift as 283.00.
- Crown a page as soon as it leads by more than 2.37 x sqrt(42 / days so far).
- Split visitors evenly throughout.
- If there's no winner after day 42, keep page A.
This rule usually fails to crown the better page. More days or visitors would help.
== sixty_sizes_thin_tail
Page A: 4% give, 60.62 on average, which is 2.4246 a visitor.
Page B: 4.2% give, 60.62 on average, which is 2.5458 a visitor.
Page B raises more.
20,000 visitors a day, for up to 90 days of a 365-day campaign.
Trials per rule: 3,000 to tune it, and as many again to check it and to compare it.

                                       False if    False    Right    Wrong        Lost while     Lost
Looks     Traffic   Gifts   Threshold   untuned  winners  winners  winners  Days    learning   in all
cautious  even      capped       2.34     8.73%    3.73%   99.50%    0.00%  45.5      55,125   58,459  best
weekly    even      capped       2.86    21.97%    2.50%   97.87%    0.00%  36.9      44,740   58,964
daily     even      capped       3.08    37.10%    2.57%   97.17%    0.03%  35.5      43,023   61,987
cautious  shifting  capped       2.39     9.50%    3.23%   92.20%    0.00%  60.8      25,095   77,103
once      even      capped       2.12     4.43%    3.70%   99.60%    0.00%  90.0     109,107  111,774
weekly    shifting  capped       2.84    22.60%    2.10%   86.47%    0.00%  47.8      25,242  115,478
daily     shifting  capped       3.00    37.80%    2.93%   79.57%    0.03%  51.7      22,780  159,094
cautious  shifting  whole        1.84     1.07%    2.97%   27.33%    0.00%  86.0      71,835  556,352
weekly    shifting  whole        2.08     5.70%    2.80%   26.40%    0.03%  75.5      69,146  559,953
weekly    even      whole        2.41    15.63%    3.37%   25.77%    0.00%  76.7      92,959  587,921
daily     even      whole        2.67    26.63%    3.07%   23.90%    0.10%  75.1      91,002  598,627
daily     shifting  whole        2.48    14.07%    2.50%   14.53%    0.13%  78.8      65,969  636,120
cautious  even      whole        2.21     6.60%    3.13%   18.57%    0.03%  85.9     104,132  647,108
once      even      whole        2.08     4.30%    3.57%   15.37%    0.00%  90.0     109,107  673,413

False winners are on identical pages, where the limit is 5%. Untuned means a threshold of 1.96.
The later columns are on your pages. Losses are against showing the better page all along.

Recommended: cautious, even, capped.
- Look at the results after each day.
- Work out B's lead over A in money per visitor, in standard errors.
- A standard error is s x sqrt(1 / visitors on A + 1 / visitors on B), with one s for both pages.
- s is the standard deviation of what all visitors so far gave, counting 0 for those who didn't.
- In those sums, count any larger gift as 250.00.
- Crown a page as soon as it leads by more than 2.34 x sqrt(90 / days so far).
- Split visitors evenly throughout.
- If there's no winner after day 90, keep page A.
== tiny
Page A: 3% give, 20.00 on average, which is 0.6000 a visitor.
Page B: 5% give, 20.00 on average, which is 1.0000 a visitor.
Page B raises more.
20 visitors a day, for up to 3 days of a 365-day campaign.
Trials per rule: 3,000 to tune it, and as many again to check it and to compare it.

                                      False if    False    Right    Wrong        Lost while    Lost
Looks     Traffic   Gifts  Threshold   untuned  winners  winners  winners  Days    learning  in all
cautious  even      whole       1.55     0.30%    2.97%    5.47%    0.80%   3.0          12   2,750  best
once      even      whole       1.55     0.30%    2.97%    5.47%    0.80%   3.0          12   2,750
weekly    even      whole       1.55     0.30%    2.97%    5.47%    0.80%   3.0          12   2,750
weekly    shifting  whole       1.55     0.30%    2.97%    5.47%    0.80%   3.0          12   2,750
daily     even      whole       1.58     0.30%    3.13%    5.40%    0.87%   3.0          12   2,752
cautious  shifting  whole       1.36     0.00%    2.80%    4.93%    1.27%   3.0          12   2,765
daily     shifting  whole       1.50     0.03%    1.63%    3.13%    0.63%   3.0          11   2,817

False winners are on identical pages, where the limit is 5%. Untuned means a threshold of 1.96.
The later columns are on your pages. Losses are against showing the better page all along.

Recommended: cautious, even, whole.
- Look at the results after each day.
- Work out B's lead over A in money per visitor, in standard errors.
- A standard error is s x sqrt(1 / visitors on A + 1 / visitors on B), with one s for both pages.
- s is the standard deviation of what all visitors so far gave, counting 0 for those who didn't.
- Crown a page as soon as it leads by more than 1.55 x sqrt(3 / days so far).
- Split visitors evenly throughout.
- If there's no winner after day 3, keep page A.
This rule usually fails to crown the better page. More days or visitors would help.
== busy
Page A: 5% give, 66.37 on average, which is 3.3184 a visitor.
Page B: 5.1% give, 66.37 on average, which is 3.3847 a visitor.
Page B raises more.
300,000 visitors a day, for up to 30 days of a 365-day campaign.
Trials per rule: 3,000 to tune it, and as many again to check it and to compare it.

                                       False if    False    Right    Wrong        Lost while       Lost
Looks     Traffic   Gifts   Threshold   untuned  winners  winners  winners  Days    learning     in all
cautious  even      capped       2.34     8.67%    2.53%   99.37%    0.00%  15.4     153,265    195,508  best
weekly    even      capped       2.62    14.20%    2.40%   99.00%    0.00%  13.4     133,498    200,197
daily     even      capped       2.96    28.63%    2.30%   97.70%    0.03%  11.5     114,928    268,529
once      even      capped       2.13     5.27%    2.80%   99.63%    0.00%  30.0     298,653    323,109
weekly    shifting  capped       2.64    13.63%    2.47%   95.23%    0.00%  14.5      93,781    411,714
cautious  shifting  capped       2.34     9.30%    3.33%   94.20%    0.00%  19.8      70,834    457,689
daily     shifting  capped       2.87    28.60%    3.17%   86.23%    0.03%  15.7      62,338    980,756
once      even      whole        2.18     5.20%    2.60%   13.40%    0.07%  30.0     298,653  6,074,804
cautious  even      whole        2.35     8.00%    2.50%   12.93%    0.10%  29.3     291,217  6,098,673
cautious  shifting  whole        2.21     8.43%    2.57%   11.70%    0.07%  29.5     215,850  6,105,436
weekly    even      whole        2.54    13.30%    2.87%   12.63%    0.13%  28.7     285,247  6,112,958
daily     shifting  whole        2.42    21.23%    2.43%   11.40%    0.13%  28.4     212,128  6,121,976
daily     even      whole        2.77    26.40%    3.40%   10.87%    0.07%  28.4     282,659  6,227,946
weekly    shifting  whole        2.46    12.23%    2.73%    9.77%    0.13%  28.8     230,264  6,249,226

False winners are on identical pages, where the limit is 5%. Untuned means a threshold of 1.96.
The later columns are on your pages. Losses are against showing the better page all along.

Recommended: cautious, even, capped.
- Look at the results after each day.
- Work out B's lead over A in money per visitor, in standard errors.
- A standard error is s x sqrt(1 / visitors on A + 1 / visitors on B), with one s for both pages.
- s is the standard deviation of what all visitors so far gave, counting 0 for those who didn't.
- In those sums, count any larger gift as 279.54.
- Crown a page as soon as it leads by more than 2.34 x sqrt(30 / days so far).
- Split visitors evenly throughout.
- If there's no winner after day 30, keep page A.
== sums_that_round
Page A: 3% give, 249,410.85 on average, which is 7,482.3255 a visitor.
Page B: 3.2% give, 249,410.85 on average, which is 7,981.1473 a visitor.
Page B raises more.
5,000 visitors a day, for up to 56 days of a 365-day campaign.
Trials per rule: 3,000 to tune it, and as many again to check it and to compare it.

                                       False if    False    Right    Wrong        Lost while         Lost
Looks     Traffic   Gifts   Threshold   untuned  winners  winners  winners  Days    learning       in all
cautious  even      capped       2.40     8.87%    2.57%   73.10%    0.00%  44.0  54,876,623  262,189,417  best
once      even      capped       2.23     5.50%    2.33%   74.27%    0.00%  56.0  69,835,038  268,156,571
weekly    even      capped       2.80    18.17%    1.83%   60.47%    0.00%  42.5  52,966,967  357,642,275
cautious  shifting  capped       2.40    10.47%    2.97%   53.73%    0.00%  49.2  28,215,343  384,783,072
daily     even      capped       3.04    32.90%    2.10%   55.50%    0.03%  41.6  51,902,398  394,899,684
weekly    shifting  capped       2.70    18.63%    2.73%   48.00%    0.00%  44.6  30,106,758  430,860,114
daily     shifting  capped       2.89    33.93%    3.83%   38.63%    0.07%  46.0  27,278,929  500,305,731
daily     shifting  whole        2.33    14.60%    3.93%    4.93%    0.83%  53.2  63,520,978  796,985,917
daily     even      whole        2.69    26.27%    3.37%    4.17%    0.97%  54.1  67,422,404  806,568,922
weekly    shifting  whole        2.18    10.60%    3.07%    3.07%    1.47%  54.7  65,631,900  813,538,558
weekly    even      whole        2.51    15.90%    3.13%    3.13%    1.13%  54.9  68,513,992  815,639,163
cautious  shifting  whole        2.05     4.17%    3.83%    1.90%    1.30%  55.8  66,499,684  822,731,676
cautious  even      whole        2.30     8.00%    3.13%    2.20%    1.20%  55.7  69,421,016  823,485,628
once      even      whole        2.19     5.40%    2.60%    2.07%    0.83%  56.0  69,835,038  824,587,193

False winners are on identical pages, where the limit is 5%. Untuned means a threshold of 1.96.
The later columns are on your pages. Losses are against showing the better page all along.

Recommended: cautious, even, capped.
- Look at the results after each day.
- Work out B's lead over A in money per visitor, in standard errors.
- A standard error is s x sqrt(1 / visitors on A + 1 / visitors on B), with one s for both pages.
- s is the standard deviation of what all visitors so far gave, counting 0 for those who didn't.
- In those sums, count any larger gift as 50.01.
- Crown a page as soon as it leads by more than 2.40 x sqrt(56 / days so far).
- Split visitors evenly throughout.
- If there's no winner after day 56, keep page A.
== other_gifts_on_b
Page A: 60% give, 14.20 on average, which is 8.5215 a visitor.
Page B: 55% give, 1,208.92 on average, which is 664.9060 a visitor.
Page B raises more.
900 visitors a day, for up to 20 days of a 365-day campaign.
Trials per rule: 3,000 to tune it, and as many again to check it and to compare it.

                                       False if    False    Right    Wrong        Lost while         Lost
Looks     Traffic   Gifts   Threshold   untuned  winners  winners  winners  Days    learning       in all
cautious  shifting  whole        2.24     7.47%    2.63%  100.00%    0.00%  12.1   1,099,627    1,099,627  best
daily     even      whole        2.76    26.27%    3.43%   99.90%    0.10%   3.7   1,092,782    1,307,026
daily     shifting  whole        2.57    22.77%    2.53%   99.77%    0.23%   8.0     853,927    1,353,305
weekly    shifting  whole        2.46    10.63%    2.50%  100.00%    0.00%   7.0   2,068,438    2,068,438
weekly    even      whole        2.46    11.20%    2.83%  100.00%    0.00%   7.0   2,071,746    2,071,746
cautious  even      whole        2.37     8.47%    2.57%  100.00%    0.00%   7.4   2,177,195    2,177,195
once      even      whole        2.24     6.10%    2.63%  100.00%    0.00%  20.0   5,907,461    5,907,461
once      even      capped       2.21     4.93%    2.70%   75.80%    0.00%  20.0   5,907,461   55,228,848
cautious  even      capped       2.35     7.23%    3.00%   74.60%    0.00%  15.8   4,675,066   56,442,142
weekly    even      capped       2.50    10.60%    2.67%   70.60%    0.00%  15.5   4,572,670   64,492,042
daily     even      capped       2.88    26.07%    2.97%   61.07%    0.03%  14.6   4,316,286   83,669,037
weekly    shifting  capped       2.50    10.33%    2.53%   58.70%    0.00%  16.0   3,230,245   87,402,696
cautious  shifting  capped       2.34     8.73%    3.37%   51.10%    0.03%  18.0   2,530,870  102,194,061
daily     shifting  capped       2.82    24.73%    3.37%   32.07%    0.10%  17.4   2,484,123  140,947,711

False winners are on identical pages, where the limit is 5%. Untuned means a threshold of 1.96.
The later columns are on your pages. Losses are against showing the better page all along.

Recommended: cautious, shifting, whole.
- Look at the results after each day.
- Work out B's lead over A in money per visitor, in standard errors.
- A standard error is s x sqrt(1 / visitors on A + 1 / visitors on B), with one s for both pages.
- s is the standard deviation of what all visitors so far gave, counting 0 for those who didn't.
- Crown a page as soon as it leads by more than 2.24 x sqrt(20 / days so far).
- Start with an even split. After a look, give B (50 + 20 x its lead)%, from 10% to 90%.
- If there's no winner after day 20, keep page A.
