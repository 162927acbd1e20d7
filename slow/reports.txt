# The loads that test/reports.txt runs with 3,000 trials, here with all of their own. These figures
# too came from running each rule by itself.
#
# A few sizes, with two rare huge ones.
$ rehearse $(load eight_sizes)
Page A: 3% give, 69.14 on average, which is 2.0742 a visitor.
Page B: 3.2% give, 69.14 on average, which is 2.2124 a visitor.
Page B raises more.
5,000 visitors a day, for up to 56 days of a 365-day campaign.
Trials per rule: 200,000 to tune it, and as many again to check it and to compare it.

                                       False if    False    Right    Wrong        Lost while     Lost
Looks     Traffic   Gifts   Threshold   untuned  winners  winners  winners  Days    learning   in all
once      even      capped       1.99     5.01%    4.64%   53.99%    0.00%  56.0      19,359  117,651  best
cautious  even      capped       2.19     8.35%    4.73%   52.04%    0.00%  48.1      16,633  119,089
weekly    even      capped       2.53    17.58%    4.77%   42.32%    0.07%  46.2      15,962  139,217
cautious  shifting  capped       2.25    10.02%    4.63%   37.25%    0.02%  51.5      10,088  144,138
daily     even      capped       2.82    32.98%    4.76%   36.65%    0.22%  46.1      15,934  151,364
weekly    shifting  capped       2.51    17.67%    4.77%   32.58%    0.08%  48.0      10,579  154,637
daily     shifting  capped       2.77    32.80%    4.53%   24.05%    0.26%  49.4       9,841  172,195
cautious  even      whole        1.93     4.32%    4.68%   25.54%    0.04%  51.5      17,790  176,864
cautious  shifting  whole        1.91     3.96%    4.62%   21.58%    0.09%  52.8      13,467  181,003
weekly    even      whole        2.34    12.13%    4.78%   22.54%    0.14%  49.4      17,091  182,615
once      even      whole        1.71     2.21%    4.59%   22.41%    0.10%  56.0      19,359  185,123
weekly    shifting  whole        2.27    10.81%    4.68%   19.70%    0.16%  50.0      13,606  185,209
daily     even      whole        2.67    26.26%    4.74%   19.78%    0.33%  49.3      17,047  188,554
daily     shifting  whole        2.55    23.53%    4.71%   14.74%    0.44%  50.7      13,001  195,298

False winners are on identical pages, where the limit is 5%. Untuned means a threshold of 1.96.
The later columns are on your pages. Losses are against showing the better page all along.

Recommended: once, even, capped.
- Don't look at the results until day 56 is over.
- Work out B's lead over A in money per visitor, in standard errors.
- A standard error is s x sqrt(1 / visitors on A + 1 / visitors on B), with one s for both pages.
- s is the standard deviation of what all visitors so far gave, counting 0 for those who didn't.
- In those sums, count any larger gift as 250.00.
- Crown a page if it leads by more than 1.99.
- Split each day's visitors evenly, and give A the odd one.
- If there's no winner after day 56, keep page A.

# Sixty sizes, at a large charity.
$ rehearse $(load sixty_sizes)
Page A: 4% give, 66.37 on average, which is 2.6547 a visitor.
Page B: 4.2% give, 66.37 on average, which is 2.7874 a visitor.
Page B raises more.
20,000 visitors a day, for up to 90 days of a 365-day campaign.
Trials per rule: 50,000 to tune it, and as many again to check it and to compare it.

                                       False if    False    Right    Wrong        Lost while     Lost
Looks     Traffic   Gifts   Threshold   untuned  winners  winners  winners  Days    learning   in all
weekly    even      capped       2.64    21.45%    4.54%   98.82%    0.01%  32.6      43,324   51,957  best
daily     even      capped       2.91    36.79%    4.37%   98.07%    0.06%  32.0      42,514   56,749
cautious  even      capped       2.22     8.76%    4.61%   99.55%    0.00%  43.5      57,759   61,015
cautious  shifting  capped       2.31    10.81%    4.32%   94.38%    0.00%  58.9      27,261   68,319
weekly    shifting  capped       2.64    21.85%    4.36%   91.65%    0.01%  41.5      26,217   87,179
once      even      capped       2.01     4.99%    4.46%   99.66%    0.00%  90.0     119,461  121,914
daily     shifting  capped       2.88    37.25%    4.44%   84.48%    0.07%  47.4      24,018  137,463
weekly    shifting  whole        2.05     6.87%    4.32%   31.45%    0.05%  73.8      73,505  574,038
cautious  shifting  whole        1.82     1.56%    4.44%   31.36%    0.06%  84.8      77,218  578,359
weekly    even      whole        2.37    16.43%    4.49%   28.46%    0.03%  75.6     100,324  622,631
daily     even      whole        2.59    28.08%    4.50%   27.73%    0.14%  73.5      97,572  625,499
daily     shifting  whole        2.36    15.46%    4.40%   18.34%    0.29%  77.0      70,401  667,206
cautious  even      whole        2.13     7.25%    4.23%   23.73%    0.04%  84.4     112,037  668,849
once      even      whole        1.99     4.78%    4.25%   20.41%    0.04%  90.0     119,461  700,501

False winners are on identical pages, where the limit is 5%. Untuned means a threshold of 1.96.
The later columns are on your pages. Losses are against showing the better page all along.

Recommended: weekly, even, capped.
- Look at the results after every seventh day, and after day 90.
- Work out B's lead over A in money per visitor, in standard errors.
- A standard error is s x sqrt(1 / visitors on A + 1 / visitors on B), with one s for both pages.
- s is the standard deviation of what all visitors so far gave, counting 0 for those who didn't.
- In those sums, count any larger gift as 279.54.
- Crown a page if it leads by more than 2.64.
- Split each day's visitors evenly, and give A the odd one.
- If there's no winner after day 90, keep page A.
Looking early can go over the limit if days differ. If yours do, give a --calendar.

# Three hundred sizes, most of which hardly anybody gives.
$ rehearse $(load three_hundred_sizes)
Page A: 3% give, 66.37 on average, which is 1.9910 a visitor.
Page B: 3.3% give, 66.37 on average, which is 2.1901 a visitor.
Page B raises more.
2,000 visitors a day, for up to 42 days of a 365-day campaign.
Trials per rule: 20,000 to tune it, and as many again to check it and to compare it.

                                       False if    False    Right    Wrong        Lost while     Lost
Looks     Traffic   Gifts   Threshold   untuned  winners  winners  winners  Days    learning   in all
once      even      capped       2.05     5.14%    4.32%   38.38%    0.01%  42.0       8,362   87,624  best
cautious  even      capped       2.25     8.58%    4.19%   36.30%    0.00%  38.3       7,635   89,566
weekly    even      capped       2.54    15.87%    4.12%   29.04%    0.08%  37.4       7,437   98,722
cautious  shifting  capped       2.27     9.71%    4.29%   24.98%    0.06%  39.9       4,950  101,442
cautious  even      whole        2.06     5.76%    4.33%   25.68%    0.01%  39.2       7,797  103,382
daily     even      capped       2.85    31.21%    3.92%   24.19%    0.18%  37.2       7,407  104,941
weekly    shifting  capped       2.52    15.44%    3.75%   22.44%    0.11%  38.1       5,247  105,017
once      even      whole        1.88     3.23%    4.00%   24.14%    0.02%  42.0       8,362  105,933
weekly    even      whole        2.41    12.24%    3.93%   20.16%    0.09%  38.2       7,615  110,310
cautious  shifting  whole        2.05     5.35%    4.09%   18.41%    0.08%  40.3       5,741  110,691
daily     shifting  capped       2.73    29.98%    4.03%   16.96%    0.33%  38.5       4,844  111,690
weekly    shifting  whole        2.36    11.21%    3.82%   16.25%    0.11%  38.7       5,950  113,683
daily     even      whole        2.74    26.59%    3.90%   17.00%    0.23%  38.1       7,586  114,382
daily     shifting  whole        2.58    23.71%    4.12%   12.85%    0.36%  38.9       5,600  117,746

False winners are on identical pages, where the limit is 5%. Untuned means a threshold of 1.96.
The later columns are on your pages. Losses are against showing the better page all along.

Recommended: once, even, capped.
- Don't look at the results until day 42 is over.
- Work out B's lead over A in money per visitor, in standard errors.
- A standard error is s x sqrt(1 / visitors on A + 1 / visitors on B), with one s for both pages.
- s is the standard deviation of what all visitors so far gave, counting 0 for those who didn't.
- In those sums, count any larger gift as 283.00.
- Crown a page if it leads by more than 2.05.
- Split each day's visitors evenly, and give A the odd one.
- If there's no winner after day 42, keep page A.
This rule usually fails to crown the better page. More days or visitors would help.

# Sixty sizes, of which all but a few are rare.
$ rehearse $(load sixty_sizes_thin_tail)
Page A: 4% give, 60.62 on average, which is 2.4246 a visitor.
Page B: 4.2% give, 60.62 on average, which is 2.5458 a visitor.
Page B raises more.
20,000 visitors a day, for up to 90 days of a 365-day campaign.
Trials per rule: 50,000 to tune it, and as many again to check it and to compare it.

                                       False if    False    Right    Wrong        Lost while     Lost
Looks     Traffic   Gifts   Threshold   untuned  winners  winners  winners  Days    learning   in all
weekly    even      capped       2.65    21.51%    4.49%   98.99%    0.01%  32.2      39,023   45,800  best
daily     even      capped       2.92    36.83%    4.36%   98.32%    0.05%  31.5      38,173   49,485
cautious  even      capped       2.23     8.77%    4.33%   99.67%    0.00%  43.2      52,317   54,518
cautious  shifting  capped       2.29    10.47%    4.47%   95.00%    0.00%  57.8      24,412   57,724
weekly    shifting  capped       2.64    21.60%    4.36%   92.39%    0.01%  40.7      23,535   74,301
once      even      capped       2.01     5.02%    4.40%   99.72%    0.00%  90.0     109,107  110,947
daily     shifting  capped       2.89    37.26%    4.15%   84.97%    0.05%  47.1      21,667  121,966
weekly    shifting  whole        2.02     5.99%    4.44%   31.33%    0.04%  73.2      67,840  525,780
cautious  shifting  whole        1.80     1.24%    4.16%   29.62%    0.08%  85.3      71,777  541,060
daily     even      whole        2.57    27.39%    4.45%   27.65%    0.11%  72.8      88,276  570,880
weekly    even      whole        2.36    15.98%    4.28%   27.37%    0.03%  75.6      91,690  575,999
daily     shifting  whole        2.35    14.31%    4.14%   18.30%    0.24%  76.3      64,496  609,760
cautious  even      whole        2.12     7.09%    4.35%   21.80%    0.04%  84.9     102,892  624,288
once      even      whole        1.99     4.80%    4.25%   18.26%    0.05%  90.0     109,107  654,095

False winners are on identical pages, where the limit is 5%. Untuned means a threshold of 1.96.
The later columns are on your pages. Losses are against showing the better page all along.

Recommended: weekly, even, capped.
- Look at the results after every seventh day, and after day 90.
- Work out B's lead over A in money per visitor, in standard errors.
- A standard error is s x sqrt(1 / visitors on A + 1 / visitors on B), with one s for both pages.
- s is the standard deviation of what all visitors so far gave, counting 0 for those who didn't.
- In those sums, count any larger gift as 250.00.
- Crown a page if it leads by more than 2.65.
- Split each day's visitors evenly, and give A the odd one.
- If there's no winner after day 90, keep page A.
Looking early can go over the limit if days differ. If yours do, give a --calendar.

# So few visitors that most days have no gift.
$ rehearse $(load tiny)
Page A: 3% give, 20.00 on average, which is 0.6000 a visitor.
Page B: 5% give, 20.00 on average, which is 1.0000 a visitor.
Page B raises more.
20 visitors a day, for up to 3 days of a 365-day campaign.
Trials per rule: 10 to tune it, and as many again to check it and to compare it.

                                      False if    False    Right    Wrong        Lost while    Lost
Looks     Traffic   Gifts  Threshold   untuned  winners  winners  winners  Days    learning  in all
daily     shifting  whole       1.70     0.00%    0.00%   20.00%    0.00%   2.8          11   2,328  unsafe
once      even      whole       1.72     0.00%    0.00%   10.00%    0.00%   3.0          12   2,618  unsafe
weekly    even      whole       1.72     0.00%    0.00%   10.00%    0.00%   3.0          12   2,618  unsafe
weekly    shifting  whole       1.72     0.00%    0.00%   10.00%    0.00%   3.0          12   2,618  unsafe
cautious  even      whole       1.72     0.00%    0.00%   10.00%    0.00%   3.0          12   2,618  unsafe
cautious  shifting  whole       1.70     0.00%    0.00%    0.00%    0.00%   3.0          11   2,907  unsafe
daily     even      whole       1.81     0.00%    0.00%    0.00%    0.00%   3.0          12   2,908  unsafe

False winners are on identical pages, where the limit is 5%. Untuned means a threshold of 1.96.
The later columns are on your pages. Losses are against showing the better page all along.

No rule is recommended, since none was shown to stay under the 5% limit.
If false winners are under it or near it, try more --trials. If wrong winners are over it, try more --days.

# So many donors that a day's counts don't fit in a byte.
$ rehearse $(load busy)
Page A: 5% give, 66.37 on average, which is 3.3184 a visitor.
Page B: 5.1% give, 66.37 on average, which is 3.3847 a visitor.
Page B raises more.
300,000 visitors a day, for up to 30 days of a 365-day campaign.
Trials per rule: 5,000 to tune it, and as many again to check it and to compare it.

                                       False if    False    Right    Wrong        Lost while       Lost
Looks     Traffic   Gifts   Threshold   untuned  winners  winners  winners  Days    learning     in all
cautious  even      capped       2.32     8.64%    2.94%   99.48%    0.00%  15.3     152,466    187,150  best
weekly    even      capped       2.57    14.12%    2.84%   99.10%    0.00%  13.1     130,613    190,642
daily     even      capped       2.91    28.44%    2.96%   97.86%    0.02%  11.2     111,316    254,168
once      even      capped       2.11     5.36%    3.32%   99.70%    0.00%  30.0     298,653    318,663
weekly    shifting  capped       2.58    14.18%    2.76%   95.96%    0.00%  14.0      92,677    362,142
cautious  shifting  capped       2.37     9.86%    3.46%   93.64%    0.00%  20.2      71,206    495,412
daily     shifting  capped       2.86    29.06%    3.40%   86.10%    0.02%  15.7      62,075    989,309
cautious  even      whole        2.30     8.10%    3.14%   13.98%    0.10%  29.2     290,438  6,028,058
cautious  shifting  whole        2.20     8.12%    3.10%   12.68%    0.04%  29.4     216,876  6,041,078
daily     shifting  whole        2.41    21.34%    2.98%   12.32%    0.10%  28.4     213,228  6,061,673
once      even      whole        2.17     5.42%    2.92%   13.40%    0.06%  30.0     298,653  6,074,804
weekly    even      whole        2.54    13.68%    3.00%   12.24%    0.12%  28.7     285,684  6,139,552
daily     even      whole        2.74    26.72%    3.50%   11.62%    0.06%  28.3     281,572  6,176,575
weekly    shifting  whole        2.42    12.72%    3.14%   10.78%    0.12%  28.7     231,118  6,182,395

False winners are on identical pages, where the limit is 5%. Untuned means a threshold of 1.96.
The later columns are on your pages. Losses are against showing the better page all along.

Recommended: cautious, even, capped.
- Look at the results after each day.
- Work out B's lead over A in money per visitor, in standard errors.
- A standard error is s x sqrt(1 / visitors on A + 1 / visitors on B), with one s for both pages.
- s is the standard deviation of what all visitors so far gave, counting 0 for those who didn't.
- In those sums, count any larger gift as 279.54.
- Crown a page as soon as it leads by more than 2.32 x sqrt(30 / days so far).
- Split each day's visitors evenly, and give A the odd one.
- If there's no winner after day 30, keep page A.
Looking early can go over the limit if days differ. If yours do, give a --calendar.

# Gifts so large that their sums round.
$ rehearse $(load sums_that_round)
Page A: 3% give, 249,410.85 on average, which is 7,482.3255 a visitor.
Page B: 3.2% give, 249,410.85 on average, which is 7,981.1473 a visitor.
Page B raises more.
5,000 visitors a day, for up to 56 days of a 365-day campaign.
Trials per rule: 20,000 to tune it, and as many again to check it and to compare it.

                                       False if    False    Right    Wrong        Lost while         Lost
Looks     Traffic   Gifts   Threshold   untuned  winners  winners  winners  Days    learning       in all
cautious  even      capped       2.24     8.34%    4.47%   77.67%    0.00%  42.2  52,611,162  224,742,435  best
once      even      capped       2.04     5.07%    4.46%   79.61%    0.00%  56.0  69,835,038  226,938,061
weekly    even      capped       2.58    18.16%    4.36%   68.25%    0.01%  39.3  49,053,004  293,723,553
daily     even      capped       2.87    33.23%    4.38%   61.90%    0.09%  39.1  48,782,144  342,570,419
cautious  shifting  capped       2.29    10.30%    4.51%   58.91%    0.01%  48.0  28,116,703  344,828,578
weekly    shifting  capped       2.57    17.99%    4.22%   53.15%    0.01%  42.7  29,814,202  390,895,894
daily     shifting  capped       2.84    33.76%    4.26%   39.78%    0.16%  45.4  27,232,773  491,544,868
daily     shifting  whole        2.29    16.20%    4.29%    5.46%    0.95%  53.0  62,990,054  792,406,804
daily     even      whole        2.65    27.25%    4.09%    4.55%    1.22%  53.9  67,158,673  803,495,078
weekly    shifting  whole        2.17    12.16%    3.92%    3.08%    1.39%  54.8  66,046,060  813,745,499
weekly    even      whole        2.45    16.62%    3.98%    3.00%    1.45%  54.9  68,457,542  816,804,951
cautious  shifting  whole        2.01     5.38%    4.13%    2.44%    1.49%  55.8  66,256,803  818,303,972
cautious  even      whole        2.21     8.24%    4.06%    2.71%    1.54%  55.5  69,267,629  819,481,379
once      even      whole        2.05     5.33%    3.81%    2.58%    1.39%  56.0  69,835,038  820,592,504

False winners are on identical pages, where the limit is 5%. Untuned means a threshold of 1.96.
The later columns are on your pages. Losses are against showing the better page all along.

Recommended: cautious, even, capped.
- Look at the results after each day.
- Work out B's lead over A in money per visitor, in standard errors.
- A standard error is s x sqrt(1 / visitors on A + 1 / visitors on B), with one s for both pages.
- s is the standard deviation of what all visitors so far gave, counting 0 for those who didn't.
- In those sums, count any larger gift as 50.01.
- Crown a page as soon as it leads by more than 2.24 x sqrt(56 / days so far).
- Split each day's visitors evenly, and give A the odd one.
- If there's no winner after day 56, keep page A.
Looking early can go over the limit if days differ. If yours do, give a --calendar.

# B has its own gifts, and most visitors give.
$ rehearse $(load other_gifts_on_b)
Page A: 60% give, 14.20 on average, which is 8.5215 a visitor.
Page B: 55% give, 1,208.92 on average, which is 664.9060 a visitor.
Page B raises more.
900 visitors a day, for up to 20 days of a 365-day campaign.
Trials per rule: 3,000 to tune it, and as many again to check it and to compare it.

                                       False if    False    Right    Wrong        Lost while         Lost
Looks     Traffic   Gifts   Threshold   untuned  winners  winners  winners  Days    learning       in all
cautious  shifting  whole        2.31     8.10%    2.53%  100.00%    0.00%  12.5   1,120,915    1,120,915  best
daily     even      whole        2.80    26.27%    3.17%   99.80%    0.20%   3.7   1,103,612    1,533,084
daily     shifting  whole        2.58    24.03%    2.57%   99.63%    0.37%   8.0     851,098    1,637,578
weekly    shifting  whole        2.49    10.63%    2.43%  100.00%    0.00%   7.0   2,068,852    2,068,852
weekly    even      whole        2.55    11.20%    2.17%  100.00%    0.00%   7.0   2,073,814    2,073,814
cautious  even      whole        2.37     8.47%    2.57%  100.00%    0.00%   7.4   2,181,330    2,181,330
once      even      whole        2.24     6.10%    2.63%  100.00%    0.00%  20.0   5,907,461    5,907,461
once      even      capped       2.25     5.57%    3.00%   75.33%    0.00%  20.0   5,907,461   56,179,949
cautious  even      capped       2.36     7.90%    3.20%   74.07%    0.00%  15.8   4,670,438   57,524,487
weekly    even      capped       2.57    10.93%    3.07%   67.47%    0.00%  15.8   4,657,146   70,962,483
daily     even      capped       2.89    26.07%    3.10%   60.93%    0.03%  14.6   4,319,437   83,943,931
weekly    shifting  capped       2.51    10.43%    2.83%   58.43%    0.00%  15.9   3,201,629   87,917,566
cautious  shifting  capped       2.36     8.73%    3.23%   50.73%    0.00%  18.1   2,522,887  102,931,993
daily     shifting  capped       2.83    24.73%    3.33%   31.70%    0.07%  17.4   2,473,651  141,681,579

False winners are on identical pages, where the limit is 5%. Untuned means a threshold of 1.96.
The later columns are on your pages. Losses are against showing the better page all along.

Recommended: cautious, shifting, whole.
- Look at the results after each day.
- Work out B's lead over A in money per visitor, in standard errors.
- A standard error is s x sqrt(1 / visitors on A + 1 / visitors on B), with one s for both pages.
- s is the standard deviation of what all visitors so far gave, counting 0 for those who didn't.
- Crown a page as soon as it leads by more than 2.31 x sqrt(20 / days so far).
- Start with an even split. After a look, give B (50 + 20 x its lead)%, from 10% to 90%.
- Round that to the nearest percent. Each day, round B's visitors down, but give it at least one.
- If there's no winner after day 20, keep page A.
Shifting traffic is only safe if all days are alike. If yours aren't, give a --calendar.

