== eight_sizes
Page A: 3% give, 69.14 on average, which is 2.0742 a visitor.
Page B: 3.2% give, 69.14 on average, which is 2.2124 a visitor.
Page B raises more.
5,000 visitors a day, for up to 56 days of a 365-day campaign.
Trials per rule: 200,000 to tune it, and as many again to check it and to compare it.

                                       False if    False    Right    Wrong        Lost while     Lost
Looks     Traffic   Gifts   Threshold   untuned  winners  winners  winners  Days    learning   in all
once      even      capped       1.99     5.01%    4.63%   53.99%    0.00%  56.0      19,359  117,651  best
cautious  even      capped       2.19     8.35%    4.73%   52.04%    0.00%  48.1      16,633  119,089
weekly    even      capped       2.52    17.56%    4.90%   42.72%    0.08%  46.0      15,917  138,309
cautious  shifting  capped       2.25     9.98%    4.60%   37.25%    0.02%  51.5      10,088  144,138
daily     even      capped       2.82    32.87%    4.76%   36.65%    0.22%  46.1      15,934  151,364
weekly    shifting  capped       2.51    17.55%    4.77%   32.58%    0.08%  48.0      10,579  154,637
daily     shifting  capped       2.77    32.69%    4.46%   24.05%    0.26%  49.4       9,841  172,195
cautious  even      whole        1.93     4.32%    4.68%   25.54%    0.04%  51.5      17,790  176,864
cautious  shifting  whole        1.91     3.96%    4.62%   21.58%    0.09%  52.8      13,467  181,003
weekly    even      whole        2.34    12.13%    4.78%   22.54%    0.14%  49.4      17,091  182,615
once      even      whole        1.71     2.21%    4.59%   22.41%    0.10%  56.0      19,359  185,123
weekly    shifting  whole        2.27    10.81%    4.68%   19.70%    0.16%  50.0      13,606  185,209
daily     even      whole        2.67    26.26%    4.74%   19.78%    0.33%  49.3      17,047  188,554
daily     shifting  whole        2.55    23.53%    4.71%   14.74%    0.44%  50.7      13,001  195,298

False winners are on identical pages, where the limit is 5%. Untuned means a threshold of 1.96.
The later columns are on your pages. Losses are against showing the better page all along.

Recommended: once, even, capped.
- Don't look at the results until day 56 is over.
- Work out B's lead over A in money per visitor, in standard errors.
- In that sum, count any larger gift as 250.00.
- Crown a page if it leads by more than 1.99.
- Split visitors evenly throughout.
- If there's no winner after day 56, keep page A.
== sixty_sizes
Page A: 4% give, 66.37 on average, which is 2.6547 a visitor.
Page B: 4.2% give, 66.37 on average, which is 2.7874 a visitor.
Page B raises more.
20,000 visitors a day, for up to 90 days of a 365-day campaign.
Trials per rule: 50,000 to tune it, and as many again to check it and to compare it.

                                       False if    False    Right    Wrong        Lost while     Lost
Looks     Traffic   Gifts   Threshold   untuned  winners  winners  winners  Days    learning   in all
weekly    even      capped       2.64    21.31%    4.49%   98.82%    0.01%  32.6      43,324   51,957  best
daily     even      capped       2.91    36.67%    4.34%   98.07%    0.06%  32.0      42,514   56,749
cautious  even      capped       2.22     8.76%    4.52%   99.55%    0.00%  43.5      57,759   61,015
cautious  shifting  capped       2.29    10.81%    4.54%   94.75%    0.00%  58.4      27,117   65,415
weekly    shifting  capped       2.63    21.79%    4.50%   91.90%    0.01%  41.1      26,122   85,243
once      even      capped       2.00     4.99%    4.57%   99.67%    0.00%  90.0     119,461  121,900
daily     shifting  capped       2.87    37.18%    4.60%   84.89%    0.07%  47.0      23,900  134,397
cautious  shifting  whole        1.81     1.50%    4.23%   32.01%    0.06%  84.6      77,144  573,541
weekly    shifting  whole        2.05     6.70%    4.32%   31.45%    0.05%  73.8      73,505  574,038
weekly    even      whole        2.36    16.32%    4.50%   28.87%    0.03%  75.3      99,996  619,328
daily     even      whole        2.59    27.97%    4.50%   27.73%    0.14%  73.5      97,572  625,499
cautious  even      whole        2.11     7.00%    4.49%   24.35%    0.04%  84.2     111,740  664,001
daily     shifting  whole        2.36    15.39%    4.40%   18.34%    0.29%  77.0      70,401  667,206
once      even      whole        1.98     4.70%    4.36%   20.64%    0.04%  90.0     119,461  698,793

False winners are on identical pages, where the limit is 5%. Untuned means a threshold of 1.96.
The later columns are on your pages. Losses are against showing the better page all along.

Recommended: weekly, even, capped.
- Look at the results after every seventh day, and after day 90.
- Work out B's lead over A in money per visitor, in standard errors.
- In that sum, count any larger gift as 279.54.
- Crown a page if it leads by more than 2.64.
- Split visitors evenly throughout.
- If there's no winner after day 90, keep page A.
== three_hundred_sizes
Page A: 3% give, 66.37 on average, which is 1.9910 a visitor.
Page B: 3.3% give, 66.37 on average, which is 2.1901 a visitor.
Page B raises more.
2,000 visitors a day, for up to 42 days of a 365-day campaign.
Trials per rule: 20,000 to tune it, and as many again to check it and to compare it.

                                       False if    False    Right    Wrong        Lost while     Lost
Looks     Traffic   Gifts   Threshold   untuned  winners  winners  winners  Days    learning   in all
once      even      capped       2.05     5.14%    4.32%   38.38%    0.01%  42.0       8,362   87,624  best
cautious  even      capped       2.25     8.58%    4.15%   36.30%    0.00%  38.3       7,635   89,566
weekly    even      capped       2.53    15.87%    4.00%   29.40%    0.08%  37.3       7,420   98,236
cautious  shifting  capped       2.26     9.37%    4.07%   25.46%    0.06%  39.9       4,947  100,823
cautious  even      whole        2.06     5.76%    4.33%   25.68%    0.01%  39.2       7,797  103,382
weekly    shifting  capped       2.50    15.44%    3.83%   23.23%    0.12%  38.0       5,238  103,987
daily     even      capped       2.85    31.21%    3.90%   24.19%    0.18%  37.2       7,407  104,941
once      even      whole        1.88     3.23%    3.79%   24.14%    0.02%  42.0       8,362  105,933
weekly    even      whole        2.40    12.24%    4.03%   20.49%    0.09%  38.2       7,603  109,880
cautious  shifting  whole        2.05     5.21%    4.09%   18.41%    0.08%  40.3       5,741  110,691
daily     shifting  capped       2.71    29.55%    4.06%   17.67%    0.36%  38.3       4,833  110,777
weekly    shifting  whole        2.36    11.15%    3.80%   16.25%    0.11%  38.7       5,950  113,683
daily     even      whole        2.73    26.59%    3.99%   17.24%    0.23%  38.0       7,572  114,054
daily     shifting  whole        2.57    23.43%    4.25%   13.14%    0.38%  38.8       5,592  117,368

False winners are on identical pages, where the limit is 5%. Untuned means a threshold of 1.96.
The later columns are on your pages. Losses are against showing the better page all along.

Recommended: once, even, capped.
- Don't look at the results until day 42 is over.
- Work out B's lead over A in money per visitor, in standard errors.
- In that sum, count any larger gift as 283.00.
- Crown a page if it leads by more than 2.05.
- Split visitors evenly throughout.
- If there's no winner after day 42, keep page A.
Even this rule usually fails to crown the better page. More days or visitors would help.
== sixty_sizes_thin_tail
Page A: 4% give, 60.62 on average, which is 2.4246 a visitor.
Page B: 4.2% give, 60.62 on average, which is 2.5458 a visitor.
Page B raises more.
20,000 visitors a day, for up to 90 days of a 365-day campaign.
Trials per rule: 50,000 to tune it, and as many again to check it and to compare it.

                                       False if    False    Right    Wrong        Lost while     Lost
Looks     Traffic   Gifts   Threshold   untuned  winners  winners  winners  Days    learning   in all
weekly    even      capped       2.65    21.31%    4.39%   98.99%    0.01%  32.2      39,023   45,800  best
daily     even      capped       2.92    36.44%    4.23%   98.32%    0.05%  31.5      38,173   49,485
cautious  even      capped       2.22     8.58%    4.44%   99.68%    0.00%  43.0      52,097   54,257
cautious  shifting  capped       2.29    10.47%    4.46%   95.00%    0.00%  57.8      24,412   57,724
weekly    shifting  capped       2.64    21.60%    4.25%   92.39%    0.01%  40.7      23,535   74,301
once      even      capped       2.00     4.90%    4.49%   99.73%    0.00%  90.0     109,107  110,921
daily     shifting  capped       2.89    36.72%    4.11%   84.97%    0.05%  47.1      21,667  121,966
weekly    shifting  whole        2.01     5.81%    4.55%   31.99%    0.04%  72.9      67,689  521,255
cautious  shifting  whole        1.79     1.10%    4.36%   30.23%    0.08%  85.1      71,711  536,955
daily     even      whole        2.57    27.05%    4.38%   27.65%    0.11%  72.8      88,276  570,880
weekly    even      whole        2.35    15.66%    4.24%   27.78%    0.04%  75.4      91,390  572,957
daily     shifting  whole        2.35    14.28%    4.14%   18.30%    0.24%  76.3      64,496  609,760
cautious  even      whole        2.11     6.91%    4.30%   22.15%    0.04%  84.8     102,757  621,873
once      even      whole        1.97     4.62%    4.44%   18.77%    0.06%  90.0     109,107  650,721

False winners are on identical pages, where the limit is 5%. Untuned means a threshold of 1.96.
The later columns are on your pages. Losses are against showing the better page all along.

Recommended: weekly, even, capped.
- Look at the results after every seventh day, and after day 90.
- Work out B's lead over A in money per visitor, in standard errors.
- In that sum, count any larger gift as 250.00.
- Crown a page if it leads by more than 2.65.
- Split visitors evenly throughout.
- If there's no winner after day 90, keep page A.
== tiny
Page A: 3% give, 20.00 on average, which is 0.6000 a visitor.
Page B: 5% give, 20.00 on average, which is 1.0000 a visitor.
Page B raises more.
20 visitors a day, for up to 3 days of a 365-day campaign.
Trials per rule: 10 to tune it, and as many again to check it and to compare it.

                                      False if    False    Right    Wrong        Lost while    Lost
Looks     Traffic   Gifts  Threshold   untuned  winners  winners  winners  Days    learning  in all
daily     shifting  whole       1.70     0.00%    0.00%   20.00%    0.00%   2.8          11   2,328  unsafe
daily     even      whole       1.56     0.00%    0.00%   10.00%    0.00%   2.9          12   2,618  unsafe
once      even      whole       1.56     0.00%    0.00%   10.00%    0.00%   3.0          12   2,618  unsafe
weekly    even      whole       1.56     0.00%    0.00%   10.00%    0.00%   3.0          12   2,618  unsafe
weekly    shifting  whole       1.56     0.00%    0.00%   10.00%    0.00%   3.0          12   2,618  unsafe
cautious  even      whole       1.56     0.00%    0.00%   10.00%    0.00%   3.0          12   2,618  unsafe
cautious  shifting  whole       1.70     0.00%    0.00%    0.00%    0.00%   3.0          11   2,907  unsafe

False winners are on identical pages, where the limit is 5%. Untuned means a threshold of 1.96.
The later columns are on your pages. Losses are against showing the better page all along.

No rule is recommended, since none was shown to stay under the 5% limit.
If false winners are under it or near it, try more --trials. If wrong winners are over it, try more --days.
== busy
Page A: 5% give, 66.37 on average, which is 3.3184 a visitor.
Page B: 5.1% give, 66.37 on average, which is 3.3847 a visitor.
Page B raises more.
300,000 visitors a day, for up to 30 days of a 365-day campaign.
Trials per rule: 5,000 to tune it, and as many again to check it and to compare it.

                                       False if    False    Right    Wrong        Lost while       Lost
Looks     Traffic   Gifts   Threshold   untuned  winners  winners  winners  Days    learning     in all
cautious  even      capped       2.30     8.64%    2.88%   99.52%    0.00%  15.2     151,280    183,295  best
weekly    even      capped       2.56    14.12%    2.88%   99.14%    0.00%  13.1     129,974    187,335
daily     even      capped       2.91    28.42%    2.96%   97.86%    0.02%  11.2     111,316    254,168
once      even      capped       2.11     5.36%    2.96%   99.70%    0.00%  30.0     298,653    318,663
weekly    shifting  capped       2.58    13.82%    2.56%   95.96%    0.00%  14.0      92,677    362,142
cautious  shifting  capped       2.35     9.84%    3.56%   94.08%    0.00%  20.0      70,840    465,699
daily     shifting  capped       2.86    29.06%    3.36%   86.10%    0.02%  15.7      62,075    989,309
cautious  shifting  whole        2.18     8.12%    3.16%   13.30%    0.04%  29.4     216,777  5,999,629
daily     shifting  whole        2.40    21.34%    2.86%   12.86%    0.10%  28.3     212,888  6,025,318
cautious  even      whole        2.30     8.10%    3.14%   13.98%    0.10%  29.2     290,438  6,028,058
once      even      whole        2.15     5.28%    3.08%   13.74%    0.06%  30.0     298,653  6,052,126
weekly    even      whole        2.51    13.68%    3.08%   12.90%    0.12%  28.6     284,740  6,094,586
daily     even      whole        2.72    26.36%    3.70%   12.06%    0.06%  28.2     280,728  6,146,387
weekly    shifting  whole        2.42    12.72%    3.10%   10.78%    0.12%  28.7     231,118  6,182,395

False winners are on identical pages, where the limit is 5%. Untuned means a threshold of 1.96.
The later columns are on your pages. Losses are against showing the better page all along.

Recommended: cautious, even, capped.
- Look at the results after each day.
- Work out B's lead over A in money per visitor, in standard errors.
- In that sum, count any larger gift as 279.54.
- Crown a page as soon as it leads by more than 2.30 x sqrt(30 / days so far).
- Split visitors evenly throughout.
- If there's no winner after day 30, keep page A.
== sums_that_round
Page A: 3% give, 249,410.85 on average, which is 7,482.3255 a visitor.
Page B: 3.2% give, 249,410.85 on average, which is 7,981.1473 a visitor.
Page B raises more.
5,000 visitors a day, for up to 56 days of a 365-day campaign.
Trials per rule: 20,000 to tune it, and as many again to check it and to compare it.

                                       False if    False    Right    Wrong        Lost while         Lost
Looks     Traffic   Gifts   Threshold   untuned  winners  winners  winners  Days    learning       in all
cautious  even      capped       2.24     8.31%    4.29%   77.67%    0.00%  42.2  52,611,162  224,742,435  best
once      even      capped       2.04     5.07%    4.39%   79.61%    0.00%  56.0  69,835,038  226,938,061
weekly    even      capped       2.58    18.16%    4.36%   68.25%    0.01%  39.3  49,053,004  293,723,553
daily     even      capped       2.87    33.23%    4.38%   61.90%    0.09%  39.1  48,782,144  342,570,419
cautious  shifting  capped       2.29    10.30%    4.51%   58.91%    0.01%  48.0  28,116,703  344,828,578
weekly    shifting  capped       2.57    17.79%    4.21%   53.15%    0.01%  42.7  29,814,202  390,895,894
daily     shifting  capped       2.82    33.76%    4.50%   40.99%    0.17%  45.0  27,108,018  482,062,218
daily     shifting  whole        2.29    15.95%    4.29%    5.46%    0.95%  53.0  62,990,054  792,406,804
daily     even      whole        2.65    27.25%    4.09%    4.55%    1.22%  53.9  67,158,673  803,495,078
weekly    shifting  whole        2.15    11.54%    4.07%    3.40%    1.53%  54.7  65,936,829  811,207,505
weekly    even      whole        2.45    16.50%    3.83%    3.00%    1.45%  54.9  68,457,542  816,804,951
cautious  shifting  whole        2.00     4.99%    4.33%    2.60%    1.58%  55.8  66,245,446  817,146,323
cautious  even      whole        2.21     8.24%    4.06%    2.71%    1.54%  55.5  69,267,629  819,481,379
once      even      whole        2.05     5.25%    3.81%    2.58%    1.39%  56.0  69,835,038  820,592,504

False winners are on identical pages, where the limit is 5%. Untuned means a threshold of 1.96.
The later columns are on your pages. Losses are against showing the better page all along.

Recommended: cautious, even, capped.
- Look at the results after each day.
- Work out B's lead over A in money per visitor, in standard errors.
- In that sum, count any larger gift as 50.01.
- Crown a page as soon as it leads by more than 2.24 x sqrt(56 / days so far).
- Split visitors evenly throughout.
- If there's no winner after day 56, keep page A.
== other_gifts_on_b
Page A: 60% give, 14.20 on average, which is 8.5215 a visitor.
Page B: 55% give, 1,208.92 on average, which is 664.9060 a visitor.
Page B raises more.
900 visitors a day, for up to 20 days of a 365-day campaign.
Trials per rule: 3,000 to tune it, and as many again to check it and to compare it.

                                       False if    False    Right    Wrong        Lost while         Lost
Looks     Traffic   Gifts   Threshold   untuned  winners  winners  winners  Days    learning       in all
cautious  shifting  whole        2.24     7.47%    2.63%  100.00%    0.00%  12.1   1,099,627    1,099,627  best
daily     even      whole        2.76    26.27%    3.43%   99.90%    0.10%   3.7   1,092,782    1,307,026
daily     shifting  whole        2.57    22.77%    2.53%   99.77%    0.23%   8.0     853,927    1,353,305
weekly    shifting  whole        2.46    10.63%    2.50%  100.00%    0.00%   7.0   2,068,438    2,068,438
weekly    even      whole        2.46    11.20%    2.83%  100.00%    0.00%   7.0   2,071,746    2,071,746
cautious  even      whole        2.37     8.47%    2.57%  100.00%    0.00%   7.4   2,177,195    2,177,195
once      even      whole        2.24     6.10%    2.63%  100.00%    0.00%  20.0   5,907,461    5,907,461
once      even      capped       2.21     4.93%    2.70%   75.80%    0.00%  20.0   5,907,461   55,228,848
cautious  even      capped       2.35     7.23%    3.00%   74.60%    0.00%  15.8   4,675,066   56,442,142
weekly    even      capped       2.50    10.60%    2.67%   70.60%    0.00%  15.5   4,572,670   64,492,042
daily     even      capped       2.88    26.07%    2.97%   61.07%    0.03%  14.6   4,316,286   83,669,037
weekly    shifting  capped       2.50    10.33%    2.53%   58.70%    0.00%  16.0   3,230,245   87,402,696
cautious  shifting  capped       2.34     8.73%    3.37%   51.10%    0.03%  18.0   2,530,870  102,194,061
daily     shifting  capped       2.82    24.73%    3.37%   32.07%    0.10%  17.4   2,484,123  140,947,711

False winners are on identical pages, where the limit is 5%. Untuned means a threshold of 1.96.
The later columns are on your pages. Losses are against showing the better page all along.

Recommended: cautious, shifting, whole.
- Look at the results after each day.
- Work out B's lead over A in money per visitor, in standard errors.
- Crown a page as soon as it leads by more than 2.24 x sqrt(20 / days so far).
- Start with an even split. After a look, give B (50 + 20 x its lead)%, from 10% to 90%.
- If there's no winner after day 20, keep page A.
