# rehearse

Rehearses a donation page experiment thousands of times, to show which rules for peeking, shifting
traffic and stopping raise money without crowning false winners.

    stet release -o out/rehearse
    out/rehearse --visitors 2000 --rate-a 3 --rate-b 3.8 --days 56 \
      --gifts 25:500,50:300,100:150,250:48,5000:2

That's 2,000 visitors a day, of whom 3% give on A, the current page, and 3.8% would give on B. Of
every 1,000 gifts, 500 are of 25, and so on up to 2 huge ones of 5,000. Counts from last year's
records will do. `--gifts-b` gives B its own mix, and `--help` lists the other options.

The report ranks the rules, and ends with instructions for the best. Here are three of its 14 rows:

                                           False if    False    Right    Wrong        Lost while     Lost
    Looks     Traffic   Gifts   Threshold   untuned  winners  winners  winners  Days    learning   in all
    daily     even      capped       2.85    32.33%    4.19%   99.68%    0.01%  16.0       8,240    9,269  best
    cautious  shifting  capped       2.26     9.43%    4.39%   97.88%    0.00%  33.9       5,852   12,628
    once      even      whole        2.00     4.67%    4.53%   52.58%    0.00%  56.0      28,896  180,129

So stopping on the first day that a calculator says "significant" would crown one of two identical
pages a third of the time. With the threshold raised from 1.96 to 2.85, daily looks are safe.

## The rules
At each look, a rule works out B's *lead*: B's money per visitor minus A's, divided by the standard
error `s * sqrt(1/visitors on A + 1/visitors on B)`. Here `s` is the standard deviation of what all
visitors so far gave, counting 0 for those who didn't. A page that leads by more than the threshold
is crowned, which ends the experiment.

| Column | Choices |
|-|-|
| Looks | `once`, `weekly` or `daily`, and always on the last day. `cautious` looks daily, but multiplies the threshold by `sqrt(most days / days so far)`. |
| Traffic | `even` is half and half. `shifting` starts even, and after each look gives B `50 + 20 * lead` percent, rounded and kept from 10 to 90. |
| Gifts | `whole` counts gifts in full. `capped` counts each as at most `--cap` when it works out the lead. By default that's the higher of the two pages' 99th percentiles. |

Each rule gets three separate sets of trials, of 20,000 each unless you set `--trials`.
1. **Tuning,** on two copies of page A, finds the lowest threshold whose false winners are five
   standard errors under `--limit`, or none if there are too few trials for that.
2. **Checking,** on two copies again, gives the False winners column. It has to be two standard
   errors under the limit, or the rule is marked `unsafe`.
3. **Comparing,** on your A and B, gives the columns after that. Wrong winners have to be under the
   limit too.

*Lost while learning* is what the worse page's visitors would be expected to give on the better one,
less what they'd give where they were. *Lost in all* adds the rest of the campaign (`--horizon`), in
which everyone sees the winner, or A if there's none. The safe rule that loses least is recommended.

## Speed
On four cores with AVX-512, the example's 840,000 experiments take 0.02 s, and a year of 10 million
visitors a day takes 1 s. These are the first three rehearsals in test/loads.txt:

| Visitors a day | Days | Sizes | Trials | Time | With only AVX2 | Memory |
|-|-|-|-|-|-|-|
| 5,000 | 56 | 8 | 200,000 | 0.25 s | 1.4 s | 2.5 MB |
| 20,000 | 90 | 60 | 50,000 | 0.39 s | 2.7 s | 3.3 MB |
| 2,000 | 42 | 300 | 20,000 | 0.11 s | 0.3 s | 3.6 MB |

- Each core runs 64 trials at once, one in each SIMD lane, and all 14 rules share one pass through
  a trial's random numbers (src/experiments.stet).
- A day's gifts take a few table lookups for each gift size, and not a step for each visitor
  (src/binomial.stet). Counts up to 32,767 are looked up by byte shuffles (src/sheets.stet), and a
  long tail of rare sizes is sieved first (src/rare.stet).
- Gifts are added up in integers (src/bank.stet). If the squares of a trial's gifts reach 2^53 in
  cents, as one gift of 950,000 does, its batch runs again in floats, which is several times slower.

Time and memory grow with the number of gift sizes and of donors. 300 sizes take about 55 MB if 10
million visitors a day all give.

## What's proved, and what's tested
Proved, for every run that finishes:
- Each day's visitors are split between the pages with none lost or counted twice, and an
  experiment's two totals add up to its days' visitors.
- Another day never changes a stopped experiment's verdict, stopping day or visitors.
- The three sets of trials have no trial number in common.
- Given how many tuning trials peaked at each score, and an allowance of false winners, the
  threshold is the lowest that keeps within it.
- The recommended rule's counts of false and wrong winners are under the limit, and no other safe
  rule sends fewer visitors to the worse page. One is recommended whenever any is safe.

Only tested:
- That those counts are added up correctly and come from the right sets of trials, the margins of
  two and five standard errors, the losses, and the report's wording.
- That every lane's stopping day and verdict match a plain run (src/plain.tests), which shares only
  the random numbers and the tables of chances.
- That the shuffles and the sieve draw what the tables do, and that the integer sums equal the plain
  ones and have room for a week's gifts.
- That the tables hold the textbook chances to within 4 in 10 billion, that nobody gives twice, and
  that the results agree with a simulation of each visitor.
- That the report is the same on one core as on several, and the same as when each rule ran by
  itself (test/reports.sh, and slow/reports.sh at full size).

Indexes and sums that aren't proved safe are checked at run time, apart from a few vector sums in
src/bank.stet and src/sheets.stet, whose comments say why they fit.
