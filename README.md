# rehearse

Rehearses a donation page experiment thousands of times, to show which rules for peeking, shifting
traffic and stopping raise money without crowning false winners.

    stet release -o out/rehearse
    out/rehearse --visitors 2000 --rate-a 3 --rate-b 3.8 --days 56 \
      --gifts 25:500,50:300,100:150,250:48,5000:2

That's 2,000 visitors a day, of whom 3% give on A, the current page, and 3.8% would give on B. Of
every 1,000 gifts, 500 are of 25, and so on up to 2 huge ones of 5,000. Counts from last year's
records will do, and so will the gifts one by one, as in `25:1,50:1,25.00:1`. An amount that's
listed more than once is one size, with its counts added, in the place where it first appears.
`--gifts-b` gives B its own mix. Each page's gifts go in one list, so a second `--gifts` or
`--gifts-b` is refused. Amounts, there and in `--cap`, have at most two digits after the point and no
mark between thousands, so `5.000` is refused. `--help` lists the other options.

The report ranks the rules, and ends with instructions for the best. Here are three of its 14 rows:

                                           False if    False    Right    Wrong        Lost while     Lost
    Looks     Traffic   Gifts   Threshold   untuned  winners  winners  winners  Days    learning   in all
    daily     even      capped       2.85    32.81%    4.19%   99.68%    0.01%  16.0       8,240    9,269  best
    cautious  shifting  capped       2.29     9.99%    3.99%   97.63%    0.00%  34.4       5,904   13,478
    once      even      whole        2.01     4.82%    4.38%   52.15%    0.00%  56.0      28,896  181,484

So stopping on the first day that a calculator says "significant" would crown one of two identical
pages a third of the time. With the threshold raised from 1.96 to 2.85, daily looks are safe.

## Preferring a rule
If your tools can't shift traffic, or your team can only look once a week, name another row of the
table by its three words. Add this to the command above:

    --prefer weekly,even,capped

The report then recommends that rule, with its own steps, threshold and warnings:

    Recommended: weekly, even, capped.
    - Look at the results after every seventh day, and after day 56.
    ...
    - Crown a page if it leads by more than 2.58.

The table doesn't change, and `best` stays on its row, so you can see what the preference costs. Here
it loses 9,842 in all, against 9,269. If no gift is above the cap, `capped` means `whole`.

A rule that's marked `unsafe` is never recommended, even if it's unsafe only by its wrong winners or by
luck. If you prefer one, the report says that it wasn't shown to stay under the limit, and recommends
the `best` row instead, if there is one.

## Busy and quiet days
Without a calendar, every day is alike. That matters most to a rule that shifts traffic: if giving
surges, the page with more traffic gets the credit. But an even rule that looks early can go over the
limit too. With `--days 61`, the example's `cautious, even, capped` shows 4.30% false winners, and its
steps give over 6% on the campaign from November 1 below. So with no calendar, the report warns about
this unless the recommended rule looks only `once`.

`--calendar DAYS:VISITORS:GIVING,...` lists stretches of days, each with a percentage of `--visitors`
and a percentage of both pages' rates, in whole numbers. It starts on day 1, and repeats until the
campaign ends. For a week that starts on Monday, and whose weekend has 60% of the visitors, giving at
80% of the usual rate, add this to the command above:

    --calendar 5:100:100,2:60:80

For a campaign from November 1 to the year's end, with a busier December and a last week that has
three times the visitors and three times the rate:

    --horizon 61 --calendar 30:100:100,24:150:150,7:300:300

A day's visitors are rounded down. Rates aren't rounded, and gift sizes don't vary. A calendar is
given once, has at most 366 days, and has percentages from 0 to 10,000. Each stretch needs at least
a day, from 2 to 10,000,000 visitors a day and no rate over 100%, even if it's never reached.

## Few gifts
The figures are for visitors who are split each day exactly as the steps say. With a handful of gifts,
other ways can go over the limit. `--visitors 15 --rate-a 0.5 --rate-b 1 --days 14 --gifts 25:1` shows
4.28% false winners, but sending visitors to the pages in turn gives 6.8%.

So a recommendation ends with a warning if **fewer than 30 gifts** are expected. That counts all the
visitors of the full `--days`, at the lower of the two rates, on the calendar if there is one.

## The rules
At each look, a rule works out B's *lead*: B's money per visitor minus A's, divided by the standard
error `s * sqrt(1/visitors on A + 1/visitors on B)`. Here `s` is the standard deviation of what all
visitors so far gave, counting 0 for those who didn't. It divides by the number of visitors, and not
by one less. A page that leads by more than the threshold is crowned, which ends the experiment. Use
that formula, and not a calculator that gives each page its own `s`: with one of those, a shifting
rule's false winners can go from 4% to over 30%.

With a calendar, even a flat one, every rule compares the pages within each day instead.
- A day's *surplus* is B's money less both pages' money times B's share of that day's visitors.
- A day's *weight* is its `visitors on A * visitors on B / visitors on both`.
- B's lead is `sum of surpluses / (s * sqrt(sum of weights))`, or 0 if `s` is. The sums cover every day
  so far, with a look or without.

| Column | Choices |
|-|-|
| Looks | `once`, `weekly` or `daily`, and always on the last day. `cautious` looks daily, but multiplies the threshold by `sqrt(most days / days so far)`. |
| Traffic | `even` is half and half each day, and A gets the odd visitor. `shifting` starts even, and after each look gives B `50 + 20 * lead` percent, rounded to the nearest and kept from 10 to 90. Each day, B's visitors are rounded down, but it gets at least one. |
| Gifts | `whole` counts gifts in full. `capped` counts each as at most `--cap` when it works out the lead. By default that's the higher of the two pages' 99th percentiles. |

Each rule gets three separate sets of trials, of 20,000 each unless you set `--trials`.
1. **Tuning,** on two copies of A and on two copies of B, finds each page's lowest threshold whose
   false winners are five standard errors under `--limit`, or none if there are too few trials for
   that. The rule gets the higher of the two.
2. **Checking** tries that threshold on each page's copies again. Both pages' false winners have to
   be two standard errors under the limit, or the rule is marked `unsafe`. False winners shows the
   higher of the two pages' figures, and so does False if untuned.
3. **Comparing,** on your A and B, gives the later columns. Wrong winners have to be under the limit
   too.

*Lost while learning* is what the worse page's visitors would be expected to give on the better one,
less what they'd give where they were. *Lost in all* adds the rest of the campaign (`--horizon`), in
which everyone sees the winner, or A if there's none. On a calendar, each visitor's loss is scaled by
their day's giving. The safe rule that loses least is marked `best`, and is recommended unless you
prefer another safe one.

The report warns if the recommended rule crowns the better page less than half the time, and advises
more days or visitors. Those can't help a capped rule if, with gifts counted only up to the cap, the
better page raises no more per visitor than the other. Then it advises a higher `--cap` instead.

The recommendation is for the pages that you entered. Another guess about B may favor another rule,
so try a few.

## Speed
On four cores with AVX-512, the example's 1.4 million experiments take 0.11 s, and a year of 10
million visitors a day takes 4 s. These are the first three rehearsals in test/loads.txt:

| Visitors a day | Days | Sizes | Trials | Time | With only AVX2 | Memory |
|-|-|-|-|-|-|-|
| 5,000 | 56 | 8 | 200,000 | 1.5 s | 10 s | 4.9 MB |
| 20,000 | 90 | 60 | 50,000 | 2.6 s | 17 s | 5.5 MB |
| 2,000 | 42 | 300 | 20,000 | 0.7 s | 2 s | 5.8 MB |

- B's copies take about two fifths of that, and more if B has far more donors or sizes than A.
  They're skipped if the pages have the same rate and the same list of gifts.
- Each core runs 64 trials at once, one in each SIMD lane, and all 14 rules share one pass through
  a trial's random numbers (src/experiments.stet).
- A day's gifts take a few table lookups for each gift size, and not a step for each visitor
  (src/binomial.stet). Counts up to 32,767 are looked up by byte shuffles (src/sheets.stet), and a
  long tail of rare sizes is sieved first (src/rare.stet).
- Gifts are added up in integers (src/bank.stet). If the squares of a trial's gifts reach 2^53 in
  cents, as one gift of 950,000 does, its batch runs again in floats, which is several times slower.
- A batch also runs in floats if everybody on page A gives nearly the same on some trial's first day.
  That trial measures gifts from a baseline, so that rounding can't swamp them (src/baseline.stet).

Time and memory grow with the number of gift sizes and of donors. 300 equally common sizes take
about 100 MB if 10 million visitors a day all give.

**A long list of gifts can take minutes,** and nothing is printed until the run ends. 5,000 different
amounts at 100,000 visitors a day take over two minutes. So group your amounts into about 50 bands,
and list each band's average amount with its count. The same gifts then take a second. Keep the rare
huge gifts apart, since averaging them in would hide them.

A calendar about doubles the example's time, since each day has its own surplus (src/ledger.stet).
Each different giving percentage that the experiment reaches needs its own tables. With `--days 365`
and 365 different days of up to four times the usual figures, the example takes three times as long
as it does with no calendar, and 43 MB. At 10 million visitors a day, of whom half give, that many
tables take 1.5 GB.

## What's proved, and what's tested
The proofs are about the rehearsed trials, which split each day's visitors as the printed steps say.

Proved, for every run that finishes:
- **Every trial ends.** Each rule has an outcome for each trial, on a day from the first to the
  last, and only a winner ends one early.
- **Every visitor sees one page.** Each day's visitors are split with none lost or counted twice,
  and an experiment's two totals add up to its days' visitors.
- **Each day follows the calendar.** Its stretches come in turn and repeat. Each day has its
  stretch's visitors, rounded down, and has tables for each page's rate times its giving. Reading the
  calendar's text, and that a day's gifts are drawn from its own tables, are only tested.
- **Lanes decide as a lone experiment does.** Given the money that a lane has taken in on each day
  and by its end, its visitors, stopping day, verdict and peak score are those of src/model.stet,
  which follows "The rules" above. That the money is right is only tested.
- **Level pages never lead.** With a calendar, if both pages took in the same per visitor on each day
  so far, the lead is exactly 0, traffic stays even and nobody is crowned. Such a day has no surplus,
  however its visitors were split.
- **A verdict is final.** The outcome that's counted is the one from the day that the experiment
  stopped, whatever came in later.
- **A rule is checked on fresh trials.** Its false winners are counted over the checking trials,
  each once, with the threshold that was tuned, on copies of A and on copies of B, and the higher
  count is kept. Its right and wrong winners and its days are counted over the comparing trials with
  that same threshold. No two trials of the three sets have the same key for their random numbers,
  though A's copies and B's use the same keys. All three sets have the same calendar.
- **The threshold is the lowest that tuning allows.** On each page's copies, the share of tuning
  trials that ever score above it is five standard errors under the limit. With too few trials for
  that, none scores above it. That those trials are the ones that it would crown is only tested.
- **Tuning and checking treat the pages alike.** With the same cap, swapping the pages changes no
  rule's threshold, nor either of its counts of false winners. That the default cap stays the same is
  only tested.
- **The losses count the right visitors.** Given which page is worse, they count those who saw it in
  each comparing trial, and those who'd see it for the rest of the campaign, each weighted by their
  day's giving. Turning that count into money is only tested.
- **No rule is left out.** The findings are for all 14 rules, or for the seven uncapped ones if no
  gift is above the cap.
- **The recommended rule was safe in its trials,** whatever staff prefer. Its false winners on copies
  of either page were two standard errors under the limit. Its wrong winners were under it too, but
  with no margin for luck. One is recommended whenever any is safe.
- **A preferred rule is recommended if it's safe,** with `whole` for `capped` only where the capped
  rules are left out. Otherwise, or with no preference, it's the safe rule that sends the fewest
  visitors to the worse page, weighted as for the losses.
- **The report names that rule,** and a step gives its threshold, or it says that none is recommended.
  The other steps, on when to look, the lead, the cap and the traffic, are only tested.
- **Staff are warned.** With no calendar, the advice for a rule that looks early has a line that asks
  for one. The advice ends with the warning about few gifts just when fewer than 30 are expected.
  That the limit holds on unlike days for a rule that looks once is only tested. That 30 gifts are
  enough for other ways of splitting is a rule of thumb, which is neither proved nor tested.
- **A preference leaves the table alone.** The report begins with the same introduction, table and
  two lines under it, whatever staff prefer.
- **Adding up a list loses no gift.** Each amount in it gets exactly one size, whose count is the
  total that was listed for that amount. Reading the list's text, and the sizes' order, are only
  tested.
- **No sum of gifts overflows unnoticed.** A day's or a week's gifts always fit in the integer sums
  (src/bank.stet), and sums of byte counts either fit or stop the run (src/sheets.stet).
- **The tables of chances are whole.** Each has as many cells as its width says, each digit that it's
  ready for has one, and each holds exactly the weights that it was built from.

Checked at run time, so that a fault stops the run:
- Each day, a page has no more donors than visitors, and no size takes more donors than are left.
- As they're made, that the shuffles' sheets for counts below 256 give none that's too large, and
  that each size has its own slot. The proofs about sums rest on these checks and the one above.
- Any other index or sum that isn't proved safe. The random numbers' arithmetic is meant to wrap.

Only tested:
- That a lane's money is right: that the shuffles and the sieve draw what the tables do, that prices
  are cut into integers and put back correctly, and that a total which may have rounded is added
  again in floats. Lanes are compared with a plain run (src/plain.tests), on generated pages and
  calendars too.
- That rounding changes no verdict, unless a lead is within 0.001 of a boundary, and that the printed
  steps are the rule that was rehearsed. Lanes are compared with staff who go by those steps, round
  the split only as they're told to, and measure each gift from the exact mean (src/staff.tests).
- That the tables, which the plain run shares, hold the textbook's chances for the rates and counts
  that staff entered, to within 4 in 10 billion (src/textbook.tests). The results also agree with a
  simulation of each visitor that shares neither the tables nor the random numbers.
- That the random numbers look independent.
- That an amount is read as it was written, or refused, with each common mark for thousands and cents.
- That more visitors are advised just where they'd help, and a higher cap otherwise. The advice is
  tried on generated pages, with 10 million visitors a day (src/report.tests).
- Reading the options, refusing a second list, an unsuitable calendar or an unknown rule, which page is
  better and by how much, the untuned threshold, the table's rows, figures and marks, and the rest of
  the report's wording, including why a preference was passed over. Findings are compared with plain
  runs of all three sets, and one test follows the printed steps to get the printed false winners.
- That the report is the same on one core as on several, and the same as when each rule ran by
  itself (test/reports.sh, and slow/reports.sh at full size).

`stet prove --list-claims` lists the claims. Longer steps of their proofs are in src/proofs/.
