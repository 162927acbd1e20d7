# rehearse

A charity that compares two donation pages is tempted to stop as soon as one looks ahead, and so it
often crowns a page that's no better. This command rehearses your experiment thousands of times,
under up to 14 rules for when to look, how to split the visitors and when to stop. It then recommends
the safe rule that loses the fewest donations, and gives you the steps to follow.

## Run it
The first command builds the program, which takes a few minutes. The second takes under a second.

    stet release -o out/rehearse
    out/rehearse --visitors 2000 --rate-a 3 --rate-b 3.8 --days 56 \
      --gifts 25:500,50:300,100:150,250:48,5000:2

That's 2,000 visitors a day for up to 56 days. Of those, 3% give on A, the current page, and you guess
that 3.8% would give on B. Of every 1,000 gifts, 500 are of 25, and so on up to 2 huge ones of 5,000.

## Read the report
The table has a row for each rule, with the smallest loss first. Here are three of its 14 rows:

                                           False if    False    Right    Wrong        Lost while     Lost
    Looks     Traffic   Gifts   Threshold   untuned  winners  winners  winners  Days    learning   in all
    daily     even      capped       2.85    32.81%    4.19%   99.68%    0.01%  16.0       8,240    9,269  best
    cautious  shifting  capped       2.29     9.99%    3.99%   97.63%    0.00%  34.4       5,904   13,478
    once      even      whole        2.01     4.82%    4.38%   52.15%    0.00%  56.0      28,896  181,484

The first row says that stopping on the first day that a calculator says "significant" would crown
one of two identical pages a third of the time. With the threshold raised from the calculator's 1.96
to 2.85, daily looks are safe, and they find the better page in about 16 days.

| Column | What it means |
|-|-|
| Looks | A rule looks at the results `once`, `weekly` or `daily`, and always on the last day. A `cautious` rule looks daily, but asks for a larger lead early on. |
| Traffic | An `even` rule splits the visitors half and half. A `shifting` rule sends more to the page that's ahead. |
| Gifts | A `whole` rule counts gifts in full. A `capped` rule counts each as at most `--cap` when it compares the pages. By default the cap is the higher of the two pages' 99th percentiles. Capped rules are left out if no gift is above it. |
| Threshold | A page that leads by more than this is crowned, which ends the experiment. |
| False if untuned | This is how often one of two identical pages is crowned, with the calculator's threshold. |
| False winners | This is the same, with the rule's own threshold. It has to be under `--limit`, which is 5% by default. |
| Right and wrong winners | These are how often the rule crowns the better of your two pages, and the worse. |
| Days | This is how long the experiment lasts, on average. |
| Lost while learning | This is how much more the worse page's visitors would be expected to give on the better page. |
| Lost in all | This adds the rest of the campaign (`--horizon`), in which everyone sees the winner, or A if there's none. |

A rule is marked `unsafe` unless both its false winners and its wrong winners were shown to be under
the limit. The safe rule that loses least is marked `best`, and the report ends with its steps. That
advice is for the pages that you entered. Another guess about B may favor another rule, so try a few.

These warnings may follow the steps, in this order:
- **The rule crowns the better page less than half the time.** The report then advises more days or
  visitors. Those can't help a capped rule if, with gifts counted only up to the cap, the better page
  raises no more per visitor than the other. Then it advises a higher `--cap` instead.
- **The threshold is 0,** because identical pages too seldom differed to tune one.
- **Your days may differ.** You see this if you gave no calendar, unless the rule looks only `once`.
- **Fewer than 30 gifts are expected.** That counts all the visitors of the full `--days`, at the lower
  of the two rates, on the calendar if there is one. With so few, split the visitors exactly as the
  steps say. For example, `--visitors 15 --rate-a 0.5 --rate-b 1 --days 14 --gifts 25:1` shows 4.28%
  false winners, but sending visitors to the pages in turn gives 6.8%.

## Further options
`--help` lists them all.

### Your list of gifts
Counts from last year's records will do, and so will the gifts one by one, as in `25:1,50:1,25.00:1`.
An amount that's listed again has its counts added up, in the place where it first appears.
`--gifts-b` gives B its own list. A second `--gifts` or `--gifts-b` is refused. Amounts, there and in
`--cap`, have at most two digits after the point and no mark between thousands, so `5.000` is refused.

**A long list can take minutes,** and nothing is printed until the run ends. 5,000 different amounts
at 100,000 visitors a day take over two minutes. So group your amounts into about 50 bands, and list
each band's average amount with its count. The same gifts then take a second. Keep the rare huge gifts
apart, since averaging them in would hide them.

### Preferring a rule
If your tools can't shift traffic, or your team can only look once a week, name another row by its
three words. Add `--prefer weekly,even,capped` to the example, and the report recommends that rule,
with its own steps, threshold and warnings. If no gift is above the cap, `capped` means `whole`.

The table doesn't change, and `best` stays on its row, so you can see what the preference costs. Here
it loses 9,842 in all, against 9,269.

An `unsafe` rule is never recommended, even if it's unsafe only by its wrong winners or by luck. If
you prefer one, the report says that it wasn't shown to stay under the limit, and recommends the `best`
row instead, if there is one.

### Busy and quiet days
Without a calendar, every day is alike. That matters most to a rule that shifts traffic, since if
giving surges, the page with more traffic gets the credit. But an even rule that looks early can go
over the limit too. With `--days 61`, the example's `cautious, even, capped` shows 4.30% false winners,
and its steps give over 6% on the November campaign below.

`--calendar DAYS:VISITORS:GIVING,...` lists stretches of days, each with a percentage of `--visitors`
and a percentage of both pages' rates. It starts on day 1, and repeats until the campaign ends. Here's
a week from Monday, whose weekend has 60% of the visitors, giving at 80% of the usual rate:

    --calendar 5:100:100,2:60:80

Here's a campaign from November 1 to the year's end, with a busier December, and a last week that has
three times the visitors and three times the rate:

    --horizon 61 --calendar 30:100:100,24:150:150,7:300:300

A day's visitors are rounded down. Rates aren't rounded, and gift sizes don't vary. Each visitor's loss
is scaled by their day's giving. A calendar is given once, has at most 366 days, and has whole
percentages from 0 to 10,000. Each stretch needs at least a day, from 2 to 10,000,000 visitors a day
and no rate over 100%, even if it's never reached.

## The rules in full
At each look, a rule works out B's *lead*. That's B's money per visitor minus A's, divided by the
standard error `s * sqrt(1/visitors on A + 1/visitors on B)`. Here `s` is the standard deviation of
what all visitors so far gave, counting 0 for those who didn't. **It divides by the number of visitors,
and not by one less.** Don't use a calculator that gives each page its own `s`. With one of those, a
shifting rule's false winners can go from 4% to over 30%.

With a calendar, even a flat one, every rule compares the pages within each day instead.
- A day's *surplus* is B's money less both pages' money times B's share of that day's visitors.
- A day's *weight* is its `visitors on A * visitors on B / visitors on both`.
- B's lead is `sum of surpluses / (s * sqrt(sum of weights))`, or 0 if `s` is. The sums cover every day
  so far, with a look or without.

A cautious rule multiplies its threshold by `sqrt(most days / days so far)`. An even rule gives A each
day's odd visitor. A shifting rule starts even, and after each look gives B `50 + 20 * lead` percent,
rounded to the nearest and kept from 10 to 90. Each day, B's visitors are rounded down, but it gets at
least one.

A *trial* is one rehearsed experiment. Each rule gets three separate sets of them, of 20,000 each
unless you set `--trials`.
1. **Tuning** runs on two copies of A, and on two copies of B. For each page, it finds the lowest
   threshold whose false winners are five standard errors under the limit, or that has none if there
   are too few trials for that. The rule gets the higher of the two.
2. **Checking** tries that threshold on each page's copies again. Both pages' false winners have to be
   two standard errors under the limit. Both columns of false winners show the higher page's figure.
3. **Comparing** runs on your A and B, and gives the later columns.

## What's proved, and what's only tested
The proofs cover every run that finishes. They're about the trials, which split each day's visitors
as the printed steps say.

These are proved:
- **Every visitor sees one page.** Each day's visitors are split with none lost or counted twice.
- **Every trial ends** under every rule, and only a winner ends one before its last day.
- **Each trial follows the rules above,** given the money that it took in. Its visitors, stopping day,
  verdict and highest lead are what they'd be if it ran alone. That the money is right is only tested.
- **A verdict is final,** whatever money comes in later.
- **Each day follows the calendar,** in its visitors and in the rates that are prepared for it. That
  the day's gifts are drawn at those rates is only tested.
- **Level pages never lead.** With a calendar, if both pages took in the same per visitor on each day
  so far, the lead is exactly 0, traffic stays even and nobody is crowned.
- **The threshold is the lowest that tuning allows,** going by each tuning trial's highest lead, scaled
  down early on for a cautious rule. That the trials which pass it are just the ones that it would
  crown is only tested.
- **A rule is checked on fresh trials.** Its false winners come from the checking trials, and its right
  and wrong winners and its days from the comparing ones. Each trial counts once, with the tuned
  threshold and the same calendar.
- **Swapping the pages changes no threshold or false winners,** if the cap is the same. That the
  default cap stays the same is only tested.
- **The losses count the right visitors,** given which page is worse, and weigh each by their day's
  giving. Turning that count into money is only tested.
- **No rule is left out,** except the seven capped ones if no gift is above the cap.
- **The recommended rule was safe in its trials,** and one is recommended whenever any is safe. Its
  false winners on either page's copies were two standard errors under the limit. Its wrong winners
  were under the limit too, but with no margin for luck.
- **A preferred rule is recommended if it's safe.** Otherwise it's the safe rule that sends the fewest
  visitors to the worse page, weighed as for the losses. A preference changes nothing in the
  introduction, the table or the two lines under it.
- **The report names that rule,** and a step gives its threshold, or it says that none is recommended.
  The other steps, and their order, are only tested.
- **The warnings about unlike days and few gifts appear when they should,** and the one about few gifts
  never appears otherwise.
- **Adding up a list's repeated amounts loses no gift.** The order of the amounts is only tested.

These are only tested:
- Simulated visitors give as often and as much as you said, to within 4 in 10 billion in each chance,
  and their gifts are added up correctly. The random numbers look independent.
- Staff who go by the printed steps decide as the trials did. Rounding changes no verdict, unless a
  lead is within 0.001 of a boundary.
- A rule that looks once holds the limit on unlike days.
- More visitors are advised just where they'd help, and a higher cap otherwise.
- Options, lists and calendars are read as they were written, or refused. Amounts are tried with each
  common mark for thousands and cents.
- The report is right about which page is better and by how much, the untuned threshold, and the
  table's rows, figures and marks. The rest of its wording is tested too.
- The report is the same on one core as on several, and as when each rule was rehearsed by itself.

That 30 gifts are enough for other ways of splitting is a rule of thumb, neither proved nor tested.

## Time and memory
On four cores with AVX-512, the example takes 0.11 s, and a year of 10 million visitors a day takes 4 s.
With only AVX2, a run can take seven times as long.
- Time and memory grow with the number of donors and of different amounts. 300 equally common amounts
  take about 100 MB if 10 million visitors a day all give.
- B's copies take about two fifths of the time, unless the pages are the same and they're skipped. If B
  has far more donors or amounts than A, they can make a run several times as long.
- A run is several times slower if the squares of a trial's gifts reach 2^53 in cents, as one gift of
  950,000 does, or if everybody on page A gives nearly the same on some trial's first day.
- A calendar about doubles the example's time, and each different giving percentage that the experiment
  reaches adds memory. With `--days 365` and 365 different days of up to four times the usual figures,
  the example takes three times as long as with no calendar, and 43 MB. At 10 million visitors a day, of whom half give, it
  takes 1.5 GB.

## For programmers
NOTES.md has the rules that a change has to keep, and each module in src/ says what its job is. A run goes
from main.stet through study.stet, trials.stet and experiments.stet to batch.stet, where each core runs
64 trials at once, one in each SIMD lane. report.stet words the findings.

`stet prove --thorough` and `stet test --thorough --scripts` check everything but slow/reports.sh.
- `stet prove --list-claims` lists the claims, and their longer proofs are in src/proofs/. The lanes are
  proved against src/model.stet.
- It's also proved that no two trials of the three sets share a key for their random numbers, though
  A's copies and B's use the same keys. So is that a day's or a week's gifts fit in their integer sums,
  that sums of byte counts either fit or stop the run, and that each table of chances is whole and
  holds exactly the weights that it was built from.
- Those proofs about sums rest on checks at run time, which stop the run at a fault. They check that a
  page has no more donors than visitors, that no size takes more donors than are left, that the sheets
  for counts below 256 give none that's too large, and that each size has its own slot. Any other index
  or sum that isn't proved safe is checked too, but the random numbers' arithmetic is meant to wrap.
- The tests compare the lanes and the findings with a plain run (src/plain.tests), with staff who follow
  the steps (src/staff.tests), and with a simulation of each visitor. The plain run shares the tables of
  chances, so those are compared with a textbook's (src/textbook.tests). Keep each of these apart from
  the code that it checks.
- Whole reports are pinned in test/reports.txt, or in slow/reports.txt if they're slow, and
  test/reports.sh says how to add or rewrite them. test/loads.txt has the loads to time.
