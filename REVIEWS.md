# Reviews

## 2027-01-08, at 6969934

### What I tried
- About 45 odd options: empty, repeated, misspelled and spaced preferences, amounts with commas, and
  second lists. Each was read correctly or refused.
- 13,000 generated rehearsals, with up to 10 million visitors, 700 sizes, rates of 0 and 100,
  calendars and a preference. None panicked. Each recommended the expected row with its threshold,
  and the quick ones had the same table without the preference.
- A separate simulation of README.md's rules, on all 14 rows of eight rehearsals, with calendars, a
  long tail and huge gifts. The tuned winners, days and losses agreed to within chance.
- Following the printed steps with other ways of splitting visitors, on about 200 small charities.
- Lists of up to 9,000 different amounts, and the gaps that README.md and NOTES.md name.

### Bug: staff who split evenly, as they're told to, can go over the false winner limit
    --visitors 15 --rate-a 0.5 --rate-b 1 --days 14 --gifts 25:1

The report recommends `cautious, even, whole` at 1.66, shows 4.28% false winners against a limit of
5%, and says "Split visitors evenly throughout." Staff who send visitors to A and B in turn, 105 to
each, and follow the other steps, crown one of two copies of B **6.82%** of the time. The report's
figure holds only if the same page gets 8 of the 15 on every day, 112 against 98, which no step says.

The right answer is steps that stay under 5% when they're followed: SPEC.md recommends only such a
rule, and NOTES.md's rule 7 says that staff who go by the steps alone decide as the trials did.
NOTES.md does say that B's visitors are rounded down, but staff aren't told.

These chances are exact, from adding up every count of donors on copies of B. Each rehearsal has
`--rate-a 0.5 --rate-b 1 --gifts 25:1`.

| Options | Threshold | Printed | Odd visitor always to A | Visitors in turn |
|-|-|-|-|-|
| `--visitors 15 --days 14` | 1.66 | 4.28% | 4.10% | 6.82% |
| the same, `--prefer weekly,even,whole` | 1.65 | 4.16% | 3.94% | 7.18% |
| the same, `--prefer once,even,whole` | 1.64 | 3.79% | 3.60% | 6.50% |
| `--visitors 25 --days 7` | 1.69 | 3.58% | 3.64% | 5.92% |

I saw it only with a small, odd number of visitors a day and a handful of gifts in the whole
experiment. The two reports without a preference also warn that the rule usually fails to crown the
better page, but nothing warns about false winners.

### For the owner to decide
1. **Should the limit hold if each visitor's page is picked at random?** Most testing tools do that,
   but the trials split each day exactly. With
   `--visitors 10 --rate-a 0.5 --rate-b 1 --days 14 --gifts 25:1 --prefer weekly,even,whole`, the
   report shows 3.46% false winners, and a random split gave 9.6% in 400,000 experiments. With
   `--visitors 15 --rate-a 2 --rate-b 3 --days 7 --gifts 10:3,25:5,50:2`, the `best` row shows 4.47%
   and gave 6.2%. At 2,000 visitors a day it made no difference.
2. **What should replace an unsafe preference?** This is NOTES.md's open question, and it comes up
   with the default trials too. With `--visitors 2000 --rate-a 3 --rate-b 3.6 --gifts 25:990,2000:10
   --gifts-b 25:1 --prefer weekly,even,capped`, the preferred rule crowns the wrong page 99% of the
   time, so it's right to pass it over. But a team that looks weekly is then given steps for daily
   looks, though `weekly, even, whole` and `once, even, whole` are safe.
3. **Is one gift of a million allowed to make a long list this slow?** README.md says "several times
   slower". At 2,000 visitors a day and 3,000 different amounts, adding one such gift took the run
   from 4 s to 46 s, and so did multiplying every amount by 1,000, as for a currency with small units.
   With 9,000 amounts, the one gift took it from 15 s to 68 s.

## 2027-01-08, at 22e196c

I found no new bug. The code hasn't changed since the review above, so its bug and questions stand.

### What I tried
- 10,000 generated rehearsals at the edges of the lanes' counters: visitors around 16, 256, 4,096,
  32,768 and 65,536, rates up to 100, up to 300 sizes, and calendars with days of 2 visitors or no
  giving. None panicked. Scaling up the amounts, which makes the sums run in floats, changed only
  the losses. Swapping the pages changed no threshold or false winners. A quarter were also run on
  fewer cores, and gave the same report.
- A separate simulation of three rows from each of 160 rehearsals, with 1,000 to 3 million visitors a
  day, gifts of up to 100 million, and a calendar in half. False, right and wrong winners, days and
  losses while learning agreed to within chance.
- `once, even, whole` at 10 million trials, against exact chances, in three rehearsals. They agreed to
  about 0.02 points.
- Leads that land on a threshold: 1,200 tiny rehearsals, with a gift of 25 and then of 33.33. No
  threshold moved, and false and right winners moved by at most 0.01 points.
- Following the steps on five kinds of uneven campaign that the rehearsal wasn't told about, 900 runs
  on other seeds, lists of up to 5,642 amounts, about 45 more odd options and numbers, and a full or
  closed output.

### For the owner to decide
1. **Should the report say when the cap hides the pages' whole difference?** With
   `--visitors 2000 --rate-a 3 --rate-b 3 --gifts 25:995,1000:5 --gifts-b 25:990,1000:10
   --prefer weekly,even,capped`, the cap is 25, so the pages look the same to the recommended rule. It
   crowns B 1.89% of the time, and the report says "More days or visitors would help." They can't: with
   `--visitors 1000000 --days 365` it's 1.93%, and the advice is the same, while `weekly, even, whole`
   goes from 18% to 100%. The ticket does ask for this warning on these conditions.
2. **Should a cautious, even rule also warn about unlike days?** Only shifting rules do. Take
   README.md's first example with `--days 61 --horizon 61 --prefer cautious,even,capped`. It gives 2.24
   and 4.30% false winners, with no warning. On README.md's campaign from November 1, those steps
   crowned one of two copies of B in 6.2% of 150,000 experiments. With that `--calendar` given, the
   threshold is 2.41, and they crowned one in 4.0%.
3. **Should an amount such as `5.000` be refused?** It's five thousand in much of Europe, and is read as
   5.00, though `25.005` is refused. With `--visitors 2000 --rate-a 3 --rate-b 3.8
   --gifts 25:500,50:300,100:150,250:48,5.000:2`, the huge gifts vanish, and `best` moves from a capped
   rule to a whole one. The introduction's average gift is 54.51 and not 64.50, but nothing warns.
4. **Should a busy site with a long list be told to group its amounts?** README.md says only that time
   grows. `--visitors 100000 --rate-a 3 --rate-b 3.1 --gifts $(seq -s, -f %.2f:1 5 0.05 254.95)` has
   5,000 amounts and no huge gift, and printed nothing for 141 s. The same gifts in 50 bands took 1 s,
   and the best rule's loss was within 3%.
5. **Should staff be told that a preference may have failed by luck?** README.md's first example with
   `--seed 97 --prefer once,even,capped` passes that rule over at 4.93%, and gives steps for daily
   looks. Over 300 seeds, 12 of its 4,200 rows were marked `unsafe`. The report suggests more
   `--trials` only if no rule is safe, and never another `--seed`.
