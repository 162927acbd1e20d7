# Notes

## Rules that must always hold
1. Every visitor sees exactly one page, and gives at most once.
2. An experiment stops on the same day, with the same verdict, as it would in a plain run by itself,
   and that verdict never changes.
3. Whichever rule staff prefer, a rule is recommended only if it stays under the false winner limit on
   copies of A and on copies of B, on the calendar if there is one, in trials that weren't used to
   tune it.
4. Each day has the visitors that staff entered, who give as often and as much as staff said, huge
   gifts included. A calendar scales each day's visitors and giving just as it says.
5. Every gift that staff list is counted, and every amount is read as it was written, or the command
   is refused.
6. The same command prints the same report, on any number of cores, and in later versions unless the
   owner asks for another answer.
7. The printed steps and threshold are those of the rule that the "Recommended:" line names. Staff who
   go by them alone, with no rounding of their own, split each day's visitors and decide as the
   rehearsed trials did.
8. Swapping the two pages changes no rule's threshold, nor either of its columns of false winners.
9. With a calendar, if the pages raised the same per visitor on each day so far, the lead is exactly
   0, however the days and the traffic differed.
10. A preference changes no figure, mark or row of the table. If no rule is safe, it changes nothing.
11. A recommendation warns about unlike days if its rule looks early and there's no calendar, and about
    other ways of splitting visitors if fewer than 30 gifts are expected.
12. More days or visitors are never advised for a recommended rule whose cap hides which page is better.

## Other rules that a user would notice
- Nobody comes back on a later day.
- If an option other than `--gifts`, `--gifts-b` or `--calendar` is repeated, only the last is read.
- The numbers in a list of gifts or a calendar, and the words of `--prefer`, may have spaces around
  them. Those words go in the table's order and in lower case, and have to name one of the 14 rules.
- An amount may have an exponent, which doesn't count as digits after its point. So `1.25e3` is 1,250,
  and `1.250e3` is refused.
- Amounts go up to a billion, as does a page's total count of gifts. Percentages have four places, not
  counting zeros at the end. `--help` has the other ranges, which keep the counters from overflowing.
- A share of traffic that's halfway between two whole percents rounds up.
- A lead that's exactly on a threshold may round to either side of it.
- If the pages raise exactly the same, any winner is wrong and nothing is lost.
- With a calendar, losses are exact, and a half rounds up. Without one they're worked out in floats,
  so a huge loss's last digits can be wrong.
- Among safe rules that lose the same, the one that takes the fewest days is `best`.
- The table's percentages have two places, so under a limit below 0.01%, a safe rule and an unsafe
  one can both show 0.00%.
- A run exits with 0 even if it recommends no rule, with 2 for a wrong option, and with 1 if the
  report couldn't be written.
