# Notes

## Open questions
- Should the steps say that `s` divides by the number of visitors? The trials do, but a spreadsheet's
  usual standard deviation divides by one less. That makes a lead slightly smaller, by 0.5% at 100
  visitors, so a close call could go the other way (rule 7). For now the step is as tickets word it.

## Rules that must always hold
1. Every visitor sees exactly one page, and gives at most once.
2. An experiment stops on the same day, with the same verdict, as it would in a plain run by itself.
3. A stopped experiment's verdict never changes.
4. A rule is recommended only if it stays under the false winner limit on copies of A and on copies
   of B, on the calendar if there is one, in trials that weren't used to tune it. That holds
   whichever rule staff prefer.
5. Simulated visitors give as often and as much as staff said they do, huge gifts included.
6. The same command prints the same report, on any number of cores. It does in later versions too,
   except where a ticket changes the answer.
7. Staff who go by the printed steps alone, with no rounding of their own, split each day's visitors
   and decide as the rehearsed trials did.
8. Swapping the two pages changes no rule's threshold, nor either of its columns of false winners.
9. Every gift that staff list is counted, and every amount is read as it was written, or the command
   is refused.
10. Each day has the visitors and the giving that the calendar says.
11. With a calendar, if the pages raised the same per visitor on each day so far, the lead is exactly
    0, however the days and the traffic differed.
12. A preference changes no figure, mark or row of the table.
13. The printed steps and threshold are those of the rule that the "Recommended:" line names.
14. With no calendar, a rule that looks early is only recommended with a warning about unlike days.
15. If fewer than 30 gifts are expected, a rule is only recommended with a warning about other ways of
    splitting visitors.
16. More days or visitors are never advised for a recommended rule whose cap hides which page is better.

## Other rules that a user would notice
- Nobody comes back on a later day.
- A calendar's numbers may have spaces around them, as those in a list of gifts may.
- With a calendar, losses are exact, and a half rounds up. Without one they're worked out in floats,
  so a huge loss's last digits can be wrong.
- A run where B is much more work than A may take several times as long as one on A alone.
- A share of traffic that's halfway between two whole percents rounds up.
- A lead that's exactly on a threshold may round to either side of it.
- If the pages raise exactly the same, any winner is wrong and nothing is lost.
- Among safe rules that lose the same, the one that takes the fewest days is `best`.
- Capped rules are left out if no gift is above the cap. A preferred `capped` then means `whole`.
- `--prefer` takes the table's three words, in order and in lower case, and they may have spaces around
  them. Anything but one of the 14 rules is refused.
- If no rule is safe, a preference changes nothing in the report.
- The report warns if the recommended rule's threshold is 0.
- Warnings come in this order: the better page is usually missed, the threshold is 0, days may differ,
  and few gifts are expected.
- The table's percentages have two places, so under a limit below 0.01%, a safe rule and an unsafe
  one can both show 0.00%.
- If an option other than `--gifts`, `--gifts-b` or `--calendar` is repeated, the last one counts, and
  the earlier ones aren't read.
- A run exits with 0 even if it recommends no rule, with 2 for a wrong option, and with 1 if the
  report couldn't be written.
- An amount may have an exponent, which doesn't count as digits after its point. So `1.25e3` is 1,250,
  and `1.250e3` is refused.
- Amounts go up to a billion, as does a page's total count of gifts. Percentages have four places, and
  may have zeros after those. `--help` has the other ranges, which keep the counters from overflowing.
