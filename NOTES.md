# Notes

## Open questions
- **May a run take more than twice as long as it did without B's copies, if B is much more work than
  A?** The ticket allows twice, and most runs take 1.6 to 1.8 times as long. But B's donors are now
  drawn five times for every one time before, and the ticket fixes those trials. So it's about twice
  for 2,000 visitors at 0.001% against 50%, and four times for 200,000 at 0.01% against 50% with 60
  sizes, or for one size on A against 300 on B. For now, the limit on B's copies comes before time.

## Rules that must always hold
1. Every visitor sees exactly one page, and gives at most once.
2. An experiment stops on the same day, with the same verdict, as it would in a plain run by itself.
3. A stopped experiment's verdict never changes.
4. A rule is recommended only if it stays under the false winner limit on copies of A and on copies
   of B, in trials that weren't used to tune it.
5. Simulated visitors give as often and as much as staff said they do, huge gifts included.
6. The same command prints the same report, on any number of cores. It does in later versions too,
   except where a ticket changes the answer.
7. Staff who go by the printed steps alone decide as the rehearsed trials did.
8. Swapping the two pages changes no rule's threshold, nor either of its columns of false winners.
9. Every gift that staff list is counted, or the command is refused.

## Other rules that a user would notice
- Every day has the same number of visitors, and nobody comes back.
- B's visitors are rounded down, but each page gets at least one a day.
- A lead that's exactly on a threshold may round to either side of it.
- If the pages raise exactly the same, any winner is wrong and nothing is lost.
- Among safe rules that lose the same, the one that takes the fewest days is recommended.
- Capped rules are left out if no gift is above the cap.
- The report warns if the recommended rule crowns the better page less than half the time, or if its
  threshold is 0.
- The table's percentages have two places, so under a limit below 0.01%, a safe rule and an unsafe
  one can both show 0.00%.
- If an option other than `--gifts` or `--gifts-b` is repeated, the last one counts.
- A run exits with 0 even if it recommends no rule, with 2 for a wrong option, and with 1 if the
  report couldn't be written.
- Amounts have two decimal places and go up to a billion, as does a page's total count of gifts.
  Percentages have four places. `--help` has the other ranges, which keep the counters from
  overflowing.
