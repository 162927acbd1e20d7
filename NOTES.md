# Notes

## Rules that must always hold
1. Every visitor sees exactly one page, and gives at most once.
2. An experiment stops on the same day, with the same verdict, as it would in a plain run by itself.
3. A stopped experiment's verdict never changes.
4. A rule is recommended only if it stays under the false winner limit on trials that weren't used
   to tune it.
5. Simulated visitors give as often and as much as staff said they do, huge gifts included.
6. The same command prints the same report, on any number of cores.
