# Reviews

## 2027-01-09, at f1eb218
I found no wrong summary or piece, no broken limit and no panic in the package's own code. There's one bug, and it's in what a plan costs.

### Bug: with no calls, a shortest length saves nothing
- **Input:** README.md's rolling day with no calls: `Plan.new(10_000, :calls(0), Lengths.new(shortest: 1440, longest: 1440))`, built and asked for every window.
- **Right answer:** a small multiple of the 8,561 windows. README.md says, under "What it costs", that with lengths the builder "leaves out the results that only shorter or longer ranges would use, though a few that it keeps may go unused".
- **What it did:** it stores 13,353,920 results, in as many calls, and the queries use 8,561 of them. With one call it stores 17,188.
  - A million items plan 1,437,963,920 results for 998,561 windows. A tenth of that many Ints took 1.1 GB to build.
  - A cycle of 1,440 with lengths of exactly 480 stores 689,760 results, and uses 1,440.
- The count is reported exactly, and is within the ceiling that the ticket on lengths set for `:calls(0)`. So if the owner accepts the cost, it's that sentence of README.md that is wrong.

### For the owner to decide
- **`max_calls()` can be about twice what any query takes.** NOTES.md says that the costliest query "may be a few calls under it". For the same rolling day, `:calls(1000)` reports 954 calls, and the costliest window takes 487. `:stored(20)` reports 910, and takes 531, though the first plan stores only 19 results. So "the fewest calls" is true of the reported ceiling, and not of the calls that are made. No limit is exceeded.

### What I tried
All of it ran from callers that aren't committed.
- Every allowed range's summary, pieces and calls, for 85,000 random plans of up to 400 items, with both kinds of limit, with lengths, and with a cycle or without.
- That more calls never store more, and that a limit on storage gets the lowest ceiling that fits: every pair of lengths for up to 56 items, and 17,000 random cases of up to about 3,000.
- 20,000 plans with no cycle cost just what they did before cycles were added.
- README.md's three tables are right. A cycle with one call stays within log2(size) for every size below 30,000.
- The slowest plan that I found took 87 ms for a million items, 3 s for a billion and 63 s for 2^40. Queries on a cycle of a million took 0.13 µs each, with three calls.
- Releases from another project, whose items were empty records, Bools, u8, i128, tuples, Sets, Frozen, Box, Decimal, nested optionals, 160 KB arrays, types with claims, and `Ranges` themselves. One had `must not panic` with lengths and a cycle, and one queried from several tasks at once.
- The gaps that README.md names behave as it says. Summing `[-max, max, max, -max]` with `:calls(0)` overflows in the build, and a million items with `:calls(0)` end the program at once for lack of memory. The owner has accepted both. Floats round by the limit: `[1e16, 1, 1, 1, 1, -1e16]` sums to 4 with one call, and to 0 in a loop.
