# Reviews

## 2027-01-09, at f1eb218
I found no wrong summary or piece, no broken limit and no panic in the package's own code. There's one bug, and it's in what a plan costs.

### Bug: with no calls, a shortest length saves nothing
- **Input:** README.md's rolling day with no calls: `Plan.new(10_000, :calls(0), Lengths.new(shortest: 1440, longest: 1440))`, built and asked for every window.
- **Right answer:** a small multiple of the 8,561 windows. README.md says, under "What it costs", that with lengths the builder "leaves out the results that only shorter or longer ranges would use, though a few that it keeps may go unused".
- **What it did:** it stores 13,353,920 results, in as many calls, and the queries use 8,561 of them. With one call it stores 17,188.
  - A million items plan 1,437,963,920 results for 998,561 windows. A tenth of that many Ints took 1.1 GB to build.
  - A cycle of 1,440 with lengths of exactly 480 stores 689,760 results, and uses 1,440.
- The count is reported exactly, and is within the ceiling that the ticket on lengths set for `:calls(0)`. So if the owner accepts the cost, it's that sentence of README.md that is wrong.

### For the owner to decide
- **`max_calls()` can be about twice what any query takes.** NOTES.md says that the costliest query "may be a few calls under it". For the same rolling day, `:calls(1000)` reports 954 calls, and the costliest window takes 487. `:stored(20)` reports 910, and takes 531, though the first plan stores only 19 results. So "the fewest calls" is true of the reported ceiling, and not of the calls that are made. No limit is exceeded.

### What I tried
All of it ran from callers that aren't committed.
- Every allowed range's summary, pieces and calls, for 85,000 random plans of up to 400 items, with both kinds of limit, with lengths, and with a cycle or without.
- That more calls never store more, and that a limit on storage gets the lowest ceiling that fits: every pair of lengths for up to 56 items, and 17,000 random cases of up to about 3,000.
- 20,000 plans with no cycle cost just what they did before cycles were added.
- README.md's three tables are right. A cycle with one call stays within log2(size) for every size below 30,000.
- The slowest plan that I found took 87 ms for a million items, 3 s for a billion and 63 s for 2^40. Queries on a cycle of a million took 0.13 µs each, with three calls.
- Releases from another project, whose items were empty records, Bools, u8, i128, tuples, Sets, Frozen, Box, Decimal, nested optionals, 160 KB arrays, types with claims, and `Ranges` themselves. One had `must not panic` with lengths and a cycle, and one queried from several tasks at once.
- The gaps that README.md names behave as it says. Summing `[-max, max, max, -max]` with `:calls(0)` overflows in the build, and a million items with `:calls(0)` end the program at once for lack of memory. The owner has accepted both. Floats round by the limit: `[1e16, 1, 1, 1, 1, -1e16]` sums to 4 with one call, and to 0 in a loop.

## 2027-01-09, a second look, at 79311f6
Again I found no wrong summary or piece, no broken limit and no panic. There's one bug. It's against the same sentence of README.md as the one above, but it happens with calls to spare.

### Bug: when the shortest length is most of the items, most results are never used
- **Input:** `Plan.new(1_000_000, :calls(1), Lengths.new(shortest: 999_000))`, built and asked for every allowed range.
- **Right answer:** about 2,002 stored results, which are all that its own queries use. README.md says that results which only shorter ranges would use are left out, "though a few that it keeps may go unused". Its one warning of a far larger gap is for `:calls(0)`.
- **What it did:** it stores 999,998 results, which is 500 times as many. With lengths of exactly 999,000, limits of 1, 2, 3 and 8 calls all store that many.
  - Everyday sizes show it too. A rolling 365 days over 400 stores 398 and uses 72. A rolling 9,000 over 10,000 stores 9,998 and uses 2,002.
  - Under a limit on storage, it costs calls. The million with lengths of exactly 999,000 and `:stored(2002)` has room for all that one call needs, but takes up to 837 calls a query, and uses 60 of its 2,001 results.
- The counts are reported exactly. The owner has accepted that storage needn't be the least possible, so if that covers this, it's the sentence that is wrong.

### For the owner to decide
- **Lengths can make a build take more calls.** A cycle of 5,505 with `:calls(14)` stores 8,280 results in 8,284 calls. With lengths of 2,379 to 2,697, it stores 7,941 in 11,607 calls, which is 40% more. No rule forbids it, but the ticket on lengths asked for them because each call is costly, and README.md doesn't warn of it.
- **A query's own memory isn't limited or reported.** `summary` takes about 24 bytes for each piece. 100 million u8 items with `:stored(0)` build in 95 MB, and one summary of them all takes the program to 2.4 GB. With `:stored(1000)` it stays near 100 MB. So the tightest limit on storage can need the most memory, and NOTES.md only says to look at `plan.stored()`.
- **A cycle's `max_calls()` is loose even with no lengths.** README.md only says so of lengths, and NOTES.md says "a few calls under". A cycle of 1,440 with `:stored(20)` reports 297 calls and takes at most 281. One of 29 with `:stored(7)` reports 21 and takes 14.
- **Narrower lengths can store more than wider ones.** 8,856 items with one call store 31,212 results for lengths of 971 to 2,347, and 27,654 for 971 to 2,494. The rule only compares with giving no lengths, so it holds.

### What I tried
All of it ran from callers that aren't committed.
- Which stored results any query uses, for some 140 plans with lengths and at least one call.
- 54,880 queries with starts, ends, lengths and limits out to the edges of Int and Size, in a cycle and not. Every summary and message was right.
- JavaScript and Wasm builds of a library that uses the package. Both got 288,608 ranges right, and they agree on 1,500 random plans and on where `:calls(0)` has too many results. A Python build answered and refused a wrapping range correctly.
- A release that has the package both directly and through another package. A generic wrapper with two types of item, under `must not panic` and `must only panic explicitly`. `stet prove deps` and `stet publish` pass too.
- A user's `stet run` and `stet test` with a million items, which take a second or two.
- Peak memory with 80 KB items is what the plan implies. An 80 MB argument that's filled in to `combine` isn't copied for each call. Changing the list or a summary afterward leaves the sequence alone.
- With no lengths and no cycle, a million items plan, build and answer as fast as before either was added, within this machine's noise.
- A `Plan` or a `Ranges` can't be a `const`, which the compiler says plainly. I couldn't try `stet verify`, whose checkers aren't installed here.
