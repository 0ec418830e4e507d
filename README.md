# fewcalls
This Stet package holds a frozen sequence, and gives the summary of any range of it in at most a chosen number of combining calls. It does that by storing some results in advance. It's for operations that are costly and can't be undone, such as multiplying matrices or merging large summaries. Your combining function has to be associative. It needs no inverse and no identity, and its order may matter.

## Using it
Add it to your project with `stet add PATH/TO/THIS/FOLDER me/fewcalls`, which can take most of a minute. Then make a plan, build it from your items, and ask about ranges. Put this in src/main.stet, and `stet run` prints what its comments show.

```stet
import me/fewcalls { Plan }

fn then(left: Text, right: Text) -> Text { left + right }

fn main() {
  items: List<Text> = ["a", "b", "c", "d", "e", "f"]

  // Nothing is combined yet, so you can see the cost first.
  plan = Plan.new(items.size, :calls(1))
  Console.print("{plan.stored()} stored results")  // 4 stored results

  letters = plan.build(items, then)
  Console.print(letters.summary(1, 5))  // bcde
  for piece in letters.pieces(1, 5) {
    Console.print("{piece.start}..{piece.end} is {piece.summary}")  // 1..3 is bc, 3..5 is de
  }
}
```
demo/main.stet is a longer program, which multiplies matrices.

A plan has one of two limits. `:calls(n)` allows n calls a query, and gets the least storage that the planner finds. `:stored(n)` allows n stored results besides the items, and gets the lowest `max_calls()` that it finds. That number is only a ceiling: it may be far above what any query takes, so the plan with the lowest isn't always the one whose queries make the fewest calls.

| Call | What it does |
|-|-|
| `Plan.new(size, limit)` | Plans for that many items, and combines nothing. |
| `plan.stored()`, `plan.calls_to_build()` | Say exactly how many results building will store, and in how many calls. |
| `plan.max_calls()` | Gives the ceiling on a query's calls. |
| `plan.size()`, `plan.shortest()`, `plan.longest()`, `plan.is_cycle()` | Say what was planned for. The longest is never above the number of items. |
| `plan.build(items, combine)` | Makes the `Ranges`. |
| `Ranges.new(items, combine, limit)` | Plans and builds in one step. |
| `ranges.summary(start, end)` | Combines the items from start up to, but not including, end. |
| `ranges.pieces(start, end)` | Lists the items and stored results that `summary` combines, in order. It borrows them, and combines nothing. |
| `ranges.items()`, `ranges.plan` | Give the items, and the plan that it was built by. |

### Saying which ranges you'll ask about
If you'll only ask about some lengths, pass a `Lengths` after the limit, and less is stored. Lengths count items and include both ends, and either end may be left out.

```stet
import me/fewcalls { BadRange, Lengths, Ranges }

fn add(left: Int, right: Int) -> Int { left + right }

fn main() {
  visits = List.filled_by(10_000, minute => minute / 1000)
  day = Lengths.new(shortest: 1440, longest: 1440)
  days = Ranges.new(visits, add, :calls(1), day)

  // It stores 17,188 results. Without the lengths, that would be 103,644.
  Console.print("{days.plan.stored()} stored results, {days.plan.max_calls()} call a query")

  var busiest = 0, most = 0
  for start in 0..=days.items().size - 1440 {
    total = days.summary(start, start + 1440)
    if total > most { (busiest, most) = (start, total) }
  }

  Console.print("the busiest day began at minute {busiest}, with {most} visits")

  // the range 0..60 is too short: the plan's shortest is 1440
  _ = days.summary(0, 60) catch BadRange(problem) { Console.print("{problem}") }
}
```

If your items are a cycle, pass `is_cycle: true` last. In a cycle of n items, a range starts at any of 0 to n − 1, and may end beyond n, where position n is item 0 again. It goes round once at most, and a longer one is refused as too long. Your limit and any lengths cover these ranges too, and `plan.stored()` counts what they need. The items are kept once, so `plan.size()` and `items()` still report those n.

```stet
import me/fewcalls { BadRange, Ranges }

fn add(left: Int, right: Int) -> Int { left + right }

fn main() {
  // A bus leaves every ten minutes, all day and all night.
  buses = List.filled_by(1440, minute => if minute % 10 == 0 { 1 } else { 0 })
  day = Ranges.new(buses, add, :calls(1), is_cycle: true)

  // The night shift is from 22:00 to 06:00, and its pieces are numbered as it is.
  Console.print("{day.summary(1320, 1800)} buses at night")  // 48 buses at night
  for piece in day.pieces(1320, 1800) {
    // 1320..1440 has 12, 1440..1800 has 36
    Console.print("{piece.start}..{piece.end} has {piece.summary}")
  }

  // the range 1320..2761 is too long: the plan's longest is 1440
  _ = day.summary(1320, 2761) catch BadRange(problem) { Console.print("{problem}") }
}
```

### When a call fails
- `summary` and `pieces` fail with `BadRange` if the range is empty, backward or outside the items, or else if its length wasn't planned for. In that last case, `problem.missed_length()` is the plan's shortest or longest. Its `size` is always the number of items. In a cycle, a range is outside the items only if its start is.
- `plan.build` fails with `WrongSize` unless there are `plan.size()` items.
- `Lengths.new` fails with `BadLengths` if a length is below 1, or the shortest is above the longest. A shortest above the number of items is allowed, and that plan refuses every range.
- Every limit can be met, except `:calls(0)` when the ranges of two items up to the longest are more than an Int can count. That fails with `TooManyResults`, even if a shortest length would leave most of those out. With no lengths, it takes over 2^32 items, or about 3 billion in a cycle.

### Your combining function
- It's kept, so it has to be a named function, which may have some arguments filled in, as in `multiply(_, _, modulus)`. It can't fail or use ports.
- Nothing checks that it's associative. Float arithmetic only nearly is, so its summaries may round differently than a left-to-right loop does.
- Building combines ranges that you may never ask for, and groups them in its own way. So a function that can overflow may panic where a left-to-right loop wouldn't.

## What's proved
These hold with any combining function, in a cycle or not. A "call" is a call of that function.
- The package always returns an answer or a failure, unless your function panics or never ends, or memory runs out. Its own code can't panic, and its recursions have a limited depth.
- It fails just in the cases above. So every range of a planned length is answered, wherever it starts, and any other is refused. Planning makes no call, and nor does a build or a query that's refused.
- A summary is what the range's items give under some way of bracketing them, so each is used once and in order, and no other is. For a range that wraps, those are the items from its start to the last, and on from the first.
- If the function is associative, that's what combining them from left to right gives. Here that includes its panics: if one way to group three values overflows, so does the other. A sum of Ints doesn't meet that, but it's proved separately to give the exact total.
- A range's pieces cover it in order, with no gap or overlap, and each holds the summary of its own range. The whole range's summary is what they give when they're combined from left to right, in one call fewer than there are pieces.
- A plan keeps to your limit, and no query makes more calls than `max_calls()`. That's below the longest length, unless there are no items.
- A build stores exactly `stored()` results, in exactly `calls_to_build()` calls. That's at most one call for each result, and one more for each item.
- Giving lengths never stores more under a limit on calls, never raises `max_calls()` under a limit on storage, and never makes planning fail.

Storage has these proved bounds:
- Nothing is stored if the limit on calls is the longest less one, or more, or if the shortest is above the number of items.
- With `:calls(0)`, at most one result is stored for each allowed range, and two more for each item, or four in a cycle. Nor is it ever more than one for each range of two items up to the longest.
- With `:calls(1)` or more, at most log2(size) results are stored for each item, or in a cycle two more than that.
- With no cycle, a shortest above half the items, and `:calls(1)` or more, at most two results are stored for each position where an allowed range can start. A limit on storage with that much room gets a `max_calls()` of 1 at most, and only stores more than that if it's 0.

The code is the same for every type of item, but the proofs are checked for a few: Int, Text, an optional, a tree and a record that holds a function. `stet add` proves the planner's and the routes' guards again, and then reports 15 unproved guards in the generic code. never_panics.stet proves for those few types that they can't fail. For your own type they're checked at run time, so that your release has nothing to prove. To have them proved too, write `must not panic` at the top of your main file, which covers your function as well.

If your function itself queries a `Ranges` of the same type of item, the prover sees a recursion that may never end. The program still runs and releases, but not with `must not panic`, or with a proof that relies on the package's claims.

## What's only tested
- The proofs count the calls of `Operation.apply`, and proved.stet shows for one function that each calls it once, with the values in order. That nothing else calls your function is only tested.
- For the same lengths, allowing more calls never stores more, and a limit on storage gets the lowest `max_calls()` of any limit on calls that would fit in it.
- With `:calls(1)`, a cycle too stores at most log2(size) results for each item.
- Each failure has the right message, with the right numbers in it.
- Another project can add the package, release a program that uses it, and prove its claims for a type of its own (test/imported.sh and test/any_item.sh).
- The storage is as small as the tables below say. The times and the memory there are only measured.

## What it costs
The builder picks evenly spaced dividing points, and stores the summaries that run outward from each. It then does the same inside the blocks between them, and for the row of the blocks' totals. With calls to spare, a level keeps only its totals. The planner tries many spacings on each level, and keeps the smallest. A cycle also stores the summaries that run outward from where its last item meets its first, or if it's cheaper, allows each side of that point half the calls.

**Storage.** A million items store this many results for each item:

| Calls a query | 0 | 1 | 2 | 3 | 4 | 8 | 30 | 1,000 |
|-|-:|-:|-:|-:|-:|-:|-:|-:|
| With no cycle | 500,000 | 17.0 | 6.0 | 3.2 | 2.4 | 1.1 | 0.16 | 0.002 |
| In a cycle | 999,999 | 19.0 | 8.0 | 5.2 | 4.4 | 3.1 | 0.52 | 0.005 |

Giving lengths leaves out many of the results that only shorter or longer ranges would use. With no cycle, the million then store this many for each item:

| Lengths | 1 call | 2 calls | 3 calls |
|-|-:|-:|-:|
| Up to 60 | 5.0 | 2.7 | 1.9 |
| 60 to 1,440 | 6.9 | 2.4 | 2.0 |
| Exactly 1,440 | 2.0 | 2.0 | 2.0 |
| 1,000 or more | 10.0 | 2.6 | 2.0 |
| 999,000 or more | 0.002 | 0.002 | 0.002 |

The storage isn't always the least possible. For a short sequence it can be two or three times that, and with `:calls(0)` and a shortest of nearly all the items, over a thousand times. More than half of the results may go unused by any query. With no calls, the day of visits above stores 25,744 results and uses 8,561, since the others are only there to make those.

**A query's calls.** These plans show the gap between the ceiling and the costliest query:

| Items | Limit | `max_calls()` | The costliest query |
|-|-|-:|-:|
| 10,000, with a length of exactly 1,440 | `:stored(19)` | 954 | 487 |
| The same | `:stored(25)` | 742 | 699 |
| A cycle of 29 | `:stored(7)` | 21 | 14 |

**The calls to build.** A plan isn't chosen by these, so giving lengths or raising a limit can raise them. A cycle of 5,505 items with `:calls(14)` builds in 8,284 calls, and with lengths of 2,379 to 2,697 it takes 11,607. A thousand items build in 1,534 with `:calls(5)`, and in 1,667 with `:calls(6)`.

**Time.** Planning a million items takes some 20 ms at most, or up to about 100 ms with lengths. It's quick for any sequence that fits in memory, but can take seconds or minutes from about 2^40 items. Besides your own function's time, building takes some tens of nanoseconds a result, and a query of a few calls takes under a microsecond.

**Memory.** A build that needs more memory than there is ends the program, so look at `plan.stored()` first. While it runs, `summary` takes about 24 bytes for each piece, whatever your type of item is, and besides the summaries that your function makes. `pieces`, or a range that wraps, can take twice that. A query has at most `max_calls() + 1` pieces, and a limit on storage doesn't count them, so the tightest limit can need the most memory. 100 million one-byte items with `:stored(0)` build in about 100 MB, and one summary of them all takes the program to about 2.5 GB. With `:stored(1000)`, it takes 108 MB.

## Changing it
fewcalls.stet has all that users can call, and the top of strategy.stet is a map of the rest. NOTES.md has the rules that must always hold. Check a change with `stet prove --thorough`, and then `stet test --thorough --scripts`.
