# fewcalls
A frozen sequence that gives the summary of any range in at most a chosen number of combining calls. It's for operations that are costly and can't be undone, such as multiplying matrices or merging large summaries. The combining function has to be associative. It needs no inverse and no identity, and its order may matter.

Add it to a Stet project with `stet add PATH/TO/THIS/FOLDER me/fewcalls`.

```stet
import me/fewcalls { Plan }

fn then(left: Text, right: Text) -> Text { left + right }

fn main() {
  items: List<Text> = ["a", "b", "c", "d", "e", "f"]

  // Nothing is combined yet, so you can see the cost first.
  plan = Plan.new(items.size, :calls(1))
  Console.print("{plan.stored()} stored results")  // 4 stored results

  letters = plan.build(items, then)
  Console.print(letters.summary(1, 5))  // bcde
  for piece in letters.pieces(1, 5) {
    Console.print("{piece.start}..{piece.end} is {piece.summary}")  // 1..3 is bc, 3..5 is de
  }
}
```
demo/main.stet is a longer program, which multiplies matrices.

| Call | What it does |
|-|-|
| `Plan.new(size, :calls(n))` | Plans for at most n calls a query, with the least storage that it can find. |
| `Plan.new(size, :stored(n))` | Plans for at most n stored results, with the fewest calls that it can find. That means the lowest `max_calls()`. |
| `Lengths.new(shortest: s, longest: l)` | The lengths of range to plan for, as the argument after the limit in `Plan.new` or `Ranges.new`. Either may be left out. |
| `plan.shortest()`, `plan.longest()` | The lengths that it answers. The longest is never above the number of items. |
| `is_cycle: true` | Lets a range run past the end and round to the start, as a last argument of `Plan.new` or `Ranges.new`. |
| `plan.is_cycle()` | Whether you asked for that. |
| `plan.stored()` | Exactly how many results will be stored, besides the items. |
| `plan.max_calls()` | No query makes more combining calls than this. It's only a ceiling, and may be far above any query. |
| `plan.calls_to_build()` | Exactly how many combining calls building will make. |
| `plan.build(items, combine)` | Makes the `Ranges`. It fails with `WrongSize` unless there are `plan.size()` items. |
| `Ranges.new(items, combine, limit)` | Plans and builds in one step. |
| `ranges.summary(start, end)` | The summary of the items from start up to, but not including, end. |
| `ranges.pieces(start, end)` | The items and stored results that `summary` combines, in order. It borrows them, and combines nothing. |
| `ranges.items()`, `ranges.plan` | The items, and the plan that it was built by. |

- `summary` and `pieces` fail with `BadRange` if the range is empty, backward or outside the items, or else if its length wasn't planned for. In that last case, `problem.missed_length()` is the plan's shortest or longest. Its `size` is always the number of items. In a cycle, a range is outside the items only if its start is.
- `Lengths.new` fails with `BadLengths` if a length is below 1, or the shortest is above the longest. A shortest above the number of items is allowed, and that plan stores nothing and refuses every range.
- `combine` is kept, so it's a named function, which may have some arguments filled in, as in `multiply(_, _, modulus)`. It can't fail or use ports.
- Float arithmetic is only nearly associative, so its summaries may round differently than a left-to-right loop does.
- Building combines ranges that you may never ask for, and groups them in its own way. So a function that can overflow may panic where a left-to-right loop wouldn't.
- Planning is quick for any sequence that fits in memory, but can take seconds or minutes from about 2^40 items.
- Every limit can be met, except `:calls(0)` when the ranges of two items up to the longest are more than an Int can count. That fails with `TooManyResults`, and with no lengths it's over 2^32 items, or about 3 billion in a cycle. It fails even if a shortest length would leave most of those out.

## A rolling window
If you'll only ask about some lengths of range, say so, and less is stored. Lengths count items, and include both ends.

```stet
import me/fewcalls { BadRange, Lengths, Ranges }

fn add(left: Int, right: Int) -> Int { left + right }

fn main() {
  visits = List.filled_by(10_000, minute => minute / 1000)
  day = Lengths.new(shortest: 1440, longest: 1440)
  days = Ranges.new(visits, add, :calls(1), day)

  // It stores 17,188 results. Without the lengths, that would be 103,644.
  Console.print("{days.plan.stored()} stored results, {days.plan.max_calls()} call a query")

  var busiest = 0, most = 0
  for start in 0..=days.items().size - 1440 {
    total = days.summary(start, start + 1440)
    if total > most { (busiest, most) = (start, total) }
  }

  Console.print("the busiest day began at minute {busiest}, with {most} visits")

  // the range 0..60 is too short: the plan's shortest is 1440
  _ = days.summary(0, 60) catch BadRange(problem) { Console.print("{problem}") }
}
```

## A range that wraps
If your items are a cycle, say so, with either kind of limit, and with lengths or without. In a cycle of n items, a range starts at any of 0 to n − 1, and may end beyond n. Position n is item 0 again, n + 1 is item 1, and so on. A range goes round once at most, and a longer one is refused as too long.

```stet
import me/fewcalls { BadRange, Ranges }

fn add(left: Int, right: Int) -> Int { left + right }

fn main() {
  // A bus leaves every ten minutes, all day and all night.
  buses = List.filled_by(1440, minute => if minute % 10 == 0 { 1 } else { 0 })
  day = Ranges.new(buses, add, :calls(1), is_cycle: true)

  // The night shift is from 22:00 to 06:00, and its pieces are numbered as it is.
  Console.print("{day.summary(1320, 1800)} buses at night")  // 48 buses at night
  for piece in day.pieces(1320, 1800) {
    // 1320..1440 has 12, 1440..1800 has 36
    Console.print("{piece.start}..{piece.end} has {piece.summary}")
  }

  // the range 1320..2761 is too long: the plan's longest is 1440
  _ = day.summary(1320, 2761) catch BadRange(problem) { Console.print("{problem}") }
}
```
Your limit covers the ranges that wrap too. The items are kept once, and `plan.size()` and `items()` still report those n.

## What it costs
The builder picks evenly spaced dividing points, and stores the summaries that run outward from each. It then does the same inside the blocks between them, and for the row of the blocks' totals. With calls to spare, a level keeps only its totals. It tries many spacings on each level, and keeps the smallest. For a million items:

| Calls a query | 0 | 1 | 2 | 3 | 4 | 8 | 30 | 1,000 |
|-|-:|-:|-:|-:|-:|-:|-:|-:|
| Stored results for each item | 500,000 | 17.0 | 6.0 | 3.2 | 2.4 | 1.1 | 0.16 | 0.002 |

With lengths, it leaves out many of the results that only shorter or longer ranges would use. A million items then store this many million results:

| Lengths | 1 call | 2 calls | 3 calls |
|-|-:|-:|-:|
| Any | 17.0 | 6.0 | 3.2 |
| Up to 60 | 5.0 | 2.7 | 1.9 |
| 60 to 1,440 | 6.9 | 2.4 | 2.0 |
| Exactly 1,440 | 2.0 | 2.0 | 2.0 |
| 1,000 or more | 10.0 | 2.6 | 2.0 |
| 999,000 or more | 0.002 | 0.002 | 0.002 |

- With no calls, it stores at most one result for each allowed range, and two more for each item, or four in a cycle. The extra ones are what the shortest ranges are made from.
- With a call or more, no cycle, and a shortest above half the items, it stores at most two results for each position where an allowed range can start.
- Some results may still go unused by any query, and that can be more than half of them. With no calls, the rolling day above stores 25,744 results, and uses 8,561.

A cycle also stores the summaries that run outward from the point where its last item meets its first. If it's cheaper, it allows each side of that point half the calls instead. For a cycle of a million items:

| Calls a query | 0 | 1 | 2 | 3 | 4 | 8 | 30 | 1,000 |
|-|-:|-:|-:|-:|-:|-:|-:|-:|
| Stored results for each item | 999,999 | 19.0 | 8.0 | 5.2 | 4.4 | 3.1 | 0.52 | 0.005 |

Planning that many takes some 20 ms at most, or up to about 100 ms with lengths. Besides your own function's time, building takes some tens of nanoseconds a result, and a query of a few calls takes under a microsecond.

### The ceiling on calls
`max_calls()` is only a ceiling, and may be far above what any query takes, with lengths or without. Wherever a plan is said to have the "fewest calls", that means the lowest ceiling, so it isn't always the plan whose queries make the fewest.

| Items | Limit | `max_calls()` | The costliest query |
|-|-|-:|-:|
| 10,000, with a length of exactly 1,440 | `:stored(19)` | 954 | 487 |
| The same | `:stored(25)` | 742 | 699 |
| A cycle of 29 | `:stored(7)` | 21 | 14 |

### The calls to build
A plan isn't chosen by its calls to build, so giving lengths or raising a limit can raise them. A cycle of 5,505 items with `:calls(14)` builds in 8,284 calls, and with lengths of 2,379 to 2,697 it takes 11,607. A thousand items build in 1,534 with `:calls(5)`, and in 1,667 with `:calls(6)`. You can see them first, in `plan.calls_to_build()`, before anything is combined.

### A query's memory
While it runs, `summary` takes about 24 bytes for each piece, whatever your type of item is, and besides the summaries that your function makes. `pieces`, or a range that wraps, can take twice that. A query has at most `max_calls() + 1` pieces, so the ceiling on calls bounds its memory, and a limit on storage doesn't count it.

So the tightest limit on storage can need the most memory. 100 million one-byte items with `:stored(0)` build in about 100 MB, and one summary of them all takes the program to about 2.5 GB. With `:stored(1000)`, it takes 108 MB.

## What's proved
These hold with any combining function, in a cycle or not, whenever the package returns an answer or a failure. A "call" is a call of your combining function.
- A summary is what the range's items give under some way of bracketing them. So each is used once and in order, and no other is. For a range that wraps, those are the items from its start to the last, and on from the first.
- If the function is associative, that's what combining them from left to right gives. A sum of Ints can overflow, so it isn't associative, but it's proved separately to give the exact total.
- A range's pieces cover it in order, with no gap or overlap. There are at most `max_calls() + 1`, and each holds the summary of its own range.
- A summary is what the listed pieces give when they're combined from left to right, and it takes one call fewer than there are pieces.
- No query makes more calls than `max_calls()`, and a plan keeps to the limit that you gave it.
- Planning combines nothing, and nor does a build or a query that's refused. `plan.build` and `Ranges.new` store exactly `stored()` results, in exactly `calls_to_build()` calls. That's at most one call for each result, and one more for each item.
- With `:calls(1)` or more, at most log2(size) results are stored for each item, or in a cycle two more than that.
- Planning, building and querying fail just in the cases that are listed under the first table. So every range of a planned length is answered, wherever it starts, and any other is refused with no call. Unless you ask for a cycle, a range that ends beyond the items is refused.
- Giving lengths never stores more under a limit on calls, never raises `max_calls()` under a limit on storage, and never makes planning fail.
- `max_calls()` is below the longest length, unless there are no items. Nothing is stored if the limit on calls is the longest less one, or more, or if the shortest is above the number of items.
- With `:calls(0)`, at most one result is stored for each allowed range, and two more for each item, or four in a cycle. Nor is it ever more than one for each range of two items up to the longest.
- With no cycle, a shortest above half the items, and `:calls(1)` or more, at most two results are stored for each position where an allowed range can start. A limit on storage with that much room gets a `max_calls()` of 1 at most, and only stores more than that if it's 0.

The package always does return an answer or a failure, unless your function panics or never ends, or memory runs out. The package's own code can't panic, and its recursions have a limited depth.

### Where the proofs stop
- The code is the same for every type of item, but the proofs are checked for a few: Int, Text, an optional, a tree and a record that holds a function, each with any combining function.
- The proofs count the calls of `Operation.apply`, and proved.stet shows for one function that each calls it once, with the values in order. That nothing else calls your function is only tested.
- `max_calls()` is only proved to be a ceiling, and it may be far above any query.
- A query's memory is only measured.
- Nothing checks that your function is associative. For the proofs, that includes its panics: if one way to group three values overflows, so does the other.

`stet add` can take most of a minute, since it proves the planner's and the routes' guards again. It then reports 15 unproved guards. Those are in the generic code, and never_panics.stet proves for those few types that they can't fail. For your own type they're checked at run time, so that your release has nothing to prove. To have them proved too, write `must not panic` at the top of your main file. That covers your function as well.

If your function itself queries a `Ranges` of the same type of item, the prover sees a recursion that may never end. The program still runs and releases, but not with `must not panic`, or with a proof that relies on the package's claims.

### Only tested
- The storage is as small as the tables say. For the same lengths, allowing more calls never stores more, and a limit on storage gets the lowest `max_calls()` of any limit on calls that would fit in it.
- The storage isn't always the least possible. For a short sequence it can be two or three times that, and with `:calls(0)` and a shortest of nearly all the items, over a thousand times.
- With `:calls(1)`, a cycle too stores at most log2(size) results for each item.
- Which message a failure has, and the numbers in it.
- Another project can add the package, release a program that uses it, and prove its claims for a type of its own (test/imported.sh and test/any_item.sh).
