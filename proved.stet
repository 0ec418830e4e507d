// This file is only here for its proofs, and the package's users can't import it.

// This covers the whole package. It can't go in fewcalls.stet, or each user's release would have to
// prove the store's guards again for its own type of item, which is slow and can fail.
must only panic explicitly

import ./fewcalls { Limit, Plan, Ranges }
import ./operation { Operation }

// Generic code is proved for the types that it's given. This gives it one that owns memory, with
// any combining function.
pub fn use_texts(take items: List<Text>, take combine: fn(Text, Text) -> Text, limit: Limit) {
  _ = Ranges.new(items, combine, limit).summary(0, items.size)
  _ = Plan.new(items.size, limit).build(items, combine).pieces(0, items.size).size
}

// The summary of a range never comes from an item outside it, and never overlooks one inside it.
// This is said without the package's own terms, and shows that its claims about associative
// functions do apply to a real one.
pub fn highest(items: [Int], limit: Limit, start: Int, end: Int) -> Int {
  claim if 0 <= start < end <= items.size <= 1 << 32 { succeeds }
  claim if succeeds { is_highest(result, items, start, end) }

  ranges = Ranges<Int>.new(items, higher, limit)

  // This is the condition that the package's claims have.
  prove taking_higher().is_associative()
  summary = ranges.summary(start, end)
  proof fold_is_highest(taking_higher(), items, start, end)
  summary
}

fn higher(left: Int, right: Int) -> Int { max(left, right) }

fn taking_higher() -> Operation<Int> { Operation<Int>.new(higher) }

spec fn is_highest(value: Int, items: [Int], start: Int, end: Int) -> Bool {
  0 <= start < end <= items.size
    and (every at in start..end { items[at] <= value })
    and any at in start..end { items[at] == value }
}

proof fn fold_is_highest(operation: Operation<Int>, items: [Int], start: Int, end: Int) {
  require identical(operation, taking_higher()), 0 <= start < end <= items.size
  decreases end - start
  claim operation.fold(items, start, end) is some(value) and is_highest(value, items, start, end)

  if end > start + 1 { fold_is_highest(operation, items, start, end - 1) }
}
