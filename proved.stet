// This file is only here for its proofs, and the package's users can't import it.

import ./fewcalls { Lengths, Limit, Plan, Ranges }
import ./operation { Bracketing, Operation }

// The package's claims count and describe the calls of `apply`. This shows that each of those is
// one call of the user's function, with the values in the same order.
pub fn difference(left: Int, right: Int) -> Int {
  claim subtract.calls.size == 1
  claim result == left - right

  Operation<Int>.new(subtract_by_name).apply(left, right)
}

// A test only records the calls that are made by name, so the stored function passes its work on.
fn subtract_by_name(left: Int, right: Int) -> Int { subtract(left, right) }

fn subtract(left: Int, right: Int) -> Int { left - right }

// Giving lengths never costs more storage for a limit on calls, or a higher ceiling for a limit on
// storage. Nor does it make planning fail.
pub fn lengths_cost_no_more(size: Size, limit: Limit, lengths: Lengths, is_cycle: Bool) -> Bool {
  claim succeeds and result

  whole = Plan.new(size, limit, Lengths.all(), is_cycle) catch _ { return true }
  narrow = Plan.new(size, limit, lengths, is_cycle)
  match limit {
    :calls(_) => narrow.stored() <= whole.stored()
    :stored(_) => narrow.max_calls() <= whole.max_calls()
  }
}

// The summary of a range never comes from an item outside it, and never overlooks one inside it.
// This is said without the package's own terms, and shows that its claims about associative
// functions do apply to a real one.
pub fn highest(items: [Int], limit: Limit, start: Int, end: Int) -> Int {
  claim if 0 <= start < end <= items.size <= 1 << 32 { succeeds }
  claim if succeeds { is_highest(result, items, start, end) }

  ranges = Ranges<Int>.new(items, higher, limit)

  // This is the condition that the package's claims have.
  prove taking_higher().is_associative()
  summary = ranges.summary(start, end)
  proof fold_is_highest(taking_higher(), items, start, end)
  summary
}

fn higher(left: Int, right: Int) -> Int { max(left, right) }

fn taking_higher() -> Operation<Int> { Operation<Int>.new(higher) }

spec fn is_highest(value: Int, items: [Int], start: Int, end: Int) -> Bool {
  0 <= start < end <= items.size
    and (every at in start..end { items[at] <= value })
    and any at in start..end { items[at] == value }
}

proof fn fold_is_highest(operation: Operation<Int>, items: [Int], start: Int, end: Int) {
  require identical(operation, taking_higher()), 0 <= start < end <= items.size
  decreases end - start
  claim operation.fold(items, start, end) is some(value) and is_highest(value, items, start, end)

  if end > start + 1 { fold_is_highest(operation, items, start, end - 1) }
}

// A sum of Ints can overflow, so it isn't associative. Even so, a summary that's returned is the
// exact total of its range.
pub fn total(items: [Int], limit: Limit, start: Int, end: Int) -> Int {
  claim if 0 <= start < end <= items.size <= 1 << 32 { succeeds }
  claim if succeeds {
    0 <= start < end <= items.size and result == items[start..end].sum()
  }

  summary = Ranges<Int>.new(items, add, limit).summary(start, end)
  prove every bracketing: Bracketing {
    if adding().evaluate(bracketing, items, start, end) is some(value) {
      value == items[start..end].sum()
    }
  } by {
    bracketing_is_total(bracketing, adding(), items, start, end)
  }

  summary
}

// So is one in a cycle. A range that wraps has the items from its start to the last, and on from
// the first, each once.
pub fn cycle_total(items: [Int], limit: Limit, start: Int, end: Int) -> Int {
  spec size = items.size
  claim if 0 <= start < size <= 1 << 31 and start < end <= start + size { succeeds }
  claim if succeeds { 0 <= start < size and start < end <= start + size }
  claim if succeeds and end <= size { result == items[start..end].sum() }
  claim if succeeds and end > size { result == items[start..].sum() + items[..end - size].sum() }

  summary = Ranges<Int>.new(items, add, limit, is_cycle: true).summary(start, end)
  spec twice = items + items
  prove every bracketing: Bracketing {
    if adding().evaluate(bracketing, twice, start, end) is some(value) {
      value == twice[start..end].sum()
    }
  } by {
    bracketing_is_total(bracketing, adding(), twice, start, end)
  }

  prove if end <= size { twice[start..end] == items[start..end] }
  prove if end > size { twice[start..end] == items[start..] + items[..end - size] }
  summary
}

// Unless a cycle is asked for, a range that ends beyond the items is refused.
pub fn beyond_the_end(items: [Int], limit: Limit, lengths: Lengths, start: Int, end: Int) -> Int {
  claim if end > items.size { fails }

  Ranges<Int>.new(items, add, limit, lengths).summary(start, end)
}

fn add(left: Int, right: Int) -> Int { left + right }

fn adding() -> Operation<Int> { Operation<Int>.new(add) }

proof fn bracketing_is_total(
  bracketing: Bracketing,
  operation: Operation<Int>,
  items: [Int],
  start: Int,
  end: Int,
) {
  require identical(operation, adding())
  claim if operation.evaluate(bracketing, items, start, end) is some(value) {
    value == items[start..end].sum()
  }

  if bracketing is :pair(left, middle, right) {
    bracketing_is_total(left, operation, items, start, middle)
    bracketing_is_total(right, operation, items, middle, end)
  }
}
