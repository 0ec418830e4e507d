// Like proved.stet, this is only here for its proofs. It's apart because its function can panic.

import ./fewcalls { Limit, Ranges }
import ./operation { Operation }

// A sum of Ints can overflow, so it isn't associative. Even so, a summary that's returned is the
// exact total of its range.
pub fn total(items: [Int], limit: Limit, start: Int, end: Int) -> Int {
  claim if 0 <= start < end <= items.size <= 1 << 32 { succeeds }
  claim if succeeds {
    0 <= start < end <= items.size and result == items[start..end].sum()
  }

  summary = Ranges<Int>.new(items, add, limit).summary(start, end)
  proof grouping_is_total(adding(), summary, items, start, end)
  summary
}

fn add(left: Int, right: Int) -> Int { left + right }

fn adding() -> Operation<Int> { Operation<Int>.new(add) }

proof fn grouping_is_total(
  operation: Operation<Int>,
  value: Int,
  items: [Int],
  start: Int,
  end: Int,
) {
  require identical(operation, adding()), 0 <= start < end <= items.size
  decreases end - start
  claim if operation.groups(value, items, start, end) { value == items[start..end].sum() }

  prove every middle in start + 1..end {
    every left: Int {
      every right: Int {
        if operation.groups(left, items, start, middle)
            and operation.groups(right, items, middle, end) {
          left + right == items[start..end].sum()
        }
      }
    }
  } by {
    grouping_is_total(operation, left, items, start, middle)
    grouping_is_total(operation, right, items, middle, end)
  }
}
