// The user's combining function.

pub type Operation<T: Owned + Copy> { combine: fn(T, T) -> T }

pub fn Operation.new(take combine: fn(T, T) -> T) -> Operation<T> { Operation { combine } }

// The field is private, so every combining call goes through here, where it can be counted.
pub fn Operation.apply(self, left: T, right: T) -> T { @combine(left, right) }

// What a call gives, or none if it panics or never ends, or if an earlier one did.
pub spec fn Operation.combined(self, left: T?, right: T?) -> T? {
  if left is some(a) and right is some(b) and @apply(a, b) returns value { return value }
  none
}

// How three values are grouped makes no difference.
pub spec fn Operation.is_associative(self) -> Bool {
  opaque

  every a: T? {
    every b: T? {
      every c: T? { @regroups(a, b, c) }
    }
  }
}

spec fn Operation.regroups(self, a: T?, b: T?, c: T?) -> Bool {
  identical(@combined(@combined(a, b), c), @combined(a, @combined(b, c)))
}

// What combining the items in start..end from left to right gives.
pub spec fn Operation.fold(self, items: [T], start: Int, end: Int) -> T? {
  require 0 <= start < end <= items.size
  decreases end - start

  if end == start + 1 { return items[start] }
  @combined(@fold(items, start, end - 1), items[end - 1])
}

// A way of bracketing a range: a single item, or two parts that meet at a point.
pub spec type Bracketing = item | pair(Bracketing, Int, Bracketing)

// What the items in start..end give under this bracketing. It's none if the bracketing is of
// another range, or if a call doesn't return.
pub spec fn Operation.evaluate(
  self,
  bracketing: Bracketing,
  items: [T],
  start: Int,
  end: Int,
) -> T? {
  claim if result is not none { 0 <= start < end <= items.size }

  match bracketing {
    :item => if 0 <= start < items.size and end == start + 1 { some(items[start]) } else { none }
    :pair(left, middle, right) =>
      @combined(@evaluate(left, items, start, middle), @evaluate(right, items, middle, end))
  }
}

// The value is what the items in start..end give under some way of bracketing them. So each of them
// is used once and in order, and no other is. This doesn't depend on what the operation does.
//
// The `any` is over bracketings and not over values of T, which the prover can't do for every type.
pub spec fn Operation.groups(self, value: T, items: [T], start: Int, end: Int) -> Bool {
  opaque

  claim if result { 0 <= start < end <= items.size }

  any bracketing: Bracketing {
    identical(@evaluate(bracketing, items, start, end), some(value))
  }
}

// Names the bracketing that `groups` asks for.
proof fn Operation.groups_by(
  self,
  bracketing: Bracketing,
  value: T,
  items: [T],
  start: Int,
  end: Int,
) {
  claim if identical(@evaluate(bracketing, items, start, end), some(value)) {
    @groups(value, items, start, end)
  }
}

// Each item is a grouping of itself.
pub proof fn Operation.groups_items(self, items: [T]) {
  claim every at, item in items { @groups(item, items, at, at + 1) }

  prove every at, item in items { @groups(item, items, at, at + 1) } by {
    @groups_by(:item, item, items, at, at + 1)
  }
}

// The groupings of two ranges that meet combine into a grouping of both.
pub proof fn Operation.groups_join(
  self,
  left: T,
  right: T,
  items: [T],
  start: Int,
  middle: Int,
  end: Int,
) {
  claim if @groups(left, items, start, middle)
      and @groups(right, items, middle, end)
      and @combined(left, right) is some(value) {
    @groups(value, items, start, end)
  }

  if @combined(left, right) is some(value) {
    prove every first: Bracketing {
      every second: Bracketing {
        if identical(@evaluate(first, items, start, middle), some(left))
            and identical(@evaluate(second, items, middle, end), some(right)) {
          @groups(value, items, start, end)
        }
      }
    } by {
      @groups_by(:pair(first, middle, second), value, items, start, end)
    }
  }
}

// Where the items repeat, so do their groupings.
pub proof fn Operation.groups_again(self, value: T, items: [T], start: Int, end: Int) {
  claim if @groups(value, items + items, start, end) and end <= items.size {
    @groups(value, items + items, start + items.size, end + items.size)
  }

  prove every bracketing: Bracketing {
    if identical(@evaluate(bracketing, items + items, start, end), some(value))
        and end <= items.size {
      @groups(value, items + items, start + items.size, end + items.size)
    }
  } by {
    @evaluates_again(bracketing, items, start, end)
  }
}

proof fn Operation.evaluates_again(self, bracketing: Bracketing, items: [T], start: Int, end: Int) {
  claim if end <= items.size and @evaluate(bracketing, items + items, start, end) is some(value) {
    @groups(value, items + items, start + items.size, end + items.size)
  }

  size = items.size
  match bracketing {
    :item => if @evaluate(bracketing, items + items, start, end) is some(value) {
      @groups_by(:item, value, items + items, start + size, end + size)
    }
    :pair(left, middle, right) => {
      @evaluates_again(left, items, start, middle)
      @evaluates_again(right, items, middle, end)
      if @evaluate(left, items + items, start, middle) is some(first)
          and @evaluate(right, items + items, middle, end) is some(second) {
        @groups_join(first, second, items + items, start + size, middle + size, end + size)
      }
    }
  }
}

// If the operation is associative, every grouping gives what combining from left to right does.
pub proof fn Operation.groups_fold(self, value: T, items: [T], start: Int, end: Int) {
  claim if @is_associative() and @groups(value, items, start, end) {
    identical(@fold(items, start, end), some(value))
  }

  if @is_associative() and 0 <= start < end <= items.size {
    prove every bracketing: Bracketing {
      if @evaluate(bracketing, items, start, end) is some(found) {
        identical(@fold(items, start, end), some(found))
      }
    } by {
      @evaluates_fold(bracketing, items, start, end)
    }
  }
}

// The same, for one bracketing.
proof fn Operation.evaluates_fold(self, bracketing: Bracketing, items: [T], start: Int, end: Int) {
  require @is_associative()
  claim if @evaluate(bracketing, items, start, end) is some(found) {
    identical(@fold(items, start, end), some(found))
  }

  if bracketing is :pair(left, middle, right) and 0 <= start < middle < end <= items.size {
    @evaluates_fold(left, items, start, middle)
    @evaluates_fold(right, items, middle, end)
    @folds_join(items, start, middle, end)
  }
}

// The summaries of two ranges that meet combine into that of both.
proof fn Operation.folds_join(self, items: [T], start: Int, middle: Int, end: Int) {
  require @is_associative(), 0 <= start < middle < end <= items.size
  decreases end - middle
  claim identical(
    @combined(@fold(items, start, middle), @fold(items, middle, end)),
    @fold(items, start, end),
  )

  if middle < end - 1 {
    @folds_join(items, start, middle, end - 1)
    prove @regroups(@fold(items, start, middle), @fold(items, middle, end - 1), items[end - 1])
  }
}
