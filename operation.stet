// The user's combining function.

pub type Operation<T: Owned + Copy> { combine: fn(T, T) -> T }

pub fn Operation.new(take combine: fn(T, T) -> T) -> Operation<T> { Operation { combine } }

// The field is private, so every combining call goes through here, where it can be counted.
pub fn Operation.apply(self, left: T, right: T) -> T { @combine(left, right) }

// What a call gives, or none if it panics or never ends, or if an earlier one did.
pub spec fn Operation.combined(self, left: T?, right: T?) -> T? {
  if left is some(a) and right is some(b) and @apply(a, b) returns value { return value }
  none
}

// How three values are grouped makes no difference.
pub spec fn Operation.is_associative(self) -> Bool {
  opaque

  every a: T? {
    every b: T? {
      every c: T? { @regroups(a, b, c) }
    }
  }
}

spec fn Operation.regroups(self, a: T?, b: T?, c: T?) -> Bool {
  identical(@combined(@combined(a, b), c), @combined(a, @combined(b, c)))
}

// What combining the items in start..end from left to right gives.
pub spec fn Operation.fold(self, items: [T], start: Int, end: Int) -> T? {
  require 0 <= start < end <= items.size
  decreases end - start

  if end == start + 1 { return items[start] }
  @combined(@fold(items, start, end - 1), items[end - 1])
}

// The value is what the items in start..end give under some way of bracketing them. So each of them
// is used once and in order, and no other is. This doesn't depend on what the operation does.
pub spec fn Operation.groups(self, value: T, items: [T], start: Int, end: Int) -> Bool {
  opaque

  decreases end - start
  claim if result { 0 <= start < end <= items.size }

  if not (0 <= start < end <= items.size) { return false }
  if end == start + 1 { return identical(value, items[start]) }
  any middle in start + 1..end {
    any left: T {
      any right: T {
        @groups(left, items, start, middle)
          and @groups(right, items, middle, end)
          and identical(@combined(left, right), some(value))
      }
    }
  }
}

// If the operation is associative, every grouping gives what combining from left to right does.
pub proof fn Operation.groups_fold(self, value: T, items: [T], start: Int, end: Int) {
  decreases end - start
  claim if @is_associative() and @groups(value, items, start, end) {
    identical(@fold(items, start, end), some(value))
  }

  if @is_associative() and 0 <= start < end <= items.size {
    prove every middle in start + 1..end {
      every left: T {
        every right: T {
          if @groups(left, items, start, middle) and @groups(right, items, middle, end) {
            identical(@combined(left, right), @fold(items, start, end))
          }
        }
      }
    } by {
      @groups_fold(left, items, start, middle)
      @groups_fold(right, items, middle, end)
      @folds_join(items, start, middle, end)
    }
  }
}

// The summaries of two ranges that meet combine into that of both.
proof fn Operation.folds_join(self, items: [T], start: Int, middle: Int, end: Int) {
  require @is_associative(), 0 <= start < middle < end <= items.size
  decreases end - middle
  claim identical(
    @combined(@fold(items, start, middle), @fold(items, middle, end)),
    @fold(items, start, end),
  )

  if middle < end - 1 {
    @folds_join(items, start, middle, end - 1)
    prove @regroups(@fold(items, start, middle), @fold(items, middle, end - 1), items[end - 1])
  }
}
