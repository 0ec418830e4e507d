// The user's combining function.

pub type Operation<T: Owned + Copy> { combine: fn(T, T) -> T }

pub fn Operation.new(take combine: fn(T, T) -> T) -> Operation<T> { Operation { combine } }

// The field is private, so every combining call goes through here, where it can be counted.
pub fn Operation.apply(self, left: T, right: T) -> T { @combine(left, right) }

// What a call gives, or none if it panics or never ends, or if an earlier one did.
pub spec fn Operation.combined(self, left: T?, right: T?) -> T? {
  if left is some(a) and right is some(b) and @apply(a, b) returns value { return value }
  none
}

// How three values are grouped makes no difference.
pub spec fn Operation.is_associative(self) -> Bool {
  opaque

  every a: T? {
    every b: T? {
      every c: T? { @regroups(a, b, c) }
    }
  }
}

spec fn Operation.regroups(self, a: T?, b: T?, c: T?) -> Bool {
  identical(@combined(@combined(a, b), c), @combined(a, @combined(b, c)))
}

// What combining the items in start..end from left to right gives.
pub spec fn Operation.fold(self, items: [T], start: Int, end: Int) -> T? {
  require 0 <= start < end <= items.size
  decreases end - start

  if end == start + 1 { return items[start] }
  @combined(@fold(items, start, end - 1), items[end - 1])
}

// If the operation is associative, the value is the summary of the items in start..end.
pub spec fn Operation.summarizes(self, value: T, items: [T], start: Int, end: Int) -> Bool {
  0 <= start < end <= items.size
    and if @is_associative() { identical(@fold(items, start, end), some(value)) }
}

// If the operation is associative, the summaries of two ranges that meet combine into that of both.
pub spec fn Operation.joins_at(self, items: [T], start: Int, middle: Int, end: Int) -> Bool {
  if not (@is_associative() and 0 <= start < middle < end <= items.size) { return true }
  both = @combined(@fold(items, start, middle), @fold(items, middle, end))
  identical(both, @fold(items, start, end))
}

pub proof fn Operation.folds_join(self, items: [T], start: Int, middle: Int, end: Int) {
  decreases end - middle
  claim @joins_at(items, start, middle, end)

  if @is_associative() and 0 <= start < middle < end - 1 < items.size {
    @folds_join(items, start, middle, end - 1)
    prove @regroups(@fold(items, start, middle), @fold(items, middle, end - 1), items[end - 1])
  }
}
