// The lengths of range that a plan or a layout has to answer.

must not panic

pub type Length = Int where it >= 1

// Both ends are included. Once they're narrowed to a row, the longest may be below the shortest,
// and then no range is allowed.
pub type Lengths { pub readonly shortest: Int, pub readonly longest: Int }
  where shortest >= 1, longest >= 0

pub data BadLengths { shortest: Int, longest: Int? }

BadLengths is Shown {
  fn text(self) -> Text {
    upper = if @longest is some(longest) { "to {longest}" } else { "up" }
    reason = if min(@shortest, @longest else 1) < 1 {
      "a length can't be below 1"
    } else {
      "the shortest is above the longest"
    }

    "can't plan for lengths from {@shortest} {upper}: {reason}"
  }
}

// Ranges of from `shortest` to `longest` items. Either may be left out.
pub fn Lengths.new(shortest: Int = 1, longest: Int? = none) -> Lengths fails BadLengths {
  claim fails == (shortest < 1 or (longest is some(given) and given < shortest))
  claim if succeeds {
    result.shortest == shortest and result.longest == (longest else Int.max_value())
  }

  upper = longest else Int.max_value()
  if not (1 <= shortest <= upper) { fail BadLengths { shortest, longest } }
  Lengths { shortest, longest: upper }
}

pub fn Lengths.all() -> Lengths { Lengths { shortest: 1, longest: Int.max_value() } }

internal fn Lengths.allows(self, length: Int) -> Bool { @shortest <= length <= @longest }

// No range is longer than its row.
internal fn Lengths.within(self, size: Size) -> Lengths {
  Lengths { shortest: @shortest, longest: min(@longest, size) }
}

// The two parts of a range that's split may be shorter than the shortest.
internal fn Lengths.and_shorter(self) -> Lengths { Lengths { shortest: 1, longest: @longest } }

// The most units in any range that's allowed in a row, or 0 if none is.
internal fn Lengths.most_units(self, size: Size) -> Size {
  if @shortest <= min(@longest, size) { min(@longest, size) } else { 0 }
}

// How many whole blocks of this width a range may cover, if it covers any.
internal fn Lengths.in_blocks(self, width: Length) -> Lengths {
  Lengths { shortest: 1, longest: @longest / width }
}

// How many ranges of these lengths start before a position, among this many items.
internal spec fn Lengths.ranges_before(self, position: Int, size: Int, is_cycle: Bool) -> Int {
  decreases position
  claim result >= 0

  if position <= 0 { return 0 }
  start = position - 1
  longest = min(@longest, if is_cycle { size } else { size - start })
  @ranges_before(start, size, is_cycle) + max(longest - @shortest + 1, 0)
}

proof fn Lengths.ranges_rise(self, less: Int, more: Int, size: Int, is_cycle: Bool) {
  about @ranges_before(less, size, is_cycle), @ranges_before(more, size, is_cycle)

  decreases more

  claim if less <= more {
    @ranges_before(less, size, is_cycle) <= @ranges_before(more, size, is_cycle)
  }

  if less < more and more > 0 { @ranges_rise(less, more - 1, size, is_cycle) }
}

// The same count in closed form. With no cycle, each of the last few starts has one range fewer
// than the start before it.
internal proof fn Lengths.counts_ranges(self, position: Int, size: Int, is_cycle: Bool) {
  decreases position

  spec longest = min(@longest, size)
  spec starts = if is_cycle { position } else { min(position, size - @shortest + 1) }
  spec cut_short = if is_cycle { 0 } else { max(starts - 1 + longest - size, 0) }
  claim if position >= 0 and @shortest <= longest {
    2 * @ranges_before(position, size, is_cycle)
      == 2 * starts * (longest - @shortest + 1) - cut_short * (cut_short + 1)
  }

  if position > 0 { @counts_ranges(position - 1, size, is_cycle) }
}
