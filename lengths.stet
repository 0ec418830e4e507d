// The lengths of range that a plan or a layout has to answer.

must not panic

pub type Length = Int where it >= 1

// Both ends are included. Once they're narrowed to a row, the longest may be below the shortest,
// and then no range is allowed.
pub type Lengths { pub readonly shortest: Int, pub readonly longest: Int }
  where shortest >= 1, longest >= 0

pub data BadLengths { shortest: Int, longest: Int? }

BadLengths is Shown {
  fn text(self) -> Text {
    upper = if @longest is some(longest) { "to {longest}" } else { "up" }
    reason = if min(@shortest, @longest else 1) < 1 {
      "a length can't be below 1"
    } else {
      "the shortest is above the longest"
    }

    "can't plan for lengths from {@shortest} {upper}: {reason}"
  }
}

// Ranges of from `shortest` to `longest` items. Either may be left out.
pub fn Lengths.new(shortest: Int = 1, longest: Int? = none) -> Lengths fails BadLengths {
  claim fails == (shortest < 1 or (longest is some(given) and given < shortest))
  claim if succeeds {
    result.shortest == shortest and result.longest == (longest else Int.max_value())
  }

  upper = longest else Int.max_value()
  if not (1 <= shortest <= upper) { fail BadLengths { shortest, longest } }
  Lengths { shortest, longest: upper }
}

pub fn Lengths.all() -> Lengths { Lengths { shortest: 1, longest: Int.max_value() } }

internal fn Lengths.allows(self, length: Int) -> Bool { @shortest <= length <= @longest }

// No range is longer than its row.
internal fn Lengths.within(self, size: Size) -> Lengths {
  Lengths { shortest: @shortest, longest: min(@longest, size) }
}

// The two parts of a range that's split may be shorter than the shortest.
internal fn Lengths.and_shorter(self) -> Lengths { Lengths { shortest: 1, longest: @longest } }

// The most units in any range that's allowed in a row, or 0 if none is.
internal fn Lengths.most_units(self, size: Size) -> Size {
  if @shortest <= min(@longest, size) { min(@longest, size) } else { 0 }
}

// How many whole blocks of this width a range may cover, if it covers any.
internal fn Lengths.in_blocks(self, width: Length) -> Lengths {
  Lengths { shortest: 1, longest: @longest / width }
}

// How many ranges of these lengths start before a position, among this many items.
internal spec fn Lengths.ranges_before(self, position: Int, size: Int, is_cycle: Bool) -> Int {
  decreases position

  if position <= 0 { return 0 }
  start = position - 1
  longest = min(@longest, if is_cycle { size } else { size - start })
  @ranges_before(start, size, is_cycle) + max(longest - @shortest + 1, 0)
}
