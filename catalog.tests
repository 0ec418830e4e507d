fn catalog(size: Size, shortest: Int, longest: Int, is_cycle: Bool = false) -> Catalog {
  Catalog.new(size, Lengths.new(shortest, longest), is_cycle) else panic("there's a catalog")
}

test "a catalog stores the allowed ranges, and the runs that the shortest are made from" {
  // The dividers are at 9 and 18. Their runs have 8 results each, but the last stops at 7.
  expect catalog(26, 10, 12).stored() == 48 + 31

  // A cycle has a third divider, at 27.
  expect catalog(26, 10, 12, is_cycle: true).stored() == 78 + 47

  // Two items need no run.
  expect catalog(10, 2, 3).stored() == 17
}

test "there's no catalog for single items, or for no ranges" {
  expect Catalog.new(10, Lengths.new(shortest: each(1, 11)), each(false, true)) is none
}

test "each allowed range has a slot of its own, in order, and the last is the last result" {
  (size, is_cycle) = (each(2..=14), each(false, true))
  for longest in 2..=size {
    for shortest in 2..=longest {
      ranges = catalog(size, shortest, longest, is_cycle)
      var slot = size - 1
      for start in 0..size {
        for end in start + shortest..=start + longest {
          expect ranges.allows(start, end) == (is_cycle or end <= size)
          if not ranges.allows(start, end) { continue }
          expect ranges.leg(start, end).slot > slot
          slot = ranges.leg(start, end).slot
        }
      }

      expect slot == size + ranges.stored() - 1
    }
  }
}
