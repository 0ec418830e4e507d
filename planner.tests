fn smallest(size: Size, max_pieces: Size, lengths: Lengths = Lengths.all()) -> Frozen<Layout> {
  var planner = Planner.new()
  planner.smallest(size, lengths, max_pieces)
    else panic("there's a layout for {size} and {max_pieces}")
}

test "a layout has the right size and keeps to its limit, and more pieces never store more" {
  var planner = Planner.new()
  for size in 0..=200 {
    var before = Int.max_value()
    for max_pieces in 1..=size + 1 {
      layout = planner.smallest(size, Lengths.all(), max_pieces) else panic("there's a layout")
      expect layout.size == size and layout.max_pieces <= max_pieces
      expect layout.stored <= before
      before = layout.stored
    }

    expect before == 0
  }
}

test "no pieces are enough for no units only" {
  var planner = Planner.new()
  expect planner.smallest(0, Lengths.all(), 0) is not none
    and planner.smallest(1, Lengths.all(), 0) is none
}

// With two pieces, the ranges across the middle force a result for all but two of the units, and
// each half has the same problem. So no layout of any kind stores less than this.
fn least_for_two_pieces(size: Int) -> Int {
  if size <= 2 { return 0 }
  size - 2 + least_for_two_pieces((size - 2) / 2) + least_for_two_pieces((size - 1) / 2)
}

test "two pieces store what halving does" {
  size = each(3, 10, 1000, 65_537)
  expect smallest(size, 2).stored == least_for_two_pieces(size)
}

// These bounds come from a separate script, and guard against a search that's become worse.
test "storage for a million units falls quickly as pieces are added" {
  (max_pieces, most) = each(
    (2, 16_951_500),
    (3, 6_020_000),
    (4, 3_198_000),
    (5, 2_359_000),
    (9, 1_104_000),
    (20, 332_000),
    (100, 31_500),
    (1000, 2300),
  )
  expect smallest(1_000_000, max_pieces).stored <= most
}

test "a cut whose totals would store nearly 2^63 results is passed over" {
  expect smallest(1 << 34, 7).stored < 1 << 35
}

test "for any lengths, a layout keeps to its limit, and more pieces never store more" {
  size = each(0, 1, 2, 3, 7, 12, 25, 60)
  var planner = Planner.new()
  for longest in 1..=size + 1 {
    for shortest in [1, (longest + 1) / 2, longest] {
      lengths = Lengths.new(shortest, longest)
      var before = Int.max_value()
      for max_pieces in 1..=longest {
        layout = planner.smallest(size, lengths, max_pieces) else panic("there's a layout")
        expect layout.size == size and layout.serves(lengths) and layout.max_pieces <= max_pieces
        expect layout.stored <= before
        before = layout.stored
      }

      expect before == 0
    }
  }
}

test "ranges of one length take two pieces, and under two results for each unit" {
  length = each(3, 4, 60, 1440, 499_999, 500_000, 1_000_000)
  expect smallest(1_000_000, 2, Lengths.new(length, length)).stored < 2_000_000
}

test "a row that's too short for any range needs no pieces" {
  expect smallest(10, 0, Lengths.new(shortest: 11)).stored == 0
}

fn smallest_cycle(size: Size, max_pieces: Size, lengths: Lengths = Lengths.all()) -> Scheme {
  var planner = Planner.new()
  planner.smallest_scheme(size, lengths, is_cycle: true, max_pieces: max_pieces)
    else panic("there's a scheme for {size} and {max_pieces}")
}

test "a cycle stores runs when pieces are few, and is split when they're many" {
  seams = [1, 2, 5, 100, 1000].map(max_pieces => smallest_cycle(1000, max_pieces).seam)
  expect seams == [:every_range, :runs, :runs, :split, :split]
}

test "for any lengths, a cycle keeps to its limit, and more pieces never store more" {
  size = each(1, 2, 3, 7, 12, 25, 60)
  for longest in 1..=size + 1 {
    for shortest in [1, (longest + 1) / 2, longest] {
      var before = Int.max_value()
      for max_pieces in 1..=longest {
        scheme = smallest_cycle(size, max_pieces, Lengths.new(shortest, longest))
        expect scheme.size() == size and scheme.max_pieces() <= max_pieces
        expect scheme.stored() <= before
        before = scheme.stored()
      }

      expect before == 0
    }
  }
}
