fn pivot(size: Size, shortest: Int) -> Pivot {
  Pivot.new(size, Lengths.new(shortest)) else panic("there's a pivot")
}

fn spans(pivot: Pivot, start: Int, end: Int) -> List<(Int, Int)> {
  pivot.route(start, end).map(leg => (leg.start, leg.end))
}

test "a range goes to the point, and on to its end" {
  expect spans(pivot(10, 7), 2, 10) == [(2, 7), (7, 10)]
  expect spans(pivot(10, 7), 0, 7) == [(0, 7)]
  expect (pivot(10, 7).stored(), pivot(10, 7).calls_to_build(), pivot(10, 7).max_calls())
    == (6, 8, 1)
}

test "a range of all the items is a single result" {
  expect (pivot(10, 10).stored(), pivot(10, 10).max_calls()) == (1, 0)
}

test "a pivot needs a shortest of over half the items, and a range to answer" {
  expect Pivot.new(10, Lengths.new(shortest: each(1, 5, 11))) is none
  expect Pivot.new(1, Lengths.all()) is none
}

test "every result of a pivot is used" {
  size = each(2..=15)
  for shortest in size / 2 + 1..=size {
    ranges = pivot(size, shortest)
    var slots = Set<Int>()
    for start in 0..=size - shortest {
      slots.extend(ranges.route(start, start + shortest).map(leg => leg.slot))
    }

    expect slots.count(slot => slot >= size) == ranges.stored()
  }
}
