import ./samples { RouteChecker, Sketch, bare, divided, every_range }

fn spans(layout: Layout, start: Int, end: Int) -> List<(Int, Int)> {
  route(layout, start, end).map(leg => (leg.start, leg.end))
}

test "a range goes to a divider, along the totals, and on to its end" {
  // The dividers are at 2, 6 and 10.
  layout = divided(bare(1), bare(2), bare(2), every_range(2), has_runs: true)
  expect spans(layout, 0, 13) == [(0, 2), (2, 10), (10, 13)]
  expect spans(layout, 3, 9) == [(3, 6), (6, 9)]
  expect spans(layout, 2, 6) == [(2, 6)]
  expect spans(layout, 3, 5) == [(3, 4), (4, 5)]
}

test "without runs, a range walks to its dividers" {
  layout = divided(bare(1), bare(2), bare(2), every_range(2), has_runs: false)
  expect spans(layout, 0, 12) == [(0, 1), (1, 2), (2, 10), (10, 11), (11, 12)]
}

test "the legs cover each range in order, and a slot always means the same range" (sketch: Sketch) {
  for layout in sketch.layouts() {
    var checker = RouteChecker { size: layout.size, stored: layout.stored }
    for end in 0..=layout.size {
      for start in 0..=end {
        legs = route(layout, start, end)
        expect legs.size <= layout.max_pieces
        checker.check(legs, start, end)
      }
    }

    // Nothing is stored that no range uses.
    expect checker.meanings.size == layout.size + layout.stored
  }
}
