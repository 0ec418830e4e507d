import ./samples { RouteChecker, Sketch, bare, cycle_route, cycles }

fn spans(scheme: Scheme, start: Int, end: Int) -> List<(Int, Int)> {
  scheme.route_across(start, end).map(leg => (leg.start, leg.end))
}

test "a range that wraps is split at the seam, unless every range is stored" {
  [split, runs, every_range] = cycles(bare(6), 6) else panic("there are three kinds of seam")
  expect spans(split, 4, 8) == [(4, 5), (5, 6), (6, 7), (7, 8)]
  expect spans(runs, 4, 8) == [(4, 6), (6, 8)]
  expect spans(every_range, 4, 8) == [(4, 8)]
  expect [split, runs, every_range].map(scheme => scheme.stored()) == [0, 8, 30]
}

test "a cycle's ranges are counted for as long as the count fits in an Int" {
  expect Scheme.every_range(1 << 56, Lengths.new(longest: 128))?.stored() == 127 << 56
  expect Scheme.every_range(1 << 56, Lengths.new(longest: 129)) is none
}

type Longest = Int where 1 <= it <= 30

test "the legs cover each range of a cycle in order, and a slot always means the same items" (
  sketch: Sketch,
  longest: Longest,
) {
  for scheme in cycles(sketch.layouts().last() else panic("there's a layout"), longest) {
    size = scheme.size()
    var checker = RouteChecker { size, stored: scheme.stored() }
    for start in 0..size {
      for end in start + 1..=start + scheme.lengths.longest {
        legs = cycle_route(scheme, start, end)
        expect legs.size <= scheme.max_pieces()
        checker.check(legs, start, end)
      }
    }

    // The seam stores nothing that no range uses.
    for slot in size + scheme.layout.stored..size + scheme.stored() {
      expect checker.meanings.has(slot)
    }
  }
}
