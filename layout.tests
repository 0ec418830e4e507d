import ./samples { bare, divided, every_range, narrowed }

test "a bare layout stores nothing, and needs a piece for each unit" {
  layout = bare(7)
  expect (layout.stored, layout.calls_to_build, layout.max_pieces) == (0, 0, 7)
}

test "storing every range leaves out the units themselves" {
  expect [0, 1, 2, 3, 10].map(size => every_range(size).stored) == [0, 0, 1, 3, 45]
}

test "every range is counted for as long as the count fits in an Int" {
  expect Layout.every_range(1 << 32, Lengths.all())?.stored == 9_223_372_034_707_292_160
  expect Layout.every_range((1 << 32) + 1, Lengths.all()) is none
}

test "a level with runs stores a result for each step away from a divider" {
  // . . | . . . . | . . . . | . . .
  layout = divided(bare(1), bare(2), bare(2), every_range(2), has_runs: true)
  expect (layout.size, layout.max_pieces) == (13, 3)
  expect (layout.stored, layout.calls_to_build) == (14, 14)
}

test "a level without runs stores only its totals, which take more calls to make" {
  layout = divided(bare(1), bare(2), bare(2), every_range(2), has_runs: false)
  expect (layout.size, layout.max_pieces) == (13, 7)
  expect (layout.stored, layout.calls_to_build) == (3, 7)
}

test "a bare layout needs no more pieces than its longest range has units" {
  expect bare(7, Lengths.new(longest: 3)).max_pieces == 3
  expect bare(7, Lengths.new(shortest: 8)).max_pieces == 0
}

test "storing every range stops at the longest" {
  stored = [1, 2, 3, 10, 11].map(longest => every_range(10, Lengths.new(1, longest)).stored)
  expect stored == [0, 9, 17, 45, 45]
  expect Layout.every_range(1 << 56, Lengths.new(longest: 129)) is not none
  expect Layout.every_range(1 << 56, Lengths.new(longest: 130)) is none
}

test "a range that's shorter than a block's width needs no total" {
  layout = divided(bare(1), bare(2), bare(2), bare(2), has_runs: true)
  expect narrowed(layout, Lengths.new(longest: 3)).max_pieces == 2
}
