// Says which results are stored for a row of units, and where each one is kept. It knows nothing of
// the values themselves.
//
// A unit is a value that's already there: an item on the lowest level, and a block's total on the
// levels above. A row of n units has n + 1 points, numbered from 0, and a range runs from one point
// to a later one.

must not panic

import ./lengths { Length, Lengths }

pub const max_size = 1 << 56  // This is the largest Size.

// Half of what an Int holds, so that a few sizes can be added to it.
const max_count = 1 << 62

// A Size can be halved this many times at most, so no layout needs more levels.
pub const max_height = 56

// How many levels are nested in one another. It's what limits the depth of each recursion.
pub type Height = Int where 0 <= it <= max_height

pub type Layout {
  pub readonly size: Size,        // This counts units.
  pub readonly lengths: Lengths,  // It only answers ranges of these many units.
  pub readonly shape: Shape,
  pub readonly height: Height,
  pub readonly max_pieces: Int,
  pub readonly stored: Int,
  pub readonly calls_to_build: Int,
} where if shape is :divided(level) { level.height == height and level.lengths == lengths }
  claim @max_pieces >= 0 and 0 <= @stored <= @calls_to_build
  claim match @shape {
    :bare => @max_pieces == @lengths.most_units(@size) and @stored == 0 and @calls_to_build == 0
    :every_range(longest) => longest == @lengths.longest
      and @max_pieces == 1
      and @stored == long_ranges(@size, longest)
      and @calls_to_build == @stored
    :divided(level) => @size == level.size()
      and @max_pieces == level.most_pieces()
      and @stored == level.stored()
      and @calls_to_build == level.calls_to_build()
  }

pub type Shape =
  | bare  // Nothing is stored, so each unit is a piece.
  | every_range(longest: Length)
  | divided(Level)

// Evenly spaced dividing points, with a block between each two. A range that touches any of them
// goes to the first, along the blocks' totals to the last, and on to its end.
//
// Any other range lies inside the head, the tail or a block. Those have layouts of their own, which
// leave out the units that are next to a divider:
//
//   head . | . block . | . block . | . tail
pub data Level {
  lengths: Lengths,
  head: Frozen<Layout>,
  block: Frozen<Layout>,
  tail: Frozen<Layout>,
  totals: Frozen<Layout>,
  // Whether the summaries that run outward from each divider are stored. With them, one piece
  // reaches a divider from any point. Without them, it takes a piece for each unit.
  has_runs: Bool,
  height: Height,
}
  // The level is higher than its parts.
  where head.height < height,
    block.height < height,
    tail.height < height,
    totals.height < height,
    // Each part answers the ranges that are passed on to it.
    head.serves(lengths),
    block.serves(lengths),
    tail.serves(lengths),
    totals.serves(lengths.in_blocks(block.size + 2)),
    // These keep every point, offset and count from overflowing.
    head.size + totals.size * (block.size + 2) + tail.size + 2 <= max_size,
    totals.max_pieces <= max_size,
    head.calls_to_build + totals.size * block.calls_to_build + tail.calls_to_build
      <= max_count - totals.calls_to_build

// The height of a level that has these parts.
pub fn height_above(head: Layout, block: Layout, tail: Layout, totals: Layout) -> Int {
  1 + max(max(head.height, block.height), max(tail.height, totals.height))
}

// Whether it answers each of its row's ranges that has one of these lengths.
pub fn Layout.serves(self, lengths: Lengths) -> Bool {
  @lengths.shortest <= lengths.shortest and @lengths.longest >= min(lengths.longest, @size)
}

pub fn Layout.bare(size: Size, lengths: Lengths) -> Layout {
  max_pieces = lengths.most_units(size)
  Layout { size, lengths, shape: :bare, height: 0, max_pieces, stored: 0, calls_to_build: 0 }
}

// Stores the ranges below the shortest too, since the longer ones are made from them. Returns none
// if there are more ranges than an Int can count. catalog.stet says why a catalog can't take its
// place.
pub fn Layout.every_range(size: Size, lengths: Lengths) -> Layout? {
  require lengths.longest >= 1

  top = min(size, lengths.longest)
  stored = try Int.of(i128(top - 1) * (2 * size - top) / 2)
  shape = Shape.every_range(lengths.longest)
  Layout { size, lengths, shape, height: 0, max_pieces: 1, stored, calls_to_build: stored }
}

pub fn Layout.divided(take level: Level) -> Layout {
  Level { head, block, tail, totals, has_runs, .. } = level
  blocks = level.blocks()

  // A total extends its block's longest run, if there is one.
  calls_per_total = if has_runs { 1 } else { level.width() - 1 }
  calls_to_build = level.totals_offset()
    + blocks * calls_per_total
    + blocks * block.calls_to_build
    + head.calls_to_build
    + tail.calls_to_build
    + totals.calls_to_build
  Layout {
    size: level.units(),
    lengths: level.lengths,
    height: level.height,
    max_pieces: level.max_pieces(),
    stored: level.upper_offset() + totals.stored,
    calls_to_build,
    shape: :divided(level),
  }
}

pub fn Level.units(self) -> Size { @divider(@blocks()) + 1 + @tail.size }

pub fn Level.blocks(self) -> Size { @totals.size }

pub fn Level.width(self) -> Int { @block.size + 2 }

// The point that a divider is at. They're numbered from 0 to the number of blocks.
pub fn Level.divider(self, index: Int) -> Int {
  require 0 <= index <= @blocks()

  @head.size + 1 + index * @width()
}

// The size of the head or the block that's before a divider.
pub fn Level.size_before(self, divider: Int) -> Size {
  if divider == 0 { @head.size } else { @block.size }
}

// The size of the block or the tail that's after a divider.
pub fn Level.size_after(self, divider: Int) -> Size {
  if divider == @blocks() { @tail.size } else { @block.size }
}

fn Level.max_pieces(self) -> Int {
  reach = pieces_to_dividers(@has_runs, @head.size, @block.size, @tail.size)
  max(reach + @totals.max_pieces, max(@block.max_pieces, max(@head.max_pieces, @tail.max_pieces)))
}

// The most pieces that a range needs before its first divider and after its last.
pub fn pieces_to_dividers(has_runs: Bool, head: Size, block: Size, tail: Size) -> Int {
  if has_runs { 2 } else { max(head, block) + max(tail, block) + 2 }
}

// How many results a level's runs store, where `ends` is the size of its head and tail together.
pub fn run_results(has_runs: Bool, ends: Int, blocks: Size, block: Size) -> Int {
  require 0 <= ends and ends + blocks * block <= max_size

  if has_runs { ends + blocks * 2 * block } else { 0 }
}

// A level's results are kept in this order: each divider's leftward and rightward runs, the blocks'
// totals, and then the results of the layouts of the head, each block, the tail and the totals.

// A run's results are kept from the shortest, of two units, to the longest.
pub fn Level.leftward_offset(self, divider: Int) -> Int {
  require 0 <= divider <= @blocks()

  if divider == 0 { 0 } else { @rightward_offset(divider) - @block.size }
}

pub fn Level.rightward_offset(self, divider: Int) -> Int {
  require 0 <= divider <= @blocks()

  @head.size + divider * 2 * @block.size
}

pub fn Level.totals_offset(self) -> Int {
  run_results(@has_runs, @head.size + @tail.size, @blocks(), @block.size)
}

pub fn Level.head_offset(self) -> Int { @totals_offset() + @blocks() }

pub fn Level.block_offset(self, index: Int) -> Int {
  require 0 <= index <= @blocks()
  claim 0 <= result <= max_count + 2 * max_size

  @head_offset() + @head.stored + index * @block.stored
}

pub fn Level.tail_offset(self) -> Int { @block_offset(@blocks()) }

pub fn Level.upper_offset(self) -> Int { @tail_offset() + @tail.stored }

// A layout that stores every range keeps a leftward run from each point in turn. This finds the one
// whose ranges have this last unit.
pub fn every_range_offset(last: Size, longest: Length) -> Int {
  require i128(min(last, longest)) * last <= 1 << 60
  claim result == long_ranges(last, longest) and result >= 0

  top = min(last, longest)
  (top - 1) * (2 * last - top) / 2
}

// The claims are written in these terms, whose arithmetic can't overflow.

// How many of a row's ranges have from two units up to the longest.
pub spec fn long_ranges(size: Int, longest: Int) -> Int {
  if longest < 1 { return 0 }
  if size <= longest { return size * (size - 1) / 2 }
  longest * (longest - 1) / 2 + (size - longest) * (longest - 1)
}

pub spec fn Level.point(self, divider: Int) -> Int { @head.size + 1 + divider * (@block.size + 2) }

pub spec fn Level.size(self) -> Int { @point(@totals.size) + 1 + @tail.size }

pub spec fn Level.most_pieces(self) -> Int {
  walks = max(@head.size, @block.size) + max(@tail.size, @block.size)
  across = 2 + @totals.max_pieces + if @has_runs { 0 } else { walks }
  max(across, max(@block.max_pieces, max(@head.max_pieces, @tail.max_pieces)))
}

pub spec fn Level.leftward(self, divider: Int) -> Int {
  if divider == 0 { 0 } else { @rightward(divider) - @block.size }
}

pub spec fn Level.rightward(self, divider: Int) -> Int { @head.size + divider * 2 * @block.size }

pub spec fn Level.in_runs(self) -> Int {
  if @has_runs { @head.size + @totals.size * 2 * @block.size + @tail.size } else { 0 }
}

pub spec fn Level.stored(self) -> Int {
  @in_runs() + @totals.size * (1 + @block.stored) + @head.stored + @tail.stored + @totals.stored
}

pub spec fn Level.calls_per_total(self) -> Int {
  if @has_runs { 1 } else { @block.size + 1 }
}

pub spec fn Level.calls_to_build(self) -> Int {
  per_block = @block.calls_to_build + @calls_per_total()
  elsewhere = @head.calls_to_build + @tail.calls_to_build + @totals.calls_to_build
  @in_runs() + @totals.size * per_block + elsewhere
}
