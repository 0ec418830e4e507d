// Chooses the dividing points, by trying many spacings on each level and keeping the one that
// stores least.
//
// More pieces never need more storage. That's because each cut that's tried for one limit is tried
// for every higher one, or is passed over only when it can't win.

must not panic

import ./layout {
  Height, Layout, Level, height_above, long_ranges, max_height, max_size, pieces_to_dividers,
  run_results,
}
import ./lengths { Lengths }
import ./scheme { Scheme, all_long_ranges }

// Remembers the best layout for each size, lengths and limit on pieces, since the levels share most
// of them.
pub type Planner { best: Map<(Size, Lengths, Size), Frozen<Layout>> = Map() }
  claim every key, layout in @best { suits(layout, key.0, key.1, key.2) }

// The search for one row's layout, and the best that it has found so far. A row is only searched if
// it has two pieces or more, but too few to go bare.
type Search { size: Size, lengths: Lengths, max_pieces: Size, levels: Height, best: Layout? = none }
  claim 2 <= @max_pieces < bare_pieces(@size, @lengths) and halvings(@size) <= @levels
  claim is_within(@best, @size, @lengths, @max_pieces)

// A way to divide a row. What's left over is shared between the head and the tail.
data Cut { blocks: Size, block_size: Size, has_runs: Bool } where blocks >= 1

pub fn Planner.new() -> Planner { Planner {} }

// Finds the smallest layout, and gives it a seam. A cycle either stores the seam's runs, or gives
// each side of the seam half of the pieces.
pub fn Planner.smallest_scheme(
  edit self,
  size: Size,
  lengths: Lengths,
  is_cycle: Bool,
  max_pieces: Size,
) -> Scheme? {
  claim if result is some(scheme) { is_scheme_for(scheme, size, lengths, is_cycle, max_pieces) }
  claim if result is some(scheme) and max_pieces >= min(2, bare_pieces(size, lengths)) {
    scheme.stored() <= size * halvings(size) + if is_cycle { 2 * size } else { 0 }
  }

  claim if result is some(scheme) and max_pieces == 1 {
    scheme.stored() <= all_long_ranges(size, lengths.longest, is_cycle)
  }

  claim if result is some(scheme) and bare_pieces(size, lengths) <= max_pieces {
    scheme.stored() == 0
  }

  claim (result is none) == is_impossible(size, lengths, max_pieces, is_cycle)
  claim terminates

  in_row = lengths.within(size)
  if not is_cycle {
    return Scheme { layout: try @smallest(size, lengths, max_pieces), lengths: in_row, seam: :open }
  }

  if lengths.most_units(size) <= max_pieces { return Scheme.bare(size, lengths, is_cycle) }
  if max_pieces == 0 { return none }
  if max_pieces == 1 { return Scheme.every_range(size, in_row) }

  runs = Scheme { layout: try @smallest(size, lengths, max_pieces), lengths: in_row, seam: :runs }
  layout = @smallest(size, lengths.and_shorter(), max_pieces / 2) else return runs
  if layout.stored < runs.stored() {
    Scheme { layout, lengths: in_row, seam: :split }
  } else {
    runs
  }
}

// Finds the lowest limit on pieces whose scheme fits, by bisection. A bare scheme always does.
pub fn Planner.fewest_pieces(
  edit self,
  size: Size,
  lengths: Lengths,
  is_cycle: Bool,
  max_stored: Size,
) -> Scheme {
  claim is_scheme_for(result, size, lengths, is_cycle, size) and result.stored() <= max_stored
  claim if bare_pieces(size, lengths) == 0 { result.stored() == 0 }
  claim terminates

  var best = Scheme.bare(size, lengths, is_cycle)
  var too_few = 0, enough: Int = best.max_pieces()
  while too_few + 1 < enough {
    middle = (too_few + enough) / 2
    if @smallest_scheme(size, lengths, is_cycle, middle) is some(scheme)
        and scheme.stored() <= max_stored {
      (best, enough) = (scheme, middle)
    } else {
      too_few = middle
    }
  }

  best
}

// Returns none if there are ranges but no pieces, or if the results would be too many to count.
//
// `levels` is how many more levels there's room for. A row's parts are half its size at most, so
// that never runs out.
//
// The recursion goes from here to `remembered`, `Search.run`, a `try_` function or `halved`, and
// `try_cut`, and starts again a level lower. That's five calls for each level, so each `decreases`
// is five times the levels, plus the calls that may still follow on this one. A pair would be
// plainer, but only a single number limits the stack's depth, as `must not panic` needs.
fn Planner.smallest(
  edit self,
  size: Size,
  lengths: Lengths,
  max_pieces: Size,
  levels: Height = max_height,
) -> Frozen<Layout>? {
  proved require halvings(size) <= levels
  claim if result is some(layout) { answers(layout, size, lengths, max_pieces) }
  claim if result is some(layout) and max_pieces >= min(2, bare_pieces(size, lengths)) {
    suits(layout, size, lengths, max_pieces)
  }

  claim if result is some(layout) and max_pieces == 1 {
    layout.stored <= long_ranges(size, lengths.longest)
  }

  claim if result is some(layout) {
    layout.calls_to_build <= layout.stored + size and layout.height <= halvings(size)
  }

  claim (result is none) == is_impossible(size, lengths, max_pieces, is_cycle: false)
  claim terminates
  decreases 5 * levels + 4

  if lengths.most_units(size) <= max_pieces or max_pieces >= 2 {
    return @remembered(size, lengths, max_pieces, levels)
  }

  if max_pieces == 0 { return none }
  Frozen.of(try Layout.every_range(size, lengths))
}

fn Planner.remembered(
  edit self,
  size: Size,
  lengths: Lengths,
  max_pieces: Size,
  levels: Height,
) -> Frozen<Layout> {
  proved require (bare_pieces(size, lengths) <= max_pieces or max_pieces >= 2)
    and halvings(size) <= levels
  claim suits(result, size, lengths, max_pieces)
  decreases 5 * levels + 3

  (in_row, most_units) = (lengths.within(size), lengths.most_units(size))
  key = (size, in_row, min(most_units, max_pieces))
  if @best.get(key) is some(known) { return known }
  layout = Frozen.of(
    if most_units <= max_pieces {
      Layout.bare(size, in_row)
    } else {
      Search { size, lengths: in_row, max_pieces, levels }.run(edit self)
    }
  )
  @best[key] = layout
  layout
}

fn Search.run(take self, edit planner: Planner) -> Layout {
  claim suits(result, old @size, old @lengths, old @max_pieces)
  decreases 5 * @levels + 2

  if @lengths.longest < @size { @try_windows(edit planner) }
  @try_walks(edit planner)
  if @max_pieces >= 3 { @try_runs(edit planner) }

  // One divider in the middle always works, and its runs alone store size - 2 results.
  if @best is some(found) and found.stored <= @size - 2 { return found }
  halved = @halved(edit planner)
  if @best is some(found) and found.stored <= halved.stored { found } else { halved }
}

fn Search.halved(self, edit planner: Planner) -> Layout {
  claim suits(result, @size, @lengths, @max_pieces)
  decreases 5 * @levels + 1

  Search { size, lengths, max_pieces, levels, .. } = self
  head = planner.remembered((size - 2) / 2, lengths, max_pieces, levels - 1)
  tail = planner.remembered((size - 1) / 2, lengths, max_pieces, levels - 1)
  empty = planner.remembered(0, Lengths.all(), max_pieces, levels - 1)
  height = height_above(head, empty, tail, empty)
  Layout.divided(Level { lengths, head, block: empty, tail, totals: empty, has_runs: true, height })
}

// Tries dividers that are just too far apart for any range to reach two. A range then needs no
// total, so even two pieces are enough.
fn Search.try_windows(edit self, edit planner: Planner) {
  decreases 5 * @levels + 1

  // The head and the tail are no larger than a block, so that no run is longer than a range.
  width = @lengths.most_units(@size) + 1
  blocks = (@size + 2).ceil_div(width) - 2
  if blocks < 1 { return }
  cut = Cut { blocks, block_size: width - 2, has_runs: true }
  @try_cut(cut, edit planner)
}

// Tries the cuts that store only totals, from the widest blocks that the limit allows. Blocks of
// two have no runs to leave out, so try_runs has those.
fn Search.try_walks(edit self, edit planner: Planner) {
  decreases 5 * @levels + 1

  var width = @max_pieces / 2 + 1
  while width >= 3 {
    // The head and the tail are no larger than a block, so that they're no longer to walk.
    blocks = (@size + 2).ceil_div(width) - 2
    if blocks >= @to_beat() { return }

    // The narrowest blocks of that number leave the most pieces for their totals.
    width = max(3, (@size + 2).ceil_div(blocks + 2))
    @try_cut(Cut { blocks, block_size: width - 2, has_runs: false }, edit planner)
    width -= 1
  }
}

// Tries the cuts that store runs. Even if the totals get only one piece, the best width is near the
// square root of the size. Close widths store nearly the same, so the steps between them grow.
fn Search.try_runs(edit self, edit planner: Planner) {
  decreases 5 * @levels + 1

  widest = min(2 * @size.isqrt() + 2, @lengths.longest)
  var width = 2
  while width <= widest {
    // From a width of three, the runs and the totals alone store size - 2 results or more.
    if width >= 3 and @to_beat() <= @size - 2 { return }

    // The head and the tail have runs from one side only, so it may pay to make them larger.
    for spare in 1..=2 {
      blocks = @size / width - spare
      if blocks < 1 { continue }
      @try_cut(Cut { blocks, block_size: width - 2, has_runs: true }, edit planner)
    }

    width += 1 + width / 8
  }
}

// Replaces the best layout if this cut stores less. It gives up as soon as the parts so far store
// too much, which saves planning the others. Without `inline`, planning runs about a tenth more
// instructions.
inline fn Search.try_cut(edit self, cut: Cut, edit planner: Planner) {
  proved require cut.blocks * (cut.block_size + 2) <= @size - 2 and cut.block_size <= @size / 2
  decreases 5 * @levels

  Search { size, lengths, max_pieces, levels, .. } = self
  Cut { blocks, block_size, has_runs } = cut
  ends = size - 2 - blocks * (block_size + 2)
  (head_size, tail_size) = (ends / 2, ends - ends / 2)
  reach = pieces_to_dividers(has_runs, head_size, block_size, tail_size)

  // The totals need a piece too, unless no range is long enough to cover a block.
  if reach + (if lengths.longest < block_size + 2 { 0 } else { 1 }) > max_pieces { return }

  var room = @to_beat() - blocks - run_results(has_runs, ends, blocks, block_size)
  if room <= 0 { return }

  block = planner.remembered(block_size, lengths, max_pieces, levels - 1)
  room -= blocks * block.stored
  if room <= 0 { return }

  totals = planner.smallest(
    blocks,
    lengths.in_blocks(block_size + 2),
    max_pieces - reach,
    levels - 1,
  ) else return
  room -= totals.stored
  if room <= 0 { return }

  head = planner.remembered(head_size, lengths, max_pieces, levels - 1)
  tail = planner.remembered(tail_size, lengths, max_pieces, levels - 1)
  if head.stored + tail.stored >= room { return }
  height = height_above(head, block, tail, totals)
  @best = Layout.divided(Level { lengths, head, block, tail, totals, has_runs, height })
}

// Until a cut is found, the one to beat is halving. That stores less than a result for each unit on
// each level.
fn Search.to_beat(self) -> Int { @best?.stored else (@size * max_height) }

// These two restate `Lengths.most_units` and `Layout.serves`. If a `proved require` called ordinary
// code, an importer's `must not panic` couldn't rely on it, and test/any_item.sh would fail.
spec fn bare_pieces(size: Int, lengths: Lengths) -> Int {
  if lengths.shortest > lengths.longest or lengths.shortest > size { return 0 }
  min(lengths.longest, size)
}

spec fn serves(layout: Layout, lengths: Lengths) -> Bool {
  layout.lengths.shortest <= lengths.shortest
    and layout.lengths.longest >= min(lengths.longest, layout.size)
}

spec fn is_within(best: Layout?, size: Int, lengths: Lengths, max_pieces: Int) -> Bool {
  if best is some(layout) {
    layout.size == size
      and serves(layout, lengths)
      and layout.max_pieces <= max_pieces
      and layout.stored < size * max_height
      and layout.calls_to_build <= layout.stored + size
      and layout.height <= halvings(size)
  } else {
    true
  }
}

// The layout keeps to the limit, and costs no more than halving the row on every level could.
spec fn suits(layout: Layout, size: Size, lengths: Lengths, max_pieces: Int) -> Bool {
  answers(layout, size, lengths, max_pieces)
    and layout.stored <= size * halvings(size) <= size * max_height
    and layout.calls_to_build <= layout.stored + size
    and layout.height <= halvings(size)
    and if bare_pieces(size, lengths) <= max_pieces { layout.calls_to_build == 0 }
}

// It answers those lengths in a row of that size, in no more pieces than the limit or than a bare
// layout would take.
spec fn answers(layout: Layout, size: Size, lengths: Lengths, max_pieces: Int) -> Bool {
  layout.size == size
    and serves(layout, lengths)
    and layout.max_pieces <= min(max_pieces, bare_pieces(size, lengths))
}

// The same for a scheme, which also takes at most a call for each result and each item to build.
spec fn is_scheme_for(
  scheme: Scheme,
  size: Size,
  lengths: Lengths,
  is_cycle: Bool,
  max_pieces: Int,
) -> Bool {
  scheme.size() == size
    and scheme.lengths == lengths.within(size)
    and scheme.is_cycle() == is_cycle
    and scheme.max_pieces() <= min(max_pieces, bare_pieces(size, lengths))
    and scheme.calls_to_build() <= scheme.stored() + size
}

spec fn is_impossible(size: Size, lengths: Lengths, max_pieces: Int, is_cycle: Bool) -> Bool {
  max_pieces < bare_pieces(size, lengths)
    and (max_pieces == 0
      or (max_pieces == 1 and all_long_ranges(size, lengths.longest, is_cycle) > Int.max_value()))
}

// How many times a size can be halved, which is its base-2 logarithm, rounded down.
pub spec fn halvings(size: Int) -> Int {
  claim result >= 0 and if size >= 1 { 1 << result <= size < 2 << result }
  claim if size <= max_size { result <= max_height }
  decreases size

  if size < 2 { 0 } else { 1 + halvings(size / 2) }
}

proof fn halvings_rise(less: Int, more: Int) {
  about halvings(less), halvings(more)

  decreases max(more, 0)

  claim if less <= more { halvings(less) <= halvings(more) }

  if 2 <= less <= more { halvings_rise(less / 2, more / 2) }
}
