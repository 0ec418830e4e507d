// Stores each allowed range, and only enough of the shorter ones to make those in a call each.
//
// The dividers are a step apart, which is an item less than the shortest length. So a range of that
// length has just one divider inside it, and joins a result from each of that divider's runs. A
// longer range adds an item to the one before it.
//
// Each divider's results are kept together: its leftward run, its rightward run, and then the
// ranges that start in the step before it, by start and then by end.
//
// `Layout.every_range` and the seam of that name also make each range one piece, and a catalog
// replaces neither:
// - It has no step if the shortest is a single item, as it is when no lengths are given. The layout
//   then has the ranges that don't wrap, and the seam has those that do.
// - It's only for the items, while the layout also serves a row of totals that has one piece to
//   spare.
// - It brackets a range differently, so where it stores no less, a plan keeps its scheme.

must not panic

import ./layout { max_size }
import ./lengths { Lengths }
import ./route { Leg }

pub type Catalog {
  pub readonly size: Size,
  pub readonly lengths: Lengths,
  pub readonly is_cycle: Bool,
} where 2 <= lengths.shortest <= lengths.longest <= size

// Returns none if no range is allowed, or if the shortest is a single item.
pub fn Catalog.new(size: Size, lengths: Lengths, is_cycle: Bool) -> Catalog? {
  if not (2 <= lengths.shortest <= min(lengths.longest, size)) { return none }
  Catalog { size, lengths: lengths.within(size), is_cycle }
}

// Each result takes a call to make.
pub fn Catalog.stored(self) -> i128 {
  spec allowed = @lengths.ranges_before(@size, @size, @is_cycle)
  claim 0 <= result <= allowed + @size * if @is_cycle { 4 } else { 2 }

  @in_runs(@dividers()) + @ranges_before(@starts())
}

// How many positions a range can start at.
pub fn Catalog.starts(self) -> Size {
  if @is_cycle { @size } else { @size - @step() }
}

pub fn Catalog.step(self) -> Size { @lengths.shortest - 1 }

pub fn Catalog.dividers(self) -> Size { (@starts() - 1) / @step() + 1 }

// The most items in a range that starts here.
pub fn Catalog.longest_from(self, start: Size) -> Int {
  if @is_cycle { @lengths.longest } else { min(@lengths.longest, @size - start) }
}

// The one piece that an allowed range is.
pub fn Catalog.leg(self, start: Size, end: Int) -> Leg {
  require @allows(start, end) and @stored() <= max_size - @size
  claim result.start == start and result.end == end and @offers(result)

  first = @size + @in_runs(start / @step() + 1) + @ranges_before(start)
  Leg { start, end, slot: Int(first + end - start - @lengths.shortest) }
}

pub fn Catalog.allows(self, start: Int, end: Int) -> Bool {
  0 <= start < @starts() and start + @lengths.shortest <= end <= start + @longest_from(start)
}

// How many results the first few dividers' runs have. The last rightward run stops where the last
// range that needs it ends.
fn Catalog.in_runs(self, dividers: Size) -> i128 {
  i128(dividers) * (@step() - 2) + min(i128(dividers) * @step(), @starts())
}

// How many ranges start before this position. With no cycle, each of the last few starts has one
// range fewer than the start before it.
fn Catalog.ranges_before(self, position: Size) -> i128 {
  claim if position <= @starts() {
    result == @lengths.ranges_before(position, @size, @is_cycle)
  } by {
    @lengths.counts_ranges(position, @size, @is_cycle)
  }

  cut_short = if @is_cycle { 0 } else { max(position - 1 + @lengths.longest - @size, 0) }
  i128(position) * (@lengths.longest - @step()) - i128(cut_short) * (cut_short + 1) / 2
}

// Says which range each slot stands for. The runs are only for building, so they're left out.
pub spec fn Catalog.offers(self, leg: Leg) -> Bool {
  @allows(leg.start, leg.end)
    and leg.slot
      == @first_slot(leg.start / @step() + 1, leg.start) + leg.end - leg.start - @lengths.shortest
}

// The slot that follows the first few dividers' runs, and the ranges that start before a position.
pub spec fn Catalog.first_slot(self, dividers: Int, position: Int) -> Int {
  runs = dividers * (@step() - 2) + min(dividers * @step(), @starts())
  @size + runs + @lengths.ranges_before(position, @size, @is_cycle)
}
