// When the shortest length is over half the items, every range reaches the point where the first of
// the shortest ranges ends. So all that's stored is a result from each start to that point, and one
// from there to each end. They're kept in that order, and each side from its shortest.
//
//   starts . . . core . . . | . . . ends

must not panic

import ./layout { max_size }
import ./lengths { Lengths }
import ./route { Leg, covers }

pub type Pivot { pub readonly size: Size, pub readonly lengths: Lengths }
  where 2 <= lengths.shortest <= lengths.longest <= size < 2 * lengths.shortest

// Returns none unless the shortest is two items or more, and over half of them, but not over all.
pub fn Pivot.new(size: Size, lengths: Lengths) -> Pivot? {
  if not (max(size / 2, 1) < lengths.shortest <= min(lengths.longest, size)) { return none }
  Pivot { size, lengths: lengths.within(size) }
}

pub fn Pivot.point(self) -> Size { @lengths.shortest }

// The core is the shortest result that ends at the point. It's made straight from its items, and it
// has two at least, since a single item needs no result.
pub fn Pivot.core_start(self) -> Size { min(@size - @point(), @point() - 2) }

// How many results start at the point.
pub fn Pivot.rightward(self) -> Size { max(@size - @point() - 1, 0) }

pub fn Pivot.stored(self) -> Int { @core_start() + 1 + @rightward() }

// Each result but the core takes one call.
pub fn Pivot.calls_to_build(self) -> Int { @point() - 1 + @rightward() }

pub fn Pivot.max_calls(self) -> Int {
  if @point() < @size { 1 } else { 0 }
}

// Lists the pieces of an allowed range, from left to right.
pub fn Pivot.route(self, start: Int, end: Int) -> List<Leg> {
  require 0 <= start <= @size - @point() and @point() <= end <= @size
  require @stored() <= max_size - @size
  claim covers(result, start, end) and result.size <= @max_calls() + 1
  claim every leg in result { @offers(leg) }

  point = @point()
  slot = if start > @core_start() { start } else { @size + @core_start() - start }
  left = Leg { start, end: point, slot }
  if end == point { return [left] }
  [left, Leg.of_run(point, end, @size + @core_start() + 1, @size)]
}

// Says which range each slot stands for.
pub spec fn Pivot.offers(self, leg: Leg) -> Bool {
  if leg.slot < @size {
    return 0 <= leg.slot == leg.start and leg.end == leg.start + 1
  }

  index = leg.slot - @size
  if index <= @core_start() {
    return leg.start == @core_start() - index and leg.end == @point()
  }

  index < @stored() and leg.start == @point() and leg.end == @point() + 1 + index - @core_start()
}
