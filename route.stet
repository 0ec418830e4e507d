// Finds the stored pieces that make up a range.

must not panic

import ./contents { is_level_result, is_unit, offers }
import ./layout { Layout, Level, every_range_offset, max_size }
import ./place { Place, Row }

// The summary of the items in start..end is kept in this slot.
pub data Leg { start: Int, end: Int, slot: Int }

// The item at a position, which in a cycle of this size may be on the second lap.
pub fn Leg.of_item(position: Int, size: Size) -> Leg {
  require 0 <= position < 2 * size

  Leg {
    start: position,
    end: position + 1,
    slot: if position < size { position } else { position - size },
  }
}

// The items in start..end, from a run of items that's kept from this slot on. A run doesn't repeat
// its first item.
pub fn Leg.of_run(start: Int, end: Int, run: Size, size: Size) -> Leg {
  require 0 <= start < end <= 2 * size

  if end - start == 1 { return Leg.of_item(start, size) }
  Leg { start, end, slot: run + end - start - 2 }
}

// The same leg, numbered as on the first lap of a cycle of this size.
pub spec fn Leg.on_first_lap(self, size: Int) -> Leg {
  if not (0 <= size <= @start < @end <= 2 * size) { return self }
  Leg { start: @start - size, end: @end - size, slot: @slot }
}

// Each leg starts where the one before it ended, and none is empty.
pub spec fn covers(legs: [Leg], start: Int, end: Int) -> Bool {
  if legs.is_empty() { return start == end }
  legs[0].start == start
    and legs[legs.size - 1].end == end
    and (every leg in legs { leg.start < leg.end })
    and every index in 1..legs.size { legs[index - 1].end == legs[index].start }
}

// No leg is empty, so a range has no more of them than it has items.
pub proof fn covers_few(legs: [Leg], start: Int, end: Int) {
  require covers(legs, start, end)
  decreases legs.size
  claim legs.size <= end - start

  if legs.size > 0 {
    covers_few(legs[..legs.size - 1], start, legs[legs.size - 1].start)
  }
}

// Lists the pieces of the items in start..end, from left to right.
pub fn route(layout: Layout, start: Int, end: Int) -> List<Leg> {
  require 0 <= start <= end <= layout.size and layout.size + layout.stored <= max_size
  require start == end or layout.lengths.allows(end - start)
  claim covers(result, start, end)
  claim result.size <= layout.max_pieces
  claim every leg in result { offers(layout, Row.of_items(layout.size), leg) }

  var legs = List<Leg>()
  cross(layout, Place.of_items(layout.size), start, end, edit legs)
  legs
}

// Adds the legs from one of a row's points to another. The length is tested once, in `route`, since
// a `require` here would slow each level of every query.
fn cross(layout: Layout, place: Place, start: Int, end: Int, edit legs: List<Leg>) {
  require 0 <= start <= end <= layout.size and place.fits(layout.size)
  require place.results + layout.stored <= max_size
  decreases 2 * layout.height + 1
  spec is_allowed = start == end or layout.lengths.allows(end - start)
  claim continues(old legs, legs, place.row(), start, end)
  claim if is_allowed { legs.size <= old legs.size + layout.max_pieces }
  claim if is_allowed {
    every leg in legs { (old legs).has(leg) or offers(layout, place.row(), leg) }
  }

  match layout.shape {
    :bare => walk(place, start, end, edit legs)
    :every_range(longest) => if start < end {
      jump(place, start, end, every_range_offset(end - 1, longest), edit legs)
    }
    :divided(level) => cross_level(level, place, start, end, edit legs)
  }
}

// Without `inline`, a query runs about a tenth more instructions.
inline fn cross_level(level: Level, place: Place, start: Int, end: Int, edit legs: List<Leg>) {
  require 0 <= start <= end <= level.units() and place.fits(level.units())
  require place.results + level.upper_offset() + level.totals.stored <= max_size
  decreases 2 * level.height
  spec is_allowed = start == end or level.lengths.allows(end - start)
  claim continues(old legs, legs, place.row(), start, end)
  claim if is_allowed { legs.size <= old legs.size + level.most_pieces() }
  claim if is_allowed {
    every leg in legs {
      (old legs).has(leg)
        or is_unit(place.row(), level.size(), leg)
        or is_level_result(level, place.row(), leg)
    }
  }

  if end < level.divider(0) {
    return cross(level.head, place.head(level), start, end, edit legs)
  }

  tail = level.divider(level.blocks()) + 1
  if start >= tail {
    return cross(level.tail, place.tail(level), start - tail, end - tail, edit legs)
  }

  first = first_divider_from(level, start)
  last = last_divider_up_to(level, end)
  if first > last {
    block = level.divider(last) + 1

    // An importer may have to prove the next call's guards again, and can't without these steps.
    prove level.block_offset(last) + level.block.stored <= level.upper_offset()
    prove place.block(level, last).fits(level.block.size)
    return cross(level.block, place.block(level, last), start - block, end - block, edit legs)
  }

  reach(level, place, start, level.divider(first), level.leftward_offset(first), edit legs)
  if first < last {
    prove level.head_offset() <= level.upper_offset()
    prove if is_allowed { level.totals.lengths.allows(last - first) } by {
      spans_few_blocks(level, first, last)
    }

    cross(level.totals, place.totals(level), first, last, edit legs)
  }

  // Taking the legs so far on their own keeps the search short.
  prove if is_allowed {
    every leg in legs {
      (old legs).has(leg)
        or is_unit(place.row(), level.size(), leg)
        or is_level_result(level, place.row(), leg)
    }
  }

  reach(level, place, level.divider(last), end, level.rightward_offset(last), edit legs)
}

// The blocks between two dividers are no more than fit in a range that covers them.
proof fn spans_few_blocks(level: Level, first: Int, last: Int) {
  claim if first < last and level.point(last) - level.point(first) <= level.lengths.longest {
    last - first <= level.lengths.longest / (level.block.size + 2)
  }
}

fn first_divider_from(level: Level, point: Int) -> Int {
  require point <= level.divider(level.totals.size)
  claim 0 <= result <= level.totals.size and point <= level.point(result)
  claim result == 0 or level.point(result - 1) < point

  if point <= level.divider(0) { 0 } else { last_divider_up_to(level, point - 1) + 1 }
}

fn last_divider_up_to(level: Level, point: Int) -> Int {
  require point >= level.divider(0)
  claim 0 <= result <= level.totals.size and level.point(result) <= point
  claim result == level.totals.size or point < level.point(result + 1)

  min((point - level.divider(0)) / level.width(), level.blocks())
}

// Goes between a point and the divider next to it, by that divider's run if it has one.
fn reach(level: Level, place: Place, start: Int, end: Int, run: Int, edit legs: List<Leg>) {
  require 0 <= start <= end and place.fits(end) and 0 <= run <= 1 << 62
  claim continues(old legs, legs, place.row(), start, end)
  claim legs.size <= old legs.size + if level.has_runs { 1 } else { end - start }
  claim every leg in legs {
    (old legs).has(leg)
      or is_step(place.row(), start, end, leg)
      or (level.has_runs and is_jump(place.row(), start, end, run, leg))
  }

  if level.has_runs {
    jump(place, start, end, run, edit legs)
  } else {
    walk(place, start, end, edit legs)
  }
}

// Takes one leg, from the run at this offset. A run doesn't repeat its first unit.
fn jump(place: Place, start: Int, end: Int, run: Int, edit legs: List<Leg>) {
  require 0 <= start <= end and place.fits(end) and 0 <= run <= 1 << 62
  claim continues(old legs, legs, place.row(), start, end)
  claim legs.size <= old legs.size + 1
  claim every leg in legs {
    (old legs).has(leg)
      or is_step(place.row(), start, end, leg)
      or is_jump(place.row(), start, end, run, leg)
  }

  if end - start < 2 { return walk(place, start, end, edit legs) }
  slot = place.results + run + end - start - 2
  legs.push(Leg { start: place.position(start), end: place.position(end), slot })
}

// Takes a leg for each unit.
fn walk(place: Place, start: Int, end: Int, edit legs: List<Leg>) {
  require 0 <= start <= end and place.fits(end)
  claim continues(old legs, legs, place.row(), start, end)
  claim legs.size == old legs.size + end - start
  claim every leg in legs { (old legs).has(leg) or is_step(place.row(), start, end, leg) }

  for unit in start..end {
    slot = place.units + unit
    legs.push(Leg { start: place.position(unit), end: place.position(unit + 1), slot })
  }
}

// Wherever the legs began, if they had got to one of a row's points, they've now got to the other.
spec fn continues(before: [Leg], after: [Leg], row: Row, start: Int, end: Int) -> Bool {
  every from: Int {
    if covers(before, from, row.position(start)) { covers(after, from, row.position(end)) }
  }
}

spec fn is_step(row: Row, start: Int, end: Int, leg: Leg) -> Bool {
  is_unit(row, end, leg) and leg.slot >= row.units + start
}

spec fn is_jump(row: Row, start: Int, end: Int, run: Int, leg: Leg) -> Bool {
  end - start >= 2
    and leg.slot == row.results + run + end - start - 2
    and leg.start == row.position(start)
    and leg.end == row.position(end)
}
