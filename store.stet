// Holds the items and the results that a layout calls for, and does all the combining.

import ./layout { Layout, Level, long_ranges }
import ./operation { Operation }
import ./place { Place }
import ./route { Leg }

pub type Store<T: Owned + Copy> { pub readonly values: List<T>, operation: Operation<T> }

pub fn Store.new(layout: Layout, take items: List<T>, take operation: Operation<T>) -> Store<T> {
  require items.size == layout.size
  claim result.values.size == layout.size + layout.stored
  claim Operation.apply.calls.size == layout.calls_to_build

  var store = Store { values: items, operation }
  store.values.reserve(layout.stored)
  store.fill(layout, Place.of_items(layout.size))
  store
}

// Combines the legs' values from left to right.
pub fn Store.join(self, legs: [Leg]) -> T {
  require legs.size > 0
  claim Operation.apply.calls.size == legs.size - 1

  if legs.size == 1 { return @values[legs[0].slot] }
  var summary = @operation.apply(@values[legs[0].slot], @values[legs[1].slot])
  for index in 2..legs.size {
    summary = @operation.apply(summary, @values[legs[index].slot])
  }

  summary
}

// Adds a row's results, in the order that its layout keeps them.
fn Store.fill(edit self, layout: Layout, place: Place) {
  claim @values.size == old @values.size + layout.stored
  claim Operation.apply.calls.size == layout.calls_to_build

  match layout.shape {
    :bare => {}
    :every_range => @add_every_range(place, layout.size)
    :divided(level) => @fill_level(level, place)
  }
}

fn Store.add_every_range(edit self, place: Place, size: Size) {
  claim @values.size == old @values.size + long_ranges(size)
  claim Operation.apply.calls.size == long_ranges(size)

  for last in 0..size {
    invariant @values.size == old @values.size + long_ranges(last)
    invariant Operation.apply.calls.size == long_ranges(last)

    @add_leftward_run(place, last + 1, last)
  }
}

fn Store.fill_level(edit self, level: Level, place: Place) {
  claim @values.size == old @values.size + level.stored()
  claim Operation.apply.calls.size == level.calls_to_build()

  if level.has_runs { @add_runs(level, place) }
  @add_totals(level, place)
  @fill(level.head, place.head(level))
  @fill_blocks(level, place)
  @fill(level.tail, place.tail(level))
  @fill(level.totals, place.totals(level))
}

fn Store.fill_blocks(edit self, level: Level, place: Place) {
  claim @values.size == old @values.size + level.totals.size * level.block.stored
  claim Operation.apply.calls.size == level.totals.size * level.block.calls_to_build

  for block in 0..level.blocks() {
    invariant @values.size == old @values.size + block * level.block.stored
    invariant Operation.apply.calls.size == block * level.block.calls_to_build

    @fill(level.block, place.block(level, block))
  }
}

fn Store.add_runs(edit self, level: Level, place: Place) {
  proved require level.has_runs
  claim @values.size == old @values.size + level.in_runs()
  claim Operation.apply.calls.size == level.in_runs()

  for divider in 0..level.blocks() + 1 {
    spec added = if divider > level.totals.size { level.in_runs() } else { level.leftward(divider) }

    invariant @values.size == old @values.size + added and Operation.apply.calls.size == added

    @add_leftward_run(place, level.divider(divider), level.size_before(divider))
    @add_rightward_run(place, level.divider(divider), level.size_after(divider))
  }
}

// Adds this many results that end at a point, each a unit longer than the last.
fn Store.add_leftward_run(edit self, place: Place, end: Int, count: Int) {
  proved require count >= 0
  claim @values.size == old @values.size + count
  claim Operation.apply.calls.size == count

  var shorter = place.units + end - 1
  for done in 0..count {
    @add(place.units + end - 2 - done, shorter)
    shorter = @values.size - 1
  }
}

// Adds this many results that start at a point, each a unit longer than the last.
fn Store.add_rightward_run(edit self, place: Place, start: Int, count: Int) {
  proved require count >= 0
  claim @values.size == old @values.size + count
  claim Operation.apply.calls.size == count

  var shorter = place.units + start
  for done in 0..count {
    @add(shorter, place.units + start + 1 + done)
    shorter = @values.size - 1
  }
}

fn Store.add_totals(edit self, level: Level, place: Place) {
  claim @values.size == old @values.size + level.totals.size
  claim Operation.apply.calls.size == level.totals.size * level.calls_per_total()

  for block in 0..level.blocks() {
    invariant Operation.apply.calls.size == block * level.calls_per_total()

    @add_total(level, place, block)
  }
}

fn Store.add_total(edit self, level: Level, place: Place, block: Int) {
  claim @values.size == old @values.size + 1
  claim Operation.apply.calls.size == level.calls_per_total()

  first = place.units + level.divider(block)
  last = first + level.width() - 1
  if level.has_runs and level.block.size > 0 {
    longest = place.results + level.rightward_offset(block) + level.block.size - 1
    return @add(longest, last)
  }

  var total = @operation.apply(@values[first], @values[first + 1])
  for slot in first + 2..last + 1 { total = @operation.apply(total, @values[slot]) }
  @values.push(total)
}

fn Store.add(edit self, left: Int, right: Int) {
  @values.push(@operation.apply(@values[left], @values[right]))
}
