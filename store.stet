// Holds the items and the results that a layout calls for, and does all the combining.

import ./layout { Layout, Level }
import ./operation { Operation }
import ./place { Place }
import ./route { Leg }

pub type Store<T: Owned + Copy> { pub readonly values: List<T>, operation: Operation<T> }

pub fn Store.new(layout: Layout, take items: List<T>, take operation: Operation<T>) -> Store<T> {
  require items.size == layout.size
  tested claim Operation.apply.calls.size == layout.calls_to_build

  var store = Store { values: items, operation }
  store.values.reserve(layout.stored)
  store.fill(layout, Place.of_items(layout.size))
  store
}

// Combines the legs' values from left to right.
pub fn Store.join(self, legs: [Leg]) -> T {
  require legs.size > 0
  claim Operation.apply.calls.size == legs.size - 1

  if legs.size == 1 { return @values[legs[0].slot] }
  var summary = @operation.apply(@values[legs[0].slot], @values[legs[1].slot])
  for index in 2..legs.size {
    summary = @operation.apply(summary, @values[legs[index].slot])
  }

  summary
}

// Adds a row's results, in the order that its layout keeps them.
fn Store.fill(edit self, layout: Layout, place: Place) {
  match layout.shape {
    :bare => {}
    :every_range => for end in 1..layout.size + 1 { @add_leftward_run(place, end, end - 1) }
    :divided(level) => @fill_level(level, place)
  }
}

fn Store.fill_level(edit self, level: Level, place: Place) {
  if level.has_runs { @add_runs(level, place) }
  for block in 0..level.blocks() { @add_total(level, place, block) }

  @fill(level.head, place.head(level))
  for block in 0..level.blocks() { @fill(level.block, place.block(level, block)) }
  @fill(level.tail, place.tail(level))
  @fill(level.totals, place.totals(level))
}

fn Store.add_runs(edit self, level: Level, place: Place) {
  for divider in 0..level.blocks() + 1 {
    @add_leftward_run(place, level.divider(divider), level.size_before(divider))
    @add_rightward_run(place, level.divider(divider), level.size_after(divider))
  }
}

// Adds this many results that end at a point, each a unit longer than the last.
fn Store.add_leftward_run(edit self, place: Place, end: Int, count: Int) {
  var shorter = place.units + end - 1
  for done in 0..count {
    @add(place.units + end - 2 - done, shorter)
    shorter = @values.size - 1
  }
}

// Adds this many results that start at a point, each a unit longer than the last.
fn Store.add_rightward_run(edit self, place: Place, start: Int, count: Int) {
  var shorter = place.units + start
  for done in 0..count {
    @add(shorter, place.units + start + 1 + done)
    shorter = @values.size - 1
  }
}

fn Store.add_total(edit self, level: Level, place: Place, block: Int) {
  first = place.units + level.divider(block)
  last = first + level.width() - 1
  if level.has_runs and level.block.size > 0 {
    longest = place.results + level.rightward_offset(block) + level.block.size - 1
    return @add(longest, last)
  }

  var total = @operation.apply(@values[first], @values[first + 1])
  for slot in first + 2..last + 1 { total = @operation.apply(total, @values[slot]) }
  @values.push(total)
}

fn Store.add(edit self, left: Int, right: Int) {
  @values.push(@operation.apply(@values[left], @values[right]))
}
