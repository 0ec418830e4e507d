// Holds the items and the results that a layout calls for, and does all the combining.

part proofs/store

import ./contents
import ./layout { Layout, Level, long_ranges }
import ./operation { Operation }
import ./place { Place, Row, Span }
import ./route { Leg, covers }

pub type Store<T: Owned + Copy> {
  pub readonly values: List<T>,
  pub readonly operation: Operation<T>,
  pub readonly items: ProofOnly<List<T>>,
  pub readonly spans: ProofOnly<List<Span>>,  // These say which items each value covers.
}
  claim @spans.size == @values.size
  claim @items.size <= @values.size and identical(@values[..@items.size], @items)
  claim every slot, span in @spans {
    @operation.summarizes(@values[slot], @items, span.start, span.end)
  }
  claim every method { @extends(old self) }

pub fn Store.new(layout: Layout, take items: List<T>, take operation: Operation<T>) -> Store<T> {
  require items.size == layout.size
  claim result.values.size == layout.size + layout.stored
  claim Operation.apply.calls.size == layout.calls_to_build
  claim identical(result.items, old items) and identical(result.operation, old operation)
  claim result.holds(layout)

  var store = Store {
    items: proof_only(items),
    spans: proof_only(range_list(0, items.size).map(start => Span { start, end: start + 1 })),
    values: items,
    operation,
  }

  store.values.reserve(layout.stored)
  store.fill(layout, Place.of_items(layout.size))
  store
}

// Combines the legs' values from left to right.
pub fn Store.join(self, legs: [Leg]) -> T {
  require legs.size > 0
  spec start = legs[0].start
  spec end = legs[legs.size - 1].end
  proved require covers(legs, start, end) and every leg in legs { @has(leg) }
  claim Operation.apply.calls.size == legs.size - 1
  claim @summarizes(result, start, end)

  if legs.size == 1 { return @values[legs[0].slot] }
  proof @operation.folds_join(@items, start, legs[1].start, legs[1].end)
  var summary = @operation.apply(@values[legs[0].slot], @values[legs[1].slot])
  for index in 2..legs.size {
    invariant @summarizes(summary, start, legs[index - 1].end)

    proof @operation.folds_join(@items, start, legs[index].start, legs[index].end)
    summary = @operation.apply(summary, @values[legs[index].slot])
  }

  summary
}

// Adds a row's results, in the order that its layout keeps them.
fn Store.fill(edit self, layout: Layout, place: Place) {
  spec row = place.row()
  proved require @has_units(row, layout.size) and @values.size == row.results
  claim @values.size == old @values.size + layout.stored
  claim Operation.apply.calls.size == layout.calls_to_build
  claim every leg: Leg {
    if contents.is_result(layout, row, leg) { @has(leg) }
  }

  match layout.shape {
    :bare => {}
    :every_range => @add_every_range(place, layout.size)
    :divided(level) => @fill_level(level, place)
  }
}

fn Store.add_every_range(edit self, place: Place, size: Size) {
  spec row = place.row()
  proved require @has_units(row, size) and @values.size == row.results
  claim @values.size == old @values.size + long_ranges(size)
  claim Operation.apply.calls.size == long_ranges(size)
  claim every leg: Leg {
    if contents.is_long_range(row, size, leg) { @has(leg) }
  }

  for last in 0..size {
    invariant @values.size == old @values.size + long_ranges(last)
    invariant Operation.apply.calls.size == long_ranges(last)
    invariant @extends(old self)
    invariant every leg: Leg {
      if contents.is_long_range(row, last, leg) { @has(leg) }
    }

    @add_leftward_run(place, last + 1, last)
  }
}

fn Store.fill_level(edit self, level: Level, place: Place) {
  spec row = place.row()
  proved require @has_units(row, level.size()) and @values.size == row.results
  claim @values.size == old @values.size + level.stored()
  claim Operation.apply.calls.size == level.calls_to_build()
  claim every leg: Leg {
    if contents.is_level_result(level, row, leg) { @has(leg) }
  }

  if level.has_runs { @add_runs(level, place) }
  @add_totals(level, place)
  @fill(level.head, place.head(level))
  @fill_blocks(level, place)
  @fill(level.tail, place.tail(level))
  @fill(level.totals, place.totals(level))
}

fn Store.fill_blocks(edit self, level: Level, place: Place) {
  spec row = place.row()
  proved require @has_units(row, level.size()) and @values.size == row.block(level, 0).results
  claim @values.size == old @values.size + level.totals.size * level.block.stored
  claim Operation.apply.calls.size == level.totals.size * level.block.calls_to_build
  claim every leg: Leg {
    if contents.is_in_blocks(level, row, level.totals.size, leg) { @has(leg) }
  }

  for block in 0..level.blocks() {
    invariant @values.size == old @values.size + block * level.block.stored
    invariant Operation.apply.calls.size == block * level.block.calls_to_build
    invariant @extends(old self)
    invariant every leg: Leg {
      if contents.is_in_blocks(level, row, block, leg) { @has(leg) }
    }

    @fill(level.block, place.block(level, block))
  }
}

fn Store.add_runs(edit self, level: Level, place: Place) {
  spec row = place.row()
  proved require level.has_runs and @has_units(row, level.size()) and @values.size == row.results
  claim @values.size == old @values.size + level.in_runs()
  claim Operation.apply.calls.size == level.in_runs()
  claim @has_runs(level, row, level.totals.size + 1)
  claim @has_longest_runs(level, row, level.totals.size)

  for divider in 0..level.blocks() + 1 {
    spec added = if divider > level.totals.size { level.in_runs() } else { level.leftward(divider) }

    invariant @values.size == old @values.size + added and Operation.apply.calls.size == added
    invariant @extends(old self) and @has_runs(level, row, divider)
    invariant @has_longest_runs(level, row, min(divider, level.totals.size))

    @add_leftward_run(place, level.divider(divider), level.size_before(divider))
    @add_rightward_run(place, level.divider(divider), level.size_after(divider))
  }
}

// Adds this many results that end at a point, each a unit longer than the last.
fn Store.add_leftward_run(edit self, place: Place, end: Int, count: Int) {
  spec row = place.row()
  spec offset = old @values.size - row.results
  proved require 0 <= count < end and @has_units(row, end)
  claim @values.size == old @values.size + count
  claim Operation.apply.calls.size == count
  claim every leg: Leg {
    if contents.is_in_leftward_run(row, end, count, offset, leg) { @has(leg) }
  }

  var shorter = place.units + end - 1
  for done in 0..count {
    invariant @extends(old self) and @has_span(shorter, row.span(end - 1 - done, end))
    invariant every index in 0..done {
      @has_span(old @values.size + index, row.span(end - 2 - index, end))
    }

    @add(place.units + end - 2 - done, shorter)
    shorter = @values.size - 1
  }
}

// Adds this many results that start at a point, each a unit longer than the last.
fn Store.add_rightward_run(edit self, place: Place, start: Int, count: Int) {
  spec row = place.row()
  spec offset = old @values.size - row.results
  proved require start >= 0 and count >= 0 and @has_units(row, start + count + 1)
  claim @values.size == old @values.size + count
  claim count == 0 or @has_span(@values.size - 1, row.span(start, start + count + 1))
  claim Operation.apply.calls.size == count
  claim every leg: Leg {
    if contents.is_in_rightward_run(row, start, count, offset, leg) { @has(leg) }
  }

  var shorter = place.units + start
  for done in 0..count {
    invariant @extends(old self) and @has_span(shorter, row.span(start, start + 1 + done))
    invariant every index in 0..done {
      @has_span(old @values.size + index, row.span(start, start + 2 + index))
    }

    @add(shorter, place.units + start + 1 + done)
    shorter = @values.size - 1
  }
}

fn Store.add_totals(edit self, level: Level, place: Place) {
  spec row = place.row()
  proved require @has_units(row, level.size()) and @values.size == row.totals(level).units
  proved require @has_longest_runs(level, row, level.totals.size)
  claim @values.size == old @values.size + level.totals.size
  claim Operation.apply.calls.size == level.totals.size * level.calls_per_total()
  claim @has_units(row.totals(level), level.totals.size)

  for block in 0..level.blocks() {
    invariant Operation.apply.calls.size == block * level.calls_per_total()
    invariant @extends(old self) and @has_units(row.totals(level), block)

    @add_total(level, place, block)
  }
}

fn Store.add_total(edit self, level: Level, place: Place, block: Int) {
  spec row = place.row()
  proved require 0 <= block < level.totals.size and @has_units(row, level.size())
  proved require @has_longest_runs(level, row, level.totals.size)
  claim @spans == old @spans + [row.span(level.point(block), level.point(block + 1))]
  claim Operation.apply.calls.size == level.calls_per_total()

  first = place.units + level.divider(block)
  last = first + level.width() - 1
  prove 0 <= level.point(block) and level.point(block + 1) < level.size()
  if level.has_runs and level.block.size > 0 {
    longest = place.results + level.rightward_offset(block) + level.block.size - 1
    prove @has_span(longest, row.span(level.point(block), level.point(block + 1) - 1))
    prove @has_span(last, row.span(level.point(block + 1) - 1, level.point(block + 1)))
    @add(longest, last)
  } else {
    @add_fold(first, last)
  }
}

// Adds the result of combining the values in the slots from first to last.
fn Store.add_fold(edit self, first: Int, last: Int) {
  proved require 0 <= first < last < @values.size
  proved require every slot in first..last { @spans[slot].end == @spans[slot + 1].start }
  spec span = Span { start: (old @spans)[first].start, end: (old @spans)[last].end }
  claim @spans == old @spans + [span]
  claim Operation.apply.calls.size == last - first

  proof @operation.folds_join(@items, span.start, @spans[first].end, @spans[first + 1].end)
  var total = @operation.apply(@values[first], @values[first + 1])
  for slot in first + 2..last + 1 {
    invariant @summarizes(total, span.start, @spans[slot - 1].end)

    proof @operation.folds_join(@items, span.start, @spans[slot].start, @spans[slot].end)
    total = @operation.apply(total, @values[slot])
  }

  @values.push(total)
  @spans = proof_only(@spans + [span])
}

// Adds the result of combining the values in two slots.
fn Store.add(edit self, left: Int, right: Int) {
  proved require 0 <= left < @values.size and 0 <= right < @values.size
  proved require @spans[left].end == @spans[right].start
  spec span = Span { start: (old @spans)[left].start, end: (old @spans)[right].end }
  claim @spans == old @spans + [span]
  claim Operation.apply.calls.size == 1

  proof @operation.folds_join(@items, span.start, @spans[left].end, span.end)
  @values.push(@operation.apply(@values[left], @values[right]))
  @spans = proof_only(@spans + [span])
}

// The value is what combining the items in start..end from left to right gives.
pub spec fn Store.summarizes(self, value: T, start: Int, end: Int) -> Bool {
  @operation.summarizes(value, @items, start, end)
}

// Every leg that the layout offers is here.
pub spec fn Store.holds(self, layout: Layout) -> Bool {
  every leg: Leg {
    if contents.offers(layout, Row.of_items(layout.size), leg) { @has(leg) }
  }
}

pub spec fn Store.has(self, leg: Leg) -> Bool {
  @has_span(leg.slot, Span { start: leg.start, end: leg.end })
}
