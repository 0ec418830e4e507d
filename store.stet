// Holds the items and the results that a strategy calls for, and does all the combining.

part proofs/store

import ./catalog { Catalog }
import ./contents
import ./layout { Layout, Level, long_ranges }
import ./lengths { Length }
import ./operation { Operation }
import ./pivot { Pivot }
import ./place { Place, Row, Span }
import ./route { Leg, covers }
import ./scheme { is_across_seam }
import ./strategy { Strategy }

// There's no `proved require` here, or in the places and routes. A user's release would have to
// prove one of those again, for its own type of item, and that has broken it. So what the guards
// need is in a plain `require`, and the claims are conditional on the rest.
pub type Store<T: Owned + Copy> {
  pub readonly values: List<T>,
  pub readonly item_count: Size,
  pub readonly operation: Operation<T>,
  pub readonly is_cycle: ProofOnly<Bool>,
  spans: ProofOnly<List<Span?>>,  // These say which items each value covers, if it's a range.
} where item_count <= values.size
  claim @spans.size == @values.size
  claim every slot, known in @spans {
    if known is some(span) {
      @operation.groups(
        @values[slot],
        laps(@values[..@item_count], @is_cycle),
        span.start,
        span.end,
      )
    }
  }
  claim every method { @extends(old self) }

pub fn Store.new(
  strategy: Strategy,
  take items: List<T>,
  take operation: Operation<T>,
) -> Store<T> {
  require items.size == strategy.size()
  claim result.values.size == strategy.size() + strategy.stored()
  claim Operation.apply.calls.size == strategy.calls_to_build()
  claim identical(result.items(), old items) and identical(result.operation, old operation)
  claim result.holds(strategy)

  size = strategy.size()
  proof operation.groups_items(laps(items, strategy.is_cycle()))
  var store = Store {
    values: items,
    item_count: size,
    operation,
    is_cycle: proof_only(strategy.is_cycle()),
    spans: proof_only(range_list(0, size).map(start => some(Span { start, end: start + 1 }))),
  }

  store.values.reserve(strategy.stored())
  match strategy {
    :scheme(scheme) => {
      place = Place.of_items(size)
      store.fill(scheme.layout, place)
      longest = scheme.lengths.longest
      match scheme.seam {
        :open | :split => {}
        :runs => {
          store.add_leftward_run(place, size, longest - 2)
          store.add_rightward_run(place, 0, longest - 2)
        }
        :every_range => store.add_across_seam(size, longest)
      }
    }
    :catalog(catalog) => store.add_catalog(catalog)
    :pivot(pivot) => store.add_pivot(pivot)
  }

  store
}

pub fn Store.items(self) -> [T] { @values[..@item_count] }

// Combines the legs' values from left to right.
pub fn Store.join(self, legs: [Leg]) -> T {
  require legs.size > 0 and every leg in legs { 0 <= leg.slot < @values.size }
  spec start = legs[0].start
  spec end = legs[legs.size - 1].end
  spec is_route = covers(legs, start, end) and every leg in legs { @supplies(leg) }
  claim Operation.apply.calls.size == legs.size - 1
  claim if is_route { @groups(result, start, end) }
  claim if is_route {
    identical(@operation.fold(@values_of(legs), 0, legs.size), some(result))
  }

  prove every leg in legs {
    if is_route { @groups(@values[leg.slot], leg.start, leg.end) }
  } by {
    @supplies_group(leg)
  }

  if legs.size == 1 { return @values[legs[0].slot] }
  proof @operation.groups_join(
    @values[legs[0].slot],
    @values[legs[1].slot],
    @positions(),
    start,
    legs[1].start,
    legs[1].end,
  )

  var summary = @operation.apply(@values[legs[0].slot], @values[legs[1].slot])
  for index in 2..legs.size {
    // The summary so far covers the legs so far, whichever lap they are on.
    invariant if is_route { @groups(summary, start, legs[index - 1].end) }
    invariant if is_route {
      identical(@operation.fold(@values_of(legs), 0, index), some(summary))
    }

    spec leg = legs[index]
    proof @operation.groups_join(
      summary,
      @values[leg.slot],
      @positions(),
      start,
      leg.start,
      leg.end,
    )
    summary = @operation.apply(summary, @values[legs[index].slot])
  }

  summary
}

// Adds each range up to the longest that crosses a cycle's seam, from one that's an item shorter.
fn Store.add_across_seam(edit self, size: Size, longest: Size) {
  require 1 <= longest <= size <= @values.size
  spec first = old @values.size
  spec is_ready = (old self).is_cycle
    and (old self).item_count == size
    and (old self).has_units(Row.of_items(size), size)
  claim @values.size == first + long_ranges(longest, longest)
  claim Operation.apply.calls.size == long_ranges(longest, longest)
  claim if is_ready { @has_across_seam(size, first, longest + 1, size + 1) }

  for length in 2..longest + 1 {
    spec shorter = long_ranges(length - 1, length - 1)

    invariant @values.size == first + shorter and Operation.apply.calls.size == shorter
    invariant @extends(old self)
    invariant if is_ready { @has_across_seam(size, first, length, size + 1) }

    // The first of the last length's results has just one item past the seam.
    previous = if length == 2 { 0 } else { @values.size - (length - 2) }
    start = size + 1 - length
    prove if is_ready and length > 2 {
      @has(Leg { start: start + 1, end: size + 1, slot: previous })
    }

    @add(start, previous)
    for item in 1..length - 1 {
      spec added = shorter + item

      invariant @values.size == first + added and Operation.apply.calls.size == added
      invariant @extends(old self)
      invariant if is_ready { @has_across_seam(size, first, length, size + item + 1) }

      shorter_slot = previous + item - 1
      prove if is_ready {
        @has(Leg { start: start + item, end: size + item, slot: shorter_slot })
      }

      @add(shorter_slot, item)
    }
  }
}

fn Store.add_catalog(edit self, catalog: Catalog) {
  require @item_count == catalog.size == @values.size
  spec is_ready = (old self).has_items() and (old self).is_cycle == catalog.is_cycle
  claim @values.size == catalog.size + catalog.stored()
  claim Operation.apply.calls.size == catalog.stored()
  claim if is_ready { @has_catalog(catalog, catalog.starts()) }

  for divider in 0..catalog.dividers() {
    spec start = min(divider * catalog.step(), catalog.starts())

    invariant @values.size == catalog.first_slot(divider, start)
    invariant Operation.apply.calls.size == @values.size - catalog.size
    invariant @extends(old self)
    invariant if is_ready { @has_catalog(catalog, start) }

    @add_step(catalog, divider)
  }
}

// Adds a divider's runs, and the ranges that start in the step before it.
fn Store.add_step(edit self, catalog: Catalog, divider: Size) {
  require @item_count == catalog.size and divider < catalog.dividers()
  spec from = divider * catalog.step()
  spec to = min(from + catalog.step(), catalog.starts())
  spec first_slot = catalog.first_slot(divider, from)
  spec results = catalog.first_slot(divider + 1, to) - first_slot
  spec is_ready = old @values.size == first_slot
    and (old self).has_items()
    and (old self).is_cycle == catalog.is_cycle
    and (old self).has_catalog(catalog, from)
  claim @values.size == old @values.size + results
  claim Operation.apply.calls.size == results
  claim if is_ready { @has_catalog(catalog, to) }

  (size, step) = (catalog.size, catalog.step())
  (first, point) = (divider * step, (divider + 1) * step)
  starts = min(step, catalog.starts() - first)
  items = Place.of_items(size)
  leftward = @values.size
  @add_leftward_run(items, point, step - 1, lap: size)
  rightward = @values.size
  @add_rightward_run(items, point, starts - 1, lap: size)
  for start in first..first + starts {
    spec added = catalog.first_slot(divider + 1, start) - first_slot

    invariant @values.size >= rightward + starts - 1
    invariant @values.size == old @values.size + added and Operation.apply.calls.size == added
    invariant @extends(old self)
    invariant if is_ready {
      @has_leftward_run(items.row(), point, step - 1, 1, size, leftward)
    }

    invariant if is_ready {
      @has_rightward_run(items.row(), point, starts - 1, 1, size, rightward)
    }

    invariant if is_ready { @has_catalog(catalog, start) }

    shortest = step + 1
    prove start / step == divider
    left = Leg.of_run(start, point, leftward, size)
    right = Leg.of_run(point, start + shortest, rightward, size)
    @add(left.slot, right.slot)
    longer = catalog.longest_from(start) - shortest
    @add_rightward_run(items, start, longer, begun: shortest, lap: size)
  }
}

fn Store.add_pivot(edit self, pivot: Pivot) {
  require @item_count == pivot.size == @values.size
  claim @values.size == pivot.size + pivot.stored()
  claim Operation.apply.calls.size == pivot.calls_to_build()
  claim if (old self).has_items() {
    every leg: Leg {
      if pivot.offers(leg) { @has(leg) }
    }
  }

  (items, start, point) = (Place.of_items(pivot.size), pivot.core_start(), pivot.point())
  proof if @has_items() { @units_join(items.row(), pivot.size, start, point) }
  @add_fold(start, point - 1)
  @add_leftward_run(items, point, start, begun: point - start)
  if point < pivot.size { @add_rightward_run(items, point, pivot.rightward()) }
}

// Whether the slots of a row's units have been filled.
fn Store.has_row(self, place: Place, size: Size) -> Bool {
  place.fits(size) and place.units + size <= @values.size
}

// Adds a row's results, in the order that its layout keeps them.
fn Store.fill(edit self, layout: Layout, place: Place) {
  require @has_row(place, layout.size) and @values.size == place.results
  decreases 3 * layout.height + 2
  spec row = place.row()
  spec is_ready = (old self).is_ready(row, layout.size, row.results)
  claim @values.size == old @values.size + layout.stored
  claim Operation.apply.calls.size == layout.calls_to_build
  claim if is_ready { @has_results(layout, row) }

  match layout.shape {
    :bare => {}
    :every_range(longest) => @add_every_range(place, layout.size, longest)
    :divided(level) => @fill_level(level, place)
  }
}

fn Store.add_every_range(edit self, place: Place, size: Size, longest: Length) {
  require @has_row(place, size)
  spec row = place.row()
  spec is_ready = (old self).is_ready(row, size, row.results)
  claim @values.size == old @values.size + long_ranges(size, longest)
  claim Operation.apply.calls.size == long_ranges(size, longest)
  claim if is_ready { @has_long_ranges(row, size, longest) }

  for last in 0..size {
    invariant Operation.apply.calls.size == long_ranges(last, longest)

    @add_leftward_run(place, last + 1, min(last, longest - 1))
  }
}

fn Store.fill_level(edit self, level: Level, place: Place) {
  require @has_row(place, level.units()) and @values.size == place.results
  decreases 3 * level.height + 1
  spec row = place.row()
  spec is_ready = (old self).is_ready(row, level.size(), row.results)
  claim @values.size == old @values.size + level.stored()
  claim Operation.apply.calls.size == level.calls_to_build()
  claim if is_ready { @has_level(level, row) }

  if level.has_runs { @add_runs(level, place) }
  @add_totals(level, place)
  @fill(level.head, place.head(level))
  @fill_blocks(level, place)
  @fill(level.tail, place.tail(level))
  prove if is_ready { @has_results(level.tail, row.tail(level)) }
  if level.blocks() > 0 { @fill(level.totals, place.totals(level)) }

  // Each part is still here. Taking them one at a time keeps the search short.
  prove if is_ready and level.has_runs { @has_runs(level, row, level.totals.size + 1) }
  prove if is_ready { @has_units(row.totals(level), level.totals.size) }
  prove if is_ready { @has_results(level.head, row.head(level)) }
  prove if is_ready { @has_blocks(level, row, level.totals.size) }
  prove if is_ready { @has_results(level.tail, row.tail(level)) }
  prove if is_ready { @has_results(level.totals, row.totals(level)) }
}

fn Store.fill_blocks(edit self, level: Level, place: Place) {
  require @has_row(place, level.units()) and @values.size == place.results + level.block_offset(0)
  decreases 3 * level.height
  spec row = place.row()
  spec is_ready = (old self).is_ready(row, level.size(), row.block(level, 0).results)
  claim @values.size == old @values.size + level.totals.size * level.block.stored
  claim Operation.apply.calls.size == level.totals.size * level.block.calls_to_build
  claim if is_ready { @has_blocks(level, row, level.totals.size) }

  for block in 0..level.blocks() {
    // The prover can find the other three from this first one, but only by a long search.
    invariant Operation.apply.calls.size == block * level.block.calls_to_build
    invariant @values.size == old @values.size + block * level.block.stored
    invariant @extends(old self)
    invariant if is_ready { @has_blocks(level, row, block) }

    @fill(level.block, place.block(level, block))
  }
}

fn Store.add_runs(edit self, level: Level, place: Place) {
  require level.has_runs and @has_row(place, level.units())
  spec row = place.row()
  spec is_ready = (old self).is_ready(row, level.size(), row.results)
  claim @values.size == old @values.size + level.in_runs()
  claim Operation.apply.calls.size == level.in_runs()
  claim if is_ready { @has_runs(level, row, level.totals.size + 1) }
  claim if is_ready { @has_longest_runs(level, row, level.totals.size) }

  for divider in 0..level.blocks() + 1 {
    spec added = if divider > level.totals.size { level.in_runs() } else { level.leftward(divider) }

    invariant @values.size == old @values.size + added and Operation.apply.calls.size == added
    invariant @extends(old self)
    invariant if is_ready { @has_runs(level, row, divider) }
    invariant if is_ready {
      @has_longest_runs(level, row, min(divider, level.totals.size))
    }

    @add_leftward_run(place, level.divider(divider), level.size_before(divider))
    @add_rightward_run(place, level.divider(divider), level.size_after(divider))
  }
}

// Adds this many results that end at one of a row's points, each a unit longer than the last.
//
// A run grows from the unit next to its point, or from the latest result if that has `begun` it
// with more units. To let a run of items go on to a cycle's second lap, give their number as `lap`.
fn Store.add_leftward_run(
  edit self,
  place: Place,
  end: Int,
  count: Size,
  begun: Length = 1,
  lap: Size = 0,
) {
  require begun <= end - count and 0 <= place.units <= @values.size - max(end - lap, lap)
  spec row = place.row()
  spec is_ready = (old self).has_units_up_to(row, end, lap)
    and (begun == 1 or (old self).has_latest(row.lapped_span(end - begun, end, lap)))
  claim @values.size == old @values.size + count
  claim Operation.apply.calls.size == count
  claim if is_ready {
    @has_leftward_run(row, end, count, begun, lap, old @values.size)
  }

  var shorter = if begun == 1 { place.slot(end - 1, lap) } else { @values.size - 1 }
  for unit in reverse end - begun - count..end - begun {
    spec done = end - begun - unit

    invariant @extends(old self)
    invariant if is_ready { @has_span(shorter, row.lapped_span(unit, end, lap)) }
    invariant if is_ready {
      @has_leftward_run(row, end, done, begun, lap, old @values.size)
    }

    @add(place.slot(unit, lap), shorter)
    shorter = @values.size - 1
  }
}

// The same, for results that start at a point.
fn Store.add_rightward_run(
  edit self,
  place: Place,
  start: Int,
  count: Size,
  begun: Length = 1,
  lap: Size = 0,
) {
  require start >= 0 and 0 <= place.units <= @values.size - max(start + begun + count - lap, lap)
  spec row = place.row()
  spec is_ready = (old self).has_units_up_to(row, start + begun + count, lap)
    and (begun == 1 or (old self).has_latest(row.lapped_span(start, start + begun, lap)))
  claim @values.size == old @values.size + count
  claim Operation.apply.calls.size == count
  claim if is_ready {
    @has_rightward_run(row, start, count, begun, lap, old @values.size)
  }

  var shorter = if begun == 1 { place.slot(start, lap) } else { @values.size - 1 }
  for unit in start + begun..start + begun + count {
    spec done = unit - start - begun

    invariant @extends(old self)
    invariant if is_ready { @has_span(shorter, row.lapped_span(start, unit, lap)) }
    invariant if is_ready {
      @has_rightward_run(row, start, done, begun, lap, old @values.size)
    }

    @add(shorter, place.slot(unit, lap))
    shorter = @values.size - 1
  }
}

fn Store.add_totals(edit self, level: Level, place: Place) {
  require @has_row(place, level.units()) and @values.size >= place.results + level.totals_offset()
  spec row = place.row()
  spec is_ready = (old self).is_ready(row, level.size(), row.totals(level).units)
    and (old self).has_longest_runs(level, row, level.totals.size)
  claim @values.size == old @values.size + level.totals.size
  claim Operation.apply.calls.size == level.totals.size * level.calls_per_total()
  claim if is_ready { @has_units(row.totals(level), level.totals.size) }

  for block in 0..level.blocks() {
    invariant Operation.apply.calls.size == block * level.calls_per_total()
    invariant @extends(old self)
    invariant if is_ready { @has_units(row.totals(level), block) }

    @add_total(level, place, block)
  }
}

fn Store.add_total(edit self, level: Level, place: Place, block: Size) {
  require @has_row(place, level.units()) and @values.size >= place.results + level.totals_offset()
  require block < level.blocks()
  spec row = place.row()
  spec start = level.point(block)
  spec end = level.point(block + 1)
  spec is_ready = (old self).has_units(row, level.size())
    and (old self).has_longest_runs(level, row, level.totals.size)
  claim @values.size == old @values.size + 1
  claim Operation.apply.calls.size == level.calls_per_total()
  claim if is_ready { @has_span(old @values.size, row.span(start, end)) }

  first = place.units + level.divider(block)
  last = first + level.width() - 1
  prove if is_ready {
    @has_span(first, row.span(start, start + 1)) and @has_span(last, row.span(end - 1, end))
  }

  if level.has_runs and level.block.size > 0 {
    longest = place.results + level.rightward_offset(block) + level.block.size - 1
    @add(longest, last)
  } else {
    proof if is_ready { @units_join(row, level.size(), start, end) }
    @add_fold(first, last)
  }
}

// Adds the result of combining the values in the slots from first to last.
fn Store.add_fold(edit self, first: Int, last: Int) {
  require 0 <= first < last < @values.size
  spec span = joined(old @spans, first, last)
  claim @spans == old @spans + [span]
  claim Operation.apply.calls.size == last - first

  proof @meet_groups(@values[first], @spans[first], @values[first + 1], @spans[first + 1])
  var total = @operation.apply(@values[first], @values[first + 1])
  for slot in first + 2..last + 1 {
    invariant if joined(@spans, first, slot - 1) is some(so_far) {
      @groups(total, so_far.start, so_far.end)
    }

    proof @meet_groups(total, joined(@spans, first, slot - 1), @values[slot], @spans[slot])
    total = @operation.apply(total, @values[slot])
  }

  spans: ProofOnly<List<Span?>> = proof_only(@spans + [span])
  @values.push(total)
  @spans = spans
}

// Adds the result of combining the values in two slots. In a cycle, the first may end at or beyond
// the seam, and the second then stands for its items on the second lap.
fn Store.add(edit self, left: Int, right: Int) {
  require 0 <= left < @values.size and 0 <= right < @values.size
  spec span = (old self).span_of_pair(left, right)
  claim @spans == old @spans + [span]
  claim Operation.apply.calls.size == 1

  proof @pair_groups(left, right)
  spans: ProofOnly<List<Span?>> = proof_only(@spans + [span])
  @values.push(@operation.apply(@values[left], @values[right]))
  @spans = spans
}

// The value is what the items in start..end give under some way of bracketing them.
pub spec fn Store.groups(self, value: T, start: Int, end: Int) -> Bool {
  @operation.groups(value, @positions(), start, end)
}

// The item at each position.
pub spec fn Store.positions(self) -> [T] { laps(@items(), @is_cycle) }

// In a cycle, the items come round again.
pub spec fn laps<T: Owned + Copy>(items: [T], is_cycle: Bool) -> [T] {
  if is_cycle { items + items } else { items }
}

pub spec fn Store.values_of(self, legs: [Leg]) -> [T] {
  require every leg in legs { 0 <= leg.slot < @values.size }

  legs.map(leg => @values[leg.slot])
}

// Every leg that the strategy offers is here.
pub spec fn Store.holds(self, strategy: Strategy) -> Bool {
  @is_cycle == strategy.is_cycle() and every leg: Leg {
    if strategy.offers(leg) { @has(leg) }
  }
}

// The leg's slot holds its range, or in a cycle, the same range of the lap before.
pub spec fn Store.supplies(self, leg: Leg) -> Bool {
  @has(leg) or (@is_cycle and @has(leg.on_first_lap(@item_count)))
}

pub spec fn Store.has(self, leg: Leg) -> Bool {
  @has_span(leg.slot, Span { start: leg.start, end: leg.end })
}
