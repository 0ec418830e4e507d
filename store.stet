// Holds the items and the results that a strategy calls for, and does all the combining.
//
// All the values are in one list, and a slot is a position in it. Every result is made here, from
// the values in other slots, by `add`, `add_fold` or one of the two runs. The parts in fill/ call
// those in the order that each kind of strategy keeps its results.

part fill/catalog, fill/layout, fill/pivot, fill/scheme
part proofs/store

import ./catalog { Catalog }
import ./contents
import ./layout { Layout, Level, long_ranges }
import ./lengths { Length }
import ./operation { Operation }
import ./pivot { Pivot }
import ./place { Place, Row, Span }
import ./route { Leg, covers }
import ./scheme { Scheme, is_across_seam }
import ./strategy { Strategy }

// There's no `proved require` in this module, or in the places and routes. A user's release would
// have to prove one of those again, for its own type of item, and that has broken it. So what the
// guards need is in a plain `require`, and the claims are conditional on the rest.
pub type Store<T: Owned + Copy> {
  pub readonly values: List<T>,
  pub readonly item_count: Size,
  pub readonly operation: Operation<T>,
  pub readonly is_cycle: ProofOnly<Bool>,
  spans: ProofOnly<List<Span?>>,  // These say which items each value covers, if it's a range.
} where item_count <= values.size
  claim @spans.size == @values.size
  claim every slot, known in @spans {
    if known is some(span) {
      @operation.groups(
        @values[slot],
        laps(@values[..@item_count], @is_cycle),
        span.start,
        span.end,
      )
    }
  }
  claim every method { @extends(old self) }

pub fn Store.new(
  strategy: Strategy,
  take items: List<T>,
  take operation: Operation<T>,
) -> Store<T> {
  require items.size == strategy.size()
  claim result.values.size == strategy.size() + strategy.stored()
  claim Operation.apply.calls.size == strategy.calls_to_build()
  claim identical(result.items(), old items) and identical(result.operation, old operation)
  claim result.holds(strategy)

  size = strategy.size()
  proof operation.groups_items(laps(items, strategy.is_cycle()))
  var store = Store {
    values: items,
    item_count: size,
    operation,
    is_cycle: proof_only(strategy.is_cycle()),
    spans: proof_only(range_list(0, size).map(start => some(Span { start, end: start + 1 }))),
  }

  store.values.reserve(strategy.stored())
  match strategy {
    :scheme(scheme) => store.fill_scheme(scheme)
    :catalog(catalog) => store.fill_catalog(catalog)
    :pivot(pivot) => store.fill_pivot(pivot)
  }

  store
}

pub fn Store.items(self) -> [T] { @values[..@item_count] }

// Combines the legs' values from left to right.
pub fn Store.summary_of(self, legs: [Leg]) -> T {
  require legs.size > 0 and every leg in legs { 0 <= leg.slot < @values.size }
  spec start = legs[0].start
  spec end = legs[legs.size - 1].end
  spec is_route = covers(legs, start, end) and every leg in legs { @supplies(leg) }
  claim Operation.apply.calls.size == legs.size - 1
  claim if is_route { @groups(result, start, end) }
  claim if is_route {
    identical(@operation.fold(@values_of(legs), 0, legs.size), some(result))
  }

  prove every leg in legs {
    if is_route { @groups(@values[leg.slot], leg.start, leg.end) }
  } by {
    @supplies_group(leg)
  }

  if legs.size == 1 { return @values[legs[0].slot] }
  proof @operation.groups_join(
    @values[legs[0].slot],
    @values[legs[1].slot],
    @positions(),
    start,
    legs[1].start,
    legs[1].end,
  )

  var summary = @operation.apply(@values[legs[0].slot], @values[legs[1].slot])
  for index in 2..legs.size {
    // The summary so far covers the legs so far, whichever lap they are on.
    invariant if is_route { @groups(summary, start, legs[index - 1].end) }
    invariant if is_route {
      identical(@operation.fold(@values_of(legs), 0, index), some(summary))
    }

    spec leg = legs[index]
    proof @operation.groups_join(
      summary,
      @values[leg.slot],
      @positions(),
      start,
      leg.start,
      leg.end,
    )
    summary = @operation.apply(summary, @values[legs[index].slot])
  }

  summary
}

// Adds the result of combining the values in two slots. In a cycle, the first may end at or beyond
// the seam, and the second then stands for its items on the second lap.
fn Store.add(edit self, left: Int, right: Int) {
  require 0 <= left < @values.size and 0 <= right < @values.size
  spec span = (old self).span_of_pair(left, right)
  claim @spans == old @spans + [span]
  claim Operation.apply.calls.size == 1

  proof @pair_groups(left, right)
  spans: ProofOnly<List<Span?>> = proof_only(@spans + [span])
  @values.push(@operation.apply(@values[left], @values[right]))
  @spans = spans
}

// Adds the result of combining the values in the slots from first to last, and keeps none of the
// steps on the way.
fn Store.add_fold(edit self, first: Int, last: Int) {
  require 0 <= first < last < @values.size
  spec span = joined(old @spans, first, last)
  claim @spans == old @spans + [span]
  claim Operation.apply.calls.size == last - first

  proof @meet_groups(@values[first], @spans[first], @values[first + 1], @spans[first + 1])
  var total = @operation.apply(@values[first], @values[first + 1])
  for slot in first + 2..last + 1 {
    invariant if joined(@spans, first, slot - 1) is some(so_far) {
      @groups(total, so_far.start, so_far.end)
    }

    proof @meet_groups(total, joined(@spans, first, slot - 1), @values[slot], @spans[slot])
    total = @operation.apply(total, @values[slot])
  }

  spans: ProofOnly<List<Span?>> = proof_only(@spans + [span])
  @values.push(total)
  @spans = spans
}

// Adds this many results that end at one of a row's points, each a unit longer than the last.
//
// A run usually grows from the unit next to its point. If `begun` is more than 1, it grows from the
// latest result instead, which has to be that many units up to the point.
//
// For a run of items that may reach a cycle's second lap, `lap` is the number of items. It's a
// parameter so that every other run leaves it out, and its loop has no test for the seam.
fn Store.add_leftward_run(
  edit self,
  place: Place,
  end: Int,
  count: Size,
  begun: Length = 1,
  lap: Size = 0,
) {
  require begun <= end - count and 0 <= place.units <= @values.size - max(end - lap, lap)
  spec row = place.row()
  spec is_ready = (old self).has_units_up_to(row, end, lap)
    and (begun == 1 or (old self).has_latest(row.lapped_span(end - begun, end, lap)))
  claim @values.size == old @values.size + count
  claim Operation.apply.calls.size == count
  claim if is_ready {
    @has_leftward_run(row, end, count, begun, lap, old @values.size)
  }

  var shorter = if begun == 1 { place.slot(end - 1, lap) } else { @values.size - 1 }
  for unit in reverse end - begun - count..end - begun {
    spec done = end - begun - unit

    invariant @extends(old self)
    invariant if is_ready { @has_span(shorter, row.lapped_span(unit, end, lap)) }
    invariant if is_ready {
      @has_leftward_run(row, end, done, begun, lap, old @values.size)
    }

    @add(place.slot(unit, lap), shorter)
    shorter = @values.size - 1
  }
}

// The same, for results that start at a point.
fn Store.add_rightward_run(
  edit self,
  place: Place,
  start: Int,
  count: Size,
  begun: Length = 1,
  lap: Size = 0,
) {
  require start >= 0 and 0 <= place.units <= @values.size - max(start + begun + count - lap, lap)
  spec row = place.row()
  spec is_ready = (old self).has_units_up_to(row, start + begun + count, lap)
    and (begun == 1 or (old self).has_latest(row.lapped_span(start, start + begun, lap)))
  claim @values.size == old @values.size + count
  claim Operation.apply.calls.size == count
  claim if is_ready {
    @has_rightward_run(row, start, count, begun, lap, old @values.size)
  }

  var shorter = if begun == 1 { place.slot(start, lap) } else { @values.size - 1 }
  for unit in start + begun..start + begun + count {
    spec done = unit - start - begun

    invariant @extends(old self)
    invariant if is_ready { @has_span(shorter, row.lapped_span(start, unit, lap)) }
    invariant if is_ready {
      @has_rightward_run(row, start, done, begun, lap, old @values.size)
    }

    @add(shorter, place.slot(unit, lap))
    shorter = @values.size - 1
  }
}

// The value is what the items in start..end give under some way of bracketing them.
pub spec fn Store.groups(self, value: T, start: Int, end: Int) -> Bool {
  @operation.groups(value, @positions(), start, end)
}

// The item at each position.
pub spec fn Store.positions(self) -> [T] { laps(@items(), @is_cycle) }

// In a cycle, the items come round again.
pub spec fn laps<T: Owned + Copy>(items: [T], is_cycle: Bool) -> [T] {
  if is_cycle { items + items } else { items }
}

pub spec fn Store.values_of(self, legs: [Leg]) -> [T] {
  require every leg in legs { 0 <= leg.slot < @values.size }

  legs.map(leg => @values[leg.slot])
}

// Every leg that the strategy offers is here.
pub spec fn Store.holds(self, strategy: Strategy) -> Bool {
  @is_cycle == strategy.is_cycle() and every leg: Leg {
    if strategy.offers(leg) { @has(leg) }
  }
}

// The leg's slot holds its range, or in a cycle, the same range of the lap before.
pub spec fn Store.supplies(self, leg: Leg) -> Bool {
  @has(leg) or (@is_cycle and @has(leg.on_first_lap(@item_count)))
}

pub spec fn Store.has(self, leg: Leg) -> Bool {
  @has_span(leg.slot, Span { start: leg.start, end: leg.end })
}
