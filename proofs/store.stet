// The terms and lemmas that the store's helpers are proved with.

part of store

// Values have only been added.
spec fn Store.extends(self, before: Store<T>) -> Bool {
  before.spans.is_prefix_of(@spans)
    and @item_count == before.item_count
    and @is_cycle == before.is_cycle
    and identical(@items(), before.items())
    and identical(@operation, before.operation)
}

spec fn Store.has_span(self, slot: Int, span: Span) -> Bool {
  0 <= slot < @spans.size and @spans[slot] == span
}

// The row's first few units are here.
spec fn Store.has_units(self, row: Row, count: Int) -> Bool {
  0 <= row.units
    and row.units + count <= @spans.size
    and every slot in row.units..row.units + count {
      @spans[slot] == row.span(slot - row.units, slot - row.units + 1)
    }
}

// The row's units are here, and the next value goes in this slot.
spec fn Store.is_ready(self, row: Row, size: Int, slot: Int) -> Bool {
  @has_units(row, size) and @values.size == slot
}

spec fn Store.has_results(self, layout: Layout, row: Row) -> Bool {
  every leg: Leg {
    if contents.is_result(layout, row, leg) { @has(leg) }
  }
}

spec fn Store.has_long_ranges(self, row: Row, size: Int, longest: Int) -> Bool {
  every leg: Leg {
    if contents.is_long_range(row, size, longest, leg) { @has(leg) }
  }
}

spec fn Store.has_level(self, level: Level, row: Row) -> Bool {
  every leg: Leg {
    if contents.is_level_result(level, row, leg) { @has(leg) }
  }
}

spec fn Store.has_blocks(self, level: Level, row: Row, blocks: Int) -> Bool {
  every leg: Leg {
    if contents.is_in_blocks(level, row, blocks, leg) { @has(leg) }
  }
}

// The row's units are here up to this point. With a lap, the row is the items, and in a cycle the
// point may be on their second lap.
spec fn Store.has_units_up_to(self, row: Row, point: Int, lap: Int) -> Bool {
  if lap == 0 { return @has_units(row, point) }
  lap == @item_count
    and row == Row.of_items(lap)
    and @has_items()
    and point <= if @is_cycle { 2 * lap } else { lap }
}

spec fn Store.has_latest(self, span: Span) -> Bool { @has_span(@values.size - 1, span) }

// A run's results are here, from the slot `first` on.
spec fn Store.has_leftward_run(
  self,
  row: Row,
  end: Int,
  count: Int,
  begun: Int,
  lap: Int,
  first: Int,
) -> Bool {
  every slot in first..first + count {
    @has_span(slot, row.lapped_span(end - begun - 1 - (slot - first), end, lap))
  }
}

spec fn Store.has_rightward_run(
  self,
  row: Row,
  start: Int,
  count: Int,
  begun: Int,
  lap: Int,
  first: Int,
) -> Bool {
  every slot in first..first + count {
    @has_span(slot, row.lapped_span(start, start + begun + 1 + slot - first, lap))
  }
}

// The runs of the level's first few dividers are here.
spec fn Store.has_runs(self, level: Level, row: Row, dividers: Int) -> Bool {
  every leg: Leg {
    if contents.is_in_runs(level, row, dividers, leg) { @has(leg) }
  }
}

// The longest rightward run in each of the first few blocks is here, if the blocks have runs.
spec fn Store.has_longest_runs(self, level: Level, row: Row, blocks: Int) -> Bool {
  if not level.has_runs or level.block.size == 0 { return true }
  every block in 0..blocks {
    slot = row.results + level.rightward(block) + level.block.size - 1
    @has_span(slot, row.span(level.point(block), level.point(block + 1) - 1))
  }
}

// The range that two make together, if the second starts where the first ends.
spec fn meet(left: Span?, right: Span?) -> Span? {
  if left is some(a) and right is some(b) and a.end == b.start {
    return Span { start: a.start, end: b.end }
  }

  none
}

// The range that the values in two slots make together, with the second on whichever lap it takes.
spec fn Store.span_of_pair(self, left: Int, right: Int) -> Span? {
  require 0 <= left < @spans.size and 0 <= right < @spans.size

  meet(@spans[left], @spans[right]) else meet(@spans[left], @on_second_lap(@spans[right]))
}

spec fn Store.on_second_lap(self, span: Span?) -> Span? {
  if @is_cycle and span is some(first) and first.end <= @item_count {
    return Span { start: first.start + @item_count, end: first.end + @item_count }
  }

  none
}

// The range that the spans from first to last make together, if each meets the next.
spec fn joined(spans: [Span?], first: Int, last: Int) -> Span? {
  require 0 <= first <= last < spans.size
  decreases last - first

  if first == last { spans[first] } else { meet(joined(spans, first, last - 1), spans[last]) }
}

// A leg's value is a grouping of its range, on whichever lap that is.
pub proof fn Store.supplies_group(self, leg: Leg) {
  claim if @supplies(leg) { @groups(@values[leg.slot], leg.start, leg.end) }

  if @supplies(leg) and not @has(leg) {
    @operation.groups_again(
      @values[leg.slot],
      @items(),
      leg.start - @item_count,
      leg.end - @item_count,
    )
  }
}

// The ranges that cross the seam are here, up to those of this length and end.
spec fn Store.has_across_seam(self, size: Int, first: Int, length: Int, end: Int) -> Bool {
  every leg: Leg {
    if is_across_seam(size, length, first, leg)
        and (leg.end - leg.start < length or leg.end < end) {
      @has(leg)
    }
  }
}

spec fn Store.has_items(self) -> Bool { @has_units(Row.of_items(@item_count), @item_count) }

// The catalog's ranges that start before this position are here.
spec fn Store.has_catalog(self, catalog: Catalog, position: Int) -> Bool {
  every leg: Leg {
    if catalog.offers(leg) and leg.start < position { @has(leg) }
  }
}

// The groupings of two spans that meet combine into a grouping of both.
proof fn Store.meet_groups(self, left: T, left_span: Span?, right: T, right_span: Span?) {
  claim if left_span is some(first)
      and @groups(left, first.start, first.end)
      and right_span is some(second)
      and @groups(right, second.start, second.end) {
    if meet(left_span, right_span) is some(both)
        and @operation.combined(left, right) is some(value) {
      @groups(value, both.start, both.end)
    }
  }

  if left_span is some(first) and right_span is some(second) {
    @operation.groups_join(left, right, @positions(), first.start, first.end, second.end)
  }
}

// The same, for the values in two slots.
proof fn Store.pair_groups(self, left: Int, right: Int) {
  require 0 <= left < @spans.size and 0 <= right < @spans.size
  claim if @span_of_pair(left, right) is some(both)
      and @operation.combined(@values[left], @values[right]) is some(value) {
    @groups(value, both.start, both.end)
  }

  @meet_groups(@values[left], @spans[left], @values[right], @spans[right])
  if @spans[right] is some(span) {
    @operation.groups_again(@values[right], @items(), span.start, span.end)
    @meet_groups(@values[left], @spans[left], @values[right], @on_second_lap(span))
  }
}

// A row's units meet one another.
proof fn Store.units_join(self, row: Row, size: Int, start: Int, end: Int) {
  require @has_units(row, size), 0 <= start < end <= size
  decreases end - start
  claim joined(@spans, row.units + start, row.units + end - 1) == row.span(start, end)

  if end > start + 1 { @units_join(row, size, start, end - 1) }
}

// A level's tail is the last of its units.
proof fn Store.has_tail_units(self, level: Level, row: Row) {
  require @has_units(row, level.size())
  claim @has_units(row.tail(level), level.tail.size)
}
