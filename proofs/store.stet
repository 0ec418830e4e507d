// The terms that the store's helpers are proved with.

part of store

// Values have only been added.
spec fn Store.extends(self, before: Store<T>) -> Bool {
  before.spans.is_prefix_of(@spans)
    and identical(@items, before.items)
    and identical(@operation, before.operation)
}

spec fn Store.has_span(self, slot: Int, span: Span) -> Bool {
  0 <= slot < @spans.size and @spans[slot] == span
}

// The row's first few units are here.
spec fn Store.has_units(self, row: Row, count: Int) -> Bool {
  0 <= row.units
    and row.units + count <= @spans.size
    and every slot in row.units..row.units + count {
      @spans[slot] == row.span(slot - row.units, slot - row.units + 1)
    }
}

// The runs of the level's first few dividers are here.
spec fn Store.has_runs(self, level: Level, row: Row, dividers: Int) -> Bool {
  every leg: Leg {
    if contents.is_in_runs(level, row, dividers, leg) { @has(leg) }
  }
}

// The longest rightward run in each of the first few blocks is here, if the blocks have runs.
spec fn Store.has_longest_runs(self, level: Level, row: Row, blocks: Int) -> Bool {
  if not level.has_runs or level.block.size == 0 { return true }
  every block in 0..blocks {
    slot = row.results + level.rightward(block) + level.block.size - 1
    @has_span(slot, row.span(level.point(block), level.point(block + 1) - 1))
  }
}
