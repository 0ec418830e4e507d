// Fills the store with a layout's results, for any row of units.

part of store

// Adds a row's results, in the order that its layout keeps them.
fn Store.fill_layout(edit self, layout: Layout, place: Place) {
  require @has_row(place, layout.size) and @values.size == place.results
  decreases 3 * layout.height + 2
  spec row = place.row()
  spec is_ready = (old self).is_ready(row, layout.size, row.results)
  claim @values.size == old @values.size + layout.stored
  claim Operation.apply.calls.size == layout.calls_to_build
  claim if is_ready { @has_results(layout, row) }

  match layout.shape {
    :bare => {}
    :every_range(longest) => @fill_every_range(place, layout.size, longest)
    :divided(level) => @fill_level(level, place)
  }
}

fn Store.fill_every_range(edit self, place: Place, size: Size, longest: Length) {
  require @has_row(place, size)
  spec row = place.row()
  spec is_ready = (old self).is_ready(row, size, row.results)
  claim @values.size == old @values.size + long_ranges(size, longest)
  claim Operation.apply.calls.size == long_ranges(size, longest)
  claim if is_ready { @has_long_ranges(row, size, longest) }

  for last in 0..size {
    invariant Operation.apply.calls.size == long_ranges(last, longest)

    @add_leftward_run(place, last + 1, min(last, longest - 1))
  }
}

fn Store.fill_level(edit self, level: Level, place: Place) {
  require @has_row(place, level.units()) and @values.size == place.results
  decreases 3 * level.height + 1
  spec row = place.row()
  spec is_ready = (old self).is_ready(row, level.size(), row.results)
  claim @values.size == old @values.size + level.stored()
  claim Operation.apply.calls.size == level.calls_to_build()
  claim if is_ready { @has_level(level, row) }

  // Without the three steps about the tail, its proof takes a long search.
  proof if is_ready { @has_tail_units(level, row) }
  if level.has_runs { @fill_runs(level, place) }
  @fill_totals(level, place)
  @fill_layout(level.head, place.head(level))
  @fill_blocks(level, place)
  prove if is_ready {
    @is_ready(row.tail(level), level.tail.size, row.tail(level).results)
  }

  @fill_layout(level.tail, place.tail(level))
  prove if is_ready { @has_results(level.tail, row.tail(level)) }
  if level.blocks() > 0 { @fill_layout(level.totals, place.totals(level)) }

  // Each part is still here. Taking them one at a time keeps the search short.
  prove if is_ready and level.has_runs { @has_runs(level, row, level.totals.size + 1) }
  prove if is_ready { @has_units(row.totals(level), level.totals.size) }
  prove if is_ready { @has_results(level.head, row.head(level)) }
  prove if is_ready { @has_blocks(level, row, level.totals.size) }
  prove if is_ready { @has_results(level.tail, row.tail(level)) }
  prove if is_ready { @has_results(level.totals, row.totals(level)) }
}

fn Store.fill_runs(edit self, level: Level, place: Place) {
  require level.has_runs and @has_row(place, level.units())
  spec row = place.row()
  spec is_ready = (old self).is_ready(row, level.size(), row.results)
  claim @values.size == old @values.size + level.in_runs()
  claim Operation.apply.calls.size == level.in_runs()
  claim if is_ready { @has_runs(level, row, level.totals.size + 1) }
  claim if is_ready { @has_longest_runs(level, row, level.totals.size) }

  for divider in 0..level.blocks() + 1 {
    spec added = if divider > level.totals.size { level.in_runs() } else { level.leftward(divider) }

    invariant @values.size == old @values.size + added and Operation.apply.calls.size == added
    invariant @extends(old self)
    invariant if is_ready { @has_runs(level, row, divider) }
    invariant if is_ready {
      @has_longest_runs(level, row, min(divider, level.totals.size))
    }

    @add_leftward_run(place, level.divider(divider), level.size_before(divider))
    @add_rightward_run(place, level.divider(divider), level.size_after(divider))
  }
}

fn Store.fill_totals(edit self, level: Level, place: Place) {
  require @has_row(place, level.units()) and @values.size >= place.results + level.totals_offset()
  spec row = place.row()
  spec is_ready = (old self).is_ready(row, level.size(), row.totals(level).units)
    and (old self).has_longest_runs(level, row, level.totals.size)
  claim @values.size == old @values.size + level.totals.size
  claim Operation.apply.calls.size == level.totals.size * level.calls_per_total()
  claim if is_ready { @has_units(row.totals(level), level.totals.size) }

  for block in 0..level.blocks() {
    invariant Operation.apply.calls.size == block * level.calls_per_total()

    // The totals so far are the first units of their own row, and nothing before them has changed.
    invariant @extends(old self)
    invariant if is_ready { @has_units(row.totals(level), block) }

    // Taking the multiplication on its own keeps the search short.
    prove row.totals(level).span(block, block + 1)
      == row.span(level.point(block), level.point(block + 1))
    @fill_total(level, place, block)
  }
}

fn Store.fill_total(edit self, level: Level, place: Place, block: Size) {
  require @has_row(place, level.units()) and @values.size >= place.results + level.totals_offset()
  require block < level.blocks()
  spec row = place.row()
  spec start = level.point(block)
  spec end = level.point(block + 1)
  spec is_ready = (old self).has_units(row, level.size())
    and (old self).has_longest_runs(level, row, level.totals.size)
  claim @values.size == old @values.size + 1
  claim Operation.apply.calls.size == level.calls_per_total()
  claim if is_ready { @has_span(old @values.size, row.span(start, end)) }

  first = place.units + level.divider(block)
  last = first + level.width() - 1
  prove if is_ready {
    @has_span(first, row.span(start, start + 1)) and @has_span(last, row.span(end - 1, end))
  }

  if level.has_runs and level.block.size > 0 {
    longest = place.results + level.rightward_offset(block) + level.block.size - 1
    @add(longest, last)
  } else {
    proof if is_ready { @units_join(row, level.size(), start, end) }
    @add_fold(first, last)
  }
}

fn Store.fill_blocks(edit self, level: Level, place: Place) {
  require @has_row(place, level.units()) and @values.size == place.results + level.block_offset(0)
  decreases 3 * level.height
  spec row = place.row()
  spec is_ready = (old self).is_ready(row, level.size(), row.block(level, 0).results)
  claim @values.size == old @values.size + level.totals.size * level.block.stored
  claim Operation.apply.calls.size == level.totals.size * level.block.calls_to_build
  claim if is_ready { @has_blocks(level, row, level.totals.size) }

  for block in 0..level.blocks() {
    // The prover can find the other three from this first one, but only by a long search.
    invariant Operation.apply.calls.size == block * level.block.calls_to_build
    invariant @values.size == old @values.size + block * level.block.stored
    invariant @extends(old self)
    invariant if is_ready { @has_blocks(level, row, block) }

    @fill_layout(level.block, place.block(level, block))
  }
}

// Whether the slots of a row's units have been filled.
fn Store.has_row(self, place: Place, size: Size) -> Bool {
  place.fits(size) and place.units + size <= @values.size
}
