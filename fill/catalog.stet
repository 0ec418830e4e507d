// Fills the store with a catalog's results, a divider at a time.

part of store

fn Store.fill_catalog(edit self, catalog: Catalog) {
  require @item_count == catalog.size == @values.size
  spec is_ready = (old self).has_items() and (old self).is_cycle == catalog.is_cycle
  claim @values.size == catalog.size + catalog.stored()
  claim Operation.apply.calls.size == catalog.stored()
  claim if is_ready { @has_catalog(catalog, catalog.starts()) }

  for divider in 0..catalog.dividers() {
    spec start = min(divider * catalog.step(), catalog.starts())

    invariant @values.size == catalog.first_slot(divider, start)
    invariant Operation.apply.calls.size == @values.size - catalog.size
    invariant @extends(old self)
    invariant if is_ready { @has_catalog(catalog, start) }

    @fill_step(catalog, divider)
  }
}

// Adds a divider's runs, and the ranges that start in the step before it.
fn Store.fill_step(edit self, catalog: Catalog, divider: Size) {
  require @item_count == catalog.size and divider < catalog.dividers()
  spec from = divider * catalog.step()
  spec to = min(from + catalog.step(), catalog.starts())
  spec first_slot = catalog.first_slot(divider, from)
  spec results = catalog.first_slot(divider + 1, to) - first_slot
  spec is_ready = old @values.size == first_slot
    and (old self).has_items()
    and (old self).is_cycle == catalog.is_cycle
    and (old self).has_catalog(catalog, from)
  claim @values.size == old @values.size + results
  claim Operation.apply.calls.size == results
  claim if is_ready { @has_catalog(catalog, to) }

  (size, step) = (catalog.size, catalog.step())
  (first, point) = (divider * step, (divider + 1) * step)
  starts = min(step, catalog.starts() - first)
  items = Place.of_items(size)
  leftward = @values.size
  @add_leftward_run(items, point, step - 1, lap: size)
  rightward = @values.size
  @add_rightward_run(items, point, starts - 1, lap: size)
  for start in first..first + starts {
    spec added = catalog.first_slot(divider + 1, start) - first_slot

    invariant @values.size >= rightward + starts - 1
    invariant @values.size == old @values.size + added and Operation.apply.calls.size == added
    invariant @extends(old self)
    invariant if is_ready {
      @has_leftward_run(items.row(), point, step - 1, 1, size, leftward)
    }

    invariant if is_ready {
      @has_rightward_run(items.row(), point, starts - 1, 1, size, rightward)
    }

    invariant if is_ready { @has_catalog(catalog, start) }

    shortest = step + 1
    prove start / step == divider
    left = Leg.of_run(start, point, leftward, size)
    right = Leg.of_run(point, start + shortest, rightward, size)

    // Following the two legs to their result keeps the search short.
    prove if is_ready { @has(left) and @has(right.on_first_lap(size)) }
    @add(left.slot, right.slot)
    prove if is_ready { @has_latest(Span { start, end: start + shortest }) }
    longer = catalog.longest_from(start) - shortest

    // Skipping an empty run saves a rolling window nearly a tenth of its instructions.
    if longer > 0 {
      @add_rightward_run(items, start, longer, begun: shortest, lap: size)
    }
  }
}
