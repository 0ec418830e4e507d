// Fills the store with a pivot's results: its core, and then a run in each direction.

part of store

fn Store.fill_pivot(edit self, pivot: Pivot) {
  require @item_count == pivot.size == @values.size
  claim @values.size == pivot.size + pivot.stored()
  claim Operation.apply.calls.size == pivot.calls_to_build()
  claim if (old self).has_items() {
    every leg: Leg {
      if pivot.offers(leg) { @has(leg) }
    }
  }

  (items, start, point) = (Place.of_items(pivot.size), pivot.core_start(), pivot.point())
  proof if @has_items() { @units_join(items.row(), pivot.size, start, point) }
  @add_fold(start, point - 1)
  @add_leftward_run(items, point, start, begun: point - start)
  if point < pivot.size { @add_rightward_run(items, point, pivot.rightward()) }
}
