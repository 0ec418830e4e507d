// Fills the store with a scheme's results: its layout's, and then its seam's.

part of store

fn Store.fill_scheme(edit self, scheme: Scheme) {
  require @item_count == scheme.size() == @values.size
  spec is_ready = (old self).has_items() and (old self).is_cycle == scheme.is_cycle()
  claim @values.size == scheme.size() + scheme.stored()
  claim Operation.apply.calls.size == scheme.calls_to_build()
  claim if is_ready {
    every leg: Leg {
      if scheme.offers(leg) { @has(leg) }
    }
  }

  (size, longest) = (scheme.size(), scheme.lengths.longest)
  items = Place.of_items(size)
  @fill_layout(scheme.layout, items)
  match scheme.seam {
    :open | :split => {}
    :runs => {
      @add_leftward_run(items, size, longest - 2)
      @add_rightward_run(items, 0, longest - 2)
    }
    :every_range => @fill_across_seam(size, longest)
  }
}

// Adds each range up to the longest that crosses a cycle's seam, from one that's an item shorter.
fn Store.fill_across_seam(edit self, size: Size, longest: Size) {
  require 1 <= longest <= size <= @values.size
  spec first = old @values.size
  spec is_ready = (old self).is_cycle
    and (old self).item_count == size
    and (old self).has_units(Row.of_items(size), size)
  claim @values.size == first + long_ranges(longest, longest)
  claim Operation.apply.calls.size == long_ranges(longest, longest)
  claim if is_ready { @has_across_seam(size, first, longest + 1, size + 1) }

  for length in 2..longest + 1 {
    spec shorter = long_ranges(length - 1, length - 1)

    invariant @values.size == first + shorter and Operation.apply.calls.size == shorter
    invariant @extends(old self)
    invariant if is_ready { @has_across_seam(size, first, length, size + 1) }

    // The first of the last length's results has just one item past the seam.
    previous = if length == 2 { 0 } else { @values.size - (length - 2) }
    start = size + 1 - length
    prove if is_ready and length > 2 {
      @has(Leg { start: start + 1, end: size + 1, slot: previous })
    }

    @add(start, previous)
    for item in 1..length - 1 {
      spec added = shorter + item

      invariant @values.size == first + added and Operation.apply.calls.size == added
      invariant @extends(old self)
      invariant if is_ready { @has_across_seam(size, first, length, size + item + 1) }

      shorter_slot = previous + item - 1
      prove if is_ready {
        @has(Leg { start: start + item, end: size + item, slot: shorter_slot })
      }

      @add(shorter_slot, item)
    }
  }
}
