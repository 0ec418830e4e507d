import ./lengths { Lengths }
import ./scheme { Scheme }
import ./route { route }
import ./samples { Sketch, append, cycle_route, cycles, items_at, narrowed, numbers, singletons }

fn no_cycle(layout: Layout) -> Strategy {
  lengths = layout.lengths.within(layout.size)
  :scheme(Scheme { layout: Frozen.of(layout), lengths, seam: :open })
}

fn filled(strategy: Strategy) -> Store<List<Int>> {
  Store.new(strategy, singletons(strategy.size()), Operation.new(append))
}

test "any layout stores what it said it would, and answers every range" (sketch: Sketch) {
  for layout in sketch.layouts() {
    store = filled(no_cycle(layout))
    expect store.values.size == layout.size + layout.stored

    for end in 1..=layout.size {
      for start in 0..end {
        expect store.summary_of(route(layout, start, end)) == numbers(start, end)
      }
    }
  }
}

type Spread = Int where 0 <= it <= 20

test "any layout for some lengths answers every range of those, within its pieces" (
  sketch: Sketch,
  below: Spread,
  above: Spread,
) {
  lengths = Lengths.new(1 + below, 1 + below + above)
  for whole in sketch.layouts() {
    layout = narrowed(whole, lengths)
    store = filled(no_cycle(layout))
    expect store.values.size == layout.size + layout.stored

    for length in lengths.shortest..=lengths.longest {
      for end in length..=layout.size {
        legs = route(layout, end - length, end)
        expect legs.size <= layout.max_pieces
        expect store.summary_of(legs) == numbers(end - length, end)
      }
    }
  }
}

test "any cycle stores what it said it would, and answers every range" (
  sketch: Sketch,
  above: Spread,
) {
  for scheme in cycles(sketch.layouts().last() else panic("there's a layout"), 1 + above) {
    (store, size) = (filled(:scheme(scheme)), scheme.size())
    expect store.values.size == size + scheme.stored()

    for start in 0..size {
      for end in start + 1..=start + scheme.lengths.longest {
        expect store.summary_of(cycle_route(scheme, start, end)) == items_at(start, end, size)
      }
    }
  }
}

test "any catalog stores what it said it would, and has each allowed range in its slot" {
  (size, is_cycle) = (each(2..=14), each(false, true))
  for longest in 2..=size {
    for shortest in 2..=longest {
      catalog =
        Catalog.new(size, Lengths.new(shortest, longest), is_cycle) else panic("there's a catalog")
      store = filled(:catalog(catalog))
      expect store.values.size == size + catalog.stored()

      for start in 0..catalog.starts() {
        for end in start + shortest..=start + catalog.longest_from(start) {
          expect store.summary_of([catalog.leg(start, end)]) == items_at(start, end, size)
        }
      }
    }
  }
}

test "any pivot stores what it said it would, and answers each allowed range" {
  size = each(2..=15)
  for shortest in size / 2 + 1..=size {
    pivot = Pivot.new(size, Lengths.new(shortest)) else panic("there's a pivot")
    store = filled(:pivot(pivot))
    expect store.values.size == size + pivot.stored()

    for start in 0..=size - shortest {
      for end in start + shortest..=size {
        expect store.summary_of(pivot.route(start, end)) == numbers(start, end)
      }
    }
  }
}
