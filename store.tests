import ./lengths { Lengths }
import ./route { route }
import ./samples { Sketch, append, narrowed, numbers, singletons }

test "any layout stores what it said it would, and answers every range" (sketch: Sketch) {
  for layout in sketch.layouts() {
    store = Store.new(layout, singletons(layout.size), Operation.new(append))
    expect store.values.size == layout.size + layout.stored

    for end in 1..=layout.size {
      for start in 0..end {
        expect store.join(route(layout, start, end)) == numbers(start, end)
      }
    }
  }
}

type Spread = Int where 0 <= it <= 20

test "any layout for some lengths answers every range of those, within its pieces" (
  sketch: Sketch,
  below: Spread,
  above: Spread,
) {
  lengths = Lengths.new(1 + below, 1 + below + above)
  for whole in sketch.layouts() {
    layout = narrowed(whole, lengths)
    store = Store.new(layout, singletons(layout.size), Operation.new(append))
    expect store.values.size == layout.size + layout.stored

    for length in lengths.shortest..=lengths.longest {
      for end in length..=layout.size {
        legs = route(layout, end - length, end)
        expect legs.size <= layout.max_pieces
        expect store.join(legs) == numbers(end - length, end)
      }
    }
  }
}
