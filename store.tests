import ./route { route }
import ./samples { Sketch, append, numbers, singletons }

test "any layout stores what it said it would, and answers every range" (sketch: Sketch) {
  for layout in sketch.layouts() {
    store = Store.new(layout, singletons(layout.size), Operation.new(append))
    expect store.values.size == layout.size + layout.stored

    for end in 1..=layout.size {
      for start in 0..end {
        expect store.join(route(layout, start, end)) == numbers(start, end)
      }
    }
  }
}
