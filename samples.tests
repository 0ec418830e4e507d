// Layouts, items and checks that the other tests share.

import ./layout { Layout, Level, height_above }
import ./lengths { Lengths }
import ./route { Leg, route }
import ./scheme { Scheme }

pub fn bare(size: Size, lengths: Lengths = Lengths.all()) -> Layout { Layout.bare(size, lengths) }

pub fn every_range(size: Size, lengths: Lengths = Lengths.all()) -> Layout {
  Layout.every_range(size, lengths) else panic("a sample is small")
}

pub fn divided(
  head: Layout,
  block: Layout,
  tail: Layout,
  totals: Layout,
  has_runs: Bool,
  lengths: Lengths = Lengths.all(),
) -> Layout {
  Layout.divided(Level {
    lengths,
    head: Frozen.of(head),
    block: Frozen.of(block),
    tail: Frozen.of(tail),
    totals: Frozen.of(totals),
    has_runs,
    height: height_above(head, block, tail, totals),
  })
}

pub type Few = Int where 0 <= it <= 3
pub type Which = Int where 0 <= it <= 7

// One more level, whose four parts are chosen from the layouts so far.
pub data Nesting { head: Which, block: Which, tail: Which, totals: Which, has_runs: Bool }
pub data Sketch { bare: Few, every_range: Few, nestings: List<Nesting> } where nestings.size <= 4

// Makes layouts of every form, including those that no planner would choose. A level that would be
// too large to try all the ranges of is left out.
pub fn Sketch.layouts(self) -> List<Layout> {
  var layouts: List<Layout> = [bare(0), bare(@bare), every_range(@every_range + 1)]
  for nesting in @nestings {
    [head, block, tail, totals] = [nesting.head, nesting.block, nesting.tail, nesting.totals].map(
      which => layouts[which % layouts.size]
    ) else panic("there are four parts")
    layout = divided(head, block, tail, totals, nesting.has_runs)
    if layout.size <= 60 { layouts.push(layout) }
  }

  layouts
}

// The same dividers, with each part narrowed to the lengths that can reach it.
pub fn narrowed(layout: Layout, lengths: Lengths) -> Layout {
  match layout.shape {
    :every_range(_) if lengths.longest >= 1 => every_range(layout.size, lengths)
    :every_range(_) | :bare => bare(layout.size, lengths)
    :divided(level) => divided(
      narrowed(level.head, lengths),
      narrowed(level.block, lengths),
      narrowed(level.tail, lengths),
      narrowed(level.totals, lengths.in_blocks(level.width())),
      level.has_runs,
      lengths,
    )
  }
}

// A cycle with each kind of seam that suits the layout, for ranges of up to this many items.
pub fn cycles(whole: Layout, longest: Int) -> List<Scheme> {
  lengths = Lengths.new(longest: longest).within(whole.size)
  layout = Frozen.of(narrowed(whole, lengths))
  var schemes: List<Scheme> = [Scheme { layout, lengths, seam: :split }]
  if lengths.longest >= 2 {
    schemes.push(Scheme { layout, lengths, seam: :runs })
    schemes.push(Scheme.every_range(whole.size, lengths) else panic("a sample is small"))
  }

  schemes
}

pub fn cycle_route(scheme: Scheme, start: Int, end: Int) -> List<Leg> {
  if end > scheme.size() {
    scheme.route_across(start, end)
  } else {
    route(scheme.layout, start, end)
  }
}

// Checks the routes of one sequence of this many items, and remembers what each slot stood for.
pub data RouteChecker { size: Size, stored: Int, meanings: Map<Int, (Int, Int)> = Map() }

// The legs cover the range in order, and each slot means the items that it did before, on either
// lap.
pub fn RouteChecker.check(edit self, legs: [Leg], start: Int, end: Int) {
  var at = start
  for leg in legs {
    expect leg.start == at and leg.end > at
    expect 0 <= leg.slot < @size + @stored
    meaning = (leg.start % @size, leg.end - leg.start)
    expect @meanings.get_or_insert(leg.slot, meaning) == meaning
    at = leg.end
  }

  expect at == end
}

// Joining lists shows any item that's lost, repeated or out of order.
pub fn append(left: List<Int>, right: List<Int>) -> List<Int> { left + right }

pub fn singletons(size: Size) -> List<List<Int>> {
  List.filled_by(size, item => numbers(item, item + 1))
}

pub fn numbers(start: Int, end: Int) -> List<Int> { List.filled_by(end - start, i => start + i) }

// The items at the positions start..end, where this many are followed by the first again.
pub fn items_at(start: Int, end: Int, size: Size) -> List<Int> {
  numbers(start, end).map(position => position % size)
}
