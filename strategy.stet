// The ways that a plan can answer its ranges, and what each of them costs.
//
// This is how the package's types nest, from the outside in:
// - A Plan (fewcalls.stet) is what a user sees. It has one strategy, which choice.stet picks.
// - A Strategy is a scheme, a catalog or a pivot. A scheme suits any lengths. The other two need a
//   shortest length, and are only taken where they're cheaper.
// - A Scheme has a layout for the items, and a seam, which says what a cycle adds to that.
// - A Layout is for a row of units, and planner.stet searches for it. It stores nothing, or every
//   range, or else a level divides it.
// - A Level has dividers and four smaller layouts: for its head, each block, its tail, and the row
//   of the blocks' totals.
//
// Those only count the results, and give each one a slot. A Ranges has a plan and a Store, which
// holds the value for each slot. A query's route is a list of legs, each a range and its slot, and
// a user sees a leg with its value as a Piece.

must not panic

import ./catalog { Catalog }
import ./lengths { Lengths }
import ./pivot { Pivot }
import ./route { Leg }
import ./scheme { Scheme }

pub type Strategy =
  | scheme(Scheme)  // There's one for any lengths and any limit.
  | catalog(CountableCatalog)
  | pivot(Pivot)

pub type CountableCatalog = Catalog where it.stored() <= Int.max_value()

pub fn Strategy.size(self) -> Size {
  match self {
    :scheme(scheme) => scheme.size()
    :catalog(catalog) => catalog.size
    :pivot(pivot) => pivot.size
  }
}

// It answers the ranges of these lengths.
pub fn Strategy.lengths(self) -> Lengths {
  match self {
    :scheme(scheme) => scheme.lengths
    :catalog(catalog) => catalog.lengths
    :pivot(pivot) => pivot.lengths
  }
}

pub fn Strategy.is_cycle(self) -> Bool {
  match self {
    :scheme(scheme) => scheme.is_cycle()
    :catalog(catalog) => catalog.is_cycle
    :pivot(_) => false
  }
}

pub fn Strategy.stored(self) -> Int {
  match self {
    :scheme(scheme) => scheme.stored()
    :catalog(catalog) => Int(catalog.stored())
    :pivot(pivot) => pivot.stored()
  }
}

pub fn Strategy.calls_to_build(self) -> Int {
  match self {
    :scheme(scheme) => scheme.calls_to_build()
    :catalog(catalog) => Int(catalog.stored())
    :pivot(pivot) => pivot.calls_to_build()
  }
}

pub fn Strategy.max_calls(self) -> Int {
  match self {
    :scheme(scheme) => max(scheme.max_pieces(), 1) - 1
    :catalog(_) => 0
    :pivot(pivot) => pivot.max_calls()
  }
}

// Says which range each slot stands for.
pub spec fn Strategy.offers(self, leg: Leg) -> Bool {
  match self {
    :scheme(scheme) => scheme.offers(leg)
    :catalog(catalog) => catalog.offers(leg)
    :pivot(pivot) => pivot.offers(leg)
  }
}
