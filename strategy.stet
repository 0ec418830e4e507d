// The ways that a plan can answer its ranges, and what each of them costs.

must not panic

import ./catalog { Catalog }
import ./lengths { Lengths }
import ./pivot { Pivot }
import ./route { Leg }
import ./scheme { Scheme }

pub type Strategy =
  | scheme(Scheme)  // There's one for any lengths and any limit.
  | catalog(CountableCatalog)
  | pivot(Pivot)

pub type CountableCatalog = Catalog where it.stored() <= Int.max_value()

pub fn Strategy.size(self) -> Size {
  match self {
    :scheme(scheme) => scheme.size()
    :catalog(catalog) => catalog.size
    :pivot(pivot) => pivot.size
  }
}

// It answers the ranges of these lengths.
pub fn Strategy.lengths(self) -> Lengths {
  match self {
    :scheme(scheme) => scheme.lengths
    :catalog(catalog) => catalog.lengths
    :pivot(pivot) => pivot.lengths
  }
}

pub fn Strategy.is_cycle(self) -> Bool {
  match self {
    :scheme(scheme) => scheme.is_cycle()
    :catalog(catalog) => catalog.is_cycle
    :pivot(_) => false
  }
}

pub fn Strategy.stored(self) -> Int {
  match self {
    :scheme(scheme) => scheme.stored()
    :catalog(catalog) => Int(catalog.stored())
    :pivot(pivot) => pivot.stored()
  }
}

pub fn Strategy.calls_to_build(self) -> Int {
  match self {
    :scheme(scheme) => scheme.calls_to_build()
    :catalog(catalog) => Int(catalog.stored())
    :pivot(pivot) => pivot.calls_to_build()
  }
}

pub fn Strategy.max_calls(self) -> Int {
  match self {
    :scheme(scheme) => max(scheme.max_pieces(), 1) - 1
    :catalog(_) => 0
    :pivot(pivot) => pivot.max_calls()
  }
}

// Says which range each slot stands for.
pub spec fn Strategy.offers(self, leg: Leg) -> Bool {
  match self {
    :scheme(scheme) => scheme.offers(leg)
    :catalog(catalog) => catalog.offers(leg)
    :pivot(pivot) => pivot.offers(leg)
  }
}
