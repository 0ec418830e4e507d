// Chooses a plan's strategy: of those that keep to the limit, the one that costs least.

import ./catalog { Catalog }
import ./fewcalls { Limit }
import ./lengths { Lengths }
import ./pivot { Pivot }
import ./planner { Planner }
import ./strategy { CountableCatalog, Strategy }

// Each strategy is tried under every limit that it keeps to, so more calls never store more.
// Returns none if there's no scheme.
pub fn cheapest_strategy(size: Size, limit: Limit, lengths: Lengths, is_cycle: Bool) -> Strategy? {
  var best = try cheapest_scheme(size, limit, lengths, is_cycle)
  if Catalog.new(size, lengths, is_cycle) is some(any_catalog)
      and CountableCatalog.of(any_catalog) is some(catalog) {
    best = cheaper(best, :catalog(catalog), limit)
  }

  if not is_cycle and Pivot.new(size, lengths) is some(pivot) {
    best = cheaper(best, :pivot(pivot), limit)
  }

  best
}

// The search for some lengths skips cuts that the one for all lengths tries. A scheme for all of
// them would do too, so comparing the two is what keeps lengths from ever costing more. That's all
// it's for, so it's only taken if its cost is lower.
fn cheapest_scheme(size: Size, limit: Limit, lengths: Lengths, is_cycle: Bool) -> Strategy? {
  if lengths.shortest == 1 and lengths.longest >= size {
    return find_scheme(size, limit, Lengths.all(), is_cycle)
  }

  narrow = try find_scheme(size, limit, lengths, is_cycle)
  if cost(narrow, limit) == 0 { return narrow }
  whole = find_scheme(size, limit, Lengths.all(), is_cycle) else return narrow
  if cost(whole, limit) < cost(narrow, limit) { whole } else { narrow }
}

fn find_scheme(size: Size, limit: Limit, lengths: Lengths, is_cycle: Bool) -> Strategy? {
  var planner = Planner.new()
  Strategy.scheme(match limit {
    :calls(calls) => try planner.smallest_scheme(size, lengths, is_cycle, min(calls + 1, size))
    :stored(stored) => planner.fewest_pieces(size, lengths, is_cycle, stored)
  })
}

// Keeps the best so far, unless the other is within the limit too, and costs less. If they cost the
// same, it has to store less.
fn cheaper(take best: Strategy, take other: Strategy, limit: Limit) -> Strategy {
  if not is_within(other, limit) { return best }
  (offered, to_beat) = (cost(other, limit), cost(best, limit))
  is_cheaper = offered < to_beat or (offered == to_beat and other.stored() < best.stored())
  if is_cheaper { other } else { best }
}

// The one measure of a strategy: whichever of storage and calls the limit leaves to be kept low.
fn cost(strategy: Strategy, limit: Limit) -> Int {
  match limit {
    :calls(_) => strategy.stored()
    :stored(_) => strategy.max_calls()
  }
}

fn is_within(strategy: Strategy, limit: Limit) -> Bool {
  match limit {
    :calls(calls) => strategy.max_calls() <= calls
    :stored(stored) => strategy.stored() <= stored
  }
}
