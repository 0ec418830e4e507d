// A frozen sequence that answers any range summary with at most a chosen number of combining calls.
//
// It's for operations that are costly and can't be undone, such as multiplying matrices. The
// combining function has to be associative, but needs no inverse and no identity, and its order
// may matter.

pub module

// strategy.stet has a map of the types and modules that are behind this one.

import ./choice { cheapest_strategy }
import ./lengths as range_lengths
import ./operation { Operation }
import ./planner { halvings }
import ./route { Leg, covers, covers_few, route }
import ./scheme { all_long_ranges }
import ./store { Store, laps }
import ./strategy { Strategy }

pub type Limit =
  // No query combines more often than this. The plan is the smallest that's found.
  | calls(Size)
  // No more results are stored than this, besides the items. The plan has the lowest ceiling on
  // calls that's found.
  | stored(Size)

// The lengths of range that you'll ask about, as in `Lengths.new(shortest: 60, longest: 1440)`.
pub type Lengths = range_lengths.Lengths
pub type BadLengths = range_lengths.BadLengths

// What a sequence will cost. It's worked out from the number of items, without combining any.
pub type Plan { strategy: Strategy, lengths: Lengths }
  claim @strategy.lengths().shortest <= @lengths.shortest
    and @lengths.longest <= @strategy.lengths().longest

// Plans for ranges of these lengths, and no others. In a cycle, a range may run past the last item
// and on from the first.
pub fn Plan.new(
  size: Size,
  limit: Limit,
  lengths: Lengths = Lengths.all(),
  is_cycle: Bool = false,
) -> Plan fails TooManyResults {
  claim Operation.apply never called
  claim terminates
  claim fails == cannot_plan(size, limit, lengths, is_cycle)
  claim if succeeds { result.size() == size and result.keeps_to(limit) }
  claim if succeeds { result.is_cycle() == is_cycle }
  claim if succeeds {
    result.shortest() == lengths.shortest and result.longest() == min(lengths.longest, size)
  }

  // With a call to spare, it stores no more than log2(size) results for each item, and a cycle's
  // seam adds two at most.
  claim if succeeds and limit is :calls(calls) and calls >= 1 {
    result.stored() <= size * halvings(size) + if is_cycle { 2 * size } else { 0 }
  }

  // With none, it stores no more than a result for each range of two items up to the longest.
  claim if succeeds and limit == :calls(0) {
    result.stored() <= all_long_ranges(size, lengths.longest, is_cycle)
  }

  // Nor does it store more than one for each range that's allowed, and a few for each item.
  claim if succeeds and limit == :calls(0) {
    result.stored()
      <= lengths.ranges_before(size, size, is_cycle) + size * if is_cycle { 4 } else { 2 }
  }

  // With no cycle and a shortest above half the items, a plan that may make a call stores no more
  // than two results for each start. With room for that many, it needs no second call.
  claim if succeeds and not is_cycle and 2 * lengths.shortest > size {
    enough = 2 * max(size - lengths.shortest + 1, 0)
    match limit {
      :calls(calls) => calls == 0 or result.stored() <= enough
      :stored(stored) => (result.max_calls() == 0 or result.stored() <= enough)
        and if stored >= enough { result.max_calls() <= 1 }
    }
  }

  // Building takes a call for each result, and at most one more for each item.
  claim if succeeds { result.calls_to_build() <= result.stored() + size }

  // No query takes more calls than combining its items one by one, and if the limit allows that or
  // there's no range to ask about, nothing is stored.
  claim if succeeds and result.longest() > 0 { result.max_calls() < result.longest() }
  claim if succeeds and limit is :calls(calls) and calls >= result.longest() - 1 {
    result.stored() == 0
  }

  claim if succeeds and lengths.shortest > size { result.stored() == 0 }

  // A catalog counts its ranges by the lengths that fit in the items, which comes to the same.
  proof lengths.counts_ranges(size, size, is_cycle)
  proof lengths.within(size).counts_ranges(size, size, is_cycle)
  strategy = cheapest_strategy(size, limit, lengths, is_cycle) else fail TooManyResults { size }
  Plan { strategy, lengths: lengths.within(size) }
}

// The number of items.
pub fn Plan.size(self) -> Size { @strategy.size() }

// Whether a range may run past the last item and on from the first.
pub fn Plan.is_cycle(self) -> Bool { @strategy.is_cycle() }

// A range of fewer items than this is refused.
pub fn Plan.shortest(self) -> Int { @lengths.shortest }

// A range of more items than this is refused. It's never above the number of items.
pub fn Plan.longest(self) -> Int { @lengths.longest }

// Exactly how many results will be stored, besides the items.
pub fn Plan.stored(self) -> Int { @strategy.stored() }

// No query makes more combining calls than this. It's only a ceiling, and may be far above any
// query.
pub fn Plan.max_calls(self) -> Int { @strategy.max_calls() }

// Exactly how many combining calls it takes to make the stored results. A plan isn't chosen by
// this, so lengths or a higher limit can raise it.
pub fn Plan.calls_to_build(self) -> Int { @strategy.calls_to_build() }

pub type Ranges<T: Owned + Copy> { pub readonly plan: Plan, store: Store<T> }
  // The plan's count of stored results is exact.
  claim @store.values.size == @plan.size() + @plan.stored()
  claim @store.item_count == @plan.size() and @store.holds(@plan.strategy)

// Plans and builds in one step. To see the cost first, use Plan.new and then Plan.build.
pub fn Ranges.new(
  take items: List<T>,
  take combine: fn(T, T) -> T,
  limit: Limit,
  lengths: Lengths = Lengths.all(),
  is_cycle: Bool = false,
) -> Ranges<T> fails TooManyResults {
  claim fails == cannot_plan(old items.size, limit, lengths, is_cycle)
  claim if succeeds { result.plan.keeps_to(limit) }
  claim if succeeds {
    identical(result.plan, Plan.new(old items.size, limit, lengths, is_cycle))
  }

  claim if succeeds { result.is_of(old items, Operation.new(old combine)) }
  claim Operation.apply.calls.size == if succeeds { result.plan.calls_to_build() } else { 0 }

  Ranges.of(Plan.new(items.size, limit, lengths, is_cycle), items, combine)
}

// Makes the stored results. A plan can be used for any number of sequences of its size.
pub fn Plan.build<T: Owned + Copy>(
  self,
  take items: List<T>,
  take combine: fn(T, T) -> T,
) -> Ranges<T> fails WrongSize {
  claim fails == (old items.size != @size())
  claim if succeeds {
    identical(result.plan, self) and result.is_of(old items, Operation.new(old combine))
  }

  claim Operation.apply.calls.size == if succeeds { @calls_to_build() } else { 0 }

  if items.size != @size() { fail WrongSize { planned: @size(), given: items.size } }
  Ranges.of(self, items, combine)
}

pub fn Ranges.items(self) -> [T] { @store.items() }

// Returns what combining the items in start..end from left to right would. The range includes start
// but not end. In a cycle of n items, position n is the first item again.
pub fn Ranges.summary(self, start: Int, end: Int) -> T fails BadRange {
  claim fails == not @plan.allows(start, end)
  claim Operation.apply.calls.size <= @plan.max_calls()
  claim if succeeds { @summarizes(result, start, end) }

  // It combines the pieces that are listed, from left to right, and makes no other call.
  claim if succeeds and @pieces(start, end) returns pieces {
    @joins(result, pieces) and Operation.apply.calls.size == pieces.size - 1
  }

  claim if fails { Operation.apply never called }

  // allow(slow-guard): importers would have to prove a `proved require` again, as store.stet says.
  summary = @store.summary_of(@legs(start, end))
  proof @store.operation.groups_fold(summary, @store.positions(), start, end)
  summary
}

// An item or a stored result: the summary of the items in start..end.
pub data Piece<T> { start: Int, end: Int, summary: read T }

// Lists the pieces that `summary` combines for this range, from left to right. It borrows their
// values, and combines nothing.
pub fn Ranges.pieces(self, start: Int, end: Int) -> List<Piece<T>> fails BadRange {
  claim fails == not @plan.allows(start, end)
  claim Operation.apply never called
  claim terminates
  claim if succeeds { 1 <= result.size <= @plan.max_calls() + 1 }
  claim if succeeds {
    result[0].start == start and result[result.size - 1].end == end
  }

  claim if succeeds {
    every index in 1..result.size { result[index - 1].end == result[index].start }
  }

  claim if succeeds {
    every piece in result { @summarizes(piece.summary, piece.start, piece.end) }
  }

  claim if succeeds {
    identical(summaries(result), @store.values_of(@legs(start, end)))
  }

  var pieces = List<Piece<T>>()
  for leg in @legs(start, end) {
    proof @store.supplies_group(leg)
    proof @store.operation.groups_fold(
      @store.values[leg.slot],
      @store.positions(),
      leg.start,
      leg.end,
    )
    pieces.push(Piece { start: leg.start, end: leg.end, summary: @store.values[leg.slot] })
  }

  pieces
}

// With no calls, the ranges of two items up to the longest have to be few enough for an Int to
// count, whatever the shortest is. Over 2^32 items may have too many.
pub data TooManyResults { size: Size }

TooManyResults is Shown {
  fn text(self) -> Text {
    "{@size} items have too many ranges to store them all, so allow a call"
  }
}

pub data WrongSize { planned: Size, given: Size }

WrongSize is Shown {
  fn text(self) -> Text { "the plan is for {@planned} items, but there are {@given}" }
}

// A range has to have at least one item, since there may be no identity to summarize none by.
pub data BadRange {
  start: Int,
  end: Int,
  size: Size,           // This is the number of items.
  missed: Int? = none,  // Set this to make a BadRange, but read it by `missed_length()`.
} where missed is none or 0 <= start < end

// The plan's shortest if the range is too short, or its longest if the range is too long. It's
// none for any other fault.
pub fn BadRange.missed_length(self) -> Int? { @missed }

BadRange is Shown {
  fn text(self) -> Text {
    if @missed_length() is some(length) {
      (fault, bound) = if @end - @start < length {
        ("short", "shortest")
      } else {
        ("long", "longest")
      }

      "the range {@start}..{@end} is too {fault}: the plan's {bound} is {length}"
    } else if @start >= @end {
      "the range {@start}..{@end} has no items"
    } else {
      "the range {@start}..{@end} isn't inside 0..{@size}"
    }
  }
}

fn Ranges.of(take plan: Plan, take items: List<T>, take combine: fn(T, T) -> T) -> Ranges<T> {
  require items.size == plan.size()

  store = Store.new(plan.strategy, items, Operation.new(combine))
  Ranges { plan, store }
}

fn Ranges.legs(self, start: Int, end: Int) -> List<Leg> fails BadRange {
  claim if succeeds {
    result.size > 0 and every leg in result { 0 <= leg.slot < @store.values.size }
  }

  claim if succeeds {
    covers(result, start, end) and result.size <= @plan.max_calls() + 1
  }

  claim if succeeds {
    every leg in result { @store.supplies(leg) }
  }

  @plan.check_range(start, end)

  // A method of Strategy would have to test the range again, which costs a query up to a tenth more
  // instructions.
  legs = match @plan.strategy {
    :scheme(scheme) if end > scheme.size() => scheme.route_across(start, end)
    :scheme(scheme) => route(scheme.layout, start, end)
    :catalog(catalog) => [catalog.leg(start, end)]
    :pivot(pivot) => pivot.route(start, end)
  }

  proof covers_few(legs, start, end)
  legs
}

// Refuses a range that's empty, backward or outside the items, or else one of an unplanned length.
fn Plan.check_range(self, start: Int, end: Int) fails BadRange {
  size = @size()
  is_inside = 0 <= start < end and (end <= size or (@is_cycle() and start < size))
  if not is_inside { fail BadRange { start, end, size } }
  if end - start < @shortest() { fail BadRange { start, end, size, missed: @shortest() } }
  if end - start > @longest() { fail BadRange { start, end, size, missed: @longest() } }
}

// The claims are written in these terms, and yours can use the public ones too.

// No calls are allowed, and there's a range to ask about, but the ranges of two items up to the
// longest are more than an Int can count. Use this to say when planning fails.
pub spec fn cannot_plan(size: Size, limit: Limit, lengths: Lengths, is_cycle: Bool) -> Bool {
  limit == :calls(0)
    and lengths.shortest <= min(lengths.longest, size)
    and all_long_ranges(size, lengths.longest, is_cycle) > Int.max_value()
}

// This is just `cannot_plan` with no cycle, so use that. It stays for the programs that name it.
pub spec fn has_too_many_results(size: Size, limit: Limit, lengths: Lengths) -> Bool {
  claim if lengths == Lengths.all() { result == (limit == :calls(0) and size > 1 << 32) }

  cannot_plan(size, limit, lengths, is_cycle: false)
}

pub spec fn Plan.keeps_to(self, limit: Limit) -> Bool {
  match limit {
    :calls(calls) => @max_calls() <= calls
    :stored(stored) => @stored() <= stored
  }
}

// The range is inside the items, or starts inside a cycle, and its length is one that was planned
// for.
pub spec fn Plan.allows(self, start: Int, end: Int) -> Bool {
  0 <= start < end
    and (if @is_cycle() { start < @size() } else { end <= @size() })
    and @shortest() <= end - start <= @longest()
}

// Whatever the combining function is, the value is what the items in start..end give under some way
// of bracketing them. If it's associative, that's what combining them from left to right gives.
pub spec fn Ranges.summarizes(self, value: T, start: Int, end: Int) -> Bool {
  operation = @store.operation
  items = laps(@items(), @plan.is_cycle())
  operation.groups(value, items, start, end)
    and if operation.is_associative() { identical(operation.fold(items, start, end), some(value)) }
}

// The value is what combining the pieces from left to right gives. Use this to claim how a summary
// follows from its pieces, and `summarizes` to claim how it follows from the items.
pub spec fn Ranges.joins(self, value: T, pieces: [Piece<T>]) -> Bool {
  pieces.size > 0
    and identical(@store.operation.fold(summaries(pieces), 0, pieces.size), some(value))
}

spec fn summaries<T: Owned + Copy>(pieces: [Piece<T>]) -> [T] { pieces.map(piece => piece.summary) }

// The sequence has these items, and combines them with this function.
spec fn Ranges.is_of(self, items: [T], operation: Operation<T>) -> Bool {
  identical(@items(), items) and identical(@store.operation, operation)
}
