// Builds sequences of a million items, and checks many ranges of each, both short and long.

import fewcalls { BadRange, Lengths, Limit, Plan, Ranges }
import random

const size = 1_000_000
const queries = 100_000

// A span's summary is itself, so a long range is as quick to check as a short one.
data Span { start: Int, end: Int, calls: Int }

fn join(left: Span, right: Span) -> Span {
  if left.end % size != right.start { panic("the spans aren't next to each other") }
  end = left.end + right.end - right.start
  Span { start: left.start, end, calls: left.calls + right.calls + 1 }
}

fn inside(plan: Plan, edit rng: random.Rng) -> (Int, Int) {
  start = rng.below(size - plan.shortest() + 1)
  choices = min(size - start, plan.longest()) - plan.shortest() + 1
  (start, start + plan.shortest() + rng.below(min(choices, 1 << rng.below(24))))
}

// About half of these wrap.
fn round_seam(plan: Plan, edit rng: random.Rng) -> (Int, Int) {
  choices = plan.longest() - plan.shortest() + 1
  length = plan.shortest() + rng.below(min(choices, 1 << rng.below(24)))
  start = size - 1 - rng.below(min(2 * length, size))
  (start, start + length)
}

fn check(limit: Limit, lengths: Lengths = Lengths.all(), is_cycle: Bool = false) {
  began = Clock.monotonic()
  plan = Plan.new(size, limit, lengths, is_cycle)
  is_within_limit = match limit {
    :calls(calls) => plan.max_calls() <= calls
    :stored(stored) => plan.stored() <= stored
  }

  if not is_within_limit { panic("the plan is over its limit") }

  planned = Clock.monotonic()
  ranges = plan.build(List.filled_by(size, at => Span { start: at, end: at + 1, calls: 0 }), join)
  built = Clock.monotonic()

  var rng = random.new(1)
  for _ in 0..queries {
    (start, end) = if is_cycle { round_seam(plan, edit rng) } else { inside(plan, edit rng) }
    summary = ranges.summary(start, end)
    if (summary.start, summary.end) != (start, end) { panic("a summary is wrong") }

    calls = summary.calls - ranges.pieces(start, end).sum(piece => piece.summary.calls)
    if calls > plan.max_calls() { panic("a query is over its limit") }
  }

  checked = Clock.monotonic()
  Console.print("{limit}, lengths {plan.shortest()} to {plan.longest()}, cycle {is_cycle}:")
  Console.print("  {plan.max_calls()} calls, {plan.stored()} stored")
  Console.print("  plan {planned - began}, build {built - planned}, queries {checked - built}")
}

fn add(left: Int, right: Int) -> Int { left + right }

fn check_rolling_day(stored: Size, calls: Int) {
  day = Lengths.new(shortest: 1440, longest: 1440)
  sums = Ranges.new(List.filled_by(size, at => at), add, :stored(stored), day)
  if sums.plan.max_calls() > calls { panic("a day takes too many calls") }
  for start in 0..998_561 {
    if sums.summary(start, start + 1440) != 1440 * start + 1_036_080 { panic("a day is wrong") }
  }

  for (end, fault) in [(1439, "too short"), (1441, "too long")] {
    outcome = { "{sums.summary(0, end)}" } catch BadRange(problem) { "{problem}" }
    if not outcome.contains(fault) { panic("a range that isn't a day is answered") }
  }
}

fn main() {
  for calls in [1, 2, 3, 4, 5, 8, 30, 1000] { check(:calls(calls)) }
  for stored in [10_000, size, 5 * size] { check(:stored(stored)) }
  for (shortest, longest) in [(1, 60), (60, 1440), (1440, 1440), (1000, size), (1, 400_000)] {
    for calls in [1, 2, 3, 30] { check(:calls(calls), Lengths.new(shortest, longest)) }
    check(:stored(50_000), Lengths.new(shortest, longest))
  }

  check(:calls(0), Lengths.new(shortest: 5, longest: 12))
  check(:calls(0), Lengths.new(shortest: 600_000, longest: 600_009))
  check(:calls(1), Lengths.new(shortest: 500_001))
  check(:stored(2002), Lengths.new(shortest: 999_000))
  check_rolling_day(stored: 2_100_000, calls: 1)
  check_rolling_day(stored: 2_998_561, calls: 0)

  for calls in [1, 2, 3, 4, 8, 30, 1000] { check(:calls(calls), is_cycle: true) }
  for stored in [10_000, 5 * size] { check(:stored(stored), is_cycle: true) }
  check(:calls(0), Lengths.new(shortest: 5, longest: 12), is_cycle: true)
  check(:calls(0), Lengths.new(shortest: 600_000, longest: 600_003), is_cycle: true)
  check(:calls(1), Lengths.new(shortest: 1440, longest: 1440), is_cycle: true)
  check(:stored(50_000), Lengths.new(shortest: 1000), is_cycle: true)
}
