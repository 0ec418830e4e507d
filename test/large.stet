// Builds sequences of a million items, and checks many ranges of each, both short and long.

import fewcalls { Limit, Plan, Ranges }
import random

const size = 1_000_000
const queries = 100_000

// A span's summary is itself, so a long range is as quick to check as a short one.
data Span { start: Int, end: Int, calls: Int }

fn join(left: Span, right: Span) -> Span {
  if left.end != right.start { panic("the spans aren't next to each other") }
  Span { start: left.start, end: right.end, calls: left.calls + right.calls + 1 }
}

fn check(limit: Limit) {
  began = Clock.monotonic()
  plan = Plan.new(size, limit)
  is_within_limit = match limit {
    :calls(calls) => plan.max_calls() <= calls
    :stored(stored) => plan.stored() <= stored
  }

  if not is_within_limit { panic("the plan is over its limit") }

  planned = Clock.monotonic()
  ranges = plan.build(List.filled_by(size, at => Span { start: at, end: at + 1, calls: 0 }), join)
  built = Clock.monotonic()

  var rng = random.new(1)
  for _ in 0..queries {
    start = rng.below(size)
    end = start + 1 + rng.below(min(size - start, 1 << rng.below(24)))
    summary = ranges.summary(start, end)
    if (summary.start, summary.end) != (start, end) { panic("a summary is wrong") }

    calls = summary.calls - ranges.pieces(start, end).sum(piece => piece.summary.calls)
    if calls > plan.max_calls() { panic("a query is over its limit") }
  }

  checked = Clock.monotonic()
  Console.print("{limit}: {plan.max_calls()} calls, {plan.stored()} stored")
  Console.print("  plan {planned - began}, build {built - planned}, queries {checked - built}")
}

fn main() {
  for calls in [1, 2, 3, 4, 5, 8, 30, 1000] { check(:calls(calls)) }
  for stored in [10_000, size, 5 * size] { check(:stored(stored)) }
}
