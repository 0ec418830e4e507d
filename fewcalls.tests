// The helpers come first, and then the tests, with a section for each rule.

import ./samples { append, items_at, numbers, singletons }

// --- Items and combining functions ---

// A summary that counts the calls that went into it.
data Counted { items: List<Int>, calls: Int }

fn append_counted(left: Counted, right: Counted) -> Counted {
  Counted { items: left.items + right.items, calls: left.calls + right.calls + 1 }
}

fn add(left: Int, right: Int) -> Int { left + right }

// A test only records the calls that are made by name, so the stored function passes its work on.
fn add_by_name(left: Int, right: Int) -> Int { add(left, right) }

fn never_called(_left: Int, _right: Int) -> Int { panic("nothing should be combined") }

fn then(left: Text, right: Text) -> Text { left + right }

fn join_with(left: Text, right: Text, separator: Str) -> Text { "{left}{separator}{right}" }

// This is as far from associative as a function can be, since its result shows every call.
fn bracket(left: Text, right: Text) -> Text { "({left},{right})" }

const ten_letters: List<Text> = ["a", "b", "c", "d", "e", "f", "g", "h", "i", "j"]

fn letters(limit: Limit, lengths: Lengths) -> Ranges<Text> {
  Ranges<Text>.new(ten_letters, then, limit, lengths)
}

fn numerals(size: Size) -> List<Text> { numbers(0, size).map(number => "{number}") }

type ShortSize = Int where 0 <= it <= 40

type LongSize = Int where 200 < it <= 300_000

type Extra = Int where 0 <= it <= 3000

// --- Reading a plan or a sequence ---

// The results that a plan stores, its calls to build, and its ceiling on calls.
fn costs(plan: Plan) -> (Int, Int, Int) { (plan.stored(), plan.calls_to_build(), plan.max_calls()) }

// The ceiling on calls, and the most that any query takes.
fn ceiling_and_costliest(plan: Plan) -> (Int, Int) {
  sums = plan.build(numbers(0, plan.size()), add)
  var most = 0
  for start in 0..plan.size() {
    longest = min(plan.longest(), plan.size() - if plan.is_cycle() { 0 } else { start })
    for length in plan.shortest()..=longest {
      most = max(most, sums.pieces(start, start + length).size - 1)
    }
  }

  (plan.max_calls(), most)
}

fn listed(ranges: Ranges<Text>, start: Int, end: Int) -> List<Text> {
  ranges.pieces(start, end).map(piece => "{piece.start}..{piece.end} {piece.summary}")
}

// The message that a range is refused with, which is the same for its summary and its pieces.
fn refusal<T: Owned + Copy>(ranges: Ranges<T>, start: Int, end: Int) -> Text {
  _ = ranges.summary(start, end) catch BadRange(problem) {
    _ = ranges.pieces(start, end) catch BadRange(same) {
      expect same == problem
      return "{problem}"
    }
  }

  "answered"
}

fn planning_failure(size: Size, is_cycle: Bool) -> Text {
  _ = Plan.new(size, :calls(0), is_cycle: is_cycle) catch problem { return "{problem}" }
  "planned"
}

fn build_without_combining(shortest: Int, longest: Int?) {
  _ = Ranges.new(numbers(0, 10), never_called, :calls(0), Lengths.new(shortest, longest))
}

// --- Checks that several tests make ---

// Checks a range's summary and its pieces, and returns the calls that its query made.
fn check_range(ranges: Ranges<Counted>, start: Int, end: Int) -> Int {
  size = ranges.plan.size()
  summary = ranges.summary(start, end)
  expect summary.items == items_at(start, end, size)

  pieces = ranges.pieces(start, end)
  expect pieces.all(piece => piece.summary.items == items_at(piece.start, piece.end, size))
  expect pieces.flat_map(piece => numbers(piece.start, piece.end)) == numbers(start, end)

  calls = summary.calls - pieces.sum(piece => piece.summary.calls)
  expect calls == pieces.size - 1
  calls
}

// Builds a sequence and asks for every range. Those of the planned lengths have to be right, the
// others have to be refused, and the plan has to keep to its limit and to the bounds on storage.
fn check_plan(size: Size, limit: Limit, lengths: Lengths = Lengths.all(), is_cycle: Bool = false) {
  (shortest, longest) = (lengths.shortest, lengths.longest)
  items = singletons(size).map(item => Counted { items: item, calls: 0 })
  ranges = Ranges.new(items, append_counted, limit, lengths, is_cycle)
  plan = ranges.plan
  expect ranges.store.values.size == size + plan.stored()
  expect (plan.shortest(), plan.longest()) == (shortest, min(longest, size))
  expect size == 0 or plan.max_calls() < plan.longest()
  match limit {
    :calls(calls) => expect plan.max_calls() <= calls
    :stored(stored) => expect plan.stored() <= stored
  }

  var answered = 0, starts = Set<Int>()
  for start in 0..size {
    for end in start + 1..=if is_cycle { start + size + 1 } else { size } {
      if shortest <= end - start <= min(longest, size) {
        expect check_range(ranges, start, end) <= plan.max_calls()
        answered += 1
        _ = starts.add(start)
      } else {
        expect refusal(ranges, start, end)
          .contains(if end - start < shortest { "short" } else { "long" })
      }
    }
  }

  if plan.max_calls() == 0 {
    expect plan.stored() <= answered + size * if is_cycle { 4 } else { 2 }
  }

  if not is_cycle and 2 * shortest > size {
    allows_call = plan.max_calls() >= 1 or (limit is :calls(calls) and calls >= 1)
    if allows_call { expect plan.stored() <= 2 * starts.size }
    if limit is :stored(stored) and stored >= 2 * starts.size { expect plan.max_calls() <= 1 }
  }
}

// Checks that each window of the numbers from 0 up has the right sum, from this many pieces at
// most.
fn check_windows(sums: Ranges<Int>, length: Int, max_pieces: Int) {
  for start in 0..=sums.plan.size() - length {
    expect sums.summary(start, start + length) == length * start + length * (length - 1) / 2
    expect sums.pieces(start, start + length).size <= max_pieces
  }
}

// Checks how the plans for some lengths compare under each of these limits on calls, and under the
// limits on storage that they just fit in and just don't.
fn check_costs(size: Size, lengths: Lengths, limits: Size, is_cycle: Bool) {
  plans = List.filled_by(limits, calls => Plan.new(size, :calls(calls), lengths, is_cycle))
  expect plans.map(plan => plan.stored()).reversed().is_sorted()
  for calls, plan in plans {
    expect plan.stored() <= Plan.new(size, :calls(calls), is_cycle: is_cycle).stored()
    for stored in max(plan.stored() - 1, 0)..=plan.stored() {
      ceiling = Plan.new(size, :stored(stored), lengths, is_cycle).max_calls()
      expect ceiling <= Plan.new(size, :stored(stored), is_cycle: is_cycle).max_calls()
      if plans.filter(it => it.stored() <= stored).map(it => it.max_calls()).min() is some(fewest) {
        expect ceiling == fewest
      }
    }
  }
}

// Returns the calls that a build and one query should make. The claim counts those that they do
// make, even one whose result is thrown away.
fn build_and_query(
  size: ShortSize,
  limit: Limit,
  start: Int,
  end: Int,
  is_cycle: Bool = false,
  lengths: Lengths = Lengths.all(),
) -> Int {
  tested claim if succeeds { add.calls.size == result }

  sums = Ranges.new(numbers(0, size), add_by_name, limit, lengths, is_cycle)
  expect sums.summary(start, end) == items_at(start, end, size).sum()
  sums.plan.calls_to_build() + sums.pieces(start, end).size - 1
}

// --- Every planned range is answered, in order and within the limit ---

test "every range of a short sequence is right, under every limit on calls" {
  size = each(0..=20)
  for calls in 0..=size { check_plan(size, :calls(calls)) }
}

test "every range is right where levels are nested" {
  check_plan(101, :calls(each(1, 2, 3, 4, 6, 9, 15)))
}

test "every range is right under a limit on stored results" {
  check_plan(each(0, 1, 2, 9, 40), :stored(each(0, 1, 5, 30, 100, 1000)))
}

test "a short sequence answers just the lengths that were planned for, whichever they are" {
  size = each(0, 1, 2, 5, 12)
  limit: Limit = each(:calls(0), :calls(1), :calls(2), :calls(4), :stored(0), :stored(6))
  for longest in 1..=size + 2 {
    for shortest in 1..=longest { check_plan(size, limit, Lengths.new(shortest, longest)) }
  }
}

test "the planned lengths are answered where levels are nested" {
  (shortest, longest) = each((1, 9), (7, 30), (16, 16), (40, 200), (51, 70), (90, 200))
  check_plan(101, :calls(each(0, 1, 2, 3, 6)), Lengths.new(shortest, longest))
}

test "a short cycle answers just the lengths that were planned for, wherever they start" {
  size = each(1, 2, 3, 5, 11)
  limit: Limit = each(:calls(0), :calls(1), :calls(2), :calls(7), :stored(0), :stored(12))
  for longest in 1..=size + 2 {
    for shortest in 1..=longest {
      check_plan(size, limit, Lengths.new(shortest, longest), is_cycle: true)
    }
  }
}

test "a cycle is answered where levels are nested" {
  (shortest, longest) = each((1, 61), (7, 30), (61, 61))
  limit: Limit = each(:calls(0), :calls(1), :calls(3), :calls(14), :calls(25), :stored(30))
  check_plan(61, limit, Lengths.new(shortest, longest), is_cycle: true)
}

test "joining with a separator works, though it has no identity" {
  words = Ranges<Text>.new(["a", "b", "", "d", "e"], join_with(_, _, "-"), :calls(1))
  expect words.summary(0, 5) == "a-b--d-e"
  expect words.summary(2, 3) == ""
  expect words.items() == ["a", "b", "", "d", "e"]
}

test "a plan builds any sequence of its size, and no other" {
  plan = Plan.new(6, :calls(1))
  expect plan.build(singletons(6), append).summary(1, 4) == [1, 2, 3]
  expect plan.build(numbers(0, 6), add).summary(1, 6) == 15
  expect plan.build(numbers(0, 7), never_called) fails WrongSize { planned: 6, given: 7 }
}

test "ten letters answer each range of three or four in one call, and refuse the others" {
  ranges = letters(:calls(1), Lengths.new(shortest: 3, longest: 4))
  expect (ranges.summary(2, 5), ranges.summary(6, 10)) == ("cde", "ghij")
  for length in 3..=4 {
    for start in 0..=10 - length {
      expect ranges.summary(start, start + length) == "abcdefghij"[start..start + length]
      expect ranges.pieces(start, start + length).size <= 2
    }
  }

  expect refusal(ranges, 2, 4) == "the range 2..4 is too short: the plan's shortest is 3"
  expect refusal(ranges, 2, 7) == "the range 2..7 is too long: the plan's longest is 4"
  expect refusal(ranges, 8, 13) == "the range 8..13 isn't inside 0..10"
  expect refusal(ranges, -1, 1) == "the range -1..1 isn't inside 0..10"
  expect refusal(ranges, 4, 4) == "the range 4..4 has no items"
  expect refusal(ranges, 9, 2) == "the range 9..2 has no items"
}

test "a cycle answers ranges that wrap, and those that don't" {
  ranges = each(
    Ranges<Text>.new(ten_letters, then, :calls(20), is_cycle: true),
    Plan.new(10, :calls(20), is_cycle: true).build<Text>(ten_letters, then),
  )
  expect (ranges.summary(8, 13), ranges.summary(9, 11)) == ("ijabc", "ja")
  expect (ranges.summary(3, 13), ranges.summary(0, 10)) == ("defghijabc", "abcdefghij")
  expect ranges.summary(2, 5) == "cde"
  expect (ranges.plan.is_cycle(), ranges.plan.size(), ranges.plan.longest()) == (true, 10, 10)
  expect ranges.items() == ten_letters
}

test "a day's minutes add up across midnight" {
  minutes = Ranges.new(numbers(0, 1440), add, :stored(0), is_cycle: true)
  expect (minutes.summary(1320, 1800), minutes.summary(700, 2140)) == (230_160, 1_036_080)
}

test "a sequence may be empty" {
  ranges = Ranges.new(singletons(0), append, :calls(each(0, 3)))
  expect (ranges.plan.stored(), ranges.plan.max_calls()) == (0, 0)
  expect ranges.summary(0, 0) fails BadRange { .. }
}

test "no items with a longest plan and build" {
  plan = Plan.new(0, each(:calls(0), :stored(0)), Lengths.new(longest: 5))
  expect (plan.stored(), plan.longest()) == (0, 0)
  expect refusal(plan.build(numbers(0, 0), never_called), 0, 1)
    == "the range 0..1 isn't inside 0..0"
}

test "a cycle may have one item, or none" {
  limit: Limit = each(:calls(20), :calls(0), :stored(0), :stored(5))
  one = Ranges<Text>.new(["a"], then, limit, is_cycle: true)
  expect one.summary(0, 1) == "a"
  expect refusal(one, 0, 2) == "the range 0..2 is too long: the plan's longest is 1"

  empty = Plan.new(0, limit, is_cycle: true).build(numbers(0, 0), never_called)
  expect (empty.plan.is_cycle(), empty.plan.stored()) == (true, 0)
  expect refusal(empty, 0, 1) == "the range 0..1 isn't inside 0..0"
}

// --- A summary is its pieces, combined from left to right ---

test "a function that isn't associative gets the listed pieces, and each item once and in order" {
  (size, is_cycle) = each((45, false), (30, true))
  calls = each(0, 1, 2, 3, 5, 8, 17, 29, 44)
  ranges = Ranges.new(numerals(size), bracket, :calls(calls), is_cycle: is_cycle)
  for start in 0..size {
    for end in start + 1..=if is_cycle { start + size } else { size } {
      pieces = ranges.pieces(start, end)
      var expected = copy pieces[0].summary
      for piece in pieces[1..] { expected = bracket(expected, piece.summary) }
      expect ranges.summary(start, end) == expected
      expect expected.replace("(", "").replace(")", "")
        == items_at(start, end, size).map(item => "{item}").join(",")
    }
  }
}

test "a plan's bracketing doesn't change" {
  digits = numerals(10)
  long = Lengths.new(shortest: 7)
  expect Ranges.new(digits, bracket, :calls(1), long).summary(2, 10)
    == "((2,(((3,4),5),6)),((7,8),9))"
  expect Ranges.new(digits, bracket, :calls(0), long).summary(2, 10)
    == "(((2,(3,(4,5))),((6,7),8)),9)"

  six = numerals(6)
  expect Ranges.new(six, bracket, :calls(1), is_cycle: true).summary(4, 9) == "((4,5),((0,1),2))"
  expect Ranges.new(six, bracket, :calls(0), is_cycle: true).summary(4, 9) == "(((4,(5,0)),1),2)"
}

test "a cycle's pieces are numbered as the range is" {
  ranges = Ranges<Text>.new(ten_letters, then, :stored(0), is_cycle: true)
  expect ranges.pieces(8, 12).map(piece => "{piece.start}..{piece.end} {piece.summary}")
    == ["8..9 i", "9..10 j", "10..11 a", "11..12 b"]
}

test "the function is called just as often as the plan and the pieces say" {
  (size, is_cycle) = (each(1, 2, 7, 12, 24), each(false, true))
  limit: Limit =
    each(:calls(0), :calls(1), :calls(2), :calls(6), :calls(15), :stored(0), :stored(9))
  for start in 0..size {
    for end in start + 1..=if is_cycle { start + size } else { size } {
      _ = build_and_query(size, limit, start, end, is_cycle)
    }

    // The rest of the items are asked for again, with their number as the shortest length.
    _ = build_and_query(size, limit, start, size, is_cycle, Lengths.new(shortest: size - start))
  }
}

// --- Bad ranges and bad lengths are refused ---

test "a range that's empty, backward or outside the items is refused" {
  ranges = Ranges.new(singletons(4), append, :calls(1))
  (start, end) = each((2, 2), (3, 1), (-1, 2), (0, 5), (4, 5), (Int.min_value(), Int.max_value()))
  expect ranges.summary(start, end) fails BadRange { start, end, size: 4, missed: none }
  expect ranges.pieces(start, end) fails BadRange { start, end, size: 4, missed: none }
}

test "with no cycle, a range that ends beyond the items is refused" {
  ranges = letters(:calls(20), Lengths.new(shortest: 3, longest: 4))
  expect not ranges.plan.is_cycle()
  expect refusal(ranges, 8, 12) == "the range 8..12 isn't inside 0..10"
}

test "a cycle refuses a range that goes round more than once, or doesn't start inside it" {
  ranges = Ranges<Text>.new(ten_letters, then, :calls(20), is_cycle: true)
  expect refusal(ranges, 3, 14) == "the range 3..14 is too long: the plan's longest is 10"
  expect refusal(ranges, 10, 12) == "the range 10..12 isn't inside 0..10"
  expect refusal(ranges, -1, 2) == "the range -1..2 isn't inside 0..10"
  expect refusal(ranges, 8, 3) == "the range 8..3 has no items"
  expect refusal(ranges, 12, 12) == "the range 12..12 has no items"
  expect refusal(ranges, 10, 40) == "the range 10..40 isn't inside 0..10"
  expect refusal(ranges, 9, Int.max_value()).contains("too long")
  expect refusal(ranges, Int.min_value(), Int.max_value()).contains("isn't inside")
}

test "a range of the wrong length gives the number of items, and the length that it missed" {
  ranges = letters(:calls(20), Lengths.new(shortest: 3, longest: 4))
  expect ranges.summary(2, 4) fails BadRange { start: 2, end: 4, size: 10, missed: 3 }
  expect ranges.pieces(2, 7) fails BadRange { start: 2, end: 7, size: 10, missed: 4 }
  expect BadRange { start: 2, end: 4, size: 10, missed: 3 }.missed_length() == 3
  expect BadRange { start: 8, end: 12, size: 10 }.missed_length() is none
}

test "a cycle's lengths apply to the ranges that wrap" {
  lengths = Lengths.new(shortest: 3, longest: 4)
  ranges = Ranges<Text>.new(ten_letters, then, :calls(20), lengths, is_cycle: true)
  expect (ranges.summary(9, 12), ranges.summary(8, 12)) == ("jab", "ijab")
  expect refusal(ranges, 9, 11) == "the range 9..11 is too short: the plan's shortest is 3"
  expect refusal(ranges, 8, 13) == "the range 8..13 is too long: the plan's longest is 4"
  expect ranges.summary(9, 11) fails BadRange { size: 10, .. }
  expect ranges.summary(8, 13) fails BadRange { size: 10, .. }
}

test "a shortest above the number of items stores nothing, and refuses every range" {
  shortest = each(11, 20, Int.max_value())
  limit: Limit = each(:calls(0), :calls(2), :stored(50))
  ranges = Ranges.new(numbers(0, 10), never_called, limit, Lengths.new(shortest))
  expect (ranges.plan.stored(), ranges.plan.max_calls()) == (0, 0)
  expect refusal(ranges, 0, 10) == "the range 0..10 is too short: the plan's shortest is {shortest}"
  expect Plan.new(1 << 40, limit, Lengths.new(shortest: 1 << 41)).stored() == 0
}

test "a cycle with a shortest above its number of items stores nothing, and refuses every range" {
  ranges = Ranges<Text>.new(ten_letters, then, :calls(0), Lengths.new(shortest: 11), is_cycle: true)
  expect ranges.plan.stored() == 0
  expect refusal(ranges, 3, 13) == "the range 3..13 is too short: the plan's shortest is 11"
  expect refusal(ranges, 3, 14) == "the range 3..14 is too long: the plan's longest is 10"
  expect refusal(ranges, 10, 21) == "the range 10..21 isn't inside 0..10"
}

test "bad lengths fail before anything is combined" {
  expect build_without_combining(0, none) fails BadLengths { .. }
  expect build_without_combining(1, 0) fails BadLengths { .. }
  expect build_without_combining(5, 3) fails BadLengths { .. }
}

test "failures say what was wrong" {
  expect "{BadRange { start: 2, end: 2, size: 4 }}" == "the range 2..2 has no items"
  expect "{BadRange { start: 0, end: 5, size: 4 }}" == "the range 0..5 isn't inside 0..4"
  expect "{WrongSize { planned: 6, given: 7 }}" == "the plan is for 6 items, but there are 7"
}

// --- Planning only fails where the ranges are too many to count ---

test "storage that could never be built is still reported, as far as an Int can count" {
  expect Plan.new(1_000_000, :calls(0)).stored() == 499_999_500_000
  expect Plan.new(1 << 32, :calls(0)).stored() == 9_223_372_034_707_292_160
  expect Plan.new((1 << 32) + 1, :calls(0)) fails TooManyResults { .. }
  expect Plan.new(1 << 56, :calls(1)).max_calls() == 1
}

test "with no calls, only the ranges up to the longest are stored and counted" {
  expect Plan.new(10, :calls(0)).stored() == 45
  expect Plan.new(10, :calls(0), Lengths.new(longest: 3)).stored() == 17
  expect Plan.new(1 << 33, :calls(0), Lengths.new(longest: 2)).stored() == 8_589_934_591
  expect Plan.new(1 << 56, :calls(0), Lengths.new(longest: 1000)) fails TooManyResults { .. }
}

test "with no calls, a cycle stores each range once, as far as an Int can count" {
  expect Plan.new(10, :calls(0), is_cycle: true).stored() == 90
  expect Plan.new(10, :calls(0), Lengths.new(longest: 3), is_cycle: true).stored() == 20
  expect Plan.new(3_037_000_500, :calls(0), is_cycle: true).stored()
    == 3_037_000_500 * 3_037_000_499
  expect Plan.new(3_037_000_501, :calls(0), is_cycle: true) fails TooManyResults { .. }
  expect Plan.new(1 << 56, :calls(1), is_cycle: true).max_calls() == 1
}

test "with no calls, planning still fails by the count of every range up to the longest" {
  (most, is_cycle) = each((1 << 32, false), (3_037_000_500, true))
  expect Plan.new(most, :calls(0), Lengths.new(shortest: most), is_cycle).stored() <= 5 * most
  expect Plan.new(most + 1, :calls(0), Lengths.new(shortest: most), is_cycle) fails TooManyResults {
    ..,
  }
}

test "too many ranges to count fails with the number of items" {
  expect planning_failure(4_294_967_297, is_cycle: false)
    == "4294967297 items have too many ranges to store them all, so allow a call"
  expect planning_failure(3_037_000_501, is_cycle: true)
    == "3037000501 items have too many ranges to store them all, so allow a call"
}

// --- Lengths or more calls never cost more, and storage gets the lowest ceiling ---

test "lengths never cost more, more calls never store more, and storage gets the fewest calls" {
  (size, is_cycle) = (each(3, 11, 17, 40), each(false, true))
  for longest in 1..=size {
    for shortest in Set.of([1, (longest + 1) / 2, longest]) {
      check_costs(size, Lengths.new(shortest, longest), min(longest + 1, 20), is_cycle)
    }
  }
}

test "the costs compare in the same ways for a long sequence, with a low shortest or a high one" (
  more: Extra,
  below: Extra,
  above: Extra,
  spread: u8,
) {
  size = 200 + more
  low = 1 + below / 10
  high = size - below % (size * 2 / 3)  // This is from about a third of the items to all of them.
  for is_cycle in [false, true] {
    check_costs(size, Lengths.new(low, low + above), 5, is_cycle)
    check_costs(size, Lengths.new(high, high + spread), 4, is_cycle)
  }
}

test "for a long sequence too, allowing more calls never stores more" (size: LongSize, from: u8) {
  needs = List.filled_by(6, more => Plan.new(size, :calls(Int(from) + more)).stored())
  expect needs.reversed().is_sorted()
}

test "a limit on stored results gets the fewest calls that any limit on calls would fit in it" {
  size = each(3, 17, 64, 150)
  needs = List.filled_by(size, calls => Plan.new(size, :calls(calls)).stored())
  for need in Set.of(needs) {
    for stored in max(need - 1, 0)..=need {
      expect Plan.new(size, :stored(stored)).max_calls() == needs.find_where(it => it <= stored)
    }
  }
}

test "for a long sequence too, a limit on stored results gets the fewest calls that fit" (
  size: LongSize,
  tenths: u8,
) {
  stored = size * tenths / 10
  plan = Plan.new(size, :stored(stored))
  expect plan.stored() <= stored
  expect plan.max_calls() == 0 or Plan.new(size, :calls(plan.max_calls() - 1)).stored() > stored
}

test "the least and the most storage that can be asked for" {
  expect Plan.new(1000, :stored(0)).max_calls() == 999
  expect Plan.new(1000, :stored(1 << 56)).max_calls() == 0
  expect Plan.new(1 << 33, :stored(1 << 56)).max_calls() == 1
}

test "with enough calls, nothing is combined until a query needs it" {
  ranges = Ranges.new(numbers(0, 5), never_called, :calls(each(4, 5, 1 << 56)))
  expect ranges.plan.stored() == 0 and ranges.plan.max_calls() == 4
  expect ranges.pieces(0, 5).size == 5
  expect ranges.summary(3, 4) == 3
}

test "a longest that the limit can walk stores nothing" {
  plan = Plan.new(1000, each(:calls(3), :calls(50), :stored(0)), Lengths.new(longest: 4))
  expect (plan.stored(), plan.calls_to_build(), plan.max_calls()) == (0, 0, 3)
  expect (plan.shortest(), plan.longest()) == (1, 4)
  expect plan.build(numbers(0, 1000), never_called).summary(0, 5) fails BadRange { .. }
}

test "a longest above the number of items counts as that number" {
  plan = Plan.new(1_000_000, :calls(3), Lengths.new(shortest: 1, longest: 2_000_000))
  whole = Plan.new(1_000_000, :calls(3))
  expect (plan.shortest(), plan.longest(), plan.stored()) == (1, 1_000_000, 3_197_587)
  expect (whole.shortest(), whole.longest(), whole.stored()) == (1, 1_000_000, 3_197_587)
}

// --- With no calls, little is stored besides the allowed ranges ---

test "with no calls, a rolling day stores little more than its windows" {
  day = Lengths.new(shortest: 1440, longest: 1440)
  plan = Plan.new(10_000, :calls(0), day)
  expect plan.stored() <= 28_561
  expect Plan.new(10_000, :stored(28_561), day).max_calls() == 0
  expect Plan.new(1_000_000, :calls(0), day).stored() <= 2_998_561
  expect Plan.new(10_000, :calls(1), day).stored() <= 17_188
  check_windows(plan.build(numbers(0, 10_000), add), 1440, max_pieces: 1)

  // README.md gives this count.
  expect plan.stored() == 25_744
}

test "with no calls, the alphabet stores few ranges below its shortest" {
  alphabet = "abcdefghijklmnopqrstuvwxyz"
  items: List<Text> = alphabet.char_list().map(letter => "{letter}")
  ranges = Ranges.new(items, then, :calls(0), Lengths.new(shortest: 10, longest: 12))
  expect ranges.plan.stored() <= 100
  expect (ranges.summary(0, 10), ranges.summary(14, 26)) == ("abcdefghij", "opqrstuvwxyz")
  expect refusal(ranges, 0, 9) == "the range 0..9 is too short: the plan's shortest is 10"
  for length in 10..=12 {
    for start in 0..=26 - length {
      expect ranges.summary(start, start + length) == alphabet[start..start + length]
      expect ranges.pieces(start, start + length).size == 1
    }
  }
}

test "with no calls, a cycle of shifts stores little more than its shifts" {
  plan = Plan.new(1440, :calls(0), Lengths.new(shortest: 480, longest: 480), is_cycle: true)
  expect plan.stored() <= 7200

  shifts = plan.build(numbers(0, 1440), add)
  expect shifts.summary(1320, 1800) == 230_160
  for start in 0..1440 {
    expect shifts.summary(start, start + 480) == items_at(start, start + 480, 1440).sum()
    expect shifts.pieces(start, start + 480).size == 1
  }
}

test "with no calls, each whole lap of a cycle is one piece" {
  ranges = Ranges<Text>.new(ten_letters, then, :calls(0), Lengths.new(shortest: 10), is_cycle: true)
  expect costs(ranges.plan) == (34, 34, 0)
  expect (ranges.summary(9, 19), ranges.summary(4, 14)) == ("jabcdefghi", "efghijabcd")
  expect listed(ranges, 9, 19) == ["9..19 jabcdefghi"]
  expect listed(ranges, 4, 14) == ["4..14 efghijabcd"]
}

// --- A shortest above half the items stores two results for each start ---

test "a million items with a shortest of 999,000 store two results for each start" {
  plan = Plan.new(1_000_000, :calls(each(1, 2, 3, 8)), Lengths.new(shortest: 999_000))
  expect plan.stored() <= 2002

  sums = plan.build(numbers(0, 1_000_000), add)
  expect sums.summary(0, 999_000) == 499_000_000_500
  expect sums.summary(1000, 1_000_000) == 499_999_000_500
  expect sums.summary(0, 1_000_000) == 499_999_500_000
}

test "shorter sequences store two results for each start too" {
  expect Plan.new(400, :calls(1), Lengths.new(shortest: 365, longest: 365)).stored() <= 72
  expect Plan.new(10_000, :calls(1), Lengths.new(shortest: 9000, longest: 9000)).stored() <= 2002

  ranges = letters(:calls(1), Lengths.new(shortest: 10))
  expect ranges.plan.stored() <= 2
  expect ranges.summary(0, 10) == "abcdefghij"
}

test "room for two results for each start answers a long window in one call" {
  plan = Plan.new(1_000_000, :stored(2002), Lengths.new(shortest: 999_000, longest: 999_000))
  expect plan.max_calls() <= 1
  check_windows(plan.build(numbers(0, 1_000_000), add), 999_000, max_pieces: 2)
}

test "a window of 999,000 in a million items needs 2,000 results for one call" {
  window = Lengths.new(shortest: 999_000, longest: 999_000)
  expect costs(Plan.new(1_000_000, :stored(2000), window)) == (2000, 999_998, 1)
  expect Plan.new(1_000_000, :stored(1999), window).max_calls() == 1107
  expect Plan.new(1_000_000, :calls(0), window).stored() == 1_000_999
}

test "room for a ceiling of no calls comes before two results for each start" {
  tight = letters(:stored(each(6, 17)), Lengths.new(shortest: 7))
  expect costs(tight.plan) == (6, 8, 1)
  expect listed(tight, 2, 10) == ["2..7 cdefg", "7..10 hij"]

  roomy = letters(:stored(18), Lengths.new(shortest: 7))
  expect (roomy.plan.stored(), roomy.plan.max_calls()) == (18, 0)
  expect listed(roomy, 2, 10) == ["2..10 cdefghij"]
}

// --- The costs that README.md gives ---

test "a million items store no more than was asked for" {
  (lengths, most) = each(
    (Lengths.new(longest: 60), [5_100_000, 2_800_000, 2_000_000]),
    (Lengths.new(shortest: 60, longest: 1440), [7_200_000, 2_500_000, 2_100_000]),
    (Lengths.new(shortest: 1440, longest: 1440), [2_100_000, 2_100_000, 2_100_000]),
    (Lengths.new(shortest: 1000), [10_400_000, 2_700_000, 2_100_000]),
  )
  for calls in 1..=3 {
    expect Plan.new(1_000_000, :calls(calls), lengths).stored() <= most[calls - 1]
  }
}

test "storage for a cycle of a million items falls quickly as calls are added" {
  (calls, most) = each((1, 19_050_000), (3, 5_250_000), (8, 3_150_000), (30, 525_000), (1000, 5000))
  expect Plan.new(1_000_000, :calls(calls), is_cycle: true).stored() <= most
}

test "a cycle with a call to spare stores no more than log2(size) results for each item" {
  for size in numbers(1, 300) + [1023, 1024, 1440, 65_535, 65_536, 1_000_000] {
    expect F64(Plan.new(size, :calls(1), is_cycle: true).stored()) <= F64(size) * F64(size).log2()
  }
}

test "the ceiling is as far above the costliest query as README.md says" {
  day = Lengths.new(shortest: 1440, longest: 1440)
  expect ceiling_and_costliest(Plan.new(10_000, :stored(19), day)) == (954, 487)
  expect ceiling_and_costliest(Plan.new(10_000, :stored(25), day)) == (742, 699)
  expect ceiling_and_costliest(Plan.new(29, :stored(7), is_cycle: true)) == (21, 14)
}

test "lengths or a higher limit raise the calls to build as README.md says" {
  cycles = [Lengths.all(), Lengths.new(2379, 2697)].map(it => Plan.new(5505, :calls(14), it, true))
  expect cycles.map(plan => plan.calls_to_build()) == [8284, 11_607]
  expect [5, 6].map(calls => Plan.new(1000, :calls(calls)).calls_to_build()) == [1534, 1667]
}
