test "both ends are allowed, and either may be left out" {
  numbers = [0, 1, 2, 3, 4, 5]
  expect numbers.filter(it => Lengths.new(shortest: 3, longest: 4).allows(it)) == [3, 4]
  expect numbers.filter(it => Lengths.new(shortest: 3).allows(it)) == [3, 4, 5]
  expect numbers.filter(it => Lengths.new(longest: 1).allows(it)) == [1]
  expect Lengths.new() == Lengths.all()
}

fn refusal(shortest: Int, longest: Int?) -> Text {
  _ = Lengths.new(shortest: shortest, longest: longest) catch problem { return "{problem}" }
  "accepted"
}

test "a length below 1, or a shortest above the longest, fails with the numbers" {
  expect Lengths.new(shortest: 0) fails BadLengths { shortest: 0, longest: none }
  expect Lengths.new(longest: 0) fails BadLengths { shortest: 1, longest: 0 }
  expect refusal(0, none) == "can't plan for lengths from 0 up: a length can't be below 1"
  expect refusal(1, 0) == "can't plan for lengths from 1 to 0: a length can't be below 1"
  expect refusal(-2, 7) == "can't plan for lengths from -2 to 7: a length can't be below 1"
  expect refusal(5, 3) == "can't plan for lengths from 5 to 3: the shortest is above the longest"
}

test "a row may be too short for some of the lengths, or for all of them" {
  lengths = Lengths.new(shortest: 3, longest: 5)
  expect [0, 2, 3, 4, 9].map(size => lengths.most_units(size)) == [0, 0, 3, 4, 5]
  expect [2, 9].map(size => lengths.within(size).longest) == [2, 5]
}

test "a range covers only the blocks that fit in it" {
  lengths = Lengths.new(shortest: 7, longest: 8)
  expect [2, 3, 8, 9].map(width => lengths.in_blocks(width).longest) == [4, 2, 1, 0]
  expect lengths.in_blocks(3).allows(1)
}
