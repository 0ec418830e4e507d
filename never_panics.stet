// This file is only here for its proofs. It shows that none of the package's own code can panic,
// and that each call ends.
//
// The next line covers every module that's imported. In fewcalls.stet, it would have each user's
// release prove the store's claims again for its own type of item, which takes long searches. In
// proved.stet, it would make `stet add` take over twice as long.
must not panic

import ./fewcalls { Limit, Plan, Ranges }

// The proofs are checked for Int and Text, with any combining function.
pub fn use_ints(take items: List<Int>, take combine: fn(Int, Int) -> Int, query: Query) {
  use(items, combine, query)
}

pub fn use_texts(take items: List<Text>, take combine: fn(Text, Text) -> Text, query: Query) {
  use(items, combine, query)
}

pub data Query { limit: Limit, start: Int, end: Int }

fn use<T: Owned + Copy>(take items: List<T>, take combine: fn(T, T) -> T, query: Query) {
  claim terminates

  Query { limit, start, end } = query
  _ = Ranges.new(items, combine, limit).summary(start, end)
  _ = Plan.new(items.size, limit).build(items, combine).pieces(start, end).size
}
