// This file is only here for its proofs. It shows that none of the package's own code can panic.
//
// The next line covers every module that's imported. In fewcalls.stet, it would have each user's
// release prove the store's claims again for its own type of item, which takes long searches. In
// proved.stet, it would make `stet add` take over twice as long.
must not panic

import ./fewcalls { Limit, Plan, Ranges }

// The proofs are checked for Int and Text, with any combining function.
pub fn use_ints(take items: List<Int>, take combine: fn(Int, Int) -> Int, limit: Limit) {
  use(items, combine, limit)
}

pub fn use_texts(take items: List<Text>, take combine: fn(Text, Text) -> Text, limit: Limit) {
  use(items, combine, limit)
}

fn use<T: Owned + Copy>(take items: List<T>, take combine: fn(T, T) -> T, limit: Limit) {
  _ = Ranges.new(items, combine, limit).summary(0, items.size)
  _ = Plan.new(items.size, limit).build(items, combine).pieces(0, items.size).size
}
