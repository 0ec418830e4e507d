// This file is only here for its proofs. It shows that none of the package's own code can panic,
// and that each call ends.
//
// The next line covers every module that's imported. In fewcalls.stet, it would have each user's
// release prove the store's claims again for its own type of item, which takes long searches. In
// proved.stet, it would make `stet add` take over twice as long.
must not panic

import ./fewcalls { Lengths, Limit, Plan, Ranges }

// A user's release may prove the package's claims again for its own type of item. So they're
// checked here for each kind of type that the prover treats differently, with any combining
// function.
pub fn use_ints(take items: List<Int>, take combine: fn(Int, Int) -> Int, query: Query) {
  use(items, combine, query)
}

pub fn use_texts(take items: List<Text>, take combine: fn(Text, Text) -> Text, query: Query) {
  use(items, combine, query)
}

pub fn use_optionals(take items: List<Int?>, take combine: fn(Int?, Int?) -> Int?, query: Query) {
  use(items, combine, query)
}

pub fn use_trees(take items: List<Tree>, take combine: fn(Tree, Tree) -> Tree, query: Query) {
  use(items, combine, query)
}

pub fn use_rules(take items: List<Rule>, take combine: fn(Rule, Rule) -> Rule, query: Query) {
  use(items, combine, query)
}

pub type Tree = leaf(Int) | node(List<Tree>)
pub data Rule { adjust: fn(Int) -> Int }

pub data Query { limit: Limit, lengths: Lengths, is_cycle: Bool, start: Int, end: Int }

fn use<T: Owned + Copy>(take items: List<T>, take combine: fn(T, T) -> T, query: Query) {
  claim terminates

  Query { limit, lengths, is_cycle, start, end } = query
  _ = Ranges.new(items, combine, limit, lengths, is_cycle).summary(start, end)
  _ = Plan.new(items.size, limit, lengths, is_cycle).build(items, combine).pieces(start, end).size
}
