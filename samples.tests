// Layouts for the other tests.

import ./layout { Layout, Level }

pub fn bare(size: Size) -> Layout { Layout.bare(size) }

pub fn every_range(size: Size) -> Layout {
  Layout.every_range(size) else panic("a sample is small")
}

pub fn divided(
  head: Layout,
  block: Layout,
  tail: Layout,
  totals: Layout,
  has_runs: Bool,
) -> Layout {
  Layout.divided(Level {
    head: Frozen.of(head),
    block: Frozen.of(block),
    tail: Frozen.of(tail),
    totals: Frozen.of(totals),
    has_runs,
  })
}
