// Defines, for the proofs, which range each of a layout's slots stands for. A route only uses the
// legs that its layout offers, and a store holds the right value for each of those.

import ./layout { Layout, Level, long_ranges }
import ./place { Row }
import ./route { Leg }

pub spec fn offers(layout: Layout, row: Row, leg: Leg) -> Bool {
  is_unit(row, layout.size, leg) or is_result(layout, row, leg)
}

pub spec fn is_unit(row: Row, size: Int, leg: Leg) -> Bool {
  unit = leg.slot - row.units
  0 <= unit < size and leg.start == row.position(unit) and leg.end == row.position(unit + 1)
}

pub spec fn is_result(layout: Layout, row: Row, leg: Leg) -> Bool {
  match layout.shape {
    :bare => false
    :every_range(longest) => is_long_range(row, layout.size, longest, leg)
    :divided(level) => is_level_result(level, row, leg)
  }
}

pub spec fn is_level_result(level: Level, row: Row, leg: Leg) -> Bool {
  blocks = level.totals.size
  (level.has_runs and is_in_runs(level, row, blocks + 1, leg))
    or is_unit(row.totals(level), blocks, leg)
    or is_result(level.head, row.head(level), leg)
    or is_in_blocks(level, row, blocks, leg)
    or is_result(level.tail, row.tail(level), leg)
    or is_result(level.totals, row.totals(level), leg)
}

// Whether the leg is a result of one of the first few blocks.
pub spec fn is_in_blocks(level: Level, row: Row, blocks: Int, leg: Leg) -> Bool {
  any block in 0..blocks { is_result(level.block, row.block(level, block), leg) }
}

pub spec fn is_long_range(row: Row, size: Int, longest: Int, leg: Leg) -> Bool {
  any last in 0..size {
    is_in_leftward_run(row, last + 1, min(last, longest - 1), long_ranges(last, longest), leg)
  }
}

// Whether the leg is in a run of one of the first few dividers.
pub spec fn is_in_runs(level: Level, row: Row, dividers: Int, leg: Leg) -> Bool {
  any divider in 0..dividers { is_in_runs_of(level, row, divider, leg) }
}

pub spec fn is_in_runs_of(level: Level, row: Row, divider: Int, leg: Leg) -> Bool {
  point = level.point(divider)
  before = if divider == 0 { level.head.size } else { level.block.size }
  after = if divider == level.totals.size { level.tail.size } else { level.block.size }
  is_in_leftward_run(row, point, before, level.leftward(divider), leg)
    or is_in_rightward_run(row, point, after, level.rightward(divider), leg)
}

pub spec fn is_in_leftward_run(row: Row, end: Int, count: Int, offset: Int, leg: Leg) -> Bool {
  index = leg.slot - row.results - offset
  0 <= index < count and leg.start == row.position(end - 2 - index) and leg.end == row.position(end)
}

pub spec fn is_in_rightward_run(row: Row, start: Int, count: Int, offset: Int, leg: Leg) -> Bool {
  index = leg.slot - row.results - offset
  0 <= index < count
    and leg.start == row.position(start)
    and leg.end == row.position(start + 2 + index)
}
