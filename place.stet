// One layout serves many rows, such as all the blocks of a level, so a Place says which row is
// meant. All the values are in one list, with the items first, and a slot is a position in it.

must not panic

import ./layout { Level, max_size }

pub data Place {
  origin: Int,   // This is the position of the row's first item.
  scale: Int,    // Each unit covers this many items.
  units: Int,    // This is the slot of the row's first unit.
  results: Int,  // This is the slot of the layout's first result.
}

pub fn Place.of_items(size: Size) -> Place {
  Place { origin: 0, scale: 1, units: 0, results: size }
}

// Whether a row of this many units can be here, with no position or slot that's beyond any list.
pub fn Place.fits(self, size: Int) -> Bool {
  0 <= size <= max_size
    and 0 <= @origin <= max_size
    and @scale > 0
    and i128(size) * @scale <= max_size - @origin
    and 0 <= @units <= max_size - size
    and 0 <= @results <= max_size
}

// Where one of the row's points is among the items.
pub fn Place.position(self, point: Int) -> Int {
  require @fits(point)

  @origin + point * @scale
}

// The slot of one of the row's units. If the row comes round again after a lap of units, this one
// may be on the second. A lap of 0 changes nothing.
pub inline fn Place.slot(self, unit: Int, lap: Size) -> Int {
  require 0 <= unit <= 2 * max_size and 0 <= @units <= max_size

  @units + if unit < lap { unit } else { unit - lap }
}

pub fn Place.head(self, level: Level) -> Place {
  require @fits(level.units())
  claim result.row() == @row().head(level)

  @part(0, level.head_offset())
}

pub fn Place.block(self, level: Level, index: Int) -> Place {
  require @fits(level.units()) and 0 <= index < level.blocks()
  claim result.row() == @row().block(level, index)

  @part(level.divider(index) + 1, level.block_offset(index))
}

pub fn Place.tail(self, level: Level) -> Place {
  require @fits(level.units())
  claim result.row() == @row().tail(level)

  @part(level.divider(level.blocks()) + 1, level.tail_offset())
}

pub fn Place.totals(self, level: Level) -> Place {
  require @fits(level.units()) and level.blocks() > 0
  claim result.row() == @row().totals(level)

  Place {
    origin: @position(level.divider(0)),
    scale: @scale * level.width(),
    units: @results + level.totals_offset(),
    results: @results + level.upper_offset(),
  }
}

fn Place.part(self, point: Int, offset: Int) -> Place {
  require @fits(point) and 0 <= offset <= Int.max_value() - max_size

  Place {
    origin: @position(point),
    scale: @scale,
    units: @units + point,
    results: @results + offset,
  }
}

// A Place as the claims see it, with arithmetic that can't overflow.
pub spec data Row { origin: Int, scale: Int, units: Int, results: Int }

pub spec fn Place.row(self) -> Row {
  Row { origin: @origin, scale: @scale, units: @units, results: @results }
}

pub spec fn Row.position(self, point: Int) -> Int { @origin + point * @scale }

pub spec data Span { start: Int, end: Int }

// The items between two of the row's points.
pub spec fn Row.span(self, start: Int, end: Int) -> Span {
  Span { start: @position(start), end: @position(end) }
}

// The same, but numbered as on the first lap if it starts on the second.
pub spec fn Row.lapped_span(self, start: Int, end: Int, lap: Int) -> Span {
  if start < lap { @span(start, end) } else { @span(start - lap, end - lap) }
}

pub spec fn Row.of_items(size: Int) -> Row { Row { origin: 0, scale: 1, units: 0, results: size } }

pub spec fn Row.head(self, level: Level) -> Row { @part(0, level.in_runs() + level.totals.size) }

pub spec fn Row.block(self, level: Level, index: Int) -> Row {
  offset = level.in_runs() + level.totals.size + level.head.stored + index * level.block.stored
  @part(level.point(index) + 1, offset)
}

pub spec fn Row.tail(self, level: Level) -> Row { @block(level, level.totals.size) }

pub spec fn Row.totals(self, level: Level) -> Row {
  Row {
    origin: @position(level.point(0)),
    scale: @scale * (level.block.size + 2),
    units: @results + level.in_runs(),
    results: @results + level.stored() - level.totals.stored,
  }
}

spec fn Row.part(self, point: Int, offset: Int) -> Row {
  Row { origin: @position(point), scale: @scale, units: @units + point, results: @results + offset }
}
