// The strategy that suits any sequence, cycle or not: a layout for its items, and a seam.
//
// The seam is the point where the last item meets the first, and it's open unless they're a cycle.
// The layout alone answers a range that doesn't cross it. This module counts what's stored for the
// ranges that do, and finds their pieces.

must not panic

import ./contents
import ./layout { Layout, long_ranges, max_size }
import ./lengths { Lengths }
import ./place { Row }
import ./route { Leg, covers, covers_few, route }

pub type Seam =
  | open         // The items aren't a cycle, so no range crosses it.
  | split        // Nothing is stored, and the layout answers the part on each side.
  | runs         // The summaries that run outward from it are stored, leftward and then rightward.
  | every_range  // Each range that crosses it is stored, by length and then by end.

// The seam's results are kept after the layout's, and take a call each to make.
pub data Scheme { layout: Frozen<Layout>, lengths: Lengths, seam: Seam }
  where lengths.longest <= layout.size,
    match seam {
      :open => layout.serves(lengths)
      :split => layout.serves(lengths.and_shorter())
      :runs => layout.serves(lengths) and lengths.longest >= 2
      :every_range => layout.serves(lengths) and lengths.longest >= 1 and layout.max_pieces == 1
    },
    layout.calls_to_build + seam.results(lengths.longest) <= Int.max_value()

// Stores nothing, so each item is a piece.
pub fn Scheme.bare(size: Size, lengths: Lengths, is_cycle: Bool) -> Scheme {
  Scheme {
    layout: Frozen.of(Layout.bare(size, if is_cycle { lengths.and_shorter() } else { lengths })),
    lengths: lengths.within(size),
    seam: if is_cycle { :split } else { :open },
  }
}

// A cycle whose every range is one piece. Returns none if that's more results than an Int can
// count. catalog.stet says why a catalog can't take its place.
pub fn Scheme.every_range(size: Size, lengths: Lengths) -> Scheme? {
  require 1 <= lengths.longest <= size

  if i128(size) * (lengths.longest - 1) > Int.max_value() { return none }
  layout = try Layout.every_range(size, lengths)
  Scheme { layout: Frozen.of(layout), lengths, seam: :every_range }
}

// A range that wraps has an item on each side of the seam, so no run is as long as the longest.
pub fn Seam.results(self, longest: Size) -> i128 {
  match self {
    :open | :split => 0
    :runs => 2 * (longest - 2)
    :every_range => i128(longest) * (longest - 1) / 2
  }
}

pub fn Scheme.size(self) -> Size { @layout.size }

pub fn Scheme.is_cycle(self) -> Bool { @seam is not :open }

pub fn Scheme.stored(self) -> Int { @layout.stored + @in_seam() }

pub fn Scheme.calls_to_build(self) -> Int { @layout.calls_to_build + @in_seam() }

fn Scheme.in_seam(self) -> Int { Int(@seam.results(@lengths.longest)) }

pub fn Scheme.max_pieces(self) -> Int {
  match @seam {
    :open | :every_range => @layout.max_pieces
    :split => Int(min(2 * i128(@layout.max_pieces), @lengths.most_units(@size())))
    :runs => max(2, @layout.max_pieces)
  }
}

// Lists the pieces of a range that wraps, from left to right.
pub fn Scheme.route_across(self, start: Int, end: Int) -> List<Leg> {
  require 0 <= start < @size() < end and @lengths.allows(end - start)
  require @is_cycle() and @stored() <= max_size - @size()
  claim covers(result, start, end)
  claim result.size <= @max_pieces()
  claim every leg in result { @offers(leg.on_first_lap(@size())) }

  size = @size()
  results = size + @layout.stored
  match @seam {
    :open | :split => split_route(@layout, start, end)
    :runs => {
      rightward = results + @lengths.longest - 2
      [Leg.of_run(start, size, results, size), Leg.of_run(size, end, rightward, size)]
    }
    :every_range => {
      shorter = Int(Seam.every_range.results(end - start - 1))
      [Leg { start, end, slot: results + shorter + end - size - 1 }]
    }
  }
}

// Lists the layout's pieces up to the seam, and then those from its first item on.
fn split_route(layout: Layout, start: Int, end: Int) -> List<Leg> {
  require 0 <= start < layout.size < end <= start + layout.size
  require layout.lengths.allows(layout.size - start) and layout.lengths.allows(end - layout.size)
  require layout.stored <= max_size - layout.size
  spec row = Row.of_items(layout.size)
  claim covers(result, start, end)
  claim 2 <= result.size <= min(2 * layout.max_pieces, end - start)
  claim every leg in result { contents.offers(layout, row, leg.on_first_lap(layout.size)) }

  size = layout.size
  var legs = route(layout, start, size)
  after = route(layout, 0, end - size)
  spec before = legs.size
  for index, leg in after {
    invariant legs.size == before + index
    invariant covers(legs, start, size + if index == 0 { 0 } else { after[index - 1].end })
    invariant every done in legs { contents.offers(layout, row, done.on_first_lap(size)) }

    legs.push(Leg { start: size + leg.start, end: size + leg.end, slot: leg.slot })
  }

  proof covers_few(legs, start, end)
  legs
}

// Says which range each slot stands for. On its second lap, a route uses the same slots again.
pub spec fn Scheme.offers(self, leg: Leg) -> Bool {
  size = @layout.size
  row = Row.of_items(size)
  count = @lengths.longest - 2
  contents.offers(@layout, row, leg) or match @seam {
    :open | :split => false
    :runs => contents.is_in_leftward_run(row, size, count, @layout.stored, leg)
      or contents.is_in_rightward_run(row, 0, count, @layout.stored + count, leg)
    :every_range => is_across_seam(size, @lengths.longest, size + @layout.stored, leg)
  }
}

// Whether the leg is one of the ranges up to the longest that cross the seam, which are kept from
// this slot on.
pub spec fn is_across_seam(size: Int, longest: Int, first: Int, leg: Leg) -> Bool {
  length = leg.end - leg.start
  leg.start < size < leg.end
    and length <= longest
    and leg.slot == first + long_ranges(length - 1, length - 1) + leg.end - size - 1
}

// How many ranges have from two items up to the longest. A cycle has one of each length at each
// start.
pub spec fn all_long_ranges(size: Int, longest: Int, is_cycle: Bool) -> Int {
  if is_cycle { size * max(min(longest, size) - 1, 0) } else { long_ranges(size, longest) }
}
