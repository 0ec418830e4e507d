// Finds the stored pieces that make up a range.

import ./layout { Layout, Level, every_range_offset }
import ./place { Place }

// The summary of the items in start..end is kept in this slot.
pub data Leg { start: Int, end: Int, slot: Int }

// Lists the pieces of the items in start..end, from left to right.
pub fn route(layout: Layout, start: Int, end: Int) -> List<Leg> {
  require 0 <= start <= end <= layout.size

  var legs = List<Leg>()
  cross(layout, Place.of_items(layout.size), start, end, edit legs)
  legs
}

// Adds the legs from one of a row's points to another.
fn cross(layout: Layout, place: Place, start: Int, end: Int, edit legs: List<Leg>) {
  match layout.shape {
    :bare => walk(place, start, end, edit legs)
    :every_range => jump(place, start, end, every_range_offset(end), edit legs)
    :divided(level) => cross_level(level, place, start, end, edit legs)
  }
}

fn cross_level(level: Level, place: Place, start: Int, end: Int, edit legs: List<Leg>) {
  if end < level.divider(0) {
    return cross(level.head, place.head(level), start, end, edit legs)
  }

  tail = level.divider(level.blocks()) + 1
  if start >= tail {
    return cross(level.tail, place.tail(level), start - tail, end - tail, edit legs)
  }

  first = first_divider_from(level, start)
  last = last_divider_up_to(level, end)
  if first > last {
    block = level.divider(last) + 1
    return cross(level.block, place.block(level, last), start - block, end - block, edit legs)
  }

  reach(level, place, start, level.divider(first), level.leftward_offset(first), edit legs)
  cross(level.totals, place.totals(level), first, last, edit legs)
  reach(level, place, level.divider(last), end, level.rightward_offset(last), edit legs)
}

fn first_divider_from(level: Level, point: Int) -> Int {
  if point <= level.divider(0) { 0 } else { last_divider_up_to(level, point - 1) + 1 }
}

fn last_divider_up_to(level: Level, point: Int) -> Int {
  min((point - level.divider(0)) / level.width(), level.blocks())
}

// Goes between a point and the divider next to it, by that divider's run if it has one.
fn reach(level: Level, place: Place, start: Int, end: Int, run: Int, edit legs: List<Leg>) {
  if level.has_runs {
    jump(place, start, end, run, edit legs)
  } else {
    walk(place, start, end, edit legs)
  }
}

// Takes one leg, from the run at this offset. A run doesn't repeat its first unit.
fn jump(place: Place, start: Int, end: Int, run: Int, edit legs: List<Leg>) {
  if end - start < 2 { return walk(place, start, end, edit legs) }
  slot = place.results + run + end - start - 2
  legs.push(Leg { start: place.position(start), end: place.position(end), slot })
}

// Takes a leg for each unit.
fn walk(place: Place, start: Int, end: Int, edit legs: List<Leg>) {
  for unit in start..end {
    slot = place.units + unit
    legs.push(Leg { start: place.position(unit), end: place.position(unit + 1), slot })
  }
}
