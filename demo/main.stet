// Finds the quickest way along any stretch of a two-lane road. Joining two stretches multiplies
// their matrices, taking minimums in place of sums. The order matters, and it can't be undone.

import fewcalls { Plan, Ranges }

const section_count = 10_000

// The seconds that a stretch takes, by the lane that you enter in and then the one that you leave
// in.
data Stretch { seconds: [[Int; 2]; 2] }

fn then(first: Stretch, second: Stretch) -> Stretch {
  var seconds = [[0; 2]; 2]
  for from in 0..2 {
    for to in 0..2 {
      by_left = first.seconds[from][0] + second.seconds[0][to]
      by_right = first.seconds[from][1] + second.seconds[1][to]
      seconds[from][to] = min(by_left, by_right)
    }
  }

  Stretch { seconds }
}

// Made-up traffic. Changing lanes takes 5 seconds more.
fn section(number: Int) -> Stretch {
  left = 30 + number * 7 % 23
  right = 30 + number * 11 % 19
  Stretch { seconds: [[left, right + 5], [left + 5, right]] }
}

fn main() {
  // Nothing is combined to work these out.
  Console.print("calls  stored results")
  for calls in [0, 1, 2, 3, 5, 10, 50] {
    stored = Plan.new(section_count, :calls(calls)).stored()
    Console.print("{"{calls}".pad_start(5)}  {stored.with_commas().pad_start(14)}")
  }

  road = Ranges.new(List.filled_by(section_count, section), then, :stored(30_000))
  Console.print(
    "\nWith room for 30,000 results, a query takes {road.plan.max_calls()} calls at most."
  )

  trip = road.summary(1234, 8765)
  Console.print("Sections 1234..8765 take {trip.seconds[0][0]} s, from left lane to left lane:")
  for piece in road.pieces(1234, 8765) { Console.print("  {piece.start}..{piece.end}") }
}
