#!/bin/sh
# Adds the package to a new project, as the README says to, and releases and runs a program there.
# A release checks the package's generic code again for the program's own types, so it can fail even
# though the package's own checks pass.
set -eu

package=$PWD
project=$(mktemp -d)
trap 'rm -rf "$project"' EXIT
cd "$project"

stet new . tool empty
stet add "$package" me/fewcalls > added 2>&1 || { cat added; exit 1; }
cat added

# Users are told of the guards in the generic code, which the README explains, and of no others.
grep -q "has 15 unproved guards" added

readme_example() {
  awk -v wanted="$1" '/^```$/ { on = 0 } on; /^```stet$/ { on = ++seen == wanted }' \
    "$package/README.md" | sed 's/^fn main()/pub fn run()/'
}

# The README's examples come first, followed by types of item that the package never uses itself.
readme_example 1 > src/example.stet
readme_example 2 > src/rolling.stet
readme_example 3 > src/wrapping.stet

# This was written before there were lengths. It relies on each call's list of failures, and on making
# a BadRange from three fields.
cat > src/older.stet <<'END'
import me/fewcalls { BadRange, Limit, Plan, Ranges, TooManyResults }

fn plan(size: Size, limit: Limit) -> Plan fails TooManyResults { Plan.new(size, limit) }

fn add(left: Int, right: Int) -> Int { left + right }

fn build() -> Ranges<Int> fails TooManyResults { Ranges<Int>.new([1, 2, 3], add, :calls(1)) }

fn ask(sums: Ranges<Int>, end: Int) -> Int fails BadRange {
  if end == 0 { fail BadRange { start: 0, end, size: 3 } }
  sums.summary(0, end) + sums.pieces(0, end).size
}

pub fn run() {
  _ = ask(build(), 4) catch BadRange { start, end, size, .. } {
    Console.print("{start} {end} {size} {plan(size, :calls(0)).stored()}")
  }
}
END

cat > src/main.stet <<'END'
import ./example
import ./older
import ./rolling
import ./wrapping
import me/fewcalls { BadRange, Ranges }

data Matrix { a: F64, b: F64, c: F64, d: F64 }

fn multiply(x: Matrix, y: Matrix) -> Matrix {
  Matrix {
    a: x.a * y.a + x.b * y.c,
    b: x.a * y.b + x.b * y.d,
    c: x.c * y.a + x.d * y.c,
    d: x.c * y.b + x.d * y.d,
  }
}

fn merge(left: Map<Text, Int>, right: Map<Text, Int>) -> Map<Text, Int> {
  var merged = copy left
  for word, count in right { merged.get_or_insert(word, 0) += count }
  merged
}

fn add_modulo(left: Int, right: Int, modulus: Int) -> Int { (left + right) % modulus }

fn main() {
  example.run()
  rolling.run()
  wrapping.run()
  older.run()

  steps = List.filled(40, Matrix { a: 1.0, b: 1.0, c: 1.0, d: 0.0 })
  Console.print("Fibonacci {Ranges.new(steps, multiply, :calls(2)).summary(5, 35).b}")

  words = "to be or not to be".words().map(word => Map<Text, Int>.of_pairs([(word, 1)]))
  counts = Ranges.new(words, merge, :stored(3))
  for word, count in counts.summary(1, 6) { Console.print("{word} {count}") }
  Console.print("{counts.pieces(2, 3).size} piece of {counts.items().size} items")

  clock = Ranges<Int>.new([9, 5, 11], add_modulo(_, _, 12), :calls(0))
  Console.print("{clock.summary(0, 3)} o'clock")
  _ = clock.summary(1, 4) catch BadRange(problem) { Console.print("{problem}") }
}
END

stet release
out/main > printed

diff - printed <<'END'
4 stored results
bcde
1..3 is bc
3..5 is de
17188 stored results, 1 call a query
the busiest day began at minute 8560, with 12520 visits
the range 0..60 is too short: the plan's shortest is 1440
48 buses at night
1320..1440 has 12
1440..1800 has 36
the range 1320..2761 is too long: the plan's longest is 1440
0 4 3 3
Fibonacci 832040
be 2
or 1
not 1
to 1
1 piece of 6 items
1 o'clock
the range 1..4 isn't inside 0..3
END

# A user can also prove, for their own type of item, that it can't panic and that a summary is right.
rm src/example.stet src/older.stet src/rolling.stet src/wrapping.stet
cat > src/main.stet <<'END'
must not panic

import me/fewcalls { Ranges }

data Run { score: F64, name: Text }

fn better(left: Run, right: Run) -> Run { if right.score > left.score { right } else { left } }

fn best(runs: Ranges<Run>, start: Int, end: Int) -> Run {
  claim if succeeds { runs.summarizes(result, start, end) }

  runs.summary(start, end)
}

// With no lengths given, every range inside the items is still proved to be answered.
fn best_of(take runs: List<Run>) -> Run {
  claim if old runs.size > 0 { succeeds }

  size = runs.size
  Ranges<Run>.new(runs, better, :calls(1)).summary(0, size)
}

fn main() {
  runs = Ranges<Run>.new(
    [Run { score: 1.5, name: "a" }, Run { score: 4.0, name: "b" }, Run { score: 2.0, name: "c" }],
    better,
    :calls(0),
  )
  Console.print("{best(runs, 0, 3).name} from {runs.pieces(0, 3).size} piece")
  Console.print(best_of(runs.items()).name)
  Console.print(best(Ranges<Run>.new(runs.items(), better, :calls(1), is_cycle: true), 2, 4).name)
}
END

stet release
test "$(out/main)" = "b from 1 piece
b
c"
