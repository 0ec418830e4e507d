#!/bin/sh
# A release that relies on the package's claims proves them again for its own types of item. This
# releases one whose items are of the kinds that the prover treats differently from an Int.
set -eu

package=$PWD
project=$(mktemp -d)
trap 'rm -rf "$project"' EXIT
cd "$project"

stet new . tool empty
stet add "$package" me/fewcalls

cat > src/main.stet <<'END'
must not panic

import me/fewcalls { Ranges }

// An item may be optional.
fn latest(left: Int?, right: Int?) -> Int? { right else left }

// It may hold its own type.
data Folder { name: Text, folders: List<Folder> }

fn fuller(left: Folder, right: Folder) -> Folder {
  if right.folders.size > left.folders.size { right } else { left }
}

// It may hold a function.
data Rule { rank: Int, adjust: fn(Int) -> Int }

fn stronger(left: Rule, right: Rule) -> Rule { if right.rank > left.rank { right } else { left } }

fn halve(price: Int) -> Int { price / 2 }

fn waive(_price: Int) -> Int { 0 }

fn main() {
  readings = Ranges<Int?>.new([none, 3, none, 5, none, none], latest, :calls(1))
  Console.print("{readings.summary(0, 6) else -1} {readings.summary(4, 6) else -1}")

  empty = Folder { name: "empty", folders: [] }
  full = Folder { name: "full", folders: [empty] }
  Console.print(Ranges<Folder>.new([empty, full, empty], fuller, :calls(1)).summary(0, 3).name)

  (half, free) = (Rule { rank: 2, adjust: halve }, Rule { rank: 1, adjust: waive })
  rule = Ranges<Rule>.new([free, half, free], stronger, :calls(1)).summary(0, 3)
  Console.print("{rule.adjust(100)}")
}
END

stet release
out/main > printed

diff - printed <<'END'
5 -1
full
50
END
