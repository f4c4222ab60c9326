#!/bin/sh
# Adds the package to a new program, as a user would. An importer judges the package's guards and
# loops for itself, so it can refuse code whose own proofs pass.

set -eu

package=$PWD
scratch=$(mktemp -d)
trap 'rm -rf "$scratch"' EXIT

stet new "$scratch/importer" tool empty
cd "$scratch/importer"

stet add "$package" local/delegation > "$scratch/added" 2>&1 || { cat "$scratch/added"; exit 1; }
if grep -E 'panic|terminate' "$scratch/added"; then
  echo "stet add warns importers about the package"
  exit 1
fi

# This program makes every public call, and may neither panic nor loop forever.
cat > src/main.stet <<'END'
must terminate

import local/delegation { Association, Limits, Member }

fn main() {
  claim never panics

  club = Association.new([
    Member { name: "Ann", weight: 3, general: ["Bo"] },
    Member { name: "Bo", weight: 1 },
  ])

  vote = club.resolve("budget", ["Bo"])
  Console.print("{club == Association.new([])}")
  Console.print("{vote.wielded["Bo"]}")
  if vote.wielder("Ann") is some(wielder) { Console.print(wielder) }
  if vote.chain("Ann") is some(chain) { Console.print(chain.join(" > ")) }
  for _, chain in vote.chains() { Console.print(chain.join(" > ")) }

  limited = club.resolve_within("budget", ["Bo"], Limits { weight: 2 })
  for name, wielder in limited.displaced() { Console.print("{name} is displaced from {wielder}") }

  chaired = club.resolve("budget", ["Ann"], chair: "Ann")
  Console.print(chaired.given_to_chair().join(", "))

  full = club.resolve_within("budget", ["Ann"], Limits { others: 0 }, chair: "Ann")
  Console.print("{full.unused}")
}
END

stet prove --thorough

# This is the other way that README.md gives to rule out panics. It leaves the program to prove its
# own indexes, so this one has none.
sed -e '/claim never panics/,/^$/d' -e 's/^must terminate$/must only panic explicitly/' \
  -e 's/vote.wielded\["Bo"\]/vote.unused/' src/main.stet > "$scratch/main.stet"
mv "$scratch/main.stet" src/main.stet
stet prove --thorough

# A program can also build claims of its own on those of both calls.
cat > src/main.stet <<'END'
import local/delegation { Association, Limits, Outcome }

fn hold_vote(club: Association, active: [Text], pair: Limits?, name: Text) -> Outcome {
  claim if succeeds { result.wielded.values().sum() + result.unused == club.total }
  claim if succeeds { (result.wielder(name) succeeds) == club.members.has(name) }
  claim if succeeds and active.has(name) {
    result.wielder(name) == name and result.wielded[name] >= club.members[name].weight
  }

  Console.print("{name} asks for a vote")
  everyone = pair else return club.resolve("budget", active)
  club.resolve_within("budget", active, everyone)
}

fn main() { Console.print("{hold_vote(Association.new([]), [], none, "Ann").unused}") }
END

stet prove --thorough
