#!/bin/sh
# Adds the package to a new program, as a user would. An importer judges the package's guards and
# loops for itself, so it can refuse code whose own proofs pass.

set -eu

package=$PWD
scratch=$(mktemp -d)
trap 'rm -rf "$scratch"' EXIT

stet new "$scratch/importer" tool empty
cd "$scratch/importer"

stet add "$package" local/delegation > "$scratch/added" 2>&1 || { cat "$scratch/added"; exit 1; }
if grep -E 'panic|terminate' "$scratch/added"; then
  echo "stet add warns importers about the package"
  exit 1
fi

# This program makes every public call, and may neither panic nor loop forever.
cat > src/main.stet <<'END'
must terminate

import local/delegation { Association, Member }

fn main() {
  claim never panics

  club = Association.new([
    Member { name: "Ann", weight: 3, general: ["Bo"] },
    Member { name: "Bo", weight: 1 },
  ])

  vote = club.resolve("budget", ["Bo"])
  Console.print("{vote.wielded["Bo"]}")
  if vote.wielder("Ann") is some(wielder) { Console.print(wielder) }
  if vote.chain("Ann") is some(chain) { Console.print(chain.join(" > ")) }
  for _, chain in vote.chains() { Console.print(chain.join(" > ")) }
}
END

stet prove --thorough
