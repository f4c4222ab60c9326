#!/bin/sh
# Runs each program in README.md as a new user would, and compares what it prints with the text that
# follows it there.

set -eu

package=$PWD
scratch=$(mktemp -d)
trap 'rm -rf "$scratch"' EXIT
cd "$scratch"

awk '
  /^```stet$/ { file = "example" ++count ".stet"; next }
  /^```text$/ { file = "example" count ".text"; next }
  /^```/ { file = "" }
  file != "" { print > file }
' "$package/README.md"

stet new voting tool empty
cd voting
stet add "$package" local/delegation

for example in ../example*.stet; do
  cp "$example" src/main.stet
  stet run src/main.stet > ../printed
  diff "${example%.stet}.text" ../printed
done
