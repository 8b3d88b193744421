#!/bin/sh
# A program can prove from the package's claims that the key it added first is the one to keep. That
# repeats their proofs, without those saved here.
set -eu

package=$PWD
work=$(mktemp -d)
trap 'rm -rf "$work"' EXIT
stet new "$work/user" tool empty
cd "$work/user"
stet add "$package" local/thresholds

cat > src/main.stet <<'STET'
import local/thresholds { Groups }

type Score = (Int, F64)

fn keeps_the_older(older: Text, newer: Text, score: Score) -> Bool {
  claim never panics except ["deep recursion"]
  claim terminates
  claim if score == score { succeeds and result }

  var groups = Groups<Text, Score>.new()
  groups.add(older)
  groups.add(newer)
  _ = groups.link(newer, older, score)
  groups.original(newer, score) == older
}

fn main() { Console.print("{keeps_the_older("b", "a", (1, 2.0))}") }
STET
stet prove --thorough
