#!/bin/sh
# A program whose own claims rely on the calls about strays repeats their proofs, without those
# saved here.
set -eu

package=$PWD
work=$(mktemp -d)
trap 'rm -rf "$work"' EXIT
stet new "$work/user" tool empty
cd "$work/user"
stet add "$package" local/thresholds

cat > src/main.stet <<'STET'
import local/thresholds { Groups }

type Score = (Int, F64)

fn has_no_strays(groups: Groups<Text, Score>, key: Text, score: Score) -> Bool {
  claim never panics except ["deep recursion"]
  claim terminates
  claim if score == score { succeeds and result }

  _ = (groups.large_groups(score, 1), groups.profile(1), groups.stretches(1, 1))
  groups.totals(score, 1).keys <= groups.key_count()
    and not groups.strays(score, 1).has(key)
    and groups.large_from(key, 1) is :always | :unknown_key
}

fn main() {
  var groups = Groups<Text, Score>.new()
  _ = groups.link("a", "b", (1, 2.0))
  Console.print("{has_no_strays(groups, "a", (1, 2.0))}")
}
STET
stet prove --thorough
