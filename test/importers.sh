#!/bin/sh
# Adds the package to a new program, as a user would. The proofs are made for each type of key and
# level, so a change here can break a user's release while this project's own proofs still pass.
set -eu

package=$PWD
work=$(mktemp -d)
trap 'rm -rf "$work"' EXIT
stet new "$work/user" tool empty
cd "$work/user"
stet add "$package" local/thresholds

# A program with nothing of its own to prove mustn't have to repeat the package's proofs. A `must`
# line about panics would make it, as would a `proved require` on a `pub` function.
cat > src/main.stet <<'STET'
import local/thresholds { Groups }

fn main() {
  var groups = Groups<(Int, Int), List<F64>>.new()
  a = (0, 1)
  b = (2, 3)
  level: List<F64> = [0.5, 2.0]
  groups.add((4, 5))
  Console.print("{groups.link(a, b, level) == :joined} {groups.are_together(a, b, level)}")
  Console.print("{groups.meeting(a, b) == :at(level)} {groups.cutoff(2) == :at(level)}")
  Console.print("{groups.group(a, level) else []} {groups.group_size(a, level) else 0}")
  Console.print("{groups.all_groups(level)} {groups.group_count(level)}")
  Console.print("{(groups.growth(a) else []).map(step => step.size)}")
  Console.print("{groups.large_groups(level, 2)} {groups.strays(level, 2)}")
  Console.print("{groups.totals(level, 2).keys} {groups.large_from(a, 2) == :at(level)}")
  Console.print("{groups.profile(2).size} {groups.stretches(1, 2).map(stretch => stretch.keys)}")
  groups.add(b)
  Console.print("{groups.original(a, level) == b}")
}
STET
stet release > released
if grep '^Proved.* claim' released; then exit 1; fi
out/main > printed
diff - printed <<'TEXT'
true true
true true
[(0, 1), (2, 3)] 2
[[(0, 1), (2, 3)], [(4, 5)]] 2
[2]
[[(0, 1), (2, 3)]] [(4, 5)]
2 true
1 [2]
true
TEXT

# A program whose own claims rely on every call repeats the proofs, without those saved here.
cat > src/main.stet <<'STET'
import local/thresholds { Groups }

type Score = (Int, F64)

fn merge(edit groups: Groups<Text, Score>, a: Text, b: Text, score: Score) -> Bool {
  claim never panics except ["deep recursion"]
  claim terminates
  claim if score == score { succeeds and result }

  groups.add(a)
  _ = groups.link(a, b, score)
  groups.are_together(a, b, score)
    and groups.meeting(a, b) is not :apart
    and groups.growth(a) is not none
    and groups.group(a, score)?.size == groups.group_size(a, score)
    and groups.all_groups(score).size == groups.group_count(score)
    and groups.cutoff(groups.key_count()) is :below_every_link
}

fn main() {
  var groups = Groups<Text, Score>.new()
  Console.print("{merge(edit groups, "a", "b", (1, 2.0))}")
}
STET
stet prove --thorough
