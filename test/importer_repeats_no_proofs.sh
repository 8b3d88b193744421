#!/bin/sh
# A program with nothing of its own to prove is released without repeating the package's proofs. A
# `must` line about panics in the package would break that, as would a `proved require` on a `pub`
# function.
. test/helpers/user.sh

cat > src/main.stet <<'STET'
import local/thresholds { Groups }

fn main() {
  var groups = Groups<(Int, Int), List<F64>>.new()
  a = (0, 1)
  b = (2, 3)
  level: List<F64> = [0.5, 2.0]
  groups.add((4, 5))
  Console.print("{groups.link(a, b, level) == :joined} {groups.are_together(a, b, level)}")
  Console.print("{groups.meeting(a, b) == :at(level)} {groups.cutoff(2) == :at(level)}")
  Console.print("{groups.group(a, level) else []} {groups.group_size(a, level) else 0}")
  Console.print("{groups.all_groups(level)} {groups.group_count(level)}")
  Console.print("{(groups.growth(a) else []).map(step => step.size)}")
  Console.print("{groups.large_groups(level, 2)} {groups.strays(level, 2)}")
  Console.print("{groups.totals(level, 2).keys} {groups.large_from(a, 2) == :at(level)}")
  Console.print("{groups.profile(2).size} {groups.stretches(1, 2).map(stretch => stretch.keys)}")
  groups.add(b)
  Console.print("{groups.original(a, level) == b}")
}
STET
stet release > released
if grep '^Proved.* claim' released; then
  echo "The release proved claims, though the program has nothing of its own to prove." >&2
  exit 1
fi

out/main > printed
diff - printed <<'TEXT'
true true
true true
[(0, 1), (2, 3)] 2
[[(0, 1), (2, 3)], [(4, 5)]] 2
[2]
[[(0, 1), (2, 3)]] [(4, 5)]
2 true
1 [2]
true
TEXT
