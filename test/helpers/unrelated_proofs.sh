# Programs with a proof of their own that doesn't rely on the package. A script reads this file in
# place of user.sh.
. test/helpers/user.sh

# This has nothing to do with the package, but makes a release repeat the package's proofs.
with_claim='pub fn double(x: u8) -> Int {
  claim result >= 0

  Int(x) * 2
}'

# The arguments are declarations that include `double`, a type of level, and three rising levels.
release_with_levels() {
  release_prints "[[1, 2], [3]] true 2" <<STET
import local/thresholds { Groups }

$1

fn main() {
  low: $2 = $3
  middle: $2 = $4
  high: $2 = $5
  var groups = Groups<Int, $2>.new()
  _ = groups.link(1, 2, low)
  _ = groups.link(2, 3, high)
  Console.print("{groups.all_groups(middle)} {groups.meeting(1, 3) == :at(high)} {double(1)}")
}
STET
}

# The arguments are declarations that include `double`, a type of key, and three rising keys.
release_with_keys() {
  release_prints "true 2" <<STET
import local/thresholds { Groups }

$1

fn main() {
  low: $2 = $3
  middle: $2 = $4
  high: $2 = $5
  var groups = Groups<$2, Int>.new()
  _ = groups.link(high, middle, 1)
  groups.add(low)
  Console.print("{groups.all_groups(1) == [[low], [middle, high]]} {double(1)}")
}
STET
}
