# A script that reads this file goes on in a new program that has added the package.
set -eu

package=$PWD
work=$(mktemp -d)
trap 'rm -rf "$work"' EXIT
stet new "$work/user" tool empty
cd "$work/user"
stet add "$package" local/thresholds

# Releases the source on standard input, which then has to print the argument.
release_prints() {
  cat > src/main.stet
  stet release
  out/main > printed
  echo "$1" | diff - printed
}

# Each of these has nothing to do with the package, but makes a release repeat its proofs.
with_claim='pub fn double(x: u8) -> Int {
  claim result >= 0

  Int(x) * 2
}'

with_invariant='pub fn double(x: u8) -> Int {
  var total = 0
  for i in 0..Int(x) {
    invariant total == 2 * i

    total += 2
  }

  total
}'

with_requirement='fn twice(x: Int) -> Int {
  proved require x >= 0

  x * 2
}

pub fn double(x: u8) -> Int { twice(x) }'

# The arguments are some declarations, a type of level, and three rising levels.
release_with_levels() {
  release_prints "[[1, 2], [3]] true 2" <<STET
import local/thresholds { Groups }

$1

fn main() {
  low: $2 = $3
  middle: $2 = $4
  high: $2 = $5
  var groups = Groups<Int, $2>.new()
  _ = groups.link(1, 2, low)
  _ = groups.link(2, 3, high)
  Console.print("{groups.all_groups(middle)} {groups.meeting(1, 3) == :at(high)} {double(1)}")
}
STET
}

# The arguments are some declarations, a type of key, and three rising keys.
release_with_keys() {
  release_prints "true 2" <<STET
import local/thresholds { Groups }

$1

fn main() {
  low: $2 = $3
  middle: $2 = $4
  high: $2 = $5
  var groups = Groups<$2, Int>.new()
  _ = groups.link(high, middle, 1)
  groups.add(low)
  Console.print("{groups.all_groups(1) == [[low], [middle, high]]} {double(1)}")
}
STET
}
