# A script that reads this file goes on in a new program that has added the package.
set -eu

package=$PWD
work=$(mktemp -d)
trap 'rm -rf "$work"' EXIT
stet new "$work/user" tool empty
cd "$work/user"
stet add "$package" local/thresholds

# Releases the source on standard input, which then has to print the argument.
release_prints() {
  cat > src/main.stet
  stet release
  out/main > printed
  echo "$1" | diff - printed
}
