#!/bin/sh
# Runs each example in the README as a user's program. It has to print what its comments say.
set -eu

package=$PWD
work=$(mktemp -d)
trap 'rm -rf "$work"' EXIT
stet new "$work/user" tool empty
cd "$work/user"
stet add "$package" local/thresholds

for example in 1 2 3; do
  awk -v wanted="$example" '/^```/ { is_inside = /stet/ && ++seen == wanted; next } is_inside' \
    "$package/README.md" > src/main.stet
  stet run src/main.stet > printed
  test -s printed
  sed -n 's|.*Console.print(.*)  // ||p' src/main.stet | diff - printed
done
