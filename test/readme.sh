#!/bin/sh
# Runs each example in the README as a user's program. It has to print what its comments say.
. test/helpers/user.sh

readme=$package/README.md
count=$(grep -c '^```stet' "$readme") || {
  echo "The README has no examples." >&2
  exit 1
}

for example in $(seq "$count"); do
  echo "Example $example of $count"
  awk -v wanted="$example" '/^```/ { is_inside = /^```stet/ && ++seen == wanted; next } is_inside' \
    "$readme" > src/main.stet
  stet run src/main.stet > printed
  if ! test -s printed; then
    echo "The example printed nothing." >&2
    exit 1
  fi

  sed -n 's|.*Console.print(.*)  // ||p' src/main.stet | diff - printed
done
