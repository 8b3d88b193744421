#!/bin/sh
# A program's own claim, invariant or proved requirement doesn't stop its release. The scripts in
# slow/ try the rest of the types that the README lists.
. test/helpers/unrelated_proofs.sh

with_invariant='pub fn double(x: u8) -> Int {
  var total = 0
  for i in 0..Int(x) {
    invariant total == 2 * i

    total += 2
  }

  total
}'

with_requirement='fn twice(x: Int) -> Int {
  proved require x >= 0

  x * 2
}

pub fn double(x: u8) -> Int { twice(x) }'

for own_proof in "$with_claim" "$with_invariant" "$with_requirement"; do
  release_with_levels "$own_proof" '(F64, F64)' '(1.0, 2.0)' '(1.0, 2.5)' '(1.0, 3.0)'
done

release_with_keys "$with_claim" 'List<Text>' '["a"]' '["a", "z"]' '["b"]'
