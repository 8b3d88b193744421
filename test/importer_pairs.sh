#!/bin/sh
# A program's own proofs don't stop its release, when its levels are pairs of floats.
. test/helpers/user.sh

for own_proof in "$with_claim" "$with_invariant" "$with_requirement"; do
  release_with_levels "$own_proof" '(F64, F64)' '(1.0, 2.0)' '(1.0, 2.5)' '(1.0, 3.0)'
done
