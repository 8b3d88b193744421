#!/bin/sh
# A program's own claim doesn't stop its release, when it has records, lists or arrays. Each type
# repeats the package's proofs, so this takes minutes. Run it from the package's folder.
. test/helpers/unrelated_proofs.sh

score="data Score { km: F64, cost: F64 }

Score is Ordered

$with_claim"
release_with_levels "$score" Score 'Score { km: 1.0, cost: 2.0 }' 'Score { km: 1.0, cost: 2.5 }' \
  'Score { km: 1.0, cost: 3.0 }'

who="data Who { names: List<Text>, born: Int }

Who is Ordered

$with_claim"
release_with_keys "$who" Who 'Who { names: ["a"], born: 1990 }' \
  'Who { names: ["a", "z"], born: 1990 }' 'Who { names: ["b"], born: 1990 }'

for level in 'List<Int>' '[Int; 3]'; do
  release_with_levels "$with_claim" "$level" '[1, 2, 3]' '[1, 2, 9]' '[1, 3, 0]'
done

release_with_levels "$with_claim" 'List<F64>' '[1.0, 2.0, 3.0]' '[1.0, 2.0, 9.0]' \
  '[1.0, 3.0, 0.0]'
