#!/bin/sh
# A program that makes every call and has a claim of its own is released, for each type that the
# README lists. This takes many minutes. Run it from the package's folder.
. test/helpers/unrelated_proofs.sh

# The arguments are a type of key, a key, a type of level and a level.
release_every_call() {
  echo "Keys of $1, with levels of $3"
  release_prints "2" <<STET
import time
import local/thresholds { Groups }

pub type Day = time.Date
pub type Cents = Decimal(2)
pub data Score { km: F64, cost: F64 }
pub data Who { names: List<Text>, born: Int }

Score is Ordered
Who is Ordered

$with_claim

fn main() {
  key: $1 = $2
  level: $3 = $4
  var groups = Groups<$1, $3>.new()
  groups.add(key)
  _ = groups.link(key, key, level)
  _ = (groups.are_together(key, key, level), groups.meeting(key, key), groups.original(key, level))
  _ = (groups.group(key, level), groups.group_size(key, level), groups.growth(key))
  _ = (groups.all_groups(level), groups.group_count(level), groups.cutoff(1))
  _ = (groups.large_groups(level, 2), groups.strays(level, 2), groups.totals(level, 2))
  _ = (groups.profile(2), groups.stretches(1, 2), groups.large_from(key, 2))
  Console.print("{double(1)}")
}
STET
}

release_every_call Int 1 Int 1
release_every_call Text '"a"' F64 1.0
release_every_call Text '"a"' Day 'time.Date.parse("2020-02-29") else return'
release_every_call Text '"a"' '(Int, F64)' '(1, 2.0)'
release_every_call '(Int, Int)' '(1, 2)' Duration 1s
release_every_call 'List<u8>' '[1]' Moment 'Moment.from_ms(1)'
release_every_call '[u8; 32]' '[0; 32]' Cents 1
release_every_call Char "'a'" u8 1
release_every_call Bool true F32 1.0
release_every_call '(Text, Int)' '("a", 1)' Text '"a"'
release_every_call Int 1 '(F64, Int)' '(1.0, 2)'
release_every_call 'List<Text>' '["a"]' '(F64, F64)' '(1.0, 2.0)'
release_every_call Who 'Who { names: ["a"], born: 1990 }' Score 'Score { km: 1.0, cost: 2.0 }'
release_every_call Text '"a"' '[Int; 3]' '[1, 2, 3]'
release_every_call Text '"a"' 'List<Int>' '[1]'
release_every_call 'List<Text>' '["a"]' 'List<F64>' '[1.0]'
