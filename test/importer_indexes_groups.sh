#!/bin/sh
# A program that only panics explicitly can take any group's first or last key by its index.
. test/helpers/user.sh

# The arguments are a type of level and a level.
release_first_keys() {
  release_prints "[1, 3, 1, 1]" <<STET
must only panic explicitly

import local/thresholds { Groups }

fn main() {
  var groups = Groups<Int, $1>.new(), firsts = List<Int>()
  _ = groups.link(1, 2, $2)
  groups.add(3)
  for group in groups.all_groups($2) { firsts.push(group[0]) }
  for group in groups.large_groups($2, 2) { firsts.push(group[0]) }
  if groups.group(2, $2) is some(group) { firsts.push(group[0]) }
  Console.print("{firsts}")
}
STET
}

release_first_keys F64 1.0
release_first_keys '(F64, F64)' '(1.0, 2.0)'

# No group is empty, whichever call it comes from, however it's reached, and whatever its types are.
# The arguments are a type of key, a key, a type of level and a level.
release_both_ends() {
  release_prints "true" <<STET
must only panic explicitly

import local/thresholds { Groups }

type K = $1
type Level = $3

fn ends(groups: Groups<K, Level>, key: K, level: Level, least_size: Int) -> List<K> {
  all = groups.all_groups(level)
  large = groups.large_groups(level, least_size)
  var keys = List<K>()
  for i in 0..all.size { keys.push(all[i][0]) }
  for i in 0..large.size { keys.push(large[i][0]) }
  if all.first() is some(group) { keys.push(group[0]) }
  if large.last() is some(group) { keys.push(group[0]) }
  for group in all { keys.push(group[group.size - 1]) }
  for group in large { keys.push(group[group.size - 1]) }
  keys += all.map(group => group[0]) + large.map(group => group[0])
  own = groups.group(key, level) else return keys
  keys + [own[0], own[own.size - 1]]
}

fn main() {
  key: K = $2
  var groups = Groups<K, Level>.new()
  groups.add(key)
  Console.print("{ends(groups, key, $4, 0) == List.filled(10, key)}")
}
STET
}

release_both_ends Text '"a"' Int 1
release_both_ends 'List<Text>' '["a"]' 'List<F64>' '[1.0]'
