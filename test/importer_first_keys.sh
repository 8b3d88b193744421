#!/bin/sh
# A program that only panics explicitly can take any group's first key by its index.
. test/helpers/user.sh

release_with_level() {
  release_prints "[1, 3, 1, 1]" <<STET
must only panic explicitly

import local/thresholds { Groups }

fn main() {
  var groups = Groups<Int, $1>.new(), firsts = List<Int>()
  _ = groups.link(1, 2, $2)
  groups.add(3)
  for group in groups.all_groups($2) { firsts.push(group[0]) }
  for group in groups.large_groups($2, 2) { firsts.push(group[0]) }
  if groups.group(2, $2) is some(group) { firsts.push(group[0]) }
  Console.print("{firsts}")
}
STET
}

release_with_level F64 1.0
release_with_level '(F64, F64)' '(1.0, 2.0)'
