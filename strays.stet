// Questions about just the groups that are big enough to matter.
//
// At a level, a group is large if it has at least `least_size` keys, and every other key is a
// stray. Every group has a key, so a least size below 1 acts as 1.

part of thresholds

// Returns the large groups at a level, in the order that `all_groups` has them.
pub fn Groups.large_groups(self, level: Level, least_size: Int) -> List<List<K>>
    fails UnorderedLevel {
  var groups = @all_groups(level)
  groups.retain(group => group.size >= least_size)
  groups
}

// Returns the keys that are in no large group at a level, in ascending order.
pub fn Groups.strays(self, level: Level, least_size: Int) -> List<K> fails UnorderedLevel {
  check_level(level)
  var strays = List<K>()
  for node in 0..@keys.size {
    if @forest.group_size(node, level) < least_size { strays.push(@keys.key_at(node)) }
  }

  strays.sort()
  strays
}
