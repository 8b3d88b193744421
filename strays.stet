// Questions about just the groups that are big enough to matter.
//
// At a level, a group is large if it has at least `least_size` keys, and every other key is a
// stray. Every group has a key, so a least size below 1 acts as 1.

part of thresholds

// How many large groups there are, and how many keys they hold.
pub data Totals { groups: Size, keys: Size }

// When a key stops being a stray.
pub type LargeFrom<Level: Owned> =
  | at(Level)    // Its group is large from this level up, and it's a stray below it.
  | always       // The least size is 1 or less, so it's large even when it's alone.
  | never        // It's a stray at every level.
  | unknown_key  // It was never added.

// Returns the large groups at a level, in the order that `all_groups` has them.
pub fn Groups.large_groups(self, level: Level, least_size: Int) -> List<List<K>>
    fails UnorderedLevel {
  var groups = @all_groups(level)
  groups.retain(group => group.size >= least_size)
  groups
}

// Returns the keys that are in no large group at a level, in ascending order.
pub fn Groups.strays(self, level: Level, least_size: Int) -> List<K> fails UnorderedLevel {
  check_level(level)
  var strays = List<K>()
  for node in 0..@keys.size {
    if @forest.group_size(node, level) < least_size { strays.push(@keys.key_at(node)) }
  }

  strays.sort()
  strays
}

// Counts the large groups at a level and their keys, without listing them.
pub fn Groups.totals(self, level: Level, least_size: Int) -> Totals fails UnorderedLevel {
  check_level(level)
  var totals = Totals { groups: 0, keys: 0 }
  for node in 0..@keys.size {
    if not @forest.is_leader(node, level) { continue }
    size = @forest.group_size(node, level)
    if size >= least_size {
      totals = Totals { groups: totals.groups + 1, keys: totals.keys + size }
    }
  }

  totals
}

// Returns the lowest level at which a key's group is large.
pub fn Groups.large_from(self, key: K, least_size: Int) -> LargeFrom<Level> {
  node = @keys.position(key) else return :unknown_key
  if least_size <= 1 { return :always }
  if least_size > @keys.size { return :never }
  if @forest.level_with_more_than(node, least_size - 1) is some(level) {
    :at(level)
  } else {
    :never
  }
}
