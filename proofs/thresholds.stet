part of thresholds

// Proves that the forest's groups of nodes, once they're turned into sorted keys, are the groups
// that the links join, with the same sizes and count.

proof fn keys_of_nodes<K: Key + Copy + Owned>(map: Map<K, ()>, nodes: [Size], keys: [K], key: K) {
  require keys.size == nodes.size,
    every i, node in nodes { node < map.size and keys[i] == map.key_at(node) }
  decreases nodes.size
  claim keys.count_of(key) == if map.position(key) is some(node) { nodes.count_of(node) } else { 0 }

  if nodes.size > 0 {
    keys_of_nodes(map, nodes[..nodes.size - 1], keys[..keys.size - 1], key)
  }
}

// A sort only promises an order if `<` is one. For keys such as lists of text, that has to be said.
proof fn can_be_sorted<K: Key + Ordered + Owned>(keys: [K]) {
  claim is_strict_weak_order(keys, (a, b) => a < b)
}

proof fn keys_once<K: Key + Copy + Owned>(map: Map<K, ()>, keys: [K]) {
  require is_permutation(keys, map.keys())
  claim every key: K { keys.count_of(key) == Int(map.has(key)) } by {
    permutation_count_of(keys, map.keys(), key)
  }

  claim every key in keys { map.has(key) }
}

proof fn Groups.led_by(self, keys: [K], leader: Size?, level: Level, group: [K]) {
  require every key: K { keys.count_of(key) == Int(@has(key)) }
  require every key in keys { @has(key) }
  require every i in 0..keys.size {
    every j in 0..i { keys[j] <= keys[i] }
  }

  require group.size > 0, group == keys.filter(key => @leader(key, level) == leader)
  claim @has(group[0])
    and @leader(group[0], level) == leader
    and @is_group_of(group, group[0], level)
}

proof fn Groups.counts_agree(self, key: K, node: Int) {
  require @keys.position(key) == node
  claim every level: Level {
    @joined_count(key, level) == @forest.member_count(node, level)
  } by {
    prove every i, other in @keys.keys() {
      @keys.position(other) == i
        and joined(@links, key, other, level) == @forest.are_together(node, i, level)
    }
  }
}

spec fn is_ascending<K: Ordered + Owned>(keys: [K]) -> Bool {
  every i in 0..keys.size {
    every j in 0..i { keys[j] < keys[i] }
  }
}

spec fn is_grouped<K: Key + Ordered + Copy + Owned>(
  groups: Map<Size?, Group<K>>,
  keys: [K],
  leader_of: fn(K) -> Size?,
) -> Bool {
  (every key in keys { groups.has(leader_of(key)) })
    and (every leader, group in groups {
      group.size > 0 and group == keys.filter(key => leader_of(key) == leader)
    })
    and every i in 0..groups.size {
      every j in 0..i { groups.value_at(j)[0] < groups.value_at(i)[0] }
    }
}

proof fn first_is_least<K: Key + Ordered + Owned>(keys: [K], at: Int) {
  require 0 <= at < keys.size, every i in 1..keys.size { keys[i - 1] <= keys[i] }
  decreases at
  claim keys[0] <= keys[at]

  if at > 0 { first_is_least(keys, at - 1) }
}

// A group begins with its lowest key.
internal proof fn Groups.first_is_lowest(self, group: [K], key: K, level: Level) {
  require group.size > 0, @is_group_of(group, group[0], level), group.has(key)
  claim lowest_joined(@links, key, level) == group[0]

  lowest = lowest_joined(@links, group[0], level)
  joining.lowest_stands_for_its_group(@links, group[0], key, level)
  joining.lowest_stands_for_its_group(@links, group[0], lowest, level)
  prove group.has(lowest)
  prove every at in 0..group.size { group[0] <= group[at] } by { first_is_least(group, at) }
}

proof fn Groups.listed_groups_are_counted(self, groups: [List<K>], level: Level) {
  require @are_all_groups(groups, level)
  claim groups.size == @groups_left(level)

  keys = @keys.keys()
  firsts = groups.map(group => group[0])
  lowest = keys.filter(key => lowest_joined(@links, key, level) == key)
  joining.merges_leave_the_groups(@links, keys, level)
  prove every group in groups {
    every key in group { lowest_joined(@links, key, level) == group[0] }
  } by {
    @first_is_lowest(group, key, level)
  }

  prove every key in firsts { lowest.has(key) }
  prove every key in lowest { firsts.has(key) }
  pigeonhole(firsts, key => key, lowest)
  pigeonhole(lowest, key => key, firsts)
}

proof fn Groups.listed_keys_are_counted(self, group: [K], key: K, level: Level) {
  require @has(key), @is_group_of(group, key, level)
  claim group.size == @joined_count(key, level)

  members = @keys.keys().filter(other => joined(@links, key, other, level))
  prove every other: K { @keys.keys().count_of(other) == Int(@has(other)) }
  prove every other: K { members.count_of(other) == group.count_of(other) }
  permutation_size(group, members)
}

internal proof fn Groups.fewer_groups_higher_up(self, low: Level, high: Level) {
  claim if low <= high { @groups_left(high) <= @groups_left(low) }

  keys = @keys.keys()
  joining.merges_leave_the_groups(@links, keys, low)
  joining.merges_leave_the_groups(@links, keys, high)
  if low <= high {
    prove every key in keys {
      if lowest_joined(@links, key, high) == key { lowest_joined(@links, key, low) == key }
    } by {
      lowest = lowest_joined(@links, key, low)
      joining.lowest_stands_for_its_group(@links, key, lowest, low)
      joining.higher_levels_join_more(@links, key, lowest, low, high)
      joining.lowest_stands_for_its_group(@links, lowest, key, high)
      joining.lowest_stands_for_its_group(@links, key, lowest, high)
    }
  }
}

internal spec fn Groups.key_list(self) -> [K] {
  claim every key: K { result.count_of(key) == Int(@has(key)) }
  claim result.all_distinct(key => key) and result.size == @key_count()

  @keys.keys()
}

internal proof fn Groups.sizes_only_grow(self, key: K, low: Level, high: Level) {
  require low <= high
  claim @joined_count(key, low) <= @joined_count(key, high)

  prove every other in @keys.keys() {
    if joined(@links, key, other, low) { joined(@links, key, other, high) }
  } by {
    joining.higher_levels_join_more(@links, key, other, low, high)
  }
}
