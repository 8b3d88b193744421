part of thresholds

// Proves that each key is a stray or in one large group, and that counting the forest's leaders
// gives the totals of the large groups that are listed.

// Every member of a listed group is a key, and is joined to as many keys as the list has.
proof fn Groups.member_has_its_size(self, group: [K], key: K, level: Level) {
  require group.size > 0, @has(group[0]), @is_group_of(group, group[0], level), group.has(key)
  claim @has(key) and @joined_count(key, level) == group.size

  prove every other: K {
    joined(@links, key, other, level) == joined(@links, group[0], other, level)
  } by {
    joining.joined_is_an_equivalence(@links, group[0], key, other, level)
  }

  @listed_keys_are_counted(group, key, level)
}

proof fn Groups.large_ones_are_kept(
  self,
  all: [List<K>],
  large: [List<K>],
  level: Level,
  least_size: Int,
) {
  require @are_all_groups(all, level)
  require large == all.filter(group => group.size >= least_size)
  claim @are_large_groups(large, level, least_size)

  prove every group in all {
    every key in group { @has(key) and @joined_count(key, level) == group.size }
  } by {
    @member_has_its_size(group, key, level)
  }
}

internal proof fn Groups.in_one_large_group(
  self,
  large: [List<K>],
  key: K,
  level: Level,
  least_size: Int,
) {
  require @are_large_groups(large, level, least_size)
  claim large.count(group => group.has(key)) == Int(@is_large(key, level, least_size))

  prove every group in large {
    if group.has(key) { lowest_joined(@links, key, level) == group[0] }
  } by {
    @first_is_lowest(group, key, level)
  }
}

// It makes no difference whether a large group is counted by its leader or by its lowest key.
proof fn Groups.large_nodes_are_large_keys(self, level: Level, least_size: Int) {
  require level == level
  claim @forest.large_members(@keys.size, level, least_size) == @large_key_count(level, least_size)
  claim @forest.large_leaders(@keys.size, level, least_size)
    == @large_group_count(level, least_size)

  keys = @keys.keys()
  prove every node, key in keys {
    @keys.position(key) == node
      and @is_large(key, level, least_size) == (@forest.member_count(node, level) >= least_size)
  } by {
    @counts_agree(key, node)
  }

  prove every node in 0..keys.size { @is_paired(node, level) } by { @pair_up(node, level) }
  count_by_either(
    keys.size,
    node => @forest.member_count(node, level) >= least_size,
    node => @forest.leader_of(node, level),
    node => @lowest_node(node, level),
  )
  prove every node, key in keys {
    (@lowest_node(node, level) == node) == (lowest_joined(@links, key, level) == key)
  }
}

// The node of the lowest key in a node's group.
spec fn Groups.lowest_node(self, node: Int, level: Level) -> Int {
  opaque

  key = @keys.keys().get(node) else return -1
  @keys.position(lowest_joined(@links, key, level)) else -1
}

// A group's leader and its lowest key each lead to the other.
spec fn Groups.is_paired(self, node: Int, level: Level) -> Bool {
  leader = @forest.leader_of(node, level)
  lowest = @lowest_node(node, level)
  0 <= leader < @keys.size
    and 0 <= lowest < @keys.size
    and @forest.leader_of(lowest, level) == leader
    and @lowest_node(leader, level) == lowest
    and @forest.member_count(leader, level) == @forest.member_count(node, level)
    and @forest.member_count(lowest, level) == @forest.member_count(node, level)
}

proof fn Groups.pair_up(self, node: Int, level: Level) {
  require 0 <= node < @keys.size, level == level

  spec key = @keys.keys()[node]
  claim @is_paired(node, level)
  claim (@lowest_node(node, level) == node) == (lowest_joined(@links, key, level) == key)

  @forest.leader_is_a_member(node, level)
  leader = @forest.leader_of(node, level)
  lowest = lowest_joined(@links, key, level)
  joining.lowest_stands_for_its_group(@links, key, lowest, level)
  joining.lowest_stands_for_its_group(@links, key, @keys.keys()[leader], level)
  prove @keys.position(key) == node and @keys.position(@keys.keys()[leader]) == leader
  prove @has(lowest)
  @forest.leader_is_a_member(@lowest_node(node, level), level)
}

// Two ways to choose one member of each group choose as many.
proof fn count_by_either(
  n: Int,
  is_counted: fn(Int) -> Bool,
  one: fn(Int) -> Int,
  other: fn(Int) -> Int,
) {
  require every i in 0..n {
    0 <= one(i) < n
      and 0 <= other(i) < n
      and one(other(i)) == one(i)
      and other(one(i)) == other(i)
      and is_counted(one(i)) == is_counted(i)
      and is_counted(other(i)) == is_counted(i)
  }

  claim range_list(0, n).count(i => is_counted(i) and one(i) == i)
    == range_list(0, n).count(i => is_counted(i) and other(i) == i)

  first = range_list(0, n).filter(i => is_counted(i) and one(i) == i)
  second = range_list(0, n).filter(i => is_counted(i) and other(i) == i)
  prove every i in first { second.has(other(i)) } by {
    is_kept(n, j => is_counted(j) and other(j) == j, other(i))
  }

  prove every i in second { first.has(one(i)) } by {
    is_kept(n, j => is_counted(j) and one(j) == j, one(i))
  }

  pigeonhole(first, i => other(i), second)
  pigeonhole(second, i => one(i), first)
}

proof fn is_kept(n: Int, keeps: fn(Int) -> Bool, i: Int) {
  require 0 <= i < n, keeps(i)
  claim range_list(0, n).filter(keeps).has(i)

  // This is where to find it.
  prove range_list(0, n)[i] == i
}

internal proof fn Groups.large_groups_are_counted(
  self,
  large: [List<K>],
  level: Level,
  least_size: Int,
) {
  require @are_large_groups(large, level, least_size)
  claim large.size == @large_group_count(level, least_size)

  firsts = large.map(group => group[0])
  lowest = @keys.keys()
    .filter(key => @is_large(key, level, least_size) and lowest_joined(@links, key, level) == key)
  prove every group in large {
    every key in group { lowest_joined(@links, key, level) == group[0] }
  } by {
    @first_is_lowest(group, key, level)
  }

  prove every group in large { lowest.has(group[0]) } by { prove group.has(group[0]) }
  prove every key in lowest { firsts.has(key) }

  pigeonhole(firsts, key => key, lowest)
  pigeonhole(lowest, key => key, firsts)
}

internal proof fn Groups.large_keys_are_counted(
  self,
  large: [List<K>],
  level: Level,
  least_size: Int,
) {
  require @are_large_groups(large, level, least_size)
  claim large.sum(group => group.size) == @large_key_count(level, least_size)

  keys = @keys.keys()
  prove every group in large { keys.count(key => group.has(key)) == group.size } by {
    @listed_keys_are_counted(group, group[0], level)
    count_same(keys, key => group.has(key), key => joined(@links, group[0], key, level))
  }

  prove every key in keys {
    large.count(group => group.has(key)) == Int(@is_large(key, level, least_size))
  } by {
    @in_one_large_group(large, key, level, least_size)
  }

  sum_by_rows_or_columns(
    large,
    keys,
    (group, key) => Int(group.has(key)),
    group => group.size,
    key => Int(@is_large(key, level, least_size)),
  )
}
