part of proved

// Proves that the order of the links changes no group, size, count or growth. Each call's claims
// leave room for just one answer, and depend only on which keys are joined.

spec fn join_alike<K: Key + Ordered + Copy + Owned, Level: Ordered + Copy + Owned>(
  one: Groups<K, Level>,
  other: Groups<K, Level>,
) -> Bool {
  (every key: K { one.has(key) == other.has(key) }) and every x: K {
    every y: K {
      every cut: Level {
        joined(one.links, x, y, cut) == joined(other.links, x, y, cut)
      }
    }
  }
}

proof fn same_joins<K: Key + Ordered + Copy + Owned, Level: Ordered + Copy + Owned>(
  one: Groups<K, Level>,
  other: Groups<K, Level>,
) {
  require differ_only_in_order(one, other)
  claim join_alike(one, other)

  prove every x: K {
    every y: K {
      every cut: Level {
        joined(one.links, x, y, cut) == joined(other.links, x, y, cut)
      }
    }
  } by {
    // Each list of links joins all that the other does.
    joining.more_links_join_more(one.links, other.links, x, y, cut)
    joining.more_links_join_more(other.links, one.links, x, y, cut)
  }
}

proof fn same_lowest<K: Key + Ordered + Copy + Owned, Level: Ordered + Copy + Owned>(
  one: Groups<K, Level>,
  other: Groups<K, Level>,
  key: K,
  level: Level,
) {
  require join_alike(one, other)

  spec first = lowest_joined(one.links, key, level)
  spec second = lowest_joined(other.links, key, level)
  claim first == second

  joining.lowest_stands_for_its_group(one.links, key, first, level)
  joining.lowest_stands_for_its_group(other.links, key, second, level)
  joining.lowest_stands_for_its_group(one.links, key, second, level)
  joining.lowest_stands_for_its_group(other.links, key, first, level)
  joining.lowest_stands_for_its_group(one.links, second, key, level)
  joining.lowest_stands_for_its_group(other.links, first, key, level)
}

proof fn same_counts<K: Key + Ordered + Copy + Owned, Level: Ordered + Copy + Owned>(
  one: Groups<K, Level>,
  other: Groups<K, Level>,
) {
  require join_alike(one, other)
  claim one.key_count() == other.key_count()
  claim every level: Level { one.groups_left(level) == other.groups_left(level) } by {
    keys = one.key_list()
    joining.merges_leave_the_groups(one.links, keys, level)
    joining.merges_leave_the_groups(other.links, keys, level)
    prove every key in keys {
      lowest_joined(one.links, key, level) == lowest_joined(other.links, key, level)
    } by {
      same_lowest(one, other, key, level)
    }
  }

  permutation_size(one.key_list(), other.key_list())
}

proof fn same_sizes<K: Key + Ordered + Copy + Owned, Level: Ordered + Copy + Owned>(
  one: Groups<K, Level>,
  other: Groups<K, Level>,
  key: K,
) {
  require join_alike(one, other)
  claim every level: Level {
    one.joined_count(key, level) == other.joined_count(key, level)
  } by {
    permutation_filter(
      one.key_list(),
      other.key_list(),
      each => joined(one.links, key, each, level),
    )
    count_same(
      other.key_list(),
      each => joined(one.links, key, each, level),
      each => joined(other.links, key, each, level),
    )
  }
}

proof fn same_group<K: Key + Ordered + Copy + Owned, Level: Ordered + Copy + Owned>(
  one: Groups<K, Level>,
  other: Groups<K, Level>,
  first: [K],
  second: [K],
  key: K,
  level: Level,
) {
  require join_alike(one, other)
  require one.is_group_of(first, key, level), other.is_group_of(second, key, level)
  claim first == second

  permutation_sorted(first, second, (x, y) => x < y)
}

proof fn same_groups<K: Key + Ordered + Copy + Owned, Level: Ordered + Copy + Owned>(
  one: Groups<K, Level>,
  other: Groups<K, Level>,
  first: [List<K>],
  second: [List<K>],
  level: Level,
) {
  require join_alike(one, other)
  require one.are_all_groups(first, level), other.are_all_groups(second, level)
  claim first == second

  prove every group in first { second.has(group) } by {
    is_listed_by_both(one, other, group, second, level)
  }

  // The same goes the other way around.
  prove every group in second { first.has(group) } by {
    is_listed_by_both(other, one, group, first, level)
  }

  same_members_sorted(first, second, (x, y) => x.size > 0 and y.size > 0 and x[0] < y[0])
}

proof fn is_listed_by_both<K: Key + Ordered + Copy + Owned, Level: Ordered + Copy + Owned>(
  one: Groups<K, Level>,
  other: Groups<K, Level>,
  group: List<K>,
  groups: [List<K>],
  level: Level,
) {
  require group.size > 0, one.is_group_of(group, group[0], level)
  require join_alike(one, other), any each in groups { each.has(group[0]) }
  require every each in groups { each.size > 0 and other.is_group_of(each, each[0], level) }
  claim groups.has(group)

  if groups.first_where(each => each.has(group[0])) is some(found) {
    one.first_is_lowest(group, group[0], level)
    other.first_is_lowest(found, group[0], level)
    same_lowest(one, other, group[0], level)
    same_group(one, other, group, found, group[0], level)
  }
}

spec fn is_whole_growth<K: Key + Ordered + Copy + Owned, Level: Ordered + Copy + Owned>(
  groups: Groups<K, Level>,
  key: K,
  steps: [Growth<Level>],
) -> Bool {
  groups.is_growth_so_far(key, steps)
    and every level: Level { groups.joined_count(key, level) <= size_after(steps) }
}

proof fn same_growth<K: Key + Ordered + Copy + Owned, Level: Ordered + Copy + Owned>(
  one: Groups<K, Level>,
  other: Groups<K, Level>,
  first: [Growth<Level>],
  second: [Growth<Level>],
  key: K,
) {
  require every level: Level {
    one.joined_count(key, level) == other.joined_count(key, level)
  }

  require is_whole_growth(one, key, first), is_whole_growth(other, key, second)
  claim first == second

  prove every at in 0..min(first.size, second.size) { first[at] == second[at] } by {
    same_step(one, other, first, second, key, at)
  }
}

proof fn same_step<K: Key + Ordered + Copy + Owned, Level: Ordered + Copy + Owned>(
  one: Groups<K, Level>,
  other: Groups<K, Level>,
  first: [Growth<Level>],
  second: [Growth<Level>],
  key: K,
  at: Int,
) {
  require every level: Level {
    one.joined_count(key, level) == other.joined_count(key, level)
  }

  require one.is_growth_so_far(key, first), other.is_growth_so_far(key, second)
  require 0 <= at < min(first.size, second.size)
  decreases at
  claim first[at] == second[at]

  if at > 0 { same_step(one, other, first, second, key, at - 1) }

  // The two levels are equal, though one may be 0.0 and the other -0.0.
  one.sizes_only_grow(key, first[at].level, second[at].level)
  one.sizes_only_grow(key, second[at].level, first[at].level)
}
