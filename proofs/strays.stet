part of thresholds

// Every member of a listed group is a key, and is joined to as many keys as the list has.
proof fn Groups.member_has_its_size(self, group: [K], key: K, level: Level) {
  require group.size > 0, @has(group[0]), @is_group_of(group, group[0], level), group.has(key)
  claim @has(key) and @joined_count(key, level) == group.size

  prove every other: K {
    joined(@links, key, other, level) == joined(@links, group[0], other, level)
  } by {
    joining.joined_is_an_equivalence(@links, group[0], key, other, level)
  }

  @listed_keys_are_counted(group, key, level)
}

proof fn Groups.large_ones_are_kept(
  self,
  all: [List<K>],
  large: [List<K>],
  level: Level,
  least_size: Int,
) {
  require @are_all_groups(all, level)
  require large == all.filter(group => group.size >= least_size)
  claim @are_large_groups(large, level, least_size)

  prove every group in all {
    every key in group { @has(key) and @joined_count(key, level) == group.size }
  } by {
    @member_has_its_size(group, key, level)
  }
}

internal proof fn Groups.in_one_large_group(
  self,
  large: [List<K>],
  key: K,
  level: Level,
  least_size: Int,
) {
  require @are_large_groups(large, level, least_size)
  claim large.count(group => group.has(key)) == Int(@is_large(key, level, least_size))

  prove every group in large {
    if group.has(key) { lowest_joined(@links, key, level) == group[0] }
  } by {
    @first_is_lowest(group, key, level)
  }

  if large.find_where(group => group.has(key)) is some(at) {
    count_differs_at(large, at, group => group.has(key), _ => false)
  }
}
