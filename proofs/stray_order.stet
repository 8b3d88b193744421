part of proved

// Proves that the order of the links changes no answer about strays, in the same way as order.stet.

proof fn same_strays<K: Key + Ordered + Copy + Owned, Level: Ordered + Copy + Owned>(
  one: Groups<K, Level>,
  other: Groups<K, Level>,
  least_size: Int,
) {
  require join_alike(one, other)
  claim every key: K {
    every level: Level {
      one.is_large(key, level, least_size) == other.is_large(key, level, least_size)
    }
  } by {
    same_sizes(one, other, key)
  }
}

spec fn count_alike<K: Key + Ordered + Copy + Owned, Level: Ordered + Copy + Owned>(
  one: Groups<K, Level>,
  other: Groups<K, Level>,
  least_size: Int,
) -> Bool {
  one.key_count() == other.key_count() and every level: Level {
    one.large_group_count(level, least_size) == other.large_group_count(level, least_size)
      and one.large_key_count(level, least_size) == other.large_key_count(level, least_size)
  }
}

proof fn same_totals<K: Key + Ordered + Copy + Owned, Level: Ordered + Copy + Owned>(
  one: Groups<K, Level>,
  other: Groups<K, Level>,
  least_size: Int,
) {
  require join_alike(one, other)
  claim count_alike(one, other, least_size)

  same_counts(one, other)
  same_strays(one, other, least_size)
  keys = other.key_list()
  prove every level: Level {
    one.large_key_count(level, least_size) == other.large_key_count(level, least_size)
  } by {
    permutation_filter(one.key_list(), keys, key => one.is_large(key, level, least_size))
    count_same(
      keys,
      key => one.is_large(key, level, least_size),
      key => other.is_large(key, level, least_size),
    )
  }

  prove every level: Level {
    one.large_group_count(level, least_size) == other.large_group_count(level, least_size)
  } by {
    prove every key in keys {
      lowest_joined(one.links, key, level) == lowest_joined(other.links, key, level)
    } by {
      same_lowest(one, other, key, level)
    }

    permutation_filter(
      one.key_list(),
      keys,
      key => one.is_large(key, level, least_size) and lowest_joined(one.links, key, level) == key,
    )
    count_same(
      keys,
      key => one.is_large(key, level, least_size) and lowest_joined(one.links, key, level) == key,
      key => other.is_large(key, level, least_size)
        and lowest_joined(other.links, key, level) == key,
    )
  }
}

proof fn same_large_groups<K: Key + Ordered + Copy + Owned, Level: Ordered + Copy + Owned>(
  one: Groups<K, Level>,
  other: Groups<K, Level>,
  first: [List<K>],
  second: [List<K>],
  level: Level,
  least_size: Int,
) {
  require join_alike(one, other)
  require one.are_large_groups(first, level, least_size),
    other.are_large_groups(second, level, least_size)
  claim first == second

  same_strays(one, other, least_size)
  prove every group in first { second.has(group) } by {
    is_listed_by_both(one, other, group, second, level)
  }

  // The same goes the other way around.
  prove every group in second { first.has(group) } by {
    is_listed_by_both(other, one, group, first, level)
  }

  same_members_sorted(first, second, (x, y) => x.size > 0 and y.size > 0 and x[0] < y[0])
}

proof fn same_profile<K: Key + Ordered + Copy + Owned, Level: Ordered + Copy + Owned>(
  one: Groups<K, Level>,
  other: Groups<K, Level>,
  first: [ProfileStep<Level>],
  second: [ProfileStep<Level>],
  least_size: Int,
) {
  require count_alike(one, other, least_size),
    one.is_profile(first, least_size),
    other.is_profile(second, least_size)
  claim first == second

  prove every at in 0..min(first.size, second.size) + 1 { first.get(at) == second.get(at) } by {
    same_profile_step(one, other, first, second, least_size, at)
  }

  prove first.get(min(first.size, second.size)) == second.get(min(first.size, second.size))
}

// Both profiles have the same next step, or neither has one.
proof fn same_profile_step<K: Key + Ordered + Copy + Owned, Level: Ordered + Copy + Owned>(
  one: Groups<K, Level>,
  other: Groups<K, Level>,
  first: [ProfileStep<Level>],
  second: [ProfileStep<Level>],
  least_size: Int,
  at: Int,
) {
  require count_alike(one, other, least_size),
    one.is_profile(first, least_size),
    other.is_profile(second, least_size)
  require 0 <= at <= min(first.size, second.size)
  decreases at
  claim first.get(at) == second.get(at)

  if at > 0 {
    same_profile_step(one, other, first, second, least_size, at - 1)
  }

  if at < first.size { has_the_step(one, other, first, second, least_size, at) }
  if at < second.size { has_the_step(other, one, second, first, least_size, at) }
}

// The totals change at a step of one profile, so the other has its next step by then.
proof fn has_the_step<K: Key + Ordered + Copy + Owned, Level: Ordered + Copy + Owned>(
  one: Groups<K, Level>,
  other: Groups<K, Level>,
  first: [ProfileStep<Level>],
  second: [ProfileStep<Level>],
  least_size: Int,
  at: Int,
) {
  require count_alike(one, other, least_size),
    one.is_profile(first, least_size),
    other.is_profile(second, least_size)
  require 0 <= at < first.size, at <= second.size, at == 0 or first[at - 1] == second[at - 1]

  spec level = first[at].level
  claim at < second.size and second[at].level <= level
  claim if second[at].level == level { second[at] == first[at] }

  prove one.holds_until(level, first[..at], least_size)
  prove one.holds_until(first.get(at + 1)?.level, first[..at + 1], least_size)
  one.step_holds(first, at + 1, level, least_size)
  if at == second.size or not second[at].level <= level {
    // The other profile would still have the totals from before this step.
    other.step_holds(second, at, level, least_size)
  } else if second[at].level == level {
    prove other.holds_until(second.get(at + 1)?.level, second[..at + 1], least_size)
  }
}

proof fn same_stretches<K: Key + Ordered + Copy + Owned, Level: Ordered + Copy + Owned>(
  one: Groups<K, Level>,
  other: Groups<K, Level>,
  first: [Stretch<Level>],
  second: [Stretch<Level>],
  count: Int,
  least_size: Int,
) {
  require count_alike(one, other, least_size)
  require one.are_stretches(first, count, least_size),
    other.are_stretches(second, count, least_size)
  claim first == second

  prove every at in 0..min(first.size, second.size) + 1 { first.get(at) == second.get(at) } by {
    same_stretch(one, other, first, second, count, least_size, at)
  }
}

// Both lists have the same next stretch, or neither has one.
proof fn same_stretch<K: Key + Ordered + Copy + Owned, Level: Ordered + Copy + Owned>(
  one: Groups<K, Level>,
  other: Groups<K, Level>,
  first: [Stretch<Level>],
  second: [Stretch<Level>],
  count: Int,
  least_size: Int,
  at: Int,
) {
  require count_alike(one, other, least_size)
  require one.are_stretches(first, count, least_size),
    other.are_stretches(second, count, least_size)
  require 0 <= at <= min(first.size, second.size)
  decreases at
  claim first.get(at) == second.get(at)

  if at > 0 {
    same_stretch(one, other, first, second, count, least_size, at - 1)
  }

  if at < first.size {
    starts_no_later(one, other, first, second, count, least_size, at)
  }

  if at < second.size {
    starts_no_later(other, one, second, first, count, least_size, at)
  }

  if at < first.size {
    ends_no_later(one, other, first[at], second[at], count, least_size)

    // The same goes the other way around.
    ends_no_later(other, one, second[at], first[at], count, least_size)
  }
}

// The second list has to cover the start of the first's next stretch, and hasn't done so yet.
proof fn starts_no_later<K: Key + Ordered + Copy + Owned, Level: Ordered + Copy + Owned>(
  one: Groups<K, Level>,
  other: Groups<K, Level>,
  first: [Stretch<Level>],
  second: [Stretch<Level>],
  count: Int,
  least_size: Int,
  at: Int,
) {
  require count_alike(one, other, least_size)
  require one.are_stretches(first, count, least_size),
    other.are_stretches(second, count, least_size)
  require 0 <= at < first.size, at <= second.size, at == 0 or first[at - 1] == second[at - 1]
  claim at < second.size
    and (second[at].start is not :at(own) or (first[at].start is :at(start) and own <= start))

  prove one.is_unbroken(first[at], count, least_size)

  if first[at].start is :at(start) {
    // That level has the right number of groups, so some stretch of the second list covers it.
    prove start == start and other.large_group_count(start, least_size) == count
    if second.find_where(stretch => stretch.covers(start)) is some(found) {
      if at > 0 { prove other.is_unbroken(second[at - 1], count, least_size) }
      if at < second.size { prove other.is_unbroken(second[at], count, least_size) }
    }
  }
}

proof fn ends_no_later<K: Key + Ordered + Copy + Owned, Level: Ordered + Copy + Owned>(
  one: Groups<K, Level>,
  other: Groups<K, Level>,
  first: Stretch<Level>,
  second: Stretch<Level>,
  count: Int,
  least_size: Int,
) {
  require count_alike(one, other, least_size), first.start == second.start
  require one.is_unbroken(first, count, least_size), other.is_unbroken(second, count, least_size)
  require first.end is not :at(end) or one.large_group_count(end, least_size) != count
  claim if first.end is :at(end) { end == end and second.end is :at(own) and own <= end }
}
