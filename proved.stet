// Laws that compare several calls. This file is only here for its proofs, and proofs/types.stet
// chooses the types that they're proved for.
//
// A new law has to be named in `use_every_law`, at the end. One that's left out is proved only for
// Int keys and levels, and `stet prove` still passes. Read proofs/README.md before you change a
// proof.

part proofs/types, proofs/order, proofs/stray_order

import time
import ./joining { joined, lowest_joined }
import ./thresholds { Groups, Growth, ProfileStep, Stretch, size_after }

// These two don't mention `joined`, so they'd catch a slip in its definition.
pub proof fn no_link_is_lost<K: Key + Ordered + Copy + Owned, Level: Ordered + Copy + Owned>(
  groups: Groups<K, Level>,
  at: Size,
  level: Level,
) {
  require at < groups.links.size, groups.links[at].level <= level, level == level
  claim groups.are_together(groups.links[at].a, groups.links[at].b, level)

  joining.ends_are_joined(groups.links, at, level)
}

pub proof fn no_link_is_invented<K: Key + Ordered + Copy + Owned, Level: Ordered + Copy + Owned>(
  groups: Groups<K, Level>,
  island: [K],
  a: K,
  b: K,
  level: Level,
) {
  require level == level, joining.is_cut_off(groups.links, island, level)
  require island.has(a), not island.has(b)
  claim not groups.are_together(a, b, level)

  joining.islands_stay_apart(groups.links, island, a, b, level)
}

pub proof fn together_stays_together<K: Key + Ordered + Copy + Owned, Level: Ordered + Copy + Owned>(
  groups: Groups<K, Level>,
  a: K,
  b: K,
  low: Level,
  high: Level,
) {
  require low <= high, low == low, high == high
  claim if groups.are_together(a, b, low) { groups.are_together(a, b, high) }

  joining.higher_levels_join_more(groups.links, a, b, low, high)
}

pub proof fn counts_only_fall<K: Key + Ordered + Copy + Owned, Level: Ordered + Copy + Owned>(
  groups: Groups<K, Level>,
) {
  claim every low: Level {
    every high: Level {
      if low <= high { groups.groups_left(high) <= groups.groups_left(low) }
    }
  } by {
    groups.fewer_groups_higher_up(low, high)
  }
}

pub proof fn sizes_are_those_listed<K: Key + Ordered + Copy + Owned, Level: Ordered + Copy + Owned>(
  groups: Groups<K, Level>,
  key: K,
  level: Level,
) {
  require level == level
  claim groups.group_size(key, level) == groups.group(key, level)?.size
  claim groups.group_count(level) == groups.all_groups(level).size
}

// A cutoff's level lists the number of groups that it says, and every lower one lists too many.
pub proof fn cutoffs_are_those_listed<K: Key + Ordered + Copy + Owned, Level: Ordered + Copy + Owned>(
  groups: Groups<K, Level>,
  count: Int,
  level: Level,
) {
  claim if groups.all_groups(level) returns listed {
    match groups.cutoff(count) {
      :at(lowest) => (listed.size > count) == (level < lowest)
        and if level == lowest { listed.size == count }
      :skipped(lowest, fewer) => fewer < count
        and (if level < lowest { listed.size > count } else { listed.size <= fewer })
        and if level == lowest { listed.size == fewer }
      :below_every_link => count == groups.key_count()
      :out_of_reach => listed.size != count
    }
  }

  counts_only_fall(groups)
}

// Each key is either a stray or in exactly one large group, and nothing else is listed.
pub proof fn no_key_is_lost_or_listed_twice<K: Key + Ordered + Copy + Owned, Level: Ordered + Copy + Owned>(
  groups: Groups<K, Level>,
  key: K,
  level: Level,
  least_size: Int,
) {
  claim if groups.large_groups(level, least_size) returns large
      and groups.strays(level, least_size) returns strays {
    strays.count_of(key) + large.count(group => group.has(key)) == Int(groups.has(key))
  }

  if groups.large_groups(level, least_size) returns large {
    groups.in_one_large_group(large, key, level, least_size)
  }
}

pub proof fn totals_are_those_listed<K: Key + Ordered + Copy + Owned, Level: Ordered + Copy + Owned>(
  groups: Groups<K, Level>,
  level: Level,
  least_size: Int,
) {
  claim if groups.large_groups(level, least_size) returns large {
    groups.totals(level, least_size).groups == large.size
      and groups.totals(level, least_size).keys == large.sum(group => group.size)
  }

  if groups.large_groups(level, least_size) returns large {
    groups.large_groups_are_counted(large, level, least_size)
    groups.large_keys_are_counted(large, level, least_size)
  }
}

// The last step at or below a level has that level's totals. With no such step, each key is alone.
pub proof fn the_profile_has_every_total<K: Key + Ordered + Copy + Owned, Level: Ordered + Copy + Owned>(
  groups: Groups<K, Level>,
  level: Level,
  least_size: Int,
) {
  claim if groups.profile(least_size) returns steps
      and groups.totals(level, least_size) returns totals {
    if steps.last_where(step => step.level <= level) is some(step) {
      totals.groups == step.groups and totals.keys == step.keys
    } else {
      totals.groups == totals.keys == if least_size <= 1 { groups.key_count() } else { 0 }
    }
  }

  if level == level and groups.profile(least_size) returns steps {
    last = steps.find_last_where(step => step.level <= level) else -1
    groups.step_holds(steps, last + 1, level, least_size)
  }
}

// A level is in a stretch exactly when it lists that many large groups.
pub proof fn stretches_are_those_listed<K: Key + Ordered + Copy + Owned, Level: Ordered + Copy + Owned>(
  groups: Groups<K, Level>,
  level: Level,
  count: Int,
  least_size: Int,
) {
  claim if groups.stretches(count, least_size) returns stretches
      and groups.large_groups(level, least_size) returns large {
    (large.size == count) == any stretch in stretches { stretch.covers(level) }
  }

  if groups.large_groups(level, least_size) returns large {
    groups.large_groups_are_counted(large, level, least_size)
  }
}

pub proof fn no_key_becomes_a_stray<K: Key + Ordered + Copy + Owned, Level: Ordered + Copy + Owned>(
  groups: Groups<K, Level>,
  key: K,
  low: Level,
  high: Level,
  least_size: Int,
) {
  require low <= high
  claim if groups.strays(low, least_size) returns below
      and groups.strays(high, least_size) returns above {
    below.has(key) or not above.has(key)
  }

  groups.sizes_only_grow(key, low, high)
}

pub proof fn a_key_is_a_stray_until_its_level<K: Key + Ordered + Copy + Owned, Level: Ordered + Copy + Owned>(
  groups: Groups<K, Level>,
  key: K,
  level: Level,
  least_size: Int,
) {
  claim if groups.strays(level, least_size) returns strays {
    strays.has(key) == match groups.large_from(key, least_size) {
      :at(lowest) => level < lowest
      :never => true
      :always | :unknown_key => false
    }
  }
}

// A group's original is one of its keys, and every key in the group gets the same one.
pub proof fn a_group_has_one_original<K: Key + Ordered + Copy + Owned, Level: Ordered + Copy + Owned>(
  groups: Groups<K, Level>,
  key: K,
  other: K,
  level: Level,
) {
  claim if groups.group(key, level) returns some(group)
      and groups.original(key, level) returns found {
    found is some(original) and group.has(original)
  }

  claim if groups.original(key, level) returns some(first)
      and groups.original(other, level) returns second {
    groups.are_together(key, other, level) == (second == first)
  }
}

// A merged group's original was already the original of one of the groups that it's made of.
pub proof fn no_copy_becomes_an_original<K: Key + Ordered + Copy + Owned, Level: Ordered + Copy + Owned>(
  groups: Groups<K, Level>,
  key: K,
  low: Level,
  high: Level,
) {
  require low <= high
  claim if groups.original(key, high) returns some(above)
      and groups.original(above, low) returns below {
    groups.are_together(key, above, high) and below == above
  }

  if groups.original(key, high) returns some(above)
      and groups.original(above, low) returns some(below) {
    joining.higher_levels_join_more(groups.links, above, below, low, high)
  }
}

// The links may also be repeated or turned around, and the seeds may differ.
pub spec fn differ_only_in_order<K: Key + Ordered + Copy + Owned, Level: Ordered + Copy + Owned>(
  one: Groups<K, Level>,
  other: Groups<K, Level>,
) -> Bool {
  (every key: K { one.has(key) == other.has(key) })
    and joining.are_among(one.links, other.links)
    and joining.are_among(other.links, one.links)
}

// A level may be spelled 0.0 in one answer and -0.0 in the other.
pub proof fn arrival_order_is_ignored<K: Key + Ordered + Copy + Owned, Level: Ordered + Copy + Owned>(
  one: Groups<K, Level>,
  other: Groups<K, Level>,
  a: K,
  b: K,
  level: Level,
  count: Int,
) {
  require differ_only_in_order(one, other), level == level
  claim one.key_count() == other.key_count()
  claim one.are_together(a, b, level) == other.are_together(a, b, level)
  claim one.meeting(a, b) == other.meeting(a, b)
  claim one.group_size(a, level) == other.group_size(a, level)
  claim one.group_count(level) == other.group_count(level)
  claim one.cutoff(count) == other.cutoff(count)

  same_joins(one, other)
  same_counts(one, other)
  same_sizes(one, other, a)
  counts_only_fall(one)
  if one.meeting(a, b) is :at(met) { prove joined(other.links, a, b, met) }
  if other.meeting(a, b) is :at(met) { prove joined(one.links, a, b, met) }
}

// These calls return unless they run out of memory.
pub proof fn arrival_order_is_ignored_in_lists<K: Key + Ordered + Copy + Owned, Level: Ordered + Copy + Owned>(
  one: Groups<K, Level>,
  other: Groups<K, Level>,
  key: K,
  level: Level,
) {
  require differ_only_in_order(one, other)
  claim if one.group(key, level) returns first and other.group(key, level) returns second {
    first == second
  }

  claim if one.all_groups(level) returns first and other.all_groups(level) returns second {
    first == second
  }

  claim if one.growth(key) returns first and other.growth(key) returns second { first == second }

  same_joins(one, other)
  same_sizes(one, other, key)
  if one.group(key, level) returns some(first) and other.group(key, level) returns some(second) {
    same_group(one, other, first, second, key, level)
  }

  if one.all_groups(level) returns first and other.all_groups(level) returns second {
    same_groups(one, other, first, second, level)
  }

  if one.growth(key) returns some(first) and other.growth(key) returns some(second) {
    same_growth(one, other, first, second, key)
  }
}

pub proof fn arrival_order_is_ignored_for_strays<K: Key + Ordered + Copy + Owned, Level: Ordered + Copy + Owned>(
  one: Groups<K, Level>,
  other: Groups<K, Level>,
  key: K,
  level: Level,
  least_size: Int,
) {
  require differ_only_in_order(one, other), level == level
  claim one.totals(level, least_size) == other.totals(level, least_size)
  claim one.large_from(key, least_size) == other.large_from(key, least_size)
  claim if one.strays(level, least_size) returns first
      and other.strays(level, least_size) returns second {
    first == second
  }

  claim if one.large_groups(level, least_size) returns first
      and other.large_groups(level, least_size) returns second {
    first == second
  }

  same_joins(one, other)
  same_strays(one, other, least_size)
  same_totals(one, other, least_size)
  if one.large_from(key, least_size) is :at(lowest) {
    prove other.is_large(key, lowest, least_size)
  }

  if other.large_from(key, least_size) is :at(lowest) {
    prove one.is_large(key, lowest, least_size)
  }

  if one.strays(level, least_size) returns first
      and other.strays(level, least_size) returns second {
    permutation_sorted(first, second, (x, y) => x < y)
  }

  if one.large_groups(level, least_size) returns first
      and other.large_groups(level, least_size) returns second {
    same_large_groups(one, other, first, second, level, least_size)
  }
}

pub proof fn arrival_order_is_ignored_across_levels<K: Key + Ordered + Copy + Owned, Level: Ordered + Copy + Owned>(
  one: Groups<K, Level>,
  other: Groups<K, Level>,
  count: Int,
  least_size: Int,
) {
  require differ_only_in_order(one, other)
  claim if one.profile(least_size) returns first and other.profile(least_size) returns second {
    first == second
  }

  claim if one.stretches(count, least_size) returns first
      and other.stretches(count, least_size) returns second {
    first == second
  }

  same_joins(one, other)
  same_totals(one, other, least_size)
  if one.profile(least_size) returns first and other.profile(least_size) returns second {
    same_profile(one, other, first, second, least_size)
  }

  if one.stretches(count, least_size) returns first
      and other.stretches(count, least_size) returns second {
    same_stretches(one, other, first, second, count, least_size)
  }
}

// Only the order of the calls of `add` matters, and not where the links come among them.
pub proof fn arrival_order_is_ignored_for_originals<K: Key + Ordered + Copy + Owned, Level: Ordered + Copy + Owned>(
  one: Groups<K, Level>,
  other: Groups<K, Level>,
  key: K,
  level: Level,
) {
  require differ_only_in_order(one, other), one.has_same_places(other)
  claim if one.original(key, level) returns first and other.original(key, level) returns second {
    first == second
  }

  same_joins(one, other)
}

// Naming a law here has it proved for the caller's types, and for all arguments, not just these.
proof fn use_every_law<K: Key + Ordered + Copy + Owned, Level: Ordered + Copy + Owned>(
  one: Groups<K, Level>,
  other: Groups<K, Level>,
  island: [K],
  a: K,
  b: K,
  level: Level,
) {
  // This comment keeps `stet prove --prune` from removing the block.
  if level == level {
    if one.links.size > 0 and one.links[0].level <= level { no_link_is_lost(one, 0, level) }
    if joining.is_cut_off(one.links, island, level) and island.has(a) and not island.has(b) {
      no_link_is_invented(one, island, a, b, level)
    }

    together_stays_together(one, a, b, level, level)
    counts_only_fall(one)
    sizes_are_those_listed(one, a, level)
    cutoffs_are_those_listed(one, 1, level)
    no_key_is_lost_or_listed_twice(one, a, level, 2)
    totals_are_those_listed(one, level, 2)
    the_profile_has_every_total(one, level, 2)
    stretches_are_those_listed(one, level, 1, 2)
    no_key_becomes_a_stray(one, a, level, level, 2)
    a_key_is_a_stray_until_its_level(one, a, level, 2)
    a_group_has_one_original(one, a, b, level)
    no_copy_becomes_an_original(one, a, level, level)
    if differ_only_in_order(one, other) {
      arrival_order_is_ignored(one, other, a, b, level, 1)
      arrival_order_is_ignored_in_lists(one, other, a, level)
      arrival_order_is_ignored_for_strays(one, other, a, level, 2)
      arrival_order_is_ignored_across_levels(one, other, 1, 2)
      if one.has_same_places(other) { arrival_order_is_ignored_for_originals(one, other, a, level) }
    }
  }
}
