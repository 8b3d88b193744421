// Laws that compare several calls. This file is only here for its proofs, which are checked for
// text keys with float levels.

part proofs/order

import time
import ./joining { joined, lowest_joined }
import ./thresholds { Groups, Growth, size_after }

pub type Places = Groups<Text, F64>

// These two don't mention `joined`, so they'd catch a slip in its definition.
pub proof fn no_link_is_lost(groups: Places, at: Size, level: F64) {
  require at < groups.links.size, groups.links[at].level <= level
  claim groups.are_together(groups.links[at].a, groups.links[at].b, level)

  joining.ends_are_joined(groups.links, at, level)
}

pub proof fn no_link_is_invented(groups: Places, island: [Text], a: Text, b: Text, level: F64) {
  require level == level, joining.is_cut_off(groups.links, island, level)
  require island.has(a), not island.has(b)
  claim not groups.are_together(a, b, level)

  joining.islands_stay_apart(groups.links, island, a, b, level)
}

pub proof fn together_stays_together(groups: Places, a: Text, b: Text, low: F64, high: F64) {
  require low <= high
  claim if groups.are_together(a, b, low) { groups.are_together(a, b, high) }

  joining.higher_levels_join_more(groups.links, a, b, low, high)
}

pub proof fn counts_only_fall(groups: Places) {
  claim every low: F64 {
    every high: F64 {
      if low <= high { groups.groups_left(high) <= groups.groups_left(low) }
    }
  } by {
    groups.fewer_groups_higher_up(low, high)
  }
}

pub proof fn sizes_are_those_listed(groups: Places, key: Text, level: F64) {
  require level == level
  claim groups.group_size(key, level) == groups.group(key, level)?.size
  claim groups.group_count(level) == groups.all_groups(level).size
}

// A cutoff's level lists the number of groups that it says, and every lower one lists too many.
pub proof fn cutoffs_are_those_listed(groups: Places, count: Int, level: F64) {
  claim if groups.all_groups(level) returns listed {
    match groups.cutoff(count) {
      :at(lowest) => (listed.size > count) == (level < lowest)
        and if level == lowest { listed.size == count }
      :skipped(lowest, fewer) => fewer < count
        and (if level < lowest { listed.size > count } else { listed.size <= fewer })
        and if level == lowest { listed.size == fewer }
      :below_every_link => count == groups.key_count()
      :out_of_reach => listed.size != count
    }
  }

  counts_only_fall(groups)
}

// The links may also be repeated or turned around, and the seeds may differ.
pub spec fn differ_only_in_order(one: Places, other: Places) -> Bool {
  (every key: Text { one.has(key) == other.has(key) })
    and joining.are_among(one.links, other.links)
    and joining.are_among(other.links, one.links)
}

// A level may be spelled 0.0 in one answer and -0.0 in the other.
pub proof fn arrival_order_is_ignored(
  one: Places,
  other: Places,
  a: Text,
  b: Text,
  level: F64,
  count: Int,
) {
  require differ_only_in_order(one, other), level == level
  claim one.key_count() == other.key_count()
  claim one.are_together(a, b, level) == other.are_together(a, b, level)
  claim one.meeting(a, b) == other.meeting(a, b)
  claim one.group_size(a, level) == other.group_size(a, level)
  claim one.group_count(level) == other.group_count(level)
  claim one.cutoff(count) == other.cutoff(count)

  same_joins(one, other)
  same_counts(one, other)
  same_sizes(one, other, a)
  counts_only_fall(one)
}

// These calls return unless they run out of memory.
pub proof fn arrival_order_is_ignored_in_lists(one: Places, other: Places, key: Text, level: F64) {
  require differ_only_in_order(one, other)
  claim if one.group(key, level) returns first and other.group(key, level) returns second {
    first == second
  }

  claim if one.all_groups(level) returns first and other.all_groups(level) returns second {
    first == second
  }

  claim if one.growth(key) returns first and other.growth(key) returns second { first == second }

  same_joins(one, other)
  same_sizes(one, other, key)
  if one.group(key, level) returns some(first) and other.group(key, level) returns some(second) {
    same_group(one, other, first, second, key, level)
  }

  if one.all_groups(level) returns first and other.all_groups(level) returns second {
    same_groups(one, other, first, second, level)
  }

  if one.growth(key) returns some(first) and other.growth(key) returns some(second) {
    same_growth(one, other, first, second, key)
  }
}

// A generic function is proved only for the types that something calls it with. These have each one
// proved for floats, dates and pairs, as it is for Ints.
pub fn use_floats(seed: u64, a: Text, b: Text, level: F64, count: Int) {
  call_everything(seed, a, b, level, count)
}

pub fn use_dates(seed: u64, a: Text, b: Text, level: time.Date, count: Int) {
  call_everything(seed, a, b, level, count)
}

// A pair that holds a NaN isn't equal to itself, but unlike a NaN, it's still above some levels.
pub fn use_pairs(seed: u64, a: Text, b: Text, level: (Int, F64), count: Int) {
  call_everything(seed, a, b, level, count)
}

fn call_everything<Level: Ordered + Copy + Owned>(
  seed: u64,
  a: Text,
  b: Text,
  level: Level,
  count: Int,
) {
  var groups = Groups<Text, Level>.new(seed)
  groups.add(a)
  _ = groups.link(a, b, level)
  _ = (groups.are_together(a, b, level), groups.meeting(a, b))
  _ = (groups.group(a, level), groups.group_size(a, level), groups.growth(a))
  _ = (groups.all_groups(level), groups.group_count(level), groups.cutoff(count))
}
