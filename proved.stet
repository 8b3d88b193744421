// Laws that compare several calls. This file is only here for its proofs, which are checked for
// text keys with float levels.
import time
import ./joining
import ./thresholds { Groups }

pub type Places = Groups<Text, F64>

pub proof fn together_stays_together(groups: Places, a: Text, b: Text, low: F64, high: F64) {
  require low <= high
  claim if groups.are_together(a, b, low) { groups.are_together(a, b, high) }

  joining.higher_levels_join_more(groups.links, a, b, low, high)
}

pub proof fn sizes_are_those_listed(groups: Places, key: Text, level: F64) {
  require level == level
  claim groups.group_size(key, level) == groups.group(key, level)?.size
  claim groups.group_count(level) == groups.all_groups(level).size
}

// A cutoff's level lists the number of groups that it says, and every lower one lists too many.
pub proof fn cutoffs_are_those_listed(groups: Places, count: Int, level: F64) {
  claim if groups.all_groups(level) returns listed {
    match groups.cutoff(count) {
      :at(lowest) => (listed.size > count) == (level < lowest)
        and if level == lowest { listed.size == count }
      :skipped(lowest, fewer) => fewer < count
        and (if level < lowest { listed.size > count } else { listed.size <= fewer })
        and if level == lowest { listed.size == fewer }
      :below_every_link => count == groups.key_count()
      :out_of_reach => listed.size != count
    }
  }

  prove every lowest: F64 {
    (if lowest <= level { groups.groups_left(level) <= groups.groups_left(lowest) })
      and if level <= lowest { groups.groups_left(lowest) <= groups.groups_left(level) }
  } by {
    groups.counts_only_fall(lowest, level)
    groups.counts_only_fall(level, lowest)
  }
}

// The links may also be repeated or turned around, and the seeds may differ.
pub proof fn arrival_order_is_ignored(one: Places, other: Places, a: Text, b: Text, level: F64) {
  require every key: Text { one.has(key) == other.has(key) }
  require joining.are_among(one.links, other.links), joining.are_among(other.links, one.links)
  require level == level
  claim one.are_together(a, b, level) == other.are_together(a, b, level)
  claim one.meeting(a, b) == other.meeting(a, b)

  prove every cut: F64 {
    joining.joined(one.links, a, b, cut) == joining.joined(other.links, a, b, cut)
  } by {
    // Each list of links joins all that the other does.
    joining.more_links_join_more(one.links, other.links, a, b, cut)
    joining.more_links_join_more(other.links, one.links, a, b, cut)
  }
}

// A generic function is proved only for the types that something calls it with. These have each one
// proved for floats, dates and pairs, as it is for Ints.
pub fn use_floats(seed: u64, a: Text, b: Text, level: F64, count: Int) {
  call_everything(seed, a, b, level, count)
}

pub fn use_dates(seed: u64, a: Text, b: Text, level: time.Date, count: Int) {
  call_everything(seed, a, b, level, count)
}

// A pair that holds a NaN isn't equal to itself, but unlike a NaN, it's still above some levels.
pub fn use_pairs(seed: u64, a: Text, b: Text, level: (Int, F64), count: Int) {
  call_everything(seed, a, b, level, count)
}

fn call_everything<Level: Ordered + Copy + Owned>(
  seed: u64,
  a: Text,
  b: Text,
  level: Level,
  count: Int,
) {
  var groups = Groups<Text, Level>.new(seed)
  groups.add(a)
  _ = groups.link(a, b, level)
  _ = (groups.are_together(a, b, level), groups.meeting(a, b))
  _ = (groups.group(a, level), groups.group_size(a, level), groups.growth(a))
  _ = (groups.all_groups(level), groups.group_count(level), groups.cutoff(count))
}
