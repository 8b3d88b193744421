part of thresholds

// Proves that the sorted changes add up to the totals at every level, so that each step of a
// profile holds until the next.

spec fn groups_added<Level: Ordered + Owned>(changes: [Change<Level>], level: Level) -> Int {
  changes.sum(change => if change.level <= level { change.effect.groups } else { 0 })
}

spec fn keys_added<Level: Ordered + Owned>(changes: [Change<Level>], level: Level) -> Int {
  changes.sum(change => if change.level <= level { change.effect.keys } else { 0 })
}

// The changes at or below each level add up to its totals.
spec fn Groups.are_changes(self, changes: [Change<Level>], least_size: Int) -> Bool {
  alone = @totals_after([], least_size)
  (every change in changes { change.level == change.level }) and every level: Level {
    if level == level {
      @totals_at(level, least_size)
        == (alone.0 + groups_added(changes, level), alone.1 + keys_added(changes, level))
    }
  }
}

// The same, for the part of the totals that comes from the first nodes.
spec fn Groups.are_changes_up_to(
  self,
  end: Int,
  changes: [Change<Level>],
  least_size: Int,
) -> Bool {
  alone = if least_size <= 1 { end } else { 0 }
  (every change in changes { change.level == change.level })
    and (every level: Level {
      if level == level {
        @forest.large_leaders(end, level, least_size) == alone + groups_added(changes, level)
      }
    })
    and every level: Level {
      if level == level {
        @forest.large_members(end, level, least_size) == alone + keys_added(changes, level)
      }
    }
}

proof fn Groups.totals_are_the_forests(self, least_size: Int) {
  claim every level: Level {
    if level == level {
      @totals_at(level, least_size)
        == (
          @forest.large_leaders(@keys.size, level, least_size),
          @forest.large_members(@keys.size, level, least_size),
        )
    }
  } by {
    @large_nodes_are_large_keys(level, least_size)
  }
}

// The totals once some changes have been made.
spec fn Groups.totals_by(self, changes: [Change<Level>], least_size: Int) -> (Int, Int) {
  alone = @totals_after([], least_size)
  (
    alone.0 + changes.sum(change => change.effect.groups),
    alone.1 + changes.sum(change => change.effect.keys),
  )
}

// Whether a level is at or above just the first so many of the sorted changes.
spec fn splits_at<Level: Ordered + Owned>(changes: [Change<Level>], at: Int, level: Level) -> Bool {
  0 <= at <= changes.size
    and level == level
    and (at == 0 or changes[at - 1].level <= level)
    and (at == changes.size or level < changes[at].level)
}

proof fn Groups.sorted_changes_add_up(
  self,
  unsorted: [Change<Level>],
  changes: [Change<Level>],
  least_size: Int,
) {
  require @are_changes(unsorted, least_size), is_permutation(changes, unsorted)
  require every i in 0..changes.size {
    every j in 0..i { changes[j].level <= changes[i].level }
  }

  claim every at in 0..changes.size + 1 {
    every level: Level {
      if splits_at(changes, at, level) {
        @totals_at(level, least_size) == @totals_by(changes[..at], least_size)
      }
    }
  } by {
    prove every i in 0..at { changes[i].level <= level } by {
      prove changes[i].level == changes[i].level and changes[i].level <= changes[at - 1].level
    }

    prove every i in at..changes.size { level < changes[i].level } by {
      prove changes[i].level == changes[i].level and changes[at].level <= changes[i].level
    }

    only_those_below_count(changes, at, level)
  }
}

proof fn only_those_below_count<Level: Ordered + Owned>(
  changes: [Change<Level>],
  at: Int,
  level: Level,
) {
  require 0 <= at <= changes.size,
    every i, change in changes { (change.level <= level) == (i < at) }
  claim groups_added(changes, level) == changes[..at].sum(change => change.effect.groups)
  claim keys_added(changes, level) == changes[..at].sum(change => change.effect.keys)
}

proof fn Groups.holds_to_equal_level(
  self,
  end: Level,
  equal: Level,
  steps: [ProfileStep<Level>],
  least_size: Int,
) {
  require @holds_until(end, steps, least_size), equal == end
  claim @holds_until(equal, steps, least_size)
}

// The step for the last of some tied changes has the totals of every level up to the next change.
proof fn Groups.holds_to_next_change(
  self,
  changes: [Change<Level>],
  at: Int,
  steps: [ProfileStep<Level>],
  least_size: Int,
) {
  require 0 <= at < changes.size, steps.size > 0, changes[at].level == changes[at].level
  require identical(steps[steps.size - 1].level, changes[at].level)
  require changes.get(at + 1) is not some(next)
    or (next.level == next.level and changes[at].level < next.level)
  require every level: Level {
    if splits_at(changes, at + 1, level) {
      @totals_at(level, least_size) == @totals_after(steps, least_size)
    }
  }

  claim @holds_until(changes.get(at + 1)?.level, steps, least_size)
}

// A level that's at or above just the first so many steps has the totals of the last of them.
internal proof fn Groups.step_holds(
  self,
  steps: [ProfileStep<Level>],
  at: Int,
  level: Level,
  least_size: Int,
) {
  require @is_profile(steps, least_size), 0 <= at <= steps.size, level == level
  require at == 0 or steps[at - 1].level <= level, at == steps.size or not steps[at].level <= level
  claim @totals_at(level, least_size) == @totals_after(steps[..at], least_size)
}
