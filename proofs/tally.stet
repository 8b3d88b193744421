part of tally

spec fn Branch.is_ordered(self) -> Bool {
  @weight > 0
    and @key == @key
    and (every key: K {
      if @left.weight_of(key) > 0 { key < @key }
    })
    and every key: K {
      if @right.weight_of(key) > 0 { @key < key }
    }
}

// Valid, except that the root's total may be stale.
spec fn Tally.is_valid_below(self) -> Bool {
  branch = @root else return true
  branch.left.is_valid() and branch.right.is_valid() and branch.is_ordered()
}

spec fn Tally.is_same(self, before: Tally<K>) -> Bool {
  @total()
      == (if before.root is some(branch) {
        branch.left.total() + branch.weight + branch.right.total()
      } else {
        0
      })
    and (every key: K { @weight_of(key) == before.weight_of(key) })
    and every limit: K { @sum_up_to(limit) == before.sum_up_to(limit) }
}

proof fn sum_bounds<K: Ordered + Copy + Owned>(tally: Tally<K>, limit: K) {
  require tally.is_valid()

  about tally.sum_up_to(limit)
  claim tally.sum_up_to(limit) <= tally.total()
  claim if every key: K {
    if tally.weight_of(key) > 0 { key <= limit }
  } {
    tally.sum_up_to(limit) == tally.total()
  }

  claim if every key: K {
    if tally.weight_of(key) > 0 { not key <= limit }
  } {
    tally.sum_up_to(limit) == 0
  }

  if tally.root is some(branch) {
    sum_bounds(branch.left, limit)
    sum_bounds(branch.right, limit)
    prove tally.weight_of(branch.key) > 0
    prove every key: K {
      tally.weight_of(key) >= branch.left.weight_of(key) + branch.right.weight_of(key)
    }
  }
}

// A running total only needs one side of a branch.
spec fn Branch.splits_at(self, limit: K) -> Bool {
  @left.sum_up_to(limit) <= @left.total()
    and if @key <= limit {
      @left.sum_up_to(limit) == @left.total()
    } else {
      @right.sum_up_to(limit) == 0
    }
}

proof fn splits<K: Ordered + Copy + Owned>(tally: Tally<K>, limit: K) {
  require tally.is_valid()
  claim if tally.root is some(branch) { branch.splits_at(limit) }
}

// Two floats can be equal without being identical.
proof fn equal_keys<K: Ordered + Copy + Owned>(tally: Tally<K>, key: K) {
  claim every other: K {
    if other == key { tally.weight_of(other) == tally.weight_of(key) }
  }

  if tally.root is some(branch) {
    equal_keys(branch.left, key)
    equal_keys(branch.right, key)
  }
}
