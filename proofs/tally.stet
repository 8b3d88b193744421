part of tally

// Proves that a Tally's keys stay in order and its tree stays shallow, and relates its totals to
// counts of keys.

spec fn Branch.is_ordered(self) -> Bool {
  @weight > 0
    and @key == @key
    and (every key: K {
      if @left.weight_of(key) > 0 { key < @key }
    })
    and every key: K {
      if @right.weight_of(key) > 0 { @key < key }
    }
}

// Summed, except that the root's total and height may be stale.
spec fn Tally.is_valid_below(self) -> Bool {
  branch = @root else return true
  branch.left.is_summed()
    and branch.right.is_summed()
    and branch.is_ordered()
    and branch.left.total() + branch.weight + branch.right.total() <= max_size
}

// Balanced, except that the root may tilt by two.
spec fn Tally.is_nearly_balanced(self) -> Bool {
  branch = @root else return true
  branch.left.is_balanced() and branch.right.is_balanced() and -2 <= @tilt() <= 2
}

spec fn Tally.true_height(self) -> Int {
  branch = @root else return 0
  1 + max(branch.left.height(), branch.right.height())
}

spec fn Tally.is_same(self, before: Tally<K>) -> Bool {
  @total()
      == (if before.root is some(branch) {
        branch.left.total() + branch.weight + branch.right.total()
      } else {
        0
      })
    and (every key: K { @weight_of(key) == before.weight_of(key) })
    and every limit: K { @sum_up_to(limit) == before.sum_up_to(limit) }
}

// They have the same three subtrees, of which one tree pairs the last two and the other the first.
spec fn are_rotations<K: Ordered + Copy + Owned>(one: Tally<K>, other: Tally<K>) -> Bool {
  one.root is some(first)
    and first.right.root is some(last_two)
    and other.root is some(last)
    and last.left.root is some(first_two)
    and identical(first.left, first_two.left)
    and identical(last_two.left, first_two.right)
    and identical(last_two.right, last.right)
}

spec fn Tally.has_sums_of(self, before: Tally<K>, key: K, change: Int) -> Bool {
  every limit: K {
    @sum_up_to(limit) == before.sum_up_to(limit) + if key <= limit { change } else { 0 }
  }
}

internal proof fn sum_bounds<K: Ordered + Copy + Owned>(tally: Tally<K>, limit: K) {
  require tally.is_summed()
  claim tally.sum_up_to(limit) <= tally.total()
  claim if every key: K {
    if tally.weight_of(key) > 0 { key <= limit }
  } {
    tally.sum_up_to(limit) == tally.total()
  }

  claim if every key: K {
    if tally.weight_of(key) > 0 { not key <= limit }
  } {
    tally.sum_up_to(limit) == 0
  }

  if tally.root is some(branch) {
    sum_bounds(branch.left, limit)
    sum_bounds(branch.right, limit)
    prove tally.weight_of(branch.key) > 0
    prove every key: K {
      tally.weight_of(key) >= branch.left.weight_of(key) + branch.right.weight_of(key)
    }
  }
}

// A limit that's on one side of a branch's key takes in all or none of the other side.
proof fn Branch.splits_limits(self) {
  require @is_ordered(), @left.is_summed(), @right.is_summed()
  claim every limit: K {
    @left.sum_up_to(limit) <= @left.total()
      and if @key <= limit { @left.sum_up_to(limit) == @left.total() }
  } by {
    sum_bounds(@left, limit)
  }

  claim every limit: K {
    if not @key <= limit { @right.sum_up_to(limit) == 0 }
  } by {
    sum_bounds(@right, limit)
  }
}

// A key's weight is in just one of a branch's three parts.
proof fn Tally.splits_keys(self) {
  require @is_valid_below()
  claim if @root is some(branch) {
    every key: K {
      @weight_of(key)
        == if key == branch.key {
          branch.weight
        } else {
          max(branch.left.weight_of(key), branch.right.weight_of(key))
        }
    }
  }

  claim if @root is some(branch) {
    every key: K {
      Int(branch.left.weight_of(key) > 0)
          + Int(key == branch.key)
          + Int(branch.right.weight_of(key) > 0)
        == Int(@weight_of(key) > 0)
    }
  }
}

// What's above a branch's key is above its left side too.
proof fn Branch.stays_below(self, limit: K) {
  require @key < limit,
    every key: K {
      if @left.weight_of(key) > 0 { key < @key }
    }

  claim every key: K {
    if @left.weight_of(key) > 0 or key == @key { key < limit }
  }
}

// Where a key belongs in a branch, and so does any that's equal to it.
proof fn Branch.places(self, key: K) {
  require @is_ordered(), key == key
  claim if not key < @key { @left.weight_of(key) == 0 }
  claim if not @key < key { @right.weight_of(key) == 0 }
  claim (@key == key) == not (key < @key or @key < key)
  claim every other: K {
    if other == key {
      (other < @key) == (key < @key) and (@key < other) == (@key < key)
    }
  }

  claim if @key == key {
    every other: K {
      (@key == other) == (other == key) and (@key <= other) == (key <= other)
    }
  }
}

// Two floats can be equal without being identical.
internal proof fn equal_keys<K: Ordered + Copy + Owned>(tally: Tally<K>, key: K) {
  claim every other: K {
    if other == key { tally.weight_of(other) == tally.weight_of(key) }
  }

  if tally.root is some(branch) {
    equal_keys(branch.left, key)
    equal_keys(branch.right, key)
  }
}

// If each weight counts the numbers that have its key, then a running total counts them too.
internal proof fn Tally.sum_is_count(self, limit: K, n: Int, key_of: fn(Int) -> K?) {
  require @is_valid()
  require every key: K {
    if key <= limit and @weight_of(key) > 0 {
      range_list(0, n).count(i => key_of(i) is some(its) and its == key) == @weight_of(key)
    }
  }

  claim @sum_up_to(limit)
    == range_list(0, n).count(i => key_of(i) is some(key) and key <= limit and @weight_of(key) > 0)

  if @root is some(branch) {
    @splits_keys()
    branch.left.sum_is_count(limit, n, key_of)
    branch.right.sum_is_count(limit, n, key_of)
    count_in_three(
      range_list(0, n),
      i => key_of(i) is some(key) and key <= limit and @weight_of(key) > 0,
      i => key_of(i) is some(key) and key <= limit and branch.left.weight_of(key) > 0,
      i => key_of(i) is some(key) and key <= limit and branch.right.weight_of(key) > 0,
      i => key_of(i) is some(key) and key == branch.key,
      branch.key <= limit,
    )
  }
}

// If each weight is at most a count of the numbers that have its key, then so is the total. Up to
// two keys may be exceptions.
internal proof fn Tally.total_is_covered(
  self,
  n: Int,
  key_of: fn(Int) -> K?,
  first: K?,
  second: K?,
) {
  require @is_valid()
  require every key: K {
    if @weight_of(key) > 0 and first != key and second != key {
      @weight_of(key) <= range_list(0, n).count(i => key_of(i) is some(its) and its == key)
    }
  }

  claim @total()
    <= range_list(0, n).count(i => key_of(i) is some(key) and @weight_of(key) > 0)
      + @weight_if_any(first)
      + @weight_if_any(second)

  if @root is some(branch) {
    @splits_keys()
    branch.left.total_is_covered(n, key_of, first, second)
    branch.right.total_is_covered(n, key_of, first, second)
    count_in_three(
      range_list(0, n),
      i => key_of(i) is some(key) and @weight_of(key) > 0,
      i => key_of(i) is some(key) and branch.left.weight_of(key) > 0,
      i => key_of(i) is some(key) and branch.right.weight_of(key) > 0,
      i => key_of(i) is some(key) and key == branch.key,
      true,
    )
  }
}

internal spec fn Tally.weight_if_any(self, key: K?) -> Int {
  if key is some(its) { @weight_of(its) } else { 0 }
}

proof fn count_in_three(
  numbers: [Int],
  whole: fn(Int) -> Bool,
  left: fn(Int) -> Bool,
  right: fn(Int) -> Bool,
  own: fn(Int) -> Bool,
  has_own: Bool,
) {
  require every i in numbers {
    Int(whole(i)) == Int(left(i)) + Int(right(i)) + Int(has_own and own(i))
  }

  claim numbers.count(whole)
    == numbers.count(left) + numbers.count(right) + if has_own { numbers.count(own) } else { 0 }
}

// No call recurses deeper than the tree is high, and that's at most about twice the logarithm of
// its total.
proof fn stays_shallow<K: Ordered + Copy + Owned>(tally: Tally<K>) {
  require tally.is_valid()
  claim 1 << (tally.height() / 2) <= tally.total() + 1
  claim tally.height() <= 113

  if tally.root is some(branch) {
    stays_shallow(branch.left)
    stays_shallow(branch.right)
  }
}
