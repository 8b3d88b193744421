// A sorted map from keys to positive weights, which also adds up the weights below any key. It's an
// AVL tree in which each branch keeps its total, so a call takes logarithmic time.

part proofs/tally

// The largest Size. No list in a running program is longer, but one in a spec function may be.
internal const max_size = 1 << 56

internal type Tally<K: Ordered + Copy + Owned> { root: Box<Branch<K>>? }

type Branch<K: Ordered + Copy + Owned> {
  key: K,
  weight: Size,
  total: Size,
  height: Size,
  left: Tally<K>,
  right: Tally<K>,
}

internal fn Tally.new() -> Tally<K> { Tally { root: none } }

internal fn Tally.total(self) -> Size { @root?.total else 0 }

// Returns 0 for a key that isn't there.
internal fn Tally.weight(self, key: K) -> Size {
  claim if @is_valid() and key == key { result == @weight_of(key) }

  branch = @root else return 0
  if key < branch.key { return branch.left.weight(key) }
  if branch.key < key { return branch.right.weight(key) }
  branch.weight
}

// Adds up the weights of the keys that are at or below a limit.
internal fn Tally.total_up_to(self, limit: K) -> Size {
  proved require @is_valid(), limit == limit
  claim result == @sum_up_to(limit) and result <= @total()

  branch = @root else return 0
  proof branch.splits_limits()
  if limit < branch.key { return branch.left.total_up_to(limit) }
  branch.left.total() + branch.weight + branch.right.total_up_to(limit)
}

// Returns the lowest key at which the running total is at least `goal`.
internal fn Tally.key_reaching(self, goal: Size) -> K? {
  claim if @is_valid() and result is some(lowest) { lowest == lowest and @weight_of(lowest) > 0 }
  claim if @is_valid() and goal > 0 {
    every key: K {
      (@sum_up_to(key) >= goal) == (result is some(lowest) and lowest <= key)
    }
  }

  branch = try @root
  proof if @is_valid() { branch.splits_limits() }
  if branch.left.root is not none and goal <= branch.left.total() {
    return branch.left.key_reaching(goal)
  }

  reached = branch.left.total() + branch.weight
  if goal <= reached { branch.key } else { branch.right.key_reaching(goal - reached) }
}

// Appends the keys that are at or below a limit, in order.
internal fn Tally.list_up_to(self, limit: K, edit out: List<K>) {
  claim if @is_valid() and (old out).all(key => key == key) { out.all(key => key == key) }
  claim if @is_valid() and limit == limit {
    every key: K {
      out.count(each => each == key)
        == (old out).count(each => each == key) + Int(key <= limit and @weight_of(key) > 0)
    }
  }

  branch = @root else return
  proof if @is_valid() { @splits_keys() }
  branch.left.list_up_to(limit, edit out)
  if limit < branch.key { return }
  out.push(branch.key)
  branch.right.list_up_to(limit, edit out)
}

internal fn Tally.last_key(self) -> K? {
  claim if @is_valid() and result is some(last) { @weight_of(last) > 0 }
  claim every key: K {
    if @is_valid() and @weight_of(key) > 0 { result is some(last) and key <= last }
  }

  branch = try @root
  branch.right.last_key() else branch.key
}

// Sets a key's weight. A weight of 0 removes the key.
internal fn Tally.put(edit self, key: K, weight: Size) {
  proved require @is_valid(), key == key, @total() + weight <= max_size
  decreases @height()
  claim every other: K {
    @weight_of(other) == if other == key { weight } else { (old self).weight_of(other) }
  } by {
    // Keys that are equal but not identical, such as 0.0 and -0.0, have one weight.
    equal_keys(old self, key)
  }

  claim @is_valid() and @is_changed(old self, key, weight - (old self).weight_of(key))
  claim -1 <= @height() - (old self).height() <= 1
  claim @height() <= 113 by { stays_shallow(self) }

  edit branch = @root else {
    if weight > 0 {
      @root =
        Box.of(Branch { key, weight, total: weight, height: 1, left: Tally(), right: Tally() })
    }

    return
  }

  proof branch.places(key)
  spec change = weight - (old self).weight_of(key)
  if key < branch.key {
    branch.left.put(key, weight)
    prove branch.is_ordered()  // The key is below the branch's.
  } else if branch.key < key {
    branch.right.put(key, weight)
    prove branch.is_ordered()  // The key is above the branch's.
  } else if weight > 0 {
    branch.weight = weight
  } else if branch.left.pop_last() is some((previous, previous_weight)) {
    prove previous < branch.key  // It came from the left side.
    (branch.key, branch.weight) = (previous, previous_weight)
    prove branch.is_ordered()  // No key was between the two.
  } else {
    self = replace(edit branch.right, Tally())
    return
  }

  prove @has_sums_of(old self, key, change)  // Only that key's weight has changed.
  @rebalance()
  prove @has_sums_of(old self, key, change)  // Rotations change no sum.
}

// Removes the highest key, and returns it with its weight.
fn Tally.pop_last(edit self) -> (K, Size)? {
  proved require @is_valid()
  claim (result is none) == (old @root is none)
  claim if result is some((key, _)) { (old self).weight_of(key) > 0 } else { @root is none }
  claim -1 <= @height() - (old self).height() <= 0
  claim if result is some((key, weight)) {
    @is_valid() and weight > 0 and @is_changed(old self, key, -weight) and every other: K {
      if @weight_of(other) > 0 { other < key }
    }
  }

  edit branch = try @root
  if branch.right.pop_last() is some(last) {
    proof branch.stays_below(last.0)
    prove @has_sums_of(old self, last.0, -last.1)
    @rebalance()
    prove @has_sums_of(old self, last.0, -last.1)
    return last
  }

  last = (branch.key, branch.weight)
  self = replace(edit branch.left, Tally())
  last
}

fn Tally.height(self) -> Size { @root?.height else 0 }

// How much taller the right side is than the left.
fn Tally.tilt(self) -> Int {
  branch = @root else return 0
  branch.right.height() - branch.left.height()
}

// Mends the root after a change to its weight, or to one key below it.
fn Tally.rebalance(edit self) {
  proved require @is_valid_below(), @is_nearly_balanced()
  claim @is_valid() and @is_same(old self)
  claim @height() == (old self).true_height()
    or ((old self).tilt().abs() == 2 and @height() == (old self).true_height() - 1)

  tilt = @tilt()
  edit branch = @root else return
  if tilt > 1 {
    if branch.right.tilt() < 0 { branch.right.rotate_right() }
    @rotate_left()
  } else if tilt < -1 {
    if branch.left.tilt() > 0 { branch.left.rotate_left() }
    @rotate_right()
  } else {
    branch.refresh()
  }
}

fn Tally.rotate_left(edit self) {
  proved require @is_valid_below(), @root is some(branch) and branch.right.root is not none
  claim @is_summed() and @is_same(old self) and are_rotations(old self, self)

  var top = @root.take() else panic("a tilted tree has a root")
  var risen = top.right.root.take() else panic("a tree's taller side has a root")
  prove top.key < risen.key by {
    prove (old self).root is some(branch) and branch.right.weight_of(risen.key) > 0
  }

  swap(edit top.right, edit risen.left)
  top.refresh()
  risen.left.root = top
  risen.refresh()
  @root = risen
}

fn Tally.rotate_right(edit self) {
  proved require @is_valid_below(), @root is some(branch) and branch.left.root is not none
  claim @is_summed() and @is_same(old self) and are_rotations(self, old self)

  var top = @root.take() else panic("a tilted tree has a root")
  var risen = top.left.root.take() else panic("a tree's taller side has a root")
  prove risen.key < top.key by {
    prove (old self).root is some(branch) and branch.left.weight_of(risen.key) > 0
  }

  swap(edit top.left, edit risen.right)
  top.refresh()
  risen.right.root = top
  risen.refresh()
  @root = risen
}

fn Branch.refresh(edit self) {
  proved require @left.is_summed(), @right.is_summed(), @weight > 0
  proved require @left.total() + @weight + @right.total() <= max_size

  @total = @left.total() + @weight + @right.total()
  @height = 1 + max(@left.height(), @right.height())
}

// The claims above are written in these terms.

internal spec fn Tally.weight_of(self, key: K) -> Int {
  claim result >= 0

  branch = @root else return 0
  own = if branch.key == key { branch.weight } else { 0 }
  branch.left.weight_of(key) + own + branch.right.weight_of(key)
}

internal spec fn Tally.sum_up_to(self, limit: K) -> Int {
  claim result >= 0

  branch = @root else return 0
  own = if branch.key <= limit { branch.weight } else { 0 }
  branch.left.sum_up_to(limit) + own + branch.right.sum_up_to(limit)
}

internal spec fn Tally.is_valid(self) -> Bool { @is_summed() and @is_balanced() }

// The keys are in order, and each branch's total and height are right.
spec fn Tally.is_summed(self) -> Bool {
  branch = @root else return true
  branch.left.is_summed()
    and branch.right.is_summed()
    and branch.is_ordered()
    and branch.total == branch.left.total() + branch.weight + branch.right.total()
    and branch.height == @true_height() <= branch.total
}

// The heights of each branch's two sides differ by at most one.
spec fn Tally.is_balanced(self) -> Bool {
  branch = @root else return true
  branch.left.is_balanced() and branch.right.is_balanced() and -1 <= @tilt() <= 1
}

// Whether this differs from `before` just by adding `change` to one key's weight.
internal spec fn Tally.is_changed(self, before: Tally<K>, key: K, change: Int) -> Bool {
  @total() == before.total() + change
    and (every other: K {
      @weight_of(other) == before.weight_of(other) + if other == key { change } else { 0 }
    })
    and every limit: K {
      @sum_up_to(limit) == before.sum_up_to(limit) + if key <= limit { change } else { 0 }
    }
}
