// A sorted map from keys to positive weights, which also adds up the weights below any key. It's an
// AVL tree in which each branch keeps its total, so a call takes logarithmic time.

pub type Tally<K: Ordered + Copy + Owned> { root: Box<Branch<K>>? }

type Branch<K: Ordered + Copy + Owned> {
  key: K,
  weight: Size,
  total: Size,
  height: Size,
  left: Tally<K>,
  right: Tally<K>,
}

pub fn Tally.new() -> Tally<K> { Tally { root: none } }

pub fn Tally.total(self) -> Size { @root?.total else 0 }

// Returns 0 for a key that isn't there.
pub fn Tally.weight(self, key: K) -> Size {
  branch = @root else return 0
  if key < branch.key { return branch.left.weight(key) }
  if branch.key < key { return branch.right.weight(key) }
  branch.weight
}

// Adds up the weights of the keys that are at or below a limit.
pub fn Tally.total_up_to(self, limit: K) -> Size {
  branch = @root else return 0
  if limit < branch.key { return branch.left.total_up_to(limit) }
  branch.left.total() + branch.weight + branch.right.total_up_to(limit)
}

// Returns the lowest key at which the running total is at least `goal`.
pub fn Tally.key_reaching(self, goal: Size) -> K? {
  branch = try @root
  if branch.left.root is not none and goal <= branch.left.total() {
    return branch.left.key_reaching(goal)
  }

  reached = branch.left.total() + branch.weight
  if goal <= reached { branch.key } else { branch.right.key_reaching(goal - reached) }
}

// Appends the keys that are at or below a limit, in order.
pub fn Tally.list_up_to(self, limit: K, edit out: List<K>) {
  branch = @root else return
  branch.left.list_up_to(limit, edit out)
  if limit < branch.key { return }
  out.push(branch.key)
  branch.right.list_up_to(limit, edit out)
}

pub fn Tally.last_key(self) -> K? {
  branch = try @root
  branch.right.last_key() else branch.key
}

// Sets a key's weight. A weight of 0 removes the key.
pub fn Tally.put(edit self, key: K, weight: Size) {
  edit branch = @root else {
    if weight > 0 {
      @root =
        Box.of(Branch { key, weight, total: weight, height: 1, left: Tally(), right: Tally() })
    }

    return
  }

  if key < branch.key {
    branch.left.put(key, weight)
  } else if branch.key < key {
    branch.right.put(key, weight)
  } else if weight > 0 {
    branch.weight = weight
  } else if branch.left.pop_last() is some((previous, previous_weight)) {
    (branch.key, branch.weight) = (previous, previous_weight)
  } else {
    self = replace(edit branch.right, Tally())
    return
  }

  @rebalance()
}

// Removes the highest key, and returns it with its weight.
fn Tally.pop_last(edit self) -> (K, Size)? {
  edit branch = try @root
  if branch.right.pop_last() is some(last) {
    @rebalance()
    return last
  }

  last = (branch.key, branch.weight)
  self = replace(edit branch.left, Tally())
  last
}

fn Tally.height(self) -> Size { @root?.height else 0 }

// How much taller the right side is than the left.
fn Tally.tilt(self) -> Int {
  branch = @root else return 0
  branch.right.height() - branch.left.height()
}

// Mends the root after a change to its weight, or to one key below it.
fn Tally.rebalance(edit self) {
  tilt = @tilt()
  edit branch = @root else return
  if tilt > 1 {
    if branch.right.tilt() < 0 { branch.right.rotate_right() }
    @rotate_left()
  } else if tilt < -1 {
    if branch.left.tilt() > 0 { branch.left.rotate_left() }
    @rotate_right()
  } else {
    branch.refresh()
  }
}

fn Tally.rotate_left(edit self) {
  var top = @root.take() else panic("a tilted tree has a root")
  var risen = top.right.root.take() else panic("a tree's taller side has a root")
  swap(edit top.right, edit risen.left)
  top.refresh()
  risen.left.root = top
  risen.refresh()
  @root = risen
}

fn Tally.rotate_right(edit self) {
  var top = @root.take() else panic("a tilted tree has a root")
  var risen = top.left.root.take() else panic("a tree's taller side has a root")
  swap(edit top.left, edit risen.right)
  top.refresh()
  risen.right.root = top
  risen.refresh()
  @root = risen
}

fn Branch.refresh(edit self) {
  @total = @left.total() + @weight + @right.total()
  @height = 1 + max(@left.height(), @right.height())
}
