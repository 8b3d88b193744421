part of forest

// Proves that no count or size overflows or falls below zero, even partway through a splice.

spec fn level_at<Level: Copy + Owned>(nodes: [Node<Level>], node: Int) -> Level? {
  nodes.get(node)?.edge?.level
}

// The number of edges at exactly this level.
spec fn edge_count<Level: Ordered + Copy + Owned>(nodes: [Node<Level>], level: Level) -> Int {
  opaque

  claim 0 <= result <= nodes.size

  range_list(0, nodes.size).count(node => level_at(nodes, node) is some(its) and its == level)
}

spec fn Forest.counts_its_edges(self) -> Bool {
  @merges.is_valid()
    and every level: Level { @merges.weight_of(level) == edge_count(@nodes, level) }
}

// There's one more edge at one level, and perhaps one fewer at another.
spec fn trades_edges<Level: Ordered + Copy + Owned>(
  before: [Node<Level>],
  after: [Node<Level>],
  gained: Level,
  lost: Level?,
) -> Bool {
  every level: Level {
    edge_count(after, level)
      == edge_count(before, level) + Int(gained == level) - Int(lost is some(its) and its == level)
  }
}

proof fn one_edge_traded<Level: Ordered + Copy + Owned>(
  before: [Node<Level>],
  after: [Node<Level>],
  moved: Int,
  gained: Level,
) {
  require differ_only_at(before, after, moved), level_at(after, moved) == gained
  claim trades_edges(before, after, gained, level_at(before, moved))

  prove every level: Level {
    edge_count(after, level) - Int(gained == level)
      == edge_count(before, level) - Int(level_at(before, moved) is some(its) and its == level)
  } by {
    count_differs_at(
      range_list(0, before.size),
      moved,
      node => level_at(before, node) is some(its) and its == level,
      node => level_at(after, node) is some(its) and its == level,
    )
  }
}

proof fn no_new_edges<Level: Ordered + Copy + Owned>(before: [Node<Level>], after: [Node<Level>]) {
  require after.size == before.size + 1, after[before.size].edge is none
  require every node in 0..before.size { identical(after[node], before[node]) }
  claim every level: Level { edge_count(after, level) == edge_count(before, level) } by {
    count_same(
      range_list(0, before.size),
      node => level_at(before, node) is some(its) and its == level,
      node => level_at(after, node) is some(its) and its == level,
    )
  }
}

proof fn Forest.few_merges(self) {
  require @counts_its_edges()
  claim @merges.total() <= @size()

  @merges.total_is_covered(@size(), node => level_at(@nodes, node), none, none)
}

// Partway through a splice, a node's children may add up to more than its subtree holds, but only
// by the two on the paths whose sizes are stale.
proof fn Forest.total_is_nearly_right(self, a: Int, b: Int, node: Int) {
  require @lists_its_edges(), @is_sized_off_paths(a, b)
  require 0 <= a < @size(), 0 <= b < @size(), 0 <= node < @size()
  decreases room_below(@nodes, node)

  spec children = @children[node]
  spec first = entry(@nodes, a, node, none)
  spec second = entry(@nodes, b, node, none)
  claim 1 + children.total()
    <= subtree_size(@nodes, node, none)
      + children.weight_if_any(first)
      + children.weight_if_any(second)

  spec all = range_list(0, @nodes.size)
  prove every key: (Level, Size) {
    if children.weight_of(key) > 0 and first != key and second != key {
      children.weight_of(key)
        <= all.count(i => entry(@nodes, i, node, none) is some(its) and its == key)
    }
  } by {
    // This child is on neither path, so its size is right.
    enters_by_this_child(@nodes, a, node, key, none)
    enters_by_this_child(@nodes, b, node, key, none)
    enters_by_a_child(@nodes, a, key.1, none)
    enters_by_a_child(@nodes, b, key.1, none)
    @total_is_nearly_right(a, b, key.1)
    subtree_enters_by_its_root(@nodes, node, key, none)
    equal_keys(children, key)
  }

  children.total_is_covered(@nodes.size, i => entry(@nodes, i, node, none), first, second)
  prove every i in all {
    (entry(@nodes, i, node, none) is not none) == (i != node and is_on_path(@nodes, i, node, none))
  } by {
    enters_by_a_child(@nodes, i, node, none)
  }

  count_differs_at(
    all,
    node,
    i => is_on_path(@nodes, i, node, none),
    i => entry(@nodes, i, node, none) is not none,
  )
  prove all.count(i => entry(@nodes, i, node, none) is some(key) and children.weight_of(key) > 0)
    <= all.count(i => entry(@nodes, i, node, none) is not none)
}

// A node's size is at most the forest's, and no list of children is anywhere near overflowing.
spec fn Forest.has_room_for(self, node: Int) -> Bool {
  0 <= node < @children.size
    and @children[node].total() < @size()
    and every children in @children { children.total() <= 3 * @size() }
}

proof fn Forest.finds_room(self, a: Int, b: Int, node: Int) {
  require @lists_its_edges(), @is_sized_off_paths(a, b)
  require 0 <= a < @size(), 0 <= b < @size(), 0 <= node < @size()
  require not is_above(@nodes, node, a), not is_above(@nodes, node, b)
  claim @has_room_for(node)

  enters_by_a_child(@nodes, a, node, none)
  enters_by_a_child(@nodes, b, node, none)
  @total_is_nearly_right(a, b, node)
  prove every other in 0..@size() { @children[other].total() <= 3 * @size() } by {
    @total_is_nearly_right(a, b, other)
  }
}
