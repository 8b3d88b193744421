part of forest

// Why no count or size overflows, or falls below zero.

spec fn level_at<Level: Copy + Owned>(nodes: [Node<Level>], node: Int) -> Level? {
  nodes.get(node)?.edge?.level
}

// The number of edges at exactly this level.
spec fn edge_count<Level: Ordered + Copy + Owned>(nodes: [Node<Level>], level: Level) -> Int {
  opaque

  claim 0 <= result <= nodes.size

  range_list(0, nodes.size).count(node => level_at(nodes, node) is some(its) and its == level)
}

spec fn Forest.counts_its_edges(self) -> Bool {
  @merges.is_valid()
    and every level: Level { @merges.weight_of(level) == edge_count(@nodes, level) }
}

// There's one more edge at one level, and perhaps one fewer at another.
spec fn trades_edges<Level: Ordered + Copy + Owned>(
  before: [Node<Level>],
  after: [Node<Level>],
  gained: Level,
  lost: Level?,
) -> Bool {
  every level: Level {
    edge_count(after, level)
      == edge_count(before, level) + Int(gained == level) - Int(lost is some(its) and its == level)
  }
}

proof fn one_edge_traded<Level: Ordered + Copy + Owned>(
  before: [Node<Level>],
  after: [Node<Level>],
  moved: Int,
  gained: Level,
) {
  require differ_only_at(before, after, moved), level_at(after, moved) == gained
  claim trades_edges(before, after, gained, level_at(before, moved))

  prove every level: Level {
    edge_count(after, level) - Int(gained == level)
      == edge_count(before, level) - Int(level_at(before, moved) is some(its) and its == level)
  } by {
    count_differs_at(
      range_list(0, before.size),
      moved,
      node => level_at(before, node) is some(its) and its == level,
      node => level_at(after, node) is some(its) and its == level,
    )
  }
}

proof fn no_new_edges<Level: Ordered + Copy + Owned>(before: [Node<Level>], after: [Node<Level>]) {
  require after.size == before.size + 1, after[before.size].edge is none
  require every node in 0..before.size { identical(after[node], before[node]) }
  claim every level: Level { edge_count(after, level) == edge_count(before, level) } by {
    count_same(
      range_list(0, before.size),
      node => level_at(before, node) is some(its) and its == level,
      node => level_at(after, node) is some(its) and its == level,
    )
  }
}

proof fn Forest.few_merges(self) {
  require @counts_its_edges()
  claim @merges.total() <= @size()

  @merges.total_is_covered(@size(), node => level_at(@nodes, node), none, none)
}
