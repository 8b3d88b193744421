part of forest

// Proves that a splice joins just the groups that its link should, and that a walk down from a
// leader lists each member of its group once.

// Falls as rank rises, so it shows that each climb ends. A rank and a node's number each fit in 64
// bits, so this orders nodes by rank and then by number, as `outranks` does.
spec fn headroom<Level: Owned>(nodes: [Node<Level>], node: Int) -> Int {
  if 0 <= node < nodes.size { ((1 << 64) - nodes[node].rank) * (1 << 64) - node } else { 0 }
}

// Falls from a node to its children, so it shows that each descent ends. It's never negative, since
// the most headroom that a node can have is 2^64 times 2^64.
spec fn room_below<Level: Owned>(nodes: [Node<Level>], node: Int) -> Int {
  (1 << 128) - headroom(nodes, node)
}

spec fn is_above<Level: Owned>(nodes: [Node<Level>], a: Int, b: Int) -> Bool {
  0 <= a < nodes.size and 0 <= b < nodes.size and headroom(nodes, a) < headroom(nodes, b)
}

spec fn is_ranked<Level: Ordered + Owned>(nodes: [Node<Level>]) -> Bool {
  nodes.size <= max_size and every node in 0..nodes.size {
    if nodes[node].edge is some(edge) {
      is_above(nodes, edge.parent, node) and edge.level == edge.level
    }
  }
}

// The leader of a node's group.
spec fn top<Level: Ordered + Owned>(nodes: [Node<Level>], node: Int, level: Level) -> Int {
  decreases max(headroom(nodes, node), 0)
  claim result == node or is_above(nodes, result, node)

  if nodes.size <= max_size
      and nodes.get(node)?.edge is some(edge)
      and edge.level <= level
      and is_above(nodes, edge.parent, node) {
    top(nodes, edge.parent, level)
  } else {
    node
  }
}

spec fn has_edge<Level: Ordered + Owned>(
  nodes: [Node<Level>],
  node: Int,
  parent: Int,
  level: Level,
) -> Bool {
  0 <= node < nodes.size
    and nodes[node].edge is some(edge)
    and edge.parent == parent
    and edge.level == level
}

// The lists of children match the edges, though one node may be missing from its parent's.
spec fn Forest.lists_all_but(self, missing: Int) -> Bool {
  @children.size == @nodes.size and every parent in 0..@children.size {
    lists_children(@children[parent], @nodes, parent, missing)
  }
}

spec fn lists_children<Level: Ordered + Copy + Owned>(
  children: Tally<(Level, Size)>,
  nodes: [Node<Level>],
  parent: Int,
  missing: Int,
) -> Bool {
  children.is_valid() and every key: (Level, Size) {
    if children.weight_of(key) > 0 {
      has_edge(nodes, key.1, parent, key.0) and children.weight_of(key) <= nodes.size
    } else {
      key.1 == missing or not has_edge(nodes, key.1, parent, key.0)
    }
  }
}

// Each edge leads to a node that outranks its own, and is in that node's list of children.
spec fn Forest.lists_its_edges(self) -> Bool { is_ranked(@nodes) and @lists_all_but(-1) }

// Whether x and y would be together at `cut`, if there were also a link from a to b.
internal spec fn together_with_link<Level: Ordered + Owned>(
  nodes: [Node<Level>],
  a: Int,
  b: Int,
  level: Level,
  x: Int,
  y: Int,
  cut: Level,
) -> Bool {
  top(nodes, x, cut) == top(nodes, y, cut)
    or (level <= cut
      and top(nodes, x, cut) == top(nodes, a, cut)
      and top(nodes, y, cut) == top(nodes, b, cut))
    or (level <= cut
      and top(nodes, x, cut) == top(nodes, b, cut)
      and top(nodes, y, cut) == top(nodes, a, cut))
}

// Two forests, each with one more link, make the same groups. A link from a node to itself is none.
spec fn group_alike<Level: Ordered + Owned>(
  start: [Node<Level>],
  a: Int,
  b: Int,
  level: Level,
  nodes: [Node<Level>],
  lower: Int,
  upper: Int,
  pending: Level,
) -> Bool {
  every x in 0..start.size {
    every y in 0..start.size {
      every cut: Level {
        together_with_link(start, a, b, level, x, y, cut)
          == together_with_link(nodes, lower, upper, pending, x, y, cut)
      }
    }
  }
}

// What's left of the two paths still says where a and b used to meet.
spec fn meet_alike<Level: Ordered + Owned>(
  start: [Node<Level>],
  a: Int,
  b: Int,
  nodes: [Node<Level>],
  lower: Int,
  upper: Int,
  pending: Level,
) -> Bool {
  every cut: Level {
    (top(start, a, cut) == top(start, b, cut))
      == (pending <= cut and top(nodes, lower, cut) == top(nodes, upper, cut))
  }
}

spec fn differ_only_at<Level: Owned>(
  before: [Node<Level>],
  after: [Node<Level>],
  node: Int,
) -> Bool {
  0 <= node < before.size
    and after.size == before.size
    and after[node].rank == before[node].rank
    and every other in 0..before.size { other == node or identical(after[other], before[other]) }
}

spec fn is_reattached<Level: Ordered + Owned>(
  before: [Node<Level>],
  after: [Node<Level>],
  node: Int,
  target: Int,
  level: Level,
) -> Bool {
  differ_only_at(before, after, node) and has_edge(after, node, top(before, target, level), level)
}

spec fn without_edge<Level: Copy + Owned>(nodes: [Node<Level>], node: Int) -> [Node<Level>] {
  require 0 <= node < nodes.size

  nodes.with_item_at(node, Node { rank: nodes[node].rank, edge: none })
}

// An edge affects just the climbs that would have stopped at its node.
proof fn top_with_edge<Level: Ordered + Owned>(
  bare: [Node<Level>],
  nodes: [Node<Level>],
  node: Int,
  x: Int,
  cut: Level,
) {
  require is_ranked(nodes),
    differ_only_at(bare, nodes, node),
    bare[node].edge is none,
    0 <= x < nodes.size
  decreases headroom(nodes, x)
  claim top(nodes, x, cut)
    == if top(bare, x, cut) == node and nodes[node].edge is some(edge) and edge.level <= cut {
      top(bare, edge.parent, cut)
    } else {
      top(bare, x, cut)
    }

  if nodes[x].edge is some(edge) { top_with_edge(bare, nodes, node, edge.parent, cut) }
}

// A group at one level is inside a group at any higher one, or any that isn't NaN or below it.
proof fn top_of_top<Level: Ordered + Owned>(
  nodes: [Node<Level>],
  node: Int,
  level: Level,
  cut: Level,
) {
  require is_ranked(nodes), 0 <= node < nodes.size
  require level <= cut or (cut == cut and not cut <= level)
  decreases headroom(nodes, node)
  claim top(nodes, top(nodes, node, level), cut) == top(nodes, node, cut)

  if nodes[node].edge is some(edge) and edge.level <= level {
    top_of_top(nodes, edge.parent, level, cut)
  }
}

// Describes the leaders before and after a node is reattached, by those with its edge left out.
proof fn top_after_reattach<Level: Ordered + Copy + Owned>(
  before: [Node<Level>],
  after: [Node<Level>],
  node: Int,
  target: Int,
  level: Level,
  x: Int,
  cut: Level,
) {
  require is_ranked(before),
    is_ranked(after),
    is_reattached(before, after, node, target, level),
    is_above(before, target, node),
    0 <= x < before.size

  spec bare = without_edge(before, node)
  claim top(before, x, cut)
    == if top(bare, x, cut) == node and before[node].edge is some(edge) and edge.level <= cut {
      top(bare, edge.parent, cut)
    } else {
      top(bare, x, cut)
    }

  claim top(after, x, cut)
    == if top(bare, x, cut) == node and level <= cut {
      top(bare, target, cut)
    } else {
      top(bare, x, cut)
    }

  claim if is_above(before, x, node) { top(bare, x, cut) != node }

  prove differ_only_at(bare, before, node) and differ_only_at(bare, after, node)
  top_with_edge(bare, after, node, x, cut)
  if level <= cut {
    top_of_top(before, target, level, cut)
    top_with_edge(bare, before, node, target, cut)
    top_with_edge(bare, before, node, top(before, target, level), cut)
  }
}

spec fn same_ranks<Level: Owned>(before: [Node<Level>], after: [Node<Level>]) -> Bool {
  after.size == before.size
    and every node in 0..before.size { after[node].rank == before[node].rank }
}

// Some of the children of `lower` have moved, which makes no difference once it's linked to
// `upper`.
spec fn is_handed_over<Level: Ordered + Owned>(
  start: [Node<Level>],
  nodes: [Node<Level>],
  lower: Int,
  upper: Int,
  pending: Level,
) -> Bool {
  same_ranks(start, nodes)
    and is_above(start, upper, lower)
    and identical(nodes[lower].edge, start[lower].edge)
    and group_alike(start, lower, upper, pending, nodes, lower, upper, pending)
    and every cut: Level {
      top(nodes, lower, cut) == top(start, lower, cut)
        and top(nodes, upper, cut) == top(start, upper, cut)
    }
}

// The pending link has become the edge of `lower`, whose old edge is now pending.
spec fn is_displaced<Level: Ordered + Owned>(
  start: [Node<Level>],
  nodes: [Node<Level>],
  lower: Int,
  upper: Int,
  pending: Level,
) -> Bool {
  if start.get(lower)?.edge is some(edge) {
    group_alike(start, lower, upper, pending, nodes, edge.parent, upper, edge.level)
      and meet_alike(start, lower, upper, nodes, edge.parent, upper, edge.level)
  } else {
    group_alike(start, lower, upper, pending, nodes, upper, upper, pending)
      and every cut: Level { top(start, lower, cut) != top(start, upper, cut) }
  }
}

spec fn child_count<Level: Owned>(nodes: [Node<Level>], parent: Int) -> Int {
  opaque

  claim result >= 0

  range_list(0, nodes.size).count(node => nodes.get(node)?.edge?.parent == parent)
}

proof fn one_child_fewer<Level: Owned>(
  before: [Node<Level>],
  after: [Node<Level>],
  parent: Int,
  child: Int,
) {
  require differ_only_at(before, after, child)
  require before[child].edge?.parent == parent, after[child].edge?.parent != parent
  claim child_count(after, parent) < child_count(before, parent)

  count_differs_at(
    range_list(0, before.size),
    child,
    node => before.get(node)?.edge?.parent == parent,
    node => after.get(node)?.edge?.parent == parent,
  )
}

proof fn hand_over<Level: Ordered + Copy + Owned>(
  start: [Node<Level>],
  before: [Node<Level>],
  after: [Node<Level>],
  lower: Int,
  upper: Int,
  pending: Level,
  child: Int,
  level: Level,
) {
  require is_ranked(before), is_ranked(after), is_handed_over(start, before, lower, upper, pending)
  require has_edge(before, child, lower, level),
    pending <= level,
    is_reattached(before, after, child, upper, level)
  claim is_handed_over(start, after, lower, upper, pending)

  prove is_above(before, upper, lower) and is_above(before, lower, child)
  prove every cut: Level {
    top(after, lower, cut) == top(before, lower, cut)
      and top(after, upper, cut) == top(before, upper, cut)
  } by {
    top_after_reattach(before, after, child, upper, level, upper, cut)
  }

  prove every x in 0..before.size {
    every y in 0..before.size {
      every cut: Level {
        together_with_link(before, lower, upper, pending, x, y, cut)
          == together_with_link(after, lower, upper, pending, x, y, cut)
      }
    }
  } by {
    prove if level <= cut { pending <= cut }
    prove before[child].edge is some(edge) and (edge.level <= cut) == (level <= cut)
    top_after_reattach(before, after, child, upper, level, x, cut)
    top_after_reattach(before, after, child, upper, level, y, cut)
    top_after_reattach(before, after, child, upper, level, lower, cut)
    top_after_reattach(before, after, child, upper, level, upper, cut)
  }
}

proof fn displace<Level: Ordered + Copy + Owned>(
  start: [Node<Level>],
  before: [Node<Level>],
  after: [Node<Level>],
  lower: Int,
  upper: Int,
  pending: Level,
) {
  require is_ranked(before), is_ranked(after), is_handed_over(start, before, lower, upper, pending)
  require top(start, lower, pending) == lower,
    pending == pending,
    is_reattached(before, after, lower, upper, pending)
  claim is_displaced(start, after, lower, upper, pending)

  spec next = before[lower].edge?.parent else upper
  spec level = before[lower].edge?.level else pending
  prove is_above(before, upper, lower) and is_above(before, next, lower) and pending <= level
  prove every cut: Level {
    (top(before, lower, cut) == top(before, upper, cut))
      == (before[lower].edge is not none
        and level <= cut
        and top(after, next, cut) == top(after, upper, cut))
  } by {
    top_after_reattach(before, after, lower, upper, pending, upper, cut)
    top_after_reattach(before, after, lower, upper, pending, next, cut)
  }

  prove every x in 0..before.size {
    every y in 0..before.size {
      every cut: Level {
        together_with_link(before, lower, upper, pending, x, y, cut)
          == together_with_link(after, next, upper, level, x, y, cut)
      }
    }
  } by {
    // Wherever the old edge counted, the new and lower one does.
    prove if level <= cut { pending <= cut }

    // These give each leader that the two sides mention.
    top_after_reattach(before, after, lower, upper, pending, lower, cut)
    top_after_reattach(before, after, lower, upper, pending, x, cut)
    top_after_reattach(before, after, lower, upper, pending, y, cut)
    top_after_reattach(before, after, lower, upper, pending, upper, cut)
    top_after_reattach(before, after, lower, upper, pending, next, cut)

    // The cut is below both edges, between them, or above both.
    cases pending <= cut, level <= cut, before[lower].edge is none
  }
}

// What a splice keeps true on each pass. It's opaque, and has a lemma for each kind of step, so
// that the proof stays short for levels such as dates, which are slower to compare.
spec fn is_zipping<Level: Ordered + Owned>(
  start: [Node<Level>],
  a: Int,
  b: Int,
  level: Level,
  nodes: [Node<Level>],
  lower: Int,
  upper: Int,
  pending: Level,
) -> Bool {
  opaque

  group_alike(start, a, b, level, nodes, lower, upper, pending)
    and meet_alike(start, a, b, nodes, lower, upper, pending)
}

proof fn zip_starts<Level: Ordered + Owned>(nodes: [Node<Level>], a: Int, b: Int, level: Level) {
  require is_ranked(nodes),
    0 <= a < nodes.size,
    0 <= b < nodes.size,
    level == level,
    top(nodes, a, level) != top(nodes, b, level)
  claim is_zipping(nodes, a, b, level, nodes, a, b, level) by {
    // It's opaque, so the search would otherwise look inside it last.
    unfold is_zipping(nodes, a, b, level, nodes, a, b, level)
  }

  prove every cut: Level { level <= cut or top(nodes, a, cut) != top(nodes, b, cut) } by {
    top_of_top(nodes, a, cut, level)
    top_of_top(nodes, b, cut, level)
  }
}

proof fn zip_turns<Level: Ordered + Owned>(
  start: [Node<Level>],
  a: Int,
  b: Int,
  level: Level,
  nodes: [Node<Level>],
  lower: Int,
  upper: Int,
  pending: Level,
) {
  require is_zipping(start, a, b, level, nodes, lower, upper, pending)
  claim is_zipping(start, a, b, level, nodes, upper, lower, pending)
}

proof fn zip_climbs<Level: Ordered + Owned>(
  start: [Node<Level>],
  a: Int,
  b: Int,
  level: Level,
  nodes: [Node<Level>],
  lower: Int,
  upper: Int,
  pending: Level,
) {
  require is_ranked(nodes),
    is_zipping(start, a, b, level, nodes, lower, upper, pending),
    parent_at(nodes, lower, pending) >= 0

  spec parent = parent_at(nodes, lower, pending)
  claim is_zipping(start, a, b, level, nodes, parent, upper, pending)

  prove every cut: Level {
    if pending <= cut { top(nodes, lower, cut) == top(nodes, parent, cut) }
  }
}

proof fn zip_displaces<Level: Ordered + Owned>(
  start: [Node<Level>],
  a: Int,
  b: Int,
  level: Level,
  nodes: [Node<Level>],
  after: [Node<Level>],
  lower: Int,
  upper: Int,
  pending: Level,
) {
  require is_zipping(start, a, b, level, nodes, lower, upper, pending),
    is_displaced(nodes, after, lower, upper, pending)
  require nodes.size == start.size, 0 <= lower < nodes.size
  claim if nodes[lower].edge is some(edge) and pending < edge.level {
    is_zipping(start, a, b, level, after, edge.parent, upper, edge.level)
  }

  claim if nodes[lower].edge is none {
    group_alike(start, a, b, level, after, a, a, level)
      and every cut: Level { top(start, a, cut) != top(start, b, cut) }
  }
}

internal proof fn Forest.groups_nest(self, a: Int, b: Int) {
  require is_ranked(@nodes), 0 <= a < @size(), 0 <= b < @size()
  claim every low: Level {
    every high: Level {
      if low <= high and @are_together(a, b, low) { @are_together(a, b, high) }
    }
  } by {
    top_of_top(@nodes, a, low, high)
    top_of_top(@nodes, b, low, high)
  }
}

// Where a node's edge leads, if it's at or below a level, and otherwise -1.
spec fn parent_at<Level: Ordered + Owned>(nodes: [Node<Level>], node: Int, level: Level) -> Int {
  if nodes.get(node)?.edge is some(edge) and edge.level <= level { edge.parent } else { -1 }
}

proof fn listed_once<Level: Ordered + Copy + Owned>(
  nodes: [Node<Level>],
  tally: Tally<(Level, Size)>,
  parent: Size,
  level: Level,
  found: [(Level, Size)],
  children: [Size],
  child: Size,
) {
  require is_ranked(nodes), lists_children(tally, nodes, parent, -1), level == level
  require every key: (Level, Size) {
    found.count(each => each == key) == Int(key <= (level, nodes.size) and tally.weight_of(key) > 0)
  }

  require every key in found { key == key }
  require children == found.map(key => key.1)
  claim children.count_of(child) == Int(parent_at(nodes, child, level) == parent)

  spec sought: (Level, Size) = (nodes.get(child)?.edge?.level else level, child)

  count_same(found, each => each.1 == child, each => each == sought)
}

// The members are the leader and the children of those that are done, once each.
spec fn is_expanded<Level: Ordered + Owned>(
  nodes: [Node<Level>],
  leader: Int,
  level: Level,
  done: [Size],
  members: [Size],
) -> Bool {
  every node: Size {
    members.count_of(node) == Int(
      node == leader
        or (parent_at(nodes, node, level) >= 0
          and done.count_of(Size(parent_at(nodes, node, level))) > 0)
    )
  }
}

// No node is listed twice, so the search for members ends.
proof fn few_members<Level: Ordered + Owned>(
  nodes: [Node<Level>],
  leader: Int,
  level: Level,
  done: [Size],
  members: [Size],
) {
  require 0 <= leader < nodes.size, is_expanded(nodes, leader, level, done, members)
  claim members.size <= nodes.size

  pigeonhole_in_range(members, member => member, 0, nodes.size)
}

proof fn expand_one<Level: Ordered + Owned>(
  nodes: [Node<Level>],
  leader: Int,
  level: Level,
  before: [Size],
  done: Size,
  after: [Size],
) {
  require done < before.size,
    is_expanded(nodes, leader, level, before[..done], before),
    before.is_prefix_of(after),
    parent_at(nodes, leader, level) < 0
  require every child: Size {
    after.count_of(child)
      == before.count_of(child) + Int(parent_at(nodes, child, level) == before[done])
  }

  claim is_expanded(nodes, leader, level, after[..done + 1], after)

  prove after[..done + 1] == before[..done] + [before[done]]
  prove before == before[..done] + [before[done]] + before[done + 1..]
}

proof fn fully_expanded<Level: Ordered + Owned>(
  nodes: [Node<Level>],
  leader: Int,
  level: Level,
  members: [Size],
  node: Size,
) {
  require is_ranked(nodes),
    is_expanded(nodes, leader, level, members, members),
    0 <= leader < nodes.size,
    parent_at(nodes, leader, level) < 0
  decreases headroom(nodes, node)
  claim members.count_of(node) == Int(node < nodes.size and top(nodes, node, level) == leader)

  if nodes.get(node)?.edge is some(edge) {
    fully_expanded(nodes, leader, level, members, edge.parent)
  }
}
