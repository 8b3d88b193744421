// The nested groups, as a forest of numbered nodes whose edges have levels.
//
// Each node has a random rank, and its edge leads to a node that outranks it. To find the leader of
// a node's group at some level, follow edges for as long as they're at or below that level. Two
// nodes are together exactly when they have the same leader.
//
// Levels rise strictly along every path. So an edge always leads straight to the leader at its own
// level, and everything below it is in that group by then. That keeps paths to about ln(n) edges,
// and makes a group's size a sum over its leader's children.
//
// The functions are `internal` because a `proved require` on a `pub` one would make each program
// that uses the package repeat all of its proofs.

part proofs/forest, proofs/paths, proofs/sizes, proofs/bounds, proofs/large

import splitmix
import ./tally { Tally, equal_keys, max_size, sum_bounds }

// This arbitrary number keeps the ranks apart from what a program gets from SplitMix with the same
// seed. Levels that rose with the ranks would make a path as long as its group is large.
const rank_salt: u64 = 0x6f1d_c4a3_52e9_b87b

type Edge<Level: Owned> { parent: Size, level: Level }
type Node<Level: Owned> { rank: u64, edge: Edge<Level>? }

internal type Forest<Level: Ordered + Copy + Owned> {
  random_state: u64,
  nodes: List<Node<Level>>,
  // Each node's children, by their levels and then their numbers, with the sizes of their subtrees.
  children: List<Tally<(Level, Size)>>,
  // The number of edges at each level. Each edge makes one group out of two.
  merges: Tally<Level>,
}

internal fn Forest.new(seed: u64) -> Forest<Level> {
  claim result.is_valid() and result.size() == 0
  claim every level: Level { result.merges_up_to(level) == 0 }

  Forest { random_state: seed ^ rank_salt, nodes: [], children: [], merges: Tally() }
}

// Adds a node that's alone at every level. Nodes are numbered from 0.
internal fn Forest.add_node(edit self) {
  proved require @is_valid()
  claim @is_valid() and @size() == (old self).size() + 1
  claim every node in 0..(old self).size() {
    every level: Level { @leader_of(node, level) == (old self).leader_of(node, level) }
  }

  claim every level: Level { @leader_of(@size() - 1, level) == @size() - 1 }
  claim every level: Level { @merges_up_to(level) == (old self).merges_up_to(level) }

  @nodes.push(Node { rank: splitmix.next(edit @random_state), edge: none })
  @children.push(Tally())
  proof no_new_edges(old @nodes, @nodes)
}

internal fn Forest.leader(self, node: Size, level: Level) -> Size {
  proved require is_ranked(@nodes), node < @size()
  claim result == @leader_of(node, level)

  var at = node
  while @nodes[at].edge is some(edge) and edge.level <= level {
    // Every node on the way has the same leader.
    invariant at < @size() and top(@nodes, at, level) == top(@nodes, node, level)
    decreases headroom(@nodes, at)

    at = edge.parent
  }

  at
}

internal fn Forest.is_leader(self, node: Size, level: Level) -> Bool {
  proved require is_ranked(@nodes), node < @size(), level == level
  claim result == (@leader_of(node, level) == node)

  @nodes[node].edge is not some(edge) or level < edge.level
}

// Returns the lowest level at which a node isn't its group's leader, if there is one.
internal fn Forest.leads_until(self, node: Size) -> Level? {
  proved require is_ranked(@nodes), node < @size()
  claim if result is some(lowest) { lowest == lowest }
  claim every level: Level {
    (@leader_of(node, level) != node) == (result is some(lowest) and lowest <= level)
  }

  @nodes[node].edge?.level
}

// Returns the lowest level at which two different nodes are together, if there is one.
internal fn Forest.meeting_level(self, a: Size, b: Size) -> Level? {
  proved require @is_valid(), a < @size(), b < @size(), a != b
  claim if result is some(lowest) { lowest == lowest }
  claim every level: Level {
    @are_together(a, b, level) == (result is some(lowest) and lowest <= level)
  }

  var lower = a, upper = b, highest: Level? = none
  while lower != upper {
    invariant lower < @size() and upper < @size()
    invariant if highest is some(level) { level == level } else { lower != upper }
    invariant every level: Level {
      @are_together(a, b, level)
        == (@are_together(lower, upper, level) and (highest is not some(passed) or passed <= level))
    }

    decreases headroom(@nodes, lower) + headroom(@nodes, upper)

    if @outranks(lower, upper) { swap(edit lower, edit upper) }
    edge = try @nodes[lower].edge
    if highest is not some(level) or level < edge.level { highest = edge.level }
    lower = edge.parent
  }

  highest
}

// Returns the members of a node's group, in no particular order.
internal fn Forest.group(self, node: Size, level: Level) -> List<Size> {
  proved require @is_valid(), node < @size(), level == level
  claim result.size > 0
  claim every member in result { member < @size() }
  claim every other: Size {
    result.count_of(other) == Int(other < @size() and @are_together(node, other, level))
  }

  leader = @leader(node, level)
  proof top_of_top(@nodes, node, level, level)
  var members: List<Size> = [leader], done: Size = 0
  while done < members.size {
    invariant done <= members.size and is_expanded(@nodes, leader, level, members[..done], members)
    decreases max(@size() - done, 0)

    proof few_members(@nodes, leader, level, members[..done], members)
    spec before = members
    members.append(@children_up_to(members[done], level))
    proof expand_one(@nodes, leader, level, before, done, members)
    done += 1
  }

  prove every other: Size {
    members.count_of(other) == Int(other < @size() and top(@nodes, other, level) == leader)
  } by {
    fully_expanded(@nodes, leader, level, members, other)
  }

  members
}

fn Forest.children_up_to(self, parent: Size, level: Level) -> List<Size> {
  proved require @lists_its_edges(), parent < @size(), level == level
  claim every child: Size {
    result.count_of(child) == Int(parent_at(@nodes, child, level) == parent)
  }

  var found = List<(Level, Size)>()
  @children[parent].list_up_to((level, @nodes.size), edit found)
  children = found.map(((_, child)) => child)
  prove every child: Size {
    children.count_of(child) == Int(parent_at(@nodes, child, level) == parent)
  } by {
    listed_once(@nodes, @children[parent], parent, level, found, children, child)
  }

  children
}

internal fn Forest.group_size(self, node: Size, level: Level) -> Size {
  proved require @is_valid(), node < @size(), level == level
  claim result == @member_count(node, level)

  proof @size_is_recorded(node, level)
  1 + @children[@leader(node, level)].total_up_to((level, @nodes.size))
}

// Returns the lowest level at which a node's group has more than `size` members, if there is one.
// It climbs to the first node whose own children take it past that size.
internal fn Forest.outgrowing_level(self, node: Size, size: Size) -> Level? {
  proved require @is_valid(), node < @size(), size > 0
  claim @outgrows_at(node, size, result)

  var at = node, entered: Level? = none
  loop {
    invariant at < @size() and @has_climbed(node, at, entered, size)
    decreases headroom(@nodes, at)

    if @level_from_children(at, size) is some(level) {
      // The node may have entered this group only after it reached that size.
      proof @climb_ends(node, at, entered, size, level)
      return if entered is some(later) and level < later { later } else { level }
    }

    edge = @nodes[at].edge else {
      // At the top, the group has all the members that it will ever have.
      proof @climb_ends(node, at, entered, size, none)
      return none
    }

    // This node's children never take the group that far, so it has to follow its edge.
    proof @climbs_on(node, at, entered, size)
    (at, entered) = (edge.parent, edge.level)
  }
}

// Returns `outgrowing_level` for every node, by the same climb. To be quick, it searches each list
// of children just once, and stops at the first node whose answer is known.
internal fn Forest.all_outgrowing_levels(self, size: Size) -> List<Level?> {
  proved require @is_valid(), size > 0
  claim result.size == @size()
  claim every node, found in result { @outgrows_at(node, size, found) }

  var levels = List<Level?>()
  for node in 0..@nodes.size {
    invariant levels.size == node
      and every at, found in levels { @is_known_so_far(at, size, found) }

    levels.push(@level_from_children(node, size))
  }

  for node in 0..@nodes.size {
    invariant levels.size == @size()
      and every at, found in levels { @is_known_so_far(at, size, found) }
    invariant every at in 0..node { @outgrows_at(at, size, levels[at]) }

    var at = node, entered: Level? = none
    while levels[at] is none and @nodes[at].edge is some(edge) {
      invariant at < @size() and @has_climbed(node, at, entered, size)
      decreases headroom(@nodes, at)

      proof @climbs_on(node, at, entered, size)
      (at, entered) = (edge.parent, edge.level)
    }

    proof @climb_ends(node, at, entered, size, levels[at])
    if entered is some(later) and levels[at] is some(level) {
      levels[node] = if level < later { later } else { level }
    }
  }

  levels
}

// Returns the level at which a node's own children give its group more than `size` members, if they
// ever do.
fn Forest.level_from_children(self, node: Size, size: Size) -> Level? {
  proved require @is_valid(), node < @size(), size > 0
  claim @is_known_so_far(node, size, result)

  reached = @children[node].key_reaching(size)
  proof @outgrows(node, size, reached)
  reached?.0
}

internal fn Forest.group_count(self, level: Level) -> Size {
  proved require @is_valid(), level == level
  claim result == @size() - @merges_up_to(level)

  proof @few_merges()
  @nodes.size - @merges.total_up_to(level)
}

// Returns the lowest level that has at most `count` groups, if there is one.
internal fn Forest.level_with_at_most(self, count: Size) -> Level? {
  proved require @is_valid(), count < @size()
  claim if result is some(lowest) { lowest == lowest }
  claim every level: Level {
    (@size() - @merges_up_to(level) <= count) == (result is some(lowest) and lowest <= level)
  }

  @merges.key_reaching(@nodes.size - count)
}

// Makes two nodes' groups one, at the given level and at all those above it. Returns the higher
// level at which they used to meet, if there was one.
internal fn Forest.join(edit self, a: Size, b: Size, level: Level) -> Level? {
  proved require @is_valid(), max(a, b) < @size(), level == level, not @are_together(a, b, level)
  claim @is_valid() and @size() == (old self).size()
  claim every x in 0..@size() {
    every y in 0..@size() {
      every cut: Level {
        @are_together(x, y, cut) == together_with_link(old @nodes, a, b, level, x, y, cut)
      }
    }
  }

  claim every cut: Level {
    (old self).are_together(a, b, cut) == (result is some(met) and met <= cut)
  }

  claim if result is some(met) { level < met }
  claim every cut: Level {
    @merges_up_to(cut)
      == (old self).merges_up_to(cut) + Int(level <= cut and not (old self).are_together(a, b, cut))
  }

  proof @few_merges()
  before = @splice(a, b, level)
  @merges.put(level, @merges.weight(level) + 1)
  if before is some(higher) { @merges.put(higher, @merges.weight(higher) - 1) }
  before
}

// Adds a link to the edges, and returns the level of the edge that's then left over, if any.
//
// This zips their paths together, from the bottom up. The link that's still pending moves along an
// edge that's no higher than itself. It takes the place of a higher one, which becomes pending.
//
// Only nodes on those paths change size. Each is reached after all that it outranks, so its size is
// final by then.
fn Forest.splice(edit self, a: Size, b: Size, level: Level) -> Level? {
  proved require @lists_its_edges(), @is_sized()
  proved require max(a, b) < @size(), level == level, not @are_together(a, b, level)
  claim @lists_its_edges() and @is_sized() and @size() == (old self).size()
  claim group_alike(old @nodes, a, b, level, @nodes, a, a, level)
  claim every cut: Level {
    (old self).are_together(a, b, cut) == (result is some(met) and met <= cut)
  }

  claim if result is some(met) { met == met }
  claim trades_edges(old @nodes, @nodes, level, result)

  proof zip_starts(@nodes, a, b, level)
  var lower = a, upper = b, pending = level
  while lower != upper {
    // The lists of children match the edges throughout, and only their sizes lag behind.
    invariant @lists_its_edges()
      and max(lower, upper) < @size() == (old self).size()
      and pending == pending
    invariant is_zipping(old @nodes, a, b, level, @nodes, lower, upper, pending)
    invariant @is_sized_off_paths(lower, upper)

    // The new link's level has gained an edge, and the pending one's has lost one.
    invariant trades_edges(old @nodes, @nodes, level, pending)
    decreases headroom(@nodes, lower) + headroom(@nodes, upper)

    proof zip_turns(old @nodes, a, b, level, @nodes, lower, upper, pending)
    if @outranks(lower, upper) { swap(edit lower, edit upper) }
    if @nodes[lower].edge is some(edge) and edge.level <= pending {
      proof zip_climbs(old @nodes, a, b, level, @nodes, lower, upper, pending)
      parent = edge.parent
      proof @finds_room(lower, upper, lower)
      @record_size(lower)
      lower = parent
      continue
    }

    spec before = @nodes
    old_edge = @demote(lower, upper, pending)
    proof zip_displaces(old @nodes, a, b, level, before, @nodes, lower, upper, pending)
    displaced = old_edge else {
      @record_sizes_from(upper)
      return none
    }

    (lower, pending) = (displaced.parent, displaced.level)
  }

  @record_sizes_from(upper)
  pending
}

// Puts a leader's group under that of `upper` from some level up, and returns the edge that it had.
fn Forest.demote(edit self, lower: Size, upper: Size, level: Level) -> Edge<Level>? {
  proved require @lists_its_edges(), is_above(@nodes, upper, lower), level == level
  proved require @leader_of(lower, level) == lower, @is_sized_off_paths(lower, upper)
  claim @lists_its_edges()
    and same_ranks(old @nodes, @nodes)
    and identical(result, old @nodes[lower].edge)
  claim is_displaced(old @nodes, @nodes, lower, upper, level)
  claim @is_sized_off_paths(result?.parent else upper, upper)
  claim trades_edges(old @nodes, @nodes, level, result?.level)

  // It no longer leads at that level or above, so it hands over the children that it has there.
  while @children[lower].last_key() is some((child_level, child)) and level <= child_level {
    // Moving a child changes no grouping, given the link that's about to be made.
    invariant @lists_its_edges() and is_handed_over(old @nodes, @nodes, lower, upper, level)
    invariant @is_sized_off_paths(lower, upper)
    invariant every cut: Level { edge_count(@nodes, cut) == edge_count(old @nodes, cut) }
    decreases child_count(@nodes, lower)

    spec before = self
    proof @finds_room(lower, upper, child)
    _ = @reattach(child, upper, child_level)
    proof one_child_fewer(before.nodes, @nodes, lower, child)
    proof hand_over(old @nodes, before.nodes, @nodes, lower, upper, level, child, child_level)
    proof stays_sized(before, self, child, upper, child_level, lower)
  }

  spec before = self
  proof @keeps_lower_children(lower, level)
  proof @finds_room(lower, upper, lower)
  displaced = @reattach(lower, upper, level)
  proof displace(old @nodes, before.nodes, @nodes, lower, upper, level)
  proof stays_sized(before, self, lower, upper, level, displaced?.parent else upper)
  displaced
}

// Gives a node an edge to the leader of `target` at some level, and returns the edge that it had.
fn Forest.reattach(edit self, node: Size, target: Size, level: Level) -> Edge<Level>? {
  proved require @lists_its_edges(), is_above(@nodes, target, node), level == level
  proved require @has_room_for(node)
  claim @lists_its_edges() and is_reattached(old @nodes, @nodes, node, target, level)
  claim identical(result, old @nodes[node].edge)
  claim @has_sized_since(old self, node)
  claim trades_edges(old @nodes, @nodes, level, result?.level)

  replacement = Edge { parent: @leader(target, level), level }
  displaced = replace(edit @nodes[node].edge, replacement)
  proof one_edge_traded(old @nodes, @nodes, node, level)
  if displaced is some(edge) { @children[edge.parent].put((edge.level, node), 0) }
  @record_size(node)
  displaced
}

// Writes the size of a node's subtree in its parent's list of children.
fn Forest.record_size(edit self, node: Size) {
  proved require is_ranked(@nodes), @lists_all_but(node), node < @size(), @has_room_for(node)
  claim @lists_its_edges() and @has_sized_since(old self, node)

  edge = @nodes[node].edge else return
  size = 1 + @children[node].total()
  @children[edge.parent].put((edge.level, node), size)
}

fn Forest.record_sizes_from(edit self, node: Size) {
  proved require @lists_its_edges(), @is_sized_off_paths(node, node), node < @size()
  claim @lists_its_edges() and @is_sized()

  var at = node
  while @nodes[at].edge?.parent is some(parent) {
    // Only the sizes on the rest of the path are still stale.
    invariant @lists_its_edges() and @is_sized_off_paths(at, at) and at < @size()
    decreases headroom(@nodes, at)

    proof @finds_room(at, at, at)
    @record_size(at)
    at = parent
  }
}

fn Forest.outranks(self, a: Size, b: Size) -> Bool {
  proved require max(a, b) < @size()

  @nodes[a].rank > @nodes[b].rank or (@nodes[a].rank == @nodes[b].rank and a > b)
}

// The claims above are written in these terms, and those in proofs/. Where one says that a level
// equals itself, it means that the level isn't NaN.

internal spec fn Forest.size(self) -> Int { @nodes.size }

internal spec fn Forest.is_valid(self) -> Bool {
  @lists_its_edges() and @is_sized() and @counts_its_edges()
}

internal spec fn Forest.merges_up_to(self, level: Level) -> Int { @merges.sum_up_to(level) }

internal spec fn Forest.leader_of(self, node: Int, level: Level) -> Int { top(@nodes, node, level) }

internal spec fn Forest.are_together(self, a: Int, b: Int, level: Level) -> Bool {
  @leader_of(a, level) == @leader_of(b, level)
}

internal spec fn Forest.member_count(self, node: Int, level: Level) -> Int {
  opaque

  claim result <= @size()

  range_list(0, @size()).count(other => @are_together(node, other, level))
}

// The lowest level at which a node's group has more than `size` members, or none if it never has.
internal spec fn Forest.outgrows_at(self, node: Int, size: Int, found: Level?) -> Bool {
  opaque

  (found is not some(lowest) or lowest == lowest) and every level: Level {
    (@member_count(node, level) > size) == (found is some(lowest) and lowest <= level)
  }
}
