part of forest

// Counts the large groups and their members by nodes, and proves how each node adds to those
// counts.

// How many of the first nodes are in large groups.
internal spec fn Forest.large_members(self, end: Int, level: Level, least_size: Int) -> Int {
  range_list(0, end).count(node => @member_count(node, level) >= least_size)
}

// How many of the first nodes lead large groups.
internal spec fn Forest.large_leaders(self, end: Int, level: Level, least_size: Int) -> Int {
  range_list(0, end)
    .count(node => @member_count(node, level) >= least_size and @leader_of(node, level) == node)
}

// How many nodes those lead.
internal spec fn Forest.led_by_large(self, end: Int, level: Level, least_size: Int) -> Int {
  range_list(0, @size())
    .count(node => @member_count(node, level) >= least_size and @leader_of(node, level) < end)
}

internal proof fn Forest.no_group_is_empty(self, node: Int) {
  require 0 <= node < @size()
  claim every level: Level { @member_count(node, level) > 0 } by {
    // The node is in its own group. An importer's proof, which starts afresh, needs to be told.
    prove range_list(0, @size())[node] == node

    // So it's counted.
    count_range(range_list(0, @size()), other => @are_together(node, other, level))
  }
}

internal proof fn Forest.leader_is_a_member(self, node: Int, level: Level) {
  require is_ranked(@nodes), 0 <= node < @size(), level == level

  spec leader = @leader_of(node, level)
  claim 0 <= leader < @size() and @leader_of(leader, level) == leader
  claim @member_count(leader, level) == @member_count(node, level)

  top_of_top(@nodes, node, level, level)
}

// A node that leads at one level leads at all below it, and one that doesn't leads at none above.
internal proof fn Forest.steps_down_once(self, node: Int, level: Level) {
  require is_ranked(@nodes), 0 <= node < @size(), level == level

  spec leads = @leader_of(node, level) == node
  claim every cut: Level {
    if cut == cut and (level <= cut) != leads { (@leader_of(node, cut) == node) == leads }
  }
}

internal proof fn Forest.one_more_leader(self, leader: Int, level: Level, least_size: Int) {
  require is_ranked(@nodes), 0 <= leader < @size(), level == level

  spec is_counted =
    @leader_of(leader, level) == leader and @member_count(leader, level) >= least_size
  claim @led_by_large(leader + 1, level, least_size)
    == @led_by_large(leader, level, least_size)
      + if is_counted { @member_count(leader, level) } else { 0 }

  spec all = range_list(0, @size())
  prove every node in all {
    (@member_count(node, level) >= least_size and @leader_of(node, level) == leader)
      == (is_counted and @are_together(leader, node, level))
  } by {
    @leader_is_a_member(node, level)
  }
}
