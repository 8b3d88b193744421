part of thresholds

proof fn keys_of_nodes<K: Key + Copy + Owned>(map: Map<K, ()>, nodes: [Size], keys: [K], key: K) {
  require keys.size == nodes.size,
    every i, node in nodes { node < map.size and keys[i] == map.key_at(node) }
  decreases nodes.size
  claim keys.count_of(key) == if map.position(key) is some(node) { nodes.count_of(node) } else { 0 }

  if nodes.size > 0 {
    keys_of_nodes(map, nodes[..nodes.size - 1], keys[..keys.size - 1], key)
  }
}

proof fn keys_once<K: Key + Copy + Owned>(map: Map<K, ()>, keys: [K]) {
  require is_permutation(keys, map.keys())
  claim every key: K { keys.count_of(key) == Int(map.has(key)) } by {
    permutation_count_of(keys, map.keys(), key)
  }

  claim every key in keys { map.has(key) }
}

proof fn Groups.led_by(self, keys: [K], leader: Size?, level: Level, group: [K]) {
  require every key: K { keys.count_of(key) == Int(@has(key)) }
  require every key in keys { @has(key) }
  require every i in 0..keys.size {
    every j in 0..i { keys[j] <= keys[i] }
  }

  require group.size > 0, group == keys.filter(key => @leader(key, level) == leader)
  claim @has(group[0])
    and @leader(group[0], level) == leader
    and @is_group_of(group, group[0], level)
}

proof fn Groups.counts_agree(self, key: K, node: Int) {
  require @keys.position(key) == node
  claim every level: Level {
    @joined_count(key, level) == @forest.member_count(node, level)
  } by {
    prove every i, other in @keys.keys() {
      @keys.position(other) == i
        and joined(@links, key, other, level) == @forest.are_together(node, i, level)
    }
  }
}

spec fn is_ascending<K: Ordered + Owned>(keys: [K]) -> Bool {
  every i in 0..keys.size {
    every j in 0..i { keys[j] < keys[i] }
  }
}

spec fn is_grouped<K: Key + Ordered + Copy + Owned>(
  groups: Map<Size?, List<K>>,
  keys: [K],
  leader_of: fn(K) -> Size?,
) -> Bool {
  (every key in keys { groups.has(leader_of(key)) })
    and (every leader, group in groups {
      group.size > 0 and group == keys.filter(key => leader_of(key) == leader)
    })
    and every i in 0..groups.size {
      every j in 0..i { groups.value_at(j)[0] < groups.value_at(i)[0] }
    }
}
