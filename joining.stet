// What it means to join all the links at or below a level. The package's claims are written in
// these terms, and nothing here is compiled.

pub data Link<K: Owned, Level: Owned> { a: K, b: K, level: Level }

// With no links, each key is alone. Each link that's low enough makes its two ends' groups one.
pub spec fn joined<K: Key + Owned, Level: Ordered + Owned>(
  links: [Link<K, Level>],
  x: K,
  y: K,
  cut: Level,
) -> Bool {
  if links.size == 0 { return x == y }
  link = links[links.size - 1]
  earlier = links[..links.size - 1]
  joined(earlier, x, y, cut)
    or (link.level <= cut and joined(earlier, x, link.a, cut) and joined(earlier, y, link.b, cut))
    or (link.level <= cut and joined(earlier, x, link.b, cut) and joined(earlier, y, link.a, cut))
}

// How many of the links make one group out of two. There are that many fewer groups than keys.
pub spec fn merge_count<K: Key + Owned, Level: Ordered + Owned>(
  links: [Link<K, Level>],
  cut: Level,
) -> Int {
  claim result >= 0

  if links.size == 0 { return 0 }
  link = links[links.size - 1]
  earlier = links[..links.size - 1]
  merge_count(earlier, cut) + Int(link.level <= cut and not joined(earlier, link.a, link.b, cut))
}

// The lowest key in a key's group, which stands for that group.
pub spec fn lowest_joined<K: Key + Ordered + Copy + Owned, Level: Ordered + Owned>(
  links: [Link<K, Level>],
  x: K,
  cut: Level,
) -> K {
  if links.size == 0 { return x }
  link = links[links.size - 1]
  earlier = links[..links.size - 1]
  own = lowest_joined(earlier, x, cut)
  a = lowest_joined(earlier, link.a, cut)
  b = lowest_joined(earlier, link.b, cut)
  if link.level <= cut and (own == a or own == b) {
    if a < b { a } else { b }
  } else {
    own
  }
}

// A group holds together: it's the same whichever member you start from.
pub proof fn joined_is_an_equivalence<K: Key + Owned, Level: Ordered + Owned>(
  links: [Link<K, Level>],
  x: K,
  y: K,
  z: K,
  cut: Level,
) {
  decreases links.size
  claim joined(links, x, x, cut)
  claim if joined(links, x, y, cut) {
    joined(links, y, x, cut) and joined(links, x, z, cut) == joined(links, y, z, cut)
  }

  if links.size > 0 {
    link = links[links.size - 1]
    earlier = links[..links.size - 1]
    prove every p: K {
      every q: K {
        every r: K {
          if joined(earlier, p, q, cut) {
            joined(earlier, q, p, cut) and joined(earlier, p, r, cut) == joined(earlier, q, r, cut)
          }
        }
      }
    } by {
      joined_is_an_equivalence(earlier, p, q, r, cut)
    }

    joined_is_an_equivalence(earlier, x, y, z, cut)
  }
}

// No link is lost, wherever it comes in the list.
pub proof fn ends_are_joined<K: Key + Owned, Level: Ordered + Owned>(
  links: [Link<K, Level>],
  at: Int,
  cut: Level,
) {
  require 0 <= at < links.size, links[at].level <= cut
  decreases links.size
  claim joined(links, links[at].a, links[at].b, cut)

  earlier = links[..links.size - 1]
  joined_is_an_equivalence(earlier, links[at].a, links[at].a, links[at].a, cut)
  joined_is_an_equivalence(earlier, links[at].b, links[at].b, links[at].b, cut)
  if at < earlier.size { ends_are_joined(earlier, at, cut) }
}

// Whether no link at or below a level leads out of some keys.
pub spec fn is_cut_off<K: Key + Owned, Level: Ordered + Owned>(
  links: [Link<K, Level>],
  island: [K],
  cut: Level,
) -> Bool {
  every link in links {
    if link.level <= cut { island.has(link.a) == island.has(link.b) }
  }
}

// Nothing is joined but by a chain of links.
pub proof fn islands_stay_apart<K: Key + Owned, Level: Ordered + Owned>(
  links: [Link<K, Level>],
  island: [K],
  x: K,
  y: K,
  cut: Level,
) {
  require is_cut_off(links, island, cut)
  decreases links.size
  claim if joined(links, x, y, cut) { island.has(x) == island.has(y) }

  if links.size > 0 {
    earlier = links[..links.size - 1]
    prove every p: K {
      every q: K {
        if joined(earlier, p, q, cut) { island.has(p) == island.has(q) }
      }
    } by {
      islands_stay_apart(earlier, island, p, q, cut)
    }
  }
}

// Whether each of some links is among some others, perhaps the other way around.
pub spec fn are_among<K: Key + Owned, Level: Ordered + Owned>(
  links: [Link<K, Level>],
  others: [Link<K, Level>],
) -> Bool {
  every link in links {
    any other in others {
      other.level == link.level
        and ((other.a, other.b) == (link.a, link.b) or (other.b, other.a) == (link.a, link.b))
    }
  }
}

pub proof fn more_links_join_more<K: Key + Owned, Level: Ordered + Owned>(
  links: [Link<K, Level>],
  more: [Link<K, Level>],
  x: K,
  y: K,
  cut: Level,
) {
  require are_among(links, more)
  decreases links.size
  claim if joined(links, x, y, cut) { joined(more, x, y, cut) }

  if links.size > 0 {
    earlier = links[..links.size - 1]
    prove every p: K {
      every q: K {
        if joined(earlier, p, q, cut) { joined(more, p, q, cut) }
      }
    } by {
      more_links_join_more(earlier, more, p, q, cut)
    }

    prove every at in 0..more.size {
      if more[at].level <= cut { joined(more, more[at].a, more[at].b, cut) }
    } by {
      ends_are_joined(more, at, cut)
    }

    prove every p: K {
      every q: K {
        every r: K {
          if joined(more, p, q, cut) {
            joined(more, q, p, cut) and joined(more, p, r, cut) == joined(more, q, r, cut)
          }
        }
      }
    } by {
      joined_is_an_equivalence(more, p, q, r, cut)
    }
  }
}

pub proof fn higher_levels_join_more<K: Key + Owned, Level: Ordered + Owned>(
  links: [Link<K, Level>],
  x: K,
  y: K,
  low: Level,
  high: Level,
) {
  require low <= high
  decreases links.size
  claim if joined(links, x, y, low) { joined(links, x, y, high) }

  if links.size > 0 {
    earlier = links[..links.size - 1]
    prove every p: K {
      every q: K {
        if joined(earlier, p, q, low) { joined(earlier, p, q, high) }
      }
    } by {
      higher_levels_join_more(earlier, p, q, low, high)
    }
  }
}

pub proof fn lowest_stands_for_its_group<K: Key + Ordered + Copy + Owned, Level: Ordered + Owned>(
  links: [Link<K, Level>],
  x: K,
  y: K,
  cut: Level,
) {
  decreases links.size

  spec lowest = lowest_joined(links, x, cut)
  claim joined(links, x, y, cut) == (lowest == lowest_joined(links, y, cut))
  claim lowest <= x and lowest_joined(links, lowest, cut) == lowest

  if links.size > 0 {
    link = links[links.size - 1]
    earlier = links[..links.size - 1]
    lowest_stands_for_its_group(earlier, x, y, cut)
    lowest_stands_for_its_group(earlier, x, link.a, cut)
    lowest_stands_for_its_group(earlier, x, link.b, cut)
    lowest_stands_for_its_group(earlier, y, link.a, cut)
    lowest_stands_for_its_group(earlier, y, link.b, cut)
    lowest_stands_for_its_group(earlier, link.a, link.b, cut)
    lowest_stands_for_its_group(earlier, link.b, link.a, cut)
  }
}

// Each link that makes two groups one leaves one key fewer that's the lowest in its group.
pub proof fn merges_leave_the_groups<K: Key + Ordered + Copy + Owned, Level: Ordered + Owned>(
  links: [Link<K, Level>],
  keys: [K],
  cut: Level,
) {
  require keys.all_distinct(key => key)
  require every link in links { keys.has(link.a) and keys.has(link.b) }
  decreases links.size
  claim keys.count(key => lowest_joined(links, key, cut) == key)
    == keys.size - merge_count(links, cut)
  claim every key in keys { keys.has(lowest_joined(links, key, cut)) }

  if links.size > 0 {
    link = links[links.size - 1]
    earlier = links[..links.size - 1]
    merges_leave_the_groups(earlier, keys, cut)
    lowest_stands_for_its_group(earlier, link.a, link.b, cut)
    lowest_stands_for_its_group(earlier, link.b, link.a, cut)
    a = lowest_joined(earlier, link.a, cut)
    b = lowest_joined(earlier, link.b, cut)
    higher = if a < b { b } else { a }
    if link.level <= cut and a != b {
      if keys.find_where(key => key == higher) is some(at) {
        count_differs_at(
          keys,
          at,
          key => lowest_joined(links, key, cut) == key,
          key => lowest_joined(earlier, key, cut) == key,
        )
      }
    }
  }
}
