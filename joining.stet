// What it means to join all the links at or below a level. The package's claims are written in
// these terms, and nothing here is compiled.

pub data Link<K: Owned, Level: Owned> { a: K, b: K, level: Level }

// With no links, each key is alone. Each link that's low enough makes its two ends' groups one.
pub spec fn joined<K: Key + Owned, Level: Ordered + Owned>(
  links: [Link<K, Level>],
  x: K,
  y: K,
  cut: Level,
) -> Bool {
  if links.size == 0 { return x == y }
  link = links[links.size - 1]
  earlier = links[..links.size - 1]
  joined(earlier, x, y, cut)
    or (link.level <= cut and joined(earlier, x, link.a, cut) and joined(earlier, y, link.b, cut))
    or (link.level <= cut and joined(earlier, x, link.b, cut) and joined(earlier, y, link.a, cut))
}
