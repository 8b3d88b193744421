import thresholds { Groups, UnorderedLevel }

// Each test tries several forests.
fn records() -> Groups<Text, Int> {
  var groups = Groups<Text, Int>.new(u64(each(0..4)))
  for key in ["m", "c", "x", "a", "t", "k"] { groups.add(key) }
  for (a, b, level) in [("a", "x", 1), ("c", "t", 2), ("t", "a", 4), ("m", "c", 7)] {
    _ = groups.link(a, b, level)
  }

  groups
}

test "a key that's alone is its own original" {
  groups = records()
  key = each("m", "c", "x", "a", "t", "k")
  expect groups.original(key, 0) == key
  expect groups.original("m", 4) == "m" and groups.original("k", 100) == "k"
}

test "a group's original is the key in it that was added first" {
  groups = records()
  for key in ["a", "x"] {
    expect groups.original(key, 1) == "x" and groups.original(key, 3) == "x"
  }

  for key in ["c", "t"] { expect groups.original(key, 3) == "c" }
  for key in ["a", "c", "t", "x"] { expect groups.original(key, 4) == "c" }
  for key in ["a", "c", "m", "t", "x"] { expect groups.original(key, 7) == "m" }
}

test "a lower link changes originals from its level up" {
  var groups = records()
  _ = groups.link("a", "m", 2)
  expect groups.original("a", 1) == "x"
  expect groups.original("a", 2) == "m" and groups.original("x", 2) == "m"
  expect groups.original("t", 2) == "c" and groups.original("t", 4) == "m"
}

test "adding a key a second time doesn't change its place" {
  var groups = records()
  groups.add("x")
  groups.add("b")
  _ = groups.link("b", "k", 1)
  expect groups.original("a", 1) == "x" and groups.original("b", 1) == "k"
}

test "minus infinity has originals, an unknown key has none, and NaN is refused" {
  var groups = Groups<Text, F64>.new()
  groups.add("q")
  groups.add("p")
  _ = groups.link("p", "q", -F64.infinity())
  expect groups.original("p", -F64.infinity()) == "q"
  expect groups.original("z", 0.0) is none and groups.key_count() == 2
  expect groups.original(each("p", "z"), 0.0 / 0.0) fails UnorderedLevel {}
}

test "of keys that were only linked, the lowest is the original, however the links arrive" {
  var groups = Groups<Int, Int>.new()
  for (a, b) in each([(3, 2), (2, 1)], [(2, 1), (3, 2)]) { _ = groups.link(a, b, 5) }
  expect groups.original(each(1, 2, 3), 5) == 1
}

test "only add gives a key its place, whether its link comes before or after" {
  var groups = Groups<Int, Int>.new()
  link_at = each(0..3)
  for at, key in [3, 2, 3] {
    if at == link_at {
      _ = groups.link(1, 2, 5)
      _ = groups.link(2, 3, 6)
    }

    groups.add(key)
  }

  expect groups.original(1, 5) == 2 and groups.original(1, 6) == 3
}

test "a key that's added late still comes before those that were only linked" {
  var groups = Groups<Text, Int>.new(u64(each(0..4)))
  _ = groups.link("m", "x", 1)
  _ = groups.link("x", "a", 1)
  expect groups.original("m", 1) == "a"

  groups.add("z")
  _ = groups.link("z", "m", 1)
  expect groups.original("m", 1) == "z"
}
