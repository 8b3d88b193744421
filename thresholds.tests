import time

test "a lower link is spliced in below the higher ones" {
  var towns = Groups<Text, Int>.new()
  expect towns.link("Ash", "Birch", 9) == :joined
  expect towns.link("Birch", "Cedar", 4) == :joined
  expect towns.meeting("Ash", "Birch") == :at(9)

  expect towns.link("Ash", "Cedar", 2) == :lowered(9)
  expect towns.meeting("Ash", "Birch") == :at(4)
  expect towns.are_together("Ash", "Birch", 4) and not towns.are_together("Ash", "Birch", 3)
}

test "groups are listed in the order of their keys" {
  var names = Groups<Text, Int>.new()
  _ = names.link("zoe", "kim", 1)
  names.add("max")
  _ = names.link("kim", "abe", 2)
  expect names.group("zoe", 2) == ["abe", "kim", "zoe"]
  expect names.all_groups(1) == [["abe"], ["kim", "zoe"], ["max"]]
}

test "a link at or above where its keys meet is redundant" {
  var groups = Groups<Int, Int>.new()
  _ = groups.link(1, 2, 3)
  _ = groups.link(2, 3, 5)
  expect groups.link(3, 1, each(5, 6, Int.max_value())) == :redundant
  expect groups.meeting(1, 3) == :at(5)
}

test "linking a key to itself only adds it" {
  var groups = Groups<Int, Int>.new()
  expect groups.meeting(1, 1) == :apart
  expect groups.link(1, 1, 5) == :added_key
  expect groups.link(1, 1, 0) == :redundant
  expect groups.meeting(1, 1) == :same_key and groups.are_together(1, 1, Int.min_value())
}

test "a cutoff says when ties skip the count, and when no level gives it" {
  var groups = Groups<Int, Int>.new()
  for (a, b, level) in [(1, 2, 10), (3, 4, 20), (4, 5, 20)] { _ = groups.link(a, b, level) }
  expect groups.cutoff(5) == :below_every_link
  expect groups.cutoff(4) == :at(10)
  expect groups.cutoff(3) == :skipped(20, 2)
  expect groups.cutoff(2) == :at(20)
  expect groups.cutoff(each(Int.min_value(), 0, 1, 6, Int.max_value())) == :out_of_reach

  // A lower link breaks the tie.
  _ = groups.link(3, 5, 15)
  expect groups.cutoff(3) == :at(15)
}

test "a group's growth has one step for each level, however many links tie there" {
  var groups = Groups<Int, Int>.new(each(0, 1, 2, 3))
  for (a, b, level) in [(4, 5, 1), (3, 4, 7), (1, 3, 7), (1, 2, 2)] { _ = groups.link(a, b, level) }
  groups.add(6)
  expect groups.growth(1) == [Growth { level: 2, size: 2 }, Growth { level: 7, size: 5 }]
  expect groups.group_size(1, 1) == 1 and groups.group_size(1, 6) == 2
  expect groups.growth(6) == [] and groups.group_size(6, 9) == 1
  expect groups.growth(7) is none and groups.group_size(7, 9) is none
}

test "with no keys there are no groups" {
  groups = Groups<Int, Int>.new()
  expect groups.group_count(0) == 0 and groups.all_groups(0) == [] and groups.group(1, 0) is none
  expect groups.cutoff(0) == :below_every_link and groups.cutoff(1) == :out_of_reach
}

test "the extreme levels are ordinary ones" {
  var groups = Groups<Int, F64>.new()
  expect groups.link(1, 2, F64.infinity()) == :joined
  expect not groups.are_together(1, 2, F64.max_value())
  expect groups.link(1, 2, -F64.infinity()) == :lowered(F64.infinity())
  expect groups.meeting(1, 2) == :at(-F64.infinity())
}

test "NaN is refused, and adds no key" {
  nan = 0.0 / 0.0
  var groups = Groups<Int, F64>.new(), pairs = Groups<Int, (Int, F64)>.new()
  expect groups.link(1, 2, nan) fails UnorderedLevel {}
  expect pairs.link(1, 2, (0, nan)) fails UnorderedLevel {}
  expect groups.key_count() == 0 and pairs.key_count() == 0
  expect groups.are_together(1, 2, nan) fails UnorderedLevel {}
  expect groups.group_size(1, nan) fails UnorderedLevel {}
  expect groups.group(1, nan) fails UnorderedLevel {}
  expect groups.all_groups(nan) fails UnorderedLevel {}
  expect groups.group_count(nan) fails UnorderedLevel {}
}

test "the failure for NaN says what's wrong" {
  expect "{UnorderedLevel {}}" == "a level can't be NaN"
}

// Which key leads each of 64 pairs. It follows from the ranks, and no answer shows it.
fn leaders_with(seed: u64) -> List<Size?> {
  var groups = Groups<Int, Int>.new(seed)
  for pair in 0..64 { _ = groups.link(2 * pair, 2 * pair + 1, 0) }
  List.filled_by(64, pair => groups.leader(2 * pair, 0))
}

// Otherwise a secret seed would be no defense against links that are chosen to be slow.
test "every bit of the seed changes the ranks" {
  expect leaders_with(u64(1) << each(0..64)) != leaders_with(0)
}

fn date(text: Str) -> time.Date { time.Date.parse(text) else panic("not a date") }

test "levels can be dates" {
  var accounts = Groups<Text, time.Date>.new()
  _ = accounts.link("ann", "a.lee", date("9999-12-31"))
  _ = accounts.link("a.lee", "al", date("2020-02-29"))
  expect accounts.link("al", "ann", date("2021-01-01")) == :lowered(date("9999-12-31"))
  expect accounts.meeting("ann", "a.lee") == :at(date("2021-01-01"))
}

test "levels can be bytes, from the lowest to the highest" {
  var groups = Groups<Text, u8>.new()
  _ = groups.link("a", "b", 0)
  _ = groups.link("b", "c", 255)
  expect groups.cutoff(3) == :below_every_link
  expect groups.cutoff(2) == :at(0) and groups.cutoff(1) == :at(255)
  expect groups.group_count(0) == 2 and groups.group_count(254) == 2
}

test "levels that are text are compared as text" {
  var groups = Groups<Int, Text>.new()
  _ = groups.link(1, 2, "9")
  _ = groups.link(2, 3, "10")
  expect groups.meeting(1, 3) == :at("9") and groups.all_groups("5") == [[1], [2, 3]]
  expect groups.link(1, 3, "") == :lowered("9")
  expect groups.meeting(1, 2) == :at("10")
}

test "editing a copy leaves the first as it was" {
  var first = Groups<Text, Int>.new()
  _ = first.link("a", "b", 4)
  var second = copy first
  expect second.link("a", "b", 1) == :lowered(4)
  second.add("z")
  second.add("b")
  expect second.key_count() == 3 and second.meeting("a", "b") == :at(1)
  expect second.original("a", 4) == "b"
  expect first.key_count() == 2 and first.meeting("a", "b") == :at(4)
  expect first.original("a", 4) == "a"
}

test "the added keys and the links that weren't redundant are enough for a restart" {
  added: List<Text> = ["m", "c"]
  links: List<Link<Text, Int>> = [
    Link { a: "a", b: "c", level: 5 },
    Link { a: "c", b: "m", level: 3 },
    Link { a: "a", b: "m", level: 6 },
    Link { a: "q", b: "q", level: 9 },
    Link { a: "a", b: "m", level: 2 },
  ]

  var before = Groups<Text, Int>.new()
  for key in added { before.add(key) }
  outcomes = links.map(link => before.link(link.a, link.b, link.level))
  expect outcomes == [:joined, :joined, :redundant, :added_key, :lowered(5)]

  var after = Groups<Text, Int>.new(99)
  for at, link in reverse links {
    if outcomes[at] != :redundant { _ = after.link(link.a, link.b, link.level) }
  }

  for key in added { after.add(key) }
  for groups in [before, after] {
    expect groups.all_groups(2) == [["a", "m"], ["c"], ["q"]]
    expect groups.meeting("a", "c") == :at(3) and groups.original("a", 3) == "m"
  }
}
