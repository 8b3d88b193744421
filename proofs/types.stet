part of proved

// Chooses the types that the package is proved for, since a generic function is proved only for
// those that something calls it with. README.md lists them, so keep its table in step.

// These five pairs of types have every call and every law proved.

pub fn use_ints(seed: u64, a: Int, b: Int, level: Int, count: Int) {
  use_calls_and_laws(seed, a, b, level, count)
}

pub fn use_text_with_ints(seed: u64, a: Text, b: Text, level: Int, count: Int) {
  use_calls_and_laws(seed, a, b, level, count)
}

pub fn use_floats(seed: u64, a: Text, b: Text, level: F64, count: Int) {
  use_calls_and_laws(seed, a, b, level, count)
}

pub fn use_dates(seed: u64, a: Text, b: Text, level: time.Date, count: Int) {
  use_calls_and_laws(seed, a, b, level, count)
}

// A pair that holds a NaN isn't equal to itself, but unlike a NaN, it's still above some levels.
pub fn use_pairs(seed: u64, a: Text, b: Text, level: (Int, F64), count: Int) {
  use_calls_and_laws(seed, a, b, level, count)
}

// These six have every call proved, but no law. An importer repeats the calls' proofs for its own
// types, and those that are compared part by part are the hardest. So each way to build a key or a
// level from parts is here.

pub fn use_float_pairs(seed: u64, a: Int, b: Int, level: (F64, F64), count: Int) {
  _ = use_every_call(seed, a, b, level, count)
}

pub fn use_list_keys(seed: u64, a: List<Text>, b: List<Text>, level: Int, count: Int) {
  _ = use_every_call<List<Text>, Int>(seed, a, b, level, count)
}

pub data Who { names: List<Text>, born: Int }
pub data Score { km: F64, cost: F64 }

Who is Ordered
Score is Ordered

pub fn use_records(seed: u64, a: Who, b: Who, level: Score, count: Int) {
  _ = use_every_call(seed, a, b, level, count)
}

pub fn use_arrays(seed: u64, a: Int, b: Int, level: [Int; 3], count: Int) {
  _ = use_every_call(seed, a, b, level, count)
}

pub fn use_int_lists(seed: u64, a: Int, b: Int, level: List<Int>, count: Int) {
  _ = use_every_call<Int, List<Int>>(seed, a, b, level, count)
}

pub fn use_float_lists(seed: u64, a: Int, b: Int, level: List<F64>, count: Int) {
  _ = use_every_call<Int, List<F64>>(seed, a, b, level, count)
}

fn use_calls_and_laws<K: Key + Ordered + Copy + Owned, Level: Ordered + Copy + Owned>(
  seed: u64,
  a: K,
  b: K,
  level: Level,
  count: Int,
) {
  _groups = use_every_call(seed, a, b, level, count)

  // No proof needs this step, but without it the laws wouldn't be proved for these types.
  proof use_every_law(_groups, _groups, [a], a, b, level)
}

// A new call has to be made here, or it won't be proved for these types.
fn use_every_call<K: Key + Ordered + Copy + Owned, Level: Ordered + Copy + Owned>(
  seed: u64,
  a: K,
  b: K,
  level: Level,
  count: Int,
) -> Groups<K, Level> {
  var groups = Groups<K, Level>.new(seed)
  groups.add(a)
  _ = groups.link(a, b, level)
  _ = (groups.are_together(a, b, level), groups.meeting(a, b), groups.original(a, level))
  _ = (groups.group(a, level), groups.group_size(a, level), groups.growth(a))
  _ = (groups.all_groups(level), groups.group_count(level), groups.cutoff(count))
  _ = (groups.large_groups(level, count), groups.strays(level, count), groups.totals(level, count))
  _ = (groups.profile(count), groups.stretches(count, count), groups.large_from(a, count))
  groups
}
