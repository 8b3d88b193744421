// Works out each answer about strays from the model's lists of groups, and compares the package's.
import thresholds { Groups, Totals }

// The layers are all the groups at each link's level, and perhaps at others, from the lowest.
pub fn expect_same_strays<K: Key + Ordered + Copy + Owned, Level: Ordered + Copy + Owned>(
  groups: Groups<K, Level>,
  layers: [(Level, List<List<K>>)],
  least_size: Int,
) {
  for (level, listed) in layers {
    large = listed.filter(group => group.size >= least_size)
    strays = listed.filter(group => group.size < least_size).flat_map(group => group).sorted()
    expect groups.large_groups(level, least_size) == large
    expect groups.strays(level, least_size) == strays
    expect groups.totals(level, least_size) == totals_in(listed, least_size)
  }
}

fn totals_in<K: Copy + Owned>(listed: [List<K>], least_size: Int) -> Totals {
  large = listed.filter(group => group.size >= least_size)
  Totals { groups: large.size, keys: large.sum(group => group.size) }
}
