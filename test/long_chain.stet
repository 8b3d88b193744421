// Asks every question about strays of a chain of 200,000 keys, which has nearly as many levels. If
// a question started over for each level or each key, this would take hours.
import random
import thresholds { Groups, ProfileStep, Stretch, Totals }

const key_count = 200_000
const least_size = 10

type Order = rising | falling | shuffled
data WrongAnswer { order: Order }

// The keys n - 1 and n are linked at level n.
fn chain(order: Order) -> Groups<Int, Int> {
  var levels = List.filled_by(key_count - 1, i => i + 1), rng = random.new(7)
  match order {
    :rising => {}
    :falling => levels.reverse()
    :shuffled => rng.shuffle(edit levels)
  }

  var groups = Groups<Int, Int>.new()
  for n in levels { _ = groups.link(n - 1, n, n) }
  groups
}

fn has_right_answers(groups: Groups<Int, Int>) -> Bool {
  keys = List.filled_by(key_count, key => key)
  steps = List.filled_by(199_991, i => ProfileStep { level: 9 + i, groups: 1, keys: 10 + i })
  groups.profile(least_size) == steps
    and groups.stretches(1, least_size) == [Stretch { start: :at(9), end: :never, keys: key_count }]
    and keys.all(key => groups.large_from(key, least_size) == :at(max(key, 9)))
    and groups.large_groups(150_000, least_size) == [copy keys[..150_001]]
    and groups.strays(150_000, least_size) == keys[150_001..]
    and groups.totals(150_000, least_size) == Totals { groups: 1, keys: 150_001 }
}

fn main() {
  for order in Order.all {
    start = Clock.monotonic()
    if not has_right_answers(chain(order)) { fail WrongAnswer { order } }
    Console.print("{order}: {(Clock.monotonic() - start).ms()} ms")
  }
}
