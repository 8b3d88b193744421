// Asks about strays and originals in a chain of 200,000 keys, which has nearly as many levels. If a
// question started over for each level or each key, this would take hours.
import random
import thresholds { Groups, ProfileStep, Stretch, Totals }

const key_count = 200_000
const least_size = 10

type Order = rising | falling | shuffled
data WrongAnswer { order: Order }

// After some keys are added, the keys n - 1 and n are linked at level n.
fn chain(order: Order, added: [Int]) -> Groups<Int, Int> {
  var levels = List.filled_by(key_count - 1, i => i + 1), rng = random.new(7)
  match order {
    :rising => {}
    :falling => levels.reverse()
    :shuffled => rng.shuffle(edit levels)
  }

  var groups = Groups<Int, Int>.new()
  for key in added { groups.add(key) }
  for n in levels { _ = groups.link(n - 1, n, n) }
  groups
}

fn has_right_answers(groups: Groups<Int, Int>) -> Bool {
  keys = List.filled_by(key_count, key => key)
  steps = List.filled_by(199_991, i => ProfileStep { level: 9 + i, groups: 1, keys: 10 + i })
  groups.profile(least_size) == steps
    and groups.stretches(1, least_size) == [Stretch { start: :at(9), end: :never, keys: key_count }]
    and keys.all(key => groups.large_from(key, least_size) == :at(max(key, 9)))
    and groups.large_groups(150_000, least_size) == [copy keys[..150_001]]
    and groups.strays(150_000, least_size) == keys[150_001..]
    and groups.totals(150_000, least_size) == Totals { groups: 1, keys: 150_001 }
}

// The keys were added from the highest down.
fn has_right_originals(groups: Groups<Int, Int>) -> Bool {
  groups.original(0, 10) == 10
    and groups.original(50, 10) == 50
    and groups.original(0, 199_999) == 199_999
    and List.filled_by(key_count, key => key).all(key => groups.original(key, 10) == max(key, 10))
}

fn main() {
  descending = List.filled_by(key_count, i => key_count - 1 - i)
  for order in Order.all {
    start = Clock.monotonic()
    if not has_right_answers(chain(order, added: [])) { fail WrongAnswer { order } }
    if not has_right_originals(chain(order, added: descending)) { fail WrongAnswer { order } }
    Console.print("{order}: {(Clock.monotonic() - start).ms()} ms")
  }
}
