import random

type SmallKey = Int where 0 <= it < 16
type SmallWeight = Int where 0 <= it <= 3

test "a Tally agrees with an array of weights" (puts: List<(SmallKey, SmallWeight)>) {
  var tally = Tally<Int>.new(), weights = List.filled(16, 0)
  for (key, weight) in puts {
    tally.put(key, weight)
    weights[key] = weight
    expect_weights(tally, weights)
    expect is_balanced(tally)
  }
}

test "it stays balanced as it's filled and emptied, in any order" {
  var tally = Tally<Int>.new(), weights = List.filled(200, 0), rng = random.new(1)
  for weight in [2, 0] {
    var keys = List.filled_by(200, key => key)
    match each(0..3) {
      0 => {}
      1 => keys.reverse()
      else => rng.shuffle(edit keys)
    }

    for key in keys {
      tally.put(key, weight)
      weights[key] = weight
      expect is_balanced(tally)
      if key % 50 == 0 { expect_weights(tally, weights) }
    }
  }

  expect tally.root is none
}

fn expect_weights(tally: Tally<Int>, weights: [Int]) {
  var total = 0
  for key, weight in weights {
    for goal in total + 1..=total + weight { expect tally.key_reaching(goal) == key }
    total += weight
    expect tally.weight(key) == weight and tally.total_up_to(key) == total

    var listed = List<Int>()
    tally.list_up_to(key, edit listed)
    expect listed == List.filled_by(key + 1, each => each).filter(each => weights[each] > 0)
  }

  expect tally.last_key() == weights.find_last_where(weight => weight > 0)
  expect tally.total() == total and tally.key_reaching(total + 1) is none
}

fn is_balanced(tally: Tally<Int>) -> Bool {
  branch = tally.root else return true
  branch.height == 1 + max(branch.left.height(), branch.right.height())
    and (branch.left.height() - branch.right.height()).abs() <= 1
    and is_balanced(branch.left)
    and is_balanced(branch.right)
}
