import ./samples
import ./solver

test "a split keeps its rounded points if another test makes up for them" {
  three_staff = Points { weights: [1, 1, 1, 0], threshold: 3 }
  two_staff = Points { weights: [1, 1, 1, 0], threshold: 2 }
  policy = Policy(4, group => two_staff.passes(group))
  found = Split { joining: :any_test, tests: [three_staff, two_staff] }
  expect convert_split(found, policy, 2).tests == [two_staff, two_staff]
}

test "only the test that rounding would change gets other points" {
  board = Points { weights: [6, 6, 6, 1, 1, 1, 1, 1, 1, 0], threshold: 19 }
  trio = Points { weights: [0, 0, 0, 1, 1, 0, 0, 0, 0, 2], threshold: 3 }
  policy = Policy(10, group => board.passes(group) or trio.passes(group))
  found = convert_split(Split { joining: :any_test, tests: [board, trio] }, policy, 100)
  expect found.tests[0] == Points { weights: [33, 33, 33, 1, 1, 1, 1, 1, 1, 0], threshold: 100 }
  expect found.tests[1] == Points { weights: [0, 0, 0, 34, 34, 0, 0, 0, 0, 67], threshold: 100 }
}

// Maps each table of verdicts for five people to its smallest even-handed points out of this total.
fn smallest_for_five(total: Total) -> Map<Int, List<Int>> {
  var smallest = Map<Int, List<Int>>()
  for digits in 0..(total + 1).pow(5) {
    weights = List.filled_by(5, person => digits / (total + 1).pow(4 - person) % (total + 1))
    var verdicts = 0
    for group in 0..32 {
      verdicts |= Int(samples.total(weights, group) >= total) << group
    }

    if verdicts == 0 { continue }
    if smallest.get(verdicts) is some(best) and best.sum() <= weights.sum() { continue }

    candidate = Points { weights, threshold: total }
    if candidate.treats_alike(samples.policy_of_five(verdicts)) { smallest[verdicts] = weights }
  }

  smallest
}

test "five people get the rounded points, or else the smallest, and are refused only if there are none" {
  set_time_limit(120s)
  total: Total = each(1..=9)
  smallest = smallest_for_five(total)
  for verdicts in samples.lowest_sums_for_five().keys() {
    policy = samples.policy_of_five(verdicts)
    :points(found) = solver.solve(policy) else panic("these policies have points")
    best = smallest.get(verdicts) else {
      expect convert_points(found, policy, total) fails Unusable { .. }
      continue
    }

    weights = found.weights.map(weight => (weight * total + found.threshold - 1) / found.threshold)
    rounded = Points { weights, threshold: total }
    expected = if rounded.matches(policy) {
      rounded
    } else {
      Points { weights: best, threshold: total }
    }

    expect convert_points(found, policy, total) == expected
  }
}
