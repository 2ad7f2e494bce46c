import random
import ./exhaustive
import ./samples

test "a chief and either deputy, with a bystander" {
  policy = Policy(4, group => groups.has(group, 0) and (group & 0b1010) != 0)
  expect solve(policy) == :points(Points { weights: [2, 1, 0, 1], threshold: 3 })
}

test "every policy for five people gets the smallest points, if it has any" {
  set_time_limit(120s)
  lowest = samples.lowest_sums_for_five()
  tables = samples.tables_of_five()

  // These counts are from OEIS A000372 and A002078, less the two constant functions.
  expect tables.size == 7579 and lowest.size == 3285
  for verdicts in tables {
    match solve(samples.policy_of_five(verdicts)) {
      :points(found) => expect lowest.get(verdicts) == found.weights.sum()
      :impossible(evidence) => expect not lowest.has(verdicts) and evidence.approved.size == 2
    }
  }
}

test "points for ten people are recovered, and are equal for interchangeable people" (seed: u32) {
  var rng = random.new(seed)
  policy = samples.random_weighted_policy(edit rng)
  :points(found) = solve(policy) else panic("expected points")
  for a in 0..10 {
    for b in 0..a {
      expect policy.are_interchangeable(a, b) == (found.weights[a] == found.weights[b])
    }
  }
}

// Of the points with the lowest sum, these have to come first in the order of the names. Returns
// how many have that sum.
fn expect_smallest(policy: Policy) -> Int {
  :points(found) = solve(policy) else panic("expected points")
  rivals = exhaustive.all_weights(policy, found.weights.sum())
  expect rivals.min_by(weights => (weights.sum(), weights[..])) == found.weights
  rivals.size
}

test "no smaller points would work for ten people" (seed: u32) {
  set_time_limit(120s)
  var rng = random.new(seed)
  _ = expect_smallest(samples.random_weighted_policy(edit rng))
}

// Few drawn policies have a tie, or need more than one try at rounding the linear program's answer.
test "the points are the smallest where that's hardest" {
  (listed, threshold, ties) = each(
    ([8, 6, 12, 14, 8, 15, 14, 2, 10, 5], 26, 2),
    ([24, 21, 4, 16, 23, 15, 13, 20, 11, 6], 114, 2),
    ([32, 20, 45, 43, 37, 7, 1, 12, 3, 22], 115, 2),
    ([4, 6, 10, 10, 1, 6, 4, 6, 11, 6], 19, 1),
    ([20, 8, 18, 8, 10, 10, 18, 5, 14, 19], 91, 1),
    ([15, 6, 22, 21, 25, 4, 2, 8, 4, 15], 47, 2),
    ([19, 13, 2, 8, 11, 4, 34, 13, 7, 37], 94, 1),
  )
  weights = if each(false, true) { listed.reversed() } else { copy listed[..] }
  expect expect_smallest(Policy(10, group => samples.total(weights, group) >= threshold)) == ties
}

test "a magic square's rows trade into its columns" {
  expect solve(samples.magic_square()) == :impossible(Trade {
    approved: [0b000_000_111, 0b000_111_000, 0b111_000_000],
    refused: [0b001_001_001, 0b010_010_010, 0b100_100_100],
  })
}

test "the linear program finds a trade wherever two groups do" (seed: u32) {
  var rng = random.new(seed)
  a = samples.random_weighted_policy(edit rng)
  b = samples.random_weighted_policy(edit rng)
  policy = Policy(10, group => a.approves(group) or b.approves(group))
  if trade_between_two(policy) is not none { expect trade_among_many(policy).refutes(policy) }
}
