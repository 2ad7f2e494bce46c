import random
import ./samples

test "a chief and either deputy, with a bystander" {
  policy = Policy(4, group => groups.has(group, 0) and (group & 0b1010) != 0)
  expect solve(policy) == :points(Points { weights: [2, 1, 0, 1], threshold: 3 })
}

test "every policy for five people gets the smallest points, if it has any" {
  set_time_limit(120s)
  lowest = samples.lowest_sums_for_five()
  tables = samples.tables_of_five()

  // These counts are from OEIS A000372 and A002078, less the two constant functions.
  expect tables.size == 7579 and lowest.size == 3285
  for verdicts in tables {
    match solve(samples.policy_of_five(verdicts)) {
      :points(found) => expect lowest.get(verdicts) == found.weights.sum()
      :impossible(evidence) => expect not lowest.has(verdicts) and evidence.approved.size == 2
    }
  }
}

test "points for ten people are recovered, and are equal for interchangeable people" (seed: u32) {
  var rng = random.new(seed)
  policy = samples.random_weighted_policy(edit rng)
  :points(found) = solve(policy) else panic("expected points")
  for a in 0..10 {
    for b in 0..a {
      expect policy.are_interchangeable(a, b) == (found.weights[a] == found.weights[b])
    }
  }
}

test "a magic square's rows trade into its columns" {
  expect solve(samples.magic_square()) == :impossible(Trade {
    approved: [0b000_000_111, 0b000_111_000, 0b111_000_000],
    refused: [0b001_001_001, 0b010_010_010, 0b100_100_100],
  })
}

test "the linear program finds a trade wherever two groups do" (seed: u32) {
  var rng = random.new(seed)
  a = samples.random_weighted_policy(edit rng)
  b = samples.random_weighted_policy(edit rng)
  policy = Policy(10, group => a.approves(group) or b.approves(group))
  if trade_between_two(policy) is not none { expect trade_among_many(policy).refutes(policy) }
}
