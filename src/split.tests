import random
import ./rulebook
import ./samples

test "one from each of two roles becomes two tests that both have to pass" {
  book = rulebook.parse("x = A, B\ny = C, D\nz = E\napprove: 1 x and 1 y")
  found = into_two(book.policy) else panic("expected a split")
  expect found.joining == :every_test
  expect found.tests == [
    Points { weights: [0, 0, 1, 1, 0], threshold: 1 },
    Points { weights: [1, 1, 0, 0, 0], threshold: 1 },
  ]
  expect not Split { ..found, joining: :any_test }.matches(book.policy)
}

test "every policy for five people is split in two exactly when some two tests match it" {
  set_time_limit(120s)
  weighted = samples.lowest_sums_for_five().keys()
  for verdicts in samples.tables_of_five() {
    if weighted.has(verdicts) { continue }

    policy = samples.policy_of_five(verdicts)
    parts = weighted.filter(part => (part & verdicts) == part or (part | verdicts) == part)
    found = into_two(policy) else {
      expect not has_two_that_make(verdicts, parts)
      continue
    }

    expect has_two_that_make(verdicts, parts) and found.tests.size == 2

    // Interchangeable people get unequal points only if equal ones would take a third test.
    expect found.tests.all(part => part.treats_alike(policy))
      or not has_two_that_make(verdicts, parts.filter(part => samples.keeps_classes(part, policy)))
  }
}

fn has_two_that_make(verdicts: Int, parts: [Int]) -> Bool {
  stricter = parts.filter(part => (part & verdicts) == part)
  looser = parts.filter(part => (part | verdicts) == part)
  stricter.any(a => stricter.any(b => (a | b) == verdicts))
    or looser.any(a => looser.any(b => (a & b) == verdicts))
}

test "a policy for ten people that's made of two tests is split in two" (seed: u32, either: Bool) {
  set_time_limit(120s)
  var rng = random.new(seed)
  a = samples.random_weighted_policy(edit rng)
  b = samples.random_weighted_policy(edit rng)
  policy = Policy(10, group => {
    if either {
      a.approves(group) or b.approves(group)
    } else {
      a.approves(group) and b.approves(group)
    }
  })

  expect into_two(policy) is not none
}

test "the example in SPEC.md takes three tests once there are two directors" {
  book = rulebook.parse("""
    directors = A, B
    managers = C, D, E
    section heads = F, G, H
    auditor = I
    approve: one director and two managers
    approve: all three section heads
    """)
  found = suggest(book.policy)
  expect found.tests.size == 3
  expect found.tests.all(part => part.weights[8] == 0)
}

type Team = Int where 1 <= it < 256

test "any list of teams gets a split, with points for just those who matter" (
  first: Team,
  others: List<Team>,
) {
  set_time_limit(120s)
  teams = others + [first]
  policy = Policy(8, group => teams.any(team => (group & team) == team))
  found = suggest(policy)
  for person in policy.people() {
    expect found.tests.any(part => part.weights[person] != 0) == policy.matters(person)
  }
}
