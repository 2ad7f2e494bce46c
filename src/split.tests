import random
import server/scenarios
import ./command { expect_answer, impossible }
import ./examples { ringi_classes, ringi_evidence }
import ./rulebook
import ./samples

test "the example in SPEC.md has no points, and splits into two tests" with scenarios {
  rules = """
    director = Sato
    managers = Tanaka, Ito, Kato
    section heads = Abe, Ono, Ueda
    approve: one director and two managers
    approve: all three section heads
    """
  ending = """
    Split the rules into two tests, and approve a proposal that passes EITHER.

      Approver        Test 1  Test 2
      Sato                 2       0
      Tanaka               1       0
      Ito                  1       0
      Kato                 1       0
      Abe                  0       1
      Ono                  0       1
      Ueda                 0       1
      Needed to pass       4       3

    """
  expect_answer("", rules, impossible(ringi_classes + ringi_evidence + ending))
}

test "one line can need two tests" with scenarios {
  rules = """
    directors = Sato, Suzuki
    managers = Tanaka, Ito, Kato
    approve: 1 of directors, 2 of managers
    """
  expected = """
    Interchangeable approvers:
      Sato, Suzuki
      Tanaka, Ito, Kato

    No points can match these rules.

    Each of these groups is approved:
      Suzuki, Tanaka, Ito
      Sato, Tanaka, Kato

    They can trade members to form these groups, which all fail:
      Sato, Suzuki, Tanaka
      Tanaka, Ito, Kato

    Trading doesn't change their combined points, so with any points, at least one
    of the new groups would pass.

    Split the rules into two tests, and approve a proposal that passes BOTH.

      Approver        Test 1  Test 2
      Sato                 0       1
      Suzuki               0       1
      Tanaka               1       0
      Ito                  1       0
      Kato                 1       0
      Needed to pass       2       1

    """
  expect_answer("", rules, impossible(expected))
}

test "a split takes three tests where the first search finds four" with scenarios {
  rules = """
    directors = Sato, Suzuki, Tanaka
    managers = Ito, Kato, Abe
    section heads = Ono, Ueda
    approve: two section heads
    approve: one manager and two directors
    """
  expected = """
    Interchangeable approvers:
      Sato, Suzuki, Tanaka
      Ito, Kato, Abe
      Ono, Ueda

    No points can match these rules.

    Each of these groups is approved:
      Sato, Tanaka, Ito
      Sato, Suzuki, Kato

    They can trade members to form these groups, which all fail:
      Sato, Suzuki, Tanaka
      Sato, Ito, Kato

    Trading doesn't change their combined points, so with any points, at least one
    of the new groups would pass.

    Two tests aren't enough either. Split the rules into 3 tests,
    and approve a proposal that passes ALL of them.

      Approver        Test 1  Test 2  Test 3
      Sato                 0       1       1
      Suzuki               0       1       1
      Tanaka               0       1       1
      Ito                  2       0       0
      Kato                 2       0       0
      Abe                  2       0       0
      Ono                  1       0       2
      Ueda                 1       2       0
      Needed to pass       2       2       2

    """
  expect_answer("", rules, impossible(expected))
}

test "the advice says how the tests are joined" with scenarios {
  (rules, advice) = each(
    ("approve: 1 x and 1 y", "into two tests, and approve a proposal that passes BOTH."),
    ("approve: 1 x, 1 y and 1 z", "into 3 tests,\nand approve a proposal that passes ALL of them."),
    (
      "approve: 2 x\napprove: 2 y\napprove: 2 z",
      "3 tests,\nand approve a proposal that passes ANY ONE",
    ),
  )
  expect command.run("", "x = A, B\ny = C, D\nz = E, F\n{rules}").stdout.contains(advice)
}

test "one from each of two roles becomes two tests that both have to pass" {
  book = rulebook.parse("x = A, B\ny = C, D\nz = E\napprove: 1 x and 1 y")
  found = into_two(book.policy) else panic("expected a split")
  expect found.joining == :every_test
  expect found.tests == [
    Points { weights: [0, 0, 1, 1, 0], threshold: 1 },
    Points { weights: [1, 1, 0, 0, 0], threshold: 1 },
  ]
  expect not Split { ..found, joining: :any_test }.matches(book.policy)
}

test "every policy for five people is split in two exactly when some two tests match it" {
  set_time_limit(120s)
  weighted = samples.lowest_sums_for_five().keys()
  for verdicts in samples.tables_of_five() {
    if weighted.has(verdicts) { continue }

    policy = samples.policy_of_five(verdicts)
    parts = weighted.filter(part => (part & verdicts) == part or (part | verdicts) == part)
    found = into_two(policy) else {
      expect not has_two_that_make(verdicts, parts)
      continue
    }

    expect has_two_that_make(verdicts, parts) and found.tests.size == 2

    // Interchangeable people get unequal points only if equal ones would take a third test.
    expect found.tests.all(part => part.treats_alike(policy))
      or not has_two_that_make(verdicts, parts.filter(part => samples.keeps_classes(part, policy)))
  }
}

fn has_two_that_make(verdicts: Int, parts: [Int]) -> Bool {
  stricter = parts.filter(part => (part & verdicts) == part)
  looser = parts.filter(part => (part | verdicts) == part)
  stricter.any(a => stricter.any(b => (a | b) == verdicts))
    or looser.any(a => looser.any(b => (a & b) == verdicts))
}

test "a policy for ten people that's made of two tests is split in two" (seed: u32, either: Bool) {
  set_time_limit(120s)
  var rng = random.new(seed)
  a = samples.random_weighted_policy(edit rng)
  b = samples.random_weighted_policy(edit rng)
  policy = Policy(10, group => {
    if either {
      a.approves(group) or b.approves(group)
    } else {
      a.approves(group) and b.approves(group)
    }
  })

  expect into_two(policy) is not none
}

test "the example in SPEC.md takes three tests once there are two directors" {
  book = rulebook.parse("""
    directors = A, B
    managers = C, D, E
    section heads = F, G, H
    auditor = I
    approve: one director and two managers
    approve: all three section heads
    """)
  found = suggest(book.policy)
  expect found.tests.size == 3
  expect found.tests.all(part => part.weights[8] == 0)
}

type Team = Int where 1 <= it < 256

test "any list of teams gets a split, with points for just those who matter" (
  first: Team,
  others: List<Team>,
) {
  set_time_limit(120s)
  teams = others + [first]
  policy = Policy(8, group => teams.any(team => (group & team) == team))
  found = suggest(policy)
  for person in policy.people() {
    expect found.tests.any(part => part.weights[person] != 0) == policy.matters(person)
  }
}
