import server/scenarios
import ./command { exact, expect_answer, impossible, refusal_of_total }
import ./examples { purchases, ringi, ringi_opening }
import ./samples
import ./solver

test "a split keeps its rounded points if another test makes up for them" {
  three_staff = Points { weights: [1, 1, 1, 0], threshold: 3 }
  two_staff = Points { weights: [1, 1, 1, 0], threshold: 2 }
  policy = Policy(4, group => two_staff.passes(group))
  found = Split { joining: :any_test, tests: [three_staff, two_staff] }
  expect convert_split(found, policy, 2).tests == [two_staff, two_staff]
}

test "only the test that rounding would change gets other points" {
  board = Points { weights: [6, 6, 6, 1, 1, 1, 1, 1, 1, 0], threshold: 19 }
  trio = Points { weights: [0, 0, 0, 1, 1, 0, 0, 0, 0, 2], threshold: 3 }
  policy = Policy(10, group => board.passes(group) or trio.passes(group))
  found = convert_split(Split { joining: :any_test, tests: [board, trio] }, policy, 100)
  expect found.tests[0] == Points { weights: [33, 33, 33, 1, 1, 1, 1, 1, 1, 0], threshold: 100 }
  expect found.tests[1] == Points { weights: [0, 0, 0, 34, 34, 0, 0, 0, 0, 67], threshold: 100 }
}

// Maps each table of verdicts for five people to its smallest even-handed points out of this total.
fn smallest_for_five(total: Total) -> Map<Int, List<Int>> {
  var smallest = Map<Int, List<Int>>()
  for digits in 0..(total + 1).pow(5) {
    weights = List.filled_by(5, person => digits / (total + 1).pow(4 - person) % (total + 1))
    var verdicts = 0
    for group in 0..32 {
      verdicts |= Int(samples.total(weights, group) >= total) << group
    }

    if verdicts == 0 { continue }
    if smallest.get(verdicts) is some(best) and best.sum() <= weights.sum() { continue }

    candidate = Points { weights, threshold: total }
    if candidate.treats_alike(samples.policy_of_five(verdicts)) { smallest[verdicts] = weights }
  }

  smallest
}

test "five people get the rounded points, or else the smallest, and are refused only if there are none" {
  set_time_limit(120s)
  total: Total = each(1..=9)
  smallest = smallest_for_five(total)
  for verdicts in samples.lowest_sums_for_five().keys() {
    policy = samples.policy_of_five(verdicts)
    :points(found) = solver.solve(policy) else panic("these policies have points")
    best = smallest.get(verdicts) else {
      expect convert_points(found, policy, total) fails Unusable { .. }
      continue
    }

    weights = found.weights.map(weight => (weight * total + found.threshold - 1) / found.threshold)
    rounded = Points { weights, threshold: total }
    expected = if rounded.matches(policy) {
      rounded
    } else {
      Points { weights: best, threshold: total }
    }

    expect convert_points(found, policy, total) == expected
  }
}

test "points are given out of the total" with scenarios {
  declared = """
    approvers: Sato, Suzuki, Tanaka, Ito, Kato
    directors = Sato, Suzuki
    managers = Tanaka, Ito, Kato
    approve: one director and two managers
    approve: Sato and Suzuki
    """
  expected = """
    Interchangeable approvers:
      Sato, Suzuki
      Tanaka, Ito, Kato

    These points approve exactly the same groups as the rules.

      Approver        Points
      Sato                50
      Suzuki              50
      Tanaka              25
      Ito                 25
      Kato                25
      Needed to pass     100

    """
  expect_answer("--total 100", each(purchases, declared), exact(expected))
}

test "points are rounded up, and zero stays zero" with scenarios {
  rules = """
    approvers: Abe, Ono, Ueda, Endo, Mori
    section heads = Abe, Ono, Ueda, Endo
    approve: three section heads
    """
  expected = """
    Interchangeable approvers:
      Abe, Ono, Ueda, Endo

    Consent never matters, so zero points:
      Mori

    These points approve exactly the same groups as the rules.

      Approver        Points
      Abe                 34
      Ono                 34
      Ueda                34
      Endo                34
      Mori                 0
      Needed to pass     100

    """
  expect_answer("--total 100", rules, exact(expected))
}

test "each test of a split is converted from its own total" with scenarios {
  ending = """
    Split the rules into two tests, and approve a proposal that passes EITHER.

      Approver        Test 1  Test 2
      Sato                50       0
      Tanaka              25       0
      Ito                 25       0
      Kato                25       0
      Abe                  0      34
      Ono                  0      34
      Ueda                 0      34
      Mori                 0       0
      Needed to pass     100     100

    """
  expect_answer("--total 100", ringi, impossible(ringi_opening + ending))
}

test "safe points are converted too" with scenarios {
  ending = """
    These safe points pass 72 of the 88 approved groups, and no refused group.

      Approver        Points
      Sato                50
      Tanaka              25
      Ito                 25
      Kato                25
      Abe                  9
      Ono                  9
      Ueda                 9
      Mori                 0
      Needed to pass     100

    Lines that work as written: 8

    Approved by the rules, but short of points:
      Abe, Ono, Ueda (line 9): add Sato, Tanaka

    """
  expect_answer("--safe --total 100", ringi, impossible(ringi_opening + ending))
}

test "rounding that changes no verdict is kept, even for a small total" with scenarios {
  rules = """
    approvers: 佐藤, 鈴木, 田中, 伊藤, 加藤
    部長 = 佐藤, 鈴木
    課長 = 田中, 伊藤, 加藤
    approve: one 部長 and two 課長
    approve: all 部長
    """
  expected = """
    Interchangeable approvers:
      佐藤, 鈴木
      田中, 伊藤, 加藤

    These points approve exactly the same groups as the rules.

      Approver        Points
      佐藤                 5
      鈴木                 5
      田中                 3
      伊藤                 3
      加藤                 3
      Needed to pass      10

    """
  expect_answer("--total 10", rules, exact(expected))
}

test "the total can be as high as 10000" with scenarios {
  rules = """
    approvers: Sato, Tanaka, Ito, Kato
    managers = Tanaka, Ito, Kato
    approve: Sato
    approve: all managers
    """
  expected = """
    Interchangeable approvers:
      Tanaka, Ito, Kato

    These points approve exactly the same groups as the rules.

      Approver        Points
      Sato             10000
      Tanaka            3334
      Ito               3334
      Kato              3334
      Needed to pass   10000

    """
  expect_answer("--total 10000", rules, exact(expected))
}

test "a total that isn't a whole number from 1 to 10000 is bad input" with scenarios {
  total = each("0", "10001", "ten", "-1", "2.5", "99999999999999999999", "")
  answer = command.run("--total {total}", purchases)
  expect answer.exit_code == 2 and answer.stdout == ""
  expect answer.stderr.lines()[0].contains("--total")
}

test "a total that's too small for exact points is refused" with scenarios {
  expect_answer("--total 1", purchases, refusal_of_total(1, "Sato"))
}

test "a total that's too small for a split or for safe points is refused" with scenarios {
  expect_answer(each("--total 2", "--safe --total 2"), ringi, refusal_of_total(2, "Sato, Tanaka"))
}

// Rounding 6 and 1 out of 19 gives 32 and 6, so two directors and six managers would pass.
test "other points are given where rounding would pass a refused group" with scenarios {
  rules = """
    directors = Sato, Suzuki, Mori
    managers = Tanaka, Ito, Kato, Abe, Ono, Ueda
    approve: all directors and one manager
    """
  expected = """
    Interchangeable approvers:
      Sato, Suzuki, Mori
      Tanaka, Ito, Kato, Abe, Ono, Ueda

    These points approve exactly the same groups as the rules.

      Approver        Points
      Sato                33
      Suzuki              33
      Mori                33
      Tanaka               1
      Ito                  1
      Kato                 1
      Abe                  1
      Ono                  1
      Ueda                 1
      Needed to pass     100

    """
  expect_answer(each("--total 100", "--safe --total 100"), rules, exact(expected))
}

test "--safe doesn't stand in for exact points that don't fit the total" with scenarios {
  expect_answer("--safe --total 2", purchases, refusal_of_total(2, "Sato, Tanaka"))
}

test "a total is refused if only unequal points for interchangeable people would fit it"
    with scenarios {
  rules = """
    directors = Sato, Suzuki, Mori, Endo, Ueda
    managers = Tanaka, Ito, Kato, Abe, Ono
    approve: all directors and one manager
    """
  group = "Sato, Suzuki, Mori, Endo, Ueda"
  expect_answer(each("--total 100", "--safe --total 100"), rules, refusal_of_total(100, group))
}
