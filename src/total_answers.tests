// The answers to --total, from the real main on a simulated machine.
import server/scenarios
import ./command { exact, expect_answer, impossible, refusal }
import ./examples { purchases, ringi, ringi_opening }

test "points are given out of the total" with scenarios {
  declared = """
    approvers: Sato, Suzuki, Tanaka, Ito, Kato
    directors = Sato, Suzuki
    managers = Tanaka, Ito, Kato
    approve: one director and two managers
    approve: Sato and Suzuki
    """
  expected = """
    Interchangeable approvers:
      Sato, Suzuki
      Tanaka, Ito, Kato

    These points approve exactly the same groups as the rules.

      Approver        Points
      Sato                50
      Suzuki              50
      Tanaka              25
      Ito                 25
      Kato                25
      Needed to pass     100

    """
  expect_answer("--total 100", each(purchases, declared), exact(expected))
}

test "points are rounded up, and zero stays zero" with scenarios {
  rules = """
    approvers: Abe, Ono, Ueda, Endo, Mori
    section heads = Abe, Ono, Ueda, Endo
    approve: three section heads
    """
  expected = """
    Interchangeable approvers:
      Abe, Ono, Ueda, Endo

    Consent never matters, so zero points:
      Mori

    These points approve exactly the same groups as the rules.

      Approver        Points
      Abe                 34
      Ono                 34
      Ueda                34
      Endo                34
      Mori                 0
      Needed to pass     100

    """
  expect_answer("--total 100", rules, exact(expected))
}

test "each test of a split is converted from its own total" with scenarios {
  ending = """
    Split the rules into two tests, and approve a proposal that passes EITHER.

      Approver        Test 1  Test 2
      Sato                50       0
      Tanaka              25       0
      Ito                 25       0
      Kato                25       0
      Abe                  0      34
      Ono                  0      34
      Ueda                 0      34
      Mori                 0       0
      Needed to pass     100     100

    """
  expect_answer("--total 100", ringi, impossible(ringi_opening + ending))
}

test "safe points are converted too" with scenarios {
  ending = """
    These safe points pass 72 of the 88 approved groups, and no refused group.

      Approver        Points
      Sato                50
      Tanaka              25
      Ito                 25
      Kato                25
      Abe                  9
      Ono                  9
      Ueda                 9
      Mori                 0
      Needed to pass     100

    Lines that work as written: 8

    Approved by the rules, but short of points:
      Abe, Ono, Ueda (line 9): add Sato, Tanaka

    """
  expect_answer("--safe --total 100", ringi, impossible(ringi_opening + ending))
}

test "rounding that changes no verdict is kept, even for a small total" with scenarios {
  rules = """
    approvers: 佐藤, 鈴木, 田中, 伊藤, 加藤
    部長 = 佐藤, 鈴木
    課長 = 田中, 伊藤, 加藤
    approve: one 部長 and two 課長
    approve: all 部長
    """
  expected = """
    Interchangeable approvers:
      佐藤, 鈴木
      田中, 伊藤, 加藤

    These points approve exactly the same groups as the rules.

      Approver        Points
      佐藤                 5
      鈴木                 5
      田中                 3
      伊藤                 3
      加藤                 3
      Needed to pass      10

    """
  expect_answer("--total 10", rules, exact(expected))
}

test "the total can be as high as 10000" with scenarios {
  rules = """
    approvers: Sato, Tanaka, Ito, Kato
    managers = Tanaka, Ito, Kato
    approve: Sato
    approve: all managers
    """
  expected = """
    Interchangeable approvers:
      Tanaka, Ito, Kato

    These points approve exactly the same groups as the rules.

      Approver        Points
      Sato             10000
      Tanaka            3334
      Ito               3334
      Kato              3334
      Needed to pass   10000

    """
  expect_answer("--total 10000", rules, exact(expected))
}

test "a total that isn't a whole number from 1 to 10000 is bad input" with scenarios {
  total = each("0", "10001", "ten", "-1", "2.5", "99999999999999999999", "")
  answer = command.run("--total {total}", purchases)
  expect answer.exit_code == 2 and answer.stdout == ""
  expect answer.stderr.lines()[0].contains("--total")
}

fn unusable(total: Int, group: Str) -> Text {
  "--total {total} can't be used, since rounding up would pass a group that the rules refuse: {group}"
}

test "a total that's too small for exact points is refused" with scenarios {
  expect_answer("--total 1", purchases, refusal(unusable(1, "Sato")))
}

test "a total that's too small for a split or for safe points is refused" with scenarios {
  expect_answer(each("--total 2", "--safe --total 2"), ringi, refusal(unusable(2, "Sato, Tanaka")))
}

// Rounding 6 and 1 out of 19 gives 32 and 6, so two directors and six managers would pass.
test "other points are given where rounding would pass a refused group" with scenarios {
  rules = """
    directors = Sato, Suzuki, Mori
    managers = Tanaka, Ito, Kato, Abe, Ono, Ueda
    approve: all directors and one manager
    """
  expected = """
    Interchangeable approvers:
      Sato, Suzuki, Mori
      Tanaka, Ito, Kato, Abe, Ono, Ueda

    These points approve exactly the same groups as the rules.

      Approver        Points
      Sato                33
      Suzuki              33
      Mori                33
      Tanaka               1
      Ito                  1
      Kato                 1
      Abe                  1
      Ono                  1
      Ueda                 1
      Needed to pass     100

    """
  expect_answer(each("--total 100", "--safe --total 100"), rules, exact(expected))
}

const audited = """
  directors = Sato, Suzuki
  managers = Tanaka, Ito, Kato, Abe, Ono, Ueda
  auditors = Mori, Endo
  approve: one manager and two auditors
  approve: one director and two managers
  """

const audited_evidence = """
  Interchangeable approvers:
    Sato, Suzuki
    Tanaka, Ito, Kato, Abe, Ono, Ueda
    Mori, Endo

  No points can match these rules.

  Each of these groups is approved:
    Suzuki, Tanaka, Ito
    Sato, Tanaka, Kato

  They can trade members to form these groups, which all fail:
    Sato, Suzuki, Tanaka
    Tanaka, Ito, Kato

  Trading doesn't change their combined points, so with any points, at least one
  of the new groups would pass.


  """

test "safe points are fitted to a total that the best ones don't fit" with scenarios {
  ending = """
    These safe points pass 254 of the 765 approved groups, and no refused group.

      Approver        Points
      Sato                 3
      Suzuki               3
      Tanaka               8
      Ito                  8
      Kato                 8
      Abe                  8
      Ono                  8
      Ueda                 8
      Mori                46
      Endo                46
      Needed to pass     100

    Lines that work as written: 4

    Approved by the rules, but short of points:
      Sato, Tanaka, Ito (line 5, and 29 like it): add Mori, Endo

    """
  expect_answer("--safe --total 100", audited, impossible(audited_evidence + ending))
}

test "a small total can cost every line, and someone's say" with scenarios {
  ending = """
    These safe points pass 236 of the 765 approved groups, and no refused group.

      Approver        Points
      Sato                 4
      Suzuki               4
      Tanaka               1
      Ito                  1
      Kato                 1
      Abe                  1
      Ono                  1
      Ueda                 1
      Mori                 0
      Endo                 0
      Needed to pass      10

    Lines that work as written: none

    Approved by the rules, but short of points:
      Sato, Tanaka, Ito (line 5, and 29 like it): add Suzuki
      Tanaka, Mori, Endo (line 4, and 5 like it): add Sato, Suzuki, Ito

    Consent matters under the rules, but gets zero points:
      Mori, Endo

    """
  expect_answer("--safe --total 10", audited, impossible(audited_evidence + ending))
}

test "a total is refused if no safe points out of it pass any group" with scenarios {
  expect_answer("--safe --total 3", audited, refusal(unusable(3, "Sato, Mori")))
}

test "--safe doesn't stand in for exact points that don't fit the total" with scenarios {
  expect_answer("--safe --total 2", purchases, refusal(unusable(2, "Sato, Tanaka")))
}
