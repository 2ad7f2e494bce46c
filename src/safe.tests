import random
import server/scenarios
import ./command { exact, expect_answer, impossible, refusal, refusal_of_total }
import ./examples { purchases, purchases_answer, ringi, ringi_opening }
import ./rulebook
import ./samples

const staff = "director = A\nmanagers = B, C, D\nheads = E, F, G\nauditor = H\n"

fn usual_points(book: Rulebook) -> Points {
  best_points(book, none) else panic("expected safe points")
}

test "the earlier line is the one that works" {
  (usual, rare) = ("approve: director and 2 managers\n", "approve: all heads\n")
  expect usual_points(rulebook.parse(staff + usual + rare))
    == Points { weights: [6, 3, 3, 3, 1, 1, 1, 0], threshold: 12 }
  expect usual_points(rulebook.parse(staff + rare + usual))
    == Points { weights: [2, 1, 1, 1, 4, 4, 4, 0], threshold: 12 }
}

test "a line that can't work is passed over for a later one" {
  book = rulebook.parse("{staff}approve: 1 manager and 1 head\napprove: director and auditor")
  expect usual_points(book).passes(0b1000_0001)
}

test "where no line can work, the smallest groups that can pass do" {
  book = rulebook.parse("x = A, B\ny = C, D\napprove: 1 x and 1 y")
  expect usual_points(book) == Points { weights: [1, 1, 1, 1], threshold: 3 }
}

// The last line can't work, and nothing else tells the last two people apart. Unequal points for
// them would be smaller, but aren't what the command gives for the other lines.
test "people who are interchangeable only under the safe points get the same" {
  weighted = Policy(8, group => samples.total([7, 6, 6, 4, 4, 4, 3, 2], group) >= 12)
  book = rulebook.parse(samples.rules_file(8, weighted.minimal_approved() + [0b0100_0001]))
  expect not book.policy.are_interchangeable(6, 7)
  expect usual_points(book) == Points { weights: [8, 7, 7, 5, 5, 5, 3, 3], threshold: 14 }
}

// Each table of verdicts has one bit for each group of five people.
test "every policy for five people gets the best safe points" {
  set_time_limit(120s)
  var rng = random.new(0)
  weighted = samples.lowest_sums_for_five().keys()
  ranked = List.filled_by(32, group => group).sorted_by(group => samples.rank(group))
  for verdicts in samples.tables_of_five() {
    policy = samples.policy_of_five(verdicts)
    var lines = policy.minimal_approved()
    rng.shuffle(edit lines)

    // Each line names one group, so it works if that group passes.
    priorities = lines.map(group => Int(group)) + ranked
    rivals =
      weighted.filter(rival => (rival & verdicts) == rival and samples.keeps_classes(rival, policy))
    best = rivals.max_by(rival => priorities.map(group => (rival >> group) & 1))
      else panic("asking for everyone is safe")

    found = usual_points(rulebook.parse(samples.rules_file(5, lines)))
    expect solver.solve(samples.policy_of_five(best)) == :points(found)
  }
}

test "safe points take the place of the split" with scenarios {
  ending = """
    These safe points pass 72 of the 88 approved groups, and no refused group.

      Approver        Points
      Sato                 6
      Tanaka               3
      Ito                  3
      Kato                 3
      Abe                  1
      Ono                  1
      Ueda                 1
      Mori                 0
      Needed to pass      12

    Lines that work as written: 8

    Approved by the rules, but short of points:
      Abe, Ono, Ueda (line 9): add Sato, Tanaka

    """
  expect_answer("--safe", ringi, impossible(ringi_opening + ending))
}

test "the first line is favored, and lines are numbered as in the file" with scenarios {
  rules = """
    approvers: Sato, Tanaka, Ito, Kato, Abe, Ono, Ueda, Mori

    director = Sato
    managers = Tanaka, Ito, Kato
    section heads = Abe, Ono, Ueda
    auditor = Mori

    # the usual route
    approve: all three section heads
    approve: one director and two managers
    """
  ending = """
    These safe points pass 56 of the 88 approved groups, and no refused group.

      Approver        Points
      Sato                 2
      Tanaka               1
      Ito                  1
      Kato                 1
      Abe                  4
      Ono                  4
      Ueda                 4
      Mori                 0
      Needed to pass      12

    Lines that work as written: 9

    Approved by the rules, but short of points:
      Sato, Tanaka, Ito (line 10, and 2 like it): add Abe, Ono

    """
  expect_answer("--safe", rules, impossible(ringi_opening + ending))
}

test "a line that no safe points can serve gives way to a later one" with scenarios {
  rules = """
    directors = Sato, Suzuki
    managers = Tanaka, Ito, Kato
    section heads = Abe, Ono, Ueda
    approve: one director and two managers
    approve: all three section heads
    """
  expected = """
    Interchangeable approvers:
      Sato, Suzuki
      Tanaka, Ito, Kato
      Abe, Ono, Ueda

    No points can match these rules.

    Each of these groups is approved:
      Suzuki, Tanaka, Ito
      Sato, Tanaka, Kato

    They can trade members to form these groups, which all fail:
      Sato, Suzuki, Tanaka
      Tanaka, Ito, Kato

    Trading doesn't change their combined points, so with any points, at least one
    of the new groups would pass.

    These safe points pass 50 of the 116 approved groups, and no refused group.

      Approver        Points
      Sato                 1
      Suzuki               1
      Tanaka               1
      Ito                  1
      Kato                 1
      Abe                  4
      Ono                  4
      Ueda                 4
      Needed to pass      12

    Lines that work as written: 5

    Approved by the rules, but short of points:
      Sato, Tanaka, Ito (line 4, and 5 like it): add Abe, Ono, Ueda

    """
  expect_answer("--safe", rules, impossible(expected))
}

test "safe points may leave no line working as written" with scenarios {
  rules = """
    approvers: 伊藤, 佐藤, 田中, 鈴木, 加藤
    部長 = 佐藤, 鈴木
    課長 = 田中, 伊藤, 加藤
    approve: one 部長 and two 課長
    """
  expected = """
    Interchangeable approvers:
      伊藤, 田中, 加藤
      佐藤, 鈴木

    No points can match these rules.

    Each of these groups is approved:
      伊藤, 田中, 鈴木
      伊藤, 佐藤, 加藤

    They can trade members to form these groups, which all fail:
      伊藤, 佐藤, 鈴木
      伊藤, 田中, 加藤

    Trading doesn't change their combined points, so with any points, at least one
    of the new groups would pass.

    These safe points pass 6 of the 12 approved groups, and no refused group.

      Approver        Points
      伊藤                 1
      佐藤                 1
      田中                 1
      鈴木                 1
      加藤                 1
      Needed to pass       4

    Lines that work as written: none

    Approved by the rules, but short of points:
      伊藤, 佐藤, 田中 (line 4, and 5 like it): add 鈴木

    """
  expect_answer("--safe", rules, impossible(expected))
}

test "someone who loses their say is pointed out" with scenarios {
  rules = """
    approvers: Sato, Suzuki, Tanaka, Ito, Kato
    approve: Ito and Kato
    approve: Sato and Ito
    approve: Suzuki and Tanaka and Kato
    approve: Sato and Tanaka
    """
  expected = """
    No points can match these rules.

    Each of these groups is approved:
      Sato, Ito
      Suzuki, Tanaka, Kato

    They can trade members to form these groups, which all fail:
      Tanaka, Ito
      Sato, Suzuki, Kato

    Trading doesn't change their combined points, so with any points, at least one
    of the new groups would pass.

    These safe points pass 14 of the 17 approved groups, and no refused group.

      Approver        Points
      Sato                 2
      Suzuki               0
      Tanaka               1
      Ito                  3
      Kato                 2
      Needed to pass       5

    Lines that work as written: 2, 3

    Approved by the rules, but short of points:
      Sato, Tanaka (line 5): add Ito
      Suzuki, Tanaka, Kato (line 4): add Ito

    Consent matters under the rules, but gets zero points:
      Suzuki

    """
  expect_answer("--safe", rules, impossible(expected))
}

test "safe points for ten people can serve several lines" with scenarios {
  rules = """
    president = Sato
    directors = Suzuki, Tanaka
    managers = Ito, Kato, Abe
    section heads = Ono, Ueda, Mori
    auditor = Endo
    approve: two managers and two section heads and Endo
    approve: Sato and one director
    approve: all directors and Endo
    """
  expected = """
    Interchangeable approvers:
      Suzuki, Tanaka
      Ito, Kato, Abe
      Ono, Ueda, Mori

    No points can match these rules.

    Each of these groups is approved:
      Sato, Suzuki
      Ito, Kato, Ono, Ueda, Endo

    They can trade members to form these groups, which all fail:
      Suzuki, Ito
      Sato, Kato, Ono, Ueda, Endo

    Trading doesn't change their combined points, so with any points, at least one
    of the new groups would pass.

    These safe points pass 455 of the 512 approved groups, and no refused group.

      Approver        Points
      Sato                19
      Suzuki              12
      Tanaka              12
      Ito                  1
      Kato                 1
      Abe                  1
      Ono                  1
      Ueda                 1
      Mori                 1
      Endo                 7
      Needed to pass      31

    Lines that work as written: 7, 8

    Approved by the rules, but short of points:
      Ito, Kato, Ono, Ueda, Endo (line 6, and 8 like it): add Sato, Suzuki

    """
  expect_answer("--safe", rules, impossible(expected))
}

test "--safe changes nothing where exact points exist" with scenarios {
  by_name = """
    directors = Sato, Suzuki
    managers = Tanaka, Ito, Kato
    approve: one director and two managers
    approve: Sato and Suzuki
    """
  expect_answer(each("--safe", ""), each(purchases, by_name), exact(purchases_answer))
}

test "--safe changes nothing for bad input" with scenarios {
  rules = "managers = Tanaka, Ito\napprove: one director and two managers\n"
  message = `line 2: "one director" names no person or role from the lines above`
  expect_answer(each("--safe", ""), rules, refusal(message))
}

const audited = """
  directors = Sato, Suzuki
  managers = Tanaka, Ito, Kato, Abe, Ono, Ueda
  auditors = Mori, Endo
  approve: one manager and two auditors
  approve: one director and two managers
  """

const audited_evidence = """
  Interchangeable approvers:
    Sato, Suzuki
    Tanaka, Ito, Kato, Abe, Ono, Ueda
    Mori, Endo

  No points can match these rules.

  Each of these groups is approved:
    Suzuki, Tanaka, Ito
    Sato, Tanaka, Kato

  They can trade members to form these groups, which all fail:
    Sato, Suzuki, Tanaka
    Tanaka, Ito, Kato

  Trading doesn't change their combined points, so with any points, at least one
  of the new groups would pass.


  """

test "safe points are fitted to a total that the best ones don't fit" with scenarios {
  ending = """
    These safe points pass 254 of the 765 approved groups, and no refused group.

      Approver        Points
      Sato                 3
      Suzuki               3
      Tanaka               8
      Ito                  8
      Kato                 8
      Abe                  8
      Ono                  8
      Ueda                 8
      Mori                46
      Endo                46
      Needed to pass     100

    Lines that work as written: 4

    Approved by the rules, but short of points:
      Sato, Tanaka, Ito (line 5, and 29 like it): add Mori, Endo

    """
  expect_answer("--safe --total 100", audited, impossible(audited_evidence + ending))
}

test "a small total can cost every line, and someone's say" with scenarios {
  ending = """
    These safe points pass 236 of the 765 approved groups, and no refused group.

      Approver        Points
      Sato                 4
      Suzuki               4
      Tanaka               1
      Ito                  1
      Kato                 1
      Abe                  1
      Ono                  1
      Ueda                 1
      Mori                 0
      Endo                 0
      Needed to pass      10

    Lines that work as written: none

    Approved by the rules, but short of points:
      Sato, Tanaka, Ito (line 5, and 29 like it): add Suzuki
      Tanaka, Mori, Endo (line 4, and 5 like it): add Sato, Suzuki, Ito

    Consent matters under the rules, but gets zero points:
      Mori, Endo

    """
  expect_answer("--safe --total 10", audited, impossible(audited_evidence + ending))
}

test "a total is refused if no safe points out of it pass any group" with scenarios {
  expect_answer("--safe --total 3", audited, refusal_of_total(3, "Sato, Mori"))
}
