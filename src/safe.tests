import random
import ./rulebook
import ./samples

const staff = "director = A\nmanagers = B, C, D\nheads = E, F, G\nauditor = H\n"

test "the earlier line is the one that works" {
  (usual, rare) = ("approve: director and 2 managers\n", "approve: all heads\n")
  expect best_points(rulebook.parse(staff + usual + rare))
    == Points { weights: [6, 3, 3, 3, 1, 1, 1, 0], threshold: 12 }
  expect best_points(rulebook.parse(staff + rare + usual))
    == Points { weights: [2, 1, 1, 1, 4, 4, 4, 0], threshold: 12 }
}

test "a line that can't work is passed over for a later one" {
  book = rulebook.parse("{staff}approve: 1 manager and 1 head\napprove: director and auditor")
  expect best_points(book).passes(0b1000_0001)
}

test "where no line can work, the smallest groups that can pass do" {
  book = rulebook.parse("x = A, B\ny = C, D\napprove: 1 x and 1 y")
  expect best_points(book) == Points { weights: [1, 1, 1, 1], threshold: 3 }
}

// The last line can't work, and nothing else tells the last two people apart. Unequal points for
// them would be smaller, but aren't what the command gives for the other lines.
test "people who are interchangeable only under the safe points get the same" {
  weighted = Policy(8, group => samples.total([7, 6, 6, 4, 4, 4, 3, 2], group) >= 12)
  book = rulebook.parse(samples.rules_file(8, weighted.minimal_approved() + [0b0100_0001]))
  expect not book.policy.are_interchangeable(6, 7)
  expect best_points(book) == Points { weights: [8, 7, 7, 5, 5, 5, 3, 3], threshold: 14 }
}

// Each table of verdicts has one bit for each group of five people.
test "every policy for five people gets the best safe points" {
  set_time_limit(120s)
  var rng = random.new(0)
  weighted = samples.lowest_sums_for_five().keys()
  ranked = List.filled_by(32, group => group).sorted_by(group => samples.rank(group))
  for verdicts in samples.tables_of_five() {
    policy = samples.policy_of_five(verdicts)
    var lines = policy.minimal_approved()
    rng.shuffle(edit lines)

    // Each line names one group, so it works if that group passes.
    priorities = lines.map(group => Int(group)) + ranked
    rivals =
      weighted.filter(rival => (rival & verdicts) == rival and samples.keeps_classes(rival, policy))
    best = rivals.max_by(rival => priorities.map(group => (rival >> group) & 1))
      else panic("asking for everyone is safe")

    found = best_points(rulebook.parse(samples.rules_file(5, lines)))
    expect solver.solve(samples.policy_of_five(best)) == :points(found)
  }
}
