// Policies to test with, and a model that finds points by trying them all.
import random
import ./groups { Group }
import ./policy { Policy }

pub fn total(weights: [Int], group: Int) -> Int {
  var sum = 0
  for person, weight in weights { sum += weight * ((group >> person) & 1) }
  sum
}

// A table is a policy for a few people, with one bit for each group's verdict.
pub fn policy_of_five(verdicts: Int) -> Policy {
  Policy(5, group => ((verdicts >> group) & 1) == 1)
}

// Every table that a rules file for five people can give.
pub fn tables_of_five() -> List<Int> {
  monotone_tables(5).filter(verdicts => verdicts != 0 and verdicts != 0xffff_ffff)
}

fn monotone_tables(headcount: Int) -> List<Int> {
  if headcount == 0 { return [0, 1] }

  smaller = monotone_tables(headcount - 1)
  half = 1 << (headcount - 1)
  smaller.flat_map(
    low => smaller.filter(high => (low & ~high) == 0).map(high => low | (high << half))
  )
}

// Maps each table of five that has points to their lowest sum. Nobody needs more than five points.
pub fn lowest_sums_for_five() -> Map<Int, Int> {
  var lowest = Map<Int, Int>()
  for digits in 0..6.pow(5) {
    weights = List.filled_by(5, person => digits / 6.pow(person) % 6)
    var scoring = List.filled(weights.sum() + 1, 0), verdicts = 0
    for group in 0..32 { scoring[total(weights, group)] |= 1 << group }
    for threshold in reverse 1..scoring.size {
      verdicts |= scoring[threshold]
      edit sum = lowest.get_or_insert(verdicts, weights.sum())
      sum = min(sum, weights.sum())
    }
  }

  lowest
}

// Whether those who are interchangeable under the policy still are under this table.
pub fn keeps_classes(verdicts: Int, policy: Policy) -> Bool {
  part = policy_of_five(verdicts)
  policy.classes().all(class => {
    members = groups.members(class)
    members.all(member => part.are_interchangeable(members[0], member))
  })
}

// Lower ranks come first: a member counts for more than all else, and having an earlier person for
// more than having all the later ones.
pub fn rank(group: Int) -> Int {
  total(List.filled_by(10, person => 1024 - (512 >> person)), group)
}

// Has a line for each of these groups, which names its members.
pub fn rules_file(headcount: Size, teams: [Group]) -> Text {
  var text = "approvers: {List.filled_by(headcount, person => "P{person}").join(", ")}\n"
  for team in teams {
    text.add("approve: {groups.members(team).map(person => "P{person}").join(", ")}\n")
  }

  text
}

pub fn random_weighted_policy(edit rng: random.Rng) -> Policy {
  limit = rng.between(2, 200)
  var weights = List.filled_by(10, _ => rng.below(limit))
  weights[rng.below(10)] += 1
  threshold = rng.between(weights.sum() / 4, weights.sum() * 3 / 4) + 1
  Policy(10, group => total(weights, group) >= threshold)
}

// Taylor and Zwicker's magic square, which has no points although no two groups can show that. A
// group is approved if it scores over the magic sum, or is a row.
pub fn magic_square() -> Policy {
  weights = [1001, 1010, 989, 1030, 1100, 870, 969, 890, 1141]
  rows: List<Group> = [0b000_000_111, 0b000_111_000, 0b111_000_000]
  Policy(9, group => total(weights, group) > 3000 or rows.has(group))
}
