// What the workflow system supports: points for each approver, and a passing total.
import ./groups { Group }
import ./policy { Policy }

pub data Points { weights: List<Int>, threshold: Int } where weights.size <= groups.max_people

// The points that a group gets from the first `headcount` people.
pub spec fn score(weights: [Int], group: Group, headcount: Int) -> Int {
  if not (0 < headcount <= min(weights.size, groups.max_people)) { return 0 }
  last = headcount - 1
  score(weights, group, last) + if groups.has(group, last) { weights[last] } else { 0 }
}

pub spec fn reaches_total(points: Points, group: Group) -> Bool {
  score(points.weights, group, points.weights.size) >= points.threshold
}

pub spec fn is_exact(points: Points, policy: Policy) -> Bool {
  points.weights.size == policy.headcount and every group in 0..policy.group_count() {
    reaches_total(points, group) == policy.approves(group)
  }
}

pub fn Points.passes(self, group: Group) -> Bool {
  claim result == reaches_total(self, group)

  var total = 0
  for person, weight in @weights {
    if groups.has(group, person) { total += weight }
  }

  total >= @threshold
}

pub fn Points.matches(self, policy: Policy) -> Bool {
  claim result == is_exact(self, policy)

  @weights.size == policy.headcount
    and policy.group_count().all_below(group => @passes(group) == policy.approves(group))
}

test "points match a policy only if they agree on every group" {
  any_two = Policy(3, group => groups.size(group) >= 2)
  expect Points { weights: [2, 3, 2], threshold: 4 }.matches(any_two)
  expect not Points { weights: [2, 3, 2], threshold: each(3, 5) }.matches(any_two)
  expect not Points { weights: [1, 1, 1, 0], threshold: 2 }.matches(any_two)
}
