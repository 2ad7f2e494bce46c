// What the workflow system supports: points for each approver, and a passing total.
import ./groups { Group }
import ./policy { Policy, can_swap, has_a_say }

pub data Points { weights: List<Int>, threshold: Int } where weights.size <= groups.max_people

// The points that a group gets from the first `headcount` people.
pub spec fn score(weights: [Int], group: Group, headcount: Int) -> Int {
  if not (0 < headcount <= min(weights.size, groups.max_people)) { return 0 }
  last = headcount - 1
  score(weights, group, last) + if groups.has(group, last) { weights[last] } else { 0 }
}

pub spec fn reaches_total(points: Points, group: Group) -> Bool {
  score(points.weights, group, points.weights.size) >= points.threshold
}

pub spec fn is_exact(points: Points, policy: Policy) -> Bool {
  points.weights.size == policy.headcount and every group in 0..policy.group_count() {
    reaches_total(points, group) == policy.approves(group)
  }
}

// Each test has points for everyone, and none below zero. Someone has zero in all the tests exactly
// when their consent never matters.
pub spec fn zeros_are_right(tests: [Points], policy: Policy) -> Bool {
  (every part in tests {
    part.weights.size == policy.headcount and every weight in part.weights { weight >= 0 }
  })
    and every person in 0..policy.headcount {
      has_a_say(policy, person) == any part in tests { part.weights[person] != 0 }
    }
}

pub spec fn is_evenhanded(points: Points, policy: Policy) -> Bool {
  points.weights.size == policy.headcount and every a in 0..policy.headcount {
    every b in 0..policy.headcount {
      if can_swap(policy, a, b) { points.weights[a] == points.weights[b] }
    }
  }
}

// The points pass no refused group. None are negative, those who never matter get zero, and
// interchangeable people get the same.
pub spec fn is_safe(points: Points, policy: Policy) -> Bool {
  is_evenhanded(points, policy)
    and (every weight in points.weights { weight >= 0 })
    and (every person in 0..policy.headcount {
      has_a_say(policy, person) or points.weights[person] == 0
    })
    and every group in 0..policy.group_count() {
      if reaches_total(points, group) { policy.approves(group) }
    }
}

pub fn Points.passes(self, group: Group) -> Bool {
  claim result == reaches_total(self, group)

  var total = 0
  for person, weight in @weights {
    if groups.has(group, person) { total += weight }
  }

  total >= @threshold
}

pub fn Points.matches(self, policy: Policy) -> Bool {
  claim result == is_exact(self, policy)

  @weights.size == policy.headcount
    and policy.group_count().all_below(group => @passes(group) == policy.approves(group))
}

pub fn have_right_zeros(tests: [Points], policy: Policy) -> Bool {
  claim result == zeros_are_right(tests, policy)

  tests.all(
    part => part.weights.size == policy.headcount and part.weights.all(weight => weight >= 0)
  )
    and policy.headcount.all_below(person => {
      policy.matters(person) == tests.any(part => part.weights[person] != 0)
    })
}

// Whether interchangeable people have the same points.
pub fn Points.treats_alike(self, policy: Policy) -> Bool {
  claim result == is_evenhanded(self, policy)

  @weights.size == policy.headcount and policy.headcount.all_below(a => {
    policy.headcount.all_below(
      b => @weights[a] == @weights[b] or not policy.are_interchangeable(a, b)
    )
  })
}

pub fn Points.are_safe_for(self, policy: Policy) -> Bool {
  claim result == is_safe(self, policy)

  for group in 0..policy.group_count() {
    if @passes(group) and not policy.approves(group) { return false }
  }

  @treats_alike(policy)
    and @weights.all(weight => weight >= 0)
    and policy.headcount.all_below(person => policy.matters(person) or @weights[person] == 0)
}

test "points match a policy only if they agree on every group" {
  any_two = Policy(3, group => groups.size(group) >= 2)
  expect Points { weights: [2, 3, 2], threshold: 4 }.matches(any_two)
  expect not Points { weights: [2, 3, 2], threshold: each(3, 5) }.matches(any_two)
  expect not Points { weights: [1, 1, 1, 0], threshold: 2 }.matches(any_two)
}

test "points that approve the right groups can still have wrong zeros, or be uneven" {
  first_two = Policy(3, group => (group & 0b011) == 0b011)
  plain = Points { weights: [1, 1, 0], threshold: 2 }
  expect have_right_zeros([plain], first_two) and plain.treats_alike(first_two)

  padded = Points { weights: [3, 3, each(1, -1)], threshold: 5 }
  expect padded.matches(first_two) and not have_right_zeros([plain, padded], first_two)

  uneven = Points { weights: [2, 1, 0], threshold: 3 }
  expect uneven.matches(first_two) and not uneven.treats_alike(first_two)
}

test "safe points may ask for more than the rules do, but never for less" {
  two_of_three = Policy(4, group => groups.size(group & 0b0111) >= 2)
  expect Points { weights: [1, 1, 1, 0], threshold: each(2, 3) }.are_safe_for(two_of_three)
  expect not Points { weights: [1, 1, 1, 0], threshold: 1 }.are_safe_for(two_of_three)

  // These pass no refused group, but are uneven, negative, or not zero for a bystander.
  weights = each([2, 1, 1, 0], [-1, -1, -1, 0], [1, 1, 1, 1])
  expect not Points { weights: copy weights[..], threshold: 4 }.are_safe_for(two_of_three)
}
