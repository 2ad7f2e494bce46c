// Converts an answer to a passing total that the user chose, or leaves it alone if they chose none.
// Rounding up can lift a refused group over the total, so rounded points are always checked.
import ./groups { Group }
import ./points { Points, is_evenhanded, is_exact, is_safe, reaches_total, zeros_are_right }
import ./policy { Policy }
import ./split { Split, is_exact_split }
import ./weighing { Scale }

pub type Total = Int where 1 <= it <= 10_000  // The owner chose this limit.

// No points were found for this total. The rounded ones would pass `refused`.
pub data Unusable { total: Total, refused: Group }

// Each weight is the least whole number that's at least the old one's share of the new total.
spec fn is_rounded_up(converted: Points, found: Points) -> Bool {
  converted.weights.size == found.weights.size and every person in 0..found.weights.size {
    (converted.weights[person] - 1) * found.threshold
      < found.weights[person] * converted.threshold
      <= converted.weights[person] * found.threshold
  }
}

spec fn pass_the_same(a: Points, b: Points, policy: Policy) -> Bool {
  every group in 0..policy.group_count() { reaches_total(a, group) == reaches_total(b, group) }
}

// The same people have zero, nobody goes below it, and those who had equal points still do.
spec fn has_same_pattern(converted: [Int], found: [Int]) -> Bool {
  converted.size == found.size and every a in 0..found.size {
    converted[a].sign() == found[a].sign() and every b in 0..found.size {
      if found[a] == found[b] { converted[a] == converted[b] }
    }
  }
}

// Converts exact or safe points. Safe points pass all the groups that they safely can, so with
// either kind, rounding that changes anything passes a refused group.
pub fn convert_points(found: Points, policy: Policy, wanted: Total?) -> Points {
  proved require every weight in found.weights { weight >= 0 }
  claim if wanted is none { succeeds and result == found }
  claim if succeeds and wanted is some(n) { result.threshold == n }

  // The rounded points are only set aside, or the total refused, for a reason.
  claim if wanted is some(n) and pass_the_same(rounded_up(found, n), found, policy) {
    succeeds and result == rounded_up(found, n)
  }

  claim if fails Unusable(problem) {
    wanted == problem.total
      and reaches_total(rounded_up(found, problem.total), problem.refused)
      and not policy.approves(problem.refused)
  }

  // Converted points pass the same groups as before. Where safe points can't be converted,
  // safe.stet fits others to the total, and those may pass different groups.
  claim if succeeds { pass_the_same(result, found, policy) }
  claim if succeeds and is_exact(found, policy) { is_exact(result, policy) }
  claim if succeeds and is_safe(found, policy) { is_safe(result, policy) }
  claim if succeeds and is_evenhanded(found, policy) { is_evenhanded(result, policy) }
  claim if succeeds and zeros_are_right([found], policy) { zeros_are_right([result], policy) }

  total = wanted else return found
  equivalent(found, policy, total) else {
    rounded = rounded_up(found, total)
    fail Unusable { total, refused: first_refused(policy, group => rounded.passes(group)) }
  }
}

pub fn convert_split(found: Split, policy: Policy, wanted: Total?) -> Split {
  proved require is_exact_split(found, policy) and zeros_are_right(found.tests, policy)
  claim if wanted is none { succeeds and result == found }
  claim if succeeds and wanted is some(n) {
    every part in result.tests { part.threshold == n }
  }

  claim if succeeds {
    result.joining == found.joining and result.tests.size == found.tests.size
  }

  claim if fails Unusable(problem) {
    wanted == problem.total and not policy.approves(problem.refused)
  }

  // A converted split still matches the rules.
  claim if succeeds {
    is_exact_split(result, policy) and zeros_are_right(result.tests, policy)
  }

  total = wanted else return found

  // A test may pass more groups than it did, so long as the other tests make up for it.
  rounded = Split { ..found, tests: found.tests.map(part => rounded_up(part, total)) }
  if rounded.matches(policy) { return rounded }

  var tests = List<Points>()
  for at, part in found.tests {
    invariant every index in 0..at {
      tests[index].threshold == total
        and pass_the_same(tests[index], found.tests[index], policy)
        and has_same_pattern(tests[index].weights, found.tests[index].weights)
    }

    converted = equivalent(part, policy, total)
      else fail Unusable { total, refused: first_refused(policy, group => rounded.passes(group)) }

    tests.push(converted)
  }

  proof zeros_stay_right(tests, found.tests, policy)
  Split { ..found, tests }
}

proof fn zeros_stay_right(converted: [Points], found: [Points], policy: Policy) {
  require zeros_are_right(found, policy) and converted.size == found.size
  require every at in 0..found.size { has_same_pattern(converted[at].weights, found[at].weights) }
  claim zeros_are_right(converted, policy)

  prove every person in 0..policy.headcount {
    every at in 0..found.size {
      (converted[at].weights[person] != 0) == (found[at].weights[person] != 0)
    }
  }
}

fn rounded_up(found: Points, total: Total) -> Points {
  proved require every weight in found.weights { weight >= 0 }
  claim result.threshold == total and is_rounded_up(result, found)
  claim has_same_pattern(result.weights, found.weights)

  weights = found.weights.map(weight => (weight * total).ceil_div(found.threshold))
  Points { weights, threshold: total }
}

// Looks for points out of this total that pass the same groups: the rounded ones, or else the
// smallest.
fn equivalent(found: Points, policy: Policy, total: Total) -> Points? {
  proved require every weight in found.weights { weight >= 0 }
  claim if result is some(converted) {
    converted.threshold == total
      and pass_the_same(converted, found, policy)
      and has_same_pattern(converted.weights, found.weights)
  }

  claim if pass_the_same(rounded_up(found, total), found, policy) {
    result == rounded_up(found, total)
  }

  rounded = rounded_up(found, total)
  if agree(rounded, found, policy) { return rounded }

  own = Policy.of_teams(policy.headcount, policy.groups_where(group => found.passes(group)))
  smallest = try Scale.by_class(own).points_out_of(weighing.demands_of(own), total, :cheapest)

  // The search isn't proved, so whatever it finds is checked here.
  if smallest.threshold != total { panic("the converted points have another total") }
  if not agree(smallest, found, policy) { panic("the converted points pass other groups") }
  if not keeps_pattern(smallest.weights, found.weights) { panic("zeros or ties have changed") }

  smallest
}

fn agree(a: Points, b: Points, policy: Policy) -> Bool {
  claim result == pass_the_same(a, b, policy)

  policy.group_count().all_below(group => a.passes(group) == b.passes(group))
}

fn keeps_pattern(converted: [Int], found: [Int]) -> Bool {
  claim result == has_same_pattern(converted, found)

  converted.size == found.size and found.size.all_below(a => {
    converted[a].sign() == found[a].sign()
      and found.size.all_below(b => found[a] != found[b] or converted[a] == converted[b])
  })
}

inline fn first_refused(policy: Policy, passes: fn(Group) -> Bool) -> Group {
  groups.in_order(policy.groups_where(group => passes(group) and not policy.approves(group)))
      .first()
    else panic("the rounded points pass some refused group")
}

expect rounded_up(Points { weights: [2, 1, 0], threshold: 4 }, 100).weights == [50, 25, 0]
expect rounded_up(Points { weights: [3, 1], threshold: 3 }, 100).weights == [100, 34]
