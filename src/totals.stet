// Converts an answer to a passing total that the user chose, or leaves it alone if they chose none.
// Rounding up can lift a refused group over the total, so rounded points are always checked.
import ./fitting { Scale }
import ./groups { Group }
import ./points { Points }
import ./policy { Policy }
import ./split { Split }

pub type Total = Int where 1 <= it <= 10_000  // The owner chose this limit.

// No points were found for this total. The rounded ones would pass `refused`.
pub data Unusable { total: Total, refused: Group }

// Converts exact or safe points. Safe points pass all the groups that they safely can, so with
// either kind, rounding that changes anything passes a refused group.
pub fn convert_points(found: Points, policy: Policy, wanted: Total?) -> Points {
  total = wanted else return found
  equivalent(found, policy, total) else {
    rounded = rounded_up(found, total)
    fail Unusable { total, refused: first_refused(policy, group => rounded.passes(group)) }
  }
}

pub fn convert_split(found: Split, policy: Policy, wanted: Total?) -> Split {
  total = wanted else return found

  // A test may pass more groups than it did, so long as the other tests make up for it.
  rounded = Split { ..found, tests: found.tests.map(part => rounded_up(part, total)) }
  if rounded.matches(policy) { return rounded }

  var tests = List<Points>()
  for part in found.tests {
    converted = equivalent(part, policy, total)
      else fail Unusable { total, refused: first_refused(policy, group => rounded.passes(group)) }

    tests.push(converted)
  }

  Split { ..found, tests }
}

fn rounded_up(found: Points, total: Total) -> Points {
  weights = found.weights.map(weight => (weight * total).ceil_div(found.threshold))
  Points { weights, threshold: total }
}

// Looks for points out of this total that pass the same groups: the rounded ones, or else the
// smallest.
fn equivalent(found: Points, policy: Policy, total: Total) -> Points? {
  own = Policy.of_teams(policy.headcount, policy.groups_where(group => found.passes(group)))
  rounded = rounded_up(found, total)
  if rounded.matches(own) { return rounded }

  smallest = try Scale.by_class(own).smallest_out_of(fitting.demands_of(own), total)
  if not smallest.matches(own) { panic("the converted points pass other groups") }

  smallest
}

fn first_refused(policy: Policy, passes: fn(Group) -> Bool) -> Group {
  groups.in_order(policy.groups_where(group => passes(group) and not policy.approves(group)))
      .first()
    else panic("the rounded points pass some refused group")
}

expect rounded_up(Points { weights: [2, 1, 0], threshold: 4 }, 100).weights == [50, 25, 0]
expect rounded_up(Points { weights: [3, 1], threshold: 3 }, 100).weights == [100, 34]
