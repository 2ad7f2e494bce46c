// Turns a policy into points, or into a trade that shows there are none.
import ./groups { Group }
import ./points { Points, have_right_zeros, is_evenhanded, is_exact, zeros_are_right }
import ./policy { Policy }
import ./trade { Trade, is_failing_trade, trade_rules_out }
import ./weighing { Scale }

pub type Solution = points(Points) | impossible(Trade)

// The searches aren't proved, so whatever they find is checked here.
pub fn solve(policy: Policy) -> Solution {
  claim if result is :points(found) { is_exact(found, policy) }
  claim if result is :points(found) { zeros_are_right([found], policy) }
  claim if result is :points(found) { is_evenhanded(found, policy) }
  claim if result is :impossible(evidence) { is_failing_trade(evidence, policy) }

  // Nobody is sent to redesign a rule that some points would have handled.
  claim every candidate: Points {
    if is_exact(candidate, policy) { result is :points(_) }
  }

  // If any points work, so do equal ones for interchangeable people: add up their rearrangements.
  found = Scale.by_class(policy).smallest_points(weighing.demands_of(policy)) catch _ {
    evidence = trade_between_two(policy) else trade_among_many(policy)
    if not evidence.refutes(policy) { panic("the trade doesn't refute the policy") }
    prove every candidate: Points { not is_exact(candidate, policy) } by {
      trade_rules_out(evidence, policy, candidate)
    }

    return :impossible(evidence)
  }

  if not found.matches(policy) { panic("the points don't match the policy") }
  if not have_right_zeros([found], policy) { panic("the wrong people have zero points") }
  if not found.treats_alike(policy) { panic("interchangeable people have unequal points") }

  :points(found)
}

// Two groups are the easiest evidence to follow, and they're nearly always enough.
fn trade_between_two(policy: Policy) -> Trade? {
  minimal = policy.minimal_approved()
  for index, second in minimal {
    for first in minimal[..index] {
      movers = policy.movers_that_overturn(first, second) else continue
      return Trade { approved: [first, second], refused: [first ^ movers, second ^ movers] }
    }
  }

  none
}

// Reads a trade from the linear program's contradiction. That has at least as many approved groups
// as refused ones, and has each person in at least as many refused groups as approved ones. Neither
// surplus is needed, since a refused group stays refused when someone leaves it.
fn trade_among_many(policy: Policy) -> Trade {
  demands = weighing.demands_of(policy)
  _ = Scale.by_person(policy).smallest_points(demands) catch contradiction {
    var evidence = Trade { approved: [], refused: [] }
    for index, demand in demands {
      edit side = if demand.should_pass { evidence.approved } else { evidence.refused }
      side.grow_by(contradiction.multipliers[index], demand.group)
    }

    evidence.approved.truncate(evidence.refused.size)
    for person in policy.people() {
      var surplus = evidence.extra_places(person)
      for edit group in evidence.refused {
        if surplus > 0 and groups.has(group, person) {
          group = groups.without(group, person)
          surplus -= 1
        }
      }
    }

    return evidence
  }

  panic("points exist, but none that treat interchangeable people alike")
}
