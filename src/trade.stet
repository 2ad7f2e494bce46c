// The evidence that a policy has no points, and the proof that such evidence is conclusive.
import ./groups { Group, Person }
import ./points { Points, is_exact, score }
import ./policy { Policy }

// Approved groups, and the refused groups that they become by trading members. A group may appear
// more than once.
pub data Trade { approved: List<Group>, refused: List<Group> }

spec fn places(teams: [Group], person: Person) -> Int {
  teams.count(group => groups.has(group, person))
}

pub spec fn is_failing_trade(trade: Trade, policy: Policy) -> Bool {
  0 < trade.approved.size
    and trade.approved.size == trade.refused.size
    and (every group in trade.approved { group < policy.group_count() and policy.approves(group) })
    and (every group in trade.refused {
      group < policy.group_count() and not policy.approves(group)
    })
    and every person in 0..policy.headcount {
      places(trade.approved, person) == places(trade.refused, person)
    }
}

pub fn Trade.refutes(self, policy: Policy) -> Bool {
  claim result == is_failing_trade(self, policy)

  0 < @approved.size
    and @approved.size == @refused.size
    and @approved.all(group => group < policy.group_count() and policy.approves(group))
    and @refused.all(group => group < policy.group_count() and not policy.approves(group))
    and policy.headcount.all_below(person => @extra_places(person) == 0)
}

// How many more of the refused groups than of the approved ones this person is in.
pub fn Trade.extra_places(self, person: Person) -> Int {
  claim result == places(@refused, person) - places(@approved, person)

  @refused.count(group => groups.has(group, person))
    - @approved.count(group => groups.has(group, person))
}

// Trading members leaves the groups' combined score as it was. So if all of them reach the passing
// total before the trade, they can't all fall short of it afterward.
pub proof fn trade_rules_out(trade: Trade, policy: Policy, points: Points) {
  require is_failing_trade(trade, policy)
  claim not is_exact(points, policy)

  if is_exact(points, policy) {
    trading_keeps_the_score(trade.approved, trade.refused, points.weights, policy.headcount)
    combined_score_bounds(trade.approved, points.weights, points.threshold)

    // That combined score is enough for every group, but the refused groups have less.
    combined_score_bounds(trade.refused, points.weights, points.threshold)
  }
}

spec fn combined_score(teams: [Group], weights: [Int], headcount: Int) -> Int {
  teams.sum(group => score(weights, group, headcount))
}

proof fn trading_keeps_the_score(before: [Group], after: [Group], weights: [Int], headcount: Int) {
  require 0 <= headcount <= weights.size <= groups.max_people
  require every person in 0..headcount { places(before, person) == places(after, person) }
  claim combined_score(before, weights, headcount) == combined_score(after, weights, headcount)

  if headcount > 0 {
    trading_keeps_the_score(before, after, weights, headcount - 1)
    each_place_scores_once(before, weights, headcount - 1)
    each_place_scores_once(after, weights, headcount - 1)
  }
}

proof fn each_place_scores_once(teams: [Group], weights: [Int], person: Person) {
  require person < weights.size
  claim combined_score(teams, weights, person + 1)
    == combined_score(teams, weights, person) + weights[person] * places(teams, person)

  if teams.size > 0 {
    each_place_scores_once(teams[..teams.size - 1], weights, person)
  }
}

proof fn combined_score_bounds(teams: [Group], weights: [Int], threshold: Int) {
  claim if every group in teams { score(weights, group, weights.size) >= threshold } {
    combined_score(teams, weights, weights.size) >= teams.size * threshold
  }

  claim if every group in teams { score(weights, group, weights.size) < threshold } {
    combined_score(teams, weights, weights.size) <= teams.size * threshold - teams.size
  }

  if teams.size > 0 {
    combined_score_bounds(teams[..teams.size - 1], weights, threshold)
  }
}
