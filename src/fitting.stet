// Finds the smallest points that pass some groups and fail others.
import ./groups { Group, Headcount }
import ./points { Points }
import ./policy { Policy }
import ./simplex { Constraint }

pub data Demand { group: Group, should_pass: Bool }

// Points are never negative, so those that get these groups right get every group right.
pub fn demands_of(policy: Policy) -> List<Demand> {
  policy.minimal_approved().map(group => Demand { group, should_pass: true })
    + policy.maximal_refused().map(group => Demand { group, should_pass: false })
}

// Says who has to get the same points. Someone who is in no tier gets zero. The linear program has
// a variable for each tier, and a last one for the threshold.
pub type Scale { headcount: Headcount, tiers: List<Group> }

pub fn Scale.by_class(policy: Policy) -> Scale {
  Scale { headcount: policy.headcount, tiers: policy.classes() }
}

pub fn Scale.by_person(policy: Policy) -> Scale {
  people = policy.people().filter(person => policy.matters(person))
  Scale { headcount: policy.headcount, tiers: people.map(person => groups.only(person)) }
}

// Fails with a Contradiction, which has a multiplier for each demand, if there are no such points.
pub fn Scale.smallest_points(self, demands: [Demand]) -> Points {
  values = simplex.cheapest_whole_solution(@costs(), demands.map(demand => @constraint(demand)))
  var weights = List.filled(@headcount, 0)
  for index, tier in @tiers {
    for person in groups.members(tier) { weights[person] = values[index] }
  }

  Points { weights, threshold: values[@tiers.size] }
}

fn Scale.costs(self) -> List<Int> { @tiers.map(tier => groups.size(tier)) + [0] }

fn Scale.constraint(self, demand: Demand) -> Constraint {
  counts = @tiers.map(tier => groups.size(tier & demand.group))
  if demand.should_pass {
    Constraint { coefficients: counts + [-1], bound: 0 }
  } else {
    Constraint { coefficients: counts.map(count => -count) + [1], bound: 1 }
  }
}
