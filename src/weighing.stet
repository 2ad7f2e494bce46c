// Finds points that pass some groups and fail others, by linear programming.
import ./groups { Group, Headcount }
import ./points { Points }
import ./policy { Policy }
import ./simplex { Constraint, Goal, Vertex }

pub data Demand { group: Group, should_pass: Bool }

// Points are never negative, so those that get these groups right get every group right.
pub fn demands_of(policy: Policy) -> List<Demand> {
  demands_of_kind(policy, should_pass: true) + demands_of_kind(policy, should_pass: false)
}

pub fn demands_of_kind(policy: Policy, should_pass: Bool) -> List<Demand> {
  teams = if should_pass { policy.minimal_approved() } else { policy.maximal_refused() }
  teams.map(group => Demand { group, should_pass })
}

// Says who has to get the same points. Someone who is in no tier gets zero. The linear program has
// a variable for each tier, and a last one for the threshold.
pub type Scale { headcount: Headcount, tiers: List<Group> }

pub fn Scale.by_class(policy: Policy) -> Scale {
  Scale { headcount: policy.headcount, tiers: policy.classes() }
}

pub fn Scale.by_person(policy: Policy) -> Scale {
  people = policy.people().filter(person => policy.matters(person))
  Scale { headcount: policy.headcount, tiers: people.map(person => groups.only(person)) }
}

// Fails with a Contradiction, which has a multiplier for each demand, if there are no such points.
pub fn Scale.smallest_points(self, demands: [Demand]) -> Points {
  constraints = demands.map(demand => @constraint(demand))
  @points_from(simplex.cheapest_whole_solution(@costs(), constraints))
}

// Finds whole points for a threshold that's given, or returns none if there are no such points.
pub fn Scale.points_out_of(self, demands: [Demand], threshold: Int, goal: Goal) -> Points? {
  constraints = @distinct(demands).map(demand => @constraint(demand))
  @points_from(try simplex.whole_solution_ending_in(@costs(), constraints, threshold, goal))
}

fn Scale.points_from(self, values: [Int]) -> Points {
  var weights = List.filled(@headcount, 0)
  for index, tier in @tiers {
    for person in groups.members(tier) { weights[person] = values[index] }
  }

  Points { weights, threshold: values[@tiers.size] }
}

// Keeps one of each set of demands that this scale can't tell apart.
pub fn Scale.distinct(self, demands: [Demand]) -> List<Demand> {
  var seen = Set<Constraint>()
  demands.filter(demand => seen.add(@constraint(demand)))
}

fn Scale.costs(self) -> List<Int> { @tiers.map(tier => groups.size(tier)) + [0] }

fn Scale.constraint(self, demand: Demand) -> Constraint {
  counts = @tiers.map(tier => groups.size(tier & demand.group))
  if demand.should_pass {
    Constraint { coefficients: counts + [-1], bound: 0 }
  } else {
    Constraint { coefficients: counts.map(count => -count) + [1], bound: 1 }
  }
}

// Demands that are known to be compatible, with fractional points that meet them. Adding one more
// is much quicker than starting again.
pub type Relaxation {
  pub readonly demands: List<Demand>,
  constraints: List<Constraint>,
  vertex: Vertex,
}

// A search starts from points that pass every approved group, or else fail every refused one.
pub fn Scale.one_sided(self, policy: Policy, should_pass: Bool) -> Relaxation {
  empty = Relaxation { demands: [], constraints: [], vertex: Vertex.origin(@costs()) }
  @extended(empty, @distinct(demands_of_kind(policy, should_pass)))
    else panic("demands of one kind can't conflict")
}

// Returns none if no points meet both the old demands and the new ones.
pub fn Scale.extended(self, take relaxation: Relaxation, demands: [Demand]) -> Relaxation? {
  relaxation.demands.extend(demands)
  relaxation.constraints.append(demands.map(demand => @constraint(demand)))
  relaxation.vertex.satisfy(relaxation.constraints) catch _ { return none }
  relaxation
}

// Whether the relaxation's present points meet a demand, even one that they weren't asked to.
pub fn Scale.meets(self, relaxation: Relaxation, demand: Demand) -> Bool {
  relaxation.vertex.meets(@constraint(demand))
}

test "a tier's points count once for each of its members" {
  scale = Scale { headcount: 4, tiers: [0b0001, 0b1110] }
  demands = [Demand { group: 0b0011, should_pass: true }, Demand { group: 0, should_pass: false }]
  expect scale.smallest_points(demands) == Points { weights: [1, 0, 0, 0], threshold: 1 }
}
