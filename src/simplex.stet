// Small linear programs, solved exactly. No variable may be negative.
//
// This is the lexicographic dual simplex method, which can't cycle. It pivots without fractions, so
// every number is a determinant of a dozen rows or so of small coefficients, and fits in an Int.

// The sum of each coefficient times its variable has to be at least `bound`.
pub data Constraint { coefficients: List<Int>, bound: Int }

// Shows that there's no solution. Adding up the constraints, each taken as often as its multiplier
// says, gives one that has a positive bound and no positive coefficient.
pub data Contradiction { multipliers: List<Int> }

// The cheapest point that meets the constraints so far. Ties go to the lowest first variable, then
// the lowest second, and so on. `point` and each direction hold the cost and then the variables,
// as numerators over `denominator`.
pub type Vertex { point: List<Int>, denominator: Int, edges: List<Edge> }

// A way out of a vertex, which loosens just one of the constraints that meet there. That's given
// by its index, or is none if it's a variable's floor of zero.
type Edge { direction: List<Int>, loosens: Int? }

pub fn Vertex.origin(costs: [Int]) -> Vertex {
  require costs.all(cost => cost >= 0)

  edges = List.filled_by(costs.size, variable => {
    Edge { direction: [costs[variable]] + along_axis(costs.size, variable, 1), loosens: none }
  })

  Vertex { point: List.filled(costs.size + 1, 0), denominator: 1, edges }
}

pub fn Vertex.meets(self, constraint: Constraint) -> Bool { @slack(constraint) >= 0 }

// Moves to the cheapest point that meets the constraints, or fails with a Contradiction. They have
// to begin with those of any earlier call, whose work isn't repeated.
pub fn Vertex.satisfy(edit self, constraints: [Constraint]) {
  loop {
    if @point[1..].find_where(numerator => numerator < 0) is some(variable) {
      floor = Constraint { coefficients: along_axis(@edges.size, variable, 1), bound: 0 }
      @move_onto(floor, none, constraints.size)
    } else {
      worst = constraints.find_min_by(constraint => @slack(constraint)) else return
      if @meets(constraints[worst]) { return }
      @move_onto(constraints[worst], worst, constraints.size)
    }
  }
}

fn Vertex.move_onto(edit self, broken: Constraint, index: Int?, constraint_count: Size) {
  gains = @edges.map(edge => broken.value_at(edge.direction))
  chosen = @cheapest_edge(gains) else fail @contradiction(constraint_count, index, gains)
  @pivot(chosen, gains, @slack(broken))
  @edges[chosen].loosens = index
}

fn Vertex.slack(self, constraint: Constraint) -> Int {
  constraint.value_at(@point) - constraint.bound * @denominator
}

fn Constraint.value_at(self, point: [Int]) -> Int {
  var value = 0
  for variable, coefficient in @coefficients { value += coefficient * point[variable + 1] }
  value
}

// Finds the edge that costs least for what it gains, among those that gain anything.
fn Vertex.cheapest_edge(self, gains: [Int]) -> Int? {
  var best = try gains.find_where(gain => gain > 0)
  for index, gain in gains {
    if gain > 0 and is_before(@edges[index].direction, gain, @edges[best].direction, gains[best]) {
      best = index
    }
  }

  best
}

fn Vertex.pivot(edit self, chosen: Int, gains: [Int], slack: Int) {
  step = copy @edges[chosen].direction
  gain = gains[chosen]
  for i, along in step {
    @point[i] = (@point[i] * gain - along * slack) / @denominator
    for other in 0..gains.size {
      if other == chosen { continue }
      edit entry = @edges[other].direction[i]
      entry = (entry * gain - along * gains[other]) / @denominator
    }
  }

  @denominator = gain
}

fn Vertex.contradiction(self, constraint_count: Size, broken: Int?, gains: [Int]) -> Contradiction {
  var multipliers = List.filled(constraint_count, 0)
  if broken is some(index) { multipliers[index] = @denominator }
  for index, edge in @edges {
    if edge.loosens is some(tight) { multipliers[tight] = -gains[index] }
  }

  var divisor = 0
  for multiplier in multipliers { divisor = divisor.gcd(multiplier) }
  Contradiction { multipliers: multipliers.map(multiplier => multiplier / divisor) }
}

// Compares two lists of fractions by their first difference.
fn is_before(a: [Int], a_denominator: Int, b: [Int], b_denominator: Int) -> Bool {
  for i in 0..a.size {
    difference = a[i] * b_denominator - b[i] * a_denominator
    if difference != 0 { return difference < 0 }
  }

  false
}

fn along_axis(size: Size, axis: Int, length: Int) -> List<Int> {
  List.filled_by(size, i => if i == axis { length } else { 0 })
}

type Branch { vertex: Vertex, limits: List<Constraint> }

// Where the constraints are loose, finding any whole solution can be thousands of times quicker.
pub type Goal = cheapest | any

// Whether to search `a` before `b`. Going deep first reaches some solution soonest.
fn Goal.prefers(self, a: Branch, b: Branch) -> Bool {
  if self is :any and a.limits.size != b.limits.size { return a.limits.size > b.limits.size }

  is_before(a.vertex.point, a.vertex.denominator, b.vertex.point, b.vertex.denominator)
}

// Finds the cheapest solution in whole numbers by branch and bound, or fails with a Contradiction.
// Since no bound is negative, any solution can be scaled up to a whole one, so the search ends.
pub fn cheapest_whole_solution(costs: [Int], constraints: [Constraint]) -> List<Int> {
  require constraints.all(constraint => constraint.bound >= 0)

  var root = Vertex.origin(costs)
  root.satisfy(constraints)
  branch_from(root, constraints, :cheapest) else panic("some branch holds a whole solution")
}

// Finds a whole solution whose last variable is `last`, or returns none if there isn't one.
// Scaling up no longer helps, so no variable may be above `last`, which makes the search end.
pub fn whole_solution_ending_in(
  costs: [Int],
  constraints: [Constraint],
  last: Int,
  goal: Goal,
) -> List<Int>? {
  floor = Constraint { coefficients: along_axis(costs.size, costs.size - 1, 1), bound: last }
  ceilings = List.filled_by(costs.size, variable => {
    Constraint { coefficients: along_axis(costs.size, variable, -1), bound: -last }
  })

  bounded = constraints + ceilings + [floor]
  var root = Vertex.origin(costs)
  root.satisfy(bounded) catch _ { return none }
  branch_from(root, bounded, goal)
}

fn branch_from(take root: Vertex, constraints: [Constraint], goal: Goal) -> List<Int>? {
  var open = Heap.of([Branch { vertex: root, limits: [] }], (a, b) => goal.prefers(a, b))
  loop {
    branch = try open.pop((a, b) => goal.prefers(a, b))
    numerators = branch.vertex.point[1..]
    denominator = branch.vertex.denominator
    floors = numerators.map(numerator => numerator / denominator)
    variable = numerators.find_where(numerator => numerator % denominator != 0) else return floors

    for (sign, bound) in [(-1, -floors[variable]), (1, floors[variable] + 1)] {
      limit = Constraint { coefficients: along_axis(floors.size, variable, sign), bound }
      var next = Branch { vertex: branch.vertex, limits: branch.limits + [limit] }
      next.vertex.satisfy(constraints + next.limits) catch _ { continue }
      open.push(next, (a, b) => goal.prefers(a, b))
    }
  }
}
