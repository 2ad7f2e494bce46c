type Coefficient = Int where -4 <= it <= 4
type Bound = Int where 0 <= it <= 5
type Cost = Int where 1 <= it <= 3

fn dot(a: [Int], b: [Int]) -> Int { a[0] * b[0] + a[1] * b[1] + a[2] * b[2] }

fn is_solution(values: [Int], constraints: [Constraint]) -> Bool {
  constraints.all(constraint => dot(constraint.coefficients, values) >= constraint.bound)
}

test "the best whole solution needn't be a rounding of the best fractional one" {
  expect cheapest_whole_solution([3, 2], [Constraint { coefficients: [5, 2], bound: 6 }]) == [1, 1]
}

test "a variable that has left zero can't go below it" {
  constraints = [
    Constraint { coefficients: [4, 4, 4], bound: 5 },
    Constraint { coefficients: [3, 4, 3], bound: 5 },
    Constraint { coefficients: [3, 4, 4], bound: 5 },
    Constraint { coefficients: [4, 4, 3], bound: 5 },
    Constraint { coefficients: [4, 3, 4], bound: 5 },
  ]
  expect cheapest_whole_solution([3, 2, 3], constraints) == [0, 2, 0]
}

test "gives the cheapest solution, or a true contradiction" (
  costs: (Cost, Cost, Cost),
  rows: List<(Coefficient, Coefficient, Coefficient, Bound)>,
) {
  prices: List<Int> = [costs.0, costs.1, costs.2]
  constraints = rows.map(((a, b, c, bound)) => Constraint { coefficients: [a, b, c], bound })
  best = cheapest_whole_solution(prices, constraints) catch contradiction {
    var sums = [0; 3], bound = 0
    for index, multiplier in contradiction.multipliers {
      expect multiplier >= 0
      bound += multiplier * constraints[index].bound
      for i in 0..3 { sums[i] += multiplier * constraints[index].coefficients[i] }
    }

    expect bound > 0 and sums.all(sum => sum <= 0)
    return
  }

  expect is_solution(best, constraints) and best.all(value => value >= 0)
  for digits in 0..1000 {
    other = [digits / 100, digits / 10 % 10, digits % 10]
    if is_solution(other, constraints) { expect dot(prices, best) <= dot(prices, other) }
  }
}
