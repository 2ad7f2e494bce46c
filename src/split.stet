// Splits a policy that has no points into tests that do.
import random
import ./groups { Group }
import ./points { Points, have_right_zeros, reaches_total, zeros_are_right }
import ./policy { Policy }
import ./weighing { Demand, Relaxation, Scale }

// Which of the tests a proposal has to pass.
pub type Joining = any_test | every_test

pub data Split { joining: Joining, tests: List<Points> }

pub spec fn is_exact_split(split: Split, policy: Policy) -> Bool {
  every group in 0..policy.group_count() {
    policy.approves(group) == match split.joining {
      :any_test => any part in split.tests { reaches_total(part, group) }
      :every_test => every part in split.tests { reaches_total(part, group) }
    }
  }
}

pub fn Split.passes(self, group: Group) -> Bool {
  match @joining {
    :any_test => @tests.any(part => part.passes(group))
    :every_test => @tests.all(part => part.passes(group))
  }
}

pub fn Split.matches(self, policy: Policy) -> Bool {
  claim result == is_exact_split(self, policy)

  policy.group_count().all_below(group => @passes(group) == policy.approves(group))
}

fn Split.points_in_all(self) -> Int { @tests.sum(part => part.weights.sum()) }

// Uses more than two tests only if no two match the policy. The searches aren't proved, so
// whatever they find is checked here.
pub fn suggest(policy: Policy) -> Split {
  claim is_exact_split(result, policy)
  claim zeros_are_right(result.tests, policy)

  found = into_two(policy) else into_several(policy)
  if not found.matches(policy) { panic("the split doesn't match the policy") }
  if not have_right_zeros(found.tests, policy) { panic("the wrong people have zero points") }

  found
}

// Equal points for interchangeable people come first, so they're used unless they take more tests.
fn scales_to_try(policy: Policy) -> List<Scale> {
  var scales: List<Scale> = [Scale.by_class(policy)]
  scales.push_unique(Scale.by_person(policy))
  scales
}

fn into_two(policy: Policy) -> Split? {
  for scale in scales_to_try(policy) {
    splits = Joining.all.filter_map(joining => Search(policy, scale, joining).two_tests())
    if splits.min_by(found => found.points_in_all()) is some(best) { return best }
  }

  none
}

// Finds few tests, though not always the fewest.
fn into_several(policy: Policy) -> Split {
  // No search found fewer.
  claim every scale in scales_to_try(policy) {
    every joining: Joining {
      if Search(policy, scale, joining).several_tests() returns some(found) {
        result.tests.size <= found.tests.size
      }
    }
  }

  splits = scales_to_try(policy).flat_map(scale => {
    Joining.all.filter_map(joining => Search(policy, copy scale, joining).several_tests())
  })

  splits.min_by(found => found.tests.size) else panic("each approved group can have its own test")
}

// If any test is enough, each test has to fail all the refused groups, as `blank` does, and the
// approved groups are shared out among the tests. If all are needed, it's the other way around.
type Search { scale: Scale, joining: Joining, blank: Relaxation, to_share: List<Demand> }

fn Search.new(policy: Policy, take scale: Scale, joining: Joining) -> Search {
  shares_approved = joining is :any_test
  blank = scale.one_sided(policy, should_pass: not shares_approved)
  to_share = scale.distinct(weighing.demands_of_kind(policy, should_pass: shares_approved))
  Search { scale, joining, blank, to_share }
}

fn Search.two_tests(self) -> Split? {
  var dead_ends = List.filled(@to_share.size, 0)
  (first, second) = try @share_out(@blank, @blank, edit dead_ends)
  @finish([first, second])
}

// Tries every way to add the remaining demands to one relaxation or the other. Those that have led
// to the most dead ends go first, so that a conflict isn't found again under each unrelated choice.
fn Search.share_out(
  self,
  first: Relaxation,
  second: Relaxation,
  edit dead_ends: [Int],
) -> (Relaxation, Relaxation)? {
  var unmet = List.filled_by(@to_share.size, index => index)
  unmet.retain(index => {
    not @scale.meets(first, @to_share[index]) and not @scale.meets(second, @to_share[index])
  })

  unmet.sort_by(index => -dead_ends[index])
  hardest = unmet.first() else return (first, second)

  // A demand that leaves no choice is settled before any guess is made.
  next = unmet.first_where(index => @placements(first, second, index).size < 2) else hardest
  for (new_first, new_second) in @placements(first, second, next) {
    if @share_out(new_first, new_second, edit dead_ends) is some(done) { return done }
  }

  dead_ends[next] += 1
  none
}

fn Search.placements(
  self,
  first: Relaxation,
  second: Relaxation,
  index: Int,
) -> List<(Relaxation, Relaxation)> {
  var pairs = List<(Relaxation, Relaxation)>()
  if @scale.extended(first, [@to_share[index]]) is some(grown) { pairs.push((grown, second)) }
  if @scale.extended(second, [@to_share[index]]) is some(grown) { pairs.push((first, grown)) }
  pairs
}

const packing_attempts = 8

// How well the demands pack depends on their order, so this tries a few. The seed is fixed, so that
// the same rules always get the same answer.
fn Search.several_tests(self) -> Split? {
  var rng = random.new(0), order = copy @to_share, fewest = try @pack(@to_share)
  for _ in 1..packing_attempts {
    rng.shuffle(edit order)
    relaxations = try @pack(order)
    if relaxations.size < fewest.size { fewest = relaxations }
  }

  @finish(fewest)
}

// Adds each demand to the first test that can take it, or else to a new one. Returns none if, on
// this scale, a demand can't be met even by a test of its own.
fn Search.pack(self, demands: [Demand]) -> List<Relaxation>? {
  var relaxations = List<Relaxation>()
  for demand in demands {
    if not @add_to_first(edit relaxations, demand) {
      relaxations.push(try @scale.extended(copy @blank, [demand]))
    }
  }

  relaxations
}

fn Search.add_to_first(self, edit relaxations: [Relaxation], demand: Demand) -> Bool {
  for edit relaxation in relaxations {
    relaxation = @scale.extended(copy relaxation, [demand]) else continue
    return true
  }

  false
}

// Gives each test the smallest whole points that do what the other tests leave undone.
fn Search.finish(self, relaxations: [Relaxation]) -> Split {
  var tests = List<Points>()
  for index in 0..relaxations.size {
    own = @to_share.filter(demand => {
      not tests.any(earlier => earlier.passes(demand.group) == demand.should_pass)
        and not relaxations[index + 1..].any(later => @scale.meets(later, demand))
    })

    if own.is_empty() { continue }

    found = @scale.smallest_points(own + copy @blank.demands) catch _ {
      panic("this test's relaxation meets all of these demands")
    }

    tests.push(found)
  }

  Split { joining: @joining, tests }
}
