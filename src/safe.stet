// Finds the best points that pass no refused group, for rules that no points can match.
import ./fitting { Demand, Fit, Scale }
import ./groups { Group }
import ./points { Points, is_safe }
import ./policy { Policy }
import ./rulebook { Rulebook }
import ./solver
import ./totals { Total, Unusable }

// Converts the best points to the wanted total. If that fails, it settles for the best that fit.
pub fn points_for(book: Rulebook, wanted: Total?) -> Points {
  // No total makes them pass a refused group.
  claim if succeeds { is_safe(result, book.policy) }
  claim if succeeds and wanted is some(n) { result.threshold == n }

  // Nothing is given up for a total that the best points can be converted to.
  claim if totals.convert_points(best_points(book), book.policy, wanted) returns converted {
    succeeds and result == converted
  }

  claim if fails Unusable(problem) {
    wanted == problem.total and not book.policy.approves(problem.refused)
  }

  totals.convert_points(best_points(book), book.policy, wanted) catch problem {
    best_out_of(book, problem.total) else fail problem
  }
}

// The search isn't proved, so whatever it finds is checked here.
fn best_points(book: Rulebook) -> Points {
  claim is_safe(result, book.policy)

  // The search's own points needn't be whole, or treat alike all who have become interchangeable.
  stricter = Policy.of_teams(book.policy.headcount, groups_to_pass(book, none))
  :points(found) = solver.solve(stricter) else panic("the search had points for just these groups")
  if not found.are_safe_for(book.policy) { panic("the points aren't safe") }

  found
}

// Does the same among whole points out of this total. Returns none if no safe ones pass any group.
fn best_out_of(book: Rulebook, total: Total) -> Points? {
  claim if result is some(found) { is_safe(found, book.policy) and found.threshold == total }

  teams = groups_to_pass(book, total)
  if teams.is_empty() { return none }

  // Those who have only now become interchangeable may get unequal points.
  demands = fitting.demands_of(Policy.of_teams(book.policy.headcount, teams))
  found = Scale.by_class(book.policy).points_out_of(demands, total, :cheapest)
    else panic("the search had points for just these groups")
  if found.threshold != total { panic("the points have another total") }
  if not found.are_safe_for(book.policy) { panic("the points aren't safe") }

  found
}

// Each line outranks all later lines and every single group, and each group outranks all later
// groups. So the best points come from taking each in turn, unless it conflicts with those taken.
fn groups_to_pass(book: Rulebook, total: Total?) -> List<Group> {
  var search = Search(book.policy, total)
  approved = groups.in_order(book.policy.approved())
  for rule in book.rules {
    // Any larger group that meets the line contains one of these.
    places = rule.quorum.needs.sum(need => need.count)
    search.try_to_pass(
      approved.filter(group => groups.size(group) == places and rule.quorum.is_met_by(group))
    )
  }

  for group in approved { search.try_to_pass([group]) }

  search.taken.keys()
}

type Search {
  scale: Scale,
  fit: Fit,        // This fails every refused group, and passes those that are taken.
  whole: Points?,  // If there's a total, these do the same in whole points out of it.
  taken: Set<Group> = Set(),
  tried: Set<List<Group>> = Set(),  // In a long file, many lines come to the same thing.
}

fn Search.new(policy: Policy, total: Total?) -> Search {
  scale = Scale.by_class(policy)
  fit = scale.one_sided(policy, should_pass: false)
  zeros = total.map(threshold => Points { weights: List.filled(policy.headcount, 0), threshold })
  Search { scale, fit, whole: zeros }
}

// Takes all of these groups, or none of them.
fn Search.try_to_pass(edit self, teams: [Group]) {
  untaken = teams.filter(group => not @taken.has(group))
  if not @tried.add(untaken) { return }

  demands = untaken.map(group => Demand { group, should_pass: true })
  fit = @scale.extended(copy @fit, demands) else return
  if @whole is some(present) and not untaken.all(group => present.passes(group)) {
    @whole = @scale.points_out_of(fit.demands, present.threshold, :any) else return
  }

  @fit = fit
  @taken.extend(untaken)
}
