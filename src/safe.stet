// Finds the best points that pass no refused group, for rules that no points can match.
import ./groups { Group }
import ./points { Points, is_safe }
import ./policy { Policy }
import ./rulebook { Rulebook }
import ./solver
import ./totals { Total, Unusable }
import ./weighing { Demand, Relaxation, Scale }

// Converts the best points to the wanted total. If that fails, it settles for the best that fit.
pub fn points_for(book: Rulebook, wanted: Total?) -> Points {
  // No total makes them pass a refused group.
  claim if succeeds { is_safe(result, book.policy) }
  claim if succeeds and wanted is some(n) { result.threshold == n }

  // Nothing is given up for a total that the best points can be converted to.
  claim if best_points(book, none) is some(usual) {
    if totals.convert_points(usual, book.policy, wanted) returns converted {
      succeeds and result == converted
    }
  }

  claim if fails Unusable(problem) {
    wanted == problem.total and not book.policy.approves(problem.refused)
  }

  usual = best_points(book, none) else panic("asking for everyone is safe")
  totals.convert_points(usual, book.policy, wanted) catch problem {
    best_points(book, problem.total) else fail problem
  }
}

// With a total, this chooses among whole points out of it, and returns none if no safe ones pass
// any group. The search isn't proved, so whatever it finds is checked here.
fn best_points(book: Rulebook, total: Total?) -> Points? {
  claim if result is some(found) { is_safe(found, book.policy) }
  claim if result is some(found) and total is some(n) { found.threshold == n }

  teams = groups_to_pass(book, total)
  if teams.is_empty() { return none }

  found = smallest_passing(teams, book.policy, total)
    else panic("the search had points for just these groups")
  if total is some(n) and found.threshold != n { panic("the points have another total") }
  if not found.are_safe_for(book.policy) { panic("the points aren't safe") }

  found
}

// The search's own points needn't be small, or even whole. Passing only these teams can also make
// more people interchangeable, who then get equal points unless there's a total.
fn smallest_passing(teams: [Group], policy: Policy, total: Total?) -> Points? {
  stricter = Policy.of_teams(policy.headcount, teams)
  if total is some(n) {
    return Scale.by_class(policy).points_out_of(weighing.demands_of(stricter), n, :cheapest)
  }

  :points(found) = solver.solve(stricter) else return none
  found
}

// Each line outranks all later lines and every single group, and each group outranks all later
// groups. So the best points come from taking each in turn, unless it conflicts with those taken.
fn groups_to_pass(book: Rulebook, total: Total?) -> List<Group> {
  var search = Search(book.policy, total)
  approved = groups.in_order(book.policy.approved())
  for rule in book.rules {
    // Any larger group that meets the line contains one of these.
    places = rule.quorum.needs.sum(need => need.count)
    search.try_to_pass(
      approved.filter(group => groups.size(group) == places and rule.quorum.is_met_by(group))
    )
  }

  for group in approved { search.try_to_pass([group]) }

  search.taken.keys()
}

type Search {
  scale: Scale,
  total: Total?,
  relaxation: Relaxation,       // This fails every refused group, and passes those that are taken.
  last_fitted: Points? = none,  // These do too, in whole points out of the total.
  taken: Set<Group> = Set(),
  tried: Set<List<Group>> = Set(),  // In a long file, many lines come to the same thing.
}

fn Search.new(policy: Policy, total: Total?) -> Search {
  scale = Scale.by_class(policy)
  Search { scale, total, relaxation: scale.one_sided(policy, should_pass: false) }
}

// Takes all of these groups, or none of them.
fn Search.try_to_pass(edit self, teams: [Group]) {
  untaken = teams.filter(group => not @taken.has(group))
  if not @tried.add(untaken) { return }

  demands = untaken.map(group => Demand { group, should_pass: true })
  relaxation = @scale.extended(copy @relaxation, demands) else return
  if @total is some(total) {
    @last_fitted = @fitted_to(total, relaxation, untaken) else return
  }

  @relaxation = relaxation
  @taken.extend(untaken)
}

// Whole points take much longer to find, so the last ones are kept if they pass the new teams too.
fn Search.fitted_to(self, total: Total, relaxation: Relaxation, new_teams: [Group]) -> Points? {
  if @last_fitted is some(last) and new_teams.all(group => last.passes(group)) { return last }

  @scale.points_out_of(relaxation.demands, total, :any)
}
