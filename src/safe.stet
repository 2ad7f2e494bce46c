// Finds the best points that pass no refused group, for rules that no points can match.
import ./fitting { Demand, Fit, Scale }
import ./groups { Group }
import ./points { Points, is_safe }
import ./policy { Policy }
import ./rulebook { Rulebook }
import ./solver

// The search isn't proved, so whatever it finds is checked here.
pub fn best_points(book: Rulebook) -> Points {
  claim is_safe(result, book.policy)

  // The search's own points needn't be whole, or treat alike all who have become interchangeable.
  stricter = Policy.of_teams(book.policy.headcount, groups_to_pass(book))
  :points(found) = solver.solve(stricter) else panic("the search had points for just these groups")
  if not found.are_safe_for(book.policy) { panic("the points aren't safe") }

  found
}

// Each line outranks all later lines and every single group, and each group outranks all later
// groups. So the best points come from taking each in turn, unless it conflicts with those taken.
fn groups_to_pass(book: Rulebook) -> List<Group> {
  var search = Search(book.policy)
  approved = groups.in_order(book.policy.approved())
  for rule in book.rules {
    // Any larger group that meets the line contains one of these.
    places = rule.quorum.needs.sum(need => need.count)
    search.try_to_pass(
      approved.filter(group => groups.size(group) == places and rule.quorum.is_met_by(group))
    )
  }

  for group in approved { search.try_to_pass([group]) }

  search.taken.keys()
}

type Search {
  scale: Scale,
  fit: Fit,  // This fails every refused group, and passes those that are taken.
  taken: Set<Group> = Set(),
  tried: Set<List<Group>> = Set(),  // In a long file, many lines come to the same thing.
}

fn Search.new(policy: Policy) -> Search {
  scale = Scale.by_class(policy)
  refusals = scale.distinct(fitting.demands_of(policy).filter(demand => not demand.should_pass))
  fit = scale.extended(scale.empty_fit(), refusals) else panic("demands of one kind can't conflict")
  Search { scale, fit }
}

// Takes all of these groups, or none of them.
fn Search.try_to_pass(edit self, teams: [Group]) {
  untaken = teams.filter(group => not @taken.has(group))
  if not @tried.add(untaken) { return }

  demands = untaken.map(group => Demand { group, should_pass: true })
  @fit = @scale.extended(copy @fit, demands) else return
  @taken.extend(untaken)
}
