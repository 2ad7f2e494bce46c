// Finds all the small points for a policy by trying weights one person at a time, with no linear
// program. It's quick enough for ten people, since each weight leaves few choices for the next.
import ./policy { Policy }
import ./samples

// Moving the `winners` into some refused group, and the `losers` out, gets it approved. So the
// winners must outweigh the losers. The bits stand for ranks.
data Contest { winners: Int, losers: Int }

// People are ranked by how many approved groups they're in. With any exact points, someone in more
// has more points, and those who are in equally many are interchangeable.
type Search {
  strengths: List<Int>,
  contests: List<List<Contest>>,  // Each is filed under the highest rank that's in it.
  max_sum: Int,
}

// Lists everyone's points in each exact answer that adds up to at most `max_sum`, and that gives
// interchangeable people the same points.
pub fn all_weights(policy: Policy, max_sum: Int) -> List<List<Int>> {
  approved =
    List.filled_by(policy.group_count(), group => group).filter(group => policy.approves(group))
  strengths =
    List.filled_by(policy.headcount, person => approved.sum(group => (group >> person) & 1))
  ranking =
    List.filled_by(policy.headcount, person => person).sorted_by(person => strengths[person])
  bits = ranking.map(person => 1 << person)
  verdicts =
    List.filled_by(policy.group_count(), ranks => policy.approves(samples.total(bits, ranks)))

  search = Search {
    strengths: strengths.sorted(),
    contests: contests_of(verdicts, ranking.size),
    max_sum,
  }

  search.completions([], [0]).map(by_rank => {
    List.filled_by(
      ranking.size,
      person => by_rank[ranking.find(person) else panic("all are ranked")],
    )
  })
}

fn contests_of(verdicts: [Bool], headcount: Size) -> List<List<Contest>> {
  // Only the closest calls count: those that one step up or down the ranks would overturn.
  var weakest = List<Int>(), strongest = List<Int>()
  everyone = verdicts.size - 1
  for group, is_approved in verdicts {
    if is_approved and not steps_down(group, headcount).any(lower => verdicts[lower]) {
      weakest.push(group)
    }

    if not is_approved
        and steps_down(everyone ^ group, headcount).all(rest => verdicts[everyone ^ rest]) {
      strongest.push(group)
    }
  }

  var contests = List.filled(headcount, Set<Contest>())
  for winner in weakest {
    for loser in strongest {
      highest = 63 - u64(winner ^ loser).leading_zeros()
      contests[highest].add(Contest { winners: winner & ~loser, losers: loser & ~winner })
    }
  }

  contests.map(filed => filed.keys())
}

// The groups in which one member gives way to the next rank below, or the lowest rank leaves.
fn steps_down(group: Int, headcount: Size) -> List<Int> {
  var lower = List<Int>()
  for rank in 0..headcount {
    (member, below) = (1 << rank, (1 << rank) >> 1)
    if (group & (member | below)) == member { lower.push(group - member + below) }
  }

  lower
}

// `scores` has the total of each group of those who have a weight so far.
fn Search.completions(self, weights: [Int], scores: [Int]) -> List<List<Int>> {
  rank = weights.size
  if rank == @strengths.size { return [copy weights] }

  var low = 0, high = (@max_sum - weights.sum()) / (@strengths.size - rank)
  if weights.last() is some(previous) {
    is_tied = @strengths[rank] == @strengths[rank - 1]
    low = if is_tied { previous } else { previous + 1 }
    if is_tied { high = min(high, previous) }
  }

  bit = 1 << rank
  for contest in @contests[rank] {
    lead = scores[contest.winners & ~bit] - scores[contest.losers & ~bit]
    if (contest.winners & bit) != 0 { low = max(low, 1 - lead) } else { high = min(high, lead - 1) }
    if low > high { return [] }
  }

  var found = List<List<Int>>()
  for weight in low..=high {
    found.append(
      @completions(copy weights + [weight], copy scores + scores.map(score => score + weight))
    )
  }

  found
}
