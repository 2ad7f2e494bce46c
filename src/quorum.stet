// One way to get a proposal approved, such as one director and two managers.
part proofs/hall

import ./groups { Group, Headcount, Person, is_within }

pub data Need { count: Int, among: Group } where count >= 0

// What a rule means: each need gets its own people from the group, who then can't serve another.
pub spec fn can_fill(needs: [Need], group: Group) -> Bool {
  need = needs.last() else return true
  any chosen: Group {
    is_within(chosen, group & need.among)
      and groups.size(chosen) == need.count
      and can_fill(needs[..needs.size - 1], group & ~chosen)
  }
}

// A rule stays met when people join the group, or when those who are in none of its roles leave.
pub proof fn stays_filled(needs: [Need], before: Group, after: Group) {
  require can_fill(needs, before)
  require every need in needs { is_within(before & need.among, after) }
  claim can_fill(needs, after)

  if needs.last() is some(need) {
    others = needs[..needs.size - 1]
    prove every chosen: Group {
      if is_within(chosen, before & need.among) and can_fill(others, before & ~chosen) {
        is_within(chosen, after & need.among) and can_fill(others, after & ~chosen)
      }
    } by {
      stays_filled(others, before & ~chosen, after & ~chosen)
    }
  }
}

// Each person fills only one place. By Hall's marriage theorem, a group can fill every place
// exactly when it has enough people for each combination of the needs, so those are what's kept.
pub type Quorum { pub readonly needs: List<Need>, combined_needs: List<Need> }
  claim every group: Group {
    meets_all(@combined_needs, group, 0, 0) == (surplus(@needs, group, 0) >= 0)
  }

// Returns none if even everyone together couldn't fill the places.
pub fn Quorum.of(needs: [Need]) -> Quorum? {
  claim (result is not none) == can_fill(needs, groups.everyone)
  claim if result is some(quorum) { quorum.needs == needs }

  proof halls_theorem(needs, groups.everyone)
  var combined_needs: List<Need> = [Need { count: 0, among: 0 }]
  for at, need in needs {
    // The list stands for every combination of the needs so far.
    invariant are_combinations(combined_needs, needs[..at])

    with_need = combined_needs.map(other => {
      Need { count: other.count + need.count, among: other.among | need.among }
    })

    proof combining_one_more(combined_needs, with_need, needs[..at + 1])
    if with_need.any(combined => combined.count > groups.size(combined.among)) {
      prove not meets_all(combined_needs + with_need, groups.everyone, 0, 0)
      proof more_needs_leave_less(needs, at + 1, groups.everyone)
      return none
    }

    combined_needs.append(with_need)
  }

  prove meets_all(combined_needs, groups.everyone, 0, 0)
  Quorum { needs, combined_needs }
}

pub fn Quorum.is_met_by(self, group: Group) -> Bool {
  claim result == can_fill(@needs, group)

  proof halls_theorem(@needs, group)
  @combined_needs.all(need => groups.size(group & need.among) >= need.count)
}
