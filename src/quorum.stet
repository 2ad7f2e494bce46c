// One way to get a proposal approved, such as one director and two managers.
import ./groups { Group }

pub data Need { count: Int, among: Group }

// Each person fills only one place. By Hall's marriage theorem, a group can fill every place
// exactly when it has enough people for each combination of the needs, so those are what's kept.
pub type Quorum { combined_needs: List<Need> }

// Returns none if even everyone together couldn't fill the places.
pub fn Quorum.of(needs: [Need]) -> Quorum? {
  var combined_needs: List<Need> = [Need { count: 0, among: 0 }]
  for need in needs {
    with_need = combined_needs.map(other => {
      Need { count: other.count + need.count, among: other.among | need.among }
    })

    if with_need.any(combined => combined.count > groups.size(combined.among)) { return none }
    combined_needs.append(with_need)
  }

  Quorum { combined_needs }
}

pub fn Quorum.is_met_by(self, group: Group) -> Bool {
  @combined_needs.all(need => groups.size(group & need.among) >= need.count)
}
