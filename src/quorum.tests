// Tries each person in each place.
fn can_seat(group: Group, places: [Group]) -> Bool {
  first = places.first() else return true
  groups.members(group & first).any(person => can_seat(groups.without(group, person), places[1..]))
}

type Role = Int where 1 <= it < 64
type Count = Int where 1 <= it <= 3

test "a quorum is met when each place can have its own person" (wanted: List<(Count, Role)>) {
  var places = List<Group>()
  for (count, role) in wanted { places.grow_by(count, role) }

  quorum = Quorum.of(wanted.map(((count, among)) => Need { count, among })) else {
    expect not can_seat(63, places)
    return
  }

  expect can_seat(63, places)
  for group in 0..64 { expect quorum.is_met_by(group) == can_seat(group, places) }
}
