// Person 0 approves together with person 1 or person 3. Person 2 has no say.
fn chief_and_a_deputy() -> Policy {
  Policy(4, group => groups.has(group, 0) and (groups.has(group, 1) or groups.has(group, 3)))
}

test "finds whose consent matters" {
  policy = chief_and_a_deputy()
  expect policy.people().map(person => policy.matters(person)) == [true, true, false, true]
  expect policy.bystanders() == 0b0100
}

test "classes hold interchangeable people, and leave out those who don't matter" {
  expect chief_and_a_deputy().classes() == [0b0001, 0b1010]
}

test "people in look-alike teams aren't interchangeable" {
  two_pairs = Policy(4, group => (group & 0b0011) == 0b0011 or (group & 0b1100) == 0b1100)
  expect two_pairs.classes() == [0b0011, 0b1100]
}

test "finds the groups on each side of approval" {
  expect chief_and_a_deputy().minimal_approved() == [0b0011, 0b1001]
  expect chief_and_a_deputy().maximal_refused() == [0b0101, 0b1110]
}
