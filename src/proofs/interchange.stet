// Proves that being interchangeable sorts people into classes, whose members matter alike.
part of policy

// Whether the group has everyone who is interchangeable with one of its members.
spec fn is_closed(policy: Policy, group: Group) -> Bool {
  every a: Person {
    every b: Person {
      if can_swap(policy, a, b) { groups.has(group, a) == groups.has(group, b) }
    }
  }
}

proof fn class_is_whole(policy: Policy, person: Person, class: Group) {
  require person < policy.headcount
  require every other: Person { groups.has(class, other) == can_swap(policy, person, other) }
  claim groups.has(class, person) and is_whole_class(policy, class) and is_closed(policy, class)
  claim every other: Person {
    if groups.has(class, other) { has_a_say(policy, other) == has_a_say(policy, person) }
  }

  prove can_swap(policy, person, person)
  prove every a: Person {
    every b: Person { can_swap(policy, a, b) == can_swap(policy, b, a) }
  } by {
    swaps_either_way(policy, a, b)
  }

  prove every a: Person {
    every b: Person {
      if can_swap(policy, person, a) { can_swap(policy, person, b) == can_swap(policy, a, b) }
    }
  } by {
    swaps_chain(policy, person, a, b)
  }

  prove every other: Person {
    if can_swap(policy, person, other) { has_a_say(policy, other) == has_a_say(policy, person) }
  } by {
    stand_in_has_a_say(policy, person, other)
  }
}

proof fn bystanders_are_closed(policy: Policy, bystanders: Group) {
  require every person: Person {
    groups.has(bystanders, person) == (person < policy.headcount and not has_a_say(policy, person))
  }

  claim is_closed(policy, bystanders)

  prove every a: Person {
    every b: Person {
      if can_swap(policy, a, b) { has_a_say(policy, a) == has_a_say(policy, b) }
    }
  } by {
    swaps_either_way(policy, a, b)
    stand_in_has_a_say(policy, a, b)
  }
}

proof fn swaps_either_way(policy: Policy, a: Person, b: Person) {
  claim can_swap(policy, a, b) == can_swap(policy, b, a)

  prove every group: Group { groups.swapped(group, a, b) == groups.swapped(group, b, a) }
}

// Swapping the two ends is the same as three swaps by way of the middle.
proof fn three_swaps(group: Group, a: Person, b: Person, c: Person) {
  require a != c and b != c
  claim groups.swapped(groups.swapped(groups.swapped(group, a, b), b, c), a, b)
    == groups.swapped(group, a, c)
}

proof fn swaps_chain(policy: Policy, a: Person, b: Person, c: Person) {
  claim if can_swap(policy, a, b) and can_swap(policy, b, c) { can_swap(policy, a, c) }

  if can_swap(policy, a, b) and can_swap(policy, b, c) and a != c and b != c {
    prove every group in 0..policy.group_count() {
      policy.approves(group) == policy.approves(groups.swapped(group, a, c))
    } by {
      once = groups.swapped(group, a, b)
      twice = groups.swapped(once, b, c)
      prove once < policy.group_count()
      prove twice < policy.group_count()
      three_swaps(group, a, b, c)
    }
  }
}

proof fn stand_in_has_a_say(policy: Policy, a: Person, b: Person) {
  claim if can_swap(policy, a, b) and has_a_say(policy, a) { has_a_say(policy, b) }

  if can_swap(policy, a, b) and not has_a_say(policy, b) {
    prove every group in 0..policy.group_count() {
      policy.approves(group) == policy.approves(groups.without(group, a))
    } by {
      other = groups.swapped(group, a, b)
      prove other < policy.group_count() and groups.without(group, a) < policy.group_count()
      prove groups.without(other, b) == groups.swapped(groups.without(group, a), a, b)
    }
  }
}
