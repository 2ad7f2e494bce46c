// The approval rules as a verdict for every group, and what those verdicts say about each person.
part proofs/interchange

import ./groups { Group, Headcount, Person, is_within }

// The searches rely on these claims.
pub type Policy { pub readonly headcount: Headcount, verdicts: List<Bool> }
  where verdicts.size == 1 << headcount
  // The empty group is refused, and everyone together is approved.
  claim not @verdicts[0] and @verdicts[@verdicts.size - 1]
  // More consents never undo an approval.
  claim every larger in 0..@verdicts.size {
    every group in 0..@verdicts.size {
      if @verdicts[group] and is_within(group, larger) { @verdicts[larger] }
    }
  }

pub fn Policy.new(headcount: Headcount, approves: fn(Group) -> Bool) -> Policy {
  proved require not approves(0) and approves((1 << headcount) - 1)
  proved require every larger: Group {
    every group: Group {
      if approves(group) and is_within(group, larger) { approves(larger) }
    }
  }

  claim result.headcount == headcount
  claim every group in 0..1 << headcount { result.approves(group) == approves(group) }

  Policy { headcount, verdicts: List.filled_by(1 << headcount, group => approves(group)) }
}

// Approves the groups that contain one of these teams.
pub fn Policy.of_teams(headcount: Headcount, teams: [Group]) -> Policy {
  require not teams.is_empty() and teams.all(team => 0 < team < 1 << headcount)

  Policy(headcount, group => teams.any(team => (team & group) == team))
}

pub fn Policy.group_count(self) -> Int { 1 << @headcount }

pub fn Policy.approves(self, group: Group) -> Bool { @verdicts[group] }

// Whether this person's consent ever changes a verdict.
pub spec fn has_a_say(policy: Policy, person: Person) -> Bool {
  any group in 0..policy.group_count() {
    policy.approves(group) != policy.approves(groups.without(group, person))
  }
}

// Whether each of the two can always stand in for the other.
pub spec fn can_swap(policy: Policy, a: Person, b: Person) -> Bool {
  a < policy.headcount and b < policy.headcount and every group in 0..policy.group_count() {
    policy.approves(group) == policy.approves(groups.swapped(group, a, b))
  }
}

pub fn Policy.matters(self, person: Person) -> Bool {
  claim result == has_a_say(self, person)

  for group in 0..@group_count() {
    if @approves(group) != @approves(groups.without(group, person)) { return true }
  }

  false
}

pub fn Policy.are_interchangeable(self, a: Person, b: Person) -> Bool {
  require a < @headcount and b < @headcount
  claim result == can_swap(self, a, b)

  for group in 0..@group_count() {
    if @approves(group) != @approves(groups.swapped(group, a, b)) { return false }
  }

  true
}

pub fn Policy.people(self) -> List<Person> {
  claim every person: Person { result.has(person) == (person < @headcount) }

  groups.members(@group_count() - 1)
}

// The people whose consent never matters.
pub fn Policy.bystanders(self) -> Group {
  claim every person: Person {
    groups.has(result, person) == (person < @headcount and not has_a_say(self, person))
  }

  @people_where(person => not @matters(person))
}

// Everyone who is interchangeable with this person, who is one of them.
fn Policy.class_of(self, person: Person) -> Group {
  require person < @headcount
  claim every other: Person { groups.has(result, other) == can_swap(self, person, other) }

  @people_where(other => @are_interchangeable(person, other))
}

// Sorts the people who matter into classes of interchangeable people.
pub fn Policy.classes(self) -> List<Group> {
  // Everyone who matters is in one class, and nobody else is in any.
  claim every person in 0..groups.max_people {
    result.count(class => groups.has(class, person))
      == Int(person < @headcount and has_a_say(self, person))
  }

  claim every class in result { is_whole_class(self, class) }

  var classes = List<Group>(), placed = @bystanders()
  proof bystanders_are_closed(self, placed)
  for person in 0..@headcount {
    invariant every class in classes { is_whole_class(self, class) }
    invariant every other in 0..person { groups.has(placed, other) }
    invariant every other in 0..groups.max_people {
      classes.count(class => groups.has(class, other))
        == Int(groups.has(placed, other) and has_a_say(self, other))
    }

    invariant every other in 0..groups.max_people {
      if groups.has(placed, other) {
        other < @headcount
      } else {
        other >= @headcount or has_a_say(self, other)
      }
    }

    invariant is_closed(self, placed)

    if groups.has(placed, person) { continue }
    class = @class_of(person)
    proof class_is_whole(self, person, class)
    classes.push(class)
    placed |= class
  }

  classes
}

// Whether each member is interchangeable with all the others, and with nobody outside.
pub spec fn is_whole_class(policy: Policy, class: Group) -> Bool {
  class != 0 and every member: Person {
    every other: Person {
      if groups.has(class, member) { groups.has(class, other) == can_swap(policy, member, other) }
    }
  }
}

pub fn Policy.approved(self) -> List<Group> {
  claim every group: Group {
    result.has(group) == (group < @group_count() and @approves(group))
  }

  @groups_where(group => @approves(group))
}

// Whether the group is approved, and has nobody to spare.
pub spec fn is_minimal(policy: Policy, group: Group) -> Bool {
  group < policy.group_count() and policy.approves(group) and every person: Person {
    if groups.has(group, person) { not policy.approves(groups.without(group, person)) }
  }
}

// Lists the approved groups that can't spare anyone.
pub fn Policy.minimal_approved(self) -> List<Group> {
  claim every group: Group { result.has(group) == is_minimal(self, group) }

  @groups_where(group => @approves(group) and not @can_spare_someone(group))
}

fn Policy.can_spare_someone(self, group: Group) -> Bool {
  require group < @group_count()
  claim result == any person: Person {
    groups.has(group, person) and @approves(groups.without(group, person))
  }

  for person in 0..groups.max_people {
    if groups.has(group, person) and @approves(groups.without(group, person)) { return true }
  }

  false
}

// Lists the refused groups that any one more person would get approved.
pub fn Policy.maximal_refused(self) -> List<Group> {
  people = @people()
  @groups_where(group => {
    not @approves(group)
      and people.all(person => groups.has(group, person) or @approves(group | groups.only(person)))
  })
}

// Finds people who, by each moving to the other group, would reverse the verdicts on both groups.
pub fn Policy.movers_that_overturn(self, a: Group, b: Group) -> Group? {
  can_move = a ^ b
  var movers: Group = 0
  while movers != can_move {
    movers = (movers - can_move) & can_move  // This steps to the next subset of `can_move`.
    if @approves(a ^ movers) != @approves(a) and @approves(b ^ movers) != @approves(b) {
      return movers
    }
  }

  none
}

pub inline fn Policy.groups_where(self, is_wanted: fn(Group) -> Bool) -> List<Group> {
  var found = List<Group>()
  for group in 0..@group_count() {
    invariant every other: Group { found.has(other) == (other < group and is_wanted(other)) }

    if is_wanted(group) { found.push(group) }
  }

  found
}

pub inline fn Policy.people_where(self, is_wanted: fn(Person) -> Bool) -> Group {
  var found: Group = 0
  for person in 0..@headcount {
    invariant every other: Person {
      groups.has(found, other) == (other < person and is_wanted(other))
    }

    if is_wanted(person) { found |= groups.only(person) }
  }

  found
}
