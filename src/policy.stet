// The approval rules as a verdict for every group, and what those verdicts say about each person.
import ./groups { Group, Headcount, Person, is_within }

// The searches rely on these claims.
pub type Policy { pub readonly headcount: Headcount, verdicts: List<Bool> }
  where verdicts.size == 1 << headcount
  // The empty group is refused, and everyone together is approved.
  claim not @verdicts[0] and @verdicts[@verdicts.size - 1]
  // More consents never undo an approval.
  claim every larger in 0..@verdicts.size {
    every group in 0..@verdicts.size {
      if @verdicts[group] and is_within(group, larger) { @verdicts[larger] }
    }
  }

pub fn Policy.new(headcount: Headcount, approves: fn(Group) -> Bool) -> Policy {
  proved require not approves(0) and approves((1 << headcount) - 1)
  proved require every larger: Group {
    every group: Group {
      if approves(group) and is_within(group, larger) { approves(larger) }
    }
  }

  claim result.headcount == headcount
  claim every group in 0..1 << headcount { result.approves(group) == approves(group) }

  Policy { headcount, verdicts: List.filled_by(1 << headcount, group => approves(group)) }
}

pub fn Policy.group_count(self) -> Int { 1 << @headcount }

pub fn Policy.approves(self, group: Group) -> Bool { @verdicts[group] }

// Whether this person's consent ever changes a verdict.
pub fn Policy.matters(self, person: Person) -> Bool {
  claim result == any group in 0..@group_count() {
    @approves(group) != @approves(groups.without(group, person))
  }

  for group in 0..@group_count() {
    if @approves(group) != @approves(groups.without(group, person)) { return true }
  }

  false
}

// Whether each of the two can always stand in for the other.
pub fn Policy.are_interchangeable(self, a: Person, b: Person) -> Bool {
  require a < @headcount and b < @headcount
  claim result == every group in 0..@group_count() {
    @approves(group) == @approves(groups.swapped(group, a, b))
  }

  for group in 0..@group_count() {
    if @approves(group) != @approves(groups.swapped(group, a, b)) { return false }
  }

  true
}

pub fn Policy.people(self) -> List<Person> { groups.members(@group_count() - 1) }

// Sorts the people who matter into classes of interchangeable people.
pub fn Policy.classes(self) -> List<Group> {
  var classes = List<Group>()
  for person in @people().filter(each_one => @matters(each_one)) {
    match classes.find_where(class => @are_interchangeable(groups.members(class)[0], person)) {
      some(index) => classes[index] |= groups.only(person)
      none => classes.push(groups.only(person))
    }
  }

  classes
}

// Lists the approved groups that can't spare anyone.
pub fn Policy.minimal_approved(self) -> List<Group> {
  @groups_where(group => {
    @approves(group)
      and groups.members(group).all(person => not @approves(groups.without(group, person)))
  })
}

// Lists the refused groups that any one more person would get approved.
pub fn Policy.maximal_refused(self) -> List<Group> {
  people = @people()
  @groups_where(group => {
    not @approves(group)
      and people.all(person => groups.has(group, person) or @approves(group | groups.only(person)))
  })
}

// Finds people who, by each moving to the other group, would reverse the verdicts on both groups.
pub fn Policy.movers_that_overturn(self, a: Group, b: Group) -> Group? {
  can_move = a ^ b
  var movers: Group = 0
  while movers != can_move {
    movers = (movers - can_move) & can_move  // This steps to the next subset of `can_move`.
    if @approves(a ^ movers) != @approves(a) and @approves(b ^ movers) != @approves(b) {
      return movers
    }
  }

  none
}

fn Policy.groups_where(self, is_wanted: fn(Group) -> Bool) -> List<Group> {
  var found = List<Group>()
  for group in 0..@group_count() {
    if is_wanted(group) { found.push(group) }
  }

  found
}
