// Sets of approvers.

pub const max_people = 10  // This limit comes from SPEC.md.

// An approver's position in the list of names.
pub type Person = Int where 0 <= it < max_people
pub type Headcount = Int where 0 <= it <= max_people

// A set of people, with one bit for each. So the groups of n people are the numbers below 2^n.
pub type Group = Int where 0 <= it < 1 << max_people

pub const everyone: Group = (1 << max_people) - 1

pub fn only(person: Person) -> Group {
  claim every other: Person { has(result, other) == (other == person) }

  1 << person
}

pub fn has(group: Group, person: Person) -> Bool {
  claim result == ((group >> person) % 2 == 1)

  (group & (1 << person)) != 0
}

pub spec fn is_within(part: Group, whole: Group) -> Bool { (part & whole) == part }

pub fn without(group: Group, person: Person) -> Group {
  claim every other: Person {
    has(result, other) == (has(group, other) and other != person)
  }

  group & ~only(person)
}

pub fn size(group: Group) -> Int {
  claim result == range_list(0, max_people).count(person => has(group, person))

  u16(group).count_ones()
}

pub fn members(group: Group) -> List<Person> {
  claim every person: Person { result.has(person) == has(group, person) }
  claim every later in 0..result.size {
    every earlier in 0..later { result[earlier] < result[later] }
  }

  var people = List<Person>()
  for person in 0..max_people {
    if has(group, person) { people.push(person) }
  }

  people
}

// Returns the group with `a` in the place of `b`, and `b` in the place of `a`.
pub fn swapped(group: Group, a: Person, b: Person) -> Group {
  claim has(result, a) == has(group, b) and has(result, b) == has(group, a)
  claim every other: Person {
    if other != a and other != b { has(result, other) == has(group, other) }
  }

  if has(group, a) == has(group, b) { group } else { group ^ only(a) ^ only(b) }
}

// Fewer members come first, and then the group that has the earliest person who isn't in both.
pub fn in_order(teams: [Group]) -> List<Group> {
  claim every group: Group { result.has(group) == teams.has(group) }

  teams.sorted_by(group => (size(group), members(group)))
}

expect members(0b10_0000_0101) == [0, 2, 9]
expect size(0b1101) == 3
expect without(0b111, 1) == 0b101 and without(0b101, 1) == 0b101
expect swapped(0b011, 0, 2) == 0b110
expect in_order([0b0111, 0b0110, 0b1001, 0b1000]) == [0b1000, 0b1001, 0b0110, 0b0111]
