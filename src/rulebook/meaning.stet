// What each line of a rules file means, once it's been read into items. Only claims use these.
part of rulebook

spec fn takes_in(before: Draft, line_number: Int, line: Line, after: Draft) -> Bool {
  match line {
    :blank => identical(after, before)
    :approvers(names) => declares(before, names, after)
    :role(title, members) => defines_role(before, title, members, after)
    :rule(phrases) => adds_rule(before, line_number, phrases, after)
  }
}

// A declaration comes before all else, and its names become the approvers.
spec fn declares(before: Draft, names: [Item], after: Draft) -> Bool {
  before.people.is_empty()
    and after.people == names
    and identical(after, Draft { ..before, people: after.people, is_declared: true })
}

// A new role holds the people in its list, and those of the roles in its list. Nothing else
// changes, except that without a declaration, people who are new in its list become approvers.
spec fn defines_role(before: Draft, title: Item, members: [Item], after: Draft) -> Bool {
  not before.roles.has(title.key)
    and after.roles.get(title.key) is some(role)
    and holds_just(role.members, members, before.roles, after.people)
    and introduces(before, members, after.people)
    and (every key: Text {
      key == title.key or after.roles.get(key) == before.roles.get(key)
    })
    and after.rules == before.rules
    and after.is_declared == before.is_declared
}

spec fn holds_just(role: Group, members: [Item], roles: Map<Text, Role>, people: [Item]) -> Bool {
  every person: Person {
    groups.has(role, person) == any member in members { stands_for(member, person, roles, people) }
  }
}

spec fn stands_for(member: Item, person: Person, roles: Map<Text, Role>, people: [Item]) -> Bool {
  match roles.get(member.key) {
    some(inner) => groups.has(inner.members, person)
    none => person < people.size and people[person].key == member.key
  }
}

spec fn introduces(before: Draft, members: [Item], people: [Item]) -> Bool {
  before.people.is_prefix_of(people)
    and (not before.is_declared or people == before.people)
    and (every member in members { before.roles.has(member.key) or is_among(member, people) })
    and every person in before.people.size..people.size {
      members.has(people[person]) and not before.roles.has(people[person].key)
    }
}

spec fn is_among(name: Item, people: [Item]) -> Bool {
  any person in people { person.key == name.key }
}

// A rule is added to the earlier ones, with its line's number and a need for each of its phrases.
spec fn adds_rule(before: Draft, line_number: Int, phrases: [Item], after: Draft) -> Bool {
  after.rules.last() is some(added)
    and after.rules == before.rules + [added]
    and added.line_number == line_number
    and added.quorum.needs.size == phrases.size
    and (every i, phrase in phrases { asks_for(before, phrase, added.quorum.needs[i]) })
    and after.people == before.people
    and after.is_declared == before.is_declared
    and identical(after.roles, before.roles)
}

// A phrase that names a person asks for that person. Any other asks for some number of a role.
spec fn asks_for(draft: Draft, phrase: Item, need: Need) -> Bool {
  if is_among(phrase, draft.people) {
    need.count == 1 and any person: Person {
      draft.people.get(person)?.key == phrase.key and need.among == groups.only(person)
    }
  } else {
    draft.first_reading(phrase.key) is some(reading)
      and need.among == reading.role.members
      and is_count_of(reading.amount, groups.size(reading.role.members), need.count)
  }
}

spec fn is_count_of(amount: Amount, role_size: Int, count: Int) -> Bool {
  match amount {
    :unstated => count == 1 and role_size == 1
    :all => count == role_size
    :all_of(stated) => count == stated and role_size == stated
    :number(stated) | :number_of(stated) => count == stated and 1 <= stated <= role_size
  }
}
