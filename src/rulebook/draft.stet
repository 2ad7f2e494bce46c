// Gathers the people, roles and rules of a file, a line at a time.
part of rulebook

data Role { line_number: Int, members: Group }

// Any role but this one may go unused. An unused "approvers = ..." is probably a slip for
// "approvers: ...", which would silently turn off the check on names.
const approvers_title = "approvers"

// What the lines so far have said. Each role is under its title's key.
type Draft {
  people: List<Item> = [],
  is_declared: Bool = false,  // Whether an "approvers:" line has listed all the people.
  roles: Map<Text, Role> = Map(),
  rules: List<Rule> = [],
  parts: List<Part> = [],
  uses_approvers_role: Bool = false,
}
  // The same name is never two people.
  claim @people.all_distinct(person => person.key)
  // Nor is a name with and without its spaces, unless both were declared.
  claim @is_declared or @people.all_distinct(person => person.key.replace(" ", ""))
  claim @people.size <= groups.max_people
  // Roles hold only these people. Each rule asks for someone, and they could meet it together.
  claim every _, role in @roles { 0 < role.members < 1 << @people.size }
  claim every rule in @rules {
    rule.quorum.needs.size > 0 and can_fill(rule.quorum.needs, groups.everyone)
  }
  claim every rule in @rules {
    every need in rule.quorum.needs { need.count > 0 and need.among < 1 << @people.size }
  }

fn Draft.policy(self) -> Policy {
  require not @rules.is_empty()
  claim result.headcount == @people.size
  claim every group in 0..result.group_count() {
    result.approves(group) == any rule in @rules { can_fill(rule.quorum.needs, group) }
  }

  // Everyone together meets the first rule, and a larger group meets any that a smaller one does.
  proof stays_filled(@rules[0].quorum.needs, groups.everyone, (1 << @people.size) - 1)
  prove every rule in @rules {
    every larger: Group {
      every group: Group {
        if can_fill(rule.quorum.needs, group) and is_within(group, larger) {
          can_fill(rule.quorum.needs, larger)
        }
      }
    }
  } by {
    // This is the reason, though the prover can find it.
    stays_filled(rule.quorum.needs, group, larger)
  }

  Policy(@people.size, group => @rules.any(rule => rule.quorum.is_met_by(group)))
}

fn Draft.add_line(edit self, line_number: Int, line: Line) {
  claim if succeeds { takes_in(old self, line_number, line, self) }

  match line {
    :blank => {}
    :approvers(names) => @declare(names)
    :role(title, members) => @add_role(line_number, title, members)
    :rule(phrases) => @add_rule(line_number, phrases)
  }
}

fn Draft.declare(edit self, names: Items) {
  claim if succeeds { declares(old self, names, self) }

  // Any earlier line that isn't blank has named someone.
  if not @people.is_empty() { fail Problem.misplaced_approvers }

  @is_declared = true
  for name in names {
    if @find_person(name.key) is not none { fail Problem.listed_twice(name.text) }
    if @people.size == groups.max_people { fail Problem.too_many_people(name.text) }
    @people.push(name)
  }
}

fn Draft.add_role(edit self, line_number: Int, title: Item, members: Items) {
  claim if succeeds { defines_role(old self, title, members, self) }

  var role: Group = 0, listed = Set<Text>()
  for at, member in members {
    invariant role < 1 << @people.size and (at == 0 or role > 0)

    // The list so far has had the effect that `defines_role` asks of the whole list.
    invariant introduces(old self, members[..at], @people)
    invariant holds_just(role, members[..at], @roles, @people)

    if not listed.add(member.key) { fail Problem.listed_twice(member.text) }
    added = match @roles.get(member.key) {
      some(inner) => inner.members
      none => groups.only(@find_or_add_person(member))
    }

    proof joining_adds_no_stranger(role, added, @people.size)
    role |= added
    if member.key == approvers_title and @roles.has(member.key) { @uses_approvers_role = true }
  }

  if @roles.has(title.key) or @find_person(title.key) is not none {
    fail Problem.name_taken(title.text)
  }

  @roles[title.key] = Role { line_number, members: role }
  if @person_mistaken_for(role) is some(name) {
    if @is_declared { fail Problem.declared_like_role(name) }
    fail Problem.used_too_early(name)
  }
}

proof fn joining_adds_no_stranger(a: Group, b: Group, headcount: groups.Headcount) {
  require a < 1 << headcount and b < 1 << headcount
  claim (a | b) < 1 << headcount
}

// Finds someone from outside a role whose name, such as "2 managers", reads as a use of that role.
fn Draft.person_mistaken_for(self, role: Group) -> Text? {
  for person, name in @people {
    if groups.has(role, person) { continue }
    if @readings_of(name.key).any(reading => reading.role.members == role) { return name.text }
  }

  none
}

fn Draft.find_person(self, key: Str) -> Person? { try @people.find_where(name => name.key == key) }

fn Draft.find_or_add_person(edit self, name: Item) -> Person {
  claim identical(self, Draft { ..old self, people: @people })
  claim if succeeds { result < @people.size and @people[result].key == name.key }
  claim if succeeds {
    @people == if is_among(name, old @people) { old @people } else { old @people + [name] }
  }

  claim if @is_declared { succeeds == is_among(name, old @people) }

  if @find_person(name.key) is some(known) { return known }
  if @first_reading(name.key) is not none { fail Problem.resembles_role(name.text) }
  if @is_declared { fail Problem.undeclared(name.text) }
  if @find_slip(name.key) is some(kind) { fail Problem.slip(name.text, kind) }
  if @people.size == groups.max_people { fail Problem.too_many_people(name.text) }

  @people.push(name)
  @people.size - 1
}

fn Draft.find_slip(self, key: Str) -> Slip? {
  if key.chars.any(c => c is '・' | ';' | '/') { return :has_separator }
  if unicode.words(key) is [first, _, ..] and begins_amount(first) { return :has_amount }

  unspaced = key.replace(" ", "")
  earlier = try @people.first_where(person => person.key.replace(" ", "") == unspaced)
  :respaces(earlier.text)
}

fn Draft.add_rule(edit self, line_number: Int, phrases: Items) {
  claim if succeeds { adds_rule(old self, line_number, phrases, self) }

  parts = phrases.map(phrase => @read_part(line_number, phrase))
  check_for_choice(parts)
  quorum = Quorum.of(parts.map(part => part.need())) else fail Problem.too_few_people
  @rules.push(Rule { line_number, quorum })
  if parts.any(part => part.subject is :role(reading) and reading.title == approvers_title) {
    @uses_approvers_role = true
  }

  @parts.append(parts)
}
