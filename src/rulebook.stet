// Reads a rules file. README.md describes the format.
part rulebook/meaning

import unicode
import ./groups { Group, Person, is_within }
import ./policy { Policy }
import ./quorum { Need, Quorum, can_fill, stays_filled }
import ./rulebook/amounts { Amount, begins_amount, max_amount_words, parse_amount }
import ./rulebook/problems { Problem, RulesError, Slip }
import ./rulebook/spelling { Item }
import ./rulebook/syntax { Items, Line, lines_of, read_line }

// An "approve:" line. Lines are numbered from 1, as in error messages.
pub data Rule { line_number: Int, quorum: Quorum }

pub type Rulebook {
  pub readonly names: List<Text>,
  pub readonly rules: List<Rule>,
  pub readonly policy: Policy,
  drafts: ProofOnly<List<Draft>>,  // What had been said before each line, and then at the end.
} where names.size == policy.headcount
  claim @drafts.last() is some(draft) and @names == draft.people.map(person => person.text)
  claim @drafts.last() is some(draft) and @rules == draft.rules
  // A group is approved exactly when it can fill the places of some rule.
  claim every group in 0..@policy.group_count() {
    @policy.approves(group) == any rule in @rules { can_fill(rule.quorum.needs, group) }
  }

pub fn parse(input: [u8]) -> Rulebook {
  // Starting from nothing, every line is understood and takes effect, in order.
  claim if succeeds {
    result.drafts.size == lines_of(input).size + 1 and identical(result.drafts[0], Draft {})
  }

  claim if succeeds {
    every at, bytes in lines_of(input) {
      read_line(bytes) returns line
        and takes_in(result.drafts[at], at + 1, line, result.drafts[at + 1])
    }
  }

  // If the approvers are declared, they're exactly those people, in that order.
  claim if succeeds {
    every bytes in lines_of(input) {
      if read_line(bytes) returns :approvers(names) { result.names == names.map(name => name.text) }
    }
  }

  var draft = Draft {}
  spec var drafts: List<Draft> = [draft]
  lines = lines_of(input)
  for index, bytes in lines {
    invariant drafts.size == index + 1 and identical(drafts[0], Draft {})
    invariant identical(drafts[index], draft)
    invariant every at in 0..index {
      read_line(lines[at]) returns line and takes_in(drafts[at], at + 1, line, drafts[at + 1])
    }

    invariant every at in 0..index {
      if read_line(lines[at]) returns :approvers(names) {
        draft.is_declared and draft.people == names
      }
    }

    draft.add_line(index + 1, read_line(bytes)) catch problem {
      fail RulesError.bad_line(index + 1, problem)
    }

    spec drafts = drafts + [draft]
  }

  if draft.rules.is_empty() { fail RulesError.no_rules }

  // This waits until the end, since a rule's second meaning may come from a line below it.
  for part in draft.parts {
    draft.check_for_ambiguity(part) catch problem {
      fail RulesError.bad_line(part.line_number, problem)
    }
  }

  if draft.unused_roles.get("approvers") is some(line_number) {
    fail RulesError.bad_line(line_number, :unused_approvers)
  }

  policy = draft.policy()
  names = draft.people.map(person => person.text)
  Rulebook { names, rules: draft.rules, policy, drafts: proof_only(drafts) }
}

// A part of a rule, with its readings by the roles above it. The first is the one that was taken,
// and a part that names a person has none.
data Part { line_number: Int, phrase: Item, readings: List<Reading> }

// One way to read a phrase as an amount of a role.
data Reading {
  amount: Amount,
  title: Text,
  role: Group,
  is_exact: Bool,  // Whether the phrase has the title with no "s" added or left off.
}

// What the lines so far have said. Each role is under its title's key.
type Draft {
  people: List<Item> = [],
  is_declared: Bool = false,  // Whether an "approvers:" line has listed all the people.
  roles: Map<Text, Group> = Map(),
  rules: List<Rule> = [],
  parts: List<Part> = [],
  unused_roles: Map<Text, Int> = Map(),  // Each has the number of the line that defined it.
}
  // The same name is never two people.
  claim @people.all_distinct(person => person.key)
  // Nor is a name with and without its spaces, unless both were declared.
  claim @is_declared or @people.all_distinct(person => person.key.replace(" ", ""))
  claim @people.size <= groups.max_people
  // Roles hold only these people. Each rule asks for someone, and they could meet it together.
  claim every _, role in @roles { 0 < role < 1 << @people.size }
  claim every rule in @rules {
    rule.quorum.needs.size > 0 and can_fill(rule.quorum.needs, groups.everyone)
  }
  claim every rule in @rules {
    every need in rule.quorum.needs { need.count > 0 and need.among < 1 << @people.size }
  }

fn Draft.policy(self) -> Policy {
  require not @rules.is_empty()
  claim result.headcount == @people.size
  claim every group in 0..result.group_count() {
    result.approves(group) == any rule in @rules { can_fill(rule.quorum.needs, group) }
  }

  // Everyone together meets the first rule, and a larger group meets any that a smaller one does.
  proof stays_filled(@rules[0].quorum.needs, groups.everyone, (1 << @people.size) - 1)
  prove every rule in @rules {
    every larger: Group {
      every group: Group {
        if can_fill(rule.quorum.needs, group) and is_within(group, larger) {
          can_fill(rule.quorum.needs, larger)
        }
      }
    }
  } by {
    // This is the reason, though the prover can find it.
    stays_filled(rule.quorum.needs, group, larger)
  }

  Policy(@people.size, group => @rules.any(rule => rule.quorum.is_met_by(group)))
}

fn Draft.add_line(edit self, line_number: Int, line: Line) {
  claim if succeeds { takes_in(old self, line_number, line, self) }

  match line {
    :blank => {}
    :approvers(names) => @declare(names)
    :role(title, members) => @add_role(line_number, title, members)
    :rule(parts) => @add_rule(line_number, parts)
  }
}

fn Draft.declare(edit self, names: Items) {
  claim if succeeds { declares(old self, names, self) }

  // Any earlier line that isn't blank has named someone.
  if not @people.is_empty() { fail Problem.misplaced_approvers }

  @is_declared = true
  for name in names {
    if @find_person(name.key) is not none { fail Problem.listed_twice(name.text) }
    if @people.size == groups.max_people { fail Problem.too_many_people(name.text) }
    @people.push(name)
  }
}

fn Draft.add_role(edit self, line_number: Int, title: Item, members: Items) {
  claim if succeeds { defines_role(old self, title, members, self) }

  var role: Group = 0, listed = Set<Text>()
  for at, member in members {
    invariant role < 1 << @people.size and (at == 0 or role > 0)

    // The list so far has had the effect that `defines_role` asks of the whole list.
    invariant introduces(old self, members[..at], @people)
    invariant holds_just(role, members[..at], @roles, @people)

    if not listed.add(member.key) { fail Problem.listed_twice(member.text) }
    role |= @roles.get(member.key) else groups.only(@find_or_add_person(member))
    @unused_roles.swap_remove(member.key)
  }

  if @roles.has(title.key) or @find_person(title.key) is not none {
    fail Problem.name_taken(title.text)
  }

  @roles[title.key] = role
  @unused_roles[title.key] = line_number
  if @person_mistaken_for(role) is some(name) {
    if @is_declared { fail Problem.declared_like_role(name) }
    fail Problem.used_too_early(name)
  }
}

// Finds someone from outside a role whose name, such as "2 managers", reads as a use of that role.
fn Draft.person_mistaken_for(self, role: Group) -> Text? {
  for person, name in @people {
    if groups.has(role, person) { continue }
    if @counted_roles(name.key).any(reading => reading.role == role) { return name.text }
  }

  none
}

fn Draft.find_person(self, key: Str) -> Person? { try @people.find_where(name => name.key == key) }

fn Draft.find_or_add_person(edit self, name: Item) -> Person {
  claim identical(self, Draft { ..old self, people: @people })
  claim if succeeds { result < @people.size and @people[result].key == name.key }
  claim if succeeds {
    @people == if is_among(name, old @people) { old @people } else { old @people + [name] }
  }

  claim if @is_declared { succeeds == is_among(name, old @people) }

  if @find_person(name.key) is some(known) { return known }
  if @find_counted_role(name.key) is not none { fail Problem.resembles_role(name.text) }
  if @is_declared { fail Problem.undeclared(name.text) }
  if @find_slip(name.key) is some(kind) { fail Problem.slip(name.text, kind) }
  if @people.size == groups.max_people { fail Problem.too_many_people(name.text) }

  @people.push(name)
  @people.size - 1
}

fn Draft.find_slip(self, key: Str) -> Slip? {
  if key.chars.any(c => c is '・' | ';' | '/') { return :has_separator }
  if unicode.words(key) is [first, _, ..] and begins_amount(first) { return :has_amount }

  unspaced = key.replace(" ", "")
  earlier = try @people.first_where(person => person.key.replace(" ", "") == unspaced)
  :respaces(earlier.text)
}

fn Draft.add_rule(edit self, line_number: Int, phrases: Items) {
  claim if succeeds { adds_rule(old self, line_number, phrases, self) }

  parts = phrases.map(phrase => @read_part(line_number, phrase))
  @check_for_choice(parts)
  for part in parts {
    if part.readings.first() is some(taken) { @unused_roles.swap_remove(taken.title) }
    @parts.push(part)
  }

  needs = phrases.map(phrase => @parse_need(phrase))
  quorum = Quorum.of(needs) else fail Problem.too_few_people
  @rules.push(Rule { line_number, quorum })
}

fn Draft.read_part(self, line_number: Int, phrase: Item) -> Part {
  is_person = @find_person(phrase.key) is not none
  Part { line_number, phrase, readings: if is_person { [] } else { @counted_roles(phrase.key) } }
}

// Refuses a line such as "one of president, treasurer", which would ask for both.
fn Draft.check_for_choice(self, parts: [Part]) {
  start = parts.find_where(part => part.amount() is some(:number_of(_))) else return
  for part in parts[start + 1..] {
    if @find_person(part.phrase.key) is not none or part.amount() is some(:unstated) {
      fail Problem.reads_as_choice(parts[start].phrase.text, part.phrase.text)
    }
  }
}

fn Part.amount(self) -> Amount? { @readings.first()?.amount }

// Reads a phrase such as "Sato", "2 of managers" or "all three section heads".
fn Draft.parse_need(self, phrase: Item) -> Need {
  claim if succeeds { asks_for(self, phrase, result) }
  claim if succeeds { result.count > 0 and result.among < 1 << @people.size }
  claim every need: Need {
    if asks_for(self, phrase, need) { succeeds }
  }

  if @find_person(phrase.key) is some(person) {
    return Need { count: 1, among: groups.only(person) }
  }

  Reading { amount, role, .. } =
    @find_counted_role(phrase.key) else fail Problem.unknown_name(phrase.text)
  role_size = groups.size(role)
  count = amount.count_in(role_size) else {
    if amount is :unstated { fail Problem.missing_count(phrase.text) }
    fail Problem.wrong_count(phrase.text, role_size)
  }

  Need { count, among: role }
}

fn Draft.check_for_ambiguity(self, part: Part) {
  if @possible_needs(part.phrase.key).size > 1 { fail Problem.ambiguous(part.phrase.text) }

  // An exact title counts even if the amount doesn't fit that role. A phrase such as "2 floor" can
  // have two, and then the longer one is taken, so long as both were there to choose from.
  taken = part.readings.first() else return
  for named in @counted_roles(part.phrase.key) {
    if not named.is_exact or named.role == taken.role { continue }
    if not taken.is_exact or not part.readings.has(named) {
      fail Problem.takes_lookalike(part.phrase.text, named.title, taken.title)
    }
  }
}

// All that a phrase could ask for. With both a "director" and "directors", that can be two things.
fn Draft.possible_needs(self, key: Str) -> Set<Need> {
  var needs = Set<Need>()
  if @find_person(key) is some(person) { needs.add(Need { count: 1, among: groups.only(person) }) }
  for reading in @counted_roles(key) {
    count = reading.amount.count_in(groups.size(reading.role)) else continue
    needs.add(Need { count, among: reading.role })
  }

  needs
}

fn Draft.find_counted_role(self, key: Str) -> Reading? {
  claim if result is some(found) {
    any _, role in @roles { role == found.role }
  }

  @counted_roles(key).first()
}

// Lists the ways to read a phrase as an amount and a role. A role's name may itself begin with a
// number, so the longest name comes first.
fn Draft.counted_roles(self, key: Str) -> List<Reading> {
  claim every found in result {
    any _, role in @roles { role == found.role }
  }

  var readings = List<Reading>()
  words = unicode.words(key)
  for start in 0..min(words.size, max_amount_words + 1) {
    amount = parse_amount(words[..start]) else continue
    written = words[start..].join(" ")
    for title in spellings_of(written) {
      role = @roles.get(title) else continue
      readings.push(Reading { amount, title, role, is_exact: title == written })
    }
  }

  readings
}

// A final "s" may be added or left off, so that "one director" finds the role "directors".
fn spellings_of(title: Str) -> List<Text> {
  var spellings: List<Text> = [title, "{title}s"]
  spellings.push_unique(title.trim_suffix("s"))
  spellings
}
