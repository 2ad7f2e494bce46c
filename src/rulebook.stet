// Reads a rules file. README.md describes the format.
part meaning

import unicode
import ./groups { Group, Person, is_within }
import ./policy { Policy }
import ./quorum { Need, Quorum, can_fill, stays_filled }

// An "approve:" line. Lines are numbered from 1, as in error messages.
pub data Rule { line_number: Int, quorum: Quorum }

pub type Rulebook {
  pub readonly names: List<Text>,
  pub readonly rules: List<Rule>,
  pub readonly policy: Policy,
  drafts: ProofOnly<List<Draft>>,  // What had been said before each line, and then at the end.
} where names.size == policy.headcount
  claim @drafts.last() is some(draft) and @names == draft.people.map(person => person.text)
  claim @drafts.last() is some(draft) and @rules == draft.rules
  // A group is approved exactly when it can fill the places of some rule.
  claim every group in 0..@policy.group_count() {
    @policy.approves(group) == any rule in @rules { can_fill(rule.quorum.needs, group) }
  }

pub type RulesError = bad_line(number: Int, problem: Problem) | no_rules

pub type Problem =
  | not_utf8
  | control_character
  | unclear_comment
  | unknown_form
  | empty_item
  | uses_or
  | and_among_names
  | misplaced_approvers
  | unused_approvers
  | undeclared(Text)
  | slip(name: Text, kind: Slip)
  | bad_role_name(Text)
  | name_taken(Text)
  | listed_twice(Text)
  | resembles_role(Text)
  | used_too_early(Text)
  | declared_like_role(Text)
  | too_many_people(Text)
  | unknown_name(Text)
  | ambiguous(Text)
  | takes_lookalike(phrase: Text, named: Text, taken: Text)
  | missing_count(Text)
  | reads_as_choice(counted: Text, uncounted: Text)
  | wrong_count(phrase: Text, role_size: Int)
  | too_few_people

// Why a name that wasn't declared is unlikely to be a new person's.
pub type Slip = has_separator | has_amount | respaces(earlier: Text)

pub fn RulesError.message(self) -> Text {
  match self {
    :bad_line(number, problem) => "line {number}: {problem.message()}"
    :no_rules => "there's no rule, such as \"approve: one director and two managers\""
  }
}

fn Problem.message(self) -> Text {
  match self {
    :not_utf8 => "this isn't UTF-8 text"
    :control_character => "this has a control character in it"
    :unclear_comment =>
      "to begin a comment, put a space on each side of \"#\", which no name can hold"
    :unknown_form => "expected \"ROLE = NAME, NAME\" or \"approve: WHO and WHO\""
    :empty_item => "a name is missing"
    :uses_or => "instead of \"or\", give each alternative its own \"approve:\" line"
    :and_among_names => "instead of \"and\", use a comma between people, or \"&\" within a name"
    :misplaced_approvers => "there can be only one \"approvers:\" line, above every role and rule"
    :unused_approvers => "no later line uses the role \"approvers\", "
      + "so to declare everyone, write \"approvers:\" above every role and rule"
    :undeclared(name) =>
      "\"{name}\" isn't in the \"approvers:\" line, or a role from the lines above"
    :slip(name, kind) => "\"{name}\" {kind.message()}, "
      + "or declare everyone in an \"approvers:\" line if the name is right"
    :bad_role_name(name) => "\"{name}\" can't be the name of a role"
    :name_taken(name) => "\"{name}\" is already a person or a role"
    :listed_twice(name) => "\"{name}\" is listed twice, and two people can't share a name"
    :resembles_role(name) => "instead of \"{name}\", write just the role's exact name"
    :used_too_early(name) =>
      "\"{name}\" was read as a person, so define this role above the lines that use it"
    :declared_like_role(name) =>
      "the approver \"{name}\" could be mistaken for this role, so rename one of them"
    :too_many_people(name) => "\"{name}\" is past the limit of {groups.max_people} approvers"
    :unknown_name(phrase) => "\"{phrase}\" names no person or role from the lines above"
    :ambiguous(phrase) =>
      "\"{phrase}\" could mean more than one role or person, so rename one of them"
    :takes_lookalike(phrase, named, taken) =>
      "\"{phrase}\" names the role \"{named}\" but would be read as \"{taken}\", "
        + "so rename one of them, and define each above the lines that use it"
    :missing_count(role) => "say how many, as in \"one of {role}\" or \"all of {role}\""
    :reads_as_choice(counted, uncounted) => "\"{uncounted}\" has no count after \"{counted}\", "
      + "so define a role for the list, or put the uncounted parts first"
    :wrong_count(phrase, role_size) =>
      "\"{phrase}\" doesn't fit a role of {role_size.with_noun("person", "people")}"
    :too_few_people => "no group can meet this rule, since each person fills only one place in it"
  }
}

fn Slip.message(self) -> Text {
  match self {
    :has_separator => "looks like several people, so put commas between them"
    :has_amount => "looks like a role, so write just an earlier role's exact name"
    :respaces(earlier) => "differs from \"{earlier}\" only by spaces, so write them the same way"
  }
}

pub fn parse(input: [u8]) -> Rulebook {
  // Starting from nothing, every line is understood and takes effect, in order.
  claim if succeeds {
    result.drafts.size == lines_of(input).size + 1 and identical(result.drafts[0], Draft {})
  }

  claim if succeeds {
    every at, bytes in lines_of(input) {
      read_line(bytes) returns line
        and takes_in(result.drafts[at], at + 1, line, result.drafts[at + 1])
    }
  }

  // If the approvers are declared, they're exactly those people, in that order.
  claim if succeeds {
    every bytes in lines_of(input) {
      if read_line(bytes) returns :approvers(names) { result.names == names.map(name => name.text) }
    }
  }

  var draft = Draft {}
  spec var drafts: List<Draft> = [draft]
  lines = lines_of(input)
  for index, bytes in lines {
    invariant drafts.size == index + 1 and identical(drafts[0], Draft {})
    invariant identical(drafts[index], draft)
    invariant every at in 0..index {
      read_line(lines[at]) returns line and takes_in(drafts[at], at + 1, line, drafts[at + 1])
    }

    invariant every at in 0..index {
      if read_line(lines[at]) returns :approvers(names) {
        draft.is_declared and draft.people == names
      }
    }

    draft.add_line(index + 1, read_line(bytes)) catch problem {
      fail RulesError.bad_line(index + 1, problem)
    }

    spec drafts = drafts + [draft]
  }

  if draft.rules.is_empty() { fail RulesError.no_rules }

  // This waits until the end, since a rule's second meaning may come from a line below it.
  for part in draft.parts {
    draft.check_for_ambiguity(part) catch problem {
      fail RulesError.bad_line(part.line_number, problem)
    }
  }

  if draft.unused_roles.get("approvers") is some(line_number) {
    fail RulesError.bad_line(line_number, :unused_approvers)
  }

  policy = draft.policy()
  names = draft.people.map(person => person.text)
  Rulebook { names, rules: draft.rules, policy, drafts: proof_only(drafts) }
}

fn lines_of(input: [u8]) -> List<[u8]> { input.split('\n').list() }

// A name or a part of a rule, as it's written, and by the `key_of` that it's compared by.
data Item { text: Text, key: Text }

fn Item.new(text: Str) -> Item { Item { text, key: key_of(text) } }

type Items = List<Item> where it.size > 0
type Line = blank | approvers(names: Items) | role(title: Item, members: Items) | rule(parts: Items)

fn read_line(bytes: [u8]) -> Line {
  whole_line = bytes.trim().utf8() else fail Problem.not_utf8

  // Comments are checked too, or a stray kind of line break in one could hide the rule after it.
  if whole_line.chars.any(c => c != '\t' and c.is_unsafe_to_print()) {
    fail Problem.control_character
  }

  line = unicode.trim(without_comment(whole_line))
  if looks_blank(line) { return :blank }

  clauses = unicode.split_where(line, c => c is ':' | '：')
  if clauses is [label, parts] and key_of(label) == "approve" { return :rule(items_of(parts)) }

  sides = unicode.split_where(line, c => c is '=' | '＝')
  if clauses is [label, names] and key_of(label) == "approvers" and sides.size == 1 {
    return :approvers(names_in(names))
  }

  if clauses.size > 1 { fail Problem.unknown_form }

  [name, members] = sides else fail Problem.unknown_form
  title = Item(unicode.trim(name))
  if title.key == "approve" or title.key.contains(":") or items_of(name).size != 1 {
    fail Problem.bad_role_name(title.text)
  }

  :role(title, names_in(members))
}

// After other text, a "#" has to stand apart, or it may be meant as part of a name like "Clerk #1".
fn without_comment(line: Str) -> Str {
  [text, _, ..] = unicode.split_where(line, c => c is '#' | '＃') else return line
  visible = without_invisible(text)
  if unicode.trim(visible).is_empty() { return text }

  has_space_before = visible.chars.last() is some(c) and c.is_space()
  has_space_after = match without_invisible(line[text.size..]).chars.get(1) {
    some(next) => next.is_space()
    none => true
  }

  if not (has_space_before and has_space_after) { fail Problem.unclear_comment }

  text
}

// A part of a rule, with its readings by the roles above it. The first is the one that was taken,
// and a part that names a person has none.
data Part { line_number: Int, phrase: Item, readings: List<Reading> }

// One way to read a phrase as an amount of a role.
data Reading {
  amount: Amount,
  title: Text,
  role: Group,
  is_exact: Bool,  // Whether the phrase has the title with no "s" added or left off.
}

// What the lines so far have said. Each role is under its title's key.
type Draft {
  people: List<Item> = [],
  is_declared: Bool = false,  // Whether an "approvers:" line has listed all the people.
  roles: Map<Text, Group> = Map(),
  rules: List<Rule> = [],
  parts: List<Part> = [],
  unused_roles: Map<Text, Int> = Map(),  // Each has the number of the line that defined it.
}
  // The same name is never two people.
  claim @people.all_distinct(person => person.key)
  // Nor is a name with and without its spaces, unless both were declared.
  claim @is_declared or @people.all_distinct(person => person.key.replace(" ", ""))
  claim @people.size <= groups.max_people
  // Roles hold only these people. Each rule asks for someone, and they could meet it together.
  claim every _, role in @roles { 0 < role < 1 << @people.size }
  claim every rule in @rules {
    rule.quorum.needs.size > 0 and can_fill(rule.quorum.needs, groups.everyone)
  }
  claim every rule in @rules {
    every need in rule.quorum.needs { need.count > 0 and need.among < 1 << @people.size }
  }

fn Draft.policy(self) -> Policy {
  require not @rules.is_empty()
  claim result.headcount == @people.size
  claim every group in 0..result.group_count() {
    result.approves(group) == any rule in @rules { can_fill(rule.quorum.needs, group) }
  }

  // Everyone together meets the first rule, and a larger group meets any that a smaller one does.
  proof stays_filled(@rules[0].quorum.needs, groups.everyone, (1 << @people.size) - 1)
  prove every rule in @rules {
    every larger: Group {
      every group: Group {
        if can_fill(rule.quorum.needs, group) and is_within(group, larger) {
          can_fill(rule.quorum.needs, larger)
        }
      }
    }
  } by {
    // This is the reason, though the prover can find it.
    stays_filled(rule.quorum.needs, group, larger)
  }

  Policy(@people.size, group => @rules.any(rule => rule.quorum.is_met_by(group)))
}

fn Draft.add_line(edit self, line_number: Int, line: Line) {
  claim if succeeds { takes_in(old self, line_number, line, self) }

  match line {
    :blank => {}
    :approvers(names) => @declare(names)
    :role(title, members) => @add_role(line_number, title, members)
    :rule(parts) => @add_rule(line_number, parts)
  }
}

fn Draft.declare(edit self, names: Items) {
  claim if succeeds { declares(old self, names, self) }

  // Any earlier line that isn't blank has named someone.
  if not @people.is_empty() { fail Problem.misplaced_approvers }

  @is_declared = true
  for name in names {
    if @find_person(name.key) is not none { fail Problem.listed_twice(name.text) }
    if @people.size == groups.max_people { fail Problem.too_many_people(name.text) }
    @people.push(name)
  }
}

fn Draft.add_role(edit self, line_number: Int, title: Item, members: Items) {
  claim if succeeds { defines_role(old self, title, members, self) }

  var role: Group = 0, listed = Set<Text>()
  for at, member in members {
    invariant role < 1 << @people.size and (at == 0 or role > 0)

    // The list so far has had the effect that `defines_role` asks of the whole list.
    invariant introduces(old self, members[..at], @people)
    invariant holds_just(role, members[..at], @roles, @people)

    if not listed.add(member.key) { fail Problem.listed_twice(member.text) }
    role |= @roles.get(member.key) else groups.only(@find_or_add_person(member))
    @unused_roles.swap_remove(member.key)
  }

  if @roles.has(title.key) or @find_person(title.key) is not none {
    fail Problem.name_taken(title.text)
  }

  @roles[title.key] = role
  @unused_roles[title.key] = line_number
  if @person_mistaken_for(role) is some(name) {
    if @is_declared { fail Problem.declared_like_role(name) }
    fail Problem.used_too_early(name)
  }
}

// Finds someone from outside a role whose name, such as "2 managers", reads as a use of that role.
fn Draft.person_mistaken_for(self, role: Group) -> Text? {
  for person, name in @people {
    if groups.has(role, person) { continue }
    if @counted_roles(name.key).any(reading => reading.role == role) { return name.text }
  }

  none
}

fn Draft.find_person(self, key: Str) -> Person? { try @people.find_where(name => name.key == key) }

fn Draft.find_or_add_person(edit self, name: Item) -> Person {
  claim identical(self, Draft { ..old self, people: @people })
  claim if succeeds { result < @people.size and @people[result].key == name.key }
  claim if succeeds {
    @people == if is_among(name, old @people) { old @people } else { old @people + [name] }
  }

  claim if @is_declared { succeeds == is_among(name, old @people) }

  if @find_person(name.key) is some(known) { return known }
  if @find_counted_role(name.key) is not none { fail Problem.resembles_role(name.text) }
  if @is_declared { fail Problem.undeclared(name.text) }
  if @find_slip(name.key) is some(kind) { fail Problem.slip(name.text, kind) }
  if @people.size == groups.max_people { fail Problem.too_many_people(name.text) }

  @people.push(name)
  @people.size - 1
}

fn Draft.find_slip(self, key: Str) -> Slip? {
  if key.chars.any(c => c is '・' | ';' | '/') { return :has_separator }
  if unicode.words(key) is [first, _, ..] and begins_amount(first) { return :has_amount }

  unspaced = key.replace(" ", "")
  earlier = try @people.first_where(person => person.key.replace(" ", "") == unspaced)
  :respaces(earlier.text)
}

// No rule could count to 0 or 1001, so a name may begin with one of those.
fn begins_amount(word: Str) -> Bool {
  word is "the" | "all" | "any"
    or (parse_number(word) is some(count) and 1 <= count <= groups.max_people)
}

fn Draft.add_rule(edit self, line_number: Int, phrases: Items) {
  claim if succeeds { adds_rule(old self, line_number, phrases, self) }

  parts = phrases.map(phrase => @read_part(line_number, phrase))
  @check_for_choice(parts)
  for part in parts {
    if part.readings.first() is some(taken) { @unused_roles.swap_remove(taken.title) }
    @parts.push(part)
  }

  needs = phrases.map(phrase => @parse_need(phrase))
  quorum = Quorum.of(needs) else fail Problem.too_few_people
  @rules.push(Rule { line_number, quorum })
}

fn Draft.read_part(self, line_number: Int, phrase: Item) -> Part {
  is_person = @find_person(phrase.key) is not none
  Part { line_number, phrase, readings: if is_person { [] } else { @counted_roles(phrase.key) } }
}

// Refuses a line such as "one of president, treasurer", which would ask for both.
fn Draft.check_for_choice(self, parts: [Part]) {
  start = parts.find_where(part => part.amount() is some(:number_of(_))) else return
  for part in parts[start + 1..] {
    if @find_person(part.phrase.key) is not none or part.amount() is some(:unstated) {
      fail Problem.reads_as_choice(parts[start].phrase.text, part.phrase.text)
    }
  }
}

fn Part.amount(self) -> Amount? { @readings.first()?.amount }

// Reads a phrase such as "Sato", "2 of managers" or "all three section heads".
fn Draft.parse_need(self, phrase: Item) -> Need {
  claim if succeeds { asks_for(self, phrase, result) }
  claim if succeeds { result.count > 0 and result.among < 1 << @people.size }
  claim every need: Need {
    if asks_for(self, phrase, need) { succeeds }
  }

  if @find_person(phrase.key) is some(person) {
    return Need { count: 1, among: groups.only(person) }
  }

  Reading { amount, role, .. } =
    @find_counted_role(phrase.key) else fail Problem.unknown_name(phrase.text)
  role_size = groups.size(role)
  count = amount.count_in(role_size) else {
    if amount is :unstated { fail Problem.missing_count(phrase.text) }
    fail Problem.wrong_count(phrase.text, role_size)
  }

  Need { count, among: role }
}

fn Draft.check_for_ambiguity(self, part: Part) {
  if @possible_needs(part.phrase.key).size > 1 { fail Problem.ambiguous(part.phrase.text) }

  // An exact title counts even if the amount doesn't fit that role. A phrase such as "2 floor" can
  // have two, and then the longer one is taken, so long as both were there to choose from.
  taken = part.readings.first() else return
  for named in @counted_roles(part.phrase.key) {
    if not named.is_exact or named.role == taken.role { continue }
    if not taken.is_exact or not part.readings.has(named) {
      fail Problem.takes_lookalike(part.phrase.text, named.title, taken.title)
    }
  }
}

// All that a phrase could ask for. With both a "director" and "directors", that can be two things.
fn Draft.possible_needs(self, key: Str) -> Set<Need> {
  var needs = Set<Need>()
  if @find_person(key) is some(person) { needs.add(Need { count: 1, among: groups.only(person) }) }
  for reading in @counted_roles(key) {
    count = reading.amount.count_in(groups.size(reading.role)) else continue
    needs.add(Need { count, among: reading.role })
  }

  needs
}

fn Draft.find_counted_role(self, key: Str) -> Reading? {
  claim if result is some(found) {
    any _, role in @roles { role == found.role }
  }

  @counted_roles(key).first()
}

// Lists the ways to read a phrase as an amount and a role. A role's name may itself begin with a
// number, so the longest name comes first.
fn Draft.counted_roles(self, key: Str) -> List<Reading> {
  claim every found in result {
    any _, role in @roles { role == found.role }
  }

  var readings = List<Reading>()
  words = unicode.words(key)
  for start in 0..min(words.size, max_amount_words + 1) {
    amount = parse_amount(words[..start]) else continue
    written = words[start..].join(" ")
    for title in spellings_of(written) {
      role = @roles.get(title) else continue
      readings.push(Reading { amount, title, role, is_exact: title == written })
    }
  }

  readings
}

// A final "s" may be added or left off, so that "one director" finds the role "directors".
fn spellings_of(title: Str) -> List<Text> {
  var spellings: List<Text> = [title, "{title}s"]
  spellings.push_unique(title.trim_suffix("s"))
  spellings
}

type Amount = unstated | all | all_of(Int) | number(Int) | number_of(Int)

// Returns none if the amount doesn't fit a role of this size.
fn Amount.count_in(self, role_size: Int) -> Int? {
  match self {
    :unstated if role_size == 1 => 1
    :all => role_size
    :all_of(stated) if stated == role_size => stated
    :number(stated) | :number_of(stated) if 1 <= stated <= role_size => stated
    :unstated | :all_of(_) | :number(_) | :number_of(_) => none
  }
}

const max_amount_words = 3  // As in "all three of".

fn parse_amount(words: [Str]) -> Amount? {
  match words {
    [] => :unstated
    ["all"] | ["all", "of"] => :all
    ["all", number] | ["all", number, "of"] => :all_of(try parse_number(number))
    [number] => :number(try parse_number(number))
    [number, "of"] => :number_of(try parse_number(number))
    else => none
  }
}

const number_words: List<Text> = [
  "zero", "one", "two", "three", "four", "five", "six", "seven", "eight", "nine", "ten",
]

fn parse_number(word: Str) -> Int? {
  number_words.find_where(name => name == word) else word.to_int()
}

// Only commas separate names, since an "and" may be meant as part of one.
fn names_in(list: Str) -> List<Item> {
  if split_at_commas(list).any(name => unicode.words(name).any(word => key_of(word) == "and")) {
    fail Problem.and_among_names
  }

  items_of(list)
}

// Splits a list at each comma, "and" or ", and".
fn items_of(list: Str) -> List<Item> {
  var items = List<Item>()
  for index, part in split_at_commas(list) {
    var words = unicode.words(part).filter(word => not looks_blank(word))
    if words.any(word => key_of(word) == "or") { fail Problem.uses_or }
    if index > 0 and words is [first, ..] and key_of(first) == "and" { _ = words.remove(0) }
    for item in words.split_where(word => key_of(word) == "and") {
      if item.is_empty() { fail Problem.empty_item }
      items.push(Item(item.join(" ")))
    }
  }

  items
}

fn split_at_commas(list: Str) -> List<Str> {
  unicode.split_where(list, c => c is ',' | '，' | '、' | '､')
}

// Names are compared without regard to case, spacing, full-width and half-width forms, or the
// invisible characters that come with pasted text.
fn key_of(name: Str) -> Text {
  unicode.words(unicode.name_key(unicode.nfkc(without_invisible(name)))).join(" ")
}

fn without_invisible(text: Str) -> Text {
  unicode.split_where(text, c => unicode.is_default_ignorable(c)).join("")
}

fn looks_blank(text: Str) -> Bool { key_of(text).is_empty() }
