// Reads a rules file. README.md describes the format.
import unicode
import ./groups { Group }
import ./policy { Policy }
import ./quorum { Need, Quorum }

pub data Rulebook { names: List<Text>, policy: Policy } where names.size == policy.headcount

pub type RulesError = bad_line(number: Int, problem: Problem) | no_rules

pub type Problem =
  | not_utf8
  | control_character
  | unknown_form
  | empty_item
  | uses_or
  | bad_role_name(Text)
  | name_taken(Text)
  | listed_twice(Text)
  | resembles_role(Text)
  | used_too_early(Text)
  | too_many_people(Text)
  | unknown_name(Text)
  | missing_count(Text)
  | wrong_count(phrase: Text, role_size: Int)
  | too_few_people

pub fn RulesError.message(self) -> Text {
  match self {
    :bad_line(number, problem) => "line {number}: {problem.message()}"
    :no_rules => "there's no rule, such as \"approve: one director and two managers\""
  }
}

fn Problem.message(self) -> Text {
  match self {
    :not_utf8 => "this isn't UTF-8 text"
    :control_character => "this has a control character in it"
    :unknown_form => "expected \"ROLE = NAME, NAME\" or \"approve: WHO and WHO\""
    :empty_item => "a name is missing"
    :uses_or => "instead of \"or\", give each alternative its own \"approve:\" line"
    :bad_role_name(name) => "\"{name}\" can't be the name of a role"
    :name_taken(name) => "\"{name}\" is already a person or a role"
    :listed_twice(name) => "\"{name}\" is listed twice, and two people can't share a name"
    :resembles_role(name) => "instead of \"{name}\", write just the role's exact name"
    :used_too_early(name) =>
      "\"{name}\" was read as a person, so define this role above the lines that use it"
    :too_many_people(name) => "\"{name}\" is past the limit of {groups.max_people} approvers"
    :unknown_name(phrase) => "\"{phrase}\" names no person or role from the lines above"
    :missing_count(role) => "say how many, as in \"one of {role}\" or \"all of {role}\""
    :wrong_count(phrase, role_size) =>
      "\"{phrase}\" doesn't fit a role of {role_size.with_noun("person", "people")}"
    :too_few_people => "no group can meet this rule, since each person fills only one place in it"
  }
}

pub fn parse(input: [u8]) -> Rulebook {
  var draft = Draft {}
  contents = input.strip_prefix("\u{feff}") else input
  for index, line in contents.split('\n').list() {
    draft.add_line(line) catch problem { fail RulesError.bad_line(index + 1, problem) }
  }

  if draft.quorums.is_empty() { fail RulesError.no_rules }

  policy = Policy(draft.names.size, group => draft.quorums.any(quorum => quorum.is_met_by(group)))
  Rulebook { names: draft.names, policy }
}

// What the lines so far have said. The maps are keyed by `key_of`.
type Draft {
  names: List<Text> = [],
  people: Map<Text, Group> = Map(),
  roles: Map<Text, Group> = Map(),
  quorums: List<Quorum> = [],
}

fn Draft.add_line(edit self, bytes: [u8]) {
  whole_line = bytes.trim().utf8() else fail Problem.not_utf8

  // Comments are checked too, or a stray kind of line break in one could hide the rule after it.
  if whole_line.chars.any(c => c != '\t' and c.is_unsafe_to_print()) {
    fail Problem.control_character
  }

  line = unicode.trim(unicode.split_where(whole_line, c => c is '#' | '＃')[0])
  if line.is_empty() { return }

  clauses = unicode.split_where(line, c => c is ':' | '：')
  if clauses is [label, needs] {
    if key_of(label) != "approve" { fail Problem.unknown_form }
    @add_rule(needs)
  } else if clauses.size == 1
      and unicode.split_where(line, c => c is '=' | '＝') is [role, members] {
    @add_role(unicode.trim(role), members)
  } else {
    fail Problem.unknown_form
  }
}

fn Draft.add_role(edit self, name: Str, members: Str) {
  key = key_of(name)
  if key == "approve" or key.contains(":") or items_of(name).size != 1 {
    fail Problem.bad_role_name(name)
  }

  var role: Group = 0, listed = Set<Text>()
  for member in items_of(members) {
    if not listed.add(key_of(member)) { fail Problem.listed_twice(member) }
    role |= @roles.get(key_of(member)) else @find_or_add_person(member)
  }

  if @roles.has(key) or @people.has(key) { fail Problem.name_taken(name) }
  @roles[key] = role
  if @person_mistaken_for(role) is some(person) { fail Problem.used_too_early(person) }
}

// Finds someone from outside a role whose name, such as "2 managers", reads as a use of that role.
fn Draft.person_mistaken_for(self, role: Group) -> Text? {
  for person, name in @names {
    if not groups.has(role, person) and @find_counted_role(key_of(name)) is some((_, found)) {
      if found == role { return name }
    }
  }

  none
}

fn Draft.find_or_add_person(edit self, name: Str) -> Group {
  if @people.get(key_of(name)) is some(known) { return known }
  if @find_counted_role(key_of(name)) is not none { fail Problem.resembles_role(name) }
  if @names.size == groups.max_people { fail Problem.too_many_people(name) }

  added = groups.only(@names.size)
  @names.push(name)
  @people[key_of(name)] = added
  added
}

fn Draft.add_rule(edit self, text: Str) {
  needs = items_of(text).map(phrase => @parse_need(phrase))
  @quorums.push(Quorum.of(needs) else fail Problem.too_few_people)
}

// Reads a phrase such as "Sato", "2 of managers" or "all three section heads".
fn Draft.parse_need(self, phrase: Str) -> Need {
  key = key_of(phrase)
  if @people.get(key) is some(person) { return Need { count: 1, among: person } }

  (amount, role) = @find_counted_role(key) else fail Problem.unknown_name(phrase)
  role_size = groups.size(role)
  count = match amount {
    :unstated if role_size == 1 => 1
    :unstated => fail Problem.missing_count(phrase)
    :all => role_size
    :all_of(stated) if stated == role_size => stated
    :at_least(stated) if 1 <= stated <= role_size => stated
    :all_of(_) | :at_least(_) => fail Problem.wrong_count(phrase, role_size)
  }

  Need { count, among: role }
}

// A role's name may itself begin with a number, so the longest name is tried first.
fn Draft.find_counted_role(self, key: Str) -> (Amount, Group)? {
  words = unicode.words(key)
  for start in 0..min(words.size, max_amount_words + 1) {
    role = @find_role(words[start..].join(" ")) else continue
    amount = parse_amount(words[..start]) else continue
    return (amount, role)
  }

  none
}

// A final "s" may be added or left off, so that "one director" finds the role "directors".
fn Draft.find_role(self, key: Str) -> Group? {
  @roles.get(key) else @roles.get("{key}s") else @roles.get(key.trim_suffix("s"))
}

type Amount = unstated | all | all_of(Int) | at_least(Int)

const max_amount_words = 3  // As in "all three of".

fn parse_amount(words: [Str]) -> Amount? {
  match words {
    [] => :unstated
    ["all"] | ["all", "of"] => :all
    ["all", number] | ["all", number, "of"] => :all_of(try parse_number(number))
    [number] | [number, "of"] => :at_least(try parse_number(number))
    else => none
  }
}

const number_words: List<Text> = [
  "zero", "one", "two", "three", "four", "five", "six", "seven", "eight", "nine", "ten",
]

fn parse_number(word: Str) -> Int? {
  number_words.find_where(name => name == word) else word.to_int()
}

// Splits a list at each comma, "and" or ", and".
fn items_of(list: Str) -> List<Text> {
  var items = List<Text>()
  for index, part in unicode.split_where(list, c => c is ',' | '，' | '、' | '､') {
    var words = unicode.words(part)
    if words.any(word => key_of(word) == "or") { fail Problem.uses_or }
    if index > 0 and words is [first, ..] and key_of(first) == "and" { _ = words.remove(0) }
    for item in words.split_where(word => key_of(word) == "and") {
      if item.is_empty() { fail Problem.empty_item }
      items.push(item.join(" "))
    }
  }

  items
}

// Names are compared without regard to case, spacing, or full-width and half-width forms.
fn key_of(name: Str) -> Text {
  unicode.words(unicode.name_key(unicode.nfkc(name))).join(" ")
}
