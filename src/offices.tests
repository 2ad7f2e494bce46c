// Draws whole rules files, along with what README.md says that they mean. It shares no code with
// the program, and finds a rule's groups by trying each person in each place.
import random

// A group has one bit for each of `names`.
pub data Office {
  text: Text = "",
  names: List<Text> = [],
  is_declared: Bool = false,
  roles: List<Role> = [],
  teams: Set<Int> = Set(),  // These groups fill all the places of some rule, with nobody to spare.
  impossible_line: Int? = none,
}

pub data Role { title: Text, members: List<Int> }

const surnames: List<Text> = [
  "Sato", "Suzuki", "髙橋", "Tanaka", "Ito", "渡辺 一郎", "Kato", "Abe", "Ono", "Van Dyke",
]

// Only an "approvers:" line can introduce all of these.
const unusual_names: List<Text> = ["ジョン・スミス", "A/R clerk", "The Anh", "Ten Hag", "渡辺一郎"]

const titles: List<Text> = ["director", "manager", "section head", "auditor", "senior", "部長"]

const numbers: List<Text> = [
  "one", "two", "three", "four", "five", "six", "seven", "eight", "nine", "ten",
]

const name_separators: List<Text> = [", ", "，", "､", "、"]
const part_separators: List<Text> = [", ", " and ", ", and ", "、"]

pub fn Office.verdicts(self) -> List<Bool> {
  List.filled_by(1 << @names.size, group => @teams.any(team => (team & group) == team))
}

// Some files declare their approvers. Roles may overlap, include each other, or come after a rule.
// Now and then the file ends with a rule that no group could meet.
pub fn draw(edit rng: random.Rng) -> Office {
  var office = Office {}
  if rng.chance(0.3) { office.declare(edit rng) }
  for index, title in rng.sample(titles, rng.between(1, titles.size)) {
    if index > 0 and rng.chance(0.15) { office.add_rule(edit rng, may_be_impossible: false) }
    office.add_role(edit rng, title)
  }

  for _ in 0..rng.below(3) { office.add_rule(edit rng, may_be_impossible: false) }
  office.add_rule(edit rng, may_be_impossible: rng.chance(0.1))
  office
}

fn Office.declare(edit self, edit rng: random.Rng) {
  @names = rng.sample(surnames + unusual_names, rng.between(4, 10))
  @is_declared = true
  @add_line(
    edit rng,
    pick(edit rng, ["approvers: ", "Approvers :", "ａｐｐｒｏｖｅｒｓ："]),
    @names,
    name_separators,
  )
}

fn Office.add_role(edit self, edit rng: random.Rng, title: Str) {
  var items = List<Text>(), members = Set<Int>()
  for inner in @roles {
    if rng.chance(0.2) {
      items.push(inner.title)
      members.extend(inner.members)
    }
  }

  candidates = if @is_declared { copy @names } else { surnames }
  for name in rng.sample(candidates, rng.between(if items.is_empty() { 1 } else { 0 }, 4)) {
    @names.push_unique(name)
    items.push(name)
    members.add(@names.find(name) else panic("it was just added"))
  }

  role = Role { title: title + pick(edit rng, ["", "s"]), members: members.keys() }
  @add_line(edit rng, role.title + pick(edit rng, [" = ", "=", "＝"]), items, name_separators)
  @roles.push(role)
}

fn Office.add_rule(edit self, edit rng: random.Rng, may_be_impossible: Bool = false) {
  var phrases = List<Text>(), teams = Set.of([0])
  for _ in 0..rng.between(1, 4) {
    Part { phrase, is_counted, count, candidates } = @draw_part(edit rng)
    var larger = copy teams
    for _ in 0..count { larger = with_one_more(larger, candidates) }
    if larger.is_empty() and not may_be_impossible { continue }

    // A part with no count can't follow one like "two of managers".
    limit = if is_counted { none } else { phrases.find_where(has_number_and_of) }
    phrases.insert(limit else phrases.size, phrase)
    teams = larger
  }

  if teams.is_empty() { @impossible_line = @text.count("\n") + 1 }
  start = pick(edit rng, ["approve: ", "Approve :", "approve："])
  @add_line(edit rng, start, phrases, part_separators)
  @teams.add_all(teams)
}

fn has_number_and_of(phrase: Text) -> Bool {
  phrase.contains(" of ") and not phrase.starts_with("all")
}

fn with_one_more(teams: Set<Int>, candidates: [Int]) -> Set<Int> {
  var larger = Set<Int>()
  for team in teams {
    for person in candidates {
      if (team & (1 << person)) == 0 { larger.add(team | (1 << person)) }
    }
  }

  larger
}

// A part of a rule, whether it states a count, how many places it stands for, and who may fill
// them.
data Part { phrase: Text, is_counted: Bool, count: Int, candidates: List<Int> }

fn Office.draw_part(self, edit rng: random.Rng) -> Part {
  if rng.chance(0.2) {
    person = rng.below(@names.size)
    phrase = @names[person].upper_ascii()
    return Part { phrase, is_counted: false, count: 1, candidates: [person] }
  }

  role = @roles[rng.below(@roles.size)]
  count = rng.between(1, rng.between(1, role.members.size))
  number = pick(edit rng, ["{count}", numbers[count - 1]])
  var amounts: List<Text> = ["{number} ", "{number} of "]
  if count == role.members.size {
    amounts += ["all ", "all of ", "all {number} ", "all {number} of "]
  }

  if role.members.size == 1 { amounts.push("") }
  title = role.title.trim_suffix("s") + pick(edit rng, ["", "s"])
  amount = pick(edit rng, amounts)
  Part { phrase: amount + title, is_counted: amount != "", count, candidates: role.members }
}

fn Office.add_line(edit self, edit rng: random.Rng, start: Str, items: [Text], separators: [Text]) {
  @text.add(start + items[0])
  for item in items[1..] { @text.add(pick(edit rng, separators) + item) }

  @text.add(pick(edit rng, ["\n", "\r\n", "\n\n", " # approve: Sato\n"]))
}

pub fn pick(edit rng: random.Rng, choices: [Text]) -> Text { choices[rng.below(choices.size)] }
