// Reads the parts of an "approve:" line, and refuses those that could be misread.
part of rulebook

// A part of a rule, with its readings by the roles above it. The first is the one that was taken,
// and a part that names a person has none.
data Part { line_number: Int, phrase: Item, readings: List<Reading> }

fn Draft.read_part(self, line_number: Int, phrase: Item) -> Part {
  is_person = @find_person(phrase.key) is not none
  Part { line_number, phrase, readings: if is_person { [] } else { @counted_roles(phrase.key) } }
}

// Refuses a line such as "one of president, treasurer", which would ask for both.
fn Draft.check_for_choice(self, parts: [Part]) {
  start = parts.find_where(part => part.amount() is some(:number_of(_))) else return
  for part in parts[start + 1..] {
    if @find_person(part.phrase.key) is not none or part.amount() is some(:unstated) {
      fail Problem.reads_as_choice(parts[start].phrase.text, part.phrase.text)
    }
  }
}

fn Part.amount(self) -> Amount? { @readings.first()?.amount }

// Reads a phrase such as "Sato", "2 of managers" or "all three section heads".
fn Draft.parse_need(self, phrase: Item) -> Need {
  claim if succeeds { asks_for(self, phrase, result) }
  claim if succeeds { result.count > 0 and result.among < 1 << @people.size }
  claim every need: Need {
    if asks_for(self, phrase, need) { succeeds }
  }

  if @find_person(phrase.key) is some(person) {
    return Need { count: 1, among: groups.only(person) }
  }

  Reading { amount, role, .. } =
    @find_counted_role(phrase.key) else fail Problem.unknown_name(phrase.text)
  role_size = groups.size(role)
  count = amount.count_in(role_size) else {
    if amount is :unstated { fail Problem.missing_count(phrase.text) }
    fail Problem.wrong_count(phrase.text, role_size)
  }

  Need { count, among: role }
}

fn Draft.check_for_ambiguity(self, part: Part) {
  if @possible_needs(part.phrase.key).size > 1 { fail Problem.ambiguous(part.phrase.text) }

  // An exact title counts even if the amount doesn't fit that role. A phrase such as "2 floor" can
  // have two, and then the longer one is taken, so long as both were there to choose from.
  taken = part.readings.first() else return
  for named in @counted_roles(part.phrase.key) {
    if not named.is_exact or named.role == taken.role { continue }
    if not taken.is_exact or not part.readings.has(named) {
      fail Problem.takes_lookalike(part.phrase.text, named.title, taken.title)
    }
  }
}

// All that a phrase could ask for. With both a "director" and "directors", that can be two things.
fn Draft.possible_needs(self, key: Str) -> Set<Need> {
  var needs = Set<Need>()
  if @find_person(key) is some(person) { needs.add(Need { count: 1, among: groups.only(person) }) }
  for reading in @counted_roles(key) {
    count = reading.amount.count_in(groups.size(reading.role)) else continue
    needs.add(Need { count, among: reading.role })
  }

  needs
}
