// Reads the parts of an "approve:" line, and refuses those that could be misread.
part of rulebook

// A phrase such as "Sato", "2 of managers" or "all three section heads", once it's been looked up.
data Part { line_number: Int, phrase: Item, subject: Subject }

// What a phrase refers to, going by the lines above it.
type Subject = person(Person) | role(Reading) | unknown

fn Draft.read_part(self, line_number: Int, phrase: Item) -> Part {
  claim if result.need() returns need { asks_for(self, phrase, need) }
  claim if result.need() returns need { need.count > 0 and need.among < 1 << @people.size }
  claim every need: Need {
    if asks_for(self, phrase, need) { result.need() returns _ }
  }

  Part { line_number, phrase, subject: @subject_of(phrase.key) }
}

fn Draft.subject_of(self, key: Str) -> Subject {
  if @find_person(key) is some(person) { return :person(person) }
  if @first_reading(key) is some(reading) { return :role(reading) }

  :unknown
}

fn Part.need(self) -> Need {
  match @subject {
    :person(person) => need_for(person)
    :role(reading) => reading.need() else {
      if reading.amount is :unstated { fail Problem.missing_count(@phrase.text) }
      fail Problem.wrong_count(@phrase.text, groups.size(reading.role.members))
    }
    :unknown => fail Problem.unknown_name(@phrase.text)
  }
}

fn need_for(person: Person) -> Need { Need { count: 1, among: groups.only(person) } }

// Refuses a line such as "one of president, treasurer", which would ask for both.
fn check_for_choice(parts: [Part]) {
  start = parts.find_where(part => part.has_number_and_of()) else return
  uncounted = parts[start + 1..].first_where(part => part.is_uncounted()) else return
  fail Problem.reads_as_choice(parts[start].phrase.text, uncounted.phrase.text)
}

fn Part.has_number_and_of(self) -> Bool {
  @subject is :role(reading) and reading.amount is :number_of(_)
}

fn Part.is_uncounted(self) -> Bool {
  match @subject {
    :person(_) => true
    :role(reading) => reading.amount is :unstated
    :unknown => false  // It's refused for its name instead.
  }
}

fn Draft.check_for_ambiguity(self, part: Part) {
  if @possible_needs(part.phrase.key).size > 1 { fail Problem.ambiguous(part.phrase.text) }

  // An exact title counts even if the amount doesn't fit that role. A phrase such as "2 floor" can
  // have two, and then the longer one is taken, so long as both were there to choose from.
  :role(taken) = part.subject else return
  for named in @readings_of(part.phrase.key) {
    if not named.is_exact or named.role.members == taken.role.members { continue }
    if not taken.is_exact or named.role.line_number > part.line_number {
      fail Problem.takes_lookalike(part.phrase.text, named.title, taken.title)
    }
  }
}

// All that a phrase could ask for. With both a "director" and "directors", that can be two things.
fn Draft.possible_needs(self, key: Str) -> Set<Need> {
  var needs = Set<Need>()
  if @find_person(key) is some(person) { needs.add(need_for(person)) }
  for reading in @readings_of(key) {
    if reading.need() is some(need) { needs.add(need) }
  }

  needs
}
