// Reads the parts of an "approve:" line, and refuses those that could be misread.
part of rulebook

// A phrase such as "Sato", "2 of managers" or "all three section heads", once it's been looked up.
data Part { line_number: Int, phrase: Item, subject: Subject }

// What a phrase refers to, going by the lines above it. Every part is kept until the file ends, so
// a reading goes behind a pointer to keep the other cases small.
type Subject = person(Person) | role(Frozen<Reading>) | unknown

fn Draft.read_part(self, line_number: Int, phrase: Item) -> Part {
  claim if result.need() returns need { asks_for(self, phrase, need) }
  claim if result.need() returns need { need.count > 0 and need.among < 1 << @people.size }
  claim every need: Need {
    if asks_for(self, phrase, need) { result.need() returns _ }
  }

  Part { line_number, phrase, subject: @subject_of(phrase.key) }
}

fn Draft.subject_of(self, key: Str) -> Subject {
  if @find_person(key) is some(person) { return :person(person) }
  if @first_reading(key) is some(reading) { return :role(Frozen.of(reading)) }

  :unknown
}

fn Part.need(self) -> Need {
  match @subject {
    :person(person) => need_for(person)
    :role(reading) => reading.need() else {
      if reading.amount is :unstated { fail Problem.missing_count(@phrase.text) }
      fail Problem.wrong_count(@phrase.text, groups.size(reading.role.members))
    }
    :unknown => fail Problem.unknown_name(@phrase.text)
  }
}

fn need_for(person: Person) -> Need { Need { count: 1, among: groups.only(person) } }

// Refuses a line such as "one of president, treasurer", which would ask for both.
fn check_for_choice(parts: [Part]) {
  start = parts.find_where(part => part.has_number_and_of()) else return
  uncounted = parts[start + 1..].first_where(part => part.is_uncounted()) else return
  fail Problem.reads_as_choice(parts[start].phrase.text, uncounted.phrase.text)
}

fn Part.has_number_and_of(self) -> Bool {
  @subject is :role(reading) and reading.amount is :number_of(_)
}

fn Part.is_uncounted(self) -> Bool {
  match @subject {
    :person(_) => true
    :role(reading) => reading.amount is :unstated
    :unknown => false  // It's refused for its name instead.
  }
}

// Compares a part with all that its phrase could mean, now that the whole file has been read.
fn Draft.check_for_other_meanings(self, part: Part) {
  readings = @readings_of(part.phrase.key)
  check_for_ambiguity(part.phrase, @find_person(part.phrase.key), readings)
  check_for_lookalike(part, readings)
}

// Refuses a phrase that could ask for two things, as "one director" can if there are roles called
// both "director" and "directors".
fn check_for_ambiguity(phrase: Item, namesake: Person?, readings: [Reading]) {
  var needs = readings.filter_map(reading => reading.need())
  if namesake is some(person) { needs.push(need_for(person)) }
  if needs.any(need => need != needs[0]) { fail Problem.ambiguous(phrase.text) }
}

// Refuses a part that has one role's exact title, but was given another role's people. It makes no
// difference whether the amount fits the role that's named.
fn check_for_lookalike(part: Part, readings: [Reading]) {
  :role(taken) = part.subject else return
  for other in readings {
    names_other_people = other.is_exact and other.role.members != taken.role.members

    // "2 floor" has the exact titles of both "2 floor" and "floor". Taking the longer one is fair,
    // so long as both were there to choose from.
    lost_to_longer_title = taken.is_exact and other.role.line_number < part.line_number

    if names_other_people and not lost_to_longer_title {
      fail Problem.takes_lookalike(part.phrase.text, other.title, taken.title)
    }
  }
}
