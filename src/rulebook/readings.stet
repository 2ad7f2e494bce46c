// Finds the roles that a phrase could refer to.
part of rulebook

// One way to read a phrase as an amount of a role.
data Reading {
  amount: Amount,
  title: Text,
  role: Role,
  is_exact: Bool,  // Whether the phrase has the title with no "s" added or left off.
}

// Returns none if the amount doesn't fit the role.
fn Reading.need(self) -> Need? {
  Need { count: try @amount.count_in(groups.size(@role.members)), among: @role.members }
}

fn Draft.first_reading(self, key: Str) -> Reading? {
  claim if result is some(found) {
    any _, role in @roles { role == found.role }
  }

  @readings_of(key).first()
}

// Lists the ways to read a phrase as an amount and a role. A role's name may itself begin with a
// number, so the longest name comes first.
fn Draft.readings_of(self, key: Str) -> List<Reading> {
  claim every found in result {
    any _, role in @roles { role == found.role }
  }

  var readings = List<Reading>()
  words = unicode.words(key)
  for start in 0..min(words.size, max_amount_words + 1) {
    amount = parse_amount(words[..start]) else continue
    written = words[start..].join(" ")
    for title in spellings_of(written) {
      role = @roles.get(title) else continue
      readings.push(Reading { amount, title, role, is_exact: title == written })
    }
  }

  readings
}

// A final "s" may be added or left off, so that "one director" finds the role "directors".
fn spellings_of(title: Str) -> List<Text> {
  var spellings: List<Text> = [title, "{title}s"]
  spellings.push_unique(title.trim_suffix("s"))
  spellings
}
