// "One of A, B" reads as a choice, so it must never be taken to ask for both. This builds lines
// from parts whose kind it knows, so it needn't read them.
import ./rulebook

type Kind = number_and_of | other_count | uncounted

// Each place in a line has people of its own, so that any parts can be met together.
const staff = """
  approvers: A0, two of us0, C0, A1, two of us1, C1, A2, two of us2, C2
  pair0 = A0, C0
  pair1 = A1, C1
  pair2 = A2, C2
  chief0 = A0
  chief1 = A1
  chief2 = A2
  1 of floor0 = C0
  1 of floor1 = C1
  1 of floor2 = C2

  """

data Form { text: Text, kind: Kind, places: Int }

const forms: List<Form> = [
  Form { text: "one of chief", kind: :number_and_of, places: 1 },
  Form { text: "２ OF pair", kind: :number_and_of, places: 2 },
  Form { text: "one chief", kind: :other_count, places: 1 },
  Form { text: "two pair", kind: :other_count, places: 2 },
  Form { text: "all pair", kind: :other_count, places: 2 },
  Form { text: "all of pair", kind: :other_count, places: 2 },
  Form { text: "all two of pair", kind: :other_count, places: 2 },
  Form { text: "A", kind: :uncounted, places: 1 },
  Form { text: "chief", kind: :uncounted, places: 1 },

  // These names only look as if they began with a count.
  Form { text: "two of us", kind: :uncounted, places: 1 },
  Form { text: "1 of floor", kind: :uncounted, places: 1 },
]

test "a line is refused exactly when an uncounted part comes anywhere after a number and \"of\"" {
  set_time_limit(120s)
  line = List.filled_by(each(1..=3), _ => forms[each(0..forms.size)])
  parts = List.filled_by(line.size, place => "{line[place].text}{place}")
  file = "{staff}approve: {parts.join(each(", ", " and "))}"

  reads_as_choice = line.find_where(form => form.kind is :number_and_of) is some(start)
    and line[start..].any(form => form.kind is :uncounted)
  book = rulebook.parse(file) catch e {
    expect reads_as_choice and e.message().starts_with("line 11: ")
    expect e.message().ends_with("define a role for the list, or put the uncounted parts first")
    return
  }

  expect not reads_as_choice
  expect book.rules[0].quorum.needs.map(need => need.count) == line.map(form => form.places)
}
