// How many people each part of a rule asks for, and when it has to say so.
import server/scenarios
import ../command { expect_answer, refusal }
import ../groups
import ../rulebook
import ./outcomes { approvers, complaint, staff }

test "a rule counts people in roles, or names them" {
  expect approvers("{staff}approve: one director and two managers") == "ACD BCD ACE BCE ADE BDE"
  expect approvers("{staff}approve: A, C, and D") == "ACD"
  amount = each("all", "all of", "all three", "all 3 of", "3", "three of")
  expect approvers("{staff}approve: {amount} managers") == "CDE"
}

test "each number word asks for that many people" {
  for index, word in "one two three four five six seven eight nine ten".words().list() {
    policy = rulebook.parse("staff = A, B, C, D, E, F, G, H, I, J\napprove: {word} staff").policy
    for group in 0..1024 {
      expect policy.approves(group) == (groups.size(group) > index)
    }
  }
}

test "each mistake in a part is refused, with its line" {
  (line, message) = each(
    ("approve: 2 clerks", `"2 clerks" names no person or role from the lines above`),
    ("approve: managers", `say how many, as in "one of managers" or "all of managers"`),
    ("approve: 0 managers", `"0 managers" doesn't fit a role of 3 people`),
    ("approve: 4 managers", `"4 managers" doesn't fit a role of 3 people`),
    ("approve: all two managers", `"all two managers" doesn't fit a role of 3 people`),
    (
      "approve: A and A",
      "no group can meet this rule, since each person fills only one place in it",
    ),
  )
  expect complaint(line) == "line 3: {message}"
}

test "nobody fills two places in one rule" {
  expect approvers("x = A, B\ny = B, C\napprove: 1 x and 1 y") == "AB AC BC"
  expect approvers("{staff}approve: C and one manager") == "CD CE"
}

test "\"one of\" before a list doesn't ask for everyone" with scenarios {
  rules = """
    president = Sato
    treasurer = Ito
    secretary = Abe
    approve: one of president, treasurer, secretary
    """
  message = `"treasurer" has no count after "one of president", `
    + "so define a role for the list, or put the uncounted parts first"
  expect_answer("", rules, refusal("line 4: {message}"))
}

test "only a number and \"of\" makes the later parts need counts" {
  expect complaint("approve: two of managers and {each("A", "directors")}")
    .contains("has no count after")
  expect complaint("approve: two of managers and 1 clerk").contains("names no person or role")
  expect approvers("{staff}approve: A and two of managers") == "ACD ACE ADE"
  expect approvers("{staff}approve: two managers and A") == "ACD ACE ADE"
  expect approvers("{staff}approve: 1 of directors, 2 of managers") == "ACD BCD ACE BCE ADE BDE"
  expect approvers("{staff}approve: all of managers and A") == "ACDE"
}

// "One of A, B" reads as a choice, so it must never be taken to ask for both. The test below builds
// lines from parts whose kind it knows, so it needn't read them.
type Kind = number_and_of | other_count | uncounted

// Each place in a line has people of its own, so that any parts can be met together.
const separate_staff = """
  approvers: A0, two of us0, C0, A1, two of us1, C1, A2, two of us2, C2
  pair0 = A0, C0
  pair1 = A1, C1
  pair2 = A2, C2
  chief0 = A0
  chief1 = A1
  chief2 = A2
  1 of floor0 = C0
  1 of floor1 = C1
  1 of floor2 = C2

  """

data Form { text: Text, kind: Kind, places: Int }

const forms: List<Form> = [
  Form { text: "one of chief", kind: :number_and_of, places: 1 },
  Form { text: "２ OF pair", kind: :number_and_of, places: 2 },
  Form { text: "one chief", kind: :other_count, places: 1 },
  Form { text: "two pair", kind: :other_count, places: 2 },
  Form { text: "all pair", kind: :other_count, places: 2 },
  Form { text: "all of pair", kind: :other_count, places: 2 },
  Form { text: "all two of pair", kind: :other_count, places: 2 },
  Form { text: "A", kind: :uncounted, places: 1 },
  Form { text: "chief", kind: :uncounted, places: 1 },

  // These names only look as if they began with a count.
  Form { text: "two of us", kind: :uncounted, places: 1 },
  Form { text: "1 of floor", kind: :uncounted, places: 1 },
]

test "a line is refused exactly when an uncounted part comes anywhere after a number and \"of\"" {
  set_time_limit(120s)
  line = List.filled_by(each(1..=3), _ => forms[each(0..forms.size)])
  parts = List.filled_by(line.size, place => "{line[place].text}{place}")
  file = "{separate_staff}approve: {parts.join(each(", ", " and "))}"

  reads_as_choice = line.find_where(form => form.kind is :number_and_of) is some(start)
    and line[start..].any(form => form.kind is :uncounted)
  book = rulebook.parse(file) catch e {
    expect reads_as_choice and e.message().starts_with("line 11: ")
    expect e.message().ends_with("define a role for the list, or put the uncounted parts first")
    return
  }

  expect not reads_as_choice
  expect book.rules[0].quorum.needs.map(need => need.count) == line.map(form => form.places)
}
