// Words an answer for the person who will enter it in the workflow system.
import unicode
import ./groups { Group }
import ./points { Points }
import ./rulebook { Rulebook }
import ./split { Split }
import ./trade { Trade }

pub fn of_points(book: Rulebook, found: Points) -> Text {
  heading = "These points approve exactly the same groups as the rules.\n"
  (remarks_on_people(book) + [heading, points_table(book, ["Points"], [found])]).join("\n")
}

pub fn of_impossible(book: Rulebook, evidence: Trade, suggestion: Split) -> Text {
  (remarks_on_people(book) + explain_trade(book, evidence) + explain_split(book, suggestion)).join(
    "\n"
  )
}

fn remarks_on_people(book: Rulebook) -> List<Text> {
  var paragraphs = List<Text>()
  classes = book.policy.classes().filter(class => groups.size(class) > 1)
  if not classes.is_empty() {
    paragraphs.push("Interchangeable approvers:\n" + group_lines(book, classes))
  }

  bystanders = book.policy.people().filter(person => not book.policy.matters(person))
  if not bystanders.is_empty() {
    names = bystanders.map(person => book.names[person]).join(", ")
    paragraphs.push("Consent never matters, so zero points:\n  {names}\n")
  }

  paragraphs
}

fn explain_trade(book: Rulebook, evidence: Trade) -> List<Text> {
  [
    "No points can match these rules.\n",
    "Each of these groups is approved:\n" + group_lines(book, evidence.approved),
    "They can trade members to form these groups, which all fail:\n"
      + group_lines(book, evidence.refused),
    "Trading doesn't change their combined points, so with any points, at least one\nof the new groups would pass.\n",
  ]
}

fn explain_split(book: Rulebook, suggestion: Split) -> List<Text> {
  count = suggestion.tests.size
  advice = if count == 2 {
    "Split the rules into two tests, and approve"
  } else {
    "Two tests aren't enough either. Split the rules into {count} tests,\nand approve"
  }

  titles = List.filled_by(count, index => "Test {index + 1}")
  [
    "{advice} a proposal that passes {tests_needed(suggestion.joining, count)}.\n",
    points_table(book, titles, suggestion.tests),
  ]
}

table tests_needed(joining: split.Joining, count: Int) -> Str {
  :any_test   | 2 => "EITHER"
  :any_test   | _ => "ANY ONE of them"
  :every_test | 2 => "BOTH"
  :every_test | _ => "ALL of them"
}

fn group_lines(book: Rulebook, teams: [Group]) -> Text {
  var repeats = Map<Group, Int>(), lines = ""
  for group in teams { repeats.increment(group) }
  for group, count in repeats {
    names = groups.members(group).map(person => book.names[person]).join(", ")
    lines.add(if count == 1 { "  {names}\n" } else { "  {names} (taken {count} times)\n" })
  }

  lines
}

fn points_table(book: Rulebook, titles: [Text], columns: [Points]) -> Text {
  var rows: List<List<Text>> = [["Approver"] + titles]
  for person, name in book.names {
    rows.push([name] + columns.map(column => "{column.weights[person]}"))
  }

  rows.push(["Needed to pass"] + columns.map(column => "{column.threshold}"))
  alignments = [unicode.Align.left] + List.filled(columns.size, unicode.Align.right)
  unicode.format_table(rows, alignments).lines().map(line => "  {line}\n").join("")
}

test "a group that a trade uses twice is shown once, with its count" {
  book = rulebook.parse("staff = A, B, C\napprove: 2 staff")
  expect group_lines(book, [0b011, 0b110, 0b011]) == "  A, B (taken 2 times)\n  B, C\n"
}
