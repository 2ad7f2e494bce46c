// Words an answer for the person who will enter it in the workflow system. A caller has to prove
// that the answer is right for these rules.
import unicode
import ./groups { Group }
import ./losses { Shortfall }
import ./points { Points, is_evenhanded, is_exact, is_safe, zeros_are_right }
import ./rulebook { Rulebook }
import ./split { Split, is_exact_split }
import ./totals { Unusable }
import ./trade { Trade, is_failing_trade }

pub fn of_points(book: Rulebook, found: Points) -> Text {
  proved require is_exact(found, book.policy)
  proved require zeros_are_right([found], book.policy) and is_evenhanded(found, book.policy)

  heading = "These points approve exactly the same groups as the rules.\n"
  (remarks_on_people(book) + [heading, points_table(book, ["Points"], [found])]).join("\n")
}

pub fn of_split(book: Rulebook, evidence: Trade, suggestion: Split) -> Text {
  proved require is_failing_trade(evidence, book.policy)
  proved require is_exact_split(suggestion, book.policy)
  proved require zeros_are_right(suggestion.tests, book.policy)

  (remarks_on_people(book) + explain_trade(book, evidence) + explain_split(book, suggestion)).join(
    "\n"
  )
}

pub fn of_safe_points(book: Rulebook, evidence: Trade, found: Points) -> Text {
  proved require is_failing_trade(evidence, book.policy)
  proved require is_safe(found, book.policy)

  (remarks_on_people(book) + explain_trade(book, evidence) + explain_safe(book, found)).join("\n")
}

pub fn of_unusable_total(book: Rulebook, problem: Unusable) -> Text {
  "--total {problem.total} can't be used, since rounding up would pass a group that the rules refuse: "
    + names_of(book, problem.refused)
}

const classes_heading = "Interchangeable approvers:\n"
const bystanders_heading = "Consent never matters, so zero points:\n"
const silenced_heading = "Consent matters under the rules, but gets zero points:\n"

fn remarks_on_people(book: Rulebook) -> List<Text> {
  // It names each class of two or more, then the bystanders, and says nothing else.
  spec shared_classes = book.policy.classes().filter(class => groups.size(class) > 1)
  spec idle = book.policy.bystanders()
  claim result.size == Int(shared_classes.size > 0) + Int(idle != 0)
  claim if shared_classes.size > 0 {
    result.first() == paragraph(book, classes_heading, shared_classes)
  }

  claim if idle != 0 { result.last() == paragraph(book, bystanders_heading, [idle]) }

  var paragraphs = List<Text>()
  classes = book.policy.classes().filter(class => groups.size(class) > 1)
  if not classes.is_empty() { paragraphs.push(paragraph(book, classes_heading, classes)) }

  bystanders = book.policy.bystanders()
  if bystanders != 0 {
    paragraphs.push(paragraph(book, bystanders_heading, [bystanders]))
  }

  paragraphs
}

fn explain_trade(book: Rulebook, evidence: Trade) -> List<Text> {
  [
    "No points can match these rules.\n",
    paragraph(book, "Each of these groups is approved:\n", evidence.approved),
    paragraph(
      book,
      "They can trade members to form these groups, which all fail:\n",
      evidence.refused,
    ),
    "Trading doesn't change their combined points, so with any points, at least one\nof the new groups would pass.\n",
  ]
}

fn explain_split(book: Rulebook, suggestion: Split) -> List<Text> {
  count = suggestion.tests.size
  advice = if count == 2 {
    "Split the rules into two tests, and approve"
  } else {
    "Two tests aren't enough either. Split the rules into {count} tests,\nand approve"
  }

  titles = List.filled_by(count, index => "Test {index + 1}")
  [
    "{advice} a proposal that passes {tests_needed(suggestion.joining, count)}.\n",
    points_table(book, titles, suggestion.tests),
  ]
}

table tests_needed(joining: split.Joining, count: Int) -> Str {
  :any_test   | 2 => "EITHER"
  :any_test   | _ => "ANY ONE of them"
  :every_test | 2 => "BOTH"
  :every_test | _ => "ALL of them"
}

fn explain_safe(book: Rulebook, found: Points) -> List<Text> {
  proved require is_safe(found, book.policy)

  // It ends by naming anyone who has lost their say.
  spec unheard = losses.silenced(book, found)
  claim if unheard != 0 {
    result.last() == paragraph(book, silenced_heading, [unheard])
  }

  approved = book.policy.approved()
  passing = approved.count(group => found.passes(group))
  working = losses.working_lines(book, found).map(number => "{number}")
  rows = losses.shortfalls(book, found).map(row => shortfall_line(book, row))
  var paragraphs: List<Text> = [
    "These safe points pass {passing} of the {approved.size} approved groups, and no refused group.\n",
    points_table(book, ["Points"], [found]),
    "Lines that work as written: {if working.is_empty() { "none" } else { working.join(", ") }}\n",
    "Approved by the rules, but short of points:\n" + rows.join(""),
  ]

  silenced = losses.silenced(book, found)
  if silenced != 0 {
    paragraphs.push(paragraph(book, silenced_heading, [silenced]))
  }

  paragraphs
}

fn shortfall_line(book: Rulebook, row: Shortfall) -> Text {
  others = if row.others_like_it == 0 { "" } else { ", and {row.others_like_it} like it" }
  "  {names_of(book, row.group)} (line {row.line_number}{others}): add {names_of(book, row.to_add)}\n"
}

fn paragraph(book: Rulebook, heading: Str, teams: [Group]) -> Text {
  heading + group_lines(book, teams)
}

fn group_lines(book: Rulebook, teams: [Group]) -> Text {
  var repeats = Map<Group, Int>(), lines = ""
  for group in teams { repeats.increment(group) }
  for group, count in repeats {
    names = names_of(book, group)
    lines.add(if count == 1 { "  {names}\n" } else { "  {names} (taken {count} times)\n" })
  }

  lines
}

fn names_of(book: Rulebook, group: Group) -> Text {
  groups.members(group).map(person => book.names[person]).join(", ")
}

fn points_table(book: Rulebook, titles: [Text], columns: [Points]) -> Text {
  var rows: List<List<Text>> = [["Approver"] + titles]
  for person, name in book.names {
    rows.push([name] + columns.map(column => "{column.weights[person]}"))
  }

  rows.push(["Needed to pass"] + columns.map(column => "{column.threshold}"))
  alignments = [unicode.Align.left] + List.filled(columns.size, unicode.Align.right)
  unicode.format_table(rows, alignments).lines().map(line => "  {line}\n").join("")
}

test "a group that a trade uses twice is shown once, with its count" {
  book = rulebook.parse("staff = A, B, C\napprove: 2 staff")
  expect group_lines(book, [0b011, 0b110, 0b011]) == "  A, B (taken 2 times)\n  B, C\n"
}
