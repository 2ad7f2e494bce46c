// Reads back what the command prints, and compares it with what the file means.
import random
import server/scenarios
import ./command
import ./offices { Office }
import ./samples

test "the answer for a drawn rules file agrees with what the file means" (seed: u32)
    with scenarios {
  set_time_limit(120s)
  var rng = random.new(seed)
  for _ in 0..5 { _ = check_answer(offices.draw(edit rng)) }
}

test "drawn files reach each kind of answer, and the limit of ten people" with scenarios {
  set_time_limit(120s)
  var rng = random.new(1), kinds = Set<Text>()
  drawn = List.filled_by(500, _ => offices.draw(edit rng))
  for office in drawn { kinds.add(check_answer(office)) }
  expect kinds == Set.of(["refused", "points", "EITHER", "BOTH", "ANY ONE of them", "ALL of them"])
  for is_declared in [false, true] {
    expect drawn.any(office => office.names.size == 10 and office.is_declared == is_declared)
  }
}

test "longer evidence is printed when no two groups are enough" with scenarios {
  set_time_limit(120s)
  square = samples.magic_square()
  names = List.filled_by(9, person => "P{person}")
  var office = Office { text: "staff = {names.join(", ")}\n", names }
  for team in square.minimal_approved() {
    office.text.add("approve: {groups.members(team).map(person => names[person]).join(", ")}\n")
    office.teams.add(team)
  }

  expect not has_trade_between_two(office.verdicts())
  expect check_answer(office) != "points"
}

// Returns the kind of answer that was printed.
fn check_answer(office: Office) -> Text {
  run = command.run("", office.text)
  if office.impossible_line is some(line) {
    expect run.exit_code == 2 and run.stdout == ""
    expect run.stderr.starts_with("approval-points: line {line}: no group can meet this rule")
    return "refused"
  }

  approved = office.verdicts()
  columns = printed_columns(run.stdout, office.names)
  joining = run.stdout.cut_text("a proposal that passes ").1.map(rest => rest.cut('.').0)
  expect run.stderr == "" and run.exit_code == if columns.size == 1 { 0 } else { 1 }
  expect (joining is none) == (columns.size == 1)
  tests_to_pass = if joining == "EITHER" or joining == "ANY ONE of them" { 1 } else { columns.size }
  for group, is_approved in approved {
    passed = columns.count(column => score(column, group) >= column[office.names.size])
    expect (passed >= tests_to_pass) == is_approved
  }

  check_people(run.stdout, office.names, approved)
  if columns.size > 1 { check_trade(run.stdout, office.names, approved) }
  joining else "points"
}

fn check_people(output: Str, names: [Text], approved: [Bool]) {
  columns = printed_columns(output, names)
  var bystanders = 0, classes = List<Int>()
  for person in 0..names.size {
    bit = 1 << person
    if approved.size.all_below(group => approved[group | bit] == approved[group]) {
      bystanders |= bit
      expect columns.all(column => column[person] == 0)
      continue
    }

    var class = 0
    for other in 0..names.size {
      pair = bit | (1 << other)
      if approved.size.all_below(rest => {
        (rest & pair) != 0 or approved[rest | bit] == approved[rest | (1 << other)]
      }) {
        class |= 1 << other
        if columns is [points] { expect points[person] == points[other] }
      }
    }

    if class != bit { classes.push_unique(class) }
  }

  expect printed_groups(output, "Interchangeable approvers", names) == classes
  expect printed_groups(output, "Consent never matters, so zero points", names)
    == [bystanders].filter(group => group != 0)
}

fn check_trade(output: Str, names: [Text], approved: [Bool]) {
  before = printed_groups(output, "Each of these groups is approved", names)
  after = printed_groups(output, "which all fail", names)
  expect before.size == after.size and before.size >= 2
  expect before.all(group => approved[group]) and after.all(group => not approved[group])
  for person in 0..names.size {
    expect before.sum(group => (group >> person) & 1) == after.sum(group => (group >> person) & 1)
  }

  expect before.size == 2 or not has_trade_between_two(approved)
}

// Two groups keep the members that they share, and deal out the rest in any way.
fn has_trade_between_two(approved: [Bool]) -> Bool {
  var passing = Set<(Int, Int)>(), failing = Set<(Int, Int)>()
  for a in 0..approved.size {
    for b in 0..a {
      if approved[a] and approved[b] { passing.add((a & b, a | b)) }
      if not approved[a] and not approved[b] { failing.add((a & b, a | b)) }
    }
  }

  passing.has_any(failing)
}

fn score(column: [Int], group: Int) -> Int { samples.total(column[..column.size - 1], group) }

fn printed_groups(output: Str, heading: Str, names: [Text]) -> List<Int> {
  (_, some(rest)) = output.cut_text("{heading}:\n") else return []
  rest.cut_text("\n\n").0.lines().flat_map(line => {
    (listed, repeats) = line.trim().cut_text(" (taken ")
    group = listed.split_text(", ")
      .map(name => {
        1 << (names.find_where(known => known == name) else panic("{name} isn't in the file"))
      })
      .sum()

    List.filled(number_in((repeats else "1").trim_suffix(" times)")), group)
  })
}

// Each column has everyone's points, and then the passing total.
fn printed_columns(output: Str, names: [Text]) -> List<List<Int>> {
  lines = (output.cut_text("  Approver  ").1 else panic("there's no table")).lines()[1..]
  labels = copy names + ["Needed to pass"]
  expect lines.size == labels.size
  rows = List.filled_by(labels.size, row => {
    cells = lines[row].strip_prefix("  {labels[row]} ") else panic("{labels[row]} has no row")
    cells.words().map(cell => number_in(cell))
  })

  List.filled_by(rows[0].size, column => rows.map(row => row[column]))
}

// No number in an answer is negative.
fn number_in(digits: Str) -> Int {
  Int(digits.parse_digits(10) else panic("{digits} isn't a number"))
}
