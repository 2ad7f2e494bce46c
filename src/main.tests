// These tests run the real main on a simulated machine.
import random
import server/scenarios { start_command }
import ./command { exact, expect_answer, impossible, refusal }
import ./examples { purchases, ringi_classes, ringi_evidence }
import ./groups
import ./offices { Office }
import ./samples

test "prints points, and points out who is interchangeable and who never matters" with scenarios {
  rules = """
    directors = 佐藤, Suzuki
    managers = Tanaka, Ito, Kato
    auditor = Mori
    approve: two directors
    approve: one director and two managers
    approve: all directors and Mori
    """
  expected = """
    Interchangeable approvers:
      佐藤, Suzuki
      Tanaka, Ito, Kato

    Consent never matters, so zero points:
      Mori

    These points approve exactly the same groups as the rules.

      Approver        Points
      佐藤                 2
      Suzuki               2
      Tanaka               1
      Ito                  1
      Kato                 1
      Mori                 0
      Needed to pass       4

    """
  expect_answer("", rules, exact(expected))
  expect command.run("-", rules) == exact(expected)
}

test "the example in SPEC.md has no points, and splits into two tests" with scenarios {
  rules = """
    director = Sato
    managers = Tanaka, Ito, Kato
    section heads = Abe, Ono, Ueda
    approve: one director and two managers
    approve: all three section heads
    """
  ending = """
    Split the rules into two tests, and approve a proposal that passes EITHER.

      Approver        Test 1  Test 2
      Sato                 2       0
      Tanaka               1       0
      Ito                  1       0
      Kato                 1       0
      Abe                  0       1
      Ono                  0       1
      Ueda                 0       1
      Needed to pass       4       3

    """
  expect_answer("", rules, impossible(ringi_classes + ringi_evidence + ending))
}

test "a split takes three tests where the first search finds four" with scenarios {
  rules = """
    directors = Sato, Suzuki, Tanaka
    managers = Ito, Kato, Abe
    section heads = Ono, Ueda
    approve: two section heads
    approve: one manager and two directors
    """
  expected = """
    Interchangeable approvers:
      Sato, Suzuki, Tanaka
      Ito, Kato, Abe
      Ono, Ueda

    No points can match these rules.

    Each of these groups is approved:
      Sato, Tanaka, Ito
      Sato, Suzuki, Kato

    They can trade members to form these groups, which all fail:
      Sato, Suzuki, Tanaka
      Sato, Ito, Kato

    Trading doesn't change their combined points, so with any points, at least one
    of the new groups would pass.

    Two tests aren't enough either. Split the rules into 3 tests,
    and approve a proposal that passes ALL of them.

      Approver        Test 1  Test 2  Test 3
      Sato                 0       1       1
      Suzuki               0       1       1
      Tanaka               0       1       1
      Ito                  2       0       0
      Kato                 2       0       0
      Abe                  2       0       0
      Ono                  1       0       2
      Ueda                 1       2       0
      Needed to pass       2       2       2

    """
  expect_answer("", rules, impossible(expected))
}

test "the advice says how the tests are joined" with scenarios {
  (rules, advice) = each(
    ("approve: 1 x and 1 y", "into two tests, and approve a proposal that passes BOTH."),
    ("approve: 1 x, 1 y and 1 z", "into 3 tests,\nand approve a proposal that passes ALL of them."),
    (
      "approve: 2 x\napprove: 2 y\napprove: 2 z",
      "3 tests,\nand approve a proposal that passes ANY ONE",
    ),
  )
  expect command.run("", "x = A, B\ny = C, D\nz = E, F\n{rules}").stdout.contains(advice)
}

test "bad input exits with 2, and gives no answer" with scenarios {
  (arguments, input, message) = each(
    ("missing", "", `"missing": no such file or folder`),
    ("", "", `there's no rule, such as "approve: one director and two managers"`),
    (
      "",
      "x = A\napprove: A\napprove: B",
      `line 3: "B" names no person or role from the lines above`,
    ),
  )
  expect command.run(arguments, input) == refusal(message)
}

test "a reader that goes away ends the tool with 141" with scenarios {
  command.with_machine(purchases, () => {
    process = start_command("rules.txt")
    process.close_output()
    expect process.wait_for_exit(1m) == 141
  })
}

test "the answer for a drawn rules file agrees with what the file means" (seed: u32)
    with scenarios {
  set_time_limit(120s)
  var rng = random.new(seed)
  for _ in 0..5 { _ = check_answer(offices.draw(edit rng)) }
}

test "drawn files reach each kind of answer, and the limit of ten people" with scenarios {
  set_time_limit(120s)
  var rng = random.new(1), kinds = Set<Text>()
  drawn = List.filled_by(500, _ => offices.draw(edit rng))
  for office in drawn { kinds.add(check_answer(office)) }
  expect kinds == Set.of(["refused", "points", "EITHER", "BOTH", "ANY ONE of them", "ALL of them"])
  for is_declared in [false, true] {
    expect drawn.any(office => office.names.size == 10 and office.is_declared == is_declared)
  }
}

test "longer evidence is printed when no two groups are enough" with scenarios {
  set_time_limit(120s)
  square = samples.magic_square()
  names = List.filled_by(9, person => "P{person}")
  var office = Office { text: "staff = {names.join(", ")}\n", names }
  for team in square.minimal_approved() {
    office.text.add("approve: {groups.members(team).map(person => names[person]).join(", ")}\n")
    office.teams.add(team)
  }

  expect not has_trade_between_two(office.verdicts())
  expect check_answer(office) != "points"
}

// Returns the kind of answer that was printed.
fn check_answer(office: Office) -> Text {
  run = command.run("", office.text)
  if office.impossible_line is some(line) {
    expect run.exit_code == 2 and run.stdout == ""
    expect run.stderr.starts_with("approval-points: line {line}: no group can meet this rule")
    return "refused"
  }

  approved = office.verdicts()
  columns = printed_columns(run.stdout, office.names)
  joining = run.stdout.cut_text("a proposal that passes ").1.map(rest => rest.cut('.').0)
  expect run.stderr == "" and run.exit_code == if columns.size == 1 { 0 } else { 1 }
  expect (joining is none) == (columns.size == 1)
  tests_to_pass = if joining == "EITHER" or joining == "ANY ONE of them" { 1 } else { columns.size }
  for group, is_approved in approved {
    passed = columns.count(column => score(column, group) >= column[office.names.size])
    expect (passed >= tests_to_pass) == is_approved
  }

  check_people(run.stdout, office.names, approved)
  if columns.size > 1 { check_trade(run.stdout, office.names, approved) }
  joining else "points"
}

fn check_people(output: Str, names: [Text], approved: [Bool]) {
  columns = printed_columns(output, names)
  var bystanders = 0, classes = List<Int>()
  for person in 0..names.size {
    bit = 1 << person
    if approved.size.all_below(group => approved[group | bit] == approved[group]) {
      bystanders |= bit
      expect columns.all(column => column[person] == 0)
      continue
    }

    var class = 0
    for other in 0..names.size {
      pair = bit | (1 << other)
      if approved.size.all_below(rest => {
        (rest & pair) != 0 or approved[rest | bit] == approved[rest | (1 << other)]
      }) {
        class |= 1 << other
        if columns is [points] { expect points[person] == points[other] }
      }
    }

    if class != bit { classes.push_unique(class) }
  }

  expect printed_groups(output, "Interchangeable approvers", names) == classes
  expect printed_groups(output, "Consent never matters, so zero points", names)
    == [bystanders].filter(group => group != 0)
}

fn check_trade(output: Str, names: [Text], approved: [Bool]) {
  before = printed_groups(output, "Each of these groups is approved", names)
  after = printed_groups(output, "which all fail", names)
  expect before.size == after.size and before.size >= 2
  expect before.all(group => approved[group]) and after.all(group => not approved[group])
  for person in 0..names.size {
    expect before.sum(group => (group >> person) & 1) == after.sum(group => (group >> person) & 1)
  }

  expect before.size == 2 or not has_trade_between_two(approved)
}

// Two groups keep the members that they share, and deal out the rest in any way.
fn has_trade_between_two(approved: [Bool]) -> Bool {
  var passing = Set<(Int, Int)>(), failing = Set<(Int, Int)>()
  for a in 0..approved.size {
    for b in 0..a {
      if approved[a] and approved[b] { passing.add((a & b, a | b)) }
      if not approved[a] and not approved[b] { failing.add((a & b, a | b)) }
    }
  }

  passing.has_any(failing)
}

fn score(column: [Int], group: Int) -> Int { samples.total(column[..column.size - 1], group) }

fn printed_groups(output: Str, heading: Str, names: [Text]) -> List<Int> {
  (_, some(rest)) = output.cut_text("{heading}:\n") else return []
  rest.cut_text("\n\n").0.lines().flat_map(line => {
    (listed, repeats) = line.trim().cut_text(" (taken ")
    group = listed.split_text(", ")
      .map(name => {
        1 << (names.find_where(known => known == name) else panic("{name} isn't in the file"))
      })
      .sum()

    List.filled(number_in((repeats else "1").trim_suffix(" times)")), group)
  })
}

// Each column has everyone's points, and then the passing total.
fn printed_columns(output: Str, names: [Text]) -> List<List<Int>> {
  lines = (output.cut_text("  Approver  ").1 else panic("there's no table")).lines()[1..]
  labels = copy names + ["Needed to pass"]
  expect lines.size == labels.size
  rows = List.filled_by(labels.size, row => {
    cells = lines[row].strip_prefix("  {labels[row]} ") else panic("{labels[row]} has no row")
    cells.words().map(cell => number_in(cell))
  })

  List.filled_by(rows[0].size, column => rows.map(row => row[column]))
}

// No number in an answer is negative.
fn number_in(digits: Str) -> Int {
  Int(digits.parse_digits(10) else panic("{digits} isn't a number"))
}
