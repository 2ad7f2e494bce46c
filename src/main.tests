// These tests run the real main on a simulated machine.
import server/scenarios { CommandResult, run_command, start_command }

const purchases = """
  directors = 佐藤, Suzuki
  managers = Tanaka, Ito, Kato
  auditor = Mori
  approve: two directors
  approve: one director and two managers
  approve: all directors and Mori
  """

fn with_tool(scene: fn()) {
  scenarios.run(main, autostart: false, files: [("purchases", purchases)], scene)
}

test "prints points, and points out who is interchangeable and who never matters" with scenarios {
  expected = """
    Interchangeable approvers:
      佐藤, Suzuki
      Tanaka, Ito, Kato

    Consent never matters, so zero points:
      Mori

    These points approve exactly the same groups as the rules.

      Approver        Points
      佐藤                 2
      Suzuki               2
      Tanaka               1
      Ito                  1
      Kato                 1
      Mori                 0
      Needed to pass       4

    """
  with_tool(() => {
    expect run_command("purchases") == CommandResult { stdout: expected }
    expect run_command("-", input: purchases) == CommandResult { stdout: expected }
  })
}

test "the example in SPEC.md has no points, and splits into two tests" with scenarios {
  rules = """
    director = Sato
    managers = Tanaka, Ito, Kato
    section heads = Abe, Ono, Ueda
    approve: one director and two managers
    approve: all three section heads
    """
  expected = """
    Interchangeable approvers:
      Tanaka, Ito, Kato
      Abe, Ono, Ueda

    No points can match these rules.

    Each of these groups is approved:
      Sato, Tanaka, Ito
      Abe, Ono, Ueda

    They can trade members to form these groups, which all fail:
      Tanaka, Ito, Abe
      Sato, Ono, Ueda

    Trading doesn't change their combined points, so with any points, at least one
    of the new groups would pass.

    Split the rules into two tests, and approve a proposal that passes EITHER.

      Approver        Test 1  Test 2
      Sato                 2       0
      Tanaka               1       0
      Ito                  1       0
      Kato                 1       0
      Abe                  0       1
      Ono                  0       1
      Ueda                 0       1
      Needed to pass       4       3

    """
  with_tool(() => {
    expect run_command("", input: rules) == CommandResult { exit_code: 1, stdout: expected }
  })
}

test "the advice says how the tests are joined" with scenarios {
  (rules, advice) = each(
    ("approve: 1 x and 1 y", "into two tests, and approve a proposal that passes BOTH."),
    ("approve: 1 x, 1 y and 1 z", "into 3 tests,\nand approve a proposal that passes ALL of them."),
    (
      "approve: 2 x\napprove: 2 y\napprove: 2 z",
      "3 tests,\nand approve a proposal that passes ANY ONE",
    ),
  )
  with_tool(() => {
    expect run_command("", input: "x = A, B\ny = C, D\nz = E, F\n{rules}").stdout.contains(advice)
  })
}

test "bad input exits with 2, and gives no answer" with scenarios {
  (arguments, input, message) = each(
    ("missing", "", `"missing": no such file or folder`),
    ("", "", `there's no rule, such as "approve: one director and two managers"`),
    (
      "",
      "x = A\napprove: A\napprove: B",
      `line 3: "B" names no person or role from the lines above`,
    ),
  )
  with_tool(() => {
    expect run_command(arguments, input: input)
      == CommandResult { exit_code: 2, stderr: "approval-points: {message}\n" }
  })
}

test "a reader that goes away ends the tool with 141" with scenarios {
  with_tool(() => {
    process = start_command("purchases")
    process.close_output()
    expect process.wait_for_exit(1m) == 141
  })
}
