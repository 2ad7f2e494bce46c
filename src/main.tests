import server/scenarios { start_command }
import ./command { exact, expect_answer, refusal }
import ./examples { purchases }

test "prints points, and points out who is interchangeable and who never matters" with scenarios {
  rules = """
    directors = 佐藤, Suzuki
    managers = Tanaka, Ito, Kato
    auditor = Mori
    approve: two directors
    approve: one director and two managers
    approve: all directors and Mori
    """
  expected = """
    Interchangeable approvers:
      佐藤, Suzuki
      Tanaka, Ito, Kato

    Consent never matters, so zero points:
      Mori

    These points approve exactly the same groups as the rules.

      Approver        Points
      佐藤                 2
      Suzuki               2
      Tanaka               1
      Ito                  1
      Kato                 1
      Mori                 0
      Needed to pass       4

    """
  expect_answer("", rules, exact(expected))
  expect command.run("-", rules) == exact(expected)
}

test "bad input exits with 2, and gives no answer" with scenarios {
  (arguments, input, message) = each(
    ("missing", "", `"missing": no such file or folder`),
    ("", "", `there's no rule, such as "approve: one director and two managers"`),
    (
      "",
      "x = A\napprove: A\napprove: B",
      `line 3: "B" names no person or role from the lines above`,
    ),
  )
  expect command.run(arguments, input) == refusal(message)
}

test "a reader that goes away ends the tool with 141" with scenarios {
  command.with_machine(purchases, () => {
    process = start_command("rules.txt")
    process.close_output()
    expect process.wait_for_exit(1m) == 141
  })
}
