// Lines that would get points for rules that their writer didn't mean, through the real main.
import server/scenarios
import ./command { exact, expect_answer, refusal }

test "a title that holds \"and\" doesn't become two people" with scenarios {
  rules = """
    approvers: Sales and Marketing Head, Finance Head, Legal Head
    heads = Sales and Marketing Head, Finance Head, Legal Head
    approve: two heads
    """
  message = `instead of "and", use a comma between people, or "&" within a name`
  expect_answer("", rules, refusal("line 1: {message}"))
}

test "\"approvers =\" doesn't turn off the check on names" with scenarios {
  message = `no later line uses the role "approvers", `
    + `so to declare everyone, write "approvers:" above every role and rule`
  expect_answer(
    "",
    "approvers = Sato, Ito, Abe\nbuyers = Sato, Itou\napprove: all buyers\n",
    refusal("line 1: {message}"),
  )
}

test "lines that are only close to those mistakes get their points" with scenarios {
  rules = """
    president = Sato
    approvers = Sales & Marketing Head, Finance Head, Anderson
    approve: president and two of approvers
    """
  expected = """
    Interchangeable approvers:
      Sales & Marketing Head, Finance Head, Anderson

    These points approve exactly the same groups as the rules.

      Approver                Points
      Sato                         2
      Sales & Marketing Head       1
      Finance Head                 1
      Anderson                     1
      Needed to pass               4

    """
  expect_answer("", rules, exact(expected))
}
