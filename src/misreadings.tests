// Lines that would get points for rules that their writer didn't mean, through the real main.
import server/scenarios
import ./command { expect_answer, refusal }

test "a title that holds \"and\" doesn't become two people" with scenarios {
  rules = """
    approvers: Sales and Marketing Head, Finance Head, Legal Head
    heads = Sales and Marketing Head, Finance Head, Legal Head
    approve: two heads
    """
  message = `instead of "and", use a comma between people, or "&" within a name`
  expect_answer("", rules, refusal("line 1: {message}"))
}
