// The "approvers:" line, and the role called approvers that may be a slip for it.
import server/scenarios
import ../command { exact, expect_answer, refusal }
import ../rulebook
import ./outcomes { approvers, complaint_about }

test "the table lists the declared approvers, in their order" with scenarios {
  rules = """
    #purchases
    approvers: Mori, Tanaka, ジョン・スミス, Ito, Sato
    managers = Ito, Tanaka, ジョン・スミス  # as of April
    approve: Sato and two managers
    """
  expected = """
    Interchangeable approvers:
      Tanaka, ジョン・スミス, Ito

    Consent never matters, so zero points:
      Mori

    These points approve exactly the same groups as the rules.

      Approver        Points
      Mori                 0
      Tanaka               1
      ジョン・スミス       1
      Ito                  1
      Sato                 2
      Needed to pass       4

    """
  expect_answer("", rules, exact(expected))
}

test "declared approvers keep their order and spelling, and need no role" {
  text = "# staff\n\napprovers: C, b, Ａ, D\nx = A, B\napprove: 1 x and c"
  expect rulebook.parse(text).names == ["C", "b", "Ａ", "D"]
  expect approvers(text) == "Cb CＡ"
  expect approvers("approvers: A, B\napprove: B") == "B"
}

test "approvers are declared once, above every role and rule" {
  above = each("approvers: A\n", "\nx = A", "x = A\napprove: A", "approvers: A\napprove: A")
  expect complaint_about("{above}\napprovers: {each("A", "B")}\napprove: A")
    == `line 3: there can be only one "approvers:" line, above every role and rule`
}

test "a declaration is refused for the same mistakes as a role's list" {
  list = each(
    "",
    "A,, B",
    "A or B",
    "Sato, ＳＡＴＯ",
    "A, B, C, D, E, F, G, H, I, J, K",
    "x = A",
    "x: A",
  )
  expect complaint_about("approvers: {list}").starts_with("line 1: ")
  expect complaint_about("approvers: {list}") == complaint_about("staff = {list}")
}

test "once approvers are declared, a role lists only them and earlier roles" {
  (line, message) = each(
    (
      "seniors = Sato, deputy",
      `"deputy" isn't in the "approvers:" line, or a role from the lines above`,
    ),
    ("x = y\ny = Abe", `"y" isn't in the "approvers:" line, or a role from the lines above`),
    ("x = all deputies", `instead of "all deputies", write just the role's exact name`),
    ("Sato = Abe", `"Sato" is already a person or a role`),
    ("heads = Abe", `the approver "Head" could be mistaken for this role, so rename one of them`),
    ("approve: Ito", `"Ito" names no person or role from the lines above`),
  )
  expect complaint_about("approvers: Sato, Abe, Ono, Head\ndeputies = Abe, Ono\n{line}")
    == "line 3: {message}"
}

test "\"approvers =\" doesn't turn off the check on names" with scenarios {
  message = `no later line uses the role "approvers", `
    + `so to declare everyone, write "approvers:" above every role and rule`
  expect_answer(
    "",
    "approvers = Sato, Ito, Abe\nbuyers = Sato, Itou\napprove: all buyers\n",
    refusal("line 1: {message}"),
  )
}

test "a role can be called approvers" {
  expect approvers(each("", "approvers: A, B\n") + "approvers = A, B\napprove: 2 approvers") == "AB"
}

test "a role called approvers that's used gets its points, as do names with \"&\"" with scenarios {
  rules = """
    president = Sato
    approvers = Sales & Marketing Head, Finance Head, Anderson
    approve: president and two of approvers
    """
  expected = """
    Interchangeable approvers:
      Sales & Marketing Head, Finance Head, Anderson

    These points approve exactly the same groups as the rules.

      Approver                Points
      Sato                         2
      Sales & Marketing Head       1
      Finance Head                 1
      Anderson                     1
      Needed to pass               4

    """
  expect_answer("", rules, exact(expected))
}

const lines_using_approvers: List<Text> = [
  "approve: 2 of approvers",
  "approve: A and one APPROVER",
  "x = C, ａｐｐｒｏｖｅｒｓ",
]

// Each of these has the role's name or its people, without using it.
const lines_near_approvers: List<Text> = [
  "# approve: all approvers",
  "approve: A, Approver",
  "same = A, Approver\napprove: all same",
  "chief approvers = A\napprove: all chief approvers",
  "approve: one chief approver",
]

test "a role called approvers is refused exactly when no later line uses it" {
  start = each("approvers =", "Approvers=", "ａｐｐｒｏｖｅｒｓ＝", "approvers\u{200b} =")
  lines = lines_using_approvers + lines_near_approvers
  first = each(lines)
  second = each(lines.filter(line => line != first))
  file = "chief approver = A\napprove: A\n{start} A, Approver\n{first}\n{second}"
  if lines_using_approvers.has(first) or lines_using_approvers.has(second) {
    expect complaint_about(file) == "accepted"
  } else {
    expect complaint_about(file).starts_with(`line 3: no later line uses the role "approvers"`)
  }
}

test "using a look-alike of the role approvers doesn't count, even if it has the same people" {
  rest = each("\napprovers = A\napprove: approver", "approve: approvers\napprovers = A")
  expect complaint_about("approver = A\n{rest}").starts_with("line 3: no later line uses")
}
