// Defining roles, and keeping them apart from people.
import server/scenarios
import ../command { expect_answer, refusal }
import ../rulebook
import ./outcomes { approvers, complaint, complaint_about, staff }

test "a role can include other roles, and a role of one needs no count" {
  expect approvers("{staff}senior staff = directors, C\napprove: 2 senior staff") == "AB AC BC"
  expect approvers("president = P\napprove: president") == "P"
  expect approvers("floor = A, B\n2 floor = C, D\napprove: 1 of 2 floor") == "C D"
}

test "each mistake in a role is refused, with its line" {
  (line, message) = each(
    ("Managers = F", `"Managers" is already a person or a role`),
    ("x = x", `"x" is already a person or a role`),
    ("x = Sato, sato", `"sato" is listed twice, and two people can't share a name`),
    ("x = director", `instead of "director", write just the role's exact name`),
    ("x = all managers", `instead of "all managers", write just the role's exact name`),
    ("x = F, G, H, I, J, K", `"K" is past the limit of 10 approvers`),
  )
  expect complaint(line) == "line 3: {message}"
}

test "people who appear in no rule count toward the limit of ten" with scenarios {
  rules = """
    directors = Sato, Suzuki, Mori, Endo, Ueda
    managers = Tanaka, Ito, Kato, Abe, Ono, Goto
    approve: two directors
    """
  expect_answer("", rules, refusal(`line 2: "Goto" is past the limit of 10 approvers`))
}

test "a role that's used above its own line isn't taken for a person" {
  early = each("auditor", "0 auditors", "12 auditors")
  expect complaint("x = {early}, A\nauditors = F, G\napprove: {early}")
    == "line 4: \"{early}\" was read as a person, so define this role above the lines that use it"
}

test "a count of a role further down isn't taken for a person, even if it's declared" {
  early = each("2 auditors", "all auditors")
  rules = "x = {early}, A\nauditors = F, G\napprove: {early}"
  expect rulebook.parse(rules) fails :bad_line(1, :slip(name, :has_amount)) and name == early
  expect rulebook.parse("approvers: {early}, A, F, G\n{rules}") fails :bad_line(
    3,
    :declared_like_role(_),
  )
}

test "a name that reads as two roles is refused at the one that it's not in" {
  expect complaint_about("approvers: 1 head, A, F, G\nhead = 1 head, A\nheads = F, G")
    == `line 3: the approver "1 head" could be mistaken for this role, so rename one of them`
}

test "a role's own member may go by its title" {
  expect approvers("directors = Director, Deputy\napprove: director") == "Director"
}
