// Parts of a rule that could refer to more than one role or person.
import server/scenarios
import ../command { exact, expect_answer, refusal }
import ../groups { Group }
import ../rulebook
import ./outcomes { approvers }

test "a part that could mean two things is refused" with scenarios {
  (text, part) = each(
    ("director = A\ndirectors = B, C\napprove: one director", "one director"),
    ("manager = A\n\napprove: all managers\nmanagers = B, C", "all managers"),
    ("section heads = A, B\n1 section head = C\napprove: 1 section head", "1 section head"),
    ("approvers: one manager, A\nmanagers = one manager, A\napprove: one manager", "one manager"),
  )
  message = "\"{part}\" could mean more than one role or person, so rename one of them"
  expect_answer("", text, refusal("line 3: {message}"))
}

test "a look-alike role doesn't approve in place of a later one" with scenarios {
  (rules, line, part) = each(
    (
      "approvers: Sato, Tanaka, Ito, Kato\nmanager = Sato\napprove: managers\nmanagers = Tanaka, Ito, Kato\n",
      3,
      "managers",
    ),
    (
      "manager = Tanaka, Ito, Kato\napprove: all three managers\nmanagers = Abe, Ono\n",
      2,
      "all three managers",
    ),
  )
  message = "\"{part}\" names the role \"managers\" but would be read as \"manager\", "
    + "so rename one of them, and define each above the lines that use it"
  expect_answer("", rules, refusal("line {line}: {message}"))
}

test "an exact title isn't passed over for a look-alike, even if both are above the line" {
  rules = "of head = A, B\nheads = C\napprove: 2 of heads"
  expect rulebook.parse(rules) fails :bad_line(
    3,
    :takes_lookalike("2 of heads", "heads", "of head"),
  )
}

test "a look-alike does no harm if it has the same people, or isn't the one that's named" {
  expect approvers("manager = A, B\napprove: all managers\nmanagers = B, A") == "AB"
  expect approvers("manager = A\napprove: manager\nmanagers = B, C") == "A"
  expect approvers("floor = A\n2 floor = B\napprove: 2 floor") == "B"
}

test "a look-alike with the same people gets its points" with scenarios {
  rules = """
    manager = Sato, Ito
    auditor = Mori
    approve: all two of managers and auditor
    managers = Ito, Sato
    """
  expected = """
    Interchangeable approvers:
      Sato, Ito, Mori

    These points approve exactly the same groups as the rules.

      Approver        Points
      Sato                 1
      Ito                  1
      Mori                 1
      Needed to pass       3

    """
  expect_answer("", rules, exact(expected))
}

// The tests below write out every way to spell every part of a rule, so they know all that a part
// could mean without having to read one.

data Role { title: Text, members: List<Text>, group: Group }
data Meaning { count: Int, among: Group }

const titles: List<Text> = ["head", "heads", "1 head", "2 heads", "all heads", "of heads"]

test "a part is accepted only if it has one meaning, wherever the roles are defined" {
  set_time_limit(120s)
  first_name = each("A", "head", "1 head")
  first_members = [first_name, "B"].first_items(each(1, 2)).map(name => Text(name))
  first = Role { title: each(titles), members: first_members, group: (1 << first_members.size) - 1 }
  second_members = ["C", "D"].first_items(each(1, 2)).map(name => Text(name))
  second = Role {
    title: each(titles),
    members: second_members,
    group: ((1 << second_members.size) - 1) << first_members.size,
  }

  // A name that begins with a count has to be declared.
  everyone = (first.members + second.members).join(", ")
  top = if first_name == "1 head" { "approvers: {everyone}\n{first.line()}" } else { first.line() }

  // Some of these names clash whatever the rule is.
  _ = rulebook.parse("{top}{second.line()}approve: C") catch _ { return }

  var meanings = Map<Text, Set<Meaning>>()
  meanings[first_name] = Set.of([Meaning { count: 1, among: 1 }])
  for role in [first, second] {
    for (part, meaning) in role.spellings() { meanings.get_or_insert(part, Set()).add(meaning) }
  }

  for part, possible in meanings {
    rule = "approve: {part}\n"
    check(top + second.line() + rule, possible, is_plain(part, [first, second]))
    names_later_role = part.cut(' ').1 == second.title
    check(top + rule + second.line(), possible, is_plain(part, [first]) and not names_later_role)
  }
}

fn check(text: Str, possible: Set<Meaning>, is_plain_part: Bool) {
  book = rulebook.parse(text) catch _ {
    expect possible.size > 1 or not is_plain_part
    return
  }

  [meaning] = possible.keys() else panic("this was guessed at: {text}")
  for group in 0..book.policy.group_count() {
    expect book.policy.approves(group) == (groups.size(group & meaning.among) >= meaning.count)
  }
}

const any_amounts: List<Text> = [
  "", "1 ", "2 ", "2 of ", "all ", "all of ", "all 1 ", "all 2 ", "all 2 of ",
]

test "a part with a role's exact title never takes a look-alike, whether or not its count fits" {
  set_time_limit(120s)
  first = role_of(each(titles + ["2 head", "of head"]), each(0b0001, 0b0011))
  second = role_of(each(titles), each(0b0001, 0b0011, 0b0100, 0b1100))
  for amount in any_amounts {
    part = amount + second.title
    for roles in [[first, second], [second, first]] {
      for count_above in 1..=2 {
        check_people_taken(roles[..count_above], part, roles[count_above..])
      }
    }
  }
}

fn check_people_taken(above: [Role], part: Str, below: [Role]) {
  lines = above.map(role => role.line()) + ["approve: {part}\n"] + below.map(role => role.line())
  book = rulebook.parse("approvers: P0, P1, P2, P3\n" + lines.join("")) catch _ { return }
  taken = 0b1111 & ~book.policy.bystanders()

  // "2 heads" may have the exact titles of two roles, and then only one of them can be taken.
  expect (copy above + copy below).any(role => role.is_named_in(part) and role.group == taken)
  expect below.all(role => not role.is_named_in(part) or role.group == taken)
}

fn role_of(title: Str, group: Group) -> Role {
  Role { title, members: groups.members(group).map(person => "P{person}"), group }
}

fn Role.is_named_in(self, part: Str) -> Bool { any_amounts.any(amount => amount + @title == part) }

fn Role.line(self) -> Text { "{@title} = {@members.join(", ")}\n" }

// A part that gives a number, "of" and an exact title may be refused only for a second meaning,
// unless it also reads as too many of a role such as "of heads".
fn is_plain(part: Str, above: [Role]) -> Bool {
  (number, rest) = part.cut(' ')
  count = number.to_int() else return false
  above.any(role => rest == "of {role.title}" and count <= role.members.size)
    and not above.any(
      role => rest?.trim_suffix("s") == role.title.trim_suffix("s") and count > role.members.size
    )
}

fn Role.spellings(self) -> List<(Text, Meaning)> {
  var found = List<(Text, Meaning)>()
  singular = @title.trim_suffix("s")
  for count in 1..=@members.size {
    var amounts: List<Text> = ["{count} ", "{count} of "]
    if count == @members.size {
      amounts += ["all ", "all of ", "all {count} ", "all {count} of "]
    }

    if @members.size == 1 { amounts.push("") }
    for amount in amounts {
      for ending in ["", "s"] {
        found.push(("{amount}{singular}{ending}", Meaning { count, among: @group }))
      }
    }
  }

  found
}
