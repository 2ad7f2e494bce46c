import random
import ./offices
import ./rulebook/outcomes { approvers, complaint, complaint_about, staff }

test "any one rule is enough" {
  expect approvers("{staff}approve: A and B\napprove: E\napprove: E and C") == "AB E"
}

test "a role can include other roles, and a role of one needs no count" {
  expect approvers("{staff}senior staff = directors, C\napprove: 2 senior staff") == "AB AC BC"
  expect approvers("president = P\napprove: president") == "P"
  expect approvers("floor = A, B\n2 floor = C, D\napprove: 1 of 2 floor") == "C D"
}

test "comments, case and Windows files make no difference" {
  expect approvers("\u{feff}# staff\r\nHeads = Ito\r\n\r\nAPPROVE:\tito  # alone\r\n") == "Ito"
}

test "Japanese names and full-width characters are read" {
  expect approvers("部長＝佐藤　一郎、鈴木，髙橋\napprove：佐藤 一郎、１　部長")
    == "佐藤 一郎鈴木 佐藤 一郎髙橋"
  expect approvers("課長＝ｻﾄｳ､Ito　＃　、Kato\napprove: サトウ\napprove: all 課長") == "ｻﾄｳ"
  expect approvers("課長＝ｻﾄｳ､Ito　＃　、Kato\napprove: all 課長") == "ｻﾄｳIto"
}

test "an invisible character doesn't make a second person" {
  expect approvers("x = Sato, Ono\ny = Sato\u{200b}, Ito\napprove: 1 x and 1 y")
    == "SatoOno SatoIto OnoIto"
}

test "a byte-order mark where two files were joined doesn't hide a role" {
  expect approvers("x = A\n\u{feff}y = B, C\nboth = x, y\napprove: all both") == "ABC"
}

test "an invisible character isn't a name" {
  expect complaint(each("x = A, \u{200b}", "\u{200b} = A")) == "line 3: a name is missing"
}

// Zero-width spaces and joiners, a byte-order mark, a soft hyphen, variation selectors and a
// filler.
const invisible = "\u{200b}\u{200c}\u{200d}\u{2060}\u{feff}\u{ad}\u{fe00}\u{e0100}\u{3164}"

test "a drawn file means the same with invisible characters anywhere in it" (seed: u32) {
  var rng = random.new(seed)
  for _ in 0..5 {
    office = offices.draw(edit rng)
    pasted = with_invisible_marks(office.text, edit rng)
    if office.impossible_line is some(line) {
      expect parse(pasted) fails :bad_line(number, :too_few_people) and number == line
      continue
    }

    book = parse(pasted)
    expect book.names.map(name => without_invisible_marks(name)) == office.names
    for group, is_approved in office.verdicts() {
      expect book.policy.approves(group) == is_approved
    }
  }
}

fn with_invisible_marks(text: Str, edit rng: random.Rng) -> Text {
  marks = invisible.char_list()
  var marked = ""
  for c in text.chars {
    // CR LF is a single line break, so it has no inside.
    if not marked.ends_with("\r") and rng.chance(0.1) {
      marked.push_char(marks[rng.below(marks.size)])
    }

    marked.push_char(c)
  }

  marked
}

fn without_invisible_marks(text: Str) -> Text {
  marks = invisible.char_list()
  unicode.split_where(text, c => marks.has(c)).join("")
}

test "declared approvers keep their order and spelling, and need no role" {
  text = "# staff\n\napprovers: C, b, Ａ, D\nx = A, B\napprove: 1 x and c"
  expect parse(text).names == ["C", "b", "Ａ", "D"]
  expect approvers(text) == "Cb CＡ"
  expect approvers("approvers: A, B\napprove: B") == "B"
}

test "a role can be called approvers" {
  expect approvers(each("", "approvers: A, B\n") + "approvers = A, B\napprove: 2 approvers") == "AB"
}

const lines_using_approvers: List<Text> = [
  "approve: 2 of approvers",
  "approve: A and one APPROVER",
  "x = C, ａｐｐｒｏｖｅｒｓ",
]

// Each of these has the role's name or its people, without using it.
const lines_near_approvers: List<Text> = [
  "# approve: all approvers",
  "approve: A, Approver",
  "same = A, Approver\napprove: all same",
  "chief approvers = A\napprove: all chief approvers",
  "approve: one chief approver",
]

test "a role called approvers is refused exactly when no later line uses it" {
  start = each("approvers =", "Approvers=", "ａｐｐｒｏｖｅｒｓ＝", "approvers\u{200b} =")
  lines = lines_using_approvers + lines_near_approvers
  first = each(lines)
  second = each(lines.filter(line => line != first))
  file = "chief approver = A\napprove: A\n{start} A, Approver\n{first}\n{second}"
  if lines_using_approvers.has(first) or lines_using_approvers.has(second) {
    expect complaint_about(file) == "accepted"
  } else {
    expect complaint_about(file).starts_with(`line 3: no later line uses the role "approvers"`)
  }
}

test "using a look-alike of the role approvers doesn't count, even if it has the same people" {
  rest = each("\napprovers = A\napprove: approver", "approve: approvers\napprovers = A")
  expect complaint_about("approver = A\n{rest}").starts_with("line 3: no later line uses")
}

test "approvers are declared once, above every role and rule" {
  above = each("approvers: A\n", "\nx = A", "x = A\napprove: A", "approvers: A\napprove: A")
  expect complaint_about("{above}\napprovers: {each("A", "B")}\napprove: A")
    == `line 3: there can be only one "approvers:" line, above every role and rule`
}

test "a declaration is refused for the same mistakes as a role's list" {
  list = each(
    "",
    "A,, B",
    "A or B",
    "Sato, ＳＡＴＯ",
    "A, B, C, D, E, F, G, H, I, J, K",
    "x = A",
    "x: A",
  )
  expect complaint_about("approvers: {list}").starts_with("line 1: ")
  expect complaint_about("approvers: {list}") == complaint_about("staff = {list}")
}

test "once approvers are declared, a role lists only them and earlier roles" {
  (line, message) = each(
    (
      "seniors = Sato, deputy",
      `"deputy" isn't in the "approvers:" line, or a role from the lines above`,
    ),
    ("x = y\ny = Abe", `"y" isn't in the "approvers:" line, or a role from the lines above`),
    ("x = all deputies", `instead of "all deputies", write just the role's exact name`),
    ("Sato = Abe", `"Sato" is already a person or a role`),
    ("heads = Abe", `the approver "Head" could be mistaken for this role, so rename one of them`),
    ("approve: Ito", `"Ito" names no person or role from the lines above`),
  )
  expect complaint_about("approvers: Sato, Abe, Ono, Head\ndeputies = Abe, Ono\n{line}")
    == "line 3: {message}"
}

test "a file needs a rule" {
  expect parse(each("", staff, "approvers: A")) fails :no_rules
}

test "each mistake is refused, with its line" {
  (line, message) = each(
    ("aprove: A", `expected "ROLE = NAME, NAME" or "approve: WHO and WHO"`),
    ("A and B", `expected "ROLE = NAME, NAME" or "approve: WHO and WHO"`),
    ("x = A, B approve: A approve: B", `expected "ROLE = NAME, NAME" or "approve: WHO and WHO"`),
    ("approve = A, B", `"approve" can't be the name of a role`),
    ("x, y = A", `"x, y" can't be the name of a role`),
    ("x and y = A", `"x and y" can't be the name of a role`),
    ("x = Ito, and Kato", `instead of "and", use a comma between people, or "&" within a name`),
    ("approve:", "a name is missing"),
    ("approve: A and", "a name is missing"),
    ("x = A,, B", "a name is missing"),
    ("approve: A and B or C", `instead of "or", give each alternative its own "approve:" line`),
    ("Managers = F", `"Managers" is already a person or a role`),
    ("x = x", `"x" is already a person or a role`),
    ("x = Sato, sato", `"sato" is listed twice, and two people can't share a name`),
    ("x = director", `instead of "director", write just the role's exact name`),
    ("x = all managers", `instead of "all managers", write just the role's exact name`),
    ("x = F, G, H, I, J, K", `"K" is past the limit of 10 approvers`),
    ("x = \u{1b}[31m", "this has a control character in it"),
    ("# note\rapprove: A", "this has a control character in it"),
  )
  expect complaint(line) == "line 3: {message}"
}

test "a role that's used above its own line isn't taken for a person" {
  early = each("auditor", "0 auditors", "12 auditors")
  expect complaint("x = {early}, A\nauditors = F, G\napprove: {early}")
    == "line 4: \"{early}\" was read as a person, so define this role above the lines that use it"
}

test "a count of a role further down isn't taken for a person, even if it's declared" {
  early = each("2 auditors", "all auditors")
  rules = "x = {early}, A\nauditors = F, G\napprove: {early}"
  expect parse(rules) fails :bad_line(1, :slip(name, :has_amount)) and name == early
  expect parse("approvers: {early}, A, F, G\n{rules}") fails :bad_line(3, :declared_like_role(_))
}

test "a name that reads as two roles is refused at the one that it's not in" {
  expect complaint_about("approvers: 1 head, A, F, G\nhead = 1 head, A\nheads = F, G")
    == `line 3: the approver "1 head" could be mistaken for this role, so rename one of them`
}

test "a role's own member may go by its title" {
  expect approvers("directors = Director, Deputy\napprove: director") == "Director"
}

test "Shift JIS is refused" {
  expect complaint([0x8d, 0xb2]) == "line 3: this isn't UTF-8 text"
}

test "a damaged file is refused, or gives a policy that the solvers accept" (at: u8, byte: u8?) {
  var input = concat([staff, "top = directors, C # all\napprove: all 3 top and 1 manager, E\n"])
  index = Int(at) % input.size
  if byte is some(changed) { input[index] = changed } else { input.truncate(index) }
  book = parse(input) catch _ { return }
  expect not book.policy.approves(0) and book.policy.approves(book.policy.group_count() - 1)
}

test "a rule's line number counts blank lines, comments and roles" {
  book = parse("# rules\n\nx = A, B\r\napprove: A\n\ny = C\napprove: B and y  # rare\napprove: A\n")
  expect book.rules.map(rule => rule.line_number) == [4, 7, 8]
  expect book.rules.map(rule => rule.quorum.is_met_by(0b110)) == [false, true, false]
}
