// Names in a role's list that are unlikely to be a new person's.
import random
import server/scenarios
import ../command
import ../offices { Office }
import ../rulebook
import ./outcomes { complaint }

test "a slip in a role's list gets no points" with scenarios {
  (rules, line, name) = each(
    ("部長 = 佐藤 一郎\n課長 = 佐藤一郎, 田中\napprove: 部長 and one 課長\n", 2, "佐藤一郎"),
    (
      "director = Sato\nmanagers = Tanaka, Ito\nseniors = the director, managers\napprove: two seniors\n",
      3,
      "the director",
    ),
    ("seniors = Sato, two managers\napprove: all seniors\n", 1, "two managers"),
    ("部長 = 佐藤\n課長 = 田中・伊藤・加藤\napprove: 部長 and all 課長\n", 2, "田中・伊藤・加藤"),
    (
      "approvers: Sato, Abe, Ono\ndeputies = Abe, Ono\nseniors = Sato, deputy\napprove: two seniors\n",
      3,
      "deputy",
    ),
  )
  run = command.run("", rules)
  expect run.exit_code == 2 and run.stdout == ""
  expect run.stderr.starts_with("approval-points: line {line}: \"{name}\" ")
  expect run.stderr.contains(`"approvers:" line`)
}

test "each kind of slip says how to mend it" {
  (slip, advice) = each(
    ("F; G", "looks like several people, so put commas between them"),
    ("the managers", "looks like a role, so write just an earlier role's exact name"),
    ("vandyke", `differs from "Van Dyke" only by spaces, so write them the same way`),
  )
  expect complaint("x = Van Dyke, {slip}")
    == "line 3: \"{slip}\" {advice}, or declare everyone in an \"approvers:\" line if the name is right"
}

test "a slip is refused in any file, and is a person only if it's declared" (seed: u32) {
  var rng = random.new(seed)
  for _ in 0..20 {
    office = offices.draw(edit rng)
    if office.impossible_line is not none { continue }

    person = office.names[rng.below(office.names.size)]
    slip = draw_slip(edit rng, person)
    if office.names.has(slip) { continue }

    expect_refused("{office.text}extras = {slip}\n", office.text.count("\n") + 1, slip)

    declared = "approvers: {person}, {slip}\nextras = {slip}, {person}\napprove: all extras"
    expect rulebook.parse(declared).names == [person, slip]
  }
}

test "a person is listed twice however the two spellings are spaced" {
  spellings: List<Text> = [
    "Ann Marie Lee",
    "annmarie lee",
    "ＡＮＮ ＭＡＲＩＥＬＥＥ",
    "AnnMarie\u{200b}Lee",
  ]
  first = each(spellings)
  second = each(spellings.filter(other => other != first))
  expect_refused("x = {first}, B, {second}\napprove: B", 1, second)
}

test "with a declaration, no misspelling is taken for a person" (seed: u32) {
  var rng = random.new(seed)
  for _ in 0..20 {
    office = offices.draw(edit rng)
    if office.impossible_line is not none or not office.is_declared { continue }

    var letters = office.names[rng.below(office.names.size)].char_list()
    letters[rng.below(letters.size)] = 'x'
    slip = letters.map(letter => "{letter}").join("")
    expect_refused("{office.text}extras = {slip}\n", office.text.count("\n") + 1, slip)
  }
}

test "a name that's only close to a slip is still a person" {
  name = each(
    "The",
    "All",
    "any",
    "Two",
    "2",
    "Theo Abe",
    "Allen Abe",
    "Anya Abe",
    "Tenma Abe",
    "2課 阿部",
    "a clerk",
    "Abe the younger",
    "Clerk 2",
    "Zero Abe",
    "0 Abe",
    "-1 Abe",
    "11 Abe",
    "eleven Abe",
    "1001 Abe",
    "Jean-Paul",
    "J. O'Neil",
    "Gal·la",
    "Van Dyk",
    "Dyke Van",
    "Van-Dyke",
  )
  expect rulebook.parse("x = Van Dyke, {name}\napprove: all x").names == ["Van Dyke", name]
}

test "a role whose title looks like a slip can still be included" {
  title = each("the board", "all hands", "2 floor", "総務・経理", "A/R", "VanDyke")
  book = rulebook.parse("{title} = Van Dyke, B\nx = {title}, C\napprove: all x")
  expect book.names == ["Van Dyke", "B", "C"] and book.policy.minimal_approved() == [0b111]
}

fn expect_refused(file: Str, line: Int, slip: Str) {
  book = rulebook.parse(file) catch e {
    expect e.message().starts_with("line {line}: \"{slip}\" ")
    expect e.message().contains(`"approvers:" line`)
    return
  }

  panic("a slip became an approver: {book.names}")
}

const separators: List<Text> = ["・", "･", " ・ ", ";", "; ", "；", "/", " / ", "\u{ff0f}"]

const amounts: List<Text> = [
  "the", "all", "any", "all of the", "any two", "one", "two of", "three", "four", "five", "six",
  "seven", "eight", "nine", "ten", "1", "2 of", "10", "02", "+2",
]

// Builds a slip from the mistake that a writer would make, so it's known to be nobody's name.
fn draw_slip(edit rng: random.Rng, person: Str) -> Text {
  slip = match rng.below(3) {
    0 => person + offices.pick(edit rng, separators) + offices.pick(edit rng, ["Mori", "森"])
    1 => offices.pick(edit rng, amounts) + offices.pick(edit rng, [" clerks", " 課長"])
    else => respaced(edit rng, person)
  }

  match rng.below(4) {
    0 => slip.upper_ascii()
    1 => slip.chars.map(c => "{full_width(c)}").join("")
    else => slip
  }
}

fn respaced(edit rng: random.Rng, name: Str) -> Text {
  if name.contains(" ") { return name.replace(" ", "") }

  var letters = name.char_list()
  letters.insert(rng.between(1, letters.size - 1), ' ')
  letters.map(letter => "{letter}").join("")
}

fn full_width(c: Char) -> Char {
  if c is not '!'..='~' { return c }
  Char.of(u32(Int(c) + 0xfee0)) else panic("each of these has a full-width form")
}
