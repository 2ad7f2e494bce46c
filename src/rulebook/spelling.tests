import random
import server/scenarios
import ../command
import ../offices
import ../rulebook
import ./outcomes { approvers, complaint }

test "comments, case and Windows files make no difference" {
  expect approvers("\u{feff}# staff\r\nHeads = Ito\r\n\r\nAPPROVE:\tito  # alone\r\n") == "Ito"
}

test "Japanese names and full-width characters are read" {
  expect approvers("部長＝佐藤　一郎、鈴木，髙橋\napprove：佐藤 一郎、１　部長")
    == "佐藤 一郎鈴木 佐藤 一郎髙橋"
  expect approvers("課長＝ｻﾄｳ､Ito　＃　、Kato\napprove: サトウ\napprove: all 課長") == "ｻﾄｳ"
  expect approvers("課長＝ｻﾄｳ､Ito　＃　、Kato\napprove: all 課長") == "ｻﾄｳIto"
}

test "names are printed as they were first written" with scenarios {
  rules = """
    approvers：Sato、Tanaka、Ito、Kato
    director＝Sato
    managers＝Tanaka、Ito、Kato
    seniors＝director、managers
    approve：ITO and ２ seniors
    """
  expected = """
    Interchangeable approvers:
      Sato, Tanaka, Kato

    These points approve exactly the same groups as the rules.

      Approver        Points
      Sato                 1
      Tanaka               1
      Ito                  2
      Kato                 1
      Needed to pass       4

    """
  expect command.run("-", "{rules}\n".replace("\n", "\r\n")) == command.exact(expected)
}

test "an invisible character doesn't make a second person" {
  expect approvers("x = Sato, Ono\ny = Sato\u{200b}, Ito\napprove: 1 x and 1 y")
    == "SatoOno SatoIto OnoIto"
}

test "a byte-order mark where two files were joined doesn't hide a role" {
  expect approvers("x = A\n\u{feff}y = B, C\nboth = x, y\napprove: all both") == "ABC"
}

test "an invisible character isn't a name" {
  expect complaint(each("x = A, \u{200b}", "\u{200b} = A")) == "line 3: a name is missing"
}

// Zero-width spaces and joiners, a byte-order mark, a soft hyphen, variation selectors and a
// filler.
const invisible = "\u{200b}\u{200c}\u{200d}\u{2060}\u{feff}\u{ad}\u{fe00}\u{e0100}\u{3164}"

test "a drawn file means the same with invisible characters anywhere in it" (seed: u32) {
  var rng = random.new(seed)
  for _ in 0..5 {
    office = offices.draw(edit rng)
    pasted = with_invisible_marks(office.text, edit rng)
    if office.impossible_line is some(line) {
      expect rulebook.parse(pasted) fails :bad_line(number, :too_few_people) and number == line
      continue
    }

    book = rulebook.parse(pasted)
    expect book.names.map(name => without_invisible_marks(name)) == office.names
    for group, is_approved in office.verdicts() {
      expect book.policy.approves(group) == is_approved
    }
  }
}

fn with_invisible_marks(text: Str, edit rng: random.Rng) -> Text {
  marks = invisible.char_list()
  var marked = ""
  for c in text.chars {
    // CR LF is a single line break, so it has no inside.
    if not marked.ends_with("\r") and rng.chance(0.1) {
      marked.push_char(marks[rng.below(marks.size)])
    }

    marked.push_char(c)
  }

  marked
}

fn without_invisible_marks(text: Str) -> Text {
  marks = invisible.char_list()
  unicode.split_where(text, c => marks.has(c)).join("")
}
