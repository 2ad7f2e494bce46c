// Text may be dropped from a line only where its writer plainly meant a comment.
import random
import server/scenarios
import ../command { expect_answer, refusal }
import ../offices
import ../rulebook

// Some have an invisible character, which counts for nothing.
const spaces: List<Text> = [" ", "\t", "\u{a0}", "\u{2003}", "\u{3000}", "\u{200b} \u{200b}"]
const nothings: List<Text> = ["", "\u{200b}", "\u{feff}"]
const marks: List<Text> = ["#", "＃"]

test "a mark with spaces on both sides, or at the end, begins a comment" {
  start = "x = A, B{each(spaces)}"
  rest = each(spaces.map(space => "{space}#1, C") + nothings + ["\r"])
  expect outcome("{start}{each(marks)}{rest}\napprove: all x") == outcome("{start}\napprove: all x")
}

test "a line that begins with a mark is a comment, whatever follows" {
  line = each(spaces + nothings) + each(marks) + each("", "approve: B", "## x", " Clerk #1")
  expect outcome("x = A, B\n{line}\napprove: A") == outcome("x = A, B\napprove: A")
}

test "a # in a name doesn't cut the line short" with scenarios {
  message = `line 1: to begin a comment, put a space on each side of "#", which no name can hold`
  expect_answer("", "clerks = Clerk #1, Clerk #2\napprove: all clerks\n", refusal(message))
}

test "a mark that touches other text is refused, in each kind of line" {
  start = each("approvers: A", "x = A", "x", "approve: A")
  gap = each(nothings)
  mark = each(marks)
  rest =
    each("{gap}{mark}", "{gap}{mark} B", " {mark}{gap}B", " {mark}{gap}{mark} B", "{mark}B # note")
  expect is_refusal_of_mark(outcome("# staff\n{start}{rest}\napprove: A"), 2)
}

test "a mark anywhere in a drawn file is refused, or drops only a plain comment" (seed: u32) {
  var rng = random.new(seed)
  for _ in 0..20 {
    var lines = offices.draw(edit rng).text.lines().map(line => Text(line.cut_text(" # ").0))
    at = rng.below(lines.size)
    letters = lines[at].chars.map(letter => "{letter}")
    place = rng.below(letters.size + 1)
    before = letters[..place].join("")
    after = offices.pick(edit rng, ["", " "]) + letters[place..].join("")

    lines[at] = before + offices.pick(edit rng, marks) + after
    marked = outcome(lines.join("\n"))
    if before == "" or (before.ends_with(" ") and (after == "" or after.starts_with(" "))) {
      lines[at] = before
      expect marked == outcome(lines.join("\n"))
    } else {
      expect is_refusal_of_mark(marked, at + 1)
    }
  }
}

// Returns a file's people and its smallest approving groups, or else why it's refused.
fn outcome(file: Str) -> Text {
  book = rulebook.parse(file) catch e { return e.message() }
  "{book.names} {book.policy.minimal_approved()}"
}

fn is_refusal_of_mark(message: Str, line: Int) -> Bool {
  message.starts_with("line {line}: to begin a comment, ")
}
