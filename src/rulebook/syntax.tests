import server/scenarios
import ../command { expect_answer, refusal }
import ../rulebook
import ./outcomes { complaint }

test "each mistake in the form of a line is refused, with its number" {
  (line, message) = each(
    ("aprove: A", `expected "ROLE = NAME, NAME" or "approve: WHO and WHO"`),
    ("A and B", `expected "ROLE = NAME, NAME" or "approve: WHO and WHO"`),
    ("x = A, B approve: A approve: B", `expected "ROLE = NAME, NAME" or "approve: WHO and WHO"`),
    ("approve = A, B", `"approve" can't be the name of a role`),
    ("x, y = A", `"x, y" can't be the name of a role`),
    ("x and y = A", `"x and y" can't be the name of a role`),
    ("x = Ito, and Kato", `instead of "and", use a comma between people, or "&" within a name`),
    ("approve:", "a name is missing"),
    ("approve: A and", "a name is missing"),
    ("x = A,, B", "a name is missing"),
    ("approve: A and B or C", `instead of "or", give each alternative its own "approve:" line`),
    ("x = \u{1b}[31m", "this has a control character in it"),
    ("# note\rapprove: A", "this has a control character in it"),
  )
  expect complaint(line) == "line 3: {message}"
}

test "Shift JIS is refused" {
  expect complaint([0x8d, 0xb2]) == "line 3: this isn't UTF-8 text"
}

test "a title that holds \"and\" doesn't become two people" with scenarios {
  rules = """
    approvers: Sales and Marketing Head, Finance Head, Legal Head
    heads = Sales and Marketing Head, Finance Head, Legal Head
    approve: two heads
    """
  message = `instead of "and", use a comma between people, or "&" within a name`
  expect_answer("", rules, refusal("line 1: {message}"))
}

const joining_words: List<Text> = ["and", "AND", "ａｎｄ", "an\u{200b}d"]
const name_words: List<Text> = ["Sales", "&", "Anderson", "Rand", "R-and-D", "および"]

test "what stands between commas is one person, unless it's refused for the word \"and\"" {
  words = List.filled_by(each(1..=3), _ => Text(each(joining_words + name_words)))
  name = words.join(" ")
  names: List<Text> = if each(false, true) { [name, "Ito"] } else { ["Ito", name] }
  for start in ["approvers:", "heads ="] {
    file = "{start} {names.join(", ")}\napprove: Ito"
    book = rulebook.parse(file) catch e {
      expect words.any(word => joining_words.has(word))
      expect e.message().starts_with(`line 1: instead of "and", `)
      continue
    }

    expect book.names == names and not words.any(word => joining_words.has(word))
  }
}
