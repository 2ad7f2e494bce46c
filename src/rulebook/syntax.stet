// Cuts a rules file into lines, and each line into its items, without looking up any name.
import unicode
import ./problems { Problem }
import ./spelling { Item, key_of, looks_blank, without_invisible }

pub type Items = List<Item> where it.size > 0

pub type Line =
  | blank
  | approvers(names: Items)
  | role(title: Item, members: Items)
  | rule(phrases: Items)

pub fn lines_of(input: [u8]) -> List<[u8]> { input.split('\n').list() }

pub fn read_line(bytes: [u8]) -> Line {
  whole_line = bytes.trim().utf8() else fail Problem.not_utf8

  // Comments are checked too, or a stray kind of line break in one could hide the rule after it.
  if whole_line.chars.any(c => c != '\t' and c.is_unsafe_to_print()) {
    fail Problem.control_character
  }

  line = unicode.trim(without_comment(whole_line))
  if looks_blank(line) { return :blank }

  clauses = unicode.split_where(line, c => c is ':' | '：')
  if clauses is [label, phrases] and key_of(label) == "approve" {
    return :rule(phrases_in(phrases))
  }

  sides = unicode.split_where(line, c => c is '=' | '＝')
  if clauses is [label, names] and key_of(label) == "approvers" and sides.size == 1 {
    return :approvers(names_in(names))
  }

  if clauses.size > 1 { fail Problem.unknown_form }

  [name, members] = sides else fail Problem.unknown_form
  title = Item(unicode.trim(name))
  if title.key == "approve" or title.key.contains(":") or phrases_in(name).size != 1 {
    fail Problem.bad_role_name(title.text)
  }

  :role(title, names_in(members))
}

// After other text, a "#" has to stand apart, or it may be meant as part of a name like "Clerk #1".
fn without_comment(line: Str) -> Str {
  [text, _, ..] = unicode.split_where(line, c => c is '#' | '＃') else return line
  visible = without_invisible(text)
  if unicode.trim(visible).is_empty() { return text }

  has_space_before = visible.chars.last() is some(c) and c.is_space()
  has_space_after = match without_invisible(line[text.size..]).chars.get(1) {
    some(next) => next.is_space()
    none => true
  }

  if not (has_space_before and has_space_after) { fail Problem.unclear_comment }

  text
}

// Only commas separate names, since an "and" may be meant as part of one.
fn names_in(list: Str) -> List<Item> {
  entries = entries_in(list)
  if entries.any(words => words.any(word => word.key == "and")) { fail Problem.and_among_names }

  entries.map(words => {
    check_for_or(words)
    item_of(words)
  })
}

// Phrases are separated by a comma, "and" or ", and".
fn phrases_in(list: Str) -> List<Item> {
  var phrases = List<Item>()
  for index, words in entries_in(list) {
    check_for_or(words)
    start = if index > 0 and words.first()?.key == "and" { 1 } else { 0 }
    for phrase in words[start..].split_where(word => word.key == "and") {
      phrases.push(item_of(phrase))
    }
  }

  phrases
}

// Splits a list at its commas, and each entry into its visible words.
fn entries_in(list: Str) -> List<List<Item>> {
  unicode.split_where(list, c => c is ',' | '，' | '、' | '､').map(entry => {
    unicode.words(entry).map(word => Item(word)).filter(word => not word.key.is_empty())
  })
}

fn check_for_or(words: [Item]) {
  if words.any(word => word.key == "or") { fail Problem.uses_or }
}

fn item_of(words: [Item]) -> Item {
  if words.is_empty() { fail Problem.empty_item }

  Item(words.map(word => word.text).join(" "))
}
