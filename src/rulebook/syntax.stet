// Cuts a rules file into lines, and each line into its items, without looking up any name.
import unicode
import ./problems { Problem }
import ./spelling { Item, key_of, looks_blank, without_invisible }

pub type Items = List<Item> where it.size > 0

pub type Line =
  | blank
  | approvers(names: Items)
  | role(title: Item, members: Items)
  | rule(parts: Items)

pub fn lines_of(input: [u8]) -> List<[u8]> { input.split('\n').list() }

pub fn read_line(bytes: [u8]) -> Line {
  whole_line = bytes.trim().utf8() else fail Problem.not_utf8

  // Comments are checked too, or a stray kind of line break in one could hide the rule after it.
  if whole_line.chars.any(c => c != '\t' and c.is_unsafe_to_print()) {
    fail Problem.control_character
  }

  line = unicode.trim(without_comment(whole_line))
  if looks_blank(line) { return :blank }

  clauses = unicode.split_where(line, c => c is ':' | '：')
  if clauses is [label, parts] and key_of(label) == "approve" { return :rule(items_of(parts)) }

  sides = unicode.split_where(line, c => c is '=' | '＝')
  if clauses is [label, names] and key_of(label) == "approvers" and sides.size == 1 {
    return :approvers(names_in(names))
  }

  if clauses.size > 1 { fail Problem.unknown_form }

  [name, members] = sides else fail Problem.unknown_form
  title = Item(unicode.trim(name))
  if title.key == "approve" or title.key.contains(":") or items_of(name).size != 1 {
    fail Problem.bad_role_name(title.text)
  }

  :role(title, names_in(members))
}

// After other text, a "#" has to stand apart, or it may be meant as part of a name like "Clerk #1".
fn without_comment(line: Str) -> Str {
  [text, _, ..] = unicode.split_where(line, c => c is '#' | '＃') else return line
  visible = without_invisible(text)
  if unicode.trim(visible).is_empty() { return text }

  has_space_before = visible.chars.last() is some(c) and c.is_space()
  has_space_after = match without_invisible(line[text.size..]).chars.get(1) {
    some(next) => next.is_space()
    none => true
  }

  if not (has_space_before and has_space_after) { fail Problem.unclear_comment }

  text
}

// Only commas separate names, since an "and" may be meant as part of one.
fn names_in(list: Str) -> List<Item> {
  if split_at_commas(list).any(name => unicode.words(name).any(word => key_of(word) == "and")) {
    fail Problem.and_among_names
  }

  items_of(list)
}

// Splits a list at each comma, "and" or ", and".
fn items_of(list: Str) -> List<Item> {
  var items = List<Item>()
  for index, part in split_at_commas(list) {
    var words = unicode.words(part).filter(word => not looks_blank(word))
    if words.any(word => key_of(word) == "or") { fail Problem.uses_or }
    if index > 0 and words is [first, ..] and key_of(first) == "and" { _ = words.remove(0) }

    for item in words.split_where(word => key_of(word) == "and") {
      if item.is_empty() { fail Problem.empty_item }
      items.push(Item(item.join(" ")))
    }
  }

  items
}

fn split_at_commas(list: Str) -> List<Str> {
  unicode.split_where(list, c => c is ',' | '，' | '、' | '､')
}
