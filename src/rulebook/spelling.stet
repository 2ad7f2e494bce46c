// Decides which spellings are the same name.
import unicode

// A word, a name or a phrase. It's printed as its `text`, and compared by its `key`.
pub data Item { text: Text, key: Text }

pub fn Item.new(text: Str) -> Item { Item { text, key: key_of(text) } }

// Names are compared without regard to case, spacing, full-width and half-width forms, or the
// invisible characters that come with pasted text.
pub fn key_of(name: Str) -> Text {
  unicode.words(unicode.name_key(unicode.nfkc(without_invisible(name)))).join(" ")
}

pub fn without_invisible(text: Str) -> Text {
  unicode.split_where(text, c => unicode.is_default_ignorable(c)).join("")
}

pub fn looks_blank(text: Str) -> Bool { key_of(text).is_empty() }
