// Reads how many of a role are asked for, as in "two", "2 of" or "all three".
import ../groups

pub type Amount = unstated | all | all_of(Int) | number(Int) | number_of(Int)

// Returns none if the amount doesn't fit a role of this size.
pub fn Amount.count_in(self, role_size: Int) -> Int? {
  match self {
    :unstated if role_size == 1 => 1
    :all => role_size
    :all_of(stated) if stated == role_size => stated
    :number(stated) | :number_of(stated) if 1 <= stated <= role_size => stated
    :unstated | :all_of(_) | :number(_) | :number_of(_) => none
  }
}

pub const max_amount_words = 3  // As in "all three of".

pub fn parse_amount(words: [Str]) -> Amount? {
  match words {
    [] => :unstated
    ["all"] | ["all", "of"] => :all
    ["all", number] | ["all", number, "of"] => :all_of(try parse_number(number))
    [number] => :number(try parse_number(number))
    [number, "of"] => :number_of(try parse_number(number))
    else => none
  }
}

const number_words: List<Text> = [
  "zero", "one", "two", "three", "four", "five", "six", "seven", "eight", "nine", "ten",
]

fn parse_number(word: Str) -> Int? {
  number_words.find_where(name => name == word) else word.to_int()
}

// No rule could count to 0 or 1001, so a name may begin with one of those.
pub fn begins_amount(word: Str) -> Bool {
  word is "the" | "all" | "any"
    or (parse_number(word) is some(count) and 1 <= count <= groups.max_people)
}
