// Puts what the reader makes of a file into text that a test can compare.
import ../rulebook { parse }
import ../groups

pub const staff = "directors = A, B\nmanagers = C, D, E\n"

// Lists the smallest approving groups, each as its members' names run together.
pub fn approvers(text: Str) -> Text {
  book = parse(text)
  teams = book.policy.minimal_approved().map(group => {
    groups.members(group).map(person => book.names[person]).join("")
  })

  teams.join(" ")
}

// Returns the message for a line that follows the two lines of staff.
pub fn complaint(line: [u8]) -> Text { complaint_about(concat([staff, line])) }

pub fn complaint_about(file: [u8]) -> Text {
  _ = parse(file) catch e { return e.message() }
  "accepted"
}
