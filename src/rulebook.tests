// Tests of a file as a whole. Those of each rule for writing one are in rulebook/.
import ./rulebook/outcomes { approvers, staff }

test "any one rule is enough" {
  expect approvers("{staff}approve: A and B\napprove: E\napprove: E and C") == "AB E"
}

test "a file needs a rule" {
  expect parse(each("", staff, "approvers: A")) fails :no_rules
}

test "a damaged file is refused, or gives a policy that the solvers accept" (at: u8, byte: u8?) {
  var input = concat([staff, "top = directors, C # all\napprove: all 3 top and 1 manager, E\n"])
  index = Int(at) % input.size
  if byte is some(changed) { input[index] = changed } else { input.truncate(index) }
  book = parse(input) catch _ { return }
  expect not book.policy.approves(0) and book.policy.approves(book.policy.group_count() - 1)
}

test "a rule's line number counts blank lines, comments and roles" {
  book = parse("# rules\n\nx = A, B\r\napprove: A\n\ny = C\napprove: B and y  # rare\napprove: A\n")
  expect book.rules.map(rule => rule.line_number) == [4, 7, 8]
  expect book.rules.map(rule => rule.quorum.is_met_by(0b110)) == [false, true, false]
}
