// What safe points give up, compared with the rules.
import ./groups { Group }
import ./points { Points }
import ./rulebook { Rulebook }

// An approved group that has nobody to spare, and yet doesn't pass.
pub data Shortfall {
  group: Group,
  line_number: Int,     // This is the first line that the group meets.
  others_like_it: Int,  // These differ from it only by swapping interchangeable people.
  to_add: Group,
}

// Lists the numbers of the lines that work as written: every group that meets one of them passes.
pub fn working_lines(book: Rulebook, found: Points) -> List<Int> {
  short = book.policy.approved().filter(group => not found.passes(group))
  book.rules
    .filter(rule => not short.any(group => rule.quorum.is_met_by(group)))
    .map(rule => rule.line_number)
}

// Of groups that are alike, only the first is listed.
pub fn shortfalls(book: Rulebook, found: Points) -> List<Shortfall> {
  classes = book.policy.classes()
  short = groups.in_order(book.policy.minimal_approved().filter(group => not found.passes(group)))
  var rows = List<Shortfall>()
  for group in short {
    if rows.any(row => are_alike(classes, row.group, group)) { continue }
    rows.push(Shortfall {
      group,
      line_number: first_line_met(book, group),
      others_like_it: short.count(other => other != group and are_alike(classes, group, other)),
      to_add: fewest_to_add(book, found, group),
    })
  }

  rows
}

fn are_alike(classes: [Group], a: Group, b: Group) -> Bool {
  classes.all(class => groups.size(a & class) == groups.size(b & class))
}

fn first_line_met(book: Rulebook, group: Group) -> Int {
  rule = book.rules.first_where(rule => rule.quorum.is_met_by(group))
    else panic("an approved group meets some line")
  rule.line_number
}

// Takes those with the most points, and then those listed earlier, until the group passes.
fn fewest_to_add(book: Rulebook, found: Points, group: Group) -> Group {
  var added: Group = 0
  for person in book.policy.people().sorted_by(person => -found.weights[person]) {
    if not groups.has(group, person) { added |= groups.only(person) }
    if found.passes(group | added) { return added }
  }

  panic("everyone together passes")
}

// The people whose consent matters under the rules, but who get zero points.
pub fn silenced(book: Rulebook, found: Points) -> Group {
  book.policy.people_where(person => book.policy.matters(person) and found.weights[person] == 0)
}
