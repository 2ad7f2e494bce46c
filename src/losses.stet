// What safe points give up, compared with the rules.
part proofs/shortfall

import ./groups { Group, Person, is_within }
import ./points { Points, is_safe, reaches_total, score }
import ./policy { Policy, has_a_say, is_minimal }
import ./quorum { can_fill }
import ./rulebook { Rule, Rulebook }

// An approved group that has nobody to spare, and yet doesn't pass.
pub data Shortfall {
  group: Group,
  line_number: Int,     // This is the first line that the group meets.
  others_like_it: Int,  // These differ from it only by swapping interchangeable people.
  to_add: Group,
}

spec fn works_as_written(rule: Rule, policy: Policy, found: Points) -> Bool {
  every group in 0..policy.group_count() {
    if can_fill(rule.quorum.needs, group) { reaches_total(found, group) }
  }
}

pub fn working_lines(book: Rulebook, found: Points) -> List<Int> {
  claim every number: Int {
    result.has(number) == any rule in book.rules {
      rule.line_number == number and works_as_written(rule, book.policy, found)
    }
  }

  short = book.policy.approved().filter(group => not found.passes(group))
  prove every group: Group {
    short.has(group)
      == (group < book.policy.group_count()
        and book.policy.approves(group)
        and not reaches_total(found, group))
  }

  var numbers = List<Int>()
  for rule in book.rules {
    works = not short.any(group => rule.quorum.is_met_by(group))
    prove works == works_as_written(rule, book.policy, found)
    if works { numbers.push(rule.line_number) }
  }

  numbers
}

// Of groups that are alike, only the first is listed.
pub fn shortfalls(book: Rulebook, found: Points) -> List<Shortfall> {
  proved require is_safe(found, book.policy)
  claim every row in result { is_true_row(row, book, found) }

  // Nothing is lost silently.
  claim every group in 0..book.policy.group_count() {
    if book.policy.approves(group) and not reaches_total(found, group) {
      any part: Group {
        is_within(part, group) and is_listed(part, result, book.policy)
      }
    }
  }

  classes = book.policy.classes()
  short = groups.in_order(book.policy.minimal_approved().filter(group => not found.passes(group)))
  var rows = List<Shortfall>()
  for at, group in short {
    invariant every row in rows { is_true_row(row, book, found) }
    invariant every earlier in short[..at] { is_listed(earlier, rows, book.policy) }

    if rows.any(row => are_alike(classes, row.group, group)) { continue }
    rows.push(Shortfall {
      group,
      line_number: first_line_met(book, group),
      others_like_it: short.count(other => other != group and are_alike(classes, group, other)),
      to_add: fewest_to_add(book, found, group),
    })
  }

  prove every group in 0..book.policy.group_count() {
    if book.policy.approves(group) and not reaches_total(found, group) {
      any part: Group {
        is_within(part, group) and is_listed(part, rows, book.policy)
      }
    }
  } by {
    part = trimmed(book.policy, group)
    fewer_score_no_more(found.weights, part, group, found.weights.size)
    prove short.has(part)
    prove is_within(part, group) and is_listed(part, rows, book.policy)
  }

  rows
}

spec fn is_true_row(row: Shortfall, book: Rulebook, found: Points) -> Bool {
  is_minimal(book.policy, row.group)
    and is_first_line_met(row.line_number, book, row.group)
    and not reaches_total(found, row.group)
    and reaches_total(found, row.group | row.to_add)
}

// Whether some row's group has as many people from each class as this one.
spec fn is_listed(group: Group, rows: [Shortfall], policy: Policy) -> Bool {
  any row in rows {
    every class in policy.classes() { groups.size(row.group & class) == groups.size(group & class) }
  }
}

spec fn is_first_line_met(number: Int, book: Rulebook, group: Group) -> Bool {
  any at in 0..book.rules.size {
    book.rules[at].line_number == number
      and can_fill(book.rules[at].quorum.needs, group)
      and every earlier in 0..at { not can_fill(book.rules[earlier].quorum.needs, group) }
  }
}

fn are_alike(classes: [Group], a: Group, b: Group) -> Bool {
  classes.all(class => groups.size(a & class) == groups.size(b & class))
}

fn first_line_met(book: Rulebook, group: Group) -> Int {
  claim is_first_line_met(result, book, group)

  rule = book.rules.first_where(rule => rule.quorum.is_met_by(group))
    else panic("an approved group meets some line")
  rule.line_number
}

// Takes those with the most points, and then those listed earlier, until the group passes.
fn fewest_to_add(book: Rulebook, found: Points, group: Group) -> Group {
  claim reaches_total(found, group | result)

  var added: Group = 0
  for person in book.policy.people().sorted_by(person => -found.weights[person]) {
    if not groups.has(group, person) { added |= groups.only(person) }
    if found.passes(group | added) { return added }
  }

  panic("everyone together passes")
}

// The people whose consent matters under the rules, but who get zero points.
pub fn silenced(book: Rulebook, found: Points) -> Group {
  require found.weights.size == book.policy.headcount
  claim every person: Person {
    if groups.has(result, person) {
      has_a_say(book.policy, person) and found.weights.get(person) == 0
    }
  }

  // Everyone with zero points is pointed out, here or as someone who never matters.
  claim every person in 0..book.policy.headcount {
    if found.weights[person] == 0 { groups.has(result | book.policy.bystanders(), person) }
  }

  book.policy.people_where(person => book.policy.matters(person) and found.weights[person] == 0)
}
