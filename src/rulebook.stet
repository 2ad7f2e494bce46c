// Reads a rules file. README.md describes the format.
part rulebook/draft, rulebook/meaning, rulebook/parts, rulebook/readings

import unicode
import ./groups { Group, Person, is_within }
import ./policy { Policy }
import ./quorum { Need, Quorum, can_fill, stays_filled }
import ./rulebook/amounts { Amount, begins_amount, max_amount_words, parse_amount }
import ./rulebook/problems { Problem, RulesError, Slip }
import ./rulebook/spelling { Item }
import ./rulebook/syntax { Items, Line, lines_of, read_line }

// An "approve:" line. Lines are numbered from 1, as in error messages.
pub data Rule { line_number: Int, quorum: Quorum }

pub type Rulebook {
  pub readonly names: List<Text>,
  pub readonly rules: List<Rule>,
  pub readonly policy: Policy,
  drafts: ProofOnly<List<Draft>>,  // What had been said before each line, and then at the end.
} where names.size == policy.headcount
  claim @drafts.last() is some(draft) and @names == draft.people.map(person => person.text)
  claim @drafts.last() is some(draft) and @rules == draft.rules
  // A group is approved exactly when it can fill the places of some rule.
  claim every group in 0..@policy.group_count() {
    @policy.approves(group) == any rule in @rules { can_fill(rule.quorum.needs, group) }
  }

pub fn parse(input: [u8]) -> Rulebook {
  // Starting from nothing, every line is understood and takes effect, in order.
  claim if succeeds {
    result.drafts.size == lines_of(input).size + 1 and identical(result.drafts[0], Draft {})
  }

  claim if succeeds {
    every at, bytes in lines_of(input) {
      read_line(bytes) returns line
        and takes_in(result.drafts[at], at + 1, line, result.drafts[at + 1])
    }
  }

  // If the approvers are declared, they're exactly those people, in that order.
  claim if succeeds {
    every bytes in lines_of(input) {
      if read_line(bytes) returns :approvers(names) { result.names == names.map(name => name.text) }
    }
  }

  var draft = Draft {}
  spec var drafts: List<Draft> = [draft]
  lines = lines_of(input)
  for index, bytes in lines {
    invariant drafts.size == index + 1 and identical(drafts[0], Draft {})
    invariant identical(drafts[index], draft)
    invariant every at in 0..index {
      read_line(lines[at]) returns line and takes_in(drafts[at], at + 1, line, drafts[at + 1])
    }

    invariant every at in 0..index {
      if read_line(lines[at]) returns :approvers(names) {
        draft.is_declared and draft.people == names
      }
    }

    draft.add_line(index + 1, read_line(bytes)) catch problem {
      fail RulesError.bad_line(index + 1, problem)
    }

    spec drafts = drafts + [draft]
  }

  if draft.rules.is_empty() { fail RulesError.no_rules }

  // This waits until the end, since a rule's second meaning may come from a line below it.
  for part in draft.parts {
    draft.check_for_other_meanings(part) catch problem {
      fail RulesError.bad_line(part.line_number, problem)
    }
  }

  if draft.roles.get(approvers_title) is some(role) and not draft.uses_approvers_role {
    fail RulesError.bad_line(role.line_number, :unused_approvers)
  }

  policy = draft.policy()
  names = draft.people.map(person => person.text)
  Rulebook { names, rules: draft.rules, policy, drafts: proof_only(drafts) }
}
