// Why a rules file is refused, and how that's worded.
import ../groups

pub type RulesError = bad_line(number: Int, problem: Problem) | no_rules

pub type Problem =
  | not_utf8
  | control_character
  | unclear_comment
  | unknown_form
  | empty_item
  | uses_or
  | and_among_names
  | misplaced_approvers
  | unused_approvers
  | undeclared(Text)
  | slip(name: Text, kind: Slip)
  | bad_role_name(Text)
  | name_taken(Text)
  | listed_twice(Text)
  | resembles_role(Text)
  | used_too_early(Text)
  | declared_like_role(Text)
  | too_many_people(Text)
  | unknown_name(Text)
  | ambiguous(Text)
  | takes_lookalike(phrase: Text, named: Text, taken: Text)
  | missing_count(Text)
  | reads_as_choice(counted: Text, uncounted: Text)
  | wrong_count(phrase: Text, role_size: Int)
  | too_few_people

// Why a name that wasn't declared is unlikely to be a new person's.
pub type Slip = has_separator | has_amount | respaces(earlier: Text)

pub fn RulesError.message(self) -> Text {
  match self {
    :bad_line(number, problem) => "line {number}: {problem.message()}"
    :no_rules => "there's no rule, such as \"approve: one director and two managers\""
  }
}

fn Problem.message(self) -> Text {
  match self {
    :not_utf8 => "this isn't UTF-8 text"
    :control_character => "this has a control character in it"
    :unclear_comment =>
      "to begin a comment, put a space on each side of \"#\", which no name can hold"
    :unknown_form => "expected \"ROLE = NAME, NAME\" or \"approve: WHO and WHO\""
    :empty_item => "a name is missing"
    :uses_or => "instead of \"or\", give each alternative its own \"approve:\" line"
    :and_among_names => "instead of \"and\", use a comma between people, or \"&\" within a name"
    :misplaced_approvers => "there can be only one \"approvers:\" line, above every role and rule"
    :unused_approvers => "no later line uses the role \"approvers\", "
      + "so to declare everyone, write \"approvers:\" above every role and rule"
    :undeclared(name) =>
      "\"{name}\" isn't in the \"approvers:\" line, or a role from the lines above"
    :slip(name, kind) => "\"{name}\" {kind.message()}, "
      + "or declare everyone in an \"approvers:\" line if the name is right"
    :bad_role_name(name) => "\"{name}\" can't be the name of a role"
    :name_taken(name) => "\"{name}\" is already a person or a role"
    :listed_twice(name) => "\"{name}\" is listed twice, and two people can't share a name"
    :resembles_role(name) => "instead of \"{name}\", write just the role's exact name"
    :used_too_early(name) =>
      "\"{name}\" was read as a person, so define this role above the lines that use it"
    :declared_like_role(name) =>
      "the approver \"{name}\" could be mistaken for this role, so rename one of them"
    :too_many_people(name) => "\"{name}\" is past the limit of {groups.max_people} approvers"
    :unknown_name(phrase) => "\"{phrase}\" names no person or role from the lines above"
    :ambiguous(phrase) =>
      "\"{phrase}\" could mean more than one role or person, so rename one of them"
    :takes_lookalike(phrase, named, taken) =>
      "\"{phrase}\" names the role \"{named}\" but would be read as \"{taken}\", "
        + "so rename one of them, and define each above the lines that use it"
    :missing_count(role) => "say how many, as in \"one of {role}\" or \"all of {role}\""
    :reads_as_choice(counted, uncounted) => "\"{uncounted}\" has no count after \"{counted}\", "
      + "so define a role for the list, or put the uncounted parts first"
    :wrong_count(phrase, role_size) =>
      "\"{phrase}\" doesn't fit a role of {role_size.with_noun("person", "people")}"
    :too_few_people => "no group can meet this rule, since each person fills only one place in it"
  }
}

fn Slip.message(self) -> Text {
  match self {
    :has_separator => "looks like several people, so put commas between them"
    :has_amount => "looks like a role, so write just an earlier role's exact name"
    :respaces(earlier) => "differs from \"{earlier}\" only by spaces, so write them the same way"
  }
}
