// Shows that an approved group that's short of points contains one that has nobody to spare, and is
// short too.
part of losses

// What's left of an approved group once spare people have left it, one at a time.
spec fn trimmed(policy: Policy, group: Group) -> Group {
  decreases group
  claim is_within(result, group)
  claim if group < policy.group_count() and policy.approves(group) { is_minimal(policy, result) }

  if group >= policy.group_count() { return group }
  spare = range_list(0, groups.max_people).first_where(person => {
    groups.has(group, person) and policy.approves(groups.without(group, person))
  }) else return group

  trimmed(policy, groups.without(group, spare))
}

proof fn fewer_score_no_more(weights: [Int], part: Group, whole: Group, headcount: Int) {
  require is_within(part, whole) and every weight in weights { weight >= 0 }
  claim score(weights, part, headcount) <= score(weights, whole, headcount)

  if headcount > 0 { fewer_score_no_more(weights, part, whole, headcount - 1) }
}
