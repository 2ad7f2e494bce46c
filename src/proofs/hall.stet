// Proves that counting people for each combination of needs says whether a group can fill them.
part of quorum

// How many of the group are left over by the tightest combination of the needs, if those in `extra`
// are counted for every combination.
spec fn surplus(needs: [Need], group: Group, extra: Group) -> Int {
  claim result <= groups.size(group & extra)

  need = needs.last() else return groups.size(group & extra)
  others = needs[..needs.size - 1]
  min(surplus(others, group, extra), surplus(others, group, extra | need.among) - need.count)
}

proof fn halls_theorem(needs: [Need], group: Group) {
  claim can_fill(needs, group) == (surplus(needs, group, 0) >= 0)

  if needs.last() is some(need) {
    others = needs[..needs.size - 1]
    if surplus(needs, group, 0) >= 0 {
      halls_theorem(others, group & ~spare_people(others, group, need.among, need.count))
    } else {
      prove every chosen: Group {
        if is_within(chosen, group & need.among) and groups.size(chosen) == need.count {
          not can_fill(others, group & ~chosen)
        }
      } by {
        halls_theorem(others, group & ~chosen)
        newcomers_add_surplus(others, group & ~chosen, 0, group, 0)
        newcomers_add_surplus(others, group & ~chosen, 0, group, need.among)
        prove (group & need.among & ~(group & ~chosen)) == chosen
      }
    }
  }
}

// Picks `count` people from `among` whom the needs can do without.
spec fn spare_people(needs: [Need], group: Group, among: Group, count: Int) -> Group {
  require surplus(needs, group, 0) >= 0 and 0 <= count <= surplus(needs, group, among)
  decreases count
  claim is_within(result, group & among) and groups.size(result) == count
  claim surplus(needs, group & ~result, 0) >= 0

  if count == 0 { return 0 }
  one = groups.only(spare_person(needs, group, among))
  proof losing_one(needs, group, one, 0)
  proof losing_one(needs, group, one, among)
  prove (among | one) == among
  rest = spare_people(needs, group & ~one, among, count - 1)
  prove (group & ~one & ~rest) == (group & ~(one | rest))
  prove groups.size(one | rest) == groups.size(rest) + 1
  one | rest
}

// If some people have a surplus together, one of them has it alone.
spec fn spare_person(needs: [Need], group: Group, among: Group) -> Person {
  require surplus(needs, group, 0) >= 0 and surplus(needs, group, among) >= 1
  decreases among
  claim groups.has(group & among, result) and surplus(needs, group, groups.only(result)) >= 1

  person = first_member(among)
  one = groups.only(person)
  if surplus(needs, group, one) >= 1 { return person }
  proof surplus_is_submodular(needs, group, one, among & ~one)
  prove (one | (among & ~one)) == among and (one & (among & ~one)) == 0
  spare_person(needs, group, among & ~one)
}

spec fn first_member(group: Group) -> Person {
  require group != 0
  claim groups.has(group, result)

  u16(group).trailing_zeros()
}

proof fn losing_one(needs: [Need], group: Group, one: Group, extra: Group) {
  require groups.size(one) == 1
  claim surplus(needs, group & ~one, extra)
    >= min(surplus(needs, group, extra), surplus(needs, group, extra | one) - 1)

  if needs.last() is some(need) {
    losing_one(needs[..needs.size - 1], group, one, extra)
    losing_one(needs[..needs.size - 1], group, one, extra | need.among)
    prove (extra | need.among | one) == (extra | one | need.among)
  }
}

proof fn newcomers_add_surplus(needs: [Need], small: Group, a: Group, large: Group, b: Group) {
  require is_within(small, large) and is_within(a & small, b)
  claim surplus(needs, large, b) >= surplus(needs, small, a) + groups.size(large & b & ~small)

  if needs.last() is some(need) {
    newcomers_add_surplus(needs[..needs.size - 1], small, a, large, b)
    newcomers_add_surplus(needs[..needs.size - 1], small, a | need.among, large, b | need.among)
    prove groups.size(large & (b | need.among) & ~small) >= groups.size(large & b & ~small)
  }
}

proof fn surplus_is_submodular(needs: [Need], group: Group, a: Group, b: Group) {
  claim surplus(needs, group, a | b) + surplus(needs, group, a & b)
    <= surplus(needs, group, a) + surplus(needs, group, b)

  if needs.last() is some(need) {
    others = needs[..needs.size - 1]
    role = need.among
    surplus_is_submodular(others, group, a, b)
    surplus_is_submodular(others, group, a | role, b)
    surplus_is_submodular(others, group, a, b | role)
    surplus_is_submodular(others, group, a | role, b | role)
    newcomers_add_surplus(others, group, a & b, group, (a | role) & b)
    newcomers_add_surplus(others, group, a & b, group, a & (b | role))
    prove (a | role | b) == (a | b | role) and (a | (b | role)) == (a | b | role)
    prove ((a | role) | (b | role)) == (a | b | role)
    prove ((a | role) & (b | role)) == ((a & b) | role)
  }
}

// Whether the group has enough people for each of these, with `margin` to spare.
spec fn meets_all(combined: [Need], group: Group, extra: Group, margin: Int) -> Bool {
  every need in combined {
    groups.size(group & (extra | need.among)) >= need.count + margin
  }
}

// `every margin: Int` would cover only 64 bits, and `combining_one_more` needs a larger margin than
// any that it's given. An Int in a spec type has no limit.
spec data Margin { people: Int }

spec fn are_combinations(combined: [Need], needs: [Need]) -> Bool {
  every group: Group {
    every extra: Group {
      every margin: Margin {
        meets_all(combined, group, extra, margin.people)
          == (surplus(needs, group, extra) >= margin.people)
      }
    }
  }
}

proof fn combining_one_more(combined: [Need], with_need: [Need], needs: [Need]) {
  require needs.size > 0 and are_combinations(combined, needs[..needs.size - 1])
  require with_need.size == combined.size
  require every i in 0..combined.size {
    with_need[i].count == combined[i].count + needs[needs.size - 1].count
      and with_need[i].among == (combined[i].among | needs[needs.size - 1].among)
  }

  claim are_combinations(combined + with_need, needs)

  need = needs[needs.size - 1]
  prove every group: Group {
    every extra: Group {
      every margin: Margin {
        meets_all(combined + with_need, group, extra, margin.people)
          == (surplus(needs, group, extra) >= margin.people)
      }
    }
  } by {
    larger = Margin { people: margin.people + need.count }

    prove meets_all(with_need, group, extra, margin.people)
      == meets_all(combined, group, extra | need.among, larger.people)
  }
}

proof fn more_needs_leave_less(needs: [Need], count: Int, group: Group) {
  require 0 <= count <= needs.size
  claim surplus(needs, group, 0) <= surplus(needs[..count], group, 0)
}
