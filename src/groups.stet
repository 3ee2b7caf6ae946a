// Finds groups of people who would complete an approval if they all signed today.
//
// Each rule that isn't met is a *need*, and has a *pool* of signatures for each of its ways. There
// can be far too many groups to list, so the search finds them one at a time. It keeps a list of
// *branches*, each with one group and with *bounds* on the others that are to be found from it.
// `suggest` takes a branch, lists its group, and splits it into narrower ones, until it has enough
// groups or there are no branches left.
//
// A whole list is the same however the search goes. One that's cut short has the groups that came
// up first, so almost any change to the search, even one for speed, can change what it shows.
//
// The parts are in groups/, and each ends with the spec functions that describe it:
// - search holds what stays the same, and says which groups are sought.
// - pools gathers the needs and their pools.
// - branching chooses the next branch, and splits it.
// - proposing finds the group for a new branch, with the help of the next two.
// - pruning gives up on a branch that can't lead to any group.
// - absentees has people who are in take over from those who are away.
part groups/search, groups/pools, groups/branching, groups/proposing
part groups/pruning, groups/absentees, lemmas/groups

import time { Date }
import ./authority { Case, Signature, counts_toward, is_given }
import ./contract { Approval }
import ./fitting { is_fit }
import ./judging { Finding, can_meet, meets }
import ./names { Name }
import ./policy { Rule, Way }

// Its names are sorted.
pub type Group = List<Name>

pub type Limit = Int where it >= 1

pub data Suggestions {
  groups: List<Group> = [],  // smaller ones first, and none with a member who isn't needed
  has_more: Bool = false,    // whether the limit left any out
  away: Set<Name> = Set(),   // those in the groups who are away today
}

// Someone who's `away` is only in a group that couldn't do without them, even with the help of
// everyone who isn't away.
pub fn suggest(
  case: Case,
  findings: [Finding],
  signed: [Approval],
  today: Date,
  limit: Limit,
  away: Set<Name>,
) -> Suggestions {
  claim every group in result.groups {
    judging.is_covered(findings) and meets_all(case, unmet_rules(findings), signed, group, today)
  }

  claim every group in result.groups {
    every part: Group {
      if is_within(part, group) and meets_all(case, unmet_rules(findings), signed, part, today) {
        is_within(group, part)
      }
    }
  }

  claim every group in result.groups {
    asks_only_needed(case, unmet_rules(findings), signed, group, today, away)
  }

  claim every name: Name {
    result.away.has(name) == (away.has(name) and any group in result.groups { group.has(name) })
  }

  claim every other: Group {
    if judging.is_covered(findings)
        and meets_all(case, unmet_rules(findings), signed, other, today) {
      not result.groups.is_empty()
    }
  }

  claim if result.has_more { result.groups.size == limit } else { result.groups.size <= limit }
  claim every other: Group {
    if judging.is_covered(findings)
        and meets_all(case, unmet_rules(findings), signed, other, today)
        and asks_only_needed(case, unmet_rules(findings), signed, other, today, away) {
      result.has_more or includes_one_of(other, result.groups)
    }
  }

  if not judging.is_covered(findings) { return Suggestions {} }

  search = Search.new(case, findings, signed, today, away)
  prove every group: Group {
    suffices(search, group) == meets_all(case, unmet_rules(findings), signed, group, today)
  }

  prove every group: Group {
    needs_its_absentees(search, group)
      == asks_only_needed(case, unmet_rules(findings), signed, group, today, away)
  }

  proof suggestible_groups_stand_for_all(search)
  bounds = Bounds {}
  prove every group: Group {
    if suffices(search, group) { is_in_bounds(search, group, bounds) }
  } by {
    no_pins_no_limit(search, group, bounds.pins)
  }

  // Usually nobody who's away is needed, and then they needn't be tried at all.
  first = search.propose(Bounds { invited: [] })
    else search.propose(bounds)
    else return Suggestions {}
  var branches: List<Branch> = [Branch { group: first, bounds }]
  var found = Set<Group>(), has_more = false
  while not has_more and next_branch(branches, found) is some(index) {
    invariant every branch in branches { is_suggestible(search, branch.group) }
    invariant every group in found { is_suggestible(search, group) }

    // Each group that may be suggested has been found, or lies in a branch that's still open.
    invariant every other: Group {
      if is_suggestible(search, other) and not has_more {
        (any group in found { is_within(group, other) }) or lead_to(search, branches, other)
      }
    }

    is_new = not found.has(branches[index].group)
    if is_new and found.size == limit {
      has_more = true
    } else {
      found.add(branches[index].group)
      if is_new and search.cost_to_split(branches[index].group) > max_eager_cost { continue }
      branch = branches.remove(index)
      branches.append(search.split(branch))
    }
  }

  prove every group in found {
    every part: Group {
      if is_within(part, group) and suffices(search, part) { is_within(group, part) }
    }
  } by {
    no_smaller_part_suffices(search, part, group)
  }

  groups = found.keys().sorted_by(group => (group.size, group))

  prove every other: Group {
    if has_suggestible_part(search, other) and not has_more { includes_one_of(other, groups) }
  } by {
    suggestible_groups_are_all_it_takes(search, groups, other)
  }

  Suggestions { groups, has_more, away: away_among(groups, away) }
}

fn away_among(groups: [Group], away: Set<Name>) -> Set<Name> {
  claim every name: Name {
    result.has(name) == (away.has(name) and any group in groups { group.has(name) })
  }

  var listed = Set<Name>()
  for group in groups { listed.extend(group.filter(name => away.has(name))) }
  listed
}

// The approvals that there would be once the group had signed.
pub spec fn after_signing(signed: [Approval], group: [Name], today: Date) -> [Approval] {
  signed + group.map(signer => Approval { signer, day: today })
}

pub spec fn unmet_rules(findings: [Finding]) -> [Rule] {
  findings.filter(finding => finding.fit is none).map(finding => finding.rule)
}

pub spec fn is_met_with(
  case: Case,
  rule: Rule,
  signed: [Approval],
  group: [Name],
  today: Date,
) -> Bool {
  opaque
  can_meet(case, rule, after_signing(signed, group, today))
}

pub spec fn meets_all(
  case: Case,
  rules: [Rule],
  signed: [Approval],
  group: [Name],
  today: Date,
) -> Bool {
  every rule in rules { is_met_with(case, rule, signed, group, today) }
}

pub spec fn is_within(part: [Name], whole: [Name]) -> Bool {
  every name in part { whole.has(name) }
}

// The rest of the group, with everyone who isn't away, couldn't do without any member who's away.
pub spec fn asks_only_needed(
  case: Case,
  rules: [Rule],
  signed: [Approval],
  group: [Name],
  today: Date,
  away: Set<Name>,
) -> Bool {
  opaque
  every member in group {
    every others: Group {
      if away.has(member)
          and not others.has(member)
          and (every name in others { group.has(name) or not away.has(name) }) {
        not meets_all(case, rules, signed, others, today)
      }
    }
  }
}

pub spec fn includes_one_of(people: [Name], groups: [Group]) -> Bool {
  any group in groups { is_within(group, people) }
}
