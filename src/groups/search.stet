// What stays the same throughout a search, and what it's looking for.
part of groups

type Search {
  case: Case,
  signed: [Approval],
  today: Date,
  away: read Set<Name>,
  needs: List<Need>,
  usefulness: Map<Name, Int>,  // how many of the needs each person could help with
}
  claim every need in @needs { is_stocked(@case, @signed, @today, need) }

fn Search.new(
  case: Case,
  findings: [Finding],
  signed: [Approval],
  today: Date,
  away: Set<Name>,
) -> Search {
  claim identical(result.case, case) and result.signed == signed and result.today == today
  claim identical(result.away, away)
  claim result.needs.map(need => need.rule) == unmet_rules(findings)

  everyone = approvals_by(case.staff.people.keys(), today)
  prove is_everyone(case, everyone, today)
  var needs = findings.filter(finding => finding.fit is none).map(finding => Need {
    rule: finding.rule,
    pools: finding.rule.any_of.map(way => Pool.new(case, finding.rule, way, signed, everyone)),
  })

  var usefulness = Map<Name, Int>()
  for need in needs {
    var helpers = Set<Name>()
    for pool in need.pools { helpers.add_all(pool.helpers) }
    for helper in helpers { usefulness.increment(helper) }
  }

  for edit need in needs {
    invariant needs.map(each => each.rule) == unmet_rules(findings)
    invariant every each in needs { is_stocked(case, signed, today, each) }

    spec before = need
    need.put_best_first(away, usefulness)
    proof order_is_ignored(case, signed, today, before, need)
  }

  Search { case, signed, today, away, needs, usefulness }
}

pub fn approvals_by(group: [Name], day: Date) -> List<Approval> {
  group.map(signer => Approval { signer, day })
}

fn Search.meets(self, need: Need, group: [Name]) -> Bool {
  claim result == is_met(self, need, group)

  judging.meet(@case, need.rule, @signed + approvals_by(group, @today)) is not none
}

fn Search.is_enough(self, group: [Name]) -> Bool {
  claim result == suffices(self, group)

  @needs.all(need => @meets(need, group))
}

spec fn is_met(search: Search, need: Need, group: [Name]) -> Bool {
  is_met_with(search.case, need.rule, search.signed, group, search.today)
}

spec fn suffices(search: Search, group: [Name]) -> Bool {
  opaque
  every need in search.needs { is_met(search, need, group) }
}

spec fn all_but(group: [Name], member: Name) -> [Name] { group.filter(name => name != member) }

spec fn is_needed(search: Search, group: [Name], member: Name) -> Bool {
  opaque
  not suffices(search, all_but(group, member))
}

// The group is enough, it needs each of its members, and nobody who's in could replace one who's
// away.
spec fn is_suggestible(search: Search, group: [Name]) -> Bool {
  opaque
  suffices(search, group)
    and needs_its_absentees(search, group)
    and every member in group { is_needed(search, group, member) }
}
