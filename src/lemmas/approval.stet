// Connects what the other modules promise to the claims on `decide`.
part of approval

// A rule that's met stays met, whoever else signs.
proof fn only_unmet_rules_matter(
  case: Case,
  rules: [Rule],
  findings: [Finding],
  signed: [Approval],
  group: [Name],
  today: Date,
) {
  require signed == case.history.contract.approvals.filter(approval => approval.day <= today)
  require findings.map(finding => finding.rule) == applicable(case, rules)
  require every finding in findings { finding.fit is none or can_meet(case, finding.rule, signed) }
  claim completes(case, rules, group, today)
    == ((any finding in findings { not finding.rule.is_extra })
      and groups.meets_all(case, groups.unmet_rules(findings), signed, group, today))

  prove every finding in findings {
    finding.fit is none or groups.is_met_with(case, finding.rule, signed, group, today)
  } by {
    groups.more_signers_meet_it(case, finding.rule, signed, [], group, today)
  }

  spec unmet = groups.unmet_rules(findings)
  if groups.meets_all(case, unmet, signed, group, today) {
    prove every rule in applicable(case, rules) {
      can_meet(case, rule, groups.after_signing(signed, group, today))
    }
  }
}

proof fn standing_is_unstretched(contract: Contract, today: Date, value: Value) {
  require is_value_of(costs_on(contract, today), value)
  claim every rule: Rule {
    every day: Date {
      if stands(contract, today, rule, day) { is_unstretched(contract, today, value, rule, day) }
    }
  }
}

proof fn away_keeps_judgments(a: Case, b: Case) {
  require differ_only_in_away(a.staff, b.staff), identical(a.history, b.history)
  claim every rule: Rule {
    every approvals: List<Approval> { can_meet(a, rule, approvals) == can_meet(b, rule, approvals) }
  }

  claim every rules: List<Rule> {
    every approval: Approval {
      objection(a, rules, approval) == objection(b, rules, approval)
    }
  }

  prove every way: policy.Way {
    every signature: Signature {
      is_entitled(a, way, signature) == is_entitled(b, way, signature)
    }
  } by {
    requester = contract.requester_on(a.history.contract, signature.day)
    staff.away_keeps_the_line(a.staff, b.staff, signature.holder, requester, signature.day)
  }

  prove every rule: Rule {
    every approval: Approval {
      could_serve(a, rule, approval) == could_serve(b, rule, approval)
    }
  }
}

proof fn same_objections(a: Case, b: Case, rules: [Rule], one: [Uncounted], other: [Uncounted]) {
  require identical(a.history, b.history)
  require every approval: Approval {
    objection(a, rules, approval) == objection(b, rules, approval)
  }

  require lists_objections(a, rules, one), lists_objections(b, rules, other)
  claim one == other

  approvals = a.history.contract.approvals
  prove approvals.filter(approval => objection(a, rules, approval) is not none)
    == approvals.filter(approval => objection(b, rules, approval) is not none)
  prove one.map(item => item.approval) == other.map(item => item.approval)
  prove one.size == other.size
  prove every at, item in one { item.approval == other[at].approval }
  prove every at, item in one { item == other[at] }
}
