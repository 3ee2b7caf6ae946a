// Connects what the other modules promise to the claims on `decide`.
part of approval

// A rule that's met stays met, whoever else signs.
proof fn only_unmet_rules_matter(
  case: Case,
  rules: [Rule],
  findings: [Finding],
  signed: [Approval],
  group: [Name],
  today: Date,
) {
  require signed == case.history.contract.approvals.filter(approval => approval.day <= today)
  require findings.map(finding => finding.rule) == applicable(case, rules)
  require every finding in findings { finding.fit is none or can_meet(case, finding.rule, signed) }
  claim completes(case, rules, group, today)
    == ((any finding in findings { not finding.rule.is_extra })
      and groups.meets_all(case, groups.unmet_rules(findings), signed, group, today))

  prove groups.after_signing(signed, [], today) == signed
  prove every finding in findings {
    finding.fit is none or groups.is_met_with(case, finding.rule, signed, group, today)
  } by {
    groups.more_signers_meet_it(case, finding.rule, signed, [], group, today)
  }

  spec unmet = groups.unmet_rules(findings)
  prove every finding in findings { finding.fit is not none or unmet.has(finding.rule) }
  if groups.meets_all(case, unmet, signed, group, today) {
    prove every finding in findings { groups.is_met_with(case, finding.rule, signed, group, today) }
    prove every rule in applicable(case, rules) {
      groups.is_met_with(case, rule, signed, group, today)
    }

    prove every rule in applicable(case, rules) {
      can_meet(case, rule, groups.after_signing(signed, group, today))
    }
  }
}

proof fn standing_is_unstretched(contract: Contract, today: Date, value: Value) {
  require is_value_of(costs_on(contract, today), value)
  claim every rule: Rule {
    every day: Date {
      if stands(contract, today, rule, day) { is_unstretched(contract, today, value, rule, day) }
    }
  }
}
