// Puts a whole decision together, and claims all that a user can rely on in it.
part lemmas/approval

import time { Date }
import ./authority { Case, Signature, is_entitled }
import ./company { Company, lists_all_of }
import ./contract { Approval, Contract, costs_on, has_requested, is_in_order }
import ./groups { Group, Limit, Suggestions, includes_one_of, is_within }
import ./history { Change, History, has_too_large_version, lists_changes, stands }
import ./judging { Finding, applicable, are_enough, can_meet, meets }
import ./names { Name }
import ./objections { Uncounted, could_serve, lists_objections, objection }
import ./policy { Rule }
import ./pricing { Percent, Value, is_value_of }
import ./staff { differ_only_in_away, is_away }

pub const default_max_groups: Limit = 10

pub data Decision {
  verdict: Verdict,
  value: Value,             // of today's version
  changes: List<Change>,    // one for each amendment up to today's, oldest first
  findings: List<Finding>,  // one for each rule that applies
  uncounted: List<Uncounted>,
}

pub type Verdict = authorized | incomplete(Suggestions)

// Decides on the version of the contract that's in force `today`. It fails if the contract names
// something that the company doesn't list, its amendments' days don't increase, or the value of any
// version is too large to work out.
pub fn decide(
  company: Company,
  contract: Contract,
  today: Date,
  max_groups: Limit = default_max_groups,
) -> Decision {
  claim succeeds
    == (lists_all_of(company, contract)
      and is_in_order(contract)
      and not has_too_large_version(contract))
  claim if succeeds { is_value_of(costs_on(contract, today), result.value) }
  claim if succeeds { lists_changes(contract, today, result.changes) }

  // **Enough authority.** Every rule that applies is reported, and is met if it's authorized.
  claim if succeeds {
    case = Case { staff: company.staff, history: History.new(contract, today) }
    signed = contract.approvals.filter(approval => approval.day <= today)
    result.findings.map(finding => finding.rule) == applicable(case, company.rules)
      and (every finding in result.findings {
        if finding.fit is some(fit) { meets(case, finding.rule, signed, fit) }
      })
      and (result.verdict is not :authorized or are_enough(case, company.rules, signed))
  }

  // **No false refusal.** If the signers can be arranged to meet a rule, it's shown as met, and if
  // they can meet them all, it's authorized.
  claim if succeeds {
    case = Case { staff: company.staff, history: History.new(contract, today) }
    signed = contract.approvals.filter(approval => approval.day <= today)
    (every finding in result.findings {
      finding.fit is not none or not can_meet(case, finding.rule, signed)
    }) and (result.verdict is :authorized or not are_enough(case, company.rules, signed))
  }

  // **The verdict is what the findings show.** It's authorized just when they have a rule that
  // isn't extra, and none that's not met.
  claim if succeeds {
    (result.verdict is :authorized)
      == ((any finding in result.findings { not finding.rule.is_extra })
        and every finding in result.findings { finding.fit is not none })
  }

  // **No harm.** The requester has no part in a fit, and nobody else has more than one.
  claim if succeeds {
    every finding in result.findings {
      if finding.fit is some(fit) {
        every i, first in fit.signatures {
          not has_part_in(contract.requester, first) and every j, second in fit.signatures {
            i == j or not (has_part_in(second.signer, first) or has_part_in(second.holder, first))
          }
        }
      }
    }
  }

  // Nor has anyone who requested an amendment up to today's.
  claim if succeeds {
    every finding in result.findings {
      if finding.fit is some(fit) {
        every signature in fit.signatures {
          every amendment in contract.amendments {
            amendment.day > today or not has_part_in(amendment.requester, signature)
          }
        }
      }
    }
  }

  // **No approval is stretched.** If there's been an amendment since a signature, today's version
  // costs at most the one that was signed plus the rule's tolerance.
  claim if succeeds {
    every finding in result.findings {
      if finding.fit is some(fit) {
        every signature in fit.signatures {
          is_unstretched(contract, today, result.value, finding.rule, signature.day)
        }
      }
    }
  }

  // **Real suggestions.** Each group's approvals would be enough, with those that there are.
  claim if succeeds and result.verdict is :incomplete(suggestions) {
    case = Case { staff: company.staff, history: History.new(contract, today) }
    every group in suggestions.groups { completes(case, company.rules, group, today) }
  }

  // **Nobody is asked in vain.** No smaller part of a group would be enough.
  claim if succeeds and result.verdict is :incomplete(suggestions) {
    case = Case { staff: company.staff, history: History.new(contract, today) }
    every group in suggestions.groups {
      every part: Group {
        if is_within(part, group) and completes(case, company.rules, part, today) {
          is_within(group, part)
        }
      }
    }
  }

  // **No dead end.** If anybody could complete the approval, a group is suggested.
  claim if succeeds and result.verdict is :incomplete(suggestions) {
    case = Case { staff: company.staff, history: History.new(contract, today) }
    every other: Group {
      if completes(case, company.rules, other, today) { not suggestions.groups.is_empty() }
    }
  }

  // **Nobody waits on someone who's away,** unless the rest of their group, with everyone who isn't
  // away, couldn't complete the approval.
  claim if succeeds and result.verdict is :incomplete(suggestions) {
    case = Case { staff: company.staff, history: History.new(contract, today) }
    every group in suggestions.groups { needs_all_who_are_away(case, company.rules, group, today) }
  }

  // The decision names just those in its groups who are away.
  claim if succeeds and result.verdict is :incomplete(suggestions) {
    every name: Name {
      suggestions.away.has(name)
        == (is_away(company.staff, name, today)
          and any group in suggestions.groups { group.has(name) })
    }
  }

  // **No group is missed.** The list is only cut short at the limit. Otherwise, any people who
  // could complete the approval include a group that's listed, unless one of them is away and
  // isn't needed.
  claim if succeeds and result.verdict is :incomplete(suggestions) {
    case = Case { staff: company.staff, history: History.new(contract, today) }
    if suggestions.has_more {
      suggestions.groups.size == max_groups
    } else {
      suggestions.groups.size <= max_groups and every other: Group {
        if completes(case, company.rules, other, today)
            and needs_all_who_are_away(case, company.rules, other, today) {
          includes_one_of(other, suggestions.groups)
        }
      }
    }
  }

  // **Approvals that don't count** are all listed, in order and with the reason, and no others are.
  claim if succeeds {
    case = Case { staff: company.staff, history: History.new(contract, today) }
    lists_objections(case, applicable(case, company.rules), result.uncounted)
  }

  // One that's from before an amendment is listed with the value that it was for.
  claim if succeeds {
    every item in result.uncounted {
      if item.reason is :signed_before_amendment(value) {
        is_value_of(costs_on(contract, item.approval.day), value)
      }
    }
  }

  company.check_contract(contract)
  case = Case { staff: company.staff, history: History.new(contract, today) }
  History { value, changes, .. } = case.history
  signed = contract.signed_by(today)
  findings = judging.judge(case, company.rules, signed)
  prove has_requested(contract, today, contract.requester)
  proof standing_is_unstretched(contract, today, value)
  uncounted = objections.list_uncounted(case, findings)

  if judging.is_authorized(findings) {
    return Decision { verdict: :authorized, value, changes, findings, uncounted }
  }

  prove every group: Group {
    completes(case, company.rules, group, today)
      == (judging.is_covered(findings)
        and groups.meets_all(case, groups.unmet_rules(findings), signed, group, today))
  } by {
    only_unmet_rules_matter(case, company.rules, findings, signed, group, today)
  }

  away = company.staff.away_on(today)
  suggestions = groups.suggest(case, findings, signed, today, max_groups, away)
  Decision { verdict: :incomplete(suggestions), value, changes, findings, uncounted }
}

// **Being away takes no authority.** Who's away changes neither the verdict, nor which rules are
// met, nor which approvals count.
pub proof fn away_changes_only_groups(
  a: Company,
  b: Company,
  contract: Contract,
  today: Date,
  max_groups: Limit,
) {
  require differ_only_in_away(a.staff, b.staff), a.rules == b.rules
  claim if decide(a, contract, today, max_groups) returns one
      and decide(b, contract, today, max_groups) returns other {
    (one.verdict is :authorized) == (other.verdict is :authorized)
      and one.findings.size == other.findings.size
      and (every at, finding in one.findings {
        finding.rule == other.findings[at].rule
          and (finding.fit is none) == (other.findings[at].fit is none)
      })
      and one.uncounted == other.uncounted
  }

  if is_in_order(contract) and History.new(contract, today) returns history {
    case_a = Case { staff: a.staff, history }
    case_b = Case { staff: b.staff, history }
    away_keeps_judgments(case_a, case_b)
    if decide(a, contract, today, max_groups) returns one
        and decide(b, contract, today, max_groups) returns other {
      same_objections(case_a, case_b, applicable(case_a, a.rules), one.uncounted, other.uncounted)
    }
  }
}

// This doesn't call `Signature.involves`, so that a slip there can't change the claim too.
spec fn has_part_in(person: Name, signature: Signature) -> Bool {
  person == signature.signer or person == signature.holder
}

// This doesn't call `stands` or `are_tolerable`, so that a slip there can't change both claims.
spec fn is_unstretched(
  contract: Contract,
  today: Date,
  value: Value,
  rule: Rule,
  day: Date,
) -> Bool {
  opaque
  if not (any amendment in contract.amendments { day < amendment.day <= today }) { return true }
  every signed: Value {
    if is_value_of(costs_on(contract, day), signed) {
      is_at_most(value, signed, rule.tolerance_percent)
    }
  }
}

spec fn is_at_most(value: Value, signed: Value, extra: Percent) -> Bool {
  :exactly(now) = value else return false
  :exactly(then) = signed else return false
  (now.units - then.units) * 100 * 100 <= then.units * extra.units
}

spec fn completes(case: Case, rules: [Rule], group: [Name], today: Date) -> Bool {
  opaque
  signed = case.history.contract.approvals.filter(approval => approval.day <= today)
  are_enough(case, rules, signed + group.map(signer => Approval { signer, day: today }))
}

spec fn needs_all_who_are_away(case: Case, rules: [Rule], group: [Name], today: Date) -> Bool {
  opaque
  every member in group {
    every others: Group {
      if is_away(case.staff, member, today)
          and not others.has(member)
          and (every name in others { group.has(name) or not is_away(case.staff, name, today) }) {
        not completes(case, rules, others, today)
      }
    }
  }
}
