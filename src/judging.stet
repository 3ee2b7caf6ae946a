// Judges a set of approvals against the table.
import ./authority { Case, Signature, counts_toward, is_given }
import ./contract { Approval }
import ./fitting { is_fit }
import ./policy { Rule, Way, applies }

// A rule that applies, and how it's met if it is.
pub data Finding { rule: Rule, fit: Fit? }

pub data Fit { way: Way, signatures: List<Signature> }

// Returns a finding for each rule that applies, in the table's order.
pub fn judge(case: Case, rules: [Rule], approvals: [Approval]) -> List<Finding> {
  claim result.map(finding => finding.rule) == applicable(case, rules)
  claim every finding in result {
    if finding.fit is some(fit) { meets(case, finding.rule, approvals, fit) }
  }

  claim every finding in result {
    (finding.fit is not none) == can_meet(case, finding.rule, approvals)
  }

  // The approvals are enough just when the table says so.
  claim is_authorized(result) == are_enough(case, rules, approvals)

  rules
    .filter(rule => rule.applies_to(case.history.contract, case.history.value))
    .map(rule => Finding { rule, fit: meet(case, rule, approvals) })
}

// Returns a fit for the first of the rule's ways that has one.
pub fn meet(case: Case, rule: Rule, approvals: [Approval]) -> Fit? {
  claim if result is some(fit) { meets(case, rule, approvals, fit) }
  claim (result is not none) == can_meet(case, rule, approvals)

  for way in rule.any_of {
    if fitting.fit(way, case.standing_signatures(rule, way, approvals)) is some(signatures) {
      return Fit { way, signatures }
    }
  }

  none
}

// A contract that falls in a gap in the table is one that nobody has been given authority over.
pub fn is_covered(findings: [Finding]) -> Bool {
  findings.any(finding => not finding.rule.is_extra)
}

pub fn is_authorized(findings: [Finding]) -> Bool {
  is_covered(findings) and findings.all(finding => finding.fit is not none)
}

pub spec fn applicable(case: Case, rules: [Rule]) -> [Rule] {
  rules.filter(rule => applies(rule, case.history.contract, case.history.value))
}

pub spec fn are_enough(case: Case, rules: [Rule], approvals: [Approval]) -> Bool {
  (any rule in rules {
    applies(rule, case.history.contract, case.history.value) and not rule.is_extra
  })
    and every rule in rules {
      if applies(rule, case.history.contract, case.history.value) {
        can_meet(case, rule, approvals)
      }
    }
}

// The signers can be arranged to meet the rule.
pub spec fn can_meet(case: Case, rule: Rule, approvals: [Approval]) -> Bool {
  opaque
  any fit: Fit { meets(case, rule, approvals, fit) }
}

pub spec fn meets(case: Case, rule: Rule, approvals: [Approval], fit: Fit) -> Bool {
  rule.any_of.has(fit.way)
    and is_fit(fit.way, fit.signatures)
    and every signature in fit.signatures {
      is_given(signature, approvals) and counts_toward(case, rule, fit.way, signature)
    }
}
