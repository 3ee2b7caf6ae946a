// Works out which of a contract's approvals don't count, and why.
import ./authority { Case, Signature, is_entitled, is_given }
import ./contract { Approval, has_requested }
import ./history { History, stands }
import ./judging { Finding }
import ./policy { Rule }
import ./pricing { Value }

// An approval that couldn't fill any place, whoever else signed.
pub data Uncounted { approval: Approval, reason: Reason }

// An approval gets the first of these that fits.
pub type Reason =
  | requester
  | amendment_requester
  | dated_later
  | no_authority                    // even if earlier approvals always stood
  | signed_before_amendment(Value)  // with the value that was signed

pub fn list_uncounted(case: Case, findings: [Finding]) -> List<Uncounted> {
  claim lists_objections(case, findings.map(finding => finding.rule), result)

  case.history.contract.approvals.filter_map(approval => {
    Uncounted { approval, reason: try why_uncounted(case, findings, approval) }
  })
}

fn why_uncounted(case: Case, findings: [Finding], approval: Approval) -> Reason? {
  claim result == objection(case, findings.map(finding => finding.rule), approval)

  if approval.signer == case.history.contract.requester { return :requester }
  if case.history.is_barred(approval.signer) { return :amendment_requester }
  if approval.day > case.history.today { return :dated_later }

  var has_authority = false
  for finding in findings {
    if not has_place_for(case, finding.rule, approval) { continue }
    if case.history.lets_stand(finding.rule, approval.day) { return none }
    has_authority = true
  }

  if not has_authority { return :no_authority }
  :signed_before_amendment(case.history.value_at(approval.day))
}

fn has_place_for(case: Case, rule: Rule, approval: Approval) -> Bool {
  claim result == could_serve(case, rule, approval)

  for way in rule.any_of {
    if not case.possible_signatures(way, [approval]).is_empty() { return true }
  }

  false
}

pub spec fn lists_objections(case: Case, rules: [Rule], listed: [Uncounted]) -> Bool {
  opaque
  listed.map(item => item.approval) == case.history.contract.approvals.filter(
    approval => objection(case, rules, approval) is not none
  ) and every item in listed { objection(case, rules, item.approval) == item.reason }
}

pub spec fn objection(case: Case, rules: [Rule], approval: Approval) -> Reason? {
  opaque
  History { contract, today, .. } = case.history
  if approval.signer == contract.requester { return :requester }
  if has_requested(contract, today, approval.signer) { return :amendment_requester }
  if approval.day > today { return :dated_later }
  if not (any rule in rules { could_serve(case, rule, approval) }) { return :no_authority }
  has_use = any rule in rules {
    could_serve(case, rule, approval) and stands(contract, today, rule, approval.day)
  }

  if has_use {
    none
  } else {
    :signed_before_amendment(case.history.value_at(approval.day))
  }
}

// The approval could fill a place of the rule, if earlier approvals always stood.
pub spec fn could_serve(case: Case, rule: Rule, approval: Approval) -> Bool {
  opaque
  any way in rule.any_of {
    any signature: Signature {
      is_given(signature, [approval]) and is_entitled(case, way, signature)
    }
  }
}
