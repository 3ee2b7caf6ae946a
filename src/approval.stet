// The library's entry point: decides whether a contract has enough signatures.
import time { Date }
import ./authority { Case }
import ./company { Company }
import ./contract { Approval, Contract }
import ./judging { Finding, applicable, are_enough, meets }
import ./pricing { Value }

pub data Decision {
  verdict: Verdict,
  value: Value,
  findings: List<Finding>,  // one for each rule that applies
  uncounted: List<Uncounted>,
}

pub type Verdict = authorized | incomplete

// An approval that couldn't fill any place, whoever else signed.
pub data Uncounted { approval: Approval, reason: Reason }

pub type Reason = requester | dated_later | no_authority

// Decides as of `today`. It fails if the contract names something that the company doesn't list, or
// its value is too large to work out.
pub fn decide(company: Company, contract: Contract, today: Date) -> Decision {
  claim if succeeds { result.value == pricing.value_of(contract.costs) }

  // **Enough authority.** Every rule that applies is reported, and is met if it's authorized.
  claim if succeeds {
    case = Case { staff: company.staff, contract, value: result.value }
    signed = signed_by(contract, today)
    result.findings.map(finding => finding.rule) == applicable(case, company.rules)
      and (every finding in result.findings {
        if finding.fit is some(fit) { meets(case, finding.rule, signed, fit) }
      })
      and (result.verdict is not :authorized or are_enough(case, company.rules, signed))
  }

  // **No harm.** The requester has no part in a fit, and nobody else has more than one.
  claim if succeeds {
    every finding in result.findings {
      if finding.fit is some(fit) {
        every i, first in fit.signatures {
          not first.involves(contract.requester) and every j, second in fit.signatures {
            i == j or not (first.involves(second.signer) or first.involves(second.holder))
          }
        }
      }
    }
  }

  company.check_contract(contract)
  value = pricing.value_of(contract.costs)
  case = Case { staff: company.staff, contract, value }
  signed = contract.approvals.filter(approval => approval.day <= today)
  findings = judging.judge(case, company.rules, signed)
  uncounted = contract.approvals.filter_map(approval => {
    Uncounted { approval, reason: try why_uncounted(case, findings, approval, today) }
  })

  verdict: Verdict = if judging.is_authorized(findings) { :authorized } else { :incomplete }
  Decision { verdict, value, findings, uncounted }
}

spec fn signed_by(contract: Contract, today: Date) -> [Approval] {
  contract.approvals.filter(approval => approval.day <= today)
}

fn why_uncounted(case: Case, findings: [Finding], approval: Approval, today: Date) -> Reason? {
  if approval.signer == case.contract.requester { return :requester }
  if approval.day > today { return :dated_later }
  for finding in findings {
    for way in finding.rule.any_of {
      if not case.possible_signatures(way, [approval]).is_empty() { return none }
    }
  }

  :no_authority
}
