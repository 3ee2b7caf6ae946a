// Decides whether the people who approved a contract had enough authority between them.
//
// This is what other projects import. Check a company's records once with `Company.new`, and call
// `decide` for each contract.

pub module

import time { Date }
import ./src/approval
import ./src/authority
import ./src/company { lists_all_of }
import ./src/contract { is_in_order }
import ./src/groups
import ./src/history { has_too_large_version }
import ./src/judging
import ./src/names
import ./src/objections
import ./src/policy
import ./src/pricing
import ./src/staff

pub type Name = names.Name
pub type Amount = pricing.Amount
pub type Money = pricing.Money
pub type Hundredths = pricing.Hundredths
pub type Percent = pricing.Percent

// The company.
pub type Records = company.Records
pub type Company = company.Company
pub type Staff = staff.Staff
pub type Person = staff.Person
pub type Post = staff.Post
pub type StandIn = staff.StandIn
pub type Period = staff.Period
pub type Rule = policy.Rule
pub type Names = policy.Names
pub type Ways = policy.Ways
pub type Way = policy.Way
pub type Places = policy.Places
pub type Place = policy.Place
pub type Headcount = policy.Headcount
pub type Scope = policy.Scope

// The contract.
pub type Contract = contract.Contract
pub type Costs = pricing.Costs
pub type Renewals = pricing.Renewals
pub type Amendment = contract.Amendment
pub type Approval = contract.Approval

// The decision.
pub type Decision = approval.Decision
pub type Verdict = approval.Verdict
pub type Value = pricing.Value
pub type Change = history.Change
pub type Finding = judging.Finding
pub type Fit = judging.Fit
pub type Signature = authority.Signature
pub type Suggestions = groups.Suggestions
pub type Group = groups.Group
pub type Limit = groups.Limit
pub type Uncounted = objections.Uncounted
pub type Reason = objections.Reason

// Why records or a contract were refused.
pub type Problem = company.Problem
pub type Kind = company.Kind
pub type StaffProblem = staff.Problem
pub type TooLarge = pricing.TooLarge

// Decides on the version of the contract that's in force `today`. It fails if the contract names
// something that the company doesn't list, its amendments' days don't increase, or the value of any
// version is too large to work out.
pub fn decide(
  company: Company,
  contract: Contract,
  today: Date,
  max_groups: Limit = approval.default_max_groups,
) -> Decision fails Problem | TooLarge {
  // So all that's proved in src/approval.stet holds here too.
  claim succeeds
    == (lists_all_of(company, contract)
      and is_in_order(contract)
      and not has_too_large_version(contract))
  claim if succeeds {
    identical(result, approval.decide(company, contract, today, max_groups))
  }

  approval.decide(company, contract, today, max_groups)
}
