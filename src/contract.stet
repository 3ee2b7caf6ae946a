// A contract, with the amendments and approvals that it has so far.
import json { Json }
import time { Date }
import ./names { Name }
import ./pricing { Costs }

pub data Contract is Json {
  category: Name,
  department: Name,  // the one that the contract is for
  requester: Name,
  costs: Costs,
  amendments: List<Amendment> = [],  // oldest first, and no two on one day
  approvals: List<Approval> = [],
}

// A new version of the contract, from `day` on. Its costs replace the earlier ones whole.
pub data Amendment is Json { day: Date, requester: Name, costs: Costs }

// It doesn't say in what role, or for whom, the signer signed. The library works that out.
pub data Approval is Json { signer: Name, day: Date }

pub fn Contract.signed_by(self, day: Date) -> List<Approval> {
  @approvals.filter(approval => approval.day <= day)
}

pub spec fn is_in_order(contract: Contract) -> Bool {
  every j, later in contract.amendments {
    every i in 0..j { contract.amendments[i].day < later.day }
  }
}

pub spec fn costs_on(contract: Contract, day: Date) -> Costs {
  at = contract.amendments.find_last_where(amendment => amendment.day <= day)
    else return contract.costs
  contract.amendments[at].costs
}

pub spec fn requester_on(contract: Contract, day: Date) -> Name {
  at = contract.amendments.find_last_where(amendment => amendment.day <= day)
    else return contract.requester
  contract.amendments[at].requester
}

// The person requested the contract, or an amendment up to that of `today`.
pub spec fn has_requested(contract: Contract, today: Date, person: Str) -> Bool {
  opaque
  person == contract.requester or any amendment in contract.amendments {
    amendment.day <= today and amendment.requester == person
  }
}
