// A contract, with the approvals that it has so far.
import json { Json }
import time { Date }
import ./names { Name }
import ./pricing { Costs }

pub data Contract is Json {
  category: Name,
  department: Name,  // the one that the contract is for
  requester: Name,
  costs: Costs,
  approvals: List<Approval> = [],
}

// It doesn't say in what role, or for whom, the signer signed. The library works that out.
pub data Approval is Json { signer: Name, day: Date }

pub fn Contract.signed_by(self, day: Date) -> List<Approval> {
  @approvals.filter(approval => approval.day <= day)
}
