// Works out which places each approval could fill, judged on the day that it was signed.
import time { Date }
import ./contract { Approval, has_requested, requester_on }
import ./history { History, stands }
import ./names { Name }
import ./policy { Place, Rule, Scope, Way }
import ./staff { Post, Staff, StandIn, is_held_on, is_in_line, posts_of, reports_to }

// A contract, and all else that decides who has authority over it.
pub data Case { staff: read Staff, history: History }

// An approval, put to use in one place of a joint approval.
pub data Signature {
  place: Size,  // an index into the Way's `all_of`
  signer: Name,
  day: Date,
  holder: Name,      // whose authority is used: the signer's, or that of someone they stand in for
  department: Name,  // the holder's, on that day
}

pub fn Signature.involves(self, person: Str) -> Bool { @signer == person or @holder == person }

// Returns the possible signatures that the rule's tolerance lets stand.
pub fn Case.standing_signatures(
  self,
  rule: Rule,
  way: Way,
  approvals: [Approval],
) -> List<Signature> {
  claim every signature: Signature {
    result.has(signature)
      == (is_given(signature, approvals) and counts_toward(self, rule, way, signature))
  }

  var signatures = @possible_signatures(way, approvals)
  signatures.retain(signature => @history.lets_stand(rule, signature.day))
  signatures
}

// Returns every use that could be made of these approvals if amendments voided none, though the
// uses may clash with each other.
pub fn Case.possible_signatures(self, way: Way, approvals: [Approval]) -> List<Signature> {
  claim every signature in result { is_given(signature, approvals) }
  claim every signature in result { is_entitled(self, way, signature) }
  claim every signature: Signature {
    if is_given(signature, approvals) and is_entitled(self, way, signature) {
      result.has(signature)
    }
  }

  var signatures = List<Signature>()
  for approval in approvals {
    holders = @holders_behind(approval)
    for at, holder in holders {
      invariant every signature: Signature {
        if is_given(signature, [approval])
            and holders[..at].has(signature.holder)
            and has_suitable_holder(self, way, signature) {
          signatures.has(signature)
        }
      }

      signatures.append(@signatures_for(way, approval, holder))
    }
  }

  signatures
}

// Returns a signature for each place that suits the post that `holder` had on the approval's day.
fn Case.signatures_for(self, way: Way, approval: Approval, holder: Name) -> List<Signature> {
  claim every signature in result {
    signature.signer == approval.signer
      and signature.day == approval.day
      and signature.holder == holder
      and has_suitable_holder(self, way, signature)
  }

  claim every signature: Signature {
    if is_given(signature, [approval])
        and signature.holder == holder
        and has_suitable_holder(self, way, signature) {
      result.has(signature)
    }
  }

  Approval { signer, day } = approval
  post = @staff.post_on(holder, day) else return []
  var signatures = List<Signature>()
  for index, place in way.all_of {
    invariant every signature: Signature {
      if signature.place < index
          and is_given(signature, [approval])
          and signature.holder == holder
          and has_suitable_holder(self, way, signature) {
        signatures.has(signature)
      }
    }

    if post.roles.has(place.role) and @is_in_scope(place.from, holder, post, day) {
      signatures.push(Signature { place: index, signer, day, holder, department: post.department })
    }
  }

  signatures
}

// Returns the people whose authority an approval may use, with the signer first. A stand-in only
// borrows a person's own roles, and not those that they in turn have borrowed.
fn Case.holders_behind(self, approval: Approval) -> List<Name> {
  claim every holder in result { may_act_for(self, approval.signer, holder, approval.day) }
  claim every holder: Name {
    if may_act_for(self, approval.signer, holder, approval.day) { result.has(holder) }
  }

  signer = @staff.people.get(approval.signer) else return []
  if @history.is_barred(approval.signer) { return [] }
  if @staff.post_on(approval.signer, approval.day) is none { return [] }

  var holders: List<Name> = [approval.signer]
  for at, stand_in in signer.stands_in_for {
    // This keeps the proof of the second claim quick.
    invariant holders.has(approval.signer) and every earlier in signer.stands_in_for[..at] {
      if not has_requested(@history.contract, @history.today, earlier.person)
          and @is_covered_by(earlier, approval.day) {
        holders.has(earlier.person)
      }
    }

    if not @history.is_barred(stand_in.person) and @is_covered_by(stand_in, approval.day) {
      holders.push(stand_in.person)
    }
  }

  holders
}

fn Case.is_covered_by(self, stand_in: StandIn, day: Date) -> Bool {
  if stand_in.up_to is some(limit) and @history.value.exceeds(limit) { return false }
  stand_in.from <= day <= stand_in.until
}

fn Case.is_in_scope(self, scope: Scope, holder: Name, post: Post, day: Date) -> Bool {
  claim result == comes_from(self, scope, holder, post, day)

  match scope {
    :anywhere => true
    :department(department) => post.department == department
    :contract_department => post.department == @history.contract.department
    :requesters_manager => @staff.manager_on(@history.requester_at(day), day) == holder
    :above_requester => @staff.is_above(holder, @history.requester_at(day), day)
  }
}

pub spec fn is_given(signature: Signature, approvals: [Approval]) -> Bool {
  any approval in approvals {
    approval.signer == signature.signer and approval.day == signature.day
  }
}

pub spec fn counts_toward(case: Case, rule: Rule, way: Way, signature: Signature) -> Bool {
  is_entitled(case, way, signature)
    and stands(case.history.contract, case.history.today, rule, signature.day)
}

// On the day of signing, the signer could act for the holder, who had a post that suits the place.
pub spec fn is_entitled(case: Case, way: Way, signature: Signature) -> Bool {
  may_act_for(case, signature.signer, signature.holder, signature.day)
    and has_suitable_holder(case, way, signature)
}

spec fn has_suitable_holder(case: Case, way: Way, signature: Signature) -> Bool {
  place = way.all_of.get(signature.place) else return false
  any post in posts_of(case.staff, signature.holder) { suits(case, place, post, signature) }
}

spec fn may_act_for(case: Case, signer: Name, holder: Name, day: Date) -> Bool {
  History { contract, today, value, .. } = case.history
  if has_requested(contract, today, signer) or has_requested(contract, today, holder) {
    return false
  }

  person = case.staff.people.get(signer) else return false
  if not (any post in person.posts { is_held_on(post, day) }) { return false }
  signer == holder or any stand_in in person.stands_in_for {
    stand_in.person == holder
      and stand_in.from <= day <= stand_in.until
      and (stand_in.up_to is not some(limit) or (value is :exactly(total) and total <= limit))
  }
}

spec fn suits(case: Case, place: Place, post: Post, signature: Signature) -> Bool {
  is_held_on(post, signature.day)
    and post.roles.has(place.role)
    and post.department == signature.department
    and comes_from(case, place.from, signature.holder, post, signature.day)
}

spec fn comes_from(case: Case, scope: Scope, holder: Name, post: Post, day: Date) -> Bool {
  requester = requester_on(case.history.contract, day)
  match scope {
    :anywhere => true
    :department(department) => post.department == department
    :contract_department => post.department == case.history.contract.department
    :requesters_manager => reports_to(case.staff, requester, holder, day)
    :above_requester => is_in_line(case.staff, holder, requester, day)
  }
}
