// Lemmas about what a group's approvals add to those that there are.
part of groups

proof fn given_after_signing(signature: Signature, signed: [Approval], group: [Name], today: Date) {
  claim is_given(signature, after_signing(signed, group, today))
    == (is_given(signature, signed) or (signature.day == today and group.has(signature.signer)))
}

pub proof fn more_signers_meet_it(
  case: Case,
  rule: Rule,
  signed: [Approval],
  fewer: [Name],
  more: [Name],
  today: Date,
) {
  require every name in fewer { more.has(name) }
  claim if is_met_with(case, rule, signed, fewer, today) {
    is_met_with(case, rule, signed, more, today)
  }

  prove every signature: Signature {
    if is_given(signature, after_signing(signed, fewer, today)) {
      is_given(signature, after_signing(signed, more, today))
    }
  } by {
    given_after_signing(signature, signed, fewer, today)
    given_after_signing(signature, signed, more, today)
  }

  prove every fit: judging.Fit {
    if meets(case, rule, after_signing(signed, fewer, today), fit) {
      meets(case, rule, after_signing(signed, more, today), fit)
    }
  }
}

proof fn more_signers_suffice(search: Search, fewer: [Name], more: [Name]) {
  require every name in fewer { more.has(name) }
  claim if suffices(search, fewer) { suffices(search, more) }

  if suffices(search, fewer) {
    prove every need in search.needs {
      is_met_with(search.case, need.rule, search.signed, more, search.today)
    } by {
      more_signers_meet_it(search.case, need.rule, search.signed, fewer, more, search.today)
    }
  }
}

proof fn order_is_ignored(case: Case, signed: [Approval], today: Date, before: Need, after: Need) {
  require is_stocked(case, signed, today, before),
    after.rule == before.rule,
    after.pools.size == before.pools.size
  require every index, pool in after.pools { is_reordered(before.pools[index], pool) }
  claim is_stocked(case, signed, today, after)
}
