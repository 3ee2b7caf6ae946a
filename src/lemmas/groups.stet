// Lemmas about what a group's approvals add to those that there are.
part of groups

proof fn given_after_signing(signature: Signature, signed: [Approval], group: [Name], today: Date) {
  claim is_given(signature, after_signing(signed, group, today))
    == (is_given(signature, signed) or (signature.day == today and group.has(signature.signer)))
}

pub proof fn more_signers_meet_it(
  case: Case,
  rule: Rule,
  signed: [Approval],
  fewer: [Name],
  more: [Name],
  today: Date,
) {
  require is_within(fewer, more)
  claim if is_met_with(case, rule, signed, fewer, today) {
    is_met_with(case, rule, signed, more, today)
  }

  prove every signature: Signature {
    if is_given(signature, after_signing(signed, fewer, today)) {
      is_given(signature, after_signing(signed, more, today))
    }
  } by {
    given_after_signing(signature, signed, fewer, today)
    given_after_signing(signature, signed, more, today)
  }

  prove every fit: judging.Fit {
    if meets(case, rule, after_signing(signed, fewer, today), fit) {
      meets(case, rule, after_signing(signed, more, today), fit)
    }
  }
}

proof fn more_signers_suffice(search: Search, fewer: [Name], more: [Name]) {
  require is_within(fewer, more)
  claim if suffices(search, fewer) { suffices(search, more) }

  if suffices(search, fewer) {
    prove every need in search.needs {
      is_met_with(search.case, need.rule, search.signed, more, search.today)
    } by {
      more_signers_meet_it(search.case, need.rule, search.signed, fewer, more, search.today)
    }
  }
}

proof fn order_is_ignored(case: Case, signed: [Approval], today: Date, before: Need, after: Need) {
  require is_stocked(case, signed, today, before),
    after.rule == before.rule,
    after.pools.size == before.pools.size
  require every index, pool in after.pools { is_reordered(before.pools[index], pool) }
  claim is_stocked(case, signed, today, after)
}

proof fn needed_among_fewer(search: Search, fewer: [Name], more: [Name]) {
  require is_within(fewer, more)
  claim every member in fewer {
    if is_needed(search, more, member) { is_needed(search, fewer, member) }
  }

  prove every member in fewer {
    if is_needed(search, more, member) { is_needed(search, fewer, member) }
  } by {
    more_signers_suffice(search, all_but(fewer, member), all_but(more, member))
  }
}

proof fn no_smaller_part_suffices(search: Search, part: [Name], group: [Name]) {
  claim if is_minimal(search, group) and is_within(part, group) and suffices(search, part) {
    is_within(group, part)
  }

  if is_within(part, group) and group.first_where(name => not part.has(name)) is some(member) {
    more_signers_suffice(search, part, all_but(group, member))
  }
}
