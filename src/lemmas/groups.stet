// The lemmas behind the search for groups. Each section says what its lemmas show.
part of groups

// **Signing.** A group's approvals only add to those that there are, so more signers never hurt.

proof fn given_after_signing(signature: Signature, signed: [Approval], group: [Name], today: Date) {
  claim is_given(signature, after_signing(signed, group, today))
    == (is_given(signature, signed) or (signature.day == today and group.has(signature.signer)))
}

pub proof fn more_signers_meet_it(
  case: Case,
  rule: Rule,
  signed: [Approval],
  fewer: [Name],
  more: [Name],
  today: Date,
) {
  require every name in fewer { more.has(name) or not case.staff.people.has(name) }
  claim if is_met_with(case, rule, signed, fewer, today) {
    is_met_with(case, rule, signed, more, today)
  }

  prove every signature: Signature {
    if is_given(signature, after_signing(signed, fewer, today))
        and case.staff.people.has(signature.signer) {
      is_given(signature, after_signing(signed, more, today))
    }
  }
}

proof fn more_signers_suffice(search: Search, fewer: [Name], more: [Name]) {
  require is_within(fewer, more)
  claim if suffices(search, fewer) { suffices(search, more) }

  if suffices(search, fewer) {
    prove every need in search.needs { is_met(search, need, more) } by {
      more_signers_meet_it(search.case, need.rule, search.signed, fewer, more, search.today)
    }
  }
}

// **Pools.** A need is met just when one of its pools can be filled, and that takes the pool's
// core and only its helpers.

proof fn order_is_ignored(case: Case, signed: [Approval], today: Date, before: Need, after: Need) {
  require is_stocked(case, signed, today, before),
    after.rule == before.rule,
    after.pools.size == before.pools.size
  require every index, pool in after.pools { is_reordered(before.pools[index], pool) }
  claim is_stocked(case, signed, today, after)
}

proof fn met_by_a_pool(search: Search, need: Need, group: [Name]) {
  require is_stocked(search.case, search.signed, search.today, need)
  claim is_met(search, need, group) == any pool in need.pools { serves(pool, group) }

  approvals = after_signing(search.signed, group, search.today)

  prove every pool in need.pools {
    every fit: judging.Fit {
      if fit.way == pool.way and meets(search.case, need.rule, approvals, fit) {
        is_drawn_from(pool, group, fit.signatures)
      }
    }
  }
}

proof fn core_is_within(pool: Pool, group: [Name]) {
  require has_true_core(pool), serves(pool, group)
  claim is_within(pool.core, group)
}

proof fn only_helpers_serve(pool: Pool, group: [Name], member: Name) {
  require every signature in pool.possible { signature.signer != member }
  claim if serves(pool, group) { serves(pool, all_but(group, member)) }
}

// **Branching.** The first bounds leave out no group, and narrower ones lose none that's sought.

proof fn no_pins_no_limit(search: Search, group: [Name], pins: Pins) {
  require every need in search.needs { is_stocked(search.case, search.signed, search.today, need) }

  require pins.is_empty()
  claim if suffices(search, group) { follows(search, group, pins) }

  if suffices(search, group) {
    prove every need in search.needs {
      any pool in need.pools { serves(pool, group) }
    } by {
      met_by_a_pool(search, need, group)
    }
  }
}

// A group that has all who are away in one that's enough can't need anyone else who's away.
proof fn no_other_absentee(search: Search, group: Group, other: [Name]) {
  claim if is_suggestible(search, group)
      and is_suggestible(search, other)
      and adds_nobody_away(search, other, group) {
    adds_nobody_away(search, group, other)
  }
}

// **Pruning.** A branch that keeps someone in vain has no group that's sought.

proof fn serves_an_open_pool(
  search: Search,
  group: Group,
  bounds: Bounds,
  index: Size,
  open: [Size],
) {
  require index < search.needs.size, lists_open_pools(search, bounds, index, open)
  claim if is_in_bounds(search, group, bounds) {
    any at in open { serves(search.needs[index].pools[at], group) }
  }
}

proof fn met_by_others_left(
  search: Search,
  need: Need,
  member: Name,
  people: [Name],
  others: [Name],
) {
  require every name in others { is_left(search, people, member, name) }
  require is_met(search, need, others)
  claim is_met_without(search, need, people, member)

  left = all_left(search, people, member)
  more_signers_meet_it(search.case, need.rule, search.signed, others, left, search.today)
}

proof fn no_use_no_reliance(
  search: Search,
  member: Name,
  bounds: Bounds,
  index: Size,
  open: [Size],
) {
  require index < search.needs.size, lists_open_pools(search, bounds, index, open)
  require is_stocked(search.case, search.signed, search.today, search.needs[index])
  claim if not (any at in open { search.needs[index].pools[at].helpers.has(member) }) {
    never_relies_on(search, search.needs[index], member, bounds)
  }

  need = search.needs[index]
  if not (any at in open { need.pools[at].helpers.has(member) }) {
    prove every group: Group {
      if is_in_bounds(search, group, bounds) { is_met_without(search, need, group, member) }
    } by {
      serves_an_open_pool(search, group, bounds, index, open)
      prove every at in open {
        if serves(need.pools[at], group) { serves(need.pools[at], all_but(group, member)) }
      } by {
        only_helpers_serve(need.pools[at], group, member)
      }

      met_by_a_pool(search, need, all_but(group, member))
      met_by_others_left(search, need, member, group, all_but(group, member))
    }
  }
}

proof fn cores_end_reliance(
  search: Search,
  need: Need,
  member: Name,
  bounds: Bounds,
  index: Size,
  open: [Size],
) {
  require index < search.needs.size, lists_open_pools(search, bounds, index, open)
  require is_stocked(search.case, search.signed, search.today, search.needs[index])
  require every at in open {
    is_met_without(search, need, bounds.kept + search.needs[index].pools[at].core, member)
  }

  claim never_relies_on(search, need, member, bounds)

  pools = search.needs[index].pools
  prove every group: Group {
    if is_in_bounds(search, group, bounds) { is_met_without(search, need, group, member) }
  } by {
    if open.first_where(at => serves(pools[at], group)) is some(at) {
      core_is_within(pools[at], group)
      people = bounds.kept + pools[at].core
      met_by_others_left(search, need, member, group, all_left(search, people, member))
    }
  }
}

// A group doesn't need a member whom none of the needs relies on.
proof fn kept_in_vain_no_group(search: Search, member: Name, bounds: Bounds) {
  require bounds.kept.has(member)
  require every need in search.needs { never_relies_on(search, need, member, bounds) }
  claim every group: Group { not is_sought(search, group, bounds) }

  prove every group: Group {
    if is_in_bounds(search, group, bounds) { not is_suggestible(search, group) }
  } by {
    left = all_left(search, group, member)
    prove suffices(search, left)
    if search.away.has(member) {
      prove not is_irreplaceable(search, group, member)
    } else {
      more_signers_suffice(search, left, all_but(group, member))
    }
  }
}

// **Trimming.** Whoever is needed stays needed as others are dropped. So any group that's enough,
// and needs its absentees, has a part that may be suggested.

proof fn needed_among_fewer(search: Search, fewer: [Name], more: [Name]) {
  require is_within(fewer, more)
  claim every member in fewer {
    if is_needed(search, more, member) { is_needed(search, fewer, member) }
  }

  prove every member in fewer {
    if is_needed(search, more, member) { is_needed(search, fewer, member) }
  } by {
    more_signers_suffice(search, all_but(fewer, member), all_but(more, member))
  }
}

proof fn absentees_still_needed(search: Search, fewer: [Name], more: [Name]) {
  require is_within(fewer, more)
  claim if needs_its_absentees(search, more) { needs_its_absentees(search, fewer) }
}

proof fn no_smaller_part_suffices(search: Search, part: [Name], group: [Name]) {
  claim if is_suggestible(search, group) and is_within(part, group) and suffices(search, part) {
    is_within(group, part)
  }

  if is_within(part, group) and group.first_where(name => not part.has(name)) is some(member) {
    more_signers_suffice(search, part, all_but(group, member))
  }
}

proof fn suggestible_groups_stand_for_all(search: Search) {
  claim every group: Group {
    if suffices(search, group) and needs_its_absentees(search, group) {
      has_suggestible_part(search, group)
    }
  }

  prove every group: Group {
    if suffices(search, group) and needs_its_absentees(search, group) {
      has_suggestible_part(search, group)
    }
  } by {
    trim(search, group)
  }
}

// Drops members who aren't needed, one at a time.
proof fn trim(search: Search, group: Group) {
  require suffices(search, group), needs_its_absentees(search, group), group.size <= 1 << 48
  claim has_suggestible_part(search, group)
  decreases group.size

  if group.first_where(member => not is_needed(search, group, member)) is some(member) {
    absentees_still_needed(search, all_but(group, member), group)
    trim(search, all_but(group, member))
  }
}

spec fn has_suggestible_part(search: Search, group: [Name]) -> Bool {
  any part: Group { is_suggestible(search, part) and is_within(part, group) }
}

proof fn suggestible_groups_are_all_it_takes(search: Search, groups: [Group], people: [Name]) {
  require every part: Group {
    if is_suggestible(search, part) { includes_one_of(part, groups) }
  }

  require has_suggestible_part(search, people)
  claim includes_one_of(people, groups)
}
