// Gathers the signatures that could go toward each rule that isn't met, before the search starts.
part of groups

data Need { rule: Rule, pools: List<Pool> }

// The signatures that could go toward one way of meeting a rule.
data Pool {
  way: Way,
  given: List<Signature>,
  possible: List<Signature>,  // if everyone signed today
  helpers: Set<Name>,         // the signers of those
  core: List<Name>,           // helpers without whom its places can't be filled
}

// The most people who are tried for a pool's core, since each takes a fit. A larger core prunes
// more branches, so this also changes which groups a cut list shows.
const max_suspects = 25

fn Pool.new(case: Case, rule: Rule, way: Way, signed: [Approval], everyone: [Approval]) -> Pool {
  claim result.way == way and has_true_core(result)
  claim every today: Date {
    if is_everyone(case, everyone, today) { is_pool(case, rule, signed, today, result) }
  }

  possible = case.standing_signatures(rule, way, everyone)
  helpers = Set.of(possible.map(signature => signature.signer))
  given = case.standing_signatures(rule, way, signed)
  Pool { way, given, possible, helpers, core: core_of(way, given, possible) }
}

// Each fit clears the suspects who aren't in it, so it's steered away from those who are left.
fn core_of(way: Way, given: [Signature], possible: [Signature]) -> List<Name> {
  claim every name in result { is_vital(way, given, possible, name) }

  first = fitting.fit(way, given + possible) else return []
  var suspects = first.filter(signature => not given.has(signature)).map(each => each.signer)
  suspects.truncate(max_suspects)

  var core = List<Name>()
  while suspects.pop() is some(suspect) {
    invariant every name in core { is_vital(way, given, possible, name) }

    others = possible.filter(signature => signature.signer != suspect)
    candidates = given
      + others.filter(signature => not suspects.has(signature.signer))
      + others.filter(signature => suspects.has(signature.signer))
    match fitting.fit(way, candidates) {
      some(chosen) => suspects.retain(name => chosen.any(signature => signature.signer == name))
      none => core.push(suspect)
    }
  }

  core
}

fn Need.put_best_first(edit self, away: Set<Name>, usefulness: Map<Name, Int>) {
  claim @rule == old @rule and @pools.size == old @pools.size
  claim every index, pool in @pools { is_reordered((old @pools)[index], pool) }

  for edit pool in @pools {
    pool.possible.sort_by(signature => (away.has(signature.signer), -usefulness[signature.signer]))
  }
}

spec fn is_everyone(case: Case, approvals: [Approval], today: Date) -> Bool {
  opaque
  every signature: Signature {
    is_given(signature, approvals)
      == (signature.day == today and case.staff.people.has(signature.signer))
  }
}

spec fn is_stocked(case: Case, signed: [Approval], today: Date, need: Need) -> Bool {
  need.pools.size == need.rule.any_of.size and every index, pool in need.pools {
    pool.way == need.rule.any_of[index]
      and is_pool(case, need.rule, signed, today, pool)
      and has_true_core(pool)
  }
}

spec fn is_pool(case: Case, rule: Rule, signed: [Approval], today: Date, pool: Pool) -> Bool {
  opaque
  every signature: Signature {
    counts = counts_toward(case, rule, pool.way, signature)
    pool.given.has(signature) == (counts and is_given(signature, signed))
      and pool.possible.has(signature) == (counts and signature.day == today)
      and (pool.helpers.has(signature.signer) or not pool.possible.has(signature))
  }
}

spec fn has_true_core(pool: Pool) -> Bool {
  opaque
  every name in pool.core { is_vital(pool.way, pool.given, pool.possible, name) }
}

spec fn is_vital(way: Way, given: [Signature], possible: [Signature], name: Name) -> Bool {
  opaque
  every chosen: List<Signature> {
    not (is_fit(way, chosen) and every signature in chosen {
      given.has(signature) or (possible.has(signature) and signature.signer != name)
    })
  }
}

// The pool's places could be filled once the group had signed.
spec fn serves(pool: Pool, group: [Name]) -> Bool {
  opaque
  any chosen: List<Signature> { is_drawn_from(pool, group, chosen) }
}

spec fn is_drawn_from(pool: Pool, group: [Name], chosen: [Signature]) -> Bool {
  is_fit(pool.way, chosen) and every signature in chosen {
    pool.given.has(signature) or (pool.possible.has(signature) and group.has(signature.signer))
  }
}

spec fn is_reordered(before: Pool, after: Pool) -> Bool {
  identical(after, Pool { ..before, possible: after.possible })
    and is_permutation(before.possible, after.possible)
}
