// Comes up with one group for a branch, by meeting each need in turn and then dropping whoever
// turns out not to be needed.
part of groups

// For each need, the indexes of the pools that could still be filled within some bounds.
type OpenPools = List<List<Size>>

// Returns a group of people who may be asked, though it needn't have all who are kept. For each
// need it takes the open way that adds the fewest people, which tends to give the smallest group,
// but doesn't always.
//
// Returns none if there's no such group, or none could have a use for all who are kept.
fn Search.propose(self, bounds: Bounds) -> Group? {
  claim if result is some(group) { is_suggestible(self, group) }
  claim if result is none {
    every other: Group { not is_sought(self, other, bounds) }
  }

  claim if result is none and bounds.kept.is_empty() {
    every other: Group { not is_in_bounds(self, other, bounds) }
  }

  if not bounds.kept.all(name => @may_ask(name, bounds)) { return none }

  var group = List<Name>(), open: OpenPools = []
  for index in 0..@needs.size {
    // Recruiting for a later need never undoes an earlier one.
    invariant every met in @needs[..index] { is_met(self, met, group) }
    invariant open.size == index
      and every done, indexes in open { lists_open_pools(self, bounds, done, indexes) }

    open.push(try @recruit(edit group, index, bounds))
  }

  for member in bounds.kept {
    if @has_lost_a_use(member, open) and @is_kept_in_vain(member, bounds, open) { return none }
  }

  @trimmed(@with_absentees_replaced(group))
}

// Adds to the group whoever would have to sign to meet one need in its cheapest way. Returns the
// indexes of that need's open pools, or none if no pool is open.
fn Search.recruit(self, edit group: Group, index: Size, bounds: Bounds) -> List<Size>? {
  proved require index < @needs.size
  claim every name in group { (old group).has(name) or @may_ask(name, bounds) }
  claim every met in @needs {
    if is_met(self, met, old group) { is_met(self, met, group) }
  }

  claim if result is some(open) {
    is_met(self, @needs[index], group) and lists_open_pools(self, bounds, index, open)
  }

  claim if result is none { lists_open_pools(self, bounds, index, []) }
  claim if result is none and bounds.pins.is_empty() {
    every other: Group {
      if is_allowed(self, other, bounds) { not is_met(self, @needs[index], other) }
    }
  }

  need = @needs[index]
  var choices = List<List<Name>>(), open = List<Size>()
  for at, pool in need.pools {
    invariant choices.size == open.size and every each in open { each < at }
    invariant every earlier in 0..at {
      open.has(earlier) or is_closed(self, bounds, index, earlier)
    }

    invariant every people in choices { is_allowed(self, people, bounds) }
    invariant every people in choices { is_met(self, need, group + people) }

    if bounds.pins.get(index) is some(pin) and pin != at { continue }
    choices.push(@newcomers(need.rule, pool, group, bounds) else continue)
    open.push(at)
  }

  prove every other: Group {
    if choices.is_empty() and bounds.pins.is_empty() and is_allowed(self, other, bounds) {
      not is_met(self, need, other)
    }
  } by {
    met_by_a_pool(self, need, other)
  }

  best = try choices.min_by(people => @cost_of(people))
  prove every met in @needs {
    if is_met(self, met, group) { is_met(self, met, group + best) }
  } by {
    more_signers_meet_it(@case, met.rule, @signed, group, group + best, @today)
  }

  group.extend(best)
  open
}

// Returns who would have to sign, besides `group`, to fill the pool's places.
fn Search.newcomers(self, rule: Rule, pool: Pool, group: [Name], bounds: Bounds) -> List<Name>? {
  proved require rule.any_of.has(pool.way) and is_pool(@case, rule, @signed, @today, pool)
  claim if result is some(people) { is_allowed(self, people, bounds) }
  claim if result is some(people) { is_met_with(@case, rule, @signed, group + people, @today) }
  claim if result is none { is_ruled_out(self, pool, bounds) }

  // The fit favors earlier candidates, so those that need nobody new come first.
  candidates = pool.given
    + pool.possible.filter(signature => group.has(signature.signer))
    + pool.possible.filter(signature => {
      not group.has(signature.signer) and @may_ask(signature.signer, bounds)
    })

  signatures = try fitting.fit(pool.way, candidates)
  people = signatures
    .filter(signature => not pool.given.has(signature) and not group.has(signature.signer))
    .map(signature => signature.signer)

  spec approvals = after_signing(@signed, group + people, @today)
  prove every signature in signatures { is_given(signature, approvals) } by {
    given_after_signing(signature, @signed, group + people, @today)
  }

  people
}

// Fewer people are better, and then those who could help with more of the needs.
fn Search.cost_of(self, people: [Name]) -> (Int, Int) {
  (people.size, -people.sum(name => @usefulness[name]))
}

// Someone who was added for a later need may have made an earlier member unnecessary.
fn Search.trimmed(self, take group: Group) -> Group {
  proved require suffices(self, group) and needs_its_absentees(self, group)
  claim is_suggestible(self, result)

  for index in reverse 0..group.size {
    // The group stays enough, and whoever was needed is still needed once others have gone.
    invariant suffices(self, group) and needs_its_absentees(self, group) and index <= group.size
    invariant every member in group[index..] { is_needed(self, group, member) }

    others = group[..index] + group[index + 1..]
    proof more_signers_suffice(self, all_but(group, group[index]), others)
    proof needed_among_fewer(self, others, group)
    proof absentees_still_needed(self, others, group)
    if @is_enough(others) { group = others }
  }

  proof more_signers_suffice(self, group, group.sorted())
  proof needed_among_fewer(self, group.sorted(), group)
  group.sorted()
}

spec fn is_ruled_out(search: Search, pool: Pool, bounds: Bounds) -> Bool {
  opaque
  every group: Group {
    if is_allowed(search, group, bounds) { not serves(pool, group) }
  }
}

spec fn is_closed(search: Search, bounds: Bounds, index: Int, at: Int) -> Bool {
  need = search.needs.get(index) else return true
  pool = need.pools.get(at) else return true
  not permits(bounds.pins, index, at) or is_ruled_out(search, pool, bounds)
}

spec fn lists_open_pools(search: Search, bounds: Bounds, index: Int, indexes: [Size]) -> Bool {
  need = search.needs.get(index) else return false
  (every at in indexes { at < need.pools.size })
    and every at in 0..need.pools.size { indexes.has(at) or is_closed(search, bounds, index, at) }
}

spec fn are_open(search: Search, bounds: Bounds, open: OpenPools) -> Bool {
  open.size == search.needs.size
    and every index, indexes in open { lists_open_pools(search, bounds, index, indexes) }
}
