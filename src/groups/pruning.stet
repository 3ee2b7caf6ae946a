// Spots a branch that keeps someone whom none of its groups could need. Otherwise the search would
// try every mix of members from teams that are ruled out.
part of groups

// Whether the member could have helped with a pool that's no longer open. Only such a member
// is put to the slower test below. That leaves some branches unpruned, and a cut list may show
// their groups.
fn Search.has_lost_a_use(self, member: Name, open: OpenPools) -> Bool {
  for index, need in @needs {
    for at, pool in need.pools {
      if pool.helpers.has(member) and not open[index].has(at) { return true }
    }
  }

  false
}

// Whether every need is sure to be met without this member, who's kept. That's so if none of its
// open pools has a use for them, or if the cores replace them.
fn Search.is_kept_in_vain(self, member: Name, bounds: Bounds, open: OpenPools) -> Bool {
  proved require bounds.kept.has(member) and are_open(self, bounds, open)
  claim if result {
    every other: Group { not is_sought(self, other, bounds) }
  }

  for index, need in @needs {
    has_use = open[index].any(at => need.pools[at].helpers.has(member))
    proof no_use_no_reliance(self, member, bounds, index, open[index])
    if has_use and not @is_replaced_by_cores(index, member, bounds, open) { return false }
  }

  proof kept_in_vain_no_group(self, member, bounds)
  true
}

// Every group has those who are kept, and for each need it has the core of one open pool. This
// looks for a need each of whose open pools brings people who'd take over from the member, for the
// need at `index`.
fn Search.is_replaced_by_cores(
  self,
  index: Size,
  member: Name,
  bounds: Bounds,
  open: OpenPools,
) -> Bool {
  proved require index < @needs.size and are_open(self, bounds, open)
  claim if result { never_relies_on(self, @needs[index], member, bounds) }

  for other, need in @needs {
    if open[other].all(at => @others_take_over(index, member, bounds.kept, need.pools[at].core)) {
      proof cores_end_reliance(self, @needs[index], member, bounds, other, open[other])
      return true
    }
  }

  false
}

// Whether the rest of these people would meet the need at `index`, with the help of those who are
// in if the member is away.
fn Search.others_take_over(self, index: Size, member: Name, kept: [Name], core: [Name]) -> Bool {
  proved require index < @needs.size
  claim if result { is_met_without(self, @needs[index], kept + core, member) }

  people = kept + core
  var others = people.filter(name => name != member)
  if @meets(@needs[index], others) { return true }

  if not @away.has(member) { return false }
  bounds = Bounds { invited: others }
  if @recruit(edit others, index, bounds) is none { return false }
  proof met_by_others_left(self, @needs[index], member, people, others)
  true
}

// Someone who's left to sign if the member doesn't. For a member who's away, that includes anyone
// who isn't.
spec fn is_left(search: Search, group: [Name], member: Name, name: Name) -> Bool {
  name != member and (group.has(name) or (search.away.has(member) and not search.away.has(name)))
}

spec fn all_left(search: Search, group: [Name], member: Name) -> [Name] {
  search.case.staff.people.keys().filter(name => is_left(search, group, member, name))
}

spec fn is_met_without(search: Search, need: Need, group: [Name], member: Name) -> Bool {
  opaque
  is_met(search, need, all_left(search, group, member))
}

// Every group within the bounds would meet this need without the member.
spec fn never_relies_on(search: Search, need: Need, member: Name, bounds: Bounds) -> Bool {
  opaque
  every group: Group {
    if is_in_bounds(search, group, bounds) { is_met_without(search, need, group, member) }
  }
}
