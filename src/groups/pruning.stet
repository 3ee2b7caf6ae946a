// Spots a branch that keeps someone whom none of its groups could need. Otherwise the search would
// try every mix of members from teams that are ruled out.
part of groups

// Whether the member could have helped with a pool that's no longer open. It only affects speed.
fn Search.has_lost_a_use(self, member: Name, open: OpenPools) -> Bool {
  for index, need in @needs {
    for at, pool in need.pools {
      if pool.helpers.has(member) and not open[index].has(at) { return true }
    }
  }

  false
}

// Whether each need either has no use for this member, who's kept, or is sure to be met without
// them.
fn Search.is_spare(self, member: Name, bounds: Bounds, open: OpenPools) -> Bool {
  proved require bounds.kept.has(member) and are_open(self, bounds, open)
  claim if result {
    every other: Group { not is_sought(self, other, bounds) }
  }

  for index, need in @needs {
    has_use = open[index].any(at => need.pools[at].helpers.has(member))
    proof no_use_can_spare(self, member, bounds, index, open[index])
    if has_use and not @is_met_anyway(index, member, bounds, open) { return false }
  }

  proof spare_member_no_group(self, member, bounds)
  true
}

// Whether there's a need such that, whichever of its open pools is used, that pool's core and those
// who are kept could do without the member for `need`.
fn Search.is_met_anyway(self, index: Size, member: Name, bounds: Bounds, open: OpenPools) -> Bool {
  proved require index < @needs.size and are_open(self, bounds, open)
  claim if result { can_spare(self, @needs[index], member, bounds) }

  for other, need in @needs {
    if open[other].all(at => @can_do_without(member, index, bounds.kept, need.pools[at].core)) {
      proof cores_can_spare(self, @needs[index], member, bounds, other, open[other])
      return true
    }
  }

  false
}

// Whether the rest of these people would meet the need, with the help of those who are in if the
// member is away.
fn Search.can_do_without(self, member: Name, index: Size, kept: [Name], core: [Name]) -> Bool {
  proved require index < @needs.size
  claim if result { is_spare_among(self, @needs[index], member, kept + core) }

  people = kept + core
  var others = people.filter(name => name != member)
  if @meets(@needs[index], others) { return true }

  if not @away.has(member) { return false }
  bounds = Bounds { invited: others }
  if @recruit(edit others, index, bounds) is none { return false }
  proof met_by_others_left(self, @needs[index], member, people, others)
  true
}

// Someone who's left to sign if the member doesn't. For a member who's away, that includes anyone
// who isn't.
spec fn is_left(search: Search, group: [Name], member: Name, name: Name) -> Bool {
  name != member and (group.has(name) or (search.away.has(member) and not search.away.has(name)))
}

spec fn all_left(search: Search, group: [Name], member: Name) -> [Name] {
  search.case.staff.people.keys().filter(name => is_left(search, group, member, name))
}

spec fn is_met_without(search: Search, need: Need, group: [Name], member: Name) -> Bool {
  is_met(search, need, all_left(search, group, member))
}

// Any group that has these people could do without the member for this need.
spec fn is_spare_among(search: Search, need: Need, member: Name, people: [Name]) -> Bool {
  opaque
  every group: Group {
    if is_within(people, group) { is_met_without(search, need, group, member) }
  }
}

// Every group within bounds could do without the member for this need.
spec fn can_spare(search: Search, need: Need, member: Name, bounds: Bounds) -> Bool {
  opaque
  every group: Group {
    if is_in_bounds(search, group, bounds) { is_met_without(search, need, group, member) }
  }
}
