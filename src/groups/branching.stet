// Divides the groups that are still to be found into branches.
//
// Any group other than a branch's own has to leave out one of that group's members. So leaving out
// each member in turn reaches them all.
part of groups

// The groups within its bounds are found in this branch or below it.
data Branch { group: Group, bounds: Bounds }

// Narrows the search to the groups that have all of `kept` and none of `excluded`, and that fill
// the pinned pools.
data Bounds {
  excluded: List<Name> = [],
  kept: List<Name> = [],
  pins: Pins = Map(),
  invited: List<Name>? = none,  // If there's a list, nobody else who's away may be asked.
}

// For the indexes of some needs, the index of the one pool that's to meet each.
type Pins = Map<Int, Size>

// The most joint ways of one rule that are searched together. It's for speed, but it also
// changes which groups a cut list shows.
const max_mixed_ways = 3

// Splitting a new group's branch at once may turn up a smaller group. One that costs more than this
// waits its turn, and the list may fill without it. So this too changes what a cut list shows.
const max_eager_cost = 20

fn Search.may_ask(self, name: Name, bounds: Bounds) -> Bool {
  not bounds.excluded.has(name)
    and (bounds.invited is not some(invited) or not @away.has(name) or invited.has(name))
}

// Small groups come first, and then new ones, which bring the search nearer to its limit.
fn next_branch(branches: [Branch], found: Set<Group>) -> Size? {
  branches.find_min_by(branch => (branch.group.size, found.has(branch.group)))
}

// It takes a proposal for each member, and each proposal tries to replace each member who's away.
fn Search.cost_to_split(self, group: Group) -> Int {
  group.size * (1 + group.count(name => @away.has(name)))
}

fn Search.split(self, branch: Branch) -> List<Branch> {
  proved require is_suggestible(self, branch.group)
  claim every child in result { is_suggestible(self, child.group) }
  claim every other: Group {
    if is_sought(self, other, branch.bounds) {
      is_within(branch.group, other) or lead_to(self, result, other)
    }
  }

  Branch { group, bounds } = branch
  index = @need_to_pin(bounds.pins) else return @leave_out_of(group, bounds)
  var children = List<Branch>()
  for at in 0..@needs[index].pools.size {
    invariant every other: Group {
      if is_sought(self, other, bounds)
          and (any pool in @needs[index].pools[..at] { serves(pool, other) }) {
        is_within(group, other) or lead_to(self, children, other)
      }
    }

    var pinned = copy bounds
    pinned.pins[index] = at
    children.append(@leave_out_of(group, pinned))
  }

  children
}

// Leaving out members makes a branch for each mix of them, with one from each joint way of a rule.
// Past a few such ways, it's cheaper to search each way by itself. This returns the index of the
// need that has the most, among those that aren't pinned yet.
fn Search.need_to_pin(self, pins: Pins) -> Size? {
  claim if result is some(index) { index < @needs.size }

  counts = List.filled_by(@needs.size, index => {
    if pins.has(index) { 0 } else { @needs[index].pools.count(pool => pool.way.is_joint()) }
  })

  most = try counts.find_max_by(count => count)
  if counts[most] > max_mixed_ways { most } else { none }
}

// The members who are away go first. A group that keeps them all can't need anyone else who's away,
// so nobody else who's away is asked to replace a member who's in.
fn Search.leave_out_of(self, group: Group, bounds: Bounds) -> List<Branch> {
  proved require is_suggestible(self, group)
  claim every child in result { is_suggestible(self, child.group) }
  claim every other: Group {
    if is_sought(self, other, bounds) { is_within(group, other) or lead_to(self, result, other) }
  }

  absentees = group.filter(name => @away.has(name))
  kept = bounds.kept + absentees.filter(name => not bounds.kept.has(name))
  settled = Bounds { ..bounds, kept, invited: absentees }
  prove every other: Group {
    if is_sought(self, other, bounds) and is_within(absentees, other) {
      is_sought(self, other, settled)
    }
  } by {
    no_other_absentee(self, group, other)
  }

  @leave_out_each(absentees, bounds) + @leave_out_each(group, settled)
}

fn Search.leave_out_each(self, members: [Name], bounds: Bounds) -> List<Branch> {
  claim every child in result { is_suggestible(self, child.group) }
  claim every other: Group {
    if is_sought(self, other, bounds) { is_within(members, other) or lead_to(self, result, other) }
  }

  var children = List<Branch>(), kept = copy bounds.kept
  for member in members {
    invariant every other: Group {
      if is_sought(self, other, bounds) { is_within(kept, other) or lead_to(self, children, other) }
    }

    if kept.has(member) { continue }
    narrower = Bounds { ..bounds, excluded: bounds.excluded + [member], kept }
    prove every other: Group {
      if is_sought(self, other, bounds) and is_within(kept, other) {
        other.has(member) or is_sought(self, other, narrower)
      }
    }

    if @propose(narrower) is some(group) { children.push(Branch { group, bounds: narrower }) }
    kept.push(member)
  }

  children
}

spec fn is_allowed(search: Search, group: [Name], bounds: Bounds) -> Bool {
  every name in group { search.may_ask(name, bounds) }
}

spec fn permits(pins: Pins, index: Int, at: Int) -> Bool {
  pins.get(index) is not some(pin) or pin == at
}

spec fn follows(search: Search, group: [Name], pins: Pins) -> Bool {
  opaque
  every index, need in search.needs {
    any at, pool in need.pools { permits(pins, index, at) and serves(pool, group) }
  }
}

spec fn is_in_bounds(search: Search, group: [Name], bounds: Bounds) -> Bool {
  is_allowed(search, group, bounds)
    and is_within(bounds.kept, group)
    and follows(search, group, bounds.pins)
}

// The group is one that a branch with these bounds has to lead to.
spec fn is_sought(search: Search, group: [Name], bounds: Bounds) -> Bool {
  opaque
  is_suggestible(search, group) and is_in_bounds(search, group, bounds)
}

spec fn lead_to(search: Search, branches: [Branch], group: [Name]) -> Bool {
  any branch in branches { is_sought(search, group, branch.bounds) }
}
