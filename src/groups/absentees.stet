// Replaces the members of a group who are away with people who are in.
part of groups

// Has people who are in take over from each member who's away, wherever they can.
fn Search.with_absentees_replaced(self, take group: Group) -> Group {
  proved require suffices(self, group)
  claim suffices(self, result) and needs_its_absentees(self, result)

  absentees = group.filter(name => @away.has(name))
  for done, member in absentees {
    invariant every name in group {
      if @away.has(name) {
        absentees[done..].has(name) or is_irreplaceable(self, group, name)
      }
    }

    group = @completed_by_those_in(group.filter(name => name != member)) else continue
  }

  group
}

// Adds people who aren't away until the group is enough, or returns none if they can't make it so.
fn Search.completed_by_those_in(self, start: Group) -> Group? {
  claim if result is some(group) {
    suffices(self, group) and adds_nobody_away(self, start, group)
  }

  claim if result is none {
    every other: Group {
      if adds_nobody_away(self, start, other) { not suffices(self, other) }
    }
  }

  bounds = Bounds { invited: start }
  var group = copy start
  for index, need in @needs {
    if not @meets(need, group) and @recruit(edit group, index, bounds) is none { return none }
  }

  group
}

// Anyone in `more` who's away is in `group` too.
spec fn adds_nobody_away(search: Search, group: [Name], more: [Name]) -> Bool {
  every name in more { group.has(name) or not search.away.has(name) }
}

spec fn is_irreplaceable(search: Search, group: [Name], member: Name) -> Bool {
  opaque
  every others: Group {
    if not others.has(member) and adds_nobody_away(search, group, others) {
      not suffices(search, others)
    }
  }
}

spec fn needs_its_absentees(search: Search, group: [Name]) -> Bool {
  opaque
  every member in group {
    if search.away.has(member) { is_irreplaceable(search, group, member) }
  }
}
