// Finds groups of people who would complete an approval if they all signed today.
part lemmas/groups

import time { Date }
import ./authority { Case, Signature, counts_toward, is_given }
import ./contract { Approval }
import ./fitting { is_fit }
import ./judging { Finding, can_meet, meets }
import ./names { Name }
import ./policy { Rule, Way }

// Its names are sorted.
pub type Group = List<Name>

pub type Limit = Int where it >= 1

pub data Suggestions {
  groups: List<Group> = [],  // smaller ones first, and none with a member who isn't needed
  has_more: Bool = false,    // whether the limit left any out
}

// The signatures that could go toward one way of meeting a rule.
data Pool {
  way: Way,
  given: List<Signature>,
  possible: List<Signature>,  // if everyone who isn't left out signed today
  helpers: Set<Name>,         // the signers of those
}

data Need { rule: Rule, pools: List<Pool> }

type Search {
  case: Case,
  signed: [Approval],
  today: Date,
  left_out: read Set<Name>,
  needs: List<Need>,
  usefulness: Map<Name, Int>,  // how many of the needs each person could help with
}
  claim every need in @needs { is_stocked(@case, @signed, @today, @left_out, need) }

// For the indexes of some needs, the index of the one pool that's to meet each.
type Pins = Map<Int, Size>

// The most joint ways of one rule that are searched together. It only affects speed.
const max_mixed_ways = 3

// The groups that have all of `kept` and none of `excluded`, and that fill the pinned pools, are
// found in this branch or below it.
data Branch { group: Group, excluded: List<Name>, kept: List<Name>, pins: Pins }

pub fn approvals_by(group: [Name], day: Date) -> List<Approval> {
  group.map(signer => Approval { signer, day })
}

// Nobody in `left_out` is asked to sign, though a stand-in may be asked to sign for them.
//
// Any group other than a branch's own has to leave out one of that group's members. So leaving out
// each member in turn reaches them all, and the search can stop as soon as it has enough.
pub fn suggest(
  case: Case,
  findings: [Finding],
  signed: [Approval],
  today: Date,
  limit: Limit,
  left_out: Set<Name>,
) -> Suggestions {
  claim every group in result.groups { has_none_of(group, left_out) }
  claim every group in result.groups {
    judging.is_covered(findings) and meets_all(case, unmet_rules(findings), signed, group, today)
  }

  claim every group in result.groups {
    every part: Group {
      if is_within(part, group) and meets_all(case, unmet_rules(findings), signed, part, today) {
        is_within(group, part)
      }
    }
  }

  claim every other: Group {
    if judging.is_covered(findings)
        and has_none_of(other, left_out)
        and meets_all(case, unmet_rules(findings), signed, other, today) {
      not result.groups.is_empty()
    }
  }

  claim if result.has_more { result.groups.size == limit } else { result.groups.size <= limit }
  claim every other: Group {
    if judging.is_covered(findings)
        and has_none_of(other, left_out)
        and meets_all(case, unmet_rules(findings), signed, other, today) {
      result.has_more or includes_one_of(other, result.groups)
    }
  }

  if not judging.is_covered(findings) { return Suggestions {} }

  search = Search.new(case, findings, signed, today, left_out)
  prove every group: Group {
    suffices(search, group) == meets_all(case, unmet_rules(findings), signed, group, today)
  }

  proof minimal_groups_stand_for_all(search)
  pins: Pins = Map()
  prove every group: Group {
    is_sought(search, group, [], [], pins) == is_minimal(search, group)
  } by {
    no_pins_no_limit(search, group, pins)
  }

  first = search.propose(excluded: [], kept: [], pins) else return Suggestions {}
  var branches: List<Branch> = [Branch { group: first, excluded: [], kept: [], pins }]
  var found = Set<Group>(), has_more = false
  while not has_more and next_branch(branches, found) is some(index) {
    invariant every branch in branches { is_minimal(search, branch.group) }
    invariant every group in found { is_minimal(search, group) }

    // Each group with no spare member has been found, or lies in a branch that's still open.
    invariant every other: Group {
      if is_minimal(search, other) and not has_more {
        (any group in found { is_within(group, other) }) or lead_to(search, branches, other)
      }
    }

    branch = branches.remove(index)
    if found.size == limit and not found.has(branch.group) {
      has_more = true
    } else {
      found.add(branch.group)
      branches.append(search.split(branch))
    }
  }

  prove every group in found {
    every part: Group {
      if is_within(part, group) and suffices(search, part) { is_within(group, part) }
    }
  } by {
    no_smaller_part_suffices(search, part, group)
  }

  groups = found.keys().sorted_by(group => (group.size, group))

  prove every other: Group {
    if has_minimal_part(search, other) and not has_more { includes_one_of(other, groups) }
  } by {
    minimal_groups_are_all_it_takes(search, groups, other)
  }

  Suggestions { groups, has_more }
}

// Small groups come first, and then new ones, which bring the search nearer to its limit.
fn next_branch(branches: [Branch], found: Set<Group>) -> Size? {
  branches.find_min_by(branch => (branch.group.size, found.has(branch.group)))
}

fn Search.new(
  case: Case,
  findings: [Finding],
  signed: [Approval],
  today: Date,
  left_out: Set<Name>,
) -> Search {
  claim identical(result.case, case) and result.signed == signed and result.today == today
  claim identical(result.left_out, left_out)
  claim result.needs.map(need => need.rule) == unmet_rules(findings)

  var everyone = approvals_by(case.staff.people.keys(), today)
  everyone.retain(approval => not left_out.has(approval.signer))
  prove is_everyone(case, everyone, today, left_out)
  var needs = findings.filter(finding => finding.fit is none).map(finding => Need {
    rule: finding.rule,
    pools: finding.rule.any_of.map(way => Pool.new(case, finding.rule, way, signed, everyone)),
  })

  var usefulness = Map<Name, Int>()
  for need in needs {
    var helpers = Set<Name>()
    for pool in need.pools { helpers.add_all(pool.helpers) }
    for helper in helpers { usefulness.increment(helper) }
  }

  for edit need in needs {
    invariant needs.map(each => each.rule) == unmet_rules(findings)
    invariant every each in needs { is_stocked(case, signed, today, left_out, each) }

    spec before = need
    need.put_useful_first(usefulness)
    proof order_is_ignored(case, signed, today, left_out, before, need)
  }

  Search { case, signed, today, left_out, needs, usefulness }
}

fn Need.put_useful_first(edit self, usefulness: Map<Name, Int>) {
  claim @rule == old @rule and @pools.size == old @pools.size
  claim every index, pool in @pools { is_reordered((old @pools)[index], pool) }

  for edit pool in @pools {
    pool.possible.sort_by(signature => -usefulness[signature.signer])
  }
}

fn Pool.new(case: Case, rule: Rule, way: Way, signed: [Approval], everyone: [Approval]) -> Pool {
  claim result.way == way
  claim every today: Date {
    every left_out: Set<Name> {
      if is_everyone(case, everyone, today, left_out) {
        is_pool(case, rule, signed, today, left_out, result)
      }
    }
  }

  possible = case.standing_signatures(rule, way, everyone)
  helpers = Set.of(possible.map(signature => signature.signer))
  Pool { way, given: case.standing_signatures(rule, way, signed), possible, helpers }
}

fn Search.split(self, branch: Branch) -> List<Branch> {
  claim every child in result { is_minimal(self, child.group) }
  claim every other: Group {
    if is_sought(self, other, branch.excluded, branch.kept, branch.pins) {
      is_within(branch.group, other) or lead_to(self, result, other)
    }
  }

  index = @need_to_pin(branch.pins) else return @leave_out_each(branch, branch.pins)
  var children = List<Branch>()
  for at in 0..@needs[index].pools.size {
    invariant every other: Group {
      if is_sought(self, other, branch.excluded, branch.kept, branch.pins)
          and (any pool in @needs[index].pools[..at] { serves(pool, other) }) {
        is_within(branch.group, other) or lead_to(self, children, other)
      }
    }

    var pins = copy branch.pins
    pins[index] = at
    children.append(@leave_out_each(branch, pins))
  }

  children
}

// Leaving out members makes a branch for each mix of them, with one from each joint way of a rule.
// Past a few such ways, it's cheaper to search each way by itself. This returns the index of the
// need that has the most, among those that aren't pinned yet.
fn Search.need_to_pin(self, pins: Pins) -> Size? {
  claim if result is some(index) { index < @needs.size }

  counts = List.filled_by(@needs.size, index => {
    @needs[index].open_pools(pins.get(index)).count(pool => pool.way.is_joint())
  })

  most = try counts.find_max_by(count => count)
  if counts[most] > max_mixed_ways { most } else { none }
}

fn Need.open_pools(self, pin: Size?) -> [Pool] {
  at = pin else return @pools
  @pools[at..at + 1]
}

fn Search.leave_out_each(self, branch: Branch, pins: Pins) -> List<Branch> {
  claim every child in result { is_minimal(self, child.group) }
  claim every other: Group {
    if is_sought(self, other, branch.excluded, branch.kept, pins) {
      is_within(branch.group, other) or lead_to(self, result, other)
    }
  }

  var children = List<Branch>(), kept = copy branch.kept
  for member in branch.group {
    invariant every other: Group {
      if is_sought(self, other, branch.excluded, branch.kept, pins) {
        is_within(kept, other) or lead_to(self, children, other)
      }
    }

    if kept.has(member) { continue }
    excluded = branch.excluded + [member]
    prove every other: Group {
      if is_sought(self, other, branch.excluded, branch.kept, pins) and is_within(kept, other) {
        other.has(member) or is_sought(self, other, excluded, kept, pins)
      }
    }

    if @propose(excluded, kept, pins) is some(group) {
      children.push(Branch { group, excluded, kept, pins })
    }

    kept.push(member)
  }

  children
}

// Returns a group that has none of `excluded`. For each need it takes the open way that adds the
// fewest people, which tends to give the smallest group, but doesn't always.
//
// Returns none if there's no such group, or none could have a use for all of `kept`.
fn Search.propose(self, excluded: [Name], kept: [Name], pins: Pins) -> Group? {
  claim if result is some(group) { is_minimal(self, group) }
  claim if result is none {
    every other: Group { not is_sought(self, other, excluded, kept, pins) }
  }

  var group = List<Name>(), idle = copy kept
  for done, need in @needs {
    invariant every met in @needs[..done] { is_met_with(@case, met.rule, @signed, group, @today) }

    // No need so far has a use for anyone who's still idle.
    invariant every index in 0..done {
      can_do_without(pools_for(self, index, pins), excluded, idle)
    }

    spec was_idle = idle
    var choices = List<List<Name>>()
    pools = need.open_pools(pins.get(done))
    for tried, pool in pools {
      invariant is_within(idle, was_idle) and can_do_without(pools[..tried], excluded, idle)
      invariant if choices.is_empty() {
        every earlier in pools[..tried] { is_ruled_out(earlier, excluded) }
      }

      invariant every people in choices { has_none_of(people, @left_out) }
      invariant every people in choices {
        is_met_with(@case, need.rule, @signed, group + people, @today)
      }

      choices.push(@newcomers(need.rule, pool, group, excluded) else continue)
      idle.retain(name => not pool.helpers.has(name))
    }

    best = try choices.min_by(people => (people.size, -people.sum(name => @usefulness[name])))
    prove every met in @needs[..done] {
      is_met_with(@case, met.rule, @signed, group + best, @today)
    } by {
      more_signers_meet_it(@case, met.rule, @signed, group, group + best, @today)
    }

    group.extend(best)
  }

  proof idle_member_no_group(self, excluded, kept, pins, idle)
  if not idle.is_empty() { return none }

  // Someone who was added for a later need may have made an earlier member unnecessary.
  for index in reverse 0..group.size {
    // The group stays enough, and whoever was needed is still needed once others have gone.
    invariant suffices(self, group) and has_none_of(group, @left_out) and index <= group.size
    invariant every member in group[index..] { is_needed(self, group, member) }

    others = group[..index] + group[index + 1..]
    proof more_signers_suffice(self, all_but(group, group[index]), others)
    proof needed_among_fewer(self, others, group)
    if @is_enough(others) { group = others }
  }

  proof more_signers_suffice(self, group, group.sorted())
  proof needed_among_fewer(self, group.sorted(), group)
  group.sorted()
}

// Returns who would have to sign, besides `group`, to fill the pool's places.
fn Search.newcomers(self, rule: Rule, pool: Pool, group: [Name], excluded: [Name]) -> List<Name>? {
  proved require rule.any_of.has(pool.way)
    and is_pool(@case, rule, @signed, @today, @left_out, pool)
  claim if result is some(people) { has_none_of(people, @left_out) }
  claim if result is some(people) { is_met_with(@case, rule, @signed, group + people, @today) }
  claim if result is none { is_ruled_out(pool, excluded) }

  // The fit favors earlier candidates, so those that need nobody new come first.
  candidates = pool.given
    + pool.possible.filter(signature => group.has(signature.signer))
    + pool.possible.filter(signature => {
      not group.has(signature.signer) and not excluded.has(signature.signer)
    })

  signatures = try fitting.fit(pool.way, candidates)
  people = signatures
    .filter(signature => not pool.given.has(signature) and not group.has(signature.signer))
    .map(signature => signature.signer)

  spec approvals = after_signing(@signed, group + people, @today)
  prove every signature in signatures { is_given(signature, approvals) } by {
    given_after_signing(signature, @signed, group + people, @today)
  }

  people
}

fn Search.is_enough(self, group: [Name]) -> Bool {
  claim result == suffices(self, group)

  approvals = @signed + approvals_by(group, @today)
  @needs.all(need => judging.meet(@case, need.rule, approvals) is not none)
}

// The approvals that there would be once the group had signed.
pub spec fn after_signing(signed: [Approval], group: [Name], today: Date) -> [Approval] {
  signed + group.map(signer => Approval { signer, day: today })
}

pub spec fn unmet_rules(findings: [Finding]) -> [Rule] {
  findings.filter(finding => finding.fit is none).map(finding => finding.rule)
}

pub spec fn is_met_with(
  case: Case,
  rule: Rule,
  signed: [Approval],
  group: [Name],
  today: Date,
) -> Bool {
  opaque
  can_meet(case, rule, after_signing(signed, group, today))
}

pub spec fn meets_all(
  case: Case,
  rules: [Rule],
  signed: [Approval],
  group: [Name],
  today: Date,
) -> Bool {
  every rule in rules { is_met_with(case, rule, signed, group, today) }
}

spec fn suffices(search: Search, group: [Name]) -> Bool {
  opaque
  every need in search.needs {
    is_met_with(search.case, need.rule, search.signed, group, search.today)
  }
}

pub spec fn is_within(part: [Name], whole: [Name]) -> Bool {
  every name in part { whole.has(name) }
}

pub spec fn has_none_of(group: [Name], people: Set<Name>) -> Bool {
  every name in group { not people.has(name) }
}

pub spec fn includes_one_of(people: [Name], groups: [Group]) -> Bool {
  any group in groups { is_within(group, people) }
}

spec fn all_but(group: [Name], member: Name) -> [Name] { group.filter(name => name != member) }

spec fn is_needed(search: Search, group: [Name], member: Name) -> Bool {
  opaque
  not suffices(search, all_but(group, member))
}

spec fn is_minimal(search: Search, group: [Name]) -> Bool {
  opaque
  suffices(search, group)
    and has_none_of(group, search.left_out)
    and every member in group { is_needed(search, group, member) }
}

spec fn is_everyone(case: Case, approvals: [Approval], today: Date, left_out: Set<Name>) -> Bool {
  opaque
  every signature: Signature {
    is_given(signature, approvals)
      == (signature.day == today
        and case.staff.people.has(signature.signer)
        and not left_out.has(signature.signer))
  }
}

spec fn is_stocked(
  case: Case,
  signed: [Approval],
  today: Date,
  left_out: Set<Name>,
  need: Need,
) -> Bool {
  need.pools.size == need.rule.any_of.size and every index, pool in need.pools {
    pool.way == need.rule.any_of[index] and is_pool(case, need.rule, signed, today, left_out, pool)
  }
}

spec fn is_pool(
  case: Case,
  rule: Rule,
  signed: [Approval],
  today: Date,
  left_out: Set<Name>,
  pool: Pool,
) -> Bool {
  opaque
  every signature: Signature {
    is_allowed = counts_toward(case, rule, pool.way, signature)
    pool.given.has(signature) == (is_allowed and is_given(signature, signed))
      and pool.possible.has(signature)
        == (is_allowed and signature.day == today and not left_out.has(signature.signer))
      and (pool.helpers.has(signature.signer) or not pool.possible.has(signature))
  }
}

// The pool's places could be filled once the group had signed.
spec fn serves(pool: Pool, group: [Name]) -> Bool {
  opaque
  any chosen: List<Signature> { is_drawn_from(pool, group, chosen) }
}

spec fn is_drawn_from(pool: Pool, group: [Name], chosen: [Signature]) -> Bool {
  is_fit(pool.way, chosen) and every signature in chosen {
    pool.given.has(signature) or (pool.possible.has(signature) and group.has(signature.signer))
  }
}

spec fn is_ruled_out(pool: Pool, excluded: [Name]) -> Bool {
  opaque
  every group: Group {
    if avoids(group, excluded) { not serves(pool, group) }
  }
}

// None of `idle` could help with a pool that's still open.
spec fn can_do_without(pools: [Pool], excluded: [Name], idle: [Name]) -> Bool {
  every pool in pools {
    is_ruled_out(pool, excluded) or every name in idle { not pool.helpers.has(name) }
  }
}

spec fn avoids(group: [Name], excluded: [Name]) -> Bool {
  every name in excluded { not group.has(name) }
}

// The pools that may be used to meet a need.
spec fn pools_for(search: Search, index: Int, pins: Pins) -> [Pool] {
  need = search.needs.get(index) else return []
  at = pins.get(index) else return need.pools
  if at < need.pools.size { need.pools[at..at + 1] } else { [] }
}

spec fn follows(search: Search, group: [Name], pins: Pins) -> Bool {
  opaque
  every index in 0..search.needs.size {
    any pool in pools_for(search, index, pins) { serves(pool, group) }
  }
}

// The group is one that a branch with these `excluded`, `kept` and `pins` has to lead to.
spec fn is_sought(
  search: Search,
  group: [Name],
  excluded: [Name],
  kept: [Name],
  pins: Pins,
) -> Bool {
  opaque
  is_minimal(search, group)
    and avoids(group, excluded)
    and is_within(kept, group)
    and follows(search, group, pins)
}

spec fn lead_to(search: Search, branches: [Branch], group: [Name]) -> Bool {
  any branch in branches {
    is_sought(search, group, branch.excluded, branch.kept, branch.pins)
  }
}

spec fn is_reordered(before: Pool, after: Pool) -> Bool {
  identical(after, Pool { ..before, possible: after.possible })
    and is_permutation(before.possible, after.possible)
}
