// Finds groups of people who would complete an approval if they all signed today.
part lemmas/groups

import time { Date }
import ./authority { Case, Signature, counts_toward, is_given }
import ./contract { Approval }
import ./fitting { is_fit }
import ./judging { Finding, can_meet, meets }
import ./names { Name }
import ./policy { Rule, Way }

// Its names are sorted.
pub type Group = List<Name>

pub type Limit = Int where it >= 1

pub data Suggestions {
  groups: List<Group> = [],  // smaller ones first, and none with a member who isn't needed
  has_more: Bool = false,    // whether the limit left any out
  away: Set<Name> = Set(),   // those in the groups who are away today
}

// The signatures that could go toward one way of meeting a rule.
data Pool {
  way: Way,
  given: List<Signature>,
  possible: List<Signature>,  // if everyone signed today
  helpers: Set<Name>,         // the signers of those
  core: List<Name>,           // helpers without whom its places can't be filled
}

data Need { rule: Rule, pools: List<Pool> }

type Search {
  case: Case,
  signed: [Approval],
  today: Date,
  away: read Set<Name>,
  needs: List<Need>,
  usefulness: Map<Name, Int>,  // how many of the needs each person could help with
}
  claim every need in @needs { is_stocked(@case, @signed, @today, need) }

// For the indexes of some needs, the index of the one pool that's to meet each.
type Pins = Map<Int, Size>

// For each need, the indexes of the pools that could still be filled within some bounds.
type OpenPools = List<List<Size>>

// The most joint ways of one rule that are searched together. It only affects speed.
const max_mixed_ways = 3

// Splitting a new group's branch at once may turn up a smaller group. One that costs more than this
// waits its turn, and the list may fill without it.
const max_eager_cost = 20

// The most people who are tried for a pool's core. It only affects speed.
const max_suspects = 25

// Narrows the search to the groups that have all of `kept` and none of `excluded`, and that fill
// the pinned pools.
data Bounds {
  excluded: List<Name> = [],
  kept: List<Name> = [],
  pins: Pins = Map(),
  invited: List<Name>? = none,  // If there's a list, nobody else who's away may be asked.
}

// The groups within its bounds are found in this branch or below it.
data Branch { group: Group, bounds: Bounds }

pub fn approvals_by(group: [Name], day: Date) -> List<Approval> {
  group.map(signer => Approval { signer, day })
}

// Someone who's `away` is only in a group that couldn't do without them, even with the help of
// everyone who isn't away.
//
// Any group other than a branch's own has to leave out one of that group's members. So leaving out
// each member in turn reaches them all, and the search can stop as soon as it has enough.
pub fn suggest(
  case: Case,
  findings: [Finding],
  signed: [Approval],
  today: Date,
  limit: Limit,
  away: Set<Name>,
) -> Suggestions {
  claim every group in result.groups {
    judging.is_covered(findings) and meets_all(case, unmet_rules(findings), signed, group, today)
  }

  claim every group in result.groups {
    every part: Group {
      if is_within(part, group) and meets_all(case, unmet_rules(findings), signed, part, today) {
        is_within(group, part)
      }
    }
  }

  claim every group in result.groups {
    asks_only_needed(case, unmet_rules(findings), signed, group, today, away)
  }

  claim every name: Name {
    result.away.has(name) == (away.has(name) and any group in result.groups { group.has(name) })
  }

  claim every other: Group {
    if judging.is_covered(findings)
        and meets_all(case, unmet_rules(findings), signed, other, today) {
      not result.groups.is_empty()
    }
  }

  claim if result.has_more { result.groups.size == limit } else { result.groups.size <= limit }
  claim every other: Group {
    if judging.is_covered(findings)
        and meets_all(case, unmet_rules(findings), signed, other, today)
        and asks_only_needed(case, unmet_rules(findings), signed, other, today, away) {
      result.has_more or includes_one_of(other, result.groups)
    }
  }

  if not judging.is_covered(findings) { return Suggestions {} }

  search = Search.new(case, findings, signed, today, away)
  prove every group: Group {
    suffices(search, group) == meets_all(case, unmet_rules(findings), signed, group, today)
  }

  prove every group: Group {
    needs_its_absentees(search, group)
      == asks_only_needed(case, unmet_rules(findings), signed, group, today, away)
  }

  proof minimal_groups_stand_for_all(search)
  bounds = Bounds {}
  prove every group: Group {
    if suffices(search, group) { is_in_bounds(search, group, bounds) }
  } by {
    no_pins_no_limit(search, group, bounds.pins)
  }

  // Usually nobody who's away is needed, and then they needn't be tried at all.
  first = search.propose(Bounds { invited: [] })
    else search.propose(bounds)
    else return Suggestions {}
  var branches: List<Branch> = [Branch { group: first, bounds }]
  var found = Set<Group>(), has_more = false
  while not has_more and next_branch(branches, found) is some(index) {
    invariant every branch in branches { is_minimal(search, branch.group) }
    invariant every group in found { is_minimal(search, group) }

    // Each group with no spare member has been found, or lies in a branch that's still open.
    invariant every other: Group {
      if is_minimal(search, other) and not has_more {
        (any group in found { is_within(group, other) }) or lead_to(search, branches, other)
      }
    }

    is_new = not found.has(branches[index].group)
    if is_new and found.size == limit {
      has_more = true
    } else {
      found.add(branches[index].group)
      if is_new and search.cost_to_split(branches[index].group) > max_eager_cost { continue }
      branch = branches.remove(index)
      branches.append(search.split(branch))
    }
  }

  prove every group in found {
    every part: Group {
      if is_within(part, group) and suffices(search, part) { is_within(group, part) }
    }
  } by {
    no_smaller_part_suffices(search, part, group)
  }

  groups = found.keys().sorted_by(group => (group.size, group))

  prove every other: Group {
    if has_minimal_part(search, other) and not has_more { includes_one_of(other, groups) }
  } by {
    minimal_groups_are_all_it_takes(search, groups, other)
  }

  Suggestions { groups, has_more, away: away_among(groups, away) }
}

fn away_among(groups: [Group], away: Set<Name>) -> Set<Name> {
  claim every name: Name {
    result.has(name) == (away.has(name) and any group in groups { group.has(name) })
  }

  var listed = Set<Name>()
  for group in groups { listed.extend(group.filter(name => away.has(name))) }
  listed
}

// Small groups come first, and then new ones, which bring the search nearer to its limit.
fn next_branch(branches: [Branch], found: Set<Group>) -> Size? {
  branches.find_min_by(branch => (branch.group.size, found.has(branch.group)))
}

fn Search.new(
  case: Case,
  findings: [Finding],
  signed: [Approval],
  today: Date,
  away: Set<Name>,
) -> Search {
  claim identical(result.case, case) and result.signed == signed and result.today == today
  claim identical(result.away, away)
  claim result.needs.map(need => need.rule) == unmet_rules(findings)

  everyone = approvals_by(case.staff.people.keys(), today)
  prove is_everyone(case, everyone, today)
  var needs = findings.filter(finding => finding.fit is none).map(finding => Need {
    rule: finding.rule,
    pools: finding.rule.any_of.map(way => Pool.new(case, finding.rule, way, signed, everyone)),
  })

  var usefulness = Map<Name, Int>()
  for need in needs {
    var helpers = Set<Name>()
    for pool in need.pools { helpers.add_all(pool.helpers) }
    for helper in helpers { usefulness.increment(helper) }
  }

  for edit need in needs {
    invariant needs.map(each => each.rule) == unmet_rules(findings)
    invariant every each in needs { is_stocked(case, signed, today, each) }

    spec before = need
    need.put_best_first(away, usefulness)
    proof order_is_ignored(case, signed, today, before, need)
  }

  Search { case, signed, today, away, needs, usefulness }
}

fn Need.put_best_first(edit self, away: Set<Name>, usefulness: Map<Name, Int>) {
  claim @rule == old @rule and @pools.size == old @pools.size
  claim every index, pool in @pools { is_reordered((old @pools)[index], pool) }

  for edit pool in @pools {
    pool.possible.sort_by(signature => (away.has(signature.signer), -usefulness[signature.signer]))
  }
}

fn Pool.new(case: Case, rule: Rule, way: Way, signed: [Approval], everyone: [Approval]) -> Pool {
  claim result.way == way and has_true_core(result)
  claim every today: Date {
    if is_everyone(case, everyone, today) { is_pool(case, rule, signed, today, result) }
  }

  possible = case.standing_signatures(rule, way, everyone)
  helpers = Set.of(possible.map(signature => signature.signer))
  given = case.standing_signatures(rule, way, signed)
  Pool { way, given, possible, helpers, core: core_of(way, given, possible) }
}

// Each fit clears the suspects who aren't in it, so it's steered away from those who are left.
fn core_of(way: Way, given: [Signature], possible: [Signature]) -> List<Name> {
  claim every name in result { is_vital(way, given, possible, name) }

  first = fitting.fit(way, given + possible) else return []
  var suspects = first.filter(signature => not given.has(signature)).map(each => each.signer)
  suspects.truncate(max_suspects)

  var core = List<Name>()
  while suspects.pop() is some(suspect) {
    invariant every name in core { is_vital(way, given, possible, name) }

    others = possible.filter(signature => signature.signer != suspect)
    candidates = given
      + others.filter(signature => not suspects.has(signature.signer))
      + others.filter(signature => suspects.has(signature.signer))
    match fitting.fit(way, candidates) {
      some(chosen) => suspects.retain(name => chosen.any(signature => signature.signer == name))
      none => core.push(suspect)
    }
  }

  core
}

// It takes a proposal for each member, and each proposal tries to replace each member who's away.
fn Search.cost_to_split(self, group: Group) -> Int {
  group.size * (1 + group.count(name => @away.has(name)))
}

fn Search.split(self, branch: Branch) -> List<Branch> {
  proved require is_minimal(self, branch.group)
  claim every child in result { is_minimal(self, child.group) }
  claim every other: Group {
    if is_sought(self, other, branch.bounds) {
      is_within(branch.group, other) or lead_to(self, result, other)
    }
  }

  Branch { group, bounds } = branch
  index = @need_to_pin(bounds.pins) else return @leave_out_of(group, bounds)
  var children = List<Branch>()
  for at in 0..@needs[index].pools.size {
    invariant every other: Group {
      if is_sought(self, other, bounds)
          and (any pool in @needs[index].pools[..at] { serves(pool, other) }) {
        is_within(group, other) or lead_to(self, children, other)
      }
    }

    var pinned = copy bounds
    pinned.pins[index] = at
    children.append(@leave_out_of(group, pinned))
  }

  children
}

// Leaving out members makes a branch for each mix of them, with one from each joint way of a rule.
// Past a few such ways, it's cheaper to search each way by itself. This returns the index of the
// need that has the most, among those that aren't pinned yet.
fn Search.need_to_pin(self, pins: Pins) -> Size? {
  claim if result is some(index) { index < @needs.size }

  counts = List.filled_by(@needs.size, index => {
    if pins.has(index) { 0 } else { @needs[index].pools.count(pool => pool.way.is_joint()) }
  })

  most = try counts.find_max_by(count => count)
  if counts[most] > max_mixed_ways { most } else { none }
}

// The members who are away go first. A group that keeps them all can't need anyone else who's away,
// so nobody else who's away is asked to replace a member who's in.
fn Search.leave_out_of(self, group: Group, bounds: Bounds) -> List<Branch> {
  proved require is_minimal(self, group)
  claim every child in result { is_minimal(self, child.group) }
  claim every other: Group {
    if is_sought(self, other, bounds) { is_within(group, other) or lead_to(self, result, other) }
  }

  absentees = group.filter(name => @away.has(name))
  kept = bounds.kept + absentees.filter(name => not bounds.kept.has(name))
  settled = Bounds { ..bounds, kept, invited: absentees }
  prove every other: Group {
    if is_sought(self, other, bounds) and is_within(absentees, other) {
      is_sought(self, other, settled)
    }
  } by {
    no_other_absentee(self, group, other)
  }

  @leave_out_each(absentees, bounds) + @leave_out_each(group, settled)
}

fn Search.leave_out_each(self, members: [Name], bounds: Bounds) -> List<Branch> {
  claim every child in result { is_minimal(self, child.group) }
  claim every other: Group {
    if is_sought(self, other, bounds) { is_within(members, other) or lead_to(self, result, other) }
  }

  var children = List<Branch>(), kept = copy bounds.kept
  for member in members {
    invariant every other: Group {
      if is_sought(self, other, bounds) { is_within(kept, other) or lead_to(self, children, other) }
    }

    if kept.has(member) { continue }
    narrower = Bounds { ..bounds, excluded: bounds.excluded + [member], kept }
    prove every other: Group {
      if is_sought(self, other, bounds) and is_within(kept, other) {
        other.has(member) or is_sought(self, other, narrower)
      }
    }

    if @propose(narrower) is some(group) { children.push(Branch { group, bounds: narrower }) }
    kept.push(member)
  }

  children
}

// Returns a group of people who may be asked, though it needn't have all who are kept. For each
// need it takes the open way that adds the fewest people, which tends to give the smallest group,
// but doesn't always.
//
// Returns none if there's no such group, or none could have a use for all who are kept.
fn Search.propose(self, bounds: Bounds) -> Group? {
  claim if result is some(group) { is_minimal(self, group) }
  claim if result is none {
    every other: Group { not is_sought(self, other, bounds) }
  }

  claim if result is none and bounds.kept.is_empty() {
    every other: Group { not is_in_bounds(self, other, bounds) }
  }

  if not bounds.kept.all(name => @may_ask(name, bounds)) { return none }

  var group = List<Name>(), open: OpenPools = []
  for index, need in @needs {
    invariant every met in @needs[..index] { is_met_with(@case, met.rule, @signed, group, @today) }
    invariant open.size == index
      and every done, indexes in open { lists_open_pools(self, bounds, done, indexes) }

    var choices = List<List<Name>>(), indexes = List<Size>()
    for at, pool in need.pools {
      invariant choices.size == indexes.size and every each in indexes { each < at }
      invariant every earlier in 0..at {
        indexes.has(earlier) or is_closed(self, bounds, index, earlier)
      }

      invariant every people in choices {
        is_met_with(@case, need.rule, @signed, group + people, @today)
      }

      if bounds.pins.get(index) is some(pin) and pin != at { continue }
      choices.push(@newcomers(need.rule, pool, group, bounds) else continue)
      indexes.push(at)
    }

    best = try choices.min_by(people => @cost_of(people))
    prove every met in @needs[..index] {
      is_met_with(@case, met.rule, @signed, group + best, @today)
    } by {
      more_signers_meet_it(@case, met.rule, @signed, group, group + best, @today)
    }

    group.extend(best)
    open.push(indexes)
  }

  for member in bounds.kept {
    if @has_lost_a_use(member, open) and @is_spare(member, bounds, open) { return none }
  }

  @trimmed(@with_absentees_replaced(group))
}

// Whether the member could have helped with a pool that's no longer open. It only affects speed.
fn Search.has_lost_a_use(self, member: Name, open: OpenPools) -> Bool {
  for index, need in @needs {
    for at, pool in need.pools {
      if pool.helpers.has(member) and not open[index].has(at) { return true }
    }
  }

  false
}

// Whether each need either has no use for this member, who's kept, or is sure to be met without
// them. Otherwise the search would try every mix of members from teams that are ruled out.
fn Search.is_spare(self, member: Name, bounds: Bounds, open: OpenPools) -> Bool {
  proved require bounds.kept.has(member) and are_open(self, bounds, open)
  claim if result {
    every other: Group { not is_sought(self, other, bounds) }
  }

  for index, need in @needs {
    has_use = open[index].any(at => need.pools[at].helpers.has(member))
    proof no_use_can_spare(self, member, bounds, index, open[index])
    if has_use and not @is_met_anyway(need, member, bounds, open) { return false }
  }

  proof spare_member_no_group(self, member, bounds)
  true
}

// Whether there's a need such that, whichever of its open pools is used, that pool's core and those
// who are kept could do without the member for `need`.
fn Search.is_met_anyway(self, need: Need, member: Name, bounds: Bounds, open: OpenPools) -> Bool {
  proved require are_open(self, bounds, open) and is_stocked(@case, @signed, @today, need)
  claim if result { can_spare(self, need, member, bounds) }

  for index, other in @needs {
    if open[index].all(at => @can_do_without(member, need, bounds.kept, other.pools[at].core)) {
      proof cores_can_spare(self, need, member, bounds, index, open[index])
      return true
    }
  }

  false
}

// Whether the rest of these people would meet the need, with the help of those who are in if the
// member is away.
fn Search.can_do_without(self, member: Name, need: Need, kept: [Name], core: [Name]) -> Bool {
  proved require is_stocked(@case, @signed, @today, need)
  claim if result { is_spare_among(self, need, member, kept + core) }

  people = kept + core
  others = people.filter(name => name != member)
  if @meets(need, others) { return true }

  if not @away.has(member) { return false }
  helpers = @fewest_newcomers(need, others, Bounds { invited: others }) else return false
  proof met_by_others_left(self, need, member, people, others + helpers)
  true
}

// Fewer people are better, and then those who could help with more of the needs.
fn Search.cost_of(self, people: [Name]) -> (Int, Int) {
  (people.size, -people.sum(name => @usefulness[name]))
}

// Has people who are in take over from each member who's away, wherever they can.
fn Search.with_absentees_replaced(self, take group: Group) -> Group {
  proved require suffices(self, group)
  claim suffices(self, result) and needs_its_absentees(self, result)

  absentees = group.filter(name => @away.has(name))
  for done, member in absentees {
    invariant every name in group {
      if @away.has(name) {
        absentees[done..].has(name) or is_irreplaceable(self, group, name)
      }
    }

    group = @completed_by_those_in(group.filter(name => name != member)) else continue
  }

  group
}

// Adds people who aren't away until the group is enough, or returns none if they can't make it so.
fn Search.completed_by_those_in(self, start: Group) -> Group? {
  claim if result is some(group) {
    suffices(self, group) and adds_nobody_away(self, start, group)
  }

  claim if result is none {
    every other: Group {
      if adds_nobody_away(self, start, other) { not suffices(self, other) }
    }
  }

  bounds = Bounds { invited: start }
  var group = copy start
  for index, need in @needs {
    invariant every met in @needs[..index] { is_met_with(@case, met.rule, @signed, group, @today) }

    if @meets(need, group) { continue }
    best = try @fewest_newcomers(need, group, bounds)
    prove every met in @needs[..index] {
      is_met_with(@case, met.rule, @signed, group + best, @today)
    } by {
      more_signers_meet_it(@case, met.rule, @signed, group, group + best, @today)
    }

    group.extend(best)
  }

  group
}

// Returns who would have to sign, besides `group`, to meet the need in its cheapest way.
fn Search.fewest_newcomers(self, need: Need, group: [Name], bounds: Bounds) -> List<Name>? {
  proved require is_stocked(@case, @signed, @today, need)
  claim if result is some(people) { is_allowed(self, people, bounds) }
  claim if result is some(people) {
    is_met_with(@case, need.rule, @signed, group + people, @today)
  }

  claim if result is none {
    every other: Group {
      if is_allowed(self, other, bounds) {
        not is_met_with(@case, need.rule, @signed, other, @today)
      }
    }
  }

  var choices = List<List<Name>>()
  for at, pool in need.pools {
    invariant if choices.is_empty() {
      every earlier in need.pools[..at] { is_ruled_out(self, earlier, bounds) }
    }

    invariant every people in choices { is_allowed(self, people, bounds) }
    invariant every people in choices {
      is_met_with(@case, need.rule, @signed, group + people, @today)
    }

    choices.push(@newcomers(need.rule, pool, group, bounds) else continue)
  }

  prove every other: Group {
    if choices.is_empty() and is_allowed(self, other, bounds) {
      not is_met_with(@case, need.rule, @signed, other, @today)
    }
  } by {
    met_by_a_pool(self, need, other)
  }

  choices.min_by(people => @cost_of(people))
}

// Someone who was added for a later need may have made an earlier member unnecessary.
fn Search.trimmed(self, take group: Group) -> Group {
  proved require suffices(self, group) and needs_its_absentees(self, group)
  claim is_minimal(self, result)

  for index in reverse 0..group.size {
    // The group stays enough, and whoever was needed is still needed once others have gone.
    invariant suffices(self, group) and needs_its_absentees(self, group) and index <= group.size
    invariant every member in group[index..] { is_needed(self, group, member) }

    others = group[..index] + group[index + 1..]
    proof more_signers_suffice(self, all_but(group, group[index]), others)
    proof needed_among_fewer(self, others, group)
    proof absentees_still_needed(self, others, group)
    if @is_enough(others) { group = others }
  }

  proof more_signers_suffice(self, group, group.sorted())
  proof needed_among_fewer(self, group.sorted(), group)
  group.sorted()
}

// Returns who would have to sign, besides `group`, to fill the pool's places.
fn Search.newcomers(self, rule: Rule, pool: Pool, group: [Name], bounds: Bounds) -> List<Name>? {
  proved require rule.any_of.has(pool.way) and is_pool(@case, rule, @signed, @today, pool)
  claim if result is some(people) { is_allowed(self, people, bounds) }
  claim if result is some(people) { is_met_with(@case, rule, @signed, group + people, @today) }
  claim if result is none { is_ruled_out(self, pool, bounds) }

  // The fit favors earlier candidates, so those that need nobody new come first.
  candidates = pool.given
    + pool.possible.filter(signature => group.has(signature.signer))
    + pool.possible.filter(signature => {
      not group.has(signature.signer) and @may_ask(signature.signer, bounds)
    })

  signatures = try fitting.fit(pool.way, candidates)
  people = signatures
    .filter(signature => not pool.given.has(signature) and not group.has(signature.signer))
    .map(signature => signature.signer)

  spec approvals = after_signing(@signed, group + people, @today)
  prove every signature in signatures { is_given(signature, approvals) } by {
    given_after_signing(signature, @signed, group + people, @today)
  }

  people
}

fn Search.may_ask(self, name: Name, bounds: Bounds) -> Bool {
  not bounds.excluded.has(name)
    and (bounds.invited is not some(invited) or not @away.has(name) or invited.has(name))
}

fn Search.meets(self, need: Need, group: [Name]) -> Bool {
  claim result == is_met_with(@case, need.rule, @signed, group, @today)

  judging.meet(@case, need.rule, @signed + approvals_by(group, @today)) is not none
}

fn Search.is_enough(self, group: [Name]) -> Bool {
  claim result == suffices(self, group)

  @needs.all(need => @meets(need, group))
}

// The approvals that there would be once the group had signed.
pub spec fn after_signing(signed: [Approval], group: [Name], today: Date) -> [Approval] {
  signed + group.map(signer => Approval { signer, day: today })
}

pub spec fn unmet_rules(findings: [Finding]) -> [Rule] {
  findings.filter(finding => finding.fit is none).map(finding => finding.rule)
}

pub spec fn is_met_with(
  case: Case,
  rule: Rule,
  signed: [Approval],
  group: [Name],
  today: Date,
) -> Bool {
  opaque
  can_meet(case, rule, after_signing(signed, group, today))
}

pub spec fn meets_all(
  case: Case,
  rules: [Rule],
  signed: [Approval],
  group: [Name],
  today: Date,
) -> Bool {
  every rule in rules { is_met_with(case, rule, signed, group, today) }
}

spec fn suffices(search: Search, group: [Name]) -> Bool {
  opaque
  every need in search.needs {
    is_met_with(search.case, need.rule, search.signed, group, search.today)
  }
}

pub spec fn is_within(part: [Name], whole: [Name]) -> Bool {
  every name in part { whole.has(name) }
}

// The rest of the group, with everyone who isn't away, couldn't do without any member who's away.
pub spec fn asks_only_needed(
  case: Case,
  rules: [Rule],
  signed: [Approval],
  group: [Name],
  today: Date,
  away: Set<Name>,
) -> Bool {
  opaque
  every member in group {
    every others: Group {
      if away.has(member)
          and not others.has(member)
          and (every name in others { group.has(name) or not away.has(name) }) {
        not meets_all(case, rules, signed, others, today)
      }
    }
  }
}

pub spec fn includes_one_of(people: [Name], groups: [Group]) -> Bool {
  any group in groups { is_within(group, people) }
}

spec fn all_but(group: [Name], member: Name) -> [Name] { group.filter(name => name != member) }

spec fn is_needed(search: Search, group: [Name], member: Name) -> Bool {
  opaque
  not suffices(search, all_but(group, member))
}

// Anyone in `more` who's away is in `group` too.
spec fn adds_nobody_away(search: Search, group: [Name], more: [Name]) -> Bool {
  every name in more { group.has(name) or not search.away.has(name) }
}

spec fn is_irreplaceable(search: Search, group: [Name], member: Name) -> Bool {
  opaque
  every others: Group {
    if not others.has(member) and adds_nobody_away(search, group, others) {
      not suffices(search, others)
    }
  }
}

spec fn needs_its_absentees(search: Search, group: [Name]) -> Bool {
  opaque
  every member in group {
    if search.away.has(member) { is_irreplaceable(search, group, member) }
  }
}

spec fn is_minimal(search: Search, group: [Name]) -> Bool {
  opaque
  suffices(search, group)
    and needs_its_absentees(search, group)
    and every member in group { is_needed(search, group, member) }
}

spec fn is_everyone(case: Case, approvals: [Approval], today: Date) -> Bool {
  opaque
  every signature: Signature {
    is_given(signature, approvals)
      == (signature.day == today and case.staff.people.has(signature.signer))
  }
}

spec fn is_stocked(case: Case, signed: [Approval], today: Date, need: Need) -> Bool {
  need.pools.size == need.rule.any_of.size and every index, pool in need.pools {
    pool.way == need.rule.any_of[index]
      and is_pool(case, need.rule, signed, today, pool)
      and has_true_core(pool)
  }
}

spec fn is_pool(case: Case, rule: Rule, signed: [Approval], today: Date, pool: Pool) -> Bool {
  opaque
  every signature: Signature {
    counts = counts_toward(case, rule, pool.way, signature)
    pool.given.has(signature) == (counts and is_given(signature, signed))
      and pool.possible.has(signature) == (counts and signature.day == today)
      and (pool.helpers.has(signature.signer) or not pool.possible.has(signature))
  }
}

spec fn has_true_core(pool: Pool) -> Bool {
  opaque
  every name in pool.core { is_vital(pool.way, pool.given, pool.possible, name) }
}

spec fn is_vital(way: Way, given: [Signature], possible: [Signature], name: Name) -> Bool {
  opaque
  every chosen: List<Signature> {
    not (is_fit(way, chosen) and every signature in chosen {
      given.has(signature) or (possible.has(signature) and signature.signer != name)
    })
  }
}

// The pool's places could be filled once the group had signed.
spec fn serves(pool: Pool, group: [Name]) -> Bool {
  opaque
  any chosen: List<Signature> { is_drawn_from(pool, group, chosen) }
}

spec fn is_drawn_from(pool: Pool, group: [Name], chosen: [Signature]) -> Bool {
  is_fit(pool.way, chosen) and every signature in chosen {
    pool.given.has(signature) or (pool.possible.has(signature) and group.has(signature.signer))
  }
}

spec fn is_ruled_out(search: Search, pool: Pool, bounds: Bounds) -> Bool {
  opaque
  every group: Group {
    if is_allowed(search, group, bounds) { not serves(pool, group) }
  }
}

spec fn is_closed(search: Search, bounds: Bounds, index: Int, at: Int) -> Bool {
  need = search.needs.get(index) else return true
  pool = need.pools.get(at) else return true
  not permits(bounds.pins, index, at) or is_ruled_out(search, pool, bounds)
}

spec fn lists_open_pools(search: Search, bounds: Bounds, index: Int, indexes: [Size]) -> Bool {
  need = search.needs.get(index) else return false
  (every at in indexes { at < need.pools.size })
    and every at in 0..need.pools.size { indexes.has(at) or is_closed(search, bounds, index, at) }
}

spec fn are_open(search: Search, bounds: Bounds, open: OpenPools) -> Bool {
  open.size == search.needs.size
    and every index, indexes in open { lists_open_pools(search, bounds, index, indexes) }
}

// Someone who's left to sign if the member doesn't. For a member who's away, that includes anyone
// who isn't.
spec fn is_left(search: Search, group: [Name], member: Name, name: Name) -> Bool {
  name != member and (group.has(name) or (search.away.has(member) and not search.away.has(name)))
}

spec fn all_left(search: Search, group: [Name], member: Name) -> [Name] {
  search.case.staff.people.keys().filter(name => is_left(search, group, member, name))
}

// Any group that has these people could do without the member for this need.
spec fn is_spare_among(search: Search, need: Need, member: Name, people: [Name]) -> Bool {
  opaque
  every group: Group {
    if is_within(people, group) {
      is_met_with(
        search.case,
        need.rule,
        search.signed,
        all_left(search, group, member),
        search.today,
      )
    }
  }
}

// Every group within bounds could do without the member for this need.
spec fn can_spare(search: Search, need: Need, member: Name, bounds: Bounds) -> Bool {
  opaque
  every group: Group {
    if is_in_bounds(search, group, bounds) {
      is_met_with(
        search.case,
        need.rule,
        search.signed,
        all_left(search, group, member),
        search.today,
      )
    }
  }
}

spec fn is_allowed(search: Search, group: [Name], bounds: Bounds) -> Bool {
  every name in group { search.may_ask(name, bounds) }
}

spec fn permits(pins: Pins, index: Int, at: Int) -> Bool {
  pins.get(index) is not some(pin) or pin == at
}

spec fn follows(search: Search, group: [Name], pins: Pins) -> Bool {
  opaque
  every index, need in search.needs {
    any at, pool in need.pools { permits(pins, index, at) and serves(pool, group) }
  }
}

spec fn is_in_bounds(search: Search, group: [Name], bounds: Bounds) -> Bool {
  is_allowed(search, group, bounds)
    and is_within(bounds.kept, group)
    and follows(search, group, bounds.pins)
}

// The group is one that a branch with these bounds has to lead to.
spec fn is_sought(search: Search, group: [Name], bounds: Bounds) -> Bool {
  opaque
  is_minimal(search, group) and is_in_bounds(search, group, bounds)
}

spec fn lead_to(search: Search, branches: [Branch], group: [Name]) -> Bool {
  any branch in branches { is_sought(search, group, branch.bounds) }
}

spec fn is_reordered(before: Pool, after: Pool) -> Bool {
  identical(after, Pool { ..before, possible: after.possible })
    and is_permutation(before.possible, after.possible)
}
