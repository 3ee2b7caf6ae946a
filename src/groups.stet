// Finds groups of people who would complete an approval if they all signed today.
import time { Date }
import ./authority { Case, Signature }
import ./contract { Approval }
import ./fitting
import ./judging { Finding }
import ./names { Name }
import ./policy { Rule, Way }

// Its names are sorted.
pub type Group = List<Name>

pub type Limit = Int where it >= 1

pub data Suggestions {
  groups: List<Group> = [],  // smaller ones first, and none with a member who isn't needed
  has_more: Bool = false,    // whether the limit left any out
}

// The signatures that could go toward one way of meeting a rule.
data Pool {
  way: Way,
  given: List<Signature>,
  possible: List<Signature>,  // if everyone signed today
  helpers: Set<Name>,         // the signers of those
}

data Need { rule: Rule, pools: List<Pool> }

type Search {
  case: Case,
  signed: [Approval],
  today: Date,
  needs: List<Need>,
  usefulness: Map<Name, Int>,  // how many of the needs each person could help with
}

// The groups that have all of `kept` and none of `excluded` are found in this branch or below it.
data Branch { group: Group, excluded: List<Name>, kept: List<Name> }

pub fn approvals_by(group: [Name], day: Date) -> List<Approval> {
  group.map(signer => Approval { signer, day })
}

// Any group other than a branch's own has to leave out one of that group's members. So leaving out
// each member in turn reaches them all, and the search can stop as soon as it has enough.
pub fn suggest(
  case: Case,
  findings: [Finding],
  signed: [Approval],
  today: Date,
  limit: Limit,
) -> Suggestions {
  if not judging.is_covered(findings) { return Suggestions {} }

  search = Search.new(case, findings, signed, today)
  first = search.propose(excluded: [], kept: []) else return Suggestions {}
  var branches: List<Branch> = [Branch { group: first, excluded: [], kept: [] }]
  var found = Set<Group>(), has_more = false
  while not has_more and branches.find_min_by(branch => branch.group.size) is some(index) {
    branch = branches.remove(index)
    if found.size == limit and not found.has(branch.group) {
      has_more = true
    } else {
      found.add(branch.group)
      branches.append(search.split(branch))
    }
  }

  Suggestions { groups: found.keys().sorted_by(group => (group.size, group)), has_more }
}

fn Search.new(case: Case, findings: [Finding], signed: [Approval], today: Date) -> Search {
  everyone = approvals_by(case.staff.people.keys(), today)
  var needs = List<Need>(), usefulness = Map<Name, Int>()
  for finding in findings {
    if finding.fit is not none { continue }
    pools = finding.rule.any_of.map(way => {
      possible = case.possible_signatures(way, everyone)
      helpers = Set.of(possible.map(signature => signature.signer))
      Pool { way, given: case.possible_signatures(way, signed), possible, helpers }
    })

    var helpers = Set<Name>()
    for pool in pools { helpers.add_all(pool.helpers) }
    for helper in helpers { usefulness.increment(helper) }
    needs.push(Need { rule: finding.rule, pools })
  }

  for edit need in needs {
    for edit pool in need.pools {
      pool.possible.sort_by(signature => -usefulness[signature.signer])
    }
  }

  Search { case, signed, today, needs, usefulness }
}

fn Search.split(self, branch: Branch) -> List<Branch> {
  var children = List<Branch>(), kept = copy branch.kept
  for member in branch.group {
    if kept.has(member) { continue }
    excluded = branch.excluded + [member]
    if @propose(excluded, kept) is some(group) { children.push(Branch { group, excluded, kept }) }
    kept.push(member)
  }

  children
}

// Returns a group that has none of `excluded`. For each need it takes the way that adds the fewest
// people, which tends to give the smallest group, but doesn't always.
//
// Returns none if there's no such group, or none could have a use for all of `kept`. Without that
// second test, a rule with many ways would have a branch for each mix of their members.
fn Search.propose(self, excluded: [Name], kept: [Name]) -> Group? {
  var group = List<Name>(), idle = copy kept
  for need in @needs {
    var choices = List<List<Name>>()
    for pool in need.pools {
      choices.push(@newcomers(pool, group, excluded) else continue)
      idle.retain(name => not pool.helpers.has(name))
    }

    best = try choices.min_by(people => (people.size, -people.sum(name => @usefulness[name])))
    group.extend(best)
  }

  if not idle.is_empty() { return none }

  // Someone who was added for a later need may have made an earlier member unnecessary.
  for index in reverse 0..group.size {
    others = group[..index] + group[index + 1..]
    if @is_enough(others) { group = others }
  }

  group.sorted()
}

// Returns who would have to sign, besides `group`, to fill the pool's places.
fn Search.newcomers(self, pool: Pool, group: [Name], excluded: [Name]) -> List<Name>? {
  // The fit favors earlier candidates, so those that need nobody new come first.
  candidates = pool.given
    + pool.possible.filter(signature => group.has(signature.signer))
    + pool.possible.filter(signature => {
      not group.has(signature.signer) and not excluded.has(signature.signer)
    })

  signatures = try fitting.fit(pool.way, candidates)
  signatures
    .filter(signature => not pool.given.has(signature) and not group.has(signature.signer))
    .map(signature => signature.signer)
}

fn Search.is_enough(self, group: [Name]) -> Bool {
  approvals = @signed + approvals_by(group, @today)
  @needs.all(need => judging.meet(@case, need.rule, approvals) is not none)
}
