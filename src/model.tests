// Compares the library with a slow model on small random companies. The model tries every person in
// every place and every subset of people as a group, and calls none of the library's logic.
import random { Rng }
import time { Date }
import ./approval { Decision, decide }
import ./authority { Signature }
import ./contract { Amendment, Approval, Contract }
import ./history { Change }
import ./judging { Fit }
import ./names { Name }
import ./objections { Reason }
import ./policy { Names, Place, Rule, Scope, Way }
import ./pricing { Amount, Costs, Money, Percent, Renewals, Value }
import ./samples { company_of, january, period, post, stand_in }
import ./staff { Period, Person, Post }

data World { people: List<(Name, Person)>, rules: List<Rule>, contract: Contract, today: Date }

// One person in one place.
data Seat { signer: Name, holder: Name, department: Name }

// The number is 0 for the original.
data Version { number: Int, requester: Name, costs: Costs }

fn World.versions_up_to(self, day: Date) -> List<Version> {
  original = Version { number: 0, requester: @contract.requester, costs: @contract.costs }
  var versions: List<Version> = [original]
  for index, amendment in @contract.amendments {
    Amendment { requester, costs, .. } = amendment
    if amendment.day <= day {
      versions.push(Version { number: index + 1, requester, costs })
    }
  }

  versions
}

fn World.version_on(self, day: Date) -> Version {
  @versions_up_to(day).last() else panic("there's always the original")
}

fn World.requesters(self) -> List<Name> {
  @versions_up_to(@today).map(version => version.requester)
}

fn World.cents(self) -> Int? { cents_of(@version_on(@today).costs) }

// Returns none if there's no end to the payments.
fn cents_of(costs: Costs) -> Int? {
  var total = costs.first_term.units + costs.one_off.units
  renewals = costs.renewals else return total
  if renewals.times is none and renewals.price > 0 { return none }

  var price = renewals.price.units
  for _ in 0..(renewals.times else 0) {
    total += price
    price = (price * (10_000 + renewals.increase_percent.units) + 9_999) / 10_000
  }

  total
}

fn value_of(version: Version) -> Value {
  :exactly(Amount.units(cents_of(version.costs) else return :unlimited))
}

fn World.is_within(self, limit: Money?) -> Bool {
  most = limit else return true
  @cents() is some(cents) and cents <= most.units
}

// A field that's left out means all.
fn is_among(field: Names??, name: Name) -> Bool {
  given = field else return true
  given is some(listed) and listed.has(name)
}

fn World.rules_to_meet(self) -> List<Rule> {
  @rules.filter(rule => {
    is_among(rule.categories, @contract.category)
      and is_among(rule.departments, @contract.department)
      and (rule.over is none or not @is_within(rule.over))
      and @is_within(rule.up_to)
  })
}

fn World.post_of(self, name: Name, day: Date) -> Post? {
  for (other, person) in @people {
    for held in person.posts {
      if other == name and held.from <= day and day <= (held.until else day) { return held }
    }
  }

  none
}

fn World.may_sign_for(self, approval: Approval, holder: Name) -> Bool {
  if @requesters().any(name => name == approval.signer or name == holder) { return false }
  if approval.day > @today { return false }
  if @post_of(approval.signer, approval.day) is none { return false }
  approval.signer == holder or @people.any(((name, person)) => {
    name == approval.signer and person.stands_in_for.any(cover => {
      cover.person == holder
        and cover.from <= approval.day <= cover.until
        and @is_within(cover.up_to)
    })
  })
}

fn World.line_above(self, name: Name, day: Date) -> List<Name> {
  held = @post_of(name, day) else return []
  manager = held.reports_to else return []
  [manager] + @line_above(manager, day)
}

fn World.seats(self, place: Place, approvals: [Approval]) -> List<Seat> {
  var seats = List<Seat>()
  for approval in approvals {
    line = @line_above(@version_on(approval.day).requester, approval.day)
    for (holder, _) in @people {
      held = @post_of(holder, approval.day) else continue
      is_in_scope = match place.from {
        :anywhere => true
        :department(name) => held.department == name
        :contract_department => held.department == @contract.department
        :requesters_manager => line.find(holder) == 0
        :above_requester => line.has(holder)
      }

      if is_in_scope and held.roles.has(place.role) and @may_sign_for(approval, holder) {
        seats.push(Seat { signer: approval.signer, holder, department: held.department })
      }
    }
  }

  seats
}

fn can_seat(choices: [List<Seat>], taken: [Seat], separate_departments: Bool) -> Bool {
  [first, ..] = choices else return true
  first.any(seat => {
    is_free = taken.all(other => {
      [seat.signer, seat.holder].all(name => name != other.signer and name != other.holder)
        and not (separate_departments and seat.department == other.department)
    })

    is_free and can_seat(choices[1..], taken + [seat], separate_departments)
  })
}

fn World.stands(self, approval: Approval, rule: Rule) -> Bool {
  version = @version_on(approval.day)
  if version.number >= @version_on(@today).number { return true }
  signed = cents_of(version.costs) else return false
  @cents() is some(cents) and cents <= signed + signed * rule.tolerance_percent.units / 10_000
}

fn World.can_meet(self, rule: Rule, approvals: [Approval]) -> Bool {
  standing = approvals.filter(approval => @stands(approval, rule))
  rule.any_of.any(way => {
    choices = way.all_of.flat_map(place => List.filled(place.count, @seats(place, standing)))
    can_seat(choices, [], way.separate_departments)
  })
}

// Whether the contract's approvals can fill the places in just this way.
fn World.allows(self, rule: Rule, fit: Fit) -> Bool {
  standing = @contract.approvals.filter(approval => @stands(approval, rule))
  var choices = List<List<Seat>>()
  for index, place in fit.way.all_of {
    signatures = fit.signatures.filter(signature => signature.place == index)
    if signatures.size != place.count { return false }
    for signature in signatures {
      Signature { signer, day, holder, department, .. } = signature
      seats = @seats(place, standing.filter(approval => approval.day == day))
      choices.push(seats.filter(seat => seat == Seat { signer, holder, department }))
    }
  }

  choices.size == fit.signatures.size and can_seat(choices, [], fit.way.separate_departments)
}

// Returns why an approval doesn't count, if it doesn't.
fn World.objection(self, approval: Approval) -> Reason? {
  if approval.signer == @contract.requester { return :requester }
  if @requesters().has(approval.signer) { return :amendment_requester }
  if approval.day > @today { return :dated_later }
  served = @rules_to_meet().filter(rule => {
    rule.any_of.flat_map(way => way.all_of).any(place => @seats(place, [approval]) != [])
  })

  if served == [] { return :no_authority }
  if served.any(rule => @stands(approval, rule)) { return none }
  :signed_before_amendment(value_of(@version_on(approval.day)))
}

fn World.objections(self) -> List<Reason> {
  @contract.approvals.filter_map(approval => @objection(approval))
}

fn World.is_authorized_with(self, group: [Name]) -> Bool {
  approvals = @contract.approvals + group.map(signer => Approval { signer, day: @today })
  rules = @rules_to_meet()
  rules.any(rule => not rule.is_extra) and rules.all(rule => @can_meet(rule, approvals))
}

// Returns every group that would be enough and has no smaller one inside it.
fn World.minimal_groups(self) -> List<List<Name>> {
  var subsets: List<List<Name>> = [[]], minimal = List<List<Name>>()
  for (name, _) in @people { subsets += subsets.map(subset => subset + [name]) }
  for subset in subsets.sorted_by(subset => subset.size) {
    if minimal.any(group => group.all(name => subset.has(name))) { continue }
    if @is_authorized_with(subset) { minimal.push(subset.sorted()) }
  }

  minimal
}

fn World.is_away(self, name: Name) -> Bool {
  @people.any(((other, person)) => {
    other == name and person.away.any(away => not (@today < away.from or away.until < @today))
  })
}

// Someone who's away is needed if the rest of their group, together with everyone who isn't away,
// couldn't complete the approval.
fn World.groups_to_suggest(self) -> List<List<Name>> {
  present = @people.map(((name, _)) => name).filter(name => not @is_away(name))
  @minimal_groups().filter(group => group.all(member => {
    rest = group.filter(name => name != member)
    not @is_away(member) or not @is_authorized_with(rest + present)
  }))
}

// People report only to those before them in this list, so there's never a loop.
const everyone: List<Name> = ["ann", "bob", "cy", "dee", "eve", "flo", "rae"]
const departments: List<Name> = ["sales", "finance", "legal"]
const categories: List<Name> = ["goods", "software"]
const roles: List<Name> = ["manager", "director"]
const tolerances: List<Percent> = [0, 33.33, 33.34, 49.99, 50, 100, 300]
const increases: List<Percent> = [0, 0.01, 50]

fn pick<T: Copy + Owned>(edit rng: Rng, items: [T]) -> T { items[rng.below(items.size)] }

fn random_post(edit rng: Rng, rank: Size, from: Int, until: Int) -> Post {
  manager: Name? = if rank == 0 or rng.below(10) == 0 {
    none
  } else {
    pick(edit rng, everyone[..rank])
  }

  held = roles.filter(_ => rng.below(2) == 0)
  post(pick(edit rng, departments), held, manager, from, until)
}

fn random_person(edit rng: Rng, rank: Size) -> Person {
  last_day = 1 + rng.below(6)
  var person = Person { posts: [random_post(edit rng, rank, 1, last_day)] }
  if rng.below(5) > 0 {
    days_off = Int(rng.below(6) == 0)
    person.posts.insert(rng.below(2), random_post(edit rng, rank, last_day + 1 + days_off, 9))
  }

  for other in everyone {
    if other == everyone[rank] or rng.below(6) > 0 { continue }
    from = 1 + rng.below(4)
    var cover = stand_in(other, from, from + rng.below(4))
    if rng.below(4) == 0 { cover.up_to = Amount(1 + rng.below(4)) }
    person.stands_in_for.push(cover)
  }

  person
}

fn random_way(edit rng: Rng) -> Way {
  narrow: List<Scope> = [
    :department("legal"),
    :contract_department,
    :requesters_manager,
    :above_requester,
  ]
  places = List.filled_by(1 + rng.below(2), _ => Place {
    role: pick(edit rng, roles),
    count: 1 + rng.below(2),
    from: if rng.below(3) == 0 { pick(edit rng, narrow) } else { :anywhere },
  })

  Way { all_of: places, separate_departments: rng.below(3) == 0 }
}

fn left_out_if_empty(take names: List<Name>) -> Names?? {
  if names.is_empty() { none } else { some(some(names)) }
}

fn random_rule(edit rng: Rng, name: Name) -> Rule {
  over = rng.below(4)
  Rule {
    name,
    categories: left_out_if_empty(categories.filter(_ => rng.below(5) == 0)),
    departments: left_out_if_empty(departments.filter(_ => rng.below(6) == 0)),
    over: if rng.below(5) == 0 { Amount(over) } else { none },
    up_to: if rng.below(5) == 0 { Amount(over + 1 + rng.below(2)) } else { none },
    is_extra: rng.below(6) == 0,
    any_of: List.filled_by(1 + rng.below(3), _ => random_way(edit rng)),
  }
}

// The amounts are small, so that a value is often just at a limit, or a cent above it.
fn random_costs(edit rng: Rng) -> Costs {
  var costs = Costs { first_term: Amount(rng.below(4)), one_off: Amount(rng.below(2)) }
  if rng.below(2) == 0 {
    costs.renewals = Renewals {
      price: Amount(rng.below(3)),
      increase_percent: pick(edit rng, increases),
      times: if rng.below(3) == 0 { none } else { rng.below(4) },
    }
  }

  costs
}

fn random_world(edit rng: Rng) -> World {
  var contract = Contract {
    category: pick(edit rng, categories),
    department: pick(edit rng, departments),
    requester: pick(edit rng, everyone[4..]),
    costs: random_costs(edit rng),
  }

  for _ in 0..rng.below(6) {
    signer = pick(edit rng, everyone)
    contract.approvals.push(Approval { signer, day: january(1 + rng.below(6)) })
  }

  World {
    people: List.filled_by(everyone.size, rank => (everyone[rank], random_person(edit rng, rank))),
    rules: List.filled_by(1 + rng.below(3), index => random_rule(edit rng, "rule {index}")),
    contract,
    today: january(4 + rng.below(3)),
  }
}

// Amendments fall before, on and after the days of the approvals and of the decision.
fn random_amended_world(edit rng: Rng) -> World {
  var world = random_world(edit rng)
  for edit rule in world.rules { rule.tolerance_percent = pick(edit rng, tolerances) }
  for day in 1..=7 {
    if rng.below(3) > 0 { continue }
    requester = if rng.below(3) == 0 { pick(edit rng, everyone) } else { world.contract.requester }
    var costs = random_costs(edit rng)
    if rng.below(2) == 0 {
      // It's a small rise, which only some tolerances allow.
      costs = world.version_on(january(day)).costs
      costs.one_off += 1
    }

    world.contract.amendments.push(Amendment { day: january(day), requester, costs })
  }

  world
}

// Periods fall before, around and after the days of the approvals and of the decision.
fn random_world_with_absences(edit rng: Rng) -> World {
  var world = if rng.below(2) == 0 {
    random_world(edit rng)
  } else {
    random_amended_world(edit rng)
  }

  for edit entry in world.people {
    for _ in 0..rng.below(4) {
      from = 1 + rng.below(7)
      entry.1.away.push(period(from, from + rng.below(3)))
    }
  }

  world
}

// Compares all of a decision but its verdict.
fn compare_details(world: World, decision: Decision) {
  match decision.value {
    :exactly(amount) => expect world.cents() == amount.units
    :unlimited => expect world.cents() is none
  }

  versions = world.versions_up_to(world.today)
  expect decision.changes == versions[1..].map(version => Change {
    day: world.contract.amendments[version.number - 1].day,
    requester: version.requester,
    replaced: value_of(versions[version.number - 1]),
  })

  expect decision.findings.map(finding => finding.rule) == world.rules_to_meet()
  for finding in decision.findings {
    match finding.fit {
      some(fit) => expect finding.rule.any_of.has(fit.way) and world.allows(finding.rule, fit)
      none => expect not world.can_meet(finding.rule, world.contract.approvals)
    }
  }

  expect decision.uncounted.map(item => (item.approval, item.reason))
    == world.contract.approvals.filter_map(approval => (approval, try world.objection(approval)))
}

// Returns the model's groups. For a contract that's already authorized, that's one empty group.
fn compare(world: World, limit: Int) -> List<List<Name>> {
  expected = world.groups_to_suggest()
  company = company_of(world.people, world.rules)
  decision = decide(company, world.contract, world.today, limit)
  compare_details(world, decision)
  match decision.verdict {
    :authorized => expect world.is_authorized_with([])
    :incomplete(found) => {
      expect not world.is_authorized_with([])
      expect found.groups.all(group => expected.has(group))
      expect Set.of(found.groups).size == found.groups.size
      expect found.groups.size == min(limit, expected.size)
      expect found.has_more == (expected.size > limit)
      expect found.groups.map(group => (group.size, group)).is_sorted()
      expect found.away
        == Set.of(found.groups.flat_map(group => group.filter(name => world.is_away(name))))
    }
  }

  expected
}

test "the whole decision agrees with the model" (seed: u64) {
  var rng = random.new(seed)
  _ = compare(random_world(edit rng), limit: 1 + rng.below(8))
}

test "the decision agrees with the model on amended contracts" (seed: u64) {
  var rng = random.new(seed)
  _ = compare(random_amended_world(edit rng), limit: 1 + rng.below(8))
}

test "the decision agrees with the model when people are away" (seed: u64) {
  var rng = random.new(seed)
  _ = compare(random_world_with_absences(edit rng), limit: 1 + rng.below(8))
}

// The search for groups takes such a rule's ways one at a time.
test "the decision agrees with the model when rules have many ways" (
  seed: u64,
  has_absences: Bool,
) {
  var rng = random.new(seed)
  var world = if has_absences {
    random_world_with_absences(edit rng)
  } else {
    random_world(edit rng)
  }

  for edit rule in world.rules {
    for _ in 0..4 { rule.any_of.push(random_way(edit rng)) }
  }

  _ = compare(world, limit: 1 + rng.below(30))
}

test "a fixed run of companies agrees with the model, and has every kind of outcome" {
  set_time_limit(120s)

  var rng = random.new(1)
  worlds = List.filled_by(2000, _ => random_world(edit rng))
  outcomes = worlds.map(world => compare(world, limit: 100))
  expect outcomes.count(groups => groups.is_empty()) > 100
  expect outcomes.count(groups => groups.any(group => group.is_empty())) > 100
  expect outcomes.count(groups => groups.size > 3) > 100
  expect worlds.count(world => world.cents() is none) > 100
  for reason in [Reason.requester, Reason.dated_later, Reason.no_authority] {
    expect worlds.count(world => world.objections().has(reason)) > 100
  }
}

test "a fixed run of amended contracts agrees with the model, and has every kind of outcome" {
  set_time_limit(120s)

  var rng = random.new(2)
  worlds = List.filled_by(2000, _ => random_amended_world(edit rng))
  outcomes = worlds.map(world => compare(world, limit: 100))
  expect outcomes.count(groups => groups.is_empty()) > 100
  expect outcomes.count(groups => groups.any(group => group.is_empty())) > 100
  expect outcomes.count(groups => groups.size > 3) > 100
  expect worlds.count(world => world.objections().has(:amendment_requester)) > 100
  expect worlds.count(world => {
    world.objections().any(reason => reason is :signed_before_amendment(_))
  }) > 100

  // Some approvals stand for one rule and not for another.
  expect worlds.count(world => world.contract.approvals.any(approval => {
    Set.of(world.rules_to_meet().map(rule => world.stands(approval, rule))).size == 2
  })) > 50
}

test "a fixed run with people away agrees with the model, whether they're left out or needed" {
  set_time_limit(120s)

  var rng = random.new(3), shortened = 0, needed = 0
  for _ in 0..2000 {
    world = random_world_with_absences(edit rng)
    groups = compare(world, limit: 100)
    if groups.is_empty() { continue }
    if groups.size < world.minimal_groups().size { shortened += 1 }
    if groups.any(group => group.any(name => world.is_away(name))) { needed += 1 }
  }

  expect shortened > 100 and needed > 100
}

test "a fixed run with most people away agrees with the model, when only some are needed" {
  set_time_limit(120s)

  var rng = random.new(4), mixed = 0
  for _ in 0..2000 {
    var world = random_world(edit rng)
    world.contract.approvals.truncate(1)
    for edit rule in world.rules {
      for _ in 0..rng.below(4) { rule.any_of.push(random_way(edit rng)) }
    }

    for edit entry in world.people {
      if rng.below(3) > 0 { entry.1.away.push(period(1, 9)) }
    }

    groups = compare(world, limit: 100)
    if groups.any(group => group.any(name => world.is_away(name))) {
      mixed += Int(groups.size < world.minimal_groups().size)
    }
  }

  expect mixed > 100
}

// The decision on the world, with just those of its periods away that are kept.
fn decide_keeping(world: World, limit: Int, keep: fn(Period) -> Bool) -> Decision {
  var people = copy world.people
  for edit entry in people { entry.1.away.retain(away => keep(away)) }
  decide(company_of(people, world.rules), world.contract, world.today, limit)
}

test "who's away changes nothing but the groups" (seed: u64) {
  var rng = random.new(seed)
  world = random_world_with_absences(edit rng)
  usual = decide_keeping(world, 10, _ => false)
  decision = decide_keeping(world, 10, _ => true)
  expect (decision.verdict is :authorized) == (usual.verdict is :authorized)
  expect Decision { ..decision, verdict: usual.verdict } == usual
}

// The limit is low, so that this also compares which groups are picked for a list that's cut short.
test "a period that doesn't include today changes nothing" (seed: u64) {
  var rng = random.new(seed)
  world = random_world_with_absences(edit rng)
  limit = 1 + rng.below(3)
  expect decide_keeping(world, limit, _ => true)
    == decide_keeping(world, limit, away => away.from <= world.today <= away.until)
}
