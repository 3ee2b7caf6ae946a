// Compares the library with a slow model on small random companies. The model tries every person in
// every place and every subset of people as a group, and calls none of the library's logic.
import random { Rng }
import time { Date }
import ./approval { decide }
import ./contract { Approval, Contract }
import ./names { Name }
import ./policy { Place, Rule, Scope, Way }
import ./pricing { Amount }
import ./samples { company_of, january, post, purchase, stand_in }
import ./staff { Person, Post, StandIn }

data World { people: List<(Name, Person)>, rules: List<Rule>, contract: Contract, today: Date }

// One person in one place.
data Seat { signer: Name, holder: Name, department: Name }

fn World.post_of(self, name: Name, day: Date) -> Post? {
  for (other, person) in @people {
    for held in person.posts {
      if other == name and held.from <= day and day <= (held.until else day) { return held }
    }
  }

  none
}

fn World.may_sign_for(self, approval: Approval, holder: Name) -> Bool {
  if [approval.signer, holder].has(@contract.requester) or approval.day > @today { return false }
  if @post_of(approval.signer, approval.day) is none { return false }
  price = @contract.costs.first_term
  approval.signer == holder or @people.any(((name, person)) => {
    name == approval.signer and person.stands_in_for.any(cover => {
      cover.person == holder
        and cover.from <= approval.day <= cover.until
        and price <= (cover.up_to else price)
    })
  })
}

fn World.line_above(self, name: Name, day: Date) -> List<Name> {
  held = @post_of(name, day) else return []
  manager = held.reports_to else return []
  [manager] + @line_above(manager, day)
}

fn World.seats(self, place: Place, approvals: [Approval]) -> List<Seat> {
  var seats = List<Seat>()
  for approval in approvals {
    line = @line_above(@contract.requester, approval.day)
    for (holder, _) in @people {
      held = @post_of(holder, approval.day) else continue
      is_in_scope = match place.from {
        :anywhere => true
        :department(name) => held.department == name
        :contract_department => held.department == @contract.department
        :requesters_manager => line.find(holder) == 0
        :above_requester => line.has(holder)
      }

      if is_in_scope and held.roles.has(place.role) and @may_sign_for(approval, holder) {
        seats.push(Seat { signer: approval.signer, holder, department: held.department })
      }
    }
  }

  seats
}

fn can_seat(choices: [List<Seat>], taken: [Seat], separate_departments: Bool) -> Bool {
  [first, ..] = choices else return true
  first.any(seat => {
    is_free = taken.all(other => {
      [seat.signer, seat.holder].all(name => name != other.signer and name != other.holder)
        and not (separate_departments and seat.department == other.department)
    })

    is_free and can_seat(choices[1..], taken + [seat], separate_departments)
  })
}

fn World.is_authorized_with(self, group: [Name]) -> Bool {
  approvals = @contract.approvals + group.map(signer => Approval { signer, day: @today })
  price = @contract.costs.first_term
  rules = @rules.filter(rule => price > (rule.over else -1) and price <= (rule.up_to else price))
  rules.any(rule => not rule.is_extra) and rules.all(rule => rule.any_of.any(way => {
    choices = way.all_of.flat_map(place => List.filled(place.count, @seats(place, approvals)))
    can_seat(choices, [], way.separate_departments)
  }))
}

// Returns every group that would be enough and has no smaller one inside it.
fn World.minimal_groups(self) -> List<List<Name>> {
  var subsets: List<List<Name>> = [[]], minimal = List<List<Name>>()
  for (name, _) in @people { subsets += subsets.map(subset => subset + [name]) }
  for subset in subsets.sorted_by(subset => subset.size) {
    if minimal.any(group => group.all(name => subset.has(name))) { continue }
    if @is_authorized_with(subset) { minimal.push(subset.sorted()) }
  }

  minimal
}

// People report only to those before them in this list, so there's never a loop.
const everyone: List<Name> = ["ann", "bob", "cy", "dee", "eve", "flo", "rae"]
const departments: List<Name> = ["sales", "finance", "legal"]
const roles: List<Name> = ["manager", "director"]

fn pick<T: Copy + Owned>(edit rng: Rng, items: [T]) -> T { items[rng.below(items.size)] }

fn random_post(edit rng: Rng, rank: Size, from: Int, until: Int) -> Post {
  manager: Name? = if rank == 0 { none } else { pick(edit rng, everyone[..rank]) }
  held = roles.filter(_ => rng.below(2) == 0)
  post(pick(edit rng, departments), held, manager, from, until)
}

fn random_person(edit rng: Rng, rank: Size) -> Person {
  last_day = 1 + rng.below(6)
  var person = Person { posts: [random_post(edit rng, rank, 1, last_day)] }
  if rng.below(5) > 0 {
    person.posts.push(random_post(edit rng, rank, last_day + 1, 9))
  }

  for other in everyone {
    if other == everyone[rank] or rng.below(6) > 0 { continue }
    from = 1 + rng.below(4)
    var cover = stand_in(other, from, from + rng.below(4))
    if rng.below(4) == 0 { cover.up_to = 2 }
    person.stands_in_for.push(cover)
  }

  person
}

fn random_way(edit rng: Rng) -> Way {
  narrow: List<Scope> = [
    :department("legal"),
    :contract_department,
    :requesters_manager,
    :above_requester,
  ]
  places = List.filled_by(1 + rng.below(2), _ => Place {
    role: pick(edit rng, roles),
    count: 1 + rng.below(2),
    from: if rng.below(3) == 0 { pick(edit rng, narrow) } else { :anywhere },
  })

  Way { all_of: places, separate_departments: rng.below(3) == 0 }
}

fn random_rule(edit rng: Rng, name: Name) -> Rule {
  Rule {
    name,
    over: if rng.below(5) == 0 { 1 } else { none },
    up_to: if rng.below(5) == 0 { 2 } else { none },
    is_extra: rng.below(6) == 0,
    any_of: List.filled_by(1 + rng.below(3), _ => random_way(edit rng)),
  }
}

fn random_world(edit rng: Rng) -> World {
  var contract = purchase(Amount(1 + rng.below(3)))
  contract.requester = pick(edit rng, everyone[4..])
  for _ in 0..rng.below(6) {
    signer = pick(edit rng, everyone)
    contract.approvals.push(Approval { signer, day: january(1 + rng.below(6)) })
  }

  World {
    people: List.filled_by(everyone.size, rank => (everyone[rank], random_person(edit rng, rank))),
    rules: List.filled_by(1 + rng.below(3), index => random_rule(edit rng, "rule {index}")),
    contract,
    today: january(4 + rng.below(3)),
  }
}

// Returns the model's groups. For a contract that's already authorized, that's one empty group.
fn compare(world: World, limit: Int) -> List<List<Name>> {
  expected = world.minimal_groups()
  company = company_of(world.people, world.rules)
  match decide(company, world.contract, world.today, limit).verdict {
    :authorized => expect world.is_authorized_with([])
    :incomplete(found) => {
      expect not world.is_authorized_with([])
      expect found.groups.all(group => expected.has(group))
      expect Set.of(found.groups).size == found.groups.size
      expect found.groups.size == min(limit, expected.size)
      expect found.has_more == (expected.size > limit)
      expect found.groups.map(group => group.size).is_sorted()
    }
  }

  expected
}

test "the verdict and the groups agree with the model" (seed: u64) {
  var rng = random.new(seed)
  _ = compare(random_world(edit rng), limit: 1 + rng.below(8))
}

test "a fixed run of companies agrees too, and has every kind of outcome" {
  set_time_limit(120s)

  var rng = random.new(1)
  outcomes = List.filled_by(1500, _ => compare(random_world(edit rng), limit: 100))
  expect outcomes.count(groups => groups.is_empty()) > 100
  expect outcomes.count(groups => groups.any(group => group.is_empty())) > 100
  expect outcomes.count(groups => groups.size > 3) > 100
}
