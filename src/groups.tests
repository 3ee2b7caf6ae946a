// Tables that would stall a careless search. Each test checks the answer, and fails at the time
// limit if the search tries every combination. approval.tests has the rules for groups.
import random { Rng }
import ./approval { decide }
import ./company { Company, Records }
import ./policy { Place, Ways }
import ./samples {
  company_of, january, one, period, person, post, purchase, rule, send_away, stand_in, suggested,
}
import ./staff

// **Teams**

fn team_of(number: Int, size: Size) -> Group {
  List.filled_by(size, seat => "team {number} seat {seat}")
}

fn whole_team(team: [Name]) -> Way { Way { all_of: team.map(role => Place { role }) } }

// A company where any one whole team may approve. Each member is a manager too.
fn company_with_teams(teams: [Group], other_rules: [Rule]) -> Company {
  people =
    teams.flat_map(team => team.map(role => person(role, [post("sales", [role, "manager"])])))
  company_of(people, [rule("any team", teams.map(team => whole_team(team)))] + other_rules)
}

test "many separate teams are listed without trying each mix of their members" {
  teams = List.filled_by(30, number => team_of(number, 3))
  found = suggested(company_with_teams(teams, []), purchase(1), 2, 30)
  expect found == Suggestions { groups: teams.sorted() }
}

test "teams are listed as quickly when another rule could use any of their members" {
  teams = List.filled_by(12, number => team_of(number, 4))
  company = company_with_teams(teams, [rule("any manager", [one("manager")])])
  expect suggested(company, purchase(1), 2, 12) == Suggestions { groups: teams.sorted() }
}

// Returns ways of which each of these teams, of three or more, meets one.
fn met_by_any_of(edit rng: Rng, teams: [Group]) -> Ways {
  managers = Way { all_of: [Place { role: "manager", count: 1 + rng.below(3) }] }
  match rng.below(4) {
    0 => [managers]
    1 => [one("director"), managers]
    2 => [whole_team(teams[0]), managers]
    else => teams.reversed().map(team => whole_team(team[1..]))
  }
}

test "rules that every team meets anyway neither change nor delay the list of teams" {
  var rng = random.new(each(0..20))
  teams = List.filled_by(7 + rng.below(4), number => team_of(number, 3 + rng.below(3)))
  other_rules =
    List.filled_by(1 + rng.below(2), n => rule("rule {n}", met_by_any_of(edit rng, teams)))
  found = suggested(company_with_teams(teams, other_rules), purchase(1), 2)
  expect found == Suggestions { groups: teams.sorted_by(team => (team.size, team)) }
}

// Each rule wants one of its own two or three teams, and the others want managers that any such
// choice has. Some teams are away, and some have no managers.
test "the choices of one team for each rule are listed soon, whatever else they meet anyway" {
  var rng = random.new(each(0..20))
  var people = List<(Name, staff.Person)>(), rules = List<Rule>(), choices: List<Group> = [[]]
  for number in 0..2 + rng.below(2) {
    teams = List.filled_by(2 + rng.below(2), n => team_of(3 * number + n, 6 + rng.below(3)))
    all_away = rng.below(3) == 0
    for team in teams {
      has_managers = number == 0 or rng.below(4) > 0
      for name in team {
        roles: List<Name> = if has_managers { [name, "manager"] } else { [name] }
        people.push(person(name, [post("sales", roles)]))
        if all_away { send_away(edit people, name, period(1, 31)) }
      }
    }

    rules.push(rule("teams {number}", teams.map(team => whole_team(team))))
    choices = choices.flat_map(choice => teams.map(team => (choice + team).sorted()))
  }

  for number in 0..1 + rng.below(2) {
    managers = Way { all_of: [Place { role: "manager", count: 1 + rng.below(6) }] }
    rules.insert(rng.below(rules.size + 1), rule("managers {number}", [one("director"), managers]))
  }

  found = suggested(company_of(people, rules), purchase(1), 2, choices.size)
  expect found.groups == choices.sorted_by(group => (group.size, group)) and not found.has_more
}

// **Votes**

test "the groups for a large quorum are all listed, or else the list says that it's cut short" {
  members = List.filled_by(24, n => person("member {n}", [post("sales", ["member"])]))
  all_but_one = Way { all_of: [Place { role: "member", count: 23 }] }
  limit = each(23, 24, 25)
  found = suggested(company_of(members, [rule("vote", [all_but_one])]), purchase(1), 2, limit)
  expect found.groups.size == min(limit, 24) and found.has_more == (limit < 24)
  expect found.groups.all(group => group.size == 23)
}

test "a majority of 3,000 members is counted without a long wait" {
  members = List.filled_by(3000, n => person("member {n}", [post("sales", ["member"])]))
  majority = Way { all_of: [Place { role: "member", count: 1501 }] }
  company = company_of(members, [rule("vote", [majority])])
  contract = purchase(1, members.map(((name, _)) => (name[..], 1)))
  expect decide(company, contract, january(2)).verdict is :authorized
}

// Returns the number of a member who holds a proxy for this one.
fn proxy_for(edit rng: Rng, member: Int, size: Int, pattern: Int) -> Int {
  step = match pattern {
    0 => 1
    1 => size - 1
    2 => 1 + (2 * size - 1 - member + rng.below(3)) % (size - 1)  // A few members hold them all.
    else => 1 + rng.below(size - 1)
  }

  (member + step) % size
}

test "proxies among a vote's members neither change nor delay the number who have to sign" {
  (pattern, short) = (each(0..4), each(1, 8, 61))
  var rng = random.new(1)
  names: List<Name> = List.filled_by(120, n => "member {n}")
  var members = names.map(name => person(name, [post("sales", ["member"])]))
  for member, name in names {
    for _ in 0..1 + rng.below(2) {
      members[proxy_for(edit rng, member, names.size, pattern)].1.stands_in_for.push(stand_in(name))
    }
  }

  var signers = copy names
  rng.shuffle(edit signers)
  signers.truncate(61 - short)
  majority = Way { all_of: [Place { role: "member", count: 61 }] }
  contract = purchase(1, signers.map(name => (name[..], 1)))
  groups = suggested(company_of(members, [rule("vote", [majority])]), contract, 2).groups
  expect groups.size == 10
  expect groups.all(group => group.size == short and not group.any(name => signers.has(name)))
}

// **Stand-ins who have stand-ins**

// Without Lee, Fay would have to sign for him while Ivan signed for her.
test "a stand-in who has a stand-in doesn't stall the search among other departments" {
  departments: List<Name> = List.filled_by(6, number => "region {number}")
  people = List.filled_by(120, n => person("manager {n}", [post(departments[n / 20], ["manager"])]))
    + [
      person("rae", [post("legal")]),
      person("lee", [post("legal", ["manager"])]),
      person("fay", [post("finance", ["manager"])], [stand_in("lee")]),
      person("ivan", [post("finance")], [stand_in("fay")]),
    ]

  from_each = Way { all_of: [Place { role: "manager", count: 8 }], separate_departments: true }
  company = Company.new(Records {
    departments: departments + ["finance", "legal", "sales"],
    categories: ["goods"],
    people: Map.of_pairs(people),
    rules: [rule("every department", [from_each])],
  })

  groups = suggested(company, purchase(1), 2).groups
  expect groups.size == 10 and groups.all(group => group.size == 8 and group.has("lee"))
}

// Each manager can fill one place, in person or through a deputy, so there's one too few.
test "a large approval that's one short is decided when everyone acts up a level" {
  people = List.filled_by(20, n => n).flat_map(n => [
    person("director {n}", [post("sales", ["director"])]),
    person("manager {n}", [post("sales", ["manager"])], [stand_in("director {n}")]),
    person("deputy {n}", [post("sales")], [stand_in("manager {n}")]),
  ])

  both = Way {
    all_of: [Place { role: "director", count: 10 }, Place { role: "manager", count: 11 }],
  }

  signers = people.filter(((name, _)) => not name.starts_with("director"))
  contract = purchase(1, signers.map(((name, _)) => (name[..], 1)))
  groups = suggested(company_of(people, [rule("both", [both])]), contract, 2).groups
  expect groups.size == 10 and groups.all(group => group is [name] and name.starts_with("director"))
}
