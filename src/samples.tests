// Short ways to write the records that tests need, and to ask for their groups.
import time { Date }
import ./approval { decide }
import ./authority { Signature }
import ./company { Company, Records }
import ./contract { Amendment, Approval, Contract }
import ./groups { Limit, Suggestions }
import ./names { Name }
import ./policy { Place, Rule, Scope, Way, Ways }
import ./pricing { Costs, Money }
import ./staff { Period, Person, Post, StandIn }

// Every test takes place in January 2027.
pub fn january(day: Int) -> Date { Date.of(2027, 1, day) else panic("January has that day") }

pub fn post(
  department: Name,
  roles: List<Name> = [],
  reports_to: Name? = none,
  from: Int = 1,
  until: Int? = none,
) -> Post {
  Post { from: january(from), until: until.map(day => january(day)), department, roles, reports_to }
}

pub fn stand_in(person: Name, from: Int = 1, until: Int = 31) -> StandIn {
  StandIn { person, from: january(from), until: january(until) }
}

pub fn period(from: Int, until: Int) -> Period {
  Period { from: january(from), until: january(until) }
}

pub fn person(name: Name, posts: List<Post>, stands_in_for: List<StandIn> = []) -> (Name, Person) {
  (name, Person { posts, stands_in_for })
}

pub fn send_away(edit people: [(Name, Person)], name: Str, away: Period) {
  for edit entry in people {
    if entry.0 == name { entry.1.away.push(away) }
  }
}

// Rae's contract to buy goods for Sales. Each approval is a name and a day.
pub fn purchase(price: Money, approvals: [(Str, Int)] = []) -> Contract {
  Contract {
    category: "goods",
    department: "sales",
    requester: "rae",
    costs: Costs { first_term: price },
    approvals: approvals.map(((signer, day)) => Approval { signer, day: january(day) }),
  }
}

pub fn amendment(day: Int, price: Money, requester: Name = "rae") -> Amendment {
  Amendment { day: january(day), requester, costs: Costs { first_term: price } }
}

pub fn one(role: Name, from: Scope = :anywhere) -> Way { Way { all_of: [Place { role, from }] } }

pub fn rule(name: Name, any_of: Ways) -> Rule { Rule { name, any_of } }

pub fn signature(place: Size, signer: Name, holder: Name, department: Name = "sales") -> Signature {
  Signature { place, signer, day: january(1), holder, department }
}

// A company of these people and Rae, who holds no role and reports to nobody unless she's listed.
pub fn company_of(people: [(Name, Person)], rules: List<Rule> = []) -> Company {
  var everyone = Map.of_pairs(people)
  if not everyone.has("rae") { everyone["rae"] = Person { posts: [post("sales")] } }
  Company.new(Records {
    departments: ["sales", "finance", "legal"],
    categories: ["goods", "software"],
    people: everyone,
    rules,
  })
}

pub fn suggested(
  company: Company,
  contract: Contract,
  today: Int,
  limit: Limit = 10,
) -> Suggestions {
  verdict = decide(company, contract, january(today), limit).verdict
  :incomplete(suggestions) = verdict else panic("the contract is incomplete")
  suggestions
}
