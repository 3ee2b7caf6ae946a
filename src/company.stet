// All that the administrator supplies about a company, checked once for any number of contracts.
//
// Departments and categories are declared, because a misspelled one would otherwise let a contract
// slip past a rule, or make one department pass for two.
import json { Json }
import time { Date }
import ./contract { Contract, is_in_order }
import ./names { Name }
import ./policy { Rule }
import ./staff { Person, Staff }

pub data Records is Json {
  departments: List<Name>,
  categories: List<Name>,
  people: Map<Name, Person>,
  rules: List<Rule>,
}

pub type Company {
  departments: List<Name>,
  categories: List<Name>,
  pub readonly staff: Staff,
  pub readonly rules: List<Rule>,
}

pub type Kind = department | category | person | rule
pub type Problem = repeated(Kind, Name) | unknown(Kind, Name) | amendment_out_of_order(Date)

Problem is Shown {
  fn text(self) -> Text {
    match self {
      :repeated(kind, name) => "the {kind.name} {name} is listed twice"
      :unknown(kind, name) => "the company lists no {kind.name} called {name}"
      :amendment_out_of_order(day) => "the amendment of {day} isn't later than the one before it"
    }
  }
}

pub fn Company.new(take records: Records) -> Company fails Problem | staff.Problem {
  // Decisions are made from just the records that were supplied.
  claim if succeeds {
    result.rules == (old records).rules
      and identical(result.staff.people, (old records).people)
      and result.departments == (old records).departments
      and result.categories == (old records).categories
  }

  Records { departments, categories, people, rules } = take records
  check_distinct(:department, departments)
  check_distinct(:category, categories)
  check_distinct(:rule, rules.map(rule => rule.name))

  company = Company { departments, categories, staff: Staff.new(people), rules }
  for _, person in company.staff.people {
    for post in person.posts { company.check_department(post.department) }
  }

  for rule in company.rules { company.check_rule(rule) }
  company
}

// Fails if the contract names anything that the company doesn't list, or its amendments' days don't
// increase.
pub fn Company.check_contract(self, contract: Contract) fails Problem {
  claim succeeds == (lists_all_of(self, contract) and is_in_order(contract))

  @check_category(contract.category)
  @check_department(contract.department)
  @check_person(contract.requester)
  for approval in contract.approvals { @check_person(approval.signer) }
  for at, amendment in contract.amendments {
    @check_person(amendment.requester)
    if at > 0 and amendment.day <= contract.amendments[at - 1].day {
      fail :amendment_out_of_order(amendment.day)
    }
  }
}

pub spec fn lists_all_of(company: Company, contract: Contract) -> Bool {
  company.categories.has(contract.category)
    and company.departments.has(contract.department)
    and company.staff.people.has(contract.requester)
    and (every amendment in contract.amendments { company.staff.people.has(amendment.requester) })
    and every approval in contract.approvals { company.staff.people.has(approval.signer) }
}

// Roles aren't checked. One that nobody holds may be vacant, and it can't authorize anything.
fn Company.check_rule(self, rule: Rule) fails Problem {
  if rule.categories is some(some(categories)) {
    for category in categories { @check_category(category) }
  }

  if rule.departments is some(some(departments)) {
    for department in departments { @check_department(department) }
  }

  for way in rule.any_of {
    for place in way.all_of {
      if place.from is :department(department) { @check_department(department) }
    }
  }
}

fn check_distinct(kind: Kind, listed: [Name]) fails Problem {
  if names.find_repeated(listed) is some(name) { fail :repeated(kind, name) }
}

fn Company.check_department(self, name: Name) fails Problem {
  if not @departments.has(name) { fail :unknown(:department, name) }
}

fn Company.check_category(self, name: Name) fails Problem {
  if not @categories.has(name) { fail :unknown(:category, name) }
}

fn Company.check_person(self, name: Name) fails Problem {
  if not @staff.people.has(name) { fail :unknown(:person, name) }
}
