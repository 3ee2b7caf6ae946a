import ./samples { company_of, one, person, post, purchase, rule }

fn general() -> Rule { rule("general", [one("director")]) }

test "a department, a category or a rule can't be listed twice" {
  empty = Records { departments: [], categories: [], people: Map(), rules: [] }
  twice: List<Name> = ["a", "A"]
  expect Company.new(Records { ..empty, departments: twice }) fails Problem.repeated(
    :department,
    "A",
  )
  expect Company.new(Records { ..empty, categories: twice }) fails Problem.repeated(:category, "A")
  expect company_of([], [general(), general()]) fails Problem.repeated(:rule, "general")
}

test "a misspelling in a post or a rule is refused" {
  expect company_of([person("ann", [post("Sales")])]) fails Problem.unknown(:department, "Sales")
  expect company_of([], [Rule { ..general(), categories: ["sofware"] }]) fails Problem.unknown(
    :category,
    "sofware",
  )

  misspelled = each(Rule { ..general(), departments: ["regal"] }, rule("review", [
    one("counsel", :department("regal")),
  ]))

  expect company_of([], [misspelled]) fails Problem.unknown(:department, "regal")
}

test "a misspelling in a contract is refused" {
  company = company_of([])
  company.check_contract(purchase(1, [("rae", 1)]))
  expect company.check_contract(Contract { ..purchase(1), category: "x" }) fails :unknown(
    :category,
    "x",
  )
  expect company.check_contract(Contract { ..purchase(1), department: "x" }) fails :unknown(
    :department,
    "x",
  )
  expect company.check_contract(Contract { ..purchase(1), requester: "Rae" }) fails :unknown(
    :person,
    "Rae",
  )
  expect company.check_contract(purchase(1, [("x", 1)])) fails :unknown(:person, "x")
}

// Otherwise the second Rae could approve the first one's contract.
test "a zero-width space doesn't make a second person" {
  twin = person("rae\u{200b}", [post("sales", ["director"])])
  expect company_of([twin], [general()]) fails staff.Problem.repeated_person("rae")
}
