import sim
import ./samples { company_of, one, person, post, purchase, rule }

fn general() -> Rule { rule("general", [one("director")]) }

test "a department, a category or a rule can't be listed twice" {
  empty = Records { departments: [], categories: [], people: Map(), rules: [] }
  twice: List<Name> = ["a", "A"]
  expect Company.new(Records { ..empty, departments: twice }) fails Problem.repeated(
    :department,
    "A",
  )
  expect Company.new(Records { ..empty, categories: twice }) fails Problem.repeated(:category, "A")
  expect company_of([], [general(), general()]) fails Problem.repeated(:rule, "general")
}

test "a misspelling in a post or a rule is refused" {
  expect company_of([person("ann", [post("Sales")])]) fails Problem.unknown(:department, "Sales")
  expect company_of([], [Rule { ..general(), categories: ["sofware"] }]) fails Problem.unknown(
    :category,
    "sofware",
  )

  misspelled = each(Rule { ..general(), departments: ["regal"] }, rule("review", [
    one("counsel", :department("regal")),
  ]))

  expect company_of([], [misspelled]) fails Problem.unknown(:department, "regal")
}

test "a misspelling in a contract is refused" {
  company = company_of([])
  company.check_contract(purchase(1, [("rae", 1)]))
  expect company.check_contract(Contract { ..purchase(1), category: "x" }) fails :unknown(
    :category,
    "x",
  )
  expect company.check_contract(Contract { ..purchase(1), department: "x" }) fails :unknown(
    :department,
    "x",
  )
  expect company.check_contract(Contract { ..purchase(1), requester: "Rae" }) fails :unknown(
    :person,
    "Rae",
  )
  expect company.check_contract(purchase(1, [("x", 1)])) fails :unknown(:person, "x")
}

// Otherwise the second Rae could approve the first one's contract.
test "a zero-width space doesn't make a second person" {
  twin = person("rae\u{200b}", [post("sales", ["director"])])
  expect company_of([twin], [general()]) fails staff.Problem.repeated_person("rae")
}

// These take up no room in a report.
const unseen: List<Text> = [
  "\u{ad}",
  "\u{34f}",
  "\u{180e}",
  "\u{200b}",
  "\u{200c}",
  "\u{200d}",
  "\u{2060}",
  "\u{2063}",
  "\u{fe0f}",
  "\u{feff}",
  "\u{e0041}",
]

// Each is a letter or a gap, in all the ways that the tests write it.
const spellings: List<List<Text>> = [
  ["a", "A", "\u{ff41}"],
  ["e", "E"],
  ["ë", "Ë", "e\u{308}"],
  ["fi", "FI", "\u{fb01}"],
  ["李"],
  [" ", "  ", "\u{a0}", "\u{2009}", "\u{3000}", " \u{200b} "],
]

fn one_of(texts: [Text]) -> Text { texts[Sim.below(texts.size)] }

// Writes a name whose parts are indexes into `spellings`.
fn spell(parts: [Int]) -> Name {
  var name = one_of(["", " "])
  for part in parts {
    name.add(one_of(spellings[part]))
    if Sim.below(4) == 0 { name.add(one_of(unseen)) }
  }

  name + one_of(["", " "])
}

// A gap only comes between two letters.
fn random_parts() -> List<Int> {
  gap = spellings.size - 1
  var parts: List<Int> = [Sim.below(gap)]
  for _ in 0..Sim.below(4) {
    if Sim.below(3) == 0 { parts.push(gap) }
    parts.push(Sim.below(gap))
  }

  parts
}

test "two names are refused just when they read the same" (kind: Kind, is_same: Bool) {
  parts = random_parts()
  others = if is_same { copy parts } else { random_parts() }
  listed = [spell(parts), spell(others)]
  if kind is :person and listed[0] == listed[1] { return }  // A Map can't hold both.

  var records = Records { departments: [], categories: [], people: Map(), rules: [] }
  for name in listed {
    match kind {
      :department => records.departments.push(name)
      :category => records.categories.push(name)
      :person => records.people[name] = Person { posts: [] }
      :rule => records.rules.push(Rule { ..general(), name })
    }
  }

  if parts == others { expect Company.new(records) fails _ } else { _ = Company.new(records) }
}

test "any records that the library writes can be read back" (records: Records) {
  expect json.decode_strict<Records>(json.encode(records)) == records
}
