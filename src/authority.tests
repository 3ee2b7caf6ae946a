import ./pricing { Amount }
import ./samples { company_of, january, one, person, post, purchase, stand_in }
import ./staff { Person }

// Returns whose authority `signer` can bring to a place, for a contract of Rae's worth 100.
fn holders(people: [(Name, Person)], way: Way, signer: Str, day: Int) -> List<Name> {
  company = company_of(people)
  contract = purchase(100, [(signer, day)])
  case = Case { staff: company.staff, history: History.new(contract, january(31)) }
  case.possible_signatures(way, contract.approvals).map(signature => signature.holder)
}

fn director(name: Name) -> (Name, Person) { person(name, [post("sales", ["director"])]) }

test "a role counts only on the days that it's held" {
  ann = person("ann", [post("sales", until: 4), post("sales", ["director"], from: 5, until: 10)])
  expect holders([ann], one("director"), "ann", each(5, 10)) == ["ann"]
  expect holders([ann], one("director"), "ann", each(4, 11)) == []
}

test "a stand-in counts only between its dates" {
  people = [director("ann"), person("bob", [post("sales")], [stand_in("ann", 5, 10)])]
  expect holders(people, one("director"), "bob", each(5, 10)) == ["ann"]
  expect holders(people, one("director"), "bob", each(4, 11)) == []
  expect holders(people, one("director"), "ann", 7) == ["ann"]
}

test "a stand-in counts only up to its limit" {
  (cents, count) = each((10_000, 1), (9_999, 0))
  bob = person("bob", [post("sales")], [StandIn { ..stand_in("ann"), up_to: Amount.units(cents) }])
  expect holders([director("ann"), bob], one("director"), "bob", 5).size == count
}

test "a stand-in ends when either of the two leaves" {
  (ann_until, bob_until) = each((10, 31), (31, 10))
  people = [
    person("ann", [post("sales", ["director"], until: ann_until)]),
    person("bob", [post("sales", until: bob_until)], [stand_in("ann")]),
  ]

  expect holders(people, one("director"), "bob", 10) == ["ann"]
  expect holders(people, one("director"), "bob", 11) == []
}

test "borrowed authority can't be passed on" {
  people = [
    director("ann"),
    person("bob", [post("sales")], [stand_in("ann")]),
    person("cy", [post("sales")], [stand_in("bob")]),
  ]

  expect holders(people, one("director"), "cy", 5) == []
}

test "the requester can't sign, stand in, or be stood in for" {
  people = [
    director("ann"),
    person("rae", [post("sales", ["director"])], [stand_in("ann")]),
    person("bob", [post("sales")], [stand_in("rae")]),
  ]

  expect holders(people, one("director"), each("rae", "bob"), 5) == []
}

test "a place may be kept for a department, or for the requester's line" {
  people = [
    person("rae", [post("legal", [], "ann")]),
    person("ann", [post("legal", ["manager"], "bob")]),
    person("bob", [post("finance", ["manager"])]),
    person("cy", [post("sales", ["manager"])]),
    person("deputy", [post("sales")], [stand_in("ann"), stand_in("bob"), stand_in("cy")]),
  ]

  expect holders(people, one("manager"), "deputy", 5) == ["ann", "bob", "cy"]
  expect holders(people, one("manager", :department("finance")), "deputy", 5) == ["bob"]
  expect holders(people, one("manager", :contract_department), "deputy", 5) == ["cy"]
  expect holders(people, one("manager", :requesters_manager), "deputy", 5) == ["ann"]
  expect holders(people, one("manager", :above_requester), "deputy", 5) == ["ann", "bob"]
}
