import ./policy { Place, Way }
import ./pricing { Amount, Costs, Money, Renewals, TooLarge }
import ./samples {
  amendment, company_of, january, one, period, person, post, purchase, rule, send_away, stand_in,
  suggested,
}

// Each of `absences` is a name, and the first and last days that they're away.
fn acme(absences: [(Str, Int, Int)] = []) -> Company {
  two_managers = Way { all_of: [Place { role: "manager", count: 2 }], separate_departments: true }
  var people = [
    person("rae", [post("sales", ["manager"], "sam")]),
    person("sam", [post("sales", ["manager"], "dora")], [stand_in("fay", 10, 15)]),
    person("sue", [post("sales", ["manager"], "dora")]),
    person("fay", [post("finance", ["manager"], "dora", until: 25)]),
    person("lee", [
      post("legal", ["counsel"], until: 19),
      post("legal", ["manager", "counsel"], from: 20),
    ]),
    person("dora", [post("finance", ["director"])]),
  ]

  for (name, from, until) in absences { send_away(edit people, name, period(from, until)) }

  company_of(people, [
    Rule { ..rule("small", [one("manager", :requesters_manager)]), up_to: 100 },
    Rule { ..rule("large", [one("director"), two_managers]), over: 100, up_to: 10_000 },
    Rule { ..rule("review", [one("counsel")]), over: 1000, is_extra: true },
  ])
}

fn is_authorized(contract: Contract, today: Int = 31) -> Bool {
  decide(acme(), contract, january(today)).verdict is :authorized
}

test "one director, or two managers from separate departments" {
  expect is_authorized(purchase(500, [("dora", 2)]))
  expect is_authorized(purchase(500, [("sam", 2), ("fay", 3)]))
  expect not is_authorized(purchase(500, [("sam", 2), ("sue", 3)]))
  expect not is_authorized(purchase(500))
}

test "renewals can take a contract into a higher band" {
  contract = purchase(100, [("sam", 2)])
  costs = Costs { first_term: 100, renewals: Renewals { price: 0.01, times: 1 } }
  expect is_authorized(contract) and not is_authorized(Contract { ..contract, costs })
}

test "every rule that applies has to be met, and one person may count in several" {
  decision = decide(acme(), purchase(5000, [("dora", 2)]), january(31))
  expect decision.verdict is not :authorized
  expect decision.findings.map(item => (item.rule.name, item.fit is not none))
    == [("large", true), ("review", false)]

  expect is_authorized(purchase(5000, [("dora", 2), ("lee", 2)]))
  expect is_authorized(purchase(5000, [("sam", 2), ("lee", 20)]))
}

test "an extra rule doesn't authorize a contract that the table doesn't cover" {
  expect not is_authorized(purchase(10_000.01, [("dora", 2), ("lee", 2)]))
}

test "a manager who is also a stand-in fills either place, but not both" {
  expect not is_authorized(purchase(500, [("sam", 2), ("sam", 12)]))
  expect is_authorized(purchase(500, [("sam", 12), ("fay", 12)]))
  expect is_authorized(purchase(500, [("sam", 12), ("sue", 12)]))
}

test "leaving doesn't undo an approval, and a promotion doesn't mend one" {
  expect is_authorized(purchase(500, [("sam", 2), ("fay", 25)]))
  expect not is_authorized(purchase(500, [("sam", 2), ("lee", 19)]))
}

test "approvals that can't count are listed with the reason" {
  contract = purchase(500, [("rae", 1), ("lee", 2), ("fay", 5), ("dora", 6)])
  decision = decide(acme(), contract, january(5))
  expect decision.verdict is not :authorized
  expect decision.uncounted.map(item => (item.approval.signer, item.reason))
    == [("rae", :requester), ("lee", :no_authority), ("dora", :dated_later)]
}

test "a contract that names a stranger is refused" {
  expect is_authorized(purchase(1, [("zed", 1)])) fails company.Problem.unknown(:person, "zed")
}

test "the value and the rules are those of the last amendment that has taken effect" {
  (today, value, rule_name, count) =
    each((4, 50, "small", 0), (5, 500, "large", 1), (9, 80, "small", 2))
  contract = Contract { ..purchase(50), amendments: [amendment(5, 500, "sue"), amendment(9, 80)] }
  changes: List<Change> = [
    Change { day: january(5), requester: "sue", replaced: :exactly(50) },
    Change { day: january(9), requester: "rae", replaced: :exactly(500) },
  ]

  decision = decide(acme(), contract, january(today))
  expect decision.value == :exactly(Amount(value)) and decision.changes == changes[..count]
  expect decision.findings.map(finding => finding.rule.name) == [rule_name]
}

test "amendments are refused unless their days increase, even before they take effect" {
  day = each(6, 7)
  amendments = [amendment(5, 1), amendment(7, 1), amendment(day, 1)]
  expect is_authorized(
    Contract { ..purchase(1), amendments },
    each(1, 31),
  ) fails company.Problem.amendment_out_of_order(january(day))
}

test "a stranger or too large a value is refused in any version" {
  today = each(1, 5, 31)
  by_stranger = Contract { ..purchase(1), amendments: [amendment(5, 1, "zed"), amendment(9, 1)] }
  expect is_authorized(by_stranger, today) fails company.Problem.unknown(:person, "zed")

  huge = Costs { first_term: Amount.units(Int.max_value()), one_off: 0.01 }
  var contract = Contract { ..purchase(1), amendments: [amendment(5, 1), amendment(9, 1)] }
  match each(0..3) {
    0 => contract.costs = huge
    version => contract.amendments[version - 1].costs = huge
  }

  expect is_authorized(contract, today) fails TooLarge {}
}

test "an amendment's requester is barred once it takes effect, even for an earlier approval" {
  amendments = [amendment(5, 500, "dora"), amendment(7, 500)]
  contract = Contract { ..purchase(500, [("dora", 2), ("dora", 20)]), amendments }
  expect is_authorized(contract, 4)

  decision = decide(acme(), contract, january(each(5, 7, 31)))
  expect decision.verdict is not :authorized
  expect decision.uncounted.map(item => item.reason) == [:amendment_requester, :amendment_requester]
}

test "an amendment's requester can't stand in or be stood in for, and isn't suggested" {
  contract = purchase(500, [("sam", 12), ("sue", 12)])
  expect is_authorized(Contract { ..contract, amendments: [amendment(5, 500, "lee")] })

  amended = Contract { ..contract, amendments: [amendment(5, 500, each("sam", "fay"))] }
  expect not is_authorized(amended)
  expect not groups_for(amended, 12).contains(amended.amendments[0].requester)
}

test "the reporting line is that of whoever requested the version that was signed" {
  rules = [rule("line", [one("boss", each(:requesters_manager, :above_requester))])]
  people = [
    person("rae", [post("sales", [], "ann")]),
    person("ann", [post("sales", ["boss"])]),
    person("cy", [post("legal", [], "bob")]),
    person("bob", [post("legal", ["boss"])]),
  ]

  approvals = [("ann", 4), ("ann", 5), ("bob", 4), ("bob", 5)]
  contract = Contract { ..purchase(1, approvals), amendments: [amendment(5, 1, "cy")] }
  decision = decide(company_of(people, rules), contract, january(9))
  expect decision.uncounted.map(item => item.approval) == contract.approvals[1..3]
}

// Both rules want a director. One tolerates a rise of 10%, and the other none.
fn met_rules(contract: Contract) -> List<Name> {
  rules = [
    Rule { ..rule("lenient", [one("director")]), tolerance_percent: 10 },
    rule("strict", [one("director")]),
  ]

  company = company_of([person("dora", [post("finance", ["director"])])], rules)
  findings = decide(company, contract, january(31)).findings
  findings.filter(finding => finding.fit is not none).map(finding => finding.rule.name)
}

// Dora signs for 100 on the 2nd, and then there's an amendment each day.
fn repriced(prices: [Money]) -> Contract {
  amendments = List.filled_by(prices.size, index => amendment(3 + index, prices[index]))
  Contract { ..purchase(100, [("dora", 2)]), amendments }
}

test "an earlier approval counts toward just the rules that tolerate the rise" {
  expect met_rules(repriced([each(0, 100)])) == ["lenient", "strict"]
  expect met_rules(repriced([each(100.01, 110)])) == ["lenient"]
  expect met_rules(repriced([110.01])) == []
}

test "small rises add up, and versions in between don't matter" {
  expect met_rules(repriced([104, 108, 112])) == []
  expect met_rules(repriced([1_000_000, 1, 100])) == ["lenient", "strict"]
}

test "an approval on an amendment's day is for that amendment" {
  contract = Contract { ..repriced([1_000_000]), approvals: purchase(1, [("dora", 3)]).approvals }
  expect met_rules(contract) == ["lenient", "strict"]
}

test "with an unlimited value, only an approval of today's version counts" {
  endless = Costs { first_term: 1, renewals: Renewals { price: 1 } }
  var contract = repriced([1])
  (was_endless, is_endless) = each((true, false), (false, true), (true, true))
  if was_endless { contract.costs = endless }
  if is_endless { contract.amendments[0].costs = endless }
  expect met_rules(contract) == []

  contract.approvals.push(Approval { signer: "dora", day: january(3) })
  expect met_rules(contract) == ["lenient", "strict"]
}

// The groups as one line, such as "ann, bob+cy".
fn groups_for(contract: Contract, today: Int, company: Company = acme()) -> Text {
  suggested(company, contract, today).groups.map(group => group.join("+")).join(", ")
}

test "groups come smallest first, and leave out the requester" {
  expect groups_for(purchase(500), 2) == "dora, fay+sam, fay+sue"
}

test "a group builds on the approvals so far" {
  expect groups_for(purchase(500, [("sue", 1)]), 2) == "dora, fay"
}

test "a group has the people with authority today" {
  contract = purchase(500, [("sue", 1)])
  expect groups_for(contract, 12) == "dora, fay, sam"
  expect groups_for(contract, 26) == "dora, lee"
}

test "someone who signed too early is asked to sign again" {
  expect groups_for(purchase(500, [("sue", 1), ("lee", 19)]), 26) == "dora, lee"
}

test "someone who signed before a rise is asked to sign again" {
  contract = purchase(500, [("sue", 1), ("fay", 3)])
  expect groups_for(Contract { ..contract, amendments: [amendment(3, 501)] }, 3) == "dora, sam, sue"
}

test "a group meets all of the rules together" {
  expect groups_for(purchase(5000), 20) == "dora+lee, fay+lee, lee+sam, lee+sue"
}

test "there's no group if the table has a gap, or nobody can fill a place" {
  expect suggested(acme(), purchase(20_000), 2) == Suggestions {}
  vacant = company_of([], [rule("any", [one("director")])])
  expect suggested(vacant, purchase(1), 2) == Suggestions {}
}

test "a list that's cut short says so" {
  expect suggested(acme(), purchase(500), 2, 1)
    == Suggestions { groups: [["dora"]], has_more: true }
  expect not suggested(acme(), purchase(500), 2, 3).has_more
}

test "someone is left out of the groups on just the days that they're away" {
  company = acme([("sue", 3, 5)])
  expect groups_for(purchase(500), each(3, 5), company) == "dora, fay+sam"
  expect groups_for(purchase(500), each(2, 6), company) == "dora, fay+sam, fay+sue"
}

test "the stand-in of someone who's away is suggested, unless they're away too" {
  expect groups_for(purchase(500), 12, acme([("fay", 10, 15)])) == "dora, sam+sue"
  expect groups_for(purchase(500), 12, acme([("fay", 10, 15), ("sam", 12, 12)])) == "dora"
}

test "groups with someone who's away don't count toward the limit" {
  company = acme([("dora", 2, 2), ("sam", 2, 2)])
  expect suggested(company, purchase(500), 2, 1) == Suggestions { groups: [["fay", "sue"]] }
  expect suggested(acme([("dora", 2, 2)]), purchase(500), 2, 1).has_more
}

test "an approval counts though its signer was away then, or is now" {
  company = acme([("sue", each(1, 2, 3), each(3, 9))])
  expect groups_for(purchase(500, [("sue", 2)]), each(2, 5), company) == "dora, fay"
}

// Lee is the only counsel.
test "if every group has someone who's away, only those who are needed are asked" {
  company = acme([("lee", 1, 31), ("dora", 1, 31)])
  expect groups_for(purchase(5000), 20, company) == "fay+lee, lee+sam, lee+sue"
  expect suggested(company, purchase(5000), 20).away.keys() == ["lee"]
  expect suggested(company, purchase(5000), 20, 2).has_more
  expect not suggested(company, purchase(5000), 20, 3).has_more
}

test "one person who meets two rules is suggested before a pair" {
  roles: List<Name> = ["counsel", "treasurer", "chief"]
  people = roles.map(role => person(role, [post("legal", [role])]))
  rules = [
    rule("law", [one("counsel"), one("chief")]),
    rule("cash", [one("treasurer"), one("chief")]),
  ]
  expect suggested(company_of(people, rules), purchase(1), 2, 1).groups == [["chief"]]
}
