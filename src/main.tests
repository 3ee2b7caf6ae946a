// Runs the real main on a simulated machine, and checks what it prints and its exit code. The tests
// come in four sections: the report, amendments, people who are away, and refusals.
import server/scenarios { CommandResult, run_command }

const demo_company: Str = embed "../demo/company.json"
const demo_contract: Str = embed "../demo/contract.json"
const demo_day = "2027-01-06"  // as in README.md

// Its purchase rules tolerate a rise of 10%, and its legal review none.
const tolerant_company: Str = embed "../test/tolerant_company.json"

// Runs the command on a machine that has these two files.
fn run_with(company: Str, contract: Str, arguments: Str) -> CommandResult {
  files = [("company.json", company.bytes), ("contract.json", contract.bytes)]
  var result = CommandResult {}
  scenarios.run(main, autostart: false, files: files, () => { result = run_command(arguments) })
  result
}

fn check(company: Str, contract: Str, day: Str = "2027-01-07", options: Str = "") -> CommandResult {
  run_with(company, contract, "company.json contract.json --on {day} {options}")
}

// A contract of Rae's for Sales, with these other fields.
fn contract_for(category: Str, fields: Str) -> Text {
  `{"department": "Sales", "requester": "Rae", ` + "\"category\": \"{category}\", {fields}}"
}

// A company that buys goods, with these entries in its people and its rules.
fn company_with(people: Str, rules: Str) -> Text {
  lists = `"departments": ["Board", "Finance", "Legal", "Sales"], "categories": ["goods"]`
  "\{{lists}, \"people\": \{{people}}, \"rules\": [{rules}]}"
}

const large_purchase_needs = """
  Value: 60,000.00

  Large purchases: not met. It needs one of:
    director
    2 x manager, from separate departments
  """

// The result when nobody has signed. `needs` is the report from the value to the last rule.
fn suggesting(groups: [Str], needs: Str = large_purchase_needs) -> CommandResult {
  heading = "Any one of these groups could complete the approval by signing today:"
  lines = groups.map(group => "  {group}\n").join("")
  CommandResult { exit_code: 1, stdout: "incomplete\n{needs}\n\n{heading}\n{lines}" }
}

// **The report**

test "an incomplete contract gets its needs and its groups" with scenarios {
  expected = """
    incomplete
    Value: 61,500.00

    Large purchases: not met. It needs one of:
      director
      2 x manager, from separate departments

    Legal review: not met. It needs one of:
      counsel in Legal

    Not counted:
      Rae on 2026-12-28: requested the contract
      Lee on 2026-12-30: had no authority over this contract that day

    Any one of these groups could complete the approval by signing today:
      Dora + Lee
      Fay + Lee
      Ivan + Lee

    """

  expect check(demo_company, demo_contract, demo_day)
    == CommandResult { exit_code: 1, stdout: expected }

  cut_short = check(demo_company, demo_contract, demo_day, "--groups 1")
  expect cut_short.stdout.ends_with(" + Lee\n  (and other groups)\n")
}

test "an authorized contract shows who filled each place" with scenarios {
  expected = """
    authorized
    Value: 61,500.00

    Large purchases: met
      Ivan for Fay as manager (Finance) on 2027-01-04
      Sam as manager (Sales) on 2027-01-05

    Legal review: met
      Lee as counsel (Legal) on 2027-01-06

    """

  signed = demo_contract
    .replace(`"Rae", "day": "2026-12-28"`, `"Ivan", "day": "2027-01-04"`)
    .replace("2026-12-30", "2027-01-06")

  expect check(demo_company, signed, demo_day) == CommandResult { stdout: expected }
}

test "the report says why there are no groups" with scenarios {
  early = check(demo_company, demo_contract, "2026-12-31").stdout
  expect early.contains("Sam on 2027-01-05: that day hasn't come yet\n")
  expect early.ends_with("\nNo group could complete the approval today.\n")

  capped = demo_company.replace(`"over": 25000`, `"over": 25000, "up_to": 99000`)
  endless = check(capped, demo_contract.replace(`"times": 2, `, ""), demo_day).stdout
  expect endless.starts_with("incomplete\nValue: unlimited, since it renews until it's canceled\n")
  expect endless.ends_with("\nNo rule gives anyone authority over this contract.\n")
}

test "the report says where a place has to be filled from" with scenarios {
  (scope, words) = each(
    (`"contract_department"`, "in the contract's department"),
    (`"requesters_manager"`, "to whom the requester reports"),
    (`"above_requester"`, "above the requester"),
  )

  company = demo_company.replace(`{"department": "Legal"}`, scope)
  report = check(company, demo_contract, demo_day).stdout
  expect report.contains("Legal review: not met. It needs one of:\n  counsel {words}\n")
}

test "rounding a renewal up can pass a limit, and a director's last day counts" with scenarios {
  people = `
    "Rae": {"posts": [{"from": "2020-01-01", "department": "Sales", "reports_to": "Sam"}]},
    "Sam": {"posts": [{"from": "2020-01-01", "department": "Sales", "roles": ["manager"], "reports_to": "Dora"}]},
    "Dora": {"posts": [{"from": "2020-01-01", "until": "2026-12-31", "department": "Board", "roles": ["director"]}]}
    `

  rules = `
    {"name": "Small", "up_to": 2125.21, "any_of": [{"all_of": [{"role": "manager"}]}]},
    {"name": "Large", "over": 2125.21, "any_of": [{"all_of": [{"role": "director", "from": "above_requester"}]}]}
    `

  fields = `
    "costs": {"one_off": 100, "first_term": 1000,
      "renewals": {"price": 333.33, "increase_percent": 2.5, "times": 3}},
    "approvals": [{"signer": "Sam", "day": "2026-12-30"}, {"signer": "Dora", "day": "2026-12-31"}]
    `

  stdout = """
    authorized
    Value: 2,125.22

    Large: met
      Dora as director (Board) on 2026-12-31

    Not counted:
      Sam on 2026-12-30: had no authority over this contract that day

    """

  expect check(company_with(people, rules), contract_for("goods", fields))
    == CommandResult { exit_code: 0, stdout }
}

test "an extra rule is shown as met, though no other rule covers the contract" with scenarios {
  people = `
    "Rae": {"posts": [{"from": "2020-01-01", "department": "Sales"}]},
    "Dora": {"posts": [{"from": "2020-01-01", "department": "Board", "roles": ["director"]}]},
    "Lee": {"posts": [{"from": "2020-01-01", "department": "Legal", "roles": ["counsel"]}]}
    `

  rules = `
    {"name": "Purchases", "up_to": 100000, "any_of": [{"all_of": [{"role": "director"}]}]},
    {"name": "Legal review", "is_extra": true, "any_of": [{"all_of": [{"role": "counsel"}]}]}
    `

  fields = `
    "costs": {"first_term": 100000.01},
    "approvals": [{"signer": "Dora", "day": "2027-01-05"}, {"signer": "Lee", "day": "2027-01-05"}]
    `

  stdout = """
    incomplete
    Value: 100,000.01

    Legal review: met
      Lee as counsel (Legal) on 2027-01-05

    Not counted:
      Dora on 2027-01-05: had no authority over this contract that day

    No rule gives anyone authority over this contract.

    """

  expect check(company_with(people, rules), contract_for("goods", fields))
    == CommandResult { exit_code: 1, stdout }
}

test "a stand-in who signs twice is one manager, and the other has left" with scenarios {
  people = `
    "Rae": {"posts": [{"from": "2020-01-01", "department": "Finance", "roles": ["manager"]}]},
    "Fay": {"posts": [{"from": "2020-01-01", "until": "2027-01-06", "department": "Finance", "roles": ["manager"]}]},
    "Sam": {"posts": [{"from": "2020-01-01", "department": "Sales", "roles": ["manager"]}],
      "stands_in_for": [{"person": "Fay", "from": "2027-01-04", "until": "2027-01-15"}]}
    `

  rules = `
    {"name": "Large", "any_of": [{"all_of": [{"role": "manager", "count": 2}], "separate_departments": true}]}
    `

  fields = `
    "costs": {"first_term": 50000},
    "approvals": [
      {"signer": "Sam", "day": "2027-01-04"},
      {"signer": "Sam", "day": "2027-01-05"},
      {"signer": "Rae", "day": "2027-01-05"},
      {"signer": "Fay", "day": "2027-01-08"}
    ]
    `

  stdout = """
    incomplete
    Value: 50,000.00

    Large: not met. It needs one of:
      2 x manager, from separate departments

    Not counted:
      Rae on 2027-01-05: requested the contract
      Fay on 2027-01-08: that day hasn't come yet

    No group could complete the approval today.

    """

  expect check(company_with(people, rules), contract_for("goods", fields))
    == CommandResult { exit_code: 1, stdout }
}

test "the first signer takes the place that only they suit, and free renewals add nothing"
    with scenarios {
  people = `
    "Rae": {"posts": [{"from": "2020-01-01", "department": "Sales"}]},
    "Ann": {"posts": [{"from": "2020-01-01", "department": "Sales", "roles": ["manager", "buyer"]}]},
    "Bob": {"posts": [{"from": "2020-01-01", "department": "Finance", "roles": ["manager", "buyer"]}]}
    `

  rules = `
    {"name": "Joint", "up_to": 500,
      "any_of": [{"all_of": [{"role": "manager"}, {"role": "buyer", "from": "contract_department"}]}]}
    `

  fields = `
    "costs": {"first_term": 500, "renewals": {"price": 0, "increase_percent": 5}},
    "approvals": [{"signer": "Ann", "day": "2027-01-04"}, {"signer": "Bob", "day": "2027-01-05"}]
    `

  stdout = """
    authorized
    Value: 500.00

    Joint: met
      Bob as manager (Finance) on 2027-01-05
      Ann as buyer (Sales) on 2027-01-04

    """

  expect check(company_with(people, rules), contract_for("goods", fields))
    == CommandResult { exit_code: 0, stdout }
}

test "a list that's cut short shows a director before the pair of an earlier way" with scenarios {
  people = `
    "Rae": {"posts": [{"from": "2020-01-01", "department": "Sales"}]},
    "Fay": {"posts": [{"from": "2020-01-01", "department": "Finance", "roles": ["manager"]}]},
    "Sam": {"posts": [{"from": "2020-01-01", "department": "Sales", "roles": ["manager"]}]},
    "Zoe": {"posts": [{"from": "2020-01-01", "department": "Board", "roles": ["director"]}]}
    `

  rules = `
    {"name": "Large", "any_of": [
      {"all_of": [{"role": "manager", "count": 2}], "separate_departments": true},
      {"all_of": [{"role": "director"}]}
    ]}
    `

  needs = """
    Value: 50,000.00

    Large: not met. It needs one of:
      2 x manager, from separate departments
      director
    """

  contract = contract_for("goods", `"costs": {"first_term": 50000}`)
  expect check(company_with(people, rules), contract, options: "--groups 1")
    == suggesting(["Zoe", "(and other groups)"], needs)
}

// **Amendments**

// The demo's contract, with these amendments.
fn amended(amendments: [Str]) -> Text {
  demo_contract.replace(`"approvals"`, `"amendments": [` + amendments.join(", ") + `], "approvals"`)
}

const made_endless =
  `{"day": "2027-01-02", "requester": "Rae", "costs": {"first_term": 1, "renewals": {"price": 1}}}`

const made_cheap = `{"day": "2027-01-04", "requester": "Ivan", "costs": {"first_term": 1000}}`

test "each amendment is listed under the value, with the value that it replaced" with scenarios {
  expected = """
    incomplete
    Value: 1,000.00
    Amended on 2027-01-02 by Rae, from 61,500.00
    Amended on 2027-01-04 by Ivan, from unlimited

    Small purchases
    """

  contract = amended([made_endless, made_cheap])
  expect check(demo_company, contract, demo_day).stdout.starts_with(expected)
}

test "approvals stand up to the tolerance, and a later amendment has no effect yet" with scenarios {
  fields = `
    "costs": {"first_term": 60000},
    "amendments": [
      {"day": "2027-01-06", "requester": "Rae",
        "costs": {"first_term": 22000, "renewals": {"price": 22000, "times": 2}}},
      {"day": "2027-01-08", "requester": "Fay", "costs": {"first_term": 900000}}
    ],
    "approvals": [
      {"signer": "Sam", "day": "2027-01-04"},
      {"signer": "Fay", "day": "2027-01-04"}
    ]
    `

  stdout = """
    authorized
    Value: 66,000.00
    Amended on 2027-01-06 by Rae, from 60,000.00

    Large purchases: met
      Fay as manager (Finance) on 2027-01-04
      Sam as manager (Sales) on 2027-01-04

    """

  expect check(tolerant_company, contract_for("goods", fields))
    == CommandResult { exit_code: 0, stdout }
}

test "a cent over the tolerance voids the oldest approval, and not a later one" with scenarios {
  fields = `
    "costs": {"first_term": 60000},
    "amendments": [
      {"day": "2027-01-05", "requester": "Rae", "costs": {"first_term": 63000}},
      {"day": "2027-01-07", "requester": "Rae", "costs": {"first_term": 66000.01}}
    ],
    "approvals": [
      {"signer": "Sam", "day": "2027-01-04"},
      {"signer": "Fay", "day": "2027-01-05"}
    ]
    `

  stdout = """
    incomplete
    Value: 66,000.01
    Amended on 2027-01-05 by Rae, from 60,000.00
    Amended on 2027-01-07 by Rae, from 63,000.00

    Large purchases: not met. It needs one of:
      director
      2 x manager, from separate departments

    Not counted:
      Sam on 2027-01-04: signed before an amendment, when the value was 60,000.00

    Any one of these groups could complete the approval by signing today:
      Dora
      Sam

    """

  expect check(tolerant_company, contract_for("goods", fields))
    == CommandResult { exit_code: 1, stdout }
}

test "a rise can pass a stand-in's limit, and each rule has its own tolerance" with scenarios {
  fields = `
    "costs": {"first_term": 60000},
    "amendments": [
      {"day": "2027-01-06", "requester": "Rae", "costs": {"first_term": 65000}}
    ],
    "approvals": [
      {"signer": "Sam", "day": "2027-01-04"},
      {"signer": "Ivan", "day": "2027-01-04"},
      {"signer": "Lee", "day": "2027-01-04"}
    ]
    `

  stdout = """
    incomplete
    Value: 65,000.00
    Amended on 2027-01-06 by Rae, from 60,000.00

    Large purchases: not met. It needs one of:
      director
      2 x manager, from separate departments

    Legal review: not met. It needs one of:
      counsel

    Not counted:
      Ivan on 2027-01-04: had no authority over this contract that day
      Lee on 2027-01-04: signed before an amendment, when the value was 60,000.00

    Any one of these groups could complete the approval by signing today:
      Dora + Lee
      Fay + Lee

    """

  expect check(tolerant_company, contract_for("software", fields))
    == CommandResult { exit_code: 1, stdout }
}

test "a cut in price lets approvals count under today's rule and limits" with scenarios {
  fields = `
    "costs": {"first_term": 24000},
    "amendments": [
      {"day": "2027-01-05", "requester": "Rae", "costs": {"first_term": 90000}},
      {"day": "2027-01-06", "requester": "Rae", "costs": {"first_term": 26000}}
    ],
    "approvals": [
      {"signer": "Sam", "day": "2027-01-04"},
      {"signer": "Ivan", "day": "2027-01-05"}
    ]
    `

  stdout = """
    authorized
    Value: 26,000.00
    Amended on 2027-01-05 by Rae, from 24,000.00
    Amended on 2027-01-06 by Rae, from 90,000.00

    Large purchases: met
      Sam as manager (Sales) on 2027-01-04
      Ivan for Fay as manager (Finance) on 2027-01-05

    """

  expect check(tolerant_company, contract_for("goods", fields))
    == CommandResult { exit_code: 0, stdout }
}

test "an amendment's requester doesn't count, in person or through a stand-in" with scenarios {
  fields = `
    "costs": {"first_term": 60000},
    "amendments": [
      {"day": "2027-01-05", "requester": "Fay", "costs": {"first_term": 59000}},
      {"day": "2027-01-06", "requester": "Rae", "costs": {"first_term": 58000}}
    ],
    "approvals": [
      {"signer": "Fay", "day": "2027-01-04"},
      {"signer": "Sam", "day": "2027-01-04"},
      {"signer": "Ivan", "day": "2027-01-07"}
    ]
    `

  stdout = """
    incomplete
    Value: 58,000.00
    Amended on 2027-01-05 by Fay, from 60,000.00
    Amended on 2027-01-06 by Rae, from 59,000.00

    Large purchases: not met. It needs one of:
      director
      2 x manager, from separate departments

    Not counted:
      Fay on 2027-01-04: requested an amendment
      Ivan on 2027-01-07: had no authority over this contract that day

    Any one of these groups could complete the approval by signing today:
      Dora

    """

  expect check(tolerant_company, contract_for("goods", fields))
    == CommandResult { exit_code: 1, stdout }
}

test "the requester's manager is that of the version that was signed" with scenarios {
  fields = `
    "costs": {"first_term": 20000},
    "amendments": [
      {"day": "2027-01-06", "requester": "Ivan", "costs": {"first_term": 23000}}
    ],
    "approvals": [
      {"signer": "Sam", "day": "2027-01-04"},
      {"signer": "Fay", "day": "2027-01-04"},
      {"signer": "Sam", "day": "2027-01-06"}
    ]
    `

  stdout = """
    incomplete
    Value: 23,000.00
    Amended on 2027-01-06 by Ivan, from 20,000.00

    Small purchases: not met. It needs one of:
      manager to whom the requester reports

    Not counted:
      Sam on 2027-01-04: signed before an amendment, when the value was 20,000.00
      Fay on 2027-01-04: had no authority over this contract that day
      Sam on 2027-01-06: had no authority over this contract that day

    Any one of these groups could complete the approval by signing today:
      Fay

    """

  expect check(tolerant_company, contract_for("goods", fields))
    == CommandResult { exit_code: 1, stdout }
}

test "an approval of an unlimited value doesn't outlive an amendment" with scenarios {
  fields = `
    "costs": {"first_term": 10, "renewals": {"price": 10}},
    "amendments": [
      {"day": "2027-01-06", "requester": "Rae",
        "costs": {"first_term": 10, "renewals": {"price": 9000}}}
    ],
    "approvals": [
      {"signer": "Dora", "day": "2027-01-04"}
    ]
    `

  stdout = """
    incomplete
    Value: unlimited, since it renews until it's canceled
    Amended on 2027-01-06 by Rae, from unlimited

    Large purchases: not met. It needs one of:
      director
      2 x manager, from separate departments

    Not counted:
      Dora on 2027-01-04: signed before an amendment, when the value was unlimited

    Any one of these groups could complete the approval by signing today:
      Dora
      Fay + Sam

    """

  expect check(tolerant_company, contract_for("goods", fields))
    == CommandResult { exit_code: 1, stdout }
}

// **People who are away**

// The same records, but each of these people is away for the periods that are listed.
fn with_away(people: [(Str, Str)], records: Str = tolerant_company) -> Text {
  var company: Text = records
  for (name, periods) in people {
    start = "\"{name}\": \{"
    company = company.replace(start, "{start}\"away\": [{periods}], ")
  }

  company
}

const away_today = `{"from": "2027-01-04", "until": "2027-01-15"}`

const large_costs = `"costs": {"first_term": 60000}`

fn large_purchase() -> Text { contract_for("goods", large_costs) }

test "on someone's last day away, their stand-in is suggested and they aren't" with scenarios {
  company = with_away([("Fay", `{"from": "2027-01-04", "until": "2027-01-15"}`)])
  expect check(company, large_purchase(), "2027-01-15") == suggesting(["Dora", "Ivan + Sam"])
}

test "periods that end yesterday or start tomorrow leave nobody out" with scenarios {
  company = with_away([
    ("Dora", `{"from": "2027-01-08", "until": "2027-01-15"}`),
    ("Fay", `{"from": "2027-01-01", "until": "2027-01-06"}`),
    ("Sam", ""),
  ])

  expect check(company, large_purchase()) == suggesting(["Dora", "Fay + Sam", "Ivan + Sam"])
}

test "only the groups that remain count toward --groups" with scenarios {
  company = with_away([("Dora", `{"from": "2027-01-07", "until": "2027-01-07"}`)])
  expect check(company, large_purchase(), options: "--groups 2")
    == suggesting(["Fay + Sam", "Ivan + Sam"])
}

test "an approval from the road counts" with scenarios {
  company = with_away([("Dora", `{"from": "2027-01-04", "until": "2027-01-15"}`)])
  fields = large_costs + `, "approvals": [{"signer": "Dora", "day": "2027-01-05"}]`
  stdout = """
    authorized
    Value: 60,000.00

    Large purchases: met
      Dora as director (Board) on 2027-01-05

    """

  expect check(company, contract_for("goods", fields)) == CommandResult { exit_code: 0, stdout }
}

test "groups build on a signer who has gone away, and leave out a stand-in who has" with scenarios {
  company = with_away([
    ("Sam", `{"from": "2027-01-06", "until": "2027-01-20"}`),
    (
      "Ivan",
      `{"from": "2027-01-02", "until": "2027-01-05"}, {"from": "2027-01-04", "until": "2027-01-08"}`,
    ),
  ])

  fields = large_costs + `, "approvals": [{"signer": "Sam", "day": "2027-01-04"}]`
  stdout = """
    incomplete
    Value: 60,000.00

    Large purchases: not met. It needs one of:
      director
      2 x manager, from separate departments

    Legal review: not met. It needs one of:
      counsel

    Any one of these groups could complete the approval by signing today:
      Dora + Lee
      Fay + Lee

    """

  expect check(company, contract_for("software", fields)) == CommandResult { exit_code: 1, stdout }
}

test "someone who's away isn't asked to sign again after an amendment" with scenarios {
  company = with_away([("Dora", `{"from": "2027-01-06", "until": "2027-01-15"}`)])
  fields = `
    "costs": {"first_term": 60000},
    "amendments": [{"day": "2027-01-06", "requester": "Rae", "costs": {"first_term": 70000}}],
    "approvals": [{"signer": "Dora", "day": "2027-01-04"}]
    `

  stdout = """
    incomplete
    Value: 70,000.00
    Amended on 2027-01-06 by Rae, from 60,000.00

    Large purchases: not met. It needs one of:
      director
      2 x manager, from separate departments

    Not counted:
      Dora on 2027-01-04: signed before an amendment, when the value was 60,000.00

    Any one of these groups could complete the approval by signing today:
      Fay + Sam

    """

  expect check(company, contract_for("goods", fields)) == CommandResult { exit_code: 1, stdout }
}

test "the report doesn't say that no group could sign when those who could are away"
    with scenarios {
  today = `{"from": "2027-01-07", "until": "2027-01-07"}`
  company = with_away([("Dora", today), ("Sam", today)])
  expected = suggesting(["Dora (away)", "Fay + Sam (away)", "Ivan + Sam (away)"])
  expect check(company, large_purchase()) == expected
}

test "only the one who's needed is suggested from among those who are away" with scenarios {
  company =
    with_away([("Lee", away_today), ("Dora", away_today), ("Fay", away_today)], demo_company)
  result = check(company, demo_contract, options: "--groups {each(1, 10)}")
  expect result.exit_code == 1
  expect result.stdout.ends_with("by signing today:\n  Ivan + Lee (away)\n")
  expect result.stdout.count("(away)") == 1
}

const two_directors = `
  {"departments": ["Sales", "Finance", "Legal"], "categories": ["goods"],
  "people": {
    "Rae": {"posts": [{"from": "2020-01-01", "department": "Sales"}]},
    "Dora": {"posts": [{"from": "2020-01-01", "department": "Sales", "roles": ["director"]}]},
    "Dan": {"posts": [{"from": "2020-01-01", "department": "Finance", "roles": ["director"]}]},
    "Fay": {"posts": [{"from": "2020-01-01", "department": "Finance", "roles": ["manager"]}]},
    "Sam": {"posts": [{"from": "2020-01-01", "department": "Sales", "roles": ["manager"]}]},
    "Lee": {"posts": [{"from": "2020-01-01", "department": "Legal", "roles": ["counsel"]}]}
  },
  "rules": [
    {"name": "Spend", "any_of": [
      {"all_of": [{"role": "director"}]},
      {"all_of": [{"role": "manager", "count": 2}], "separate_departments": true}
    ]},
    {"name": "Legal", "is_extra": true, "any_of": [{"all_of": [{"role": "counsel"}]}]}
  ]}
  `

const two_directors_needs = """
  Value: 50,000.00

  Spend: not met. It needs one of:
    director
    2 x manager, from separate departments

  Legal: not met. It needs one of:
    counsel
  """

test "a director who's away isn't suggested in place of two managers who are in" with scenarios {
  company = with_away(["Dora", "Dan", "Lee"].map(name => (name, away_today)), two_directors)
  expect check(company, contract_for("goods", `"costs": {"first_term": 50000}`))
    == suggesting(["Fay + Lee (away) + Sam"], two_directors_needs)
}

test "one group may have more people away than another" with scenarios {
  company = with_away(["Dora", "Dan", "Fay", "Sam"].map(name => (name, away_today)), two_directors)
  groups = ["Dan (away) + Lee", "Dora (away) + Lee", "Fay (away) + Lee + Sam (away)"]
  expect check(company, contract_for("goods", `"costs": {"first_term": 50000}`))
    == suggesting(groups, two_directors_needs)
}

// As printed, "Kim #2 (away)" would come before "Kim (away)".
test "the mark plays no part in the order of the groups" with scenarios {
  people = `
    "Rae": {"posts": [{"from": "2020-01-01", "department": "Sales"}]},
    "Kim #2": {"posts": [{"from": "2020-01-01", "department": "Legal", "roles": ["counsel"]}]},
    "Kim": {"posts": [{"from": "2020-01-01", "department": "Legal", "roles": ["counsel"]}]}
    `

  rules = `{"name": "Review", "any_of": [{"all_of": [{"role": "counsel"}]}]}`
  company = with_away([("Kim #2", away_today), ("Kim", away_today)], company_with(people, rules))
  needs = "Value: 1,000.00\n\nReview: not met. It needs one of:\n  counsel"
  expect check(company, contract_for("goods", `"costs": {"first_term": 1000}`))
    == suggesting(["Kim (away)", "Kim #2 (away)"], needs)
}

// **Refusals**

fn refusal(message: Str) -> CommandResult {
  CommandResult { exit_code: 2, stderr: "signatures: {message}\n" }
}

test "a wrong option or a missing file is refused" with scenarios {
  expect check(demo_company, demo_contract, demo_day, "--groups 0").exit_code == 2
  expect run_with(demo_company, demo_contract, "x contract.json")
    == refusal("x: no such file or folder")
}

test "records that disagree are refused, and the message says who to look at" with scenarios {
  (right, wrong, message) = each(
    (`"Ivan":`, `"rae":`, "Rae is listed twice"),
    (`"until": "2026-12-31"`, `"until": "2027-01-01"`, "Lee has two posts on 2027-01-01"),
    (`"reports_to": "Fay"`, `"reports_to": "Faye"`, "Ivan reports to Faye, who isn't listed"),
    (
      `"reports_to": "Sam"`,
      `"reports_to": "Rae"`,
      "the reporting line above Rae is a loop on 2025-05-01",
    ),
    (`"person": "Fay"`, `"person": "Faye"`, "Sam stands in for Faye, who isn't listed"),
    (`"person": "Fay"`, `"person": "Sam"`, "Sam is their own stand-in"),
    (`["Board",`, `["sales", "Board",`, "the department Sales is listed twice"),
  )

  company = demo_company.replace(right, wrong)
  expect check(company, demo_contract, demo_day) == refusal("company.json: {message}")
}

const signed_by_sam =
  `"costs": {"first_term": 1000}, "approvals": [{"signer": "Sam", "day": "2027-01-05"}]`

test "a loop in the reporting lines is refused, though it ended years ago" with scenarios {
  people = `
    "Rae": {"posts": [{"from": "2020-01-01", "department": "Sales"}]},
    "Sam": {"posts": [{"from": "2020-01-01", "department": "Sales", "roles": ["manager"], "reports_to": "Fay"}]},
    "Fay": {"posts": [
      {"from": "2020-01-01", "until": "2020-12-31", "department": "Finance", "roles": ["manager"], "reports_to": "Sam"}
    ]}
    `

  rules = `{"name": "Any", "any_of": [{"all_of": [{"role": "manager"}]}]}`
  expect check(company_with(people, rules), contract_for("goods", signed_by_sam))
    == refusal("company.json: the reporting line above Sam is a loop on 2020-01-01")
}

test "a period away needs both of its days, in order" with scenarios {
  backward = `"people.*.away[0], line 6": ends before it starts`
  (period, message) = each(
    (`{"from": "2020-01-02", "until": "2020-01-01"}`, backward),
    (`{"from": "2027-01-15", "until": "2027-01-04"}`, backward),  // Today is between the two.
    (`{"from": "2027-01-04"}`, `"people.*.away[0].until, line 6": is needed`),
    (`{"until": "2027-01-04"}`, `"people.*.away[0].from, line 6": is needed`),
  )

  company = with_away([("Fay", period)], demo_company)
  expect check(company, demo_contract, demo_day) == refusal("company.json: {message}")
}

test "a rule whose last category was removed is refused, and doesn't cover goods" with scenarios {
  company = `
    {"departments": ["Sales"],
    "categories": ["goods", "software"],
    "people": {
      "Rae": {"posts": [{"from": "2020-01-01", "department": "Sales"}]},
      "Sam": {"posts": [{"from": "2020-01-01", "department": "Sales", "roles": ["manager"]}]}
    },
    "rules": [{"name": "Software", "categories": [], "any_of": [{"all_of": [{"role": "manager"}]}]}]}
    `

  fields = `"costs": {"first_term": 3000000}, "approvals": [{"signer": "Sam", "day": "2027-01-05"}]`
  expected = refusal(`company.json: "rules[0].categories": can't be empty`)
  expect check(company, contract_for("goods", fields)) == expected
}

test "a rule with no departments is refused, though it wouldn't apply" with scenarios {
  company = demo_company.replace(`"is_extra": true`, `"is_extra": true, "departments": []`)
  fields =
    `"costs": {"first_term": 3000000}, "approvals": [{"signer": "Dora", "day": "2027-01-05"}]`
  expected = refusal(`company.json: "rules[2].departments": can't be empty`)
  expect check(company, contract_for("goods", fields)) == expected
}

test "a rule whose departments are null is refused" with scenarios {
  people = `
    "Rae": {"posts": [{"from": "2020-01-01", "department": "Sales"}]},
    "Sam": {"posts": [{"from": "2020-01-01", "department": "Sales", "roles": ["manager"]}]}
    `

  rules = `{"name": "Any", "departments": null, "any_of": [{"all_of": [{"role": "manager"}]}]}`
  expect check(company_with(people, rules), contract_for("goods", signed_by_sam))
    == refusal("company.json: \"rules[0]\": `departments` can't be null")
}

test "a wrong contract is refused" with scenarios {
  (right, wrong, message) = each(
    (`"Lee"`, `"Leigh"`, "the company lists no person called Leigh"),
    (`"times": 2`, `"times": 2000`, "the contract's value is too large to work out"),
    (
      `"renewals"`,
      `"renewal"`,
      `"costs": line 8: renewal isn't allowed here. Did you mean renewals?`,
    ),
    ("18000", "-1", `"costs.first_term": must be at least 0`),
    ("18000", "0.001", `"costs.first_term": must have at most 2 digits after the point`),
    ("2026-12-30", "2026-02-30", `"approvals[1].day": must be a date, such as 2026-01-02`),
  )

  contract = demo_contract.replace(right, wrong)
  expect check(demo_company, contract, demo_day) == refusal("contract.json: {message}")
}

// If the second one won, Rae could approve her own contract.
test "a contract can't name its requester twice" with scenarios {
  contract = demo_contract.replace(`"costs"`, `"requester": "Ivan", "costs"`)
  expect check(demo_company, contract, demo_day)
    == refusal(`contract.json: "requester": appears twice`)
}

test "amendments that are out of order are refused" with scenarios {
  expect check(demo_company, amended([made_cheap, made_endless]), demo_day)
    == refusal("contract.json: the amendment of 2027-01-02 isn't later than the one before it")
}

test "two amendments on one day are refused" with scenarios {
  fields = `
    "costs": {"first_term": 60000},
    "amendments": [
      {"day": "2027-01-06", "requester": "Rae", "costs": {"first_term": 61000}},
      {"day": "2027-01-06", "requester": "Rae", "costs": {"first_term": 62000}}
    ],
    "approvals": [
      {"signer": "Dora", "day": "2027-01-04"}
    ]
    `

  message = "contract.json: the amendment of 2027-01-06 isn't later than the one before it"
  expect check(tolerant_company, contract_for("goods", fields)) == refusal(message)
}
