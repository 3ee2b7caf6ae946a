import ./samples { one, purchase, rule }

fn general() -> Rule { rule("general", [one("director")]) }

test "a band leaves out its lower end, and includes its upper end" {
  band = Rule { ..general(), over: 100, up_to: 200 }
  expect band.applies_to(purchase(0), :exactly(each(100.01, 200)))
  expect not band.applies_to(purchase(0), each(:exactly(100), :exactly(200.01), :unlimited))
}

test "a rule with no band applies to every value" {
  expect general().applies_to(purchase(0), each(:exactly(0), :unlimited))
}

test "a rule may be for some categories and some departments" {
  narrow = Rule { ..general(), categories: ["software", "goods"], departments: ["sales"] }
  expect narrow.applies_to(purchase(0), :unlimited)
  expect not narrow.applies_to(Contract { ..purchase(0), category: "leases" }, :unlimited)
  expect not narrow.applies_to(Contract { ..purchase(0), department: "legal" }, :unlimited)
}

test "a rule that needs nobody, or can never apply, can't be read" {
  ways = `"any_of": [{"all_of": [{"role": "director", "from": {"department": "legal"}}]}]`
  expect json.decode_strict<Rule>("\{\"name\": \"x\", {ways}}")
    == rule("x", [one("director", :department("legal"))])

  fields = each(
    `"any_of": []`,
    `"any_of": [{"all_of": []}]`,
    `"any_of": [{"all_of": [{"role": "director", "count": 0}]}]`,
    `"over": 5, "up_to": 5, "any_of": [{"all_of": [{"role": "director"}]}]`,
  )

  expect json.decode_strict<Rule>("\{\"name\": \"x\", {fields}}") fails json.Error { .. }
}

fn read_tolerance(percent: Str) -> Percent {
  start = `{"name": "x", "any_of": [{"all_of": [{"role": "director"}]}], "tolerance_percent": `
  json.decode_strict<Rule>(start + percent + "}").tolerance_percent
}

test "a tolerance is at least 0, and has up to two decimal places" {
  expect read_tolerance("0") == 0 and read_tolerance("250.25") == 250.25
  expect read_tolerance(each("-0.01", "0.001")) fails json.Error { .. }
}

// Go writes an empty list as null.
test "a rule never applies outside what its field lists, and has to list something" {
  (field, contracts_own) = each(("categories", "goods"), ("departments", "sales"))
  written = each(`[]`, `null`, `["other"]`, `["goods"]`, `["other", "sales"]`, `["goods", "sales"]`)
  start = `{"name": "x", "any_of": [{"all_of": [{"role": "director"}]}], `
  text = start + "\"{field}\": {written}}"
  if written.contains(`"`) {
    expect json.decode_strict<Rule>(text).applies_to(purchase(0), :unlimited)
      == written.contains(contracts_own)
  } else {
    expect json.decode_strict<Rule>(text) fails json.Error { .. }
    expect json.decode<Rule>(text) fails json.Error { .. }
  }
}
