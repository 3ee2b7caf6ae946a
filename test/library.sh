#!/bin/sh
# Adds the library to another project, and calls it from there. It runs in an empty folder.
set -eu

here=$(cd "$(dirname "$0")" && pwd)

stet new caller tool empty
cd caller
stet add "$here/.." acme/signatures

cat > src/main.stet <<'END'
import json
import time { Date }
import acme/signatures { Amendment, Change, Company, Contract, Costs, Period, Records, Renewals }

const demo_company: Str = embed "company.json"
const demo_contract: Str = embed "contract.json"

fn who_to_ask(company_json: Str, contract_json: Str, today: Date) -> Text {
  company = Company.new(json.decode_strict<Records>(company_json))
  contract = json.decode_strict<Contract>(contract_json)
  match signatures.decide(company, contract, today).verdict {
    :authorized => "nobody: it's authorized"
    :incomplete(suggestions) => suggestions.groups.first()?.join(" and ") else "nobody can approve it"
  }
}

fn main() {
  today = Date.of(2027, 1, 6) else panic("that's a date")
  Console.print(who_to_ask(demo_company, demo_contract, today))

  // A contract can be written in code too, and a refusal can be told apart.
  company = Company.new(json.decode_strict<Records>(demo_company))
  costs = Costs { first_term: 1, renewals: Renewals { price: 1, increase_percent: 2.5, times: 2 } }
  contract = Contract { category: "goods", department: "Sales", requester: "Zed", costs }
  _ = signatures.decide(company, contract, today) catch signatures.Problem(problem) {
    Console.print("{problem}")
  }

  // The decision has the facts of an amendment.
  var amended = json.decode_strict<Contract>(demo_contract)
  amended.amendments = [Amendment { day: today, requester: "Rae", costs: Costs { first_term: 70000 } }]
  decision = signatures.decide(company, amended, today)
  for change in decision.changes {
    Change { day, requester, replaced } = change
    if replaced is :exactly(amount) { Console.print("{requester} replaced {amount} on {day}") }
  }

  for item in decision.uncounted {
    if item.reason is :signed_before_amendment(:exactly(amount)) {
      Console.print("{item.approval.signer} signed for {amount}")
    }
  }

  // Someone who's away isn't suggested.
  var records = json.decode_strict<Records>(demo_company)
  records.people["Dora"].away.push(Period { from: today, until: today })
  unamended = json.decode_strict<Contract>(demo_contract)
  if signatures.decide(Company.new(records), unamended, today).verdict is :incomplete(suggestions) {
    Console.print(suggestions.groups.map(group => group.join(" and ")).join(", or "))
  }

  // Someone who's away and is needed is, and the decision says that they're away.
  records.people["Lee"].away.push(Period { from: today, until: today })
  written = json.decode_strict<Records>(json.encode(records))
  if signatures.decide(Company.new(written), unamended, today).verdict is :incomplete(suggestions) {
    for group in suggestions.groups {
      Console.print("{group.join(" and ")}: chase {group.filter(name => suggestions.away.has(name)).join(" and ")}")
    }
  }
}
END

cp "$here/../demo/company.json" "$here/../demo/contract.json" src
stet run src/main.stet > out
diff - out <<'END'
Dora and Lee
the company lists no person called Zed
Rae replaced 61500.00 on 2027-01-06
Sam signed for 61500.00
Fay and Lee, or Ivan and Lee
Fay and Lee: chase Lee
Ivan and Lee: chase Lee
END
