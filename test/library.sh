#!/bin/sh
# Adds the library to another project, and calls it from there. It runs in an empty folder.
set -eu

here=$(cd "$(dirname "$0")" && pwd)

stet new caller tool empty
cd caller
stet add "$here/.." acme/signatures

cat > src/main.stet <<'END'
import json
import time { Date }
import acme/signatures { Company, Contract, Records }

fn who_to_ask(company_json: Str, contract_json: Str, today: Date) -> Text {
  company = Company.new(json.decode_strict<Records>(company_json))
  contract = json.decode_strict<Contract>(contract_json)
  match signatures.decide(company, contract, today).verdict {
    :authorized => "nobody: it's authorized"
    :incomplete(suggestions) => suggestions.groups.first()?.join(" and ") else "nobody can approve it"
  }
}

fn main() {
  today = Date.of(2027, 1, 6) else panic("that's a date")
  Console.print(who_to_ask(embed "company.json", embed "contract.json", today))
}
END

cp "$here/../demo/company.json" "$here/../demo/contract.json" src
answer=$(stet run src/main.stet)
[ "$answer" = "Dora and Lee" ] || { echo "expected Dora and Lee, but got: $answer"; exit 1; }
