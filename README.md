# Enough Signatures to Commit

This library, with its small command, tells a contracts administrator whether the people who approved a contract had enough authority between them. If they didn't, it names groups of people who could finish the approval.

You supply the company's people and its table of rules, and a contract with the approvals that it has so far. The contract is valued with all of its renewals, and every rule that applies to it has to be met.

A rule can be met in one or more **ways**, such as by one director, or by two managers from separate departments. A way has **places** to fill, each for someone with a certain role. A **stand-in** may fill a place for someone else between agreed dates. Nobody may fill two places in one way, and whoever requested the contract may fill none. Each approval is judged by the authority that its signer had on the day of signing.

## Checking a contract

From this folder, build the command and run it on the demo's company and contract:

    stet build
    tmp/main demo/company.json demo/contract.json --on 2027-01-06

```text
incomplete
Value: 61,500.00

Large purchases: not met. It needs one of:
  director
  2 x manager, from separate departments

Legal review: not met. It needs one of:
  counsel in Legal

Not counted:
  Rae on 2026-12-28: requested the contract
  Lee on 2026-12-30: had no authority over this contract that day

Any one of these groups could complete the approval by signing today:
  Dora + Lee
  Fay + Lee
  Ivan + Lee
```

The contract needs both rules to be met, and neither is. Sam has signed, and also stands in for Fay, but can't be both managers. Lee signed before becoming counsel, and has to sign again.

`--on` sets the day to decide for, which this page calls "today". Without it, the command uses the machine's date.

`--groups N` asks for up to N groups instead of 10. If there are more, the list is cut short and ends with "(and other groups)". The search favors small groups, but such a list may leave out a smaller one than it shows, which a higher `--groups` finds.

The command exits with 0 for authorized, 1 for incomplete, 2 for wrong input and 3 if the report couldn't be written.

## Amendments

When a price changes, add an amendment to the contract, and keep its original `costs` and its approvals. Overwriting the costs would let the old approvals authorize the new price.

```json
"amendments": [{"day": "2027-01-06", "requester": "Rae", "costs": {"first_term": 66000}}]
```

An amendment's costs replace the earlier ones whole, and the days have to strictly increase. The version on a day is the last amendment dated on or before it, or else the original. The decision is on today's version. The report lists each amendment up to that one, with the value that it replaced.

- An approval is for the version on its own day. It counts toward a rule for a later version only if neither value is unlimited, and today's is at most the value signed plus the rule's `tolerance_percent` of it, which is 0 by default. Otherwise the signer has to sign again.
- Whoever requested any version up to today's can't be an approver, even by an approval that they gave earlier.

**Warning: an approval that's dated on an amendment's day is for that amendment,** even if it was given earlier that day. If a director approves 30,000 in the morning, an amendment to 3,000,000 with the same date has that approval. So date an amendment after every approval that was given without seeing it, and never backdate one.

## People who are away

Give a person `away`, a list of periods, and on those days they're only suggested if they're needed.

```json
"away": [{"from": "2027-01-04", "until": "2027-01-15"}]
```

- Both days are needed, and both are included. Periods may overlap, and one that ends before it starts is refused.
- Only the groups that remain count toward `--groups` and "(and other groups)".
- Having a stand-in doesn't make someone away. The stand-in of someone who's away is still suggested, unless they're away too and aren't needed.
- Being away takes no authority from anyone. An approval counts just the same if its signer was away then, or is now.

**Someone who's away is needed in a group** if the rest of that group, together with everyone who isn't away, couldn't complete the approval. That's the whole test, so one group may have more people away than another. With Lee, Dora and Fay away, the demo's only group is:

```text
  Ivan + Lee (away)
```

The mark plays no part in the order of the groups, and appears nowhere else.

## The library

Add it to your project with `stet add DIR acme/signatures`, where DIR is this folder and `acme` is any scope you like. Check a company's records once with `Company.new`, and call `decide` for each contract. The library uses no files and no clock.

```stet
import json
import time { Date }
import acme/signatures { Company, Contract, Records }

pub fn who_to_ask(company_json: Str, contract_json: Str, today: Date) -> Text {
  company = Company.new(json.decode_strict<Records>(company_json))
  contract = json.decode_strict<Contract>(contract_json)
  match signatures.decide(company, contract, today).verdict {
    :authorized => "nobody: it's authorized"
    :incomplete(suggestions) => suggestions.groups.first()?.join(" and ") else "nobody can approve it"
  }
}
```

The suggestions' `away` is the set of those in the groups who are away. A decision also has the value, the amendments up to today's (`changes`), who filled each place of each rule, and the approvals that didn't count. signatures.stet lists the types.

## The input

The files in demo/ show the layout. Fields in brackets may be left out, and an unknown field is refused. Amounts are in one currency. They and percentages are at least 0, with up to two decimal places. `from` and `until` include their days.

| Record | Fields |
|-|-|
| company | `departments`, `categories`, `people` by name, `rules` |
| person | `posts`, which can't overlap, [`stands_in_for`], [`away`], a list of periods |
| post | `from`, [`until`], `department`, [`roles`], [`reports_to`] |
| stand-in | `person`, `from`, `until`, [`up_to`], the highest value that it covers |
| period | `from`, `until` |
| rule | `name`, [`categories`], [`departments`], [`over`], [`up_to`], [`is_extra`], [`tolerance_percent`], `any_of`, a list of ways |
| way | `all_of`, a list of places, [`separate_departments`] |
| place | `role`, [`count`], [`from`] |
| contract | `category`, `department`, `requester`, `costs`, [`amendments`], [`approvals`], each a `signer` and a `day` |
| amendment | `day`, `requester`, `costs` |
| costs | `first_term`, [`one_off`], [`renewals`] |
| renewals | `price` of the first one, [`increase_percent`] for each after it, [`times`] |

- A rule applies if the contract's category and department are among those that it lists, and the value is more than `over` and at most `up_to`. Every rule that applies has to be met, in any one of its ways.
- Leave out a rule's `categories` or `departments` to cover them all. An empty list or a null is refused, whether or not the rule would apply. Earlier versions of the library wrote `[]` for all, so remove those fields from records that they wrote.
- Mark a side condition, such as a legal review, with `"is_extra": true`. It then can't authorize a contract that no other rule covers. Such a contract is incomplete, and no group is suggested.
- A place's `from` is `"anywhere"` (the default), `{"department": "Legal"}`, `"contract_department"`, `"requesters_manager"` or `"above_requester"`.
- Without `times`, a contract renews until it's canceled. Unless that's free, its value is unlimited, which is above every limit.
- Where names can look alike, use staff numbers in their place. O'Neil with a straight and a curly apostrophe are two people, and so are Rae and Rae with a Cyrillic "a". If the company lists both, one can approve the other's contract.

NOTES.md has the finer rules, and the choices that were made where SPEC.md is silent.

## Limits to know about

- A renamed department is two departments. If one of its managers signs under the old name and another under the new, they pass as being from separate departments.
- The requester's own subordinate can approve as the stand-in of someone above the requester.
- The report doesn't mention an amendment that's still to come, however large it is.
- A stand-in's limit is held against today's value, and not the value that they signed. So a cut in price can make their approval count, and after a rise past their limit they're reported as having had no authority.
- A manager who has left cuts off the reporting line, so nobody above them is above the requester. A misspelled role is just vacant. The report explains neither, and may only say that no group could complete the approval.

## What's proved, and what's only tested

The compiler **proves** these for every decision that the library returns:
- The value is all that today's version can cost, to the cent, and the rules that are reported are exactly those that apply. The amendments up to today's are listed, each with the value that it replaced.
- A rule is shown as met just when the signers can be arranged to fill all the places of one of its ways. The contract is authorized just when every rule that applies is met, and one of them isn't extra.
- Whoever fills a place had the authority for it on the day they signed, except that a stand-in's limit is held against today's value. An approval of an earlier version counts only within the rule's tolerance.
- Nobody fills two places in one way, and nobody who requested a version up to today's fills any, in person, as a stand-in or through one. Departments are separate where they have to be.
- Each suggested group would complete the approval by signing today, no smaller part of it would, and anyone in it who's away is needed. If anybody could complete the approval, a group is suggested, and a list that isn't cut short has every such group.
- The approvals that are listed as not counted are just those that could fill no place, each with its reason. Who's away never changes those, the verdict or which rules are met.

It also proves that a `Company` keeps the records that it was given, and that the library refuses a contract just for a name that isn't listed, amendments out of order or too large a value. The report's first line is the verdict, and once the options are accepted, an exit code of 0 or 1 matches it.

The proofs start from the records once those have been read, and take their names and dates as true. They don't show that a call ends, how long it takes, or that it can't panic. The search for signers takes hints from code that isn't proved, but a bad hint can't make an answer wrong.

The rest is **only tested:**
- Tests on random companies check that the groups are in order and have no repeats, and that a list that's cut short really has more. They check that being away on other days changes nothing, and that being away never changes who is shown in a rule's places. They also compare whole decisions with a brute-force model, in case a claim misstates a rule.
- Tests on random records check that loops in the reporting lines and names that read the same are refused, and that the library reads back what it writes.
- Examples check the reading of files and options, the refusal of other bad input, the day that's decided for, the rest of the report with its "(away)" marks, and the time that large tables take.

The main claims are on `decide` and `away_changes_only_groups`, in src/approval.stet, and `stet prove --list-claims` lists them. To check everything, run `stet prove --thorough` and then `stet test --thorough --scripts`.

## How long it takes

In a company of 50,000 people with 5,000 managers, a verdict takes about 0.1 s, and ten groups for three overlapping rules take about 1 s. Duty rotas, votes with proxies and choices among unanimous committees usually take a second or two at most, with or without people away. test/waiting.py has examples.

The program never guesses to save time, so some tables are hard. These are known to be slow:
- **Very large groups.** Ten groups for a majority that nobody has signed take about 0.6 s for 200 members, 3 s for 400 and 30 s for 1,000.
- **Very long lists.** Listing everyone who could sign alone takes about 4 s for 2,000 people, a minute for 5,000 and over 7 minutes for 10,000.
- **Committees that only meet another rule between them.** Three rules that each need one of three committees of 12, and a fourth that needs 36 managers, take about 90 s to list their 27 groups.
- **Tangles of stand-ins across many roles, from separate departments.** If a way has 20 or more roles, and each of barely enough signers stands in for several of them in different departments, even the verdict can take many seconds or minutes.
