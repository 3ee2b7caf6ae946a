# Enough Signatures to Commit

A library, with a small command, that decides whether the people who approved a contract had enough authority between them. It values the contract with its renewals, finds every rule that applies, and fits the signers to the roles that those need. If the approval is incomplete, it names groups of people who could finish it.

## The command

    stet build
    tmp/main demo/company.json demo/contract.json --on 2027-01-06

```text
incomplete
Value: 61,500.00

Large purchases: not met. It needs one of:
  director
  2 x manager, from separate departments

Legal review: not met. It needs one of:
  counsel in Legal

Not counted:
  Rae on 2026-12-28: requested the contract
  Lee on 2026-12-30: had no authority over this contract that day

Any one of these groups could complete the approval by signing today:
  Dora + Lee
  Fay + Lee
  Ivan + Lee
```

Sam has signed, and also stands in for Fay, but can't be both managers. Lee signed before becoming counsel, and has to sign again.

`--on` is the day to decide for, which is otherwise today. `--groups N` asks for up to N groups in place of 10. The command exits with 0 for authorized, 1 for incomplete, 2 for wrong input and 3 if the report couldn't be written.

## The library

Add it to your project with `stet add DIR acme/signatures`, where DIR is this folder and `acme` is any scope you like. Check a company's records once with `Company.new`, and call `decide` for each contract. The library uses no files and no clock.

```stet
import json
import time { Date }
import acme/signatures { Company, Contract, Records }

pub fn who_to_ask(company_json: Str, contract_json: Str, today: Date) -> Text {
  company = Company.new(json.decode_strict<Records>(company_json))
  contract = json.decode_strict<Contract>(contract_json)
  match signatures.decide(company, contract, today).verdict {
    :authorized => "nobody: it's authorized"
    :incomplete(suggestions) => suggestions.groups.first()?.join(" and ") else "nobody can approve it"
  }
}
```

A decision also has the value, who filled each place of each rule, and the approvals that didn't count. signatures.stet lists the types.

## The input

The files in demo/ show the layout. Fields in brackets may be left out, and an unknown field is refused. Amounts are in one currency, with up to two decimal places. `from` and `until` include their days.

| Record | Fields |
|-|-|
| company | `departments`, `categories`, `people` by name, `rules` |
| person | `posts`, which can't overlap, [`stands_in_for`] |
| post | `from`, [`until`], `department`, [`roles`], [`reports_to`] |
| stand-in | `person`, `from`, `until`, [`up_to`], the highest value that it covers |
| rule | `name`, [`categories`], [`departments`], [`over`], [`up_to`], [`is_extra`], `any_of`, a list of ways |
| way | `all_of`, a list of places, [`separate_departments`] |
| place | `role`, [`count`], [`from`] |
| contract | `category`, `department`, `requester`, `costs`, [`approvals`], each a `signer` and a `day` |
| costs | `first_term`, [`one_off`], [`renewals`] |
| renewals | `price` of the first one, [`increase_percent`] for each after it, [`times`] |

- A rule applies if the contract's category and department are among those that it lists, if it lists any, and the value is more than `over` and at most `up_to`. Every rule that applies has to be met, in any one of its ways.
- Mark a side condition, such as a legal review, with `"is_extra": true`. It then can't authorize a contract that no other rule covers.
- A place's `from` is `"anywhere"` (the default), `{"department": "Legal"}`, `"contract_department"`, `"requesters_manager"` or `"above_requester"`.
- Without `times`, a contract renews until it's canceled. Unless that's free, its value is above every limit.

NOTES.md has the finer rules, and the choices that were made where SPEC.md is silent.

## What's proved, and what's only tested

**Proved,** for every decision that `decide` returns:
- The value is all that the contract can cost, to the cent. It's unlimited just when paid renewals have no end.
- The rules that it reports are exactly those that apply. Each is shown as met just when the signers can be arranged to fill all the places of one of its ways, by approvals that aren't dated after the day of the decision.
- It's authorized just when every rule that it reports is shown as met, and one of them isn't extra.
- Nobody fills two places in a joint approval, and the requester fills none, by their own hand, as a stand-in or through one. Where departments have to be separate, they are.
- Each place is filled by someone who held a post on the day they signed, and who on that day either had the role, or was a stand-in, within any limit on value, for someone who had it. Whoever had the role meets the place's `from`, by their department and the reporting lines of that day.
- Each suggested group would complete the approval by signing on the day of the decision, and no smaller part of it would. If anybody could complete it that day, a group is suggested.
- The list of groups says that it's cut short only if it has reached its limit. Otherwise, any people who could complete the approval include a group that's listed.
- The approvals listed as not counted are exactly the requester's, those dated later and those that could fill no place, each with its reason.

**Proved** of the code around it:
- A `Company` has just the people, rules, departments and categories that it was given, and nobody in it has two posts on one day.
- `decide` refuses a contract just when it names a person, department or category that the company doesn't list, or its value is too large to work out.
- The report's first line is the verdict. Once the command has accepted its options, it exits with 0 only for a contract that `decide` authorized, and with 1 only for one that it found incomplete.

**Where the proofs stop:**
- They cover calls that return, and don't show that a call ends, how long it takes, or that it can't panic. Indexes, sums and the flow network's edges are checked as the program runs. No rule above rests on such a check.
- They start from the records once those have been read. Two different names are two people, or two departments.
- The network flow that steers the search isn't proved, and isn't trusted. Its choice of signers, or its word that the places can't be filled, is only taken if a proved check agrees, and otherwise the search goes on.

**Only tested,** on random companies: that the groups are in order, with none listed twice and no name twice in one; that a list which says it's cut short really has more; that a loop in the reporting lines is refused, and sound records aren't; that two spellings of one name are refused; and that the check agrees with the flow, which keeps the search fast. A brute-force model also checks whole decisions, in case a claim misstates a rule.

**Only tested,** by examples: reading the files and options, refusing other bad input, the day that the command decides for, and the rest of the report.

The claims are at the top of `decide`, in src/approval.stet, and `stet prove --list-claims` lists them. src/lemmas/ has the longer proofs.

In a company of 50,000 people with 5,000 managers, a verdict takes about 0.1 s, and ten groups for three overlapping rules take about 1 s. Very large quorums are slower: ten groups for a majority of 200 take about 6 s, and for one of 400 about 40 s. Fitting is a search, so a contrived web of stand-ins or rules could take far longer.
