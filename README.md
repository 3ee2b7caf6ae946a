# Enough Signatures to Commit

A library, with a small command, that decides whether the people who approved a contract had enough authority between them. It values the contract with its renewals, finds every rule that applies, and fits the signers to the roles that those need. If the approval is incomplete, it names groups of people who could finish it.

## The command

    stet build
    tmp/main demo/company.json demo/contract.json --on 2027-01-06

```text
incomplete
Value: 61,500.00

Large purchases: not met. It needs one of:
  director
  2 x manager, from separate departments

Legal review: not met. It needs one of:
  counsel in Legal

Not counted:
  Rae on 2026-12-28: requested the contract
  Lee on 2026-12-30: had no authority over this contract that day

Any one of these groups could complete the approval by signing today:
  Dora + Lee
  Fay + Lee
  Ivan + Lee
```

Sam has signed, and also stands in for Fay, but can't be both managers. Lee signed before becoming counsel, and has to sign again.

`--on` is the day to decide for, which is otherwise today. `--groups N` asks for up to N groups in place of 10. The command exits with 0 for authorized, 1 for incomplete, 2 for wrong input and 3 if the report couldn't be written.

## Amendments

When a price changes, add an amendment to the contract, and keep its original `costs` and its approvals. Overwriting the costs would let the old approvals authorize the new price.

```json
"amendments": [{"day": "2027-01-06", "requester": "Rae", "costs": {"first_term": 66000}}]
```

An amendment's costs replace the earlier ones whole, and the days have to strictly increase. The version on a day is the last amendment dated on or before it, or else the original. The decision is on today's version, the one on the day that's decided for. The report lists each amendment up to that one, with the value that it replaced.

- An approval is for the version on its own day. It counts toward a rule for a later version only if today's value is at most the value signed plus the rule's `tolerance_percent` of it, which is 0 by default. Otherwise the signer has to sign again.
- Whoever requested any version up to today's can't be an approver, even by an approval that they gave earlier.

**Warning: an approval that's dated on an amendment's day is for that amendment,** even if it was given earlier that day. If a director approves 30,000 in the morning, an amendment to 3,000,000 with the same date has that approval. So date an amendment after every approval that was given without seeing it, and never backdate one.

## People who are away

Give a person `away`, a list of periods, and on those days they're only suggested if they're needed.

```json
"away": [{"from": "2027-01-04", "until": "2027-01-15"}]
```

- Both days are needed, and both are included. Periods may overlap, and one that ends before it starts is refused.
- Only the groups that remain count toward `--groups` and "(and other groups)".
- Having a stand-in doesn't make someone away. The stand-in of someone who's away is still suggested, unless they're away too and aren't needed.
- Being away takes no authority from anyone. An approval counts just the same if its signer was away then, or is now.

**Someone who's away is needed in a group** if the rest of that group, together with everyone who isn't away, couldn't complete the approval. That's the whole test, so one group may have more people away than another. With Lee, Dora and Fay away, the demo's only group is:

```text
  Ivan + Lee (away)
```

The mark plays no part in the order of the groups, and appears nowhere else.

## The library

Add it to your project with `stet add DIR acme/signatures`, where DIR is this folder and `acme` is any scope you like. Check a company's records once with `Company.new`, and call `decide` for each contract. The library uses no files and no clock.

```stet
import json
import time { Date }
import acme/signatures { Company, Contract, Records }

pub fn who_to_ask(company_json: Str, contract_json: Str, today: Date) -> Text {
  company = Company.new(json.decode_strict<Records>(company_json))
  contract = json.decode_strict<Contract>(contract_json)
  match signatures.decide(company, contract, today).verdict {
    :authorized => "nobody: it's authorized"
    :incomplete(suggestions) => suggestions.groups.first()?.join(" and ") else "nobody can approve it"
  }
}
```

The suggestions' `away` is the set of those in the groups who are away. A decision also has the value, the amendments up to today's (`changes`), who filled each place of each rule, and the approvals that didn't count. signatures.stet lists the types.

## The input

The files in demo/ show the layout. Fields in brackets may be left out, and an unknown field is refused. Amounts are in one currency. They and percentages are at least 0, with up to two decimal places. `from` and `until` include their days.

| Record | Fields |
|-|-|
| company | `departments`, `categories`, `people` by name, `rules` |
| person | `posts`, which can't overlap, [`stands_in_for`], [`away`], a list of periods |
| post | `from`, [`until`], `department`, [`roles`], [`reports_to`] |
| stand-in | `person`, `from`, `until`, [`up_to`], the highest value that it covers |
| period | `from`, `until` |
| rule | `name`, [`categories`], [`departments`], [`over`], [`up_to`], [`is_extra`], [`tolerance_percent`], `any_of`, a list of ways |
| way | `all_of`, a list of places, [`separate_departments`] |
| place | `role`, [`count`], [`from`] |
| contract | `category`, `department`, `requester`, `costs`, [`amendments`], [`approvals`], each a `signer` and a `day` |
| amendment | `day`, `requester`, `costs` |
| costs | `first_term`, [`one_off`], [`renewals`] |
| renewals | `price` of the first one, [`increase_percent`] for each after it, [`times`] |

- A rule applies if the contract's category and department are among those that it lists, and the value is more than `over` and at most `up_to`. Every rule that applies has to be met, in any one of its ways.
- Leave out a rule's `categories` or `departments` to cover them all. An empty list or a null is refused, whether or not the rule would apply. Earlier versions of the library wrote `[]` for all, so remove those fields from records that they wrote.
- Mark a side condition, such as a legal review, with `"is_extra": true`. It then can't authorize a contract that no other rule covers.
- A place's `from` is `"anywhere"` (the default), `{"department": "Legal"}`, `"contract_department"`, `"requesters_manager"` or `"above_requester"`.
- Without `times`, a contract renews until it's canceled. Unless that's free, its value is above every limit.
- Where names can look alike, use staff numbers in their place. O'Neil with a straight and a curly apostrophe are two people, and so are Rae and Rae with a Cyrillic "a". If the company lists both, one can approve the other's contract.

NOTES.md has the finer rules, and the choices that were made where SPEC.md is silent.

## What's proved, and what's only tested

**Proved,** for every decision that `decide` returns:
- The value is all that today's version can cost, to the cent. It's unlimited just when paid renewals have no end. Each amendment up to today's is listed, oldest first, with its day, its requester and the value that it replaced.
- The rules that it reports are exactly those that apply to the contract at that value, so none that lists categories or departments applies outside them. Each is shown as met just when the signers can be arranged to fill all the places of one of its ways. Approvals dated after today, the day of the decision, aren't used.
- An approval of an earlier version is still good for a rule just when neither value is unlimited, and today's is at most the value signed plus the rule's tolerance. That holds however many amendments there are.
- It's authorized just when every rule that it reports is shown as met, and one of them isn't extra.
- Nobody fills two places in a joint approval, and nobody who requested the contract or an amendment up to today's fills any, by their own hand, as a stand-in or through one. Where departments have to be separate, they are.
- Whoever fills a place held a post on the day they signed, and on that day had the role or stood in for someone who had it. A stand-in's limit is held against today's value, and not the value that they signed.
- The person with the role met the place's `from` on the day of signing. The reporting line is that of whoever requested the version that was signed.
- Each suggested group would complete the approval of today's version by signing today, and no smaller part of it would. If anybody could complete it today, a group is suggested.
- Someone who's away today is in a suggested group only if the rest of that group, with everyone who isn't away, couldn't complete the approval. The decision names as away just those in its groups who are.
- A list that doesn't say it's cut short has every group that those two rules allow. One that does has reached its limit, and may leave out a smaller group than it shows.
- An approval is listed as not counted just when its signer requested a version up to today's, it's dated after today, or it could fill no place of a rule that it's still good for. Each has the first reason that fits, and one that was signed before an amendment has the value that it was for.
- Who's away never changes whether it's authorized, which rules are met, or which approvals are listed as not counted and why.

**Proved** of the code around it:
- A `Company` has just the people, rules, departments and categories that it was given, and nobody in it has two posts on one day.
- `decide` refuses a contract just when it names a person, department or category that the company doesn't list, its amendments' days don't strictly increase, or the value of any version is too large to work out.
- The report's first line is the verdict. Once the command has accepted its options, it exits with 0 only for a contract that `decide` authorized, and with 1 only for one that it found incomplete.

**Where the proofs stop:**
- They cover calls that return, and don't show that a call ends, how long it takes, or that it can't panic. Indexes, sums and the flow network's edges are checked as the program runs. No rule above rests on such a check.
- They start from the records once those have been read. Two different names are two people, or two departments, and the dates of approvals and amendments are taken as true.
- The search for signers takes hints from network flows, which aren't proved. A hint is only used if a proved check agrees, so a bad one can cost time, but can't make the answer wrong.

**Only tested,** on random companies:
- The groups are in order, with none listed twice and no name twice in one. A list that says it's cut short really has more.
- A period away that doesn't include today changes nothing at all, even in a list that's cut short.
- Who's away doesn't change which signers are shown in a rule's places.
- A loop in the reporting lines is refused, and sound records aren't.
- Two names that differ only in capitals, spacing, invisible characters or forms of a letter are refused.
- The library reads back any records that it writes.
- When a flow says that the places can't be filled, the proved check agrees.
- Drawn rotas, proxies and committees get their known answers within a test's time limit.
- Whole decisions match a brute-force model, with and without amendments and people away, in case a claim misstates a rule.

**Only tested,** by examples: reading the files and options, refusing an empty list and other bad input, the day that the command decides for, and the rest of the report, including the "(away)" marks.

The claims are at the top of `decide` and `away_changes_only_groups`, in src/approval.stet, and `stet prove --list-claims` lists them. src/lemmas/ has the longer proofs.

## How long it takes

In a company of 50,000 people with 5,000 managers, a verdict takes about 0.1 s, and ten groups for three overlapping rules take about 1 s. Duty rotas, votes with proxies and choices among unanimous committees usually take a second or two at most, with or without people away. test/waiting.py has examples.

No time is saved by guessing, so some tables are hard. These are known to be slow:
- **Very large groups.** Ten groups for a majority that nobody has signed take about 0.6 s for 200 members, 3 s for 400 and 30 s for 1,000.
- **Very long lists.** Listing everyone who could sign alone takes about 4 s for 2,000 people, a minute for 5,000 and over 7 minutes for 10,000.
- **Committees that only meet another rule between them.** Three rules that each need one of three committees of 12, and a fourth that needs 36 managers, take about 90 s to list their 27 groups.
- **Tangles of stand-ins across many roles, from separate departments.** If a way has 20 or more roles, and each of barely enough signers stands in for several of them in different departments, even the verdict can take many seconds or minutes.
