# Reviews

Each review describes the commit that it names. The duty rota, the vote with proxies, the committees, the empty list and the ignored absences have since been fixed. The other points stand.

## 2027-01-07, second review, at ee38d85

Three more bugs were found, all of time. None needs `separate_departments` or `away`, unlike the first review's, which is still open. No wrong verdict, wrong group or panic was seen.

Save this as make.py. It writes company.json and contract.json for each bug.

```python
import json, random, sys
def person(*roles): return {"posts": [{"from": "2020-01-01", "department": "HQ", "roles": roles}]}
def rule(name, *ways): return {"name": name, "any_of": [{"all_of": [{"role": r, "count": n}]} for r, n in ways]}
people, signers = {"Rae": person()}, []
case, a, b = sys.argv[1], int(sys.argv[2]), int(sys.argv[3])
if case == "vote":  # a members, b signatures short of a majority
    members = [f"m{i}" for i in range(a)]
    people.update({name: person("member") for name in members})
    draw = random.Random(1)
    for name in members:
        proxy = draw.choice([other for other in members if other != name])
        people[proxy].setdefault("stands_in_for", []).append({"person": name, "from": "2027-01-01", "until": "2027-01-31"})
    rules, signers = [rule("Majority", ("member", a // 2 + 1))], members[:a // 2 + 1 - b]
else:  # six committees of a managers each, and b other managers
    people.update({f"m{i}": person("manager") for i in range(b)})
    people.update({f"{c}{i}": person(c, "manager") for c in "ABCXYZ" for i in range(a)})
    rules = [rule("Manager", ("manager", 1))]
    if a: rules += [rule("Spending", *[(c, a) for c in "ABC"]), rule("Risk", *[(c, a) for c in "XYZ"])]
json.dump({"departments": ["HQ"], "categories": ["goods"], "people": people, "rules": rules}, open("company.json", "w"))
json.dump({"category": "goods", "department": "HQ", "requester": "Rae", "costs": {"first_term": 1000},
           "approvals": [{"signer": name, "day": "2027-01-05"} for name in signers]}, open("contract.json", "w"))
```

The times in the tables were taken with four runs at once, which made a run take up to 1.7 times as long.

### Bug 1: minutes for a vote in which members hold each other's proxies
Each of 500 members has named another as their stand-in. The one rule needs 251 members, and 250 have signed.

    python3 make.py vote 500 1
    tmp/main company.json contract.json --on 2027-01-07

**The right answer** is "incomplete", and any ten members who haven't signed, within a few seconds. Without `stands_in_for` it takes 0.1 s, and the proxies don't change who could complete it, since nobody fills two places.

**The program** printed nothing for 3 min 29 s, and then gave a right answer. With `--groups 1` it took 37 s.

| Arguments | Case | Time | Without the proxies |
|-|-|-|-|
| `vote 300 10` | 300 members, ten short | 121 s | 0.2 s |
| `vote 1000 1` | 1,000 members, one short | 264 s | 0.1 s |
| `vote 100 51` | 100 members, none has signed | 16 s | 0.5 s |
| `vote 200 101` | 200 members, none has signed | 216 s | about 6 s, by README.md |

### Bug 2: minutes to list nine groups, once a rule also asks for any manager
Two rules each need all 12 members of any one of three committees. A third needs one manager, which every member is. There are 73 people, no stand-ins and no approvals.

    python3 make.py committees 12 0
    tmp/main company.json contract.json --on 2027-01-07

**The right answer** is the nine pairs of committees, at once. Without the manager's rule, which every group meets anyway, the same nine take under 0.1 s. With `--groups 8` it takes 0.2 s.

**The program** printed nothing for 93 s, and then gave those nine. With committees of seven and 5,000 other managers (`committees 7 5000`) it took 76 s.

### Bug 3: minutes to list everyone who could sign alone
The one rule needs any one manager, and the administrator asks for the whole list.

    python3 make.py committees 0 10000
    tmp/main company.json contract.json --on 2027-01-07 --groups 10000

**The right answer** is the 10,000 managers, one to a line, within a few seconds. NOTES.md advises a higher `--groups`, and 10,000 pairs from 500 managers take 3 s.

**The program** had printed nothing when it was stopped after 7 min. With 5,000 managers, as in README.md's large company, it gave the right list after 50 s, and with 2,500 after 8 s.

### For the owner to decide
These follow README.md and NOTES.md, but could hurt a user. The examples change the files in demo/ to a contract for goods, and decide for 2027-01-07.

1. **Renaming a department makes it two.** Sam and Fay are both managers in Sales, and both get posts in Commercial from 2027-01-01. Sam signs on 2026-12-30 and Fay on 2027-01-04. That's authorized as two managers "from separate departments", though they've never been apart.
2. **The requester's own subordinate can approve as someone above them.** Tim reports to Rae, has no role, and stands in for Sam. His approval alone authorizes Rae's purchase of 20,000, under the rule that asks for a manager above the requester.
3. **The report doesn't mention an amendment that's still to come.** A contract for 20,000 has an amendment to 3,000,000 dated tomorrow, which Sam requested. Sam's approval authorizes it, and the report shows only 20,000.00. Tomorrow's date could be a slip.
4. **An empty list means everything.** If a rule's last category is removed, leaving `"categories": []`, the rule covers every category. So a rule that lets one manager approve can come to authorize contracts that no rule covered.

### What was tried
- 20,000 drawn companies of up to eight people, against a brute-force model written afresh in Python. They mixed transfers, gaps between posts, stand-ins' limits, every `from`, renewals, amendments, tolerances and absences. The printed verdict, value, rules met, approvals not counted and groups all agreed, as did lists at and just under their full length.
- 3,000 drawn companies with nobody away, against a build from before the ticket (7a4de06). The reports were the same, and a company of 50,000 took about as long.
- Time, by hand: boards and votes with proxies, committees under several rules, a manager from each of 40 departments, and `--groups` up to 100,000. These gave the bugs above. A search for slow tables of up to five rules, over officers and a board of up to nine, found none over 2 s.
- The library from another project: records and a contract that it had encoded gave the same decision, 10,000 times over from one `Company`, and the same report from the command.
- Links, a folder, UTF-16, a byte-order mark, a million open brackets, the report piped back in, a full disk, years 1 and 9999, and 2^31 - 1 rising renewals. Each was read rightly, or ended with exit code 2 or 3.

## 2027-01-07, at 0d5e205

One bug was found, and it's one of time. No wrong verdict, wrong group or panic was seen.

### Bug: minutes of work when a few directors cover for the rest
A company has 40 departments, each with a director and 125 managers. Five directors are on duty over the holidays, and each stands in for seven who are away. Its one rule needs five directors and a manager, from separate departments. This writes the two files:

```python
import json, sys
departments, managers, on_duty, needed = map(int, sys.argv[1:])
january = {"from": "2027-01-01", "until": "2027-01-31"}
def person(d, *roles): return {"posts": [{"from": "2020-01-01", "department": f"D{d}", "roles": roles}]}
people = {"Rae": person(0)}
for d in range(departments):
    people[f"dir{d}"] = person(d, "director")
    people.update({f"m{d}_{i}": person(d, "manager") for i in range(managers)})
    if d >= on_duty:
        people[f"dir{d}"]["away"] = [january]
        people[f"dir{d % on_duty}"].setdefault("stands_in_for", []).append({"person": f"dir{d}", **january})
way = {"all_of": [{"role": "director", "count": needed}, {"role": "manager"}], "separate_departments": True}
json.dump({"departments": [f"D{d}" for d in range(departments)], "categories": ["goods"], "people": people,
           "rules": [{"name": "Large", "any_of": [way]}]}, open("company.json", "w"))
json.dump({"category": "goods", "department": "D0", "requester": "Rae", "costs": {"first_term": 1000}},
          open("contract.json", "w"))
```

Save it as make.py, and run:

    python3 make.py 40 125 5 5
    tmp/main company.json contract.json --on 2027-01-07

**The right answer** is the five on duty with any one manager, within a few seconds. README.md gives about 1 s for ten groups in a company ten times the size, and a duty rota isn't a contrived web: nobody who stands in has a stand-in. The same company takes 1.6 s with nobody away, and 0.1 s without `separate_departments`.

**The program** printed nothing for 4 min 27 s, and then gave the right groups. Other sizes:

| Arguments | People | Case | Time |
|-|-|-|-|
| `40 125 4 4` | 5,041 | four on duty, and four needed | 58 s |
| `40 125 4 5` | 5,041 | four on duty, and five needed | 133 s |
| `40 1 20 21` | 81 | half are away with a stand-in each, and a majority is needed | 332 s |
| `40 1 5 6`, changed as below | 81 | five of six have signed | 62 s |
| `36 1 18 19`, changed as below | 73 | a majority is one short | stopped after 7 min |

It also happens with nobody away. For the last two rows, remove `away`, and add approvals dated 2027-01-05 from each director on duty and each manager. Any one other director would complete those.

### For the owner to decide
Each of these is as README.md or NOTES.md describes it, but could hurt a user. The examples change the files in demo/, and decide for 2027-01-07.

1. **Once one needed person is away, everyone's absence is ignored.** With Lee, Dora and Fay away, the groups are Dora + Lee, Fay + Lee and Ivan + Lee, with nobody marked. `--groups 1` gives just Dora + Lee. Only Lee is needed, and Ivan is in the office. So the contract sits in Dora's inbox, which is what the ticket set out to stop. Besides the two choices in NOTES.md, the groups with the fewest people away could be the ones listed.
2. **A cut in price validates an approval that was over a stand-in's limit.** Ivan's limit is 75,000. He and Sam sign for 100,000 of goods, which is then amended to 70,000, and it's authorized. The amendments ticket asks for this, but rule 4 in NOTES.md reads as if it couldn't happen.
3. **A rise makes the report blame a signer who did have authority.** Ivan signs for 70,000, which is then amended to 80,000. The report says that he "had no authority over this contract that day". It follows the ticket, but an auditor would take it for a breach.
4. **One leaver cuts off everyone above them.** If Sam's post has ended and Rae still reports to him, Dora isn't above Rae, even as a manager. A small purchase then gets "No group could complete the approval today", with no hint that the records are stale. The same happens once Rae has left.
5. **A misspelled role is silently vacant.** If Lee's role is "Counsel" and the rule's is "counsel", no group is suggested, and nothing says why. A misspelled department is refused.
6. **Already decided, and still so.** An amendment to 3,000,000 takes the approval that Dora gave that day for 30,000. Rae with a Cyrillic "a" can approve Rae's contract. A list that's cut short can show ten trios and leave out a pair.

### What was tried
- About 100 odd inputs to the command: forms of numbers and dates, repeated keys, nulls, files that are cut short, doubled, swapped or piped, odd names and periods away, time zones, and the limits of `--groups`, `count` and `times`. Each was read rightly, or refused with exit code 2.
- 1,500 drawn companies, changing one thing at a time: removing absences, moving them off today, reordering people and rules, repeating approvals, and having a suggested group sign, whole and less one member. The answers all agreed.
- 46,000 drawn companies, with boards, committees, stand-ins and absences, for panics and time. The slowest took 8 s. The bug above was built by hand.
- test/large.py, a majority of 200, and calling the library from another project by test/library.sh. These behaved as README.md says.
