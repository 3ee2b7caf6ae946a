# Reviews

## 2027-01-07, at 0d5e205

One bug was found, and it's one of time. No wrong verdict, wrong group or panic was seen.

### Bug: minutes of work when a few directors cover for the rest
A company has 40 departments, each with a director and 125 managers. Five directors are on duty over the holidays, and each stands in for seven who are away. Its one rule needs five directors and a manager, from separate departments. This writes the two files:

```python
import json, sys
departments, managers, on_duty, needed = map(int, sys.argv[1:])
january = {"from": "2027-01-01", "until": "2027-01-31"}
def person(d, *roles): return {"posts": [{"from": "2020-01-01", "department": f"D{d}", "roles": roles}]}
people = {"Rae": person(0)}
for d in range(departments):
    people[f"dir{d}"] = person(d, "director")
    people.update({f"m{d}_{i}": person(d, "manager") for i in range(managers)})
    if d >= on_duty:
        people[f"dir{d}"]["away"] = [january]
        people[f"dir{d % on_duty}"].setdefault("stands_in_for", []).append({"person": f"dir{d}", **january})
way = {"all_of": [{"role": "director", "count": needed}, {"role": "manager"}], "separate_departments": True}
json.dump({"departments": [f"D{d}" for d in range(departments)], "categories": ["goods"], "people": people,
           "rules": [{"name": "Large", "any_of": [way]}]}, open("company.json", "w"))
json.dump({"category": "goods", "department": "D0", "requester": "Rae", "costs": {"first_term": 1000}},
          open("contract.json", "w"))
```

Save it as make.py, and run:

    python3 make.py 40 125 5 5
    tmp/main company.json contract.json --on 2027-01-07

**The right answer** is the five on duty with any one manager, within a few seconds. README.md gives about 1 s for ten groups in a company ten times the size, and a duty rota isn't a contrived web: nobody who stands in has a stand-in. The same company takes 1.6 s with nobody away, and 0.1 s without `separate_departments`.

**The program** printed nothing for 4 min 27 s, and then gave the right groups. Other sizes:

| Arguments | People | Case | Time |
|-|-|-|-|
| `40 125 4 4` | 5,041 | four on duty, and four needed | 58 s |
| `40 125 4 5` | 5,041 | four on duty, and five needed | 133 s |
| `40 1 20 21` | 81 | half are away with a stand-in each, and a majority is needed | 332 s |
| `40 1 5 6`, changed as below | 81 | five of six have signed | 62 s |
| `36 1 18 19`, changed as below | 73 | a majority is one short | stopped after 7 min |

It also happens with nobody away. For the last two rows, remove `away`, and add approvals dated 2027-01-05 from each director on duty and each manager. Any one other director would complete those.

### For the owner to decide
Each of these is as README.md or NOTES.md describes it, but could hurt a user. The examples change the files in demo/, and decide for 2027-01-07.

1. **Once one needed person is away, everyone's absence is ignored.** With Lee, Dora and Fay away, the groups are Dora + Lee, Fay + Lee and Ivan + Lee, with nobody marked. `--groups 1` gives just Dora + Lee. Only Lee is needed, and Ivan is in the office. So the contract sits in Dora's inbox, which is what the ticket set out to stop. Besides the two choices in NOTES.md, the groups with the fewest people away could be the ones listed.
2. **A cut in price validates an approval that was over a stand-in's limit.** Ivan's limit is 75,000. He and Sam sign for 100,000 of goods, which is then amended to 70,000, and it's authorized. The amendments ticket asks for this, but rule 4 in NOTES.md reads as if it couldn't happen.
3. **A rise makes the report blame a signer who did have authority.** Ivan signs for 70,000, which is then amended to 80,000. The report says that he "had no authority over this contract that day". It follows the ticket, but an auditor would take it for a breach.
4. **One leaver cuts off everyone above them.** If Sam's post has ended and Rae still reports to him, Dora isn't above Rae, even as a manager. A small purchase then gets "No group could complete the approval today", with no hint that the records are stale. The same happens once Rae has left.
5. **A misspelled role is silently vacant.** If Lee's role is "Counsel" and the rule's is "counsel", no group is suggested, and nothing says why. A misspelled department is refused.
6. **Already decided, and still so.** An amendment to 3,000,000 takes the approval that Dora gave that day for 30,000. Rae with a Cyrillic "a" can approve Rae's contract. A list that's cut short can show ten trios and leave out a pair.

### What was tried
- About 100 odd inputs to the command: forms of numbers and dates, repeated keys, nulls, files that are cut short, doubled, swapped or piped, odd names and periods away, time zones, and the limits of `--groups`, `count` and `times`. Each was read rightly, or refused with exit code 2.
- 1,500 drawn companies, changing one thing at a time: removing absences, moving them off today, reordering people and rules, repeating approvals, and having a suggested group sign, whole and less one member. The answers all agreed.
- 46,000 drawn companies, with boards, committees, stand-ins and absences, for panics and time. The slowest took 8 s. The bug above was built by hand.
- test/large.py, a majority of 200, and calling the library from another project by test/library.sh. These behaved as README.md says.
