#!/usr/bin/env python3
"""Runs the built program on tables that once took minutes. Each now takes a second or so."""
import json
import os
import random
import subprocess
import time

JANUARY = {"from": "2027-01-01", "until": "2027-01-31"}


def person(department, *roles):
    post = {"from": "2020-01-01", "department": department, "roles": roles}
    return {"posts": [post], "stands_in_for": [], "away": []}


def way(separate=False, **counts):
    places = [{"role": role, "count": count} for role, count in counts.items()]
    return {"all_of": places, "separate_departments": separate}


def suggested(title, people, rules, signers=(), limit=10):
    """Returns the groups, as sets of the names that are printed, and whether there are more."""
    company = {
        "departments": sorted({"HQ"} | {each["posts"][0]["department"] for each in people.values()}),
        "categories": ["goods"],
        "people": {"Rae": person("HQ"), **people},
        "rules": [{"name": f"rule {n}", "any_of": ways} for n, ways in enumerate(rules)],
    }
    contract = {
        "category": "goods",
        "department": "HQ",
        "requester": "Rae",
        "costs": {"first_term": 1000},
        "approvals": [{"signer": signer, "day": "2027-01-05"} for signer in signers],
    }
    for name, contents in [("company.json", company), ("contract.json", contract)]:
        with open(name, "w") as file:
            json.dump(contents, file)

    options = ["--on", "2027-01-07", "--groups", str(limit)]
    started = time.monotonic()
    done = subprocess.run(
        [os.environ["PROGRAM"], "company.json", "contract.json", *options],
        capture_output=True,
        text=True,
        timeout=30,
    )
    print(f"{time.monotonic() - started:.2f} s: {title}")
    assert done.returncode == 1, done.stderr

    lines = [line.strip() for line in done.stdout.split("signing today:\n")[1].splitlines()]
    has_more = lines[-1] == "(and other groups)"
    groups = {frozenset(line.split(" + ")) for line in lines[: len(lines) - has_more]}
    assert len(groups) == len(lines) - has_more, done.stdout
    return groups, has_more


def rota(departments, managers, on_duty):
    """Each department has a director. The first few stand in for the rest."""
    people = {}
    for number in range(departments):
        people[f"dir{number}"] = person(f"D{number}", "director")
        people.update({f"m{number}_{n}": person(f"D{number}", "manager") for n in range(managers)})
        if number >= on_duty:
            cover = {"person": f"dir{number}", **JANUARY}
            people[f"dir{number % on_duty}"]["stands_in_for"].append(cover)
    return people


# Those on duty are asked with any manager, and with one who's away if they're too few.
for managers, on_duty, needed in [(125, 5, 5), (125, 4, 4), (125, 4, 5), (1, 20, 21)]:
    people = rota(40, managers, on_duty)
    for number in range(on_duty, 40):
        people[f"dir{number}"]["away"].append(JANUARY)

    title = f"{on_duty} directors on duty, and {needed} needed"
    groups, has_more = suggested(title, people, [[way(True, director=needed, manager=1)]])
    duty = {f"dir{number}" for number in range(on_duty)}
    assert len(groups) == 10 and has_more
    for group in groups:
        assert duty < group and len(group) == needed + 1, group
        assert sum(name.startswith("m") for name in group) == 1, group
        assert sum(name.endswith(" (away)") for name in group) == needed - on_duty, group

# Nobody is away, and all but the other directors have signed.
for departments, on_duty in [(40, 5), (36, 18)]:
    people = rota(departments, 1, on_duty)
    others = [f"dir{number}" for number in range(on_duty, departments)]
    rules = [[way(True, director=on_duty + 1, manager=1)]]
    signers = [name for name in people if name not in others]
    found = suggested(f"{on_duty} directors have signed", people, rules, signers, len(others))
    assert found == ({frozenset([name]) for name in others}, False), found


def vote(size):
    """Each member has named another as their stand-in."""
    people = {f"m{number}": person("HQ", "member") for number in range(size)}
    draw = random.Random(1)
    for name in people:
        proxy = draw.choice([other for other in people if other != name])
        people[proxy]["stands_in_for"].append({"person": name, **JANUARY})
    return people


# Proxies add no votes, so any members who haven't signed will do.
for size, short in [(500, 1), (300, 10), (1000, 1), (100, 51), (200, 101)]:
    people, majority = vote(size), size // 2 + 1
    signers = list(people)[: majority - short]
    title = f"a vote of {size} that's {short} short"
    groups, has_more = suggested(title, people, [[way(member=majority)]], signers)
    assert len(groups) == 10 and has_more
    assert all(len(group) == short and group.isdisjoint(signers) for group in groups), groups

# Three in four are away, so all who are in have to sign, and just enough of the others.
people = vote(200)
for name in list(people)[:150]:
    people[name]["away"].append(JANUARY)

groups, has_more = suggested("a vote with most away", people, [[way(member=101)]])
assert len(groups) == 10 and has_more
for group in groups:
    assert len(group) == 101 and group.issuperset(list(people)[150:]), group

# The chair is a member too, and can't be both. They sign in person or by proxy.
people["m0"]["posts"][0]["roles"] = ["member", "chair"]
[proxy] = [name for name in people if {"person": "m0", **JANUARY} in people[name]["stands_in_for"]]
groups, has_more = suggested("a vote with a chair", people, [[way(member=101, chair=1)]])
assert len(groups) == 10 and has_more
for group in groups:
    assert len(group) == 102 and {name.split()[0] for name in group} & {"m0", proxy}, group

# Each pair of committees is a group, since any member is a manager too.
for size, others, is_away in [(12, 0, False), (7, 5000, False), (12, 0, True)]:
    people = {f"m{number}": person("HQ", "manager") for number in range(others)}
    people.update({f"{c}{n}": person("HQ", c, "manager") for c in "ABCXYZ" for n in range(size)})
    for record in people.values():
        record["away"] += [JANUARY] * is_away

    rules = [[way(manager=1)]] + [[way(**{c: size}) for c in each] for each in ["ABC", "XYZ"]]
    title = f"committees of {size}{' who are away' * is_away}, and {others} other managers"
    pairs = {
        frozenset(f"{c}{n}" + " (away)" * is_away for c in [first, second] for n in range(size))
        for first in "ABC"
        for second in "XYZ"
    }
    assert suggested(title, people, rules) == (pairs, False)

# The committees are still away, and only one of the two counsels who could join them is in.
people.update(Lee=person("HQ", "counsel"), Lou={**person("HQ", "counsel"), "away": [JANUARY]})
rules[0] = [way(manager=1, counsel=1)]
found = suggested("committees who are away, and a counsel", people, rules)
assert found == ({pair | {"Lee"} for pair in pairs}, False)
