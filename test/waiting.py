#!/usr/bin/env python3
"""Runs the built program on tables that once took minutes. Each now takes a second or so."""
import random

from harness import JANUARY, purchase, read_groups, run, way


def person(department, *roles, is_away=False):
    post = {"from": "2020-01-01", "department": department, "roles": roles}
    return {"posts": [post], "stands_in_for": [], "away": [JANUARY] * is_away}


def suggested(title, people, rules, signers=(), limit=10):
    """Returns the groups, as sets of the names that are printed, and whether there are more."""
    contract = purchase("Rae", "HQ", 1000, signers, "2027-01-05")
    everyone = {"Rae": person("HQ"), **people}
    done = run(title, everyone, rules, contract, "2027-01-07", limit, timeout=30)
    groups, has_more = read_groups(done)
    return set(map(frozenset, groups)), has_more


def rota(departments, managers, on_duty, rest_are_away):
    """Each department has a director. The first few stand in for the rest."""
    people = {}
    for number in range(departments):
        is_away = rest_are_away and number >= on_duty
        people[f"dir{number}"] = person(f"D{number}", "director", is_away=is_away)
        people.update({f"m{number}_{n}": person(f"D{number}", "manager") for n in range(managers)})
        if number >= on_duty:
            cover = {"person": f"dir{number}", **JANUARY}
            people[f"dir{number % on_duty}"]["stands_in_for"].append(cover)
    return people


def check_rota(managers, on_duty, needed):
    """Those on duty are asked with any manager, and with one who's away if they're too few."""
    people = rota(40, managers, on_duty, rest_are_away=True)
    title = f"{on_duty} directors on duty, and {needed} needed"
    groups, has_more = suggested(title, people, [[way(True, director=needed, manager=1)]])
    duty = {f"dir{number}" for number in range(on_duty)}
    assert len(groups) == 10 and has_more
    for group in groups:
        assert duty < group and len(group) == needed + 1, group
        assert sum(name.startswith("m") for name in group) == 1, group
        assert sum(name.endswith(" (away)") for name in group) == needed - on_duty, group


def check_signed_rota(departments, on_duty):
    """Nobody is away, and all but the other directors have signed."""
    people = rota(departments, 1, on_duty, rest_are_away=False)
    others = [f"dir{number}" for number in range(on_duty, departments)]
    rules = [[way(True, director=on_duty + 1, manager=1)]]
    signers = [name for name in people if name not in others]
    found = suggested(f"{on_duty} directors have signed", people, rules, signers, len(others))
    assert found == ({frozenset([name]) for name in others}, False), found


def vote(size, away=0):
    """Each member has named another as their stand-in. The first `away` of them are away."""
    people = {f"m{number}": person("HQ", "member", is_away=number < away) for number in range(size)}
    draw = random.Random(1)
    for name in people:
        proxy = draw.choice([other for other in people if other != name])
        people[proxy]["stands_in_for"].append({"person": name, **JANUARY})
    return people


def check_vote(size, short):
    """Proxies add no votes, so any members who haven't signed will do."""
    people, majority = vote(size), size // 2 + 1
    signers = list(people)[: majority - short]
    title = f"a vote of {size} that's {short} short"
    groups, has_more = suggested(title, people, [[way(member=majority)]], signers)
    assert len(groups) == 10 and has_more
    assert all(len(group) == short and group.isdisjoint(signers) for group in groups), groups


def check_vote_with_most_away():
    """Three in four are away, so all who are in have to sign, and just enough of the others."""
    people = vote(200, away=150)
    groups, has_more = suggested("a vote with most away", people, [[way(member=101)]])
    assert len(groups) == 10 and has_more
    for group in groups:
        assert len(group) == 101 and group.issuperset(list(people)[150:]), group


def check_vote_with_a_chair():
    """The chair is a member too, and can't be both. They sign in person or by proxy."""
    people = vote(200, away=150)
    people["m0"]["posts"][0]["roles"] = ["member", "chair"]
    cover = {"person": "m0", **JANUARY}
    [proxy] = [name for name in people if cover in people[name]["stands_in_for"]]
    groups, has_more = suggested("a vote with a chair", people, [[way(member=101, chair=1)]])
    assert len(groups) == 10 and has_more
    for group in groups:
        assert len(group) == 102 and {name.split()[0] for name in group} & {"m0", proxy}, group


def committees(size, others, is_away):
    """Six committees of managers, and two rules that each need one of three of them.

    Returns the people, those rules, and the nine pairs of committees as they're printed.
    """
    people = {f"m{number}": person("HQ", "manager", is_away=is_away) for number in range(others)}
    for c in "ABCXYZ":
        people.update({f"{c}{n}": person("HQ", c, "manager", is_away=is_away) for n in range(size)})

    rules = [[way(**{c: size}) for c in each] for each in ["ABC", "XYZ"]]
    pairs = {
        frozenset(f"{c}{n}" + " (away)" * is_away for c in [first, second] for n in range(size))
        for first in "ABC"
        for second in "XYZ"
    }
    return people, rules, pairs


def check_committees(size, others, is_away):
    """Each pair of committees is a group, since any member is a manager too."""
    people, rules, pairs = committees(size, others, is_away)
    title = f"committees of {size}{' who are away' * is_away}, and {others} other managers"
    assert suggested(title, people, [[way(manager=1)]] + rules) == (pairs, False)


def check_committees_with_a_counsel():
    """The committees are away, and only one of the two counsels who could join them is in."""
    people, rules, pairs = committees(12, 0, is_away=True)
    people.update(Lee=person("HQ", "counsel"), Lou=person("HQ", "counsel", is_away=True))
    title = "committees who are away, and a counsel"
    found = suggested(title, people, [[way(manager=1, counsel=1)]] + rules)
    assert found == ({pair | {"Lee"} for pair in pairs}, False)


for case in [(125, 5, 5), (125, 4, 4), (125, 4, 5), (1, 20, 21)]:
    check_rota(*case)
for case in [(40, 5), (36, 18)]:
    check_signed_rota(*case)

for case in [(500, 1), (300, 10), (1000, 1), (100, 51), (200, 101)]:
    check_vote(*case)
check_vote_with_most_away()
check_vote_with_a_chair()

for case in [(12, 0, False), (7, 5000, False), (12, 0, True)]:
    check_committees(*case)
check_committees_with_a_counsel()
