#!/usr/bin/env python3
"""Runs the built program on a company of 50,000 people, of whom 5,000 are managers."""
import datetime
import json
import os
import subprocess
import time

DEPARTMENTS = [f"department {number}" for number in range(40)]
SIZE = 50_000


def roles_of(number):
    every = {"manager": 10, "engineer": 7, "counsel": 501, "director": 1001}
    return [role for role, step in every.items() if number % step == 0]


def person(number):
    post = {
        "from": "2020-01-01",
        "department": DEPARTMENTS[number // 10 % len(DEPARTMENTS)],
        "roles": roles_of(number),
    }
    if number > 0:
        post["reports_to"] = f"p{(number - 1) // 100 * 10}"
    cover = {"person": f"p{number - 1}", "from": "2027-01-01", "until": "2027-01-31"}
    return {"posts": [post], "stands_in_for": [cover] if number % 50 == 1 else []}


def way(separate=False, **counts):
    places = [{"role": role, "count": count} for role, count in counts.items()]
    return {"all_of": places, "separate_departments": separate}


def run(rules, signers, *options, amendments=(), signed_on="2027-01-06"):
    company = {
        "departments": DEPARTMENTS,
        "categories": ["goods"],
        "people": PEOPLE,
        "rules": [{"name": f"rule {n}", "any_of": ways} for n, ways in enumerate(rules)],
    }
    contract = {
        "category": "goods",
        "department": DEPARTMENTS[0],
        "requester": f"p{SIZE - 1}",
        "costs": {"first_term": 1},
        "amendments": amendments,
        "approvals": [{"signer": signer, "day": signed_on} for signer in signers],
    }
    for name, contents in [("company.json", company), ("contract.json", contract)]:
        with open(name, "w") as file:
            json.dump(contents, file)

    command = [os.environ["PROGRAM"], "company.json", "contract.json", "--on", "2027-01-06"]
    started = time.monotonic()
    done = subprocess.run([*command, *options], capture_output=True, text=True, timeout=120)
    print(f"{time.monotonic() - started:.2f} s, exit code {done.returncode}")
    return done


def expect_groups(rules, signers, count, size):
    """Checks how many groups there are, the first one's size, and that the last one completes.

    Checks too that just those who are away are marked, and returns the groups.
    """
    done = run(rules, signers, "--groups", str(count))
    assert done.returncode == 1, done.stderr
    *lines, last = done.stdout.split("signing today:\n")[1].splitlines()
    groups = [line.strip().replace(" (away)", "").split(" + ") for line in lines]
    for line, group in zip(lines, groups):
        assert line.strip() == " + ".join(name + " (away)" * (name in AWAY) for name in group), line
    assert last == "  (and other groups)" and len(groups) == count, done.stdout
    assert len(groups[0]) == size, done.stdout
    assert run(rules, signers + groups[-1]).returncode == 0
    return groups


PEOPLE = {f"p{number}": person(number) for number in range(SIZE)}
AWAY = set()

expect_groups([[way(director=1), way(True, manager=2)], [way(counsel=1)]], [], count=100, size=1)
expect_groups(
    [[way(True, manager=4, engineer=2)], [way(director=2), way(manager=5)], [way(counsel=3)]],
    ["p10", "p11"],
    count=10,
    size=5,
)

# A majority of the 50 directors.
expect_groups([[way(director=26)]], [], count=10, size=26)

# There's no shortage of managers, but there's one department too few.
done = run([[way(True, manager=len(DEPARTMENTS) + 1)]], [])
assert done.returncode == 1 and "No group could" in done.stdout, done.stdout

assert run([[way(True, manager=10)]], list(PEOPLE)).returncode == 0

# Each of 20,000 amendments has its own requester, and adds 1.00. The last is on 2027-01-06.
AMENDMENTS = [
    {
        "day": str(datetime.date(2027, 1, 6) - datetime.timedelta(days=19_999 - number)),
        "requester": f"p{number}",
        "costs": {"first_term": 2 + number},
    }
    for number in range(20_000)
]
rules = [[way(True, manager=10)]]
assert run(rules, list(PEOPLE), amendments=AMENDMENTS).returncode == 0

done = run(rules, list(PEOPLE), amendments=AMENDMENTS, signed_on="2027-01-05")
assert done.returncode == 1 and done.stdout.endswith("(and other groups)\n"), done.stderr
assert done.stdout.count("\nAmended on ") == done.stdout.count("requested an amendment") == 20_000
assert "p20000 on 2027-01-05: signed before an amendment, when the value was 20,000.00" in done.stdout

# Everyone has been away each month, and two in three are away today, as is every director.
AWAY = {f"p{number}" for number in range(SIZE) if number % 3 > 0 or "director" in roles_of(number)}
PAST = [{"from": f"2026-{month:02}-01", "until": f"2026-{month:02}-03"} for month in range(1, 13)]
for name, record in PEOPLE.items():
    record["away"] = PAST + [{"from": "2027-01-06", "until": "2027-01-20"}] * (name in AWAY)

rules = [[way(True, manager=4, engineer=2)], [way(director=2), way(manager=5)], [way(counsel=3)]]
assert all(map(AWAY.isdisjoint, expect_groups(rules, ["p10", "p11"], count=10, size=5)))

# The only stand-in for a director is away too. So three who are away are needed, and no more.
for group in expect_groups([[way(director=3)], [way(manager=5)]], [], count=10, size=5):
    assert len(AWAY.intersection(group)) == 3, group
