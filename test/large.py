#!/usr/bin/env python3
"""Runs the built program on a company of 50,000 people, of whom 5,000 are managers."""
import datetime

from harness import JANUARY, purchase, read_groups, run, way

DEPARTMENTS = [f"department {number}" for number in range(40)]
SIZE = 50_000
TODAY = "2027-01-06"
OVERLAPPING_RULES = [
    [way(True, manager=4, engineer=2)],
    [way(director=2), way(manager=5)],
    [way(counsel=3)],
]


def roles_of(number):
    every = {"manager": 10, "engineer": 7, "counsel": 501, "director": 1001}
    return [role for role, step in every.items() if number % step == 0]


def person(number):
    post = {
        "from": "2020-01-01",
        "department": DEPARTMENTS[number // 10 % len(DEPARTMENTS)],
        "roles": roles_of(number),
    }
    if number > 0:
        post["reports_to"] = f"p{(number - 1) // 100 * 10}"
    cover = {"person": f"p{number - 1}", **JANUARY}
    return {"posts": [post], "stands_in_for": [cover] if number % 50 == 1 else []}


def everyone():
    return {f"p{number}": person(number) for number in range(SIZE)}


def decide(title, people, rules, signers, limit=10, amendments=(), signed_on=TODAY):
    contract = purchase(f"p{SIZE - 1}", DEPARTMENTS[0], 1, signers, signed_on, amendments)
    return run(title, people, rules, contract, TODAY, limit, timeout=120)


def expect_groups(title, people, rules, signers, count, size, away=()):
    """Checks how many groups there are, the first one's size, and that the last one completes.

    Checks too that just those who are away are marked, and returns the groups without the marks.
    """
    printed, has_more = read_groups(decide(title, people, rules, signers, count))
    groups = [[name.replace(" (away)", "") for name in group] for group in printed]
    assert printed == [[name + " (away)" * (name in away) for name in group] for group in groups]
    assert has_more and len(groups) == count, printed
    assert len(groups[0]) == size, printed
    assert decide(f"{title}, once signed", people, rules, signers + groups[-1]).returncode == 0
    return groups


def check_groups():
    people = everyone()
    rules = [[way(director=1), way(True, manager=2)], [way(counsel=1)]]
    expect_groups("a long list", people, rules, [], count=100, size=1)
    expect_groups("three rules", people, OVERLAPPING_RULES, ["p10", "p11"], count=10, size=5)
    expect_groups("a majority of 50 directors", people, [[way(director=26)]], [], count=10, size=26)


def check_separate_departments():
    people = everyone()

    # There's no shortage of managers.
    done = decide("one department too few", people, [[way(True, manager=len(DEPARTMENTS) + 1)]], [])
    assert done.returncode == 1 and "No group could" in done.stdout, done.stdout

    done = decide("everyone has signed", people, [[way(True, manager=10)]], list(people))
    assert done.returncode == 0, done.stderr


def check_amendments():
    """Each of 20,000 amendments has its own requester, and adds 1.00. The last is today's."""
    people, rules = everyone(), [[way(True, manager=10)]]
    amendments = [
        {
            "day": str(datetime.date.fromisoformat(TODAY) - datetime.timedelta(19_999 - number)),
            "requester": f"p{number}",
            "costs": {"first_term": 2 + number},
        }
        for number in range(20_000)
    ]
    done = decide("signed after the amendments", people, rules, list(people), amendments=amendments)
    assert done.returncode == 0, done.stderr

    title = "signed before the last amendment"
    done = decide(title, people, rules, list(people), amendments=amendments, signed_on="2027-01-05")
    report = done.stdout
    assert done.returncode == 1 and report.endswith("(and other groups)\n"), done.stderr
    assert report.count("\nAmended on ") == report.count("requested an amendment") == 20_000
    assert "p20000 on 2027-01-05: signed before an amendment, when the value was 20,000.00" in report


def check_people_away():
    """Everyone has been away each month, and two in three are away today, as is every director."""
    people = everyone()
    away = {f"p{n}" for n in range(SIZE) if n % 3 > 0 or "director" in roles_of(n)}
    past = [{"from": f"2026-{month:02}-01", "until": f"2026-{month:02}-03"} for month in range(1, 13)]
    for name, record in people.items():
        record["away"] = past + [{"from": TODAY, "until": "2027-01-20"}] * (name in away)

    title, signers = "three rules with most away", ["p10", "p11"]
    groups = expect_groups(title, people, OVERLAPPING_RULES, signers, count=10, size=5, away=away)
    assert all(map(away.isdisjoint, groups))

    # The only stand-in for a director is away too. So three who are away are needed, and no more.
    title, rules = "three directors who are away", [[way(director=3)], [way(manager=5)]]
    for group in expect_groups(title, people, rules, [], count=10, size=5, away=away):
        assert len(away.intersection(group)) == 3, group


check_groups()
check_separate_departments()
check_amendments()
check_people_away()
