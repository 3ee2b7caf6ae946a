"""What large.py and waiting.py share. It doesn't begin with #!, so it isn't run as a test."""
import json
import os
import subprocess
import time

JANUARY = {"from": "2027-01-01", "until": "2027-01-31"}


def way(separate=False, **counts):
    places = [{"role": role, "count": count} for role, count in counts.items()]
    return {"all_of": places, "separate_departments": separate}


def purchase(requester, department, price, signers, signed_on, amendments=()):
    return {
        "category": "goods",
        "department": department,
        "requester": requester,
        "costs": {"first_term": price},
        "amendments": amendments,
        "approvals": [{"signer": signer, "day": signed_on} for signer in signers],
    }


def run(title, people, rules, contract, today, limit, timeout):
    """Runs the built program. Each rule is a list of ways."""
    company = {
        "departments": sorted({each["posts"][0]["department"] for each in people.values()}),
        "categories": ["goods"],
        "people": people,
        "rules": [{"name": f"rule {n}", "any_of": ways} for n, ways in enumerate(rules)],
    }
    for name, contents in [("company.json", company), ("contract.json", contract)]:
        with open(name, "w") as file:
            json.dump(contents, file)

    arguments = ["company.json", "contract.json", "--on", today, "--groups", str(limit)]
    started = time.monotonic()
    done = subprocess.run(
        [os.environ["PROGRAM"], *arguments], capture_output=True, text=True, timeout=timeout
    )
    print(f"{time.monotonic() - started:.2f} s, exit code {done.returncode}: {title}")
    return done


def read_groups(done):
    """Returns the groups, as lists of the names that are printed, and whether there are more."""
    assert done.returncode == 1, done.stderr
    lines = done.stdout.split("signing today:\n")[1].splitlines()
    has_more = lines[-1] == "  (and other groups)"
    groups = [line.strip().split(" + ") for line in lines[: len(lines) - has_more]]
    assert len(set(map(frozenset, groups))) == len(groups), done.stdout
    return groups, has_more
