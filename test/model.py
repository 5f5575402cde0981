#!/usr/bin/env python3
"""Compares the built program, $PROGRAM, with a slow model written from README.md's rules."""
import hashlib
import itertools
import json
import math
import os
import random
import subprocess
from collections import Counter


def signed(number):
    return (number + 2**31) % 2**32 - 2**31


def checksum(text):
    return signed(sum(byte * 31**place for place, byte in enumerate(reversed(text.encode()))))


def slot(tester, ring):
    bits = int.from_bytes(hashlib.sha256(ring.encode()).digest()[:8], "big")
    bits ^= checksum(tester) % 2**32
    bits = (bits ^ bits >> 30) * 0xBF58476D1CE4E5B9 % 2**64
    bits = (bits ^ bits >> 27) * 0x94D049BB133111EB % 2**64
    return (bits ^ bits >> 31) % 100


def old_members(trial, testers):
    percent = trial["old_percent"]
    factor = checksum(f"{trial['name']}@{percent}")
    return {
        tester
        for tester, status in testers.items()
        if status != "new" and percent > 0
        and math.fmod(signed(checksum(tester) * factor), 100) < percent
    }


def ring_and_slots(plan, trial, stage):
    ring, first = trial["name"], 0
    for exclusive in plan["exclusive"]:
        owners = [share["name"] for share in exclusive["trials"] for _ in range(share["weight"])]
        if trial["name"] in owners:
            ring, first = exclusive["name"], owners.index(trial["name"])
    return ring, {(first + step) % 100 for step in range(trial["percents"][stage])}


def rivals(plan):
    trials = {trial["name"]: trial for trial in plan["trials"]}
    for exclusive in plan["exclusive"]:
        yield from itertools.combinations([trials[s["name"]] for s in exclusive["trials"]], 2)


def model(plan, testers):
    """Returns the rows of each CSV report, or the words of the refusal."""
    protected = {tester for tester, status in testers.items() if status == "protected"}
    old = {trial["name"]: old_members(trial, testers) for trial in plan["trials"]}
    for (a, b), stage in itertools.product(rivals(plan), range(len(plan["stages"]))):
        if ring_and_slots(plan, a, stage)[1] & ring_and_slots(plan, b, stage)[1]:
            return "would share slots"
    if any(old[a["name"]] & old[b["name"]] & protected for a, b in rivals(plan)):
        return "is protected"

    reports = {"members": [], "changes": [], "exceptions": []}
    for trial in plan["trials"]:
        before = old[trial["name"]]
        for stage, stage_name in enumerate(plan["stages"]):
            ring, slots = ring_and_slots(plan, trial, stage)
            selected = {tester for tester in testers if slot(tester, ring) in slots}
            members = selected - protected | old[trial["name"]] & protected
            for report, people, ending in [
                ("members", members, ""),
                ("changes", members - before, ",joins"),
                ("changes", before - members, ",leaves"),
                ("exceptions", members - selected, ",include"),
                ("exceptions", selected - members, ",exclude"),
            ]:
                reports[report] += [f"{stage_name},{trial['name']},{p}{ending}" for p in people]
            before = members
    return reports


def run(command):
    arguments = [os.environ["PROGRAM"], command, "plan.json", "testers.csv"]
    return subprocess.run(arguments, capture_output=True, text=True)


def check(plan, testers):
    with open("plan.json", "w") as file:
        json.dump(plan, file)
    with open("testers.csv", "w", encoding="utf-8") as file:
        file.write("id,status\n" + "".join(f"{t},{status}\n" for t, status in testers.items()))

    expected = model(plan, testers)
    if isinstance(expected, str):
        result = run("exceptions")
        assert (result.returncode, result.stdout) == (1, "") and expected in result.stderr, plan
        return expected
    for command, rows in expected.items():
        result = run(command)
        assert result.returncode == 0, (plan, result.stderr)
        assert sorted(result.stdout.splitlines()[1:]) == sorted(rows), (command, plan)
    return "accepted"


def random_plan(rng):
    stages = ["pilot", "wide", "final"][: rng.randint(1, 3)]
    trials = [
        {
            "name": name,
            "old_percent": rng.choice([0, 0, 5, 40, 100]),
            "percents": [rng.choice([0, 0, 0, 1, 10, 20, 21, 33, 70, 100]) for _ in stages],
        }
        for name in ["dark-mode", "tabs", "sidebar", "cards", "search"]
    ]
    shares = [{"name": trial["name"], "weight": rng.choice([20, 33])} for trial in trials]
    rng.shuffle(shares)
    sets = [{"name": "layout", "trials": shares[:3]}, {"name": "index", "trials": shares[3:]}]
    return {"stages": stages, "trials": trials, "exclusive": rng.sample(sets, rng.randint(0, 2))}


def random_testers(rng):
    statuses = ["new", "existing", "existing", "existing", "protected"]
    ids = [rng.choice(["t", "tester-", "zoë."]) + str(rng.randrange(10**5)) for _ in range(60)]
    return {tester: rng.choice(statuses) for tester in ids}


rng = random.Random(1)
outcomes = Counter(check(random_plan(rng), random_testers(rng)) for _ in range(300))
assert len(outcomes) == 3 and min(outcomes.values()) >= 20, outcomes
