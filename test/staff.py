#!/usr/bin/env python3
"""Compares the built program, $PROGRAM, with model.py on lists that have staff."""
import csv
import io
import random
import sys
from collections import Counter

sys.dont_write_bytecode = True
import model


def with_staff(rng, testers):
    count = min(rng.choice([1, 3, 20]), len(testers))
    return testers | {tester: "staff" for tester in rng.sample(list(testers), count)}


def take_turns(rng, plan):
    """Leaves at most one trial of each set above 0% at each stage."""
    for a, b in model.rivals(plan):
        for stage in range(len(plan["stages"])):
            if a["percents"][stage] and b["percents"][stage]:
                rng.choice([a, b])["percents"][stage] = 0


def members(plan, testers):
    model.write_inputs(plan, testers)
    return {tuple(row) for row in list(csv.reader(io.StringIO(model.report("members"))))[1:]}


def check_for_harm(plan, testers):
    """Goes by the program's own rows, and not by the model's."""
    rows = members(plan, testers)
    staff = {tester for tester, status in testers.items() if status == "staff"}
    for stage, name, tester in rows:
        percent = model.trial_named(plan, name)["percents"][plan["stages"].index(stage)]
        assert percent > 0 or tester not in staff, (plan, testers)

    for a, b in model.rivals(plan):
        first, second = (
            {(stage, tester) for stage, name, tester in rows if name == trial["name"]}
            for trial in (a, b)
        )
        assert not first & second, (plan, testers)

    # Being staff only gives trials, and only to staff.
    without = members(plan, testers | {tester: "existing" for tester in staff})
    assert without <= rows and {row[2] for row in rows - without} <= staff, (plan, testers)


def random_case(rng, make_plan, make_testers):
    plan = make_plan(rng)
    if rng.random() < 0.5:
        model.with_carries(rng, plan)
    if rng.random() < 0.5:
        take_turns(rng, plan)
    return plan, with_staff(rng, make_testers(rng))


rng = random.Random(2)
for makers in [(model.random_plan, model.random_testers), (model.odd_plan, model.odd_testers)]:
    outcomes = Counter()
    for _ in range(200):
        plan, testers = random_case(rng, *makers)
        outcome = model.check(plan, testers)
        if outcome == "accepted":
            check_for_harm(plan, testers)
        if outcome == "conflict" and " is staff, " in "".join(model.conflicts(plan, testers)):
            outcome = "staff conflict"
        outcomes[outcome] += 1
    assert outcomes["accepted"] >= 50 and outcomes["staff conflict"] >= 10, outcomes

    outcomes = Counter()
    for _ in range(300):
        outcomes.update(model.check_random_edit(rng, *random_case(rng, *makers)))
    assert len(outcomes) == 6 and outcomes["accepted"] >= 30, outcomes
