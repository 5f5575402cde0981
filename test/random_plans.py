#!/usr/bin/env python3
"""Compares every command of the built program, $PROGRAM, with model.py on random plans."""
import csv
import io
import random
import sys
from collections import Counter

sys.dont_write_bytecode = True
import model
from generators import STYLES, case_with_carries, case_with_staff, plain_case
from runner import COMMANDS, expect_outcomes, refusal, report, run, write_inputs

# How a case is drawn, how many are drawn in each style, and how often each outcome must come up.
BATCHES = [
    (plain_case, 300, {"accepted": 20, "overlap": 20, "conflict": 20}),
    (case_with_carries, 300, {"accepted": 10, "overlap": 10, "conflict": 10, "mistake": 10}),
    (
        case_with_staff,
        200,
        {"accepted": 50, "staff conflict": 10, "overlap": 0, "conflict": 0, "mistake": 0},
    ),
]


def check(plan, testers):
    """Runs every command, and returns which way the plan went."""
    write_inputs(plan, testers)
    for mistake in model.carry_mistakes(plan):
        assert run("members") == (2, "", f"betagroups: plan.json: {mistake}\n"), plan
        return "mistake"

    reasons = model.overlaps(plan)[:1] or model.conflicts(plan, testers)
    if reasons:
        for command in COMMANDS:
            assert run(command) == refusal(reasons), (command, plan, testers)
        if model.overlaps(plan):
            return "overlap"
        return "staff conflict" if " is staff, " in "".join(reasons) else "conflict"

    reports = model.csv_reports(plan, testers)
    for command, rows in reports.items():
        assert list(csv.reader(io.StringIO(report(command)))) == rows, (command, plan, testers)
    lines = [" ".join(line.split()) for line in report("compare").splitlines()]
    assert lines == model.comparison(plan, testers, reports), (plan, testers)
    assert puts_todays_testers_first(plan, testers, reports["members"]), (plan, testers)
    if "staff" in testers.values():
        check_staff_harm_nobody(plan, testers)
    return "accepted"


def puts_todays_testers_first(plan, testers, member_rows):
    """Goes by who has each trial, and not by where they sit."""
    existing = {tester for tester, status in testers.items() if status in ("existing", "protected")}
    for trial in plan["trials"]:
        if "carry" not in trial:
            continue
        had = model.old_members(trial, testers)
        torn = set()
        for a, b in model.rivals(plan):
            if trial in (a, b) and "carry" in a and "carry" in b:
                torn |= model.old_members(a, testers) & model.old_members(b, testers)
        for stage, percent in zip(plan["stages"], trial["percents"]):
            has = {row[2] for row in member_rows[1:] if row[:2] == [stage, trial["name"]]}
            if percent <= trial["carry"] and has & existing - had:
                return False
            if percent >= trial["carry"] and had - torn - has:
                return False
    return True


def check_staff_harm_nobody(plan, testers):
    """Goes by the program's own rows, and not by the model's."""
    rows = members(plan, testers)
    staff = {tester for tester, status in testers.items() if status == "staff"}
    for stage, name, tester in rows:
        percent = model.trial_named(plan, name)["percents"][plan["stages"].index(stage)]
        assert percent > 0 or tester not in staff, (plan, testers)

    for a, b in model.rivals(plan):
        first, second = (
            {(stage, tester) for stage, name, tester in rows if name == trial["name"]}
            for trial in (a, b)
        )
        assert not first & second, (plan, testers)

    # Being staff only gives trials, and only to staff.
    without = members(plan, testers | {tester: "existing" for tester in staff})
    assert without <= rows and {row[2] for row in rows - without} <= staff, (plan, testers)


def members(plan, testers):
    write_inputs(plan, testers)
    return {tuple(row) for row in list(csv.reader(io.StringIO(report("members"))))[1:]}


def main():
    rng = random.Random(1)
    for draw_case, count, at_least in BATCHES:
        for style in STYLES:
            outcomes = Counter(check(*draw_case(rng, *style)) for _ in range(count))
            expect_outcomes(outcomes, at_least)


if __name__ == "__main__":
    main()
