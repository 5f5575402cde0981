#!/usr/bin/env python3
"""Compares the built program, $PROGRAM, with model.py on random edits that --in-use checks."""
import json
import random
import sys
from collections import Counter

sys.dont_write_bytecode = True
import model
from generators import STYLES, case_with_carries, case_with_staff, plain_case, random_edit
from runner import COMMANDS, expect_outcomes, refusal, report, run, write_inputs

OUTCOMES = ["accepted", "drops", "changes", "reshuffles", "refused anyway", "mistake"]

# How a case is drawn, how many are drawn in each style, and how often each outcome must come up.
BATCHES = [
    (plain_case, 500, dict.fromkeys(OUTCOMES, 10)),
    (case_with_carries, 500, dict.fromkeys(OUTCOMES, 5)),
    (case_with_staff, 300, dict.fromkeys(OUTCOMES, 1) | {"accepted": 30}),
]


def check_edit(command, in_use, edited, testers, stage_name):
    """Runs the command as a checked edit, and returns which ways it went."""
    write_inputs(edited, testers)
    with open("live.json", "w") as file:
        json.dump(in_use, file)
    result = run(command, "--in-use", "live.json", "--at", stage_name)
    case = (result, command, in_use, edited, stage_name)

    for mistake in model.carry_mistakes(edited):
        assert result == (2, "", f"betagroups: plan.json: {mistake}\n"), case
        return ["mistake"]
    if reasons := model.overlaps(edited)[:1] or model.conflicts(edited, testers):
        assert result == refusal(reasons), case
        return ["refused anyway"]
    for mistake in [*model.carry_mistakes(in_use), *model.overlaps(in_use)]:
        assert result == (2, "", f"betagroups: live.json: {mistake}\n"), case
        return ["mistake"]
    lines = [model.breach(in_use, edited, trial, stage_name) for trial in in_use["trials"]]
    if any(lines):
        assert result == refusal([line for line in lines if line]), case
        return [verb for verb in ["drops", "changes", "reshuffles"] if verb in result[2]]

    assert result == (0, report(command), ""), case
    assert harms_nobody(in_use, edited, testers, stage_name), case
    return ["accepted"]


def harms_nobody(in_use, edited, testers, stage_name):
    """Goes by who has each trial, and not by the rules of the check."""

    def percent_and_members(plan, name):
        trial, stage = model.trial_named(plan, name), plan["stages"].index(stage_name)
        if not trial:
            return 0, set()
        return trial["percents"][stage], model.groups(plan, testers, trial, stage)[0]

    for trial in in_use["trials"]:
        percent, members = percent_and_members(in_use, trial["name"])
        new_percent, new_members = percent_and_members(edited, trial["name"])
        lost, gained = members - new_members, new_members - members
        if (lost and new_percent >= percent) or (gained and new_percent <= percent):
            return False
        if any(testers[tester] == "protected" for tester in lost):
            return False
    return True


def main():
    rng = random.Random(2)
    for draw_case, count, at_least in BATCHES:
        for style in STYLES:
            outcomes = Counter()
            for number in range(count):
                plan, testers = draw_case(rng, *style)
                edits_a_carry = draw_case is case_with_carries and number % 3 == 0
                in_use, edited = random_edit(rng, plan, edits_a_carry)
                command, stage = rng.choice(COMMANDS), rng.choice(plan["stages"])
                outcomes.update(check_edit(command, in_use, edited, testers, stage))
            expect_outcomes(outcomes, at_least)


if __name__ == "__main__":
    main()
