"""Runs the built program, $PROGRAM, on files in the working folder."""
import csv
import json
import os
import subprocess

COMMANDS = ["compare", "changes", "members", "exceptions"]


def write_inputs(plan, testers):
    with open("plan.json", "w") as file:
        json.dump(plan, file)
    with open("testers.csv", "w", encoding="utf-8", newline="") as file:
        csv.writer(file, lineterminator="\n").writerows([("id", "status"), *testers.items()])


def run(command, *options):
    arguments = [os.environ["PROGRAM"], command, "plan.json", "testers.csv", *options]
    result = subprocess.run(arguments, capture_output=True)
    return result.returncode, result.stdout.decode(), result.stderr.decode()


def report(command):
    exit_code, stdout, stderr = run(command)
    assert (exit_code, stderr) == (0, ""), (command, exit_code, stderr)
    return stdout


def refusal(reasons):
    return 1, "", "".join(f"betagroups: {line}\n" for line in reasons + ["the plan is refused"])


def expect_outcomes(outcomes, at_least):
    """Each outcome in `at_least` has to come up that often, and no other may come up at all."""
    assert outcomes.keys() <= at_least.keys(), (outcomes, at_least)
    assert all(outcomes[name] >= count for name, count in at_least.items()), (outcomes, at_least)
