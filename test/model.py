"""A slow model of the program, written from README.md's rules. It shares no code with the program.

A plan is its JSON, as a dict, and the testers are a dict from each ID to its status.
random_plans.py and random_edits.py compare the built program with this.
"""
import hashlib
import itertools
import math
from collections import Counter


def signed(number):
    return (number + 2**31) % 2**32 - 2**31


def checksum(text):
    return signed(sum(byte * 31**place for place, byte in enumerate(reversed(text.encode()))))


def slot(tester, ring):
    bits = int.from_bytes(hashlib.sha256(ring.encode()).digest()[:8], "big")
    bits ^= checksum(tester) % 2**32
    bits = (bits ^ bits >> 30) * 0xBF58476D1CE4E5B9 % 2**64
    bits = (bits ^ bits >> 27) * 0x94D049BB133111EB % 2**64
    return (bits ^ bits >> 31) % 100


def old_members(trial, testers):
    percent = trial["old_percent"]
    factor = checksum(f"{trial['name']}@{percent}")
    return {
        tester
        for tester, status in testers.items()
        if status != "new" and percent > 0
        and math.fmod(signed(checksum(tester) * factor), 100) < percent
    }


def ring_and_slots(plan, trial, stage):
    ring, first = trial["name"], 0
    for exclusive in plan["exclusive"]:
        owners = [share["name"] for share in exclusive["trials"] for _ in range(share["weight"])]
        if trial["name"] in owners:
            ring, first = exclusive["name"], owners.index(trial["name"])
    return ring, {(first + step) % 100 for step in range(trial["percents"][stage])}


def carried_slots(plan, ring):
    """Returns the slots that each trial on the ring carries, by its name."""
    carried = {}
    for trial in plan["trials"]:
        if "carry" in trial:
            its_ring, slots = ring_and_slots(plan, {**trial, "percents": [trial["carry"]]}, 0)
            if its_ring == ring:
                carried[trial["name"]] = slots
    return carried


def seats(plan, testers, ring):
    carried = carried_slots(plan, ring)
    had = {name: old_members(trial_named(plan, name), testers) for name in carried}
    uncarried = set(range(100)).difference(*carried.values())
    result = {}
    for tester, status in testers.items():
        result[tester] = slot(tester, ring)
        if status == "existing":
            own = [each for name in carried if tester in had[name] for each in carried[name]]
            open_slots = sorted(own or uncarried)
            result[tester] = open_slots[result[tester] * len(open_slots) // 100]
    return result


def carry_mistakes(plan):
    weights = {share["name"]: share["weight"] for each in plan["exclusive"] for share in each["trials"]}
    for trial in plan["trials"]:
        name = trial["name"]
        if "carry" in trial and trial["old_percent"] == 0:
            yield f"the trial {name} has a carry, but its old_percent is 0"
        if name in weights and trial.get("carry", 0) > weights[name]:
            yield f"the trial {name} has a carry that's above its weight"
    for each in plan["exclusive"]:
        if sum(trial_named(plan, share["name"]).get("carry", 0) for share in each["trials"]) > 99:
            yield f"the carries in the exclusive set {each['name']} add up to more than 99"


def rivals(plan):
    """Yields each pair of exclusive trials, in the order of the plan's trials."""
    sets = [{share["name"] for share in exclusive["trials"]} for exclusive in plan["exclusive"]]
    for a, b in itertools.combinations(plan["trials"], 2):
        if any({a["name"], b["name"]} <= names for names in sets):
            yield a, b


def overlaps(plan):
    return [
        f"at the stage {stage_name}, {a['name']} and {b['name']} are exclusive but would share "
        "slots: a trial can only outgrow its weight into unclaimed slots, or those of trials that "
        "are at 0%"
        for a, b in rivals(plan)
        for stage, stage_name in enumerate(plan["stages"])
        if ring_and_slots(plan, a, stage)[1] & ring_and_slots(plan, b, stage)[1]
    ]


def conflicts(plan, testers):
    reasons = []
    for a, b in rivals(plan):
        both = f"both {a['name']} and {b['name']}"
        had_both = old_members(a, testers) & old_members(b, testers)
        stages = [name for name, *pair in zip(plan["stages"], a["percents"], b["percents"]) if all(pair)]
        for tester, status in testers.items():
            if status == "protected" and tester in had_both:
                reasons.append(f"{tester} is protected, and has {both} today")
            if status == "staff" and stages:
                reasons.append(f"{tester} is staff, and would have {both} at the stage {stages[0]}")
    return [f"{reason}, which the plan makes exclusive" for reason in reasons]


def breach(in_use, edited, trial, stage_name):
    """Returns the line that a trial of the plan in use gets, if any."""
    name, old = trial["name"], trial["old_percent"]
    ring, slots = ring_and_slots(in_use, trial, in_use["stages"].index(stage_name))
    after = trial_named(edited, name)
    if not after:
        return f"the edit drops {name}: list it at 0% to retire it" if old or slots else None
    if after["old_percent"] != old:
        return f"the edit changes the old_percent of {name} from {old} to {after['old_percent']}"
    new_ring, new_slots = ring_and_slots(edited, after, edited["stages"].index(stage_name))
    if 1 <= len(slots) <= 99 and 1 <= len(new_slots) <= 99:
        is_recarried = carried_slots(in_use, ring) != carried_slots(edited, ring)
        if ring != new_ring or (slots - new_slots and new_slots - slots) or is_recarried:
            return f"at the stage {stage_name}, the edit reshuffles {name}"
    return None


def trial_named(plan, name):
    return next((trial for trial in plan["trials"] if trial["name"] == name), None)


def groups(plan, testers, trial, stage):
    """Returns a trial's members at a stage, and those whom their usual slots would give it."""
    protected = {tester for tester, status in testers.items() if status == "protected"}
    ring, slots = ring_and_slots(plan, trial, stage)
    selected = {tester for tester in testers if slot(tester, ring) in slots}
    seated = {tester for tester, seat in seats(plan, testers, ring).items() if seat in slots}
    staff = {tester for tester, status in testers.items() if status == "staff"}
    members = seated - protected - staff | old_members(trial, testers) & protected
    return members | staff if slots else members, selected


def csv_reports(plan, testers):
    """Returns the rows of each CSV report, in order."""
    columns = ["stage", "trial", "tester"]
    members, changes, exceptions = [columns], [columns + ["change"]], [columns + ["exception"]]
    for stage, stage_name in enumerate(plan["stages"]):
        for trial in plan["trials"]:
            now, selected = groups(plan, testers, trial, stage)
            old = old_members(trial, testers)
            before = groups(plan, testers, trial, stage - 1)[0] if stage > 0 else old
            for tester in testers:
                row = [stage_name, trial["name"], tester]
                if tester in now:
                    members.append(row)
                if tester in now ^ before:
                    changes.append(row + ["joins" if tester in now else "leaves"])
                if tester in now ^ selected:
                    exceptions.append(row + ["include" if tester in now else "exclude"])
    return {"members": members, "changes": changes, "exceptions": exceptions}


def percentage(part, whole):
    """To one decimal place, with a tie rounded up."""
    if whole == 0:
        return "-"
    tenths = (2000 * part + whole) // (2 * whole)
    return f"{tenths // 10}.{tenths % 10}%"


def comparison(plan, testers, reports):
    """Returns the lines of `compare`, unpadded. Its figures are counted from the CSV rows."""
    count = Counter(testers.values())
    lines = [
        f"testers: {count['new']} new, {count['existing']} existing, {count['protected']} protected"
        + (f", {count['staff']} staff" if count["staff"] else ""),
        "",
        "trial stage planned actual members joined left exceptions",
    ]
    for trial in plan["trials"]:
        name, old = trial["name"], len(old_members(trial, testers))
        actual = percentage(old, count["existing"] + count["protected"] + count["staff"])
        lines.append(f"{name} (old) {trial['old_percent']}% {actual} {old}")
        for stage, percent in zip(plan["stages"], trial["percents"]):
            members, changes, exceptions = (
                [row[-1] for row in reports[command][1:] if row[:2] == [stage, name]]
                for command in ["members", "changes", "exceptions"]
            )
            lines.append(
                f"{name} {stage} {percent}% {percentage(len(members), len(testers))} {len(members)} "
                f"{changes.count('joins')} {changes.count('leaves')} {len(exceptions)}"
            )

    lines += ["", "stage testers who change groups"]
    for stage in plan["stages"]:
        changed = {row[2] for row in reports["changes"][1:] if row[0] == stage}
        lines.append(f"{stage} {len(changed)}")

    carriers = [trial for trial in plan["trials"] if "carry" in trial]
    if carriers:
        lines += ["", "trial carry seated"]
    for trial in carriers:
        ring = ring_and_slots(plan, trial, 0)[0]
        carried = carried_slots(plan, ring)[trial["name"]]
        seated = sum(
            testers[tester] == "existing" and seat in carried
            for tester, seat in seats(plan, testers, ring).items()
        )
        lines.append(f"{trial['name']} {trial['carry']}% {percentage(seated, count['existing'])}")
    return lines
