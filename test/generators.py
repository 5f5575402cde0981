"""Draws random plans, lists of testers and edits."""
import copy

import model


def random_plan(rng):
    stages = ["pilot", "wide", "final"][: rng.randint(1, 3)]
    trials = [
        {
            "name": name,
            "old_percent": rng.choice([0, 0, 5, 40, 100]),
            "percents": [rng.choice([0, 0, 0, 1, 10, 20, 21, 33, 70, 100]) for _ in stages],
        }
        for name in ["dark-mode", "tabs", "sidebar", "cards", "search"]
    ]
    shares = [{"name": trial["name"], "weight": rng.choice([20, 33])} for trial in trials]
    rng.shuffle(shares)
    sets = [{"name": "layout", "trials": shares[:3]}, {"name": "index", "trials": shares[3:]}]
    return {"stages": stages, "trials": trials, "exclusive": rng.sample(sets, rng.randint(0, 2))}


def random_testers(rng):
    statuses = ["new", "existing", "existing", "existing", "protected"]
    ids = [rng.choice(["t", "tester-", "zoë."]) + str(rng.randrange(10**5)) for _ in range(60)]
    return {tester: rng.choice(statuses) for tester in ids}


# Some need quotes in CSV, some differ only in case or spacing, and Aa and BB share a checksum.
ODD_NAMES = ["Aa", "BB", "aa", "a a", "a,b", 'a"b', "=1", "0", "zoë", "new", "stage", "a@5"]


def odd_plan(rng):
    """Has any weights, empty sets, sets named after a trial, and percentages at their limits."""
    stages = rng.sample(ODD_NAMES, rng.randint(1, 4))
    names = rng.sample(ODD_NAMES, rng.randint(0, 7))
    unplaced, sets, weights = rng.sample(names, len(names)), [], {}
    for number in range(rng.randint(0, 3)):
        size = rng.randint(0, 4)
        listed, unplaced = unplaced[:size], unplaced[size:]
        ends = sorted(rng.sample(range(1, 101), len(listed)))
        if listed and rng.random() < 0.5:
            ends[-1] = 100
        weights.update(zip(listed, (end - start for start, end in zip([0] + ends, ends))))
        shares = [{"name": name, "weight": weights[name]} for name in listed]
        sets.append({"name": rng.choice(listed[:2] + [f"set-{number}"]), "trials": shares})

    def percent(name):
        weight = weights.get(name, 99)
        usual = [0, 0, weight, weight, rng.randint(0, weight)]
        return rng.choice(usual * 4 + [min(weight + 1, 100), 100])

    trials = [
        {
            "name": name,
            "old_percent": rng.choice([0, 1, 100, rng.randint(0, 100)]),
            "percents": [percent(name) for _ in stages],
        }
        for name in names
    ]
    return {"stages": stages, "trials": trials, "exclusive": sets}


def odd_testers(rng):
    """May be empty, or lack a status. Some IDs differ only in the spaces inside them."""
    statuses = rng.sample(["new", "existing", "protected"], rng.randint(1, 3))
    ids = ODD_NAMES + ["A a", "A  a", "polygenelubricants"] + [f"t{n}" for n in range(200)]
    ids = rng.sample(ids, rng.choice([0, 1, 16, len(ids)]))
    return {tester: rng.choice(statuses) for tester in ids}


def with_carries(rng, plan):
    """Gives most trials a carry, which is often at a limit, and now and then just past one."""
    weights = {share["name"]: share["weight"] for each in plan["exclusive"] for share in each["trials"]}
    for trial in plan["trials"]:
        if rng.random() < (0.7 if trial["old_percent"] else 0.02):
            most = weights.get(trial["name"], 99)
            usual = [1, most, most, rng.randint(1, most), min(max(trial["percents"][0], 1), most)]
            trial["carry"] = min(rng.choice(usual * 6 + [most + 1]), 99)
    return plan


def with_staff(rng, testers):
    count = min(rng.choice([1, 3, 20]), len(testers))
    return testers | {tester: "staff" for tester in rng.sample(list(testers), count)}


def take_turns(rng, plan):
    """Leaves at most one trial of each set above 0% at each stage."""
    for a, b in model.rivals(plan):
        for stage in range(len(plan["stages"])):
            if a["percents"][stage] and b["percents"][stage]:
                rng.choice([a, b])["percents"][stage] = 0


# A case is a plan and its testers. A style is the pair of functions that draws them.
STYLES = [(random_plan, random_testers), (odd_plan, odd_testers)]


def plain_case(rng, make_plan, make_testers):
    return make_plan(rng), make_testers(rng)


def case_with_carries(rng, make_plan, make_testers):
    return with_carries(rng, make_plan(rng)), make_testers(rng)


def case_with_staff(rng, make_plan, make_testers):
    plan = make_plan(rng)
    if rng.random() < 0.5:
        with_carries(rng, plan)
    if rng.random() < 0.5:
        take_turns(rng, plan)
    return plan, with_staff(rng, make_testers(rng))


def edit_a_carry(rng, plan):
    for trial in rng.sample(plan["trials"], min(len(plan["trials"]), 1)):
        carry = trial.pop("carry", 2)
        if trial["old_percent"] and carry > 1 and rng.random() < 0.7:
            trial["carry"] = carry - 1


def edit_at_random(rng, plan):
    """Makes one edit that leaves the plan without a mistake, unless it's in a carry."""
    kind = rng.choice(["percents", "old_percent", "drop", "order"] + ["rename", "move", "ungroup"] * 2)
    trial = rng.choice(plan["trials"] or [None])
    exclusive = rng.choice(plan["exclusive"] or [None])
    if kind == "percents" and trial:
        trial["percents"] = [rng.randint(0, min(old + 5, 100)) for old in trial["percents"]]
    elif kind == "old_percent" and trial:
        trial["old_percent"] = rng.choice([0, 1, 100])
    elif kind == "drop" and trial:
        for owner in [plan, *plan["exclusive"]]:
            owner["trials"] = [other for other in owner["trials"] if other["name"] != trial["name"]]
    elif kind == "order":
        for items in [plan["stages"], plan["trials"], *(each["percents"] for each in plan["trials"])]:
            items.reverse()
    elif kind == "rename" and exclusive:
        exclusive["name"] += "-2"
    elif kind == "move" and exclusive:
        rng.shuffle(exclusive["trials"])
        for share in exclusive["trials"]:
            share["weight"] = max(share["weight"] - rng.choice([0, 0, 1]), 1)
    elif kind == "ungroup" and exclusive:
        plan["exclusive"].remove(exclusive)


def random_edit(rng, plan, edits_a_carry):
    """Returns a plan in use and an edit of it. One of the two is the plan that's given."""
    other = copy.deepcopy(plan)
    for _ in range(rng.randint(1, 5)):
        edit_at_random(rng, other)
    if edits_a_carry:
        edit_a_carry(rng, other)

    # Backward, these edits add trials and sets.
    return rng.sample([plan, other], 2)
