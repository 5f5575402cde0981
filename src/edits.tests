import ./places { ExclusiveSet, Name, Share }
import ./plans { Draft, Trial }
import ./slots { Slot }

fn trial(name: Name, old_percent: Percent, percent: Percent) -> Trial {
  Trial { name, old_percent, percents: [percent] }
}

fn plan_of(take trials: List<Trial>, take exclusive: List<ExclusiveSet> = []) -> Plan {
  Plan(Draft { stages: ["pilot"], trials, exclusive })
}

// Puts the trial x on this ring, where a trial at 0% holds the slots before its first.
fn placed(ring: Name, first: Slot, percent: Percent, old_percent: Percent = 0) -> Plan {
  var shares: List<Share> = [Share { name: "x", weight: 1 }]
  if first > 0 { shares.insert(0, Share { name: "spare", weight: first }) }
  plan_of(
    [trial("x", old_percent, percent), trial("spare", 0, 0)],
    [ExclusiveSet { name: ring, trials: shares }],
  )
}

fn breaches_of(in_use: Plan, edited: Plan, stage: Str = "pilot") -> List<Breach> {
  check(in_use, edited, stage) catch Breaches(breaches) { return breaches.all }
  []
}

test "a trial can be dropped only if neither the old module nor this stage gives it out" {
  expect breaches_of(plan_of([trial("x", 0, 0)]), plan_of([])) == []
  expect breaches_of(plan_of([trial("x", 1, 0)]), plan_of([])) == [:drops("x")]
  expect breaches_of(plan_of([trial("x", 0, 1)]), plan_of([])) == [:drops("x")]
}

test "a renamed trial is dropped, and its new name is no breach" {
  expect breaches_of(plan_of([trial("x", 5, 100)]), plan_of([trial("X", 5, 100)])) == [:drops("x")]
}

test "a changed old_percent is named, in place of a reshuffle" {
  (from, to): (Percent, Percent) = each((0, 1), (30, 10), (100, 0))
  expect breaches_of(placed("a", 0, 30, from), placed("b", 0, 30, to))
    == [:changes_old_percent("x", from, to)]
}

test "another ring reshuffles a trial unless it's at 0% or 100% in either plan" {
  before: Percent = each(1, 99)
  after: Percent = each(1, 99)
  expect breaches_of(placed("a", 0, before), placed("b", 0, after)) == [:reshuffles("x", "pilot")]

  all_or_none: Percent = each(0, 100)
  expect breaches_of(placed("a", 0, before), placed("b", 0, all_or_none)) == []
  expect breaches_of(placed("a", 0, all_or_none), placed("b", 0, after)) == []
}

test "a set of a trial's own name is the ring that it had by itself" {
  alone = plan_of([trial("x", 0, 30)])
  expect breaches_of(alone, placed("x", 0, 30)) == []
  expect breaches_of(placed("x", 90, 40), alone) == []
  expect breaches_of(alone, placed("x", 1, 30)) == [:reshuffles("x", "pilot")]
}

test "a first slot may move, so long as one plan's slots are all among the other's" {
  in_use = placed("a", 10, 30)
  (first, percent): (Slot, Percent) = each((0, 40), (90, 50), (11, 29), (41, 99))
  expect breaches_of(in_use, placed("a", first, percent)) == []
}

test "one slot each way is a reshuffle, whether the percentage rises, stays or falls" {
  in_use = placed("a", 10, 30)
  (first, percent): (Slot, Percent) = each((11, 99), (90, 49), (11, 30), (12, 29), (9, 2))
  expect breaches_of(in_use, placed("a", first, percent)) == [:reshuffles("x", "pilot")]
}

test "on one ring, an edit is refused just when one tester leaves and another joins" (
  first: (Slot, Slot),
  percent: (Percent, Percent),
) {
  in_use = placed("a", first.0, percent.0)
  edited = placed("a", first.1, percent.1)

  // These are enough to have a tester in every slot.
  moves = List.filled_by(1_000, n => (in_use.selects(i32(n), 0, 0), edited.selects(i32(n), 0, 0)))
  is_refused = not breaches_of(in_use, edited).is_empty()
  expect is_refused == (moves.has((true, false)) and moves.has((false, true)))
}

test "breaches come in the order of the plan in use" {
  in_use = plan_of([trial("x", 1, 5), trial("y", 0, 5), trial("z", 3, 5)])
  edited = plan_of([trial("z", 4, 5), trial("x", 2, 5)])
  expect breaches_of(in_use, edited)
    == [:changes_old_percent("x", 1, 2), :drops("y"), :changes_old_percent("z", 3, 4)]
}

test "the stage is found by its name in each plan, and no other is compared" {
  in_use = Plan(Draft {
    stages: ["pilot", "wide", "final"],
    trials: [Trial { name: "x", old_percent: 0, percents: [10, 50, 100] }],
  })

  edited = Plan(Draft {
    stages: ["final", "extra", "wide"],
    trials: [Trial { name: "x", old_percent: 0, percents: [50, 0, 50] }],
    exclusive: [ExclusiveSet { name: "s", trials: [Share { name: "x", weight: 50 }] }],
  })

  expect breaches_of(in_use, edited, "final") == []
  expect breaches_of(in_use, edited, "wide") == [:reshuffles("x", "wide")]
  expect check(in_use, edited, "extra") fails MissingStage.in_use
  expect check(in_use, edited, "pilot") fails MissingStage.edited
}

test "a blank stage, as from an unset shell variable, is one that the plans lack" {
  expect check(plan_of([]), plan_of([]), each("", " ")) fails MissingStage.in_use
}
