import ./drafts { Trial }
import ./places { Name, Weight }
import ./sample_plans { carrier, plan_of, set, trial }
import ./seats { Carry }
import ./slots { Slot }

// Puts the trial x on this ring, where a trial at 0% holds the slots before its first.
fn placed(ring: Name, first: Slot, percent: Percent, old_percent: Percent = 0) -> Plan {
  var weights: List<(Name, Weight)> = [("x", 1)]
  if first > 0 { weights.insert(0, ("spare", first)) }
  plan_of([trial("x", old_percent, [percent]), trial("spare", 0, [0])], [set(ring, weights)])
}

fn breaches_of(in_use: Plan, edited: Plan, stage: Str = "pilot") -> List<Breach> {
  check(in_use, edited, stage) catch Breaches(breaches) { return breaches.all }
  []
}

test "a trial can be dropped only if neither the old module nor this stage gives it out" {
  expect breaches_of(plan_of([trial("x", 0, [0])]), plan_of([])) == []
  expect breaches_of(plan_of([trial("x", 1, [0])]), plan_of([])) == [:drops("x")]
  expect breaches_of(plan_of([trial("x", 0, [1])]), plan_of([])) == [:drops("x")]
}

test "a renamed trial is dropped, and its new name is no breach" {
  expect breaches_of(plan_of([trial("x", 5, [100])]), plan_of([trial("X", 5, [100])]))
    == [:drops("x")]
}

test "a changed old_percent is named, in place of a reshuffle" {
  (from, to): (Percent, Percent) = each((0, 1), (30, 10), (100, 0))
  expect breaches_of(placed("a", 0, 30, from), placed("b", 0, 30, to))
    == [:changes_old_percent("x", from, to)]
}

test "another ring reshuffles a trial unless it's at 0% or 100% in either plan" {
  before: Percent = each(1, 99)
  after: Percent = each(1, 99)
  expect breaches_of(placed("a", 0, before), placed("b", 0, after)) == [:reshuffles("x", "pilot")]

  all_or_none: Percent = each(0, 100)
  expect breaches_of(placed("a", 0, before), placed("b", 0, all_or_none)) == []
  expect breaches_of(placed("a", 0, all_or_none), placed("b", 0, after)) == []
}

test "a set of a trial's own name is the ring that it had by itself" {
  alone = plan_of([trial("x", 0, [30])])
  expect breaches_of(alone, placed("x", 0, 30)) == []
  expect breaches_of(placed("x", 90, 40), alone) == []
  expect breaches_of(alone, placed("x", 1, 30)) == [:reshuffles("x", "pilot")]
}

test "a first slot may move, so long as one plan's slots are all among the other's" {
  in_use = placed("a", 10, 30)
  (first, percent): (Slot, Percent) = each((0, 40), (90, 50), (11, 29), (41, 99))
  expect breaches_of(in_use, placed("a", first, percent)) == []
}

test "one slot each way is a reshuffle, whether the percentage rises, stays or falls" {
  in_use = placed("a", 10, 30)
  (first, percent): (Slot, Percent) = each((11, 99), (90, 49), (11, 30), (12, 29), (9, 2))
  expect breaches_of(in_use, placed("a", first, percent)) == [:reshuffles("x", "pilot")]
}

test "on one ring, an edit is refused just when one tester leaves and another joins" (
  first: (Slot, Slot),
  percent: (Percent, Percent),
) {
  in_use = placed("a", first.0, percent.0)
  edited = placed("a", first.1, percent.1)

  // These are enough to have a tester in every slot.
  moves = List.filled_by(1_000, n => (in_use.selects(i32(n), 0, 0), edited.selects(i32(n), 0, 0)))
  is_refused = not breaches_of(in_use, edited).is_empty()
  expect is_refused == (moves.has((true, false)) and moves.has((false, true)))
}

test "breaches come in the order of the plan in use" {
  in_use = plan_of([trial("x", 1, [5]), trial("y", 0, [5]), trial("z", 3, [5])])
  edited = plan_of([trial("z", 4, [5]), trial("x", 2, [5])])
  expect breaches_of(in_use, edited)
    == [:changes_old_percent("x", 1, 2), :drops("y"), :changes_old_percent("z", 3, 4)]
}

test "the stage is found by its name in each plan, and no other is compared" {
  in_use = plan_of([trial("x", 0, [10, 50, 100])], stages: ["pilot", "wide", "final"])
  edited = plan_of([trial("x", 0, [50, 0, 50])], [set("s", [("x", 50)])], stages: [
    "final", "extra", "wide",
  ])
  expect breaches_of(in_use, edited, "final") == []
  expect breaches_of(in_use, edited, "wide") == [:reshuffles("x", "wide")]
  expect check(in_use, edited, "extra") fails MissingStage.in_use
  expect check(in_use, edited, "pilot") fails MissingStage.edited
}

test "a blank stage, as from an unset shell variable, is one that the plans lack" {
  expect check(plan_of([]), plan_of([]), each("", " ")) fails MissingStage.in_use
}

// The trials that are listed share the ring s, with 20 slots each.
fn on_ring(listed: [Name], take trials: List<Trial>) -> Plan {
  plan_of(trials, [set("s", listed.map(name => (name, Weight(20))))])
}

fn is_x_reshuffled_both_ways(a: Plan, b: Plan) -> Bool {
  breaches_of(a, b) == [:reshuffles("x", "pilot")]
    and breaches_of(b, a) == [:reshuffles("x", "pilot")]
}

test "gaining, losing or changing a carry reshuffles a trial, unless it's at 0% or 100%" {
  carry: Carry? = each(none, 59, 61)
  in_use = plan_of([carrier("x", 60, 30)])
  expect is_x_reshuffled_both_ways(in_use, plan_of([carrier("x", carry, 30)]))

  all_or_none = plan_of([carrier("x", carry, each(0, 100))])
  expect breaches_of(in_use, all_or_none) == [] and breaches_of(all_or_none, in_use) == []
}

test "a trial is reshuffled when a rival's carried slots move, or change hands" {
  trials: List<Trial> = [carrier("x", none, 20), carrier("y", 10), carrier("z", each(none, 10))]
  expect is_x_reshuffled_both_ways(
    on_ring(["x", "y", "z"], trials),
    on_ring(["x", "z", "y"], trials),
  )
}

test "a trial is reshuffled when another joins or leaves its ring with a carry" {
  trials: List<Trial> = [carrier("x", none, 20), carrier("y", 10)]
  expect is_x_reshuffled_both_ways(on_ring(["x"], trials), on_ring(["x", "y"], trials))
  expect breaches_of(on_ring(["x"], [trials[0]]), on_ring(["x", "y"], trials))
    == [:reshuffles("x", "pilot")]
  expect breaches_of(on_ring(["x", "y"], trials), on_ring(["x"], [trials[0]]))
    == [:reshuffles("x", "pilot"), :drops("y")]
}

test "a trial's own carry can't move, even if its larger span covers the smaller" {
  expect is_x_reshuffled_both_ways(
    on_ring(["x", "y"], [carrier("x", 10, 50), carrier("y", none)]),
    on_ring(["y", "x"], [carrier("x", 10, 10), carrier("y", none)]),
  )
}

test "an edit may change percentages, the trials' order, and the carries on other rings" {
  in_use = on_ring(["x", "y"], [carrier("x", 5, 10), carrier("y", 20, 20), carrier("z", 7)])
  edited = on_ring(
    ["x", "y", "w"],
    [carrier("z", 8), carrier("w", none), carrier("y", 20, 3), carrier("x", 5, 20)],
  )
  expect breaches_of(in_use, edited) == [] and breaches_of(edited, in_use) == [:drops("w")]
}

test "a carried rival's new old_percent is named for that trial alone" {
  x = carrier("x", none, 20)
  edited = on_ring(["x", "y"], [x, trial("y", 11, [0], carry: 10)])
  expect breaches_of(on_ring(["x", "y"], [x, carrier("y", 10)]), edited)
    == [:changes_old_percent("y", 10, 11)]
}
