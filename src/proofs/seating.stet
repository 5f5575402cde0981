// Ties the open slots that the code finds to the carries in the plan.
part of seating

proof fn the_open_slots_follow_the_plan(
  own: [Carried],
  baseline: Baseline,
  tester: Size,
  trial: Size,
) {
  require tester < baseline.testers.size and trial < baseline.plan.trials.size
  require every carried in own {
    baseline.plan.carried_on_ring(trial).has(carried) and baseline.answers[carried.trial][tester]
  }

  require every carried in baseline.plan.carried_on_ring(trial) {
    if baseline.answers[carried.trial][tester] { own.has(carried) }
  }

  spec ring = baseline.plan.carried_on_ring(trial)
  claim range_list(0, 100).filter(slot => seats.is_open(slot, own, ring))
    == range_list(0, 100).filter(slot => is_open(slot, baseline, tester, trial))

  prove every slot: Slot {
    every carried in ring {
      (carried.span.first <= slot < carried.span.first + carried.span.size)
        == baseline.plan.carries(slot, carried.trial)
    }
  }

  prove every slot: Slot {
    seats.is_open(slot, own, ring) == is_open(slot, baseline, tester, trial)
  }
}
