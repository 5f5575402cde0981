// Lemmas about where a tester sits.
part of rollouts

proof fn a_set_has_one_seat(rollout: Rollout, tester: Size, a: Size, b: Size) {
  require tester < rollout.testers().size
    and a < rollout.plan().trials.size
    and b < rollout.plan().trials.size
  require rollout.plan().are_exclusive(a, b)

  claim rollout.seat(tester, a) == rollout.seat(tester, b)

  prove every at in 0..rollout.plan().trials.size {
    rollout.plan().shares_a_ring(a, at) == rollout.plan().shares_a_ring(b, at)
  }

  filter_same(
    range_list(0, 100),
    slot => seating.is_open(slot, rollout.baseline, tester, a),
    slot => seating.is_open(slot, rollout.baseline, tester, b),
  )
}

// Whether each slot that a trial carries on the ring in `from` is carried in `to` as well, by a
// trial for which Go gave the tester the same answer.
spec fn has_matching_carriers(
  from: Rollout,
  to: Rollout,
  tester: (Size, Size),
  trial: (Size, Size),
) -> Bool {
  require tester.0 < from.testers().size and tester.1 < to.testers().size
  require trial.0 < from.plan().trials.size and trial.1 < to.plan().trials.size

  every a in 0..from.plan().trials.size {
    every slot: Slot {
      if from.plan().shares_a_ring(trial.0, a) and from.plan().carries(slot, a) {
        any b in 0..to.plan().trials.size {
          to.plan().shares_a_ring(trial.1, b)
            and to.plan().carries(slot, b)
            and to.baseline.answers[b][tester.1] == from.baseline.answers[a][tester.0]
        }
      }
    }
  }
}

proof fn the_seat_stays(
  before: Rollout,
  after: Rollout,
  tester: (Size, Size),
  trial: (Size, Size),
) {
  require tester.0 < before.testers().size and tester.1 < after.testers().size
  require trial.0 < before.plan().trials.size and trial.1 < after.plan().trials.size
  require before.testers()[tester.0] == after.testers()[tester.1]
  require before.baseline.checksums[tester.0] == after.baseline.checksums[tester.1]
  require before.plan().ring_of(trial.0) == after.plan().ring_of(trial.1)
  require plan_pairs.has_same_carries(before.plan(), after.plan(), trial)
  require had_the_same_carriers(before, after, tester, trial)

  claim before.seat(tester.0, trial.0) == after.seat(tester.1, trial.1)

  if before.testers()[tester.0].status == :existing {
    plans.a_carry_has_a_slot(before.plan())
    plans.a_carry_has_a_slot(after.plan())

    // The matching carrier is the trial of the same name.
    plans.a_name_has_one_trial(before.plan())
    plans.a_name_has_one_trial(after.plan())
    prove has_matching_carriers(before, after, tester, trial)
    prove has_matching_carriers(after, before, (tester.1, tester.0), (trial.1, trial.0))
    prove every slot: Slot {
      seating.is_open(slot, before.baseline, tester.0, trial.0)
        == seating.is_open(slot, after.baseline, tester.1, trial.1)
    }

    filter_same(
      range_list(0, 100),
      slot => seating.is_open(slot, before.baseline, tester.0, trial.0),
      slot => seating.is_open(slot, after.baseline, tester.1, trial.1),
    )
  }
}
