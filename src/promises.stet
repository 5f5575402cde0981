// What a rollout promises its testers. The first two promises are SPEC.md's, and its third, that a
// protected tester keeps their old group, is a claim of `Rollout.has`. A pair of positions holds
// one in `before`, and then one in `after`.
part of rollouts

// **Raising a percentage takes the trial from nobody,** at a later stage or in an edited plan. The
// tester and their old group have to be the same in both, for this trial and those with a carry on
// its ring.
pub proof fn raising_takes_nothing_away(
  before: Rollout,
  after: Rollout,
  tester: (Size, Size),
  trial: (Size, Size),
  stage: (Size, Size),
) {
  require plan_pairs.is_raised(before.plan(), after.plan(), trial, stage)
  require tester.0 < before.testers().size and tester.1 < after.testers().size
  require before.testers()[tester.0] == after.testers()[tester.1]
  require before.baseline.checksums[tester.0] == after.baseline.checksums[tester.1]
  require before.had(tester.0, trial.0) == after.had(tester.1, trial.1)
  require had_the_same_carriers(before, after, tester, trial)

  spec was_in = before.has(tester.0, trial.0, stage.0)
  spec is_in = after.has(tester.1, trial.1, stage.1)
  claim if was_in { is_in }

  // **If its percentage is the same, nobody moves at all.**
  claim if before.plan().trials[trial.0].percents[stage.0]
      == after.plan().trials[trial.1].percents[stage.1] {
    was_in == is_in
  }

  plan_pairs.raising_keeps_the_place(before.plan(), after.plan(), trial, stage)
  the_seat_stays(before, after, tester, trial)
}

// **Nobody is in two trials that one exclusive set lists,** whatever their status.
pub proof fn nobody_is_in_two_exclusive_trials(
  rollout: Rollout,
  set: ExclusiveSet,
  tester: Size,
  a: Size,
  b: Size,
  stage: Size,
) {
  require tester < rollout.testers().size and stage < rollout.plan().stages.size
  require a < rollout.plan().trials.size and b < rollout.plan().trials.size and a != b
  require rollout.plan().exclusive.has(set)
  require set.lists(rollout.plan().trials[a].name) and set.lists(rollout.plan().trials[b].name)

  claim not (rollout.has(tester, a, stage) and rollout.has(tester, b, stage))

  a_set_has_one_seat(rollout, tester, a, b)
}

pub proof fn an_accepted_edit_harms_nobody(
  before: Rollout,
  after: Rollout,
  tester: Size,
  trial: Size,
  stage: (Size, Size),
) {
  require edits.is_accepted(before.plan(), after.plan(), stage)
  require is_same_tester(before, after, tester) and trial < before.plan().trials.size

  // The old module gives nobody a trial at 0%.
  require if before.plan().trials[trial].old_percent == 0 {
    not before.baseline.answers[trial][tester]
  }

  // **A trial that anyone has is still in the plan.**
  spec live = before.plan().trials[trial]
  spec was_in = before.has(tester, trial, stage.0)
  claim if was_in {
    any edited in after.plan().trials { edited.name == live.name }
  }

  // **Nobody loses it unless its percentage fell, and a protected tester never does.**
  claim every at, edited in after.plan().trials {
    if edited.name == live.name and was_in and not after.has(tester, at, stage.1) {
      edited.percents[stage.1] < live.percents[stage.0]
        and before.testers()[tester].status != :protected
    }
  }

  // **Nobody gains it unless its percentage rose.**
  claim every at, edited in after.plan().trials {
    if edited.name == live.name and not was_in and after.has(tester, at, stage.1) {
      edited.percents[stage.1] > live.percents[stage.0]
    }
  }

  if after.plan().trials.find_where(edited => edited.name == live.name) is some(at) {
    edits.the_slots_follow_the_percentage(before.plan(), after.plan(), (trial, at), stage)
    if 1 <= live.percents[stage.0] <= 99 and 1 <= after.plan().trials[at].percents[stage.1] <= 99 {
      edits.every_old_percent_stays(before.plan(), after.plan(), stage)
      the_seat_stays(before, after, (tester, tester), (trial, at))
    }
  }
}

pub proof fn todays_testers_come_first(
  rollout: Rollout,
  tester: Size,
  trial: Size,
  stage: Size,
  carry: Carry,
) {
  require tester < rollout.testers().size and rollout.testers()[tester].status != :new
  require trial < rollout.plan().trials.size and stage < rollout.plan().stages.size
  require rollout.plan().trials[trial].carry == carry

  // **At or below its carry, a trial goes to no existing tester who lacks it today.** Carries
  // don't apply to staff.
  spec percent = rollout.plan().trials[trial].percents[stage]
  spec is_staff = rollout.testers()[tester].status == :staff
  claim if percent <= carry and not rollout.had(tester, trial) and not is_staff {
    not rollout.has(tester, trial, stage)
  }

  // **At or above it, everyone who has it today keeps it,** unless they also have another carried
  // trial of its set today.
  claim if percent >= carry and rollout.had(tester, trial) {
    rollout.has(tester, trial, stage) or any at, rival in rollout.plan().trials {
      rollout.plan().are_exclusive(trial, at)
        and rival.carry is not none
        and rollout.had(tester, at)
    }
  }

  if rollout.testers()[tester].status == :existing {
    spec seat = rollout.seat(tester, trial)
    prove seating.is_open(seat, rollout.baseline, tester, trial)
    plans.a_trial_fills_its_carried_slots_first(rollout.plan(), seat, trial, stage)
    plans.a_slot_has_one_carrier(rollout.plan(), seat, trial)
  }
}

// **Making one tester staff changes no other tester's groups.** Nor does anything else about the
// rest of the list.
pub proof fn a_testers_groups_dont_depend_on_others(
  before: Rollout,
  after: Rollout,
  tester: Size,
  trial: Size,
  stage: Size,
) {
  require before.plan() == after.plan() and is_same_tester(before, after, tester)
  require trial < before.plan().trials.size and stage < before.plan().stages.size

  claim before.had(tester, trial) == after.had(tester, trial)
  claim before.has(tester, trial, stage) == after.has(tester, trial, stage)

  plans.a_name_has_one_trial(before.plan())
  the_seat_stays(before, after, (tester, tester), (trial, trial))
}

// Whether the tester's old group has the same carried trials of this ring in both.
spec fn had_the_same_carriers(
  before: Rollout,
  after: Rollout,
  tester: (Size, Size),
  trial: (Size, Size),
) -> Bool {
  require tester.0 < before.testers().size and tester.1 < after.testers().size
  require trial.0 < before.plan().trials.size and trial.1 < after.plan().trials.size

  every a, first in before.plan().trials {
    every b, second in after.plan().trials {
      if first.name == second.name
          and first.carry is not none
          and before.plan().shares_a_ring(trial.0, a) {
        before.had(tester.0, a) == after.had(tester.1, b)
      }
    }
  }
}

// Whether both have this tester, and Go gave them the same answers to the same questions.
spec fn is_same_tester(before: Rollout, after: Rollout, tester: Size) -> Bool {
  tester < before.testers().size
    and tester < after.testers().size
    and before.testers()[tester] == after.testers()[tester]
    and before.baseline.checksums[tester] == after.baseline.checksums[tester]
    and every a, first in before.plan().trials {
      every b, second in after.plan().trials {
        if first.name == second.name and first.old_percent == second.old_percent {
          before.baseline.answers[a][tester] == after.baseline.answers[b][tester]
        }
      }
    }
}
