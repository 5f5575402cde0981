// How a trial compares in two plans, for the claims about raises and edits. Nothing here runs. A
// pair of positions holds one in the first plan, and then one in the second.
import ./places { Name }
import ./plans { Plan }
import ./slots { Slot }

// Whether this is the same trial in two plans, or in one plan twice, in the same place, with the
// same carries on its ring and a percentage that's no lower in the second. Anything else may
// differ.
pub spec fn is_raised(before: Plan, after: Plan, trial: (Size, Size), stage: (Size, Size)) -> Bool {
  trial.0 < before.trials.size
    and stage.0 < before.stages.size
    and trial.1 < after.trials.size
    and stage.1 < after.stages.size
    and before.trials[trial.0].name == after.trials[trial.1].name
    and places.stays_in_place(before.trials[trial.0].name, before.exclusive, after.exclusive)
    and has_same_carries(before, after, trial)
    and before.trials[trial.0].percents[stage.0] <= after.trials[trial.1].percents[stage.1]
}

pub spec fn has_same_carries(before: Plan, after: Plan, trial: (Size, Size)) -> Bool {
  require trial.0 < before.trials.size and trial.1 < after.trials.size

  keeps_carries(before, after, trial) and keeps_carries(after, before, (trial.1, trial.0))
}

// Whether each slot that's carried on a trial's ring in one plan is carried on a trial's ring in
// another, by a trial of the same name.
pub spec fn keeps_carries(from: Plan, to: Plan, trial: (Size, Size)) -> Bool {
  require trial.0 < from.trials.size and trial.1 < to.trials.size

  every a, carrier in from.trials {
    every slot: Slot {
      if from.shares_a_ring(trial.0, a) and from.carries(slot, a) {
        any b, other in to.trials {
          other.name == carrier.name and to.shares_a_ring(trial.1, b) and to.carries(slot, b)
        }
      }
    }
  }
}

pub proof fn the_same_carries_are_kept(from: Plan, to: Plan, trial: Size) {
  require from.exclusive == to.exclusive
    and from.trials.size == to.trials.size
    and trial < from.trials.size
  require every at, other in from.trials {
    to.trials[at].name == other.name and to.trials[at].carry == other.carry
  }

  claim keeps_carries(from, to, (trial, trial))
}

// A raised trial keeps its ring and its first slot.
pub proof fn raising_keeps_the_place(
  before: Plan,
  after: Plan,
  trial: (Size, Size),
  stage: (Size, Size),
) {
  require is_raised(before, after, trial, stage)

  claim before.ring_of(trial.0) == after.ring_of(trial.1)
  claim before.span_of(trial.0, stage.0).first == after.span_of(trial.1, stage.1).first

  spec name = before.trials[trial.0].name
  prove every ring: Name {
    every first: Int {
      if places.starts_at(name, before.exclusive, ring, first)
          and places.starts_at(name, after.exclusive, ring, first) {
        before.ring_of(trial.0) == after.ring_of(trial.1)
          and before.span_of(trial.0, stage.0).first == after.span_of(trial.1, stage.1).first
      }
    }
  } by {
    // In each plan, the ring and the first slot settle the place.
    plans.a_start_gives_the_place(before, trial.0, stage.0, ring, first)
    plans.a_start_gives_the_place(after, trial.1, stage.1, ring, first)
  }
}
