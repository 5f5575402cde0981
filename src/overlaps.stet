// Finds two exclusive trials that a draft would put in the same slot.
part proofs/overlaps

import ./drafts { Draft, Trial }
import ./mistakes
import ./places { ExclusiveSet, Place, place_of }
import ./slots { Slot }

// Two exclusive trials that would fill the same slot.
pub data Overlap { stage: Text, first: Text, second: Text }

pub fn Overlap.message(self) -> Text {
  "at the stage {@stage}, {@first} and {@second} are exclusive but would share slots: a trial can "
    + "only outgrow its weight into unclaimed slots, or those of trials that are at 0%"
}

// Whether a set would give some slot to both of these trials.
spec fn would_share_a_slot(sets: [ExclusiveSet], a: Trial, b: Trial, stage: Int) -> Bool {
  0 <= stage < min(a.percents.size, b.percents.size) and any set in sets {
    any slot: Slot {
      set.gives(a.name, a.percents[stage], slot) and set.gives(b.name, b.percents[stage], slot)
    }
  }
}

pub spec fn has_overlap(draft: Draft, overlap: Overlap) -> Bool {
  any a, first in draft.trials {
    any b, second in draft.trials {
      any stage, name in draft.stages {
        a != b
          and overlap.stage == name
          and overlap.first == first.name
          and overlap.second == second.name
          and would_share_a_slot(draft.exclusive, first, second, stage)
      }
    }
  }
}

pub spec fn has_no_overlap(draft: Draft) -> Bool {
  every a, first in draft.trials {
    every b, second in draft.trials {
      every stage in 0..draft.stages.size {
        a == b or not would_share_a_slot(draft.exclusive, first, second, stage)
      }
    }
  }
}

// The same rule, in terms of the trials' places and not of the sets' weights.
pub spec fn are_rivals_apart(trials: [Trial], trial_places: [Place], stage_count: Size) -> Bool {
  every a in 0..trials.size {
    every b in 0..trials.size {
      if a != b and trial_places[a].is_in_set_with(trial_places[b]) {
        every stage in 0..stage_count {
          not trials[a].span(trial_places[a], stage)
            .overlaps(trials[b].span(trial_places[b], stage))
        }
      }
    }
  }
}

// Fails with the draft's first overlap.
pub fn check(draft: Draft, trial_places: [Place]) {
  require trial_places.size == draft.trials.size
  proved require mistakes.has_every_percent(draft.trials, draft.stages)
  proved require drafts.is_placed(draft, trial_places)
  claim succeeds == has_no_overlap(draft)
  claim succeeds == are_rivals_apart(draft.trials, trial_places, draft.stages.size)
  claim if fails overlap { has_overlap(draft, overlap) }

  // The loops go by places, which comes to the same as going by weights.
  proof rivals_are_apart_unless_they_overlap(draft, trial_places)
  for a, first in draft.trials {
    for b, second in draft.trials {
      if a == b or not trial_places[a].is_in_set_with(trial_places[b]) { continue }
      for stage, name in draft.stages {
        if first.span(trial_places[a], stage).overlaps(second.span(trial_places[b], stage)) {
          proof spans_meet_as_the_weights_say(draft.exclusive, first, second, stage)
          fail Overlap { stage: name, first: first.name, second: second.name }
        }
      }
    }
  }
}

// **A plan that keeps each trial within its weight has no overlap.**
pub proof fn trials_within_their_weights_never_overlap(draft: Draft) {
  require mistakes.has_valid_trials(draft)
  require every set in draft.exclusive {
    every share in set.trials {
      every trial in draft.trials {
        if trial.name == share.name {
          every percent in trial.percents { percent <= share.weight }
        }
      }
    }
  }

  claim has_no_overlap(draft)

  // A trial's share ends before any later one starts, and none wraps round the ring.
  prove every set in draft.exclusive {
    every a, share in set.trials {
      every b in a + 1..=set.trials.size {
        0 <= set.weight_before(a)
          and set.weight_before(a) + share.weight <= set.weight_before(b) <= 100
      }
    }
  }
}
