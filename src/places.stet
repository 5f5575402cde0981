// Where each trial's slots are. Mutually exclusive trials share a ring, which their weights divide
// up, and any other trial has a ring to itself. No percentage goes into a trial's place, which is
// why changing one reshuffles nobody.
import ./slots { Percent, Slot, slot_count }

pub type Name = Text where not it.is_blank(), "can't be blank"

// How many of a ring's slots are set aside for a trial.
pub type Weight = Int where 1 <= it <= slot_count

pub data Share { name: Name, weight: Weight }

pub data ExclusiveSet { name: Name, trials: List<Share> }
  where trials.sum(share => share.weight) <= slot_count, "the weights add up to more than 100"

pub fn ExclusiveSet.lists(self, trial: Str) -> Bool {
  claim result == any share in @trials { share.name == trial }

  @trials.any(share => share.name == trial)
}

pub spec fn ExclusiveSet.lists_each_once(self) -> Bool {
  every a, share in @trials {
    every b in 0..a { @trials[b].name != share.name }
  }
}

// The weights of the trials that are listed before this one.
pub spec fn ExclusiveSet.weight_before(self, position: Int) -> Int {
  require 0 <= position <= @trials.size

  @trials[..position].sum(share => share.weight)
}

// Whether the set gives this slot to a trial that's at this percentage.
pub spec fn ExclusiveSet.gives(self, trial: Str, percent: Int, slot: Int) -> Bool {
  any position, share in @trials {
    share.name == trial and slots.is_among(slot, @weight_before(position), percent)
  }
}

// The position of the trial's set, if it has one, its ring's name and seed, and its first slot.
pub data Place { set: Size?, ring: Text, seed: u64, first: Slot }

pub fn Place.is_in_set_with(self, other: Place) -> Bool { @set is not none and @set == other.set }

pub fn set_of(trial: Str, sets: [ExclusiveSet]) -> Size? {
  sets.find_where(set => set.lists(trial))
}

pub spec fn is_each_in_one_set(sets: [ExclusiveSet]) -> Bool {
  every position, set in sets {
    every share in set.trials { set_of(share.name, sets) == position }
  }
}

pub fn place_of(trial: Str, sets: [ExclusiveSet]) -> Place {
  position = set_of(trial, sets)
    else return Place { set: none, ring: trial, seed: slots.seed_for(trial), first: 0 }
  set = sets[position]
  Place {
    set: position,
    ring: set.name,
    seed: slots.seed_for(set.name),
    first: set.first_slot(trial),
  }
}

// A trial's slots follow those of the trials that are listed before it.
fn ExclusiveSet.first_slot(self, trial: Str) -> Slot {
  position = @trials.find_where(share => share.name == trial) else panic("the set lists the trial")
  @trials[..position].sum(share => share.weight)
}

// What a trial's place means, in terms of its set's weights.
pub proof fn a_place_follows_the_weights(
  trial: Str,
  sets: [ExclusiveSet],
  position: Size,
  percent: Percent,
  slot: Slot,
) {
  require set_of(trial, sets) == position and sets[position].lists_each_once()

  spec set = sets[position]
  spec place = place_of(trial, sets)
  claim place.seed == slots.seed_for(set.name)
  claim set.gives(trial, percent, slot) == slots.is_among(slot, place.first, percent)
}

spec fn is_alone(trial: Str, sets: [ExclusiveSet]) -> Bool {
  every set in sets { not set.lists(trial) }
}

// Whether the trial is on the ring of this name, and starts at this slot.
pub spec fn starts_at(trial: Str, sets: [ExclusiveSet], ring: Str, first: Int) -> Bool {
  (is_alone(trial, sets) and ring == trial and first == 0) or any set in sets {
    any position, share in set.trials {
      share.name == trial and ring == set.name and first == set.weight_before(position)
    }
  }
}

// Whether an edit to the sets leaves the trial on the same ring, with the same first slot.
pub spec fn stays_in_place(trial: Str, before: [ExclusiveSet], after: [ExclusiveSet]) -> Bool {
  any ring: Name {
    any first: Int {
      starts_at(trial, before, ring, first) and starts_at(trial, after, ring, first)
    }
  }
}

// **These edits leave a trial in place,** whatever else they do to the other sets.
pub proof fn edits_that_leave_a_trial_in_place(
  trial: Name,
  before: [ExclusiveSet],
  after: [ExclusiveSet],
) {
  // Leaving the sets as they are.
  claim if before == after { stays_in_place(trial, before, after) }

  // Leaving it out of every set.
  claim if is_alone(trial, before) and is_alone(trial, after) {
    stays_in_place(trial, before, after)
  }

  // Leaving its own set alone, or adding trials at the end of that.
  claim every set in before {
    every edited in after {
      if set.lists(trial) and edited.name == set.name and set.trials.is_prefix_of(edited.trials) {
        stays_in_place(trial, before, after)
      }
    }
  } by {
    if set.trials.find_where(share => share.name == trial) is some(position) {
      prove set.trials[..position] == edited.trials[..position]
      prove starts_at(trial, after, set.name, set.weight_before(position))
    }
  }

  // Putting it first in a new set that has its name.
  claim every set in after {
    if is_alone(trial, before) and set.name == trial and set.trials.first()?.name == trial {
      stays_in_place(trial, before, after)
    }
  }

  // If the sets are equal, this is where the trial starts in both.
  if before.first_where(set => set.lists(trial)) is some(set) {
    if set.trials.find_where(share => share.name == trial) is some(position) {
      prove starts_at(trial, before, set.name, set.weight_before(position))
    }
  }
}
