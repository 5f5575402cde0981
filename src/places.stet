// Where each trial's slots are. Mutually exclusive trials share a ring, which their weights divide
// up, and any other trial has a ring to itself. No percentage goes into a trial's place, which is
// why changing one reshuffles nobody.
import ./slots { Percent, Slot, slot_count }

pub type Name = Text where not it.is_blank(), "can't be blank"

// How many of a ring's slots are set aside for a trial.
pub type Weight = Int where 1 <= it <= slot_count

pub data Share { name: Name, weight: Weight }

pub data ExclusiveSet { name: Name, trials: List<Share> }
  where trials.sum(share => share.weight) <= slot_count, "the weights add up to more than 100"

pub fn ExclusiveSet.lists(self, trial: Str) -> Bool {
  claim result == any share in @trials { share.name == trial }

  @trials.any(share => share.name == trial)
}

pub spec fn ExclusiveSet.lists_each_once(self) -> Bool {
  every a, share in @trials {
    every b in 0..a { @trials[b].name != share.name }
  }
}

// The weights of the trials that are listed before this one.
pub spec fn ExclusiveSet.weight_before(self, position: Int) -> Int {
  require 0 <= position <= @trials.size

  @trials[..position].sum(share => share.weight)
}

// Whether the set gives this slot to a trial that's at this percentage.
pub spec fn ExclusiveSet.gives(self, trial: Str, percent: Int, slot: Int) -> Bool {
  any position, share in @trials {
    share.name == trial and slots.is_among(slot, @weight_before(position), percent)
  }
}

// The position of the trial's set, if it has one, the seed of its ring, and its first slot.
pub data Place { set: Size?, seed: u64, first: Slot }

pub fn Place.is_in_set_with(self, other: Place) -> Bool { @set is not none and @set == other.set }

pub fn set_of(trial: Str, sets: [ExclusiveSet]) -> Size? {
  sets.find_where(set => set.lists(trial))
}

pub fn place_of(trial: Str, sets: [ExclusiveSet]) -> Place {
  position = set_of(trial, sets)
    else return Place { set: none, seed: slots.seed_for(trial), first: 0 }
  set = sets[position]
  Place { set: position, seed: slots.seed_for(set.name), first: set.first_slot(trial) }
}

// A trial's slots follow those of the trials that are listed before it.
fn ExclusiveSet.first_slot(self, trial: Str) -> Slot {
  position = @trials.find_where(share => share.name == trial) else panic("the set lists the trial")
  @trials[..position].sum(share => share.weight)
}

// What a trial's place means, in terms of its set's weights.
pub proof fn a_place_follows_the_weights(
  trial: Str,
  sets: [ExclusiveSet],
  position: Size,
  percent: Percent,
  slot: Slot,
) {
  require set_of(trial, sets) == position and sets[position].lists_each_once()

  spec set = sets[position]
  spec place = place_of(trial, sets)
  claim place.seed == slots.seed_for(set.name)
  claim set.gives(trial, percent, slot) == slots.is_among(slot, place.first, percent)

  if set.trials.find_where(share => share.name == trial) is some(at) {
    prove place.first == set.weight_before(at)
    prove every other, share in set.trials { (share.name == trial) == (other == at) }
  }
}
