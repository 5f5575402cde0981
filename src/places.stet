// Where each trial's slots are. Mutually exclusive trials share a ring, which their weights divide
// up, and any other trial has a ring to itself. No percentage goes into a trial's place, which is
// why changing one reshuffles nobody.
import ./slots { Slot, slot_count }

pub type Name = Text where not it.is_blank(), "can't be blank"

// How many of a ring's slots are set aside for a trial.
pub type Weight = Int where 1 <= it <= slot_count

pub data Share { name: Name, weight: Weight }

pub data ExclusiveSet { name: Name, trials: List<Share> }
  where trials.sum(share => share.weight) <= slot_count, "the weights add up to more than 100"

pub fn ExclusiveSet.lists(self, trial: Str) -> Bool {
  claim result == any share in @trials { share.name == trial }

  @trials.any(share => share.name == trial)
}

// The position of the trial's set, if it has one, the seed of its ring, and its first slot.
pub data Place { set: Size?, seed: u64, first: Slot }

pub fn Place.is_in_set_with(self, other: Place) -> Bool { @set is not none and @set == other.set }

pub fn set_of(trial: Str, sets: [ExclusiveSet]) -> Size? {
  sets.find_where(set => set.lists(trial))
}

pub fn place_of(trial: Str, sets: [ExclusiveSet]) -> Place {
  position = set_of(trial, sets)
    else return Place { set: none, seed: slots.seed_for(trial), first: 0 }
  set = sets[position]
  Place { set: position, seed: slots.seed_for(set.name), first: set.first_slot(trial) }
}

// A trial's slots follow those of the trials that are listed before it.
fn ExclusiveSet.first_slot(self, trial: Str) -> Slot {
  position = @trials.find_where(share => share.name == trial) else panic("the set lists the trial")
  @trials[..position].sum(share => share.weight)
}
