// The mistakes that a draft can have. Each check comes just after the rule that it meets.
import ./drafts { Draft, Trial }
import ./places { ExclusiveSet, Name }
import ./slots

pub type Mistake =
  | repeated_stage(name: Text)
  | repeated_trial(name: Text)
  | wrong_percent_count(trial: Text)
  | repeated_set(name: Text)
  | unknown_trial(set: Text, trial: Text)
  | listed_twice(trial: Text)
  | borrowed_name(set: Text)
  | nothing_to_carry(trial: Text)
  | carry_above_weight(trial: Text)
  | too_much_carried(set: Text)

pub fn Mistake.message(self) -> Text {
  match self {
    :repeated_stage(name) => "two stages are named {name}"
    :repeated_trial(name) => "two trials are named {name}"
    :wrong_percent_count(trial) => "the trial {trial} needs one percentage for each stage"
    :repeated_set(name) => "two exclusive sets are named {name}"
    :unknown_trial(set, trial) => "the exclusive set {set} lists {trial}, which isn't a trial"
    :listed_twice(trial) => "{trial} is listed twice under exclusive, and can only be in one set"
    :borrowed_name(set) => "the exclusive set {set} has the name of a trial that isn't in it"
    :nothing_to_carry(trial) => "the trial {trial} has a carry, but its old_percent is 0"
    :carry_above_weight(trial) => "the trial {trial} has a carry that's above its weight"
    :too_much_carried(set) => "the carries in the exclusive set {set} add up to more than 99"
  }
}

// Whether the draft really has this mistake.
pub spec fn has_mistake(draft: Draft, mistake: Mistake) -> Bool {
  match mistake {
    :repeated_stage(name) => is_repeated(name, draft.stages)
    :repeated_trial(name) => is_repeated(name, draft.trials.map(trial => trial.name))
    :wrong_percent_count(name) => any trial in draft.trials {
      trial.name == name and trial.percents.size != draft.stages.size
    }
    :repeated_set(name) => is_repeated(name, draft.exclusive.map(set => set.name))
    :unknown_trial(name, trial) => not has_trial(draft, trial)
      and any set in draft.exclusive { set.name == name and set.lists(trial) }
    :listed_twice(trial) => is_listed_twice(trial, draft.exclusive)
    :borrowed_name(name) => has_trial(draft, name)
      and any set in draft.exclusive { set.name == name and not set.lists(name) }
    :nothing_to_carry(name) => any trial in draft.trials {
      trial.name == name and has_nothing_to_carry(trial)
    }
    :carry_above_weight(name) => any trial in draft.trials {
      trial.name == name and outgrows_its_weight(trial, draft.exclusive)
    }
    :too_much_carried(name) => any set in draft.exclusive {
      set.name == name and total_carry(set, draft.trials) > 99
    }
  }
}

pub spec fn has_no_mistake(draft: Draft) -> Bool {
  has_valid_trials(draft)
    and has_valid_sets(draft)
    and has_valid_carries(draft.trials, draft.exclusive)
}

// Fails with the draft's first mistake.
pub fn check(draft: Draft) {
  claim succeeds == has_no_mistake(draft)
  claim if fails mistake { has_mistake(draft, mistake) }
  claim if succeeds { places.is_each_in_one_set(draft.exclusive) }

  check_trials(draft)
  check_sets(draft)
  check_carries(draft)
}

pub spec fn has_valid_trials(draft: Draft) -> Bool {
  has_no_repeat(draft.stages)
    and has_no_repeat(draft.trials.map(trial => trial.name))
    and has_every_percent(draft.trials, draft.stages)
}

pub spec fn has_every_percent(trials: [Trial], stages: [Name]) -> Bool {
  every trial in trials { trial.percents.size == stages.size }
}

fn check_trials(draft: Draft) {
  claim succeeds == has_valid_trials(draft)
  claim if fails mistake { has_mistake(draft, mistake) }

  if first_repeat(draft.stages) is some(name) { fail Mistake.repeated_stage(name) }
  if first_repeat(draft.trials.map(trial => trial.name)) is some(name) {
    fail Mistake.repeated_trial(name)
  }

  for trial in draft.trials {
    if trial.percents.size != draft.stages.size { fail Mistake.wrong_percent_count(trial.name) }
  }
}

spec fn has_valid_sets(draft: Draft) -> Bool {
  has_no_repeat(draft.exclusive.map(set => set.name)) and every position, set in draft.exclusive {
    (set.lists(set.name) or not has_trial(draft, set.name))
      and set.lists_each_once()
      and every share in set.trials {
        has_trial(draft, share.name)
          and every earlier in 0..position { not draft.exclusive[earlier].lists(share.name) }
      }
  }
}

spec fn has_trial(draft: Draft, name: Str) -> Bool {
  any trial in draft.trials { trial.name == name }
}

spec fn is_listed_twice(trial: Str, sets: [ExclusiveSet]) -> Bool {
  any a, set in sets {
    is_repeated(trial, set.trials.map(share => share.name))
      or any b in 0..a { set.lists(trial) and sets[b].lists(trial) }
  }
}

fn check_sets(draft: Draft) {
  claim succeeds == has_valid_sets(draft)
  claim if fails mistake { has_mistake(draft, mistake) }
  claim if succeeds { places.is_each_in_one_set(draft.exclusive) }

  if first_repeat(draft.exclusive.map(set => set.name)) is some(name) {
    fail Mistake.repeated_set(name)
  }

  names = Set.of(draft.trials.map(trial => trial.name))

  // Without this step, the proof takes a long search.
  prove every name: Name { names.has(name) == has_trial(draft, name) }

  for position, set in draft.exclusive {
    // A name chooses a ring, so the set would be sharing one with that trial.
    if names.has(set.name) and not set.lists(set.name) { fail Mistake.borrowed_name(set.name) }
    if first_repeat(set.trials.map(share => share.name)) is some(name) {
      fail Mistake.listed_twice(name)
    }

    for share in set.trials {
      if places.set_of(share.name, draft.exclusive) != position {
        fail Mistake.listed_twice(share.name)
      }

      if not names.has(share.name) { fail Mistake.unknown_trial(set.name, share.name) }
    }
  }
}

pub spec fn has_valid_carries(trials: [Trial], sets: [ExclusiveSet]) -> Bool {
  (every trial in trials {
    not has_nothing_to_carry(trial) and not outgrows_its_weight(trial, sets)
  }) and every set in sets { total_carry(set, trials) <= 99 }
}

spec fn has_nothing_to_carry(trial: Trial) -> Bool {
  trial.carry is not none and trial.old_percent == 0
}

spec fn outgrows_its_weight(trial: Trial, sets: [ExclusiveSet]) -> Bool {
  trial.carry is some(carry) and any set in sets {
    any share in set.trials { share.name == trial.name and carry > share.weight }
  }
}

pub spec fn total_carry(set: ExclusiveSet, trials: [Trial]) -> Int {
  trials.sum(trial => if set.lists(trial.name) { trial.carry else 0 } else { 0 })
}

fn check_carries(draft: Draft) {
  claim succeeds == has_valid_carries(draft.trials, draft.exclusive)
  claim if fails mistake { has_mistake(draft, mistake) }

  carriers = draft.trials.filter(trial => trial.carry is not none)
  for trial in carriers {
    if trial.old_percent == 0 { fail Mistake.nothing_to_carry(trial.name) }
    for set in draft.exclusive {
      if set.trials.any(share => share.name == trial.name and share.weight < (trial.carry else 0)) {
        fail Mistake.carry_above_weight(trial.name)
      }
    }
  }

  // A tester who has none of a set's carried trials needs a slot to sit in.
  for set in draft.exclusive {
    total = carriers.sum(trial => if set.lists(trial.name) { trial.carry else 0 } else { 0 })
    if total >= slots.slot_count { fail Mistake.too_much_carried(set.name) }
  }
}

pub spec fn has_no_repeat(names: [Name]) -> Bool {
  every a in 0..names.size {
    every b in 0..a { names[a] != names[b] }
  }
}

spec fn is_repeated(name: Str, names: [Name]) -> Bool {
  any a in 0..names.size {
    any b in 0..a { names[a] == name and names[b] == name }
  }
}

fn first_repeat(names: [Name]) -> Name? {
  claim (result is none) == has_no_repeat(names)
  claim if result is some(name) { is_repeated(name, names) }

  var seen = Set<Name>()
  for at, name in names {
    invariant every other: Name {
      seen.has(other) == any earlier in 0..at { names[earlier] == other }
    }

    if seen.has(name) { return name }
    seen.add(name)
  }

  none
}
