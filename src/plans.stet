// A rollout plan that has been checked, and the slots that each of its trials fills and carries.
part proofs/plans

import json
import ./carries
import ./drafts { Draft, Stages, Trial }
import ./mistakes { Mistake }
import ./overlaps { Overlap }
import ./places { ExclusiveSet, Place, place_of }
import ./seats { Carried }
import ./slots { Slot, Span }

// A draft that has been checked. Other modules name its trials and stages by their positions.
pub type Plan {
  pub readonly stages: Stages,
  pub readonly trials: List<Trial>,
  pub readonly exclusive: List<ExclusiveSet>,
  places: List<Place>,
  carried: List<List<Carried>>,  // for each trial, what's carried on its ring
}
  claim @places.size == @trials.size and @carried.size == @trials.size
  claim mistakes.has_no_repeat(@stages) and mistakes.has_no_repeat(@trials.map(trial => trial.name))
  claim mistakes.has_every_percent(@trials, @stages)
  claim every at, trial in @trials { @places[at] == place_of(trial.name, @exclusive) }
  claim places.is_each_in_one_set(@exclusive)
  claim every set in @exclusive { set.lists_each_once() }
  claim overlaps.are_rivals_apart(@trials, @places, @stages.size)
  claim every at, ring in @carried {
    seats.fit_one_ring(ring) and carries.is_carried_on_ring(ring, at, @trials, @places)
  }

pub fn parse(source: [u8]) -> Plan { Plan(json.decode_strict<Draft>(source)) }

pub fn Plan.new(draft: Draft) -> Plan {
  // **Every valid plan is accepted,** and no other.
  claim succeeds == (mistakes.has_no_mistake(draft) and overlaps.has_no_overlap(draft))

  // **The overlap that a refusal names is real.**
  claim if fails Overlap(overlap) { overlaps.has_overlap(draft, overlap) }

  // **A mistake is reported just when there is one,** and it's one that the draft has.
  claim (fails Mistake(_)) == not mistakes.has_no_mistake(draft)
  claim if fails Mistake(mistake) { mistakes.has_mistake(draft, mistake) }

  claim if succeeds {
    result.stages == draft.stages
      and result.trials == draft.trials
      and result.exclusive == draft.exclusive
  }

  mistakes.check(draft)
  trial_places = draft.trials.map(trial => place_of(trial.name, draft.exclusive))
  overlaps.check(draft, trial_places)
  carried = carries.carried_by_ring(draft, trial_places)
  Plan {
    stages: draft.stages,
    trials: draft.trials,
    exclusive: draft.exclusive,
    places: trial_places,
    carried,
  }
}

// The name of the trial's ring.
pub fn Plan.ring_of(self, trial: Size) -> Str {
  require trial < @trials.size

  spec name = @trials[trial].name
  claim if not any set in @exclusive { set.lists(name) } { result == name }
  claim every set in @exclusive {
    if set.lists(name) { result == set.name }
  }

  @places[trial].ring
}

pub fn Plan.usual_slot(self, checksum: i32, trial: Size) -> Slot {
  require trial < @trials.size
  claim result == slots.slot_of(checksum, slots.seed_for(@ring_of(trial)))

  slots.slot_of(checksum, @places[trial].seed)
}

// Whether the plan, as it's written, gives this slot of the trial's ring to the trial.
pub spec fn Plan.fills(self, slot: Slot, trial: Size, stage: Size) -> Bool {
  require trial < @trials.size and stage < @stages.size

  name = @trials[trial].name
  percent = @trials[trial].percents[stage]
  if any set in @exclusive { set.lists(name) } {
    any set in @exclusive { set.gives(name, percent, slot) }
  } else {
    slot < percent
  }
}

// The slots that the trial fills on its ring at this stage.
pub fn Plan.span_of(self, trial: Size, stage: Size) -> Span {
  require trial < @trials.size and stage < @stages.size
  claim result.size == @trials[trial].percents[stage]
  claim every slot: Slot { result.has(slot) == @fills(slot, trial, stage) } by {
    if @places[trial].set is some(position) {
      places.a_place_follows_the_weights(
        @trials[trial].name,
        @exclusive,
        position,
        @trials[trial].percents[stage],
        slot,
      )
    }
  }

  @trials[trial].span(@places[trial], stage)
}

// Whether the trial fills the usual slot of a tester with this checksum.
pub fn Plan.selects(self, checksum: i32, trial: Size, stage: Size) -> Bool {
  require trial < @trials.size and stage < @stages.size

  // **A trial at N% picks the testers in N slots.** By itself, it has the first N on the ring of
  // its own name. In a set, it has N on the set's ring, after the weights that are listed before
  // it.
  spec name = @trials[trial].name
  spec percent = @trials[trial].percents[stage]
  claim if not any set in @exclusive { set.lists(name) } {
    result == (slots.slot_of(checksum, slots.seed_for(name)) < percent)
  }

  claim every set in @exclusive {
    if set.lists(name) {
      result == set.gives(name, percent, slots.slot_of(checksum, slots.seed_for(set.name)))
    }
  }

  @span_of(trial, stage).has(@usual_slot(checksum, trial))
}

pub fn Plan.are_exclusive(self, a: Size, b: Size) -> Bool {
  require a < @trials.size and b < @trials.size
  claim result
    == (a != b
      and any set in @exclusive { set.lists(@trials[a].name) and set.lists(@trials[b].name) })

  a != b and @places[a].is_in_set_with(@places[b])
}

pub spec fn Plan.shares_a_ring(self, a: Size, b: Size) -> Bool {
  require a < @trials.size and b < @trials.size

  a == b or any set in @exclusive { set.lists(@trials[a].name) and set.lists(@trials[b].name) }
}

pub spec fn Plan.runs_both(self, a: Size, b: Size, stage: Size) -> Bool {
  require a < @trials.size and b < @trials.size and stage < @stages.size

  @trials[a].percents[stage] > 0 and @trials[b].percents[stage] > 0
}

// Whether some stage has both trials above 0%.
pub spec fn Plan.runs_both_at_once(self, a: Size, b: Size) -> Bool {
  require a < @trials.size and b < @trials.size

  any stage in 0..@stages.size { @runs_both(a, b, stage) }
}

// The first stage at which both trials are above 0%.
pub fn Plan.first_stage_with_both(self, a: Size, b: Size) -> Size? {
  require a < @trials.size and b < @trials.size
  claim (result is not none) == @runs_both_at_once(a, b)
  claim if result is some(first) {
    first < @stages.size
      and @runs_both(a, b, first)
      and every earlier in 0..first { not @runs_both(a, b, earlier) }
  }

  for stage in 0..@stages.size {
    if @trials[a].percents[stage] > 0 and @trials[b].percents[stage] > 0 { return stage }
  }

  none
}

pub spec fn Plan.has_a_carry_on_ring(self, trial: Size) -> Bool {
  require trial < @trials.size

  any at, other in @trials { @shares_a_ring(trial, at) and other.carry is not none }
}

// Whether the plan, as it's written, has the trial carry this slot of its ring.
pub spec fn Plan.carries(self, slot: Slot, trial: Size) -> Bool {
  require trial < @trials.size

  name = @trials[trial].name
  carry = @trials[trial].carry else return false
  if any set in @exclusive { set.lists(name) } {
    any set in @exclusive { set.gives(name, carry, slot) }
  } else {
    slot < carry
  }
}

// The slots that trials carry on this trial's ring, in rising order.
pub fn Plan.carried_on_ring(self, trial: Size) -> [Carried] {
  require trial < @trials.size
  claim seats.fit_one_ring(result)
  claim every carried in result {
    carried.trial < @trials.size
      and @shares_a_ring(trial, carried.trial)
      and @trials[carried.trial].carry is not none
      and every slot: Slot { carried.span.has(slot) == @carries(slot, carried.trial) }
  } by {
    a_carry_follows_the_weights(self, carried)
  }

  claim every other, details in @trials {
    if details.carry is not none and @shares_a_ring(trial, other) {
      any carried in result { carried.trial == other }
    }
  }

  @carried[trial]
}
