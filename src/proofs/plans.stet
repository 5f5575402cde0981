// Lemmas about a checked plan's names, places and carried slots.
part of plans

pub proof fn a_name_has_one_trial(plan: Plan) {
  claim every a, first in plan.trials {
    every b, second in plan.trials {
      if first.name == second.name { a == b }
    }
  }
}

pub proof fn a_start_gives_the_place(
  plan: Plan,
  trial: Size,
  stage: Size,
  ring: places.Name,
  first: Int,
) {
  require trial < plan.trials.size and stage < plan.stages.size

  claim if places.starts_at(plan.trials[trial].name, plan.exclusive, ring, first) {
    plan.ring_of(trial) == ring and plan.span_of(trial, stage).first == first
  }
}

proof fn a_carry_follows_the_weights(plan: Plan, carried: Carried) {
  require carries.is_carry(carried, plan.trials, plan.places)

  claim every slot: Slot { carried.span.has(slot) == plan.carries(slot, carried.trial) } by {
    if plan.places[carried.trial].set is some(position) {
      places.a_place_follows_the_weights(
        plan.trials[carried.trial].name,
        plan.exclusive,
        position,
        carried.span.size,
        slot,
      )
    }
  }
}

pub proof fn a_trial_fills_its_carried_slots_first(
  plan: Plan,
  slot: Slot,
  trial: Size,
  stage: Size,
) {
  require trial < plan.trials.size and stage < plan.stages.size

  spec percent = plan.trials[trial].percents[stage]
  claim if plan.trials[trial].carry is some(carry) {
    (if percent <= carry and plan.fills(slot, trial, stage) { plan.carries(slot, trial) })
      and if percent >= carry and plan.carries(slot, trial) { plan.fills(slot, trial, stage) }
  }
}

pub proof fn a_slot_has_one_carrier(plan: Plan, slot: Slot, trial: Size) {
  require trial < plan.trials.size

  claim every other in 0..plan.trials.size {
    if plan.shares_a_ring(trial, other)
        and plan.carries(slot, trial)
        and plan.carries(slot, other) {
      other == trial
    }
  }

  spec ring = plan.carried_on_ring(trial)
  prove every a in 0..ring.size {
    every b in 0..a { not (ring[a].span.has(slot) and ring[b].span.has(slot)) }
  }
}

pub proof fn a_carry_has_a_slot(plan: Plan) {
  claim every at, trial in plan.trials {
    if trial.carry is not none {
      any slot: Slot { plan.carries(slot, at) }
    }
  } by {
    if trial.carry is some(size) {
      a_carry_follows_the_weights(plan, Carried {
        trial: at,
        span: Span { first: plan.places[at].first, size },
      })
    }
  }
}
