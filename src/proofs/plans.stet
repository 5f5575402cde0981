// Lemmas that tie the code's places and spans to the weights in a plan.
part of plans

pub proof fn a_start_gives_the_place(plan: Plan, trial: Size, stage: Size, ring: Name, first: Int) {
  require trial < plan.trials.size and stage < plan.stages.size

  claim if places.starts_at(plan.trials[trial].name, plan.exclusive, ring, first) {
    plan.ring_of(trial) == ring and plan.span_of(trial, stage).first == first
  }
}
