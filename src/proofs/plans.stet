// Lemmas that tie the code's places and spans to the weights in a plan.
part of plans

proof fn a_start_gives_the_place(plan: Plan, trial: Size, ring: Name, first: Int) {
  require trial < plan.trials.size

  claim if places.starts_at(plan.trials[trial].name, plan.exclusive, ring, first) {
    plan.places[trial].ring == ring and plan.places[trial].first == first
  }
}
