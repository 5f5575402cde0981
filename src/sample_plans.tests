// How every test builds a plan.
import ./drafts { Draft, Stages, Trial }
import ./places { ExclusiveSet, Name, Share, Weight }
import ./plans { Plan }
import ./seats { Carry }
import ./slots { Percent }

pub fn trial(
  name: Name,
  old_percent: Percent,
  percents: List<Percent>,
  carry: Carry? = none,
) -> Trial {
  Trial { name, old_percent, percents, carry }
}

// A trial for a plan of one stage. The old module gave it out, so it may have a carry.
pub fn carrier(name: Name, carry: Carry?, percent: Percent = 0) -> Trial {
  trial(name, 10, [percent], carry)
}

pub fn set(name: Name, weights: [(Name, Weight)]) -> ExclusiveSet {
  ExclusiveSet { name, trials: weights.map(((member, weight)) => Share { name: member, weight }) }
}

// Fails as `Plan.new` does.
pub fn plan_of(
  trials: List<Trial>,
  exclusive: List<ExclusiveSet> = [],
  stages: Stages = ["pilot"],
) -> Plan {
  Plan(Draft { stages, trials, exclusive })
}
