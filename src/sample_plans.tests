// How every test builds a plan.
import ./places { ExclusiveSet, Name, Share, Weight }
import ./plans { Trial }
import ./seats { Carry }
import ./slots { Percent }

pub fn trial(
  name: Name,
  old_percent: Percent,
  percents: List<Percent>,
  carry: Carry? = none,
) -> Trial {
  Trial { name, old_percent, percents, carry }
}

pub fn set(name: Name, weights: [(Name, Weight)]) -> ExclusiveSet {
  ExclusiveSet { name, trials: weights.map(((member, weight)) => Share { name: member, weight }) }
}
