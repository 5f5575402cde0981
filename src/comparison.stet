// Compares each stage of a rollout with the one before it, and the first with the old module.
import ./rollouts { Rollout }

pub type Change = joins | leaves

fn had_before(rollout: Rollout, tester: Size, trial: Size, stage: Size) -> Bool {
  if stage == 0 { rollout.had(tester, trial) } else { rollout.has(tester, trial, stage - 1) }
}

pub fn change(rollout: Rollout, tester: Size, trial: Size, stage: Size) -> Change? {
  match (had_before(rollout, tester, trial, stage), rollout.has(tester, trial, stage)) {
    (false, true) => :joins
    (true, false) => :leaves
    else => none
  }
}
