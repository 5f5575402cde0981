// Compares each stage of a rollout with the one before it, and the first with the old module.
import ./rollouts { Rollout }

pub type Change = joins | leaves

fn had_before(rollout: Rollout, tester: Size, trial: Size, stage: Size) -> Bool {
  if stage == 0 { rollout.had(tester, trial) } else { rollout.has(tester, trial, stage - 1) }
}

pub fn change(rollout: Rollout, tester: Size, trial: Size, stage: Size) -> Change? {
  require tester < rollout.testers().size
  require trial < rollout.plan().trials.size and stage < rollout.plan().stages.size
  claim never panics

  // **A change is reported just when it happens,** and in the right direction.
  spec was_in = if stage > 0 {
    rollout.has(tester, trial, stage - 1)
  } else {
    rollout.had(tester, trial)
  }

  spec is_in = rollout.has(tester, trial, stage)
  claim (result == :joins) == (is_in and not was_in)
  claim (result == :leaves) == (was_in and not is_in)

  // What must never happen, whatever the rule above says.
  claim if rollout.testers()[tester].status == :protected { result is none }
  claim if rollout.testers()[tester].status == :staff {
    if rollout.plan().trials[trial].percents[stage] == 0 {
      result != :joins
    } else {
      result != :leaves
    }
  }

  claim if result == :leaves and stage > 0 {
    rollout.plan().trials[trial].percents[stage] < rollout.plan().trials[trial].percents[stage - 1]
  }

  match (had_before(rollout, tester, trial, stage), rollout.has(tester, trial, stage)) {
    (false, true) => :joins
    (true, false) => :leaves
    else => none
  }
}

// How many testers are in a trial at one stage, how many have just joined or left it, and how many
// need an exception.
pub data Tally { members: Int, joined: Int, left: Int, exceptions: Int }

pub fn tally(rollout: Rollout, trial: Size, stage: Size) -> Tally {
  require trial < rollout.plan().trials.size and stage < rollout.plan().stages.size

  // **Each figure counts just the testers that it's about.**
  spec testers = range_list(0, rollout.testers().size)
  claim result.members == testers.count(tester => rollout.has(tester, trial, stage))
  claim result.joined == testers.count(tester => change(rollout, tester, trial, stage) == :joins)
  claim result.left == testers.count(tester => change(rollout, tester, trial, stage) == :leaves)
  claim result.exceptions
    == testers.count(tester => rollout.exception(tester, trial, stage) is not none)

  // The figures add up: nobody comes or goes without being counted.
  claim result.members - result.joined + result.left == testers.count(tester => if stage > 0 {
    rollout.has(tester, trial, stage - 1)
  } else {
    rollout.had(tester, trial)
  })

  Tally {
    members: count_testers(rollout, tester => rollout.has(tester, trial, stage)),
    joined: count_testers(rollout, tester => change(rollout, tester, trial, stage) == :joins),
    left: count_testers(rollout, tester => change(rollout, tester, trial, stage) == :leaves),
    exceptions: count_testers(
      rollout,
      tester => rollout.exception(tester, trial, stage) is not none,
    ),
  }
}

pub fn old_size(rollout: Rollout, trial: Size) -> Int {
  require trial < rollout.plan().trials.size
  claim result == range_list(0, rollout.testers().size).count(tester => rollout.had(tester, trial))

  count_testers(rollout, tester => rollout.had(tester, trial))
}

pub fn count_seated(rollout: Rollout, trial: Size) -> Int {
  require trial < rollout.plan().trials.size
  claim result
    == range_list(0, rollout.testers().size).count(tester => rollout.is_seated(tester, trial))

  count_testers(rollout, tester => rollout.is_seated(tester, trial))
}

// How many testers join or leave at least one trial at this stage.
pub fn count_changed(rollout: Rollout, stage: Size) -> Int {
  require stage < rollout.plan().stages.size

  // **A tester is counted once, however many of their trials change.**
  claim result
    == range_list(0, rollout.testers().size).count(tester => changes_groups(rollout, tester, stage))

  count_testers(rollout, tester => changes_groups(rollout, tester, stage))
}

fn changes_groups(rollout: Rollout, tester: Size, stage: Size) -> Bool {
  require tester < rollout.testers().size and stage < rollout.plan().stages.size
  claim result == any trial in 0..rollout.plan().trials.size {
    change(rollout, tester, trial, stage) is not none
  }

  for trial in 0..rollout.plan().trials.size {
    if change(rollout, tester, trial, stage) is not none { return true }
  }

  false
}

fn count_testers(rollout: Rollout, matches: fn(Size) -> Bool) -> Int {
  claim result == range_list(0, rollout.testers().size).count(tester => matches(tester))

  var count = 0
  for tester in 0..rollout.testers().size {
    invariant count == range_list(0, tester).count(earlier => matches(earlier))

    if matches(tester) { count += 1 }
  }

  count
}
