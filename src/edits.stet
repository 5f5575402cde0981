// Checks an edited plan against the plan in use, at the stage that testers have reached. A pair of
// positions holds one in the plan in use, and then one in the edited plan.
import ./plans { Plan }
import ./slots { Percent }

// Which plan lacks the stage.
pub type MissingStage = in_use | edited

// What an edit mustn't do to a trial of the plan in use.
pub type Breach =
  | drops(trial: Text)
  | changes_old_percent(trial: Text, from: Percent, to: Percent)
  | reshuffles(trial: Text, stage: Text)

pub data Breaches { all: List<Breach> }

pub fn Breach.message(self) -> Text {
  match self {
    :drops(trial) => "the edit drops {trial}: list it at 0% to retire it"
    :changes_old_percent(trial, from, to) =>
      "the edit changes the old_percent of {trial} from {from} to {to}"
    :reshuffles(trial, stage) => "at the stage {stage}, the edit reshuffles {trial}"
  }
}

pub fn check(in_use: Plan, edited: Plan, stage_name: Str) {
  reached = in_use.stages.find_where(name => name == stage_name) else fail MissingStage.in_use
  takes_over = edited.stages.find_where(name => name == stage_name) else fail MissingStage.edited
  breaches = find_breaches(in_use, edited, (reached, takes_over))
  if not breaches.is_empty() { fail Breaches { all: breaches } }
}

fn find_breaches(in_use: Plan, edited: Plan, stage: (Size, Size)) -> List<Breach> {
  require stage.0 < in_use.stages.size and stage.1 < edited.stages.size

  var breaches = List<Breach>()
  for trial in 0..in_use.trials.size {
    if first_breach(in_use, edited, trial, stage) is some(breach) { breaches.push(breach) }
  }

  breaches
}

fn first_breach(in_use: Plan, edited: Plan, trial: Size, stage: (Size, Size)) -> Breach? {
  require trial < in_use.trials.size
  require stage.0 < in_use.stages.size and stage.1 < edited.stages.size

  before = in_use.trials[trial]
  position = edited.trials.find_where(other => other.name == before.name) else {
    is_live = before.old_percent > 0 or before.percents[stage.0] > 0
    return if is_live { :drops(before.name) } else { none }
  }

  after = edited.trials[position]
  if before.old_percent != after.old_percent {
    return :changes_old_percent(before.name, before.old_percent, after.old_percent)
  }

  if is_reshuffled(in_use, edited, (trial, position), stage) {
    return :reshuffles(before.name, in_use.stages[stage.0])
  }

  none
}

fn is_reshuffled(in_use: Plan, edited: Plan, trial: (Size, Size), stage: (Size, Size)) -> Bool {
  require trial.0 < in_use.trials.size and trial.1 < edited.trials.size
  require stage.0 < in_use.stages.size and stage.1 < edited.stages.size

  before = in_use.span_of(trial.0, stage.0)
  after = edited.span_of(trial.1, stage.1)

  // At 0% or 100%, a trial has the same testers on any ring.
  if before.size is 0 | 100 or after.size is 0 | 100 { return false }
  in_use.ring_of(trial.0) != edited.ring_of(trial.1)
    or not (before.covers(after) or after.covers(before))
}
