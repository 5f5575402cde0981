// Checks an edited plan against the plan in use, at the stage that testers have reached. A pair of
// positions holds one in the plan in use, and then one in the edited plan.
import ./plan_pairs
import ./plans { Plan }
import ./slots { Percent, Slot, Span }

// Which plan lacks the stage.
pub type MissingStage = in_use | edited

// What an edit mustn't do to a trial of the plan in use.
pub type Breach =
  | drops(trial: Text)
  | changes_old_percent(trial: Text, from: Percent, to: Percent)
  | reshuffles(trial: Text, stage: Text)

pub data Breaches { all: List<Breach> }

pub fn Breach.message(self) -> Text {
  match self {
    :drops(trial) => "the edit drops {trial}: list it at 0% to retire it"
    :changes_old_percent(trial, from, to) =>
      "the edit changes the old_percent of {trial} from {from} to {to}"
    :reshuffles(trial, stage) => "at the stage {stage}, the edit reshuffles {trial}"
  }
}

// Whether `check` accepts the edit at these stages.
pub spec fn is_accepted(in_use: Plan, edited: Plan, stage: (Size, Size)) -> Bool {
  stage.0 < in_use.stages.size
    and stage.1 < edited.stages.size
    and every trial in 0..in_use.trials.size { first_breach(in_use, edited, trial, stage) is none }
}

pub fn check(in_use: Plan, edited: Plan, stage_name: Str) {
  spec is_in_use = any name in in_use.stages { name == stage_name }
  spec is_in_edited = any name in edited.stages { name == stage_name }
  claim (fails MissingStage(:in_use)) == not is_in_use
  claim (fails MissingStage(:edited)) == (is_in_use and not is_in_edited)

  // **An edit is accepted just when no trial has a breach** at the stage of that name. Otherwise
  // they're all named.
  claim every a in 0..in_use.stages.size {
    every b in 0..edited.stages.size {
      if in_use.stages[a] == stage_name and edited.stages[b] == stage_name {
        succeeds == is_accepted(in_use, edited, (a, b))
          and if fails Breaches(refusal) { refusal.all == find_breaches(in_use, edited, (a, b)) }
      }
    }
  }

  reached = in_use.stages.find_where(name => name == stage_name) else fail MissingStage.in_use
  takes_over = edited.stages.find_where(name => name == stage_name) else fail MissingStage.edited
  breaches = find_breaches(in_use, edited, (reached, takes_over))
  if not breaches.is_empty() { fail Breaches { all: breaches } }
}

fn find_breaches(in_use: Plan, edited: Plan, stage: (Size, Size)) -> List<Breach> {
  require stage.0 < in_use.stages.size and stage.1 < edited.stages.size
  claim result.is_empty() == is_accepted(in_use, edited, stage)
  claim result == range_list(0, in_use.trials.size)
    .filter_map(trial => first_breach(in_use, edited, trial, stage))

  var breaches = List<Breach>()
  for trial in 0..in_use.trials.size {
    if first_breach(in_use, edited, trial, stage) is some(breach) { breaches.push(breach) }
  }

  breaches
}

fn first_breach(in_use: Plan, edited: Plan, trial: Size, stage: (Size, Size)) -> Breach? {
  require trial < in_use.trials.size
  require stage.0 < in_use.stages.size and stage.1 < edited.stages.size

  // **A trial gets the first breach that applies to it,** and otherwise none.
  spec live = in_use.trials[trial]
  claim if not any other in edited.trials { other.name == live.name } {
    if live.old_percent == 0 and live.percents[stage.0] == 0 {
      result is none
    } else {
      result == :drops(live.name)
    }
  }

  claim every at, other in edited.trials {
    if other.name == live.name {
      if other.old_percent != live.old_percent {
        result == :changes_old_percent(live.name, live.old_percent, other.old_percent)
      } else if is_reshuffled(in_use, edited, (trial, at), stage) {
        result == :reshuffles(live.name, in_use.stages[stage.0])
      } else {
        result is none
      }
    }
  }

  before = in_use.trials[trial]
  position = edited.trials.find_where(other => other.name == before.name) else {
    is_live = before.old_percent > 0 or before.percents[stage.0] > 0
    return if is_live { :drops(before.name) } else { none }
  }

  after = edited.trials[position]
  if before.old_percent != after.old_percent {
    return :changes_old_percent(before.name, before.old_percent, after.old_percent)
  }

  if is_reshuffled(in_use, edited, (trial, position), stage) {
    return :reshuffles(before.name, in_use.stages[stage.0])
  }

  none
}

fn is_reshuffled(in_use: Plan, edited: Plan, trial: (Size, Size), stage: (Size, Size)) -> Bool {
  require trial.0 < in_use.trials.size and trial.1 < edited.trials.size
  require stage.0 < in_use.stages.size and stage.1 < edited.stages.size
  claim result
    == (1 <= in_use.trials[trial.0].percents[stage.0] <= 99
      and 1 <= edited.trials[trial.1].percents[stage.1] <= 99
      and (in_use.ring_of(trial.0) != edited.ring_of(trial.1)
        or not plan_pairs.has_same_carries(in_use, edited, trial)
        or ((any slot: Slot {
          in_use.fills(slot, trial.0, stage.0) and not edited.fills(slot, trial.1, stage.1)
        })
          and any slot: Slot {
            edited.fills(slot, trial.1, stage.1) and not in_use.fills(slot, trial.0, stage.0)
          })))

  before = in_use.span_of(trial.0, stage.0)
  after = edited.span_of(trial.1, stage.1)

  // At 0% or 100%, a trial has the same testers on any ring.
  if before.size is 0 | 100 or after.size is 0 | 100 { return false }
  in_use.ring_of(trial.0) != edited.ring_of(trial.1)
    or not (before.covers(after) or after.covers(before))
    or loses_a_carry(in_use, edited, trial)
    or loses_a_carry(edited, in_use, (trial.1, trial.0))
}

// Whether some trial on the ring carries a slot there in one plan, and doesn't in the other.
fn loses_a_carry(from: Plan, to: Plan, trial: (Size, Size)) -> Bool {
  require trial.0 < from.trials.size and trial.1 < to.trials.size
  claim result == not plan_pairs.keeps_carries(from, to, trial)

  for carried in from.carried_on_ring(trial.0) {
    if not is_still_carried(from.trials[carried.trial].name, carried.span, to, trial.1) {
      return true
    }
  }

  false
}

fn is_still_carried(name: Str, span: Span, plan: Plan, trial: Size) -> Bool {
  require trial < plan.trials.size and span.size > 0
  claim result == every slot: Slot {
    if span.has(slot) {
      any at, carrier in plan.trials {
        carrier.name == name and plan.shares_a_ring(trial, at) and plan.carries(slot, at)
      }
    }
  }

  proof plans.a_name_has_one_trial(plan)
  prove span.has(span.first)
  for carried in plan.carried_on_ring(trial) {
    if plan.trials[carried.trial].name == name { return carried.span.covers(span) }
  }

  false
}

// **An edit to the stages' percentages alone is never refused.**
pub proof fn editing_percentages_is_accepted(in_use: Plan, edited: Plan, stage: (Size, Size)) {
  require stage.0 < in_use.stages.size and stage.1 < edited.stages.size
  require in_use.exclusive == edited.exclusive and in_use.trials.size == edited.trials.size
  require every at, trial in in_use.trials {
    edited.trials[at].name == trial.name
      and edited.trials[at].old_percent == trial.old_percent
      and edited.trials[at].carry == trial.carry
  }

  claim is_accepted(in_use, edited, stage)

  plans.a_name_has_one_trial(edited)
  prove every trial in 0..in_use.trials.size {
    first_breach(in_use, edited, trial, stage) is none
  } by {
    plan_pairs.the_same_carries_are_kept(in_use, edited, trial)
    plan_pairs.the_same_carries_are_kept(edited, in_use, trial)
  }
}

// After an accepted edit, a trial's slots only change the way that its percentage went. Unless it's
// at 0% or 100% in either plan, it also keeps its ring and the carries there.
pub proof fn the_slots_follow_the_percentage(
  in_use: Plan,
  edited: Plan,
  trial: (Size, Size),
  stage: (Size, Size),
) {
  require is_accepted(in_use, edited, stage)
  require trial.0 < in_use.trials.size and trial.1 < edited.trials.size
  require in_use.trials[trial.0].name == edited.trials[trial.1].name

  spec from = in_use.span_of(trial.0, stage.0)
  spec to = edited.span_of(trial.1, stage.1)
  claim every slot: Slot {
    if from.has(slot) and not to.has(slot) { to.size < from.size }
  }

  claim every slot: Slot {
    if to.has(slot) and not from.has(slot) { to.size > from.size }
  }

  claim if 1 <= from.size <= 99 and 1 <= to.size <= 99 {
    in_use.ring_of(trial.0) == edited.ring_of(trial.1)
      and plan_pairs.has_same_carries(in_use, edited, trial)
  }

  // So one span is empty or full, or they're on one ring and the larger covers the smaller.
  prove not is_reshuffled(in_use, edited, trial, stage)
}

pub proof fn every_old_percent_stays(in_use: Plan, edited: Plan, stage: (Size, Size)) {
  require is_accepted(in_use, edited, stage)

  claim every live in in_use.trials {
    every other in edited.trials {
      if other.name == live.name { other.old_percent == live.old_percent }
    }
  }
}
