// A rollout plan: its stages, its trials, and the slots that each trial fills at each stage.
import json { Json }
import ./slots { Percent, Slot, Span }

pub type Name = Text where not it.is_blank(), "can't be blank"
pub type Stages = List<Name> where not it.is_empty(), "needs at least one stage"

// `old_percent` has no default, since leaving it out by mistake would hide who has the trial today.
pub data Trial { name: Name, old_percent: Percent, percents: List<Percent> }

// A plan as it's written, before it's checked.
pub data Draft { stages: Stages, trials: List<Trial> }

pub Draft is Json

// Where a trial's slots are: the seed of their ring, and the first of them. No percentage goes into
// this, which is why changing one reshuffles nobody.
pub data Place { seed: u64, first: Slot }

// A draft that has been checked. Other modules name its trials and stages by their positions.
pub type Plan {
  pub readonly stages: Stages,
  pub readonly trials: List<Trial>,
  pub readonly places: List<Place>,
}
  claim @places.size == @trials.size
  claim every trial in @trials { trial.percents.size == @stages.size }

pub type Mistake =
  | repeated_stage(name: Text)
  | repeated_trial(name: Text)
  | wrong_percent_count(trial: Text)

pub fn Mistake.message(self) -> Text {
  match self {
    :repeated_stage(name) => "two stages are named {name}"
    :repeated_trial(name) => "two trials are named {name}"
    :wrong_percent_count(trial) => "the trial {trial} needs one percentage for each stage"
  }
}

pub fn parse(source: [u8]) -> Plan { Plan(json.decode_strict<Draft>(source)) }

pub fn Plan.new(draft: Draft) -> Plan {
  claim if succeeds {
    result.stages == draft.stages and result.trials == draft.trials
  }

  if first_repeat(draft.stages) is some(name) { fail Mistake.repeated_stage(name) }
  if first_repeat(draft.trials.map(trial => trial.name)) is some(name) {
    fail Mistake.repeated_trial(name)
  }

  for trial in draft.trials {
    if trial.percents.size != draft.stages.size { fail Mistake.wrong_percent_count(trial.name) }
  }

  places = draft.trials.map(trial => Place { seed: slots.seed_for(trial.name), first: 0 })
  Plan { stages: draft.stages, trials: draft.trials, places }
}

fn first_repeat(names: [Name]) -> Name? {
  var seen = Set<Name>()
  for name in names {
    if seen.has(name) { return name }
    seen.add(name)
  }

  none
}

pub fn Plan.percent(self, trial: Size, stage: Size) -> Percent {
  require trial < @trials.size and stage < @stages.size

  @trials[trial].percents[stage]
}

fn Plan.span(self, trial: Size, stage: Size) -> Span {
  Span { first: @places[trial].first, size: @percent(trial, stage) }
}

// Whether the slots put a tester with this checksum in the trial.
pub fn Plan.selects(self, checksum: i32, trial: Size, stage: Size) -> Bool {
  require trial < @trials.size and stage < @stages.size

  @span(trial, stage).has(slots.slot_of(checksum, @places[trial].seed))
}
