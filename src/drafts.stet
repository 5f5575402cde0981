// A rollout plan as it's written, in JSON.
import json { Json }
import ./places { ExclusiveSet, Name, Place, place_of }
import ./seats { Carry }
import ./slots { Percent, Span }

pub type Stages = List<Name> where not it.is_empty(), "needs at least one stage"

// `old_percent` has no default, since leaving it out by mistake would hide who has the trial today.
pub data Trial { name: Name, old_percent: Percent, percents: List<Percent>, carry: Carry? = none }

pub Trial is Json { null_is_none = false }

// A plan that hasn't been checked yet. `Plan.new` does that.
pub data Draft { stages: Stages, trials: List<Trial>, exclusive: List<ExclusiveSet> = [] }

pub Draft is Json

// The slots that the trial fills at this stage, if it has this place.
pub fn Trial.span(self, place: Place, stage: Size) -> Span {
  require stage < @percents.size

  Span { first: place.first, size: @percents[stage] }
}

// Whether these are the places of the draft's trials, and no trial is listed twice in its sets.
pub spec fn is_placed(draft: Draft, trial_places: [Place]) -> Bool {
  trial_places.size == draft.trials.size
    and places.is_each_in_one_set(draft.exclusive)
    and (every set in draft.exclusive { set.lists_each_once() })
    and every at, trial in draft.trials {
      trial_places[at] == place_of(trial.name, draft.exclusive)
    }
}
