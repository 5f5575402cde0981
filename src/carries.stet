// Works out which slots are carried on each trial's ring, and by which trials.
part proofs/carries

import ./drafts { Draft, Trial }
import ./mistakes
import ./places { ExclusiveSet, Place }
import ./seats { Carried }
import ./slots { Span }

// Whether these are just the carries of the trial and of the others in its set.
pub spec fn is_carried_on_ring(
  ring: [Carried],
  trial: Size,
  trials: [Trial],
  trial_places: [Place],
) -> Bool {
  require trial < trials.size and trial_places.size == trials.size

  (every carried in ring {
    is_carry(carried, trials, trial_places) and are_on_one_ring(trial, carried.trial, trial_places)
  })
    and every other in 0..trials.size {
      if trials[other].carry is not none and are_on_one_ring(trial, other, trial_places) {
        any carried in ring { carried.trial == other }
      }
    }
}

pub spec fn is_carry(carried: Carried, trials: [Trial], trial_places: [Place]) -> Bool {
  require trial_places.size == trials.size

  carried.trial < trials.size
    and trials[carried.trial].carry is some(size)
    and carried.span.size == size
    and carried.span.first == trial_places[carried.trial].first
}

// For each trial, the carries on its ring, in rising order.
pub fn carried_by_ring(draft: Draft, trial_places: [Place]) -> List<List<Carried>> {
  require trial_places.size == draft.trials.size
  proved require drafts.is_placed(draft, trial_places)
    and mistakes.has_valid_carries(draft.trials, draft.exclusive)
  proved require mistakes.has_no_repeat(draft.trials.map(trial => trial.name))
  claim result.size == draft.trials.size
  claim every at, ring in result {
    seats.fit_one_ring(ring) and is_carried_on_ring(ring, at, draft.trials, trial_places)
  }

  carries = all_carries(draft, trial_places)
  List.filled_by(draft.trials.size, trial => {
    ring = carries
      .filter(carried => are_on_one_ring(trial, carried.trial, trial_places))
      .sorted_by(carried => carried.span.first)
    proof a_rings_carries_fit(ring, trial, carries, draft, trial_places)
    ring
  })
}

fn all_carries(draft: Draft, trial_places: [Place]) -> List<Carried> {
  require trial_places.size == draft.trials.size
  claim are_all_carries(result, draft, trial_places)

  var carries = List<Carried>()
  for at, trial in draft.trials {
    size = trial.carry else continue
    carries.push(Carried { trial: at, span: Span { first: trial_places[at].first, size } })
  }

  carries
}

fn are_on_one_ring(a: Size, b: Size, trial_places: [Place]) -> Bool {
  require a < trial_places.size and b < trial_places.size

  a == b or trial_places[a].is_in_set_with(trial_places[b])
}
