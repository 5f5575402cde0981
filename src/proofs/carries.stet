// Lemmas that tie the code's lists of carried slots to the carries and weights in a draft.
part of carries

// Whether these are the carries of all the draft's trials, in order.
spec fn are_all_carries(carries: [Carried], draft: Draft, trial_places: [Place]) -> Bool {
  require trial_places.size == draft.trials.size

  (every a, carried in carries {
    is_carry(carried, draft.trials, trial_places)
      and every b in 0..a { carries[b].trial < carried.trial }
  })
    and (every other in 0..draft.trials.size {
      if draft.trials[other].carry is not none {
        any carried in carries { carried.trial == other }
      }
    })
    and every set in draft.exclusive {
      carries.sum(carried => size_in_set(carried, set, draft.trials))
        == mistakes.total_carry(set, draft.trials)
    }
}

spec fn size_in_set(carried: Carried, set: ExclusiveSet, trials: [Trial]) -> Int {
  if carried.trial < trials.size and set.lists(trials[carried.trial].name) {
    carried.span.size
  } else {
    0
  }
}

proof fn a_rings_carries_fit(
  ring: [Carried],
  trial: Size,
  carries: [Carried],
  draft: Draft,
  trial_places: [Place],
) {
  require trial < draft.trials.size and drafts.is_placed(draft, trial_places)
  require mistakes.has_no_repeat(draft.trials.map(other => other.name))
  require mistakes.has_valid_carries(draft.trials, draft.exclusive)
  require are_all_carries(carries, draft, trial_places)
  require is_permutation(
    ring,
    carries.filter(carried => are_on_one_ring(trial, carried.trial, trial_places)),
  )
  require every a in 0..ring.size {
    every b in 0..a { ring[b].span.first <= ring[a].span.first }
  }

  claim is_carried_on_ring(ring, trial, draft.trials, trial_places)
  claim seats.fit_one_ring(ring)

  spec found = carries.filter(carried => are_on_one_ring(trial, carried.trial, trial_places))
  prove is_carried_on_ring(ring, trial, draft.trials, trial_places)
  prove found.all_distinct(carried => carried.trial)
  prove ring.all_distinct(carried => carried.trial)
  prove every a in 0..ring.size {
    every b in 0..a { ring[b].span.first + ring[b].span.size <= ring[a].span.first }
  } by {
    carries_are_apart(ring[a], ring[b], draft, trial_places)
  }

  prove every carried in ring { carried.span.first + carried.span.size <= 100 } by {
    carries_are_apart(carried, carried, draft, trial_places)
  }

  if trial_places[trial].set is some(position) {
    spec set = draft.exclusive[position]
    permutation_sum(ring, found, carried => carried.span.size)
    filter_sum(
      carries,
      carried => are_on_one_ring(trial, carried.trial, trial_places),
      carried => carried.span.size,
    )
    prove found.sum(carried => carried.span.size)
      == carries.sum(carried => size_in_set(carried, set, draft.trials))
  } else {
    prove ring.size <= 1
  }
}

// A carry is at most its trial's weight, so it ends before the next trial starts.
proof fn carries_are_apart(a: Carried, b: Carried, draft: Draft, trial_places: [Place]) {
  require drafts.is_placed(draft, trial_places)
    and mistakes.has_valid_carries(draft.trials, draft.exclusive)
  require mistakes.has_no_repeat(draft.trials.map(trial => trial.name))
  require is_carry(a, draft.trials, trial_places) and is_carry(b, draft.trials, trial_places)

  claim a.span.first + a.span.size <= 100
  claim if a.trial != b.trial and trial_places[a.trial].is_in_set_with(trial_places[b.trial]) {
    a.span.first + a.span.size <= b.span.first or b.span.first + b.span.size <= a.span.first
  }

  if trial_places[a.trial].set is some(position) {
    spec set = draft.exclusive[position]

    // Each share ends before any later one starts, and none wraps round the ring.
    prove every at, share in set.trials {
      every later in at + 1..=set.trials.size {
        set.weight_before(at) + share.weight <= set.weight_before(later) <= 100
      }
    }

    a_carry_is_within_its_share(a, draft, trial_places, position)
    if trial_places[b.trial].set == position {
      a_carry_is_within_its_share(b, draft, trial_places, position)
    }
  }
}

proof fn a_carry_is_within_its_share(
  carried: Carried,
  draft: Draft,
  trial_places: [Place],
  position: Size,
) {
  require drafts.is_placed(draft, trial_places)
    and mistakes.has_valid_carries(draft.trials, draft.exclusive)
  require is_carry(carried, draft.trials, trial_places)
    and trial_places[carried.trial].set == position

  claim position < draft.exclusive.size and any at, share in draft.exclusive[position].trials {
    share.name == draft.trials[carried.trial].name
      and carried.span.first == draft.exclusive[position].weight_before(at)
      and carried.span.size <= share.weight
  }
}
