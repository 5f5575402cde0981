// Lemmas that tie the code's places and spans to the weights in a draft.
part of overlaps

proof fn spans_meet_as_the_weights_say(sets: [ExclusiveSet], a: Trial, b: Trial, stage: Size) {
  require stage < a.percents.size and stage < b.percents.size
  require places.is_each_in_one_set(sets) and every set in sets { set.lists_each_once() }

  spec place_a = place_of(a.name, sets)
  spec place_b = place_of(b.name, sets)
  claim would_share_a_slot(sets, a, b, stage)
    == (place_a.is_in_set_with(place_b) and a.span(place_a, stage).overlaps(b.span(place_b, stage)))

  if place_a.set is some(position) and place_b.set == position {
    prove every slot: Slot {
      sets[position].gives(a.name, a.percents[stage], slot) == a.span(place_a, stage).has(slot)
        and sets[position].gives(b.name, b.percents[stage], slot)
          == b.span(place_b, stage).has(slot)
    } by {
      places.a_place_follows_the_weights(a.name, sets, position, a.percents[stage], slot)
      places.a_place_follows_the_weights(b.name, sets, position, b.percents[stage], slot)
    }
  }
}

proof fn rivals_are_apart_unless_they_overlap(draft: Draft, trial_places: [Place]) {
  require mistakes.has_every_percent(draft.trials, draft.stages)
    and drafts.is_placed(draft, trial_places)

  claim are_rivals_apart(draft.trials, trial_places, draft.stages.size) == has_no_overlap(draft)

  prove every a, first in draft.trials {
    every b, second in draft.trials {
      every stage in 0..draft.stages.size {
        would_share_a_slot(draft.exclusive, first, second, stage)
          == (trial_places[a].is_in_set_with(trial_places[b])
            and first.span(trial_places[a], stage).overlaps(second.span(trial_places[b], stage)))
      }
    }
  } by {
    spans_meet_as_the_weights_say(draft.exclusive, first, second, stage)
  }
}
