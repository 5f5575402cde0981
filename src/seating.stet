// Where each tester sits on each trial's ring. seats.stet has the arithmetic for one seat.
part proofs/seating

import ./baselines { Baseline }
import ./seats { Carried }
import ./slots { Slot }

pub spec fn are_seats(kept: [Slot], baseline: Baseline, trial: Size) -> Bool {
  require trial < baseline.plan.trials.size

  if not baseline.plan.has_a_carry_on_ring(trial) { return kept.is_empty() }
  kept.size == baseline.testers.size
    and every tester, seat in kept { is_seat(seat, baseline, tester, trial) }
}

// A seat takes a step for each carry on its ring, and reports ask for it many times, so it's kept.
pub fn find_seats(baseline: Baseline, trial: Size) -> List<Slot> {
  require trial < baseline.plan.trials.size
  claim are_seats(result, baseline, trial)

  if baseline.plan.carried_on_ring(trial).is_empty() { return [] }
  List.filled_by(baseline.testers.size, tester => find_seat(baseline, tester, trial))
}

// Whether the tester sits in this slot of the trial's ring.
pub spec fn is_seat(seat: Slot, baseline: Baseline, tester: Size, trial: Size) -> Bool {
  require tester < baseline.testers.size and trial < baseline.plan.trials.size

  usual = slots.slot_of(baseline.checksums[tester], slots.seed_for(baseline.plan.ring_of(trial)))
  if baseline.testers[tester].status != :existing { return seat == usual }
  seats.is_picked(
    seat,
    usual,
    range_list(0, 100).filter(slot => is_open(slot, baseline, tester, trial)),
  )
}

// An existing tester's open slots are those that their old trials carry on the ring. If that makes
// none, they're the slots that no trial carries there.
pub spec fn is_open(slot: Int, baseline: Baseline, tester: Size, trial: Size) -> Bool {
  require tester < baseline.testers.size and trial < baseline.plan.trials.size

  plan = baseline.plan
  has_own = any at, other in plan.trials {
    plan.shares_a_ring(trial, at) and other.carry is not none and baseline.answers[at][tester]
  }

  0 <= slot < 100
    and if has_own {
      any at in 0..plan.trials.size {
        plan.shares_a_ring(trial, at) and plan.carries(slot, at) and baseline.answers[at][tester]
      }
    } else {
      not any at in 0..plan.trials.size { plan.shares_a_ring(trial, at) and plan.carries(slot, at) }
    }
}

fn find_seat(baseline: Baseline, tester: Size, trial: Size) -> Slot {
  proved require tester < baseline.testers.size and trial < baseline.plan.trials.size
  claim never panics
  claim is_seat(result, baseline, tester, trial)

  usual = baseline.plan.usual_slot(baseline.checksums[tester], trial)
  if baseline.testers[tester].status != :existing { return usual }
  ring = baseline.plan.carried_on_ring(trial)
  own = ring.filter(carried => baseline.answers[carried.trial][tester])
  proof the_open_slots_follow_the_plan(own, baseline, tester, trial)
  prove seats.fit_one_ring(own)
  seats.seat(usual, own, ring)
}
