// Where an existing tester sits on a ring whose trials carry slots. Those who have a carried trial
// today are spread over its carried slots, and everyone else over the slots that are left.
part proofs/seats

import ./slots { Slot, Span, slot_count }

// How many slots a trial carries, going up from its first.
pub type Carry = Int where 1 <= it < slot_count

// The slots that the trial at this position in the plan carries.
pub data Carried { trial: Size, span: Span }

// Whether these are in rising order, share no slot, don't wrap round, and leave a slot over.
pub spec fn fit_one_ring(ring: [Carried]) -> Bool {
  total_size(ring) < 100 and every a, carried in ring {
    carried.span.size > 0
      and carried.span.first + carried.span.size <= 100
      and every b in 0..a { ring[b].span.first + ring[b].span.size <= carried.span.first }
  }
}

pub spec fn total_size(ring: [Carried]) -> Int { ring.sum(carried => carried.span.size) }

pub spec fn is_carried(slot: Int, ring: [Carried]) -> Bool {
  any carried in ring {
    carried.span.first <= slot < carried.span.first + carried.span.size
  }
}

pub spec fn is_open(slot: Int, own: [Carried], ring: [Carried]) -> Bool {
  if own.is_empty() { not is_carried(slot, ring) } else { is_carried(slot, own) }
}

// Whether the seat is the one that the usual slot picks from this list of open slots.
pub spec fn is_picked(seat: Int, usual: Int, open: [Int]) -> Bool {
  open.get(usual * open.size / 100) == seat
}

// `own` has the ring's carries whose trials the old module gave the tester. Changing anything here
// would move testers.
pub fn seat(usual: Slot, own: [Carried], ring: [Carried]) -> Slot {
  proved require fit_one_ring(own) and fit_one_ring(ring)
  claim never panics
  claim is_picked(result, usual, range_list(0, 100).filter(slot => is_open(slot, own, ring)))

  proof count_up_to(100, own.size, own)
  proof count_up_to(100, ring.size, ring)
  chosen = if own.is_empty() {
    free_count = slot_count - ring.sum(carried => carried.span.size)
    free_slot(usual * free_count / slot_count, ring)
  } else {
    own_count = own.sum(carried => carried.span.size)
    carried_slot(usual * own_count / slot_count, own)
  }

  // The helpers count the open slots below the one that they choose, which is its place in the
  // list.
  proof open_slots_are_counted(chosen, own, ring)
  proof a_count_is_a_position(chosen, 100, own, ring)
  chosen
}

// Counts from 0 through the slots that these trials carry.
fn carried_slot(position: Int, own: [Carried]) -> Slot {
  proved require fit_one_ring(own) and 0 <= position < total_size(own)
  claim never panics
  claim is_carried(result, own) and carried_below(result, own) == position

  var left = position
  for at, carried in own {
    invariant left >= 0 and left == position - total_size(own[..at])

    if left < carried.span.size {
      proof count_up_to(carried.span.first, at, own)
      proof count_along(carried.span.first + left, at, own)
      return carried.span.first + left
    }

    left -= carried.span.size
  }

  panic("the position is among the carried slots")
}

// Counts from 0 through the slots that no trial carries.
fn free_slot(position: Int, ring: [Carried]) -> Slot {
  proved require fit_one_ring(ring) and 0 <= position < 100 - total_size(ring)
  claim never panics
  claim not is_carried(result, ring) and result - carried_below(result, ring) == position

  var slot = position
  for at, carried in ring {
    // The slot has been moved up past every carry so far.
    invariant slot == position + total_size(ring[..at])
    invariant every b in 0..at { ring[b].span.first + ring[b].span.size <= slot }

    if slot < carried.span.first {
      proof count_up_to(slot, at, ring)
      return slot
    }

    slot += carried.span.size
  }

  proof count_up_to(slot, ring.size, ring)
  slot
}
