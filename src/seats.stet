// Where an existing tester sits on a ring whose trials carry slots. Those who have a carried trial
// today are spread over its carried slots, and everyone else over the slots that are left.
import ./slots { Slot, Span, slot_count }

// How many slots a trial carries, going up from its first.
pub type Carry = Int where 1 <= it < slot_count

// The slots that the trial at this position in the plan carries.
pub data Carried { trial: Size, span: Span }

// Whether these are in rising order, share no slot, don't wrap round, and leave a slot over.
pub spec fn fit_one_ring(ring: [Carried]) -> Bool {
  ring.sum(carried => carried.span.size) < 100 and every a, carried in ring {
    carried.span.size > 0
      and carried.span.first + carried.span.size <= 100
      and every b in 0..a { ring[b].span.first + ring[b].span.size <= carried.span.first }
  }
}

// `had` says which trials the old module gave the tester. Changing anything here would move
// testers.
pub fn seat(usual: Slot, ring: [Carried], had: fn(Size) -> Bool) -> Slot {
  proved require fit_one_ring(ring)

  own_count = ring.sum(carried => if had(carried.trial) { carried.span.size } else { 0 })
  if own_count > 0 { return own_slot(usual * own_count / slot_count, ring, had) }

  free_count = slot_count - ring.sum(carried => carried.span.size)
  free_slot(usual * free_count / slot_count, ring)
}

// Counts from 0 through the slots that the tester's old trials carry.
fn own_slot(position: Int, ring: [Carried], had: fn(Size) -> Bool) -> Slot {
  var left = position
  for carried in ring {
    if not had(carried.trial) { continue }
    if left < carried.span.size { return carried.span.first + left }
    left -= carried.span.size
  }

  panic("the position is among the tester's own slots")
}

// Counts from 0 through the slots that no trial carries.
fn free_slot(position: Int, ring: [Carried]) -> Slot {
  var slot = position
  for carried in ring {
    if carried.span.first <= slot { slot += carried.span.size }
  }

  slot
}
