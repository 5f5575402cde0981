// Lemmas that tie the code's sums of carries to counts of single slots.
part of seats

spec fn carried_below(end: Int, ring: [Carried]) -> Int {
  if end <= 0 {
    0
  } else {
    carried_below(end - 1, ring) + Int(is_carried(end - 1, ring))
  }
}

// The slots below `end` hold the first `passed` carries, and none of the others.
proof fn count_up_to(end: Int, passed: Int, ring: [Carried]) {
  require fit_one_ring(ring) and 0 <= end and 0 <= passed <= ring.size
  require every at, carried in ring {
    if at < passed {
      carried.span.first + carried.span.size <= end
    } else {
      end <= carried.span.first
    }
  }

  decreases end
  claim carried_below(end, ring) == total_size(ring[..passed])

  if passed > 0 and ring[passed - 1].span.first + ring[passed - 1].span.size == end {
    count_up_to(ring[passed - 1].span.first, passed - 1, ring)
    count_along(end, passed - 1, ring)
  } else if end > 0 {
    count_up_to(end - 1, passed, ring)
  }
}

// `end` is inside the carry at `at`, or just past it.
proof fn count_along(end: Int, at: Int, ring: [Carried]) {
  require 0 <= at < ring.size
  require ring[at].span.first <= end <= ring[at].span.first + ring[at].span.size
  decreases end
  claim carried_below(end, ring)
    == carried_below(ring[at].span.first, ring) + end - ring[at].span.first

  if end > ring[at].span.first { count_along(end - 1, at, ring) }
}

proof fn open_slots_are_counted(end: Int, own: [Carried], ring: [Carried]) {
  require 0 <= end
  decreases end
  claim range_list(0, end).filter(slot => is_open(slot, own, ring)).size
    == if own.is_empty() { end - carried_below(end, ring) } else { carried_below(end, own) }

  if end > 0 { open_slots_are_counted(end - 1, own, ring) }
}

// An open slot comes in the list just after those that are below it.
proof fn a_count_is_a_position(chosen: Int, end: Int, own: [Carried], ring: [Carried]) {
  require 0 <= chosen < end and is_open(chosen, own, ring)
  decreases end

  spec below = range_list(0, chosen).filter(slot => is_open(slot, own, ring))
  claim range_list(0, end).filter(slot => is_open(slot, own, ring)).get(below.size) == chosen

  if end > chosen + 1 { a_count_is_a_position(chosen, end - 1, own, ring) }
}
