fn all_slots() -> List<Slot> { List.filled_by(slot_count, slot => Slot(slot)) }

// These were worked out in Python. If they change, testers change groups.
test "slots never change" {
  checksums: List<i32> = [0, 1, -1, -2_147_483_648, 2_147_483_647]
  expect checksums.map(checksum => slot_of(checksum, seed_for("dark-mode"))) == [39, 57, 19, 43, 61]
}

test "a span wraps around the ring" {
  span = Span { first: 98, size: 4 }
  expect all_slots().filter(slot => span.has(slot)) == [0, 1, 98, 99]
}

test "every span has one slot for each percent" {
  for first in all_slots() {
    for size in 0..=100 {
      expect all_slots().count(slot => Span { first, size }.has(slot)) == size
    }
  }
}

// Each slot expects 1,000 testers, and 150 is nearly five standard deviations.
test "checksums of either sign are spread evenly, even in steps of 100" {
  step = each(1, -1, 100, -100)
  seed = seed_for("dark-mode")
  var counts = List.filled(slot_count, 0)
  for n in 1..=100_000 { counts[slot_of(i32(n * step), seed)] += 1 }
  expect counts.all(count => (count - 1_000).abs() < 150)
}

// A tenth of a tenth is 1,000 testers.
test "two rings are independent" {
  (first, second) = (seed_for("trial-1"), seed_for("trial-2"))
  var in_both = 0
  for n in -50_000..50_000 {
    if slot_of(i32(n), first) < 10 and slot_of(i32(n), second) < 10 { in_both += 1 }
  }

  expect (in_both - 1_000).abs() < 150
}

test "spans overlap just when they share a slot" (a: Span, b: Span) {
  expect a.overlaps(b) == all_slots().any(slot => a.has(slot) and b.has(slot))
}

test "a span covers another across the end of the ring, up to its last slot" {
  span = Span { first: 80, size: 50 }
  expect span.covers(Span { first: 0, size: 30 })
  expect not span.covers(Span { first: 0, size: 31 })
  expect not span.covers(Span { first: 79, size: 2 })
}

test "a span covers another just when it has all of its slots" (a: Span, b: Span) {
  expect a.covers(b) == all_slots().all(slot => a.has(slot) or not b.has(slot))
}
