fn ring_of(spans: [(Slot, Carry)]) -> List<Carried> {
  List.filled_by(spans.size, trial => {
    Carried { trial, span: Span { first: spans[trial].0, size: spans[trial].1 } }
  })
}

fn seat_if(usual: Slot, ring: [Carried], had: fn(Size) -> Bool) -> Slot {
  seat(usual, ring.filter(carried => had(carried.trial)), ring)
}

test "with a carry of 60, usual slot 75 becomes 45 or 90" {
  expect seat_if(75, ring_of([(0, 60)]), _ => true) == 45
  expect seat_if(75, ring_of([(0, 60)]), _ => false) == 90
}

test "without carries, a tester sits in their usual slot" {
  for usual in 0..100 { expect seat_if(usual, [], _ => true) == usual }
}

test "a carry of 99 leaves one slot for everyone else" {
  for usual in 0..100 {
    expect seat_if(usual, ring_of([(0, 99)]), _ => false) == 99
    expect seat_if(usual, ring_of([(1, 99)]), _ => false) == 0
    expect seat_if(usual, ring_of([(0, 50), (51, 49)]), _ => false) == 50
  }
}

test "a tester with two carried trials is spread over both, in rising order" {
  ring = ring_of([(0, 10), (20, 5), (70, 30)])
  usual: List<Slot> = [0, 24, 25, 99]
  expect usual.map(slot => seat_if(slot, ring, trial => trial != 1)) == [0, 9, 70, 99]
}

// Each step leaves a gap, carries some slots if they fit, and says whether the tester has them.
type Few = Int where 0 <= it <= 30

test "the seat is the one in the list of open slots" (steps: List<(Few, Few, Bool)>) {
  var spans = List<(Slot, Carry)>(), had = List<Bool>(), end = 0, total = 0
  for (gap, size, is_had) in steps {
    if size == 0 or end + gap + size > 100 or total + size > 99 { continue }
    spans.push((end + gap, size))
    had.push(is_had)
    end += gap + size
    total += size
  }

  ring = ring_of(spans)
  all = List.filled_by(100, slot => Slot(slot))
  own = all.filter(slot => ring.any(carried => had[carried.trial] and carried.span.has(slot)))
  free = all.filter(slot => not ring.any(carried => carried.span.has(slot)))
  open = if own.is_empty() { free } else { own }
  for usual in all {
    expect seat_if(usual, ring, trial => had[trial]) == open[usual * open.size / 100]
  }
}
