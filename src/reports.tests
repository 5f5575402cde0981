// Reads a share such as "12.3%" as a number of tenths.
fn tenths_in(text: Str) -> Int? {
  (units, some(tenth)) = (try text.strip_suffix("%")).cut('.') else return none
  if tenth.size != 1 { return none }
  10 * (try units.parse_digits(10)) + (try tenth.parse_digits(10))
}

// Each tenth is shown for the shares from half a tenth below it to just short of half above it.
fn is_shown_rightly(part: Int, whole: Int) -> Bool {
  tenths = tenths_in(share(part, whole)) else return false
  (2 * tenths - 1) * whole <= 2_000 * part < (2 * tenths + 1) * whole
}

test "a share is shown to the nearest tenth" (a: u32, b: u32) {
  (part, whole) = (Int(min(a, b)), Int(max(a, b)))
  expect if whole == 0 { share(part, whole) == "-" } else { is_shown_rightly(part, whole) }
}

// Every tie is an odd number of 2,000ths, which random sizes would rarely hit.
test "every tie is rounded up, and a share just beside one goes to the nearer tenth" {
  scale = each(1, 3, 500, 1_000_000)
  for tie in 1..2_000 by 2 {
    for part in tie * scale - 1..=tie * scale + 1 { expect is_shown_rightly(part, 2_000 * scale) }
  }
}
