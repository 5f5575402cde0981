// The new arithmetic. A tester's checksum puts them in one of 100 slots, which form a ring, and a
// trial fills one slot for each percent, going up from its first slot.
part proofs/slots

import sha256

pub const slot_count = 100

pub type Slot = Int where 0 <= it < slot_count
pub type Percent = Int where 0 <= it <= 100

// Each name gets a ring of its own, so that the same testers aren't first in line for every trial.
pub fn seed_for(name: Str) -> u64 {
  sha256.sha256(name).be64(0) else panic("a digest has 32 bytes")
}

// The checksums of similar IDs are close together, so they're mixed first, by SplitMix64's last
// step. Changing anything here would move every tester.
pub fn slot_of(checksum: i32, seed: u64) -> Slot {
  var bits = seed ^ u64(u32.wrap(checksum))
  bits = (bits ^ (bits >> 30)) *% 0xbf58_476d_1ce4_e5b9
  bits = (bits ^ (bits >> 27)) *% 0x94d0_49bb_1331_11eb
  Int((bits ^ (bits >> 31)) % slot_count)
}

// Whether the slot is one of the `count` slots from `first` on, going round the ring.
pub spec fn is_among(slot: Int, first: Int, count: Int) -> Bool {
  first <= slot < first + count or slot + 100 < first + count
}

// The slots that a trial fills. After slot 99 comes slot 0.
pub data Span { first: Slot, size: Percent }

pub fn Span.has(self, slot: Slot) -> Bool {
  claim result == is_among(slot, @first, @size)

  (slot - @first).floor_mod(slot_count) < @size
}

// **A trial at N% has N of the 100 slots,** wherever it starts.
pub proof fn each_percent_is_one_slot(first: Slot, percent: Percent) {
  claim range_list(0, 100).count(slot => is_among(slot, first, percent)) == percent

  count_so_far(first, percent, 100)
}

// Two spans share a slot only if one of them has the other's first slot.
pub fn Span.overlaps(self, other: Span) -> Bool {
  claim every slot: Slot {
    if @has(slot) and other.has(slot) { result }
  }

  claim if result {
    @has(other.first) and other.has(other.first) or @has(@first) and other.has(@first)
  }

  @size > 0 and other.size > 0 and (@has(other.first) or other.has(@first))
}

// Whether this span has every slot that the other one has.
pub fn Span.covers(self, other: Span) -> Bool {
  claim result == every slot: Slot {
    if other.has(slot) { @has(slot) }
  }

  // If any slot is left out, then so is the other's first, or the one just past this span's last.
  spec past_last = Slot((@first + @size) % 100)
  prove other.size == 0
    or @size == 100
    or (other.first - @first).floor_mod(100) + other.size <= @size
    or (other.has(other.first) and not @has(other.first))
    or (other.has(past_last) and not @has(past_last))

  other.size == 0
    or @size == slot_count
    or (other.first - @first).floor_mod(slot_count) + other.size <= @size
}
